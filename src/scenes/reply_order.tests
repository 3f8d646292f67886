// Tests that every reply follows a part or a reckoning that's due.
import sim
import tasks
import server/scenarios { wait, write_bytes }
import ../refusal { Refusal }
import ./scene {
  Opening, glance, hear, last_words, lopsided, refused, say, start_game, start_rehearsed,
  wait_until, with_server, with_turns_of,
}
import ./wording { goodbye, leaving_with_part, play_again, you_leave }

test "a line that's typed ahead of the reckoning is answered after it" with scenarios {
  (line, reply) = each(("start", "The game begins."), ("quit", goodbye), ("leave", you_leave))
  with_server(() => {
    players = start_game(["ann", "bob", "cy"]).players
    for turn in 0..35 { _ = say(players[turn % 3], "{lopsided}\npass") }
    heard = simulate(only: [], () => tasks.map_index(3, seat => {
      say(players[seat], if seat == 2 { "{lopsided}\npass\n{line}" } else { "" })
        + hear(players[seat])
    }))

    expect heard.all(text => text.count("== The reckoning ==") == 1)
    expect heard[2].contains("share the win.\n{play_again}{reply}")
  })
}

test "a line that's typed ahead of a merchant's part is answered after it" with scenarios {
  (line, reply) =
    each(("join ann docks", "ann joins table docks. Seated: ann.\n"), ("quit", goodbye))
  with_server(() => {
    dealt = start_rehearsed(["ann", "master"], each(0..2))
    expect say("ann", "leave\n{line}") == leaving_with_part("ann", dealt.weights) + reply
  })
}

test "a join that races the game's end comes after the part, or forgoes it" with scenarios {
  with_server(() => {
    dealt = start_rehearsed(["ann", "bob", "cy"])
    _ = say("ann", "leave")
    (_, heard) = simulate(
      only: [],
      () => tasks.all(() => say("bob", "leave"), () => say("ann", "join ann docks") + hear("ann")),
    )

    joined = "ann joins table docks. Seated: ann.\n"
    expect heard == joined or you_leave + heard == leaving_with_part("ann", dealt.weights) + joined
  })
}

test "a mistyped line that arrives as a game ends is refused after a part, as `look` is"
    with scenarios {
  (line, refusal) = each(
    (Text("look"), Refusal.not_seated),
    (Text("dance"), Refusal.unknown_command),
    (Text("weigh a"), Refusal.bad_weighing),
    ("x".repeat(2000), Refusal.line_too_long),
  )
  with_server(() => {
    dealt = start_rehearsed(["ann", "bob", "cy"])
    _ = say("cy", "leave")
    for player in ["ann", "bob"] { _ = hear(player) }

    // The lines arrive together. `look` shows that in this order, the server reads bob's first.
    heard = tasks.map(["bob", "ann", "cy"], player => {
      say(player, if player == "bob" { "leave" } else { line })
    })

    expect heard[1].starts_with("bob is out of the game.\n== The reckoning ==")
    expect you_leave + heard[2] == leaving_with_part("cy", dealt.weights) + refused(refusal)
  })
}

// Each way in which a line is answered: by a reply, by a refusal from the table or from reading the
// line, and by a goodbye.
fn any_line() -> Text {
  sim.one_of<Text>([
    "look",
    "help",
    "start",
    "join x",
    "dance",
    "claim 9 a",
    "x".repeat(2000),
    "quit",
  ])
}

test "whatever line races the end of a game, no reply comes between that news and its reckoning"
    with scenarios {
  ending = each("leave", "quit", "clock")
  with_turns_of(10, () => {
    Opening { players, began, .. } = start_game(["ann", "bob"])
    loser = players[0]
    wait_until(began + 29_000)
    for player in players { _ = glance(player) }
    heard = simulate(only: [], () => tasks.map(players, player => {
      if ending == "clock" { wait_until(began + 29_999 + Sim.below(3)) }
      line = if player == loser and ending != "clock" { Text(ending) } else { any_line() }
      write_bytes(player, "{line}\n", 2s).bytes().utf8_lossy()
    }))

    for (text, news) in [(heard[0], Text(you_leave)), (heard[1], "{loser} is out of the game.\n")] {
      // If the rival quit first, the game's end was that news, and this merchant stayed for it.
      (before, after) = text.cut_text(news)
      if after is some(rest) and not before.contains("To play again") {
        expect rest.starts_with("== The reckoning ==")
      }
    }
  })
}

// Some of these counts leave the connection stuck sending its last reply before `quit`.
test "a merchant who is slow to read gets a reckoning that's due before their goodbye"
    with scenarios {
  help_count = each(20..50)
  with_server(() => {
    players = start_game(["ann", "bob"]).players
    for turn in 0..23 { _ = say(players[turn % 2], "{lopsided}\npass") }
    _ = hear(players[0])
    _ = write_bytes(players[0], "{"help\n".repeat(help_count)}quit\n", 0s)
    wait(1s)
    ending = say(players[1], "{lopsided}\npass")
    heard = last_words(players[0], "")
    expect heard.ends_with(goodbye)
    expect heard.contains("share the win.") == ending.contains("share the win.")
  })
}
