// Tests what a merchant who gives up is shown, through the real main.
import sim
import tasks
import server/scenarios { close, now, wait, write_bytes }
import ../refusal { Refusal }
import ./scene {
  Opening, between, glance, hear, key_in, last_words, lopsided, refused, say, start_game,
  start_rehearsed, wait_until, with_server, with_turns_of,
}
import ./wording {
  cy_alone, goodbye, heading_for, leaving_with_part, part_must_wait, play_again, silent_too_long,
  you_leave, your_turn,
}

test "a merchant who gives up against the house is shown the weights, and frees the table"
    with scenarios {
  with_server(() => {
    dealt = start_rehearsed(["ann", "apprentice"], each(0..4))
    expect dealt.heard["ann"].ends_with("{your_turn}\n")
    expect say("ann", "leave") == leaving_with_part("ann", dealt.weights)
    expect say("ann", "join cy") == cy_alone
  })
}

test "a merchant who gives up has their claims judged, and hears nothing of their rivals"
    with scenarios {
  with_server(() => {
    dealt = start_rehearsed(["ann", "master", "master"], each(0..3))
    pounds = between(say("ann", "look"), "Order: ", " lb")
    anise = dealt.weights[0]
    sign = if anise < 5 { "<" } else if anise == 5 { "=" } else { ">" }
    expect say("ann", "weigh a vs 5").contains(": anise {sign} 5\n")
    expect say("ann", "claim {pounds} anise").ends_with("-- Round 2 of 12: {your_turn}\n")
    expect say("ann", "leave") == """
      {you_leave}{heading_for(dealt.weights)}ann has -2 coins, but left.
        Round 1: anise as {pounds} lb was wrong.
          Certain to fail from the start.

      """
  })
}

test "the merchant who stays gets the whole reckoning, which agrees with the leaver's part"
    with scenarios {
  with_server(() => {
    dealt = start_rehearsed(["ann", "bob"], each(0..4))
    is_bob_first = dealt.players[0] == "bob"
    if is_bob_first { _ = say("bob", "weigh a c g vs 1\npass") }
    _ = hear("ann")
    _ = say("ann", "weigh a c g vs 1")
    _ = hear("bob")

    palmed = "  Still palmed from round 1: anise + cumin + ginger > 1\n"
    expect say("ann", "leave") == leaving_with_part("ann", dealt.weights) + palmed
    hers = "ann has 0 coins, but left.\n{palmed}"
    accounts = if is_bob_first {
      "bob has 0 coins.\n{palmed}{hers}"
    } else {
      "{hers}bob has 0 coins.\n"
    }

    expect hear("bob") == """
      ann is out of the game.
      {heading_for(dealt.weights)}{accounts}bob wins!
      {play_again}
      """
    expect hear("ann") == ""
  })
}

test "a line that's typed ahead of a merchant's part is answered after it" with scenarios {
  (line, reply) =
    each(("join ann docks", "ann joins table docks. Seated: ann.\n"), ("quit", goodbye))
  with_server(() => {
    dealt = start_rehearsed(["ann", "master"], each(0..2))
    expect say("ann", "leave\n{line}") == leaving_with_part("ann", dealt.weights) + reply
  })
}

test "there's no part for quitting, or for leaving after the reckoning" with scenarios {
  set_time_limit(120s)
  with_server(() => {
    var heard = start_rehearsed(["ann", "master"]).heard["ann"]
    if each(true, false) {
      expect say("ann", "quit") == goodbye
    } else {
      while not heard.contains("To play again") { heard = say("ann", "weigh a c g vs 1\npass") }
      expect say("ann", "leave") == you_leave
    }
  })
}

test "while others play on, a merchant's part waits, however the game then ends" with scenarios {
  ending = each("leave", "quit", "rounds")
  with_server(() => {
    dealt = start_rehearsed(["ann", "bob", "cy"], each(0..3))
    expect say("ann", "leave") == you_leave + part_must_wait
    stayers = dealt.players.filter(player => player != "ann")
    for turn in 0..23 { _ = say(stayers[turn % 2], "{lopsided}\npass") }
    expect hear("ann") == ""
    _ = say(stayers[1], if ending == "rounds" { "{lopsided}\npass" } else { ending })
    expect you_leave + hear("ann") == leaving_with_part("ann", dealt.weights)

    // It's only sent once.
    _ = say(stayers[0], "invite apprentice\nstart\nleave")
    expect hear("ann") == ""
  })
}

test "a merchant who's cut off may yet play on, so a part waits until the game is abandoned"
    with scenarios {
  with_server(() => {
    dealt = start_rehearsed(["ann", "bob", "master", "master"])
    close("bob")
    _ = hear("ann")
    expect say("ann", "leave") == you_leave + part_must_wait
    wait(100s)
    expect glance("ann") == ""
    wait(150s)
    expect you_leave + glance("ann") == leaving_with_part("ann", dealt.weights)
  })
}

test "a merchant who takes another seat isn't shown an earlier table's weights" with scenarios {
  with_server(() => {
    _ = start_rehearsed(["ann", "bob", "cy"])
    expect say("ann", "leave\njoin ann docks")
      == "{you_leave}{part_must_wait}ann joins table docks. Seated: ann.\n"
    for player in ["di", "ed"] { _ = say(player, "join {player} docks") }
    _ = say("ann", each("look", "leave", "start", "start\nleave"))
    expect say("bob", "leave").contains("bob has 0 coins, but left.")
    expect hear("ann") == ""
  })
}

test "a person with two seats can't give up one to learn the weights for the other" with scenarios {
  with_server(() => {
    dealt = start_rehearsed(["ann", "bob", "master"])
    key = key_in(dealt.heard["bob"])
    expect not say("ann", "leave\nrejoin {key}\nlook\nclues").contains("The sacks weighed")
    expect say("ann", "leave") == leaving_with_part("bob", dealt.weights)
  })
}

test "a game ends as usual if a merchant who was waiting for their part has gone" with scenarios {
  with_server(() => {
    dealt = start_rehearsed(["ann", "bob", "cy"])
    expect say("ann", "leave\nquit") == "{you_leave}{part_must_wait}{goodbye}"
    _ = hear("bob")
    expect say("bob", "leave") == leaving_with_part("bob", dealt.weights)
    expect hear("cy").ends_with("cy wins!\n{play_again}")
  })
}

test "a merchant whom the clock puts out is shown their part, without asking" with scenarios {
  with_turns_of(2, () => {
    dealt = start_rehearsed(["ann", "apprentice"], each(0..4))
    wait(5s)
    heard = dealt.heard["ann"] + glance("ann")
    expect heard.count("ann's time is up.") == 2
    expect heard.ends_with("ann's time is up.\n{leaving_with_part("ann", dealt.weights)}")
  })
}

test "the clock doesn't give the weights away while others play on" with scenarios {
  is_cut_off = each(false, true)
  with_server(() => {
    dealt = start_rehearsed(["ann", "bob", "cy"])
    if is_cut_off { close("ann") }
    for turn in 0..6 {
      player = dealt.players[turn % 3]
      if player == "ann" { wait(120s) } else { _ = say(player, "{lopsided}\npass") }
    }

    // For a merchant who was cut off, this is a new connection.
    expect hear("ann").ends_with(
      if is_cut_off { "say: help\n" } else { "time is up.\n{you_leave}{part_must_wait}" }
    )
    _ = say("bob", "quit")
    heard = hear("ann")
    if is_cut_off {
      expect heard == ""
    } else {
      expect you_leave + heard == leaving_with_part("ann", dealt.weights)
    }
  })
}

test "of merchants who leave at once, each gets one reckoning, and the last gets all of it"
    with scenarios {
  count = each(2, 3)
  with_server(() => {
    dealt = start_rehearsed(["ann", "bob", "cy"][..count])
    heard = simulate(only: [], () => tasks.map(dealt.players, player => {
      say(player, "leave") + hear(player)
    }))

    expect heard.all(text => text.count(heading_for(dealt.weights)) == 1)
    expect heard.count(text => text.ends_with("wins!\n{play_again}{you_leave}")) == 1
    expect heard.count(text => text.contains(you_leave + part_must_wait)) == count - 2
    leavers = dealt.players.filter(
      player => heard.any(
        text => text.replace(part_must_wait, "").ends_with(leaving_with_part(player, dealt.weights))
      )
    )
    expect leavers.size == count - 1
  })
}

test "a join that races the game's end comes after the part, or forgoes it" with scenarios {
  with_server(() => {
    dealt = start_rehearsed(["ann", "bob", "cy"])
    _ = say("ann", "leave")
    (_, heard) = simulate(
      only: [],
      () => tasks.all(() => say("bob", "leave"), () => say("ann", "join ann docks") + hear("ann")),
    )

    joined = "ann joins table docks. Seated: ann.\n"
    expect heard == joined or you_leave + heard == leaving_with_part("ann", dealt.weights) + joined
  })
}

test "a merchant whose part has to wait is told so, and one whose part doesn't isn't"
    with scenarios {
  with_server(() => {
    dealt = start_rehearsed(["ann", "bob", "cy"], each(0..3))
    expect say("ann", "leave") == you_leave + part_must_wait
    _ = hear("bob")
    expect say("bob", "leave") == leaving_with_part("bob", dealt.weights)
    expect you_leave + hear("ann") == leaving_with_part("ann", dealt.weights)
  })
}

test "a merchant whom the clock puts out is told that their part has to wait" with scenarios {
  with_turns_of(2, () => {
    dealt = start_rehearsed(["ann", "bob", "cy"], each(0..3))
    for turn in 0..36 {
      player = dealt.players[turn % 3]
      if player != "ann" {
        _ = say(player, "weigh a c g vs 1\npass")
      } else if turn < 6 {
        wait(2s)
        expect glance("ann").ends_with("ann's time is up.\n{you_leave}{part_must_wait}")
          == (turn >= 3)
      }
    }

    expect you_leave + hear("ann") == leaving_with_part("ann", dealt.weights)
  })
}

test "a merchant isn't dropped while they wait for their part, and has half an hour after it"
    with scenarios {
  with_turns_of(3600, () => {
    dealt = start_rehearsed(["ann", "bob", "cy"])
    _ = say("ann", "leave")
    wait(40m)
    expect glance("ann") == ""
    _ = say("bob", "leave")
    expect you_leave + glance("ann") == leaving_with_part("ann", dealt.weights)
    wait(30m - 1s)
    expect glance("ann") == ""
    wait(2s)
    expect glance("ann") == silent_too_long
  })
}

// ann may type something, which may not be a whole line. Returns what she's told.
fn type_or_stay_silent(edit last_input: Int) -> Text {
  typed = sim.one_of<Text>(["", "", "look\n", "join\n", "\n", "lo", "x".repeat(2000)])
  if not typed.is_empty() { last_input = now() }
  write_bytes("ann", typed, 1ms).bytes().utf8_lossy()
}

test "however a merchant goes and waits, they get their part, and then 30 minutes of silence" (
  is_put_out: Bool,
) with scenarios {
  with_turns_of(3600, () => {
    dealt = start_rehearsed(["ann", "bob", "cy"], Sim.below(6))
    var heard = if is_put_out { "" } else { say("ann", "leave") }, last_input = now()
    if is_put_out {
      for player in dealt.players + dealt.players {
        if player == "ann" { wait(1h) } else { _ = say(player, "{lopsided}\npass") }
      }

      heard = glance("ann")
    }

    expect heard.ends_with(you_leave + part_must_wait)
    for _ in 0..Sim.below(4) {
      wait(1m * Sim.below(45))
      heard.add(type_or_stay_silent(edit last_input))
    }

    heard.add(glance("ann"))
    expect not heard.contains("The reckoning") and not heard.contains(silent_too_long)
    ended = now()
    _ = say("bob", sim.one_of<Text>(["leave", "quit"]))
    expect you_leave + glance("ann") == leaving_with_part("ann", dealt.weights)

    wait(1m * Sim.below(29))
    _ = type_or_stay_silent(edit last_input)
    silence_ends = max(ended, last_input) + 30m.ms()
    wait_until(silence_ends - 1000)
    expect not glance("ann").contains(silent_too_long)
    wait_until(silence_ends + 1000)
    expect glance("ann") == silent_too_long
  })
}

test "a line that's begun late in that half hour can be finished after it" with scenarios {
  with_server(() => {
    _ = start_rehearsed(["ann", "apprentice"])
    _ = say("ann", "leave")
    wait(29m)
    _ = write_bytes("ann", "jo", 1ms)
    wait(29m)
    expect say("ann", "in ann\nquit") == "ann joins table bazaar. Seated: ann.\n{goodbye}"
  })
}

test "a mistyped line that arrives as a game ends is refused after a part, as `look` is"
    with scenarios {
  (line, refusal) = each(
    (Text("look"), Refusal.not_seated),
    (Text("dance"), Refusal.unknown_command),
    (Text("weigh a"), Refusal.bad_weighing),
    ("x".repeat(2000), Refusal.line_too_long),
  )
  with_server(() => {
    dealt = start_rehearsed(["ann", "bob", "cy"])
    _ = say("cy", "leave")
    for player in ["ann", "bob"] { _ = hear(player) }

    // The lines arrive together. `look` shows that in this order, the server reads bob's first.
    heard = tasks.map(["bob", "ann", "cy"], player => {
      say(player, if player == "bob" { "leave" } else { line })
    })

    expect heard[1].starts_with("bob is out of the game.\n== The reckoning ==")
    expect you_leave + heard[2] == leaving_with_part("cy", dealt.weights) + refused(refusal)
  })
}

// Each way in which a line is answered: by a reply, by a refusal from the table or from reading the
// line, and by a goodbye.
fn any_line() -> Text {
  sim.one_of<Text>([
    "look",
    "help",
    "start",
    "join x",
    "dance",
    "claim 9 a",
    "x".repeat(2000),
    "quit",
  ])
}

test "whatever line races the end of a game, no reply comes between that news and its reckoning"
    with scenarios {
  ending = each("leave", "quit", "clock")
  with_turns_of(10, () => {
    Opening { players, began, .. } = start_game(["ann", "bob"])
    loser = players[0]
    wait_until(began + 29_000)
    for player in players { _ = glance(player) }
    heard = simulate(only: [], () => tasks.map(players, player => {
      if ending == "clock" { wait_until(began + 29_999 + Sim.below(3)) }
      line = if player == loser and ending != "clock" { Text(ending) } else { any_line() }
      write_bytes(player, "{line}\n", 2s).bytes().utf8_lossy()
    }))

    for (text, news) in [(heard[0], Text(you_leave)), (heard[1], "{loser} is out of the game.\n")] {
      // If the rival quit first, the game's end was that news, and this merchant stayed for it.
      (before, after) = text.cut_text(news)
      if after is some(rest) and not before.contains("To play again") {
        expect rest.starts_with("== The reckoning ==")
      }
    }
  })
}

// Some of these counts leave the connection stuck sending its last reply before `quit`.
test "a merchant who is slow to read gets a reckoning that's due before their goodbye"
    with scenarios {
  help_count = each(20..50)
  with_server(() => {
    players = start_game(["ann", "bob"]).players
    for turn in 0..23 { _ = say(players[turn % 2], "{lopsided}\npass") }
    _ = hear(players[0])
    _ = write_bytes(players[0], "{"help\n".repeat(help_count)}quit\n", 0s)
    wait(1s)
    ending = say(players[1], "{lopsided}\npass")
    heard = last_words(players[0], "")
    expect heard.ends_with(goodbye)
    expect heard.contains("share the win.") == ending.contains("share the win.")
  })
}
