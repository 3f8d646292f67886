// Tests who is dropped for silence, and when.
import sim
import server/scenarios { now, wait, write_bytes }
import ./scene {
  Opening, glance, hear, lopsided, say, start_game, start_rehearsed, wait_until, with_server,
  with_turns_of,
}
import ./wording { goodbye, leaving_with_part, part_must_wait, silent_too_long, you_leave }

test "only a client without a seat is dropped for silence" with scenarios {
  with_server(() => {
    _ = say("ann", "join ann")
    _ = say("bob", "help")
    wait(2h)
    expect hear("bob") == silent_too_long
    expect say("ann", "leave") == you_leave
  })
}

test "a merchant who is put out has half an hour to speak, like one who has left" with scenarios {
  unfinished = each("", "loo", "x".repeat(2000))
  with_turns_of(1200, () => {
    Opening { players, began, .. } = start_game(["ann", "bob"])
    _ = write_bytes(players[0], unfinished, 1ms)
    for _ in 0..12 { wait(5m) }
    wait_until(began + 3_601_000)
    heard = glance(players[0])
    expect heard.contains(you_leave) and heard.ends_with(", but left.\n")
    wait(29m)
    expect glance(players[0]) == ""
    wait(2m)
    expect glance(players[0]) == silent_too_long
  })
}

test "a merchant isn't dropped while they wait for their part, and has half an hour after it"
    with scenarios {
  with_turns_of(3600, () => {
    dealt = start_rehearsed(["ann", "bob", "cy"])
    _ = say("ann", "leave")
    wait(40m)
    expect glance("ann") == ""
    _ = say("bob", "leave")
    expect you_leave + glance("ann") == leaving_with_part("ann", dealt.weights)
    wait(30m - 1s)
    expect glance("ann") == ""
    wait(2s)
    expect glance("ann") == silent_too_long
  })
}

// ann may type something, which may not be a whole line. Returns what she's told.
fn type_or_stay_silent(edit last_input: Int) -> Text {
  typed = sim.one_of<Text>(["", "", "look\n", "join\n", "\n", "lo", "x".repeat(2000)])
  if not typed.is_empty() { last_input = now() }
  write_bytes("ann", typed, 1ms).bytes().utf8_lossy()
}

test "however a merchant goes and waits, they get their part, and then 30 minutes of silence" (
  is_put_out: Bool,
) with scenarios {
  with_turns_of(3600, () => {
    dealt = start_rehearsed(["ann", "bob", "cy"], Sim.below(6))
    var heard = if is_put_out { "" } else { say("ann", "leave") }, last_input = now()
    if is_put_out {
      for player in dealt.players + dealt.players {
        if player == "ann" { wait(1h) } else { _ = say(player, "{lopsided}\npass") }
      }

      heard = glance("ann")
    }

    expect heard.ends_with(you_leave + part_must_wait)
    for _ in 0..Sim.below(4) {
      wait(1m * Sim.below(45))
      heard.add(type_or_stay_silent(edit last_input))
    }

    heard.add(glance("ann"))
    expect not heard.contains("The reckoning") and not heard.contains(silent_too_long)
    ended = now()
    _ = say("bob", sim.one_of<Text>(["leave", "quit"]))
    expect you_leave + glance("ann") == leaving_with_part("ann", dealt.weights)

    wait(1m * Sim.below(29))
    _ = type_or_stay_silent(edit last_input)
    silence_ends = max(ended, last_input) + 30m.ms()
    wait_until(silence_ends - 1000)
    expect not glance("ann").contains(silent_too_long)
    wait_until(silence_ends + 1000)
    expect glance("ann") == silent_too_long
  })
}

test "a line that's begun late in that half hour can be finished after it" with scenarios {
  with_server(() => {
    _ = start_rehearsed(["ann", "apprentice"])
    _ = say("ann", "leave")
    wait(29m)
    _ = write_bytes("ann", "jo", 1ms)
    wait(29m)
    expect say("ann", "in ann\nquit") == "ann joins table bazaar. Seated: ann.\n{goodbye}"
  })
}
