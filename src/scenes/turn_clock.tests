// Tests the clock on each turn.
import sim
import server/scenarios { close, now, wait, write_bytes }
import ../plain { MerchantCount }
import ./scene {
  Opening, between, glance, hear, key_in, lopsided, refused, say, start_game, wait_until,
  with_server, with_turns_of,
}
import ./wording { ran_out, you_leave, your_turn }

test "a merchant who is losing can't win by never moving" with scenarios {
  with_server(() => {
    [staller, rival] = start_game(["ann", "bob"]).players else panic("two play")
    pounds = between(say(staller, "look"), "Order: ", " lb")
    _ = say(staller, "{lopsided}\nclaim {pounds} mace")
    for _ in 0..2 {
      _ = say(rival, "{lopsided}\npass")
      wait(121s)
    }

    expect say(rival, "leave").contains("{rival} wins!")
    expect not hear(staller).contains("{staller} wins!")
  })
}

// Does something that doesn't end a turn.
fn fidget(player: Str) {
  lines: List<Text> = ["look", "clues", "help", "start", "join x", "nonsense", "", lopsided]
  typed = match Sim.below(4) {
    0 => "x".repeat(sim.one_of([1, 2000]))
    else => "{sim.one_of(lines)}\n"
  }

  _ = write_bytes(player, typed, 1ms)
}

// One merchant always moves in time, and watches. The rest fidget or reconnect, and may move at the
// last moment.
test "whatever anyone does, a turn lasts until its merchant ends it or its time is up" (
  count: MerchantCount,
) with scenarios {
  turn_ms = 120_000
  with_server(() => {
    opening = start_game(["ann", "bob", "cy", "di", "ed"][..count])
    players = opening.players
    var began = opening.began
    watcher = sim.one_of(players)
    var present = copy players, late = Set<Text>()
    for turn in 0..3 * count {
      mover = players[turn % count]
      if not present.has(mover) or present.size < 2 { continue }
      rivals = present.filter(player => player != watcher)
      for _ in 0..Sim.below(4) {
        wait(Duration.from_ms(Sim.below(turn_ms / 5)))
        fidgeter = sim.one_of(rivals + ["stranger"])
        fidget(fidgeter)
        if fidgeter != "stranger" and Sim.below(3) == 0 {
          close(fidgeter)
          wait(sim.one_of([1ms, 3s]))

          // Halfway through a second, a task that wakes a moment late can't change the rounding.
          wait_until(now() + (began + 500 - now()).floor_mod(1000))
          ms_left = if fidgeter == mover { began + turn_ms - now() } else { none }
          expect_told_of_clock(
            fidgeter,
            key_in(opening.heard[fidgeter]),
            late.has(fidgeter),
            ms_left,
          )
        }
      }

      if present.size > 2 and Sim.below(6) == 0 {
        leaver = sim.one_of(rivals.filter(player => player != mover))
        _ = say(leaver, "\nleave")
        present.retain(player => player != leaver)
      }

      wait_until(began + turn_ms - 300)
      expect not glance(watcher).contains("time is up")
      if mover == watcher or Sim.below(3) == 0 {
        began = now()
        expect say(mover, "\n{lopsided}\npass").contains(prompt_after(players, present, turn))
        late.swap_remove(mover)
        continue
      }

      began += turn_ms
      wait_until(began + 100)
      is_out = not late.add(mover)
      if is_out { present.retain(player => player != mover) }
      heard = glance(watcher)
      expect heard.starts_with("{mover}'s time is up.\n")
      expect heard.contains("{mover} is out of the game.") == is_out
      expect heard.contains("{watcher} wins!") == (present.size == 1)
    }
  })
}

// Someone who comes back has to learn how soon the clock could put them out. The test that calls
// this goes on to see that it does so.
fn expect_told_of_clock(player: Str, key: Str, is_late: Bool, ms_left: Int?) {
  reply = say(player, "rejoin {key}")
  var expected = "{player} is back.\n{say(player, "look\nclues")}"
  if is_late { expected.add(ran_out) }
  if ms_left is some(ms) { expected.add("{ms.ceil_div(1000)} seconds left.\n") }
  expect reply == expected
}

// How the mover is told of the turn that follows this one.
fn prompt_after(players: [Text], present: [Text], turn: Int) -> Text {
  var next = turn + 1
  while not present.has(players[next % players.size]) { next += 1 }
  "-- Round {1 + next / players.size} of 12: {players[next % players.size]}'s turn.\n"
}

test "a merchant who lets two turns in a row run out is put out, as if they had left"
    with scenarios {
  with_turns_of(2, () => {
    Opening { players, began, .. } = start_game(["ann", "bob"])
    (a, b) = (players[0], players[1])
    wait_until(began + 1950)
    expect glance(a) == "" and glance(b) == ""
    wait_until(began + 2050)
    expect glance(a) == "{a}'s time is up.\n-- Round 1 of 12: {b}'s turn.\n"
    expect glance(b) == "{a}'s time is up.\n-- Round 1 of 12: {your_turn}\n"
    _ = say(b, "weigh a vs 1")
    passed = now()
    expect say(b, "pass") == "-- Round 2 of 12: {a}'s turn.\n"
    wait_until(passed + 1800)
    expect glance(a).ends_with("-- Round 2 of 12: {your_turn}\n")
    wait_until(passed + 2050)
    ending = glance(b)
    weights = between(ending, "The sacks weighed: ", "\n")
    expect glance(a) == """
      {a}'s time is up.
      {you_leave}== The reckoning ==
      The sacks weighed: {weights}
      {a} has 0 coins, but left.

      """
    expect ending.starts_with("{a}'s time is up.\n{a} is out of the game.\n== The reckoning ==\n")
    expect ending.contains("{a} has 0 coins, but left.\n") and ending.contains("{b} wins!\n")
    expect say(a, "look") == refused(:not_seated)
  })
}

test "talking doesn't hold up a turn, its weighing stands, and a turn that's played is a new start"
    with scenarios {
  with_turns_of(2, () => {
    Opening { players, began, .. } = start_game(["ann", "bob"])
    (a, b) = (players[0], players[1])
    wait_until(began + 1000)
    _ = say(a, lopsided)
    for quarter in 1..4 {
      wait_until(began + 1000 + 250 * quarter)
      expect not say(a, "look\nnonsense").contains("time is up")
    }

    wait_until(began + 2050)
    expect say(a, "pass")
      == "{a}'s time is up.\n-- Round 1 of 12: {b}'s turn.\n{refused(:not_your_turn)}"
    expect say(b, "{lopsided}\npass").ends_with("""
      {a}'s palm from round 1 is revealed: anise + cumin + ginger > 2
      -- Round 2 of 12: {a}'s turn.

      """)
    for player in players { _ = say(player, "{lopsided}\npass") }
    wait(2s)
    expect say(a, "look").contains("{a}'s time is up.\n")
    expect say(a, "look").ends_with("Coins: {a} 0, {b} 0.\n-- Round 3 of 12: {b}'s turn.\n")
  })
}

test "an unfinished line doesn't hold up a turn" with scenarios {
  with_turns_of(2, () => {
    Opening { players, began, .. } = start_game(["ann", "bob"])
    _ = write_bytes(players[0], "x".repeat(2000), 1ms)
    wait_until(began + 2050)
    expect glance(players[1]).starts_with("{players[0]}'s time is up.\n")
  })
}

test "only the merchant whose turn it is gets a warning, and only in a turn of over 30 seconds"
    with scenarios {
  seconds = each(30, 31, 32)
  with_turns_of(seconds, () => {
    Opening { players, began, heard } = start_game(["ann", "bob"])
    expect heard.all((_, text) => not text.contains("seconds left"))
    for turn, mover in players {
      ends = began + (turn + 1) * seconds * 1000
      if seconds > 30 {
        wait_until(ends - 30_050)
        expect glance(mover) == ""
        wait_until(ends - 29_950)
        expect glance(mover) == "30 seconds left.\n"
      }

      wait_until(ends + 50)
      for player in players { expect glance(player).starts_with("{mover}'s time is up.\n") }
    }
  })
}

test "the opening says how long a turn lasts" with scenarios {
  (seconds, length) = each((1, "1 second"), (120, "120 seconds"), (3600, "3600 seconds"))
  with_turns_of(seconds, () => {
    expect start_game(["ann", "bob"]).heard
      .all((_, text) => text.contains("will come today.\nA turn lasts up to {length}.\n"))
  })
}

test "each table has its own clock, and a new game forgets the last one's lost turns"
    with scenarios {
  with_turns_of(5, () => {
    _ = say("cy", "join cy docks")
    _ = say("di", "join di docks")
    Opening { began, .. } = start_game(["ann", "bob"])
    wait_until(began + 3000)
    _ = say("cy", "start")
    wait_until(began + 7800)
    expect glance("ann").count("time is up") == 1 and glance("cy") == ""
    wait_until(began + 13_050)
    expect glance("cy").count("time is up") == 2
    _ = say("di", "leave\njoin di docks")
    _ = say("di", "join di docks\nstart")
    wait(10s)
    heard = glance("di")
    expect heard.count("time is up") == 2 and not heard.contains("is out of the game")
  })
}

test "a move that races the clock either counts or is too late, and no turn is lost twice"
    with scenarios {
  with_turns_of(2, () => {
    Opening { players, began, .. } = start_game(["ann", "bob"])
    (a, b) = (players[0], players[1])
    _ = say(a, lopsided)
    reply = simulate(only: [], () => {
      wait_until(began + 1998 + Sim.below(6))
      say(a, "pass")
    })

    expect reply.contains("time is up") == reply.contains(refused(:not_your_turn))
    expect reply.count("-- Round") == 1
    expect say(b, "look").ends_with("-- Round 1 of 12: {your_turn}\n")
  })
}
