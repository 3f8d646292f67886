// Tests losing a connection during a game, and coming back.
import sim
import tasks
import server/scenarios { close, now, wait, write_bytes }
import ../plain { MerchantCount }
import ./scene {
  Opening, between, glance, hear, key_in, last_words, lopsided, names_of, refused, say, start_game,
  wait_until, with_server, with_turns_of,
}
import ./wording { cy_alone, goodbye, part_must_wait, play_again, ran_out, seat_moved, you_leave }

test "a brief loss of the connection doesn't lose the game" with scenarios {
  with_server(() => {
    heard = start_game(["ann", "bob"]).heard
    close("ann")
    expect hear("bob") == "ann is cut off.\n"
    key = key_in(heard["ann"])
    expect say("ann", "rejoin {key}").starts_with("ann is back.\nOrder: ")
  })
}

// A merchant at the table whose connections come and go. `heard` is all that any of them was sent.
type Roamer { name: Text, connection: Text?, heard: Text, connection_count: Int = 1 }

fn Roamer.connect(edit self) {
  @connection_count += 1
  @connection = "{@name}-{@connection_count}"
}

fn Roamer.listen(edit self) {
  if @connection is some(connection) { @heard.add(glance(connection)) }
}

fn Roamer.say(edit self, line: Str) -> Text {
  reply = say(@connection else panic("{@name} is cut off"), line)
  @heard.add(reply)
  reply
}

// The connection may be closed partway through a line, or be left open.
fn Roamer.lose_connection(edit self) {
  @listen()
  connection = @connection.take() else return
  if Sim.below(3) == 0 { return }
  _ = write_bytes(connection, sim.one_of<Text>(["", "leave", "quit", "x".repeat(2000)]), 1ms)
  close(connection)
}

// They have to be shown just what their twin at the steady table is, and on their turn, their time.
fn Roamer.come_back(edit self, is_mover: Bool) {
  if @connection is not none { return }
  @connect()
  _ = glance(@name)
  reply = @say("rejoin {key_in(@heard)}")
  shown = "{@name} is back.\n{say(@name, "look\nclues")}"
  time = if is_mover {
    "{between(reply, shown, " ").to_int() else 0} seconds left.\n"
  } else {
    ""
  }

  expect reply == shown + time
}

fn drawn_move(is_weighing: Bool, look: Str) -> Text {
  sacks = names_of(sim.one_of(plain.subsets[1..]))
  if is_weighing { return "weigh {sacks} vs {1 + Sim.below(5)}" }

  // The last order is left unfilled, so the game lasts all of its rounds.
  if Sim.below(4) > 0 or look.contains("left to fill: 1.") { return "pass" }
  "claim {between(look, "Order: ", " lb")} {sacks}"
}

// Two tables get the same deal and the same moves. Only at one of them are connections lost.
test "however connections come and go, the game and its reckoning are as if everyone had stayed" (
  count: MerchantCount,
) with scenarios {
  with_server(() => {
    seeds = List.filled_by(3, _ => Sim.below(1000))
    _ = start_game(["m0", "m1", "m2", "m3", "m4"][..count], seeds, "steady")
    shaky = start_game(["m0-1", "m1-1", "m2-1", "m3-1", "m4-1"][..count], seeds, "shaky")
    var roamers = shaky.players.map(name => {
      Roamer { name, connection: "{name}-1", heard: shaky.heard["{name}-1"] }
    })

    for step in 0..24 * count {
      if Sim.below(4) == 0 { roamers[Sim.below(count)].lose_connection() }
      is_last = step == 24 * count - 1
      for seat, edit roamer in roamers {
        is_mover = seat == step / 2 % count
        if is_last or is_mover or Sim.below(10) == 0 { roamer.come_back(is_mover) }
      }

      edit mover = roamers[step / 2 % count]
      _ = glance(mover.name)
      move = drawn_move(step % 2 == 0, say(mover.name, "look"))
      mover.listen()
      expect mover.say(move) == say(mover.name, move)
    }

    for edit roamer in roamers { roamer.listen() }
    report = between(roamers[count - 1].heard, "== The reckoning ==", "To play again")
    for roamer in roamers {
      expect roamer.heard.ends_with("{report}{play_again}")
      expect roamers.count(each => each.heard.contains(key_in(roamer.heard))) == 1
    }
  })
}

test "each merchant is told their own key after the line about the clock" with scenarios {
  with_server(() => {
    heard = start_game(["ann", "bob", "cy"]).heard
    expect Set.of(heard.map((_, text) => key_in(text))).size == 3
    for _, text in heard {
      expect text.count("rejoin") == 1
        and text.contains(
          "120 seconds.\nIf you're cut off, reconnect and say: rejoin {key_in(text)}\nNew order: "
        )
    }
  })
}

test "a key takes the seat from a connection that's still open" with scenarios {
  unfinished = each("", "qui", "x".repeat(2000))
  with_server(() => {
    Opening { players, heard, .. } = start_game(["ann", "bob", "cy"])
    (a, b, c) = (players[0], players[1], players[2])
    rejoin = "rejoin {key_in(heard[a])}"
    _ = say(a, lopsided)
    _ = write_bytes(a, unfinished, 1ms)
    for rival in [b, c] { _ = hear(rival) }

    expect say("new", rejoin).starts_with("{a} is back.\n")
    ending = write_bytes(a, "", 1s)
    expect ending.bytes().utf8_lossy() == seat_moved
    expect ending.is_closed() or write_bytes(a, "", 5s).is_closed()
    for rival in [b, c] { expect hear(rival) == "{a} is back.\n" }

    expect say("new", lopsided) == refused(:already_weighed)
    expect say("new", "pass") == "-- Round 1 of 12: {b}'s turn.\n"
    _ = hear(b)
    expect say(b, each(rejoin, "rejoin x")) == refused(:already_seated)
    expect say("new", "quit") == goodbye
    expect glance(b) == "{a} is out of the game.\n"
    expect say("newer", rejoin) == refused(:no_such_key)
  })
}

test "only the whole key will do, and only until its game is over" with scenarios {
  with_server(() => {
    heard = start_game(["ann", "bob"]).heard
    key = key_in(heard["ann"])
    for guess in [key[..11], key[1..], "{key}0", "ann", "0".repeat(12), "é"] {
      expect say("thief", "rejoin {guess}") == refused(:no_such_key)
    }

    _ = say("bob", "leave\njoin bob")
    expect say("thief", "rejoin {key}") == refused(:no_such_key)
    _ = say("bob", "join bob")
    expect key_in(say("ann", "start")) != key
    for _, text in heard {
      expect say("thief", "rejoin {key_in(text)}") == refused(:no_such_key)
    }
  })
}

test "of connections that race for one seat, one has it, and the rest are closed" with scenarios {
  with_server(() => {
    rejoin = "rejoin {key_in(start_game(["ann", "bob"]).heard["ann"])}"
    racers = ["ann", "r1", "r2", "r3"]

    // Each goes on asking, so that some of its lines are read after it has lost the seat.
    heard = simulate(only: [], () => tasks.map(racers, racer => {
      say(racer, "{rejoin}\n".repeat(5) + rejoin)
    }))

    expect heard.count(text => text.ends_with(seat_moved)) == 3
    expect hear("bob") == "ann is back.\n".repeat(3)
  })
}

test "a merchant who comes back learns what they missed, and no more" with scenarios {
  with_server(() => {
    Opening { players, heard, .. } = start_game(["ann", "bob", "cy"])
    (a, b, c) = (players[0], players[1], players[2])
    own = "anise{between(say(a, "weigh 1 a vs c\npass"), ": anise", "\n")}"
    for rival in [b, c] { _ = hear(rival) }
    close(a)
    for rival in [b, c] { expect hear(rival) == "{a} is cut off.\n" }
    _ = say(b, "weigh g vs 5\npass")
    watched = between(hear(c), "{b} weighs ", "\n")
    expect watched.starts_with("ginger vs nothing, with a hidden palm.")
    expect say("stranger", "join {a}") == refused(:table_busy)

    reply = say("new", "rejoin {key_in(heard[a]).upper_ascii()}")
    for rival in [b, c] { expect hear(rival) == "{a} is back.\n" }
    expect reply.starts_with("{a} is back.\nOrder: ") and reply.count("Order: ") == 3
    expect reply.ends_with("""
      Coins: {a} 0, {b} 0, {c} 0.
      -- Round 1 of 12: {c}'s turn.
      {own}  (only you know this)
      {b} weighed {watched}

      """)

    for turn in 2..36 { _ = say(["new", b, c][turn % 3], "{lopsided}\npass") }
    expect hear("new").ends_with("share the win.\n{play_again}")
  })
}

test "a game goes on with everyone cut off, and then frees its table" with scenarios {
  with_turns_of(2, () => {
    Opening { players, began, heard } = start_game(["ann", "bob"])
    for player in players { close(player) }
    wait_until(began + 5800)
    expect say("cy", "join cy") == refused(:table_busy)
    wait_until(began + each(6050, 8000))
    for _, text in heard {
      expect say("cy", "rejoin {key_in(text)}") == refused(:no_such_key)
    }

    expect say("cy", "join cy") == cy_alone
  })
}

test "coming back doesn't forgive a lost turn, and a key ends when its merchant is put out"
    with scenarios {
  comes_back = each(true, false)
  with_turns_of(5, () => {
    Opening { players, heard, .. } = start_game(["ann", "bob", "cy"])
    (a, rejoin) = (players[0], "rejoin {key_in(heard[players[0]])}")
    close(a)
    wait(5s)
    for rival in players[1..] { _ = say(rival, "{lopsided}\npass") }
    if comes_back { _ = say(a, rejoin) }
    wait(5s)
    if comes_back {
      expect glance(a) == "{a}'s time is up.\n{you_leave}{part_must_wait}"
    }

    expect glance(players[2]).ends_with("""
      {a}'s time is up.
      {a} is out of the game.
      {players[1]}'s palm from round 1 is revealed: anise + cumin + ginger > 2
      -- Round 2 of 12: {players[1]}'s turn.

      """)
    expect say(a, rejoin) == refused(:no_such_key)
  })
}

test "a merchant who is cut off can win, and then loses their seat without a word" with scenarios {
  with_server(() => {
    Opening { players, heard, .. } = start_game(["ann", "bob"])
    (a, b) = (players[0], players[1])
    for turn in 0..23 { _ = say(players[turn % 2], "{lopsided}\npass") }
    close(a)
    pounds = between(say(b, "look"), "Order: ", " lb")
    ending = say(b, "{lopsided}\nclaim {pounds} mace")
    expect ending.contains("2 coins.\n== The reckoning ==")
      and ending.contains("{a} has 0 coins.\n")
    expect ending.ends_with("{a} wins!\n{play_again}")
    expect say(a, "rejoin {key_in(heard[a])}") == refused(:no_such_key)
    expect say(a, "join {a}") == "{a} joins table bazaar. Seated: {b}, {a}.\n"
  })
}

test "a table is freed if the last merchant who isn't cut off leaves" with scenarios {
  with_server(() => {
    _ = start_game(["ann", "bob"])
    close("ann")
    _ = say("bob", each("leave", "quit"))
    expect say("cy", "join cy") == cy_alone
  })
}

test "look marks who is out, for a merchant who missed it too, but not who is cut off"
    with scenarios {
  way_out = each("leave", "quit", "stall")
  with_turns_of(5, () => {
    Opening { players, heard, .. } = start_game(["ann", "bob", "cy"])
    (a, b, c) = (players[0], players[1], players[2])
    close(c)
    expect say(b, "look").contains("Coins: {a} 0, {b} 0, {c} 0.\n")
    if way_out == "stall" { wait(20s) } else { _ = say(a, way_out) }

    coins = "Coins: {a} 0 (out), {b} 0, {c} 0.\n"
    expect say(b, "look").contains(coins)
    expect say(c, "rejoin {key_in(heard[c])}").contains(coins)
  })
}

test "a merchant who comes back late in a second turn is warned, and nobody else is"
    with scenarios {
  with_turns_of(3, () => {
    Opening { players, began, heard } = start_game(["ann", "bob"])
    (a, b, rejoin) = (players[0], players[1], "rejoin {key_in(heard[players[0]])}")
    close(a)
    wait_until(began + 3050)
    _ = say(b, "weigh a c g vs 1")
    passed = now()
    _ = say(b, "pass")
    wait_until(passed + 2500)
    expect say(a, rejoin).ends_with("The left pan sinks.\n{ran_out}1 second left.\n")
    expect glance(b) == "{a} is back.\n"
    _ = say(a, "{lopsided}\npass")
    expect say("new", rejoin).ends_with("(only you know this)\n")
  })
}

test "a merchant who comes back after weighing is told their time, or that it ran out"
    with scenarios {
  with_turns_of(10, () => {
    Opening { players, began, heard } = start_game(["ann", "bob"])
    rejoin = "rejoin {key_in(heard[players[0]])}"
    clue = "anise + cumin + ginger > 2  (only you know this)\n"
    _ = say(players[0], lopsided)
    wait_until(began + 3500)
    expect say("new", rejoin).ends_with("{clue}7 seconds left.\n")
    expect not say("new", "look").contains("seconds left")
    wait_until(began + 10_500)
    expect say("newer", rejoin).ends_with(clue + ran_out)
  })
}

test "the warning goes to the connection that has taken over the seat" with scenarios {
  with_turns_of(33, () => {
    Opening { players, began, heard } = start_game(["ann", "bob"])
    (a, b) = (players[0], players[1])
    wait_until(began + 1500)
    expect say("new", "rejoin {key_in(heard[a])}")
      .ends_with("You have no clues yet.\n32 seconds left.\n")
    expect last_words(a, "") == seat_moved
    wait_until(began + 2950)
    expect glance("new") == ""
    wait_until(began + 3050)
    expect glance("new") == "30 seconds left.\n"
    expect glance(b) == "{a} is back.\n"
  })
}
