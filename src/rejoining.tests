// Tests losing a connection during a game, and coming back, through the real main.
import sim
import server/scenarios { close, write_bytes }
import ./plain { MerchantCount }
import ./scene { between, glance, hear, key_in, names_of, open_game, say, start_with, with_server }

test "a brief loss of the connection doesn't lose the game" with scenarios {
  with_server(() => {
    heard = open_game(["ann", "bob"]).heard
    close("ann")
    expect hear("bob") == "ann is cut off.\n"
    key = key_in(heard["ann"])
    expect say("ann", "rejoin {key}").starts_with("ann is back.\nOrder: ")
  })
}

// A merchant at the table whose connections come and go. `heard` is all that any of them was sent.
type Roamer { name: Text, connection: Text? = none, connection_count: Int = 0, heard: Text = "" }

fn Roamer.connect(edit self) {
  @connection_count += 1
  @connection = "{@name}-{@connection_count}"
}

fn Roamer.listen(edit self) {
  if @connection is some(connection) { @heard.add(glance(connection)) }
}

fn Roamer.say(edit self, line: Str) -> Text {
  reply = say(@connection else panic("{@name} is cut off"), line)
  @heard.add(reply)
  reply
}

// The connection may be closed partway through a line, or be left open.
fn Roamer.lose_connection(edit self) {
  @listen()
  connection = @connection.take() else return
  if Sim.below(3) == 0 { return }
  _ = write_bytes(connection, sim.one_of<Text>(["", "leave", "quit", "x".repeat(2000)]), 1ms)
  close(connection)
}

// They have to be shown just what their twin at the steady table is.
fn Roamer.come_back(edit self) {
  if @connection is not none { return }
  @connect()
  _ = glance(@name)
  expect @say("rejoin {key_in(@heard)}") == "{@name} is back.\n{say(@name, "look\nclues")}"
}

fn drawn_move(is_weighing: Bool, look: Str) -> Text {
  sacks = names_of(sim.one_of(plain.subsets[1..]))
  if is_weighing { return "weigh {sacks} vs {1 + Sim.below(5)}" }

  // The last order is left unfilled, so the game lasts all of its rounds.
  if Sim.below(4) > 0 or look.contains("left to fill: 1.") { return "pass" }
  "claim {between(look, "Order: ", " lb")} {sacks}"
}

// Two tables get the same deal and the same moves. Only at one of them are connections lost.
test "however connections come and go, the game and its reckoning are as if everyone had stayed" (
  count: MerchantCount,
) with scenarios {
  with_server(() => {
    var roamers = List.filled_by(count, index => Roamer { name: "m{index}" })
    for edit roamer in roamers {
      _ = say(roamer.name, "join {roamer.name} steady")
      roamer.connect()
      _ = roamer.say("join {roamer.name} shaky")
    }

    seeds = List.filled_by(3, _ => Sim.below(1000))
    order = between(start_with("m0", seeds), "Order of play: ", ".").split_text(", ").list()
    roamers[0].heard.add(start_with("m0-1", seeds))
    roamers.sort_by(roamer => order.find(roamer.name) else panic("everyone plays"))
    for step in 0..24 * count {
      if Sim.below(4) == 0 { roamers[Sim.below(count)].lose_connection() }
      is_last = step == 24 * count - 1
      for seat, edit roamer in roamers {
        if is_last or seat == step / 2 % count or Sim.below(10) == 0 { roamer.come_back() }
      }

      edit mover = roamers[step / 2 % count]
      _ = glance(mover.name)
      move = drawn_move(step % 2 == 0, say(mover.name, "look"))
      mover.listen()
      expect mover.say(move) == say(mover.name, move)
    }

    for edit roamer in roamers { roamer.listen() }
    report = between(roamers[count - 1].heard, "== The reckoning ==", "To play again")
    for roamer in roamers {
      expect roamer.heard.ends_with("{report}To play again, say: start\n")
      expect roamers.count(each => each.heard.contains(key_in(roamer.heard))) == 1
    }
  })
}
