import sim
import ./balance
import ./plain { MerchantCount, drawn_weighing }

// Seats clients 0, 1 and so on at one table, as m0, m1 and so on, and starts their game.
fn market_of(people: Size, invited: [Kind] = []) -> Market {
  var state = Market {}, tx = Tx.for_test()
  for index in 0..people { state.join(edit tx, state.connect(), "m{index}", "bazaar") }
  for kind in invited { state.invite(edit tx, ClientId(0), kind) }
  state.start(edit tx, ClientId(0))
  state
}

fn Market.game(self) -> Game { @rooms.at("bazaar").game else panic("the game is over") }

// A game only shows its weights once it's over.
fn weights_of(take state: Game) -> Weights {
  for seat in 0..state.merchants.size { state.depart(seat) }
  state.final_weights() else panic("everyone has left")
}

// Whether `kinds` different values came up, and about equally often. This is a chi-squared test,
// which fair draws fail less than once in a million times.
fn is_even<T: Key + Copy>(draws: [T], kinds: Size) -> Bool {
  var tally = Map<T, Int>()
  for draw in draws { tally.increment(draw) }
  mean = F64(draws.size) / F64(kinds)
  unevenness = tally.values().sum(times => (F64(times) - mean).powi(2) / mean)
  tally.size == kinds and unevenness < F64(kinds + 10 * kinds.isqrt() + 20)
}

expect is_even(List.filled_by(1000, at => at % 2), 2)
expect not is_even(List.filled_by(1000, at => at % 2), 3)
expect not is_even(List.filled_by(1000, at => at % 5 % 2), 2)

test "each of the 60,480 deals comes up, and about equally often" {
  expect is_even(List.filled_by(26 * 60_480, _ => deal()), 60_480)
}

test "a game's weights, orders and order of play are drawn evenly, and apart from each other" {
  (count, play_orders) = each((2, 2), (3, 6), (4, 24), (5, 120))
  games = List.filled_by(4000, _ => market_of(count).game())
  expect games.all(each => each.unfilled_count() == count + 3)
  expect is_even(games.map(each => each.names()), play_orders)
  expect is_even(games.map(each => copy each.open_orders()[..2]), 12 * 11)

  // The reckoning assumes that what everyone sees at the start says nothing about any sack.
  deals = games.map(each => weights_of(each))
  for sack in 0..6 {
    for at in 0..3 {
      pairs = List.filled_by(games.size, i => (deals[i][sack], games[i].open_orders()[at]))
      expect is_even(pairs, 9 * 12)
    }

    for seat in 0..count {
      pairs = List.filled_by(games.size, i => (deals[i][sack], games[i].merchants[seat].name))
      expect is_even(pairs, 9 * count)
    }
  }
}

test "an outbox stops growing once its client has fallen too far behind" {
  var state = Market {}, tx = Tx.for_test()
  id = state.connect()
  state.tell(edit tx, id, "x".repeat(65_535))
  expect not state.clients.at(id).outbox.has_overflowed
  for line in ["last", "dropped"] { state.tell(edit tx, id, line) }
  outbox = state.take_outbox(id)
  expect outbox.has_overflowed and outbox.text == "{"x".repeat(65_535)}\nlast\n"
}

// Plays every round without a claim, so that all of the merchants are still seated at the end.
fn Market.play_to_the_end(edit self, edit tx: Tx) {
  (names, members) = (@game().names(), copy @rooms.at("bazaar").members)
  for turn in 0..12 * names.size {
    mover = members.first_where(member => member.name == names[turn % names.size])?.id
      else panic("nobody has left")
    @play(edit tx, mover, drawn_weighing())
    @play(edit tx, mover, :pass)
  }
}

fn Market.do_anything(edit self, edit tx: Tx, id: ClientId) {
  match Sim.below(10) {
    0 => @join(edit tx, id, sim.one_of<Name>(["x", "y"]), "bazaar")
    1 => @start(edit tx, id)
    2 => @play(edit tx, id, drawn_weighing())
    3 => @play(edit tx, id, :pass)
    4 => @look(edit tx, id)
    5 => @list_clues(edit tx, id)
    6 => @rejoin(edit tx, id, "x")
    7 => @invite(edit tx, id, :master)
    8 => @dismiss(edit tx, id, "master1")
    else => @leave(edit tx, id)
  }
}

// A connection sends nothing while it works out a reckoning, however well its client reads.
test "whatever others do before a reckoning is ready, a merchant only hears who has left" (
  count: MerchantCount,
) {
  var state = market_of(count), tx = Tx.for_test()
  state.play_to_the_end(edit tx)
  var others = List.filled_by(count, index => ClientId(index))
  merchant = others.remove(Sim.below(count))
  _ = state.take_outbox(merchant)
  for _ in 0..2 { others.push(state.connect()) }

  for _ in 0..100 {
    edit other = others[Sim.below(others.size)]
    if Sim.below(10) == 0 {
      state.disconnect(edit tx, other)
      other = state.connect()
    } else {
      // As in the server, a refusal changes nothing.
      var draft = copy state
      draft.do_anything(edit tx, other) catch _ { continue }
      state = draft
    }
  }

  expect state.take_outbox(merchant).text.size <= (count - 1) * "m0 leaves the table.\n".size
}

test "one member works out the reckoning, and another takes over if they're lost" {
  var state = market_of(3), tx = Tx.for_test()
  (lost, heir, third) = (ClientId(0), ClientId(1), ClientId(2))
  expect state.take_finished_game(lost) is none
  state.play_to_the_end(edit tx)
  expect state.take_finished_game(lost) is not none
  expect state.take_finished_game(heir) is none
  for id in [heir, third] { _ = state.take_outbox(id) }

  state.disconnect(edit tx, lost)
  expect state.take_finished_game(heir) is not none
  expect state.awaits_reckoning(third)
  state.tell_reckoning(edit tx, heir, "The report.")
  for id in [heir, third] {
    expect not state.awaits_reckoning(id)
    expect state.take_outbox(id).text
      == "m0 leaves the table.\nThe report.\nTo play again, say: start\n"
  }

  state.start(edit tx, third)
  state.play_to_the_end(edit tx)
  expect state.take_finished_game(third) is not none
}

fn Market.run_out(edit self, edit tx: Tx) { @ring(edit tx, "bazaar", Clock.monotonic() + 120s) }

test "nothing is kept of a game that everyone was cut off from" (count: MerchantCount) {
  var state = market_of(count), tx = Tx.for_test()
  for index in 0..count { state.disconnect(edit tx, ClientId(index)) }
  for _ in 0..2 * count - 1 {
    expect state.rooms.has("bazaar")
    state.run_out(edit tx)
  }

  expect state.rooms.is_empty() and state.clients.is_empty()
}

// Seats the people, as in `market_of`, and one master, in a game where it's the master's turn.
fn market_with_master(people: Size) -> Market {
  loop {
    state = market_of(people, [:master])
    if state.game().names()[0] == "master1" { return state }
  }
}

fn Market.next_cue(edit self) -> Cue { @take_cue() else panic("no house merchant is due to move") }

fn Market.expect_dropped(edit self, edit tx: Tx, cue: Cue, move: Move) {
  was = copy @rooms.get("bazaar")
  @play_for_house(edit tx, cue, move)
  expect @rooms.get("bazaar") == was
}

test "a house merchant is cued once for each move, and never for a person who's cut off" {
  var state = market_with_master(1), tx = Tx.for_test()
  state.disconnect(edit tx, ClientId(0))
  for move in [drawn_weighing(), :pass] {
    cue = state.next_cue()
    expect cue.kind == :master and cue.view == state.game().view_from(0)
    expect state.take_cue() is none
    state.play_for_house(edit tx, cue, move)
    state.expect_dropped(edit tx, cue, move)
  }

  expect state.take_cue() is none and state.game().turn.seat == 1
}

test "a house merchant's late move is dropped, and two lost turns put it out" {
  var state = market_with_master(2), tx = Tx.for_test()
  has_weighed = each(true, false)
  if has_weighed {
    state.play_for_house(edit tx, state.next_cue(), drawn_weighing())
  }

  (cue, move) = (state.next_cue(), if has_weighed { Move.pass } else { drawn_weighing() })

  // The move doesn't count in anyone's turn, even its own next one.
  for _ in 0..3 {
    state.run_out(edit tx)
    state.expect_dropped(edit tx, cue, move)
  }

  state.run_out(edit tx)
  expect state.take_cue() is none and state.rooms.at("bazaar").names() == ["m0", "m1"]
  expect state.take_outbox(ClientId(0)).text
    .contains("master1's time is up.\nmaster1 is out of the game.\n")
}

test "a house merchant thinks again if someone leaves meanwhile" {
  var state = market_with_master(2), tx = Tx.for_test()
  cue = state.next_cue()
  state.leave(edit tx, ClientId(1))
  state.expect_dropped(edit tx, cue, drawn_weighing())
  state.play_for_house(edit tx, state.next_cue(), drawn_weighing())
  expect state.game().phase == :claiming
}

test "a move from an abandoned game doesn't reach the table's next one" {
  var state = market_with_master(1), tx = Tx.for_test()
  cue = state.next_cue()
  state.leave(edit tx, ClientId(0))
  state.expect_dropped(edit tx, cue, drawn_weighing())
  for name in ["ann", "bob"] { state.join(edit tx, state.connect(), name, "bazaar") }
  state.start(edit tx, ClientId(1))
  state.expect_dropped(edit tx, cue, drawn_weighing())
}

test "a table is freed if the house ends a game that its people are cut off from" {
  var state = market_with_master(1), tx = Tx.for_test()
  state.disconnect(edit tx, ClientId(0))
  weights = weights_of(state.game())
  for turn in 0..5 {
    // The person comes back for each of their turns, so the clock doesn't put them out.
    if turn > 0 {
      id = state.connect()
      key = state.rooms.at("bazaar").member_named("m0").key else panic("a person has a key")
      state.rejoin(edit tx, id, key.instructions().last_bytes(12))
      for move in [drawn_weighing(), :pass] { state.play(edit tx, id, move) }
      state.disconnect(edit tx, id)
    }

    state.play_for_house(edit tx, state.next_cue(), drawn_weighing())
    order = state.game().open_orders()[0]
    sacks = plain.subsets.first_where(each => plain.pounds_of(weights, each) == order.pounds)
      else panic("it can be filled")
    state.play_for_house(edit tx, state.next_cue(), :claim_order(order, sacks))
  }

  expect state.take_cue() is none and state.rooms.is_empty() and state.cued.is_empty()
}
