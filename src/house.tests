import sim
import ./balance { Palm, Weights }
import ./command
import ./event { Event }
import ./game { Game }
import ./plain { MerchantCount }

const sample: Weights = [1, 2, 4, 5, 7, 9]

// The first of two merchants makes these weighings, and has yet to claim after the last.
fn view_after(weighings: [Str], orders: [Order]) -> View {
  var state = Game.new(["house", "ann"], sample, orders)
  script = weighings.map(weighing => "weigh {weighing}").join("\npass\nweigh a c g vs 1\npass\n")
  for line in script.lines() {
    :play(move) = command.parse(line) else panic("not a move: {line}")
    state.play(state.turn.seat, move)
  }

  state.view_from(0)
}

test "either kind passes when it knows little, and claims when it's sure" {
  kind = each(Kind.all)
  expect claim_or_pass(kind, view_after(["m vs 5"], [:baker, :cook, :abbot])) == :pass
  expect claim_or_pass(kind, view_after(["m vs 5", "p vs m 2"], [:baker, :cook, :abbot]))
    == :claim_order(:cook, [:mace, :pepper])
}

test "of offers that are as likely, the one for the heaviest open order is made" {
  view = view_after(["m vs 5", "p vs m 2", "g vs 4"], [:brewer, :perfumer, :cook, :sultana])
  expect claim_or_pass(each(Kind.all), view) == :claim_order(:perfumer, [:ginger, :mace, :pepper])
}

test "a master claims at even odds, and an apprentice doesn't" {
  // Mace is 5, pepper is 7 and saffron is 8 or 9.
  view = view_after(["m vs 5", "p vs m 2", "s vs m 2"], [:apothecary])
  expect claim_or_pass(:master, view) == :claim_order(:apothecary, [:mace, :saffron])
  expect claim_or_pass(:apprentice, view) == :pass
}

expect dares(:master, 50, 100) and not dares(:master, 50, 101) and not dares(:apprentice, 99, 100)

// A plain model of the sets that fit this evidence.
fn plain_sets(seen: [Event]) -> List<Weights> {
  balance.all_deals().filter(deal => seen.all(event => match event {
    :weighed(made, palm) | :revealed(made, palm) => plain.tip_for(deal, made.pans, palm) == made.tip
    :watched(made) => plain.palms.any(palm => plain.tip_for(deal, made.pans, palm) == made.tip)
    :claimed(made) => (plain.pounds_of(deal, made.sacks) == made.order.pounds) == made.is_exact
    :turn_began(_) | :ordered(_) | :timed_out(_) | :departed(_) => true
  }))
}

// A game of drawn moves, which stops as a turn begins. Its last order is left unfilled.
fn drawn_game(count: MerchantCount, turns: Int) -> Game {
  weights = plain.drawn_deal()
  var orders = copy Order.all
  for at in 0..orders.size { orders.swap(at, Sim.below(at + 1)) }
  var state = Game.new(List.filled_by(count, seat => "m{seat}"), weights, orders)
  for _ in 0..turns {
    state.play(state.turn.seat, :weigh(plain.drawn_pans(), plain.drawn_palm()))
    order = sim.one_of(state.open_orders())
    is_claiming = Sim.below(4) == 0 and state.unfilled_count() > 1
    state.play(
      state.turn.seat,
      if is_claiming { :claim_order(order, plain.drawn_offer(weights, order)) } else { :pass },
    )
  }

  state
}

test "each kind claims or passes as a plain model does" (count: MerchantCount) {
  var state = drawn_game(count, Sim.below(20))
  state.play(state.turn.seat, :weigh(plain.drawn_pans(), plain.drawn_palm()))
  view = state.view_from(state.turn.seat)
  sets = plain_sets(view.seen)
  best = view.open_orders
      .flat_map(
        order => plain.subsets.map(sacks => (exact_count(sets, order, sacks), order.pounds))
      )
      .max()
    else panic("there's an open order")
  for kind in Kind.all {
    wrong = sets.size - best.0
    is_enough = if kind == :master { wrong <= best.0 } else { wrong == 0 }
    match claim_or_pass(kind, view) {
      :claim_order(order, sacks) => {
        expect is_enough and view.open_orders.has(order)
        expect (exact_count(sets, order, sacks), order.pounds) == best
      }
      move => expect move == :pass and not is_enough
    }
  }
}

fn exact_count(sets: [Weights], order: Order, sacks: [Spice]) -> Int {
  sets.count(deal => plain.pounds_of(deal, sacks) == order.pounds)
}
