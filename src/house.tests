import sim
import ./balance { Tip }
import ./command
import ./event { Event }
import ./game { Game }
import ./plain { MerchantCount, sample }

// The first of two merchants makes these weighings, and has yet to claim after the last.
fn view_after(weighings: [Str], orders: [Order]) -> View {
  var state = Game.new(["house", "ann"], sample, orders)
  script = weighings.map(weighing => "weigh {weighing}").join("\npass\nweigh a c g vs 1\npass\n")
  for line in script.lines() {
    :play(move) = command.parse(line) else panic("not a move: {line}")
    state.play(state.turn.seat, move)
  }

  state.view_from(0)
}

test "either kind passes when it knows little, and claims when it's sure" {
  kind = each(Kind.all)
  expect claim_or_pass(kind, view_after(["m vs 5"], [:baker, :cook, :abbot])) == :pass
  expect claim_or_pass(kind, view_after(["m vs 5", "p vs m 2"], [:baker, :cook, :abbot]))
    == :claim_order(:cook, [:mace, :pepper])
}

test "of offers that are as likely, the one for the heaviest open order is made" {
  view = view_after(["m vs 5", "p vs m 2", "g vs 4"], [:brewer, :perfumer, :cook, :sultana])
  expect claim_or_pass(each(Kind.all), view) == :claim_order(:perfumer, [:ginger, :mace, :pepper])
}

test "a master claims at even odds, and an apprentice doesn't" {
  // Mace is 5, pepper is 7 and saffron is 8 or 9.
  view = view_after(["m vs 5", "p vs m 2", "s vs m 2"], [:apothecary])
  expect claim_or_pass(:master, view) == :claim_order(:apothecary, [:mace, :saffron])
  expect claim_or_pass(:apprentice, view) == :pass
}

expect dares(:master, 50, 100) and not dares(:master, 50, 101) and not dares(:apprentice, 99, 100)

// A plain model of the sets that fit this evidence.
fn plain_sets(seen: [Event]) -> List<Weights> {
  balance.all_deals().filter(deal => seen.all(event => match event {
    :weighed(made, palm) | :revealed(made, palm) => plain.tip_for(deal, made.pans, palm) == made.tip
    :watched(made) => plain.palms.any(palm => plain.tip_for(deal, made.pans, palm) == made.tip)
    :claimed(made) => (plain.pounds_of(deal, made.sacks) == made.order.pounds) == made.is_exact
    :turn_began(_) | :ordered(_) | :timed_out(_) | :departed(_) => true
  }))
}

// A game of drawn moves, which stops as a turn begins. Its last order is left unfilled.
fn drawn_game(count: MerchantCount, turns: Int) -> Game {
  weights = plain.drawn_deal()
  var orders = copy Order.all
  for at in 0..orders.size { orders.swap(at, Sim.below(at + 1)) }
  var state = Game.new(List.filled_by(count, seat => "m{seat}"), weights, orders)
  for _ in 0..turns {
    state.play(state.turn.seat, plain.drawn_weighing())
    order = sim.one_of(state.open_orders())
    is_claiming = Sim.below(4) == 0 and state.unfilled_count() > 1
    state.play(
      state.turn.seat,
      if is_claiming { :claim_order(order, plain.drawn_offer(weights, order)) } else { :pass },
    )
  }

  state
}

test "each kind claims or passes as a plain model does" (count: MerchantCount) {
  var state = drawn_game(count, Sim.below(20))
  state.play(state.turn.seat, plain.drawn_weighing())
  view = state.view_from(state.turn.seat)
  sets = plain_sets(view.seen)
  best = view.open_orders
      .flat_map(
        order => plain.subsets.map(sacks => (exact_count(sets, order, sacks), order.pounds))
      )
      .max()
    else panic("there's an open order")
  for kind in Kind.all {
    wrong = sets.size - best.0
    is_enough = if kind == :master { wrong <= best.0 } else { wrong == 0 }
    match claim_or_pass(kind, view) {
      :claim_order(order, sacks) => {
        expect is_enough and view.open_orders.has(order)
        expect (exact_count(sets, order, sacks), order.pounds) == best
      }
      move => expect move == :pass and not is_enough
    }
  }
}

fn exact_count(sets: [Weights], order: Order, sacks: [Spice]) -> Int {
  sets.count(deal => plain.pounds_of(deal, sacks) == order.pounds)
}

// All that a person could weigh.
fn plain_weighings() -> List<(Pans, Palm)> {
  var found = List<(Pans, Palm)>()
  for left in plain.subsets {
    for right in plain.subsets {
      if left.size + right.size == 0 or left.any(sack => right.has(sack)) { continue }
      for palm in plain.palms { found.push((Pans { left, right }, palm)) }
    }
  }

  found
}

fn plain_worst_case(sets: [Weights], pans: Pans, palm: Palm) -> Int {
  var left = [0; 3]
  for deal in sets { left[Int(plain.tip_for(deal, pans, palm))] += 1 }
  left.max() else 0
}

// Each weighing has to be listed just once, or it would be drawn more often than another.
fn are_same(listed: [(Pans, Palm)], expected: [(Pans, Palm)]) -> Bool {
  listed.size == expected.size and Set.of(listed) == Set.of(expected)
}

test "an apprentice draws evenly from the weighings with at most one sack on each pan" {
  simple = plain_weighings().filter(((pans, _)) => max(pans.left.size, pans.right.size) == 1)
  view = Game.new(["house", "ann"], sample, [:baker]).view_from(0)
  var drawn = Map<Move, Int>()
  for seed in 0..50 * simple.size { drawn.increment(choose(:apprentice, view, seed)) }
  expect simple.size == 420 and are_same(simple_weighings(), simple)
  expect drawn.size == 420 and drawn.all((_, times) => 20 <= times <= 90)
}

test "at first, a master may weigh one sack against 3 to 5 lb of brass, but not against less" {
  sets = balance.all_deals()
  good = good_weighings(sets)
  for spice in Spice.all {
    pans = Pans { left: [spice], right: [] }
    for (brass, worst_case) in [(1, 53_760), (2, 47_040), (3, 40_320), (4, 33_600), (5, 26_880)] {
      palm = Palm { brass, side: :right }
      expect Tally(sets, pans).worst_case(palm) == worst_case
      expect good.has((pans, palm)) == (brass >= 3)
    }
  }
}

// The model is slow, so it's given an even sample of up to 200 of the sets.
test "a master draws from the weighings that a plain model finds" (count: MerchantCount) {
  state = drawn_game(count, Sim.below(20))
  view = state.view_from(state.turn.seat)
  all = plain_sets(view.seen)
  step = all.size.ceil_div(200)
  sets = List.filled_by(all.size / step, at => all[at * step])
  rated = plain_weighings().map(((pans, palm)) => (plain_worst_case(sets, pans, palm), pans, palm))
  lowest = rated.map(rating => rating.0).min() else 0
  good = rated.filter(rating => F64(rating.0) <= 1.5 * F64(lowest))
  expect are_same(good_weighings(sets), good.map(rating => (rating.1, rating.2)))

  :weigh(pans, palm) = choose(:master, view, Sim.below(1000)) else panic("a turn begins so")
  expect good_weighings(all).has((pans, palm))
}

test "a master that knows every weight may weigh anything" {
  expect are_same(good_weighings([sample]), plain_weighings())
}
