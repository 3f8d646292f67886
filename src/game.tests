import sim
import ./balance { Spice }
import ./plain { MerchantCount, sample }

const ginger_alone = Pans { left: [:ginger], right: [] }
const four_right = Palm { brass: 4, side: :right }

fn game_of(merchant_count: Size) -> Game {
  Game.new(List.filled_by(merchant_count, seat => "m{seat}"), sample, [
    :baker,
    :abbot,
    :sultana,
    :cook,
  ])
}

fn Game.play_turn(edit self) {
  @weigh(@turn.seat, ginger_alone, four_right)
  @pass(@turn.seat)
}

fn Game.play_claim(edit self, order: Order, sacks: Sacks) {
  @weigh(@turn.seat, ginger_alone, four_right)
  @claim_order(@turn.seat, order, sacks)
}

const first_weighing = Weighing {
  turn: Turn { round: 1, seat: 0 },
  pans: ginger_alone,
  tip: :level,
}

test "everyone sees the tip, and only the weigher sees the palm" {
  var game = game_of(3)
  game.play_turn()
  expect game.seen_from(0).has(:weighed(first_weighing, four_right))
  expect game.seen_from(each(1, 2))[3..]
    == [:turn_began(first_weighing.turn), :watched(first_weighing), :turn_began(game.turn)]
}

test "a palm is revealed when play comes back to its seat" {
  merchant_count = each(2..6)
  var game = game_of(merchant_count)
  for _ in 0..merchant_count {
    expect not game.seen_from(1).any(event => event is :revealed(_, _))
    game.play_turn()
  }

  expect game.seen_from(1).last_items(2)
    == [:revealed(first_weighing, four_right), :turn_began(Turn { round: 2, seat: 0 })]
}

test "a merchant who leaves is skipped, and their palm is still revealed on time" {
  var game = game_of(3)
  game.play_turn()
  game.depart(0)
  game.play_turn()
  expect not game.seen_from(1).any(event => event is :revealed(_, _))
  game.play_turn()
  expect game.seen_from(1).has(:revealed(first_weighing, four_right))
  expect game.turn == Turn { round: 2, seat: 1 }
}

test "leaving passes the turn on, or ends a game that has one merchant left" {
  var game = game_of(3)
  game.depart(0)
  expect game.turn.seat == 1 and game.phase == :weighing
  game.depart(each(1, 2))
  expect game.phase == :over
}

test "a turn that runs out costs nothing, and its palm is revealed on time" {
  var game = game_of(2)
  game.weigh(0, ginger_alone, four_right)
  expect not game.time_out()
  expect game.coins(0) == 0 and game.turn.seat == 1 and game.phase == :weighing
  expect not game.time_out()
  expect game.seen_from(1).last_items(3) == [
    :timed_out(Turn { round: 1, seat: 1 }),
    :revealed(first_weighing, four_right),
    :turn_began(Turn { round: 2, seat: 0 }),
  ]
}

test "only a merchant's second lost turn in a row is their last" {
  var game = game_of(2)
  expect not game.time_out()
  for _ in 0..3 { game.play_turn() }
  expect not game.time_out()
  game.play_turn()
  expect game.time_out()
}

test "a game lasts twelve rounds at most" {
  var game = game_of(2)
  expect game.weigh(1, ginger_alone, four_right) fails :not_your_turn
  for _ in 0..24 { game.play_turn() }
  expect game.phase == :over
  expect game.play_turn() fails _
}

test "exact sacks win the order, and the next customer steps up" {
  var game = game_of(2)
  game.play_claim(:baker, [:anise, :saffron])
  expect game.coins(0) == 3 and game.coins(1) == 0
  expect game.open_orders() == [:abbot, :sultana, :cook]
  expect game.seen_from(1).last_items(2) == [:ordered(:cook), :turn_began(game.turn)]
  expect game.play_claim(:baker, [:anise, :saffron]) fails :no_such_order
}

test "sacks that are a pound off cost a fine, and the order stays open" {
  var game = game_of(2)
  game.play_claim(:baker, if each(true, false) { [:saffron] } else { [:cumin, :saffron] })
  expect game.coins(0) == -2
  expect game.open_orders() == [:baker, :abbot, :sultana]
  expect game.turn.seat == 1
}

test "a turn is one weighing, and then a pass or a claim on an open order" {
  var game = game_of(2)
  expect game.pass(0) fails :weigh_first
  expect game.claim_order(0, :baker, [:anise, :saffron]) fails :weigh_first
  game.weigh(0, ginger_alone, four_right)
  expect game.weigh(0, ginger_alone, four_right) fails :already_weighed
  expect game.claim_order(1, :baker, [:anise, :saffron]) fails :not_your_turn
  expect game.claim_order(0, :cook, [:mace, :pepper]) fails :no_such_order
}

test "the game ends when the last order is filled" {
  var game = game_of(2)
  game.play_claim(:sultana, [:mace, :pepper, :saffron])
  game.play_claim(:cook, [:mace, :pepper])
  game.play_claim(:baker, [:anise, :saffron])
  expect game.phase == :weighing
  game.play_claim(:abbot, [:anise, :pepper, :saffron])
  expect game.phase == :over
  expect game.coins(0) == 8 and game.coins(1) == 7
}

// A plain model of a game with the sample weights, written from the rules that players are given.
type Model {
  present: List<Bool>,
  coins: List<Int>,
  late: Set<Seat> = Set(),  // whose latest turn ran out
  orders: List<Order>,
  turns_done: Int = 0,
  palms: List<(Int, Palm)> = [],  // each with the number of turns that came before it
  is_over: Bool = false,
}

fn Model.seat(self) -> Seat { @turns_done % @present.size }

fn Model.end_turn(edit self) {
  loop {
    if @turns_done + 1 == 12 * @present.size { @is_over = true }
    if @is_over { return }
    @turns_done += 1
    if @present[@seat()] { return }
  }
}

fn Model.claim_order(edit self, order: Order, sacks: [Spice]) {
  if plain.pounds_of(sample, sacks) == order.pounds {
    @coins[@seat()] += order.coins
    @orders.retain(each => each != order)
    @is_over = @orders.is_empty()
  } else {
    @coins[@seat()] -= 2
  }
}

fn Model.depart(edit self, seat: Seat) {
  @present[seat] = false
  @is_over = @present.count(is_present => is_present) < 2
  if seat == @seat() { @end_turn() }
}

fn Model.revealed_palms(self) -> List<Palm> {
  @palms.filter(((before, _)) => before + @present.size <= @turns_done).map(((_, palm)) => palm)
}

type Rarity = Int where 1 <= it <= 12

test "a whole game agrees with the model" (count: MerchantCount, claim_rarity: Rarity) {
  orders = Order.all[..count + 3]
  var game = Game.new(List.filled_by(count, seat => "m{seat}"), sample, orders)
  var model = Model { present: List.filled(count, true), coins: List.filled(count, 0), orders }
  while not model.is_over {
    expect game.phase == :weighing and game.turn.seat == model.seat()
    (pans, palm) = (plain.drawn_pans(), plain.drawn_palm())
    game.play(model.seat(), :weigh(pans, palm))
    model.palms.push((model.turns_done, palm))
    expect game.seen_from((model.seat() + 1) % count).last()
      == :watched(Weighing { turn: game.turn, pans, tip: plain.tip_for(sample, pans, palm) })

    leaver = Sim.below(20 * count)
    if leaver < count and model.present[leaver] {
      was_their_turn = leaver == model.seat()
      game.depart(leaver)
      model.depart(leaver)
      if was_their_turn or model.is_over { continue }
    }

    has_run_out = Sim.below(8) == 0
    if not has_run_out { model.late.swap_remove(model.seat()) }
    if has_run_out {
      is_out = not model.late.add(model.seat())
      expect game.time_out() == is_out
      if is_out {
        game.depart(model.seat())
        model.depart(model.seat())
        continue
      }
    } else if Sim.below(claim_rarity) == 0 {
      order = model.orders[Sim.below(min(3, model.orders.size))]
      sacks = plain.drawn_offer(sample, order)
      game.play(model.seat(), :claim_order(order, sacks))
      model.claim_order(order, sacks)
    } else {
      game.play(model.seat(), :pass)
    }

    model.end_turn()
    expect game.open_orders() == model.orders.first_items(3)
    for seat in 0..count {
      expect game.coins(seat) == model.coins[seat]
      if model.present[seat] and not model.is_over {
        expect game.view_from(seat).has_lost_last_turn() == model.late.has(seat)
      }

      expect game.seen_from(seat)
          .filter_map(event => if event is :revealed(_, shown) { shown } else { none })
        == model.revealed_palms()
    }
  }

  expect game.phase == :over and game.final_weights() == sample
}
