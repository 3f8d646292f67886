const sample: Weights = [1, 2, 4, 5, 7, 9]
const ginger_alone = Pans { left: [:ginger], right: [] }
const four_right = Palm { brass: 4, side: :right }

fn game_of(merchant_count: Size) -> Game {
  Game.new(List.filled_by(merchant_count, seat => "m{seat}"), sample, [
    :baker,
    :abbot,
    :sultana,
    :cook,
  ])
}

fn Game.play_turn(edit self) {
  @weigh(@turn.seat, ginger_alone, four_right)
  @pass(@turn.seat)
}

fn Game.play_claim(edit self, order: Order, sacks: Sacks) {
  @weigh(@turn.seat, ginger_alone, four_right)
  @claim_order(@turn.seat, order, sacks)
}

const first_weighing = Weighing {
  turn: Turn { round: 1, seat: 0 },
  pans: ginger_alone,
  tip: :level,
}

test "everyone sees the tip, and only the weigher sees the palm" {
  var game = game_of(3)
  game.play_turn()
  expect game.seen_from(0).has(:weighed(first_weighing, four_right))
  expect game.seen_from(each(1, 2))[3..]
    == [:turn_began(first_weighing.turn), :watched(first_weighing), :turn_began(game.turn)]
}

test "a palm is revealed when play comes back to its seat" {
  merchant_count = each(2..6)
  var game = game_of(merchant_count)
  for _ in 0..merchant_count {
    expect not game.seen_from(1).any(event => event is :revealed(_, _))
    game.play_turn()
  }

  expect game.seen_from(1).last_items(2)
    == [:revealed(first_weighing, four_right), :turn_began(Turn { round: 2, seat: 0 })]
}

test "a merchant who leaves is skipped, and their palm is still revealed on time" {
  var game = game_of(3)
  game.play_turn()
  game.depart(0)
  game.play_turn()
  expect not game.seen_from(1).any(event => event is :revealed(_, _))
  game.play_turn()
  expect game.seen_from(1).has(:revealed(first_weighing, four_right))
  expect game.turn == Turn { round: 2, seat: 1 }
}

test "leaving passes the turn on, or ends a game that has one merchant left" {
  var game = game_of(3)
  game.depart(0)
  expect game.turn.seat == 1 and game.phase == :weighing
  game.depart(each(1, 2))
  expect game.phase == :over
}

test "a game lasts twelve rounds at most" {
  var game = game_of(2)
  expect game.weigh(1, ginger_alone, four_right) fails :not_your_turn
  for _ in 0..24 { game.play_turn() }
  expect game.phase == :over
  expect game.play_turn() fails _
}

test "exact sacks win the order, and the next customer steps up" {
  var game = game_of(2)
  game.play_claim(:baker, [:anise, :saffron])
  expect game.coins(0) == 3 and game.coins(1) == 0
  expect game.open_orders() == [:abbot, :sultana, :cook]
  expect game.seen_from(1).last_items(2) == [:ordered(:cook), :turn_began(game.turn)]
  expect game.play_claim(:baker, [:anise, :saffron]) fails :no_such_order
}

test "sacks that are a pound off cost a fine, and the order stays open" {
  var game = game_of(2)
  game.play_claim(:baker, if each(true, false) { [:saffron] } else { [:cumin, :saffron] })
  expect game.coins(0) == -2
  expect game.open_orders() == [:baker, :abbot, :sultana]
  expect game.turn.seat == 1
}

test "a turn is one weighing, and then a pass or a claim on an open order" {
  var game = game_of(2)
  expect game.pass(0) fails :weigh_first
  expect game.claim_order(0, :baker, [:anise, :saffron]) fails :weigh_first
  game.weigh(0, ginger_alone, four_right)
  expect game.weigh(0, ginger_alone, four_right) fails :already_weighed
  expect game.claim_order(1, :baker, [:anise, :saffron]) fails :not_your_turn
  expect game.claim_order(0, :cook, [:mace, :pepper]) fails :no_such_order
}

test "the game ends when the last order is filled" {
  var game = game_of(2)
  game.play_claim(:sultana, [:mace, :pepper, :saffron])
  game.play_claim(:cook, [:mace, :pepper])
  game.play_claim(:baker, [:anise, :saffron])
  expect game.phase == :weighing
  game.play_claim(:abbot, [:anise, :pepper, :saffron])
  expect game.phase == :over
  expect game.coins(0) == 8 and game.coins(1) == 7
}
