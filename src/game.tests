const sample: Weights = [1, 2, 4, 5, 7, 9]
const ginger_alone = Pans { left: [:ginger], right: [] }
const four_right = Palm { brass: 4, side: :right }

fn game_of(merchant_count: Size) -> Game {
  Game.new(List.filled_by(merchant_count, seat => "m{seat}"), sample)
}

fn Game.play_turn(edit self) { @weigh(@turn.seat, ginger_alone, four_right) }

const first_weighing = Weighing {
  turn: Turn { round: 1, seat: 0 },
  pans: ginger_alone,
  tip: :level,
}

test "everyone sees the tip, and only the weigher sees the palm" {
  var game = game_of(3)
  game.play_turn()
  expect game.seen_from(0).has(:weighed(first_weighing, four_right))
  expect game.seen_from(each(1, 2))
    == [:turn_began(first_weighing.turn), :watched(first_weighing), :turn_began(game.turn)]
}

test "a palm is revealed when play comes back to its seat" {
  merchant_count = each(2..6)
  var game = game_of(merchant_count)
  for _ in 0..merchant_count {
    expect not game.seen_from(1).any(event => event is :revealed(_, _))
    game.play_turn()
  }

  expect game.seen_from(1).last_items(2)
    == [:revealed(first_weighing, four_right), :turn_began(Turn { round: 2, seat: 0 })]
}

test "a merchant who leaves is skipped, and their palm is still revealed on time" {
  var game = game_of(3)
  game.play_turn()
  game.depart(0)
  game.play_turn()
  expect not game.seen_from(1).any(event => event is :revealed(_, _))
  game.play_turn()
  expect game.seen_from(1).has(:revealed(first_weighing, four_right))
  expect game.turn == Turn { round: 2, seat: 1 }
}

test "leaving passes the turn on, or ends a game that has one merchant left" {
  var game = game_of(3)
  game.depart(0)
  expect game.turn.seat == 1 and game.phase == :weighing
  game.depart(each(1, 2))
  expect game.phase == :over
}

test "a game lasts twelve rounds at most" {
  var game = game_of(2)
  expect game.weigh(1, ginger_alone, four_right) fails :not_your_turn
  for _ in 0..24 { game.play_turn() }
  expect game.phase == :over
  expect game.play_turn() fails _
}
