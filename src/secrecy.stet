// Proves that a merchant is told the same things, whatever the true weights and their rivals'
// hidden palms are. Nothing calls this code.
part of game

// Whether two games differ only in what's hidden from the merchant in `seat`. This says nothing of
// their weights, so those may be any that give the same tips and verdicts. It doesn't call
// `seen_from`, or a mistake there would change the rule along with the code.
spec fn look_alike(a: Game, b: Game, seat: Seat) -> Bool {
  a.merchants == b.merchants
    and a.orders == b.orders
    and a.turn == b.turn
    and a.phase == b.phase
    and a.history.size == b.history.size
    and every at, event in a.history {
      if event is :weighed(weighing, _)
          and weighing.turn.seat != seat
          and not is_a_round_later(a.turn, weighing.turn) {
        b.history[at] is :weighed(other, _) and other == weighing
      } else {
        b.history[at] == event
      }
    }
}

// The news, the overview and the clues are all worded from this view alone.
pub proof fn views_keep_secrets(a: Game, b: Game, seat: Seat) {
  require look_alike(a, b, seat)
  claim a.view_from(seat) == b.view_from(seat)
}

fn Game.refusal_of(edit self, seat: Seat, move: Move) -> Refusal? {
  @play(seat, move) catch refusal { return refusal }
  none
}

// Any move by anyone is accepted in both games, or refused in both for the same reason.
pub fn refusals_keep_secrets(
  edit a: Game,
  edit b: Game,
  seat: Seat,
  mover: Seat,
  move: Move,
) -> Bool fails nothing {
  proved require look_alike(a, b, seat)
  claim result

  a.refusal_of(mover, move) == b.refusal_of(mover, move)
}

// Two games still look alike after a weighing that tips the same way, whatever a rival palmed.
pub fn weighings_keep_secrets(
  edit a: Game,
  edit b: Game,
  seat: Seat,
  mover: Seat,
  pans: Pans,
  palm: Palm,
  other_palm: Palm,
) fails nothing {
  proved require look_alike(a, b, seat)
  proved require mover != seat or palm == other_palm
  proved require balance.tip_of(a.weights, pans, palm)
    == balance.tip_of(b.weights, pans, other_palm)
  claim look_alike(a, b, seat)

  _ = a.refusal_of(mover, :weigh(pans, palm))
  _ = b.refusal_of(mover, :weigh(pans, other_palm))
}
