// Proves that a merchant is told the same things, whatever the true weights and their rivals'
// hidden palms are. Two games that look alike to them at the start go on looking alike after each
// move, and games that look alike give the same view and the same refusals. Nothing calls this.
part of game

// Whether two games differ only in what's hidden from the merchant in `seat` up to the turn
// `until`. This says nothing of their weights, so those may be any that give the same tips and
// verdicts. It doesn't call `seen_from`, or a mistake there would change the rule with the code.
spec fn look_alike(a: Game, b: Game, seat: Seat, until: Turn) -> Bool {
  a.merchants == b.merchants
    and a.orders == b.orders
    and a.turn == b.turn
    and a.phase == b.phase
    and read_alike(a.history, b.history, seat, until)
}

spec fn read_alike(a: [Event], b: [Event], seat: Seat, until: Turn) -> Bool {
  a.size == b.size and every at, event in a {
    if event is :weighed(weighing, _) and is_hidden(weighing.turn, seat, until) {
      b[at] is :weighed(other, _) and other == weighing
    } else {
      b[at] == event
    }
  }
}

spec fn is_hidden(palmed: Turn, seat: Seat, until: Turn) -> Bool {
  palmed.seat != seat and not is_a_round_later(until, palmed)
}

// The news, the overview and the clues are all worded from this view alone.
pub proof fn views_keep_secrets(a: Game, b: Game, seat: Seat, until: Turn) {
  require look_alike(a, b, seat, until)
  claim a.view_from(seat) == b.view_from(seat)
}

// Any move by anyone is accepted in both games, or refused in both for the same reason.
pub fn refusals_keep_secrets(
  edit a: Game,
  edit b: Game,
  seat: Seat,
  until: Turn,
  mover: Seat,
  move: Move,
) -> Bool fails nothing {
  proved require look_alike(a, b, seat, until)
  claim result

  a.refusal_of(mover, move) == b.refusal_of(mover, move)
}

fn Game.refusal_of(edit self, seat: Seat, move: Move) -> Refusal? {
  @play(seat, move) catch refusal { return refusal }
  none
}

// A new game looks the same, whichever weights were dealt.
pub fn deals_keep_secrets(
  names: [Text],
  orders: [Order],
  a: Weights,
  b: Weights,
  seat: Seat,
  until: Turn,
) -> ProofOnly<Bool> {
  claim result

  (first, second) = (Game.new(names, a, orders), Game.new(names, b, orders))
  proof_only(look_alike(first, second, seat, until))
}

// The two moves are the same but for a hidden palm, and they get the same tip or verdict.
pub fn moves_keep_secrets(
  edit a: Game,
  edit b: Game,
  seat: Seat,
  until: Turn,
  move: Move,
  other: Move,
) {
  proved require look_alike(a, b, seat, until)
  proved require read_alike(a.record_of(move), b.record_of(other), seat, until)
  claim fails or is_before(until, a.turn) or look_alike(a, b, seat, until)

  spec (was_a, was_b) = (a, b)
  a.play(a.turn.seat, move)
  b.play(b.turn.seat, other)
  proof told_alike(was_a, was_b, a, b, seat, until, move, other)
}

pub fn departures_keep_secrets(edit a: Game, edit b: Game, seat: Seat, until: Turn, leaver: Seat) {
  proved require look_alike(a, b, seat, until) and leaver < a.merchants.size
  claim is_before(until, a.turn) or look_alike(a, b, seat, until)

  spec ended = a.turn
  spec (told_a, told_b) = (a.history + [:departed(leaver)], b.history + [:departed(leaver)])
  a.depart(leaver)
  b.depart(leaver)
  proof turns_end_alike(a, b, told_a, told_b, seat, until, ended)
}

pub fn timeouts_keep_secrets(edit a: Game, edit b: Game, seat: Seat, until: Turn) -> Bool {
  proved require look_alike(a, b, seat, until) and a.phase != :over
  claim result and (is_before(until, a.turn) or look_alike(a, b, seat, until))

  spec ended = a.turn
  spec (told_a, told_b) = (a.history + [:timed_out(ended)], b.history + [:timed_out(ended)])
  is_same_outcome = a.time_out() == b.time_out()
  proof turns_end_alike(a, b, told_a, told_b, seat, until, ended)
  is_same_outcome
}

// The lemmas that follow only serve the proofs above.
proof fn told_alike(
  was_a: Game,
  was_b: Game,
  a: Game,
  b: Game,
  seat: Seat,
  until: Turn,
  move: Move,
  other: Move,
) {
  require look_alike(was_a, was_b, seat, until)
  require read_alike(was_a.record_of(move), was_b.record_of(other), seat, until)
  require a.has_told(was_a, move) and b.has_told(was_b, other)
  require a.merchants == b.merchants and a.orders == b.orders
  require a.phase == b.phase or (a.has_moved_on(was_a.turn) and b.has_moved_on(was_a.turn))
  require move is :weigh(_, _)
    or (move is :claim_order(_, _) and a.orders.is_empty())
    or (a.has_moved_on(was_a.turn) and b.has_moved_on(was_a.turn))
  claim is_before(until, a.turn) or look_alike(a, b, seat, until)

  turns_end_alike(
    a,
    b,
    was_a.history_with(move, a.orders),
    was_b.history_with(other, b.orders),
    seat,
    until,
    was_a.turn,
  )
}

proof fn turns_end_alike(
  a: Game,
  b: Game,
  told_a: [Event],
  told_b: [Event],
  seat: Seat,
  until: Turn,
  ended: Turn,
) {
  require read_alike(told_a, told_b, seat, until)
  require a.merchants == b.merchants and a.orders == b.orders
  claim if a.has_moved_on(ended)
      and a.has_told_turn(told_a, ended)
      and b.has_moved_on(ended)
      and b.has_told_turn(told_b, ended) {
    is_before(until, a.turn) or look_alike(a, b, seat, until)
  }

  if not is_before(until, a.turn) {
    reveals_alike(told_a, told_b, seat, until, ended, a.turn, a.merchants.size)
  }
}

proof fn reveals_alike(
  a: [Event],
  b: [Event],
  seat: Seat,
  until: Turn,
  from: Turn,
  to: Turn,
  count: Int,
) {
  require read_alike(a, b, seat, until) and not is_before(until, to)
  decreases (to.round, to.seat)
  claim read_alike(with_reveals(a, from, to, count), with_reveals(b, from, to, count), seat, until)

  if previous_turn(to, count) is some(previous) {
    reveals_alike(a, b, seat, until, from, previous, count)
    same_palms_due(
      with_reveals(a, from, previous, count),
      with_reveals(b, from, previous, count),
      seat,
      until,
      to,
    )
  }
}

proof fn same_palms_due(a: [Event], b: [Event], seat: Seat, until: Turn, now: Turn) {
  require read_alike(a, b, seat, until) and not is_before(until, now)
  claim a.filter_map(event => reveal_at(now, event)) == b.filter_map(event => reveal_at(now, event))

  if a.size > 0 {
    same_palms_due(a[..a.size - 1], b[..b.size - 1], seat, until, now)
  }
}
