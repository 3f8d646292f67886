// The rules of one game. They use no ports: the caller supplies the deal, and tells the players.
part secrecy

import ./balance { Palm, Pans, Sacks, Weights }
import ./event {
  Claim, Event, Seat, Turn, Weighing, fits, max_merchants, max_rounds, min_merchants,
}
import ./order { Order }
import ./refusal { Refusal }

const max_open_orders = 3

pub data Merchant { name: Text, is_present: Bool = true }

pub type Move = weigh(Pans, Palm) | claim_order(Order, Sacks) | pass

// A turn is a weighing, and then a claim or a pass.
pub type Phase = weighing | claiming | over

// The weights and the history are private, so what a player is told has to come from `seen_from`.
pub type Game {
  weights: Weights,
  history: List<Event>,
  orders: List<Order>,  // those not yet filled, of which the first few are open
  pub readonly merchants: List<Merchant>,
  pub readonly turn: Turn,
  pub readonly phase: Phase,
}
  claim balance.is_deal(@weights)
  claim @turn.seat < @merchants.size <= max_merchants

  // Play never waits for a merchant who has left. `move_to` passes through their seat on its way.
  claim every method except [move_to] {
    if not (old self).is_stuck() { not @is_stuck() }
  }

  // A sack's weight never changes.
  claim every method { @weights == old @weights }

  // The history only grows. The evidence and the news both count events from its start.
  claim every method { (old @history).is_prefix_of(@history) }

  // All that has happened is true of the real weights.
  claim every event in @history { fits(@weights, event) }

  // No order is paid twice, or is still on offer once it has been paid.
  claim every order: Order {
    @orders.count(each => each == order) + @history.count(event => fills(event, order)) <= 1
  }

  // A palm is revealed a round later: never sooner, and always by then.
  claim every event in @history {
    if event is :revealed(weighing, _) { is_a_round_later(@turn, weighing.turn) }
  }
  claim every event in @history {
    if event is :weighed(weighing, palm) {
      weighing.turn.seat < @merchants.size
        and if is_a_round_later(@turn, weighing.turn) { @history.has(:revealed(weighing, palm)) }
    }
  }

  // No event is dated to a round that has yet to come, or to an earlier one than a previous event.
  claim every event in @history { (event.round() else 0) <= @turn.round }
  claim every at, event in @history {
    if event.round() is some(round) {
      every earlier in @history[..at] { (earlier.round() else 0) <= round }
    }
  }

  // What's revealed is the palm that was really used.
  claim every event in @history {
    if event is :revealed(weighing, palm) { @history.has(:weighed(weighing, palm)) }
  }

spec fn Game.is_stuck(self) -> Bool { @phase != :over and not @merchants[@turn.seat].is_present }

spec fn Game.is_present(self, seat: Seat) -> Bool {
  @merchants.get(seat) is some(merchant) and merchant.is_present
}

spec fn fills(event: Event, order: Order) -> Bool {
  event is :claimed(made) and made.is_exact and made.order == order
}

// Whether play has come back to the seat that had the `earlier` turn.
spec fn is_a_round_later(now: Turn, earlier: Turn) -> Bool {
  now.round > earlier.round + 1 or (now.round == earlier.round + 1 and now.seat >= earlier.seat)
}

spec fn is_before(earlier: Turn, later: Turn) -> Bool {
  earlier.round < later.round or (earlier.round == later.round and earlier.seat < later.seat)
}

// Whether the turn after `ended` has gone to the next merchant who is present. The game is only
// over instead if there's no such turn in its last round or before.
spec fn Game.has_moved_on(self, ended: Turn) -> Bool {
  (@phase == :over or (@phase == :weighing and is_before(ended, @turn))) and every turn: Turn {
    if @is_present(turn.seat) and is_before(ended, turn) {
      @phase != :over and not is_before(turn, @turn)
    }
  }
}

// Whether all that follows `history` is the palms that have come due since the turn that `ended`,
// and then the new turn. A game that has run out of rounds has passed through every seat.
spec fn Game.has_told_turn(self, history: [Event], ended: Turn) -> Bool {
  told = with_reveals(history, ended, @turn, @merchants.size)
  if @phase == :over {
    @history == told and @turn.round == max_rounds and @turn.seat == @merchants.size - 1
  } else {
    @history == told + [:turn_began(@turn)] and @is_present(@turn.seat)
  }
}

// Adds the palms that come due as play goes from one turn to another, at a table of `count`.
spec fn with_reveals(history: [Event], from: Turn, to: Turn, count: Int) -> [Event] {
  decreases (to.round, to.seat)

  if not is_before(from, to) { return history }
  previous = previous_turn(to, count) else return history
  earlier = with_reveals(history, from, previous, count)
  earlier + earlier.filter_map(event => reveal_at(to, event))
}

spec fn previous_turn(turn: Turn, count: Int) -> Turn? {
  if turn.seat > 0 { return Turn { ..turn, seat: turn.seat - 1 } }
  if turn.round == 1 or not (1 <= count <= max_merchants) { return none }
  Turn { round: turn.round - 1, seat: count - 1 }
}

// How many orders a game is dealt.
pub fn order_count(merchant_count: Size) -> Size { merchant_count + 3 }

// The merchants play in the order of `names`, and the customers arrive in the order of `orders`.
pub fn Game.new(names: [Text], weights: Weights, orders: [Order]) -> Game {
  require min_merchants <= names.size <= max_merchants
  require balance.is_deal(weights)
  require not orders.is_empty()
  require Order.all.all(order => orders.count(each => each == order) <= 1)
  claim not result.is_stuck()
  claim result.weights == weights and result.orders == orders and result.moves().is_empty()
  claim result.turn == Turn { round: 1, seat: 0 } and result.phase == :weighing
  claim result.merchants == names.map(name => Merchant { name, is_present: true })

  turn = Turn { round: 1, seat: 0 }
  merchants = names.map(name => Merchant { name })
  var history = orders.first_items(max_open_orders).map(order => Event.ordered(order))
  history.push(:turn_began(turn))
  Game { weights, history, orders, merchants, turn, phase: :weighing }
}

pub fn Game.names(self) -> List<Text> { @merchants.map(merchant => merchant.name) }

pub fn Game.open_orders(self) -> [Order] { @orders.first_items(max_open_orders) }

pub fn Game.unfilled_count(self) -> Size { @orders.size }

pub fn Game.coins(self, seat: Seat) -> Int {
  claim result == @earned(seat)

  @history.sum(event => if event is :claimed(made) and made.turn.seat == seat {
    made.coins()
  } else {
    0
  })
}

spec fn Game.earned(self, seat: Seat) -> Int {
  @history.sum(event => earnings(@weights, event, seat))
}

// A merchant is paid only for their own sacks of exactly an order's weight, and fined for others.
spec fn earnings(weights: Weights, event: Event, seat: Seat) -> Int {
  :claimed(made) = event else return 0
  if made.turn.seat != seat { return 0 }
  if balance.total(weights, made.sacks) == made.order.pounds { made.order.coins } else { -2 }
}

// The richest of the merchants who stayed to the end.
pub fn Game.winners(self) -> List<Seat> {
  claim every seat in result { @is_present(seat) }
  claim every seat: Seat {
    if @is_present(seat) {
      result.has(seat)
        == every rival: Seat { not @is_present(rival) or @coins(rival) <= @coins(seat) }
    }
  }

  var present = List<Seat>()
  for seat, merchant in @merchants {
    invariant every each: Seat { present.has(each) == (each < seat and @is_present(each)) }

    if merchant.is_present { present.push(seat) }
  }

  present.filter(seat => present.all(rival => @coins(rival) <= @coins(seat)))
}

// The weights stay secret until the game is over.
pub fn Game.final_weights(self) -> Weights? {
  claim (result is not none) == (@phase == :over)
  claim result is none or result == @weights

  if @phase == :over { @weights } else { none }
}

pub fn Game.event_count(self) -> Size { @history.size }

// All that one merchant has seen, oldest first.
pub fn Game.seen_from(self, seat: Seat) -> List<Event> {
  // They see no rival's palm until a round later.
  claim every event in result {
    match event {
      :weighed(weighing, _) => weighing.turn.seat == seat
      :revealed(weighing, _) => is_a_round_later(@turn, weighing.turn)
      else => true
    }
  }

  // They see everything else, and a rival's weighing without its palm.
  claim result.size == @history.size
  claim every at, event in @history {
    match event {
      :weighed(weighing, _) if weighing.turn.seat != seat => result[at] == :watched(weighing)
      else => result[at] == event
    }
  }

  // Nothing that they see is false.
  claim every event in result { fits(@weights, event) }

  @history.map(event => event.seen_from(seat))
}

// All that one merchant may know about a game that's under way.
pub data View {
  seat: Seat,
  seen: List<Event>,
  names: List<Text>,
  coins: List<Int>,
  open_orders: List<Order>,
  unfilled_count: Size,
  turn: Turn,
  phase: Phase,
}

// If so, another lost turn puts this merchant out.
pub fn View.has_lost_last_turn(self) -> Bool { last_turn_ran_out(@seen, @seat, @turn) }

pub fn Game.view_from(self, seat: Seat) -> View {
  claim result.seat == seat and result.seen == @seen_from(seat)
  claim result.turn == @turn and result.phase == @phase and result.open_orders == @open_orders()
  claim result.coins.size == @merchants.size
  claim every owner: Seat {
    owner >= @merchants.size or result.coins[owner] == @coins(owner)
  }

  View {
    seat,
    seen: @seen_from(seat),
    names: @names(),
    coins: List.filled_by(@merchants.size, merchant => @coins(merchant)),
    open_orders: @open_orders(),
    unfilled_count: @unfilled_count(),
    turn: @turn,
    phase: @phase,
  }
}

pub fn Game.play(edit self, seat: Seat, move: Move) {
  // A legal move is always accepted, and any other changes nothing.
  claim succeeds == (old self).is_legal(seat, move)
  claim if fails { identical(self, old self) }

  // The move is recorded as it was made, with the true tip or verdict. Nothing else that's added is
  // a move, so nobody is charged with one that they didn't make.
  claim if succeeds { @moves() == (old self).moves() + (old self).record_of(move) }

  // An order is taken off the list only for sacks of exactly its weight.
  claim if succeeds {
    if move is :claim_order(order, sacks) and balance.total(@weights, sacks) == order.pounds {
      @orders == (old @orders).filter(each => each != order)
    } else {
      @orders == old @orders
    }
  }

  // A weighing keeps the turn. A claim or a pass ends it, and filling the last order ends the game.
  claim @merchants == old @merchants
  claim if succeeds {
    match move {
      :weigh(_, _) => @turn == old @turn and @phase == :claiming
      :claim_order(_, _) if @orders.is_empty() => @phase == :over
      else => @has_moved_on(old @turn)
    }
  }

  // Nothing else is told but the next customer, the palms that come due, and whose turn it is.
  claim if succeeds { @has_told(old self, move) }

  match move {
    :weigh(pans, palm) => @weigh(seat, pans, palm)
    :claim_order(order, sacks) => @claim_order(seat, order, sacks)
    :pass => @pass(seat)
  }
}

spec fn Game.is_legal(self, seat: Seat, move: Move) -> Bool {
  seat == @turn.seat and match move {
    :weigh(_, _) => @phase == :weighing
    :claim_order(order, _) => @phase == :claiming and @open_orders().has(order)
    :pass => @phase == :claiming
  }
}

// The weighings and claims so far.
spec fn Game.moves(self) -> [Event] { @history.filter(event => is_move(event)) }

spec fn is_move(event: Event) -> Bool { event is :weighed(_, _) | :watched(_) | :claimed(_) }

spec fn Game.record_of(self, move: Move) -> [Event] {
  match move {
    :weigh(pans, palm) => {
      [:weighed(Weighing { turn: @turn, pans, tip: balance.tip_of(@weights, pans, palm) }, palm)]
    }
    :claim_order(order, sacks) => {
      is_exact = balance.total(@weights, sacks) == order.pounds
      [:claimed(Claim { turn: @turn, order, sacks, is_exact })]
    }
    :pass => []
  }
}

// The history with this move, and with the next customer if it has left fewer `orders`.
spec fn Game.history_with(self, move: Move, orders: [Order]) -> [Event] {
  if orders.size < @orders.size and @orders.get(max_open_orders) is some(next) {
    @history + @record_of(move) + [:ordered(next)]
  } else {
    @history + @record_of(move)
  }
}

spec fn Game.has_told(self, was: Game, move: Move) -> Bool {
  history = was.history_with(move, @orders)
  if move is :weigh(_, _) or (move is :claim_order(_, _) and @orders.is_empty()) {
    @history == history and @turn == was.turn
  } else {
    @has_told_turn(history, was.turn)
  }
}

fn Game.weigh(edit self, seat: Seat, pans: Pans, palm: Palm) {
  claim succeeds == (old @phase == :weighing and seat == old @turn.seat)
  claim if fails { identical(self, old self) }
  claim if succeeds {
    @history.last() is some(:weighed(recorded, palmed))
      and recorded.turn == @turn
      and recorded.pans == pans
      and palmed == palm
  }

  @check_turn(seat, :weighing)
  weighing = Weighing { turn: @turn, pans, tip: balance.tip_of(@weights, pans, palm) }
  @history.push(:weighed(weighing, palm))
  @phase = :claiming
}

fn Game.claim_order(edit self, seat: Seat, order: Order, sacks: Sacks) {
  claim succeeds
    == (old @phase == :claiming and seat == old @turn.seat and (old self).open_orders().has(order))
  claim if fails { identical(self, old self) }
  claim if succeeds {
    @moves() == (old self).moves() + (old self).record_of(:claim_order(order, sacks))
  }

  claim if succeeds { @has_told(old self, :claim_order(order, sacks)) }

  @check_turn(seat, :claiming)
  at = @open_orders().find(order) else fail Refusal.no_such_order
  is_exact = balance.total(@weights, sacks) == order.pounds
  @history.push(:claimed(Claim { turn: @turn, order, sacks, is_exact }))
  if is_exact {
    _ = @orders.remove(at)
    if @orders.get(max_open_orders - 1) is some(next) { @history.push(:ordered(next)) }
  }

  if @orders.is_empty() { @phase = :over } else { @end_turn() }
}

fn Game.pass(edit self, seat: Seat) {
  claim succeeds == (old @phase == :claiming and seat == old @turn.seat)
  claim if fails { identical(self, old self) }

  @check_turn(seat, :claiming)
  @end_turn()
}

fn Game.check_turn(self, seat: Seat, phase: Phase) {
  if @phase == :over or seat != @turn.seat { fail Refusal.not_your_turn }
  if @phase == :weighing and phase != :weighing { fail Refusal.weigh_first }
  if @phase == :claiming and phase != :claiming { fail Refusal.already_weighed }
}

// Ends the turn because its time is up. But if that merchant's previous turn ran out too, this
// returns true instead, and the caller ends the turn by putting them out.
pub fn Game.time_out(edit self) -> Bool {
  require @phase != :over

  // There's no fine, and a weighing that was made stands.
  claim @moves() == (old self).moves() and @orders == old @orders and @merchants == old @merchants
  claim every seat: Seat { @earned(seat) == (old self).earned(seat) }

  claim result == any event in old @history {
    event is :timed_out(lost) and lost.seat == old @turn.seat and lost.round + 1 == old @turn.round
  }

  // Nothing is told but that the time is up, and then the next turn as after a pass.
  claim if result {
    @history == old @history + [:timed_out(@turn)] and @turn == old @turn and @phase == old @phase
  } else {
    @has_moved_on(old @turn) and @has_told_turn(old @history + [:timed_out(old @turn)], old @turn)
  }

  is_second = last_turn_ran_out(@history, @turn.seat, @turn)
  @history.push(:timed_out(@turn))
  if not is_second { @end_turn() }
  is_second
}

// Whether the clock ended the latest turn that this seat had before `now`.
fn last_turn_ran_out(events: [Event], seat: Seat, now: Turn) -> Bool {
  round = if seat < now.seat { now.round } else { now.round - 1 }
  round > 0 and events.has(:timed_out(Turn { round, seat }))
}

// The merchant's turns are skipped from now on. A game can't go on with only one merchant.
pub fn Game.depart(edit self, seat: Seat) {
  require seat < @merchants.size
  claim @moves() == (old self).moves() and @orders == old @orders

  // Leaving costs nobody else their turn, and ends the game only if it can't go on.
  claim if old @phase != :over {
    @merchants == (old @merchants).with_item_at(seat, Merchant {
      ..old @merchants[seat],
      is_present: false,
    })
      and if @merchants.count(merchant => merchant.is_present) < 2 {
        @phase == :over
      } else if seat == old @turn.seat {
        @has_moved_on(old @turn)
      } else {
        @turn == old @turn and @phase == old @phase
      }
  }

  // Nothing is told but the departure, and the next turn if it was theirs.
  claim if old @phase == :over {
    identical(self, old self)
  } else if seat == old @turn.seat and @merchants.count(merchant => merchant.is_present) >= 2 {
    @has_told_turn(old @history + [:departed(seat)], old @turn)
  } else {
    @history == old @history + [:departed(seat)] and @turn == old @turn
  }

  if @phase == :over { return }
  @merchants[seat].is_present = false
  @history.push(:departed(seat))
  if @merchants.count(merchant => merchant.is_present) < min_merchants {
    @phase = :over
  } else if seat == @turn.seat {
    @end_turn()
  }
}

// Ends a game that nobody will play on, so that its weights can be shown.
pub fn Game.abandon(edit self) {
  claim @is_end_of(old self)

  @phase = :over
}

pub spec fn Game.is_end_of(self, played: Game) -> Bool { self == Game { ..played, phase: :over } }

fn Game.end_turn(edit self) {
  claim every seat: Seat { @earned(seat) == (old self).earned(seat) }
  claim @moves() == (old self).moves()
  claim @has_moved_on(old @turn)
  claim @has_told_turn(old @history, old @turn)

  while next_turn(@turn, @merchants.size) is some(turn) {
    invariant @history == with_reveals(old @history, old @turn, @turn, @merchants.size)

    // Only the turns of merchants who have left are skipped.
    invariant not is_before(@turn, old @turn) and every skipped: Turn {
      if is_before(old @turn, skipped) and not is_before(@turn, skipped) {
        not @is_present(skipped.seat)
      }
    }

    @move_to(turn)
    if @merchants[turn.seat].is_present {
      @history.push(:turn_began(turn))
      @phase = :weighing
      return
    }
  }

  @phase = :over
}

// Returns none after the last round.
fn next_turn(turn: Turn, merchant_count: Int) -> Turn? {
  require merchant_count <= max_merchants

  if turn.seat + 1 < merchant_count { return Turn { ..turn, seat: turn.seat + 1 } }
  if turn.round < max_rounds { Turn { round: turn.round + 1, seat: 0 } } else { none }
}

// Reveals what this seat palmed in the round before, even if its merchant has left since.
fn Game.move_to(edit self, turn: Turn) {
  proved require next_turn(@turn, @merchants.size) == turn
  claim every seat: Seat { @earned(seat) == (old self).earned(seat) }
  claim @moves() == (old self).moves()
  claim every event in @history[(old @history).size..] { event.round() == turn.round }
  claim @history == old @history + (old @history).filter_map(event => reveal_at(turn, event))

  @history.append(@history.filter_map(event => reveal_at(turn, event)))
  @turn = turn
}

fn reveal_at(turn: Turn, event: Event) -> Event? {
  :weighed(weighing, palm) = event else return none
  is_due = weighing.turn.seat == turn.seat and weighing.turn.round == turn.round - 1
  if is_due { :revealed(weighing, palm) } else { none }
}
