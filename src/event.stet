// What happens in a game, and how much of it each merchant sees.
import ./balance { Palm, Pans, Sacks, Tip, Weights }
import ./order { Order }

pub const min_merchants = 2
pub const max_merchants = 5
pub const max_rounds = 12

pub type Seat = Int where 0 <= it < max_merchants
pub type Round = Int where 1 <= it <= max_rounds
pub data Turn { round: Round, seat: Seat }

// The part of a weighing that everyone sees.
pub data Weighing { turn: Turn, pans: Pans, tip: Tip }

// Sacks that were offered for an order, and the customer's verdict. Everyone sees all of it.
pub data Claim { turn: Turn, order: Order, sacks: Sacks, is_exact: Bool }

pub fn Claim.coins(self) -> Int {
  if @is_exact { @order.coins } else { -order.fine }
}

pub type Event =
  | turn_began(Turn)
  | weighed(Weighing, Palm)
  | watched(Weighing)  // a weighing, as the other merchants see it
  | revealed(Weighing, Palm)
  | ordered(Order)
  | claimed(Claim)
  | timed_out(Turn)
  | departed(Seat)

pub fn Event.seen_from(self, seat: Seat) -> Event {
  if self is :weighed(weighing, _) and weighing.turn.seat != seat {
    :watched(weighing)
  } else {
    self
  }
}

// The round in which this happened. Orders and departures aren't dated.
pub fn Event.round(self) -> Int? {
  match self {
    :turn_began(turn) | :timed_out(turn) => turn.round
    :weighed(weighing, _) | :watched(weighing) => weighing.turn.round
    :revealed(weighing, _) => weighing.turn.round + 1
    :claimed(made) => made.turn.round
    :ordered(_) | :departed(_) => none
  }
}

// Whether this could have happened if the sacks had these weights.
pub spec fn fits(weights: Weights, event: Event) -> Bool {
  match event {
    :weighed(weighing, palm) | :revealed(weighing, palm) => {
      balance.tip_of(weights, weighing.pans, palm) == weighing.tip
    }
    :watched(weighing) => {
      any palm: Palm { balance.tip_of(weights, weighing.pans, palm) == weighing.tip }
    }
    :claimed(made) => made.is_exact == (balance.total(weights, made.sacks) == made.order.pounds)
    :turn_began(_) | :ordered(_) | :timed_out(_) | :departed(_) => true
  }
}
