// The merchants whom the server plays. They choose their moves from a View, as a person would.
import ./balance { Pans, Sacks, Spice }
import ./certainty
import ./event { max_merchants }
import ./game { Move, View }
import ./order { Order }
import ./tally { Tally }

pub type Kind = apprentice | master

// Lowest number first. A person always has one of a table's seats, so these are enough.
pub fn Kind.names(self) -> List<Text> { List.filled_by(max_merchants - 1, at => "{@name}{at + 1}") }

// Every choice of sacks, of which the first is empty.
const choices: List<Sacks> =
  List.filled_by(64, bits => Spice.all.filter(spice => ((bits >> Int(spice)) & 1) == 1))

// `exact` is the number of sets in which these sacks would fill the order.
data Offer { order: Order, sacks: Sacks, exact: Size }

pub fn claim_or_pass(kind: Kind, view: View) -> Move {
  sets = certainty.possible_deals(view.seen)
  var offers = List<Offer>()
  for sacks in choices {
    totals = Tally(sets, Pans { left: sacks, right: [] })
    for order in view.open_orders {
      offers.push(Offer { order, sacks, exact: totals.count(order.pounds) })
    }
  }

  best = offers.max_by(offer => (offer.exact, offer.order.pounds))
    else panic("a game that's under way has an open order")
  if dares(kind, best.exact, sets.size) { :claim_order(best.order, best.sacks) } else { :pass }
}

fn dares(kind: Kind, exact: Size, possible: Size) -> Bool {
  match kind {
    :apprentice => exact == possible
    :master => 2 * exact >= possible
  }
}
