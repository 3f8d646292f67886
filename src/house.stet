// The merchants whom the server plays. They choose their moves from a View, as a person would.
import random
import ./balance { Palm, Pans, Sacks, Side, Spice, Weights }
import ./certainty
import ./event { max_merchants }
import ./game { Move, View }
import ./order { Order }
import ./tally { Tally }

pub type Kind = apprentice | master

// Lowest number first. A person always has one of a table's seats, so these are enough.
pub fn Kind.names(self) -> List<Text> { List.filled_by(max_merchants - 1, at => "{@name}{at + 1}") }

// This may try every weighing on every deal, so keep it out of the shared state.
pub fn choose(kind: Kind, view: View, seed: Int) -> Move uses nothing {
  if view.phase == :claiming { return claim_or_pass(kind, view) }
  weighings = match kind {
    :apprentice => simple_weighings()
    :master => good_weighings(certainty.possible_deals(view.seen))
  }

  var rng = random.new(seed)
  (pans, palm) = rng.choice(weighings) else panic("there's always a weighing")
  :weigh(pans, palm)
}

// Every choice of sacks, of which the first is empty.
const choices: List<Sacks> =
  List.filled_by(64, bits => Spice.all.filter(spice => ((bits >> Int(spice)) & 1) == 1))

// Every way to put sacks on the pans, but for mirror images, which tell just as much.
const layouts: List<Pans> = all_layouts()

fn all_layouts() -> List<Pans> {
  var found = List<Pans>()
  for at, left in choices {
    for right in choices[..at] {
      if not left.any(sack => right.has(sack)) { found.push(Pans { left, right }) }
    }
  }

  found
}

const palms: List<Palm> =
  Side.all.flat_map(side => List.filled_by(balance.max_brass, at => Palm { brass: at + 1, side }))

fn with_mirror_image(pans: Pans, palm: Palm) -> List<(Pans, Palm)> {
  side: Side = if palm.side == :left { :right } else { :left }
  [(pans, palm), (Pans { left: pans.right, right: pans.left }, Palm { ..palm, side })]
}

fn simple_weighings() -> List<(Pans, Palm)> {
  layouts
    .filter(pans => pans.left.size <= 1 and pans.right.size <= 1)
    .flat_map(pans => palms.flat_map(palm => with_mirror_image(pans, palm)))
}

data Rating { pans: Pans, palm: Palm, worst_case: Size }

// The weighings whose worst case is at most one and a half times the lowest.
fn good_weighings(sets: [Weights]) -> List<(Pans, Palm)> {
  ratings = layouts.flat_map(pans => {
    leads = Tally(sets, pans)
    palms.map(palm => Rating { pans, palm, worst_case: leads.worst_case(palm) })
  })

  lowest = ratings.map(rating => rating.worst_case).min() else panic("there's always a weighing")
  ratings
    .filter(rating => 2 * rating.worst_case <= 3 * lowest)
    .flat_map(rating => with_mirror_image(rating.pans, rating.palm))
}

// `exact` is the number of sets in which these sacks would fill the order.
data Offer { order: Order, sacks: Sacks, exact: Size }

fn claim_or_pass(kind: Kind, view: View) -> Move {
  sets = certainty.possible_deals(view.seen)
  var offers = List<Offer>()
  for sacks in choices {
    totals = Tally(sets, Pans { left: sacks, right: [] })
    for order in view.open_orders {
      offers.push(Offer { order, sacks, exact: totals.count(order.pounds) })
    }
  }

  best = offers.max_by(offer => (offer.exact, offer.order.pounds))
    else panic("a game that's under way has an open order")
  if dares(kind, best.exact, sets.size) { :claim_order(best.order, best.sacks) } else { :pass }
}

fn dares(kind: Kind, exact: Size, possible: Size) -> Bool {
  match kind {
    :apprentice => exact == possible
    :master => 2 * exact >= possible
  }
}
