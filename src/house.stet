// The merchants whom the server plays. They choose their moves from a View, as a person would.
import random
import ./balance { Palm, Pans, Sacks, Side, Spice, Weights }
import ./certainty
import ./event { Event, max_merchants }
import ./game { Game, Move, View }
import ./name { Name }
import ./order { Order }
import ./tally { Tally }

pub type Kind = apprentice | master

// Lowest number first. A person always has one of a table's seats, so these are enough.
pub fn Kind.names(self) -> [Name] { names_by_kind[Int(self)] }

const names_by_kind: List<List<Name>> = Kind.all.map(kind => numbered_names(kind))

fn numbered_names(kind: Kind) -> List<Name> {
  List.filled_by(max_merchants - 1, at => Name.of("{kind.name}{at + 1}") else panic("not a name"))
}

// This may try every weighing on every deal, so keep it out of the shared state.
pub fn choose(kind: Kind, view: View, seed: Int) -> Move uses nothing {
  claim if view.phase == :claiming {
    is_sound(result, kind, view)
      and is_by_the_rule(result, kind, certainty.possible_deals(view.seen), view.open_orders)
  } else {
    result is :weigh(_, _)
  }

  if view.phase == :claiming { return claim_or_pass(kind, view) }
  weighings = match kind {
    :apprentice => simple_weighings()
    :master => good_weighings(certainty.possible_deals(view.seen))
  }

  var rng = random.new(seed)
  (pans, palm) = rng.choice(weighings) else panic("there's always a weighing")
  :weigh(pans, palm)
}

// Every choice of sacks, of which the first is empty.
const choices: List<Sacks> =
  List.filled_by(64, bits => Spice.all.filter(spice => ((bits >> Int(spice)) & 1) == 1))

// Every way to put sacks on the pans, but for mirror images, which tell just as much.
const layouts: List<Pans> = all_layouts()

fn all_layouts() -> List<Pans> {
  var found = List<Pans>()
  for at, left in choices {
    for right in choices[..at] {
      if not left.any(sack => right.has(sack)) { found.push(Pans { left, right }) }
    }
  }

  found
}

const palms: List<Palm> =
  Side.all.flat_map(side => List.filled_by(balance.max_brass, at => Palm { brass: at + 1, side }))

fn with_mirror_image(pans: Pans, palm: Palm) -> List<(Pans, Palm)> {
  side: Side = if palm.side == :left { :right } else { :left }
  [(pans, palm), (Pans { left: pans.right, right: pans.left }, Palm { ..palm, side })]
}

fn simple_weighings() -> List<(Pans, Palm)> {
  layouts
    .filter(pans => pans.left.size <= 1 and pans.right.size <= 1)
    .flat_map(pans => palms.flat_map(palm => with_mirror_image(pans, palm)))
}

data Rating { pans: Pans, palm: Palm, worst_case: Size }

// The weighings whose worst case is at most one and a half times the lowest.
fn good_weighings(sets: [Weights]) -> List<(Pans, Palm)> {
  ratings = layouts.flat_map(pans => {
    leads = Tally(sets, pans)
    palms.map(palm => Rating { pans, palm, worst_case: leads.worst_case(palm) })
  })

  lowest = ratings.map(rating => rating.worst_case).min() else panic("there's always a weighing")
  ratings
    .filter(rating => 2 * rating.worst_case <= 3 * lowest)
    .flat_map(rating => with_mirror_image(rating.pans, rating.palm))
}

fn claim_or_pass(kind: Kind, view: View) -> Move {
  claim is_sound(result, kind, view)
  claim is_by_the_rule(result, kind, certainty.possible_deals(view.seen), view.open_orders)

  sets = certainty.possible_deals(view.seen)
  best = best_offer(sets, view.open_orders)
  if dares(kind, best.exact, sets.size) { :claim_order(best.order, best.sacks) } else { :pass }
}

fn dares(kind: Kind, exact: Size, possible: Size) -> Bool {
  match kind {
    :apprentice => exact == possible
    :master => 2 * exact >= possible
  }
}

// `exact` is the number of sets in which these sacks would fill the order.
data Offer { order: Order, sacks: Sacks, exact: Size }

fn Offer.beats(self, other: Offer) -> Bool {
  @exact > other.exact or (@exact == other.exact and @order.pounds > other.order.pounds)
}

fn best_offer(sets: [Weights], orders: [Order]) -> Offer {
  claim is_among(result, sets, orders)
  claim every sacks: Sacks { is_as_good(result.order, result.exact, sets, orders, sacks) }

  var best = best_offer_of(sets, orders, choices[0])
  for at in 1..choices.size {
    invariant every done in 0..at {
      is_as_good(best.order, best.exact, sets, orders, choices[done])
    }

    offer = best_offer_of(sets, orders, choices[at])
    if offer.beats(best) { best = offer }
  }

  prove every sacks: Sacks { is_as_good(best.order, best.exact, sets, orders, sacks) } by {
    has_choice(sets, sacks)
  }

  best
}

fn best_offer_of(sets: [Weights], orders: [Order], sacks: Sacks) -> Offer {
  claim is_among(result, sets, orders)
    and is_as_good(result.order, result.exact, sets, orders, sacks)

  totals = Tally(sets, Pans { left: sacks, right: [] })
  var best = Offer { order: orders[0], sacks, exact: totals.count(orders[0].pounds) }
  for at, order in orders {
    invariant is_among(best, sets, orders)
      and is_as_good(best.order, best.exact, sets, orders[..at], sacks)

    offer = Offer { order, sacks, exact: totals.count(order.pounds) }
    if offer.beats(best) { best = offer }
  }

  best
}

spec fn is_among(offer: Offer, sets: [Weights], orders: [Order]) -> Bool {
  orders.has(offer.order) and offer.exact == exact_count(sets, offer.order, offer.sacks)
}

spec fn is_as_good(
  offered: Order,
  count: Int,
  sets: [Weights],
  orders: [Order],
  sacks: Sacks,
) -> Bool {
  every order in orders {
    exact = exact_count(sets, order, sacks)
    count > exact or (count == exact and offered.pounds >= order.pounds)
  }
}

spec fn exact_count(sets: [Weights], order: Order, sacks: Sacks) -> Int {
  sets.count(weights => balance.total(weights, sacks) == order.pounds)
}

// Whether this claims the best offer, if that's likely enough for this kind, and otherwise passes.
spec fn is_by_the_rule(move: Move, kind: Kind, sets: [Weights], orders: [Order]) -> Bool {
  needed = if kind == :master { (sets.size + 1) / 2 } else { sets.size }
  match move {
    :claim_order(order, sacks) => {
      exact = exact_count(sets, order, sacks)
      exact >= needed and every other: Sacks { is_as_good(order, exact, sets, orders, other) }
    }
    :pass => every order in orders {
      every sacks: Sacks { exact_count(sets, order, sacks) < needed }
    }
    :weigh(_, _) => false
  }
}

// Whether these sacks fill the order in every set of weights that fits the evidence.
spec fn is_sure(seen: [Event], order: Order, sacks: Sacks) -> Bool {
  every weights: Weights {
    if certainty.is_possible(weights, seen, seen.size) {
      balance.total(weights, sacks) == order.pounds
    }
  }
}

spec fn is_sound(move: Move, kind: Kind, view: View) -> Bool {
  match move {
    :claim_order(order, sacks) =>
      view.open_orders.has(order) and (kind == :master or is_sure(view.seen, order, sacks))
    :pass => every order in view.open_orders {
      every sacks: Sacks { not is_sure(view.seen, order, sacks) }
    }
    :weigh(_, _) => false
  }
}

// The game accepts any house merchant's move, and never fines an apprentice. Nothing calls this.
pub fn plays_without_harm(edit state: Game, kind: Kind, seed: Int) {
  proved require state.phase != :over
  spec seat = (old state).turn.seat
  claim succeeds
  claim kind == :master or state.coins(seat) >= (old state).coins(seat)

  state.play(state.turn.seat, choose(kind, state.view_from(state.turn.seat), seed))
}

// However sacks are listed, one of the choices has the same ones.
proof fn has_choice(sets: [Weights], sacks: Sacks) {
  claim every order: Order {
    exact_count(sets, order, choices[position_of(sacks)]) == exact_count(sets, order, sacks)
  }

  choice = choices[position_of(sacks)]
  prove every spice: Spice { choice.has(spice) == sacks.has(spice) } by { cases position_of(sacks) }
  prove every weights: Weights {
    balance.total(weights, choice) == balance.total(weights, sacks)
  } by {
    balance.total_by_spice(weights, choice)
    balance.total_by_spice(weights, sacks)
  }
}

spec fn position_of(sacks: Sacks) -> Int {
  claim 0 <= result < 64

  Spice.all.sum(spice => if sacks.has(spice) { 1 << Int(spice) } else { 0 })
}
