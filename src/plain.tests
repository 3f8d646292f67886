// Helpers for tests: drawn moves, and a plain balance that shares no code with the real one.
import sim
import ./balance { Palm, Pans, Spice, Tip, Weight, Weights }
import ./game { Move }
import ./order { Order }

pub type MerchantCount = Int where 2 <= it <= 5

pub const sample: Weights = [1, 2, 4, 5, 7, 9]

pub fn pounds_of(weights: Weights, sacks: [Spice]) -> Int {
  sacks.sum(sack => Int(weights[Int(sack)]))
}

pub fn tip_for(weights: Weights, pans: Pans, palm: Palm) -> Tip {
  left = pounds_of(weights, pans.left) + if palm.side == :left { palm.brass } else { 0 }
  right = pounds_of(weights, pans.right) + if palm.side == :right { palm.brass } else { 0 }
  if left == right { :level } else if left > right { :left_sinks } else { :right_sinks }
}

pub const palms: List<Palm> =
  List.filled_by(10, at => Palm { brass: 1 + at % 5, side: if at < 5 { :left } else { :right } })

// Every choice of sacks, of which the first is empty.
pub const subsets: List<List<Spice>> =
  List.filled_by(64, bits => Spice.all.filter(sack => ((bits >> Int(sack)) & 1) == 1))

pub fn drawn_palm() -> Palm { sim.one_of(palms) }

pub fn drawn_deal() -> Weights {
  var unused: List<Weight> = [1, 2, 3, 4, 5, 6, 7, 8, 9], weights: Weights = [1; 6]
  for edit weight in weights { weight = unused.remove(Sim.below(unused.size)) }
  weights
}

fn drawn_sacks() -> List<Spice> { Spice.all.filter(_ => Sim.below(2) == 0) }

pub fn drawn_pans() -> Pans {
  left = drawn_sacks()
  Pans { left, right: drawn_sacks().filter(sack => not left.has(sack)) }
}

pub fn drawn_weighing() -> Move { :weigh(drawn_pans(), drawn_palm()) }

// Half of the claims are made exact, since chance would seldom do that.
pub fn drawn_offer(weights: Weights, order: Order) -> List<Spice> {
  if Sim.below(2) == 0 { return drawn_sacks() }
  subsets.first_where(sacks => pounds_of(weights, sacks) == order.pounds)
    else panic("it can be filled")
}
