// Counts many sets of weights by how far one pan's sacks would outweigh the other's. One pass over
// the sets then answers for every palm, or for every order.
import ./balance { Palm, Pans, Spice, Weights, total_by_spice }

const max_lead = 6 * 9

// The left pan's lead, from -max_lead up.
pub type Tally { counts: [Size; 2 * max_lead + 1] }

spec fn lead_of(weights: Weights, pans: Pans) -> Int {
  balance.total(weights, pans.left) - balance.total(weights, pans.right)
}

pub fn Tally.new(sets: [Weights], pans: Pans) -> Tally {
  claim every at, count in result.counts {
    count == sets.count(weights => lead_of(weights, pans) == at - max_lead)
  }

  signs = signs_of(pans)
  var counts: [Size; 2 * max_lead + 1] = [0; 2 * max_lead + 1]
  for done, weights in sets {
    invariant every at, count in counts {
      count == sets[..done].count(each => lead_of(each, pans) == at - max_lead)
    }

    proof total_by_spice(weights, pans.left)
    proof total_by_spice(weights, pans.right)
    prove lead_by(signs, weights) == lead_of(weights, pans)
    counts[max_lead + lead_by(signs, weights)] += 1
  }

  Tally { counts }
}

type Sign = Int where -1 <= it <= 1

fn signs_of(pans: Pans) -> [Sign; 6] {
  var signs: [Sign; 6] = [0; 6]
  for spice in Spice.all {
    signs[Int(spice)] = if pans.left.has(spice) {
      1
    } else if pans.right.has(spice) {
      -1
    } else {
      0
    }
  }

  signs
}

// A master spends most of its time here, and this is faster than totaling each pan's list.
fn lead_by(signs: [Sign; 6], weights: Weights) -> Int {
  var lead = 0
  for at in 0..6 { lead += signs[at] * Int(weights[at]) }
  lead
}

// In how many of the sets the left pan's sacks are heavier by just this much.
pub fn Tally.count(self, lead: Int) -> Size {
  require -max_lead <= lead <= max_lead

  @counts[max_lead + lead]
}

// The most sets that any one tip would leave.
pub fn Tally.worst_case(self, palm: Palm) -> Size {
  level = max_lead + if palm.side == :left { -palm.brass } else { palm.brass }
  max(@counts[level], max(@counts[..level].sum(), @counts[level + 1..].sum()))
}
