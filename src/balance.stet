// The sacks, their weights, and the balance. All weights are in pounds.

pub type Spice = anise | cumin | ginger | mace | pepper | saffron

pub const max_brass = 5

pub type Weight = u8 where 1 <= it <= 9
pub type Brass = Int where 1 <= it <= max_brass

// A weight for each sack, in the order of Spice's cases.
pub type Weights = [Weight; 6]

// No two sacks weigh the same. Any weights that meet this can be dealt.
pub fn is_deal(weights: Weights) -> Bool {
  every i in 0..6 {
    every j in 0..i { weights[i] != weights[j] }
  }
}

// There's one sack of each spice, so none is listed twice.
pub type Sacks = List<Spice> where it.size <= 6 and Spice.all.all(s => it.count(x => x == s) <= 1)

pub fn total(weights: Weights, sacks: Sacks) -> Int {
  claim result == sacks.sum(sack => Int(weights[Int(sack)]))

  var pounds = 0
  for sack in sacks { pounds += Int(weights[Int(sack)]) }
  pounds
}

// A total only depends on which sacks there are, and not on their order.
pub proof fn total_by_spice(weights: Weights, sacks: Sacks) {
  claim total(weights, sacks) == total_of_kinds(weights, sacks)

  sum_by_spice(weights, sacks)
}

pub spec fn total_of_kinds(weights: Weights, sacks: [Spice]) -> Int {
  share(weights, sacks, :anise)
    + share(weights, sacks, :cumin)
    + share(weights, sacks, :ginger)
    + share(weights, sacks, :mace)
    + share(weights, sacks, :pepper)
    + share(weights, sacks, :saffron)
}

pub spec fn share(weights: Weights, sacks: [Spice], spice: Spice) -> Int {
  if sacks.has(spice) { Int(weights[Int(spice)]) } else { 0 }
}

proof fn sum_by_spice(weights: Weights, sacks: [Spice]) {
  require every spice: Spice { sacks.count(x => x == spice) <= 1 }
  claim sacks.sum(sack => Int(weights[Int(sack)])) == total_of_kinds(weights, sacks)

  if sacks.last() is some(last) {
    rest = sacks[..sacks.size - 1]
    prove not rest.has(last)
    sum_by_spice(weights, rest)
  }
}

// The sacks on the balance, which everyone can see.
pub data Pans { left: Sacks, right: Sacks } where not left.any(sack => right.has(sack))

pub type Side = left | right

// The brass weight that the weigher slips onto one pan.
pub data Palm { brass: Brass, side: Side }

pub type Tip = left_sinks | level | right_sinks

// All that's on one pan.
pub spec fn load(weights: Weights, sacks: Sacks, palm: Palm, side: Side) -> Int {
  sacks.sum(sack => Int(weights[Int(sack)])) + if palm.side == side { palm.brass } else { 0 }
}

pub fn tip_of(weights: Weights, pans: Pans, palm: Palm) -> Tip {
  // The heavier pan sinks, counting the palmed weight.
  spec left = load(weights, pans.left, palm, :left)
  spec right = load(weights, pans.right, palm, :right)
  claim (result == :left_sinks) == (left > right)
  claim (result == :right_sinks) == (right > left)

  brass = if palm.side == :left { palm.brass } else { -palm.brass }
  lead = total(weights, pans.left) - total(weights, pans.right) + brass
  if lead > 0 { :left_sinks } else if lead < 0 { :right_sinks } else { :level }
}

// The balance is honest: it favors neither pan.
pub proof fn favors_neither_pan(weights: Weights, pans: Pans, brass: Brass) {
  spec swapped = Pans { left: pans.right, right: pans.left }
  claim (tip_of(weights, pans, Palm { brass, side: :left }) == :left_sinks)
    == (tip_of(weights, swapped, Palm { brass, side: :right }) == :right_sinks)
}

// All 60,480 ways in which the sacks can be dealt.
pub fn all_deals() -> List<Weights> {
  claim every weights: Weights { result.has(weights) == is_deal(weights) }
  claim every weights: Weights { result.count(each => each == weights) <= 1 }

  var found = List<Weights>()
  for number in 0..weights_count {
    invariant every weights: Weights {
      found.has(weights) == (is_deal(weights) and number_of(weights) < number)
    }

    weights = numbered(number)
    if is_deal(weights) { found.push(weights) }
  }

  found
}

// Six weights from 1 to 9 are the digits of a number in base 9.
const weights_count = 9 * 9 * 9 * 9 * 9 * 9

spec fn number_of(w: Weights) -> Int {
  Int(w[0])
    - 1
    + 9 * (Int(w[1]) - 1)
    + 81 * (Int(w[2]) - 1)
    + 729 * (Int(w[3]) - 1)
    + 6561 * (Int(w[4]) - 1)
    + 59_049 * (Int(w[5]) - 1)
}

fn numbered(number: Int) -> Weights {
  require 0 <= number < weights_count
  claim every weights: Weights { (weights == result) == (number_of(weights) == number) }

  [
    digit(number),
    digit(number / 9),
    digit(number / 81),
    digit(number / 729),
    digit(number / 6561),
    digit(number / 59_049),
  ]
}

fn digit(number: Size) -> Weight { u8(number % 9 + 1) }
