import ./balance { Pans, Sacks, Tip }
import ./event { Turn }
import ./order { Order }

const mine = Turn { round: 1, seat: 0 }
const theirs = Turn { round: 1, seat: 1 }

fn alone(turn: Turn, sacks: Sacks, tip: Tip) -> Weighing {
  Weighing { turn, pans: Pans { left: sacks, right: [] }, tip }
}

const five_right = Palm { brass: 5, side: :right }
const ginger_is_five = Event.weighed(alone(mine, [:ginger], :level), five_right)

// With a palm of 1 lb on the right, this says that mace is one more than ginger.
const mace_vs_ginger = Weighing {
  turn: theirs,
  pans: Pans { left: [:mace], right: [:ginger] },
  tip: :level,
}

const mace_is_six = Event.revealed(mace_vs_ginger, Palm { brass: 1, side: :right })

fn offer(turn: Turn, order: Order, sacks: Sacks, is_exact: Bool) -> Event {
  :claimed(Claim { turn, order, sacks, is_exact })
}

const eleven = offer(mine, :brewer, [:ginger, :mace], true)

fn certainties(seen: [Event]) -> List<Certainty> {
  judge_claims(seen, 0).map(judgment => judgment.certainty)
}

test "a claim is dated to the clue that settled it" {
  seen = [ginger_is_five, :watched(mace_vs_ginger), mace_is_six, :turn_began(mine), eleven]
  expect certainties(seen) == [:certain(3)]
}

test "a claim is a gamble if the palm that settles it is only revealed afterward" {
  // Mace could be any of the other eight weights, and the other four sacks have 840 arrangements.
  expect certainties([ginger_is_five, :watched(mace_vs_ginger), eleven, mace_is_six])
    == [:gamble(840, 8 * 840)]
}

test "a tip is evidence while its palm is still hidden" {
  // No palm outweighs a sack of 5 lb or more, so these two can't make 10.
  seen = [
    Event.watched(alone(theirs, [:anise], :right_sinks)),
    :watched(alone(theirs, [:cumin], :level)),
    offer(mine, :baker, [:anise, :cumin], false),
  ]
  expect certainties(seen) == [:certain(2)]
}

test "a total can be certain though no sack's weight is" {
  seen = [
    Event.weighed(alone(mine, [:anise, :cumin], :level), five_right),
    offer(theirs, :baker, [:mace, :pepper], true),
    offer(mine, :innkeeper, [:anise, :cumin, :mace, :pepper], true),
  ]
  expect certainties(seen) == [:certain(2)]
}

test "a wrong claim is evidence for the next, but not for itself" {
  wrong = offer(mine, :baker, [:anise, :cumin], false)
  expect certainties([wrong, wrong]) == [:gamble(8 * 840, 60_480), :certain(1)]
}

test "the rules alone can settle a claim" {
  expect certainties([offer(mine, :baker, [:anise], false)]) == [:certain(0)]

  // Five different weights come to at least 15.
  expect certainties([offer(mine, :apothecary, [:anise, :cumin, :ginger, :mace, :pepper], false)])
    == [:certain(0)]
}

expect certainties([]) == []
expect certainties([offer(theirs, :baker, [:anise], false)]) == []
