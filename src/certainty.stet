// Works out when each of a merchant's claims became certain, from only what that merchant saw.
import ./balance { Palm, Weights }
import ./event { Claim, Event, Seat, Weighing, fits }

// `certain` means that the merchant's first `since` events settled the verdict, be it exact or
// wrong. For a gamble, `exact` of the `possible` deals would have filled the order.
pub type Certainty = certain(since: Size) | gamble(exact: Size, possible: Size)

// The claim is event number `at`.
pub data Judgment { at: Size, made: Claim, certainty: Certainty }

// Whether these weights are consistent with the first `count` events.
pub spec fn is_possible(weights: Weights, seen: [Event], count: Int) -> Bool {
  balance.is_deal(weights) and every at, event in seen {
    if at < count { fits(weights, event) }
  }
}

// The sets of weights that are consistent with all of these events.
pub fn possible_deals(seen: [Event]) -> List<Weights> {
  claim result == balance.all_deals().filter(weights => is_possible(weights, seen, seen.size))
  claim every weights: Weights { result.has(weights) == is_possible(weights, seen, seen.size) }

  balance.all_deals().filter(weights => seen.all(event => allows(event, weights)))
}

// Whether all the weights that are consistent with the first `count` events agree on the verdict.
pub spec fn is_settled(made: Claim, seen: [Event], count: Int) -> Bool {
  every weights: Weights {
    if is_possible(weights, seen, count) {
      (balance.total(weights, made.sacks) == made.order.pounds) == made.is_exact
    }
  }
}

// Only the events before a claim count, or its own verdict would always settle it.
pub spec fn is_fair(judgment: Judgment, seen: [Event]) -> Bool {
  match judgment.certainty {
    :certain(since) => {
      since <= judgment.at
        and is_settled(judgment.made, seen, since)
        and (since == 0 or not is_settled(judgment.made, seen, since - 1))
    }
    :gamble(_, _) => not is_settled(judgment.made, seen, judgment.at)
  }
}

// Whether a gamble's odds count the deals that were still possible just before the claim.
pub spec fn has_true_odds(judgment: Judgment, seen: [Event], deals: [Weights]) -> Bool {
  :gamble(exact, possible) = judgment.certainty else return true
  made = judgment.made
  possible == deals.count(weights => is_possible(weights, seen, judgment.at))
    and exact == deals.count(
      weights => is_possible(weights, seen, judgment.at)
        and balance.total(weights, made.sacks) == made.order.pounds
    )
}

pub fn has_claims(seen: [Event], seat: Seat) -> Bool {
  seen.any(event => event is :claimed(made) and made.turn.seat == seat)
}

// Judges the claims of the merchant in `seat`, who has seen these events.
pub fn judge_claims(seen: [Event], seat: Seat) -> List<Judgment> {
  claim every judgment in result { is_fair(judgment, seen) }
  claim every judgment in result { has_true_odds(judgment, seen, balance.all_deals()) }

  // That's all of this merchant's claims, and nothing else.
  claim every judgment in result {
    seen.get(judgment.at) == :claimed(judgment.made) and judgment.made.turn.seat == seat
  }

  claim every at, event in seen {
    if event is :claimed(made) and made.turn.seat == seat {
      any judgment in result { judgment.at == at }
    }
  }

  if not has_claims(seen, seat) { return [] }
  candidates = candidates_for(seen)
  var judgments = List<Judgment>()
  for at, event in seen {
    if event is :claimed(made) and made.turn.seat == seat {
      judgments.push(judge(made, at, seen, candidates))
    }
  }

  judgments
}

// A deal, and how many events it outlasted before one ruled it out. Knowing that, each claim takes
// one pass over the deals, however long the game was.
data Candidate { weights: Weights, outlasted: Size }

spec fn is_dated(candidate: Candidate, seen: [Event]) -> Bool {
  candidate.outlasted <= seen.size
    and is_possible(candidate.weights, seen, candidate.outlasted)
    and if seen.get(candidate.outlasted) is some(event) { not fits(candidate.weights, event) }
}

spec fn covers_all_deals(candidates: [Candidate], seen: [Event]) -> Bool {
  (every candidate in candidates { is_dated(candidate, seen) }) and every weights: Weights {
    if balance.is_deal(weights) {
      any candidate in candidates { candidate.weights == weights }
    }
  }
}

spec fn deals_of(candidates: [Candidate]) -> [Weights] {
  candidates.map(candidate => candidate.weights)
}

fn candidates_for(seen: [Event]) -> List<Candidate> {
  claim covers_all_deals(result, seen)
  claim deals_of(result) == balance.all_deals()

  balance.all_deals().map(weights => Candidate {
    weights,
    outlasted: seen.find_where(event => not allows(event, weights)) else seen.size,
  })
}

fn judge(made: Claim, at: Size, seen: [Event], candidates: [Candidate]) -> Judgment {
  proved require at < seen.size and covers_all_deals(candidates, seen)
  claim result.at == at and result.made == made
  claim is_fair(result, seen)
  claim has_true_odds(result, seen, deals_of(candidates))

  // The verdict is settled by the event that rules out the last deal to disagree with it.
  var since: Size = 0
  for index, candidate in candidates {
    invariant every done in candidates[..index] {
      if is_exact(done.weights, made) != made.is_exact { done.outlasted < since }
    }

    // No earlier event settled it, since a deal that disagrees was still possible then.
    invariant since == 0 or not is_settled(made, seen, since - 1)

    if is_exact(candidate.weights, made) != made.is_exact {
      since = max(since, candidate.outlasted + 1)
    }
  }

  if since <= at { return Judgment { at, made, certainty: :certain(since) } }
  possible = candidates.count(candidate => candidate.outlasted >= at)
  exact =
    candidates.count(candidate => candidate.outlasted >= at and is_exact(candidate.weights, made))
  Judgment { at, made, certainty: :gamble(exact, possible) }
}

fn is_exact(weights: Weights, made: Claim) -> Bool {
  balance.total(weights, made.sacks) == made.order.pounds
}

fn allows(event: Event, weights: Weights) -> Bool {
  claim result == fits(weights, event)

  match event {
    :weighed(weighing, palm) | :revealed(weighing, palm) => {
      balance.tip_of(weights, weighing.pans, palm) == weighing.tip
    }
    :watched(weighing) => {
      balance.tip_of(weights, weighing.pans, likeliest_palm(weighing, weights)) == weighing.tip
    }
    :claimed(made) => is_exact(weights, made) == made.is_exact
    :turn_began(_) | :ordered(_) | :timed_out(_) | :departed(_) => true
  }
}

// If any palm can explain the tip, this one does: the heaviest on the pan that sank, or the one
// that comes nearest to making up the difference between level pans.
fn likeliest_palm(weighing: Weighing, weights: Weights) -> Palm {
  match weighing.tip {
    :left_sinks => Palm { brass: balance.max_brass, side: :left }
    :right_sinks => Palm { brass: balance.max_brass, side: :right }
    :level => {
      lead =
        balance.total(weights, weighing.pans.left) - balance.total(weights, weighing.pans.right)
      Palm {
        brass: lead.abs().clamp(1, balance.max_brass),
        side: if lead > 0 { :right } else { :left },
      }
    }
  }
}
