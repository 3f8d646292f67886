// The end of a game: the true weights, the winner, and when each claim became certain.
import ./backlog { Place }
import ./balance { Spice }
import ./certainty { Judgment }
import ./event { Claim, Event, Seat }
import ./game { Game }
import ./words

// This waits for a helper thread, and fails if it's canceled first.
pub fn report(game: Game) -> Text {
  // No merchant is left out.
  claim if succeeds {
    every seat: Seat { seat >= game.merchants.size or account_of(seat: seat) called }
  }

  // A crowd that gives up ends many games at once. So that theirs don't hold up the rest, a
  // reckoning is ranked by how much leavers' evidence it has to go through.
  leaver_count = game.merchants.count(merchant => not merchant.is_present)
  place = backlog.line_up(:wholes, rank: leaver_count * game.event_count())
  var lines = heading(game)
  for seat in 0..game.merchants.size { lines.append(work_out_account(game, seat, place)) }
  lines.push(winners_line(game))
  lines.join("\n")
}

// What a merchant who gave up is shown. It waits too.
pub fn own_part(game: Game, seat: Seat) -> Text {
  // It's worked out as a whole reckoning is, for this merchant and no other.
  claim if succeeds { account_of(seat: seat) called }
  claim before account_of(judged, whose) { judged == game and whose == seat }

  place = backlog.line_up(:parts)
  (heading(game) + work_out_account(game, seat, place)).join("\n")
}

// Judging claims tries every deal against the merchant's evidence. The rest takes no time.
fn work_out_account(game: Game, seat: Seat, place: Place) -> List<Text> {
  if not certainty.has_claims(game.seen_from(seat), seat) { return account_of(game, seat) }
  place.work(() => account_of(game, seat))
}

fn heading(game: Game) -> List<Text> {
  weights = game.final_weights() else panic("only a finished game has a reckoning")
  sacks = Spice.all.map(spice => "{spice.name} {weights[Int(spice)]}")
  ["== The reckoning ==", "The sacks weighed: {sacks.join(", ")}."]
}

fn account_of(game: Game, seat: Seat) -> List<Text> {
  // A merchant's claims are judged on their own evidence, and nobody else's.
  claim before certainty.judge_claims(evidence, judged) {
    judged == seat and evidence == game.seen_from(seat)
  }

  claim certainty.judge_claims called

  names = game.names()
  seen = game.seen_from(seat)
  absence = if game.merchants[seat].is_present { "" } else { ", but left" }
  var lines: List<Text> = [
    "{names[seat]} has {game.coins(seat).with_noun("coin", "coins")}{absence}.",
  ]
  for judgment in certainty.judge_claims(seen, seat) {
    made = judgment.made
    verdict = if made.is_exact { "exact" } else { "wrong" }
    lines.push("  Round {made.turn.round}: {words.offer_words(made)} was {verdict}.")
    lines.push("    {certainty_words(judgment, seen, names)}")
  }

  for event in seen {
    if event is :weighed(weighing, palm) and words.revealed_palm(weighing, seen) is none {
      lines.push(
        "  Still palmed from round {weighing.turn.round}: {words.equation(weighing, palm)}"
      )
    }
  }

  lines
}

fn certainty_words(judgment: Judgment, seen: [Event], names: [Text]) -> Text {
  match judgment.certainty {
    :certain(since) => {
      label = if judgment.made.is_exact { "Certain" } else { "Certain to fail" }
      if since == 0 {
        "{label} from the start."
      } else {
        "{label} {moment_of(seen[since - 1], names)}"
      }
    }
    :gamble(exact, possible) => {
      odds = "{exact.with_commas()} of {possible.with_commas()} possible sets of weights"
      "A gamble until the verdict: {odds} made it exact."
    }
  }
}

fn moment_of(clue: Event, names: [Text]) -> Text {
  round = clue.round() else panic("this event rules out no weights")
  "since round {round}, from {source_of(clue, names)}"
}

fn source_of(clue: Event, names: [Text]) -> Text {
  match clue {
    :weighed(weighing, palm) => "their own weighing: {words.equation(weighing, palm)}"
    :watched(weighing) => {
      "watching {names[weighing.turn.seat]} weigh {words.onlookers_view(weighing)}"
    }
    :revealed(weighing, palm) => {
      "{names[weighing.turn.seat]}'s revealed palm: {words.equation(weighing, palm)}"
    }
    :claimed(made) => "{names[made.turn.seat]}'s claim: {words.claim_fact(made)}"
    :turn_began(_) | :ordered(_) | :timed_out(_) | :departed(_) =>
      panic("this event rules out no weights")
  }
}

fn winners_line(game: Game) -> Text {
  names = game.winners().map(seat => game.merchants[seat].name)
  match names {
    [name] => "{name} wins!"
    else => "{names.join(" and ")} share the win."
  }
}
