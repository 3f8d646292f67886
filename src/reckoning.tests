import sim
import tasks
import ./backlog { Backlog }
import ./balance { Palm, Pans, Weights }
import ./command
import ./order { Order }
import ./plain { MerchantCount, sample }

with Backlog = backlog.new(core_count: 1)

// Plays each line for the merchant whose turn it is.
fn played(names: [Text], lines: Str) -> Game {
  var state = Game.new(names, sample, [:baker, :brewer, :dyer])
  for line in lines.lines() {
    seat = state.turn.seat
    match command.parse(line) {
      :play(move) => state.play(seat, move)
      :leave => state.depart(seat)
      else => panic("not a move: {line}")
    }
  }

  state
}

test "the reckoning says when each claim became certain" {
  finished = played(["ann", "bob"], """
    weigh ginger vs 4
    claim 10 saffron
    weigh saffron vs ginger 5
    claim 11 ginger pepper
    weigh anise vs 1
    claim 13 ginger saffron
    weigh cumin vs 2
    claim 10 cumin saffron
    weigh mace vs 5
    pass
    weigh mace vs pepper 1
    claim 10 anise saffron
    """)
  expect report(finished) == """
    == The reckoning ==
    The sacks weighed: anise 1, cumin 2, ginger 4, mace 5, pepper 7, saffron 9.
    ann has 1 coin.
      Round 1: saffron as 10 lb was wrong.
        Certain to fail from the start.
      Round 2: ginger + saffron as 13 lb was exact.
        A gamble until the verdict: 20 of 120 possible sets of weights made it exact.
      Still palmed from round 3: mace = 5
    bob has 4 coins.
      Round 1: ginger + pepper as 11 lb was exact.
        A gamble until the verdict: 240 of 3,360 possible sets of weights made it exact.
      Round 2: cumin + saffron as 10 lb was wrong.
        Certain to fail since round 2, from their own weighing: cumin = 2
      Round 3: anise + saffron as 10 lb was exact.
        Certain since round 3, from ann's revealed palm: anise = 1
      Still palmed from round 3: mace < pepper + 1
    bob wins!
    """
}

test "a claim can be settled by its maker's weighing, a rival's tip or a rival's claim" {
  text = report(played(["ann", "bob"], """
    weigh anise cumin vs 5
    claim 10 anise cumin
    weigh anise ginger vs 5
    claim 10 anise cumin
    weigh mace vs 1
    claim 11 anise ginger
    weigh mace vs 1
    claim 10 anise saffron
    weigh mace vs 1
    claim 11 anise saffron
    leave
    """))
  expect text.contains("since round 1, from their own weighing: anise + cumin < 5\n")
  expect text.contains("since round 1, from watching ann weigh anise + cumin vs nothing, with a")
  expect text.contains("since round 2, from bob's claim: anise + saffron = 10\n")
}

test "a merchant who left can't win, and a tie is shared" {
  text = report(played(["ann", "bob"], "weigh mace vs 1\nclaim 10 mace\nleave"))
  expect text.ends_with("bob has 0 coins, but left.\nann wins!")

  idle_turns = "weigh mace vs 1\npass\n".repeat(36)
  expect report(played(["ann", "bob", "cy"], idle_turns))
    .ends_with("\nann and bob and cy share the win.")
}

test "a merchant's own part has the weights and their lines, and no rival's or winner's" {
  finished = played(["ann", "bob"], """
    weigh ginger vs 4
    claim 10 saffron
    weigh saffron vs ginger 5
    claim 11 ginger pepper
    weigh anise vs 1
    claim 13 ginger saffron
    weigh cumin vs 2
    leave
    """)
  expect own_part(finished, 1) == """
    == The reckoning ==
    The sacks weighed: anise 1, cumin 2, ginger 4, mace 5, pepper 7, saffron 9.
    bob has 3 coins, but left.
      Round 1: ginger + pepper as 11 lb was exact.
        A gamble until the verdict: 240 of 3,360 possible sets of weights made it exact.
      Still palmed from round 2: cumin = 2
    """
}

test "only a part with claims to judge waits behind another part" {
  finished = played(["ann", "bob"], "weigh mace vs 1\nclaim 10 mace\nleave")
  _stuck_part = backlog.line_up(:parts)
  expect tasks.limit_waits(1m, () => report(finished)) succeeds
  expect tasks.limit_waits(1m, () => own_part(finished, 1)) succeeds
  expect tasks.limit_waits(1m, () => own_part(finished, 0)) fails _
}

// A plain model of one merchant's reasoning. They cross deals off as each clue arrives.
type Notebook { pages: List<Page>, findings: List<Text> = [] }

// The deals that were left after a clue, and how the reckoning should begin to name that clue.
data Page { moment: Text, deals: List<Weights> }

fn Notebook.deals(self) -> [Weights] { @pages[@pages.size - 1].deals }

fn Notebook.learn(edit self, round: Int, source: Str, is_left: fn(Weights) -> Bool) {
  @pages.push(Page {
    moment: "since round {round}, from {source}",
    deals: @deals().filter(is_left),
  })
}

fn Notebook.judge(edit self, was_exact: Bool, is_exact: fn(Weights) -> Bool) {
  if @pages.first_where(page => page.deals.all(deal => is_exact(deal) == was_exact)) is some(page) {
    @findings.push("{if was_exact { "Certain" } else { "Certain to fail" }} {page.moment}")
  } else {
    (exact, possible) = (@deals().count(is_exact), @deals().size)
    @findings.push("A gamble until the verdict: {exact.with_commas()} of {possible.with_commas()} ")
  }
}

// A game in which every merchant keeps a notebook. It counts the rounds for itself.
type StudiedGame {
  state: Game,
  weights: Weights,
  notebooks: List<Notebook>,
  hidden: Map<Seat, (Pans, Palm)> = Map(),
}

fn StudiedGame.reveal_palm(edit self, round: Int, seat: Seat) {
  (pans, palm) = @hidden.swap_remove(seat) else return
  tip = plain.tip_for(@weights, pans, palm)
  for edit notebook in @notebooks {
    notebook.learn(round, "m{seat}'s revealed palm", deal => plain.tip_for(deal, pans, palm) == tip)
  }
}

fn StudiedGame.weigh(edit self, round: Int, seat: Seat) {
  (pans, palm) = (plain.drawn_pans(), plain.drawn_palm())
  @state.play(seat, :weigh(pans, palm))
  @hidden[seat] = (pans, palm)
  tip = plain.tip_for(@weights, pans, palm)
  for owner, edit notebook in @notebooks {
    source = if owner == seat { "their own weighing" } else { "watching m{seat} weigh" }
    guesses: List<Palm> = if owner == seat { [palm] } else { plain.palms }
    notebook.learn(
      round,
      source,
      deal => guesses.any(guess => plain.tip_for(deal, pans, guess) == tip),
    )
  }
}

fn StudiedGame.claim_order(edit self, round: Int, seat: Seat) {
  order = sim.one_of(@state.open_orders())
  sacks = plain.drawn_offer(@weights, order)
  @state.play(seat, :claim_order(order, sacks))
  was_exact = plain.pounds_of(@weights, sacks) == order.pounds
  @notebooks[seat].judge(was_exact, deal => plain.pounds_of(deal, sacks) == order.pounds)
  for edit notebook in @notebooks {
    notebook.learn(
      round,
      "m{seat}'s claim",
      deal => (plain.pounds_of(deal, sacks) == order.pounds) == was_exact,
    )
  }
}

fn StudiedGame.take_turn(edit self, round: Int, seat: Seat) {
  @reveal_palm(round, seat)
  if not @state.merchants[seat].is_present { return }
  @weigh(round, seat)
  match Sim.below(20) {
    0..=9 => @claim_order(round, seat)
    10..=18 => @state.play(seat, :pass)
    else => @state.depart(seat)
  }
}

test "each merchant's dates and odds agree with their notebook" (count: MerchantCount) {
  weights = plain.drawn_deal()
  blank = Notebook { pages: [Page { moment: "from the start.", deals: balance.all_deals() }] }
  var studied = StudiedGame {
    state: Game.new(List.filled_by(count, seat => "m{seat}"), weights, Order.all),
    weights,
    notebooks: List.filled(count, blank),
  }

  for turn in 0..12 * count {
    if studied.state.phase != :over { studied.take_turn(1 + turn / count, turn % count) }
  }

  // Each merchant's account begins with their name, and only its findings are indented twice.
  sections = report(studied.state).split_text("\nm").map(text => Text(text))
  accounts = sections[1..]
  for seat, notebook in studied.notebooks {
    findings = accounts[seat].lines().filter_map(line => line.strip_prefix("    "))
    expect findings.size == notebook.findings.size
    for at, finding in findings { expect finding.starts_with(notebook.findings[at]) }

    // Their own part is the whole reckoning's first two lines, and then the same account.
    expect own_part(studied.state, seat) == "{sections[0]}\nm{accounts[seat]}"
  }
}
