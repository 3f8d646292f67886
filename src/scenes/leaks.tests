// Plays one game in two worlds, as two tables of the real server. They have different weights and
// different hidden palms, but the same tips and verdicts. All that one merchant is sent has to be
// the same in both, byte for byte, apart from their key and the seconds that they have left.
import sim
import server/scenarios
import ../balance { Palm, Pans, Spice, Weights }
import ../plain { MerchantCount }
import ./scene { Opening, hear, key_in, names_of, rehearse, say, start_game, with_server }
import ./wording { part_must_wait }

// A merchant's connection is named after them and then their world, as in "m0-a".
data World { name: Text, weights: Weights }

type Twins { worlds: List<World>, players: List<Text>, watcher: Text, keys: List<Text> }

fn Twins.new(count: Size) -> Twins {
  (play_seed, order_seed) = (Sim.below(1000), Sim.below(1000))
  var worlds = List<World>(), openings = List<Opening>()
  for index, name in ["a", "b"] {
    seeds = [play_seed, order_seed, 1000 * index + Sim.below(1000)]
    worlds.push(World { name, weights: rehearse(seeds) })
    connections = List.filled_by(count, seat => "m{seat}-{name}")
    openings.push(start_game(connections.map(each => each[..]), seeds, name))
  }

  (a, b) = (openings[0], openings[1])
  for player in a.players {
    expect without_key(a.heard["{player}-a"]) == without_key(b.heard["{player}-b"])
  }

  watcher = sim.one_of(a.players)
  keys: List<Text> = [key_in(a.heard["{watcher}-a"]), key_in(b.heard["{watcher}-b"])]
  Twins { worlds, players: a.players, watcher, keys }
}

fn without_key(opening: Str) -> Text { opening.replace(key_in(opening), "KEY") }

// The worlds are played one after the other, so their turns don't begin at the same moment.
fn without_seconds(reply: Str) -> Text {
  counted = reply.strip_suffix(" seconds left.\n") else return reply
  "{counted.cut_last('\n').0}\nN seconds left.\n"
}

fn Twins.act(self, player: Str, line: Str, other_line: Str) {
  (reply, other_reply) = (say("{player}-a", line), say("{player}-b", other_line))
  if player == @watcher { expect reply == other_reply }
  expect hear("{@watcher}-a") == hear("{@watcher}-b")
}

// Someone who leaves could tell the watcher, so they mustn't learn the secrets either.
fn Twins.leave(self, player: Str) {
  for world in @worlds {
    _ = hear("{player}-{world.name}")
    expect say("{player}-{world.name}", "leave")
      == "You leave table {world.name}.\n{part_must_wait}"
  }

  expect hear("{@watcher}-a") == hear("{@watcher}-b")
}

// The watcher says all that they can without making a move, and so does someone without a seat.
fn Twins.pry(self, may_weigh: Bool, may_claim: Bool) {
  var lines: List<Text> = [
    "look", "clues", "help", "start", "join spy", "rejoin x", "weigh salt vs 1", "invite master",
    "dismiss m0",
  ]
  if not may_weigh {
    lines.push(weighing_line(drawn_pans_with_a_sack(), plain.drawn_palm()))
  }

  if not may_claim { lines.push("pass") }
  open = @open_orders()
  for pounds in 10..=21 {
    if not may_claim or not open.has(pounds) {
      lines.push("claim {pounds} {names_of(sim.one_of(plain.subsets[1..]))}")
    }
  }

  @act(@watcher, lines.join("\n"), lines.join("\n"))
  expect say("spy", "join spy a\nrejoin x\nlook\nclues")
    == say("spy", "join spy b\nrejoin x\nlook\nclues")
}

// The watcher's seat moves to another connection, and then back to one with the usual name.
fn Twins.rejoin(self) {
  for (from, to) in [(@watcher[..], "spare"), ("spare", @watcher[..])] {
    expect without_seconds(say("{to}-a", "rejoin {@keys[0]}"))
      == without_seconds(say("{to}-b", "rejoin {@keys[1]}"))
    expect hear("{from}-a") == hear("{from}-b")
    for world in @worlds { scenarios.close("{from}-{world.name}") }
  }
}

fn Twins.open_orders(self) -> List<Int> {
  look = say("{@watcher}-a", "look")
  look.lines().filter_map(line => line.strip_prefix("Order: ")?.first_bytes(2).to_int())
}

fn Twins.weigh(self, player: Str, is_hidden: Bool) {
  loop {
    (pans, palm) = (drawn_pans_with_a_sack(), plain.drawn_palm())
    other_palm = if is_hidden { plain.drawn_palm() } else { palm }
    if plain.tip_for(@worlds[0].weights, pans, palm)
        == plain.tip_for(@worlds[1].weights, pans, other_palm) {
      return @act(player, weighing_line(pans, palm), weighing_line(pans, other_palm))
    }
  }
}

// Fills an order if the same sacks do that in both worlds. The last is left, since the reckoning
// would then tell the secrets.
fn Twins.claim_order(self, player: Str) {
  open = @open_orders()
  pounds = sim.one_of(open)
  exact = plain.subsets.filter(
    sacks => @worlds.all(world => plain.pounds_of(world.weights, sacks) == pounds)
  )
  wrong = plain.subsets[1..].filter(
    sacks => @worlds.all(world => plain.pounds_of(world.weights, sacks) != pounds)
  )
  sacks = sim.one_of(if open.size > 1 and not exact.is_empty() { exact } else { wrong })
  line = "claim {pounds} {names_of(sacks)}"
  @act(player, line, line)
}

// The server refuses a weighing that has no sack.
fn drawn_pans_with_a_sack() -> Pans {
  loop {
    pans = plain.drawn_pans()
    if pans.left.size + pans.right.size > 0 { return pans }
  }
}

fn weighing_line(pans: Pans, palm: Palm) -> Text {
  middle = if palm.side == :left { "{palm.brass} vs" } else { "vs {palm.brass}" }
  "weigh {names_of(pans.left)} {middle} {names_of(pans.right)}"
}

test "nothing that a merchant is sent depends on the weights or a hidden palm" (
  count: MerchantCount,
) with scenarios {
  with_server(() => {
    twins = Twins(count)

    // Play stops on this turn, before any palm from its last round is revealed.
    last_turn = Sim.below(12 * count)
    var present = copy twins.players, turn = 0
    while turn <= last_turn {
      player = twins.players[turn % count]
      is_watcher = player == twins.watcher
      twins.pry(may_weigh: is_watcher, may_claim: false)
      twins.weigh(player, is_hidden: not is_watcher and turn + count > last_turn)
      twins.pry(may_weigh: false, may_claim: is_watcher)
      if turn == last_turn or Sim.below(8) == 0 { twins.rejoin() }

      turn += 1
      while not present.has(twins.players[turn % count]) { turn += 1 }
      if turn > last_turn { break }
      match Sim.below(10) {
        0 if not is_watcher and present.size > 2 => {
          twins.leave(player)
          present.retain(name => name != player)
        }
        1..=5 => twins.claim_order(player)
        else => twins.act(player, "pass", "pass")
      }
    }

    // This shows that the worlds had the weights that the moves were chosen for.
    for world in twins.worlds {
      for player in present.filter(name => name != twins.watcher) {
        _ = say("{player}-{world.name}", "leave")
      }

      sacks = Spice.all.map(spice => "{spice.name} {world.weights[Int(spice)]}")
      expect hear("{twins.watcher}-{world.name}").contains("The sacks weighed: {sacks.join(", ")}.")
    }
  })
}
