// Helpers for the tests that run the real main on a simulated network and clock.
import server/scenarios { write_bytes }
import ../balance { Spice, Weight, Weights }
import ../main
import ../refusal { Refusal }
import ../words

pub fn with_server(scenario: fn()) {
  scenarios.run(main.main, settings: ["--listen", "127.0.0.1:8090"], scenario)
}

pub fn with_turns_of(seconds: Int, scenario: fn()) {
  settings: List<Text> = ["--listen", "127.0.0.1:8090", "--turn-seconds", "{seconds}"]
  scenarios.run(main.main, settings: settings.map(each => each[..]), scenario)
}

// Sends a line on the named connection, and returns what has arrived there, without the welcome.
pub fn say(player: Str, line: Str) -> Text {
  write_bytes(player, "{line}\n", 1s).bytes().utf8_lossy().trim_prefix("{words.welcome}\n")
}

pub fn hear(player: Str) -> Text { write_bytes(player, "", 1s).bytes().utf8_lossy() }

// Returns what has arrived already.
pub fn glance(player: Str) -> Text { write_bytes(player, "", 1ms).bytes().utf8_lossy() }

// Sends these bytes, and returns all that arrives until the connection is closed.
pub fn last_words(player: Str, typed: Str) -> Text {
  var reply = write_bytes(player, typed, 10s), heard = reply.bytes().utf8_lossy()
  while not reply.is_closed() {
    reply = write_bytes(player, "", 10s)
    heard.add(reply.bytes().utf8_lossy())
  }

  heard
}

pub fn wait_until(ms: Int) { scenarios.wait(Duration.from_ms(ms - scenarios.now())) }

pub fn between(text: Str, before: Str, after: Str) -> Text {
  (text.cut_text(before).1 else panic("no `{before}` in: {text}")).cut_text(after).0
}

pub fn key_in(opening: Str) -> Text { between(opening, "say: rejoin ", "\n") }

pub fn refused(refusal: Refusal) -> Text { "! {refusal.advice}\n" }

// No deal can make this go any other way.
pub const lopsided = "weigh anise cumin ginger vs 2"

pub fn names_of(sacks: [Spice]) -> Text { sacks.map(sack => sack.name).join(" ") }

// `players` is the order of play, and `began` is by the scene's clock. `heard` is all that each
// connection has been told since.
pub data Opening { players: List<Text>, began: Int, heard: Map<Text, Text> }

// Each merchant is a person's connection, or a kind of house merchant for the first to invite. A
// person is named after their connection, up to any dash. The seeds are for the order of play, the
// orders and the deal.
pub fn start_game(merchants: [Str], seeds: [Int] = [], table_name: Str = "bazaar") -> Opening {
  host = merchants[0]
  var people = List<Text>()
  for merchant in merchants {
    if merchant is "apprentice" | "master" {
      _ = say(host, "invite {merchant}")
    } else {
      _ = say(merchant, "join {merchant.cut('-').0} {table_name}")
      people.push(merchant)
    }
  }

  for person in people { _ = glance(person) }
  for seed in seeds { Random.below.answer_next(seed) }
  began = scenarios.now()
  var heard = Map.of_pairs([(Text(host), say(host, "start"))])
  for person in people[1..] { heard[person] = glance(person) }
  players = between(heard[host], "Order of play: ", ".").split_text(", ").map(name => Text(name))
  Opening { players, began, heard }
}

// Learns what these seeds deal, from the reckoning of a game that's given up at once.
pub fn rehearse(seeds: [Int]) -> Weights {
  _ = start_game(["x", "y"], seeds, "rehearsal")
  _ = say("y", "leave")
  listed = between(say("x", "leave"), "The sacks weighed: ", ".")
  var weights: Weights = [1; 6]
  for at, entry in listed.split_text(", ").list() {
    weights[at] = Weight.of(entry.last_bytes(1).to_int() else 0) else panic("not a weight: {entry}")
  }

  weights
}

pub data Dealt { weights: Weights, players: List<Text>, heard: Map<Text, Text> }

// Starts a game whose weights the test knows. The seed picks the order of play.
pub fn start_rehearsed(merchants: [Str], seed: Int = 0) -> Dealt {
  seeds = [seed, 2, 3]
  weights = rehearse(seeds)
  Opening { players, heard, .. } = start_game(merchants, seeds)
  Dealt { weights, players, heard }
}
