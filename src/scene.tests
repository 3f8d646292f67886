// Helpers for the tests that run the real main on a simulated network and clock.
import server/scenarios { write_bytes }
import ./balance { Spice, Weight, Weights }
import ./main
import ./refusal { Refusal }
import ./words

pub fn with_server(scenario: fn()) {
  scenarios.run(main.main, settings: ["--listen", "127.0.0.1:8090"], scenario)
}

pub fn with_turns_of(seconds: Int, scenario: fn()) {
  settings: List<Text> = ["--listen", "127.0.0.1:8090", "--turn-seconds", "{seconds}"]
  scenarios.run(main.main, settings: settings.map(each => each[..]), scenario)
}

// Sends a line on the named connection, and returns what has arrived there, without the welcome.
pub fn say(player: Str, line: Str) -> Text {
  write_bytes(player, "{line}\n", 1s).bytes().utf8_lossy().trim_prefix("{words.welcome}\n")
}

pub fn hear(player: Str) -> Text { write_bytes(player, "", 1s).bytes().utf8_lossy() }

// Returns what has arrived already.
pub fn glance(player: Str) -> Text { write_bytes(player, "", 1ms).bytes().utf8_lossy() }

// Sends these bytes, and returns all that arrives until the connection is closed.
pub fn last_words(player: Str, typed: Str) -> Text {
  var reply = write_bytes(player, typed, 10s), heard = reply.bytes().utf8_lossy()
  while not reply.is_closed() {
    reply = write_bytes(player, "", 10s)
    heard.add(reply.bytes().utf8_lossy())
  }

  heard
}

pub fn wait_until(ms: Int) { scenarios.wait(Duration.from_ms(ms - scenarios.now())) }

pub fn between(text: Str, before: Str, after: Str) -> Text {
  (text.cut_text(before).1 else panic("no `{before}` in: {text}")).cut_text(after).0
}

pub fn key_in(opening: Str) -> Text { between(opening, "say: rejoin ", "\n") }

pub fn refused(refusal: Refusal) -> Text { "! {refusal.advice}\n" }

// Seats players who are named after their connections, starts a game, and returns the order of
// play.
pub fn start_game(players: [Str]) -> List<Text> { open_game(players).players }

// `began` is by the scene's clock, and `heard` is all that each player has been told since.
pub data Opening { players: List<Text>, began: Int, heard: Map<Text, Text> }

pub fn open_game(players: [Str]) -> Opening {
  for player in players { _ = say(player, "join {player}") }
  for player in players { _ = glance(player) }
  began = scenarios.now()
  opening = say(players[0], "start")
  var heard = Map.of_pairs([(Text(players[0]), opening)])
  for player in players[1..] { heard[player] = glance(player) }
  order = between(opening, "Order of play: ", ".").split_text(", ").map(name => Text(name))
  Opening { players: order, began, heard }
}

// No deal can make this go any other way.
pub const lopsided = "weigh anise cumin ginger vs 2"

// These seed the order of play, the orders and the deal.
pub fn start_with(player: Str, seeds: [Int]) -> Text {
  for seed in seeds { Random.below.answer_next(seed) }
  say(player, "start")
}

// Learns what these seeds deal, from the reckoning of a game that's abandoned at once.
pub fn rehearse(seeds: [Int]) -> Weights {
  for player in ["x", "y"] { _ = say(player, "join {player} rehearsal") }
  _ = start_with("x", seeds)
  _ = say("y", "leave")
  listed = between(say("x", "leave"), "The sacks weighed: ", ".")
  var weights: Weights = [1; 6]
  for at, entry in listed.split_text(", ").list() {
    weights[at] = Weight.of(entry.last_bytes(1).to_int() else 0) else panic("not a weight: {entry}")
  }

  weights
}

pub fn names_of(sacks: [Spice]) -> Text { sacks.map(sack => sack.name).join(" ") }
