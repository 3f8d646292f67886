// Helpers for the tests that run the real main on a simulated network and clock.
import server/scenarios { write_bytes }
import ./main
import ./words

pub fn with_server(scenario: fn()) {
  scenarios.run(main.main, settings: ["--listen", "127.0.0.1:8090"], scenario)
}

// Sends a line on the named connection, and returns what has arrived there, without the welcome.
pub fn say(player: Str, line: Str) -> Text {
  write_bytes(player, "{line}\n", 1s).bytes().utf8_lossy().trim_prefix("{words.welcome}\n")
}

pub fn hear(player: Str) -> Text { write_bytes(player, "", 1s).bytes().utf8_lossy() }

pub fn between(text: Str, before: Str, after: Str) -> Text {
  (text.cut_text(before).1 else panic("no `{before}` in: {text}")).cut_text(after).0
}
