// These tests run the real main on a simulated network and clock.
import tasks
import server/scenarios { checkpoint, close, send_sigterm, wait, write_bytes }
import ./refusal { Refusal }
import ./words

fn with_server(scenario: fn()) {
  scenarios.run(main, settings: ["--listen", "127.0.0.1:8090"], scenario)
}

// Sends a line on the named connection, and returns what has arrived there, without the welcome.
fn say(player: Str, line: Str) -> Text {
  write_bytes(player, "{line}\n", 1s).bytes().utf8_lossy().trim_prefix("{words.welcome}\n")
}

fn hear(player: Str) -> Text { write_bytes(player, "", 1s).bytes().utf8_lossy() }

fn refused(refusal: Refusal) -> Text { "! {refusal.advice}\n" }

test "merchants hear who comes and goes at their own table" with scenarios {
  with_server(() => {
    expect say("ann", "join ann") == "ann joins table bazaar. Seated: ann.\n"
    expect say("cy", "join cy docks\r") == "cy joins table docks. Seated: cy.\n"
    expect say("bob", "join bob") == "bob joins table bazaar. Seated: ann, bob.\n"
    expect say("bob", "leave") == "You leave table bazaar.\n"
    expect hear("ann") == "bob joins table bazaar. Seated: ann, bob.\nbob leaves the table.\n"
    expect hear("cy") == ""
  })
}

test "a name is held until its connection ends" with scenarios {
  with_server(() => {
    _ = say("first", "join ann")
    expect say("first", "join bob docks") == refused(:already_seated)
    expect say("second", "join ANN") == refused(:name_taken)
    if each(true, false) { close("first") } else { expect say("first", "quit") == "Goodbye.\n" }
    wait(1s)
    expect say("second", "join ann") == "ann joins table bazaar. Seated: ann.\n"
  })
}

test "of seven who join at once, five get a seat" with scenarios {
  with_server(() => {
    replies = simulate(only: [], () => tasks.map_index(7, i => say("p{i}", "join p{i}")))
    expect replies.count(reply => reply == refused(:table_full)) == 2
    expect replies.count(reply => reply.contains("joins table bazaar")) == 5
  })
}

test "a bad line is refused, and the connection carries on" with scenarios {
  with_server(() => {
    expect hear("ann") == "{words.welcome}\n"
    expect say("ann", "dance") == refused(:unknown_command)
    expect say("ann", "x".repeat(5000)) == refused(:line_too_long)
    expect say("ann", "leave") == refused(:not_seated)
    expect say("ann", " ") == ""
    expect say("ann", "help") == "{words.help}\n"
  })
}

test "only a client without a seat is dropped for silence" with scenarios {
  with_server(() => {
    _ = say("ann", "join ann")
    _ = say("bob", "help")
    wait(2h)
    expect hear("bob") == "You've been silent for too long. Goodbye.\n"
    expect say("ann", "leave") == "You leave table bazaar.\n"
  })
}

test "a shutdown doesn't wait for an idle client" with scenarios {
  with_server(() => {
    _ = say("ann", "join ann")
    since = checkpoint()
    send_sigterm()
    expect since.exit_codes() == [0]
    elapsed_ms = checkpoint().at - since.at
    expect elapsed_ms < 1000
    expect hear("ann") == "The server is shutting down. Goodbye.\n"
  })
}
