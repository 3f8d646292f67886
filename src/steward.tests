import server/scenarios { send_sigterm, wait, write_bytes }
import ./backlog { Backlog }
import ./hourglass
import ./scenes/scene { glance, lopsided, say }
import ./talk

// Work takes no time in a scene. So this server's house pauses for two seconds before its first
// weighing, either while that's in line or once it has been taken up.
fn serve_slowly(is_taken_up: Bool) -> u8 {
  with Shared = market.new(hourglass.default_seconds), Backlog = backlog.new(core_count: 1) {
    _ = listener.serve(
      "127.0.0.1",
      scenarios.port,
      talk.options,
      _ => {},
      connection => talk.handle_connection(edit connection),
      talk.send_goodbye,
      background: () => {
        _ = market.cue_added.wait()
        cue = if is_taken_up { take_cue() } else { none }
        _ = tasks.sleep(2s)
        if cue is some(taken) { play(taken) }
        run()
      },
    )
  }

  0
}

test "a house merchant's move isn't made if a shutdown begins while it waits or thinks"
    with scenarios {
  (is_taken_up, is_shut_down) = (each(true, false), each(true, false))
  scenarios.run(
    () => serve_slowly(is_taken_up),
    () => {
      var heard = say("ann", "join ann\ninvite apprentice\nstart")
      if not heard.ends_with("apprentice1's turn.\n") { heard = say("ann", "{lopsided}\npass") }
      expect heard.ends_with("apprentice1's turn.\n")

      // An unfinished line keeps ann's connection open past the pause.
      _ = write_bytes("ann", "loo", 1ms)
      (_, later) = tasks.all(
        () => if is_shut_down { send_sigterm() },
        () => {
          wait(2500ms)
          glance("ann") + say("ann", "k")
        },
      )

      expect later.contains("Orders left to fill")
      expect later.contains("apprentice1 weighs") == not is_shut_down
    },
  )
}
