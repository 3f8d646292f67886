// A helper for src/scenes/shutdown.tests, which is here because it calls private functions.
import server/scenarios
import ./backlog { Backlog }
import ./hourglass
import ./talk

// Work takes no time in a scene. So this server's house pauses for two seconds before its first
// weighing, either while that's in line or once it has been taken up.
pub fn serve_slowly(is_taken_up: Bool) -> u8 {
  with Shared = market.new(hourglass.default_seconds), Backlog = backlog.new(core_count: 1) {
    _ = listener.serve(
      "127.0.0.1",
      scenarios.port,
      talk.options,
      _ => {},
      connection => talk.handle_connection(edit connection),
      talk.send_goodbye,
      background: () => {
        _ = market.cue_added.wait()
        cue = if is_taken_up { take_cue() } else { none }
        _ = tasks.sleep(2s)
        if cue is some(taken) { play(taken) }
        run()
      },
    )
  }

  0
}
