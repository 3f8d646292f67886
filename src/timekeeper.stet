// Runs every table's clock, in a task of its own so that no connection can hold one up.
import shared_state
import tasks
import server/listener
import ./market { Shared }
import ./name { Name }

pub fn run() {
  while not listener.is_draining() {
    for table_name in shared_state.read(Shared, state => state.tables_due(Clock.monotonic())) {
      // A bug at one table mustn't end the other games, or be met again on every pass.
      tasks.isolated(() => ring(table_name)) catch why {
        Log.line("a table's clock has stopped: {why}")
        shared_state.change(Shared, (state, _) => state.stop_clock(table_name))
      }
    }

    next_alarm = shared_state.read(Shared, state => state.next_alarm(Clock.monotonic()))
    if tasks.sleep(next_alarm - Clock.monotonic()) is not :woke { return }
  }
}

fn ring(table_name: Name) {
  // A shutdown puts nobody out, and names no winner.
  if listener.is_draining() { return }
  shared_state.change(Shared, (state, tx) => state.ring(edit tx, table_name, Clock.monotonic()))
}
