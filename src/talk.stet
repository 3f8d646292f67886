// Handles one connection: it sends what's in the client's outbox and any reckoning that's due, and
// only then has their next line answered.
import net
import shared_state
import tasks
import server/listener
import ./client { ClientId, OwnPart }
import ./dispatch
import ./input { Request }
import ./market { Shared }
import ./reckoning
import ./silence
import ./words { Goodbye }

pub const options: listener.Options = listener.Options {
  idle_timeout: silence.max_silence,
  shutdown_timeout: 4s,
  memory_per_connection: 2 * client.max_outbox_size,
  limits: tasks.Limits { cpu: :per_slice(10s), memory: 16 << 20 },
}

// However the connection ends, its Guest is dropped, and that frees the seat or, during a game,
// leaves it to be rejoined.
unique type Guest { id: ClientId } cleanup disconnect(id)

fn disconnect(id: ClientId) {
  // A shutdown abandons the games, so nobody is told who it has cut off.
  if listener.is_draining() { return }
  shared_state.change(Shared, (state, tx) => state.disconnect(edit tx, id))
}

pub fn handle_connection(edit connection: listener.Connection) {
  guest = Guest { id: shared_state.change(Shared, (state, _) => state.connect()) }
  connection.send("{words.welcome}\n")
  var lines = input.new(guest.id), held: Request? = none
  loop {
    (outbox, awaits_reckoning, own_part) = shared_state.change(Shared, (state, _) => {
      (state.take_outbox(guest.id), state.awaits_reckoning(guest.id), state.take_own_part(guest.id))
    })

    if not outbox.text.is_empty() { connection.send(outbox.text) }
    if outbox.has_moved { return connection.send(Goodbye.seat_moved.line) }
    if outbox.has_overflowed { return connection.send(Goodbye.fell_behind.line) }

    // The next line waits, so that a `start` or a `quit` that was typed ahead follows the
    // reckoning.
    if awaits_reckoning {
      reckon_or_wait(edit connection, guest.id)
      continue
    }

    if own_part is some(due) {
      tell_own_part(edit connection, guest.id, due)
      lines.silence.begin_afresh()
      continue
    }

    request = held.take() else lines.next_request(edit connection)

    // A line that was typed ahead on an old connection mustn't take the seat back, and one that
    // arrived just as a game ended has to follow its reckoning.
    if shared_state.read(Shared, state => state.has_moved(guest.id) or state.is_owed(guest.id)) {
      held = request
      continue
    }

    if request is some(asked) and dispatch.answer(guest.id, asked) is :hang_up(goodbye) {
      return send_last(edit connection, guest.id, goodbye)
    }
  }
}

// A goodbye is a reply too, so it follows whatever has been queued, such as a reckoning.
fn send_last(edit connection: listener.Connection, id: ClientId, goodbye: Goodbye) {
  outbox = shared_state.change(Shared, (state, _) => state.take_outbox(id))
  connection.send(outbox.text + goodbye.line)
}

// Works out the table's reckoning, or waits for news if another member's connection is doing that.
fn reckon_or_wait(edit connection: listener.Connection, id: ClientId) {
  // This comes first, so that a client who isn't reading can't hold up the rest.
  connection.flush()
  if shared_state.change(Shared, (state, _) => state.take_finished_game(id)) is some(game) {
    // This only comes to nothing if the listener has canceled the connection.
    report = reckoning.report(game) catch _ { fail listener.EndReason.aborted }
    shared_state.change(Shared, (state, tx) => state.tell_reckoning(edit tx, id, report))
  } else {
    _ = connection.wait_for(market.output_added_for(id), forever, () => has_output(id))
  }
}

// The client has no seat meanwhile, so no news can pile up for them, and no table waits for them.
fn tell_own_part(edit connection: listener.Connection, id: ClientId, due: OwnPart) {
  connection.flush()
  text = reckoning.own_part(due.game, due.seat) catch _ { fail listener.EndReason.aborted }
  shared_state.change(Shared, (state, tx) => state.tell(edit tx, id, text))
}

fn has_output(id: ClientId) -> Bool { shared_state.read(Shared, state => state.has_output(id)) }

// The listener calls this whenever a connection ends, unless handle_connection returned normally.
pub fn send_goodbye(socket: net.Conn, reason: listener.EndReason) {
  goodbye: Goodbye = match reason {
    :full => :server_full
    :draining => :shutting_down
    :idle => :silent_too_long
    :too_long | :stopped(_) | :closed | :aborted => return
  }

  _ = Net.write(socket, goodbye.line)
}
