// Handles one connection: it runs each line that the player types, and sends what's in their
// outbox.
import net
import shared_state { Tx }
import tasks
import server/listener
import ./command { Command }
import ./game { Game }
import ./market { ClientId, Market, OwnPart, Shared }
import ./reckoning
import ./refusal { Refusal }
import ./words { Goodbye }

const max_line_size = 1024
const unseated_timeout = 30m

pub const options: listener.Options = listener.Options {
  idle_timeout: unseated_timeout,
  shutdown_timeout: 4s,
  memory_per_connection: 2 * market.max_outbox_size,
  limits: tasks.Limits { cpu: :per_slice(10s), memory: 16 << 20 },
}

// However the connection ends, its Guest is dropped, and that frees the seat or, during a game,
// leaves it to be rejoined.
unique type Guest { id: ClientId } cleanup disconnect(id)

fn disconnect(id: ClientId) {
  // A shutdown abandons the games, so nobody is told who it has cut off.
  if listener.is_draining() { return }
  shared_state.change(Shared, (state, tx) => state.disconnect(edit tx, id))
}

fn quit(id: ClientId) {
  // A merchant who quits because of a shutdown hasn't handed the game to the last one left.
  if listener.is_draining() { return }
  shared_state.change(Shared, (state, tx) => state.quit(edit tx, id))
}

pub fn handle_connection(edit connection: listener.Connection) {
  guest = Guest { id: shared_state.change(Shared, (state, _) => state.connect()) }
  connection.send("{words.welcome}\n")
  var typing = Typing {}, held: Request? = none
  loop {
    (outbox, awaits_reckoning, own_part) = shared_state.change(Shared, (state, _) => {
      (state.take_outbox(guest.id), state.awaits_reckoning(guest.id), state.take_own_part(guest.id))
    })

    if not outbox.text.is_empty() { connection.send(outbox.text) }
    if outbox.has_moved { return connection.send(Goodbye.seat_moved.line) }
    if outbox.has_overflowed { return connection.send(Goodbye.fell_behind.line) }

    // The next line waits, so that a `start` or a `quit` that was typed ahead follows the
    // reckoning.
    if awaits_reckoning {
      reckon_or_wait(edit connection, guest.id)
      continue
    }

    if own_part is some(due) {
      tell_own_part(edit connection, guest.id, due)
      typing.begin_grace()
      continue
    }

    request = held.take() else next_request(edit connection, edit typing, guest.id)

    // A line that was typed ahead on an old connection mustn't take the seat back, and one that
    // arrived just as a game ended has to follow its reckoning.
    if shared_state.read(Shared, state => state.has_moved(guest.id) or state.is_owed(guest.id)) {
      held = request
      continue
    }

    match request {
      none => {}
      some(:mistake(refusal)) => refuse(guest.id, refusal)
      some(:command(:quit)) => {
        quit(guest.id)
        return send_last(edit connection, guest.id, :quit)
      }
      some(:command(given)) => {
        if not obey(guest.id, given) { return send_last(edit connection, guest.id, :shutting_down) }
      }
    }
  }
}

// A goodbye is a reply too, so it follows whatever has been queued, such as a reckoning.
fn send_last(edit connection: listener.Connection, id: ClientId, goodbye: Goodbye) {
  outbox = shared_state.change(Shared, (state, _) => state.take_outbox(id))
  connection.send(outbox.text + goodbye.line)
}

// Works out the table's reckoning, or waits for news if another member's connection is doing that.
fn reckon_or_wait(edit connection: listener.Connection, id: ClientId) {
  // This comes first, so that a client who isn't reading can't hold up the rest.
  connection.flush()
  if shared_state.change(Shared, (state, _) => state.take_finished_game(id)) is some(game) {
    // This only comes to nothing if the listener has canceled the connection.
    report = reckoning.report(game) catch _ { fail listener.EndReason.aborted }
    shared_state.change(Shared, (state, tx) => state.tell_reckoning(edit tx, id, report))
  } else {
    _ = connection.wait_for(market.output_added_for(id), forever, () => has_output(id))
  }
}

// The client has no seat meanwhile, so no news can pile up for them, and no table waits for them.
fn tell_own_part(edit connection: listener.Connection, id: ClientId, due: OwnPart) {
  connection.flush()
  text = reckoning.own_part(due.game, due.seat) catch _ { fail listener.EndReason.aborted }
  shared_state.change(Shared, (state, tx) => state.tell(edit tx, id, text))
}

fn has_output(id: ClientId) -> Bool { shared_state.read(Shared, state => state.has_output(id)) }

// How things stand with the line that a client has yet to finish.
type Typing {
  is_too_long: Bool = false,
  grace_ends: MonotonicTime? = none,  // They aren't dropped for silence before this.
}

fn Typing.begin_grace(edit self) { @grace_ends = Clock.monotonic() + unseated_timeout }

// People make typing mistakes, so a bad line doesn't end the connection. It's a value and not a
// failure, so that its refusal waits for a reckoning like any other reply.
type Request = command(Command) | mistake(Refusal)

// Returns none for a blank line, or if there may be something to send before a line arrives.
fn next_request(
  edit connection: listener.Connection,
  edit typing: Typing,
  id: ClientId,
) -> Request? {
  // A seated merchant may be thinking or waiting for one who is, and a leaver waiting for their
  // part. TCP keepalive drops a dead one.
  has_stake = shared_state.read(Shared, state => state.has_stake(id))
  grace = if has_stake {
    forever
  } else {
    typing.grace_ends.map(ends => ends - Clock.monotonic()) else 0s
  }

  line = read_line(edit connection, id, grace) catch :too_long {
    // It's dropped in pieces, since `skip_line` would hold back the news until the line ended.
    connection.skip(max_line_size)
    typing.is_too_long = true
    none
  }

  if has_stake { typing.begin_grace() }
  text = (try line).utf8_lossy()
  if replace(edit typing.is_too_long, false) { return :mistake(:line_too_long) }
  if text.is_blank() { return none }
  given = command.parse(text) catch refusal { return :mistake(refusal) }
  :command(given)
}

// The listener's timeout counts from the client's last input, which may be long before the clock
// put them out or their part was sent. So it's off for the `grace`, and this returns none after it.
fn read_line(edit connection: listener.Connection, id: ClientId, grace: Duration) -> List<u8>? {
  has_grace = grace > 0s
  connection.idle_timeout = if has_grace { forever } else { unseated_timeout }
  connection.mark_idle()
  tasks.limit_waits(
    if has_grace { grace } else { forever },
    () => connection.read_line_or(
      max_line_size,
      market.output_added_for(id),
      () => shared_state.read(Shared, state => state.has_output(id) or state.is_owed(id)),
    ),
  ) catch :idle {
    if not has_grace { fail listener.EndReason.idle }
    none
  }
}

// Returns false, having done nothing, if the command would change a game during a shutdown.
fn obey(id: ClientId, given: Command) -> Bool {
  is_draining = listener.is_draining()
  shared_state.change(
    Shared,
    (state, tx) => run(edit state, edit tx, id, given, is_draining),
  ) catch refusal {
    refuse(id, refusal)
    true
  }
}

fn changes_game(state: Market, id: ClientId, given: Command) -> Bool {
  match given {
    :start | :play(_) => true
    :leave | :quit => state.has_game(id)
    :join(_, _) | :rejoin(_) | :invite(_) | :dismiss(_) | :look | :clues | :help => false
  }
}

fn run(edit state: Market, edit tx: Tx, id: ClientId, given: Command, is_draining: Bool) -> Bool {
  claim before Game.depart(_, _) { not is_draining }
  claim before Game.abandon(_) { not is_draining }

  if is_draining and changes_game(state, id, given) { return false }
  match given {
    :join(name, table_name) => state.join(edit tx, id, name, table_name)
    :rejoin(key) => state.rejoin(edit tx, id, key)
    :invite(kind) => state.invite(edit tx, id, kind)
    :dismiss(name) => state.dismiss(edit tx, id, name)
    :start => state.start(edit tx, id)
    :play(move) => state.play(edit tx, id, move)
    :look => state.look(edit tx, id)
    :clues => state.list_clues(edit tx, id)
    :leave => state.leave(edit tx, id)
    :help => state.tell(edit tx, id, words.help)
    :quit => panic("the connection's loop handles quit")
  }

  true
}

fn refuse(id: ClientId, refusal: Refusal) {
  shared_state.change(Shared, (state, tx) => state.tell(edit tx, id, words.refused(refusal)))
}

// The listener calls this whenever a connection ends, unless handle_connection returned normally.
pub fn send_goodbye(socket: net.Conn, reason: listener.EndReason) {
  goodbye: Goodbye = match reason {
    :full => :server_full
    :draining => :shutting_down
    :idle => :silent_too_long
    :too_long | :stopped(_) | :closed | :aborted => return
  }

  _ = Net.write(socket, goodbye.line)
}
