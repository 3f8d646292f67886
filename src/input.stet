// Reads a connection's lines, and turns each into a request.
import shared_state
import server/listener { Connection }
import ./client { ClientId }
import ./command { Command }
import ./market { Shared }
import ./refusal { Refusal }
import ./silence { Silence }

const max_line_size = 1024

// People make typing mistakes, so a bad line doesn't end the connection. It's a value and not a
// failure, so that its refusal waits for a reckoning like any other reply.
pub type Request = command(Command) | mistake(Refusal)

pub type Input {
  id: ClientId,
  pub silence: Silence,
  is_too_long: Bool = false,  // whether the unfinished line is over the limit
}

pub fn new(id: ClientId) -> Input { Input { id, silence: silence.new() } }

// Returns none for a blank line, or if there may be something to send before a line arrives.
pub fn Input.next_request(edit self, edit connection: Connection) -> Request? {
  has_stake = shared_state.read(Shared, state => state.has_stake(@id))
  line = try @silence.limit(edit connection, has_stake, (edit reading) => {
    read_line(edit reading, @id) catch :too_long {
      // It's dropped in pieces, since `skip_line` would hold back the news until the line ended.
      reading.skip(max_line_size)
      @is_too_long = true
      none
    }
  })

  if replace(edit @is_too_long, false) { return :mistake(:line_too_long) }
  text = line.utf8_lossy()
  if text.is_blank() { return none }
  given = command.parse(text) catch refusal { return :mistake(refusal) }
  :command(given)
}

fn read_line(edit connection: Connection, id: ClientId) -> List<u8>? {
  connection.mark_idle()
  connection.read_line_or(
    max_line_size,
    market.output_added_for(id),
    () => shared_state.read(Shared, state => state.has_output(id) or state.is_owed(id)),
  )
}
