// The rule on silence. A client with a stake, which is a seat or a part to come, is never dropped
// for it: they may be thinking or waiting for someone who is, and TCP keepalive finds a dead one.
// Anyone else is dropped once they've had no stake and sent nothing for half an hour.
import tasks
import server/listener { Connection, EndReason }

pub const max_silence = 30m

// The listener's idle timeout counts from a client's last input, which may be long before the clock
// put them out or their part was sent. So it stays off for a grace period after their stake ends.
pub type Silence { grace_ends: MonotonicTime? = none }

pub fn new() -> Silence { Silence {} }

pub fn Silence.begin_afresh(edit self) { @grace_ends = Clock.monotonic() + max_silence }

// Runs `read_line`, and fails with `:idle` if the client is silent for too long. Returns none if
// the grace period ends first, so that the caller reads again.
pub fn Silence.limit(
  edit self,
  edit connection: Connection,
  has_stake: Bool,
  read_line: fn(edit Connection) -> List<u8>? fails EndReason,
) -> List<u8>? {
  grace = if has_stake {
    forever
  } else {
    @grace_ends.map(ends => ends - Clock.monotonic()) else 0s
  }

  if grace <= 0s {
    connection.idle_timeout = max_silence
    return read_line(edit connection)
  }

  connection.idle_timeout = forever
  line = tasks.limit_waits(grace, () => read_line(edit connection)) catch :idle { none }
  if has_stake { @begin_afresh() }
  line
}
