// The secret with which a merchant takes their seat from another connection.
import clock
import sha256

const length = 12

// The text is private, so it can only reach a client through `instructions`.
pub type SeatKey { text: Text }

// There are 2^62 keys, so none can be guessed, and two seats won't draw the same one.
pub fn draw() -> SeatKey {
  SeatKey { text: clock.random_id(36.pow(length)).to_radix(36, length) }
}

pub fn SeatKey.matches(self, given: Str) -> Bool {
  claim result == (given == @text)

  sha256.constant_time_eq(given, @text)
}

pub fn SeatKey.instructions(self) -> Text { "If you're cut off, reconnect and say: rejoin {@text}" }
