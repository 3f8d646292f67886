// What the market keeps about one connection.
import ./event { Seat }
import ./game { Game }
import ./name { Name }

// A client that falls further behind than this is disconnected.
pub const max_outbox_size = 64 << 10

pub type ClientId = distinct Int

// What a client has yet to be sent. If it has overflowed, or their seat has moved to another
// connection, this one ends after that.
pub data Outbox { text: Text = "", has_overflowed: Bool = false, has_moved: Bool = false }

// A seat that was given up, at a game that has yet to end.
pub data OldSeat { table_name: Name, seat: Seat }

// All that's needed to work out a merchant's own part of the reckoning.
pub type OwnPart { pub readonly game: Game, pub readonly seat: Seat }
  claim @game.phase == :over

pub data Client {
  table_name: Name? = none,
  outbox: Outbox = Outbox {},
  old_seat: OldSeat? = none,  // until that game ends, or they take another seat
  own_part: OwnPart? = none,  // from when it ends until their connection works it out
}

// Their part of an earlier game could now pass for this table's, so they forgo it.
pub fn Client.sit_at(edit self, table_name: Name) {
  @table_name = table_name
  @old_seat = none
}

// Turns their old seat into their part, if it was at this table. Returns whether it was.
pub fn Client.receive_part(edit self, table_name: Name, ended: Game) -> Bool {
  proved require ended.phase == :over

  was = @old_seat else return false
  if was.table_name != table_name { return false }
  @own_part = OwnPart { game: ended, seat: was.seat }
  @old_seat = none
  true
}
