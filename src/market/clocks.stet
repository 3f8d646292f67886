// Acts on the alarms of each table's clock. src/timekeeper.stet says when to check them.
part of market

pub fn Market.tables_due(self, now: MonotonicTime) -> List<Name> {
  @rooms.keys_where((_, room) => room.hourglass is some(glass) and glass.next_alarm <= now)
}

// No alarm is due before this, even for a turn that has yet to begin. So a move needn't wake the
// timekeeper.
pub fn Market.next_alarm(self, now: MonotonicTime) -> MonotonicTime {
  var earliest = now + hourglass.time_to_first_alarm(@turn_seconds)
  @rooms.each((_, room) => {
    if room.hourglass is some(glass) { earliest = min(earliest, glass.next_alarm) }
  })

  earliest
}

// Gives the table's warning or ends its turn, if it's time to.
pub fn Market.ring(edit self, edit tx: Tx, table_name: Name, now: MonotonicTime) {
  // The turn runs out if its time is up, and never otherwise.
  spec is_up = (old @rooms).get(table_name)?.hourglass is some(timed) and timed.ends <= now
  claim before Game.time_out(_) { is_up }
  claim if is_up { Game.time_out called }

  // The clock only puts out the merchant whose turn it is, and only for a second lost turn.
  claim before Game.depart(left, leaver) {
    last Game.time_out returned true
      and left.merchants.get(leaver)?.name == left.merchants[left.turn.seat].name
  }

  edit room = @rooms.get_to_edit(table_name) else return
  edit glass = room.hourglass else return
  alarm = glass.ring(now) else return
  game = room.game else panic("only a game has turns")
  name = copy game.merchants[game.turn.seat].name
  match alarm {
    :warning => if room.client_of(name) is some(id) { @tell(edit tx, id, words.warning) }
    :time_up => if @time_out(edit tx, table_name) { @give_up(edit tx, table_name, name) }
  }
}

// Returns whether the merchant has to be put out.
fn Market.time_out(edit self, edit tx: Tx, table_name: Name) -> Bool {
  edit game = @rooms.at_to_edit(table_name).game else panic("only a game has turns")
  told = game.event_count()
  is_out = game.time_out()
  @follow_up(edit tx, table_name, told)
  is_out
}

pub fn Market.stop_clock(edit self, table_name: Name) {
  if edit @rooms.get_to_edit(table_name) is some(room) { room.hourglass = none }
}
