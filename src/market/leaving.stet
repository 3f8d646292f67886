// Takes a merchant's seat away when they leave, quit or are put out.
part of market

pub fn Market.leave(edit self, edit tx: Tx, id: ClientId) {
  // A client only takes the merchant who has their name out of the game.
  claim before Game.depart(left, leaver) { (old self).is_own_seat(id, left, leaver) }
  claim if not (old self).has_game(id) { Game.depart never called and Game.abandon never called }

  table_name = @table_of(id)
  @give_up(edit tx, table_name, @rooms.at(table_name).name_of(id))
}

// Unlike `leave`, this tells the client nothing, and owes them no part.
pub fn Market.quit(edit self, edit tx: Tx, id: ClientId) {
  claim before Game.depart(left, leaver) { (old self).is_own_seat(id, left, leaver) }

  table_name = @clients.at(id).table_name else return
  @unseat(edit tx, table_name, @rooms.at(table_name).name_of(id))
}

// Unseats a merchant who leaves or is put out. If they're connected, they're told so, and are owed
// their part of any game.
fn Market.give_up(edit self, edit tx: Tx, table_name: Name, name: Str) {
  edit room = @rooms.at_to_edit(table_name)
  id = room.client_of(name) else return @unseat(edit tx, table_name, name)
  if room.game is some(game) {
    @clients.at_to_edit(id).old_seat = OldSeat { table_name, seat: seat_of(game, name) }
    room.leavers.push(id)
  }

  // If this ends the game, it also turns their old seat into their part.
  @unseat(edit tx, table_name, name)
  @tell(edit tx, id, words.you_leave(table_name))
  if @clients.at(id).old_seat is not none { @tell(edit tx, id, words.part_must_wait) }
}

// Takes a merchant away from their table and out of any game, and tells those who stay.
fn Market.unseat(edit self, edit tx: Tx, table_name: Name, name: Str) {
  edit room = @rooms.at_to_edit(table_name)
  if room.client_of(name) is some(id) {
    @clients.at_to_edit(id).table_name = none
    if room.reckoner == id { room.reckoner = none }
  }

  room.members.retain(member => member.name != name)
  if edit room.game is some(game) and game.phase != :over {
    told = game.event_count()
    game.depart(seat_of(game, name))
    if not room.is_deserted() { return @follow_up(edit tx, table_name, told) }
  } else {
    @tell_table(edit tx, table_name, words.someone_leaves(name))
  }

  @wind_up(edit tx, table_name)
}
