// Seats people and house merchants at a waiting table.
part of market

pub fn Market.join(edit self, edit tx: Tx, id: ClientId, name: Name, table_name: Name) {
  if @is_seated(id) { fail Refusal.already_seated }
  edit room = @rooms.get_or_insert(table_name, Room {})
  if room.game is not none { fail Refusal.table_busy }
  if room.members.count(Member.is_person) >= max_merchants { fail Refusal.table_full }
  if room.members.any(member => member.name == name) { fail Refusal.name_taken }
  if room.members.size >= max_merchants {
    newest = room.members.find_last_where(Member.is_house) else panic("not all of them are people")
    @remove_house_merchant(edit tx, table_name, newest)
  }

  @clients.at_to_edit(id).sit_at(table_name)
  @seat(edit tx, table_name, Member { id, name })
}

pub fn Market.invite(edit self, edit tx: Tx, id: ClientId, kind: Kind) {
  table_name = @waiting_table_of(id)
  seated = @rooms.at(table_name).names()
  if seated.size >= max_merchants { fail Refusal.no_free_seat }
  name = copy kind.names().first_where(each => not seated.has(each))
    else panic("a free seat has a free name")
  @seat(edit tx, table_name, Member { id: none, name, kind })
}

pub fn Market.dismiss(edit self, edit tx: Tx, id: ClientId, name: Str) {
  table_name = @waiting_table_of(id)
  at = @rooms.at(table_name).members.find_where(member => member.is_house() and member.name == name)
    else fail Refusal.not_house
  @remove_house_merchant(edit tx, table_name, at)
}

// This is only for a waiting table. Unlike `unseat`, it can't change a game or free the table.
fn Market.remove_house_merchant(edit self, edit tx: Tx, table_name: Name, at: Size) {
  gone = @rooms.at_to_edit(table_name).members.remove(at)
  @tell_table(edit tx, table_name, words.someone_leaves(gone.name))
}

fn Market.seat(edit self, edit tx: Tx, table_name: Name, member: Member) {
  edit room = @rooms.at_to_edit(table_name)
  room.members.push(member)
  @tell_table(edit tx, table_name, words.someone_joins(member.name, table_name, room.names()))
}
