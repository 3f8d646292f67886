// Keeps the seat of a person who is cut off, and gives it back for their key.
part of market

fn Market.hand_out_keys(edit self, edit tx: Tx, table_name: Name) {
  for edit member in @rooms.at_to_edit(table_name).members {
    if member.is_person() { member.key = seat_key.draw() }
  }

  for member in @rooms.at(table_name).members.filter(Member.is_person) {
    @send_key(edit tx, member)
  }
}

fn Market.send_key(edit self, edit tx: Tx, member: Member) {
  claim before SeatKey.instructions(worded) { member.key == worded }
  claim before Market.tell(_, _, listener, _) { member.id == listener }

  (some(id), some(key)) = (member.id, member.key) else panic("the game has just begun")
  @tell(edit tx, id, key.instructions())
}

fn Market.cut_off(edit self, edit tx: Tx, id: ClientId, table_name: Name) {
  edit room = @rooms.at_to_edit(table_name)
  name = room.name_of(id)
  for edit member in room.members {
    if member.id == id { member.id = none }
  }

  @tell_table(edit tx, table_name, words.someone_is_cut_off(name))
}

pub fn Market.rejoin(edit self, edit tx: Tx, id: ClientId, key: Str) {
  claim before Room.hand_over(_, given, taker) { given == key and taker == id }

  if @is_seated(id) { fail Refusal.already_seated }
  [table_name, ..] =
    @rooms.keys_where((_, room) => room.find_key(key) is not none) else fail Refusal.no_such_key
  was = @rooms.at_to_edit(table_name).hand_over(key, id)
  if was.id is some(old_id) {
    edit previous = @clients.at_to_edit(old_id)
    previous.table_name = none
    previous.outbox.has_moved = true
    tx.wake_all(output_added_for(old_id))
  }

  @clients.at_to_edit(id).sit_at(table_name)
  @tell_table(edit tx, table_name, words.someone_is_back(was.name))
  @brief(edit tx, table_name, id, :overview)
  @brief(edit tx, table_name, id, :clues)
  seconds = @rooms.at(table_name).hourglass?.seconds_left(Clock.monotonic())
  @brief(edit tx, table_name, id, :clock(seconds))
}
