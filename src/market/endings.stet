// Ends a game, and hands its reckoning and its leavers' parts to connections to work out.
part of market

// Those who are cut off lose their seats, and the rest are woken for the reckoning.
fn Market.end_game(edit self, edit tx: Tx, table_name: Name) {
  edit room = @rooms.at_to_edit(table_name)
  room.members.retain(member => not member.is_cut_off())

  // The last pass of a game makes no news, and if the house made it, no connection is awake.
  for id in room.ids() { tx.wake_all(output_added_for(id)) }
  @wind_up(edit tx, table_name)
}

// Once a table's game is over or abandoned, those who gave up can have their parts. Any sooner,
// they could pass the weights to someone who's still playing. A table with no people is freed.
fn Market.wind_up(edit self, edit tx: Tx, table_name: Name) {
  // Nobody is given the weights while anyone can still play for them.
  claim if @rooms.get(table_name)?.game is some(going) and going.phase != :over {
    every id: ClientId { @clients.get(id) == (old @clients).get(id) }
  }

  // A game is only abandoned if no person has a seat at it, and then its table is freed.
  claim before Game.abandon(_) {
    (old @rooms).get(table_name) is some(was)
      and every member in was.members { member.kind is not none }
  }

  claim if Game.abandon called { not @rooms.has(table_name) }

  // A part is for the seat that its client gave up, and of that table's game.
  claim every id: ClientId {
    if @clients.get(id)?.own_part is some(given) and (old @clients).get(id)?.own_part != given {
      (old @clients).get(id)?.old_seat == OldSeat { table_name, seat: given.seat }
        and (old @rooms).get(table_name)?.game is some(played)
        and given.game.is_end_of(played)
    }
  }

  edit room = @rooms.at_to_edit(table_name)
  is_deserted = room.is_deserted()
  if edit room.game is some(game) {
    if is_deserted { game.abandon() }
    if game.phase != :over { return }
    for id in replace(edit room.leavers, []) {
      invariant every each: ClientId {
        @clients.get(each) == (old @clients).get(each)
          or ((old @clients).get(each)?.old_seat is some(held)
            and held.table_name == table_name
            and @clients.get(each) is some(served)
            and served.old_seat is none
            and served.own_part is some(given)
            and given.game == game
            and given.seat == held.seat)
      }

      edit client = @clients.get_to_edit(id) else continue
      if client.receive_part(table_name, game) { tx.wake_all(output_added_for(id)) }
    }
  }

  if is_deserted { @rooms.remove(table_name) }
}

pub fn Market.awaits_reckoning(self, id: ClientId) -> Bool {
  table_name = @clients.at(id).table_name else return false
  @rooms.at(table_name).game?.phase == :over
}

// A reckoning takes too long to work out in a change, so the first member to ask is given the game.
// They pass the result to `tell_reckoning`. If they leave first, the others hear, and ask again.
pub fn Market.take_finished_game(edit self, id: ClientId) -> Game? {
  edit room = @rooms.at_to_edit(try @clients.at(id).table_name)
  if room.game?.phase != :over or room.reckoner is not none { return none }
  room.reckoner = id
  room.game
}

pub fn Market.tell_reckoning(edit self, edit tx: Tx, reckoner: ClientId, report: Str) {
  table_name = @clients.at(reckoner).table_name else panic("a reckoner is seated")
  edit room = @rooms.at_to_edit(table_name)
  if room.reckoner != reckoner { panic("only the reckoner has the report") }
  room.game = none
  room.reckoner = none
  @tell_table(edit tx, table_name, "{report}\n{words.play_again}")
}

// The client's own connection works it out, and passes the result to `tell`.
pub fn Market.take_own_part(edit self, id: ClientId) -> OwnPart? {
  @clients.at_to_edit(id).own_part.take()
}

// Whether a reckoning, or their own part of one, has to be sent before this client's next reply.
pub fn Market.is_owed(self, id: ClientId) -> Bool {
  @awaits_reckoning(id) or @clients.at(id).own_part is not none
}
