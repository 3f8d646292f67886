// Hands house merchants their turns, and takes their moves. src/steward.stet is the other side.
part of market

pub const cue_added = tasks.Notify.new()

// All that a house merchant is told when it has to move.
pub data Cue { table_name: Name, kind: Kind, view: View }

fn Market.cue_house(edit self, edit tx: Tx, table_name: Name) {
  @cued.push_back(table_name)
  tx.wake_all(cue_added)
}

// Returns the cue of the house merchant who has waited longest.
pub fn Market.take_cue(edit self) -> Cue? {
  claim if result is some(cue) { @is_cue(cue) }

  while @cued.pop_front() is some(table_name) {
    if @cue_at(table_name) is some(cue) { return cue }
  }

  none
}

fn Market.cue_at(self, table_name: Name) -> Cue? {
  claim if result is some(cue) { cue.table_name == table_name and @is_cue(cue) }

  room = try @rooms.get(table_name)
  kind = try room.kind_of_mover()
  game = room.game else panic("only a game has turns")
  Cue { table_name, kind, view: game.view_from(game.turn.seat) }
}

// The move is dropped if anything has happened since the cue. If the turn is still that merchant's,
// the news has cued it again.
pub fn Market.play_for_house(edit self, edit tx: Tx, cue: Cue, move: Move) {
  // The house only plays for its own merchant, and only in the position that it was shown.
  claim before Game.play(played, mover, made) {
    made == move
      and mover == cue.view.seat
      and (old self).is_cue(cue)
      and (old @rooms).get(cue.table_name)?.game == played
  }

  if @cue_at(cue.table_name) != cue { return }
  edit game = @rooms.at_to_edit(cue.table_name).game else panic("only a game has turns")
  told = game.event_count()
  game.play(cue.view.seat, move)
  @follow_up(edit tx, cue.table_name, told)
}

// Whether it's the turn of a house merchant of the cue's kind, and the cue has that seat's view.
spec fn Market.is_cue(self, cue: Cue) -> Bool {
  room = @rooms.get(cue.table_name) else return false
  game = room.game else return false
  game.phase != :over
    and cue.view == game.view_from(game.turn.seat)
    and any member in room.members {
      member.kind == cue.kind and member.name == game.merchants[game.turn.seat].name
    }
}
