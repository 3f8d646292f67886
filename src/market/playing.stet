// Makes people's moves, and tells each merchant what their seat may know.
part of market

pub fn Market.play(edit self, edit tx: Tx, id: ClientId, move: Move) {
  // A client only plays for the merchant who has their name.
  claim before Game.play(played, mover, made) {
    made == move and (old self).is_own_seat(id, played, mover)
  }

  table_name = @table_of(id)
  edit room = @rooms.at_to_edit(table_name)
  name = room.name_of(id)
  edit game = room.game else fail Refusal.no_game
  seat = seat_of(game, name)
  told = game.event_count()
  game.play(seat, move)
  @follow_up(edit tx, table_name, told)
}

pub fn Market.look(edit self, edit tx: Tx, id: ClientId) {
  table_name = @table_of(id)
  room = @rooms.at(table_name)
  if room.game is not none { return @brief(edit tx, table_name, id, :overview) }
  @tell(edit tx, id, words.waiting_table(table_name, room.names()))
}

pub fn Market.list_clues(edit self, edit tx: Tx, id: ClientId) {
  table_name = @table_of(id)
  if @rooms.at(table_name).game is none { fail Refusal.no_game }
  @brief(edit tx, table_name, id, :clues)
}

// A client only hears about a game under way through this.
fn Market.brief(edit self, edit tx: Tx, table_name: Name, id: ClientId, topic: Topic) {
  // They're given the view from the seat that has their name, and it goes to nobody else.
  claim before Game.view_from(viewed, seat) { (old self).is_seat_of(id, table_name, viewed, seat) }

  claim before Market.tell(_, _, listener, text) {
    listener == id and last words.briefing returned lines and lines.has(text)
  }

  room = @rooms.at(table_name)
  game = room.game else panic("a briefing is about a game")
  view = game.view_from(seat_of(game, room.name_of(id)))
  for line in words.briefing(view, topic) { @tell(edit tx, id, line) }
}

// Call this whenever a game has changed, with the number of events that it had before.
fn Market.follow_up(edit self, edit tx: Tx, table_name: Name, told: Size) {
  @tell_news(edit tx, table_name, told)
  edit room = @rooms.at_to_edit(table_name)
  room.time_turn(Clock.monotonic(), @turn_seconds)
  if room.game_under_way() is none {
    @end_game(edit tx, table_name)
  } else if room.kind_of_mover() is not none {
    @cue_house(edit tx, table_name)
  }
}

// Tells each merchant what they saw after the first `told` events.
fn Market.tell_news(edit self, edit tx: Tx, table_name: Name, told: Size) {
  for id in @rooms.at(table_name).ids() { @brief(edit tx, table_name, id, :news(told)) }
}
