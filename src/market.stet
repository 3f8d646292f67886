// The state that all connections share: who sits at which table, and what each has yet to be sent.
// A change runs on a draft, so one that's refused or panics leaves the state as it was.
import random
import shared_state { KeyQueue, SharedState, Table, Tx, Visitor }
import tasks
import ./balance { Weight, Weights }
import ./client { Client, ClientId, OldSeat, Outbox, OwnPart, max_outbox_size }
import ./event { Seat, max_merchants, min_merchants }
import ./game { Game, Move, View }
import ./hourglass { TurnSeconds }
import ./house { Kind }
import ./name { Name }
import ./order { Order }
import ./refusal { Refusal }
import ./room { Member, Room }
import ./seat_key { SeatKey }
import ./words { Topic }

const output_added = tasks.Notify.new()
pub const cue_added = tasks.Notify.new()

pub shared port Shared = SharedState<Market>

pub type Market {
  clients: Table<ClientId, Client> = Table(),
  rooms: Table<Name, Room> = Table(),
  cued: KeyQueue<Name> = KeyQueue(),  // the tables at which a house merchant may be due to move
  next_id: Int = 0,
  turn_seconds: TurnSeconds = hourglass.default_seconds,
}

fn Market.visit_tables(edit self, edit visitor: Visitor) {
  @clients.visit(edit visitor)
  @rooms.visit(edit visitor)
  @cued.visit(edit visitor)
}

pub fn new(turn_seconds: TurnSeconds) -> SharedState<Market> {
  shared_state.new(Market { turn_seconds }, Market.visit_tables)
}

pub fn Market.connect(edit self) -> ClientId {
  id = ClientId(@next_id)
  @next_id += 1
  @clients.put(id, Client {})
  id
}

// This is a cleanup, so it has to be safe to repeat.
pub fn Market.disconnect(edit self, edit tx: Tx, id: ClientId) {
  // Losing a connection puts nobody out.
  claim Game.depart never called

  if @clients.get(id)?.table_name is some(table_name) {
    if @rooms.at(table_name).game_under_way() is none {
      @quit(edit tx, id)
    } else {
      @cut_off(edit tx, id, table_name)
    }
  }

  @clients.remove(id)
}

fn Market.cut_off(edit self, edit tx: Tx, id: ClientId, table_name: Name) {
  edit room = @rooms.at_to_edit(table_name)
  name = room.name_of(id)
  for edit member in room.members {
    if member.id == id { member.id = none }
  }

  @tell_table(edit tx, table_name, words.someone_is_cut_off(name))
}

pub fn Market.is_seated(self, id: ClientId) -> Bool { @clients.at(id).table_name is not none }

pub fn Market.has_game(self, id: ClientId) -> Bool {
  @clients.at(id).table_name is some(table_name) and @rooms.at(table_name).game is not none
}

pub fn Market.join(edit self, edit tx: Tx, id: ClientId, name: Name, table_name: Name) {
  if @is_seated(id) { fail Refusal.already_seated }
  edit room = @rooms.get_or_insert(table_name, Room {})
  if room.game is not none { fail Refusal.table_busy }
  if room.members.count(Member.is_person) >= max_merchants { fail Refusal.table_full }
  if room.members.any(member => member.name == name) { fail Refusal.name_taken }
  if room.members.size >= max_merchants {
    newest = room.members.find_last_where(Member.is_house) else panic("not all of them are people")
    @remove_house_merchant(edit tx, table_name, newest)
  }

  @clients.at_to_edit(id).sit_at(table_name)
  @seat(edit tx, table_name, Member { id, name })
}

pub fn Market.invite(edit self, edit tx: Tx, id: ClientId, kind: Kind) {
  table_name = @waiting_table_of(id)
  seated = @rooms.at(table_name).names()
  if seated.size >= max_merchants { fail Refusal.no_free_seat }
  name = copy kind.names().first_where(each => not seated.has(each))
    else panic("a free seat has a free name")
  @seat(edit tx, table_name, Member { id: none, name, kind })
}

pub fn Market.dismiss(edit self, edit tx: Tx, id: ClientId, name: Str) {
  table_name = @waiting_table_of(id)
  at = @rooms.at(table_name).members.find_where(member => member.is_house() and member.name == name)
    else fail Refusal.not_house
  @remove_house_merchant(edit tx, table_name, at)
}

// This is only for a waiting table. Unlike `unseat`, it can't change a game or free the table.
fn Market.remove_house_merchant(edit self, edit tx: Tx, table_name: Name, at: Size) {
  gone = @rooms.at_to_edit(table_name).members.remove(at)
  @tell_table(edit tx, table_name, words.someone_leaves(gone.name))
}

fn Market.seat(edit self, edit tx: Tx, table_name: Name, member: Member) {
  edit room = @rooms.at_to_edit(table_name)
  room.members.push(member)
  @tell_table(edit tx, table_name, words.someone_joins(member.name, table_name, room.names()))
}

pub fn Market.rejoin(edit self, edit tx: Tx, id: ClientId, key: Str) {
  claim before Room.hand_over(_, given, taker) { given == key and taker == id }

  if @is_seated(id) { fail Refusal.already_seated }
  [table_name, ..] =
    @rooms.keys_where((_, room) => room.find_key(key) is not none) else fail Refusal.no_such_key
  was = @rooms.at_to_edit(table_name).hand_over(key, id)
  if was.id is some(old_id) {
    edit previous = @clients.at_to_edit(old_id)
    previous.table_name = none
    previous.outbox.has_moved = true
    tx.wake_all(output_added_for(old_id))
  }

  @clients.at_to_edit(id).sit_at(table_name)
  @tell_table(edit tx, table_name, words.someone_is_back(was.name))
  @brief(edit tx, table_name, id, :overview)
  @brief(edit tx, table_name, id, :clues)
  seconds = @rooms.at(table_name).hourglass?.seconds_left(Clock.monotonic())
  @brief(edit tx, table_name, id, :clock(seconds))
}

pub fn Market.leave(edit self, edit tx: Tx, id: ClientId) {
  // A client only takes the merchant who has their name out of the game.
  claim before Game.depart(left, leaver) { (old self).is_own_seat(id, left, leaver) }
  claim if not (old self).has_game(id) { Game.depart never called and Game.abandon never called }

  table_name = @table_of(id)
  @give_up(edit tx, table_name, @rooms.at(table_name).name_of(id))
}

// Unlike `leave`, this gets no reply and no part.
pub fn Market.quit(edit self, edit tx: Tx, id: ClientId) {
  claim before Game.depart(left, leaver) { (old self).is_own_seat(id, left, leaver) }

  table_name = @clients.at(id).table_name else return
  @unseat(edit tx, table_name, @rooms.at(table_name).name_of(id))
}

// Unseats a merchant who leaves or is put out. If they're connected, they're told so, and are owed
// their part of any game.
fn Market.give_up(edit self, edit tx: Tx, table_name: Name, name: Str) {
  edit room = @rooms.at_to_edit(table_name)
  id = room.client_of(name) else return @unseat(edit tx, table_name, name)
  if room.game is some(game) {
    @clients.at_to_edit(id).old_seat = OldSeat { table_name, seat: seat_of(game, name) }
    room.leavers.push(id)
  }

  // If this ends the game, it also turns their old seat into their part.
  @unseat(edit tx, table_name, name)
  @tell(edit tx, id, words.you_leave(table_name))
  if @clients.at(id).old_seat is not none { @tell(edit tx, id, words.part_must_wait) }
}

// Takes a merchant away from their table and out of any game, and tells those who stay.
fn Market.unseat(edit self, edit tx: Tx, table_name: Name, name: Str) {
  edit room = @rooms.at_to_edit(table_name)
  if room.client_of(name) is some(id) {
    @clients.at_to_edit(id).table_name = none
    if room.reckoner == id { room.reckoner = none }
  }

  room.members.retain(member => member.name != name)
  if edit room.game is some(game) and game.phase != :over {
    told = game.event_count()
    game.depart(seat_of(game, name))
    if not room.is_deserted() { return @follow_up(edit tx, table_name, told) }
  } else {
    @tell_table(edit tx, table_name, words.someone_leaves(name))
  }

  @wind_up(edit tx, table_name)
}

// Once a table's game is over or abandoned, those who gave up can have their parts. Any sooner,
// they could pass the weights to someone who's still playing. A table with no people is freed.
fn Market.wind_up(edit self, edit tx: Tx, table_name: Name) {
  // Nobody is given the weights while anyone can still play for them.
  claim if @rooms.get(table_name)?.game is some(going) and going.phase != :over {
    every id: ClientId { @clients.get(id) == (old @clients).get(id) }
  }

  // A game is only abandoned if no person has a seat at it, and then its table is freed.
  claim before Game.abandon(_) {
    (old @rooms).get(table_name) is some(was)
      and every member in was.members { member.kind is not none }
  }

  claim if Game.abandon called { not @rooms.has(table_name) }

  // A part is for the seat that its client gave up, and of that table's game.
  claim every id: ClientId {
    if @clients.get(id)?.own_part is some(given) and (old @clients).get(id)?.own_part != given {
      (old @clients).get(id)?.old_seat == OldSeat { table_name, seat: given.seat }
        and (old @rooms).get(table_name)?.game is some(played)
        and given.game.is_end_of(played)
    }
  }

  edit room = @rooms.at_to_edit(table_name)
  is_deserted = room.is_deserted()
  if edit room.game is some(game) {
    if is_deserted { game.abandon() }
    if game.phase != :over { return }
    for id in replace(edit room.leavers, []) {
      invariant every each: ClientId {
        @clients.get(each) == (old @clients).get(each)
          or ((old @clients).get(each)?.old_seat is some(held)
            and held.table_name == table_name
            and @clients.get(each) is some(served)
            and served.old_seat is none
            and served.own_part is some(given)
            and given.game == game
            and given.seat == held.seat)
      }

      edit client = @clients.get_to_edit(id) else continue
      if client.receive_part(table_name, game) { tx.wake_all(output_added_for(id)) }
    }
  }

  if is_deserted { @rooms.remove(table_name) }
}

pub fn Market.start(edit self, edit tx: Tx, id: ClientId) {
  table_name = @waiting_table_of(id)
  edit room = @rooms.at_to_edit(table_name)
  if room.members.size < min_merchants { fail Refusal.too_few }
  names = shuffled(room.names())
  orders = shuffled(copy Order.all)
  room.game = Game.new(names, deal(), orders[..game.order_count(names.size)])
  @tell_table(
    edit tx,
    table_name,
    words.opening(names, game.order_count(names.size), @turn_seconds),
  )
  for edit member in @rooms.at_to_edit(table_name).members {
    if member.is_person() { member.key = seat_key.draw() }
  }

  for member in @rooms.at(table_name).members.filter(Member.is_person) {
    @send_key(edit tx, member)
  }

  @follow_up(edit tx, table_name, 0)
}

fn Market.send_key(edit self, edit tx: Tx, member: Member) {
  claim before SeatKey.instructions(worded) { member.key == worded }
  claim before Market.tell(_, _, listener, _) { member.id == listener }

  (some(id), some(key)) = (member.id, member.key) else panic("the game has just begun")
  @tell(edit tx, id, key.instructions())
}

fn deal() -> Weights {
  claim balance.is_deal(result)

  weights = shuffled<Weight>([1, 2, 3, 4, 5, 6, 7, 8, 9])
  proof permutation_distinct<Weight, Weight>(weights, [1, 2, 3, 4, 5, 6, 7, 8, 9], weight => weight)
  [weights[0], weights[1], weights[2], weights[3], weights[4], weights[5]]
}

// Each shuffle has a seed of its own, so that one which players see says nothing about another.
fn shuffled<T>(take items: List<T>) -> List<T> {
  claim is_permutation(result, old items)

  var rng = random.new(Random.below(Int.max_value()))
  rng.shuffle(edit items)
  items
}

pub fn Market.play(edit self, edit tx: Tx, id: ClientId, move: Move) {
  // A client only plays for the merchant who has their name.
  claim before Game.play(played, mover, made) {
    made == move and (old self).is_own_seat(id, played, mover)
  }

  table_name = @table_of(id)
  edit room = @rooms.at_to_edit(table_name)
  name = room.name_of(id)
  edit game = room.game else fail Refusal.no_game
  seat = seat_of(game, name)
  told = game.event_count()
  game.play(seat, move)
  @follow_up(edit tx, table_name, told)
}

// All that a house merchant is told when it has to move.
pub data Cue { table_name: Name, kind: Kind, view: View }

// Returns the cue of the house merchant who has waited longest.
pub fn Market.take_cue(edit self) -> Cue? {
  claim if result is some(cue) { @is_cue(cue) }

  while @cued.pop_front() is some(table_name) {
    if @cue_at(table_name) is some(cue) { return cue }
  }

  none
}

fn Market.cue_at(self, table_name: Name) -> Cue? {
  claim if result is some(cue) { cue.table_name == table_name and @is_cue(cue) }

  room = try @rooms.get(table_name)
  kind = try room.kind_of_mover()
  game = room.game else panic("only a game has turns")
  Cue { table_name, kind, view: game.view_from(game.turn.seat) }
}

// The move is dropped if anything has happened since the cue. If the turn is still that merchant's,
// the news has cued it again.
pub fn Market.play_for_house(edit self, edit tx: Tx, cue: Cue, move: Move) {
  // The house only plays for its own merchant, and only in the position that it was shown.
  claim before Game.play(played, mover, made) {
    made == move
      and mover == cue.view.seat
      and (old self).is_cue(cue)
      and (old @rooms).get(cue.table_name)?.game == played
  }

  if @cue_at(cue.table_name) != cue { return }
  edit game = @rooms.at_to_edit(cue.table_name).game else panic("only a game has turns")
  told = game.event_count()
  game.play(cue.view.seat, move)
  @follow_up(edit tx, cue.table_name, told)
}

pub fn Market.look(edit self, edit tx: Tx, id: ClientId) {
  table_name = @table_of(id)
  room = @rooms.at(table_name)
  if room.game is not none { return @brief(edit tx, table_name, id, :overview) }
  @tell(edit tx, id, words.waiting_table(table_name, room.names()))
}

pub fn Market.list_clues(edit self, edit tx: Tx, id: ClientId) {
  table_name = @table_of(id)
  if @rooms.at(table_name).game is none { fail Refusal.no_game }
  @brief(edit tx, table_name, id, :clues)
}

// A client only hears about a game under way through this.
fn Market.brief(edit self, edit tx: Tx, table_name: Name, id: ClientId, topic: Topic) {
  // They're given the view from the seat that has their name, and it goes to nobody else.
  claim before Game.view_from(viewed, seat) { (old self).is_seat_of(id, table_name, viewed, seat) }

  claim before Market.tell(_, _, listener, text) {
    listener == id and last words.briefing returned lines and lines.has(text)
  }

  room = @rooms.at(table_name)
  game = room.game else panic("a briefing is about a game")
  view = game.view_from(seat_of(game, room.name_of(id)))
  for line in words.briefing(view, topic) { @tell(edit tx, id, line) }
}

// Call this whenever a game has changed, with the number of events that it had before.
fn Market.follow_up(edit self, edit tx: Tx, table_name: Name, told: Size) {
  @tell_news(edit tx, table_name, told)
  @set_clock(table_name)
  @cue_house(edit tx, table_name)
  if @rooms.at(table_name).game_under_way() is none { @end_game(edit tx, table_name) }
}

// Tells each merchant what they saw after the first `told` events.
fn Market.tell_news(edit self, edit tx: Tx, table_name: Name, told: Size) {
  for id in @rooms.at(table_name).ids() { @brief(edit tx, table_name, id, :news(told)) }
}

fn Market.set_clock(edit self, table_name: Name) {
  @rooms.at_to_edit(table_name).time_turn(Clock.monotonic(), @turn_seconds)
}

fn Market.cue_house(edit self, edit tx: Tx, table_name: Name) {
  if @rooms.at(table_name).kind_of_mover() is none { return }
  @cued.push_back(table_name)
  tx.wake_all(cue_added)
}

// Those who are cut off lose their seats, and the rest are woken for the reckoning.
fn Market.end_game(edit self, edit tx: Tx, table_name: Name) {
  edit room = @rooms.at_to_edit(table_name)
  room.members.retain(member => not member.is_cut_off())

  // The last pass of a game makes no news, and if the house made it, no connection is awake.
  for id in room.ids() { tx.wake_all(output_added_for(id)) }
  @wind_up(edit tx, table_name)
}

pub fn Market.tables_due(self, now: MonotonicTime) -> List<Name> {
  @rooms.keys_where((_, room) => room.hourglass is some(glass) and glass.next_alarm <= now)
}

// No alarm is due before this, even for a turn that has yet to begin. So a move needn't wake the
// timekeeper.
pub fn Market.next_alarm(self, now: MonotonicTime) -> MonotonicTime {
  var earliest = now + hourglass.time_to_first_alarm(@turn_seconds)
  @rooms.each((_, room) => {
    if room.hourglass is some(glass) { earliest = min(earliest, glass.next_alarm) }
  })

  earliest
}

// Gives the table's warning or ends its turn, if it's time to.
pub fn Market.ring(edit self, edit tx: Tx, table_name: Name, now: MonotonicTime) {
  // The turn runs out if its time is up, and never otherwise.
  spec is_up = (old @rooms).get(table_name)?.hourglass is some(timed) and timed.ends <= now
  claim before Game.time_out(_) { is_up }
  claim if is_up { Game.time_out called }

  // The clock only puts out the merchant whose turn it is, and only for a second lost turn.
  claim before Game.depart(left, leaver) {
    last Game.time_out returned true
      and left.merchants.get(leaver)?.name == left.merchants[left.turn.seat].name
  }

  edit room = @rooms.get_to_edit(table_name) else return
  edit glass = room.hourglass else return
  alarm = glass.ring(now) else return
  game = room.game else panic("only a game has turns")
  name = copy game.merchants[game.turn.seat].name
  match alarm {
    :warning => if room.client_of(name) is some(id) { @tell(edit tx, id, words.warning) }
    :time_up => if @time_out(edit tx, table_name) { @give_up(edit tx, table_name, name) }
  }
}

// Returns whether the merchant has to be put out.
fn Market.time_out(edit self, edit tx: Tx, table_name: Name) -> Bool {
  edit game = @rooms.at_to_edit(table_name).game else panic("only a game has turns")
  told = game.event_count()
  is_out = game.time_out()
  @follow_up(edit tx, table_name, told)
  is_out
}

pub fn Market.stop_clock(edit self, table_name: Name) {
  if edit @rooms.get_to_edit(table_name) is some(room) { room.hourglass = none }
}

pub fn Market.awaits_reckoning(self, id: ClientId) -> Bool {
  table_name = @clients.at(id).table_name else return false
  @rooms.at(table_name).game?.phase == :over
}

// A reckoning takes too long to work out in a change, so the first member to ask is given the game.
// They pass the result to `tell_reckoning`. If they leave first, the others hear, and ask again.
pub fn Market.take_finished_game(edit self, id: ClientId) -> Game? {
  edit room = @rooms.at_to_edit(try @clients.at(id).table_name)
  if room.game?.phase != :over or room.reckoner is not none { return none }
  room.reckoner = id
  room.game
}

pub fn Market.tell_reckoning(edit self, edit tx: Tx, reckoner: ClientId, report: Str) {
  table_name = @clients.at(reckoner).table_name else panic("a reckoner is seated")
  edit room = @rooms.at_to_edit(table_name)
  if room.reckoner != reckoner { panic("only the reckoner has the report") }
  room.game = none
  room.reckoner = none
  @tell_table(edit tx, table_name, "{report}\n{words.play_again}")
}

// Whether a reckoning, or their own part of one, has to be sent before this client's next reply.
pub fn Market.is_owed(self, id: ClientId) -> Bool {
  @awaits_reckoning(id) or @clients.at(id).own_part is not none
}

// Whether they have a seat, or have yet to be sent their part of a game that they gave up.
pub fn Market.has_stake(self, id: ClientId) -> Bool {
  client = @clients.at(id)
  client.table_name is not none or client.old_seat is not none or client.own_part is not none
}

// The client's own connection works it out, and passes the result to `tell`.
pub fn Market.take_own_part(edit self, id: ClientId) -> OwnPart? {
  @clients.at_to_edit(id).own_part.take()
}

// Whether this is the table's game, and the merchant in that seat has the client's name.
spec fn Market.is_seat_of(self, id: ClientId, table_name: Name, game: Game, seat: Seat) -> Bool {
  room = @rooms.get(table_name) else return false
  merchant = game.merchants.get(seat) else return false
  room.game == game
    and any member in room.members { member.id == id and member.name == merchant.name }
}

// The same, at the table where the client is seated.
spec fn Market.is_own_seat(self, id: ClientId, game: Game, seat: Seat) -> Bool {
  @clients.get(id)?.table_name is some(table_name) and @is_seat_of(id, table_name, game, seat)
}

// Whether it's the turn of a house merchant of the cue's kind, and the cue has that seat's view.
spec fn Market.is_cue(self, cue: Cue) -> Bool {
  room = @rooms.get(cue.table_name) else return false
  game = room.game else return false
  game.phase != :over
    and cue.view == game.view_from(game.turn.seat)
    and any member in room.members {
      member.kind == cue.kind and member.name == game.merchants[game.turn.seat].name
    }
}

fn seat_of(game: Game, name: Str) -> Seat {
  game.merchants.find_where(merchant => merchant.name == name)
    else panic("nobody joins a table during its game")
}

fn Market.table_of(self, id: ClientId) -> Name {
  @clients.at(id).table_name else fail Refusal.not_seated
}

fn Market.waiting_table_of(self, id: ClientId) -> Name {
  table_name = @table_of(id)
  if @rooms.at(table_name).game is not none { fail Refusal.already_started }
  table_name
}

fn Market.tell_table(edit self, edit tx: Tx, table_name: Name, text: Str) {
  for id in @rooms.at(table_name).ids() { @tell(edit tx, id, text) }
}

// Queues one or more lines for a client.
pub fn Market.tell(edit self, edit tx: Tx, id: ClientId, text: Str) {
  edit outbox = @clients.at_to_edit(id).outbox
  if outbox.has_overflowed { return }
  outbox.text.add("{text}\n")
  outbox.has_overflowed = outbox.text.size > max_outbox_size
  tx.wake_all(output_added_for(id))
}

pub fn output_added_for(id: ClientId) -> tasks.Notify { output_added.derive(Int(id)) }

pub fn Market.has_output(self, id: ClientId) -> Bool { @clients.at(id).outbox != Outbox {} }

pub fn Market.has_moved(self, id: ClientId) -> Bool { @clients.at(id).outbox.has_moved }

pub fn Market.take_outbox(edit self, id: ClientId) -> Outbox {
  replace(edit @clients.at_to_edit(id).outbox, Outbox {})
}
