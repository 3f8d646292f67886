// The state that all connections share: who sits at which table, and what each has yet to be sent.
// A change runs on a draft, so one that's refused or panics leaves the state as it was.
part market/seating, market/dealing, market/playing, market/cues, market/clocks, market/keys
part market/leaving, market/endings, market/outboxes

import random
import shared_state { KeyQueue, SharedState, Table, Tx, Visitor }
import tasks
import ./balance { Weight, Weights }
import ./client { Client, ClientId, OldSeat, Outbox, OwnPart, max_outbox_size }
import ./event { Seat, max_merchants, min_merchants }
import ./game { Game, Move, View }
import ./hourglass { TurnSeconds }
import ./house { Kind }
import ./name { Name }
import ./order { Order }
import ./refusal { Refusal }
import ./room { Member, Room }
import ./seat_key { SeatKey }
import ./words { Topic }

pub shared port Shared = SharedState<Market>

pub type Market {
  clients: Table<ClientId, Client> = Table(),
  rooms: Table<Name, Room> = Table(),
  cued: KeyQueue<Name> = KeyQueue(),  // the tables at which a house merchant may be due to move
  next_id: Int = 0,
  turn_seconds: TurnSeconds = hourglass.default_seconds,
}

fn Market.visit_tables(edit self, edit visitor: Visitor) {
  @clients.visit(edit visitor)
  @rooms.visit(edit visitor)
  @cued.visit(edit visitor)
}

pub fn new(turn_seconds: TurnSeconds) -> SharedState<Market> {
  shared_state.new(Market { turn_seconds }, Market.visit_tables)
}

pub fn Market.connect(edit self) -> ClientId {
  id = ClientId(@next_id)
  @next_id += 1
  @clients.put(id, Client {})
  id
}

// This is a cleanup, so it has to be safe to repeat.
pub fn Market.disconnect(edit self, edit tx: Tx, id: ClientId) {
  // Losing a connection puts nobody out.
  claim Game.depart never called

  if @clients.get(id)?.table_name is some(table_name) {
    if @rooms.at(table_name).game_under_way() is none {
      @quit(edit tx, id)
    } else {
      @cut_off(edit tx, id, table_name)
    }
  }

  @clients.remove(id)
}

pub fn Market.is_seated(self, id: ClientId) -> Bool { @clients.at(id).table_name is not none }

pub fn Market.has_game(self, id: ClientId) -> Bool {
  @clients.at(id).table_name is some(table_name) and @rooms.at(table_name).game is not none
}

// Whether they have a seat, or have yet to be sent their part of a game that they gave up.
pub fn Market.has_stake(self, id: ClientId) -> Bool {
  client = @clients.at(id)
  client.table_name is not none or client.old_seat is not none or client.own_part is not none
}

fn Market.table_of(self, id: ClientId) -> Name {
  @clients.at(id).table_name else fail Refusal.not_seated
}

fn Market.waiting_table_of(self, id: ClientId) -> Name {
  table_name = @table_of(id)
  if @rooms.at(table_name).game is not none { fail Refusal.already_started }
  table_name
}

fn seat_of(game: Game, name: Str) -> Seat {
  game.merchants.find_where(merchant => merchant.name == name)
    else panic("nobody joins a table during its game")
}

// Whether this is the table's game, and the merchant in that seat has the client's name.
spec fn Market.is_seat_of(self, id: ClientId, table_name: Name, game: Game, seat: Seat) -> Bool {
  room = @rooms.get(table_name) else return false
  merchant = game.merchants.get(seat) else return false
  room.game == game
    and any member in room.members { member.id == id and member.name == merchant.name }
}

// The same, at the table where the client is seated.
spec fn Market.is_own_seat(self, id: ClientId, game: Game, seat: Seat) -> Bool {
  @clients.get(id)?.table_name is some(table_name) and @is_seat_of(id, table_name, game, seat)
}
