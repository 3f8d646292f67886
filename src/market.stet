// The state that all connections share: who sits at which table, and what each has yet to be sent.
// A change runs on a draft, so one that's refused or panics leaves the state as it was.
import shared_state { SharedState, Table, Tx, Visitor }
import tasks
import ./command { Name }
import ./event { max_merchants }
import ./refusal { Refusal }

const max_outbox_size = 256 << 10  // A client that falls further behind than this is disconnected.
const output_added = tasks.Notify.new()

pub shared port Shared = SharedState<Market>

pub type ClientId = distinct Int

// What a client has yet to be sent. If it has overflowed, the connection ends after that.
pub data Outbox { text: Text = "", has_overflowed: Bool = false }

data Client { table_name: Name? = none, outbox: Outbox = Outbox {} }
data Member { id: ClientId, name: Name }

// One of the game's tables. It lasts while anyone sits at it.
data Room { members: List<Member> = [] }

pub type Market {
  clients: Table<ClientId, Client> = Table(),
  rooms: Table<Text, Room> = Table(),
  next_id: Int = 0,
}

fn Market.visit_tables(edit self, edit visitor: Visitor) {
  @clients.visit(edit visitor)
  @rooms.visit(edit visitor)
}

pub fn new() -> SharedState<Market> { shared_state.new(Market {}, Market.visit_tables) }

pub fn Market.connect(edit self) -> ClientId {
  id = ClientId(@next_id)
  @next_id += 1
  @clients.put(id, Client {})
  id
}

// This is a cleanup, so it has to be safe to repeat.
pub fn Market.disconnect(edit self, edit tx: Tx, id: ClientId) {
  if @clients.get(id)?.table_name is some(table_name) { @vacate(edit tx, id, table_name) }
  @clients.remove(id)
}

pub fn Market.is_seated(self, id: ClientId) -> Bool { @clients.at(id).table_name is not none }

pub fn Market.join(edit self, edit tx: Tx, id: ClientId, name: Name, table_name: Name) {
  if @is_seated(id) { fail Refusal.already_seated }
  edit room = @rooms.get_or_insert(table_name, Room {})
  if room.members.size >= max_merchants { fail Refusal.table_full }
  if room.members.any(member => member.name == name) { fail Refusal.name_taken }
  room.members.push(Member { id, name })
  names = room.members.map(member => member.name).join(", ")
  @clients.at_to_edit(id).table_name = table_name
  @tell_table(edit tx, table_name, "{name} joins table {table_name}. Seated: {names}.")
}

pub fn Market.leave(edit self, edit tx: Tx, id: ClientId) {
  table_name = @table_of(id)
  @vacate(edit tx, id, table_name)
  @tell(edit tx, id, "You leave table {table_name}.")
}

fn Market.vacate(edit self, edit tx: Tx, id: ClientId, table_name: Name) {
  @clients.at_to_edit(id).table_name = none
  edit room = @rooms.at_to_edit(table_name)
  name = room.name_of(id)
  room.members.retain(member => member.id != id)
  if room.members.is_empty() { return @rooms.remove(table_name) }
  @tell_table(edit tx, table_name, "{name} leaves the table.")
}

fn Market.table_of(self, id: ClientId) -> Name {
  @clients.at(id).table_name else fail Refusal.not_seated
}

fn Room.name_of(self, id: ClientId) -> Name {
  @members.first_where(member => member.id == id)?.name else panic("a seated client is a member")
}

fn Market.tell_table(edit self, edit tx: Tx, table_name: Name, text: Str) {
  for id in @rooms.at(table_name).members.map(member => member.id) { @tell(edit tx, id, text) }
}

// Queues one or more lines for a client.
pub fn Market.tell(edit self, edit tx: Tx, id: ClientId, text: Str) {
  edit outbox = @clients.at_to_edit(id).outbox
  if outbox.text.size + text.size > max_outbox_size { outbox.has_overflowed = true }
  if not outbox.has_overflowed { outbox.text.add("{text}\n") }
  tx.wake_all(output_added_for(id))
}

pub fn output_added_for(id: ClientId) -> tasks.Notify { output_added.derive(Int(id)) }

pub fn Market.has_output(self, id: ClientId) -> Bool { @clients.at(id).outbox != Outbox {} }

pub fn Market.take_outbox(edit self, id: ClientId) -> Outbox {
  replace(edit @clients.at_to_edit(id).outbox, Outbox {})
}
