// One of the market's tables, and who sits at it. It tells nobody anything: the market does that.
import ./client { ClientId }
import ./game { Game }
import ./hourglass { Hourglass, TurnSeconds }
import ./house { Kind }
import ./name { Name }
import ./seat_key { SeatKey }

pub data Member {
  id: ClientId?,  // A person only lacks one while they're cut off, which is during a game.
  name: Name,
  key: SeatKey? = none,  // from the latest game that they were in
  kind: Kind? = none,    // if this is a house merchant
} where kind is none or (id is none and key is none)

pub fn Member.is_person(self) -> Bool { @kind is none }

pub fn Member.is_house(self) -> Bool { @kind is not none }

pub fn Member.is_cut_off(self) -> Bool { @is_person() and @id is none }

// A table lasts while a person has a seat at it. It's a Room because shared_state has a Table.
pub data Room {
  members: List<Member> = [],  // in the order in which they sat down
  // It stays until its reckoning is told, so nobody joins or starts before then.
  game: Game? = none,
  hourglass: Hourglass? = none,  // for the turn that's under way
  reckoner: ClientId? = none,    // whose connection is working out the reckoning
  leavers: List<ClientId> = [],  // who gave up this game, and may still be waiting for its end
}

pub fn Room.is_deserted(self) -> Bool { not @members.any(Member.is_person) }

pub fn Room.names(self) -> List<Text> { @members.map(member => Text(member.name)) }

pub fn Room.ids(self) -> List<ClientId> { @members.filter_map(member => member.id) }

// Returns none if that merchant is cut off, or is the house's.
pub fn Room.client_of(self, name: Str) -> ClientId? { @member_named(name).id }

pub fn Room.member_named(self, name: Str) -> read Member {
  @members.first_where(member => member.name == name) else panic("{name} has no seat")
}

pub fn Room.name_of(self, id: ClientId) -> Name {
  @members.first_where(member => member.id == id)?.name else panic("a seated client is a member")
}

pub fn Room.game_under_way(self) -> read Game? {
  if @game is some(game) and game.phase != :over { game } else { none }
}

// Returns none unless it's a house merchant's turn.
pub fn Room.kind_of_mover(self) -> Kind? {
  game = try @game_under_way()
  @member_named(game.merchants[game.turn.seat].name).kind
}

pub fn Room.find_key(self, key: Str) -> Size? {
  if @game_under_way() is none { return none }
  @members.find_where(member => member.key?.matches(key) == true)
}

// Gives a seat to this client, and returns its member as they were.
pub fn Room.hand_over(edit self, key: Str, id: ClientId) -> Member {
  // Only a seat's own key takes it, and only while its game is under way.
  claim result.key is some(own) and own.matches(key) and @game_under_way() is not none
  claim any at, member in old @members {
    member == result and @members == (old @members).with_item_at(at, Member { ..member, id })
  }

  // The game and its clock carry on.
  claim identical(self, Room { ..old self, members: @members })

  at = @find_key(key) else panic("the key was found at this table")
  was = @members[at]
  @members[at].id = id
  was
}

pub fn Room.time_turn(edit self, now: MonotonicTime, seconds: TurnSeconds) {
  // A new turn gets its whole time, and one that's under way gets no more.
  claim match @game_under_way() {
    none => @hourglass is none
    some(game) if (old @hourglass)?.turn == game.turn => @hourglass == old @hourglass
    some(game) => {
      @hourglass?.turn == game.turn and @hourglass?.ends == now + Duration.from_seconds(seconds)
    }
  }

  turn = @game_under_way()?.turn
  if @hourglass?.turn != turn {
    @hourglass = turn.map(begun => Hourglass(begun, now, seconds))
  }
}
