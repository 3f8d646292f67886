// Reads a line that a player typed.
import ./balance { Brass, Palm, Pans, Sacks, Side, Spice }
import ./game { Move }
import ./house { Kind }
import ./name { Name }
import ./order { Order }
import ./refusal { Refusal }

pub type Command =
  | join(name: Name, table_name: Name)
  | rejoin(key: Text)
  | invite(Kind)
  | dismiss(name: Text)
  | start
  | play(Move)
  | look
  | clues
  | leave
  | help
  | quit

const default_table = "bazaar"
const house_names: List<Name> = Kind.all.flat_map(kind => kind.names())

pub fn parse(line: Str) -> Command {
  lowered = line.lower_ascii().replace("+", " ")  // The server writes "cumin + 3", so players may.
  words = lowered.words().list()
  match words {
    ["join", name] => :join(parse_merchant_name(name), parse_name(default_table))
    ["join", name, table_name] => :join(parse_merchant_name(name), parse_name(table_name))
    ["join", ..] => fail Refusal.bad_join
    ["rejoin", key] => :rejoin(key)
    ["rejoin", ..] => fail Refusal.bad_rejoin
    ["invite", word] => :invite(Kind.from_name(word) else fail Refusal.bad_invite)
    ["invite", ..] => fail Refusal.bad_invite
    ["dismiss", name] => :dismiss(name)
    ["dismiss", ..] => fail Refusal.bad_dismiss
    ["start"] => :start
    ["weigh", ..] => :play(parse_weighing(words[1..]))
    ["claim", ..] => :play(parse_claim(words[1..]))
    ["pass"] => :play(:pass)
    ["look"] => :look
    ["clues"] => :clues
    ["leave"] => :leave
    ["help"] => :help
    ["quit"] => :quit
    else => fail Refusal.unknown_command
  }
}

fn parse_name(word: Str) -> Name { Name.of(word) else fail Refusal.bad_name }

// News about a merchant begins with their name, and the server calls its reader "you".
fn parse_merchant_name(word: Str) -> Name {
  name = parse_name(word)
  if name == "you" or house_names.has(name) { fail Refusal.reserved_name }
  name
}

// Reads `LEFT vs RIGHT`, where each side lists sacks, and one of them also has the palmed weight.
fn parse_weighing(words: [Str]) -> Move {
  [left_words, right_words] = words.split_where(word => word == "vs") else fail Refusal.bad_weighing
  left = parse_sacks(left_words.filter(word => not is_number(word)))
  right = parse_sacks(right_words.filter(word => not is_number(word)))
  if left.is_empty() and right.is_empty() { fail Refusal.no_sacks }
  if left.any(sack => right.has(sack)) { fail Refusal.sack_twice }

  [number] = words.filter(is_number) else fail Refusal.bad_palm
  brass = Brass.of(number.to_int() else fail Refusal.bad_palm) else fail Refusal.bad_palm
  side: Side = if left_words.has(number) { :left } else { :right }
  :weigh(Pans { left, right }, Palm { brass, side })
}

// Reads an order's weight, and then the sacks that are meant to make it up.
fn parse_claim(words: [Str]) -> Move {
  [number, _, ..] = words else fail Refusal.bad_claim
  pounds = number.to_int() else fail Refusal.bad_claim
  order = Order.all.first_where(each => each.pounds == pounds) else fail Refusal.no_such_order
  :claim_order(order, parse_sacks(words[1..]))
}

fn is_number(word: Str) -> Bool { word.bytes.all(byte => byte.is_digit()) }

fn parse_sacks(words: [Str]) -> Sacks {
  Sacks.of(words.map(word => parse_spice(word))) else fail Refusal.sack_twice
}

// Each spice has its own first letter, so any start of its name will do.
fn parse_spice(word: Str) -> Spice {
  Spice.all.first_where(spice => spice.name.starts_with(word)) else fail Refusal.unknown_sack
}
