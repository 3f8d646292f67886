// What the server says to players. Three kinds of text are worded beside what they're about: the
// refusals in refusal.stet, the reckoning in reckoning.stet, and a key in seat_key.stet.
import ./balance { Palm, Sacks, Side, Tip }
import ./event { Claim, Event, Seat, Turn, Weighing, max_rounds }
import ./game { View }
import ./hourglass { TurnSeconds }
import ./order { Order }
import ./refusal { Refusal }

pub const welcome = """
  THE SPICE MERCHANTS' BALANCE
  To sit down, say: join NAME. For the rules, say: help
  """

// Each reason to end a connection, with the last line that's sent on it.
pub table Goodbye | line: Str {
  quit            | "Goodbye.\n"
  shutting_down   | "The server is shutting down. Goodbye.\n"
  seat_moved      | "Your seat has moved to another connection. Goodbye.\n"
  fell_behind     | "You fell too far behind. Goodbye.\n"
  silent_too_long | "You've been silent for too long. Goodbye.\n"
  server_full     | "The market is full. Try again later.\n"
}

const claim_prompt = "Now pass, or claim an order, as in: claim 14 cumin mace"

pub const help = """
  There are six sacks: anise, cumin, ginger, mace, pepper and saffron.
  Each weighs 1 to 9 lb, and no two weigh the same.
  On your turn, put sacks on the balance, and palm a brass weight of 1 to 5 lb
  onto either pan. Everyone sees the sacks and the tip, but your palm is only
  revealed a round later.
  Then pass, or claim an order with sacks that add up to exactly its weight.
  A right claim earns the order's coins, and a wrong one costs {order.fine}.
  A turn has a time limit, which is announced when the game begins. If your time
  is up, the turn ends with no fine. If that happens twice in a row, you're out.
  The richest merchant wins when the orders run out, or after {max_rounds} rounds.
  If you're cut off, you keep your seat, and your turns run on the clock. To come
  back, reconnect and rejoin with the key that you're told when the game begins.
  If you leave a game or are put out, you're shown the weights and how sound your
  claims were. If other people play on, that waits until their game is over, and
  you miss it if you take another seat first.
  Before a game, you can invite house merchants, whom the server plays. They know
  only what a person in their seat would. An apprentice weighs single sacks by
  chance, and only claims when it's certain. A master picks weighings that tell it
  more, and will gamble at even odds or better.
  Commands (a spice's first letter will do):
    join NAME [TABLE]            sit at a table
    rejoin KEY                   take your seat back from a new connection
    invite apprentice            seat a house merchant who is easy to beat
    invite master                seat one who is harder
    dismiss NAME                 remove a house merchant
    start                        begin a game with the 2 to 5 who are seated
    weigh cumin mace vs pepper 3 weigh, and palm 3 lb onto the right pan
    claim 14 cumin mace          offer those sacks for the 14 lb order
    pass                         end your turn without a claim
    look                         show the orders, the coins and whose turn it is
    clues                        list all that you've learned
    leave, quit                  leave the table, or the server
  """

pub fn refused(refusal: Refusal) -> Text { "! {refusal.advice}" }

pub fn someone_joins(name: Str, table_name: Str, seated: [Text]) -> Text {
  "{name} joins table {table_name}. Seated: {seated.join(", ")}."
}

pub fn waiting_table(table_name: Str, seated: [Text]) -> Text {
  "Table {table_name} is waiting for someone to say start. Seated: {seated.join(", ")}."
}

pub fn someone_is_cut_off(name: Str) -> Text { "{name} is cut off." }

pub fn someone_is_back(name: Str) -> Text { "{name} is back." }

pub fn someone_leaves(name: Str) -> Text { "{name} leaves the table." }

pub fn you_leave(table_name: Str) -> Text { "You leave table {table_name}." }

pub const part_must_wait =
  "Your part of the reckoning comes when this game is over, unless you take another seat first."

pub const play_again = "To play again, say: start"

pub fn opening(names: [Text], order_count: Int, turn_seconds: TurnSeconds) -> Text {
  """
    The game begins. Order of play: {names.join(", ")}.
    The sacks are anise, cumin, ginger, mace, pepper and saffron.
    Each weighs 1 to 9 lb, and no two weigh the same.
    {order_count} customers will come today.
    A turn lasts up to {in_seconds(turn_seconds)}.
    """
}

pub const warning: Text = seconds_left(hourglass.warning_seconds)

fn seconds_left(seconds: Int) -> Text { "{in_seconds(seconds)} left." }

// `with_noun` would put a comma in "3600 seconds".
fn in_seconds(count: Int) -> Text {
  if count == 1 { "1 second" } else { "{count} seconds" }
}

// `news` is what has happened after the first `told` events. `clock` is for a merchant who comes
// back, and has the seconds that are left of the turn that's under way, unless its clock has
// stopped.
pub type Topic = news(told: Size) | overview | clues | clock(seconds: Int?)

// All that a merchant is told about a game before its reckoning.
pub fn briefing(view: View, topic: Topic) -> List<Text> {
  match topic {
    :news(told) => view.seen[told..].map(event => narrate(event, view.names, view.seat))
    :overview => [overview(view)]
    :clues => [clues(view.seen, view.names)]
    :clock(seconds) => clock_lines(view, seconds)
  }
}

fn clock_lines(view: View, seconds: Int?) -> List<Text> {
  var lines = List<Text>()
  if view.has_lost_last_turn() {
    lines.push("Your last turn ran out. Two in a row put you out.")
  }

  if view.turn.seat == view.seat and seconds is some(left) { lines.push(seconds_left(left)) }
  lines
}

// Tells an event to the merchant in `listener`'s seat, who has to be one that saw it.
fn narrate(event: Event, names: [Text], listener: Seat) -> Text {
  match event {
    :turn_began(turn) => turn_line(turn, names, listener)
    :weighed(weighing, palm) => {
      """
        You weigh. {tip_words(weighing.tip)}: {equation(weighing, palm)}
        {claim_prompt}
        """
    }
    :watched(weighing) => "{names[weighing.turn.seat]} weighs {onlookers_view(weighing)}"
    :revealed(weighing, palm) => {
      Turn { round, seat } = weighing.turn
      "{names[seat]}'s palm from round {round} is revealed: {equation(weighing, palm)}"
    }
    :ordered(order) => "New order: {order_words(order)}."
    :claimed(made) => "{names[made.turn.seat]} offers {offer_words(made)}. {verdict_words(made)}"
    :timed_out(turn) => "{names[turn.seat]}'s time is up."
    :departed(seat) => "{names[seat]} is out of the game."
  }
}

fn overview(view: View) -> Text {
  var lines = view.open_orders.map(order => "Order: {order_words(order)}.")
  purses = List.filled_by(view.names.size, seat => purse_words(view, seat))
  lines.push("Orders left to fill: {view.unfilled_count}. Coins: {purses.join(", ")}.")
  is_claiming = view.phase == :claiming and view.turn.seat == view.seat
  lines.push(if is_claiming { claim_prompt } else { turn_line(view.turn, view.names, view.seat) })
  lines.join("\n")
}

fn purse_words(view: View, seat: Seat) -> Text {
  absence = if view.seen.has(:departed(seat)) { " (out)" } else { "" }
  "{view.names[seat]} {view.coins[seat]}{absence}"
}

// Lists what a merchant has seen of the weights, and leaves the deductions to them.
fn clues(seen: [Event], names: [Text]) -> Text {
  lines = seen.filter_map(event => clue_words(event, seen, names))
  if lines.is_empty() { "You have no clues yet." } else { lines.join("\n") }
}

// A weighing is listed once, with its palm if that has been seen.
fn clue_words(event: Event, seen: [Event], names: [Text]) -> Text? {
  match event {
    :weighed(weighing, palm) => {
      secrecy = if revealed_palm(weighing, seen) is none { "  (only you know this)" } else { "" }
      "{equation(weighing, palm)}{secrecy}"
    }
    :watched(weighing) => match revealed_palm(weighing, seen) {
      some(palm) => equation(weighing, palm)
      none => "{names[weighing.turn.seat]} weighed {onlookers_view(weighing)}"
    }
    :claimed(made) => claim_fact(made)
    :turn_began(_) | :revealed(_, _) | :ordered(_) | :timed_out(_) | :departed(_) => none
  }
}

pub fn revealed_palm(weighing: Weighing, seen: [Event]) -> Palm? {
  for event in seen {
    if event is :revealed(shown, palm) and shown == weighing { return palm }
  }

  none
}

fn turn_line(turn: Turn, names: [Text], listener: Seat) -> Text {
  whose = if turn.seat == listener {
    "your turn. Weigh, as in: weigh cumin mace vs pepper 3"
  } else {
    "{names[turn.seat]}'s turn."
  }

  "-- Round {turn.round} of {max_rounds}: {whose}"
}

fn order_words(order: Order) -> Text {
  "{order.pounds} lb for the {order.name}, who pays {order.coins} coins"
}

pub fn offer_words(made: Claim) -> Text { "{sum_of(made.sacks)} as {made.order.pounds} lb" }

pub fn claim_fact(made: Claim) -> Text {
  "{sum_of(made.sacks)} {if made.is_exact { "=" } else { "is not" }} {made.order.pounds}"
}

fn verdict_words(made: Claim) -> Text {
  if made.is_exact {
    "Exact! The {made.order.name} pays {made.coins()} coins."
  } else {
    "Wrong! The {made.order.name} fines them {-made.coins()} coins."
  }
}

table tip_words(tip: Tip) -> Str {
  :left_sinks  => "The left pan sinks"
  :level       => "The pans hang level"
  :right_sinks => "The right pan sinks"
}

table tip_sign(tip: Tip) -> Str {
  :left_sinks  => ">"
  :level       => "="
  :right_sinks => "<"
}

// This avoids `<` and `>`, which would be false of the sacks alone.
pub fn onlookers_view(weighing: Weighing) -> Text {
  pans = "{sum_of(weighing.pans.left)} vs {sum_of(weighing.pans.right)}"
  "{pans}, with a hidden palm. {tip_words(weighing.tip)}."
}

// As in "cumin + mace > pepper + 3".
pub fn equation(weighing: Weighing, palm: Palm) -> Text {
  left = pan_words(weighing.pans.left, :left, palm)
  right = pan_words(weighing.pans.right, :right, palm)
  "{left} {tip_sign(weighing.tip)} {right}"
}

fn pan_words(sacks: Sacks, side: Side, palm: Palm) -> Text {
  if palm.side != side { return sum_of(sacks) }
  if sacks.is_empty() { "{palm.brass}" } else { "{sum_of(sacks)} + {palm.brass}" }
}

fn sum_of(sacks: Sacks) -> Text {
  if sacks.is_empty() { "nothing" } else { sacks.map(sack => sack.name).join(" + ") }
}
