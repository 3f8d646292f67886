// What the scenes expect the server to say. It's written out apart from src/words.stet, since one
// slip would otherwise change both.
import ../balance { Spice, Weights }

pub const goodbye = "Goodbye.\n"
pub const shutting_down = "The server is shutting down. Goodbye.\n"
pub const silent_too_long = "You've been silent for too long. Goodbye.\n"
pub const seat_moved = "Your seat has moved to another connection. Goodbye.\n"

pub const cy_alone = "cy joins table bazaar. Seated: cy.\n"
pub const you_leave = "You leave table bazaar.\n"

pub const part_must_wait =
  "Your part of the reckoning comes when this game is over, unless you take another seat first.\n"

pub const your_turn = "your turn. Weigh, as in: weigh cumin mace vs pepper 3"
pub const claim_prompt = "Now pass, or claim an order, as in: claim 14 cumin mace"
pub const ran_out = "Your last turn ran out. Two in a row put you out.\n"
pub const play_again = "To play again, say: start\n"

// How a reckoning, or a part of one, begins.
pub fn heading_for(weights: Weights) -> Text {
  sacks = Spice.all.map(spice => "{spice.name} {weights[Int(spice)]}")
  "== The reckoning ==\nThe sacks weighed: {sacks.join(", ")}.\n"
}

// All that a merchant is told for giving up at the default table without a claim or a hidden palm.
pub fn leaving_with_part(player: Str, weights: Weights) -> Text {
  "{you_leave}{heading_for(weights)}{player} has 0 coins, but left.\n"
}
