// Every reason to turn down a player's line, with what they're told. A refusal changes nothing.

pub table Refusal | advice: Str {
  line_too_long   | "That line is too long."
  unknown_command | "That isn't a command. Try: help"
  bad_join        | "Say: join NAME, or join NAME TABLE"
  bad_name        | "A name is 1 to 20 letters or digits, from a to z and 0 to 9."
  reserved_name   | "Please choose another name."
  bad_rejoin      | "Say: rejoin KEY"
  no_such_key     | "No seat has that key."
  already_seated  | "You're at a table already. To change tables, first say: leave"
  not_seated      | "You aren't at a table. Say: join NAME"
  name_taken      | "Someone at that table has that name."
  table_full      | "That table is full. To open another, say: join NAME TABLE"
  table_busy      | "That table is in the middle of a game. To open another, say: join NAME TABLE"
  bad_invite      | "Say: invite apprentice, or invite master"
  no_free_seat    | "Every seat is taken."
  bad_dismiss     | "Say: dismiss NAME"
  not_house       | "No house merchant here has that name."
  too_few         | "A game needs at least two merchants. To add one, say: invite apprentice"
  already_started | "The game has started already."
  no_game         | "There's no game at your table. To begin one, say: start"
  bad_weighing    | "Say what's on each pan, as in: weigh cumin mace vs pepper 3"
  unknown_sack    | "The sacks are anise, cumin, ginger, mace, pepper and saffron."
  sack_twice      | "There's only one sack of each spice."
  no_sacks        | "You need at least one sack."
  bad_palm        | "Palm exactly one brass weight, from 1 to 5, as in: weigh cumin mace vs pepper 3"
  bad_claim       | "Give an order's weight and then your sacks, as in: claim 14 cumin mace"
  no_such_order   | "No open order has that weight."
  weigh_first     | "You have to weigh first."
  already_weighed | "You've weighed already. Now claim an order, or say: pass"
  not_your_turn   | "It isn't your turn."
}
