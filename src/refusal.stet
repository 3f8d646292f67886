// Every reason to turn down a player's line, with what they're told. A refusal changes nothing.

pub table Refusal | advice: Str {
  line_too_long   | "That line is too long."
  unknown_command | "That isn't a command. Try: help"
  bad_join        | "Say: join NAME, or join NAME TABLE"
  bad_name        | "A name is 1 to 20 letters or digits, from a to z and 0 to 9."
  already_seated  | "You're at a table already. To change tables, first say: leave"
  not_seated      | "You aren't at a table. Say: join NAME"
  name_taken      | "Someone at that table has that name."
  table_full      | "That table is full. To open another, say: join NAME TABLE"
  not_your_turn   | "It isn't your turn."
}
