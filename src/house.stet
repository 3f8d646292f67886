// The merchants whom the server plays.
import ./event { max_merchants }

pub type Kind = apprentice | master

// Lowest number first. A person always has one of a table's seats, so these are enough.
pub fn Kind.names(self) -> List<Text> { List.filled_by(max_merchants - 1, at => "{@name}{at + 1}") }
