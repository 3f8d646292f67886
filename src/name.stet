// The name of a merchant or a table.

// Other players see a name, so it can't hold anything that could pass for the server's words.
pub type Name = Text where 1 <= it.size <= 20 and it.bytes.all(b => b is 'a'..='z' | '0'..='9')
