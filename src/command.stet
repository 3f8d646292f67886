// Reads a line that a player typed.
import ./refusal { Refusal }

// Other players see a name, so it can't hold anything that could pass for the server's words.
pub type Name = Text where 1 <= it.size <= 20 and it.bytes.all(b => b is 'a'..='z' | '0'..='9')

pub type Command = join(name: Name, table_name: Name) | leave | help | quit

const default_table = "bazaar"

pub fn parse(line: Str) -> Command {
  lowered = line.lower_ascii()
  match lowered.words().list() {
    ["join", name] => :join(parse_name(name), parse_name(default_table))
    ["join", name, table_name] => :join(parse_name(name), parse_name(table_name))
    ["join", ..] => fail Refusal.bad_join
    ["leave"] => :leave
    ["help"] => :help
    ["quit"] => :quit
    else => fail Refusal.unknown_command
  }
}

fn parse_name(word: Str) -> Name { Name.of(word) else fail Refusal.bad_name }
