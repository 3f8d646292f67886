// What the server says to players.

pub const welcome = """
  THE SPICE MERCHANTS' BALANCE
  To sit down, say: join NAME. For the rules, say: help
  """

pub const help = """
  Commands:
    join NAME [TABLE]            sit at a table
    leave, quit                  leave the table, or the server
  """
