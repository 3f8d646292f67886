// Has a crowd give up long games at once, and times what the people at other tables wait for.
import net
import tasks
import ./player { Address, Player, give_up, play_rounds, seat }

const rounds = 11
const weighing = "weigh a c g vs 1"

// What a table's people do once the crowd begins to leave.
type Role = give_up | play_a_master | quit | change_tables
type Party { role: Role, players: List<Player> }

// All but one merchant leave each of the crowd's tables. So besides their parts, there's a whole
// reckoning to work out for each table.
pub fn outlast_a_crowd(port: net.Port, address: Address, leaver_count: Size, seat_count: Size) {
  require 2 <= seat_count <= 5

  var parties = tasks.map_index(leaver_count.ceil_div(seat_count - 1), index => Party {
    role: :give_up,
    players: play_rounds(port, "crowd{index}", seat_count, rounds, address, weighing),
  })

  parties.push(Party { role: :quit, players: play_rounds(port, "pair", 2, 1, address, weighing) })
  var (u, v) = (seat(port, "u", "u", address), seat(port, "v", "v", address))
  u.invite("master", 1)
  v.say("invite apprentice\nstart")
  _ = v.hear("your turn")
  parties.push(Party { role: :play_a_master, players: [u] })
  parties.push(Party { role: :change_tables, players: [v] })
  _ = tasks.all(
    () => tasks.each(edit parties, (_, party) => act(party.role, edit party.players)),
    () => play_to_the_end(port, address),
  )
}

fn act(role: Role, edit players: [Player]) {
  if role != :give_up { _ = tasks.sleep(100ms) }
  match role {
    :give_up => {
      give_up(edit players[1..], rounds)
      _ = players[0].hear("p0 wins!")
    }
    :play_a_master => {
      players[0].say("start")
      _ = players[0].idle(1s)
    }
    :quit => {
      players[1].say("quit")
      _ = hear_promptly(edit players[0], "p0 wins!")
    }
    :change_tables => change_tables(edit players[0])
  }
}

fn play_to_the_end(port: net.Port, address: Address) {
  _ = tasks.sleep(100ms)
  var players = play_rounds(port, "patient", 2, rounds + 1, address, weighing)
  _ = hear_promptly(edit players[0], "share the win.")
}

// This merchant has made no claim, so their part has nothing to judge.
fn change_tables(edit leaver: Player) {
  leaver.say("leave\njoin v docks")
  heard = hear_promptly(edit leaver, "v joins table docks. Seated: v.")
  if not heard.ends_with("v has 0 coins, but left.\n") { panic("a wrong part: {heard}") }
}

fn hear_promptly(edit listener: Player, marker: Str) -> Text {
  began = Clock.monotonic()
  heard = listener.hear(marker)
  waited = Clock.monotonic() - began
  if waited >= 1s { panic("{listener.name} waited {waited} for: {marker}") }
  heard
}
