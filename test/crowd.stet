// Has a crowd give up long games at once, and times what the people at other tables wait for.
import net
import tasks
import ./player { Address, Player, Wait, play_rounds, seat, watch_the_clock }

const rounds = 11
const weighing = "weigh a c g vs 1"

// What someone does once the crowd begins to leave.
type Role = give_up | outlast_leavers | play_a_master | quit | outlast_a_quitter | change_tables
type Actor { role: Role, player: Player }

// What the leavers waited for their parts, and what people at other tables waited for meanwhile.
pub data Waits { parts: List<Wait>, bystanders: List<Wait> }

// All but one merchant leave each of the crowd's tables. So besides their parts, there's a whole
// reckoning to work out for each table. The server's turns have to last 2 seconds.
pub fn outlast_a_crowd(
  port: net.Port,
  address: Address,
  leaver_count: Size,
  seat_count: Size,
) -> Waits {
  require 2 <= seat_count <= 5

  var actors = List<Actor>()
  tables = tasks.map_index(leaver_count.ceil_div(seat_count - 1), index => {
    play_rounds(port, "crowd{index}", seat_count, rounds, address, weighing)
  })

  for players in take tables { cast(edit actors, players, :outlast_leavers, :give_up) }
  cast(edit actors, play_rounds(port, "pair", 2, 1, address, weighing), :outlast_a_quitter, :quit)
  var (u, v) = (seat(port, "u", "u", address), seat(port, "v", "v", address))
  u.invite("master", 1)
  v.say("invite apprentice\nstart")
  _ = v.hear("your turn")
  actors.push(Actor { role: :play_a_master, player: u })
  actors.push(Actor { role: :change_tables, player: v })

  (_, ending, _) = tasks.all(
    () => tasks.each(edit actors, (_, actor) => act(actor.role, edit actor.player)),
    () => play_to_the_end(port, address),
    () => watch_the_clock(port, "calm"),
  )

  Waits {
    parts: actors.flat_map(actor => if actor.role == :give_up { actor.player.waits } else { [] }),
    bystanders: ending
      + actors.flat_map(actor => if actor.role == :give_up { [] } else { actor.player.waits }),
  }
}

fn cast(edit actors: List<Actor>, take players: List<Player>, first: Role, rest: Role) {
  for at, player in take players {
    actors.push(Actor { role: if at == 0 { first } else { rest }, player })
  }
}

fn act(role: Role, edit player: Player) {
  if role != :give_up { _ = tasks.sleep(100ms) }
  match role {
    :give_up => give_up(edit player)

    // This isn't timed, since the crowd's own whole reckonings may wait for each other.
    :outlast_leavers => _ = player.hear("p0 wins!")
    :play_a_master => {
      player.say("start")
      _ = player.idle()
    }
    :quit => player.say("quit")
    :outlast_a_quitter => _ = player.wait_for("p0 wins!")
    :change_tables => change_tables(edit player)
  }
}

fn give_up(edit leaver: Player) {
  leaver.say("leave")
  _ = leaver.wait_for("== The reckoning ==")
  leaver.say("look")
  text = leaver.hear("You aren't at a table")
  if text.count(" coins") != 1
      or not text.contains("{leaver.name} has {-2 * rounds} coins, but left.")
      or text.count("Certain to fail from the start.") != rounds {
    panic("a wrong part: {text}")
  }
}

// This merchant has made no claim, so their part has nothing to judge.
fn change_tables(edit leaver: Player) {
  leaver.say("leave\njoin v docks")
  heard = leaver.wait_for("v joins table docks. Seated: v.")
  if not heard.ends_with("v has 0 coins, but left.\n") { panic("a wrong part: {heard}") }
}

fn play_to_the_end(port: net.Port, address: Address) -> List<Wait> {
  _ = tasks.sleep(100ms)
  var players = play_rounds(port, "patient", 2, rounds + 1, address, weighing)
  _ = players[0].wait_for("share the win.")
  players[0].waits
}

// This counts parts and not seconds, so it holds on a slow build or a busy machine. About two parts
// are sent during an honest wait, and a quarter or more during one that's held up by the crowd.
pub fn Waits.check_nobody_was_held_up(self) {
  for wait in @bystanders {
    passed = @parts.count(part => wait.began <= part.ended <= wait.ended)
    if 4 * passed >= @parts.size {
      panic("{passed} of {@parts.size} parts were sent during {wait.what}")
    }
  }
}
