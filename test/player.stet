// Helpers for the scripts that play on the built server.
import exec
import net
import settings
import sockets { Sockets }

pub data Player { name: Text, socket: net.Conn, unread: Text = "" }

pub fn Player.say(self, line: Str) { @socket.add("{line}\n".bytes) }

// Returns all that arrives before the marker.
pub fn Player.hear(edit self, marker: Str) -> Text {
  while not @unread.contains(marker) {
    bytes = @socket.next() else panic("{@name} was disconnected before `{marker}`")
    @unread.add(bytes.utf8_lossy())
  }

  text = replace(edit @unread, "")
  (before, after) = text.cut_text(marker)
  @unread = after else panic("the marker has arrived")
  before
}

pub fn Player.hear_key(edit self) -> Text {
  _ = @hear("say: rejoin ")
  @hear("\n")
}

// Asks for more than the buffers hold, so that the server's task for this player is stuck sending.
pub fn Player.stop_reading(self) { @say("help\n".repeat(12_000)) }

// The server's helper threads are shared out by address, so this affects who waits for whom.
pub type Address = same | separate

fn connect(port: net.Port, address: Address) -> net.Conn {
  if address == :same { return net.connect("127.0.0.1", port) }
  own = List.filled_by(3, _ => "{1 + Random.below(254)}").join(".")
  :ok(socket) = Sockets.open(:ipv4) else panic("there's no socket")
  if Sockets.bind(socket, net.any_host("127.{own}"), 0) is not :done
      or Sockets.connect(socket, "127.0.0.1", port) is not :connected {
    panic("couldn't connect from 127.{own}")
  }

  socket
}

pub fn seat(port: net.Port, name: Str, table_name: Str, address: Address = :same) -> Player {
  var player = Player { name, socket: connect(port, address) }
  player.say("join {name} {table_name}")
  _ = player.hear("{name} joins table")
  player
}

// Every turn has a weighing and a claim that rule out no deal, so the reckoning has to try each
// deal against every event.
pub fn play_rounds(
  port: net.Port,
  table_name: Str,
  seat_count: Size,
  rounds: Int,
  address: Address = :same,
  weighing: Str = "weigh anise cumin ginger mace pepper saffron vs 5",
) -> List<Player> {
  var players = List<Player>()
  for index in 0..seat_count { players.push(seat(port, "p{index}", table_name, address)) }
  players[0].say("start")
  _ = players[0].hear("Order of play: ")
  names = players[0].hear(".").split_text(", ").map(name => Text(name))
  _ = players[0].hear("New order: ")
  pounds = players[0].hear(" lb")
  for _ in 0..rounds {
    for name in names {
      edit player = players.first_where(each => each.name == name) else panic("{name} isn't seated")
      _ = player.hear("your turn")
      player.say("{weighing}\nclaim {pounds} mace")
      _ = player.hear("Wrong!")
    }
  }

  players
}

pub fn Player.invite(edit self, kind: Str, count: Int) {
  for number in 1..=count {
    @say("invite {kind}")
    _ = @hear("{kind}{number} joins table")
  }
}

// Plays without learning anything, and returns all that was heard before the last line of the
// reckoning. Each wait for a house merchant's turn has to be shorter than `patience`.
pub fn Player.idle(edit self, patience: Duration) -> Text {
  var heard = "", since = Clock.monotonic()
  loop {
    line = @hear("\n")
    if line.starts_with("To play again") { return heard }
    heard.add("{line}\n")
    if line.starts_with("-- Round") or line.starts_with("== The reckoning") {
      waited = Clock.monotonic() - since
      if waited >= patience { panic("{@name} waited {waited} for: {line}") }
      since = Clock.monotonic()
    }

    if line.contains("your turn") { @say("weigh a c g vs 1\npass") }
  }
}

pub fn give_up(edit players: [Player], claim_count: Int) {
  for player in players { player.say("leave") }
  for edit player in players {
    _ = player.hear("== The reckoning ==")
    player.say("look")
    text = player.hear("You aren't at a table")
    if text.count(" coins") != 1
        or not text.contains("{player.name} has {-2 * claim_count} coins, but left.")
        or text.count("Certain to fail from the start.") != claim_count {
      panic("a wrong part: {text}")
    }
  }
}

pub fn with_server<E>(turn_seconds: Int, play: fn(net.Port) fails E) {
  program = Env.get("PROGRAM") else panic("PROGRAM isn't set")
  port = settings.port("PORT") else panic("PORT isn't set")
  command =
    exec.any_program(program, ["--listen", "127.0.0.1:{port}", "--turn-seconds", "{turn_seconds}"])
  :started(server) = exec.start(command, exec.Start { output: :pipe, error: :inherit })
    else panic("the server didn't start")
  if Exec.stream(server, :output)?.next() is none { panic("the server didn't start") }
  play(port)
  if exec.stop(server, :term, 10s) is not :exited(0) { panic("the server didn't stop cleanly") }
}
