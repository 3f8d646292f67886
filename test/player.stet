// Helpers for the scripts that play on the built server.
import exec
import net
import settings
import sockets { Sockets }
import tasks

pub data Wait { what: Text, began: MonotonicTime, ended: MonotonicTime }

pub fn check_all_under(limit: Duration, waits: [Wait]) {
  for wait in waits {
    if wait.ended - wait.began >= limit { panic("{wait.what} took {wait.ended - wait.began}") }
  }
}

pub data Player { name: Text, socket: net.Conn, unread: Text = "", waits: List<Wait> = [] }

pub fn Player.say(self, line: Str) { @socket.add("{line}\n".bytes) }

// Returns all that arrives before the marker.
pub fn Player.hear(edit self, marker: Str) -> Text {
  while not @unread.contains(marker) {
    bytes = @socket.next() else panic("{@name} was disconnected before `{marker}`")
    @unread.add(bytes.utf8_lossy())
  }

  text = replace(edit @unread, "")
  (before, after) = text.cut_text(marker)
  @unread = after else panic("the marker has arrived")
  before
}

// The same, but it's timed.
pub fn Player.wait_for(edit self, marker: Str) -> Text {
  began = Clock.monotonic()
  heard = @hear(marker)
  @note_wait(began, marker)
  heard
}

fn Player.note_wait(edit self, began: MonotonicTime, marker: Str) {
  @waits.push(Wait { what: "{@name}'s wait for `{marker}`", began, ended: Clock.monotonic() })
}

pub fn Player.hear_key(edit self) -> Text {
  _ = @hear("say: rejoin ")
  @hear("\n")
}

// Asks for more than the buffers hold, so that the server's task for this player is stuck sending.
pub fn Player.stop_reading(self) { @say("help\n".repeat(12_000)) }

// The server's helper threads are shared out by address, so this affects who waits for whom.
pub type Address = same | separate

fn connect(port: net.Port, address: Address) -> net.Conn {
  if address == :same { return net.connect("127.0.0.1", port) }
  own = List.filled_by(3, _ => "{1 + Random.below(254)}").join(".")
  :ok(socket) = Sockets.open(:ipv4) else panic("there's no socket")
  if Sockets.bind(socket, net.any_host("127.{own}"), 0) is not :done
      or Sockets.connect(socket, "127.0.0.1", port) is not :connected {
    panic("couldn't connect from 127.{own}")
  }

  socket
}

pub fn seat(port: net.Port, name: Str, table_name: Str, address: Address = :same) -> Player {
  var player = Player { name, socket: connect(port, address) }
  player.say("join {name} {table_name}")
  _ = player.hear("{name} joins table")
  player
}

// Every turn has a weighing and a claim that rule out no deal, so the reckoning has to try each
// deal against every event.
pub fn play_rounds(
  port: net.Port,
  table_name: Str,
  seat_count: Size,
  rounds: Int,
  address: Address = :same,
  weighing: Str = "weigh anise cumin ginger mace pepper saffron vs 5",
) -> List<Player> {
  var players = List<Player>()
  for index in 0..seat_count { players.push(seat(port, "p{index}", table_name, address)) }
  players[0].say("start")
  _ = players[0].hear("Order of play: ")
  names = players[0].hear(".").split_text(", ").map(name => Text(name))
  _ = players[0].hear("New order: ")
  pounds = players[0].hear(" lb")
  for _ in 0..rounds {
    for name in names {
      edit player = players.first_where(each => each.name == name) else panic("{name} isn't seated")
      _ = player.hear("your turn")
      player.say("{weighing}\nclaim {pounds} mace")
      _ = player.hear("Wrong!")
    }
  }

  players
}

pub fn Player.invite(edit self, kind: Str, count: Int) {
  for number in 1..=count {
    @say("invite {kind}")
    _ = @hear("{kind}{number} joins table")
  }
}

// Plays without learning anything, and returns all that was heard before the last line of the
// reckoning. Each turn is timed, and so is the reckoning.
pub fn Player.idle(edit self) -> Text {
  var heard = "", since = Clock.monotonic()
  loop {
    line = @hear("\n")
    if line.starts_with("To play again") { return heard }
    heard.add("{line}\n")
    if line.starts_with("-- Round") or line.starts_with("== The reckoning") {
      @note_wait(since, line)
      since = Clock.monotonic()
    }

    if line.contains("your turn") { @say("weigh a c g vs 1\npass") }
  }
}

// Starts a game of two, and returns its merchants in their order of play.
pub fn start_pair(port: net.Port, table_name: Str) -> (Player, Player) {
  var ann = seat(port, "a".repeat(20), table_name), bob = seat(port, "b".repeat(20), table_name)
  ann.say("start")
  if ann.hear("The sacks").contains("Order of play: {ann.name}") { (ann, bob) } else { (bob, ann) }
}

// Two people look and make no move until a turn of 2 seconds runs out, which has to be on time.
pub fn watch_the_clock(port: net.Port, table_name: Str) {
  not_begun = Clock.monotonic()
  var (looker, _rival) = start_pair(port, table_name)
  begun = Clock.monotonic()
  var heard = ""
  while not heard.contains("time is up") {
    _ = tasks.sleep(20ms)
    asked = Clock.monotonic()
    looker.say("look")
    heard = looker.hear("Coins: ")
    waited = Clock.monotonic() - asked
    if waited > 250ms { panic("a look took {waited}") }
  }

  ended = Clock.monotonic()
  if ended - not_begun < 2s or ended - begun > 2250ms {
    panic("a turn of 2 seconds took {ended - begun}")
  }
}

pub fn with_server<E>(turn_seconds: Int, play: fn(net.Port) fails E) {
  program = Env.get("PROGRAM") else panic("PROGRAM isn't set")
  port = settings.port("PORT") else panic("PORT isn't set")
  command =
    exec.any_program(program, ["--listen", "127.0.0.1:{port}", "--turn-seconds", "{turn_seconds}"])
  :started(server) = exec.start(command, exec.Start { output: :pipe, error: :inherit })
    else panic("the server didn't start")
  if Exec.stream(server, :output)?.next() is none { panic("the server didn't start") }
  play(port)
  if exec.stop(server, :term, 10s) is not :exited(0) { panic("the server didn't stop cleanly") }
}
