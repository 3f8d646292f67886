// Runs the built server on what a simulation can't show: many of the longest games over real
// sockets, all ending at once, a visitor during a slow reckoning, players who stop reading,
// house merchants who take time to think, and many players who give up at once.
import net
import tasks
import ./crowd
import ./player {
  Player, check_all_under, play_rounds, seat, start_pair, watch_the_clock, with_server,
}

const table_count = 4
const round_count = 12

fn play_longest_game(port: net.Port, table_name: Str, seat_count: Size) -> List<Player> {
  play_rounds(port, table_name, seat_count, round_count)
}

fn hear_reckoning(edit players: [Player]) {
  seat_count = players.size
  for edit player in players {
    _ = player.hear("== The reckoning ==")
    report = player.hear("share the win.")
    if report.count("Certain to fail from the start.") != seat_count * round_count {
      panic("a wrong reckoning: {report}")
    }
  }
}

// While the reckoning is being worked out, a visitor comes and goes enough to overflow an outbox.
fn outlast_a_visitor(port: net.Port) {
  long_name = "y".repeat(20)
  var visitor = seat(port, long_name, "elsewhere"), players = play_longest_game(port, long_name, 4)
  visitor.say("leave\njoin {long_name} {long_name}\n".repeat(700) + "dance")
  _ = visitor.hear("That isn't a command")
  hear_reckoning(edit players)
  for edit player in players {
    player.say("clues")
    _ = player.hear("There's no game")
  }
}

// The sleeper reads nothing, while a visitor comes and goes until the buffers between them fill.
fn outlast_a_sleeper(port: net.Port) {
  long_name = "z".repeat(20)
  var sleeper = seat(port, "sleeper", long_name), visitor = seat(port, long_name, long_name)
  for _ in 0..2000 {
    visitor.say("leave\njoin {long_name} {long_name}\n".repeat(50) + "clues")
    _ = visitor.hear("There's no game")
  }

  while sleeper.socket.next() is some(bytes) { sleeper.unread.add(bytes.utf8_lossy()) }
  if not sleeper.unread.ends_with("You fell too far behind. Goodbye.\n") {
    panic("the sleeper wasn't told why it was dropped")
  }
}

fn rejoin(port: net.Port, name: Str, key: Str) -> Player {
  var player = Player { name, socket: net.connect("127.0.0.1", port) }
  player.say("rejoin {key}")
  _ = player.hear("{name} is back.")
  player
}

// The sleeper's outbox overflows with news of a rival whose seat keeps moving.
fn drop_a_merchant(port: net.Port) {
  var (sleeper, rival) = start_pair(port, "dropped")
  (sleeper_key, rival_key) = (sleeper.hear_key(), rival.hear_key())
  sleeper.stop_reading()
  for _ in 0..4000 { rival = rejoin(port, rival.name, rival_key) }
  while sleeper.socket.next() is not none {}
  _ = rival.hear("{sleeper.name} is cut off.")
  sleeper = rejoin(port, sleeper.name, sleeper_key)
  _ = sleeper.hear("your turn")
}

fn outlast_a_staller(port: net.Port) {
  began = Clock.monotonic()
  var (staller, rival) = start_pair(port, "stalled")
  staller.stop_reading()
  _ = rival.hear("{staller.name}'s time is up.")
  elapsed = Clock.monotonic() - began
  if not (2s <= elapsed < 10s) { panic("a turn of 2 seconds took {elapsed}") }
}

// A pass makes no news if it ends the game, so nothing else would wake the player's connection.
fn play_until_the_house_passes_last(port: net.Port) {
  var ann = seat(port, "ann", "solo")
  ann.invite("apprentice", 1)
  for _ in 0..40 {
    ann.say("start")
    :whole(heard) = tasks.within(30s, () => ann.idle()) else panic("there was no reckoning")
    check_all_under(1s, ann.waits)
    last_news = heard.cut_text("== The reckoning").0.lines().last() else panic("there was news")
    if last_news.starts_with("apprentice1 weighs") { return }
  }

  panic("the apprentice never had the last turn")
}

fn play_four_masters(port: net.Port) {
  var ann = seat(port, "ann", "masters")
  ann.invite("master", 4)
  ann.say("start")
  _ = ann.idle()
  check_all_under(1s, ann.waits)
}

// Twenty tables of masters start at once, while two people at another look and make no move.
fn outlast_the_masters(port: net.Port) {
  var idlers = List<Player>()
  for index in 0..20 {
    idlers.push(seat(port, "ann", "busy{index}"))
    idlers[index].invite("master", 4)
  }

  for idler in idlers { idler.say("start") }
  _ = tasks.all(
    () => tasks.each(edit idlers, (_, idler) => { _ = idler.idle() }),
    () => watch_the_clock(port, "quiet"),
  )
}

fn main() {
  with_server(120, port => {
    play_until_the_house_passes_last(port)
    play_four_masters(port)
    _ = tasks.map_index(table_count, index => {
      var players = play_longest_game(port, "t{index}", 5)
      hear_reckoning(edit players)
    })

    outlast_a_visitor(port)
    outlast_a_sleeper(port)
    drop_a_merchant(port)
  })

  with_server(2, port => {
    outlast_a_staller(port)
    outlast_the_masters(port)
    crowd.outlast_a_crowd(port, :separate, leaver_count: 32, seat_count: 5)
      .check_nobody_was_held_up()
  })
}
