// Tests that a shutdown stops the games, through the real main.
import tasks
import server/scenarios { send_sigterm, wait, write_bytes }
import ./scene { glance, last_words, lopsided, say, start_game, with_server }
import ./wording { goodbye, shutting_down, you_leave }

// Both players are partway through a line at SIGTERM, and only the sender finishes theirs. Returns
// what each is told from then on.
fn finish_in_shutdown(sender: Str, line: Str, rival: Str) -> (Text, Text) {
  for player in [sender, rival] { _ = glance(player) }
  _ = write_bytes(sender, line[..2], 1ms)
  _ = write_bytes(rival, "lo", 1ms)
  tasks.all(send_sigterm, () => {
    wait(300ms)
    (last_words(sender, "{line[2..]}\n"), last_words(rival, ""))
  }).1
}

test "a line that's finished during a shutdown doesn't move in a game or leave it" with scenarios {
  line = each("leave", lopsided, "quit")
  with_server(() => {
    [first, second] = start_game(["ann", "bob"]).players else panic("two play")
    (reply, news) = finish_in_shutdown(first, line, second)
    expect reply == if line == "quit" { goodbye } else { shutting_down }
    expect news == shutting_down
  })
}

test "a game's last pass names no winner during a shutdown" with scenarios {
  with_server(() => {
    players = start_game(["ann", "bob"]).players
    for turn in 0..23 { _ = say(players[turn % 2], "{lopsided}\npass") }
    _ = say(players[1], lopsided)
    expect finish_in_shutdown(players[1], "pass", players[0]) == (shutting_down, shutting_down)
  })
}

test "no game starts during a shutdown" with scenarios {
  with_server(() => {
    for player in ["ann", "bob"] { _ = say(player, "join {player}") }
    expect finish_in_shutdown("ann", "start", "bob") == (shutting_down, shutting_down)
  })
}

test "a line that changes no game is still answered during a shutdown" with scenarios {
  (line, reply) = each(
    ("leave", you_leave),
    ("look", "Table bazaar is waiting for someone to say start. Seated: ann, bob.\n"),
    ("dance", "! That isn't a command. Try: help\n"),
  )
  with_server(() => {
    for player in ["ann", "bob"] { _ = say(player, "join {player}") }
    expect finish_in_shutdown("ann", line, "bob").0 == reply + shutting_down
  })
}
