// Tests that a shutdown stops the games.
import sim
import tasks
import server/scenarios { checkpoint, send_sigterm, wait, write_bytes }
import ../plain { MerchantCount }
import ../steward
import ./scene { glance, hear, last_words, lopsided, say, start_game, with_server, with_turns_of }
import ./wording { goodbye, part_must_wait, shutting_down, you_leave }

test "a shutdown doesn't wait for an idle client" with scenarios {
  with_server(() => {
    _ = say("ann", "join ann")
    since = checkpoint()
    send_sigterm()
    expect since.exit_codes() == [0]
    elapsed_ms = checkpoint().at - since.at
    expect elapsed_ms < 1000
    expect hear("ann") == shutting_down
  })
}

test "a shutdown shows nobody the weights, even a merchant who is waiting for their part"
    with scenarios {
  with_server(() => {
    players = start_game(["ann", "bob", "cy"]).players
    expect say(players[0], "leave") == you_leave + part_must_wait
    for player in players { _ = glance(player) }
    since = checkpoint()
    send_sigterm()
    for player in players { expect last_words(player, "") == shutting_down }
    expect since.exit_codes() == [0]
  })
}

// At SIGTERM the sender is partway through this text, and each typist is partway through a line.
// Only the sender types any more. Returns what each is told from then on, with the sender first.
fn finish_in_shutdown(sender: Str, typed: Str, typists: [Str]) -> List<Text> {
  _ = glance(sender)
  _ = write_bytes(sender, typed[..2], 1ms)
  for typist in typists { _ = write_bytes(typist, "lo", 1ms) }
  since = checkpoint()
  (_, heard) = tasks.all(send_sigterm, () => {
    wait(300ms)
    var told: List<Text> = [last_words(sender, typed[2..])]
    for typist in typists { told.push(last_words(typist, "")) }
    told
  })

  expect since.exit_codes() == [0]
  heard
}

// A rival who isn't typing is disconnected at once, which mustn't hand the sender the game.
test "a line that's finished during a shutdown doesn't move in a game or leave it" with scenarios {
  (typed, typist_count) = (each("leave\n", "quit\n", "{lopsided}\n", "{lopsided}\npa"), each(0, 1))
  with_server(() => {
    [first, second] = start_game(["ann", "bob"]).players else panic("two play")
    heard = finish_in_shutdown(first, typed, [second[..]][..typist_count])
    expect heard[0] == if typed == "quit\n" { goodbye } else { shutting_down }
    expect heard[1..].all(news => news == shutting_down)
  })
}

test "a pass doesn't give a house merchant the turn during a shutdown" with scenarios {
  with_server(() => {
    _ = start_game(["ann", "apprentice"])
    expect say("ann", lopsided).starts_with("You weigh.")
    expect finish_in_shutdown("ann", "pass\nloo", []) == [shutting_down]
  })
}

test "a game's last pass names no winner during a shutdown" with scenarios {
  with_server(() => {
    players = start_game(["ann", "bob"]).players
    for turn in 0..23 { _ = say(players[turn % 2], "{lopsided}\npass") }
    _ = say(players[1], lopsided)
    expect finish_in_shutdown(players[1], "pass\n", [players[0]]) == [shutting_down, shutting_down]
  })
}

test "no game starts during a shutdown" with scenarios {
  with_server(() => {
    for player in ["ann", "bob"] { _ = say(player, "join {player}") }
    expect finish_in_shutdown("ann", "start\n", ["bob"]) == [shutting_down, shutting_down]
  })
}

test "a line that changes no game is still answered during a shutdown" with scenarios {
  (line, reply) = each(
    ("leave", you_leave),
    ("look", "Table bazaar is waiting for someone to say start. Seated: ann, bob.\n"),
    ("dance", "! That isn't a command. Try: help\n"),
  )
  with_server(() => {
    for player in ["ann", "bob"] { _ = say(player, "join {player}") }
    expect finish_in_shutdown("ann", "{line}\n", ["bob"])[0] == reply + shutting_down
  })
}

test "a merchant who quits during a shutdown doesn't hand the game to the other" with scenarios {
  with_server(() => {
    for player in start_game(["ann", "bob"]).players { _ = write_bytes(player, "qui", 1ms) }
    (_, heard) = tasks.all(send_sigterm, () => {
      wait(100ms)
      [say("ann", "t"), say("bob", "t")]
    })

    expect heard.all(text => text == goodbye)
  })
}

test "whatever merchants are doing, a shutdown puts none of them out and ends no game" (
  count: MerchantCount,
) with scenarios {
  with_server(() => {
    players = start_game(["ann", "bob", "cy", "di", "ed"][..count]).players

    // Each merchant sends some of this before the shutdown, and more in two pieces during it.
    typed = "look\n{lopsided}\npass\nclues\n"
    cuts = players.map(_ => List.filled_by(3, _ => Sim.below(typed.size + 1)).sorted())
    for seat, player in players { _ = write_bytes(player, typed[..cuts[seat][0]], 1s) }
    (_, heard) = tasks.all(send_sigterm, () => tasks.map_index(count, seat => {
      var text = ""
      for piece in 0..2 {
        wait(sim.one_of([10ms, 100ms, 500ms]))
        reply = write_bytes(players[seat], typed[cuts[seat][piece]..cuts[seat][piece + 1]], 500ms)
        text.add(reply.bytes().utf8_lossy())
        if reply.is_closed() { return text }
      }

      text + write_bytes(players[seat], "", 10s).bytes().utf8_lossy()
    }))

    for text in heard {
      expect not text.contains("is out of the game") and not text.contains("The reckoning")
    }
  })
}

test "no time runs out during a shutdown" with scenarios {
  with_turns_of(1, () => {
    players = start_game(["ann", "bob"]).players
    wait(2s)

    // An unfinished line keeps each connection open past the first merchant's last moment.
    for player in players { _ = write_bytes(player, "loo", 1ms) }
    (_, heard) = tasks.all(send_sigterm, () => {
      wait(2s)
      players.map(player => say(player, "k"))
    })

    for text in heard {
      expect text.contains("Orders left to fill") and not text.contains("time is up")
    }
  })
}

test "a house merchant's move isn't made if a shutdown begins while it waits or thinks"
    with scenarios {
  (is_taken_up, is_shut_down) = (each(true, false), each(true, false))
  scenarios.run(
    () => steward.serve_slowly(is_taken_up),
    () => {
      var heard = say("ann", "join ann\ninvite apprentice\nstart")
      if not heard.ends_with("apprentice1's turn.\n") { heard = say("ann", "{lopsided}\npass") }
      expect heard.ends_with("apprentice1's turn.\n")

      // An unfinished line keeps ann's connection open past the pause.
      _ = write_bytes("ann", "loo", 1ms)
      (_, later) = tasks.all(
        () => if is_shut_down { send_sigterm() },
        () => {
          wait(2500ms)
          glance("ann") + say("ann", "k")
        },
      )

      expect later.contains("Orders left to fill")
      expect later.contains("apprentice1 weighs") == not is_shut_down
    },
  )
}
