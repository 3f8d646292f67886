// Tests the clock on each turn, through the real main.
import sim
import server/scenarios { now, wait, write_bytes }
import ./plain { MerchantCount }
import ./scene { between, hear, lopsided, say, start_game, with_server }

test "a merchant who is losing can't win by never moving" with scenarios {
  with_server(() => {
    [staller, rival] = start_game(["ann", "bob"]) else panic("two play")
    pounds = between(say(staller, "look"), "Order: ", " lb")
    _ = say(staller, "{lopsided}\nclaim {pounds} mace")
    for _ in 0..2 {
      _ = say(rival, "{lopsided}\npass")
      wait(121s)
    }

    expect say(rival, "leave").contains("{rival} wins!")
    expect not hear(staller).contains("{staller} wins!")
  })
}

fn wait_until(ms: Int) { wait(Duration.from_ms(ms - now())) }

// Returns what has arrived already.
fn glance(player: Str) -> Text { write_bytes(player, "", 1ms).bytes().utf8_lossy() }

// Does something that doesn't end a turn.
fn fidget(player: Str) {
  lines: List<Text> = ["look", "clues", "help", "start", "join x", "nonsense", "", lopsided]
  typed = match Sim.below(4) {
    0 => "x".repeat(sim.one_of([1, 2000]))
    else => "{sim.one_of(lines)}\n"
  }

  _ = write_bytes(player, typed, 1ms)
}

// One merchant always moves in time, and watches. The rest fidget, and may move at the last moment.
test "whatever anyone does, a turn lasts until its merchant ends it or its time is up" (
  count: MerchantCount,
) with scenarios {
  turn_ms = 120_000
  with_server(() => {
    names = ["ann", "bob", "cy", "di", "ed"][..count]
    for name in names { _ = say(name, "join {name}") }
    var began = now()
    players = between(say("ann", "start"), "Order of play: ", ".").split_text(", ").list()
    watcher = sim.one_of(players)
    var present = copy players, late = Set<Text>()
    for turn in 0..3 * count {
      mover = players[turn % count]
      if not present.has(mover) or present.size < 2 { continue }
      rivals = present.filter(player => player != watcher)
      for _ in 0..Sim.below(4) {
        wait(Duration.from_ms(Sim.below(turn_ms / 5)))
        fidget(sim.one_of(rivals + ["stranger"]))
      }

      if present.size > 2 and Sim.below(6) == 0 {
        leaver = sim.one_of(rivals.filter(player => player != mover))
        _ = say(leaver, "\nleave")
        present.retain(player => player != leaver)
      }

      wait_until(began + turn_ms - 300)
      expect not glance(watcher).contains("time is up")
      if mover == watcher or Sim.below(3) == 0 {
        began = now()
        expect say(mover, "\n{lopsided}\npass").contains(prompt_after(players, present, turn))
        late.swap_remove(mover)
        continue
      }

      began += turn_ms
      wait_until(began + 100)
      is_out = not late.add(mover)
      if is_out { present.retain(player => player != mover) }
      heard = glance(watcher)
      expect heard.starts_with("{mover}'s time is up.\n")
      expect heard.contains("{mover} is out of the game.") == is_out
      expect heard.contains("{watcher} wins!") == (present.size == 1)
    }
  })
}

// How the mover is told of the turn that follows this one.
fn prompt_after(players: [Str], present: [Str], turn: Int) -> Text {
  var next = turn + 1
  while not present.has(players[next % players.size]) { next += 1 }
  "-- Round {1 + next / players.size} of 12: {players[next % players.size]}'s turn.\n"
}
