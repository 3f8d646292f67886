// Tests how a line is read, and which refusal a bad one gets.
import server/scenarios { wait, write_bytes }
import ../order { Order }
import ../words
import ./scene {
  Opening, glance, hear, lopsided, refused, say, start_game, with_server, with_turns_of,
}

test "a bad line is refused, and the connection carries on" with scenarios {
  with_server(() => {
    expect hear("ann") == "{words.welcome}\n"
    expect say("ann", "dance") == refused(:unknown_command)
    expect say("ann", "x".repeat(5000)) == refused(:line_too_long)
    expect say("ann", "leave") == refused(:not_seated)
    expect say("ann", " ") == ""
    expect say("ann", "help") == "{words.help}\n"
  })
}

test "a line may have 1,024 bytes before its newline, and no more" with scenarios {
  with_server(() => {
    expect say("ann", "join ann".pad_end(1025)) == "! That line is too long.\n"
    expect say("ann", "join ann".pad_end(1024)) == "ann joins table bazaar. Seated: ann.\n"
  })
}

test "a claim's weight is checked last, unless no order could ever have it" with scenarios {
  no_such_order = "! No open order has that weight.\n"
  with_server(() => {
    expect say("ann", "claim 9 a") == no_such_order
    expect say("ann", "claim 10 a") == "! You aren't at a table. Say: join NAME\n"

    Opening { players, heard, .. } = start_game(["ann", "bob"])
    closed = Order.all.first_where(order => not heard["ann"].contains("order: {order.pounds} lb"))
      else panic("only three are open")
    line = "claim {closed.pounds} a"
    expect say(players[1], line) == "! It isn't your turn.\n"
    expect say(players[0], line) == "! You have to weigh first.\n"
    _ = say(players[0], lopsided)
    expect say(players[0], line) == no_such_order
  })
}

test "a merchant who is partway through an over-long line is still warned" with scenarios {
  with_turns_of(32, () => {
    staller = start_game(["ann", "bob"]).players[0]
    _ = write_bytes(staller, "x".repeat(each(1025, 1026, 2000, 2048, 2049, 100_000)), 1ms)
    wait(2s)
    expect glance(staller) == "30 seconds left.\n"
    expect say(staller, "pass") == refused(:line_too_long)
    expect say(staller, "pass") == refused(:weigh_first)
  })
}
