// Tests how a line is read, and which refusal a bad one gets.
import server/scenarios { wait, write_bytes }
import ../words
import ./scene { glance, hear, refused, say, start_game, with_server, with_turns_of }

test "a bad line is refused, and the connection carries on" with scenarios {
  with_server(() => {
    expect hear("ann") == "{words.welcome}\n"
    expect say("ann", "dance") == refused(:unknown_command)
    expect say("ann", "x".repeat(5000)) == refused(:line_too_long)
    expect say("ann", "leave") == refused(:not_seated)
    expect say("ann", " ") == ""
    expect say("ann", "help") == "{words.help}\n"
  })
}

test "a merchant who is partway through an over-long line is still warned" with scenarios {
  with_turns_of(32, () => {
    staller = start_game(["ann", "bob"]).players[0]
    _ = write_bytes(staller, "x".repeat(each(1025, 1026, 2000, 2048, 2049, 100_000)), 1ms)
    wait(2s)
    expect glance(staller) == "30 seconds left.\n"
    expect say(staller, "pass") == refused(:line_too_long)
    expect say(staller, "pass") == refused(:weigh_first)
  })
}
