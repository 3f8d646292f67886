// Tests what a merchant who gives up is shown.
import tasks
import server/scenarios { close, wait }
import ./scene {
  Dealt, between, glance, hear, key_in, lopsided, say, start_rehearsed, with_server, with_turns_of,
}
import ./wording {
  cy_alone, goodbye, heading_for, leaving_with_part, part_must_wait, play_again, you_leave,
  your_turn,
}

test "a merchant who gives up against the house is shown the weights, and frees the table"
    with scenarios {
  with_server(() => {
    dealt = start_rehearsed(["ann", "apprentice"], each(0..4))
    expect dealt.heard["ann"].ends_with("{your_turn}\n")
    expect say("ann", "leave") == leaving_with_part("ann", dealt.weights)
    expect say("ann", "join cy") == cy_alone
  })
}

test "a merchant who gives up has their claims judged, and hears nothing of their rivals"
    with scenarios {
  with_server(() => {
    dealt = start_rehearsed(["ann", "master", "master"], each(0..3))
    pounds = between(say("ann", "look"), "Order: ", " lb")
    anise = dealt.weights[0]
    sign = if anise < 5 { "<" } else if anise == 5 { "=" } else { ">" }
    expect say("ann", "weigh a vs 5").contains(": anise {sign} 5\n")
    expect say("ann", "claim {pounds} anise").ends_with("-- Round 2 of 12: {your_turn}\n")
    expect say("ann", "leave") == """
      {you_leave}{heading_for(dealt.weights)}ann has -2 coins, but left.
        Round 1: anise as {pounds} lb was wrong.
          Certain to fail from the start.

      """
  })
}

test "the merchant who stays gets the whole reckoning, which agrees with the leaver's part"
    with scenarios {
  with_server(() => {
    dealt = start_rehearsed(["ann", "bob"], each(0..4))
    is_bob_first = dealt.players[0] == "bob"
    if is_bob_first { _ = say("bob", "weigh a c g vs 1\npass") }
    _ = hear("ann")
    _ = say("ann", "weigh a c g vs 1")
    _ = hear("bob")

    palmed = "  Still palmed from round 1: anise + cumin + ginger > 1\n"
    expect say("ann", "leave") == leaving_with_part("ann", dealt.weights) + palmed
    hers = "ann has 0 coins, but left.\n{palmed}"
    accounts = if is_bob_first {
      "bob has 0 coins.\n{palmed}{hers}"
    } else {
      "{hers}bob has 0 coins.\n"
    }

    expect hear("bob") == """
      ann is out of the game.
      {heading_for(dealt.weights)}{accounts}bob wins!
      {play_again}
      """
    expect hear("ann") == ""
  })
}

test "there's no part for quitting, or for leaving after the reckoning" with scenarios {
  set_time_limit(120s)
  with_server(() => {
    var heard = start_rehearsed(["ann", "master"]).heard["ann"]
    if each(true, false) {
      expect say("ann", "quit") == goodbye
    } else {
      while not heard.contains("To play again") { heard = say("ann", "weigh a c g vs 1\npass") }
      expect say("ann", "leave") == you_leave
    }
  })
}

test "while others play on, a merchant's part waits, however the game then ends" with scenarios {
  ending = each("leave", "quit", "rounds")
  with_server(() => {
    dealt = start_rehearsed(["ann", "bob", "cy"], each(0..3))
    expect say("ann", "leave") == you_leave + part_must_wait
    stayers = dealt.players.filter(player => player != "ann")
    for turn in 0..23 { _ = say(stayers[turn % 2], "{lopsided}\npass") }
    expect hear("ann") == ""
    _ = say(stayers[1], if ending == "rounds" { "{lopsided}\npass" } else { ending })
    expect you_leave + hear("ann") == leaving_with_part("ann", dealt.weights)

    // It's only sent once.
    _ = say(stayers[0], "invite apprentice\nstart\nleave")
    expect hear("ann") == ""
  })
}

test "a merchant who's cut off may yet play on, so a part waits until the game is abandoned"
    with scenarios {
  with_server(() => {
    dealt = start_rehearsed(["ann", "bob", "master", "master"])
    close("bob")
    _ = hear("ann")
    expect say("ann", "leave") == you_leave + part_must_wait
    wait(100s)
    expect glance("ann") == ""
    wait(150s)
    expect you_leave + glance("ann") == leaving_with_part("ann", dealt.weights)
  })
}

test "a merchant who takes another seat isn't shown an earlier table's weights" with scenarios {
  with_server(() => {
    _ = start_rehearsed(["ann", "bob", "cy"])
    expect say("ann", "leave\njoin ann docks")
      == "{you_leave}{part_must_wait}ann joins table docks. Seated: ann.\n"
    for player in ["di", "ed"] { _ = say(player, "join {player} docks") }
    _ = say("ann", each("look", "leave", "start", "start\nleave"))
    expect say("bob", "leave").contains("bob has 0 coins, but left.")
    expect hear("ann") == ""
  })
}

test "a join or a rejoin that's refused doesn't forgo a part" with scenarios {
  with_server(() => {
    dealt = start_rehearsed(["ann", "bob", "cy"], each(0..3))
    _ = say("ann", "leave")
    expect say("ann", "join ann")
      == "! That table is in the middle of a game. To open another, say: join NAME TABLE\n"
    expect say("ann", "rejoin {key_in(dealt.heard["ann"])}") == "! No seat has that key.\n"
    _ = say("bob", "leave")
    expect you_leave + hear("ann") == leaving_with_part("ann", dealt.weights)
  })
}

test "a part that had to wait only shows a palm if it's still hidden when the game ends"
    with scenarios {
  is_revealed = each(false, true)
  with_server(() => {
    Dealt { weights, players, .. } = start_rehearsed(["ann", "bob", "cy"])
    (a, b, c) = (players[0], players[1], players[2])
    _ = say(a, "weigh a c g vs 1\nleave")
    _ = say(b, "{lopsided}\npass")
    if is_revealed { _ = say(c, "{lopsided}\npass") }

    palm = "anise + cumin + ginger > 1\n"
    expect say(b, "leave").contains("{a}'s palm from round 1 is revealed: {palm}") == is_revealed
    palmed = if is_revealed { "" } else { "  Still palmed from round 1: {palm}" }
    expect you_leave + hear(a) == leaving_with_part(a, weights) + palmed
  })
}

test "a person with two seats can't give up one to learn the weights for the other" with scenarios {
  with_server(() => {
    dealt = start_rehearsed(["ann", "bob", "master"])
    key = key_in(dealt.heard["bob"])
    expect not say("ann", "leave\nrejoin {key}\nlook\nclues").contains("The sacks weighed")
    expect say("ann", "leave") == leaving_with_part("bob", dealt.weights)
  })
}

test "a game ends as usual if a merchant who was waiting for their part has gone" with scenarios {
  with_server(() => {
    dealt = start_rehearsed(["ann", "bob", "cy"])
    expect say("ann", "leave\nquit") == "{you_leave}{part_must_wait}{goodbye}"
    _ = hear("bob")
    expect say("bob", "leave") == leaving_with_part("bob", dealt.weights)
    expect hear("cy").ends_with("cy wins!\n{play_again}")
  })
}

test "a merchant whom the clock puts out is shown their part, without asking" with scenarios {
  with_turns_of(2, () => {
    dealt = start_rehearsed(["ann", "apprentice"], each(0..4))
    wait(5s)
    heard = dealt.heard["ann"] + glance("ann")
    expect heard.count("ann's time is up.") == 2
    expect heard.ends_with("ann's time is up.\n{leaving_with_part("ann", dealt.weights)}")
  })
}

test "the clock doesn't give the weights away while others play on" with scenarios {
  is_cut_off = each(false, true)
  with_server(() => {
    dealt = start_rehearsed(["ann", "bob", "cy"])
    if is_cut_off { close("ann") }
    for turn in 0..6 {
      player = dealt.players[turn % 3]
      if player == "ann" { wait(120s) } else { _ = say(player, "{lopsided}\npass") }
    }

    // For a merchant who was cut off, this is a new connection.
    expect hear("ann").ends_with(
      if is_cut_off { "say: help\n" } else { "time is up.\n{you_leave}{part_must_wait}" }
    )
    _ = say("bob", "quit")
    heard = hear("ann")
    if is_cut_off {
      expect heard == ""
    } else {
      expect you_leave + heard == leaving_with_part("ann", dealt.weights)
    }
  })
}

test "of merchants who leave at once, each gets one reckoning, and the last gets all of it"
    with scenarios {
  count = each(2, 3)
  with_server(() => {
    dealt = start_rehearsed(["ann", "bob", "cy"][..count])
    heard = simulate(only: [], () => tasks.map(dealt.players, player => {
      say(player, "leave") + hear(player)
    }))

    expect heard.all(text => text.count(heading_for(dealt.weights)) == 1)
    expect heard.count(text => text.ends_with("wins!\n{play_again}{you_leave}")) == 1
    expect heard.count(text => text.contains(you_leave + part_must_wait)) == count - 2
    leavers = dealt.players.filter(
      player => heard.any(
        text => text.replace(part_must_wait, "").ends_with(leaving_with_part(player, dealt.weights))
      )
    )
    expect leavers.size == count - 1
  })
}

test "a merchant whose part has to wait is told so, and one whose part doesn't isn't"
    with scenarios {
  with_server(() => {
    dealt = start_rehearsed(["ann", "bob", "cy"], each(0..3))
    expect say("ann", "leave") == you_leave + part_must_wait
    _ = hear("bob")
    expect say("bob", "leave") == leaving_with_part("bob", dealt.weights)
    expect you_leave + hear("ann") == leaving_with_part("ann", dealt.weights)
  })
}

test "a merchant whom the clock puts out is told that their part has to wait" with scenarios {
  with_turns_of(2, () => {
    dealt = start_rehearsed(["ann", "bob", "cy"], each(0..3))
    for turn in 0..36 {
      player = dealt.players[turn % 3]
      if player != "ann" {
        _ = say(player, "weigh a c g vs 1\npass")
      } else if turn < 6 {
        wait(2s)
        expect glance("ann").ends_with("ann's time is up.\n{you_leave}{part_must_wait}")
          == (turn >= 3)
      }
    }

    expect you_leave + hear("ann") == leaving_with_part("ann", dealt.weights)
  })
}
