// Tests what each merchant is told as a game is played.
import server/scenarios
import ../order { Order }
import ../plain
import ./scene {
  Dealt, Opening, between, hear, lopsided, names_of, refused, say, start_game, start_rehearsed,
  with_server,
}
import ./wording { claim_prompt, play_again, your_turn }

test "a rival is told the palm a round later, and not before" with scenarios {
  with_server(() => {
    [first, second] = start_game(["ann", "bob"]).players else panic("two play")
    expect say(first, lopsided) == """
      You weigh. The left pan sinks: anise + cumin + ginger > 2
      {claim_prompt}

      """
    expect say(first, "pass") == "-- Round 1 of 12: {second}'s turn.\n"
    expect hear(second) == """
      {first} weighs anise + cumin + ginger vs nothing, with a hidden palm. The left pan sinks.
      -- Round 1 of 12: {your_turn}

      """
    expect say(second, "weigh vs mace 5")
      .starts_with("You weigh. The right pan sinks: nothing < mace + 5\n")
    expect say(second, "pass") == """
      {first}'s palm from round 1 is revealed: anise + cumin + ginger > 2
      -- Round 2 of 12: {first}'s turn.

      """
  })
}

// Each turn has a different palm from the four before it.
fn brass_on(turn: Int) -> Int { 1 + turn % 5 }

fn equation_on(turn: Int) -> Text { "anise + cumin + ginger > {brass_on(turn)}" }

const watched = "anise + cumin + ginger vs nothing, with a hidden palm. The left pan sinks."

// What `player` should be told by `clues`, just after the weighing of turn `now`.
fn clues_for(player: Str, players: [Text], now: Int) -> Text {
  lines = List.filled_by(now + 1, turn => {
    weigher = players[turn % players.size]
    if turn + players.size <= now {
      "{equation_on(turn)}\n"
    } else if weigher == player {
      "{equation_on(turn)}  (only you know this)\n"
    } else {
      "{weigher} weighed {watched}\n"
    }
  })

  lines.join("")
}

test "every seat is told its own palm at once, and each rival's a round later" with scenarios {
  count = each(2..6)
  with_server(() => {
    players = start_game(["ann", "bob", "cy", "di", "ed"][..count]).players
    for turn in 0..2 * count {
      (weigher, next) = (players[turn % count], players[(turn + 1) % count])
      expect say(weigher, "weigh anise cumin ginger vs {brass_on(turn)}")
        == "You weigh. The left pan sinks: {equation_on(turn)}\n{claim_prompt}\n"
      for player in players {
        is_weigher = player == weigher
        expect hear(player) == if is_weigher { "" } else { "{weigher} weighs {watched}\n" }
        expect say(player, "clues") == clues_for(player, players, turn)
        expect say(player, "look")
          .ends_with(if is_weigher { "{claim_prompt}\n" } else { "{weigher}'s turn.\n" })
        if not is_weigher { expect say(player, "pass") == refused(:not_your_turn) }
      }

      round = 1 + (turn + 1) / count
      revealed = if round == 1 {
        ""
      } else {
        "{next}'s palm from round {round - 1} is revealed: {equation_on(turn + 1 - count)}\n"
      }

      reply = say(weigher, "pass")
      for player in players {
        heard = if player == weigher { copy reply } else { hear(player) }
        whose = if player == next { your_turn } else { "{next}'s turn." }

        expect heard == "{revealed}-- Round {round} of 12: {whose}\n"
      }
    }
  })
}

test "when a merchant leaves, the others keep their own seats' secrets" with scenarios {
  leaver = each(0..5)
  with_server(() => {
    var players = start_game(["ann", "bob", "cy", "di", "ed"]).players
    gone = players.remove(leaver)
    _ = say(gone, "leave")
    for weigher in players {
      _ = hear(weigher)
      expect say(weigher, lopsided).starts_with("You weigh.")
      for rival in players.filter(player => player != weigher) {
        expect hear(rival).ends_with("{weigher} weighs {watched}\n")
      }

      _ = say(weigher, "pass")
    }

    expect hear(gone) == ""
  })
}

test "everyone hears a claim and its verdict" with scenarios {
  with_server(() => {
    Opening { players, heard, .. } = start_game(["ann", "bob"])
    (first, opening) = (players[0], heard["ann"])
    expect opening.count("New order: ") == 3
    pounds = between(opening, "New order: ", " lb")
    customer = between(opening, " lb for the ", ",")
    _ = say(first, lopsided)

    // No order is as light as a single sack.
    verdict = "{first} offers mace as {pounds} lb. Wrong! The {customer} fines them 2 coins.\n"
    expect say(first, "claim {pounds} mace").starts_with(verdict)
    expect hear(players[1]).contains(verdict)
  })
}

test "clues and look keep a palm secret too" with scenarios {
  with_server(() => {
    [first, second] = start_game(["ann", "bob"]).players else panic("two play")
    expect say(first, "clues") == "You have no clues yet.\n"
    _ = say(first, lopsided)
    _ = hear(second)
    expect say(first, "clues") == "anise + cumin + ginger > 2  (only you know this)\n"
    expect say(second, "clues")
      == "{first} weighed anise + cumin + ginger vs nothing, with a hidden palm. The left pan sinks.\n"

    overview = say(first, "look")
    expect overview.count("Order: ") == 3
    expect overview.ends_with("{claim_prompt}\n")
    pounds = between(overview, "Order: ", " lb")
    _ = say(first, "claim {pounds} mace")
    expect say(second, "look").ends_with("""
      Orders left to fill: 5. Coins: {first} -2, {second} 0.
      -- Round 1 of 12: {your_turn}

      """)

    _ = say(second, "weigh vs mace 5\npass")
    expect say(second, "clues") == """
      anise + cumin + ginger > 2
      mace is not {pounds}
      nothing < mace + 5  (only you know this)

      """
  })
}

test "after the last round everyone gets the same reckoning, and they can play again"
    with scenarios {
  with_server(() => {
    players = start_game(["ann", "bob"]).players
    pounds = between(say(players[0], "look"), "Order: ", " lb")
    _ = say(players[0], "{lopsided}\nclaim {pounds} mace")
    var ending = ""
    for turn in 1..24 { ending = say(players[turn % 2], "{lopsided}\npass") }

    report = between(ending + hear(players[1]), "== The reckoning ==", "To play again")
    expect report.contains("as {pounds} lb was wrong.\n    Certain to fail from the start.\n")
    expect report.ends_with("{players[1]} wins!\n")
    expect hear(players[0]).ends_with("{report}{play_again}")
    expect say("ann", "start").starts_with("The game begins.")
  })
}

test "five merchants fill every order, and each hears every verdict and the reckoning"
    with scenarios {
  with_server(() => {
    Dealt { weights, players, .. } = start_rehearsed(["m0", "m1", "m2", "m3", "m4"], 1)
    var coins = [0; 5], heard = List<Text>()

    // There are eight orders, and the fourth merchant's claim is wrong.
    for turn in 0..9 {
      (seat, is_exact) = (turn % 5, turn != 3)
      look = say(players[seat], "look")
      purses = List.filled_by(5, at => "{players[at]} {coins[at]}")
      expect look.contains("Coins: {purses.join(", ")}.\n")

      order = Order.from_name(between(look.cut_text("Order: ").1 else "", " for the ", ","))
        else panic("no order in: {look}")
      sacks = plain.subsets[1..].first_where(
        each => (plain.pounds_of(weights, each) == order.pounds) == is_exact
      ) else panic("it can be filled")
      reply = say(
        players[seat],
        "weigh anise cumin ginger vs {brass_on(turn)}\nclaim {order.pounds} {names_of(sacks)}",
      )
      coins[seat] += if is_exact { order.coins } else { -2 }

      offer = "{players[seat]} offers {names_of(sacks).replace(" ", " + ")} as {order.pounds} lb."
      verdict = if is_exact {
        "Exact! The {order.name} pays {order.coins} coins."
      } else {
        "Wrong! The {order.name} fines them 2 coins."
      }

      heard = players.map(player => if player == players[seat] { copy reply } else { hear(player) })
      expect heard.all(text => text.contains("{offer} {verdict}\n"))
    }

    report = between(heard[0], "== The reckoning ==", "To play again")
    expect heard.all(text => text.ends_with("{report}{play_again}"))

    // Each account ends with that merchant's last palm, which the others had yet to see.
    accounts = report.split_text("\nm").map(text => "m{text}")[1..]
    for seat, player in players {
      last_turn = if seat == 4 { 4 } else { seat + 5 }
      expect accounts[seat].starts_with("{player} has {coins[seat]} coin")
      expect accounts[seat].count("Still palmed") == 1
      expect accounts[seat].ends_with("from round {1 + last_turn / 5}: {equation_on(last_turn)}")
    }
  })
}

test "quitting passes the turn on, and the last merchant keeps the table" with scenarios {
  with_server(() => {
    [first, second, third] = start_game(["ann", "bob", "cy"]).players else panic("three play")
    expect say(second, lopsided) == refused(:not_your_turn)
    _ = say(first, "quit")
    expect hear(second).starts_with("{first} is out of the game.\n-- Round 1 of 12: your turn.")
    _ = say(second, "leave")
    expect hear(third).ends_with(play_again)
    expect say("di", "join di") == "di joins table bazaar. Seated: {third}, di.\n"
  })
}
