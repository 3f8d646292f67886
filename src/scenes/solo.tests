// Tests games against house merchants.
import tasks
import server/scenarios { close }
import ../balance { Spice }
import ./scene {
  Opening, between, glance, hear, key_in, lopsided, refused, say, start_game, start_rehearsed,
  wait_until, with_server, with_turns_of,
}
import ./wording { cy_alone, leaving_with_part, play_again, ran_out, your_turn }

// Returns all that the player hears, from this opening to the end of the reckoning.
fn idle(player: Str, opening: Str) -> Text {
  var heard = Text(opening)
  for _ in 0..12 {
    if not heard.ends_with(play_again) { heard.add(say(player, "{lopsided}\npass")) }
  }

  expect heard.ends_with(play_again) and not heard.contains("\n!")
  heard
}

// The pans of each weighing that this merchant was seen to make.
fn weighings_by(name: Str, heard: Str) -> List<Text> {
  heard.lines().filter_map(line => Text((try line.strip_prefix("{name} weighs ")).cut(',').0))
}

// What the reckoning says of each claim. The person who idles has made none.
fn findings_in(heard: Str) -> List<Text> {
  heard.lines().filter_map(line => Text(try line.strip_prefix("    ")))
}

test "an apprentice weighs single sacks, only claims when it's certain, and plays again"
    with scenarios {
  set_time_limit(120s)
  with_server(() => {
    _ = say("ann", "join ann\ninvite apprentice")
    for _ in 0..2 {
      heard = idle("ann", say("ann", "start"))
      expect between(heard, "Order of play: ", ".") is "ann, apprentice1" | "apprentice1, ann"
      weighings = weighings_by("apprentice1", heard)
      expect not weighings.is_empty() and weighings.all(pans => not pans.contains("+"))
      expect not heard.contains("Wrong!") and not heard.contains("time is up")
      expect findings_in(heard).all(finding => finding.starts_with("Certain since"))
    }
  })
}

// An apprentice seldom gets to be sure by itself, so ann balances each sack against the last.
test "an apprentice that's shown every weight fills every order, and wins" with scenarios {
  set_time_limit(120s)
  with_server(() => {
    dealt = start_rehearsed(["ann", "apprentice"], each(1, 2))
    var heard = copy dealt.heard["ann"], last = ("", 0)
    for spice in Spice.all.sorted_by(each => dealt.weights[Int(each)]) {
      pounds = Int(dealt.weights[Int(spice)])
      heard.add(say("ann", "weigh {spice.name} vs {last.0} {pounds - last.1}\npass"))
      last = (spice.name, pounds)
    }

    heard = idle("ann", heard)
    findings = findings_in(heard)
    expect heard.count("apprentice1 offers") == 5 and heard.count("Exact!") == 5
    expect findings.size == 5 and findings.all(finding => finding.starts_with("Certain since"))
    expect heard.ends_with("apprentice1 wins!\n{play_again}")
  })
}

test "a master varies its first weighing, and only gambles at even odds or better" with scenarios {
  set_time_limit(120s)
  with_server(() => {
    _ = say("ann", "join ann\ninvite master")
    var first_palms = Set<Text>(), gambles = 0
    for _ in 0..8 {
      heard = idle("ann", say("ann", "start"))
      first_palms.add(between(heard, "master1's palm from round 1 is revealed: ", "\n"))
      for finding in findings_in(heard) {
        odds = finding.strip_prefix("A gamble until the verdict: ") else continue
        [exact, possible] = odds.replace(",", "").words().filter_map(word => word.to_int())
          else panic("not odds: {odds}")
        expect 2 * exact >= possible
        gambles += 1
      }
    }

    expect first_palms.size > 3 and gambles > 0
  })
}

test "a house merchant's palm is hidden for a round, like a person's" with scenarios {
  set_time_limit(120s)
  with_server(() => {
    heard = idle("ann", start_game(["ann", "apprentice"]).heard["ann"])
    turn =
      between(heard, "-- Round 1 of 12: apprentice1's turn.\n", "apprentice1's palm from round 1")
    expect turn.starts_with("apprentice1 weighs ") and turn.count("with a hidden palm.") == 1
    expect turn.count("your turn") == 1
    expect between(heard, "apprentice1's palm from round 1", "apprentice1 weighs")
      .ends_with("\n-- Round 2 of 12: apprentice1's turn.\n")
  })
}

test "a game goes on while one person is left, and is abandoned when they leave" with scenarios {
  with_server(() => {
    weights = start_rehearsed(["ann", "master", "bob"], 1).weights
    _ = say("bob", "leave")
    expect say("ann", "look").contains("bob 0 (out)")
    for round in 2..=3 {
      expect say("ann", "{lopsided}\npass").ends_with("-- Round {round} of 12: {your_turn}\n")
    }

    expect say("ann", "leave") == leaving_with_part("ann", weights)
    expect say("cy", "join cy") == cy_alone
  })
}

test "a person who's cut off keeps the table until the clock puts them out" with scenarios {
  with_turns_of(3, () => {
    Opening { players, began, heard } = start_game(["ann", "apprentice"], [each(0..4)])
    close("ann")
    rejoin = "rejoin {key_in(heard["ann"])}"
    wait_until(began + 4500)
    expect say("cy", "join cy") == refused(:table_busy)
    if each(true, false) {
      (_, after) = say("ann", rejoin).cut_text("-- Round 2 of 12: {your_turn}\n")
      (listed, time) = (after else panic("it isn't her turn in round 2")).cut_text(ran_out)
      expect time == "2 seconds left.\n"
      clues = listed.lines()
      expect clues.size == if players[0] == "ann" { 1 } else { 2 }
      expect clues.last() is some(clue) and clue.contains("with a hidden palm")
    } else {
      wait_until(began + 10_000)
      expect say("ann", rejoin) == "! No seat has that key.\n"
      expect say("cy", "join cy") == cy_alone
    }
  })
}

test "a person who leaves as the house moves takes the game with them" with scenarios {
  set_time_limit(120s)
  with_server(() => {
    _ = start_game(["ann", "apprentice", "apprentice"])
    (_, joined) = simulate(
      only: [],
      () => tasks.all(() => say("ann", "{lopsided}\npass\nleave"), () => say("cy", "join cy")),
    )

    if joined != cy_alone {
      expect joined == refused(:table_busy) and say("cy", "join cy") == cy_alone
    }

    expect glance("ann") == "" and hear("cy") == ""
  })
}
