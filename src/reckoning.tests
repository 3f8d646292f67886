import ./balance { Weights }
import ./command

const sample: Weights = [1, 2, 4, 5, 7, 9]

// Plays each line for the merchant whose turn it is.
fn played(names: [Text], lines: Str) -> Game {
  var state = Game.new(names, sample, [:baker, :brewer, :dyer])
  for line in lines.lines() {
    seat = state.turn.seat
    match command.parse(line) {
      :play(move) => state.play(seat, move)
      :leave => state.depart(seat)
      else => panic("not a move: {line}")
    }
  }

  state
}

test "the reckoning says when each claim became certain" {
  finished = played(["ann", "bob"], """
    weigh ginger vs 4
    claim 10 saffron
    weigh saffron vs ginger 5
    claim 11 ginger pepper
    weigh anise vs 1
    claim 13 ginger saffron
    weigh cumin vs 2
    claim 10 cumin saffron
    weigh mace vs 5
    pass
    weigh mace vs pepper 1
    claim 10 anise saffron
    """)
  expect report(finished) == """
    == The reckoning ==
    The sacks weighed: anise 1, cumin 2, ginger 4, mace 5, pepper 7, saffron 9.
    ann has 1 coin.
      Round 1: saffron as 10 lb was wrong.
        Certain to fail from the start.
      Round 2: ginger + saffron as 13 lb was exact.
        A gamble until the verdict: 20 of 120 possible sets of weights made it exact.
      Still palmed from round 3: mace = 5
    bob has 4 coins.
      Round 1: ginger + pepper as 11 lb was exact.
        A gamble until the verdict: 240 of 3,360 possible sets of weights made it exact.
      Round 2: cumin + saffron as 10 lb was wrong.
        Certain to fail since round 2, from their own weighing: cumin = 2
      Round 3: anise + saffron as 10 lb was exact.
        Certain since round 3, from ann's revealed palm: anise = 1
      Still palmed from round 3: mace < pepper + 1
    bob wins!
    """
}

test "a claim can be settled by its maker's weighing, a rival's tip or a rival's claim" {
  text = report(played(["ann", "bob"], """
    weigh anise cumin vs 5
    claim 10 anise cumin
    weigh anise ginger vs 5
    claim 10 anise cumin
    weigh mace vs 1
    claim 11 anise ginger
    weigh mace vs 1
    claim 10 anise saffron
    weigh mace vs 1
    claim 11 anise saffron
    leave
    """))
  expect text.contains("since round 1, from their own weighing: anise + cumin < 5\n")
  expect text.contains("since round 1, from watching ann weigh anise + cumin vs nothing, with a")
  expect text.contains("since round 2, from bob's claim: anise + saffron = 10\n")
}

test "a merchant who left can't win, and a tie is shared" {
  text = report(played(["ann", "bob"], "weigh mace vs 1\nclaim 10 mace\nleave"))
  expect text.ends_with("bob has 0 coins, but left.\nann wins!")

  idle_turns = "weigh mace vs 1\npass\n".repeat(36)
  expect report(played(["ann", "bob", "cy"], idle_turns))
    .ends_with("\nann and bob and cy share the win.")
}
