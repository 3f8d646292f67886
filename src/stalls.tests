// Tests the clock on each turn, through the real main.
import server/scenarios { wait }
import ./scene { between, hear, lopsided, say, start_game, with_server }

test "a merchant who is losing can't win by never moving" with scenarios {
  with_server(() => {
    [staller, rival] = start_game(["ann", "bob"]) else panic("two play")
    pounds = between(say(staller, "look"), "Order: ", " lb")
    _ = say(staller, "{lopsided}\nclaim {pounds} mace")
    for _ in 0..2 {
      _ = say(rival, "{lopsided}\npass")
      wait(121s)
    }

    expect say(rival, "leave").contains("{rival} wins!")
    expect not hear(staller).contains("{staller} wins!")
  })
}
