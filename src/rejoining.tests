// Tests losing a connection during a game, and coming back, through the real main.
import server/scenarios { close }
import ./scene { between, hear, open_game, say, with_server }

test "a brief loss of the connection doesn't lose the game" with scenarios {
  with_server(() => {
    heard = open_game(["ann", "bob"]).heard
    close("ann")
    expect hear("bob") == "ann is cut off.\n"
    key = between(heard["ann"], "say: rejoin ", "\n")
    expect say("ann", "rejoin {key}").starts_with("ann is back.\nOrder: ")
  })
}
