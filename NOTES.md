# Notes

## Open questions about the spec
None.

## Rules that must always hold
1. The balance tips by the true totals, including the palmed weight.
2. A sack's weight never changes during a game.
3. My claim is called certain only if every set of weights that fits my evidence agrees, and it's
   dated to the first moment when that was so.
4. Nobody else learns my palmed weight until a round later, and then everyone does.
5. I win an order only with sacks of exactly its weight, and no order is paid twice.
6. Every order can be filled.
7. Nobody plays my turn, and a merchant who leaves doesn't hold up the game.
8. Until the reckoning, nothing that I'm sent depends on the weights or on a rival's hidden palm,
   except through the tips and verdicts. That includes refusals.
9. The weights, the orders and the order of play are drawn by chance, and apart from each other. Any
   of the 60,480 deals is as likely as another.
10. My move is recorded as I made it, and what has happened is never changed or forgotten.
11. Time that the server spends on a reckoning never gets me dropped for falling behind.
12. A shutdown abandons the games under way. It puts nobody out, and names no winner.
13. Nobody can hold up a turn beyond its time, and nobody's turn runs out early.
14. Only my key takes my seat, and nobody else is ever sent it.
15. When I come back, I can learn just what I'd have known had I stayed, and the reckoning judges me
    on that.

## Other rules that a player would notice
- A player's evidence is the rules, and what the server has told them or would on their return.
  That includes a tip whose palm is still hidden, and the verdict on anyone's earlier claim. It
  leaves out guesses about why a rival acted as they did.
- Onlookers aren't told which pan a palm is on until it's revealed.
- A player may claim without being certain. The reckoning calls that a gamble, even if it was right.
- A game has three more orders than merchants, and up to three are open at once. An order stays open
  after a wrong claim.
- Brass weights are never used up. A weighing needs at least one sack, and a pan may be empty.
- Coins can go below zero. Merchants who tie share the win.
- A wrong claim is judged too. It's "certain to fail" if no set of weights that fit the evidence
  could have filled the order.
- A turn that runs out is a lost turn even if its merchant had weighed. The clocks stop at a
  shutdown.
- Palms that are still hidden when the game ends are shown in the reckoning.
- Leaving, quitting or being put out is final for that game. That merchant can't win, and isn't sent
  the reckoning. Their last palm is still revealed on time. The game ends if only one merchant is
  left.
- A merchant who comes back gets every clue, the orders, the coins and whose turn it is. Other news
  that they missed isn't repeated, such as a warning, who made a claim, or who has left.
- A connection that's lost before a game, or once its last turn has ended, frees its seat.
- Anyone may join a table that has a free seat and no game under way. A game lasts until its
  reckoning is sent. The merchants stay seated after that, and may start another.
- Case is ignored, and `+` counts as a space. A merchant's or a table's name is 1 to 20 letters or
  digits, and a merchant's is unique at its table. A merchant can't be named `you`.
- A refused line gets a reply that begins with `!`. It doesn't cost the turn or close the connection.
- A line may have 1,024 bytes. A longer one is refused when it ends.
- A client is dropped if it falls 64 KB behind in reading, or is silent for 30 minutes without a
  seat.
