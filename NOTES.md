# Notes

## Rules that must always hold
1. The balance tips by the true totals, including the palmed weight.
2. A sack's weight never changes during a game.
3. My claim is called certain only if every set of weights that fits my evidence agrees, and it's
   dated to the first moment when that was so.
4. Nobody else learns my palmed weight until a round later, and then everyone does, even if I've
   left.
5. I win an order only with sacks of exactly its weight, and no order is paid twice.
6. Every order can be filled.
7. Nobody plays my turn, and a merchant who leaves doesn't hold up the game.
8. Until the reckoning, nothing that I'm sent depends on the weights or on a rival's hidden palm,
   except through the tips, the verdicts and the moves that rivals choose. That includes refusals,
   and which pan the palm is on.
9. The weights, the orders and the order of play are drawn by chance, and apart from each other. Any
   of the 60,480 deals is as likely as another.
10. My move is recorded as I made it, and what has happened is never changed or forgotten.
11. Time that the server spends on a reckoning never gets me dropped for falling behind.
12. A shutdown abandons the games under way. Once it has begun, no person, house merchant or clock
    changes a game, so it puts nobody out and names no winner.
13. Nobody can hold up a turn beyond its time, and nobody's turn runs out early.
14. Only my key takes my seat, and nobody else is ever sent it.
15. When I come back, I can learn just the evidence that I'd have had if I'd stayed, and the
    reckoning judges me on that.
16. A house merchant never cheats. Its moves depend only on chance and on what a person in its seat
    would have been told, which includes its own hidden palm.
17. An apprentice is never fined, and no house merchant passes when its evidence makes some offer
    sure to be exact.
18. A house merchant's thinking holds up nobody's replies or clock, at any table.
19. What I'm shown when I give up is true. It has the real weights, and it judges each of my claims
    just as a whole reckoning would.
20. My part of the reckoning changes nothing that those who stay are told.
21. However many people give up, no house merchant, clock or whole reckoning waits for their parts.
    Only another part that has claims to judge may, along with its own leaver's later replies.
22. If I give up, stay connected and take no other seat, I get my part once the game is over or
    abandoned, and no sooner.
23. Every reply follows a part or a reckoning that's due. That includes the refusal of a mistyped or
    overlong line, and the goodbye for `quit`.

## Other rules that a player would notice

### Lines and connections
- Case is ignored, and `+` counts as a space.
- A line may have 1,024 bytes. A longer one is refused when it ends.
- A refused line gets a reply that begins with `!`. It doesn't cost the turn or close the
  connection. A line of the wrong form is told the right one, whatever else is wrong with it.
- A client is dropped if it falls 64 KB behind in reading.
- During a shutdown, `start`, any move, or `leave` during a game is answered only by the shutdown's
  goodbye, which ends the connection. Other lines that were under way are answered as usual, and so
  is the end of a game that was over already.

### Tables
- A merchant's or a table's name is 1 to 20 letters or digits, and a merchant's is unique at its
  table. A person can't be named `you`, `apprentice1` to `apprentice4`, or `master1` to `master4`.
- Anyone may join a table that has a free seat and no game. A game lasts until its reckoning is
  sent, so a `leave` after its last turn is answered after the whole reckoning. The merchants stay
  seated, and may start another.
- A connection that's lost before a game, or once its last turn has ended, frees its seat.

### The game
- A game has three more orders than merchants, and up to three are open at once. An order stays open
  after a wrong claim.
- Brass weights are never used up. A weighing needs at least one sack, and a pan may be empty.
- Coins can go below zero. Merchants who tie share the win.
- A merchant who leaves, quits or is put out can't win, and isn't sent the whole reckoning. `look`
  writes " (out)" after their coins. The game ends if only one merchant is left.
- Someone who comes back isn't told again what `look` and `clues` leave out, such as who made a
  claim. On their turn they're told of at least 1 second, even if the clock is about to end it.

### The reckoning
- A player's evidence is the rules, and what the server has told them or would on their return.
  That includes a tip whose palm is still hidden, and the verdict on anyone's earlier claim. It
  leaves out guesses about why a rival acted as they did.
- A claim that wasn't certain is called a gamble, even if it was right. A wrong one is "certain to
  fail" if no set of weights that fit the evidence could have filled the order.
- Palms that are still hidden when the game ends are shown in the reckoning.

### House merchants
- A house merchant is named for its kind and the lowest number that's free for that kind at its
  table. It counts as a merchant for seats, starting, orders, the order of play and winning.
- When a person replaces one, its leaving is announced first. A refused join removes nobody.
- Either kind draws evenly from its weighings, and the palm is part of the draw.
- A house merchant has no key, and is never cut off. On an idle server its turn takes under a
  second, and a move that comes too late is dropped. If the clock puts it out, it loses its seat.
