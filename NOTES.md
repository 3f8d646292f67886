# Notes

## Open questions about the spec
- Must the whole reckonings of a crowd's own tables come within a second too? For now only other
  tables' do. When 160 people give up 40 long games at once, those 40 reckonings wait for each
  other, though for no part, and on four cores the last takes about 6 seconds. To get that under
  a second, judging claims would have to be several times faster.

## Rules that must always hold
1. The balance tips by the true totals, including the palmed weight.
2. A sack's weight never changes during a game.
3. My claim is called certain only if every set of weights that fits my evidence agrees, and it's
   dated to the first moment when that was so.
4. Nobody else learns my palmed weight until a round later, and then everyone does.
5. I win an order only with sacks of exactly its weight, and no order is paid twice.
6. Every order can be filled.
7. Nobody plays my turn, and a merchant who leaves doesn't hold up the game.
8. Until the reckoning, nothing that I'm sent depends on the weights or on a rival's hidden palm,
   except through the tips, the verdicts and the moves that rivals choose. That includes refusals.
9. The weights, the orders and the order of play are drawn by chance, and apart from each other. Any
   of the 60,480 deals is as likely as another.
10. My move is recorded as I made it, and what has happened is never changed or forgotten.
11. Time that the server spends on a reckoning never gets me dropped for falling behind.
12. A shutdown abandons the games under way. Once it has begun, no person, house merchant or clock
    changes a game, so it puts nobody out and names no winner.
13. Nobody can hold up a turn beyond its time, and nobody's turn runs out early.
14. Only my key takes my seat, and nobody else is ever sent it.
15. When I come back, I can learn just the evidence that I'd have had if I'd stayed, and the
    reckoning judges me on that.
16. A house merchant never cheats. Its moves depend only on chance and on what a person in its seat
    would have been told, which includes its own hidden palm.
17. An apprentice is never fined, and no house merchant passes when its evidence makes some offer
    sure to be exact.
18. A house merchant's thinking holds up nobody's replies or clock, at any table.
19. What I'm shown when I give up is true. It has the real weights, and it judges each of my claims
    just as a whole reckoning would.
20. My part of the reckoning changes nothing that those who stay are told.
21. However many people give up, no house merchant, clock or whole reckoning waits for their parts.
    Only another part that has claims to judge may, along with its own leaver's later replies.
22. If I give up, stay connected and take no other seat, I get my part when the game ends, before
    any later reply.

## Other rules that a player would notice
- A player's evidence is the rules, and what the server has told them or would on their return.
  That includes a tip whose palm is still hidden, and the verdict on anyone's earlier claim. It
  leaves out guesses about why a rival acted as they did.
- Onlookers aren't told which pan a palm is on until it's revealed.
- A player may claim without being certain. The reckoning calls that a gamble, even if it was right.
- A game has three more orders than merchants, and up to three are open at once. An order stays open
  after a wrong claim.
- Brass weights are never used up. A weighing needs at least one sack, and a pan may be empty.
- Coins can go below zero. Merchants who tie share the win.
- A wrong claim is judged too. It's "certain to fail" if no set of weights that fit the evidence
  could have filled the order.
- A turn that runs out is a lost turn even if its merchant had weighed. The clocks stop at a
  shutdown.
- During a shutdown, `start`, any move, or `leave` during a game is answered only by the shutdown's
  goodbye, which ends the connection. Other lines that were under way are answered as usual, and so
  is the end of a game that was over already.
- Palms that are still hidden when the game ends are shown in the reckoning.
- Leaving, quitting or being put out is final for that game. That merchant can't win, and isn't sent
  the whole reckoning. Their last palm is still revealed on time. The game ends if only one merchant
  is left.
- A person who says `leave` during a game, or whom the clock puts out while they're connected, is
  sent their own part of the reckoning: its heading, the weights and the lines about them. It comes
  once the game is over or abandoned, and before the reply to any later line.
- Someone whose part has to wait for other people is told so, even if those people are cut off.
- Someone who's waiting for their part has no seat. They forgo it if they take one, since it could
  pass for the new table's, or if their connection ends, as it does at a shutdown.
- A `leave` that arrives between a game's last turn and its reckoning is answered after the whole
  reckoning, since that merchant stayed to the end.
- `look` writes " (out)" after the coins of anyone who is out of the game.
- A merchant who comes back gets every clue, the orders, the coins, who is out and whose turn it is.
  They're also told where they stand with the clock. Other news that they missed isn't repeated,
  such as who made a claim.
- Someone who comes back on their turn is told of at least 1 second, even if the clock is about to
  end it.
- A connection that's lost before a game, or once its last turn has ended, frees its seat.
- Anyone may join a table that has a free seat and no game under way. A game lasts until its
  reckoning is sent. The merchants stay seated after that, and may start another.
- `invite` and `dismiss` are refused as `start` is, without a seat or during a game. A line of the
  wrong form is told the right one first.
- A house merchant is named for its kind and the lowest number that's free for that kind at its
  table. It counts as a merchant for seats, starting, orders, the order of play and winning.
- A person who joins a full waiting table replaces the house merchant who was invited last, whose
  leaving is announced first. A refused join removes nobody.
- When a table's last person loses their seat, it's freed at once, and any game there is abandoned
  with no reckoning but the parts of those who gave up. A person who's cut off still has a seat.
- A house merchant's "sets" are the sets of weights that fit its evidence, as the reckoning counts
  them. A weighing's "worst case" is the most sets that any one tip would leave.
- An apprentice draws evenly from the weighings with at most one sack on each pan, and a master from
  those whose worst case is at most one and a half times the lowest. The palm is part of the draw.
- A house merchant's best offer is the one that's exact in the most sets, and a tie goes to the
  heaviest order. An apprentice claims it if it's exact in every set, and a master if in at least
  half. Otherwise it passes.
- A house merchant has no key, and is never cut off. On an idle server its turn takes under a
  second. A move of its that comes too late is dropped, and a shutdown stops it.
- House merchants stay seated for the next game, except one that the clock has put out.
- Case is ignored, and `+` counts as a space. A merchant's or a table's name is 1 to 20 letters or
  digits, and a merchant's is unique at its table. A person can't be named `you`,
  `apprentice1` to `apprentice4`, or `master1` to `master4`.
- A refused line gets a reply that begins with `!`. It doesn't cost the turn or close the connection.
- Every reply follows a part or a reckoning that's due. That includes the refusal of a mistyped or
  overlong line, and the goodbye for `quit`.
- A line may have 1,024 bytes. A longer one is refused when it ends.
- A client is dropped if it falls 64 KB behind in reading, or is silent for 30 minutes while it
  has no seat and no part to come.
