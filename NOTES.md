# Notes

## Open questions about the spec
- **What do the onlookers see of a weighing?** Decided: the sacks on each pan, and the tip. The
  palmed weight and its pan are hidden.
- **What is "that player's evidence"?** Decided: the rules, and what the server has told that
  player. That includes a tip whose palm is still hidden, and the verdict on anyone's earlier claim.
  It leaves out guesses about why a rival acted as they did.
- **May a player claim without being certain?** Decided: yes. A wrong claim costs coins, and the end
  of the game calls it a gamble, even if it was right.
- **Should a turn have a time limit?** The spec gives none, so there is none. A merchant who stays
  connected and never moves holds up that table, and the others can only leave.

## Rules that must always hold
1. The balance tips by the true totals, including the palmed weight.
2. A sack's weight never changes during a game.
3. My claim is called certain only if every set of weights that fits my evidence agrees, and it's
   dated to the first moment when that was so.
4. Nobody else learns my palmed weight until a round later, and then everyone does.
5. I win an order only with sacks of exactly its weight, and no order is paid twice.
6. Every order can be filled.
7. Nobody plays my turn, and a merchant who leaves doesn't hold up the game.
