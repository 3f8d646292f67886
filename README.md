# The Spice Merchants' Balance

This is the server for a deduction game, in which two to five merchants compete to work out the
secret weights of six sacks of spice. Everyone watches the scales tip, but only the weigher knows
everything that was on the pans. You play by typing lines over TCP, against other people or against
house merchants, whom the server plays.

## Running a game
Build the server and start it, from the top of this project:

    stet build
    tmp/main --listen 127.0.0.1:9000

It prints `listening on 127.0.0.1:9000`. In another terminal, connect with any line-by-line client:

    nc 127.0.0.1 9000

Here is the start of a game against the house. Type the four lines that are marked with `>`, without
the mark.

      THE SPICE MERCHANTS' BALANCE
      To sit down, say: join NAME. For the rules, say: help
    > join ann
      ann joins table bazaar. Seated: ann.
    > invite apprentice
      apprentice1 joins table bazaar. Seated: ann, apprentice1.
    > start
    * The game begins. Order of play: ann, apprentice1.
      The sacks are anise, cumin, ginger, mace, pepper and saffron.
      Each weighs 1 to 9 lb, and no two weigh the same.
      5 customers will come today.
      A turn lasts up to 120 seconds.
    * If you're cut off, reconnect and say: rejoin n9ybzynfpeqa
    * New order: 10 lb for the baker, who pays 3 coins.
    * New order: 16 lb for the perfumer, who pays 4 coins.
    * New order: 14 lb for the apothecary, who pays 4 coins.
      -- Round 1 of 12: your turn. Weigh, as in: weigh cumin mace vs pepper 3
    > weigh cumin mace vs pepper 3
    * You weigh. The pans hang level: cumin + mace = pepper + 3
      Now pass, or claim an order, as in: claim 14 cumin mace

The lines that are marked with `*` vary with the deal. They give the order of play, your key, the
three orders and the way that the balance tips. If apprentice1 plays first, two more lines come
before your turn, which announce its turn and its weighing.

To play with other people, have each of them connect and say `join NAME`. When everyone is seated,
anyone says `start`. A turn lasts up to 120 seconds, unless you start the server with
`--turn-seconds N`, where N is from 1 to 3600. Ctrl-C or SIGTERM shuts the server down.

## Playing
There are six sacks: anise, cumin, ginger, mace, pepper and saffron. Each weighs 1 to 9 lb, and no
two weigh the same. Customers order exact weights, from 10 to 21 lb. On your turn:

1. **Weigh.** Put sacks on the pans, and palm a brass weight of 1 to 5 lb onto either one. Everyone
   sees the sacks and the tip. They learn your palm just before your next turn.
2. **Claim or pass.** Offer sacks that add up to an open order. If they do, you earn 3 to 5 coins,
   and if not, you're fined 2. Everyone sees the sacks and the verdict.

The richest merchant wins when the orders run out, or after 12 rounds.

Both steps have to fit in the turn's time, which runs from its announcement. If a turn is longer
than 30 seconds, you're warned when 30 are left. When your time is up, the turn ends with no fine,
and a weighing that you made stands. If that happens on two of your turns in a row, you're put out,
as if you had said `leave`.

| Say | To |
|-|-|
| `join ann`, `join ann docks` | sit at the default table, or at one that you name |
| `rejoin KEY` | take your seat back from a new connection |
| `invite apprentice`, `invite master` | seat a house merchant |
| `dismiss master1` | remove a house merchant |
| `start` | begin a game |
| `weigh cumin mace vs pepper 3` | weigh, and palm 3 lb onto the right pan |
| `weigh 4 vs g` | weigh ginger against brass alone (a spice's first letter will do) |
| `claim 14 cumin mace`, `pass` | end your turn |
| `look`, `clues`, `help` | see the orders, the coins and who is out, what you've learned, or the rules |
| `leave`, `quit` | leave the table, or the server |

## Coming back
When a game begins, you're privately told a key. If you're cut off, you keep your seat, and your
turns run on the clock. Reconnect and say `rejoin KEY`, and you're shown `look` and `clues`. You're
then warned if your last turn ran out, and if it's your turn, told how many seconds are left.
Rejoining also works while your old connection seems open, and closes it. A key lasts until you're
out or the game is over, and `leave` and `quit` are final. If you're still cut off at the end you
can win, but you lose your seat and don't get the reckoning.

## The reckoning
The game ends with a reckoning, which tries all 60,480 sets of weights against what each player had
seen, and says when each claim became certain:

    ann has 1 coin.
      Round 2: ginger + saffron as 13 lb was exact.
        A gamble until the verdict: 20 of 120 possible sets of weights made it exact.
    bob has 4 coins.
      Round 3: anise + saffron as 10 lb was exact.
        Certain since round 3, from ann's revealed palm: anise = 1

## Giving up
If you `leave` during a game, or the clock puts you out while you're connected, you're sent your own
part of the reckoning: the weights, your coins, your claims with their judgments, and any palm of
yours that's still hidden. You can't win, and you're free to join another table. `quit` gets no
part.

Your part comes at once if your going ends the game, or leaves only house merchants. If other people
still have seats, even ones who are cut off, the weights are still a secret. So you're told that
your part waits until their game is over or abandoned. You have no seat meanwhile, and you miss the
part if you take another or your connection ends, as it does at a shutdown.

## House merchants
At a waiting table, anyone seated may `invite` a merchant whom the server plays, or `dismiss` one by
its name, such as `master1`. It takes a seat, plays by the same rules and clock, and knows only what
a person in that seat would. It reasons from the sets of weights that fit its evidence.

- **An apprentice** weighs by chance, with at most one sack on each pan. It only claims when its
  offer is exact in every set, so it's never fined, and it seldom claims unless others' weighings
  help it.
- **A master** rates each weighing by its worst case, which is the most sets that any one tip would
  leave. It draws from those within one and a half times the lowest. It claims when its offer is
  exact in at least half of the sets.

Either kind's offer is the one that's exact in the most sets, and a tie goes to the heaviest order.

House merchants stay for the next game, but a person who joins a full table replaces the one who was
invited last. When a table's last person loses their seat, it's freed, and its game is abandoned.
The only reckoning is then the parts of those who gave up.

## Limits
- Games are kept in memory, and there are no accounts. A shutdown abandons the games under way.
- A shutdown waits only a few seconds, so someone whose part is still in line then is cut off with
  no goodbye.
- The server is for people who trust each other, so it has no quotas. Anyone who can reach it may
  join a waiting table and start its game, send lines as fast as they like, or hold seats until it's
  full.
- If you have no seat and no part to come, you're dropped after 30 minutes of silence. Those minutes
  begin afresh when your part is sent.
- Parts that have claims to judge are worked out one at a time. So if many people give up at once,
  such a part may wait for the others, and so do its own leaver's later replies. Nothing else waits
  for a part. Whole reckonings have a line of their own, so they can wait for each other if many
  games end at once. Games with fewer leavers and less history go first.
- House merchants think on all but one of the machine's cores, and wait in line when those are busy.
  So on an overloaded server they lose turns, and may be put out, while people's replies and clocks
  carry on.

## What's proved
`stet prove` proves the rules below for every input, and `stet prove --list-claims` lists the claims
behind them. Most are about one step inside the server, such as a move or a check of the clock. They
say nothing about how long a step takes, or about one that crashes.

**The balance and the moves** (src/balance.stet, src/game.stet, src/market/dealing.stet)
- The balance tips by the true totals, including the palm, and a customer's verdict is always true.
- No two sacks are dealt the same weight, and no move changes a sack's weight.
- Once a legal move reaches the game, it's accepted and recorded as it was made. Any other is
  refused and changes nothing. Nothing in a game's history is ever changed or removed.
- An order is paid only for sacks of exactly its weight, and only once. A wrong claim costs 2 coins.
  The winners are the richest of those who stayed.
- The turn goes to the next merchant who hasn't left. The game ends when the orders or the rounds
  run out, or one merchant is left, and never sooner unless it's abandoned.

**The clock** (src/hourglass.stet, src/room.stet, src/market/clocks.stet, src/game.stet)
- When a table's clock is checked, its turn runs out if the deadline has come, and never otherwise.
  Setting the clock gives a new turn its whole time, and leaves a turn that's under way alone.
- A turn that runs out costs no coins, and its weighing stands. The clock only puts out the merchant
  whose turn it is, and only if their previous turn ran out too.

**Shutting down** (src/main.stet)
- Nothing starts a game, moves in one, ends a turn, puts a merchant out or abandons a game unless
  its latest check found that no shutdown had begun. That goes for people, house merchants and the
  clock.

**Coming back** (src/seat_key.stet, src/room.stet, src/market.stet, src/market/keys.stet)
- Being cut off doesn't count as leaving the game.
- `rejoin` only gives you the seat whose key you gave, and only while its game is under way.
- Your key is only ever written in a message that's addressed to you.

**Secrets** (src/secrecy.stet, src/market/playing.stet, src/market/leaving.stet)
- During a game, its news, `look` and `clues` are worded only from a merchant's *view*, which is
  what their seat may know of it.
- A merchant's view has no rival's palm until a round later, and has the true one from then on.
- Until the reckoning, a merchant's view is the same whatever the weights and their rivals' hidden
  palms are, so long as the tips and verdicts are the same. So is the game's reason for refusing a
  move.
- You get the view of the seat that has your name, and can only move or leave for that seat. The
  only other views that are made are for a house merchant's own turn, and for the reckoning.

**House merchants** (src/house.stet, src/steward.stet, src/market/cues.stet)
- A house merchant's move is worked out from its kind, its own seat's view and one number, and from
  nothing else.
- The house only moves for one of its own merchants, on that merchant's turn, and only while its
  view is still the one that it thought about. The game accepts the move that it chooses.
- It claims the offer that's exact in the most sets, with a tie going to the heaviest order, if
  that's every set for an apprentice or at least half for a master. Otherwise it passes.
- An apprentice is never fined, and neither kind passes when some offer is sure to be exact.

**The reckoning** (src/certainty.stet, src/reckoning.stet)
- Each merchant's claims are judged on what that merchant saw, and none goes unjudged.
- A claim is judged certain exactly when all the weights that fit the events seen before it agree on
  its verdict. It's dated to the first event after which they did, and that event carries the round
  in which it happened.
- A gamble's odds count each set of weights that was still possible, once.

**Giving up** (src/client.stet, src/market/endings.stet, src/reckoning.stet)
- Your part of the reckoning is only made from a game that's over or abandoned. A game is only
  abandoned when no person has a seat at it, and its table is freed in the same step.
- A part judges a merchant's claims just as the whole reckoning does.
- The game that's set aside for your part is the table's own, with its real weights and history.

## What's only tested
No proof covers what follows. `stet test --scripts` runs the tests, most of which play on the real
server with a simulated network and clock.

**Connections and seats**
- A message reaches the connection of the player to whom it's addressed, and nobody else's. That
  includes keys, hidden palms and the weights.
- Commands are read and passed on correctly, and everything is worded as it should be.
- No command replaces or drops a game, stops its clock or takes away a seat, unless it's meant to.
- Seating, leaving and their refusals work, even when players race, lose their connections or stop
  reading. Names at a table differ.
- Only someone with no seat and no part to come is dropped for silence, and nobody is dropped for
  the time that a reckoning takes.

**The balance and the moves**
- A game is drawn by chance. All 60,480 deals come up about equally often, and so do the first
  orders and the orders of play. No sack's weight goes with an opening order or with who sits where.
- Every order can be filled, which is tried for every choice of six weights.
- Up to three orders are open at once, and a game has at most 12 rounds.

**The clock**
- Each clock is set as its turn is announced, and is checked on time.
- The warning is given, and a second lost turn in a row does put the merchant out.

**Shutting down**
- A line, a clock or a house merchant that's under way as a shutdown begins changes no game. The
  proof leaves out that there's no wait between the check for a shutdown and the change.
- People are told the right things during a shutdown.

**Coming back**
- A lost connection is told apart from `quit`, and your seat is kept for you.
- Keys are drawn by chance. A good key always works, leaves the game and its clock as they were,
  closes the old connection, and stops working when you're out.
- You're told where you stand with the clock, and `look` and `clues` show you what they would have
  if you'd stayed.

**Secrets**
- The whole server keeps the secrets. src/scenes/leaks.tests plays a game with two sets of weights
  and hidden palms. It compares every byte that one merchant is sent, refusals included, apart from
  their key and the count of seconds after a `rejoin`.
- Each seat is told all of its news, at tables of two to five.

**House merchants**
- The number behind a move is drawn by chance, and each kind draws from the same weighings as a
  plain model does.
- Inviting, dismissing, giving up a seat to a person and freeing a table work, and each move is made
  without prompting.
- They think for under a second on an idle server, and their thinking holds nobody up. test/run.stet
  measures both.

**The reckoning**
- The judgments are put into words and sent to the table. Their rounds and odds are compared with a
  plain model, for every seat of drawn games.
- Every reply follows a part or a reckoning that's due.

**Giving up**
- The part that you're sent is about your own seat, in the game that you gave up. It's sent once,
  and changes nothing that those who stay are told.
- A crowd of leavers doesn't hold up another table's `look`, clock, master, reckoning or part with
  no claims. test/run.stet measures that behind 32 leavers. slow/crowds.stet, which is run by hand,
  also checks that none of them takes a second behind 160.

## What's checked as it runs
- A game begins with two to five merchants, and with no order listed twice.
- A house merchant has no key and no connection.
- A reckoning or a part of one, which shows the weights, is only written for a game that's over or
  abandoned.
