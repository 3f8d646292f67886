# The Spice Merchants' Balance

A deduction game for two to five players, served over TCP. Everyone watches the scales tip, but only
the weigher knows everything that was on the pans.

## Running it

    stet build
    tmp/main --listen 127.0.0.1:9000

Each player connects with a line-by-line client, such as `nc 127.0.0.1 9000`, and says `join NAME`.
When everyone is seated, anyone says `start`. To play alone, first say `invite apprentice`. Games
are kept in memory, and there are no accounts.

`--turn-seconds N` sets how long a turn may last, from 1 to 3600. It's 120 by default.

The server is for people who trust each other, so it has no quotas. Anyone who can reach it may join
a waiting table and start its game, send lines as fast as they like, or hold seats until it's full.

## Playing
There are six sacks: anise, cumin, ginger, mace, pepper and saffron. Each weighs 1 to 9 lb, and no
two weigh the same. Customers order exact weights, from 10 to 21 lb. On your turn:

1. **Weigh.** Put sacks on the pans, and palm a brass weight of 1 to 5 lb onto either one. Everyone
   sees the sacks and the tip. They learn your palm just before your next turn.
2. **Claim or pass.** Offer sacks that add up to an open order. If they do, you earn 3 to 5 coins,
   and if not, you're fined 2. Everyone sees the sacks and the verdict.

The richest merchant wins when the orders run out, or after 12 rounds.

Both steps have to fit in the turn's time, which runs from its announcement. If a turn is longer
than 30 seconds, you're warned when 30 are left. When your time is up, the turn ends with no fine,
and a weighing that you made stands. If that happens on two of your turns in a row, you're put out,
as if you had said `leave`.

When a game begins, you're privately told a key. If you're cut off, you keep your seat, and your
turns run on the clock. Reconnect and say `rejoin KEY`, and you're shown `look` and `clues`. You're
then warned if your last turn ran out, and if it's your turn, told how many seconds are left.
Rejoining also works while your old connection seems open, and closes it. A key lasts until you're
out or the game is over, and `leave` and `quit` are final. If you're still cut off at the end you
can win, but you lose your seat and don't get the reckoning.

| Say | To |
|-|-|
| `join ann`, `join ann docks` | sit at the default table, or at one that you name |
| `rejoin KEY` | take your seat back from a new connection |
| `invite apprentice`, `invite master` | seat a house merchant |
| `dismiss master1` | remove a house merchant |
| `start` | begin a game |
| `weigh cumin mace vs pepper 3` | weigh, and palm 3 lb onto the right pan |
| `weigh 4 vs g` | weigh ginger against brass alone (a spice's first letter will do) |
| `claim 14 cumin mace`, `pass` | end your turn |
| `look`, `clues`, `help` | see the orders, the coins and who is out, what you've learned, or the rules |
| `leave`, `quit` | leave the table, or the server |

The game ends with a reckoning, which tries all 60,480 sets of weights against what each player had
seen, and says when each claim became certain:

    ann has 1 coin.
      Round 2: ginger + saffron as 13 lb was exact.
        A gamble until the verdict: 20 of 120 possible sets of weights made it exact.
    bob has 4 coins.
      Round 3: anise + saffron as 10 lb was exact.
        Certain since round 3, from ann's revealed palm: anise = 1

If you `leave` during a game, or the clock puts you out while you're connected, you're sent your own
part of the reckoning: the weights, your coins, your claims with their judgments, and any palm of
yours that's still hidden. You can't win, and you're free to join another table. `quit` gets no
part.

Your part comes at once if your going ends the game, or leaves only house merchants. If other people
still have seats, even ones who are cut off, the weights are still a secret. So you're told that
your part waits until their game is over or abandoned. You have no seat meanwhile, and you miss the
part if you take another or your connection ends, as it does at a shutdown.

If you have no seat and no part to come, you're dropped after 30 minutes of silence. Those minutes
begin afresh when your part is sent.

Parts that have claims to judge are worked out one at a time. So if many people give up at once,
such a part may wait for the others, and so do its own leaver's later replies. Nothing else waits
for a part. Whole reckonings have a line of their own, so they can wait for each other if many
games end at once. Games with fewer leavers and less history go first.

## House merchants
At a waiting table, anyone seated may `invite` a merchant whom the server plays, or `dismiss` one by
its name, such as `master1`. It takes a seat, plays by the same rules and clock, and knows only what
a person in that seat would. It reasons from the sets of weights that fit its evidence.

- **An apprentice** weighs by chance, with at most one sack on each pan. It only claims when its
  offer is exact in every set, so it's never fined, and it seldom claims unless others' weighings
  help it.
- **A master** rates each weighing by its worst case, which is the most sets that any one tip would
  leave. It draws from those within one and a half times the lowest. It claims when its offer is
  exact in at least half of the sets.

Either kind's offer is the one that's exact in the most sets, and a tie goes to the heaviest order.

House merchants stay for the next game, but a person who joins a full table replaces the one who was
invited last. When a table's last person loses their seat, it's freed, and its game is abandoned.
The only reckoning is then the parts of those who gave up.

They think on all but one of the machine's cores, and wait in line when those are busy. So on an
overloaded server they lose turns, and may be put out, while people's replies and clocks carry on.

## What's proved
`stet prove --list-claims` lists the claims. These gaps apply to all that follows:
- The proofs say nothing about how long a step takes, or about one that crashes.
- They stop where a message is addressed to a player. That it reaches that player's connection, and
  nobody else's, is only tested. This includes keys, hidden palms and the weights.
- Most cover one step, such as a move or a check of the clock. That no other command replaces or
  drops a game, stops its clock or takes away a seat is only tested.

**The balance and the moves** (src/balance.stet, src/game.stet)
- The balance tips by the true totals, including the palm, and a customer's verdict is always true.
- No two sacks are dealt the same weight, and no move changes a sack's weight.
- A legal move is accepted and recorded as it was made. Any other is refused and changes nothing.
  Nothing in a game's history is ever changed or removed.
- An order is paid only for sacks of exactly its weight, and only once. A wrong claim costs 2 coins.
  The winners are the richest of those who stayed.
- The turn goes to the next merchant who hasn't left. The game ends when the orders or the rounds
  run out, or one merchant is left, and never sooner unless it's abandoned.
- These start from a move that has reached the game. Reading it and passing it on are only tested.
  So are the limits of three open orders and 12 rounds.

**The clock** (src/hourglass.stet, src/market.stet, src/game.stet)
- When a table's clock is checked, its turn runs out if the deadline has come, and never otherwise.
  Setting the clock gives a new turn its whole time, and leaves a turn that's under way alone.
- A turn that runs out costs no coins, and its weighing stands. The clock only puts out the merchant
  whose turn it is, and only if their previous turn ran out too.
- That each clock is set as its turn is announced, and is checked on time, is only tested. So are
  the warning, and that a second lost turn does put the merchant out.

**Shutting down** (src/main.stet)
- Nothing starts a game, moves in one, ends a turn, puts a merchant out or abandons a game unless it
  has just found that no shutdown has begun. That goes for people, house merchants and the clock.
- That there's no wait between that test and the change isn't proved. What people are told during a
  shutdown is only tested.

**Coming back** (src/seat_key.stet, src/market.stet)
- Being cut off doesn't count as leaving the game. That your seat is kept for you is only tested,
  and so is telling a lost connection from `quit`.
- `rejoin` only gives you the seat whose key you gave, and only while its game is under way.
- Your key is only ever written in a message that's addressed to you.
- That a good key always works, leaves the game and its clock as they were, and stops working when
  you're out, is only tested. So are drawing the keys, closing the old connection, what you're
  told of the clock, and that `look` and `clues` show you what they would have if you'd stayed.

**Secrets** (src/secrecy.stet, src/market.stet)
- The news, `look` and `clues` are worded only from a merchant's *view*, which is what their seat
  may know of the game.
- A merchant's view has no rival's palm until a round later, and has the true one from then on.
- Until the reckoning, a merchant's view is the same whatever the weights and their rivals' hidden
  palms are, so long as the tips and verdicts are the same. So is the game's reason for refusing a
  move.
- You get the view of the seat that has your name, and can only move or leave for that seat. The
  only other views that are made are for a house merchant's own turn, and for the reckoning.
- That you're told all of your news is only tested. So are the refusals that come from seating, and
  that names at a table differ.

**House merchants** (src/house.stet, src/steward.stet, src/market.stet)
- A house merchant's move is worked out from its kind, its own seat's view and one number, and from
  nothing else. That the number is drawn by chance is only tested.
- The house only moves for one of its own merchants, on that merchant's turn, and only while its
  view is still the one that it thought about. The game accepts the move that it chooses.
- It claims the offer that's exact in the most sets, with a tie going to the heaviest order, if
  that's every set for an apprentice or at least half for a master. Otherwise it passes.
- An apprentice is never fined, and neither kind passes when some offer is sure to be exact.
- Which weighings each kind draws from is only tested, against a plain model. So are inviting,
  dismissing, giving up a seat and freeing a table, and that each move is made without prompting.
  How long they think, and that it holds nobody up, is measured by test/run.stet.

**The reckoning** (src/certainty.stet, src/reckoning.stet)
- Each merchant's claims are judged on what that merchant saw, and none goes unjudged.
- A claim is judged certain exactly when all the weights that fit the events seen before it agree on
  its verdict. It's dated to the first event after which they did, and that event carries the round
  in which it happened.
- A gamble's odds count each set of weights that was still possible, once.
- This stops at the judgments. Putting them into words and sending them to the table are only
  tested.

**Giving up** (src/market.stet, src/reckoning.stet)
- Your part of the reckoning is only made from a game that's over or abandoned. A game is only
  abandoned when no person has a seat at it, and its table is freed in the same step.
- A part judges a merchant's claims just as the whole reckoning does.
- The game that's set aside for your part is the table's own, with its real weights and history.
  That the part you're sent is about that game, and about your own seat, is only tested.
- The wording, that a part is sent once and before your next reply, and what those who stay are
  told, are only tested too. test/run.stet measures that 32 leavers don't hold up another table's
  `look`, clock, master, reckoning or part with no claims. slow/crowds.stet measures the last three
  behind 160.

## What's only tested
- That a game is drawn by chance. All 60,480 deals come up about equally often, and so do the first
  orders and the orders of play. No sack's weight goes with an opening order or with who sits where.
- That the whole server keeps the secrets. src/leaks.tests plays a game with two sets of weights and
  hidden palms, and compares every byte that one merchant is sent but their key and the count of
  seconds after a `rejoin`, refusals included.
- What each seat is told, at tables of two to five, and all the wording. The rounds and the odds in
  the reckoning are compared with a plain model, for every seat of drawn games.
- That every order can be filled, which is tried for every choice of six weights.
- Reading commands, seating and leaving, races between players, dropped connections and players who
  stop reading.
- That nobody is dropped for the time a reckoning takes, or while they wait for their part.

## What's checked as it runs
- A game begins with two to five merchants, and with no order listed twice.
- A house merchant has no key and no connection.
- A reckoning or a part of one, which shows the weights, is only written for a game that's over or
  abandoned.
