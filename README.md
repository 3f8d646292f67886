# The Spice Merchants' Balance

A deduction game for two to five players, served over TCP. Everyone watches the scales tip, but only
the weigher knows everything that was on the pans.

## Running it

    stet build
    tmp/main --listen 127.0.0.1:9000

Each player connects with a line-by-line client, such as `nc 127.0.0.1 9000`, and says `join NAME`.
When everyone is seated, anyone says `start`. Games are kept in memory, and there are no accounts.

## Playing
There are six sacks: anise, cumin, ginger, mace, pepper and saffron. Each weighs 1 to 9 lb, and no
two weigh the same. Customers order exact weights, from 10 to 21 lb. On your turn:

1. **Weigh.** Put sacks on the pans, and palm a brass weight of 1 to 5 lb onto either one. Everyone
   sees the sacks and the tip. They learn your palm just before your next turn.
2. **Claim or pass.** Offer sacks that add up to an open order. If they do, you earn 3 to 5 coins,
   and if not, you're fined 2. Everyone sees the sacks and the verdict.

The richest merchant wins when the orders run out, or after 12 rounds.

| Say | To |
|-|-|
| `join ann`, `join ann docks` | sit at the default table, or at one that you name |
| `start` | begin a game |
| `weigh cumin mace vs pepper 3` | weigh, and palm 3 lb onto the right pan |
| `weigh 4 vs g` | weigh ginger against brass alone (a spice's first letter will do) |
| `claim 14 cumin mace`, `pass` | end your turn |
| `look`, `clues`, `help` | see the orders and coins, what you've learned, or the rules |
| `leave`, `quit` | leave the table, or the server |

The game ends with a reckoning, which tries all 60,480 sets of weights against what each player had
seen, and says when each claim became certain:

    ann has 1 coin.
      Round 2: ginger + saffron as 13 lb was exact.
        A gamble until the verdict: 20 of 120 possible sets of weights made it exact.
    bob has 4 coins.
      Round 3: anise + saffron as 10 lb was exact.
        Certain since round 3, from ann's revealed palm: anise = 1

## What's proved
These are proved of the game's rules, in src/balance.stet, src/game.stet and src/certainty.stet:
- The balance tips by the true totals, including the palm, and a customer's verdict is always true.
- No move changes a sack's weight.
- A claim is judged certain exactly when all the weights that fit the events seen before it agree on
  its verdict, and it's dated to the first event after which they did. No claim goes unjudged.
- A merchant's view of the game has no rival's palm until a round later, and has it from then on.
- No order is filled twice.
- A move out of turn is refused and changes nothing, a legal one is accepted, and the turn never
  rests with a merchant who has left.

## What's only tested
- That each connection, and each merchant's part of the reckoning, is given that merchant's view.
- Reading commands, and all the wording, including the round that the reckoning names.
- The coins, the winner, the odds shown for a gamble, and the end of the game.
- That every order can be filled, which is tried for every choice of six weights.
- Seating, races between players, dropped connections and players who stop reading.

That no two sacks weigh the same is checked as each game is dealt.
