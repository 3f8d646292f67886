# Reviews

## 2027-01-07, at 6edb36d
All of this was seen on the built server, with 4 cores.

### Bugs, worst first
1. **During a shutdown, `leave` puts a merchant out, and a winner is named.**
   - Input: ann and bob start a game. ann sends `lea` and bob sends `lo`, with no newline. The
     server gets SIGTERM. A second later, ann sends `ve` and a newline.
   - Right answer: bob is told of no departure and no winner. NOTES.md's rule 12 says that a
     shutdown abandons the games under way, puts nobody out and names no winner. With `quit` in
     place of `leave`, no winner is named.
   - What it did: bob was told "ann is out of the game." and the whole reckoning, with "bob wins!"
     and "To play again, say: start", in 5 runs of 5. A game's last `pass`, finished 0.3 s after
     SIGTERM in the same way, also got a reckoning, with "bob and ann share the win."
   - It's rare, since the line has to be under way as the shutdown begins.

2. **Working out other people's parts holds up a leaver's replies, at any table.**
   - Input: at each of 40 tables, four people and an apprentice play 11 rounds. On every turn, each
     person says `weigh a c g vs 1` and claims an open order with anise alone. Then all 160 say
     `leave`. At another table, u has just started a game against an apprentice, and has made no
     move. A tenth of a second later, she sends `leave` and `join u docks` together.
   - Right answer: her four lines and "u joins table docks." at once, as on an idle server, where
     they take 1 ms. The ticket and rule 20 say that working out my part holds up nobody else's
     replies.
   - What it did: she got no part and no reply to `join` until nearly all of the others' parts were
     done. That took 1.5 to 1.7 s. It took 0.3 s with 32 parts, 3.9 s with 400 and 7.5 s with 1,000.
     When 1,500 games of two ended that way at once, a bystander's `leave` and `look` took 55 s.
   - It takes many leavers at once. In the runs of 32 to 1,000 parts, other tables' `help`, masters'
     turns and a whole reckoning weren't held up.

### For the owner to decide
README.md or NOTES.md names each of these gaps. Each could hurt a player.
- **Someone who gives up while other people play on may never get their part.** The ticket says that
  it's sent, and NOTES.md's open question says why it waits. At a table of ann, bob and cy, ann's
  `leave` gets only "You leave table bazaar.", with no word of a wait. Her `join ann docks` then
  forgoes the part, with no warning. If she just waits, she's dropped after 30 minutes with "You've
  been silent for too long.", though two rivals' turns can take 48 minutes by the default clock.
  Should she be told of the wait, and be kept connected for it?
- **Someone who's cut off as the game ends never learns the result,** even if they won. With bob cut
  off, ann said `leave`. A moment later, bob's `rejoin` got "No seat has that key."
- **A stranger can take over a waiting table.** One joined ann's, dismissed her master and started a
  game with her. She can only get out of it by giving up.
- **On an overloaded server, people beat the house for nothing.** With `--turn-seconds 1` and 150
  tables of one person and four masters, the clock put out all 600 masters, and all 150 people won
  without making a claim. No person lost a turn.

### What else was tried, and found right
- 850 drawn games of two to five merchants, with both kinds of house merchant, and with people
  leaving on and off their turns. An independent model read only what each player was sent. It
  agreed with the weights, coins, winners, dates and odds in 1,575 whole reckonings and 940 parts.
  Each part matched the stayers' reckoning, and no apprentice was fined.
- Lines of 1,023 to 3,000,000 bytes, with LF and CR LF. Upper case, tabs, NULs, telnet's bytes,
  accents, huge and negative numbers, repeated sacks, reserved names, and input that ends after
  `leave`.
- A visitor who joined and left 50,000 times in one burst. The seated player wasn't dropped, and
  another table's clock was on time.
- 1,500 games ending at once, and 100 on one core. Everyone got their reckoning or their part.
- A second server on the same port, which exits with 1. No run logged a panic.

### What's called proved
A scratch copy with five slips still passed `stet prove`, with all 149 claims: a lost connection
loses its seat, every message goes to the first client, every part is about the first seat, `rejoin`
stops the clock, and `look` drops the game. README.md now says that those are only tested.

## 2027-01-07, a second review, at 21e68f2
All of this was seen on the built server, with 4 cores. The code is as it was for the review above,
so its two bugs are still open.

### Bugs, worst first
1. **Working out other tables' parts costs a house merchant its turn, and holds up whole
   reckonings.** This goes beyond bug 2 above, where only leavers were seen to wait.
   - Input: the server has `--turn-seconds 2`, and each client connects from a loopback address of
     its own, as people on different machines would. At each of 40 tables, five people play 11
     rounds. On every turn, each says `weigh a c g vs 1` and claims an open order with anise alone.
     Then four at each table say `leave`. A tenth of a second later, u starts a game against one
     master at another table. At a third, y says `quit` in a game of two, and x says `look`.
   - Right answer: the master moves in time, and x gets the reckoning at once. With no leavers,
     those take under 0.1 s. The ticket and rule 20 say that working out my part holds up nobody
     else's replies or clock.
   - What it did to the master: u was told "master1's time is up." in 6 runs of 6, though no other
     house merchant was on the server. With the default clock, its first turn took 1.7 s behind 32
     parts, 0.6 to 8.4 s behind 160, and 52 s behind 1,000. With every client at one address, as in
     test/run.stet, no turn took over 0.4 s.
   - What it did to x: the reckoning, which the reply to `look` has to follow, usually took 4 to 7
     s. That happens at one address too, where it took 0.9 s behind 32 parts and 42 s behind 1,000.
   - It takes many leavers at once, and these games' parts are about the slowest that there are.

2. **A mistyped line is answered before a part that's due.** This is minor, and nothing is lost.
   - Input: ann, bob and cy start a game, and cy says `leave`. Then bob says `leave`, which ends the
     game, and straight after that cy sends `dance`.
   - Right answer: cy's part, and then the refusal. NOTES.md says that the part comes "before the
     reply to any later line". With `look` in place of `dance`, it did in 200 runs of 200.
   - What it did: "! That isn't a command. Try: help" came first, in 195 runs of 200. The refusal of
     `weigh a` does the same. A refusal also came between "bob is out of the game." and ann's whole
     reckoning, and between the clock's "You leave table bazaar." and the part that follows it.

### For the owner to decide
README.md or NOTES.md names each of these gaps. Each could hurt a player.
- **Someone who's cut off from a full server can't get back to their seat.** With 256 file
  descriptors, it's full at 96 connections. ann was cut off, and a visitor took her connection's
  place. Each `rejoin` got "The market is full. Try again later.", until the clock put her out and
  bob won. Should room be kept for those who have a seat?
- **Someone who comes back isn't told that they've lost a turn, or how long they have.** With
  `--turn-seconds 3`, ann missed one turn and rejoined late in the next. She was told "your turn" as
  usual, and was put out for good half a second later.

### What else was tried, and found right
- 975 drawn games at 20 tables, each played again and again with a clock of 1 s. They had 859 lost
  connections, 2,840 rejoins and 2,400 lost turns, with invitations and dismissals between games. An
  independent model agreed with every tip, verdict, purse and winner, with 13,178 judgments, and
  with what each rejoiner was shown. All 314 parts matched the whole reckoning, and no key outlived
  its game.
- In those games, all 17,978 of the house's weighings, and each of its claims and passes, followed
  the rules in NOTES.md. No house merchant lost a turn.
- 150 tables of four masters, on four cores, two and one. They delayed a reckoning and a part by no
  more than 0.04 s.
- 100,000 invitations and dismissals in one burst, and 75,000 wrong keys with 2,000 games under way.
  Nobody was dropped, and the clock was on time. Memory stayed at 8 MB over 20,000 abandoned games.
- 30 restarts, each with a new deal and a refusal of the old key. SIGINT while a leaver was waiting
  for their part, which gave away no weights.
- First lines that resemble HTTP or TLS, odd ways to write a number, and bad or IPv6 options. No run
  logged a panic.
