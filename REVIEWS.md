# Reviews

## 2027-01-07, at 6edb36d
All of this was seen on the built server, with 4 cores.

### Bugs, worst first
1. **During a shutdown, `leave` puts a merchant out, and a winner is named.**
   - Input: ann and bob start a game. ann sends `lea` and bob sends `lo`, with no newline. The
     server gets SIGTERM. A second later, ann sends `ve` and a newline.
   - Right answer: bob is told of no departure and no winner. NOTES.md's rule 12 says that a
     shutdown abandons the games under way, puts nobody out and names no winner. With `quit` in
     place of `leave`, no winner is named.
   - What it did: bob was told "ann is out of the game." and the whole reckoning, with "bob wins!"
     and "To play again, say: start", in 5 runs of 5. A game's last `pass`, finished 0.3 s after
     SIGTERM in the same way, also got a reckoning, with "bob and ann share the win."
   - It's rare, since the line has to be under way as the shutdown begins.

2. **Working out other people's parts holds up a leaver's replies, at any table.**
   - Input: at each of 40 tables, four people and an apprentice play 11 rounds. On every turn, each
     person says `weigh a c g vs 1` and claims an open order with anise alone. Then all 160 say
     `leave`. At another table, u has just started a game against an apprentice, and has made no
     move. A tenth of a second later, she sends `leave` and `join u docks` together.
   - Right answer: her four lines and "u joins table docks." at once, as on an idle server, where
     they take 1 ms. The ticket and rule 20 say that working out my part holds up nobody else's
     replies.
   - What it did: she got no part and no reply to `join` until nearly all of the others' parts were
     done. That took 1.5 to 1.7 s. It took 0.3 s with 32 parts, 3.9 s with 400 and 7.5 s with 1,000.
     When 1,500 games of two ended that way at once, a bystander's `leave` and `look` took 55 s.
   - It takes many leavers at once. In the runs of 32 to 1,000 parts, other tables' `help`, masters'
     turns and a whole reckoning weren't held up.

### For the owner to decide
README.md or NOTES.md names each of these gaps. Each could hurt a player.
- **Someone who gives up while other people play on may never get their part.** The ticket says that
  it's sent, and NOTES.md's open question says why it waits. At a table of ann, bob and cy, ann's
  `leave` gets only "You leave table bazaar.", with no word of a wait. Her `join ann docks` then
  forgoes the part, with no warning. If she just waits, she's dropped after 30 minutes with "You've
  been silent for too long.", though two rivals' turns can take 48 minutes by the default clock.
  Should she be told of the wait, and be kept connected for it?
- **Someone who's cut off as the game ends never learns the result,** even if they won. With bob cut
  off, ann said `leave`. A moment later, bob's `rejoin` got "No seat has that key."
- **A stranger can take over a waiting table.** One joined ann's, dismissed her master and started a
  game with her. She can only get out of it by giving up.
- **On an overloaded server, people beat the house for nothing.** With `--turn-seconds 1` and 150
  tables of one person and four masters, the clock put out all 600 masters, and all 150 people won
  without making a claim. No person lost a turn.

### What else was tried, and found right
- 850 drawn games of two to five merchants, with both kinds of house merchant, and with people
  leaving on and off their turns. An independent model read only what each player was sent. It
  agreed with the weights, coins, winners, dates and odds in 1,575 whole reckonings and 940 parts.
  Each part matched the stayers' reckoning, and no apprentice was fined.
- Lines of 1,023 to 3,000,000 bytes, with LF and CR LF. Upper case, tabs, NULs, telnet's bytes,
  accents, huge and negative numbers, repeated sacks, reserved names, and input that ends after
  `leave`.
- A visitor who joined and left 50,000 times in one burst. The seated player wasn't dropped, and
  another table's clock was on time.
- 1,500 games ending at once, and 100 on one core. Everyone got their reckoning or their part.
- A second server on the same port, which exits with 1. No run logged a panic.

### What's called proved
A scratch copy with five slips still passed `stet prove`, with all 149 claims: a lost connection
loses its seat, every message goes to the first client, every part is about the first seat, `rejoin`
stops the clock, and `look` drops the game. README.md now says that those are only tested.
