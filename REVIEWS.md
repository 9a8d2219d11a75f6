# Reviews

The first review's bug has been fixed, and so have gaps 1 to 5, 13 to 16 and 18, within the limits
that README.md gives. The owner has chosen to keep 11 as it is. The other gaps stay.

## 2027-01-09, at 640dec1
One small bug in the small caller, and none found in the library.

### What was tried
All of it went through the Rust crate, from a caller that isn't committed.
- 4,000 random games against a new minute-by-minute model, with both orders, many ties, take-backs,
  outages and restarts. The pile, the passes and the outlook agreed after every step.
- 6,000 saves written by three earlier builds. Each restored as the same game, and its cards could
  be taken back on the right terms. Saves that were cut short or doubled were refused.
- Huge seats, ids, dates and allowances, backwards periods, nanoseconds and odd card names. Bad ones
  were refused, and the game went on.
- 100 players with 30 years of rotas and allowances of up to 100,000 hours, and 1,000 cards that
  each target all those below. No turn, outlook, outage or restart took a second.
- README.md's example, the demo, and late, repeated and misdated messages, with and without outages.

The cases below use the table in hosts/rust/tests/take_backs.rs. Turns go by hours, Ann has played
Blizzard at 09:00 on day 0, and Di has until 09:30.

### Bug
**After an outage that ends at the time of the latest change, a repeat brings back a card that was
taken back.** It needs the two times to be equal, as in a quick restart on a clock that counts
minutes, so it's rare.
- Input: `Station::take_over` with that game's save and an outage from 09:00 until 09:00. Ann's
  take-back of Blizzard is waiting. So are a repeat of her play of Blizzard and then her play of
  Aurora, both dated 09:00.
- Right answer: the repeat is refused and Aurora is played, as happens if the outage ends at 09:01.
  NOTES.md says that a waiting repeat of a card on the saved pile "is refused unless it's dated
  after the saved game's latest change", and this one isn't.
- What it did: it announced "Ann takes back Blizzard." and then "Ann plays Blizzard.", and refused
  Aurora. Blizzard resolved on day 1 at 00:30.

### For the owner to decide
These follow README.md or NOTES.md, or neither rules them out, but each could hurt a player. The
worst are first, and all were seen.
1. **A clock that's a second fast can undo a take-back.** Ann's Blizzard is dated 09:00:01 and
   played at 09:00. The caller is down from 09:05 to 11:00, and her take-back, a repeat of that
   message and her Aurora are waiting. Blizzard is taken back, is played again and resolves. Aurora
   is refused.
2. **The card that was meant is refused if messages lag.** With no outage, Ann's take-back from
   09:05 and her Aurora from 09:06 both arrive at 09:07. The take-back counts, and Aurora is refused
   as "before the game's latest change". She has to send it again.
3. **A schedule that crosses with another change is refused.** Ann reports a shift from 09:30 at
   09:29:59, and it arrives just after Di's pass. Unless she sends it again, her time runs during
   that shift, and she passes at 10:00.
4. **An old instruction silently replaces a newer one.** Ann's "always pass" from 08:00 arrives
   after her "always ask" from 09:00, and she isn't asked. An old schedule does the same if its
   player's clock is ahead: Di's from 10:00 replaced hers from 10:05, when it came again at 09:06.
5. **A player's date on a schedule can change time that has gone by,** back to the latest change.
   At 09:29 Di sends a shift from 09:00 to 09:29, dated 09:00, and has until 09:59. It also works
   against a player. By seat, Bob's new hours from 14:00 arrive at 15:00, and the table hears "Bob
   has until day 0 14:30." and "Bob passes." at once.
6. **After an earlier save is restored, a late response can hit another card.** With the save from
   before Blizzard, Ann plays Aurora. Di's Forecast for Blizzard is accepted, and cancels Aurora.
7. **One player can hold up a card for as long as they like.** Di responded and took it back in each
   of her turns, and Blizzard hadn't resolved when the rotas ended on day 29. A player who gives up
   their free hours in their turn stops the game too.
8. **A card sent by mistake during an outage can't be taken back until it's over.** On an empty
   pile, Ann's Flare, her take-back of it and her Aurora are waiting. Only Flare counts.
9. **A choice of order that waited behind a take-back is refused,** because "the pile isn't empty".
   The play that followed it is accepted, in the old order.
10. **A date far ahead stops the game, if it's given straight to the library.** After one schedule
    dated day 365, the report of Di's deadline is refused. The small caller guards against this.
11. **Ann may take Blizzard back after Di has passed by hand,** until that's announced. This is the
    open question in NOTES.md.

## 2027-01-09, second review, at 1b8d3e8
No new bug found. The code is the same as at the first review, and the bug above is still there.

### What was tried
This looked where the first review didn't, again from a Rust caller that isn't committed.
- 5,000 random games in the small caller, on a clock that counts nanoseconds, with messages lost,
  repeated and out of order, and 125,000 outages. Going by what the table heard, no card was played
  twice, each resolved only after everyone had passed, and whoever should have been asked was. Each
  game was played again with passes by hand and instructions, and the table heard the same.
- A million saves that were damaged and then given a correct checksum. Each was refused, or was
  restored and played on with no panic.
- 160,000 games on eight threads with 64 KB stacks, with no growth in memory. In 5,000 races between
  a take-back, a response and a deadline, exactly one counted each time.
- The crate from `stet release`, which gave the same answers to all of that as README.md's build.
- Ten years of play by 50 players, with new schedules and a restart every day, which took 9 seconds.
  The slowest call was `take_over` with a take-back and 100 plays waiting, for 100 players with 30
  years of rotas: 6 seconds, against 0.1 without the take-back.
- A late timer, a clock that jumps, a crash between saving and announcing, the same backlog twice,
  times before 1970, and allowances from a microsecond to 4,000 years.

### For the owner to decide
These carry on from the list above and use the same table. The worst are first, and all were seen.

12. **A crash between saving and announcing loses the news.** Di's Forecast resolves and cancels
    Blizzard, the game is saved, and the program stops before the messages go out. `take_over` says
    nothing, and the save no longer has either card, though rule 10 in NOTES.md wants the table to
    hear. Announcing first is no safer. From the save before, the Forecast resolves a second time,
    or Bob gets his last minute back and cancels it, and the "canceled" Blizzard resolves. README.md
    doesn't say to keep unsent messages with the save.
13. **A timer that's a millisecond late can cost a day.** Ann and Bob alone are both free from 08:00
    to 09:00, and her card is waiting at 08:00. The outlook says that it resolves at 09:00. If
    `wake` is 1 ms late for Bob's pass, Ann's turn no longer fits, and it resolves on day 1 at
    08:00. By hours the order changes too: with Blizzard played at 11:00, Ann goes last and not
    second, and it resolves 8 hours late. Every real timer is a little late, so this happens
    whenever turns exactly fill someone's free hours.
14. **A play that was refused can come back after an outage, and beat the card that was meant.** Ann
    sends Blizzard a second time at 09:00:02, and it's refused. The caller is down from 09:05 to
    11:00, and her take-back, a repeat of that second message and her Aurora are waiting. Blizzard
    is taken back and played again, and Aurora is refused. Bob's refused Flare from 09:02 gets in
    the same way. No clock has to be wrong.
15. **If the small caller oversleeps and reports no outage, somebody loses a turn.** It wakes at
    09:45 with Di's response from 09:20 waiting. Bringing its clock up to date, as its comment asks,
    announces her pass, and the response is refused. If the response is handed over first, it's
    announced at 09:00, and Ann passes at 09:45 having had no time.
16. **That same comment can give away that a secret message came.** With a timer that runs at 09:35,
    Di's pass is announced then. If Cy's instruction arrives at 09:32 and the clock is brought up to
    date for it, the pass is announced at 09:32. README.md warns against this, but `Station` has no
    way to move its clock without announcing a pass that's due.
17. **One wrong reading of the station's own clock stops the game.** After `wake` on day 365, Di
    passes, the game waits for Bob to declare hours, and a true time doesn't move the clock back.
    `take_over` of that save at a true time is refused. So is `take_over` on a clock that a power
    cut has set back before the latest change.
18. **The first review's bug needs no outage.** On a clock that counts minutes, Ann takes Blizzard
    back at 09:00 and a repeat of her play arrives in that minute. It's played again, and her Aurora
    is refused. README.md names this limit.
19. **A misspelled tag passes without warning.** "Pass unless tagged Attack" is accepted, and its
    player isn't asked about a card tagged "attack". Nobody could tell, since the pass looks like
    any other.
20. **The small caller never says whom a card targets.** Cy asks only to be woken if targeted,
    Blizzard targets him, and Di responds with a Tailwind aimed at Ann. He's asked "Will you respond
    to Tailwind?", with nothing to say that he's under attack.
