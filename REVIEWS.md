# Reviews

## 2027-01-09, at 640dec1
One small bug in the small caller, and none found in the library.

### What was tried
All of it went through the Rust crate, from a caller that isn't committed.
- 4,000 random games against a new minute-by-minute model, with both orders, many ties, take-backs,
  outages and restarts. The pile, the passes and the outlook agreed after every step.
- 6,000 saves written by three earlier builds. Each restored as the same game, and its cards could
  be taken back on the right terms. Saves that were cut short or doubled were refused.
- Huge seats, ids, dates and allowances, backwards periods, nanoseconds and odd card names. Bad ones
  were refused, and the game went on.
- 100 players with 30 years of rotas and allowances of up to 100,000 hours, and 1,000 cards that
  each target all those below. No turn, outlook, outage or restart took a second.
- README.md's example, the demo, and late, repeated and misdated messages, with and without outages.

The cases below use the table in hosts/rust/tests/take_backs.rs. Turns go by hours, Ann has played
Blizzard at 09:00 on day 0, and Di has until 09:30.

### Bug
**After an outage that ends at the time of the latest change, a repeat brings back a card that was
taken back.** It needs the two times to be equal, as in a quick restart on a clock that counts
minutes, so it's rare.
- Input: `Station::take_over` with that game's save and an outage from 09:00 until 09:00. Ann's
  take-back of Blizzard is waiting. So are a repeat of her play of Blizzard and then her play of
  Aurora, both dated 09:00.
- Right answer: the repeat is refused and Aurora is played, as happens if the outage ends at 09:01.
  NOTES.md says that a waiting repeat of a card on the saved pile "is refused unless it's dated
  after the saved game's latest change", and this one isn't.
- What it did: it announced "Ann takes back Blizzard." and then "Ann plays Blizzard.", and refused
  Aurora. Blizzard resolved on day 1 at 00:30.

### For the owner to decide
These follow README.md or NOTES.md, or neither rules them out, but each could hurt a player. The
worst are first, and all were seen.
1. **A clock that's a second fast can undo a take-back.** Ann's Blizzard is dated 09:00:01 and
   played at 09:00. The caller is down from 09:05 to 11:00, and her take-back, a repeat of that
   message and her Aurora are waiting. Blizzard is taken back, is played again and resolves. Aurora
   is refused.
2. **The card that was meant is refused if messages lag.** With no outage, Ann's take-back from
   09:05 and her Aurora from 09:06 both arrive at 09:07. The take-back counts, and Aurora is refused
   as "before the game's latest change". She has to send it again.
3. **A schedule that crosses with another change is refused.** Ann reports a shift from 09:30 at
   09:29:59, and it arrives just after Di's pass. Unless she sends it again, her time runs during
   that shift, and she passes at 10:00.
4. **An old instruction silently replaces a newer one.** Ann's "always pass" from 08:00 arrives
   after her "always ask" from 09:00, and she isn't asked. An old schedule does the same if its
   player's clock is ahead: Di's from 10:00 replaced hers from 10:05, when it came again at 09:06.
5. **A player's date on a schedule can change time that has gone by,** back to the latest change.
   At 09:29 Di sends a shift from 09:00 to 09:29, dated 09:00, and has until 09:59. It also works
   against a player. By seat, Bob's new hours from 14:00 arrive at 15:00, and the table hears "Bob
   has until day 0 14:30." and "Bob passes." at once.
6. **After an earlier save is restored, a late response can hit another card.** With the save from
   before Blizzard, Ann plays Aurora. Di's Forecast for Blizzard is accepted, and cancels Aurora.
7. **One player can hold up a card for as long as they like.** Di responded and took it back in each
   of her turns, and Blizzard hadn't resolved when the rotas ended on day 29. A player who gives up
   their free hours in their turn stops the game too.
8. **A card sent by mistake during an outage can't be taken back until it's over.** On an empty
   pile, Ann's Flare, her take-back of it and her Aurora are waiting. Only Flare counts.
9. **A choice of order that waited behind a take-back is refused,** because "the pile isn't empty".
   The play that followed it is accepted, in the old order.
10. **A date far ahead stops the game, if it's given straight to the library.** After one schedule
    dated day 365, the report of Di's deadline is refused. The small caller guards against this.
11. **Ann may take Blizzard back after Di has passed by hand,** until that's announced. This is the
    open question in NOTES.md.
