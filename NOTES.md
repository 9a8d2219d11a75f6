# Notes

## Open questions
None.

## Rules that must always hold
1. The latest response resolves first, and nothing resolves until every one of us has passed since
   the pile last changed.
2. Only the player whose turn it is may respond. By seat, turns go round the table in order. By
   hours, a turn never goes to one player when another who has yet to pass would finish it sooner.
3. My time runs only in my declared free hours, outside reported outages, and I get all of it
   before my pass is announced, less the five seconds at most that a timer on time was late by.
4. Nobody can tell whether I passed by hand, by instruction or by running out of time, whether I was
   asked, what my instruction says, that my secret message came, or what I hold. None of that shows
   in what's announced or when, in the order, in the outlook or through an outage. So only the timer
   or the end of an outage announces a pass.
5. I'm always asked, unless I've passed or my own instruction says to pass.
6. A new schedule leaves the turn in progress as it is, apart from its own player's deadline.
7. If nobody responds or takes a card back, no hours change and the timer is on time, the round
   goes exactly as the outlook said.
8. No card leaves the pile without the table hearing that it resolved, was canceled or was taken
   back.
9. Nobody but me can take back my card. It then never resolves, and every other card stays on the
   pile, in its place.
10. A late or repeated report is never taken for another, since a game never uses an effect's id or
    a turn's id twice. In the small caller, a play, schedule or instruction that arrives twice
    counts once at most. README.md gives the limits: the referee's own `play` names no turn, and
    restoring an earlier save gives out ids again.
11. A date on a player's message never moves the small caller's clock.
12. A report that's refused changes nothing, except that the small caller will know a copy of it for
    a repeat.
13. A restart loses nothing that was saved, and a damaged save is refused. So is any save from
    before there were checksums, damaged or not.

## Other rules

### Cards and turns
- Any player may play on an empty pile. Only the caller knows whose go it is.
- A card may only target a seat at the table or an effect that's on the pile. An effect whose target
  has since gone still resolves, and canceling what has gone does nothing.
- Until a pass is announced, its player may still respond, even after the deadline or after passing
  by hand or by instruction. Until then, that pass doesn't stop a card from being taken back.
- A response or a pass names its turn, and is refused in any other.
- A take-back with several faults is refused for the first of these: its date, its seat, an effect
  that isn't on the pile, another player's card, and being too late.
- A player with no instruction is always asked. An instruction stands until it's replaced, and a new
  one applies to the turn in progress. It looks at the whole pile, including the player's own cards.
- A question may be sent while its player is working or asleep.
- Nobody can leave a game.

### Time
- Each turn has a fresh allowance. Unused time isn't saved up.
- A new schedule replaces all of the old one from then on, so it has to repeat the periods that
  still stand. A player may send one in their own turn, which moves their deadline.
- An outage may have begun at any time, and may be reported on an empty pile. Its end becomes the
  game's latest change.
- When a timer that's on time resolves a card, the round for the card below begins at the deadline
  too, and its first player loses the same seconds.
- Dates are compared to the microsecond.

### Messages
- A card was played or resolved when the table heard so, whatever the date on its message. So if a
  mistaken card is itself held up, a replacement that was sent before it arrived is too old.
- A schedule changes the game when it arrives, so a choice of order that's dated before then is
  refused.
- A message that's too old is refused as that, even if it's a repeat too. Either reason comes before
  any of the referee's, such as that the pile is in use.
- In the small caller, a response or a take-back counts when it arrives, whatever its date. So does
  a choice of order that's dated later than the clock.
- The small caller announces nothing when the table chooses the order that's already in force, and
  sends the outlook only to the player who asked for it.

### When the small caller takes over a game
- It tells the sender of a waiting report that's refused, and carries on.
- Waiting schedules and choices of order are taken oldest first, so none is refused for having
  arrived behind a newer one. A date that's later than the outage's end counts as that end, and so
  comes last. The other kinds are taken in the order that they arrived.
- A waiting choice of order is refused if it's dated before the saved game's latest change, or if
  the saved pile is in use, even when a waiting take-back then empties it. One from during the
  outage that only turns up afterward is refused too.
