# Notes

## Open questions
None.

## Rules that must always hold
1. The latest response resolves first.
2. Nothing resolves until every one of us has passed since the pile last changed.
3. Only the player whose turn it is may respond. By seat, turns go round the table in order. By
   hours, a turn never goes to one player when another who has yet to pass would finish it sooner.
4. My time runs only in my declared free hours, outside reported outages, and I get all of it
   before my pass is announced, less the five seconds at most that a timer on time was late by.
5. Nobody can tell from what's announced, or when, whether I passed by hand, by instruction or by
   running out of time, or what I hold.
6. I'm always asked, unless I've passed or my own instruction says to pass.
7. A report that's refused changes nothing, except that the small caller will know a copy of it for
   a repeat. A restart loses nothing that was saved.
8. A damaged save is refused, with no exception for old ones.
9. A game never uses an effect's id or a turn's id twice, so a late or repeated report can't be
   taken for another's. README.md gives the two limits: the referee's `play` names no turn, and
   restoring an earlier save gives out ids again.
10. No card leaves the pile without the table hearing that it resolved, was canceled or was taken
    back.
11. A new schedule leaves the turn in progress as it is, apart from its own player's deadline.
12. An outage shows nobody how I passed, or whether I was asked.
13. A date on a player's message never moves the small caller's clock.
14. If nobody responds or takes a card back, no hours change and the timer is on time, the round
    goes exactly as the outlook said.
15. Neither the order nor the outlook shows anything of my instruction, or whether I've passed by
    hand.
16. Nobody but me can take back my card.
17. A card that's been taken back never resolves, and every other card stays on the pile, in its
    place.
18. In the small caller, a play, schedule or instruction that arrives twice counts once at most.
19. Only the timer or the end of an outage announces a pass, so nobody can tell that my secret
    message came.

## Other rules
- Any player may play on an empty pile, as far as the referee is concerned. Only the caller knows
  whose go it is.
- A player who has passed, by hand or by instruction, may still respond until the pass is announced.
- A response that comes after the deadline counts if the pass hasn't been announced yet, so that an
  outage or a late timer doesn't cost a player their answer.
- Likewise, a card may be taken back after the first turn's deadline, until that pass is announced.
- A take-back with several faults is refused for the first of these: its date, its seat, an effect
  that isn't on the pile, another player's card, and being too late.
- Unless the timer is on time, a turn begins when the one before it is announced to be over. So a
  caller that wakes late announces one pass, and the next player gets their whole allowance.
- When a timer that's on time resolves a card, the round for the card below begins at the deadline
  too, and its first player loses the same seconds.
- Each turn has a fresh allowance. Unused time isn't saved up.
- A player may change their hours in their own turn, which moves their deadline.
- Nobody is skipped, and nobody can leave a game.
- A response or a pass names its turn, and is refused in any other.
- A player with no instruction is always asked. An instruction stands until it's replaced, and a new
  one applies to the turn in progress.
- An instruction looks at the whole pile, including the player's own cards, and not only at the top.
- A question may be sent while its player is working or asleep. Their time doesn't run until they're
  free.
- A shift overrides free hours. A new schedule replaces all of the old one from then on, so it has to
  repeat the periods that still stand.
- A card may only target a seat at the table or an effect that's on the pile. An effect whose target
  has since gone still resolves, and canceling what has gone does nothing.
- An outage leaves the turn in progress with its id, its player and any pass by hand. Time used
  before it stays used, so a turn that had already run out is still due.
- By hours, a player who responds may get the very next turn, and so answer their own card.
- By hours, a turn stays with a player who gives up all their free hours during it, so the game
  waits for them even though others are free.
- An outage may have begun at any time, and may be reported on an empty pile.
- When the small caller takes over a game, it tells the sender of a waiting report that's refused,
  and carries on. It accepts a waiting choice of order unless that's dated before the saved game's
  latest change. Those are taken oldest first, and before any waiting play. One from during the
  outage that only turns up afterward is refused.
- Schedules that waited out an outage are taken oldest first, so none is refused for having arrived
  behind a newer one.
- A schedule changes the game when it arrives, so a choice of order that's dated before then is
  refused.
- Take-backs that waited out an outage are handled in the order that they arrived. Waiting choices
  of order come before them, and so are refused even if a take-back then empties the pile.
- A card was played or resolved when the table heard so, whatever the date on its message. So if a
  mistaken card is itself held up, a replacement that was sent before it arrived is too old.
- A message that's too old is refused as that, even if it's a repeat too. Either reason comes before
  any of the referee's, such as that the pile is in use.
- The referee refuses a report that's dated before the game's latest change. So a caller that gives
  it a date far ahead has to restore an earlier save.
- In the small caller, a choice of order that's dated later than its clock takes effect at the
  clock's time. Among the choices or the schedules that waited out an outage, such a date counts as
  the outage's end, and so comes last.
- The small caller ignores the date on a response or a take-back.
- Dates are compared to the microsecond.
- The small caller announces nothing when the table chooses the order that's already in force.
- The small caller sends the outlook only to the player who asked for it.
- A save from before there were checksums is refused, whether or not it's damaged.
