# Notes

## Open questions
1. **Is it all right that passing never speeds the game up?** A pass that came early would show that
   its player had nothing to think about, and one that came at a fixed time would show that it was
   automatic. So every pass is announced when the player's whole allowance has run out. The table
   sets the pace by choosing a short allowance.
2. **May a player change their hours during their own turn?** They may, since people do get called
   out to work. But that moves their deadline, so a player who chooses to stall with a good card
   gives it away. The referee can't tell an honest change from another.
3. **What should happen when a player has no free hours left?** The game waits, and says for whom.
   Nobody is skipped, and nobody can leave a game.
4. **Should a standing instruction be able to play a card?** It can only pass, since the referee
   doesn't know what anybody holds.

## Rules that must always hold
1. The latest response resolves first.
2. Nothing resolves until every one of us has passed since the pile last changed.
3. Only the player whose turn it is may respond, and turns go round the table in order.
4. My time runs only in the hours that I declared free, and I get all of it.
5. Nobody can tell from what's announced, or when, whether I passed by hand, by instruction or by
   running out of time, or what I hold.
6. I'm always asked, unless I've passed or my own instruction says to pass.
7. A report that's refused changes nothing, and a restart loses nothing that was saved.
