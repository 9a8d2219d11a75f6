# Card Table Interruption Referee

A library for slow card games among shift workers. It runs the pile of responses to a played card,
asks each player in turn and says which effect resolves next. Your Rust program knows the cards,
keeps the clock and sends the messages.

- **Turns** come one at a time, by seat or by hours. When everyone has passed, the top effect
  resolves. A response, a resolution or a take-back starts a new round.
- **Time.** Each turn lasts for an allowance, such as 30 minutes, which only runs during that
  player's declared free hours, outside their shifts and the outages that you report. A turn has no
  limit in days, so the game waits for a player who has no free hours left. The table can get past
  one who has gone by declaring hours for them.
- **Standing instructions** are secret. One can pass unless the pile targets the player or their
  card, holds a certain player's card, or holds a card with a certain tag. It can't play a card.
- **Every pass is announced when the turn's time runs out,** whether it was made by hand, by
  instruction or by silence. So an instruction spares a player the question, and gives nothing away.
  Passing never speeds the game up, but a response is announced at once.

## The order of turns

A game starts in seat order. The table may choose an order whenever the pile is empty, and it stands
until they choose again.

- **By seat,** turns start at the seat after whoever played the top effect, and end with that
  player.
- **By hours,** each turn goes to the player whose deadline would be earliest, of those who haven't
  passed since the pile last changed. That may be whoever played the top effect. Ties go in seat
  order, and players who would have no deadline come last, also in seat order. Nobody is skipped.

The player is chosen when the turn begins, and keeps it whatever schedule or outage is reported.
Those count when the next turn is given. **So by hours, a player can move their place in the round
by changing their hours,** for instance to hear everyone else's answer first.

## Taking a card back

Whoever played a card, as a play or as a response, may take it back, and it needn't be their turn.
It's too late once anybody has passed on the card or responded to it, and that stays so even if the
card comes to the top of the pile again. A pass counts from when it's announced, so a take-back
shows nothing of a pass by hand or an instruction.

The card leaves the pile without resolving, and cancels nothing. `take_back` returns it for you to
announce, and whether it goes back to the player's hand is up to you. The turn in progress ends with
no pass. If cards are left, a new round begins at that time, just as after a resolution.

There's no limit on how often a player does this. **So responding and taking it back restarts a
round,** and those who had passed each get a turn again.

## The outlook

In either order, anyone may ask how the round will go if nobody responds or takes a card back, and
no hours change. The outlook lists the turn in progress and each one still to come, with its player
and its deadline. The last deadline is when the top effect is due to resolve. It's empty if the pile
is empty or the top effect is ready.

Each later turn is taken to begin at the deadline before it, or at the game's latest change if
that's later. From the first turn that has no deadline, the times can't be known. That turn's player
is listed, and then the rest in seat order, all with no deadline.

## Late and repeated messages

The referee takes each report as it comes. An `Inbox` goes in front of it for plays, schedules and
instructions, which name no turn or card. The small caller in hosts/rust uses one, and these rules
hold there with or without an outage or a restart. Only the sender hears of a refusal.

- **A repeat is refused.** That's a message with the same player, contents and date as one that was
  handled before, whether that was accepted or refused.
- **A play** is also refused if it's dated before the latest card was played or resolved. No other
  date is too old.
- **A schedule or an instruction** is also refused if it's dated before the last of its kind that
  was accepted from that player. In that comparison, a date ahead of the clock counts as its time of
  arrival. The first schedules date from the game's start.
- **A message takes effect on arrival,** or when the outage that it waited out ends, whatever its
  date. So a schedule never changes time that has run.

There are three limits.

- **A copy with a new date is a new message,** so resend one with its first date.
- **A wrong clock can put two messages out of order.** If yours was set back between them, the newer
  may be refused. If the older is dated ahead and held up, it may replace the newer.
- **A save with no inbox,** such as an earlier version's, doesn't say what was handled. It can be
  taken over, and any play, schedule or instruction that's dated at or before its latest change is
  then refused. One that was handled before that save, and has a later date, can count once more.

## A late timer

Only the timer or the end of an outage announces a pass. A timer is on time if it's late by five
seconds at most, and by less than the allowance. The next turn then begins at the deadline, or at
the game's latest change if that's later, so the round keeps to the outlook. **That turn's player
loses those seconds.** After a later timer, the next turn begins when the pass is announced, and has
its whole allowance.

## Using it

    stet build --lib rust referee.stet -o dist/rust
    cargo run --offline --manifest-path hosts/rust/Cargo.toml

That runs the demo in hosts/rust, a small caller to start from. In your own program, add
`stet_referee = { path = "dist/rust" }` to the dependencies.

```rust
use std::time::{Duration, SystemTime};
use stet_referee::{Instruction, Period, Play, Referee, Schedule, Status, Trigger};

fn main() -> Result<(), Box<dyn std::error::Error>> {
    let hour = Duration::from_secs(3600);
    let mut now = SystemTime::now();
    let early = Schedule::with_defaults(vec![Period { from: now, until: now + 12 * hour }]);
    let late = Schedule::with_defaults(vec![Period { from: now + 8 * hour, until: now + 20 * hour }]);

    let mut referee = Referee::new(&[early, late], hour.into(), now)?;
    referee.set_instruction(1, &Instruction::PassUnless(vec![Trigger::Targeted]))?;
    referee.play(&Play::with_defaults(0, "Aurora".into()), now)?;

    loop {
        if let Some(turn) = referee.question()? {
            println!("privately, to seat {}: any response?", turn.seat);
        }
        match referee.status()? {
            Status::Waiting(turn) => {
                // A real program sleeps until then, and reports any reply by `respond` or `pass`.
                // It then reads its clock, since it may have woken late.
                let clock = turn.deadline.ok_or("that player has to declare more free hours")?;
                now = referee.timer_time(clock)?;
                if let Some(pass) = referee.advance(now)? {
                    println!("seat {} passes", pass.seat);
                }
            }
            Status::Ready(effect) => {
                referee.resolve(effect.id, &[], now)?;
                println!("{} resolves", effect.play.card);
            }
            Status::Idle => return Ok(()),
        }
    }
}
```

| Call | What it's for | Who may know |
|-|-|-|
| `play`, `respond` | A card on an empty pile, or in a player's turn | Everyone |
| `take_back` | A card that its player didn't mean. It returns the card to announce | Everyone |
| `advance` | The time. It returns the pass to announce, if one is due | Everyone |
| `resolve` | The ready effect was carried out, and which others it cancels | Everyone |
| `set_schedule` | A player's free hours and shifts from now on, as dated periods | Everyone |
| `report_outage` | A period when your program was down, which counts for nobody | Everyone |
| `set_order` | The table's choice of turns by seat or by hours | Everyone |
| `status`, `pile`, `passed`, `order` | Where the game stands | Everyone |
| `outlook` | The turns to come in this round | Everyone |
| `timer_time` | The time to give `advance` and `resolve` when your timer runs | Everyone |
| `question` | Whom to ask, if anyone | That player |
| `pass`, `set_instruction` | A pass by hand, or a standing instruction | That player |
| `save`, `restore` | The referee as bytes, to keep after each report | Nobody |
| `save_game`, `restore_game` | The same with its inbox, to keep even after a refusal | Nobody |

Your program has to keep its side of the secret. Tell the table nothing about the last four rows,
and call `advance` from a timer, never because a message has arrived.

To use an inbox, call `Inbox::deliver` in place of `play`, `set_schedule` and `set_instruction`, and
`Inbox::note_resolution` after each `resolve`, both with your clock's time. `Station` in hosts/rust
does that. Call its `set_clock` before each message and its `wake` from the timer alone, and keep
its `save` rather than its referee's.

The library takes your word for the time, so use your own clock. The next turn begins at the time
that you give `play`, `respond`, `take_back`, `advance` or `resolve`. If that's when a message was
sent or a deadline was missed, the turn may be over before its player hears of it. A choice of order
may keep the time when it was sent, but never give any call a time that's later than your clock. It
would be accepted, and every report with a true date would then be refused.

After an outage, report these in order, all at its end, and announce no deadline until the schedules
are in. `Station::take_over` does that.

1. The outage. Its end becomes the game's latest change.
2. The schedules that are waiting, oldest first.
3. The choices of order that are waiting, then the responses, the take-backs and the plays.
4. `advance`.

The library takes your word for an outage. If you can't tell when your program stopped, give the
last time when you know that it was running. Take that from a timer or a public report, and never
from a pass, an instruction or the save that followed one, or the new deadline would give it away.

## What's proved

The claims are on the library's calls, and those about a whole game are in
proved.stet. They hold for any number of players, cards and periods. They cover the library, and not
the Rust caller. One rule comes before all those below: the referee always refuses a report whose
time is before the game's latest change.

- The effect that resolves is the latest on the pile. It can resolve exactly when every player has
  passed since the pile last changed.
- `pile` lists the whole pile in order, and `passed` lists every pass since it last changed.
- A resolution names exactly the effects that it canceled, and a take-back returns its card, so no
  card leaves the pile unreported.
- A take-back is accepted exactly when the card is on the pile, that seat played it, and it has
  never had a response or an announced pass. So nobody else can take back your card.
- A card that's been taken back never resolves, and every other card stays on the pile, in its
  place. The turn ends with no pass, and the round for any card below begins at that time.
- Only the player in turn can respond or pass, and nobody gets a second turn in one round.
- By seat, turns go round the table in order. By hours, a turn never goes to one player when another
  who has yet to pass would have finished it sooner, going by the hours known when it begins. Ties,
  and players with no deadline, go in seat order.
- A game starts in seat order. A choice of order is accepted exactly when the pile is empty, and
  nothing else changes the order.
- The outlook lists each player who has yet to pass once, with the order and the deadlines described
  above. If you call `advance` as soon as each pass is due, and report nothing else, the round goes
  exactly as the outlook said, up to the first turn that has no deadline.
- It also goes that way if your timer is on time, and you give `advance` what `timer_time` returns.
  That's never ahead of your clock, or behind it by more than five seconds or by a whole allowance.
- A game never uses an effect's id twice, and no effect resolves twice. A response or a pass for a
  turn that has ended is refused for the rest of the game.
- `advance` announces a pass exactly when the player has had their whole allowance within their
  declared free hours, outside their shifts and the reported outages. The deadline that's shown is
  that moment. So no pass comes sooner than an allowance after its turn began, or for a player who
  was never free in it.
- An outage takes exactly its own period out of everyone's hours, and no later report puts it back.
  Reporting the same period twice gives nobody extra time. A turn that still had time when the
  outage began doesn't run out during it, and one that had run out stays that way.
- A new schedule changes only its own player's hours, and only from its date on.
- After an outage or a new schedule, the turn in progress has the same id and the same player, who
  is asked or not as before. Only its deadline can move.
- All game long, passes by hand and instructions make no difference to the calls that everyone may
  know about, or to when a pass is announced. Nor do they change whether another pass or instruction
  is refused, or why. The library is never told what anybody holds.
- `question` names the player in turn, unless they have passed in this turn or their instruction
  says to pass.
- Once an inbox has accepted or refused a message, it refuses every copy, through any restarts and
  whatever your clock says.
- An inbox keeps a message from the referee exactly when it's a repeat or too old, as described
  above. The limit that a save with no inbox sets is only tested.
- An instruction that's sent to an inbox, accepted or not, changes nothing but secrets. Those make
  no difference to which plays and schedules are accepted.
- A refused report leaves the referee as it was, and restoring a save gives the same game, with the
  same inbox if it had one.
- A save without a correct checksum is refused, and so is any save in which one byte has changed.
- No call loops forever. None panics, unless the game has used up its 2^63 ids for turns or effects.

## Where the proofs stop

- They take your word for the time, for an outage, for who sent a report and for what a card
  cancels. An inbox only knows of the messages and the resolutions that you tell it of.
- Without an inbox, a `play` that's repeated once the pile is empty again is a new card, even if it
  was taken back. The schedule or instruction that's reported last stands, even if it's an old one.
- If you give `set_schedule` a player's date and not your clock's time, it can give back time that
  they have used, or end their turn at once.
- Restoring an earlier save takes the game back, and the ids given out since then are used again. A
  late message may then be taken for another turn or card, and one that was handled can count again.
- Nothing hides how many microseconds a secret call takes, or the size of a save. A player who
  changes their hours moves a public deadline, and their reason for that isn't hidden.
- The checksum is a CRC-32. It misses about one in four billion cases of wider damage, and doesn't
  stop someone who edits a save on purpose, which could even use up its ids.

## What's only tested or checked

Random games of two to nine players are compared with a plain model after every step. They have
both orders, the outlook, tags, cards aimed at effects, take-backs, every trigger, restarts,
outages, a caller who oversleeps and wrong reports. These things are only tested:

- Which reason a refusal gives.
- That a save which is cut short, has grown or is partly wiped is refused, and that an earlier
  version's save is restored if it has a checksum. One from before there was a choice of order is
  restored in seat order, but the version that wrote it can't read this one's saves.
- That a message which an inbox lets through is the one reported to the referee, at your clock's
  time, and that the inbox forgets those that are too old to count. It keeps each player's latest
  schedule, which can double a save's size, and any message whose date is still to come.
- That the cards in a save from before there were take-backs may be taken back on the same terms.
- That giving a turn and giving the outlook each take under a second, with 100 players and 30 years
  of rotas. The outlook takes about a millisecond, and longer if an allowance spans many periods.
- The Rust caller, including the order in which it takes over a game, that its messages are the same
  however a player passes, that no message announces a pass, and that a date on a message never
  moves its clock. Its random games have take-backs, outages, late timers, and messages that are
  held up, repeated or misdated. They check deadlines against a stopwatch, and refusals against a
  clerk who forgets nothing. test/hosts.sh runs its tests. One is a game of 100 players, 30 years of
  rotas and a pile of 1,000 cards, which takes about two seconds.

Each call checks its arguments at run time: two or more players, an allowance above zero, and no
period that ends before it begins. `restore` also checks that a save's parts fit together, such as
that each seat has an instruction.

NOTES.md has the smaller rules.
