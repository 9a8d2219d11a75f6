# Card Table Interruption Referee

This library referees slow card games among shift workers who are seldom awake together. It runs the
pile of responses to a played card, asks each player in turn and says which effect resolves next.
Players can leave secret standing instructions, and nobody can tell whether a pass was automatic.
Your Rust program knows the cards, keeps the clock and sends the messages.

## Running it

Run these from this folder. They build the Rust crate and then play one card.

    stet build --lib rust referee.stet -o dist/rust
    cargo run --quiet --offline --manifest-path hosts/rust/Cargo.toml --example one_card

This is what they print. Seat 1 is never asked, because their instruction passes for them.

```text
Seat 1 passes at 09:00.
Privately, to seat 0: will you respond?
Seat 0 passes at 10:00.
Aurora resolves.
```

To run the same program in your own project, add `stet_referee = { path = "dist/rust" }` to its
dependencies, with the path to that folder.

```rust
use std::time::{Duration, UNIX_EPOCH};
use stet_referee::{Instruction, Period, Play, Referee, Schedule, Status, Trigger};

fn main() -> Result<(), Box<dyn std::error::Error>> {
    let hour = Duration::from_secs(3600);
    let start = UNIX_EPOCH;
    let free = |from: u32, until: u32| {
        let period = Period { from: start + from * hour, until: start + until * hour };
        Schedule::with_defaults(vec![period])
    };

    // Each turn lasts for an hour of its player's free time.
    let mut referee = Referee::new(&[free(0, 12), free(8, 20)], hour.into(), start)?;
    referee.set_instruction(1, &Instruction::PassUnless(vec![Trigger::Targeted]))?;
    referee.play(&Play::with_defaults(0, "Aurora".into()), start)?;

    while let Status::Waiting(turn) = referee.status()? {
        if let Some(asked) = referee.question()? {
            println!("Privately, to seat {}: will you respond?", asked.seat);
        }

        // A real program sleeps until then, and reports any reply by `respond` or `pass`.
        // It then reads its clock, since it may have woken late.
        let clock = turn.deadline.ok_or("that player has to declare more free hours")?;
        let now = referee.timer_time(clock)?;
        if let Some(pass) = referee.advance(now)? {
            let hours = now.duration_since(start)?.as_secs() / 3600;
            println!("Seat {} passes at {hours:02}:00.", pass.seat);
        }
        if let Status::Ready(effect) = referee.status()? {
            referee.resolve(effect.id, &[], now)?;
            println!("{} resolves.", effect.play.card);
        }
    }
    Ok(())
}
```

## Running a real game

Start from a copy of the small caller, which is `Station` in hosts/rust/src/lib.rs. To see its demo,
leave `--example one_card` off the command above. The library's calls are explained where they're
written, in rulings.stet, inbox.stet and referee.stet.

- **Use an `Inbox` if messages can be late or repeated.** `Station` has one. In your own caller, use
  `Inbox::deliver` in place of `play`, `set_schedule` and `set_instruction`, and call
  `Inbox::note_resolution` after each `resolve`. Give both your clock's time.
- **Keep `Station::save`,** or `save_game` if you have your own inbox, after each timer and each
  message, even a refused one. `Referee::save` leaves out the inbox, so it's only for a caller that
  has none. Keep your unsent messages with the save.
- **After an outage, call `Station::take_over`** with the save and the messages that waited. It
  takes no instructions or passes, so hand over those that waited once it has returned.
- **Call `set_clock` before each message, and `wake` from the timer alone.** Never call `wake` or
  `advance` because a message has arrived, or a pass could show that a secret one came.
- **Keep the secrets.** Only its own player may know of a `question`, a `pass` by hand or an
  instruction, and nobody may see a save. The whole table may know of the referee's other calls.

If you write your own caller, give the library your own clock's time, since a turn that's begun at
an earlier time may be over before its player hears of it. Only a choice of order may keep a past
date. After an outage, report these in order, all at its end: the outage, the waiting schedules from
the oldest on, the choices of order, the responses, the take-backs, the plays and `advance`.
Announce no deadline until the schedules are in.

If you can't tell when an outage began, give the last time when you know that you were running. Take
that from a timer or a public report, and never from a secret message or the save that followed one,
or the new deadline would give it away.

## The rules

**Turns** come one at a time, and nobody is skipped. When everyone has passed, the top effect
resolves. A response, a resolution or a take-back starts a new round. A game starts in seat order,
and the table may choose an order whenever the pile is empty.

- By seat, turns start at the seat after whoever played the top effect, and end with that player.
- By hours, each turn goes to whoever would have the earliest deadline, of those who have yet to
  pass, even if they played the top effect. Ties go in seat order, and so do players with no
  deadline, who come last. A turn stays with its player, so a new schedule or an outage only affects
  who gets the next one.

**Time.** A turn lasts for an allowance, such as 30 minutes, which only runs in that player's
declared free hours, outside their shifts and the outages that you report. Time that was used before
an outage stays used, and a pass by hand still stands.

**Every pass is announced when the turn's time runs out,** whether it was made by hand, by
instruction or by silence, so passing never speeds the game up. A response is announced at once.

**A standing instruction** can pass unless the pile targets the player or their card, holds a
certain player's card, or holds a card with a certain tag. It can't play a card.

**A player may take back their own card,** in anyone's turn, unless it has ever had a response or an
announced pass. It doesn't resolve or cancel anything, and the turn in progress ends with no pass.
Whether it goes back to their hand is up to you.

**The outlook** lists the turn in progress and the rest of the round, with deadlines, as they will
go if nothing changes. It's empty if it's nobody's turn. Each later turn begins at the deadline
before it, or at the game's latest change if that's later. After a turn with no deadline, the rest
are listed in seat order with none.

**A timer is on time** if it's late by five seconds at most, and by less than the allowance. The
next turn then begins as the outlook said, and its player loses those seconds. After a later timer,
one pass is announced, and the next turn begins then with its whole allowance.

**An inbox refuses a message that's a repeat or too old,** and only the sender hears so. Any other
takes effect on arrival, or when the outage that it waited out ends, whatever its date.

- A repeat has the same player, contents and date as a message that was accepted or refused before.
- A play is too old if it's dated before the latest card was played or resolved.
- A schedule or an instruction is too old if it's dated before the last of its kind that was
  accepted from that player. There, a date ahead of the clock counts as its time of arrival. The
  first schedules date from the game's start.

NOTES.md has the rules that must always hold, and the smaller ones.

## Limits

**At the table**
- The game waits for a player who has no free hours left, even by hours if the turn is already
  theirs. The table can get past one who has gone by declaring hours for them.
- Responding and taking it back restarts a round, and a player may do that any number of times.
- By hours, a player can move their place in the round by changing their hours.
- Tags match exactly, so an instruction with a misspelled one passes without warning.
- A card that's sent during an outage can't be taken back until the outage is over.
- Nothing hides how long a secret call takes, the size of a save, or why a player changed their
  hours.

**Clocks and messages**
- The library takes your word for the time, for an outage, for who sent a report and for what a card
  cancels. An inbox only knows of the messages and resolutions that you tell it of.
- One wrong reading of the station's own clock can stop the game. After a time that's far ahead,
  every report with a true time is refused until you restore an earlier save. A clock that's been
  set back before the game's latest change can't take it over either.
- A copy with a new date is a new message, so resend one with its first date.
- A wrong clock can put two messages out of order. If yours was set back between them, the newer may
  be refused. If the older is dated ahead and held up, it may replace the newer.
- Without an inbox, a `play` that's repeated on an empty pile is a new card, even if it was taken
  back, and the schedule or instruction that's reported last stands, even if it's old.
- If you give `set_schedule` a player's date and not your clock's time, it can give back time that
  they have used, or end their turn at once.

**Saves**
- A save doesn't hold your unsent messages. Keep them with it, or a crash between saving and sending
  loses the news, such as that a card resolved.
- Restoring an earlier save gives out ids again. A late message may then be taken for another turn
  or card, and one that was handled can count again.
- A save with no inbox can be taken over, and any play, schedule or instruction that's dated at or
  before its latest change is then refused. One that it had handled with a later date can count once
  more.
- An inbox keeps each player's latest schedule, which can double a save's size, and any message
  whose date is still to come.
- A save from before there was a choice of order is restored in seat order, but the version that
  wrote it can't read this one's saves.
- The checksum is a CRC-32. It misses about one in four billion cases of damage that's wider than a
  byte, and doesn't stop someone who edits a save on purpose, which could even use up its ids.

## What's proved

`stet prove --thorough` proves these for any number of players, cards and periods. They cover the
library, and not the Rust caller. One rule comes before them all: the referee refuses a report whose
time is before the game's latest change.

- The latest effect on the pile resolves first, exactly when everyone has passed since the pile last
  changed. `pile` lists the whole pile in order, and `passed` lists every pass in the round.
- No card leaves the pile unreported, no effect's id is used twice, and nothing resolves twice.
- A take-back is accepted exactly as described above. That card never resolves, and the others stay
  in their places.
- Only the player in turn can respond or pass, and nobody gets two turns in a round. A response or a
  pass for a turn that has ended is refused for good.
- Each turn is given as the order in force says, and only the table's choice changes that order.
- The outlook is as described above. If you report only the time, at each deadline or by
  `timer_time` from a timer that's on time, the round goes as it said, up to any turn with no
  deadline. `timer_time` never costs a player more than five seconds, or their whole turn.
- `advance` announces a pass exactly when the player has had their whole allowance, and the deadline
  that's shown is that moment.
- An outage takes exactly its own period out of everyone's hours, once and for good. A schedule
  changes only its own player's hours, from its time on. Neither changes whose turn it is, or
  whether they're asked.
- Passes by hand and instructions make no difference to the calls that everyone may know of, to when
  a pass is announced, or to which other reports the referee refuses. Nor do they affect which plays
  and schedules an inbox accepts. The library is never told what anybody holds.
- `question` names the player in turn, unless they have passed or their instruction says to.
- An inbox keeps a message from the referee exactly when it's a repeat or too old, or is shut out by
  a save that had no inbox. Once it has handled one, it refuses every copy, through any restarts and
  whatever your clock says.
- A refused report leaves the referee as it was, and restoring a save gives the same referee and
  inbox. A save is refused if it has no correct checksum, or if one byte has changed.
- No call loops forever. None panics, unless the game has used up its 2^63 ids.

## What's only tested

`stet test --thorough --scripts` runs the tests. They compare random games of two to nine players
with a plain model, and are the only check on these things:

- Each refusal gives the right reason.
- A save that's cut short, has grown or is partly wiped is refused. An earlier version's save is
  restored if it has a checksum, and its cards can be taken back on the same terms.
- An inbox hands the referee the message that it let through, at your clock's time, and forgets
  those that are too old. A save with no inbox shuts out just the messages described above.
- A turn and the outlook each take under a second, with 100 players and 30 years of rotas.
- The Rust caller takes over a game in the right order, and the table hears the same from it however
  a player passes. No message makes it announce a pass, and no date on one moves its clock. Its
  random games check deadlines against a stopwatch, and refusals against a clerk who forgets
  nothing.

Some things are checked on every call. A game needs two or more players and an allowance above zero,
no period may end before it begins, and the parts of a restored save have to fit together.
