use std::time::{Duration, UNIX_EPOCH};
use stet_referee::{Instruction, Period, Play, Referee, Schedule, Status, Trigger};

fn main() -> Result<(), Box<dyn std::error::Error>> {
    let hour = Duration::from_secs(3600);
    let start = UNIX_EPOCH;
    let free = |from: u32, until: u32| {
        let period = Period { from: start + from * hour, until: start + until * hour };
        Schedule::with_defaults(vec![period])
    };

    // Each turn lasts for an hour of its player's free time.
    let mut referee = Referee::new(&[free(0, 12), free(8, 20)], hour.into(), start)?;
    referee.set_instruction(1, &Instruction::PassUnless(vec![Trigger::Targeted]))?;
    referee.play(&Play::with_defaults(0, "Aurora".into()), start)?;

    while let Status::Waiting(turn) = referee.status()? {
        if let Some(asked) = referee.question()? {
            println!("Privately, to seat {}: will you respond?", asked.seat);
        }

        // A real program sleeps until then, and reports any reply by `respond` or `pass`.
        // It then reads its clock, since it may have woken late.
        let clock = turn.deadline.ok_or("that player has to declare more free hours")?;
        let now = referee.timer_time(clock)?;
        if let Some(pass) = referee.advance(now)? {
            let hours = now.duration_since(start)?.as_secs() / 3600;
            println!("Seat {} passes at {hours:02}:00.", pass.seat);
        }
        if let Status::Ready(effect) = referee.status()? {
            referee.resolve(effect.id, &[], now)?;
            println!("{} resolves.", effect.play.card);
        }
    }
    Ok(())
}
