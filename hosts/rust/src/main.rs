//! Plays out one attack and its counter on a simulated clock, and prints the messages.
use std::time::Duration;

use station::calendar::{at, daily, day_and_time};
use station::cards::card;
use station::players::{name_of, ANN, BOB, CY};
use station::{Result, Station};
use stet_referee::{Instruction, Period, Schedule, Target, Trigger};

fn main() -> Result<()> {
    let ann = Schedule { free: daily(7, 9, 7), shifts: vec![] };
    let bob = Schedule { free: daily(14, 17, 7), shifts: vec![] };
    let cy = Schedule { free: daily(23, 26, 7), shifts: vec![] };
    let allowance = Duration::from_secs(30 * 60);
    let mut station = Station::new(&[ann, bob.clone(), cy], allowance, at(1, 8, 0))?;

    let unless_targeted = Instruction::PassUnless(vec![Trigger::Targeted]);
    station.set_instruction(BOB, &unless_targeted, at(1, 8, 0))?;
    station.set_instruction(CY, &unless_targeted, at(1, 8, 0))?;
    let blizzard = station.play(&card(ANN, "Blizzard", Target::Player(CY)), at(1, 8, 0))?;

    // Cy comes off shift, and counters it.
    station.sleep_until(at(1, 23, 10))?;
    let turn = station.turn()?.ok_or("it should be Cy's turn")?;
    station.respond(turn.id, &card(CY, "Forecast", Target::Effect(blizzard)))?;

    // Ann passes at once, but the table doesn't hear until her time is up.
    station.sleep_until(at(2, 7, 1))?;
    let turn = station.turn()?.ok_or("it should be Ann's turn")?;
    station.pass(turn.id, ANN)?;

    // Ten minutes into his free hours, Bob is called out to the generator.
    station.sleep_until(at(2, 14, 10))?;
    let shifts = vec![Period { from: at(2, 14, 10), until: at(2, 16, 0) }];
    station.set_schedule(BOB, &Schedule { shifts, ..bob }, at(2, 14, 10))?;
    station.sleep_until(at(3, 0, 0))?;

    for notice in &station.sent {
        let to = notice.to.map_or("all".into(), name_of);
        println!("{}  to {to:<3}  {}", day_and_time(notice.at), notice.text);
    }
    Ok(())
}
