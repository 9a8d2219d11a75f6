//! Damaged saves, and those that earlier builds wrote.
use std::time::Duration;

use station::calendar::at;
use station::players::{ANN, CY};
use station::{Backlog, Result, Station};
use stet_referee::{stet, Instruction, Period, Referee};

use crate::helpers::*;

/// `DAYTIME.blizzard()`, as saved by a build from before outages were reported. Never update it.
const SAVE_BEFORE_OUTAGES: &[u8] = include_bytes!("blizzard.save");

/// `SHIFTS.blizzard()`, as saved by a build that kept no messages. Never update it.
const SAVE_BEFORE_INBOX: &[u8] = include_bytes!("before_inbox.save");

#[test]
fn a_save_with_a_flipped_bit_is_refused() -> Result<()> {
    let saved = FAR_APART.blizzard()?.referee.save()?;
    for bit in 0..saved.len() * 8 {
        let mut damaged = saved.clone();
        damaged[bit / 8] ^= 1 << (bit % 8);
        assert!(matches!(Referee::restore(&damaged), Err(stet::Error::Failed(_))), "bit {bit}");
    }
    Ok(())
}

#[test]
fn a_save_from_before_checksums_is_refused_damaged_or_not() {
    let is_refused = |saved: &[u8]| matches!(Referee::restore(saved), Err(stet::Error::Failed(_)));

    // Those had the same contents, without the eight bytes of the mark and the checksum.
    let unchecked = &SAVE_BEFORE_OUTAGES[8..];
    let restored = (0..unchecked.len() * 8).filter(|bit| {
        let mut damaged = unchecked.to_vec();
        damaged[bit / 8] ^= 1 << (bit % 8);
        !is_refused(&damaged)
    });
    assert_eq!(restored.count(), 0);
    assert!(is_refused(unchecked));
}

#[test]
fn a_save_from_an_earlier_build_is_restored() -> Result<()> {
    let referee = Referee::restore(SAVE_BEFORE_OUTAGES)?;
    assert_eq!(referee.status()?, DAYTIME.blizzard()?.referee.status()?);
    assert_eq!(referee.question()?.unwrap().deadline, Some(at(0, 9, 30)));
    Ok(())
}

#[test]
fn an_earlier_builds_save_lets_in_no_play_up_to_its_latest_change() -> Result<()> {
    let outage = Period { from: at(0, 9, 0), until: at(0, 9, 0) };
    let backlog = take_back_repeat_and_aurora();
    let mut station = Station::take_over(SAVE_BEFORE_INBOX, outage, backlog)?;
    station.sleep_until(at(0, 9, 1))?;
    station.play(&by(ANN, "Aurora"), at(0, 9, 1))?;
    assert_eq!(
        news(&mut station),
        [
            "day 0 09:00 to all: Ann takes back Blizzard.",
            "day 0 09:00 to Ann: Your message was refused: \
                that's dated before messages were kept, so it may be a repeat.",
            "day 0 09:00 to Ann: Your message was refused: \
                that's dated before messages were kept, so it may be a repeat.",
            "day 0 09:01 to all: Ann plays Aurora.",
            "day 0 09:01 to all: Seat 3 has until day 0 09:31.",
            "day 0 09:01 to Seat 3: Will you respond to Aurora?",
        ]
    );
    Ok(())
}

#[test]
fn an_earlier_builds_save_lets_in_no_schedule_or_instruction_up_to_its_latest_change() -> Result<()>
{
    let (latest, tick) = (at(0, 9, 0), Duration::from_micros(1));
    for until in [latest, at(0, 11, 0)] {
        let outage = Period { from: latest, until };
        let first = Station::take_over(SAVE_BEFORE_INBOX, outage, Backlog::default())?;
        let second = power_cut(&first, until, until, Backlog::default())?;
        for mut station in [first, second] {
            for (dated, counts) in [(latest - tick, false), (latest, false), (latest + tick, true)]
            {
                assert_eq!(station.set_schedule(CY, &SHIFTS.rota(CY), dated).is_ok(), counts);
                let outcome = station.set_instruction(CY, &Instruction::AlwaysAsk, dated);
                assert_eq!(outcome.is_ok(), counts);
            }
        }
    }
    Ok(())
}
