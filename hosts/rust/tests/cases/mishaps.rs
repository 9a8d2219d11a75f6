//! Things that go wrong at a table where everyone is free from 08:00 to 20:00.
use station::{at, card, Backlog, Result, ANN, BOB, CY};
use stet_referee::{stet, Instruction, Referee, Target};

use crate::helpers::*;

/// `DAYTIME.blizzard()`, as saved by a build from before outages were reported. Never update it.
const SAVE_BEFORE_OUTAGES: &[u8] = include_bytes!("blizzard.save");

#[test]
fn a_power_cut_does_not_show_how_bob_passed() -> Result<()> {
    let (silent, mut by_hand, mut by_instruction) =
        (DAYTIME.blizzard()?, DAYTIME.blizzard()?, DAYTIME.blizzard()?);
    by_hand.pass(by_hand.turn()?.unwrap().id, BOB)?;
    by_instruction.set_instruction(BOB, &Instruction::PassUnless(vec![]), at(0, 9, 0))?;

    for (before, is_asked) in [(silent, true), (by_hand, false), (by_instruction, false)] {
        let mut station = power_cut(&before, at(0, 9, 10), at(0, 11, 0), Backlog::default())?;
        station.sleep_until(at(0, 11, 20))?;
        assert_eq!(station.sent.iter().any(|message| message.to == Some(BOB)), is_asked);
        station.sent.retain(|message| message.to != Some(BOB));
        assert_eq!(
            news(&mut station),
            [
                "day 0 11:00 to all: Bob has until day 0 11:20.",
                "day 0 11:20 to all: Bob passes.",
                "day 0 11:20 to all: Cy has until day 0 11:50.",
                "day 0 11:20 to Cy: Will you respond to Blizzard?",
            ]
        );
    }
    Ok(())
}

#[test]
fn a_message_that_is_dated_a_year_ahead_counts_when_it_arrives() -> Result<()> {
    let mut station = DAYTIME.blizzard()?;
    station.sleep_until(at(0, 9, 10))?;
    let turn = station.turn()?.unwrap().id;
    station.respond(turn, &card(BOB, "Flare", Target::Player(ANN)), at(365, 9, 10))?;
    assert_eq!(
        news(&mut station),
        [
            "day 0 09:10 to all: Bob responds with Flare.",
            "day 0 09:10 to all: Cy has until day 0 09:40.",
            "day 0 09:10 to Cy: Will you respond to Flare?",
        ]
    );

    station.sleep_until(at(0, 9, 20))?;
    station.set_schedule(
        CY,
        &DAYTIME.rota_with_a_shift(CY, at(0, 9, 20), at(0, 10, 0)),
        at(365, 9, 20),
    )?;
    assert_eq!(news(&mut station), ["day 0 09:20 to all: Cy has until day 0 10:20."]);
    Ok(())
}

#[test]
fn a_save_from_an_earlier_build_is_restored() -> Result<()> {
    let referee = Referee::restore(SAVE_BEFORE_OUTAGES)?;
    assert_eq!(referee.status()?, DAYTIME.blizzard()?.referee.status()?);
    assert_eq!(referee.question()?.unwrap().deadline, Some(at(0, 9, 30)));
    Ok(())
}

#[test]
fn a_save_from_before_checksums_is_refused_damaged_or_not() {
    let is_refused = |saved: &[u8]| matches!(Referee::restore(saved), Err(stet::Error::Failed(_)));

    // Those had the same contents, without the eight bytes of the mark and the checksum.
    let unchecked = &SAVE_BEFORE_OUTAGES[8..];
    let restored = (0..unchecked.len() * 8).filter(|bit| {
        let mut damaged = unchecked.to_vec();
        damaged[bit / 8] ^= 1 << (bit % 8);
        !is_refused(&damaged)
    });
    assert_eq!(restored.count(), 0);
    assert!(is_refused(unchecked));
}
