//! Nobody can tell how a player passed, or that a secret message came.
use station::calendar::at;
use station::players::{ANN, BOB, CY};
use station::{Backlog, Notice, Result, Station};
use stet_referee::{Instruction, Schedule};

use crate::helpers::*;

/// Plays to the end, and returns every message that Bob's opponents get.
fn seen_by_others(mut station: Station) -> Result<Vec<Notice>> {
    station.sleep_until(at(7, 0, 0))?;
    Ok(station.sent.into_iter().filter(|notice| notice.to != Some(BOB)).collect())
}

#[test]
fn the_others_get_the_same_messages_however_bob_passes() -> Result<()> {
    let by_silence = seen_by_others(FAR_APART.blizzard()?)?;
    assert_eq!(by_silence.last().unwrap().text, "Blizzard resolves.");

    let mut by_hand = FAR_APART.blizzard()?;
    by_hand.pass(by_hand.turn()?.unwrap().id, BOB)?;
    by_hand.wake(at(1, 14, 29))?;
    assert_eq!(seen_by_others(by_hand)?, by_silence);

    let mut by_instruction = FAR_APART.blizzard()?;
    by_instruction.set_instruction(BOB, &Instruction::PassUnless(vec![]), at(1, 8, 0))?;
    by_instruction.wake(at(1, 14, 29))?;
    assert_eq!(seen_by_others(by_instruction)?, by_silence);

    let mut after_the_alarm = FAR_APART.blizzard()?;
    after_the_alarm.set_instruction(BOB, &Instruction::PassUnless(vec![]), at(1, 14, 40))?;
    assert_eq!(seen_by_others(after_the_alarm)?, by_silence);
    Ok(())
}

#[test]
fn a_secret_message_does_not_bring_a_late_pass_forward() -> Result<()> {
    for secret in ["nothing", "instruction", "pass"] {
        let mut station = SHIFTS.blizzard()?;
        let turn = station.turn()?.unwrap().id;
        if secret != "nothing" {
            station.set_clock(at(0, 9, 32));
        }
        match secret {
            "instruction" => {
                station.set_instruction(CY, &Instruction::PassUnless(vec![]), at(0, 9, 32))?
            }
            "pass" => station.pass(turn, DI)?,
            _ => {}
        }

        station.wake(at(0, 9, 35))?;
        assert_eq!(
            news(&mut station),
            [
                "day 0 09:35 to all: Seat 3 passes.",
                "day 0 09:35 to all: Ann has until day 0 10:05.",
                "day 0 09:35 to Ann: Will you respond to Blizzard?",
            ]
        );
    }
    Ok(())
}

#[test]
fn a_power_cut_does_not_show_how_bob_passed() -> Result<()> {
    let (silent, mut by_hand, mut by_instruction) =
        (DAYTIME.blizzard()?, DAYTIME.blizzard()?, DAYTIME.blizzard()?);
    by_hand.pass(by_hand.turn()?.unwrap().id, BOB)?;
    by_instruction.set_instruction(BOB, &Instruction::PassUnless(vec![]), at(0, 9, 0))?;

    for (before, is_asked) in [(silent, true), (by_hand, false), (by_instruction, false)] {
        let mut station = power_cut(&before, at(0, 9, 10), at(0, 11, 0), Backlog::default())?;
        station.sleep_until(at(0, 11, 20))?;
        assert_eq!(station.sent.iter().any(|notice| notice.to == Some(BOB)), is_asked);
        station.sent.retain(|notice| notice.to != Some(BOB));
        assert_eq!(
            news(&mut station),
            [
                "day 0 11:00 to all: Bob has until day 0 11:20.",
                "day 0 11:20 to all: Bob passes.",
                "day 0 11:20 to all: Cy has until day 0 11:50.",
                "day 0 11:20 to Cy: Will you respond to Blizzard?",
            ]
        );
    }
    Ok(())
}

#[test]
fn asking_for_the_outlook_changes_nothing_and_shows_no_secret() -> Result<()> {
    let (silent, mut secretive) = (SHIFTS.blizzard()?, SHIFTS.blizzard()?);
    secretive.pass(secretive.turn()?.unwrap().id, DI)?;
    secretive.set_instruction(CY, &Instruction::PassUnless(vec![]), at(0, 9, 0))?;

    for mut station in [silent, secretive] {
        station.set_schedule(BOB, &Schedule::with_defaults(vec![]), at(0, 9, 0))?;
        station.sent.clear();
        let before = station.referee.save()?;
        station.send_outlook(ANN)?;
        assert_eq!(
            news(&mut station),
            ["day 0 09:00 to Ann: Outlook: Seat 3 until day 0 09:30, Ann until day 0 10:00, \
                Cy until day 0 16:30, Bob with no deadline yet."]
        );
        assert_eq!(station.referee.save()?, before);
    }
    Ok(())
}
