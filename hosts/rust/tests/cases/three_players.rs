use station::{at, card, daily, Result, Station, ANN, BOB, CY};
use stet_referee::{Instruction, Schedule, Target};

use crate::helpers::*;

#[test]
fn a_player_who_withdraws_an_instruction_is_asked_at_once() -> Result<()> {
    let mut station = FAR_APART.blizzard()?;
    station.set_instruction(CY, &Instruction::PassUnless(vec![]), at(1, 8, 0))?;
    station.sleep_until(at(1, 23, 5))?;
    assert!(station.sent.iter().all(|message| message.to != Some(CY)));

    station.set_instruction(CY, &Instruction::AlwaysAsk, at(1, 23, 5))?;
    assert_eq!(station.sent.last().unwrap().to, Some(CY));
    Ok(())
}

#[test]
fn a_schedule_that_was_held_up_does_not_replace_a_newer_one() -> Result<()> {
    let mut station = FAR_APART.blizzard()?;
    station.sleep_until(at(1, 10, 0))?;
    station.set_schedule(BOB, &Schedule::with_defaults(daily(18, 20, 7)), at(1, 10, 0))?;
    let error = station.set_schedule(BOB, &FAR_APART.rota(BOB), at(1, 9, 0)).unwrap_err();
    assert_eq!(error.to_string(), "that's dated before the one that's in force");
    assert_eq!(station.alarm()?, Some(at(1, 18, 30)));
    Ok(())
}

#[test]
fn a_repeat_of_a_play_is_refused_if_it_has_its_first_date() -> Result<()> {
    let mut station = FAR_APART.blizzard()?;
    station.sleep_until(at(3, 0, 0))?;
    let error = station.play(&by(ANN, "Blizzard"), at(1, 8, 0)).unwrap_err();
    assert_eq!(error.to_string(), "that's dated before the latest card was played or resolved");
    Ok(())
}

#[test]
fn a_fourth_player_gets_their_turn() -> Result<()> {
    let now = at(1, 8, 0);
    let schedules = vec![Schedule::with_defaults(daily(7, 9, 7)); 4];
    let mut station = Station::new(&schedules, ALLOWANCE, now)?;
    station.play(&card(CY, "Blizzard", Target::Player(ANN)), now)?;
    assert_eq!(station.sent[1].text, "Seat 3 has until day 1 08:30.");
    assert_eq!(station.sent[2].to, Some(3));
    Ok(())
}
