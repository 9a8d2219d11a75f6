//! Who gets each turn and is asked, the choice of order, and the outlook.
use station::calendar::{at, daily};
use station::cards::card;
use station::players::{ANN, BOB, CY};
use station::{Result, Station};
use stet_referee::{Instruction, Order, Schedule, Target};

use crate::helpers::*;

#[test]
fn a_fourth_player_gets_their_turn() -> Result<()> {
    let now = at(1, 8, 0);
    let schedules = vec![Schedule::with_defaults(daily(7, 9, 7)); 4];
    let mut station = Station::new(&schedules, ALLOWANCE, now)?;
    station.play(&card(CY, "Blizzard", Target::Player(ANN)), now)?;
    assert_eq!(station.sent[1].text, "Seat 3 has until day 1 08:30.");
    assert_eq!(station.sent[2].to, Some(3));
    Ok(())
}

#[test]
fn a_player_who_withdraws_an_instruction_is_asked_at_once() -> Result<()> {
    let mut station = FAR_APART.blizzard()?;
    station.set_instruction(CY, &Instruction::PassUnless(vec![]), at(1, 8, 0))?;
    station.sleep_until(at(1, 23, 5))?;
    assert!(station.sent.iter().all(|notice| notice.to != Some(CY)));

    station.set_instruction(CY, &Instruction::AlwaysAsk, at(1, 23, 5))?;
    assert_eq!(station.sent.last().unwrap().to, Some(CY));
    Ok(())
}

#[test]
fn a_round_by_hours_goes_as_the_outlook_said() -> Result<()> {
    let mut station = SHIFTS_BY_SEAT.idle_until(at(0, 9, 0))?;
    station.set_order(Order::ByHours, at(0, 8, 0))?;
    station.play(&by(ANN, "Blizzard"), at(0, 9, 0))?;
    station.send_outlook(BOB)?;
    station.sleep_until(at(1, 1, 0))?;
    station.send_outlook(CY)?;
    assert_eq!(
        news(&mut station),
        [
            "day 0 09:00 to all: Turns now go by hours.",
            "day 0 09:00 to all: Ann plays Blizzard.",
            "day 0 09:00 to all: Seat 3 has until day 0 09:30.",
            "day 0 09:00 to Seat 3: Will you respond to Blizzard?",
            "day 0 09:00 to Bob: Outlook: Seat 3 until day 0 09:30, Ann until day 0 10:00, \
                Cy until day 0 16:30, Bob until day 1 00:30.",
            "day 0 09:30 to all: Seat 3 passes.",
            "day 0 09:30 to all: Ann has until day 0 10:00.",
            "day 0 09:30 to Ann: Will you respond to Blizzard?",
            "day 0 10:00 to all: Ann passes.",
            "day 0 10:00 to all: Cy has until day 0 16:30.",
            "day 0 10:00 to Cy: Will you respond to Blizzard?",
            "day 0 16:30 to all: Cy passes.",
            "day 0 16:30 to all: Bob has until day 1 00:30.",
            "day 0 16:30 to Bob: Will you respond to Blizzard?",
            "day 1 00:30 to all: Bob passes.",
            "day 1 00:30 to all: Blizzard resolves.",
            "day 1 01:00 to Cy: Outlook: no turns to come.",
        ]
    );
    Ok(())
}

#[test]
fn only_a_change_of_order_is_announced_and_its_date_never_moves_the_clock() -> Result<()> {
    let mut station = SHIFTS_BY_SEAT.idle_until(at(0, 9, 0))?;
    station.set_order(Order::BySeat, at(0, 8, 10))?;
    station.set_order(Order::ByHours, at(0, 8, 30))?;
    let error = station.set_order(Order::BySeat, at(0, 8, 20)).unwrap_err();
    assert_eq!(error.to_string(), "that time is before the game's latest change");
    station.set_order(Order::ByHours, at(365, 9, 0))?;
    station.set_order(Order::BySeat, at(0, 9, 0))?;
    assert_eq!(
        news(&mut station),
        ["day 0 09:00 to all: Turns now go by hours.", "day 0 09:00 to all: Turns now go by seat."]
    );
    Ok(())
}

#[test]
fn the_order_can_not_be_chosen_during_a_round() -> Result<()> {
    let mut station = SHIFTS.blizzard()?;
    let error = station.set_order(Order::BySeat, at(0, 9, 0)).unwrap_err();
    assert_eq!(error.to_string(), "the pile isn't empty, so the order of turns can't be chosen");
    assert!(station.sent.is_empty());
    Ok(())
}

#[test]
fn the_game_waits_for_a_player_who_has_no_free_hours_and_asks_them_only_once() -> Result<()> {
    let mut station = SHIFTS.blizzard()?;
    station.sleep_until(at(0, 9, 10))?;
    station.set_schedule(DI, &Schedule::with_defaults(vec![]), at(0, 9, 10))?;
    assert_eq!(station.alarm()?, None);

    station.sleep_until(at(0, 10, 0))?;
    station.set_schedule(DI, &SHIFTS.rota(DI), at(0, 10, 0))?;
    assert_eq!(
        news(&mut station),
        [
            "day 0 09:10 to all: Waiting for Seat 3 to declare more free hours.",
            "day 0 10:00 to all: Seat 3 has until day 0 10:20.",
        ]
    );
    Ok(())
}
