//! Messages that are late, repeated or misdated, when they haven't waited out an outage.
use station::calendar::{at, daily};
use station::cards::card;
use station::players::{ANN, BOB, CY};
use station::{Backlog, Result};
use stet_referee::{Instruction, Order, Schedule, Target};

use crate::helpers::*;

#[test]
fn a_repeat_of_a_play_is_refused_if_it_has_its_first_date() -> Result<()> {
    let mut station = FAR_APART.blizzard()?;
    station.sleep_until(at(3, 0, 0))?;
    let error = station.play(&by(ANN, "Blizzard"), at(1, 8, 0)).unwrap_err();
    assert_eq!(error.to_string(), "that's dated before the latest card was played or resolved");
    Ok(())
}

#[test]
fn a_repeat_that_arrives_in_the_same_instant_is_refused() -> Result<()> {
    let now = at(0, 9, 0);
    let mut station = SHIFTS.blizzard()?;
    station.take_back(ANN, BLIZZARD)?;
    assert!(station.play(&by(ANN, "Blizzard"), now).is_err());
    station.play(&by(ANN, "Aurora"), now)?;
    assert_eq!(
        news(&mut station),
        [
            "day 0 09:00 to all: Ann takes back Blizzard.",
            "day 0 09:00 to all: Ann plays Aurora.",
            "day 0 09:00 to all: Seat 3 has until day 0 09:30.",
            "day 0 09:00 to Seat 3: Will you respond to Aurora?",
        ]
    );
    Ok(())
}

#[test]
fn a_play_that_arrives_with_the_take_back_counts_unless_it_predates_the_card() -> Result<()> {
    let mut station = SHIFTS.blizzard()?;
    station.sleep_until(at(0, 9, 7))?;
    station.take_back(ANN, BLIZZARD)?;
    assert!(station.play(&by(ANN, "Flare"), at(0, 8, 59)).is_err());
    station.play(&by(ANN, "Aurora"), at(0, 9, 6))?;
    assert_eq!(
        news(&mut station),
        [
            "day 0 09:07 to all: Ann takes back Blizzard.",
            "day 0 09:07 to all: Ann plays Aurora.",
            "day 0 09:07 to all: Seat 3 has until day 0 09:37.",
            "day 0 09:07 to Seat 3: Will you respond to Aurora?",
        ]
    );
    Ok(())
}

#[test]
fn a_response_that_the_caller_overslept_counts_when_it_is_handled() -> Result<()> {
    let mut station = SHIFTS.blizzard()?;
    let turn = station.turn()?.unwrap().id;
    station.set_clock(at(0, 9, 45));
    station.respond(turn, &by(DI, "Tailwind"))?;
    assert_eq!(
        news(&mut station),
        [
            "day 0 09:45 to all: Seat 3 responds with Tailwind.",
            "day 0 09:45 to all: Ann has until day 0 10:15.",
            "day 0 09:45 to Ann: Will you respond to Tailwind?",
        ]
    );

    station.wake(at(0, 9, 45))?;
    assert!(station.sent.is_empty());
    Ok(())
}

#[test]
fn a_response_counts_when_it_arrives_and_so_does_a_schedule_dated_a_year_ahead() -> Result<()> {
    let mut station = DAYTIME.blizzard()?;
    station.sleep_until(at(0, 9, 10))?;
    let turn = station.turn()?.unwrap().id;
    station.respond(turn, &card(BOB, "Flare", Target::Player(ANN)))?;
    assert_eq!(
        news(&mut station),
        [
            "day 0 09:10 to all: Bob responds with Flare.",
            "day 0 09:10 to all: Cy has until day 0 09:40.",
            "day 0 09:10 to Cy: Will you respond to Flare?",
        ]
    );

    station.sleep_until(at(0, 9, 20))?;
    station.set_schedule(
        CY,
        &DAYTIME.rota_with_a_shift(CY, at(0, 9, 20), at(0, 10, 0)),
        at(365, 9, 20),
    )?;
    assert_eq!(news(&mut station), ["day 0 09:20 to all: Cy has until day 0 10:20."]);
    Ok(())
}

#[test]
fn a_schedule_that_was_held_up_does_not_replace_a_newer_one() -> Result<()> {
    let mut station = FAR_APART.blizzard()?;
    station.sleep_until(at(1, 10, 0))?;
    station.set_schedule(BOB, &Schedule::with_defaults(daily(18, 20, 7)), at(1, 10, 0))?;
    let error = station.set_schedule(BOB, &FAR_APART.rota(BOB), at(1, 9, 0)).unwrap_err();
    assert_eq!(error.to_string(), "that's dated before the one that's in force");
    assert_eq!(station.alarm()?, Some(at(1, 18, 30)));
    Ok(())
}

#[test]
fn a_schedule_that_crosses_with_a_pass_counts_and_an_older_one_does_not() -> Result<()> {
    let mut station = SHIFTS.blizzard()?;
    station.sleep_until(at(0, 9, 31))?;
    station.sent.clear();
    station.set_schedule(
        ANN,
        &SHIFTS.rota_with_a_shift(ANN, at(0, 9, 30), at(0, 12, 0)),
        at(0, 9, 29),
    )?;

    station.sleep_until(at(0, 9, 32))?;
    assert!(station.set_schedule(ANN, &SHIFTS.rota(ANN), at(0, 9, 10)).is_err());
    assert_eq!(news(&mut station), ["day 0 09:31 to all: Ann has until day 1 08:29."]);
    assert_eq!(station.alarm()?, Some(at(1, 8, 29)));
    Ok(())
}

#[test]
fn a_schedule_with_a_past_date_gives_back_no_time() -> Result<()> {
    let mut station = SHIFTS.blizzard()?;
    station.sleep_until(at(0, 9, 29))?;
    station.set_schedule(
        DI,
        &SHIFTS.rota_with_a_shift(DI, at(0, 9, 0), at(0, 9, 29)),
        at(0, 9, 0),
    )?;
    assert_eq!(station.alarm()?, Some(at(0, 9, 30)));
    Ok(())
}

#[test]
fn an_old_or_repeated_instruction_does_not_replace_a_newer_one() -> Result<()> {
    let (ask, pass) = (Instruction::AlwaysAsk, Instruction::PassUnless(vec![]));
    let mut before = SHIFTS.blizzard()?;
    before.set_instruction(ANN, &ask, at(0, 9, 0))?;
    let mut station = power_cut(&before, at(0, 9, 5), at(0, 9, 10), Backlog::default())?;
    station.sent.clear();

    for (minute, seat, instruction, dated, is_accepted) in [
        (15, ANN, &pass, at(0, 8, 0), false),
        (16, CY, &pass, at(365, 0, 0), true),
        (20, CY, &ask, at(0, 9, 20), true),
        (25, CY, &pass, at(365, 0, 0), false),
    ] {
        station.set_clock(at(0, 9, minute));
        let outcome = station.set_instruction(seat, instruction, dated);
        assert_eq!(outcome.is_ok(), is_accepted, "at 09:{minute}");
    }

    station.sleep_until(at(0, 10, 5))?;
    assert_eq!(
        news(&mut station),
        [
            "day 0 09:35 to all: Seat 3 passes.",
            "day 0 09:35 to all: Ann has until day 0 10:05.",
            "day 0 09:35 to Ann: Will you respond to Blizzard?",
            "day 0 10:05 to all: Ann passes.",
            "day 0 10:05 to all: Cy has until day 0 16:30.",
            "day 0 10:05 to Cy: Will you respond to Blizzard?",
        ]
    );
    Ok(())
}

#[test]
fn a_choice_of_order_is_too_old_if_it_is_dated_before_a_schedule_arrived() -> Result<()> {
    let mut station = SHIFTS.idle_until(at(0, 8, 50))?;
    station.set_schedule(CY, &SHIFTS.rota(CY), at(0, 8, 30))?;

    station.sleep_until(at(0, 8, 51))?;
    let error = station.set_order(Order::BySeat, at(0, 8, 40)).unwrap_err();
    assert_eq!(error.to_string(), "that time is before the game's latest change");
    station.set_order(Order::BySeat, at(0, 8, 50))?;
    assert_eq!(news(&mut station), ["day 0 08:51 to all: Turns now go by seat."]);
    Ok(())
}

#[test]
fn a_replacement_is_too_old_if_it_was_sent_before_the_mistaken_card_arrived() -> Result<()> {
    let mut station = SHIFTS.idle_until(at(0, 9, 0))?;
    let mistake = station.play(&by(ANN, "Blizzard"), at(0, 8, 50))?;
    station.take_back(ANN, mistake)?;
    for (name, dated) in [("Blizzard", at(0, 8, 50)), ("Aurora", at(0, 8, 55))] {
        let error = station.play(&by(ANN, name), dated).unwrap_err();
        assert_eq!(error.to_string(), "that's dated before the latest card was played or resolved");
    }

    station.sleep_until(at(0, 9, 1))?;
    station.play(&by(ANN, "Aurora"), at(0, 9, 1))?;
    assert_eq!(
        news(&mut station),
        [
            "day 0 09:00 to all: Ann plays Blizzard.",
            "day 0 09:00 to all: Seat 3 has until day 0 09:30.",
            "day 0 09:00 to Seat 3: Will you respond to Blizzard?",
            "day 0 09:00 to all: Ann takes back Blizzard.",
            "day 0 09:01 to all: Ann plays Aurora.",
            "day 0 09:01 to all: Seat 3 has until day 0 09:31.",
            "day 0 09:01 to Seat 3: Will you respond to Aurora?",
        ]
    );
    Ok(())
}
