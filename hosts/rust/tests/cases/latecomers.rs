//! Late and repeated messages and a late timer, at a table of three shifts whose turns go by hours.
use station::{at, Backlog, Result, ANN, BOB, CY};
use stet_referee::Instruction;

use crate::helpers::*;

#[test]
fn a_repeat_that_arrives_in_the_same_instant_is_refused() -> Result<()> {
    let now = at(0, 9, 0);
    let mut station = SHIFTS.blizzard()?;
    station.take_back(ANN, BLIZZARD, now)?;
    assert!(station.play(&by(ANN, "Blizzard"), now).is_err());
    station.play(&by(ANN, "Aurora"), now)?;
    assert_eq!(
        news(&mut station),
        [
            "day 0 09:00 to all: Ann takes back Blizzard.",
            "day 0 09:00 to all: Ann plays Aurora.",
            "day 0 09:00 to all: Seat 3 has until day 0 09:30.",
            "day 0 09:00 to Seat 3: Will you respond to Aurora?",
        ]
    );
    Ok(())
}

#[test]
fn a_play_that_arrives_with_the_take_back_counts_unless_it_predates_the_card() -> Result<()> {
    let mut station = SHIFTS.blizzard()?;
    station.sleep_until(at(0, 9, 7))?;
    station.take_back(ANN, BLIZZARD, at(0, 9, 5))?;
    assert!(station.play(&by(ANN, "Flare"), at(0, 8, 59)).is_err());
    station.play(&by(ANN, "Aurora"), at(0, 9, 6))?;
    assert_eq!(
        news(&mut station),
        [
            "day 0 09:07 to all: Ann takes back Blizzard.",
            "day 0 09:07 to all: Ann plays Aurora.",
            "day 0 09:07 to all: Seat 3 has until day 0 09:37.",
            "day 0 09:07 to Seat 3: Will you respond to Aurora?",
        ]
    );
    Ok(())
}

#[test]
fn a_response_that_the_caller_overslept_counts_when_it_is_handled() -> Result<()> {
    let mut station = SHIFTS.blizzard()?;
    let turn = station.turn()?.unwrap().id;
    station.set_clock(at(0, 9, 45));
    station.respond(turn, &by(DI, "Tailwind"), at(0, 9, 20))?;
    assert_eq!(
        news(&mut station),
        [
            "day 0 09:45 to all: Seat 3 responds with Tailwind.",
            "day 0 09:45 to all: Ann has until day 0 10:15.",
            "day 0 09:45 to Ann: Will you respond to Tailwind?",
        ]
    );

    station.wake(at(0, 9, 45))?;
    assert!(station.sent.is_empty());
    Ok(())
}

/// After the Blizzard, Di's turn and then Ann's exactly fill their free hours.
const TIGHT_FIT: Table = Table { blizzard_at: 11, ..SHIFTS };

#[test]
fn a_timer_that_is_five_seconds_late_keeps_the_round_to_the_outlook() -> Result<()> {
    let mut station = TIGHT_FIT.blizzard()?;
    let outlook =
        [(DI, at(0, 11, 30)), (ANN, at(0, 12, 0)), (CY, at(0, 16, 30)), (BOB, at(1, 0, 30))];
    for (seat, deadline) in outlook {
        let turn = station.turn()?.unwrap();
        assert_eq!((turn.seat, turn.deadline), (seat, Some(deadline)));
        station.sent.clear();
        station.wake(deadline + 5 * SECOND)?;
        assert!(station.sent.iter().all(|message| message.at == deadline + 5 * SECOND));
    }
    assert_eq!(
        news(&mut station),
        ["day 1 00:30 to all: Bob passes.", "day 1 00:30 to all: Blizzard resolves."]
    );

    // It resolved when the table heard so, and not at the deadline.
    assert!(station.play(&by(CY, "Flare"), at(1, 0, 30) + 4 * SECOND).is_err());
    station.play(&by(CY, "Flare"), at(1, 0, 30) + 5 * SECOND)?;
    Ok(())
}

#[test]
fn after_a_timer_that_is_six_seconds_late_the_next_turn_begins_then() -> Result<()> {
    let mut station = TIGHT_FIT.blizzard()?;
    station.wake(at(0, 11, 30) + 6 * SECOND)?;
    assert_eq!(station.turn()?.unwrap().seat, CY);
    Ok(())
}

#[test]
fn the_next_turn_never_begins_before_the_latest_change() -> Result<()> {
    let mut station = SHIFTS.blizzard()?;
    station.set_clock(at(0, 9, 30) + 2 * SECOND);
    station.set_schedule(BOB, &SHIFTS.rota(BOB), at(0, 9, 30) + 2 * SECOND)?;
    station.wake(at(0, 9, 30) + 4 * SECOND)?;
    assert_eq!(station.alarm()?, Some(at(0, 10, 0) + 2 * SECOND));

    let before = SHIFTS.blizzard()?;
    let station = power_cut(&before, at(0, 9, 30), at(0, 9, 30) + 3 * SECOND, Backlog::default())?;
    assert_eq!(station.alarm()?, Some(at(0, 10, 0) + 3 * SECOND));
    Ok(())
}

#[test]
fn a_schedule_that_crosses_with_a_pass_counts_and_an_older_one_does_not() -> Result<()> {
    let mut station = SHIFTS.blizzard()?;
    station.sleep_until(at(0, 9, 31))?;
    station.sent.clear();
    station.set_schedule(
        ANN,
        &SHIFTS.rota_with_a_shift(ANN, at(0, 9, 30), at(0, 12, 0)),
        at(0, 9, 29),
    )?;

    station.sleep_until(at(0, 9, 32))?;
    assert!(station.set_schedule(ANN, &SHIFTS.rota(ANN), at(0, 9, 10)).is_err());
    assert_eq!(news(&mut station), ["day 0 09:31 to all: Ann has until day 1 08:29."]);
    assert_eq!(station.alarm()?, Some(at(1, 8, 29)));
    Ok(())
}

#[test]
fn a_schedule_with_a_past_date_gives_back_no_time() -> Result<()> {
    let mut station = SHIFTS.blizzard()?;
    station.sleep_until(at(0, 9, 29))?;
    station.set_schedule(
        DI,
        &SHIFTS.rota_with_a_shift(DI, at(0, 9, 0), at(0, 9, 29)),
        at(0, 9, 0),
    )?;
    assert_eq!(station.alarm()?, Some(at(0, 9, 30)));
    Ok(())
}

#[test]
fn an_old_or_repeated_instruction_does_not_replace_a_newer_one() -> Result<()> {
    let (ask, pass) = (Instruction::AlwaysAsk, Instruction::PassUnless(vec![]));
    let mut before = SHIFTS.blizzard()?;
    before.set_instruction(ANN, &ask, at(0, 9, 0))?;
    let mut station = power_cut(&before, at(0, 9, 5), at(0, 9, 10), Backlog::default())?;
    station.sent.clear();

    for (minute, seat, instruction, dated, is_accepted) in [
        (15, ANN, &pass, at(0, 8, 0), false),
        (16, CY, &pass, at(365, 0, 0), true),
        (20, CY, &ask, at(0, 9, 20), true),
        (25, CY, &pass, at(365, 0, 0), false),
    ] {
        station.set_clock(at(0, 9, minute));
        let outcome = station.set_instruction(seat, instruction, dated);
        assert_eq!(outcome.is_ok(), is_accepted, "at 09:{minute}");
    }

    station.sleep_until(at(0, 10, 5))?;
    assert_eq!(
        news(&mut station),
        [
            "day 0 09:35 to all: Seat 3 passes.",
            "day 0 09:35 to all: Ann has until day 0 10:05.",
            "day 0 09:35 to Ann: Will you respond to Blizzard?",
            "day 0 10:05 to all: Ann passes.",
            "day 0 10:05 to all: Cy has until day 0 16:30.",
            "day 0 10:05 to Cy: Will you respond to Blizzard?",
        ]
    );
    Ok(())
}
