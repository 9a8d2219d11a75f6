//! Choosing the order and asking for the outlook, at a table of three shifts.
use std::time::Duration;

use station::{at, card, daily, day_and_time, name_of, Backlog, Result, Station, ANN, BOB, CY};
use stet_referee::{Instruction, Order, Period, Schedule, Target};

const DI: usize = 3;

/// It's 09:00 on day 0, and the game began an hour ago.
fn idle() -> Result<Station> {
    let schedules = [8, 0, 16, 8].map(|from| Schedule::with_defaults(daily(from, from + 4, 30)));
    let mut station = Station::new(&schedules, Duration::from_secs(30 * 60), at(0, 8, 0))?;
    station.sleep_until(at(0, 9, 0))?;
    Ok(station)
}

fn blizzard_by_hours() -> Result<Station> {
    let mut station = idle()?;
    station.set_order(Order::ByHours, at(0, 8, 0))?;
    station.play(&card(ANN, "Blizzard", Target::Player(CY)), at(0, 9, 0))?;
    Ok(station)
}

/// Returns the messages that were sent since it was last called.
fn news(station: &mut Station) -> Vec<String> {
    let lines = station.sent.drain(..).map(|message| {
        let to = message.to.map_or("all".into(), name_of);
        format!("{} to {to}: {}", day_and_time(message.at), message.text)
    });
    lines.collect()
}

#[test]
fn a_round_by_hours_goes_as_the_outlook_said() -> Result<()> {
    let mut station = blizzard_by_hours()?;
    station.send_outlook(BOB)?;
    station.sleep_until(at(1, 1, 0))?;
    station.send_outlook(CY)?;
    assert_eq!(
        news(&mut station),
        [
            "day 0 09:00 to all: Turns now go by hours.",
            "day 0 09:00 to all: Ann plays Blizzard.",
            "day 0 09:00 to all: Seat 3 has until day 0 09:30.",
            "day 0 09:00 to Seat 3: Will you respond to Blizzard?",
            "day 0 09:00 to Bob: Outlook: Seat 3 until day 0 09:30, Ann until day 0 10:00, \
                Cy until day 0 16:30, Bob until day 1 00:30.",
            "day 0 09:30 to all: Seat 3 passes.",
            "day 0 09:30 to all: Ann has until day 0 10:00.",
            "day 0 09:30 to Ann: Will you respond to Blizzard?",
            "day 0 10:00 to all: Ann passes.",
            "day 0 10:00 to all: Cy has until day 0 16:30.",
            "day 0 10:00 to Cy: Will you respond to Blizzard?",
            "day 0 16:30 to all: Cy passes.",
            "day 0 16:30 to all: Bob has until day 1 00:30.",
            "day 0 16:30 to Bob: Will you respond to Blizzard?",
            "day 1 00:30 to all: Bob passes.",
            "day 1 00:30 to all: Blizzard resolves.",
            "day 1 01:00 to Cy: Outlook: no turns to come.",
        ]
    );
    Ok(())
}

#[test]
fn asking_for_the_outlook_changes_nothing_and_shows_no_secret() -> Result<()> {
    let (silent, mut secretive) = (blizzard_by_hours()?, blizzard_by_hours()?);
    secretive.pass(secretive.turn()?.unwrap().id, DI)?;
    secretive.set_instruction(CY, &Instruction::PassUnless(vec![]), at(0, 9, 0))?;

    for mut station in [silent, secretive] {
        station.set_schedule(BOB, &Schedule::with_defaults(vec![]), at(0, 9, 0))?;
        station.sent.clear();
        let before = station.referee.save()?;
        station.send_outlook(ANN)?;
        assert_eq!(
            news(&mut station),
            ["day 0 09:00 to Ann: Outlook: Seat 3 until day 0 09:30, Ann until day 0 10:00, \
                Cy until day 0 16:30, Bob with no deadline yet."]
        );
        assert_eq!(station.referee.save()?, before);
    }
    Ok(())
}

#[test]
fn only_a_change_of_order_is_announced_and_its_date_never_moves_the_clock() -> Result<()> {
    let mut station = idle()?;
    station.set_order(Order::BySeat, at(0, 8, 10))?;
    station.set_order(Order::ByHours, at(0, 8, 30))?;
    let error = station.set_order(Order::BySeat, at(0, 8, 20)).unwrap_err();
    assert_eq!(error.to_string(), "that time is before the game's latest change");
    station.set_order(Order::ByHours, at(365, 9, 0))?;
    station.set_order(Order::BySeat, at(0, 9, 0))?;
    assert_eq!(
        news(&mut station),
        ["day 0 09:00 to all: Turns now go by hours.", "day 0 09:00 to all: Turns now go by seat."]
    );
    Ok(())
}

#[test]
fn the_order_can_not_be_chosen_during_a_round() -> Result<()> {
    let mut station = blizzard_by_hours()?;
    station.sent.clear();
    let error = station.set_order(Order::BySeat, at(0, 9, 0)).unwrap_err();
    assert_eq!(error.to_string(), "the pile isn't empty, so the order of turns can't be chosen");
    assert!(station.sent.is_empty());
    Ok(())
}

#[test]
fn choices_that_waited_out_an_outage_count_oldest_first_and_before_a_waiting_play() -> Result<()> {
    let backlog = Backlog {
        orders: vec![
            (ANN, Order::ByHours, at(0, 9, 40)),
            (BOB, Order::BySeat, at(0, 9, 20)),
            (CY, Order::BySeat, at(0, 7, 0)),
        ],
        schedules: vec![(BOB, Schedule::with_defaults(daily(0, 4, 30)), at(0, 10, 30))],
        plays: vec![(card(ANN, "Blizzard", Target::Player(CY)), at(0, 10, 0))],
        ..Backlog::default()
    };
    let outage = Period { from: at(0, 9, 0), until: at(0, 11, 0) };
    assert_eq!(
        news(&mut Station::take_over(&idle()?.save()?, outage, backlog)?),
        [
            "day 0 11:00 to Cy: Your message was refused: \
                that time is before the game's latest change.",
            "day 0 11:00 to all: Turns now go by hours.",
            "day 0 11:00 to all: Ann plays Blizzard.",
            "day 0 11:00 to all: Seat 3 has until day 0 11:30.",
            "day 0 11:00 to Seat 3: Will you respond to Blizzard?",
        ]
    );
    Ok(())
}
