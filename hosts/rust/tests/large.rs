//! A game far larger than any station's: 100 players, 30 years of rotas and a pile of 1,000 cards.
use std::time::{Duration, Instant};

use station::calendar::{at, daily};
use station::cards::card;
use station::{Backlog, Result, Station};
use stet_referee::{Instruction, Order, Period, Referee, Schedule, Status, Target, Trigger};

const PLAYERS: usize = 100;
const DAYS: u64 = 30 * 365;
const CARDS: usize = 1000;

#[test]
fn a_very_tall_pile_resolves_from_the_top() -> Result<()> {
    let schedule = Schedule { free: daily(8, 22, DAYS), shifts: daily(10, 18, DAYS) };
    let mut now = at(0, 0, 0);
    let mut referee = Referee::new(&vec![schedule; PLAYERS], Duration::from_secs(600).into(), now)?;
    for seat in 0..PLAYERS {
        referee.set_instruction(seat, &Instruction::PassUnless(vec![Trigger::Targeted]))?;
    }

    let mut played = vec![referee.play(&card(0, "Blizzard", Target::Player(1)), now)?];
    while played.len() < CARDS {
        let Status::Waiting(turn) = referee.status()? else { panic!("it's nobody's turn") };
        let answer = card(turn.seat, "Tailwind", Target::Effect(turn.effect.id));
        assert_eq!(referee.question()?.is_some(), played.len() == 1 || played.len() >= PLAYERS);
        let mistake = referee.respond(turn.id, &answer, now)?;
        assert_eq!(referee.take_back(turn.seat, mistake, now)?.play, answer);

        let Status::Waiting(again) = referee.status()? else { panic!("it's nobody's turn") };
        played.push(referee.respond(again.id, &answer, now)?);
    }

    let mut referee = Referee::restore(&referee.save()?)?;
    referee.report_outage(&Period { from: now, until: at(365, 9, 0) })?;
    assert_eq!(referee.question()?.unwrap().deadline, Some(at(365, 9, 10)));
    while let Some(top) = played.pop() {
        let mut passes = 0;
        while let Status::Waiting(turn) = referee.status()? {
            now = turn.deadline.unwrap();
            assert_eq!(referee.advance(now)?.unwrap().seat, turn.seat);
            passes += 1;
        }
        assert_eq!(passes, PLAYERS);
        assert_eq!(referee.resolve(top, &[], now)?.effect.id, top);
    }

    assert_eq!(referee.status()?, Status::Idle);
    Ok(())
}

fn within_a_second<T>(what: &str, call: impl FnOnce() -> T) -> T {
    let began = Instant::now();
    let outcome = call();
    assert!(began.elapsed() < Duration::from_secs(1), "{what} took {:?}", began.elapsed());
    outcome
}

/// Six free hours a day, each on its own, and at different times for neighbors.
fn broken_rota(seat: usize) -> Schedule {
    let hours = (0..6).map(|nth| 4 * nth + seat as u64 % 4);
    Schedule::with_defaults(hours.flat_map(|hour| daily(hour, hour + 1, DAYS)).collect())
}

#[test]
fn a_turn_and_the_outlook_each_take_under_a_second() -> Result<()> {
    let schedules: Vec<Schedule> = (0..PLAYERS).map(broken_rota).collect();

    // With an allowance of 500 hours, one round lasts for most of the 30 years.
    for (day, minutes) in [(0, 30), (DAYS - 10, 30), (0, 500 * 60)] {
        let mut now = at(day, 0, 0);
        let mut referee =
            Referee::new(&schedules, Duration::from_secs(60 * minutes).into(), at(0, 0, 0))?;
        referee.set_order(Order::ByHours, now)?;
        let blizzard = card(0, "Blizzard", Target::Player(1));
        within_a_second("a turn", || referee.play(&blizzard, now))?;
        let outlook = within_a_second("the outlook", || referee.outlook())?;

        assert_eq!(outlook.len(), PLAYERS);
        for turn in outlook {
            now = turn.deadline.unwrap();
            assert_eq!(referee.advance(now)?.unwrap().seat, turn.seat);
        }
        assert!(matches!(referee.status()?, Status::Ready(_)));
    }
    Ok(())
}

#[test]
fn a_save_keeps_one_schedule_for_each_player_and_still_knows_every_repeat() -> Result<()> {
    let schedule = Schedule { free: daily(8, 22, DAYS), shifts: daily(10, 18, DAYS) };
    let schedules = vec![schedule.clone(); PLAYERS];
    let mut station = Station::new(&schedules, Duration::from_secs(600), at(0, 0, 0))?;
    let mut sizes = Vec::new();
    for minute in 0..3 {
        station.set_clock(at(0, 0, minute));
        for seat in 0..PLAYERS {
            station.set_schedule(seat, &schedule, at(0, 0, minute))?;
        }
        sizes.push(station.save()?.len());
    }
    assert!(sizes[2] < sizes[0] + sizes[0] / 100, "the save grew: {sizes:?}");

    let repeats = (0..PLAYERS).map(|seat| (seat, schedule.clone(), at(0, 0, 2)));
    let backlog = Backlog { schedules: repeats.collect(), ..Backlog::default() };
    let outage = Period { from: at(0, 0, 2), until: at(0, 1, 0) };
    let station = Station::take_over(&station.save()?, outage, backlog)?;
    assert_eq!(station.sent.iter().filter(|it| it.text.contains("a repeat")).count(), PLAYERS);
    Ok(())
}
