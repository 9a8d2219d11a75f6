//! Plays random games of two to nine players, with outages and reports that arrive late.
use std::time::{Duration, SystemTime};

use station::{at, card, daily, Result, Station};
use stet_referee::{Instruction, Referee, Schedule, Target};

const ALLOWANCE: Duration = Duration::from_secs(30 * 60);

struct Dice(u64);

impl Dice {
    fn below(&mut self, limit: u64) -> u64 {
        self.0 = self.0.wrapping_mul(6364136223846793005).wrapping_add(1442695040888963407);
        (self.0 >> 33) % limit
    }

    fn delay(&mut self) -> Duration {
        Duration::from_secs(60 * [0, 1, 20, 90, 3000][self.below(5) as usize])
    }

    fn schedule(&mut self) -> Schedule {
        let from = self.below(24);
        Schedule::with_defaults(daily(from, from + 1 + self.below(24), 200))
    }
}

#[test]
fn nobody_loses_time_to_a_report_that_was_held_up() -> Result<()> {
    (0..200).try_for_each(play_a_game)
}

fn play_a_game(seed: u64) -> Result<()> {
    let mut dice = Dice(seed);
    let players = 2 + seed % 8;
    let schedules: Vec<Schedule> = (0..players).map(|_| dice.schedule()).collect();
    let mut now = at(3, 0, 0);
    let mut station = Station::new(Referee::new(&schedules, ALLOWANCE.into(), now)?, now)?;

    for _ in 0..100 {
        let (began, before) = (now, station.turn()?);
        station.sent.clear();
        now = take_a_step(&mut dice, &mut station, players, now)?;

        // The table hears of nothing in the past, and a turn that it hears of is still all to come.
        for message in &station.sent {
            assert!((began..=now).contains(&message.at), "seed {seed}: {message:?}");
        }
        let turn = station.turn()?.filter(|turn| Some(turn.id) != before.as_ref().map(|it| it.id));
        if let Some(deadline) = turn.and_then(|turn| turn.deadline) {
            assert!(deadline >= began + ALLOWANCE, "seed {seed}: a turn was cut short");
        }
    }
    Ok(())
}

/// The station is down until then, so whatever is sent before that has to wait.
fn restart(station: &mut Station, at: SystemTime) -> Result<()> {
    *station = Station::new(Referee::restore(&station.referee.save()?)?, at)?;
    Ok(())
}

/// Returns the real time afterward. Every report here is a fair one, so none may be refused.
fn take_a_step(
    dice: &mut Dice,
    station: &mut Station,
    players: u64,
    now: SystemTime,
) -> Result<SystemTime> {
    let seat = dice.below(players) as usize;
    let (earlier, later) = (now - dice.delay(), now + dice.delay());
    match (dice.below(10), station.turn()?) {
        (0, _) => {
            restart(station, later)?;
            return Ok(later);
        }
        (1, _) => {
            restart(station, later)?;
            station.set_schedule(seat, &dice.schedule(), now)?;
            return Ok(later);
        }
        (2, _) => station.wake(earlier)?,
        (3, _) => station.set_instruction(seat, &Instruction::PassUnless(vec![]), earlier)?,
        (4, _) => station.set_instruction(seat, &Instruction::AlwaysAsk, earlier)?,
        (5, Some(turn)) if station.referee.pile()?.len() < 3 => {
            station.respond(turn.id, &card(turn.seat, "Flare", Target::Player(seat)), earlier)?;
        }
        (5 | 6, None) => {
            restart(station, later)?;
            station.play(&card(seat, "Blizzard", Target::Player(0)), now)?;
            let deadline = station.alarm()?.expect("the schedules outlast the game");
            assert!(deadline >= later + ALLOWANCE, "the first turn was cut short");
            return Ok(later);
        }
        _ => {
            station.sleep_until(later)?;
            return Ok(later);
        }
    }
    Ok(now)
}
