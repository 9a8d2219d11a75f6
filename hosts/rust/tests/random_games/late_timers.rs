//! Plays random games whose timer runs late.
use std::time::{Duration, SystemTime};

use station::calendar::{at, daily};
use station::cards::card;
use station::{Backlog, Notice, Result, Station};
use stet_referee::{Instruction, Order, Period, Schedule, Target};

use crate::dice::Dice;

impl Dice {
    fn rota(&mut self) -> Schedule {
        let from = self.below(24);
        Schedule::with_defaults(daily(from, from + 1 + self.below(3), 200))
    }

    fn allowance(&mut self) -> Duration {
        Duration::from_secs(self.pick(&[1, 5, 6, 1800, 1800, 3600]))
    }

    fn lateness(&mut self) -> Duration {
        Duration::from_millis(self.pick(&[0, 1, 1000, 5000, 5001, 120_000, 7_200_000]))
    }
}

fn new_game(dice: &mut Dice, players: u64, allowance: Duration) -> Result<Station> {
    let schedules: Vec<Schedule> = (0..players).map(|_| dice.rota()).collect();
    let mut station = Station::new(&schedules, allowance, at(1, 0, 0))?;
    station.set_order(dice.pick(&[Order::BySeat, Order::ByHours]), at(1, 0, 0))?;
    Ok(station)
}

/// Has the player in turn pass by hand, or anybody leave an instruction.
fn send_a_secret(
    dice: &mut Dice,
    station: &mut Station,
    seat: usize,
    now: SystemTime,
) -> Result<()> {
    let turn = station.turn()?;
    station.set_clock(now);
    // Some are refused, which mustn't show either.
    _ = match (dice.below(3), turn) {
        (0, Some(turn)) => station.pass(turn.id, turn.seat),
        (1, _) => station.set_instruction(seat, &Instruction::AlwaysAsk, now),
        _ => station.set_instruction(seat, &Instruction::PassUnless(vec![]), now),
    };
    Ok(())
}

/// Sends something that the table may hear of. It's fair by all that its player had heard.
fn send_openly(dice: &mut Dice, station: &mut Station, seat: usize, now: SystemTime) -> Result<()> {
    let turn = station.turn()?;
    station.set_clock(now);
    let play = |seat| card(seat, &format!("Card {now:?}"), Target::Player(0));
    match (dice.below(4), turn) {
        (0, _) => station.send_outlook(seat)?,
        (1, _) => station.set_schedule(seat, &dice.rota(), now)?,
        (2, None) => station.set_order(dice.pick(&[Order::BySeat, Order::ByHours]), now)?,
        (_, None) => _ = station.play(&play(seat), now)?,
        (_, Some(turn)) => {
            let response = station.respond(turn.id, &play(turn.seat))?;
            if station.referee.pile()?.len() > 2 || dice.below(2) == 0 {
                station.take_back(turn.seat, response)?;
            }
        }
    }
    Ok(())
}

fn is_on_time(lateness: Duration, allowance: Duration) -> bool {
    lateness <= Duration::from_secs(5) && lateness < allowance
}

/// A pass is announced exactly if it's due. The next player loses only what a timer that's on time
/// was late by, which is never their whole turn.
fn run_the_timer(station: &mut Station, allowance: Duration, now: SystemTime) -> Result<()> {
    let lateness = station.alarm()?.and_then(|alarm| now.duration_since(alarm).ok());
    let heard = station.sent.len();
    station.wake(now)?;
    let passes = station.sent[heard..].iter().filter(|it| it.text.ends_with(" passes.")).count();
    assert_eq!(passes, lateness.iter().count());

    if let (Some(lateness), Some(deadline)) = (lateness, station.alarm()?) {
        let lost = if is_on_time(lateness, allowance) { lateness } else { Duration::ZERO };
        assert!(deadline > now && deadline + lost >= now + allowance, "a turn was cut short");
    }
    Ok(())
}

/// Messages arrive before and after each deadline. Returns what the whole table heard.
fn play_a_game(seed: u64, has_secrets: bool) -> Result<Vec<Notice>> {
    let (mut dice, mut secret_dice) = (Dice(seed), Dice(!seed));
    let (players, allowance) = (2 + seed % 5, dice.allowance());
    let mut station = new_game(&mut dice, players, allowance)?;
    let mut now = at(1, 0, 0);
    for _ in 0..100 {
        let alarm = station.alarm()?.unwrap_or(now).max(now);
        let next = dice.pick(&[now + Duration::from_micros(1), alarm]) + dice.lateness();
        let (seat, is_timer) = (dice.below(players) as usize, dice.below(3) > 0);
        if has_secrets {
            let early = next.duration_since(now)? / secret_dice.pick(&[1, 2, 1000, u32::MAX]);
            send_a_secret(&mut secret_dice, &mut station, seat, next - early)?;
        }

        now = next;
        if is_timer {
            run_the_timer(&mut station, allowance, now)?;
            continue;
        }

        let (before, heard) = (station.turn()?.map(|turn| turn.id), station.sent.len());
        send_openly(&mut dice, &mut station, seat, now)?;
        for notice in &station.sent[heard..] {
            let is_pass = notice.text.ends_with(" passes.");
            assert!(notice.at == now && !is_pass, "seed {seed}: {notice:?}");
        }
        if let Some(turn) = station.turn()?.filter(|turn| Some(turn.id) != before) {
            assert!(turn.deadline >= Some(now + allowance), "seed {seed}: a turn was cut short");
        }
    }
    Ok(station.sent.into_iter().filter(|notice| notice.to.is_none()).collect())
}

#[test]
fn a_message_counts_at_the_true_time_and_announces_no_pass() -> Result<()> {
    (0..200).try_for_each(|seed| play_a_game(seed, false).map(drop))
}

#[test]
fn the_table_hears_the_same_with_and_without_secret_messages() -> Result<()> {
    for seed in 0..200 {
        assert!(play_a_game(seed, true)? == play_a_game(seed, false)?, "seed {seed}");
    }
    Ok(())
}

#[test]
fn a_timer_that_is_on_time_keeps_every_round_as_an_exact_one_would() -> Result<()> {
    for seed in 0..300 {
        let mut dice = Dice(seed);
        let (now, allowance) = (at(1, 0, 0), dice.allowance());
        let mut station = new_game(&mut dice, 2 + seed % 11, allowance)?;
        station.play(&card(0, "Blizzard", Target::Player(0)), now)?;
        for _ in 0..dice.below(3) {
            let turn = station.turn()?.unwrap();
            station.respond(turn.id, &card(turn.seat, "Flare", Target::Player(0)))?;
        }

        let outage = Period { from: now, until: now };
        let mut exact = Station::take_over(&station.save()?, outage, Backlog::default())?;
        while exact.turn()?.is_some() {
            for expected in exact.referee.outlook()? {
                let turn = station.turn()?.unwrap();
                let (seat, deadline) = (expected.seat, expected.deadline.unwrap());
                assert_eq!((turn.seat, turn.deadline), (seat, Some(deadline)), "seed {seed}");

                let mut choices = std::iter::repeat_with(|| dice.lateness());
                station.wake(deadline + choices.find(|it| is_on_time(*it, allowance)).unwrap())?;
                exact.wake(deadline)?;
            }
            assert_eq!(station.referee.pile()?, exact.referee.pile()?, "seed {seed}");
        }
    }
    Ok(())
}
