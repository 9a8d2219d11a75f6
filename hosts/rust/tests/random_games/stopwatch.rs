//! Plays random games of two to nine players, with outages, late reports and wrong dates. A
//! stopwatch times every turn.
use std::time::{Duration, SystemTime, UNIX_EPOCH};

use station::calendar::{at, daily, day_and_time};
use station::cards::card;
use station::players::name_of;
use station::{Backlog, Notice, Result, Station};
use stet_referee::{Instruction, Order, Period, Schedule, Target};

use crate::dice::Dice;

const MINUTE: Duration = Duration::from_secs(60);
const ALLOWANCE: Duration = Duration::from_secs(30 * 60);

impl Dice {
    fn delay(&mut self) -> Duration {
        Duration::from_secs(60 * self.pick(&[0, 1, 20, 90, 3000]))
    }

    /// How far ahead a player's clock is.
    fn lead(&mut self) -> Duration {
        self.delay() * self.pick(&[0, 1, 200])
    }

    fn hours(&mut self) -> Hours {
        Hours { from: self.below(24), length: 1 + self.below(24) }
    }
}

/// When a player is free each day.
struct Hours {
    from: u64,
    length: u64,
}

impl Hours {
    fn schedule(&self) -> Schedule {
        Schedule::with_defaults(daily(self.from, self.from + self.length, 200))
    }

    fn has(&self, time: SystemTime) -> bool {
        let hour = time.duration_since(UNIX_EPOCH).unwrap().as_secs() / 3600;
        (hour - self.from) % 24 < self.length
    }
}

/// Times each turn as the table would. It runs while the player is free and the station is up.
struct Stopwatch {
    hours: Vec<Hours>,
    seat: Option<usize>,
    used: Duration,
    now: SystemTime,
    /// The table has heard of a card, and of nothing but deadlines since.
    is_card_fresh: bool,
    schedule_dates: Dates,
    instruction_dates: Dates,
}

/// The date that each player's last message of one kind counts as having.
struct Dates(Vec<SystemTime>);

impl Dates {
    /// Returns the nearest date to `wanted` that isn't too old, for a message that's about to go.
    fn fair(&mut self, seat: usize, wanted: SystemTime, arrival: SystemTime) -> SystemTime {
        let date = wanted.max(self.0[seat]);
        self.0[seat] = date.min(arrival);
        date
    }
}

impl Stopwatch {
    fn run_until(&mut self, end: SystemTime) {
        while self.now < end {
            if self.seat.is_some_and(|seat| self.hours[seat].has(self.now)) {
                self.used += MINUTE;
            }
            self.now += MINUTE;
        }
    }

    fn deadline(&self, seat: usize) -> SystemTime {
        let (mut time, mut used) = (self.now, self.used);
        while used < ALLOWANCE {
            if self.hours[seat].has(time) {
                used += MINUTE;
            }
            time += MINUTE;
        }
        time
    }

    /// Every deadline and every pass has to give its player exactly their allowance.
    fn check(&mut self, notice: &Notice, seed: u64) {
        self.run_until(notice.at);
        if let Some((name, time)) = notice.text.split_once(" has until ") {
            let seat = (0..self.hours.len()).find(|seat| name_of(*seat) == name).unwrap();
            assert_eq!(time, day_and_time(self.deadline(seat)) + ".", "seed {seed}: {name}'s time");
            self.seat = Some(seat);
        } else if notice.to.is_none() {
            if notice.text.ends_with(" passes.") {
                assert_eq!(self.used, ALLOWANCE, "seed {seed}: {notice:?}");
            }
            (self.seat, self.used) = (None, Duration::ZERO);
            self.is_card_fresh =
                [" plays ", " responds "].iter().any(|it| notice.text.contains(it));
        }
    }
}

#[test]
fn nobody_loses_time_to_an_outage_a_late_report_or_a_wrong_date() -> Result<()> {
    (0..200).try_for_each(|seed| play_a_game(seed, Order::BySeat))
}

#[test]
fn nobody_loses_time_when_turns_go_by_hours() -> Result<()> {
    (0..200).try_for_each(|seed| play_a_game(seed, Order::ByHours))
}

fn play_a_game(seed: u64, order: Order) -> Result<()> {
    let mut dice = Dice(seed);
    let players = 2 + seed % 8;
    let hours: Vec<Hours> = (0..players).map(|_| dice.hours()).collect();
    let schedules: Vec<Schedule> = hours.iter().map(Hours::schedule).collect();
    let mut now = at(3, 0, 0);
    let mut watch = Stopwatch {
        hours,
        seat: None,
        used: Duration::ZERO,
        now,
        is_card_fresh: false,
        schedule_dates: Dates(vec![now; players as usize]),
        instruction_dates: Dates(vec![UNIX_EPOCH; players as usize]),
    };
    let mut station = Station::new(&schedules, ALLOWANCE, now)?;
    station.set_order(order, at(365, 0, 0))?;

    for step in 0..120 {
        let (began, before) = (now, station.turn()?);
        station.sent.clear();
        now = take_a_step(&mut dice, &mut station, &mut watch, now, step)?;

        // The table hears of nothing in the past, and a turn that it hears of is still all to come.
        for notice in &station.sent {
            assert!((began..=now).contains(&notice.at), "seed {seed}: {notice:?}");
            watch.check(notice, seed);
        }
        watch.run_until(now);
        let turn = station.turn()?.filter(|turn| Some(turn.id) != before.as_ref().map(|it| it.id));
        if let Some(deadline) = turn.and_then(|turn| turn.deadline) {
            assert!(deadline >= began + ALLOWANCE, "seed {seed}: a turn was cut short");
        }
    }
    Ok(())
}

/// The station is down until then, so whatever is sent before that has to wait.
fn restart(
    station: &mut Station,
    watch: &mut Stopwatch,
    until: SystemTime,
    backlog: Backlog,
) -> Result<()> {
    let outage = Period { from: watch.now, until };
    *station = Station::take_over(&station.save()?, outage, backlog)?;
    watch.now = until;
    assert!(station.sent.iter().all(|it| !it.text.contains("refused")), "{:?}", station.sent);
    Ok(())
}

/// Returns the real time afterward. Every report here is a fair one, so none may be refused.
fn take_a_step(
    dice: &mut Dice,
    station: &mut Station,
    watch: &mut Stopwatch,
    now: SystemTime,
    step: u64,
) -> Result<SystemTime> {
    let seat = dice.below(watch.hours.len() as u64) as usize;
    let (earlier, later) = (now - dice.delay(), now + dice.delay());
    // No two messages have the same date, so none is a repeat. clerk.rs sends those.
    let stamp = Duration::from_millis(step);
    let ahead = now + dice.lead();
    let any_date = dice.pick(&[earlier, ahead]);
    let pile_is_low = station.referee.pile()?.len() < 3;
    let mut backlog = Backlog::default();
    match (dice.below(14), station.turn()?) {
        (0, turn) => {
            if let Some(turn) = turn.filter(|_| pile_is_low && dice.below(2) == 0) {
                backlog.responses.push((turn.id, card(turn.seat, "Flare", Target::Player(seat))));
            }
            restart(station, watch, later, backlog)?;
            return Ok(later);
        }
        (1, _) => {
            let dates: Vec<_> = watch.hours.iter().map(|_| any_date + dice.lead()).collect();
            for nth in 0..=dice.below(3) {
                let seat = dice.below(watch.hours.len() as u64) as usize;
                watch.hours[seat] = dice.hours();
                let dated = watch.schedule_dates.fair(seat, dates[seat], later)
                    + stamp
                    + Duration::from_micros(nth);
                backlog.schedules.push((seat, watch.hours[seat].schedule(), dated));
            }
            restart(station, watch, later, backlog)?;
            return Ok(later);
        }
        (2, _) => station.wake(earlier)?,
        (3 | 4, _) => {
            let instruction = dice.pick(&[Instruction::PassUnless(vec![]), Instruction::AlwaysAsk]);
            let dated = watch.instruction_dates.fair(seat, any_date, now) + stamp;
            station.set_instruction(seat, &instruction, dated)?;
        }
        (5, Some(turn)) if pile_is_low => {
            station.respond(turn.id, &card(turn.seat, "Flare", Target::Player(seat)))?;
        }
        (5 | 6, None) => {
            backlog.plays.push((card(seat, "Blizzard", Target::Player(0)), ahead + stamp));
            restart(station, watch, later, backlog)?;
            let deadline = station.alarm()?.expect("the schedules outlast the game");
            assert!(deadline >= later + ALLOWANCE, "the first turn was cut short");
            return Ok(later);
        }
        (7, None) => {
            station.play(&card(seat, "Blizzard", Target::Player(0)), ahead + stamp)?;
        }
        (8, _) => {
            watch.hours[seat] = dice.hours();
            let dated = watch.schedule_dates.fair(seat, any_date, now) + stamp;
            station.set_schedule(seat, &watch.hours[seat].schedule(), dated)?;
        }
        (9, Some(turn)) if watch.is_card_fresh => {
            station.take_back(turn.effect.play.seat, turn.effect.id)?;
        }
        (10, Some(turn)) if watch.is_card_fresh => {
            backlog.take_backs.push((turn.effect.play.seat, turn.effect.id));
            restart(station, watch, later, backlog)?;
            return Ok(later);
        }
        _ => {
            station.sleep_until(later)?;
            return Ok(later);
        }
    }
    Ok(now)
}
