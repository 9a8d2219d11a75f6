//! What the cases share.
use std::time::{Duration, SystemTime};

use station::calendar::{at, daily, day_and_time};
use station::cards::card;
use station::players::{name_of, ANN, CY};
use station::{Backlog, Result, Station};
use stet_referee::{EffectId, Order, Period, Play, Schedule, Target};

/// The messages call her "Seat 3".
pub const DI: usize = 3;
pub const SECOND: Duration = Duration::from_secs(1);
pub const ALLOWANCE: Duration = Duration::from_secs(30 * 60);

/// The card that `Table::blizzard` plays.
pub const BLIZZARD: EffectId = EffectId(1);

/// Who is playing and when. Times of day are in whole hours.
pub struct Table {
    /// When each seat is free, on each of the first `days` days.
    pub free: &'static [(u64, u64)],
    pub days: u64,
    pub order: Order,
    pub first_day: u64,
    pub begins_at: u64,
    pub blizzard_at: u64,
}

/// Four players on three shifts. After the Blizzard, Di has until 09:30 on day 0.
pub const SHIFTS: Table = Table {
    free: &[(8, 12), (0, 4), (16, 20), (8, 12)],
    days: 30,
    order: Order::ByHours,
    first_day: 0,
    begins_at: 8,
    blizzard_at: 9,
};

pub const SHIFTS_BY_SEAT: Table = Table { order: Order::BySeat, ..SHIFTS };

/// Three players who are all free by day. After the Blizzard, Bob has until 09:30 on day 0.
pub const DAYTIME: Table = Table {
    free: &[(8, 20), (8, 20), (8, 20)],
    days: 30,
    order: Order::BySeat,
    first_day: 0,
    begins_at: 9,
    blizzard_at: 9,
};

/// Three players who are never free together. After the Blizzard, Bob has until 14:30 on day 1.
pub const FAR_APART: Table = Table {
    free: &[(7, 9), (14, 17), (23, 26)],
    days: 7,
    order: Order::BySeat,
    first_day: 1,
    begins_at: 8,
    blizzard_at: 8,
};

impl Table {
    pub fn rota(&self, seat: usize) -> Schedule {
        let (from, until) = self.free[seat];
        Schedule::with_defaults(daily(from, until, self.days))
    }

    pub fn rotas(&self) -> Vec<Schedule> {
        (0..self.free.len()).map(|seat| self.rota(seat)).collect()
    }

    pub fn rota_with_a_shift(&self, seat: usize, from: SystemTime, until: SystemTime) -> Schedule {
        Schedule { shifts: vec![Period { from, until }], ..self.rota(seat) }
    }

    /// The table chose its order as the game began, and no card has been played. There's no news.
    pub fn idle_until(&self, now: SystemTime) -> Result<Station> {
        let began = at(self.first_day, self.begins_at, 0);
        let mut station = Station::new(&self.rotas(), ALLOWANCE, began)?;
        station.set_order(self.order, began)?;
        station.sleep_until(now)?;
        station.sent.clear();
        Ok(station)
    }

    /// Ann has just aimed a Blizzard at Cy. There's no news.
    pub fn blizzard(&self) -> Result<Station> {
        let now = at(self.first_day, self.blizzard_at, 0);
        let mut station = self.idle_until(now)?;
        assert_eq!(station.play(&by(ANN, "Blizzard"), now)?, BLIZZARD);
        station.sent.clear();
        Ok(station)
    }
}

/// A card that's aimed at Cy.
pub fn by(seat: usize, name: &str) -> Play {
    card(seat, name, Target::Player(CY))
}

/// Returns the station that takes over from this one's save.
pub fn power_cut(
    station: &Station,
    from: SystemTime,
    until: SystemTime,
    backlog: Backlog,
) -> Result<Station> {
    Station::take_over(&station.save()?, Period { from, until }, backlog)
}

/// Ann's take-back of the Blizzard at `SHIFTS`, and two plays of hers with the same date as it.
pub fn take_back_repeat_and_aurora() -> Backlog {
    let plays = ["Blizzard", "Aurora"].map(|name| (by(ANN, name), at(0, 9, 0))).into();
    Backlog { take_backs: vec![(ANN, BLIZZARD)], plays, ..Backlog::default() }
}

/// Returns all that the station has sent since this was last called.
pub fn news(station: &mut Station) -> Vec<String> {
    let lines = station.sent.drain(..).map(|notice| {
        let to = notice.to.map_or("all".into(), name_of);
        format!("{} to {to}: {}", day_and_time(notice.at), notice.text)
    });
    lines.collect()
}
