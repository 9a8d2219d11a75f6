//! The demo's calendar, which begins with day 0 at the epoch.
use std::time::{Duration, SystemTime, UNIX_EPOCH};

use stet_referee::Period;

pub fn at(day: u64, hour: u64, minute: u64) -> SystemTime {
    UNIX_EPOCH + Duration::from_secs(((day * 24 + hour) * 60 + minute) * 60)
}

/// The same hours on each of the first `days` days. An `until` over 24 runs past midnight.
pub fn daily(from: u64, until: u64, days: u64) -> Vec<Period> {
    (0..days).map(|day| Period { from: at(day, from, 0), until: at(day, until, 0) }).collect()
}

pub fn day_and_time(time: SystemTime) -> String {
    let minutes = time.duration_since(UNIX_EPOCH).expect("a time on the calendar").as_secs() / 60;
    format!("day {} {:02}:{:02}", minutes / (24 * 60), minutes / 60 % 24, minutes % 60)
}
