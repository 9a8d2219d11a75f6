//! Things that go wrong at a table where everyone is free from 08:00 to 20:00.
use std::time::Duration;

use station::{at, card, daily, day_and_time, name_of, Result, Station, ANN, CY};
use stet_referee::{Referee, Schedule, Target};

const ALLOWANCE: Duration = Duration::from_secs(30 * 60);

fn days() -> Schedule {
    Schedule::with_defaults(daily(8, 20, 30))
}

/// Ann has played a Blizzard at 09:00 on day 0, and Bob has until 09:30.
fn blizzard() -> Result<Station> {
    let now = at(0, 9, 0);
    let mut station = Station::new(Referee::new(&vec![days(); 3], ALLOWANCE.into(), now)?, now)?;
    station.play(&card(ANN, "Blizzard", Target::Player(CY)), now)?;
    station.sent.clear();
    Ok(station)
}

/// Returns the messages that were sent since it was last called.
fn news(station: &mut Station) -> Vec<String> {
    let lines = station.sent.drain(..).map(|message| {
        let to = message.to.map_or("all".into(), name_of);
        format!("{} to {to}: {}", day_and_time(message.at), message.text)
    });
    lines.collect()
}

#[test]
fn a_power_cut_does_not_cost_bob_his_turn() -> Result<()> {
    let before = blizzard()?;
    let mut station = Station::new(Referee::restore(&before.referee.save()?)?, at(0, 11, 0))?;
    station.wake(at(0, 11, 29))?;
    assert_eq!(
        news(&mut station),
        [
            "day 0 11:00 to all: Bob has until day 0 11:30.",
            "day 0 11:00 to Bob: Will you respond to Blizzard?",
        ]
    );
    assert_eq!(station.turn()?.unwrap().id, before.turn()?.unwrap().id);

    station.sleep_until(at(0, 11, 30))?;
    assert_eq!(
        news(&mut station),
        [
            "day 0 11:30 to all: Bob passes.",
            "day 0 11:30 to all: Cy has until day 0 12:00.",
            "day 0 11:30 to Cy: Will you respond to Blizzard?",
        ]
    );
    Ok(())
}
