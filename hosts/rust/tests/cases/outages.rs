//! What an outage does to the turn in progress and its time.
use station::calendar::at;
use station::players::BOB;
use station::{Backlog, Result};
use stet_referee::Referee;

use crate::helpers::*;

#[test]
fn a_power_cut_does_not_cost_bob_his_turn() -> Result<()> {
    let before = DAYTIME.blizzard()?;
    let mut station = power_cut(&before, at(0, 9, 0), at(0, 11, 0), Backlog::default())?;
    station.wake(at(0, 11, 29))?;
    assert_eq!(
        news(&mut station),
        [
            "day 0 11:00 to all: Bob has until day 0 11:30.",
            "day 0 11:00 to Bob: Will you respond to Blizzard?",
        ]
    );
    assert_eq!(station.turn()?.unwrap().id, before.turn()?.unwrap().id);

    station.sleep_until(at(0, 11, 30))?;
    assert_eq!(
        news(&mut station),
        [
            "day 0 11:30 to all: Bob passes.",
            "day 0 11:30 to all: Cy has until day 0 12:00.",
            "day 0 11:30 to Cy: Will you respond to Blizzard?",
        ]
    );
    Ok(())
}

#[test]
fn a_turn_that_ran_out_before_a_power_cut_ends_with_no_question() -> Result<()> {
    let before = DAYTIME.blizzard()?;
    assert_eq!(
        news(&mut power_cut(&before, at(0, 9, 30), at(0, 11, 0), Backlog::default())?),
        [
            "day 0 11:00 to all: Bob passes.",
            "day 0 11:00 to all: Cy has until day 0 11:30.",
            "day 0 11:00 to Cy: Will you respond to Blizzard?",
        ]
    );
    Ok(())
}

#[test]
fn a_game_survives_a_power_cut_of_two_days() -> Result<()> {
    let before = FAR_APART.blizzard()?;
    let station = power_cut(&before, at(1, 14, 30), at(3, 12, 0), Backlog::default())?;
    assert_eq!(station.referee.passed()?, [BOB]);
    assert_eq!(station.alarm()?, Some(at(3, 23, 30)));

    let error = Referee::restore(b"not a game").err().unwrap();
    assert_eq!(error.to_string(), "those bytes aren't a saved game");
    Ok(())
}

#[test]
fn an_alarm_that_was_missed_costs_the_next_player_no_time() -> Result<()> {
    let before = FAR_APART.blizzard()?;
    let mut station = power_cut(&before, at(1, 14, 30), at(3, 12, 0), Backlog::default())?;
    station.sleep_until(at(3, 13, 0))?;
    assert_eq!(station.referee.passed()?, [BOB]);
    assert_eq!(station.alarm()?, Some(at(3, 23, 30)));
    assert!(station.sent.iter().all(|notice| notice.at == at(3, 12, 0)));
    Ok(())
}
