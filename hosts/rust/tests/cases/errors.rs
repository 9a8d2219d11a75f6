//! How the library's refusals and bad arguments reach Rust.
use std::time::Duration;

use station::calendar::at;
use station::cards::card;
use station::players::{ANN, BOB, CY};
use station::Result;
use stet_referee::{stet, Period, Referee, Refusal, Schedule, Target};

use crate::helpers::*;

#[test]
fn a_refusal_arrives_as_its_own_type() -> Result<()> {
    let mut station = FAR_APART.blizzard()?;
    let turn = station.turn()?.unwrap().id;
    let flare = card(CY, "Flare", Target::Player(ANN));
    let error = station.referee.respond(turn, &flare, at(1, 9, 0)).unwrap_err();
    assert!(matches!(error, stet::Error::Failed(Refusal::NotYourTurn)));
    assert_eq!(error.to_string(), "it's another player's turn");
    Ok(())
}

#[test]
fn a_bad_argument_is_rejected_and_the_game_goes_on() -> Result<()> {
    let now = at(1, 9, 0);
    let alone = Referee::new(&FAR_APART.rotas()[..1], ALLOWANCE.into(), now).err().unwrap();
    assert!(alone.to_string().contains("a game needs at least two players"));
    let hasty = Referee::new(&FAR_APART.rotas(), Duration::ZERO.into(), now).err().unwrap();
    assert!(hasty.to_string().contains("the allowance has to be more than no time"));

    let mut station = FAR_APART.blizzard()?;
    let backward = Schedule::with_defaults(vec![Period { from: at(1, 23, 0), until: at(1, 2, 0) }]);
    let error = station.set_schedule(BOB, &backward, now).unwrap_err();
    assert!(error.to_string().contains("a period can't end before it begins"));
    let error = station.referee.report_outage(&backward.free[0]).unwrap_err();
    assert!(error.to_string().contains("a period can't end before it begins"));
    assert_eq!(station.alarm()?, Some(at(1, 14, 30)));
    Ok(())
}
