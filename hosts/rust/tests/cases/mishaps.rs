//! Things that go wrong at a table where everyone is free from 08:00 to 20:00.
use station::{at, card, Result, ANN, BOB, CY};
use stet_referee::Target;

use crate::helpers::*;

#[test]
fn a_message_that_is_dated_a_year_ahead_counts_when_it_arrives() -> Result<()> {
    let mut station = DAYTIME.blizzard()?;
    station.sleep_until(at(0, 9, 10))?;
    let turn = station.turn()?.unwrap().id;
    station.respond(turn, &card(BOB, "Flare", Target::Player(ANN)), at(365, 9, 10))?;
    assert_eq!(
        news(&mut station),
        [
            "day 0 09:10 to all: Bob responds with Flare.",
            "day 0 09:10 to all: Cy has until day 0 09:40.",
            "day 0 09:10 to Cy: Will you respond to Flare?",
        ]
    );

    station.sleep_until(at(0, 9, 20))?;
    station.set_schedule(
        CY,
        &DAYTIME.rota_with_a_shift(CY, at(0, 9, 20), at(0, 10, 0)),
        at(365, 9, 20),
    )?;
    assert_eq!(news(&mut station), ["day 0 09:20 to all: Cy has until day 0 10:20."]);
    Ok(())
}
