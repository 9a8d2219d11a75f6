//! Taking a card back.
use station::calendar::at;
use station::players::{ANN, CY};
use station::Result;
use stet_referee::Instruction;

use crate::helpers::*;

#[test]
fn a_take_back_counts_when_it_arrives_however_di_passed() -> Result<()> {
    for way in ["hand", "instruction", "silence"] {
        let mut station = SHIFTS.blizzard()?;
        match way {
            "hand" => station.pass(station.turn()?.unwrap().id, DI)?,
            "instruction" => {
                station.set_instruction(DI, &Instruction::PassUnless(vec![]), at(0, 9, 0))?
            }
            _ => {}
        }

        station.sleep_until(at(0, 9, 5))?;
        station.take_back(ANN, BLIZZARD)?;
        station.sleep_until(at(3, 0, 0))?;
        assert_eq!(news(&mut station), ["day 0 09:05 to all: Ann takes back Blizzard."]);
    }
    Ok(())
}

#[test]
fn a_refused_take_back_says_why_and_tells_the_table_nothing() -> Result<()> {
    let mut station = SHIFTS.blizzard()?;
    station.sleep_until(at(0, 9, 31))?;
    station.sent.clear();
    let error = station.take_back(DI, BLIZZARD).unwrap_err();
    assert_eq!(error.to_string(), "that's another player's card");
    let error = station.take_back(ANN, BLIZZARD).unwrap_err();
    assert_eq!(error.to_string(), "it's too late to take that card back");
    assert!(station.sent.is_empty());
    assert_eq!(station.alarm()?, Some(at(0, 10, 0)));
    Ok(())
}

#[test]
fn taking_back_a_response_starts_a_round_for_the_card_below() -> Result<()> {
    let mut station = SHIFTS.blizzard()?;
    station.sleep_until(at(0, 16, 10))?;
    let turn = station.turn()?.unwrap().id;
    let tailwind = station.respond(turn, &by(CY, "Tailwind"))?;
    station.sleep_until(at(0, 16, 20))?;
    station.sent.clear();
    station.take_back(CY, tailwind)?;
    assert_eq!(
        news(&mut station),
        [
            "day 0 16:20 to all: Cy takes back Tailwind.",
            "day 0 16:20 to all: Cy has until day 0 16:50.",
            "day 0 16:20 to Cy: Will you respond to Blizzard?",
        ]
    );
    Ok(())
}
