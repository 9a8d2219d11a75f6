//! Taking a card back, at a table of three shifts whose turns go by hours.
use station::{at, card, Backlog, Result, ANN, BOB, CY};
use stet_referee::{Instruction, Target};

use crate::helpers::*;

#[test]
fn a_take_back_counts_when_it_arrives_whatever_its_date_and_however_di_passed() -> Result<()> {
    for dated in [at(0, 8, 59), at(0, 9, 5), at(365, 9, 5)] {
        for way in ["hand", "instruction", "silence"] {
            let mut station = SHIFTS.blizzard()?;
            match way {
                "hand" => station.pass(station.turn()?.unwrap().id, DI)?,
                "instruction" => {
                    station.set_instruction(DI, &Instruction::PassUnless(vec![]), at(0, 9, 0))?
                }
                _ => {}
            }

            station.sleep_until(at(0, 9, 5))?;
            station.take_back(ANN, BLIZZARD, dated)?;
            station.sleep_until(at(3, 0, 0))?;
            assert_eq!(news(&mut station), ["day 0 09:05 to all: Ann takes back Blizzard."]);
        }
    }
    Ok(())
}

#[test]
fn a_refused_take_back_says_why_and_tells_the_table_nothing() -> Result<()> {
    let mut station = SHIFTS.blizzard()?;
    station.sleep_until(at(0, 9, 31))?;
    station.sent.clear();
    let error = station.take_back(DI, BLIZZARD, at(0, 9, 31)).unwrap_err();
    assert_eq!(error.to_string(), "that's another player's card");
    let error = station.take_back(ANN, BLIZZARD, at(0, 9, 29)).unwrap_err();
    assert_eq!(error.to_string(), "it's too late to take that card back");
    assert!(station.sent.is_empty());
    assert_eq!(station.alarm()?, Some(at(0, 10, 0)));
    Ok(())
}

#[test]
fn taking_back_a_response_starts_a_round_for_the_card_below() -> Result<()> {
    let mut station = SHIFTS.blizzard()?;
    station.sleep_until(at(0, 16, 10))?;
    let turn = station.turn()?.unwrap().id;
    let tailwind = station.respond(turn, &by(CY, "Tailwind"), at(0, 16, 10))?;
    station.sleep_until(at(0, 16, 20))?;
    station.sent.clear();
    station.take_back(CY, tailwind, at(0, 16, 20))?;
    assert_eq!(
        news(&mut station),
        [
            "day 0 16:20 to all: Cy takes back Tailwind.",
            "day 0 16:20 to all: Cy has until day 0 16:50.",
            "day 0 16:20 to Cy: Will you respond to Blizzard?",
        ]
    );
    Ok(())
}

fn aurora_in_place_of_blizzard() -> Backlog {
    Backlog {
        take_backs: vec![(ANN, BLIZZARD)],
        plays: vec![(by(ANN, "Aurora"), at(0, 9, 7))],
        ..Backlog::default()
    }
}

#[test]
fn a_waiting_take_back_comes_before_a_waiting_play() -> Result<()> {
    let before = SHIFTS.blizzard()?;
    let backlog = aurora_in_place_of_blizzard();
    assert_eq!(
        news(&mut power_cut(&before, at(0, 9, 5), at(0, 11, 0), backlog)?),
        [
            "day 0 11:00 to all: Ann takes back Blizzard.",
            "day 0 11:00 to all: Ann plays Aurora.",
            "day 0 11:00 to all: Seat 3 has until day 0 11:30.",
            "day 0 11:00 to Seat 3: Will you respond to Aurora?",
        ]
    );
    Ok(())
}

#[test]
fn a_waiting_response_beats_a_waiting_take_back() -> Result<()> {
    let before = SHIFTS.blizzard()?;
    let responses = vec![(before.turn()?.unwrap().id, by(DI, "Flare"))];
    let backlog = Backlog { responses, ..aurora_in_place_of_blizzard() };
    assert_eq!(
        news(&mut power_cut(&before, at(0, 9, 5), at(0, 11, 0), backlog)?),
        [
            "day 0 11:00 to all: Seat 3 responds with Flare.",
            "day 0 11:00 to all: Ann has until day 0 11:30.",
            "day 0 11:00 to Ann: Will you respond to Flare?",
            "day 0 11:00 to Ann: Your message was refused: it's too late to take that card back.",
            "day 0 11:00 to Ann: Your message was refused: \
                the pile isn't empty, so a card can only be played as a response.",
        ]
    );
    Ok(())
}

#[test]
fn a_waiting_take_back_lets_in_no_stale_or_repeated_play() -> Result<()> {
    let before = SHIFTS.blizzard()?;
    for (name, dated, why) in [
        ("Blizzard", at(0, 9, 0), "that's a repeat of an earlier message"),
        ("Flare", at(0, 8, 59), "that's dated before the latest card was played or resolved"),
    ] {
        let mut backlog = aurora_in_place_of_blizzard();
        backlog.plays.insert(0, (by(ANN, name), dated));
        assert_eq!(
            news(&mut power_cut(&before, at(0, 9, 5), at(0, 11, 0), backlog)?)[..3],
            [
                "day 0 11:00 to all: Ann takes back Blizzard.",
                &format!("day 0 11:00 to Ann: Your message was refused: {why}."),
                "day 0 11:00 to all: Ann plays Aurora.",
            ]
        );
    }
    Ok(())
}

#[test]
fn any_other_waiting_play_may_follow_a_take_back_even_of_the_same_card() -> Result<()> {
    let before = SHIFTS.blizzard()?;
    for (play, dated) in [
        (by(ANN, "Blizzard"), at(0, 9, 7)),
        (card(ANN, "Blizzard", Target::Player(BOB)), at(0, 9, 0)),
        (by(BOB, "Flare"), at(0, 10, 0)),
        (by(BOB, "Flare"), at(365, 10, 0)),
    ] {
        let plays = vec![(play.clone(), dated)];
        let backlog = Backlog { plays, ..aurora_in_place_of_blizzard() };
        let station = power_cut(&before, at(0, 9, 5), at(0, 11, 0), backlog)?;
        assert_eq!(station.turn()?.unwrap().effect.play, play);
        assert_eq!(station.alarm()?, Some(at(0, 11, 30)));
    }
    Ok(())
}
