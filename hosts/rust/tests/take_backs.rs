//! Taking a card back, at a table of three shifts whose turns go by hours.
use std::time::Duration;

use station::{at, card, daily, day_and_time, name_of, Backlog, Result, Station, ANN, BOB, CY};
use stet_referee::{EffectId, Instruction, Order, Period, Play, Schedule, Target};

const DI: usize = 3;

fn by(seat: usize, name: &str) -> Play {
    card(seat, name, Target::Player(CY))
}

/// Ann has played a Blizzard at 09:00 on day 0, and Di has until 09:30.
fn blizzard() -> Result<(Station, EffectId)> {
    let schedules = [8, 0, 16, 8].map(|from| Schedule::with_defaults(daily(from, from + 4, 30)));
    let mut station = Station::new(&schedules, Duration::from_secs(30 * 60), at(0, 8, 0))?;
    station.set_order(Order::ByHours, at(0, 8, 0))?;
    station.sleep_until(at(0, 9, 0))?;
    let blizzard = station.play(&by(ANN, "Blizzard"), at(0, 9, 0))?;
    station.sent.clear();
    Ok((station, blizzard))
}

/// The station is down from 09:05 until 11:00 on day 0.
fn power_cut(station: &Station, backlog: Backlog) -> Result<Station> {
    let outage = Period { from: at(0, 9, 5), until: at(0, 11, 0) };
    Station::take_over(&station.save()?, outage, backlog)
}

/// Returns the messages that were sent since it was last called.
fn news(station: &mut Station) -> Vec<String> {
    let lines = station.sent.drain(..).map(|message| {
        let to = message.to.map_or("all".into(), name_of);
        format!("{} to {to}: {}", day_and_time(message.at), message.text)
    });
    lines.collect()
}

#[test]
fn a_take_back_counts_when_it_arrives_whatever_its_date_and_however_di_passed() -> Result<()> {
    for dated in [at(0, 8, 59), at(0, 9, 5), at(365, 9, 5)] {
        for way in ["hand", "instruction", "silence"] {
            let (mut station, blizzard) = blizzard()?;
            match way {
                "hand" => station.pass(station.turn()?.unwrap().id, DI)?,
                "instruction" => {
                    station.set_instruction(DI, &Instruction::PassUnless(vec![]), at(0, 9, 0))?
                }
                _ => {}
            }

            station.sleep_until(at(0, 9, 5))?;
            station.take_back(ANN, blizzard, dated)?;
            station.sleep_until(at(3, 0, 0))?;
            assert_eq!(news(&mut station), ["day 0 09:05 to all: Ann takes back Blizzard."]);
        }
    }
    Ok(())
}

#[test]
fn a_refused_take_back_says_why_and_tells_the_table_nothing() -> Result<()> {
    let (mut station, blizzard) = blizzard()?;
    station.sleep_until(at(0, 9, 31))?;
    station.sent.clear();
    let error = station.take_back(DI, blizzard, at(0, 9, 31)).unwrap_err();
    assert_eq!(error.to_string(), "that's another player's card");
    let error = station.take_back(ANN, blizzard, at(0, 9, 29)).unwrap_err();
    assert_eq!(error.to_string(), "it's too late to take that card back");
    assert!(station.sent.is_empty());
    assert_eq!(station.alarm()?, Some(at(0, 10, 0)));
    Ok(())
}

#[test]
fn taking_back_a_response_starts_a_round_for_the_card_below() -> Result<()> {
    let (mut station, _) = blizzard()?;
    station.sleep_until(at(0, 16, 10))?;
    let turn = station.turn()?.unwrap().id;
    let tailwind = station.respond(turn, &by(CY, "Tailwind"), at(0, 16, 10))?;
    station.sleep_until(at(0, 16, 20))?;
    station.sent.clear();
    station.take_back(CY, tailwind, at(0, 16, 20))?;
    assert_eq!(
        news(&mut station),
        [
            "day 0 16:20 to all: Cy takes back Tailwind.",
            "day 0 16:20 to all: Cy has until day 0 16:50.",
            "day 0 16:20 to Cy: Will you respond to Blizzard?",
        ]
    );
    Ok(())
}

fn aurora_in_place_of(blizzard: EffectId) -> Backlog {
    Backlog {
        take_backs: vec![(ANN, blizzard)],
        plays: vec![(by(ANN, "Aurora"), at(0, 9, 7))],
        ..Backlog::default()
    }
}

#[test]
fn a_waiting_take_back_comes_before_a_waiting_play() -> Result<()> {
    let (before, blizzard) = blizzard()?;
    assert_eq!(
        news(&mut power_cut(&before, aurora_in_place_of(blizzard))?),
        [
            "day 0 11:00 to all: Ann takes back Blizzard.",
            "day 0 11:00 to all: Ann plays Aurora.",
            "day 0 11:00 to all: Seat 3 has until day 0 11:30.",
            "day 0 11:00 to Seat 3: Will you respond to Aurora?",
        ]
    );
    Ok(())
}

#[test]
fn a_waiting_response_beats_a_waiting_take_back() -> Result<()> {
    let (before, blizzard) = blizzard()?;
    let responses = vec![(before.turn()?.unwrap().id, by(DI, "Flare"))];
    assert_eq!(
        news(&mut power_cut(&before, Backlog { responses, ..aurora_in_place_of(blizzard) })?),
        [
            "day 0 11:00 to all: Seat 3 responds with Flare.",
            "day 0 11:00 to all: Ann has until day 0 11:30.",
            "day 0 11:00 to Ann: Will you respond to Flare?",
            "day 0 11:00 to Ann: Your message was refused: it's too late to take that card back.",
            "day 0 11:00 to Ann: Your message was refused: \
                the pile isn't empty, so a card can only be played as a response.",
        ]
    );
    Ok(())
}

#[test]
fn a_waiting_take_back_lets_in_no_stale_or_repeated_play() -> Result<()> {
    let (before, blizzard) = blizzard()?;
    for (name, dated, why) in [
        ("Blizzard", at(0, 9, 0), "that's a repeat of an earlier message"),
        ("Flare", at(0, 8, 59), "that's dated before the latest card was played or resolved"),
    ] {
        let mut backlog = aurora_in_place_of(blizzard);
        backlog.plays.insert(0, (by(ANN, name), dated));
        assert_eq!(
            news(&mut power_cut(&before, backlog)?)[..3],
            [
                "day 0 11:00 to all: Ann takes back Blizzard.",
                &format!("day 0 11:00 to Ann: Your message was refused: {why}."),
                "day 0 11:00 to all: Ann plays Aurora.",
            ]
        );
    }
    Ok(())
}

#[test]
fn any_other_waiting_play_may_follow_a_take_back_even_of_the_same_card() -> Result<()> {
    let (before, blizzard) = blizzard()?;
    for (play, dated) in [
        (by(ANN, "Blizzard"), at(0, 9, 7)),
        (card(ANN, "Blizzard", Target::Player(BOB)), at(0, 9, 0)),
        (by(BOB, "Flare"), at(0, 10, 0)),
        (by(BOB, "Flare"), at(365, 10, 0)),
    ] {
        let plays = vec![(play.clone(), dated)];
        let station = power_cut(&before, Backlog { plays, ..aurora_in_place_of(blizzard) })?;
        assert_eq!(station.turn()?.unwrap().effect.play, play);
        assert_eq!(station.alarm()?, Some(at(0, 11, 30)));
    }
    Ok(())
}
