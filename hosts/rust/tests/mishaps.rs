//! Things that go wrong at a table where everyone is free from 08:00 to 20:00.
use std::time::{Duration, SystemTime};

use station::{at, card, daily, day_and_time, name_of, Backlog, Result, Station, ANN, BOB, CY};
use stet_referee::{stet, Instruction, Period, Referee, Schedule, Target};

const ALLOWANCE: Duration = Duration::from_secs(30 * 60);

/// `blizzard()`, as saved by a build from before outages were reported. Never update it.
const EARLIER_SAVE: &[u8] = include_bytes!("blizzard.save");

fn days() -> Schedule {
    Schedule::with_defaults(daily(8, 20, 30))
}

fn days_with_a_shift(from: SystemTime, until: SystemTime) -> Schedule {
    Schedule { shifts: vec![Period { from, until }], ..days() }
}

/// Ann has played a Blizzard at 09:00 on day 0, and Bob has until 09:30.
fn blizzard() -> Result<Station> {
    let now = at(0, 9, 0);
    let mut station = Station::new(&vec![days(); 3], ALLOWANCE, now)?;
    station.play(&card(ANN, "Blizzard", Target::Player(CY)), now)?;
    station.sent.clear();
    Ok(station)
}

/// The station is down from then until 11:00 on day 0.
fn power_cut(station: &Station, from: SystemTime, backlog: Backlog) -> Result<Station> {
    Station::take_over(&station.save()?, Period { from, until: at(0, 11, 0) }, backlog)
}

/// Returns the messages that were sent since it was last called.
fn news(station: &mut Station) -> Vec<String> {
    let lines = station.sent.drain(..).map(|message| {
        let to = message.to.map_or("all".into(), name_of);
        format!("{} to {to}: {}", day_and_time(message.at), message.text)
    });
    lines.collect()
}

#[test]
fn a_power_cut_does_not_cost_bob_his_turn() -> Result<()> {
    let before = blizzard()?;
    let mut station = power_cut(&before, at(0, 9, 0), Backlog::default())?;
    station.wake(at(0, 11, 29))?;
    assert_eq!(
        news(&mut station),
        [
            "day 0 11:00 to all: Bob has until day 0 11:30.",
            "day 0 11:00 to Bob: Will you respond to Blizzard?",
        ]
    );
    assert_eq!(station.turn()?.unwrap().id, before.turn()?.unwrap().id);

    station.sleep_until(at(0, 11, 30))?;
    assert_eq!(
        news(&mut station),
        [
            "day 0 11:30 to all: Bob passes.",
            "day 0 11:30 to all: Cy has until day 0 12:00.",
            "day 0 11:30 to Cy: Will you respond to Blizzard?",
        ]
    );
    Ok(())
}

#[test]
fn a_turn_that_ran_out_before_a_power_cut_ends_with_no_question() -> Result<()> {
    assert_eq!(
        news(&mut power_cut(&blizzard()?, at(0, 9, 30), Backlog::default())?),
        [
            "day 0 11:00 to all: Bob passes.",
            "day 0 11:00 to all: Cy has until day 0 11:30.",
            "day 0 11:00 to Cy: Will you respond to Blizzard?",
        ]
    );
    Ok(())
}

#[test]
fn a_power_cut_does_not_show_how_bob_passed() -> Result<()> {
    let (silent, mut by_hand, mut by_instruction) = (blizzard()?, blizzard()?, blizzard()?);
    by_hand.pass(by_hand.turn()?.unwrap().id, BOB)?;
    by_instruction.set_instruction(BOB, &Instruction::PassUnless(vec![]), at(0, 9, 0))?;

    for (before, is_asked) in [(silent, true), (by_hand, false), (by_instruction, false)] {
        let mut station = power_cut(&before, at(0, 9, 10), Backlog::default())?;
        station.sleep_until(at(0, 11, 20))?;
        assert_eq!(station.sent.iter().any(|message| message.to == Some(BOB)), is_asked);
        station.sent.retain(|message| message.to != Some(BOB));
        assert_eq!(
            news(&mut station),
            [
                "day 0 11:00 to all: Bob has until day 0 11:20.",
                "day 0 11:20 to all: Bob passes.",
                "day 0 11:20 to all: Cy has until day 0 11:50.",
                "day 0 11:20 to Cy: Will you respond to Blizzard?",
            ]
        );
    }
    Ok(())
}

#[test]
fn schedules_that_waited_out_a_power_cut_are_accepted_in_any_order() -> Result<()> {
    let bobs = (BOB, days_with_a_shift(at(0, 11, 0), at(0, 12, 0)), at(0, 10, 0));
    for schedules in [vec![bobs.clone()], vec![(CY, days(), at(0, 10, 30)), bobs]] {
        let backlog = Backlog { schedules, ..Backlog::default() };
        assert_eq!(
            news(&mut power_cut(&blizzard()?, at(0, 9, 10), backlog)?),
            [
                "day 0 11:00 to all: Bob has until day 0 12:20.",
                "day 0 11:00 to Bob: Will you respond to Blizzard?",
            ]
        );
    }
    Ok(())
}

#[test]
fn a_waiting_response_beats_a_pass_that_is_due_and_bad_reports_hold_nothing_up() -> Result<()> {
    let before = blizzard()?;
    let response = (before.turn()?.unwrap().id, card(BOB, "Flare", Target::Player(ANN)));
    let backlog = Backlog {
        schedules: vec![(ANN, days(), at(0, 8, 0))],
        responses: vec![response.clone(), response],
        plays: vec![(card(ANN, "Aurora", Target::Player(BOB)), at(0, 10, 0))],
        ..Backlog::default()
    };
    assert_eq!(
        news(&mut power_cut(&before, at(0, 9, 30), backlog)?),
        [
            "day 0 11:00 to Ann: Your message was refused: \
                that's dated before the one that's in force.",
            "day 0 11:00 to all: Bob responds with Flare.",
            "day 0 11:00 to all: Cy has until day 0 11:30.",
            "day 0 11:00 to Cy: Will you respond to Flare?",
            "day 0 11:00 to Bob: Your message was refused: that turn isn't the one in progress.",
            "day 0 11:00 to Ann: Your message was refused: \
                the pile isn't empty, so a card can only be played as a response.",
        ]
    );
    Ok(())
}

#[test]
fn a_play_that_waited_out_a_power_cut_counts_unless_it_is_a_repeat() -> Result<()> {
    let mut before = blizzard()?;
    before.sleep_until(at(0, 10, 30))?;
    let plays = vec![
        (card(ANN, "Blizzard", Target::Player(CY)), at(0, 9, 0)),
        (card(BOB, "Aurora", Target::Player(CY)), at(0, 10, 40)),
    ];
    let schedules = vec![(CY, days(), at(0, 10, 50))];
    let backlog = Backlog { schedules, plays, ..Backlog::default() };
    assert_eq!(
        news(&mut power_cut(&before, at(0, 10, 30), backlog)?),
        [
            "day 0 11:00 to Ann: Your message was refused: \
                that's dated before the latest card was played or resolved.",
            "day 0 11:00 to all: Bob plays Aurora.",
            "day 0 11:00 to all: Cy has until day 0 11:30.",
            "day 0 11:00 to Cy: Will you respond to Aurora?",
        ]
    );
    Ok(())
}

#[test]
fn a_message_that_is_dated_a_year_ahead_counts_when_it_arrives() -> Result<()> {
    let mut station = blizzard()?;
    station.sleep_until(at(0, 9, 10))?;
    let turn = station.turn()?.unwrap().id;
    station.respond(turn, &card(BOB, "Flare", Target::Player(ANN)), at(365, 9, 10))?;
    assert_eq!(
        news(&mut station),
        [
            "day 0 09:10 to all: Bob responds with Flare.",
            "day 0 09:10 to all: Cy has until day 0 09:40.",
            "day 0 09:10 to Cy: Will you respond to Flare?",
        ]
    );

    station.sleep_until(at(0, 9, 20))?;
    station.set_schedule(CY, &days_with_a_shift(at(0, 9, 20), at(0, 10, 0)), at(365, 9, 20))?;
    assert_eq!(news(&mut station), ["day 0 09:20 to all: Cy has until day 0 10:20."]);
    Ok(())
}

#[test]
fn a_wrong_date_on_a_waiting_schedule_does_not_shut_out_the_others() -> Result<()> {
    let schedules = vec![
        (CY, days(), at(365, 9, 30)),
        (BOB, days_with_a_shift(at(0, 11, 0), at(0, 12, 0)), at(0, 10, 0)),
    ];
    let backlog = Backlog { schedules, ..Backlog::default() };
    assert_eq!(
        news(&mut power_cut(&blizzard()?, at(0, 9, 10), backlog)?),
        [
            "day 0 11:00 to all: Bob has until day 0 12:20.",
            "day 0 11:00 to Bob: Will you respond to Blizzard?",
        ]
    );
    Ok(())
}

#[test]
fn a_save_from_an_earlier_build_is_restored() -> Result<()> {
    let referee = Referee::restore(EARLIER_SAVE)?;
    assert_eq!(referee.status()?, blizzard()?.referee.status()?);
    assert_eq!(referee.question()?.unwrap().deadline, Some(at(0, 9, 30)));
    Ok(())
}

#[test]
fn a_save_from_before_checksums_is_refused_damaged_or_not() {
    let is_refused = |saved: &[u8]| matches!(Referee::restore(saved), Err(stet::Error::Failed(_)));

    // Those had the same contents, without the eight bytes of the mark and the checksum.
    let unchecked = &EARLIER_SAVE[8..];
    let restored = (0..unchecked.len() * 8).filter(|bit| {
        let mut damaged = unchecked.to_vec();
        damaged[bit / 8] ^= 1 << (bit % 8);
        !is_refused(&damaged)
    });
    assert_eq!(restored.count(), 0);
    assert!(is_refused(unchecked));
}
