//! The messages that waited out an outage, and the order in which they're handled.
use station::calendar::at;
use station::cards::card;
use station::players::{ANN, BOB, CY};
use station::{Backlog, Result};
use stet_referee::{EffectId, Order, Target};

use crate::helpers::*;

fn aurora_in_place_of_blizzard() -> Backlog {
    Backlog {
        take_backs: vec![(ANN, BLIZZARD)],
        plays: vec![(by(ANN, "Aurora"), at(0, 9, 7))],
        ..Backlog::default()
    }
}

#[test]
fn schedules_that_waited_out_a_power_cut_are_accepted_in_any_order() -> Result<()> {
    let bobs = (BOB, DAYTIME.rota_with_a_shift(BOB, at(0, 11, 0), at(0, 12, 0)), at(0, 10, 0));
    for schedules in [vec![bobs.clone()], vec![(CY, DAYTIME.rota(CY), at(0, 10, 30)), bobs]] {
        let backlog = Backlog { schedules, ..Backlog::default() };
        assert_eq!(
            news(&mut power_cut(&DAYTIME.blizzard()?, at(0, 9, 10), at(0, 11, 0), backlog)?),
            [
                "day 0 11:00 to all: Bob has until day 0 12:20.",
                "day 0 11:00 to Bob: Will you respond to Blizzard?",
            ]
        );
    }
    Ok(())
}

#[test]
fn of_one_players_waiting_schedules_the_newest_stands_and_none_is_refused() -> Result<()> {
    let newer = SHIFTS.rota_with_a_shift(DI, at(0, 11, 0), at(0, 11, 30));
    let schedules = vec![(DI, newer, at(0, 10, 0)), (DI, SHIFTS.rota(DI), at(0, 9, 50))];
    let backlog = Backlog { schedules, ..Backlog::default() };
    assert_eq!(
        news(&mut power_cut(&SHIFTS.blizzard()?, at(0, 9, 5), at(0, 11, 0), backlog)?),
        [
            "day 0 11:00 to all: Seat 3 has until day 0 11:55.",
            "day 0 11:00 to Seat 3: Will you respond to Blizzard?",
        ]
    );
    Ok(())
}

#[test]
fn a_wrong_date_on_a_waiting_schedule_does_not_shut_out_the_others() -> Result<()> {
    let schedules = vec![
        (CY, DAYTIME.rota(CY), at(365, 9, 30)),
        (BOB, DAYTIME.rota_with_a_shift(BOB, at(0, 11, 0), at(0, 12, 0)), at(0, 10, 0)),
    ];
    let backlog = Backlog { schedules, ..Backlog::default() };
    assert_eq!(
        news(&mut power_cut(&DAYTIME.blizzard()?, at(0, 9, 10), at(0, 11, 0), backlog)?),
        [
            "day 0 11:00 to all: Bob has until day 0 12:20.",
            "day 0 11:00 to Bob: Will you respond to Blizzard?",
        ]
    );
    Ok(())
}

#[test]
fn a_schedule_that_arrives_after_a_missed_alarm_does_not_stop_the_game() -> Result<()> {
    let schedules = vec![(ANN, FAR_APART.rota(ANN), at(1, 15, 0))];
    let backlog = Backlog { schedules, ..Backlog::default() };
    let before = FAR_APART.blizzard()?;
    let mut station = power_cut(&before, at(1, 14, 30), at(3, 12, 0), backlog)?;
    station.sleep_until(at(3, 13, 0))?;
    assert_eq!(station.referee.passed()?, [BOB]);
    Ok(())
}

#[test]
fn a_shift_that_was_held_up_by_an_outage_gives_back_no_time_that_had_run() -> Result<()> {
    let called_out = FAR_APART.rota_with_a_shift(BOB, at(1, 14, 10), at(3, 0, 0));
    let schedules = vec![(BOB, called_out, at(1, 14, 10))];
    let backlog = Backlog { schedules, ..Backlog::default() };
    let before = FAR_APART.blizzard()?;
    let mut station = power_cut(&before, at(1, 14, 20), at(3, 12, 0), backlog)?;
    station.sleep_until(at(3, 13, 0))?;
    assert_eq!(station.alarm()?, Some(at(3, 14, 10)));
    Ok(())
}

#[test]
fn choices_that_waited_out_an_outage_count_oldest_first_and_before_a_waiting_play() -> Result<()> {
    let backlog = Backlog {
        orders: vec![
            (ANN, Order::ByHours, at(0, 9, 40)),
            (BOB, Order::BySeat, at(0, 9, 20)),
            (CY, Order::BySeat, at(0, 7, 0)),
        ],
        schedules: vec![(BOB, SHIFTS.rota(BOB), at(0, 10, 30))],
        plays: vec![(by(ANN, "Blizzard"), at(0, 10, 0))],
        ..Backlog::default()
    };
    let before = SHIFTS_BY_SEAT.idle_until(at(0, 9, 0))?;
    assert_eq!(
        news(&mut power_cut(&before, at(0, 9, 0), at(0, 11, 0), backlog)?),
        [
            "day 0 11:00 to Cy: Your message was refused: \
                that time is before the game's latest change.",
            "day 0 11:00 to all: Turns now go by hours.",
            "day 0 11:00 to all: Ann plays Blizzard.",
            "day 0 11:00 to all: Seat 3 has until day 0 11:30.",
            "day 0 11:00 to Seat 3: Will you respond to Blizzard?",
        ]
    );
    Ok(())
}

#[test]
fn a_waiting_choice_that_is_dated_ahead_comes_last_and_a_straggler_is_refused() -> Result<()> {
    let orders = vec![
        (BOB, Order::BySeat, at(365, 0, 0)),
        (ANN, Order::ByHours, at(0, 8, 0)),
        (CY, Order::ByHours, at(0, 10, 0)),
    ];
    let backlog = Backlog { orders, ..Backlog::default() };
    let before = SHIFTS.idle_until(at(0, 9, 0))?;
    let mut station = power_cut(&before, at(0, 9, 0), at(0, 11, 0), backlog)?;
    assert_eq!(news(&mut station), ["day 0 11:00 to all: Turns now go by seat."]);

    station.sleep_until(at(0, 11, 1))?;
    let error = station.set_order(Order::ByHours, at(0, 10, 30)).unwrap_err();
    assert_eq!(error.to_string(), "that time is before the game's latest change");
    station.play(&by(ANN, "Blizzard"), at(0, 11, 1))?;
    let turn = station.turn()?.unwrap();
    assert_eq!((turn.seat, turn.deadline), (BOB, Some(at(1, 0, 30))));
    Ok(())
}

#[test]
fn waiting_choices_that_are_too_old_are_refused_first_and_as_they_arrived() -> Result<()> {
    let backlog = Backlog {
        schedules: vec![(ANN, SHIFTS.rota(ANN), at(0, 7, 0))],
        orders: vec![
            (DI, Order::BySeat, at(0, 8, 0)),
            (BOB, Order::BySeat, at(0, 8, 0) - SECOND),
            (CY, Order::BySeat, at(0, 7, 0)),
        ],
        ..Backlog::default()
    };
    let before = SHIFTS.idle_until(at(0, 9, 0))?;
    assert_eq!(
        news(&mut power_cut(&before, at(0, 9, 0), at(0, 11, 0), backlog)?),
        [
            "day 0 11:00 to Bob: Your message was refused: \
                that time is before the game's latest change.",
            "day 0 11:00 to Cy: Your message was refused: \
                that time is before the game's latest change.",
            "day 0 11:00 to Ann: Your message was refused: \
                that's dated before the one that's in force.",
            "day 0 11:00 to all: Turns now go by seat.",
        ]
    );
    Ok(())
}

#[test]
fn waiting_choices_are_refused_even_if_a_take_back_then_empties_the_pile() -> Result<()> {
    let orders = vec![(BOB, Order::BySeat, at(0, 9, 6)), (CY, Order::BySeat, at(0, 7, 0))];
    let backlog = Backlog { orders, ..aurora_in_place_of_blizzard() };
    assert_eq!(
        news(&mut power_cut(&SHIFTS.blizzard()?, at(0, 9, 5), at(0, 11, 0), backlog)?),
        [
            "day 0 11:00 to Cy: Your message was refused: \
                the pile isn't empty, so the order of turns can't be chosen.",
            "day 0 11:00 to Bob: Your message was refused: \
                the pile isn't empty, so the order of turns can't be chosen.",
            "day 0 11:00 to all: Ann takes back Blizzard.",
            "day 0 11:00 to all: Ann plays Aurora.",
            "day 0 11:00 to all: Seat 3 has until day 0 11:30.",
            "day 0 11:00 to Seat 3: Will you respond to Aurora?",
        ]
    );
    Ok(())
}

#[test]
fn a_response_that_waited_out_an_outage_costs_the_next_player_no_time() -> Result<()> {
    let before = FAR_APART.blizzard()?;
    let responses = vec![(before.turn()?.unwrap().id, by(BOB, "Flare"))];
    let backlog = Backlog { responses, ..Backlog::default() };
    let mut station = power_cut(&before, at(1, 14, 5), at(3, 12, 0), backlog)?;
    station.sleep_until(at(3, 13, 0))?;
    assert_eq!(station.referee.pile()?.len(), 2);
    assert_eq!(station.alarm()?, Some(at(3, 23, 30)));
    Ok(())
}

#[test]
fn a_waiting_response_beats_a_pass_that_is_due_and_bad_reports_hold_nothing_up() -> Result<()> {
    let before = DAYTIME.blizzard()?;
    let response = (before.turn()?.unwrap().id, card(BOB, "Flare", Target::Player(ANN)));
    let backlog = Backlog {
        schedules: vec![(ANN, DAYTIME.rota(ANN), at(0, 8, 0))],
        responses: vec![response.clone(), response],
        plays: vec![(card(ANN, "Aurora", Target::Player(BOB)), at(0, 10, 0))],
        ..Backlog::default()
    };
    assert_eq!(
        news(&mut power_cut(&before, at(0, 9, 30), at(0, 11, 0), backlog)?),
        [
            "day 0 11:00 to Ann: Your message was refused: \
                that's dated before the one that's in force.",
            "day 0 11:00 to all: Bob responds with Flare.",
            "day 0 11:00 to all: Cy has until day 0 11:30.",
            "day 0 11:00 to Cy: Will you respond to Flare?",
            "day 0 11:00 to Bob: Your message was refused: that turn isn't the one in progress.",
            "day 0 11:00 to Ann: Your message was refused: \
                the pile isn't empty, so a card can only be played as a response.",
        ]
    );
    Ok(())
}

#[test]
fn a_waiting_response_beats_a_waiting_take_back() -> Result<()> {
    let before = SHIFTS.blizzard()?;
    let responses = vec![(before.turn()?.unwrap().id, by(DI, "Flare"))];
    let backlog = Backlog { responses, ..aurora_in_place_of_blizzard() };
    assert_eq!(
        news(&mut power_cut(&before, at(0, 9, 5), at(0, 11, 0), backlog)?),
        [
            "day 0 11:00 to all: Seat 3 responds with Flare.",
            "day 0 11:00 to all: Ann has until day 0 11:30.",
            "day 0 11:00 to Ann: Will you respond to Flare?",
            "day 0 11:00 to Ann: Your message was refused: it's too late to take that card back.",
            "day 0 11:00 to Ann: Your message was refused: \
                the pile isn't empty, so a card can only be played as a response.",
        ]
    );
    Ok(())
}

#[test]
fn a_waiting_take_back_comes_before_a_waiting_play() -> Result<()> {
    let before = SHIFTS.blizzard()?;
    let backlog = aurora_in_place_of_blizzard();
    assert_eq!(
        news(&mut power_cut(&before, at(0, 9, 5), at(0, 11, 0), backlog)?),
        [
            "day 0 11:00 to all: Ann takes back Blizzard.",
            "day 0 11:00 to all: Ann plays Aurora.",
            "day 0 11:00 to all: Seat 3 has until day 0 11:30.",
            "day 0 11:00 to Seat 3: Will you respond to Aurora?",
        ]
    );
    Ok(())
}

#[test]
fn any_other_waiting_play_may_follow_a_take_back_even_of_the_same_card() -> Result<()> {
    let before = SHIFTS.blizzard()?;
    for (play, dated) in [
        (by(ANN, "Blizzard"), at(0, 9, 7)),
        (card(ANN, "Blizzard", Target::Player(BOB)), at(0, 9, 0)),
        (by(BOB, "Flare"), at(0, 10, 0)),
        (by(BOB, "Flare"), at(365, 10, 0)),
    ] {
        let plays = vec![(play.clone(), dated)];
        let backlog = Backlog { plays, ..aurora_in_place_of_blizzard() };
        let station = power_cut(&before, at(0, 9, 5), at(0, 11, 0), backlog)?;
        assert_eq!(station.turn()?.unwrap().effect.play, play);
        assert_eq!(station.alarm()?, Some(at(0, 11, 30)));
    }
    Ok(())
}

#[test]
fn a_waiting_take_back_lets_in_no_stale_or_repeated_play() -> Result<()> {
    let before = SHIFTS.blizzard()?;
    for (name, dated, why) in [
        ("Blizzard", at(0, 9, 0), "that's a repeat of an earlier message"),
        ("Flare", at(0, 8, 59), "that's dated before the latest card was played or resolved"),
    ] {
        let mut backlog = aurora_in_place_of_blizzard();
        backlog.plays.insert(0, (by(ANN, name), dated));
        assert_eq!(
            news(&mut power_cut(&before, at(0, 9, 5), at(0, 11, 0), backlog)?)[..3],
            [
                "day 0 11:00 to all: Ann takes back Blizzard.",
                &format!("day 0 11:00 to Ann: Your message was refused: {why}."),
                "day 0 11:00 to all: Ann plays Aurora.",
            ]
        );
    }
    Ok(())
}

#[test]
fn a_play_that_waited_out_a_power_cut_counts_unless_it_is_a_repeat() -> Result<()> {
    let mut before = DAYTIME.blizzard()?;
    before.sleep_until(at(0, 10, 30))?;
    let plays = vec![(by(ANN, "Blizzard"), at(0, 9, 0)), (by(BOB, "Aurora"), at(0, 10, 40))];
    let schedules = vec![(CY, DAYTIME.rota(CY), at(0, 10, 50))];
    let backlog = Backlog { schedules, plays, ..Backlog::default() };
    assert_eq!(
        news(&mut power_cut(&before, at(0, 10, 30), at(0, 11, 0), backlog)?),
        [
            "day 0 11:00 to Ann: Your message was refused: \
                that's dated before the latest card was played or resolved.",
            "day 0 11:00 to all: Bob plays Aurora.",
            "day 0 11:00 to all: Cy has until day 0 11:30.",
            "day 0 11:00 to Cy: Will you respond to Aurora?",
        ]
    );
    Ok(())
}

#[test]
fn no_waiting_repeat_beats_the_card_that_was_meant() -> Result<()> {
    let (fast, again) = (at(0, 9, 0) + SECOND, at(0, 9, 0) + 2 * SECOND);
    let mut before = SHIFTS.idle_until(at(0, 9, 0))?;
    before.play(&by(ANN, "Blizzard"), fast)?;
    before.sleep_until(again)?;
    let error = before.play(&by(ANN, "Blizzard"), again).unwrap_err();
    assert!(error.to_string().starts_with("the pile isn't empty"));

    let plays = vec![
        (by(ANN, "Blizzard"), fast),
        (by(ANN, "Blizzard"), again),
        (by(ANN, "Aurora"), at(0, 9, 7)),
    ];
    let backlog = Backlog { take_backs: vec![(ANN, BLIZZARD)], plays, ..Backlog::default() };
    assert_eq!(
        news(&mut power_cut(&before, at(0, 9, 5), at(0, 11, 0), backlog)?),
        [
            "day 0 11:00 to all: Ann takes back Blizzard.",
            "day 0 11:00 to Ann: Your message was refused: that's a repeat of an earlier message.",
            "day 0 11:00 to Ann: Your message was refused: that's a repeat of an earlier message.",
            "day 0 11:00 to all: Ann plays Aurora.",
            "day 0 11:00 to all: Seat 3 has until day 0 11:30.",
            "day 0 11:00 to Seat 3: Will you respond to Aurora?",
        ]
    );
    Ok(())
}

#[test]
fn a_repeat_is_refused_after_an_outage_that_took_no_time() -> Result<()> {
    let now = at(0, 9, 0);
    let before = SHIFTS.blizzard()?;
    assert_eq!(
        news(&mut power_cut(&before, now, now, take_back_repeat_and_aurora())?),
        [
            "day 0 09:00 to all: Ann takes back Blizzard.",
            "day 0 09:00 to Ann: Your message was refused: that's a repeat of an earlier message.",
            "day 0 09:00 to all: Ann plays Aurora.",
            "day 0 09:00 to all: Seat 3 has until day 0 09:30.",
            "day 0 09:00 to Seat 3: Will you respond to Aurora?",
        ]
    );
    Ok(())
}

#[test]
fn a_card_that_was_sent_during_an_outage_can_only_be_taken_back_afterward() -> Result<()> {
    let backlog = Backlog {
        take_backs: vec![(ANN, EffectId(1))],
        plays: vec![(by(ANN, "Flare"), at(0, 9, 5)), (by(ANN, "Aurora"), at(0, 9, 7))],
        ..Backlog::default()
    };
    let before = SHIFTS.idle_until(at(0, 9, 0))?;
    let mut station = power_cut(&before, at(0, 9, 0), at(0, 11, 0), backlog)?;
    station.sleep_until(at(0, 11, 5))?;
    station.take_back(ANN, EffectId(1))?;
    assert_eq!(
        news(&mut station),
        [
            "day 0 11:00 to Ann: Your message was refused: effect 1 isn't on the pile.",
            "day 0 11:00 to all: Ann plays Flare.",
            "day 0 11:00 to all: Seat 3 has until day 0 11:30.",
            "day 0 11:00 to Seat 3: Will you respond to Flare?",
            "day 0 11:00 to Ann: Your message was refused: \
                that's dated before the latest card was played or resolved.",
            "day 0 11:05 to all: Ann takes back Flare.",
        ]
    );
    Ok(())
}
