//! When the next turn begins, after a timer that's late.
use station::calendar::at;
use station::players::{ANN, BOB, CY};
use station::{Backlog, Result};

use crate::helpers::*;

/// After the Blizzard, Di's turn and then Ann's exactly fill their free hours.
const TIGHT_FIT: Table = Table { blizzard_at: 11, ..SHIFTS };

#[test]
fn a_timer_that_is_five_seconds_late_keeps_the_round_to_the_outlook() -> Result<()> {
    let mut station = TIGHT_FIT.blizzard()?;
    let outlook =
        [(DI, at(0, 11, 30)), (ANN, at(0, 12, 0)), (CY, at(0, 16, 30)), (BOB, at(1, 0, 30))];
    for (seat, deadline) in outlook {
        let turn = station.turn()?.unwrap();
        assert_eq!((turn.seat, turn.deadline), (seat, Some(deadline)));
        station.sent.clear();
        station.wake(deadline + 5 * SECOND)?;
        assert!(station.sent.iter().all(|notice| notice.at == deadline + 5 * SECOND));
    }
    assert_eq!(
        news(&mut station),
        ["day 1 00:30 to all: Bob passes.", "day 1 00:30 to all: Blizzard resolves."]
    );

    // It resolved when the table heard so, and not at the deadline.
    assert!(station.play(&by(CY, "Flare"), at(1, 0, 30) + 4 * SECOND).is_err());
    station.play(&by(CY, "Flare"), at(1, 0, 30) + 5 * SECOND)?;
    Ok(())
}

#[test]
fn after_a_timer_that_is_six_seconds_late_the_next_turn_begins_then() -> Result<()> {
    let mut station = TIGHT_FIT.blizzard()?;
    station.wake(at(0, 11, 30) + 6 * SECOND)?;
    assert_eq!(station.turn()?.unwrap().seat, CY);
    Ok(())
}

#[test]
fn the_next_turn_never_begins_before_the_latest_change() -> Result<()> {
    let mut station = SHIFTS.blizzard()?;
    station.set_clock(at(0, 9, 30) + 2 * SECOND);
    station.set_schedule(BOB, &SHIFTS.rota(BOB), at(0, 9, 30) + 2 * SECOND)?;
    station.wake(at(0, 9, 30) + 4 * SECOND)?;
    assert_eq!(station.alarm()?, Some(at(0, 10, 0) + 2 * SECOND));

    let before = SHIFTS.blizzard()?;
    let station = power_cut(&before, at(0, 9, 30), at(0, 9, 30) + 3 * SECOND, Backlog::default())?;
    assert_eq!(station.alarm()?, Some(at(0, 10, 0) + 3 * SECOND));
    Ok(())
}

#[test]
fn when_a_timer_on_time_resolves_a_card_the_next_round_begins_at_the_deadline() -> Result<()> {
    let mut station = SHIFTS.blizzard()?;
    station.sleep_until(at(0, 9, 10))?;
    station.respond(station.turn()?.unwrap().id, &by(DI, "Tailwind"))?;
    for (seat, deadline) in [(ANN, at(0, 9, 40)), (DI, at(0, 10, 10)), (CY, at(0, 16, 30))] {
        let turn = station.turn()?.unwrap();
        assert_eq!((turn.seat, turn.deadline), (seat, Some(deadline)));
        station.wake(deadline)?;
    }
    station.sent.clear();

    let late = at(1, 0, 30) + 5 * SECOND;
    station.wake(late)?;
    assert!(station.sent.iter().all(|notice| notice.at == late));
    assert_eq!(
        news(&mut station),
        [
            "day 1 00:30 to all: Bob passes.",
            "day 1 00:30 to all: Tailwind resolves.",
            "day 1 00:30 to all: Bob has until day 1 01:00.",
            "day 1 00:30 to Bob: Will you respond to Blizzard?",
        ]
    );
    assert_eq!(station.alarm()?, Some(at(1, 1, 0)));
    Ok(())
}
