use std::time::Duration;

use station::{at, card, daily, Message, Result, Station, ANN, BOB, CY};
use stet_referee::{stet, Instruction, Period, Referee, Refusal, Schedule, Target};

use crate::helpers::*;

/// Plays to the end, and returns every message that Bob's opponents get.
fn seen_by_others(mut station: Station) -> Result<Vec<Message>> {
    station.sleep_until(at(7, 0, 0))?;
    Ok(station.sent.into_iter().filter(|message| message.to != Some(BOB)).collect())
}

#[test]
fn the_others_get_the_same_messages_however_bob_passes() -> Result<()> {
    let by_silence = seen_by_others(FAR_APART.blizzard()?)?;
    assert_eq!(by_silence.last().unwrap().text, "Blizzard resolves.");

    let mut by_hand = FAR_APART.blizzard()?;
    by_hand.pass(by_hand.turn()?.unwrap().id, BOB)?;
    by_hand.wake(at(1, 14, 29))?;
    assert_eq!(seen_by_others(by_hand)?, by_silence);

    let mut by_instruction = FAR_APART.blizzard()?;
    by_instruction.set_instruction(BOB, &Instruction::PassUnless(vec![]), at(1, 8, 0))?;
    by_instruction.wake(at(1, 14, 29))?;
    assert_eq!(seen_by_others(by_instruction)?, by_silence);

    let mut after_the_alarm = FAR_APART.blizzard()?;
    after_the_alarm.set_instruction(BOB, &Instruction::PassUnless(vec![]), at(1, 14, 40))?;
    assert_eq!(seen_by_others(after_the_alarm)?, by_silence);
    Ok(())
}

#[test]
fn a_player_who_withdraws_an_instruction_is_asked_at_once() -> Result<()> {
    let mut station = FAR_APART.blizzard()?;
    station.set_instruction(CY, &Instruction::PassUnless(vec![]), at(1, 8, 0))?;
    station.sleep_until(at(1, 23, 5))?;
    assert!(station.sent.iter().all(|message| message.to != Some(CY)));

    station.set_instruction(CY, &Instruction::AlwaysAsk, at(1, 23, 5))?;
    assert_eq!(station.sent.last().unwrap().to, Some(CY));
    Ok(())
}

#[test]
fn a_schedule_that_was_held_up_does_not_replace_a_newer_one() -> Result<()> {
    let mut station = FAR_APART.blizzard()?;
    station.sleep_until(at(1, 10, 0))?;
    station.set_schedule(BOB, &Schedule::with_defaults(daily(18, 20, 7)), at(1, 10, 0))?;
    let error = station.set_schedule(BOB, &FAR_APART.rota(BOB), at(1, 9, 0)).unwrap_err();
    assert_eq!(error.to_string(), "that's dated before the one that's in force");
    assert_eq!(station.alarm()?, Some(at(1, 18, 30)));
    Ok(())
}

#[test]
fn a_repeat_of_a_play_is_refused_if_it_has_its_first_date() -> Result<()> {
    let mut station = FAR_APART.blizzard()?;
    station.sleep_until(at(3, 0, 0))?;
    let error = station.play(&by(ANN, "Blizzard"), at(1, 8, 0)).unwrap_err();
    assert_eq!(error.to_string(), "that's dated before the latest card was played or resolved");
    Ok(())
}

#[test]
fn a_fourth_player_gets_their_turn() -> Result<()> {
    let now = at(1, 8, 0);
    let schedules = vec![Schedule::with_defaults(daily(7, 9, 7)); 4];
    let mut station = Station::new(&schedules, ALLOWANCE, now)?;
    station.play(&card(CY, "Blizzard", Target::Player(ANN)), now)?;
    assert_eq!(station.sent[1].text, "Seat 3 has until day 1 08:30.");
    assert_eq!(station.sent[2].to, Some(3));
    Ok(())
}

#[test]
fn a_save_with_a_flipped_bit_is_refused() -> Result<()> {
    let saved = FAR_APART.blizzard()?.referee.save()?;
    for bit in 0..saved.len() * 8 {
        let mut damaged = saved.clone();
        damaged[bit / 8] ^= 1 << (bit % 8);
        assert!(matches!(Referee::restore(&damaged), Err(stet::Error::Failed(_))), "bit {bit}");
    }
    Ok(())
}

#[test]
fn a_refusal_arrives_as_its_own_type() -> Result<()> {
    let mut station = FAR_APART.blizzard()?;
    let turn = station.turn()?.unwrap().id;
    let flare = card(CY, "Flare", Target::Player(ANN));
    let error = station.referee.respond(turn, &flare, at(1, 9, 0)).unwrap_err();
    assert!(matches!(error, stet::Error::Failed(Refusal::NotYourTurn)));
    assert_eq!(error.to_string(), "it's another player's turn");
    Ok(())
}

#[test]
fn a_bad_argument_is_rejected_and_the_game_goes_on() -> Result<()> {
    let now = at(1, 9, 0);
    let alone = Referee::new(&FAR_APART.rotas()[..1], ALLOWANCE.into(), now).err().unwrap();
    assert!(alone.to_string().contains("a game needs at least two players"));
    let hasty = Referee::new(&FAR_APART.rotas(), Duration::ZERO.into(), now).err().unwrap();
    assert!(hasty.to_string().contains("the allowance has to be more than no time"));

    let mut station = FAR_APART.blizzard()?;
    let backward = Schedule::with_defaults(vec![Period { from: at(1, 23, 0), until: at(1, 2, 0) }]);
    let error = station.set_schedule(BOB, &backward, now).unwrap_err();
    assert!(error.to_string().contains("a period can't end before it begins"));
    let error = station.referee.report_outage(&backward.free[0]).unwrap_err();
    assert!(error.to_string().contains("a period can't end before it begins"));
    assert_eq!(station.alarm()?, Some(at(1, 14, 30)));
    Ok(())
}
