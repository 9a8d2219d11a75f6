// The rules that are about a whole game, and so can't be claims on one call. None of this is part
// of the library.

import ./checksum
import ./game { Pass, Refusal, TurnId }
import ./hours { Allowance, Period, Schedule }
import ./ids
import ./inbox { Inbox, Message }
import ./instructions { Instruction }
import ./order { Order }
import ./pile { Effect, EffectId, Play, Resolution, Seat }
import ./referee { restore_game, save_game }
import ./rulings { Referee }

// All that can happen to a game.

// Each call that changes a referee.
pub type Report =
  | play(Play, Moment)
  | respond(TurnId, Play, Moment)
  | advance(Moment)
  | resolve(EffectId, List<EffectId>, Moment)
  | take_back(Seat, EffectId, Moment)
  | set_schedule(Seat, Schedule, Moment)
  | report_outage(Period)
  | set_order(Order, Moment)
  | pass(TurnId, Seat)
  | set_instruction(Seat, Instruction)

pub type Answer =
  | done
  | added(EffectId)
  | passed(Pass?)
  | resolved(Resolution)
  | taken_back(Effect)
  | refused(Refusal)

pub fn answer(edit referee: Referee, report: Report) -> Answer {
  {
    match report {
      :play(play, now) => return :added(referee.play(play, now))
      :respond(turn, play, now) => return :added(referee.respond(turn, play, now))
      :advance(now) => return :passed(referee.advance(now))
      :resolve(effect, cancels, now) => return :resolved(referee.resolve(effect, cancels, now))
      :take_back(seat, effect, now) => return :taken_back(referee.take_back(seat, effect, now))
      :set_schedule(seat, schedule, now) => referee.set_schedule(seat, schedule, now)
      :report_outage(outage) => referee.report_outage(outage)
      :set_order(order, now) => referee.set_order(order, now)
      :pass(turn, seat) => referee.pass(turn, seat)
      :set_instruction(seat, instruction) => referee.set_instruction(seat, instruction)
    }
  } catch refusal {
    return :refused(refusal)
  }

  :done
}

// Each thing that can happen to a game that has an inbox.
pub type Event = deliver(Message, Moment) | note_resolution(Moment) | report(Report)

// Returns whether it was accepted.
fn happen(edit inbox: Inbox, edit referee: Referee, event: Event) -> Bool {
  match event {
    :deliver(message, now) => inbox.deliver(edit referee, message, now) catch _ { return false }
    :note_resolution(now) => inbox.note_resolution(now)
    :report(report) => return answer(edit referee, report) is not :refused(_)
  }

  true
}

// Secrets.

// One referee gets every report. The other may start with other secrets, and never hears of a pass
// or an instruction. They give the same answers and show the table the same things, all game long.
pub fn secrets_never_show(
  edit told: Referee,
  edit untold: Referee,
  reports: [Report],
  any_time: Moment,
) -> Bool {
  proved require told.differs_only_in_secrets(untold)

  claim result

  for report in reports {
    invariant told.differs_only_in_secrets(untold)

    given = answer(edit told, report)
    expected = if report is :pass(_, _) | :set_instruction(_, _) {
      // A player could probe with one of these, so even its refusal mustn't depend on a secret.
      var spare = copy untold
      answer(edit spare, report)
    } else {
      answer(edit untold, report)
    }

    if given != expected or not look_alike(told, untold, any_time) { return false }
  }

  true
}

fn look_alike(a: Referee, b: Referee, now: Moment) -> Bool {
  a.status() == b.status()
    and a.pile() == b.pile()
    and a.passed() == b.passed()
    and a.order() == b.order()
    and a.outlook() == b.outlook()
    and a.timer_time(now) == b.timer_time(now)
    and a.last_changed() == b.last_changed()
}

// Whether an instruction is accepted or refused, it changes nothing that isn't secret.
pub fn an_instruction_leaves_only_secrets(
  edit inbox: Inbox,
  edit referee: Referee,
  message: Message,
  now: Moment,
) {
  proved require message.contents is :instruction(_, _)

  claim inbox.differs_only_in_secrets(old inbox) and referee.differs_only_in_secrets(old referee)

  inbox.deliver(edit referee, message, now) catch _ {}
}

// Two games that differ only in secrets accept the same plays, schedules and reports, and still
// differ only in secrets afterward.
pub fn no_other_message_shows_a_secret(
  edit told: (Inbox, Referee),
  edit untold: (Inbox, Referee),
  event: Event,
) -> Bool {
  proved require told.0.differs_only_in_secrets(untold.0), told.1.differs_only_in_secrets(untold.1)
  proved require not (event is :deliver(message, _) and message.contents is :instruction(_, _))

  claim result
  claim told.0.differs_only_in_secrets(untold.0) and told.1.differs_only_in_secrets(untold.1)

  happen(edit told.0, edit told.1, event) == happen(edit untold.0, edit untold.1, event)
}

// Cards.

// No two cards get the same id, however many piles come and go.
pub fn ids_are_never_reused(edit referee: Referee, reports: [Report]) -> Bool {
  claim result

  var given = referee.pile().map(effect => effect.id)
  for report in reports {
    invariant every id in given { referee.has_given_out(id) }

    if answer(edit referee, report) is :added(id) {
      if given.has(id) { return false }
      given.push(id)
    }
  }

  true
}

// Once an effect has resolved, a repeat of that report is refused, whatever has happened since.
pub fn nothing_resolves_twice(
  edit referee: Referee,
  effect: EffectId,
  cancels: [EffectId],
  now: Moment,
  later: [Report],
) -> Bool {
  claim result

  _ = referee.resolve(effect, cancels, now) catch _ { return true }
  for report in later {
    invariant referee.has_given_out(effect) and not referee.has_on_pile(effect)

    given = answer(edit referee, report)
    if report is :resolve(again, _, _) and again == effect and given is not :refused(_) {
      return false
    }
  }

  true
}

// A card that's been taken back is gone for good. It never resolves, and isn't canceled or taken
// back again, whatever has happened since.
pub fn a_card_that_is_taken_back_never_resolves(
  edit referee: Referee,
  seat: Seat,
  effect: EffectId,
  now: Moment,
  later: [Report],
) -> Bool {
  claim result

  _ = referee.take_back(seat, effect, now) catch _ { return true }
  for report in later {
    invariant referee.has_given_out(effect) and not referee.has_on_pile(effect)

    match answer(edit referee, report) {
      :resolved(resolution) => {
        if resolution.effect.id == effect { return false }
        if resolution.canceled.any(other => other.id == effect) { return false }
      }
      :taken_back(again) => if again.id == effect { return false }
      :done | :added(_) | :passed(_) | :refused(_) => {}
    }
  }

  true
}

// The referee keeps no list of the cards that were passed on or responded to, so this keeps one
// from what the table hears. A card is fresh exactly if it isn't listed, however the pile has
// changed.
pub fn a_card_is_fresh_until_it_is_answered(
  edit referee: Referee,
  reports: [Report],
) -> List<EffectId> {
  proved require referee.pile().is_empty()

  claim referee.is_fresh_except(result)

  var answered = List<EffectId>()
  for report in reports {
    invariant every id in answered { referee.has_given_out(id) }

    // The claim holds after every report, and not only after the last.
    invariant referee.is_fresh_except(answered)

    before = referee.status()
    given = answer(edit referee, report)
    if before is :waiting(turn) and given is :added(_) | :passed(some(_)) {
      answered.push(turn.effect.id)
    }
  }

  answered
}

// Time.

// Once an outage is accepted, no schedule or other report can make its time count against anyone.
pub fn an_outage_never_counts(edit referee: Referee, outage: Period, later: [Report]) {
  claim if succeeds { referee.has_written_off(outage) }

  referee.report_outage(outage)
  for report in later { _ = answer(edit referee, report) }
}

// If only the clock is reported, every turn is the one that the outlook listed. The round then
// ends, or else waits at the first turn that had no deadline. For each of the first passes, a timer
// that's on time is late by one of `delays`. The rest are reported as soon as they can be.
pub fn a_round_goes_as_the_outlook_said(edit referee: Referee, delays: [Duration]) -> Bool {
  proved require every delay in delays { referee.is_on_time(delay) }

  claim succeeds and result

  outlook = referee.outlook()
  for i, expected in outlook {
    invariant referee.expects(outlook[i..])

    :waiting(turn) = referee.status() else return false
    if turn.seat != expected.seat or turn.deadline != expected.deadline { return false }

    deadline = turn.deadline else return true
    now = if delays.get(i) is some(delay) {
      referee.timer_time(max(deadline + delay, referee.last_changed()))
    } else {
      max(deadline, referee.last_changed())
    }

    if referee.advance(now)?.seat != expected.seat { return false }
  }

  referee.status() is not :waiting(_)
}

// Late and repeated messages.

// Once a turn has ended, a response or a pass that names it is refused for the rest of the game.
pub fn a_turn_that_has_ended_takes_no_answer(edit referee: Referee, reports: [Report]) -> Bool {
  claim result

  var ended = List<TurnId>()
  for report in reports {
    invariant every turn in ended { referee.is_over(turn) }

    before = referee.status()
    given = answer(edit referee, report)
    if report is :respond(turn, _, _) | :pass(turn, _) and ended.has(turn) {
      if given is not :refused(_) { return false }
    }

    if before is :waiting(turn) and given is :added(_) | :passed(some(_)) | :taken_back(_) {
      ended.push(turn.id)
    }
  }

  true
}

// Once a message has been accepted or refused, every copy of it is refused, whatever has happened
// since and whatever the clock says. The game may be restarted before any event.
pub fn a_message_counts_once_at_most(
  edit inbox: Inbox,
  edit referee: Referee,
  message: Message,
  now: Moment,
  later: [(Bool, Event)],
) -> Bool {
  claim succeeds and result

  inbox.deliver(edit referee, message, now) catch _ {}
  for (is_restarted, event) in later {
    invariant inbox.is_stale(message)

    if is_restarted { (referee, inbox) = restore_game(save_game(referee, inbox)) }
    is_accepted = happen(edit inbox, edit referee, event)
    if is_accepted and event is :deliver(again, _) and again == message { return false }
  }

  true
}

// Saves.

pub fn a_restart_loses_nothing(referee: Referee, inbox: Inbox) -> Bool {
  claim succeeds and result

  Referee.restore(referee.save()) == referee
    and restore_game(save_game(referee, inbox)) == (referee, inbox)
}

// Whatever can be restored, and whoever wrote it, is refused if any one of its bytes has changed.
pub fn a_damaged_save_is_refused(take saved: List<u8>, at: Size, byte: u8) -> Bool {
  claim result

  if not can_be_restored(saved) or at >= saved.size or saved[at] == byte { return true }

  proof checksum.damage_shows(saved, at, byte)
  saved[at] = byte
  not can_be_restored(saved)
}

// Either call accepts it.
fn can_be_restored(saved: [u8]) -> Bool {
  _ = Referee.restore(saved) catch _ {
    _ = restore_game(saved) catch _ { return false }
  }

  true
}

// Panics.

// A panic would cost the caller the game, and the other claims say nothing about one.
pub fn no_event_crashes(edit inbox: Inbox, edit referee: Referee, event: Event) {
  claim never panics except [ids.used_up]

  _ = happen(edit inbox, edit referee, event)
}

pub fn no_look_crashes(referee: Referee, inbox: Inbox, now: Moment) {
  claim never panics

  _ = (referee.status(), referee.question(), referee.pile(), referee.passed(), referee.order())
  _ = (referee.outlook(), referee.timer_time(now), referee.last_changed())
  _ = (referee.save(), save_game(referee, inbox))
}

pub fn no_start_crashes(schedules: [Schedule], allowance: Allowance, now: Moment, saved: [u8]) {
  claim never panics

  if schedules.size >= 2 { _ = Referee.new(schedules, allowance, now) }
  _ = Inbox.new(now)
  _ = Referee.restore(saved) catch _ {}
  _ = restore_game(saved) catch _ {}
}
