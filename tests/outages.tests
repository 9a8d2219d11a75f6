// Outages at a table where everyone is free from 08:00 to 20:00, and a turn lasts 30 minutes.

import ../game { Pass, Turn, TurnId }
import ../helpers { ann, between, bob, cy, hour }
import ../hours { Period, Schedule }
import ../pile { Play }
import ../referee { Referee }

fn at(hours: Int, minutes: Int) -> Moment { hour(hours) + minutes * 1m }

fn days() -> Schedule {
  Schedule { free: List.filled_by(30, day => between(24 * day + 8, 24 * day + 20)) }
}

fn idle_referee() -> Referee { Referee.new([days(), days(), days()], 30m, at(9, 0)) }

// Ann has played at 09:00, so Bob has until 09:30.
fn blizzard_referee() -> Referee {
  var referee = idle_referee()
  _ = referee.play(Play { seat: ann, card: "Blizzard" }, at(9, 0))
  referee
}

fn turn_of(referee: Referee) -> Turn {
  :waiting(turn) = referee.status() else panic("it's nobody's turn")
  turn
}

test "an outage moves only the deadline, and a restart or a schedule doesn't undo that" {
  var referee = blizzard_referee()
  expected = Turn { ..turn_of(referee), deadline: at(24 + 8, 5) }
  referee.report_outage(Period { from: at(9, 20), until: at(19, 55) })
  expect turn_of(referee) == expected
  referee = Referee.restore(referee.save())
  expect turn_of(referee) == expected
  referee.set_schedule(bob, days(), at(19, 56))
  expect turn_of(referee) == expected
}

test "outages that repeat or overlap give their time back once, and a stale one is refused" {
  var referee = blizzard_referee()
  for _ in 0..2 {
    referee.report_outage(Period { from: at(9, 10), until: at(9, 20) })
    expect turn_of(referee).deadline == at(9, 40)
  }

  referee.report_outage(Period { from: at(9, 15), until: at(9, 25) })
  expect turn_of(referee).deadline == at(9, 45)
  expect referee.report_outage(Period { from: at(9, 0), until: at(9, 5) }) fails :clock_went_back
  expect turn_of(referee).deadline == at(9, 45)
}

test "a turn that had run out before the outage is still due" {
  var referee = blizzard_referee()
  referee.report_outage(Period { from: at(9, 30), until: at(11, 0) })
  expect turn_of(referee).deadline == at(9, 30)
  expect referee.advance(at(11, 0))?.seat == bob
  expect turn_of(referee).seat == cy and turn_of(referee).deadline == at(11, 30)
}

test "an outage delays a pass equally by hand, by instruction and by silence" {
  var referee = blizzard_referee()
  how = each("hand", "instruction", "silence")
  match how {
    "hand" => referee.pass(TurnId(1), bob)
    "instruction" => referee.set_instruction(bob, :pass_unless([]))
    else => {}
  }

  referee.report_outage(Period { from: at(9, 10), until: at(10, 0) })
  expect referee.question()?.seat == if how == "silence" { some(bob) } else { none }
  expect referee.advance(at(10, 20) - 1us) is none
  expect referee.advance(at(10, 20)) == Pass { turn: TurnId(1), seat: bob }
}

test "an outage may have begun before the game did" {
  var referee = blizzard_referee()
  referee.report_outage(Period { from: Moment.from_seconds(-560_000_000_000), until: at(11, 0) })
  expect turn_of(referee).deadline == at(11, 30)
}

test "an outage on an empty pile is accepted, and becomes the game's latest change" {
  var referee = idle_referee()
  referee.report_outage(between(9, 11))
  blizzard = Play { seat: ann, card: "Blizzard" }
  expect referee.play(blizzard, at(10, 59)) fails :clock_went_back
  _ = referee.play(blizzard, at(11, 0))
  expect turn_of(referee).deadline == at(11, 30)
}
