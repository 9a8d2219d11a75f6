// Outages at a table where everyone is free from 08:00 to 20:00, and a turn lasts 30 minutes.

import ../game { Pass, Turn, TurnId }
import ../helpers { ann, at, between, blizzard, bob, cy, daily, idle_referee, turn_of }
import ../hours { Period, Schedule }
import ../pile { Play }
import ../rulings { Referee }

fn day_rotas() -> List<Schedule> { List.filled(3, daily(8, 20)) }

// Ann has played at 09:00, so Bob has until 09:30.
fn blizzard_by_day() -> Referee { blizzard(day_rotas(), none, at(0, 9, 0)) }

test "an outage moves only the deadline, and a restart or a schedule doesn't undo that" {
  var referee = blizzard_by_day()
  expected = Turn { ..turn_of(referee), deadline: at(1, 8, 5) }
  referee.report_outage(Period { from: at(0, 9, 20), until: at(0, 19, 55) })
  expect turn_of(referee) == expected
  referee = Referee.restore(referee.save())
  expect turn_of(referee) == expected
  referee.set_schedule(bob, daily(8, 20), at(0, 19, 56))
  expect turn_of(referee) == expected
}

test "outages that repeat or overlap give their time back once, and a stale one is refused" {
  var referee = blizzard_by_day()
  for _ in 0..2 {
    referee.report_outage(Period { from: at(0, 9, 10), until: at(0, 9, 20) })
    expect turn_of(referee).deadline == at(0, 9, 40)
  }

  referee.report_outage(Period { from: at(0, 9, 15), until: at(0, 9, 25) })
  expect turn_of(referee).deadline == at(0, 9, 45)
  expect referee.report_outage(Period {
    from: at(0, 9, 0),
    until: at(0, 9, 5),
  }) fails :clock_went_back

  expect turn_of(referee).deadline == at(0, 9, 45)
}

test "a turn that had run out before the outage is still due" {
  var referee = blizzard_by_day()
  referee.report_outage(Period { from: at(0, 9, 30), until: at(0, 11, 0) })
  expect turn_of(referee).deadline == at(0, 9, 30)
  expect referee.advance(at(0, 11, 0))?.seat == bob
  expect turn_of(referee).seat == cy and turn_of(referee).deadline == at(0, 11, 30)
}

test "an outage delays a pass equally by hand, by instruction and by silence" {
  var referee = blizzard_by_day()
  how = each("hand", "instruction", "silence")
  match how {
    "hand" => referee.pass(TurnId(1), bob)
    "instruction" => referee.set_instruction(bob, :pass_unless([]))
    else => {}
  }

  referee.report_outage(Period { from: at(0, 9, 10), until: at(0, 10, 0) })
  expect referee.question()?.seat == if how == "silence" { some(bob) } else { none }
  expect referee.advance(at(0, 10, 20) - 1us) is none
  expect referee.advance(at(0, 10, 20)) == Pass { turn: TurnId(1), seat: bob }
}

test "an outage may have begun before the game did" {
  var referee = blizzard_by_day()
  referee.report_outage(Period { from: Moment.from_seconds(-560_000_000_000), until: at(0, 11, 0) })
  expect turn_of(referee).deadline == at(0, 11, 30)
}

test "an outage on an empty pile is accepted, and becomes the game's latest change" {
  var referee = idle_referee(day_rotas())
  referee.report_outage(between(9, 11))
  play = Play { seat: ann, card: "Blizzard" }
  expect referee.play(play, at(0, 10, 59)) fails :clock_went_back
  _ = referee.play(play, at(0, 11, 0))
  expect turn_of(referee).deadline == at(0, 11, 30)
}
