// A table of three shifts, where each player is free for four hours a day and a turn lasts 30
// minutes.

import ../game { Pass, Turn }
import ../helpers { ann, between, hour }
import ../hours { Schedule }
import ../order { Order }
import ../pile { Play, Seat }
import ../referee { Referee }

pub fn at(day: Int, hours: Int, minutes: Int) -> Moment { hour(24 * day + hours) + minutes * 1m }

pub fn daily(from: Int) -> Schedule {
  Schedule { free: List.filled_by(30, day => between(24 * day + from, 24 * day + from + 4)) }
}

pub fn rotas() -> List<Schedule> { [daily(8), daily(0), daily(16), daily(8)] }

pub fn idle_referee() -> Referee { Referee.new(rotas(), 30m, at(0, 8, 0)) }

pub fn blizzard(schedules: [Schedule], order: Order?, played_at: Moment) -> Referee {
  var referee = Referee.new(schedules, 30m, at(0, 8, 0))
  if order is some(chosen) { referee.set_order(chosen, at(0, 8, 0)) }
  _ = referee.play(Play { seat: ann, card: "Blizzard" }, played_at)
  referee
}

// Ann has played at 09:00, so Di has until 09:30.
pub fn blizzard_by_hours() -> Referee { blizzard(rotas(), :by_hours, at(0, 9, 0)) }

pub fn turn_of(referee: Referee) -> Turn {
  :waiting(turn) = referee.status() else panic("it's nobody's turn")
  turn
}

pub fn outlook_of(referee: Referee) -> List<(Seat, Moment?)> {
  referee.outlook().map(turn => (turn.seat, turn.deadline))
}

// Expects these turns and deadlines, both in the outlook and when the round is run on time.
pub fn expect_round(edit referee: Referee, turns: [(Seat, Moment)]) {
  for i, (seat, deadline) in turns {
    expect outlook_of(referee) == turns[i..].map(turn => (turn.0, some(turn.1)))
    turn = turn_of(referee)
    expect turn.seat == seat and turn.deadline == deadline
    expect referee.advance(deadline - 1us) is none
    expect referee.advance(deadline) == Pass { turn: turn.id, seat }
  }

  expect referee.status() is :ready(_) and referee.outlook().is_empty()
}
