// What the tests share.

import ./game { Pass, Turn }
import ./hours { Period, Schedule }
import ./order { Order }
import ./pile { Play, Seat }
import ./rulings { Referee }

pub const ann = 0
pub const bob = 1
pub const cy = 2
pub const di = 3

pub fn hour(n: Int) -> Moment { Moment.epoch() + n * 1h }

pub fn at(day: Int, hours: Int, minutes: Int) -> Moment { hour(24 * day + hours) + minutes * 1m }

pub fn between(from: Int, until: Int) -> Period { Period { from: hour(from), until: hour(until) } }

pub fn always_free() -> Schedule { Schedule { free: [between(0, 1000)] } }

// The same hours on each of the first 30 days.
pub fn daily(from: Int, until: Int) -> Schedule {
  Schedule { free: List.filled_by(30, day => between(24 * day + from, 24 * day + until)) }
}

// Four players on three shifts.
pub fn rotas() -> List<Schedule> { [daily(8, 12), daily(0, 4), daily(16, 20), daily(8, 12)] }

// The game begins at 08:00 on day 0, and a turn lasts 30 minutes.
pub fn idle_referee(schedules: [Schedule]) -> Referee { Referee.new(schedules, 30m, at(0, 8, 0)) }

// The same, once the table has chosen any order and Ann has played.
pub fn blizzard(schedules: [Schedule], order: Order?, played_at: Moment) -> Referee {
  var referee = idle_referee(schedules)
  if order is some(chosen) { referee.set_order(chosen, at(0, 8, 0)) }
  _ = referee.play(Play { seat: ann, card: "Blizzard" }, played_at)
  referee
}

// Ann has played at 09:00, so Di has until 09:30.
pub fn blizzard_by_hours() -> Referee { blizzard(rotas(), :by_hours, at(0, 9, 0)) }

pub fn turn_of(referee: Referee) -> Turn {
  :waiting(turn) = referee.status() else panic("it's nobody's turn")
  turn
}

pub fn outlook_of(referee: Referee) -> List<(Seat, Moment?)> {
  referee.outlook().map(turn => (turn.seat, turn.deadline))
}

// Expects these turns and deadlines, both in the outlook and when the round is run on time.
pub fn expect_round(edit referee: Referee, turns: [(Seat, Moment)]) {
  for i, (seat, deadline) in turns {
    expect outlook_of(referee) == turns[i..].map(turn => (turn.0, some(turn.1)))
    turn = turn_of(referee)
    expect turn.seat == seat and turn.deadline == deadline
    expect referee.advance(deadline - 1us) is none
    expect referee.advance(deadline) == Pass { turn: turn.id, seat }
  }

  expect referee.status() is :ready(_) and referee.outlook().is_empty()
}

// The save with a byte added, cut short at each size, and with each bit flipped.
pub fn damaged_copies(saved: [u8]) -> List<List<u8>> {
  var copies: List<List<u8>> = [saved + [0]]
  for index, byte in saved {
    copies.push(saved[..index])
    for bit in 0..8 {
      var damaged = copy saved
      damaged[index] = byte ^ (1 << bit)
      copies.push(damaged)
    }
  }

  copies
}
