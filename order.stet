// Which player gets a turn, of those who have yet to pass.

must only panic explicitly

import ./hours { Allowance, FreeHours }
import ./pile { Pile, Seat }

// How turns are given.
pub type Order =
  // Round the table, from the seat after whoever played the top effect.
  | by_seat
  // To whoever would finish the turn soonest. Ties go as they would by seat.
  | by_hours

// Returns who gets a turn that begins at `start`, if there is one and it's given by hours.
pub fn Order.choose(
  self,
  pile: Pile,
  passed: [Seat],
  hours: [FreeHours],
  allowance: Allowance,
  start: Moment,
) -> Seat? {
  if self is :by_seat { return none }

  top = try pile.effects.last()
  waiting = yet_to_pass(hours.size, top.play.seat, passed)
  if waiting.is_empty() { none } else { waiting[soonest(waiting, hours, allowance, start)] }
}

// Lists the seats that haven't passed, going round the table from the one after `leader`.
pub fn yet_to_pass(seats: Size, leader: Seat, passed: [Seat]) -> List<Seat> {
  var waiting = List<Seat>()
  for place in 0..seats {
    seat = (leader + 1 + place) % seats
    if not passed.has(seat) { waiting.push(seat) }
  }

  waiting
}

// Returns the position in `waiting` of the first player whose deadline would be earliest, in a turn
// that began at `start`. Having no deadline counts as later than any.
pub fn soonest(waiting: [Seat], hours: [FreeHours], allowance: Allowance, start: Moment) -> Size {
  proved require not waiting.is_empty(), every seat in waiting { seat < hours.size }

  var best: Size = 0, earliest: Moment? = none
  for at, seat in waiting {
    deadline = hours[seat].deadline(start, allowance)
    if is_sooner(deadline, earliest) { (best, earliest) = (at, deadline) }
  }

  best
}

fn is_sooner(deadline: Moment?, other: Moment?) -> Bool {
  time = deadline else return false
  time < (other else return true)
}
