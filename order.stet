// Which player gets a turn, of those who have yet to pass.

must only panic explicitly

import ./hours { Allowance, FreeHours }
import ./pile { Pile, Seat }

// How turns are given.
pub type Order =
  // Round the table, from the seat after whoever played the top effect.
  | by_seat
  // To whoever would finish the turn soonest. Ties go as they would by seat.
  | by_hours

// Places count round the table. The seat after `leader` has place 0, and `leader` has the last.
pub fn seat_at(place: Size, leader: Seat, seats: Size) -> Seat {
  proved require leader < seats

  (leader + 1 + place) % seats
}

pub spec fn place_of(seat: Int, leader: Int, seats: Int) -> Int {
  seat - leader - 1 + if seat > leader { 0 } else { seats }
}

// Going round the table from the seat after `leader`, `seat` comes before `other`.
pub spec fn sits_before(seat: Int, other: Int, leader: Int) -> Bool {
  if (seat > leader) == (other > leader) { seat < other } else { seat > leader }
}

spec fn is_earlier(deadline: Moment?, other: Moment?) -> Bool {
  deadline is some(time) and not (other is some(rival) and rival <= time)
}

// A turn that begins at `start` would go to `seat` rather than to `other`.
pub spec fn Order.puts_first(
  self,
  seat: Int,
  other: Int,
  leader: Int,
  hours: [FreeHours],
  allowance: Allowance,
  start: Moment,
) -> Bool {
  mine = hours.get(seat)?.deadline(start, allowance)
  theirs = hours.get(other)?.deadline(start, allowance)
  if self is :by_seat or mine == theirs {
    sits_before(seat, other, leader)
  } else {
    is_earlier(mine, theirs)
  }
}

// Returns who gets a turn that begins at `start`, if there is one and it's given by hours.
pub fn Order.choose(
  self,
  pile: Pile,
  passed: [Seat],
  hours: [FreeHours],
  allowance: Allowance,
  start: Moment,
) -> Seat? {
  proved require every effect in pile.effects { effect.play.seat < hours.size }
  proved require passed.all_distinct(seat => seat), every seat in passed { seat < hours.size }

  claim (result is not none)
    == (self is :by_hours and not pile.effects.is_empty() and passed.size < hours.size)
  claim if result is some(seat) { seat < hours.size and not passed.has(seat) }
  claim if result is some(seat) and pile.effects.last() is some(top) {
    every other in 0..hours.size {
      if other != seat and not passed.has(other) {
        @puts_first(seat, other, top.play.seat, hours, allowance, start)
      }
    }
  }

  if self is :by_seat { return none }

  proof count_passes(passed, hours.size)
  top = try pile.effects.last()
  waiting = yet_to_pass(hours.size, top.play.seat, passed)
  if waiting.is_empty() { none } else { waiting[soonest(waiting, hours, allowance, start)] }
}

// Lists the seats that haven't passed, going round the table from the one after `leader`.
pub fn yet_to_pass(seats: Size, leader: Seat, passed: [Seat]) -> List<Seat> {
  proved require leader < seats

  claim every seat in result { seat < seats and not passed.has(seat) }
  claim every seat in 0..seats { passed.has(seat) or result.has(seat) }
  claim every j in 0..result.size {
    every i in 0..j { sits_before(result[i], result[j], leader) }
  }

  var waiting = List<Seat>()
  for place in 0..seats {
    invariant every seat in waiting {
      seat < seats and not passed.has(seat) and place_of(seat, leader, seats) < place
    }

    invariant every seat in 0..seats {
      if place_of(seat, leader, seats) < place { passed.has(seat) or waiting.has(seat) }
    }

    seat = seat_at(place, leader, seats)
    if not passed.has(seat) { waiting.push(seat) }
  }

  waiting
}

// Returns the position in `waiting` of the first player whose deadline would be earliest, in a turn
// that began at `start`. Having no deadline counts as later than any.
pub fn soonest(waiting: [Seat], hours: [FreeHours], allowance: Allowance, start: Moment) -> Size {
  proved require not waiting.is_empty(), every seat in waiting { seat < hours.size }

  claim result < waiting.size
  claim every i, seat in waiting {
    mine = hours[waiting[result]].deadline(start, allowance)
    theirs = hours[seat].deadline(start, allowance)
    if i < result { is_earlier(mine, theirs) } else { not is_earlier(theirs, mine) }
  }

  var best: Size = 0, earliest: Moment? = none
  for at, seat in waiting {
    invariant best < waiting.size and best <= at
    invariant earliest
      == if at == 0 { none } else { hours[waiting[best]].deadline(start, allowance) }

    deadline = hours[seat].deadline(start, allowance)
    if is_sooner(deadline, earliest) { (best, earliest) = (at, deadline) }
  }

  best
}

fn is_sooner(deadline: Moment?, other: Moment?) -> Bool {
  time = deadline else return false
  time < (other else return true)
}

// If nobody passes twice, there are as many passes as seats exactly when everyone has passed.
pub proof fn count_passes(passed: [Seat], seats: Size) {
  require passed.all_distinct(seat => seat), every seat in passed { seat < seats }
  claim passed.size <= seats
  claim (passed.size == seats) == every seat in 0..seats { passed.has(seat) }

  pigeonhole_in_range(passed, seat => seat, 0, seats)
  if every seat in 0..seats { passed.has(seat) } {
    pigeonhole(range_list(0, seats), seat => seat, passed.map(seat => Int(seat)))
  }
}
