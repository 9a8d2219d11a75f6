// When a player is free, and how long their time lasts.

must only panic explicitly

import bytes { Bytes }

// A stretch of time that includes `from` and doesn't include `until`.
pub data Period { from: Moment, until: Moment }
  where from <= until, "a period can't end before it begins"

// A player is free during the `free` periods, apart from any time that's also in a shift. Periods
// may overlap, and may come in any order.
pub data Schedule { free: List<Period>, shifts: List<Period> = [] }

// How much free time a player has for one turn.
pub type Allowance = Duration where it > 0s, "the allowance has to be more than no time"

// Claims count time in microseconds since 1970.
pub spec fn Period.has(self, instant: Int) -> Bool { @from.micros() <= instant < @until.micros() }

pub spec fn covers(periods: [Period], instant: Int) -> Bool {
  any period in periods { period.from.micros() <= instant < period.until.micros() }
}

pub spec fn Schedule.is_free(self, instant: Int) -> Bool {
  covers(@free, instant) and not covers(@shifts, instant)
}

spec fn is_in_order(periods: [Period]) -> Bool {
  every i in 0..periods.size {
    every j in 0..i { periods[j].until <= periods[i].from }
  }
}

// The times when one player's clock may run.
pub type FreeHours { periods: List<Period> = [] }
  // This compares only neighbors, so that it's quick to test when a game is restored.
  claim every i in 1..@periods.size { @periods[i - 1].until <= @periods[i].from }

pub FreeHours is Bytes

pub spec fn FreeHours.has(self, instant: Int) -> Bool { covers(@periods, instant) }

// Counts the free microseconds from `from` up to `until`, one at a time.
pub spec fn FreeHours.time_between(self, from: Int, until: Int) -> Int {
  claim result >= 0
  decreases max(until - from, 0)

  if until <= from { return 0 }
  @time_between(from, until - 1) + if @has(until - 1) { 1 } else { 0 }
}

pub fn FreeHours.new(schedule: Schedule, start: Moment) -> FreeHours {
  claim every instant: Int {
    result.has(instant) == (instant >= start.micros() and schedule.is_free(instant))
  }

  FreeHours { periods: free_periods(schedule, start) }
}

// Follows a new schedule from `now` on. The past stays as it was, so that time which a player has
// used isn't given back, and time which they haven't isn't taken.
pub fn FreeHours.reschedule(edit self, schedule: Schedule, now: Moment) {
  claim every instant: Int {
    @has(instant)
      == if instant < now.micros() { (old self).has(instant) } else { schedule.is_free(instant) }
  }

  @periods = periods_before(@periods, now) + free_periods(schedule, now)
}

// Stops the player's clock for a period, and leaves the rest of their hours as they were.
pub fn FreeHours.leave_out(edit self, period: Period) {
  claim every instant: Int {
    @has(instant) == ((old self).has(instant) and not period.has(instant))
  }

  claim every start: Int {
    @time_between(start, period.until.micros())
      == (old self).time_between(start, period.from.micros())
  }

  @reschedule(Schedule { free: @periods, shifts: [period] }, period.from)
}

// Returns when an allowance runs out, if it began at `start`. Returns none if there aren't enough
// free hours left for that.
pub fn FreeHours.deadline(self, start: Moment, allowance: Allowance) -> Moment? {
  claim every now: Int {
    (result is some(deadline) and deadline.micros() <= now)
      == (@time_between(start.micros(), now) >= allowance.micros())
  }

  // The outlook asks this of every player for every turn, so it mustn't walk through the past.
  first = @periods.partition_point(period => period.until <= start)

  var left: Duration = allowance
  spec var counted_to = start.micros()
  for index in first..@periods.size {
    invariant start.micros() <= counted_to and left > 0s
    invariant @time_between(start.micros(), counted_to) == allowance.micros() - left.micros()
    invariant every i in 0..index { @periods[i].until.micros() <= counted_to }

    // None of the periods to come has been counted yet.
    invariant every i in index..@periods.size {
      counted_to <= max(start, @periods[i].from).micros()
    }

    period = @periods[index]
    from = max(period.from, start)

    // The player's clock stands still up to this period, and runs during it.
    proof stands_still(self, start.micros(), counted_to, from.micros())
    if left <= period.until - from {
      deadline = from + left
      proof runs(self, start.micros(), from.micros(), deadline.micros())
      return deadline
    }

    left -= period.until - from
    spec counted_to = period.until.micros()
  }

  none
}

proof fn stands_still(hours: FreeHours, start: Int, from: Int, until: Int) {
  require from <= until, every instant in from..until { not hours.has(instant) }
  claim hours.time_between(start, until) == hours.time_between(start, from)
}

proof fn runs(hours: FreeHours, start: Int, from: Int, until: Int) {
  require start <= from <= until, every instant in from..until { hours.has(instant) }
  claim hours.time_between(start, until) == hours.time_between(start, from) + until - from
}

// A player's clock never runs faster than a real one, and never runs unless they're free.
pub proof fn counts_real_time(hours: FreeHours, from: Int, until: Int) {
  claim hours.time_between(from, until) <= max(until - from, 0)
  claim if hours.time_between(from, until) > 0 {
    any instant in from..until { hours.has(instant) }
  }
}

fn periods_before(periods: [Period], end: Moment) -> List<Period> {
  proved require is_in_order(periods)
  claim is_in_order(result)
  claim every period in result { period.until <= end }
  claim every instant: Int {
    covers(result, instant) == (instant < end.micros() and covers(periods, instant))
  }

  periods
    .filter(period => period.from < end)
    .map(period => Period { from: period.from, until: min(period.until, end) })
}

// Returns the schedule's free time from `start` on, by one sweep over its periods and its shifts.
fn free_periods(schedule: Schedule, start: Moment) -> List<Period> {
  claim is_in_order(result)
  claim every period in result { start <= period.from }
  claim every instant: Int {
    covers(result, instant) == (instant >= start.micros() and schedule.is_free(instant))
  }

  free = schedule.free.sorted_by(period => period.from)
  shifts = schedule.shifts.sorted_by(shift => shift.from)

  var found = List<Period>(), at = start, next_free = 0, next_shift = 0
  while free.get(next_free) is some(period) {
    invariant start <= at and 0 <= next_free <= free.size and 0 <= next_shift <= shifts.size
    invariant every i in 0..next_free { free[i].until <= at }
    invariant every i in 0..next_shift { shifts[i].until <= at }
    invariant every earlier in found { start <= earlier.from and earlier.until <= at }
    invariant every instant: Int {
      covers(found, instant)
        == (start.micros() <= instant < at.micros()
          and covers(free, instant)
          and not covers(shifts, instant))
    }

    decreases (
      free.size - next_free,
      shifts.size - next_shift,
      max((free.get(next_free)?.until else at).micros() - at.micros(), 0),
    )

    if period.until <= at {
      next_free += 1
    } else if at < period.from {
      at = period.from
    } else if shifts.get(next_shift) is some(shift) and shift.from <= at {
      at = max(at, shift.until)
      next_shift += 1
    } else {
      until = if shifts.get(next_shift) is some(shift) {
        min(period.until, shift.from)
      } else {
        period.until
      }

      found.push(Period { from: at, until })
      at = until
    }
  }

  found
}
