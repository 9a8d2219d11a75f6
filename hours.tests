import ./helpers { between, hour }

test "a shift cuts a hole in the free hours" {
  schedule = Schedule { free: [between(8, 20)], shifts: [between(12, 14)] }
  expect FreeHours.new(schedule, hour(0)).periods == [between(8, 12), between(14, 20)]
}

test "periods may overlap, be empty and come in any order" {
  schedule = Schedule {
    free: [between(30, 32), between(9, 12), between(8, 10), between(5, 5), between(9, 10)],
    shifts: [between(31, 40), between(0, 7), between(1, 2)],
  }

  expect FreeHours.new(schedule, hour(0)).periods
    == [between(8, 10), between(10, 12), between(30, 31)]
}

test "a new schedule leaves the past alone" {
  var hours = FreeHours.new(Schedule { free: [between(8, 12), between(20, 22)] }, hour(0))
  hours.reschedule(Schedule { free: [between(0, 2), between(14, 16)] }, hour(10))
  expect hours.periods == [between(8, 10), between(14, 16)]
}

const evenings = Schedule { free: [between(18, 20), between(42, 44)] }

fn evening_deadline(start: Int, allowance: Allowance) -> Moment? {
  FreeHours.new(evenings, hour(0)).deadline(hour(start), allowance)
}

test "time only starts to run when the player is free" {
  expect evening_deadline(0, 1h) == hour(19)
  expect evening_deadline(20, 1h) == hour(43)
}

test "time that's left carries over to the next free period" {
  expect evening_deadline(19, 2h) == hour(43)
}

test "an allowance that just fits ends with its period" {
  expect evening_deadline(0, 2h) == hour(20)
  expect evening_deadline(0, 2h + 1us) == hour(42) + 1us
}

test "the widest period and the longest allowance don't overflow" {
  (first, last) = (Moment.from_seconds(-560_000_000_000), Moment.from_seconds(560_000_000_000))
  hours = FreeHours.new(Schedule { free: [Period { from: first, until: last }] }, first)
  expect hours.deadline(first, last - first) == last
  expect hours.deadline(first + 1us, last - first) is none
  expect hours.deadline(last - 1us, Duration.from_ms(Int.max_value())) is none
}

test "there's no deadline if the free hours run out first" {
  expect evening_deadline(19, 3h) == hour(44)
  expect evening_deadline(19, 3h + 1us) is none
  expect evening_deadline(50, 1us) is none
}
