import ./helpers { between, hour }

test "a shift cuts a hole in the free hours" {
  schedule = Schedule { free: [between(8, 20)], shifts: [between(12, 14)] }
  expect FreeHours.new(schedule, hour(0)).periods == [between(8, 12), between(14, 20)]
}

test "periods may overlap, be empty and come in any order" {
  schedule = Schedule {
    free: [between(30, 32), between(9, 12), between(8, 10), between(5, 5), between(9, 10)],
    shifts: [between(31, 40), between(0, 7), between(1, 2)],
  }

  expect FreeHours.new(schedule, hour(0)).periods
    == [between(8, 10), between(10, 12), between(30, 31)]
}

test "a new schedule leaves the past alone" {
  var hours = FreeHours.new(Schedule { free: [between(8, 12), between(20, 22)] }, hour(0))
  hours.reschedule(Schedule { free: [between(0, 2), between(14, 16)] }, hour(10))
  expect hours.periods == [between(8, 10), between(14, 16)]
}
