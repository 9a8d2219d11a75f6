// The two orders of turns and the outlook, at the table of three shifts.

import ../helpers {
  ann, at, between, blizzard, blizzard_by_hours, bob, cy, daily, di, expect_round, idle_referee,
  outlook_of, rotas, turn_of,
}
import ../hours { Period, Schedule }
import ../order { Order }
import ../pile { EffectId, Play }
import ../rulings { Referee }

test "turns go by seat until the table chooses, which it can't while the pile is in use" {
  var referee = blizzard(rotas(), none, at(0, 9, 0))
  expect referee.order() == :by_seat
  expect referee.set_order(each(Order.all), at(0, 9, 5)) fails :order_in_use
  expect referee == blizzard(rotas(), none, at(0, 9, 0))
  expect_round(edit referee, [
    (bob, at(1, 0, 30)),
    (cy, at(1, 16, 30)),
    (di, at(2, 8, 30)),
    (ann, at(2, 9, 0)),
  ])

  expect referee.set_order(:by_hours, at(2, 9, 0)) fails :order_in_use
}

test "a choice of order is dated, may be repeated, is saved and can be taken back" {
  var referee = idle_referee(rotas())
  for now in [at(0, 8, 10), at(0, 8, 20)] { referee.set_order(:by_hours, now) }
  expect referee.set_order(:by_seat, at(0, 8, 19)) fails :clock_went_back
  expect referee.play(Play { seat: ann, card: "Flare" }, at(0, 8, 19)) fails :clock_went_back

  referee = Referee.restore(referee.save())
  expect referee.order() == :by_hours
  referee.set_order(:by_seat, at(0, 8, 20))
  _ = referee.play(Play { seat: ann, card: "Blizzard" }, at(0, 9, 0))
  expect referee.order() == :by_seat and turn_of(referee).seat == bob
}

// The last build with only one order wrote this, just after Bob's pass. Never update it.
const earlier_save: [u8] = embed "before_orders.save"

test "a save from before there was a choice is restored in seat order" {
  restored = Referee.restore(earlier_save)
  expect restored.order() == :by_seat
  expect turn_of(restored).seat == cy and turn_of(restored).deadline == at(1, 16, 30)

  var replayed = blizzard(rotas(), none, at(0, 9, 0))
  _ = replayed.advance(at(1, 0, 30))
  expect restored == replayed
}

test "by hours, those who are free go first, whatever their secrets and after a restart" {
  var referee = blizzard_by_hours()
  turn = turn_of(referee).id
  match each("nothing", "hand", "instruction", "restart") {
    "hand" => referee.pass(turn, di)
    "instruction" => referee.set_instruction(cy, :pass_unless([]))
    "restart" => referee = Referee.restore(referee.save())
    else => {}
  }

  expect referee.respond(turn, Play { seat: bob, card: "Flare" }, at(0, 9, 0)) fails :not_your_turn
  expect_round(edit referee, [
    (di, at(0, 9, 30)),
    (ann, at(0, 10, 0)),
    (cy, at(0, 16, 30)),
    (bob, at(1, 0, 30)),
  ])

  expect referee.passed() == [di, ann, cy, bob]
}

test "it's who would finish first that counts, and not who is free now" {
  var referee = blizzard(rotas(), :by_hours, at(0, 11, 45))
  expect_round(edit referee, [
    (cy, at(0, 16, 30)),
    (bob, at(1, 0, 30)),
    (di, at(1, 8, 30)),
    (ann, at(1, 9, 0)),
  ])
}

test "a response and a resolution each start a round, which may begin with the card's own player" {
  var referee = blizzard_by_hours()
  for now in [at(0, 9, 30), at(0, 10, 0)] { _ = referee.advance(now) }
  flare = referee.respond(turn_of(referee).id, Play { seat: cy, card: "Flare" }, at(0, 16, 10))
  expect_round(edit referee, [
    (cy, at(0, 16, 40)),
    (bob, at(1, 0, 30)),
    (di, at(1, 8, 30)),
    (ann, at(1, 9, 0)),
  ])

  _ = referee.resolve(flare, [], at(1, 9, 0))
  expect_round(edit referee, [
    (di, at(1, 9, 30)),
    (ann, at(1, 10, 0)),
    (cy, at(1, 16, 30)),
    (bob, at(2, 0, 30)),
  ])

  _ = referee.resolve(EffectId(1), [], at(2, 0, 30))
  expect referee.status() == :idle and referee.order() == :by_hours
}

test "new hours count when the next turn is given, and never take away the one in progress" {
  var referee = blizzard_by_hours()
  turn = turn_of(referee)
  referee.set_schedule(bob, Schedule { free: daily(0, 4).free + [between(9, 10)] }, at(0, 9, 10))
  var undisturbed = copy referee
  expect_round(edit undisturbed, [
    (di, at(0, 9, 30)),
    (bob, at(0, 10, 0)),
    (ann, at(0, 10, 30)),
    (cy, at(0, 16, 30)),
  ])

  shifts: List<Period> = [Period { from: at(0, 9, 20), until: at(0, 12, 0) }]
  referee.set_schedule(di, Schedule { ..daily(8, 12), shifts }, at(0, 9, 20))
  if each(false, true) { referee = Referee.restore(referee.save()) }
  expect turn_of(referee).id == turn.id
  expect_round(edit referee, [
    (di, at(1, 8, 10)),
    (ann, at(1, 8, 40)),
    (cy, at(1, 16, 30)),
    (bob, at(2, 0, 30)),
  ])
}

test "a caller who oversleeps gives the next turn by the time when it woke" {
  var referee = blizzard_by_hours()
  referee.set_schedule(bob, daily(0, 4), at(0, 11, 50))
  expect outlook_of(referee)
    == [(di, at(0, 9, 30)), (cy, at(0, 16, 30)), (bob, at(1, 0, 30)), (ann, at(1, 8, 30))]
  expect referee.advance(at(0, 11, 50))?.seat == di
  expect_round(edit referee, [(cy, at(0, 16, 30)), (bob, at(1, 0, 30)), (ann, at(1, 8, 30))])
}

test "an outage leaves the turn with its player" {
  var referee = blizzard_by_hours()
  referee.report_outage(Period { from: at(0, 9, 10), until: at(0, 11, 50) })
  expect_round(edit referee, [
    (di, at(1, 8, 10)),
    (ann, at(1, 8, 40)),
    (cy, at(1, 16, 30)),
    (bob, at(2, 0, 30)),
  ])
}

fn rotas_without_bob_and_di() -> List<Schedule> {
  [daily(8, 12), Schedule { free: [] }, daily(16, 20), Schedule { free: [] }]
}

test "players with no free hours come last, and aren't skipped" {
  var referee = blizzard(rotas_without_bob_and_di(), :by_hours, at(0, 9, 0))
  expect outlook_of(referee) == [(ann, at(0, 9, 30)), (cy, at(0, 16, 30)), (bob, none), (di, none)]
  expect referee.advance(at(0, 9, 30))?.seat == ann
  expect referee.advance(at(0, 16, 30))?.seat == cy
  expect turn_of(referee).seat == bob and turn_of(referee).deadline is none
  expect referee.advance(at(40, 0, 0)) is none
}

test "after a turn with no deadline, the outlook has the rest in seat order with no times" {
  by_seat = blizzard(rotas_without_bob_and_di(), none, at(0, 9, 0))
  expect outlook_of(by_seat) == [(bob, none), (cy, none), (di, none), (ann, none)]

  var by_hours = blizzard_by_hours()
  by_hours.set_schedule(di, Schedule { free: [] }, at(0, 9, 10))
  expect outlook_of(by_hours) == [(di, none), (bob, none), (cy, none), (ann, none)]
}

test "the outlook is empty on an empty pile" {
  var referee = idle_referee(rotas())
  referee.set_order(each(Order.all), at(0, 8, 0))
  expect referee.outlook().is_empty()
}
