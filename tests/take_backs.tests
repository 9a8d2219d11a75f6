// Taking a card back, at the table of three shifts.

import ../helpers {
  ann, at, blizzard, blizzard_by_hours, bob, cy, di, expect_round, hour, rotas, turn_of,
}
import ../pile { Effect, EffectId, Play }
import ../rulings { Referee }

const blizzard_id = EffectId(1)

fn cards_of(referee: Referee) -> List<Text> { referee.pile().map(effect => effect.play.card) }

test "a card that's taken back leaves the pile, and its turn ends with no pass" {
  var referee = blizzard_by_hours()
  turn = turn_of(referee)
  if each(false, true) { referee = Referee.restore(referee.save()) }

  expect referee.take_back(ann, blizzard_id, at(0, 9, 5))
    == Effect { id: blizzard_id, play: Play { seat: ann, card: "Blizzard" } }
  expect referee.pile().is_empty() and referee.outlook().is_empty() and referee.question() is none

  flare = Play { seat: di, card: "Flare" }
  expect referee.respond(turn.id, flare, at(0, 9, 6)) fails :turn_is_over
  expect referee.take_back(ann, blizzard_id, at(0, 9, 6)) fails :not_on_pile(blizzard_id)
  expect referee.play(flare, at(0, 9, 4)) fails :clock_went_back
  expect referee.advance(at(0, 9, 30)) is none
}

test "the card that was meant gets a new id and a whole round" {
  var referee = blizzard(rotas(), none, at(0, 9, 0))
  _ = referee.take_back(ann, blizzard_id, at(0, 23, 0))
  _ = referee.play(Play { seat: ann, card: "Aurora" }, at(0, 23, 5))
  expect referee.take_back(ann, blizzard_id, at(0, 23, 5)) fails :not_on_pile(blizzard_id)
  expect cards_of(referee) == ["Aurora"]
  expect_round(edit referee, [
    (bob, at(1, 0, 30)),
    (cy, at(1, 16, 30)),
    (di, at(2, 8, 30)),
    (ann, at(2, 9, 0)),
  ])
}

test "a take-back by another player, by a stranger or with a stale date changes nothing" {
  var referee = blizzard_by_hours()
  expect referee.take_back(di, blizzard_id, at(0, 9, 5)) fails :not_your_card
  expect referee.take_back(4, blizzard_id, at(0, 9, 5)) fails :no_such_seat(4)
  expect referee.take_back(ann, blizzard_id, at(0, 8, 59)) fails :clock_went_back
  expect referee == blizzard_by_hours()
  expect turn_of(referee).seat == di and turn_of(referee).deadline == at(0, 9, 30)
}

test "it's too late once a pass has been announced" {
  var referee = blizzard_by_hours()
  expect referee.advance(at(0, 9, 30))?.seat == di
  expect referee.take_back(ann, blizzard_id, at(0, 9, 31)) fails :too_late_to_take_back
  expect referee.take_back(di, blizzard_id, at(0, 9, 31)) fails :not_your_card
  expect turn_of(referee).seat == ann and turn_of(referee).deadline == at(0, 10, 0)
}

test "a pass that hasn't been announced doesn't make it too late, even if it's overdue" {
  var referee = blizzard_by_hours()
  match each("hand", "instruction", "silence") {
    "hand" => referee.pass(turn_of(referee).id, di)
    "instruction" => referee.set_instruction(di, :pass_unless([]))
    else => {}
  }

  expect referee.take_back(ann, blizzard_id, at(0, 9, each(5, 30, 45))).id == blizzard_id
}

test "it stays too late after a response, even if that's taken back" {
  var referee = blizzard_by_hours()
  counter = Play { seat: di, card: "Forecast", targets: [:effect(blizzard_id)] }
  forecast = referee.respond(turn_of(referee).id, counter, at(0, 9, 10))
  expect referee.take_back(ann, blizzard_id, at(0, 9, 11)) fails :too_late_to_take_back
  expect referee.take_back(di, forecast, at(0, 9, 15)).play == counter
  expect cards_of(referee) == ["Blizzard"]

  if each(false, true) { referee = Referee.restore(referee.save()) }
  expect referee.take_back(ann, blizzard_id, at(0, 9, 20)) fails :too_late_to_take_back
  expect_round(edit referee, [
    (di, at(0, 9, 45)),
    (ann, at(0, 10, 15)),
    (cy, at(0, 16, 30)),
    (bob, at(1, 0, 30)),
  ])

  expect referee.resolve(blizzard_id, [], at(1, 0, 30)).effect.play.card == "Blizzard"
}

test "responding and taking it back restarts the round" {
  var referee = blizzard_by_hours()
  for now in [at(0, 9, 30), at(0, 10, 0)] { _ = referee.advance(now) }
  response = Play { seat: cy, card: "Tailwind" }
  tailwind = referee.respond(turn_of(referee).id, response, at(0, 16, 10))
  _ = referee.take_back(cy, tailwind, at(0, 16, 20))
  expect referee.passed().is_empty()
  expect_round(edit referee, [
    (cy, at(0, 16, 50)),
    (bob, at(1, 0, 30)),
    (di, at(1, 8, 30)),
    (ann, at(1, 9, 0)),
  ])
}

// The last build without take-backs wrote these. In the first, Bob has just answered Ann's Blizzard
// with a Shelter, and in the second that has just resolved. Never update them.
const after_a_response: [u8] = embed "after_a_response.save"
const after_a_resolution: [u8] = embed "after_a_resolution.save"

test "a card in an earlier build's save is taken back on the same terms" {
  var answered = Referee.restore(after_a_response)
  expect answered.take_back(ann, blizzard_id, hour(0)) fails :too_late_to_take_back
  expect answered.take_back(bob, EffectId(2), hour(0)).play.card == "Shelter"

  var back_on_top = Referee.restore(after_a_resolution)
  expect cards_of(back_on_top) == ["Blizzard"] and back_on_top.passed().is_empty()
  expect back_on_top.take_back(ann, blizzard_id, hour(3)) fails :too_late_to_take_back
}
