import ./helpers { always_free, ann, between, bob, cy, hour }

// Ann has played a Blizzard at hour 0, and each turn lasts an hour.
fn blizzard_game(bobs_schedule: Schedule) -> Game {
  var game = Game.new([always_free(), bobs_schedule, always_free()], 1h, hour(0))
  _ = game.play(Play { seat: ann, card: "Blizzard" }, hour(0))
  game
}

fn Game.turn(self) -> Turn {
  :waiting(turn) = @status() else panic("it's nobody's turn")
  turn
}

// Lets each turn's time run out, and returns who passed.
fn Game.wait_out_round(edit self) -> List<Seat> {
  var seats = List<Seat>()
  while @status() is :waiting(Turn { deadline: some(deadline), .. }) {
    pass = @advance(deadline) else panic("no pass at the deadline")
    seats.push(pass.seat)
  }

  seats
}

test "a card resolves once everyone has passed, ending with whoever played it" {
  var game = blizzard_game(always_free())
  expect game.wait_out_round() == [bob, cy, ann]
  expect game.status() is :ready(Effect { id: EffectId(1), .. })
  expect game.resolve(EffectId(1), [], hour(3)).effect.play.card == "Blizzard"
  expect game.status() == :idle
}

test "a response wipes out the passes, and so does a resolution" {
  var game = blizzard_game(always_free())
  _ = game.advance(hour(1))
  shelter = game.respond(game.turn().id, Play { seat: cy, card: "Shelter" }, hour(1))
  expect game.wait_out_round() == [ann, bob, cy]
  expect game.resolve(EffectId(1), [], hour(4)) fails :not_ready_to_resolve
  _ = game.resolve(shelter, [], hour(4))

  expect game.resolve(EffectId(1), [], hour(4)) fails :not_ready_to_resolve
  expect game.wait_out_round() == [bob, cy, ann]
}

test "a canceled effect gets no round of its own" {
  var game = blizzard_game(always_free())
  counter = Play { seat: bob, card: "Forecast", targets: [:effect(EffectId(1))] }
  forecast = game.respond(game.turn().id, counter, hour(0))
  _ = game.wait_out_round()
  expect game.resolve(forecast, [EffectId(1)], hour(3)).canceled.size == 1
  expect game.status() == :idle
}

test "a pass waits for the player's free hours" {
  var game = blizzard_game(Schedule { free: [between(8, 20)], shifts: [between(6, 18)] })
  expect game.turn().deadline == hour(19)
  expect game.advance(hour(19) - 1us) is none
  expect game.advance(hour(19)) == Pass { turn: TurnId(1), seat: bob }
}

test "the game waits for a player who has no free hours" {
  var game = blizzard_game(Schedule { free: [] })
  expect game.turn().deadline is none and game.advance(hour(900)) is none
}

test "a caller that was down for days costs the later players no time" {
  var game = blizzard_game(always_free())
  expect game.advance(hour(72))?.seat == bob
  expect game.advance(hour(72)) is none
  expect game.turn().deadline == hour(73)
}

test "a response counts until the pass has been announced" {
  var game = blizzard_game(always_free())
  expect game.respond(game.turn().id, Play { seat: bob, card: "Shelter" }, hour(5)) == EffectId(2)
}

test "a message from an earlier turn is refused, even in the same player's turn" {
  var game = blizzard_game(always_free())
  first = game.turn().id
  _ = game.advance(hour(1))
  _ = game.respond(game.turn().id, Play { seat: cy, card: "Shelter" }, hour(1))
  _ = game.advance(hour(2))
  expect game.turn().seat == bob
  expect game.respond(first, Play { seat: bob, card: "Flare" }, hour(2)) fails :turn_is_over
}

test "nobody can respond once everyone has passed" {
  var game = blizzard_game(always_free())
  _ = game.wait_out_round()
  flare = Play { seat: each(ann, bob, cy), card: "Flare" }
  expect game.respond(TurnId(game.turn_number), flare, hour(3)) fails :turn_is_over
}

test "bad reports are refused" {
  var game = blizzard_game(always_free())
  turn = game.turn().id
  flare = Play { seat: bob, card: "Flare" }
  expect game.play(flare, hour(0)) fails :pile_in_use
  expect game.respond(turn, Play { ..flare, seat: cy }, hour(0)) fails :not_your_turn
  expect game.respond(turn, flare, hour(-1)) fails :clock_went_back
  expect game.respond(turn, Play { ..flare, targets: [:player(3)] }, hour(0)) fails :no_such_seat(3)
  expect game.respond(
    turn,
    Play { ..flare, targets: [:effect(EffectId(2))] },
    hour(0),
  ) fails :not_on_pile(EffectId(2))
  expect game == blizzard_game(always_free())
}

test "being called out to work stops a player's clock" {
  var game = blizzard_game(always_free())
  game.set_schedule(bob, Schedule { ..always_free(), shifts: [between(0, 8)] }, hour(0) + 15m)
  expect game.turn().deadline == hour(8) + 45m
}

test "hours that are declared late don't count the time that has gone by" {
  var game = blizzard_game(Schedule { free: [] })
  game.set_schedule(bob, always_free(), hour(30))
  expect game.turn().deadline == hour(31)
}

test "a new schedule doesn't revive a turn whose time has run out" {
  var game = blizzard_game(always_free())
  game.set_schedule(bob, Schedule { free: [] }, hour(2))
  expect game.advance(hour(2))?.seat == bob
}

test "a schedule can't be backdated, or be for a stranger" {
  var game = blizzard_game(always_free())
  game.set_schedule(cy, always_free(), hour(2))
  expect game.set_schedule(bob, always_free(), hour(1)) fails :clock_went_back
  expect game.set_schedule(3, always_free(), hour(2)) fails :no_such_seat(3)
}
