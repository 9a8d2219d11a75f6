import ./helpers { always_free, ann, bob, cy, hour }

test "a card is played, passed by both players and resolved" {
  var referee = Referee.new([always_free(), always_free()], 1h, hour(0))
  blizzard = referee.play(Play { seat: ann, card: "Blizzard" }, hour(0))
  expect referee.advance(hour(1))?.seat == bob
  expect referee.advance(hour(2))?.seat == ann
  expect referee.passed() == [bob, ann]
  expect referee.status() == :ready(referee.pile()[0])
  expect referee.resolve(blizzard, [], hour(2)).effect.play.card == "Blizzard"
  expect referee.status() == :idle
}

// Ann has aimed a Blizzard at Cy, and it's Bob's turn until hour 1.
fn blizzard_referee() -> Referee {
  var referee = Referee.new([always_free(), always_free(), always_free()], 1h, hour(0))
  _ = referee.play(Play { seat: ann, card: "Blizzard", targets: [:player(cy)] }, hour(0))
  referee
}

test "a player who passes unless targeted is only asked when they are" {
  var referee = blizzard_referee()
  expect referee.question()?.seat == bob
  for seat in [bob, cy] { referee.set_instruction(seat, :pass_unless([:targeted])) }
  expect referee.question() is none
  _ = referee.advance(hour(1))
  expect referee.question()?.seat == cy
}

test "a pass looks the same by hand, by instruction and by silence" {
  var referee = blizzard_referee()
  match each("hand", "instruction", "silence") {
    "hand" => referee.pass(TurnId(1), bob)
    "instruction" => referee.set_instruction(bob, :pass_unless([]))
    else => {}
  }

  expect referee.status() == blizzard_referee().status() and referee.passed().is_empty()
  expect referee.pass(TurnId(1), cy) fails :not_your_turn
  expect referee.advance(hour(1) - 1us) is none
  expect referee.advance(hour(1)) == Pass { turn: TurnId(1), seat: bob }
}

test "a pass by hand is for one turn, and its player may change their mind" {
  var referee = blizzard_referee()
  referee.pass(TurnId(1), bob)
  expect referee.question() is none
  _ = referee.respond(TurnId(1), Play { seat: bob, card: "Shelter" }, hour(0))
  _ = referee.advance(hour(1))
  _ = referee.advance(hour(2))
  expect referee.question()?.seat == bob
  expect referee.pass(TurnId(1), bob) fails :turn_is_over
}

test "a new schedule leaves the turn in progress as it is, however many have passed" {
  var referee = Referee.new(List.filled(7, always_free()), 1h, hour(0))
  _ = referee.play(Play { seat: ann, card: "Blizzard" }, hour(0))
  passes = each(0..7)
  for n in 1..=passes { _ = referee.advance(hour(n)) }
  turn = referee.question() else panic("nobody is asked")
  referee.pass(turn.id, turn.seat)

  now = hour(passes) + 10m
  referee.set_schedule(each(0..7), always_free(), now)
  expect referee.status() == :waiting(turn) and referee.question() is none
  expect referee.respond(turn.id, Play { seat: turn.seat, card: "Shelter" }, now) == EffectId(2)
}

test "nobody can pass for another player, or leave an instruction about a stranger" {
  var referee = blizzard_referee()
  expect referee.pass(TurnId(1), cy) fails :not_your_turn
  expect referee.set_instruction(3, :always_ask) fails :no_such_seat(3)
  expect referee.set_instruction(bob, :pass_unless([:played_by(3)])) fails :no_such_seat(3)
  expect referee.question()?.seat == bob
}

fn Referee.wait_out_round(edit self) {
  while @status() is :waiting(Turn { deadline: some(deadline), .. }) { _ = @advance(deadline) }
}

test "a repeated report from an earlier pile isn't taken for a new card's" {
  var referee = blizzard_referee()
  referee.wait_out_round()
  _ = referee.resolve(EffectId(1), [], hour(3))
  if each(false, true) { referee = Referee.restore(referee.save()) }

  flare = Play { seat: ann, card: "Flare" }
  expect referee.play(flare, hour(3)) == EffectId(2)
  expect referee.respond(TurnId(1), Play { ..flare, seat: bob }, hour(3)) fails :turn_is_over
  referee.wait_out_round()
  expect referee.resolve(EffectId(1), [], hour(6)) fails :not_ready_to_resolve
}

test "a resolution names every effect that it canceled, once each and in the pile's order" {
  var referee = blizzard_referee()
  for seat in [bob, cy, ann, bob] {
    turn = referee.question() else panic("nobody is asked")
    _ = referee.respond(turn.id, Play { seat, card: "Shelter" }, hour(0))
  }

  before = referee.pile()
  referee.wait_out_round()
  cancels = [4, 1, 5, 2, 4, 9].map(id => EffectId(id))
  resolution = referee.resolve(EffectId(5), cancels, hour(3))
  expect resolution == Resolution { effect: before[4], canceled: [before[0], before[1], before[3]] }
  expect referee.pile() == [before[2]]
}

test "a restored game keeps its turn and its secrets" {
  var before = blizzard_referee()
  before.pass(TurnId(1), bob)
  before.set_instruction(cy, :pass_unless([:tagged("trade")]))

  var after = Referee.restore(before.save())
  expect after.status() == before.status() and after.question() is none
  expect after.advance(hour(1))?.seat == bob and after.question() is none
  expect after.advance(hour(2))?.seat == cy and after.question()?.seat == ann
}

test "a save that was cut short is refused" {
  saved = blizzard_referee().save()
  for size in 0..saved.size { expect Referee.restore(saved[..size]) fails NotASavedGame {} }
}
