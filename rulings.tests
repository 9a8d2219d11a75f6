import codec

import ./helpers { always_free, ann, bob, cy, damaged_copies, hour }

test "a card is played, passed by both players and resolved" {
  var referee = Referee.new([always_free(), always_free()], 1h, hour(0))
  blizzard = referee.play(Play { seat: ann, card: "Blizzard" }, hour(0))
  expect referee.advance(hour(1))?.seat == bob
  expect referee.advance(hour(2))?.seat == ann
  expect referee.passed() == [bob, ann]
  expect referee.status() == :ready(referee.pile()[0])
  expect referee.resolve(blizzard, [], hour(2)).effect.play.card == "Blizzard"
  expect referee.status() == :idle
}

// Ann has aimed a Blizzard at Cy, and it's Bob's turn until hour 1.
fn blizzard_referee() -> Referee {
  var referee = Referee.new([always_free(), always_free(), always_free()], 1h, hour(0))
  _ = referee.play(Play { seat: ann, card: "Blizzard", targets: [:player(cy)] }, hour(0))
  referee
}

test "a player who passes unless targeted is only asked when they are" {
  var referee = blizzard_referee()
  expect referee.question()?.seat == bob
  for seat in [bob, cy] { referee.set_instruction(seat, :pass_unless([:targeted])) }
  expect referee.question() is none
  _ = referee.advance(hour(1))
  expect referee.question()?.seat == cy
}

test "a pass looks the same by hand, by instruction and by silence" {
  var referee = blizzard_referee()
  match each("hand", "instruction", "silence") {
    "hand" => referee.pass(TurnId(1), bob)
    "instruction" => referee.set_instruction(bob, :pass_unless([]))
    else => {}
  }

  expect referee.status() == blizzard_referee().status() and referee.passed().is_empty()
  expect referee.pass(TurnId(1), cy) fails :not_your_turn
  expect referee.advance(hour(1) - 1us) is none
  expect referee.advance(hour(1)) == Pass { turn: TurnId(1), seat: bob }
}

test "a pass by hand is for one turn, and its player may change their mind" {
  var referee = blizzard_referee()
  referee.pass(TurnId(1), bob)
  expect referee.question() is none
  _ = referee.respond(TurnId(1), Play { seat: bob, card: "Shelter" }, hour(0))
  _ = referee.advance(hour(1))
  _ = referee.advance(hour(2))
  expect referee.question()?.seat == bob
  expect referee.pass(TurnId(1), bob) fails :turn_is_over
}

test "a new schedule leaves the turn in progress as it is, however many have passed" {
  var referee = Referee.new(List.filled(7, always_free()), 1h, hour(0))
  _ = referee.play(Play { seat: ann, card: "Blizzard" }, hour(0))
  passes = each(0..7)
  for n in 1..=passes { _ = referee.advance(hour(n)) }
  turn = referee.question() else panic("nobody is asked")
  referee.pass(turn.id, turn.seat)

  now = hour(passes) + 10m
  referee.set_schedule(each(0..7), always_free(), now)
  expect referee.status() == :waiting(turn) and referee.question() is none
  expect referee.respond(turn.id, Play { seat: turn.seat, card: "Shelter" }, now) == EffectId(2)
}

test "nobody can pass for another player, or leave an instruction about a stranger" {
  var referee = blizzard_referee()
  expect referee.pass(TurnId(1), cy) fails :not_your_turn
  expect referee.set_instruction(3, :always_ask) fails :no_such_seat(3)
  expect referee.set_instruction(bob, :pass_unless([:played_by(3)])) fails :no_such_seat(3)
  expect referee.question()?.seat == bob
}

fn Referee.wait_out_round(edit self) {
  while @status() is :waiting(Turn { deadline: some(deadline), .. }) { _ = @advance(deadline) }
}

test "a repeated report from an earlier pile isn't taken for a new card's" {
  var referee = blizzard_referee()
  referee.wait_out_round()
  _ = referee.resolve(EffectId(1), [], hour(3))
  if each(false, true) { referee = Referee.restore(referee.save()) }

  flare = Play { seat: ann, card: "Flare" }
  expect referee.play(flare, hour(3)) == EffectId(2)
  expect referee.respond(TurnId(1), Play { ..flare, seat: bob }, hour(3)) fails :turn_is_over
  referee.wait_out_round()
  expect referee.resolve(EffectId(1), [], hour(6)) fails :not_ready_to_resolve
}

test "a resolution names every effect that it canceled, once each and in the pile's order" {
  var referee = blizzard_referee()
  for seat in [bob, cy, ann, bob] {
    turn = referee.question() else panic("nobody is asked")
    _ = referee.respond(turn.id, Play { seat, card: "Shelter" }, hour(0))
  }

  before = referee.pile()
  referee.wait_out_round()
  cancels = [4, 1, 5, 2, 4, 9].map(id => EffectId(id))
  resolution = referee.resolve(EffectId(5), cancels, hour(3))
  expect resolution == Resolution { effect: before[4], canceled: [before[0], before[1], before[3]] }
  expect referee.pile() == [before[2]]
}

fn referee_with_secrets() -> Referee {
  var referee = blizzard_referee()
  referee.pass(TurnId(1), bob)
  referee.set_instruction(cy, :pass_unless([:tagged("trade")]))
  referee
}

test "a restored game keeps its turn and its secrets" {
  before = referee_with_secrets()
  var after = Referee.restore(before.save())
  expect after.status() == before.status() and after.question() is none
  expect after.advance(hour(1))?.seat == bob and after.question() is none
  expect after.advance(hour(2))?.seat == cy and after.question()?.seat == ann
}

test "a save is refused if it was cut short, has grown or has a flipped bit" {
  saved = each(blizzard_referee(), referee_with_secrets()).save()
  for damaged in damaged_copies(saved) { expect Referee.restore(damaged) fails NotASavedGame {} }
}

test "a save is refused if a stretch of it has been wiped" {
  saved = referee_with_secrets().save()
  (size, blank) = (each(2, 8, 32), u8(each(0, 255)))
  for from in 0..=saved.size - size {
    damaged = saved[..from] + List.filled(size, blank) + saved[from + size..]
    expect Referee.restore(damaged) fails NotASavedGame {}
  }
}

test "a save that makes no sense is refused, even with the right checksum" {
  // The last ten bytes are the list of three instructions. This leaves one seat without any.
  contents = bytes.encode(blizzard_referee())
  (start, always_ask) = (contents[..contents.size - 10], contents.last_items(3))
  expect Referee.restore(checksum.wrap(start + [0x63] + always_ask + always_ask + always_ask))
    == blizzard_referee()
  expect Referee.restore(
    checksum.wrap(start + [0x62] + always_ask + always_ask)
  ) fails NotASavedGame {}
}

fn from_hex(hex: Str) -> List<u8> { codec.from_hex(hex) else panic("that isn't hex") }

// Earlier builds wrote these, and games in progress have the last one's form. Never update them.
test "saves from earlier builds are restored only if they have a checksum" {
  plain = "834e95af9c1ac987cb05c8312d7ac5a16fa2fac7a5e6a3018e0ea102b815fa9b001d00a0b8304603a102b815"
    + "fa9b001d00a0b8304603a102b815fa9b001d00a0b8304603001b00a493d601823ba76dcb01a102a81ad85d84"
    + "380cb61f78d117fc006048426c697a7a61726461c199ef02010040e063c0fec0c0fec0c0fec0"
  with_secrets =
    "834e95af9c1ac987cb05c8312d7ac5a16fa2fac7a5e6a3018e0ea102b815fa9b001d00a0b8304603a102b815"
      + "fa9b001d00a0b8304603a102b815fa9b001d00a0b8304603001b00a493d601823ba76dcb01a102a81ad85d84"
      + "380cb61f78d117fc006048426c697a7a61726461c199ef020100400163c0fec0c0fec0c1e43b61c111304574"
      + "72616465"

  expect Referee.restore(from_hex(plain)) fails NotASavedGame {}
  expect Referee.restore(from_hex(with_secrets)) fails NotASavedGame {}
  expect Referee.restore(from_hex("636172643a54cb63" + with_secrets)) == referee_with_secrets()
}

test "a timer is on time for five seconds, and for less than the allowance" {
  (allowance, longest) = each((1h, 5s), (5s, 5s - 1us), (1s, 1s - 1us))
  var referee = Referee.new([always_free(), always_free()], allowance, hour(0))
  expect referee.timer_time(hour(1)) == hour(1)

  _ = referee.play(Play { seat: ann, card: "Blizzard" }, hour(0))
  deadline = hour(0) + allowance
  expect referee.timer_time(deadline + each(0s, 1us, longest)) == deadline
  for now in [deadline - 1us, deadline + longest + 1us] { expect referee.timer_time(now) == now }
}
