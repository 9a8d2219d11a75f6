import ./helpers { always_free, ann, bob, hour }
import ./pile { EffectId }

pub fn new_referee() -> Referee { Referee.new([always_free(), always_free()], 1h, hour(0)) }

pub fn play_of(card: Str, dated: Moment) -> Message {
  Message { contents: :play(Play { seat: ann, card }), dated: dated.micros() }
}

pub fn schedule_of(seat: Seat, dated: Moment) -> Message {
  Message { contents: :schedule(seat, always_free()), dated: dated.micros() }
}

pub fn instruction_of(instruction: Instruction, dated: Moment) -> Message {
  Message { contents: :instruction(ann, instruction), dated: dated.micros() }
}

test "a copy of a play is a repeat, whether the first was accepted or refused" {
  var referee = new_referee(), inbox = Inbox.new(hour(0))
  (accepted, refused) = (play_of("Blizzard", hour(9)), play_of("Flare", hour(1)))
  inbox.deliver(edit referee, accepted, hour(1))
  expect inbox.deliver(edit referee, refused, hour(1)) fails Refusal.pile_in_use
  _ = referee.take_back(ann, EffectId(1), hour(1))

  expect inbox.deliver(edit referee, each(accepted, refused), hour(1)) fails Stale.repeat
  expect referee.pile().is_empty()
}

test "a play with another player, card or date is a new message" {
  var referee = new_referee(), inbox = Inbox.new(hour(0))
  first = play_of("Blizzard", hour(1))
  inbox.deliver(edit referee, first, hour(1))
  _ = referee.take_back(ann, EffectId(1), hour(2))

  by_bob = Message { ..first, contents: :play(Play { seat: bob, card: "Blizzard" }) }
  second = each(by_bob, play_of("Aurora", hour(1)), play_of("Blizzard", hour(1) + 1us))
  inbox.deliver(edit referee, second, hour(2))
  expect referee.pile().size == 1
}

test "a play is only too old if it's dated before the latest card was played or resolved" {
  var referee = new_referee(), inbox = Inbox.new(hour(0))
  inbox.deliver(edit referee, play_of("Blizzard", hour(-5)), hour(1))
  _ = referee.take_back(ann, EffectId(1), hour(2))
  latest = each(hour(1), hour(3))
  if latest == hour(3) { inbox.note_resolution(latest) }

  stale = play_of("Flare", latest - 1us)
  expect inbox.deliver(edit referee, stale, hour(4)) fails Stale.before_latest_card
  inbox.deliver(edit referee, play_of("Flare", latest), hour(4))
}

test "a play that has been forgotten stays refused, even if the clock goes back" {
  var referee = new_referee(), inbox = Inbox.new(hour(0))
  blizzard = play_of("Blizzard", hour(1))
  inbox.deliver(edit referee, blizzard, hour(1))
  _ = referee.take_back(ann, EffectId(1), hour(1))
  inbox.note_resolution(hour(2))
  expect inbox.plays.handled.is_empty()

  inbox.note_resolution(hour(1))
  expect inbox.deliver(edit referee, blizzard, hour(1)) fails Stale.before_latest_card
}

test "a schedule is too old before the game's start, or its own player's last one" {
  var referee = new_referee(), inbox = Inbox.new(hour(0))
  early = schedule_of(ann, hour(0) - 1us)
  expect inbox.deliver(edit referee, early, hour(3)) fails Stale.before_last_accepted

  inbox.deliver(edit referee, schedule_of(ann, hour(2)), hour(3))
  older = schedule_of(ann, hour(2) - 1us)
  expect inbox.deliver(edit referee, older, hour(3)) fails Stale.before_last_accepted
  inbox.deliver(edit referee, schedule_of(bob, hour(0)), hour(3))
  expect referee.last_changed() == hour(3)
}

test "a first schedule is too old if the clock has gone back before the game's start" {
  var referee = new_referee(), inbox = Inbox.new(hour(0))
  first = schedule_of(ann, hour(1))
  expect inbox.deliver(edit referee, first, hour(-1)) fails Stale.before_last_accepted
  expect inbox.deliver(edit referee, first, hour(1)) fails Stale.repeat
}

test "only a player's latest schedule is kept, along with any whose date is still to come" {
  var referee = new_referee(), inbox = Inbox.new(hour(0))
  ahead = schedule_of(ann, hour(900))
  inbox.deliver(edit referee, ahead, hour(1))
  for n in 1..=100 {
    inbox.deliver(edit referee, schedule_of(ann, hour(n)), hour(n))
  }

  expect inbox.schedules.get(ann)?.handled == Set.of([ahead, schedule_of(ann, hour(100))])
  expect inbox.deliver(edit referee, ahead, hour(each(100, 901))) fails Stale.repeat
}

test "an instruction is only too old before the last one that was accepted" {
  var referee = new_referee(), inbox = Inbox.new(hour(0))
  inbox.deliver(edit referee, schedule_of(ann, hour(3)), hour(3))
  inbox.deliver(edit referee, instruction_of(:always_ask, hour(-5)), hour(3))
  about_a_stranger = instruction_of(:pass_unless([:played_by(7)]), hour(3))
  expect inbox.deliver(edit referee, about_a_stranger, hour(3)) fails Refusal.no_such_seat(7)

  inbox.deliver(edit referee, instruction_of(:pass_unless([]), hour(2)), hour(3))
  older = instruction_of(:always_ask, hour(2) - 1us)
  expect inbox.deliver(edit referee, older, hour(3)) fails Stale.before_last_accepted
  inbox.deliver(edit referee, instruction_of(:always_ask, hour(2)), hour(3))
}
