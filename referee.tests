import ./helpers { ann, bob, damaged_copies, hour }
import ./inbox { Stale, instruction_of, new_referee, play_of, schedule_of }
import ./pile { EffectId }

test "a restart keeps the messages, and doesn't make an old date too old" {
  var referee = new_referee(), inbox = Inbox.new(hour(0))
  blizzard = play_of("Blizzard", hour(1))
  inbox.deliver(edit referee, blizzard, hour(1))
  _ = referee.take_back(ann, EffectId(1), hour(2))

  (referee, inbox) = restore_game(save_game(referee, inbox))
  expect inbox.deliver(edit referee, blizzard, hour(3)) fails Stale.repeat
  inbox.deliver(edit referee, play_of("Aurora", hour(1)), hour(3))
}

test "after a referee's own save, nothing counts that's dated up to its latest change" {
  var (referee, inbox) = restore_game(new_referee().save())
  if each(false, true) { (referee, inbox) = restore_game(save_game(referee, inbox)) }
  expect referee == new_referee()

  expect inbox.deliver(edit referee, play_of("Aurora", hour(0)), hour(0)) fails Stale.unrecorded
  inbox.deliver(edit referee, play_of("Aurora", hour(0) + 1us), hour(0))
}

test "a damaged save is refused, with or without an inbox" {
  saved = each(save_game(new_referee(), Inbox.new(hour(0))), new_referee().save())
  for damaged in damaged_copies(saved) { expect restore_game(damaged) fails NotASavedGame {} }
}

test "a referee can't be restored by itself from a save that has an inbox" {
  expect Referee.restore(save_game(new_referee(), Inbox.new(hour(0)))) fails NotASavedGame {}
}

// The first build with an inbox wrote these. In the first, Ann's Blizzard was played and taken back
// and her Flare was refused. At hour 3 her schedule and her instruction were accepted, and Bob's
// schedule was too old. The second was taken over from that referee's own save. Never update them.
const with_inbox: [u8] = embed "tests/with_inbox.save"
const with_late_inbox: [u8] = embed "tests/with_late_inbox.save"

test "an earlier build's inbox still knows every repeat, and what's too old" {
  var (referee, inbox) = restore_game(with_inbox)
  expect referee.last_changed() == hour(3) and referee.pile().is_empty()

  for repeat in [
    play_of("Blizzard", hour(1)),
    play_of("Flare", hour(2)),
    schedule_of(ann, hour(2)),
    instruction_of(:pass_unless([]), hour(900)),
  ] {
    expect inbox.deliver(edit referee, repeat, hour(4)) fails Stale.repeat
  }

  old_play = play_of("Aurora", hour(1) - 1us)
  expect inbox.deliver(edit referee, old_play, hour(4)) fails Stale.before_latest_card
  for older in [
    schedule_of(ann, hour(2) - 1us),
    schedule_of(bob, hour(0) - 1us),
    instruction_of(:always_ask, hour(3) - 1us),
  ] {
    expect inbox.deliver(edit referee, older, hour(4)) fails Stale.before_last_accepted
  }
}

test "an earlier build's inbox lets in what's new, and its referee keeps its secrets" {
  var (referee, inbox) = restore_game(with_inbox)
  inbox.deliver(edit referee, schedule_of(ann, hour(2) + 1us), hour(4))
  inbox.deliver(edit referee, schedule_of(bob, hour(0)), hour(4))
  inbox.deliver(edit referee, play_of("Aurora", hour(1)), hour(4))
  expect referee.advance(hour(5))?.seat == bob and referee.question() is none

  inbox.deliver(edit referee, instruction_of(:always_ask, hour(3)), hour(5))
  expect referee.question()?.seat == ann
}

test "an earlier build's inbox still knows that it began late" {
  var (referee, inbox) = restore_game(with_late_inbox)
  expect inbox.deliver(edit referee, schedule_of(bob, hour(3)), hour(4)) fails Stale.unrecorded
  inbox.deliver(edit referee, schedule_of(bob, hour(3) + 1us), hour(4))
}
