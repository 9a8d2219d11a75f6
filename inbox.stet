// Keeps the players' messages, so that one which is repeated or out of date never reaches the
// referee. A response, a pass or a take-back needs none of this, since it names its turn or card.

must only panic explicitly
must terminate

import bytes { Bytes }

import ./game { Refusal }
import ./hours { Schedule }
import ./instructions { Instruction }
import ./pile { Play, Seat }
import ./rulings { Referee }

// The date on a message, in microseconds since 1970. A wrong clock can give one that's too far off
// to be a Moment.
pub type Date = i128

// What a player sent, and who they are.
pub type Contents = play(Play) | schedule(Seat, Schedule) | instruction(Seat, Instruction)

// Two messages are the same if they have the same player, contents and date.
pub data Message { contents: Contents, dated: Date }

// Why a message was kept from the referee.
pub type Stale = repeat | before_latest_card | before_last_accepted | unrecorded

Stale is Shown {
  fn text(self) -> Text {
    match self {
      :repeat => "that's a repeat of an earlier message"
      :before_latest_card => "that's dated before the latest card was played or resolved"
      :before_last_accepted => "that's dated before the one that's in force"
      :unrecorded => "that's dated before messages were kept, so it may be a repeat"
    }
  }
}

// The plays, or one player's schedules or instructions. `earliest` is when the latest card was
// played or resolved, or the date of the last one that was accepted. Any that's dated before that
// can never count, so it may be forgotten.
type Log { earliest: Date? = none, handled: Set<Message> = Set() }

pub Log is Bytes

fn Log.is_closed_to(self, date: Date) -> Bool { @earliest is some(earliest) and date < earliest }

// This never moves back, even if the clock does, or a message that was forgotten could count again.
fn Log.close_before(edit self, date: Date) {
  if @earliest is some(earliest) and date <= earliest { return }
  @earliest = date
  @handled.retain(message => message.dated >= date)
}

// The messages of one game.
pub type Inbox {
  // No schedule that's dated before this counts, since the game began with newer ones.
  began: Moment,
  // If the game was taken over from a save that had no inbox, this is that save's latest change.
  unrecorded_until: Moment? = none,
  plays: Log = Log {},
  schedules: Map<Seat, Log> = Map(),
  // These are secret, so they mustn't decide what happens to any other message.
  instructions: Map<Seat, Log> = Map(),
}

pub Inbox is Bytes

// Makes the inbox for a game that begins now.
export fn Inbox.new(now: Moment) -> Inbox {
  claim every message: Message {
    result.is_stale(message)
      == (message.contents is :schedule(_, _) and message.dated < now.micros())
  }

  Inbox { began: now }
}

// Makes the inbox for a game that had none until `last_changed`, so nothing says what it handled.
pub fn Inbox.unrecorded(last_changed: Moment) -> Inbox {
  Inbox { began: last_changed, unrecorded_until: last_changed }
}

// Reports a message to the referee at `now`, unless it's stale. If either refuses it, the referee
// stays as it was, and any copy that comes later is a repeat.
export fn Inbox.deliver(edit self, edit referee: Referee, message: Message, now: Moment)
    fails Stale | Refusal {
  // A date that's ahead of the clock counts as now, except on a play.
  spec date = if message.contents is :play(_) {
    message.dated
  } else {
    min(message.dated, now.micros())
  }

  claim (fails Stale) == old (@is_stale(message) or @is_too_old(message.contents, date))
  claim if fails { identical(referee, old referee) }

  // This message can never count again. The only others that it shuts out are older ones of its
  // kind, and only if it's accepted.
  claim every other: Message {
    @is_stale(other)
      == ((old self).is_stale(other)
        or other == message
        or (succeeds
          and is_same_kind(message.contents, other.contents)
          and other.dated < if message.contents is :play(_) { now.micros() } else { date }))
  }

  if @unrecorded_until is some(end) and message.dated <= end.micros() { fail Stale.unrecorded }

  // A date that's far ahead mustn't shut out its player's later schedules or instructions.
  is_play = message.contents is :play(_)
  sent = if is_play { message.dated } else { min(message.dated, now.micros()) }
  predates_game = message.contents is :schedule(_, _) and sent < @began.micros()

  edit log = @open_log(message.contents)
  is_new = log.handled.add(message)
  if predates_game or log.is_closed_to(sent) {
    fail if is_play { Stale.before_latest_card } else { Stale.before_last_accepted }
  }

  if not is_new { fail Stale.repeat }

  report(edit referee, message.contents, now)
  log.close_before(if is_play { now.micros() } else { sent })
}

fn Inbox.open_log(edit self, contents: Contents) -> edit Log {
  match contents {
    :play(_) => @plays
    :schedule(seat, _) => @schedules.get_or_insert(seat, Log {})
    :instruction(seat, _) => @instructions.get_or_insert(seat, Log {})
  }
}

fn report(edit referee: Referee, contents: Contents, now: Moment) fails Refusal {
  match contents {
    :play(play) => _ = referee.play(play, now)
    :schedule(seat, schedule) => referee.set_schedule(seat, schedule, now)
    :instruction(seat, instruction) => referee.set_instruction(seat, instruction)
  }
}

// Call this on announcing that a card has resolved. A response needs no such call, since the pile
// can't be empty again until something has resolved.
export fn Inbox.note_resolution(edit self, now: Moment) {
  claim every message: Message {
    @is_stale(message)
      == ((old self).is_stale(message)
        or (message.contents is :play(_) and message.dated < now.micros()))
  }

  @plays.close_before(now.micros())
}

// The terms that the claims use.

pub spec fn Inbox.differs_only_in_secrets(self, other: Inbox) -> Bool {
  identical(self, Inbox { ..other, instructions: @instructions })
}

// The message would be refused whenever it arrived.
pub spec fn Inbox.is_stale(self, message: Message) -> Bool {
  (@unrecorded_until is some(end) and message.dated <= end.micros())
    or @is_too_old(message.contents, message.dated)
    or @log_for(message.contents)?.handled.has(message) == true
}

spec fn Inbox.is_too_old(self, contents: Contents, date: Date) -> Bool {
  (contents is :schedule(_, _) and date < @began.micros())
    or (@log_for(contents)?.earliest is some(earliest) and date < earliest)
}

spec fn Inbox.log_for(self, contents: Contents) -> Log? {
  match contents {
    :play(_) => @plays
    :schedule(seat, _) => @schedules.get(seat)
    :instruction(seat, _) => @instructions.get(seat)
  }
}

// Both are plays, or both are schedules or instructions from one player.
spec fn is_same_kind(one: Contents, another: Contents) -> Bool {
  match one {
    :play(_) => another is :play(_)
    :schedule(seat, _) => another is :schedule(other, _) and other == seat
    :instruction(seat, _) => another is :instruction(other, _) and other == seat
  }
}
