// Keeps the players' messages, so that one which is repeated or out of date never reaches the
// referee. A response, a pass or a take-back needs none of this, since it names its turn or card.

must only panic explicitly
must terminate

import ./game { Refusal }
import ./pile { Play }
import ./referee { Referee }

// The date on a message, in microseconds since 1970. A wrong clock can give one that's too far off
// to be a Moment.
pub type Date = i128

// What a player sent, and who they are.
pub type Contents = play(Play)

// Two messages are the same if they have the same player, contents and date.
pub data Message { contents: Contents, dated: Date }

// Why a message was kept from the referee.
pub type Stale = repeat | before_latest_card

Stale is Shown {
  fn text(self) -> Text {
    match self {
      :repeat => "that's a repeat of an earlier message"
      :before_latest_card => "that's dated before the latest card was played or resolved"
    }
  }
}

// Messages of one kind. Those dated before `earliest` can never count, so they may be forgotten.
type Log { earliest: Date? = none, handled: Set<Message> = Set() }

// Notes the message as handled, and fails if it's a repeat or `date` is too old.
fn Log.admit(edit self, message: Message, date: Date, too_old: Stale) fails Stale {
  is_new = @handled.add(message)
  if @earliest is some(earliest) and date < earliest { fail too_old }
  if not is_new { fail Stale.repeat }
}

// This never moves back, even if the clock does, or a message that was forgotten could count again.
fn Log.close_before(edit self, date: Date) {
  if @earliest is some(earliest) and date <= earliest { return }
  @earliest = date
  @handled.retain(message => message.dated >= date)
}

// The messages of one game.
pub type Inbox { plays: Log = Log {} }

export fn Inbox.new() -> Inbox { Inbox {} }

// Reports a message to the referee at `now`, unless it's stale. If either refuses it, the referee
// stays as it was, and any copy that comes later is a repeat.
export fn Inbox.deliver(edit self, edit referee: Referee, message: Message, now: Moment)
    fails Stale | Refusal {
  match message.contents {
    :play(play) => {
      @plays.admit(message, message.dated, :before_latest_card)
      _ = referee.play(play, now)
      @plays.close_before(now.micros())
    }
  }
}

// Call this on announcing that a card has resolved. A response needs no such call, since the pile
// can't be empty again until something has resolved.
export fn Inbox.note_resolution(edit self, now: Moment) { @plays.close_before(now.micros()) }
