// Referees the responses to a played card, in a game whose players are seldom awake together.
//
// The caller knows the cards, keeps the clock and sends the messages. After each report it reads
// `status`, which says what the game is waiting for, and `question`, which says whom to ask.

must only panic explicitly
must terminate

import bytes { Bytes }

import ./checksum
import ./inbox { Inbox }
import ./rulings { NotASavedGame, Referee }

// A whole game is a referee and its inbox. This file saves them together, and the library that's
// built from it has their calls too.
data SavedGame { referee: Referee, inbox: Inbox }

SavedGame is Bytes

// Returns a referee and its inbox as bytes, for `restore_game`. Keep them after each message, even
// one that's refused. They hold the secrets, and aren't encrypted.
export fn save_game(referee: Referee, inbox: Inbox) -> List<u8> {
  claim checksum.is_intact(result)
    and bytes.spells(checksum.contents_of(result), SavedGame { referee, inbox })

  checksum.wrap(bytes.encode(SavedGame { referee: copy referee, inbox: copy inbox }))
}

// Carries on from `save_game` or from a referee's own save. That has no messages, so any that's
// dated at or before its latest change is then refused.
export fn restore_game(saved: [u8]) -> (Referee, Inbox) fails NotASavedGame {
  claim every game: SavedGame {
    if checksum.is_intact(saved) and bytes.spells(checksum.contents_of(saved), game) {
      succeeds and result.0 == game.referee and result.1 == game.inbox
    }
  }

  claim if succeeds { checksum.is_intact(saved) }

  contents = checksum.unwrap(saved) else fail NotASavedGame {}
  if bytes.try_decode<SavedGame>(contents) is some(game) { return (game.referee, game.inbox) }

  referee = Referee.restore(saved)
  (referee, Inbox.unrecorded(referee.last_changed()))
}
