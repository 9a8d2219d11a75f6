// Standing instructions, which decide whether a player is asked on their turn.

must only panic explicitly

import ./pile { Effect, Seat, Target }

// Something on the pile that a player wants to be asked about.
pub type Trigger =
  // An effect targets the player, or one of their effects that's still on the pile.
  | targeted
  // An effect was played by this seat.
  | played_by(Seat)
  // An effect has this tag, spelled exactly.
  | tagged(Text)

// What a player wants done on their turns.
pub type Instruction =
  | always_ask
  // Passes unless the pile has one of these. With none, it always passes.
  | pass_unless(List<Trigger>)

// This looks at the whole pile and not only its top, since a response that seems harmless may be
// helping the attack beneath it.
pub fn Instruction.asks(self, seat: Seat, pile: [Effect]) -> Bool {
  claim result == @wants_asking(seat, pile)

  match self {
    :always_ask => true
    :pass_unless(triggers) =>
      triggers.any(trigger => pile.any(effect => sets_off(effect, trigger, seat, pile)))
  }
}

// Returns the first seat that it names which a table of `seats` players doesn't have.
pub fn Instruction.first_stranger(self, seats: Size) -> Seat? {
  :pass_unless(triggers) = self else return none
  found = try triggers.first_where(trigger => trigger is :played_by(other) and other >= seats)
  if found is :played_by(other) { other } else { none }
}

fn sets_off(effect: Effect, trigger: Trigger, seat: Seat, pile: [Effect]) -> Bool {
  match trigger {
    :targeted => effect.play.targets.any(target => belongs_to(target, seat, pile))
    :played_by(other) => effect.play.seat == other
    :tagged(tag) => effect.play.tags.has(tag)
  }
}

fn belongs_to(target: Target, seat: Seat, pile: [Effect]) -> Bool {
  match target {
    :player(player) => player == seat
    :effect(id) => pile.any(effect => effect.id == id and effect.play.seat == seat)
  }
}

pub spec fn Instruction.wants_asking(self, seat: Seat, pile: [Effect]) -> Bool {
  :pass_unless(triggers) = self else return true
  any effect in pile {
    (triggers.has(:targeted) and effect.play.targets.has(:player(seat)))
      or (triggers.has(:targeted) and any mine in pile {
        mine.play.seat == seat and effect.play.targets.has(:effect(mine.id))
      })
      or triggers.has(:played_by(effect.play.seat))
      or any tag in effect.play.tags { triggers.has(:tagged(tag)) }
  }
}
