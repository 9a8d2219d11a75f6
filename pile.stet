// The effects that have been played and haven't yet resolved.

must only panic explicitly

import bytes { Bytes }

import ./ids

// Where a player sits at the table, counted from 0. Seats give the order of turns, unless those go
// by hours, and then they only settle ties.
pub type Seat = Size

// Names an effect. Later effects have higher numbers, and a game never uses one twice.
pub type EffectId = distinct Int

// What a card is aimed at.
pub type Target = player(Seat) | effect(EffectId)

// A card that's been played face up. The referee doesn't read `card`, and only compares `tags`,
// such as "attack", with those in standing instructions.
pub data Play { seat: Seat, card: Text, tags: List<Text> = [], targets: List<Target> = [] }

// A play that's on the pile, or has just left it.
pub data Effect { id: EffectId, play: Play }

// An effect that has resolved, and those that it took off the pile unresolved.
pub data Resolution { effect: Effect, canceled: List<Effect> }

// The effects are in the order that they were played, so the top of the pile is the last.
pub type Pile { pub readonly effects: List<Effect> = [], pub readonly played: Int = 0 }
  claim every effect in @effects { Int(effect.id) <= @played }
  claim every i in 1..@effects.size { Int(@effects[i - 1].id) < Int(@effects[i].id) }

pub Pile is Bytes

pub fn Pile.new() -> Pile { Pile {} }

pub fn Pile.has(self, id: EffectId) -> Bool { @effects.any(effect => effect.id == id) }

pub fn Pile.add(edit self, play: Play) -> EffectId {
  claim @effects == old @effects + [Effect { id: result, play }]
  claim Int(result) == @played and @played == old @played + 1

  @played = ids.after(@played)
  @effects.push(Effect { id: EffectId(@played), play })
  EffectId(@played)
}

// Takes off the top effect, and any others that it cancels. It may cancel one that has already
// gone, as when two players counter the same card.
pub fn Pile.resolve_top(edit self, cancels: [EffectId]) -> Resolution {
  require not @effects.is_empty()

  spec below = (old @effects)[..old @effects.size - 1]

  claim result.effect == (old @effects).last()
  claim every effect in below { Int(effect.id) < Int(result.effect.id) }
  claim @effects == below.filter(effect => not cancels.has(effect.id))
  claim result.canceled == below.filter(effect => cancels.has(effect.id))
  claim @played == old @played

  top = @remove_top()
  canceled = @effects.filter(effect => cancels.has(effect.id))
  @effects.retain(effect => not cancels.has(effect.id))
  Resolution { effect: top, canceled }
}

// Takes off the top effect without resolving it. Its id stays used.
pub fn Pile.remove_top(edit self) -> Effect {
  require not @effects.is_empty()

  claim old @effects == @effects + [result]
  claim every effect in @effects { Int(effect.id) < Int(result.id) }
  claim @played == old @played

  proof ids_rise(@effects)
  @effects.remove(@effects.size - 1)
}

proof fn ids_rise(effects: [Effect]) {
  require every i in 1..effects.size { Int(effects[i - 1].id) < Int(effects[i].id) }
  claim every i in 0..effects.size {
    every j in 0..i { Int(effects[j].id) < Int(effects[i].id) }
  }

  if effects.size > 1 { ids_rise(effects[..effects.size - 1]) }
}
