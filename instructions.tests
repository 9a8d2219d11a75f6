import ./helpers { ann, bob, cy }
import ./pile { EffectId, Play }

fn pile_of(plays: [Play]) -> List<Effect> {
  List.filled_by(plays.size, index => Effect { id: EffectId(index + 1), play: plays[index] })
}

const blizzard = Play { seat: ann, card: "Blizzard", tags: ["attack"], targets: [:player(bob)] }
const tailwind = Play { seat: cy, card: "Tailwind", targets: [:effect(EffectId(1))] }
const unless_targeted = Instruction.pass_unless([:targeted])

test "passing unless targeted asks only the target" {
  expect unless_targeted.asks(each(ann, cy), pile_of([blizzard])) == false
  expect unless_targeted.asks(bob, pile_of([blizzard]))
}

test "a player is still targeted when the attack is under another effect" {
  expect unless_targeted.asks(bob, pile_of([blizzard, tailwind]))
}

test "a player is targeted when their effect is" {
  expect unless_targeted.asks(ann, pile_of([blizzard, tailwind]))
  expect not unless_targeted.asks(cy, pile_of([blizzard, tailwind]))
}

test "any one trigger is enough" {
  wary = Instruction.pass_unless([:tagged("attack"), :played_by(cy)])
  expect wary.asks(bob, pile_of([each(blizzard, tailwind)]))
  expect not wary.asks(bob, pile_of([Play { ..blizzard, tags: ["weather"] }]))
}

test "an instruction with no triggers always passes" {
  expect not Instruction.pass_unless([]).asks(bob, pile_of([blizzard]))
}
