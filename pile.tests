fn pile_of(cards: [Str]) -> Pile {
  var pile = Pile.new()
  for card in cards { _ = pile.add(Play { seat: 0, card }) }
  pile
}

fn cards_of(effects: [Effect]) -> List<Text> { effects.map(effect => effect.play.card) }

test "the latest effect comes off first" {
  var pile = pile_of(["Blizzard", "Shelter", "Crevasse"])
  for card in ["Crevasse", "Shelter", "Blizzard"] {
    expect pile.resolve_top([]).effect.play.card == card
  }
}

test "an effect can cancel one in the middle of the pile" {
  var pile = pile_of(["Blizzard", "Shelter", "Flare", "Crevasse"])
  expect cards_of(pile.resolve_top([EffectId(2)]).canceled) == ["Shelter"]
  expect cards_of(pile.effects) == ["Blizzard", "Flare"]
}

test "canceling an effect that has gone does nothing" {
  var pile = pile_of(["Blizzard", "Shelter", "Crevasse", "Crevasse"])
  expect cards_of(pile.resolve_top([EffectId(2), EffectId(2)]).canceled) == ["Shelter"]
  expect pile.resolve_top([EffectId(2)]).canceled.is_empty()
  expect cards_of(pile.effects) == ["Blizzard"]
}

test "an id isn't used again once its effect has resolved" {
  var pile = pile_of(["Blizzard"])
  _ = pile.resolve_top([])
  expect pile.add(Play { seat: 1, card: "Flare" }) == EffectId(2)
}
