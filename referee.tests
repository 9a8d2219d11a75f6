import ./helpers { always_free, ann, bob, hour }

test "a card is played, passed by both players and resolved" {
  var referee = Referee.new([always_free(), always_free()], 1h, hour(0))
  blizzard = referee.play(Play { seat: ann, card: "Blizzard" }, hour(0))
  expect referee.advance(hour(1))?.seat == bob
  expect referee.advance(hour(2))?.seat == ann
  expect referee.passed() == [bob, ann]
  expect referee.status() == :ready(referee.pile()[0])
  expect referee.resolve(blizzard, [], hour(2)).effect.play.card == "Blizzard"
  expect referee.status() == :idle
}
