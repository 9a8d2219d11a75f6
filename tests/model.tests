// Plays random games on the referee and on a plain model, which is written from the spec's words
// and keeps time with a stopwatch that ticks once an hour.

import random

import ../helpers { between, hour }
import ../hours { Schedule }
import ../pile { EffectId, Play }
import ../referee { Referee }

data Card { id: EffectId, owner: Size, target: Size }
data Span { from: Int, until: Int }
data Player { free: List<Span> = [], shifts: List<Span> = [], passes_unless_targeted: Bool = false }

data Model {
  players: List<Player>,
  allowance: Int,
  now: Int = 0,
  pile: List<Card> = [],
  // Who has still to pass, starting with the player whose turn it is.
  queue: List<Size> = [],
  stopwatch: Int = 0,
  has_passed_by_hand: Bool = false,
}

fn Player.is_free(self, now: Int) -> Bool {
  @free.any(span => span.from <= now < span.until)
    and not @shifts.any(span => span.from <= now < span.until)
}

fn Player.schedule(self) -> Schedule {
  Schedule {
    free: @free.map(span => between(span.from, span.until)),
    shifts: @shifts.map(span => between(span.from, span.until)),
  }
}

fn Model.ask_everyone_again(edit self) {
  (@queue, @stopwatch, @has_passed_by_hand) = ([], 0, false)
  top = @pile.last() else return
  for seat in top.owner + 1..@players.size { @queue.push(seat) }
  for seat in 0..=top.owner { @queue.push(seat) }
}

// Lets an hour go by, and returns whose pass is announced at its end.
fn Model.tick(edit self) -> Size? {
  if @queue.first() is some(seat) and @players[seat].is_free(@now) { @stopwatch += 1 }
  @now += 1
  if @stopwatch < @allowance { return none }

  (@stopwatch, @has_passed_by_hand) = (0, false)
  @queue.remove(0)
}

fn Model.whom_to_ask(self) -> Size? {
  seat = try @queue.first()
  if @has_passed_by_hand { return none }
  if @players[seat].passes_unless_targeted and not @pile.any(card => card.target == seat) {
    return none
  }

  seat
}

fn random_spans(edit rng: random.Rng, now: Int, longest: Int) -> List<Span> {
  List.filled_by(rng.below(5), _ => {
    from = now - 4 + rng.below(16)
    Span { from, until: from + rng.below(longest) }
  })
}

fn play_a_card(edit rng: random.Rng, edit referee: Referee, edit model: Model) {
  (seat, target) = (rng.below(model.players.size), rng.below(model.players.size))
  play = Play { seat, card: "Blizzard", targets: [:player(target)] }
  is_allowed = model.pile.is_empty() or model.queue.first() == seat

  id = match referee.status() {
    :waiting(turn) => referee.respond(turn.id, play, hour(model.now))
    :idle | :ready(_) => referee.play(play, hour(model.now))
  } catch _ {
    expect not is_allowed
    return
  }

  expect is_allowed
  model.pile.push(Card { id, owner: seat, target })
  model.ask_everyone_again()
}

fn resolve_the_top(edit rng: random.Rng, edit referee: Referee, edit model: Model) {
  top = model.pile.last() else return
  if not model.queue.is_empty() {
    expect referee.resolve(top.id, [], hour(model.now)) fails :not_ready_to_resolve
    return
  }

  canceled = model.pile[rng.below(model.pile.size)].id
  expect referee.resolve(top.id, [canceled], hour(model.now)).effect.id == top.id
  model.pile.retain(card => card.id != top.id and card.id != canceled)
  model.ask_everyone_again()
}

fn take_a_step(edit rng: random.Rng, edit referee: Referee, edit model: Model) {
  seat = rng.below(model.players.size)
  edit player = model.players[seat]
  match rng.below(20) {
    0 => play_a_card(edit rng, edit referee, edit model)
    1..=3 => resolve_the_top(edit rng, edit referee, edit model)
    4..=7 => {
      player.free = random_spans(edit rng, model.now, 30)
      player.shifts = random_spans(edit rng, model.now, 4)
      referee.set_schedule(seat, player.schedule(), hour(model.now))
    }
    8 => {
      player.passes_unless_targeted = not player.passes_unless_targeted
      referee.set_instruction(
        seat,
        if player.passes_unless_targeted { :pass_unless([:targeted]) } else { :always_ask },
      )
    }
    9 => if referee.status() is :waiting(turn) {
      referee.pass(turn.id, turn.seat)
      model.has_passed_by_hand = true
    }
    10 => referee = Referee.restore(referee.save())
    else => {
      passer = model.tick()
      expect referee.advance(hour(model.now))?.seat == passer
    }
  }
}

type Players = Int where 2 <= it <= 4
type Hours = Int where 1 <= it <= 3

test "the referee agrees with a plain model" (seed: u64, players: Players, allowance: Hours) {
  var rng = random.new(seed)
  var model = Model { players: List.filled(players, Player {}), allowance }
  var referee = Referee.new(model.players.map(player => player.schedule()), allowance * 1h, hour(0))

  for _ in 0..400 {
    take_a_step(edit rng, edit referee, edit model)
    expect referee.pile().map(effect => effect.id) == model.pile.map(card => card.id)
    expect referee.question()?.seat == model.whom_to_ask()
    match referee.status() {
      :idle => expect model.pile.is_empty()
      :waiting(turn) => expect model.queue.first() == turn.seat
      :ready(effect) => expect model.queue.is_empty() and model.pile.last()?.id == effect.id
    }
  }
}
