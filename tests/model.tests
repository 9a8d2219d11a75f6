// Plays random games on the referee and on a plain model, which is written from the spec's words
// and keeps time with a stopwatch that ticks once an hour.

import random

import ../game { ExpectedTurn, Pass, Refusal, Status, Turn, TurnId }
import ../helpers { between, hour }
import ../hours { Period, Schedule }
import ../instructions { Instruction, Trigger }
import ../order { Order }
import ../pile { Effect, EffectId, Play, Resolution, Target }
import ../proved { Report, answer }
import ../rulings { Referee }

data Span { from: Int, until: Int }

data Player {
  free: List<Span> = [],
  shifts: List<Span> = [],
  instruction: Instruction = :always_ask,
}

data Model {
  players: List<Player>,
  allowance: Int,
  order: Order = :by_seat,
  now: Int = 0,
  changed_at: Int = 0,
  pile: List<Effect> = [],
  cards_played: Int = 0,
  // The cards that anybody has ever passed on or responded to.
  answered: List<EffectId> = [],
  passed: List<Size> = [],
  // Who has still to pass. The player whose turn it is comes first, and the rest are in seat order.
  queue: List<Size> = [],
  turn: Int = 0,
  // The hours that have counted against this turn, in order.
  stopwatch: List<Int> = [],
  has_passed_by_hand: Bool = false,
}

fn Player.is_free(self, now: Int) -> Bool {
  @free.any(span => span.from <= now < span.until)
    and not @shifts.any(span => span.from <= now < span.until)
}

fn Player.schedule(self) -> Schedule {
  Schedule {
    free: @free.map(span => between(span.from, span.until)),
    shifts: @shifts.map(span => between(span.from, span.until)),
  }
}

fn Model.begin_turn(edit self) {
  (@turn, @stopwatch, @has_passed_by_hand) = (@turn + 1, [], false)
  @changed_at = @now
  if @order is :by_hours and @winner_of_race() is some(at) { @queue.insert(0, @queue.remove(at)) }
}

// Starts a stopwatch for everyone in the queue, and returns the place of the first to run out.
fn Model.winner_of_race(self) -> Int? {
  var used = List.filled(@queue.size, 0), now = @now
  while @queue.any(seat => @players[seat].free.any(span => now < span.until)) {
    for at, seat in @queue {
      if @players[seat].is_free(now) { used[at] += 1 }
      if used[at] == @allowance { return at }
    }

    now += 1
  }

  none
}

fn Model.ask_everyone_again(edit self) {
  (@queue, @passed) = ([], [])
  if @pile.last() is some(top) {
    for seat in top.play.seat + 1..@players.size { @queue.push(seat) }
    for seat in 0..=top.play.seat { @queue.push(seat) }
  }

  @begin_turn()
}

// Lets an hour go by, whether or not the caller is awake.
fn Model.tick(edit self) {
  if @queue.first() is some(seat) and @players[seat].is_free(@now) { @stopwatch.push(@now) }
  @now += 1
}

fn Model.note_answer(edit self) {
  if @pile.last() is some(top) { @answered.push(top.id) }
}

fn Model.announce(edit self) -> Pass? {
  if @stopwatch.size < @allowance { return none }

  pass = Pass { turn: TurnId(@turn), seat: @queue.remove(0) }
  @passed.push(pass.seat)
  @note_answer()
  @begin_turn()
  pass
}

// Runs a copy of the stopwatch on, until the time is up or the player's free hours are.
fn Model.deadline(self) -> Int? {
  seat = try @queue.first()
  var future = copy self
  while future.stopwatch.size < @allowance {
    if @players[seat].free.all(span => span.until <= future.now) { return none }
    future.tick()
  }

  future.stopwatch[@allowance - 1] + 1
}

fn Model.status(self) -> Status {
  effect = @pile.last() else return :idle
  seat = @queue.first() else return :ready(effect)
  :waiting(Turn { id: TurnId(@turn), seat, effect, deadline: @deadline().map(n => hour(n)) })
}

// Plays out the round on a copy, with a caller who announces each pass as soon as it can.
fn Model.outlook(self) -> List<ExpectedTurn> {
  var future = copy self, turns = List<ExpectedTurn>()
  while future.queue.first() is some(seat) {
    deadline = future.deadline() else break
    turns.push(ExpectedTurn { seat, deadline: hour(deadline) })
    future.now = max(deadline, future.changed_at)
    _ = future.queue.remove(0)
    future.begin_turn()
  }

  turns + future.queue.map(seat => ExpectedTurn { seat, deadline: none })
}

// Lists every trigger that the pile sets off for this seat.
fn Model.alarms(self, seat: Size) -> List<Trigger> {
  var mine: List<Target> = [:player(seat)], alarms = List<Trigger>()
  for effect in @pile {
    alarms.push(:played_by(effect.play.seat))
    for tag in effect.play.tags { alarms.push(:tagged(tag)) }
    if effect.play.targets.any(target => mine.has(target)) { alarms.push(:targeted) }
    if effect.play.seat == seat { mine.push(:effect(effect.id)) }
  }

  alarms
}

fn Model.question(self) -> Turn? {
  :waiting(turn) = @status() else return none
  if @has_passed_by_hand { return none }
  :pass_unless(triggers) = @players[turn.seat].instruction else return turn
  if @alarms(turn.seat).any(alarm => triggers.has(alarm)) { turn } else { none }
}

const tags: List<Text> = ["attack", "Attack", "attacker", "trade", ""]

fn random_tag(edit rng: random.Rng) -> Text { tags[rng.below(tags.size)] }

fn random_play(edit rng: random.Rng, model: Model, seat: Size) -> Play {
  var play = Play { seat, card: "card {rng.below(100)}" }
  for _ in 0..rng.below(3) { play.tags.push(random_tag(edit rng)) }
  for _ in 0..rng.below(3) {
    play.targets.push(
      if model.pile.is_empty() or rng.below(2) == 0 {
        :player(rng.below(model.players.size))
      } else {
        :effect(model.pile[rng.below(model.pile.size)].id)
      }
    )
  }

  play
}

fn random_instruction(edit rng: random.Rng, players: Size) -> Instruction {
  if rng.below(4) == 0 { return :always_ask }
  :pass_unless(List.filled_by(rng.below(4), _ => match rng.below(3) {
    0 => Trigger.targeted
    1 => Trigger.played_by(rng.below(players))
    else => Trigger.tagged(random_tag(edit rng))
  }))
}

fn random_spans(edit rng: random.Rng, now: Int, longest: Int) -> List<Span> {
  List.filled_by(rng.below(5), _ => {
    from = now - 4 + rng.below(16)
    Span { from, until: from + rng.below(longest) }
  })
}

fn play_a_card(edit rng: random.Rng, edit referee: Referee, edit model: Model) {
  anyone = rng.below(model.players.size)
  seat = if rng.below(4) == 0 { anyone } else { model.queue.first() else anyone }
  play = random_play(edit rng, model, seat)
  is_allowed = model.pile.is_empty() or model.queue.first() == seat

  id = match referee.status() {
    :waiting(turn) => referee.respond(turn.id, play, hour(model.now))
    :idle | :ready(_) => referee.play(play, hour(model.now))
  } catch _ {
    expect not is_allowed
    return
  }

  model.cards_played += 1
  expect is_allowed and id == EffectId(model.cards_played)
  model.note_answer()
  model.pile.push(Effect { id, play })
  model.ask_everyone_again()
}

fn resolve_the_top(edit rng: random.Rng, edit referee: Referee, edit model: Model) {
  top = model.pile.last() else return
  if not model.queue.is_empty() {
    expect referee.resolve(top.id, [], hour(model.now)) fails :not_ready_to_resolve
    return
  }

  // These may repeat, and may name the top effect, one that has gone or one that never was.
  cancels = List.filled_by(rng.below(6), _ => EffectId(model.cards_played + 1 - rng.below(8)))
  var expected = Resolution { effect: model.pile.remove(model.pile.size - 1), canceled: [] }
  for effect in replace(edit model.pile, []) {
    if cancels.has(effect.id) { expected.canceled.push(effect) } else { model.pile.push(effect) }
  }

  expect referee.resolve(top.id, cancels, hour(model.now)) == expected
  model.ask_everyone_again()
}

// Each card's player tries to take it back, from the bottom of the pile up.
fn take_back_a_card(edit referee: Referee, edit model: Model) {
  for at, effect in copy model.pile {
    (seat, now) = (effect.play.seat, hour(model.now))
    if model.answered.has(effect.id) {
      expect referee.take_back(seat, effect.id, now) fails :too_late_to_take_back
    } else {
      expect referee.take_back(seat, effect.id, now) == model.pile.remove(at)
      model.ask_everyone_again()
    }
  }
}

fn declare_hours(edit rng: random.Rng, edit referee: Referee, edit model: Model, seat: Size) {
  edit player = model.players[seat]
  player.free = random_spans(edit rng, model.now, 30)
  player.shifts = random_spans(edit rng, model.now, 4)
  referee.set_schedule(seat, player.schedule(), hour(model.now))
  model.changed_at = model.now
}

// It may have begun in an earlier turn, overlap another, or be reported a while after its end.
fn report_an_outage(edit rng: random.Rng, edit referee: Referee, edit model: Model) {
  for _ in 0..rng.below(4) { model.tick() }
  until = max(model.changed_at, model.now - rng.below(3))
  from = until - rng.below(6)
  referee.report_outage(between(from, until))
  model.stopwatch.retain(counted => not (from <= counted < until))
  model.changed_at = until
}

fn choose_an_order(edit rng: random.Rng, edit referee: Referee, edit model: Model) {
  if not model.pile.is_empty() { return }

  model.order = Order.all[rng.below(2)]
  referee.set_order(model.order, hour(model.now))
  model.changed_at = model.now
}

// Returns reports that each have one thing wrong with them, and why each should be refused.
fn mistakes(edit rng: random.Rng, model: Model) -> List<(Report, Refusal)> {
  (now, too_early) = (hour(model.now), hour(model.changed_at) - 1us)
  seat = model.queue.first() else rng.below(model.players.size)
  (stranger, turn) = (model.players.size + rng.below(2), TurnId(model.turn))
  (play, schedule) = (random_play(edit rng, model, seat), model.players[seat].schedule())
  other_turn = TurnId(model.turn + [-model.players.size, -1, 1][rng.below(3)])
  effect = EffectId(rng.below(model.cards_played + 2))

  var found: List<(Report, Refusal)> = [
    (:advance(too_early), :clock_went_back),
    (:set_schedule(seat, schedule, too_early), :clock_went_back),
    (:report_outage(Period { from: too_early - 1h, until: too_early }), :clock_went_back),
    (:set_schedule(stranger, schedule, now), :no_such_seat(stranger)),
    (:set_instruction(stranger, :always_ask), :no_such_seat(stranger)),
    (
      :set_instruction(seat, :pass_unless([:targeted, :played_by(stranger)])),
      :no_such_seat(stranger),
    ),
    (:respond(other_turn, play, now), :turn_is_over),
    (:pass(other_turn, seat), :turn_is_over),
  ]

  var bad_cards: List<(Play, Moment, Refusal)> = [
    (play, too_early, :clock_went_back),
    (Play { ..play, targets: play.targets + [:player(stranger)] }, now, :no_such_seat(stranger)),
  ]

  if model.pile.all(each => each.id != effect) {
    aimed = Play { ..play, targets: play.targets + [:effect(effect)] }
    bad_cards.push((aimed, now, :not_on_pile(effect)))
    found.push((:take_back(seat, effect, now), :not_on_pile(effect)))
  }

  for card in model.pile {
    not_its_player = (card.play.seat + 1 + rng.below(model.players.size - 1)) % model.players.size
    found.push((:take_back(not_its_player, card.id, now), :not_your_card))
    found.push((:take_back(stranger, card.id, now), :no_such_seat(stranger)))
    found.push((:take_back(card.play.seat, card.id, too_early), :clock_went_back))
  }

  if model.pile.last()?.id != effect {
    found.push((:resolve(effect, [], now), :not_ready_to_resolve))
  }

  order = Order.all[rng.below(2)]
  if model.pile.is_empty() {
    found.push((:set_order(order, too_early), :clock_went_back))
  } else {
    found.push((:play(play, now), :pile_in_use))
    found.push((:set_order(order, now), :order_in_use))
  }

  if model.queue.is_empty() {
    found.push((:respond(turn, play, now), :turn_is_over))
    found.push((:pass(turn, seat), :turn_is_over))
  }

  match model.status() {
    :idle => {
      found.push((:play(Play { ..play, seat: stranger }, now), :no_such_seat(stranger)))
      for (card, time, why) in bad_cards { found.push((:play(card, time), why)) }
    }
    :waiting(_) => {
      other = (seat + 1 + rng.below(model.players.size - 1)) % model.players.size
      found.push((:respond(turn, Play { ..play, seat: other }, now), :not_your_turn))
      found.push((:pass(turn, other), :not_your_turn))
      for (card, time, why) in bad_cards { found.push((:respond(turn, card, time), why)) }
    }
    :ready(top) => found.push((:resolve(top.id, [], too_early), :clock_went_back))
  }

  found
}

fn make_mistakes(edit rng: random.Rng, edit referee: Referee, model: Model) {
  before = referee.save()
  for (report, why) in mistakes(edit rng, model) {
    expect answer(edit referee, report) == :refused(why)
  }

  expect referee.save() == before
}

fn take_a_step(edit rng: random.Rng, edit referee: Referee, edit model: Model) {
  seat = rng.below(model.players.size)
  match rng.below(27) {
    // Cards come in flurries, so that piles grow tall and still have time to empty.
    0 => if model.pile.size < 3 or rng.below(8) == 0 {
      for _ in 0..=rng.below(4) { play_a_card(edit rng, edit referee, edit model) }
    }
    1..=3 => resolve_the_top(edit rng, edit referee, edit model)
    4..=6 => declare_hours(edit rng, edit referee, edit model, seat)
    7 => declare_hours(edit rng, edit referee, edit model, model.queue.first() else seat)
    8 => {
      instruction = random_instruction(edit rng, model.players.size)
      referee.set_instruction(seat, instruction)
      model.players[seat].instruction = instruction
    }
    9 => if referee.status() is :waiting(turn) {
      referee.pass(turn.id, turn.seat)
      model.has_passed_by_hand = true
    }
    10 => referee = Referee.restore(referee.save())
    // The caller oversleeps, so other reports may arrive after the deadline.
    11 => for _ in 0..=rng.below(8) { model.tick() }
    12..=15 => {
      deadline = model.deadline() else model.now
      while model.now < deadline { model.tick() }
      expect referee.advance(hour(model.now)) == model.announce()
    }
    16 => make_mistakes(edit rng, edit referee, model)
    17 | 18 => report_an_outage(edit rng, edit referee, edit model)
    19 | 20 => choose_an_order(edit rng, edit referee, edit model)
    21 | 22 => take_back_a_card(edit referee, edit model)
    else => {
      model.tick()
      expect referee.advance(hour(model.now)) == model.announce()
    }
  }
}

type Players = Int where 2 <= it <= 9
type Hours = Int where 1 <= it <= 3

test "the referee agrees with a plain model" (seed: u64, players: Players, allowance: Hours) {
  var rng = random.new(seed)
  var model = Model {
    players: List.filled_by(players, _ => Player {
      free: random_spans(edit rng, 0, 30),
      shifts: random_spans(edit rng, 0, 4),
    }),
    allowance,
  }

  var referee = Referee.new(model.players.map(player => player.schedule()), allowance * 1h, hour(0))
  choose_an_order(edit rng, edit referee, edit model)
  for _ in 0..940 {
    take_a_step(edit rng, edit referee, edit model)
    expect referee.pile() == model.pile and referee.passed() == model.passed
    expect referee.status() == model.status() and referee.order() == model.order
    expect referee.question() == model.question()
    expect referee.outlook() == model.outlook()
  }
}
