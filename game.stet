// All that the whole table may know: the pile, whose turn it is, who has passed and when each
// player is free. Announcements come from here alone, so nothing secret belongs in this module.

part outlook

must only panic explicitly

import bytes { Bytes }

import ./hours { Allowance, FreeHours, Period, Schedule }
import ./ids
import ./order { Order, count_passes, place_of, seat_at, sits_before, soonest, yet_to_pass }
import ./pile { Effect, EffectId, Pile, Play, Resolution, Seat }

// The most that a timer can be late by and still be on time.
const timer_grace = 5s

// Names one turn, so that a message which is late or repeated can't be taken for another turn's.
pub type TurnId = distinct Int

// One player's chance to respond.
pub data Turn {
  id: TurnId,
  seat: Seat,
  // The top of the pile.
  effect: Effect,
  // When the player's time runs out. There's none if they haven't declared enough free hours.
  deadline: Moment?,
}

// What the game is waiting for.
pub type Status =
  // The pile is empty, so a card may be played.
  | idle
  // A player may respond.
  | waiting(Turn)
  // Everyone has passed, and this effect resolves next.
  | ready(Effect)

// The announcement that a player has passed. It's the same however they came to pass.
pub data Pass { turn: TurnId, seat: Seat }

// Why a report was refused. A refused report changes nothing.
pub type Refusal =
  | no_such_seat(Seat)
  | not_on_pile(EffectId)
  | pile_in_use
  | turn_is_over
  | not_your_turn
  | not_ready_to_resolve
  | clock_went_back
  | order_in_use
  | not_your_card
  | too_late_to_take_back

Refusal is Shown {
  fn text(self) -> Text {
    match self {
      :no_such_seat(seat) => "the table has no seat {seat}"
      :not_on_pile(id) => "effect {Int(id)} isn't on the pile"
      :pile_in_use => "the pile isn't empty, so a card can only be played as a response"
      :turn_is_over => "that turn isn't the one in progress"
      :not_your_turn => "it's another player's turn"
      :not_ready_to_resolve => "that effect isn't ready to resolve"
      :clock_went_back => "that time is before the game's latest change"
      :order_in_use => "the pile isn't empty, so the order of turns can't be chosen"
      :not_your_card => "that's another player's card"
      :too_late_to_take_back => "it's too late to take that card back"
    }
  }
}

pub type Game {
  pub readonly allowance: Allowance,
  // Each seat's free hours, less the outages.
  pub readonly hours: List<FreeHours>,
  pub readonly pile: Pile,
  // Whose passes have been announced since the pile last changed, in order.
  pub readonly passed: List<Seat> = [],
  pub readonly turn_number: Int = 0,
  pub readonly turn_began: Moment,
  pub readonly changed_at: Moment,
  pub readonly order: Order = :by_seat,
  // By hours, whose turn it is. It can't be worked out again, since hours may change in the turn.
  pub readonly chosen: Seat? = none,
}
  claim every effect in @pile.effects { effect.play.seat < @hours.size }
  claim @passed.size <= if @pile.effects.is_empty() { 0 } else { @hours.size }
  // By seat, passes go round the table, from the seat after whoever played the top effect.
  claim if @order is :by_seat and @pile.effects.last() is some(top) {
    every i, seat in @passed { seat == (top.play.seat + 1 + i) % @hours.size }
  }
  // By hours, nobody passes twice, and somebody new has the turn until everyone has passed.
  // allow(slow-guard): there's at most one pass for each player at the table.
  claim if @order is :by_hours {
    every i, seat in @passed {
      seat < @hours.size and every j in 0..i { @passed[j] != seat }
    }
  }
  claim (@chosen is not none)
    == (@order is :by_hours and not @pile.effects.is_empty() and @passed.size < @hours.size)
  claim if @chosen is some(seat) { seat < @hours.size and not @passed.has(seat) }
  // A change to the pile wipes out the passes, and nothing but `advance` adds one.
  claim every pub method { identical(@pile, old @pile) or @passed.is_empty() }
  claim every pub method except [advance] { @passed == old @passed or @passed.is_empty() }

pub Game is Bytes

pub fn Game.new(schedules: [Schedule], allowance: Allowance, now: Moment) -> Game {
  claim result.allowance == allowance and result.pile.effects.is_empty()
  claim result.hours.size == schedules.size and result.changed_at == now
  claim every seat, schedule in schedules {
    every instant: Int {
      result.hours[seat].has(instant) == (instant >= now.micros() and schedule.is_free(instant))
    }
  }

  Game {
    allowance,
    hours: schedules.map(schedule => FreeHours.new(schedule, now)),
    pile: Pile.new(),
    turn_began: now,
    changed_at: now,
  }
}

// Returns the seat whose turn it is.
pub fn Game.seat_in_turn(self) -> Seat? {
  claim (result is none) == (@pile.effects.is_empty() or @passed.size == @hours.size)
  claim if result is some(seat) { seat < @hours.size and not @passed.has(seat) }
  claim if @passed.size == @hours.size {
    every seat in 0..@hours.size { @passed.has(seat) }
  }

  if @order is :by_hours {
    proof count_passes(@passed, @hours.size)
    return @chosen
  }

  top = try @pile.effects.last()
  if @passed.size == @hours.size {
    prove every seat in 0..@hours.size { @passed.has(seat) } by {
      prove @passed[place_of(seat, top.play.seat, @hours.size)] == seat
    }

    return none
  }

  seat_at(@passed.size, top.play.seat, @hours.size)
}

pub fn Game.status(self) -> Status {
  top = @pile.effects.last() else return :idle
  seat = @seat_in_turn() else return :ready(top)
  :waiting(Turn { id: TurnId(@turn_number), seat, effect: top, deadline: @deadline(seat) })
}

pub fn Game.timer_time(self, now: Moment) -> Moment {
  :waiting(Turn { deadline: some(deadline), .. }) = @status() else return now
  is_on_time = now - deadline <= timer_grace and now - deadline < @allowance
  if is_on_time { min(now, max(deadline, @changed_at)) } else { now }
}

fn Game.deadline(self, seat: Seat) -> Moment? {
  require seat < @hours.size

  @hours[seat].deadline(@turn_began, @allowance)
}

// Every turn begins here, after a change to the pile or the passes, whose result this returns. It
// makes that change itself because a game's claims have to hold whenever a method is called, and
// they don't until the next player has been chosen.
fn Game.begin_turn<R>(edit self, now: Moment, change: fn(edit Pile, edit List<Seat>) -> R) -> R {
  outcome = change(edit @pile, edit @passed)
  @chosen = @order.choose(@pile, @passed, @hours, @allowance, now)
  @turn_number = ids.after(@turn_number)
  @turn_began = now
  @changed_at = now
  outcome
}

// Starts a pile.
pub fn Game.play(edit self, play: Play, now: Moment) -> EffectId fails Refusal {
  if not @pile.effects.is_empty() { fail :pile_in_use }
  @add_effect(play, now)
}

pub fn Game.respond(edit self, turn: TurnId, play: Play, now: Moment) -> EffectId fails Refusal {
  @check_turn(turn, play.seat)
  @add_effect(play, now)
}

fn Game.add_effect(edit self, play: Play, now: Moment) -> EffectId fails Refusal {
  @check_time(now)
  @check_seat(play.seat)
  for target in play.targets {
    match target {
      :player(seat) => @check_seat(seat)
      :effect(id) => if not @pile.has(id) { fail :not_on_pile(id) }
    }
  }

  @begin_turn(now, (pile, passed) => {
    passed.clear()
    pile.add(play)
  })
}

// Ends the turn with a pass if its time has run out.
pub fn Game.advance(edit self, now: Moment) -> Pass? fails Refusal {
  claim @turn_number == old @turn_number or @has_turn_in_order()

  @check_time(now)
  seat = try @seat_in_turn()
  if now < try @deadline(seat) { return none }

  pass = Pass { turn: TurnId(@turn_number), seat }

  // The next turn begins at `now`, which is only the deadline if the caller's timer was on time.
  @begin_turn(now, (_, passed) => passed.push(seat))
  proof if @order is :by_seat { goes_round_the_table(self) }
  pass
}

pub fn Game.resolve(edit self, effect: EffectId, cancels: [EffectId], now: Moment) -> Resolution
    fails Refusal {
  @check_time(now)
  if not (@status() is :ready(top) and top.id == effect) { fail :not_ready_to_resolve }

  @begin_turn(now, (pile, passed) => {
    passed.clear()
    pile.resolve_top(cancels)
  })
}

pub fn Game.take_back(edit self, seat: Seat, effect: EffectId, now: Moment) -> Effect
    fails Refusal {
  @check_time(now)
  @check_seat(seat)
  card = @pile.effects.first_where(other => other.id == effect) else fail :not_on_pile(effect)
  if card.play.seat != seat { fail :not_your_card }

  // If any card has been played since this one, it was a response, even if it has gone again.
  if Int(effect) != @pile.played or not @passed.is_empty() { fail :too_late_to_take_back }

  @begin_turn(now, (pile, _) => pile.remove_top())
}

pub fn Game.set_schedule(edit self, seat: Seat, schedule: Schedule, now: Moment) fails Refusal {
  @check_time(now)
  @check_seat(seat)
  @hours[seat].reschedule(schedule, now)
  @changed_at = now
}

// No later schedule can bring this time back, since none may be dated before the outage's end.
pub fn Game.report_outage(edit self, outage: Period) fails Refusal {
  @check_time(outage.until)
  for edit free in @hours { free.leave_out(outage) }
  @changed_at = outage.until
}

pub fn Game.set_order(edit self, order: Order, now: Moment) fails Refusal {
  if not @pile.effects.is_empty() { fail :order_in_use }
  @check_time(now)
  @order = order
  @changed_at = now
}

pub fn Game.check_seat(self, seat: Seat) fails Refusal {
  if seat >= @hours.size { fail :no_such_seat(seat) }
}

// Fails unless `turn` is in progress and is this seat's.
pub fn Game.check_turn(self, turn: TurnId, seat: Seat) fails Refusal {
  in_turn = @seat_in_turn() else fail :turn_is_over
  if turn != TurnId(@turn_number) { fail :turn_is_over }
  if seat != in_turn { fail :not_your_turn }
}

fn Game.check_time(self, now: Moment) fails Refusal {
  if now < @changed_at { fail :clock_went_back }
}

// The terms that the claims use.

// With the hours as they are now, the turn would go to the player who has it.
pub spec fn Game.has_turn_in_order(self) -> Bool {
  seat = @seat_in_turn() else return true
  every other in 0..@hours.size {
    other == seat or @passed.has(other) or @puts_first(seat, other, @turn_began)
  }
}

spec fn Game.puts_first(self, seat: Int, other: Int, start: Moment) -> Bool {
  @order.puts_first(seat, other, @leader(), @hours, @allowance, start)
}

spec fn Game.leader(self) -> Int { @pile.effects.last()?.play.seat else 0 }

proof fn goes_round_the_table(game: Game) {
  require game.order is :by_seat
  claim game.has_turn_in_order()

  (leader, seats) = (game.leader(), game.hours.size)
  if game.seat_in_turn() is some(seat) {
    prove every other in 0..seats {
      other == seat or game.passed.has(other) or sits_before(seat, other, leader)
    } by {
      place = place_of(other, leader, seats)
      if place < game.passed.size { prove game.passed[place] == other }
    }
  }
}
