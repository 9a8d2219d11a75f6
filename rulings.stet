// The referee, who takes each report and keeps the secrets, and what each of its calls promises.

must only panic explicitly
must terminate

import bytes { Bytes }

import ./checksum
import ./game { ExpectedTurn, Game, Pass, Refusal, Status, Turn, TurnId, outlook_moves_on }
import ./hours { Allowance, Period, Schedule, counts_real_time }
import ./instructions { Instruction }
import ./order { Order }
import ./pile { Effect, EffectId, Play, Resolution, Seat }

// The referee of one game.
pub type Referee {
  game: Game,
  // The other fields are secret. They decide who is asked, and never what's announced or when.
  instructions: List<Instruction>,
  turn_passed_by_hand: TurnId? = none,
}
  claim @instructions.size == @game.hours.size
  // An instruction stands until its player replaces it, and only a player can pass by hand.
  claim every pub method except [set_instruction] { @instructions == old @instructions }
  claim every pub method except [pass] { @turn_passed_by_hand == old @turn_passed_by_hand }
  // A call that's added to this list also belongs in proved.stet's `Report`.
  claim every pub method except [
    play,
    respond,
    advance,
    resolve,
    take_back,
    set_schedule,
    report_outage,
    set_order,
  ] { identical(@game, old @game) }
  // A pass by hand can't carry over to a later turn, since each turn has a higher number.
  claim if @turn_passed_by_hand is some(turn) { Int(turn) <= @game.turn_number }
  // A turn keeps its id and its start until the pile changes or its pass is announced.
  claim every pub method {
    if identical(@game.pile, old @game.pile) and @game.passed == old @game.passed {
      @game.turn_number == old @game.turn_number and @game.turn_began == old @game.turn_began
    } else {
      @game.turn_number > old @game.turn_number
    }
  }
  // An effect that has left the pile never comes back, and no other effect gets its id.
  claim every pub method { @game.pile.played >= old @game.pile.played }
  claim every pub method {
    every effect in @game.pile.effects {
      (old @game.pile.effects).has(effect) or Int(effect.id) > old @game.pile.played
    }
  }
  // Only a player's schedule or an outage changes their time.
  claim every pub method { @game.allowance == old @game.allowance }
  claim every pub method except [set_schedule, report_outage] {
    identical(@game.hours, old @game.hours)
  }
  // Each turn is given as it begins, to the player whom the order puts before all who have yet to
  // pass.
  claim every pub method {
    @game.turn_number == old @game.turn_number or @game.has_turn_in_order()
  }
  // By hours, the table never waits for one player's turn when another's would have ended sooner.
  claim every pub method {
    if @game.turn_number != old @game.turn_number
        and @game.order is :by_hours
        and @game.seat_in_turn() is some(seat) {
      every other in 0..@game.hours.size {
        every now: Moment {
          @game.passed.has(other) or not @is_out_of_time(other, now) or @is_out_of_time(seat, now)
        }
      }
    }
  }
  // An order stands until the table chooses again.
  claim every pub method except [set_order] { @game.order == old @game.order }

pub Referee is Bytes

// The bytes that were given to `restore` or `restore_game` aren't a saved game, or are damaged.
pub data NotASavedGame {}

NotASavedGame is Shown {
  fn text(self) -> Text { "those bytes aren't a saved game" }
}

// Seats one player for each schedule, from seat 0 on. Turns go by seat until the table chooses
// otherwise, and each lasts until its player has had `allowance` of free time.
export fn Referee.new(schedules: [Schedule], allowance: Allowance, now: Moment) -> Referee {
  require schedules.size >= 2, "a game needs at least two players"

  claim identical(result.game, Game.new(schedules, allowance, now))
  claim every instruction in result.instructions { instruction is :always_ask }
  claim result.turn_passed_by_hand is none
  claim result.game.order is :by_seat

  Referee {
    game: Game.new(schedules, allowance, now),
    instructions: List.filled(schedules.size, Instruction.always_ask),
  }
}

// Says what the game is waiting for. Everyone may see this.
export fn Referee.status(self) -> Status {
  claim (result is :idle) == @game.pile.effects.is_empty()
  claim (result is :ready(_)) == (not @game.pile.effects.is_empty() and @has_everyone_passed())
  claim if result is :ready(effect) { effect == @game.pile.effects.last() }
  claim if result is :waiting(turn) {
    turn.effect == @game.pile.effects.last()
      and @is_turn_of(turn.id, turn.seat)
      and turn.seat < @game.hours.size
      and not @game.passed.has(turn.seat)
  }

  claim if result is :waiting(turn) and @game.order is :by_seat {
    turn.seat == (turn.effect.play.seat + 1 + @game.passed.size) % @game.hours.size
  }

  claim if result is :waiting(turn) {
    every now: Moment {
      (turn.deadline is some(deadline) and deadline <= now) == @is_out_of_time(turn.seat, now)
    }
  }

  @game.status()
}

// Returns the turn in progress if its player should be asked, which is unless they have passed or
// their instruction does. This is secret, so tell only that player.
export fn Referee.question(self) -> Turn? {
  claim match @status() {
    :waiting(turn) => result
      == if @turn_passed_by_hand != turn.id
          and @instructions[turn.seat].wants_asking(turn.seat, @game.pile.effects) {
            some(turn)
          } else {
            none
          }
    :idle | :ready(_) => result is none
  }

  :waiting(turn) = @game.status() else return none
  if @turn_passed_by_hand == turn.id { return none }
  if @instructions[turn.seat].asks(turn.seat, @game.pile.effects) { turn } else { none }
}

// Returns the effects that haven't resolved, with the latest last. Everyone may see this.
export fn Referee.pile(self) -> List<Effect> {
  claim result == @game.pile.effects

  @game.pile.effects
}

// Returns whose passes have been announced since the pile last changed. Everyone may see this.
export fn Referee.passed(self) -> List<Seat> {
  claim result == @game.passed

  @game.passed
}

// Lists the turn in progress and each one still to come in this round, as they will go if the pile
// and the hours don't change. It's empty if it's nobody's turn. Everyone may see this.
export fn Referee.outlook(self) -> List<ExpectedTurn> {
  claim @expects(result)

  @game.outlook()
}

// Returns the time to give `advance`, and a `resolve` that follows it, when a timer runs at `now`.
// If it's late by five seconds at most, and by less than the allowance, that's the deadline or else
// the game's latest change, so that the round keeps to the outlook. Everyone may see this.
export fn Referee.timer_time(self, now: Moment) -> Moment {
  claim if now >= @game.changed_at and @status() is :waiting(Turn { deadline: some(due), .. }) {
    result == if due <= now and @is_on_time(now - due) { max(due, @game.changed_at) } else { now }
  } else {
    result == now
  }

  // The next player loses five seconds at most, and never their whole turn.
  claim 0s <= now - result <= 5s and now - result < @game.allowance

  @game.timer_time(now)
}

// Returns the order of turns that's in force. Everyone may see this.
export fn Referee.order(self) -> Order {
  claim result == @game.order

  @game.order
}

// Returns the time of the game's latest change. A report with an earlier time is refused. Everyone
// may see this.
export fn Referee.last_changed(self) -> Moment { @game.changed_at }

// Reports the table's choice of how turns are given, which it can only make on an empty pile.
export fn Referee.set_order(edit self, order: Order, now: Moment) fails Refusal {
  claim succeeds == old (@game.pile.effects.is_empty() and now >= @game.changed_at)
  claim if succeeds {
    @game.order == order and @game.changed_at == now and identical(@game.pile, old @game.pile)
  } else {
    identical(self, old self)
  }

  @game.set_order(order, now)
}

// Reports a card that's played on an empty pile. Whose go it is, is up to the caller.
export fn Referee.play(edit self, play: Play, now: Moment) -> EffectId fails Refusal {
  claim succeeds == old (@game.pile.effects.is_empty() and @can_add(play, now))
  claim if succeeds {
    @game.pile.effects == [Effect { id: result, play }] and @begins_round(now)
  }

  claim if fails { identical(self, old self) }

  @game.play(play, now)
}

// Reports a response by the player whose turn it is. It counts until their pass has been announced.
export fn Referee.respond(edit self, turn: TurnId, play: Play, now: Moment) -> EffectId
    fails Refusal {
  claim succeeds == old (@is_turn_of(turn, play.seat) and @can_add(play, now))
  claim if succeeds {
    @game.pile.effects == old @game.pile.effects + [Effect { id: result, play }]
      and @begins_round(now)
  }

  claim if fails { identical(self, old self) }

  @game.respond(turn, play, now)
}

// Reports that a player passes, so that they aren't asked again this turn. This is secret. The pass
// is announced at the deadline like any other, and until then the player may still respond.
export fn Referee.pass(edit self, turn: TurnId, seat: Seat) fails Refusal {
  claim succeeds == old @is_turn_of(turn, seat)
  claim if succeeds { @turn_passed_by_hand == turn } else { identical(self, old self) }
  claim identical(@game, old @game)

  @game.check_turn(turn, seat)
  @turn_passed_by_hand = turn
}

// Tells the referee the time, and returns the pass to announce if one is due. Call it only from a
// timer that's set for the deadline, with what `timer_time` returns, or at the end of an outage. If
// you call it because a message has arrived, an overdue pass can show that a secret one came.
export fn Referee.advance(edit self, now: Moment) -> Pass? fails Refusal {
  claim fails == (now < old @game.changed_at)
  claim if succeeds {
    (result is not none) == old (@game.seat_in_turn() is some(seat) and @is_out_of_time(seat, now))
  }

  claim if succeeds and result is some(pass) {
    (old self).is_turn_of(pass.turn, pass.seat)
      and @game.passed == old @game.passed + [pass.seat]
      and identical(@game.pile, old @game.pile)
      and @game.turn_began == now
      and @game.changed_at == now
  } else {
    identical(self, old self)
  }

  // Whatever the schedules say, nobody is hurried, and nobody passes who was never free to answer.
  claim if succeeds and result is some(pass) {
    now - old @game.turn_began >= @game.allowance
      and any instant in (old @game.turn_began).micros()..now.micros() {
        @game.hours[pass.seat].has(instant)
      }
  }

  // A pass that's announced on time leaves the rest of the outlook as it was.
  claim every turns: List<ExpectedTurn> {
    if succeeds
        and (old self).expects(turns)
        and turns.first()?.deadline is some(due)
        and now == max(due, old @game.changed_at) {
      @expects(turns[1..])
    }
  } by {
    if succeeds
        and (old self).expects(turns)
        and turns.first()?.deadline is some(due)
        and now == max(due, old @game.changed_at) {
      outlook_moves_on(old @game, @game, turns)
    }
  }

  proof if @game.seat_in_turn() is some(seat) {
    counts_real_time(@game.hours[seat], @game.turn_began.micros(), now.micros())
  }

  @game.advance(now)
}

// Reports that the effect which `status` called ready has been carried out, along with any effects
// that it cancels. Those leave the pile unresolved, unless they have left already.
export fn Referee.resolve(
  edit self,
  effect: EffectId,
  cancels: [EffectId],
  now: Moment,
) -> Resolution fails Refusal {
  spec before = old @game.pile.effects

  claim succeeds
    == (before.last()?.id == effect and old @has_everyone_passed() and now >= old @game.changed_at)

  // Nothing that was played later is left waiting.
  claim if succeeds {
    result.effect == before.last() and every other in before { Int(other.id) <= Int(effect) }
  }

  claim if succeeds {
    @game.pile.effects == before[..before.size - 1].filter(other => not cancels.has(other.id))
      and result.canceled == before[..before.size - 1].filter(other => cancels.has(other.id))
      and @begins_round(now)
  }

  // No card vanishes without the table hearing of it, and none that it hears of is still in play.
  claim if succeeds {
    every other in before {
      @has_on_pile(other.id) != (other == result.effect or result.canceled.has(other))
    }
  }

  claim if fails { identical(self, old self) }

  @game.resolve(effect, cancels, now)
}

// Reports that a player takes back their own card, in anyone's turn, and returns it to announce.
// It's too late once the card has had a response, or a pass on it has been announced.
export fn Referee.take_back(edit self, seat: Seat, effect: EffectId, now: Moment) -> Effect
    fails Refusal {
  claim succeeds
    == old (@has_card_of(seat, effect) and @is_fresh(effect) and now >= @game.changed_at)
  claim if succeeds {
    result.id == effect and result.play.seat == seat and @begins_round(now)
  }

  // The card is gone, and every other one stays in its place.
  claim if succeeds {
    old @game.pile.effects == @game.pile.effects + [result] and not @has_on_pile(effect)
  }

  claim if fails { identical(self, old self) }

  @game.take_back(seat, effect, now)
}

// Replaces a player's free hours and shifts from `now` on. If it's their turn, that may move its
// deadline, but the time that they have used stays used.
export fn Referee.set_schedule(edit self, seat: Seat, schedule: Schedule, now: Moment)
    fails Refusal {
  claim succeeds == old (seat < @game.hours.size and now >= @game.changed_at)
  claim if succeeds {
    every instant: Int {
      @game.hours[seat].has(instant)
        == if instant < now.micros() {
          (old @game.hours[seat]).has(instant)
        } else {
          schedule.is_free(instant)
        }
    }
  }

  claim if succeeds {
    identical(@game.hours, (old @game.hours).with_item_at(seat, @game.hours[seat]))
      and identical(@game.pile, old @game.pile)
      and @game.passed == old @game.passed
      and @game.turn_number == old @game.turn_number
      and @game.turn_began == old @game.turn_began
      and @game.changed_at == now
  }

  // Nobody loses their turn or is asked again, and nobody's deadline moves but this player's.
  claim @question()?.id == (old self).question()?.id
  claim if (old self).status() is :waiting(turn) {
    @is_turn_of(turn.id, turn.seat) and (turn.seat == seat or @status() == (old self).status())
  }

  claim if fails { identical(self, old self) }

  @game.set_schedule(seat, schedule, now)
}

// Reports a period when the caller was down, and is dated at its end. That time counts for nobody,
// however often it's reported, and the time that was used before it stays used.
export fn Referee.report_outage(edit self, outage: Period) fails Refusal {
  claim succeeds == (outage.until >= old @game.changed_at)
  claim if succeeds {
    every seat, free in old @game.hours {
      every instant: Int {
        @game.hours[seat].has(instant) == (free.has(instant) and not outage.has(instant))
      }
    }
  }

  claim if succeeds {
    identical(@game.pile, old @game.pile)
      and @game.passed == old @game.passed
      and @game.changed_at == outage.until
  }

  // A player's time is up at the end of an outage exactly if it was up at the start.
  claim if succeeds {
    every seat in 0..@game.hours.size {
      @is_out_of_time(seat, outage.until) == (old self).is_out_of_time(seat, outage.from)
    }
  }

  // Nobody loses their turn or is asked again.
  claim @question()?.id == (old self).question()?.id
  claim if (old self).status() is :waiting(turn) { @is_turn_of(turn.id, turn.seat) }

  claim if fails { identical(self, old self) }

  @game.report_outage(outage)
}

// Replaces a player's standing instruction, even for a turn that's in progress. This is secret.
export fn Referee.set_instruction(edit self, seat: Seat, instruction: Instruction) fails Refusal {
  claim succeeds
    == (seat < @game.hours.size
      and not (instruction is :pass_unless(triggers)
        and any trigger in triggers { trigger is :played_by(other) and other >= @game.hours.size }))
  claim if succeeds {
    @instructions == (old @instructions).with_item_at(seat, instruction)
  } else {
    identical(self, old self)
  }

  claim identical(@game, old @game)

  @game.check_seat(seat)
  if instruction.first_stranger(@game.hours.size) is some(other) { fail :no_such_seat(other) }
  @instructions[seat] = instruction
}

// Returns the referee as bytes, for `restore`. They hold the secrets, and aren't encrypted. They
// leave out the inbox, so if you use one, keep `save_game` instead.
export fn Referee.save(self) -> List<u8> {
  claim checksum.is_intact(result) and bytes.spells(checksum.contents_of(result), self)

  checksum.wrap(bytes.encode(self))
}

// Carries on from `save`. A save that's damaged or has no checksum is refused, and so is one from
// `save_game`, which needs `restore_game`.
export fn Referee.restore(saved: [u8]) -> Referee fails NotASavedGame {
  claim every referee: Referee {
    if checksum.is_intact(saved) and bytes.spells(checksum.contents_of(saved), referee) {
      succeeds and result == referee
    }
  }

  claim if succeeds { checksum.is_intact(saved) }

  contents = checksum.unwrap(saved) else fail NotASavedGame {}
  bytes.try_decode<Referee>(contents) else fail NotASavedGame {}
}

// The terms that the claims use.

pub spec fn Referee.differs_only_in_secrets(self, other: Referee) -> Bool {
  identical(@game, other.game)
}

pub spec fn Referee.has_given_out(self, id: EffectId) -> Bool { Int(id) <= @game.pile.played }

pub spec fn Referee.has_on_pile(self, id: EffectId) -> Bool {
  any effect in @game.pile.effects { effect.id == id }
}

spec fn Referee.has_card_of(self, seat: Seat, id: EffectId) -> Bool {
  any effect in @game.pile.effects { effect.id == id and effect.play.seat == seat }
}

// No card has been played since this one, and no pass has been announced.
spec fn Referee.is_fresh(self, id: EffectId) -> Bool {
  Int(id) == @game.pile.played and @game.passed.is_empty()
}

pub spec fn Referee.is_fresh_except(self, answered: [EffectId]) -> Bool {
  every effect in @game.pile.effects { @is_fresh(effect.id) != answered.has(effect.id) }
}

spec fn Referee.has_everyone_passed(self) -> Bool {
  every seat in 0..@game.hours.size { @game.passed.has(seat) }
}

pub spec fn Referee.expects(self, turns: [ExpectedTurn]) -> Bool { @game.expects(turns) }

pub spec fn Referee.is_on_time(self, lateness: Duration) -> Bool {
  0s <= lateness <= 5s and lateness < @game.allowance
}

pub spec fn Referee.is_over(self, turn: TurnId) -> Bool { Int(turn) < @game.turn_number }

// The period has gone by, and nobody's clock ran during it.
pub spec fn Referee.has_written_off(self, period: Period) -> Bool {
  period.until <= @game.changed_at and every free in @game.hours {
    every instant: Int { not (period.has(instant) and free.has(instant)) }
  }
}

spec fn Referee.is_turn_of(self, turn: TurnId, seat: Seat) -> Bool {
  Int(turn) == @game.turn_number and @game.seat_in_turn() == seat
}

spec fn Referee.is_out_of_time(self, seat: Seat, now: Moment) -> Bool {
  @game.hours[seat].time_between(@game.turn_began.micros(), now.micros())
    >= @game.allowance.micros()
}

spec fn Referee.begins_round(self, now: Moment) -> Bool {
  @game.passed.is_empty() and @game.turn_began == now and @game.changed_at == now
}

spec fn Referee.can_add(self, play: Play, now: Moment) -> Bool {
  now >= @game.changed_at and play.seat < @game.hours.size and every target in play.targets {
    match target {
      :player(seat) => seat < @game.hours.size
      :effect(id) => @has_on_pile(id)
    }
  }
}
