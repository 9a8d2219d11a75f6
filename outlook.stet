// How the rest of the round will go, and the proof that it does.

part of game

// A turn in the outlook. It has no deadline if its time, or an earlier turn's, can't be known.
pub data ExpectedTurn { seat: Seat, deadline: Moment? }

// Lists the turn in progress and the rest of the round, as it will go if nothing is reported.
pub fn Game.outlook(self) -> List<ExpectedTurn> {
  claim @expects(result)

  :waiting(turn) = @status() else return []

  var turns: List<ExpectedTurn> = [ExpectedTurn { seat: turn.seat, deadline: turn.deadline }]
  var waiting = yet_to_pass(@hours.size, turn.effect.play.seat, @passed + [turn.seat])
  while not waiting.is_empty() {
    invariant turns.size > 0 and turns[0].seat == turn.seat and turns[0].deadline == turn.deadline
    invariant every seat in waiting { @has_yet_to_pass(seat) }
    invariant every listed in turns {
      @has_yet_to_pass(listed.seat) and not waiting.has(listed.seat)
    }

    invariant every seat in 0..@hours.size {
      @passed.has(seat) or waiting.has(seat) or any listed in turns { listed.seat == seat }
    }

    invariant turns.all_distinct(listed => listed.seat)
    invariant every j in 0..waiting.size {
      every i in 0..j { sits_before(waiting[i], waiting[j], @leader()) }
    }

    invariant every i in 1..turns.size {
      turns[i].deadline == @deadline_after(turns[i - 1].deadline, turns[i].seat)
    }

    invariant every i in 1..turns.size {
      every j in i + 1..turns.size {
        @puts_next(turns[i - 1].deadline, turns[i].seat, turns[j].seat)
      }
    }

    invariant every i in 1..turns.size {
      every seat in waiting { @puts_next(turns[i - 1].deadline, turns[i].seat, seat) }
    }

    decreases waiting.size

    if turns.last()?.deadline is some(due) {
      // A pass that's overdue can't be announced before the game's latest change.
      start = max(due, @changed_at)
      next = if @order is :by_hours { soonest(waiting, @hours, @allowance, start) } else { 0 }
      seat = waiting.remove(next)
      turns.push(ExpectedTurn { seat, deadline: @hours[seat].deadline(start, @allowance) })
    } else {
      turns.push(ExpectedTurn { seat: waiting.remove(0), deadline: none })
    }
  }

  turns
}

// The terms that the claims use.

// These turns are the outlook. They start with the one in progress, and have each player who has
// yet to pass once, in the game's order.
pub spec fn Game.expects(self, turns: [ExpectedTurn]) -> Bool {
  :waiting(turn) = @status() else return turns.is_empty()
  turns.size > 0
    and turns[0].seat == turn.seat
    and turns[0].deadline == turn.deadline
    and turns.all_distinct(listed => listed.seat)
    and (every listed in turns { @has_yet_to_pass(listed.seat) })
    and (every seat in 0..@hours.size {
      @passed.has(seat) or any listed in turns { listed.seat == seat }
    })
    and (every i in 1..turns.size {
      turns[i].deadline == @deadline_after(turns[i - 1].deadline, turns[i].seat)
    })
    and (every i in 1..turns.size {
      every j in i + 1..turns.size {
        @puts_next(turns[i - 1].deadline, turns[i].seat, turns[j].seat)
      }
    })
}

spec fn Game.has_yet_to_pass(self, seat: Seat) -> Bool {
  seat < @hours.size and not @passed.has(seat)
}

// The deadline that `seat` would have, in the turn after one whose deadline is `before`.
spec fn Game.deadline_after(self, before: Moment?, seat: Seat) -> Moment? {
  due = try before
  @hours.get(seat)?.deadline(max(due, @changed_at), @allowance)
}

// After a turn whose deadline is `before`, the outlook puts `seat` ahead of `other`.
spec fn Game.puts_next(self, before: Moment?, seat: Seat, other: Seat) -> Bool {
  due = before else return sits_before(seat, other, @leader())
  @puts_first(seat, other, max(due, @changed_at))
}

// A pass that's announced on time takes the first turn off the outlook, and leaves the rest of it.
pub proof fn outlook_moves_on(before: Game, after: Game, turns: [ExpectedTurn]) {
  require before.expects(turns), turns.size > 0
  require turns[0].deadline is some(due) and after.turn_began == max(due, before.changed_at)
  require after.changed_at == after.turn_began, after.passed == before.passed + [turns[0].seat]
  require identical(after.pile, before.pile), identical(after.hours, before.hours)
  require after.order == before.order, after.allowance == before.allowance
  require after.has_turn_in_order()
  claim after.expects(turns[1..])

  rest = turns[1..]
  prove every listed in rest { after.has_yet_to_pass(listed.seat) }
  prove every seat in 0..after.hours.size {
    after.passed.has(seat) or any listed in rest { listed.seat == seat }
  }

  prove every i in 0..turns.size {
    if turns[i].deadline is some(due) { i == 0 or after.changed_at <= due }
  } by {
    deadlines_rise(before, turns, turns.size)
  }

  if after.seat_in_turn() is some(seat) {
    prove any listed in rest { listed.seat == seat }
    prove seat == rest[0].seat
  } else {
    prove rest.size == 0 by {
      if rest.size > 0 { prove after.has_yet_to_pass(rest[0].seat) }
    }
  }

  prove every i in 1..rest.size {
    rest[i].deadline == after.deadline_after(rest[i - 1].deadline, rest[i].seat)
  }

  prove every i in 1..rest.size {
    every j in i + 1..rest.size {
      after.puts_next(rest[i - 1].deadline, rest[i].seat, rest[j].seat)
    }
  }
}

// No later turn in the outlook ends before the next one would begin.
proof fn deadlines_rise(game: Game, turns: [ExpectedTurn], count: Int) {
  require 1 <= count <= turns.size
  require every i in 1..turns.size {
    turns[i].deadline == game.deadline_after(turns[i - 1].deadline, turns[i].seat)
  }

  claim every i in 1..count {
    if turns[i].deadline is some(due) {
      turns[0].deadline is some(first) and max(first, game.changed_at) <= due
    }
  }

  decreases count

  if count > 1 { deadlines_rise(game, turns, count - 1) }
}
