// What a Scheduler should do, said as plainly as possible. It has no heap and no turns to cut
// short, and chooses a frame afresh for every step. It's only for proofs, and scheduler.stet is
// proved to follow it, so keep the two independent.

import ./search { Search }

// A waiting frame, which began as `start`. Its turn ends when it has had `turn_end` steps.
internal spec data Slot { start: Search, turn_size: Int, turn_end: Int, steps: Int }

spec fn Slot.is_in_first_turn(self) -> Bool { @steps < @turn_size }

// A frame, and the steps that it has had.
internal spec data Progress { id: Int, steps: Int }

// `slots` goes by id, and has none for a frame that has left. `finished` is in order of finishing.
internal spec data Rota { slots: List<Slot?>, finished: List<Progress>, spent: Int }

internal spec fn Rota.with_frame(self, start: Search, turn_size: Int) -> Rota {
  slot = Slot { start, turn_size, turn_end: turn_size, steps: 0 }
  Rota { ..self, slots: @slots + [some(slot)] }
}

internal spec fn Rota.after_giving_up(self, min_steps: Int) -> Rota {
  slots =
    @slots.map(slot => if slot is some(kept) and kept.steps < min_steps { slot } else { none })
  Rota { ..self, slots }
}

// The waiting frames that have had at least `min_steps`, in order of their ids.
internal spec fn Rota.waiting(self, min_steps: Int) -> [Progress] {
  range_list(0, @slots.size)
    .map(id => Progress { id, steps: @steps_of(id) else -1 })
    .filter(frame => frame.steps >= min_steps)
}

// The steps that a frame has had, or none if it isn't waiting.
internal spec fn Rota.steps_of(self, id: Int) -> Int? {
  if 0 <= id < @slots.size and @slots[id] is some(slot) { slot.steps } else { none }
}

// The rota once this many steps have been offered to it, one at a time.
internal spec fn Rota.after(self, budget: Int) -> Rota {
  if budget <= 0 { self } else { @after(budget - 1).stepped() }
}

spec fn Rota.stepped(self) -> Rota {
  id = range_list(0, @slots.size).find_where(id => @is_next(id)) else return self
  @given(id, 1)
}

// A step goes to a frame that's in its first turn, if there is one. Among those, or else among the
// rest, it goes to the frame whose turn ends soonest, and a tie to the one that was added first.
internal spec fn Rota.is_next(self, id: Int) -> Bool {
  0 <= id < @slots.size and @slots[id] is some(slot) and every other in 0..@slots.size {
    if @slots[other] is some(rival) {
      if slot.is_in_first_turn() == rival.is_in_first_turn() {
        slot.turn_end < rival.turn_end or (slot.turn_end == rival.turn_end and id <= other)
      } else {
        slot.is_in_first_turn()
      }
    }
  }
}

// The rota once a frame has taken some more steps of its turn.
internal spec fn Rota.given(self, id: Int, more: Int) -> Rota {
  if not (0 <= id < @slots.size) { return self }
  slot = @slots[id] else return self
  steps = slot.steps + more
  spent = @spent + more
  if slot.start.has_finished_after(steps) {
    finished = @finished + [Progress { id, steps }]
    return Rota { slots: @slots.with_item_at(id, none), finished, spent }
  }

  turn_end = if steps == slot.turn_end { steps + slot.turn_size } else { slot.turn_end }
  Rota { ..self, slots: @slots.with_item_at(id, some(Slot { ..slot, steps, turn_end })), spent }
}

// Whether no frame has taken a step beyond its first turn since `earlier`, if any is still waiting
// in its first turn.
internal spec fn Rota.puts_first_turns_first_since(self, earlier: Rota) -> Bool {
  @every_rival_since(earlier, (waiting, steps, turn_size) => {
    not waiting.is_in_first_turn() or steps <= turn_size
  })
}

// Whether each frame that has taken a step since `earlier` is ahead of any waiting frame by at most
// one of the waiting frame's turns. Only a first turn may go further, past a frame that has had its
// own.
internal spec fn Rota.is_fair_since(self, earlier: Rota) -> Bool {
  @every_rival_since(earlier, (waiting, steps, turn_size) => {
    steps <= waiting.steps + waiting.turn_size
      or (steps <= turn_size and not waiting.is_in_first_turn())
  })
}

// Whether this holds between each waiting frame and each rival, which is a frame that has taken a
// step since `earlier`, even if it went on to finish. It's given the rival's steps and size of
// turn.
spec fn Rota.every_rival_since(self, earlier: Rota, holds: fn(Slot, Int, Int) -> Bool) -> Bool {
  every id in 0..@slots.size {
    if @slots[id] is some(slot) {
      (every at in earlier.finished.size..@finished.size {
        holds(slot, @finished[at].steps, earlier.turn_size_of(@finished[at].id))
      })
        and every other in 0..@slots.size {
          if @steps_of(other) is some(steps) {
            steps == earlier.steps_of(other) or holds(slot, steps, earlier.turn_size_of(other))
          }
        }
    }
  }
}

// The size of a frame's turn, or 0 if it isn't waiting.
internal spec fn Rota.turn_size_of(self, id: Int) -> Int {
  if 0 <= id < @slots.size and @slots[id] is some(slot) { slot.turn_size } else { 0 }
}

// The rest is for the proofs, and isn't part of what a Scheduler promises.

// Whether a frame is somewhere within a turn, and the first of those ends where it should.
internal spec fn Slot.is_valid(self) -> Bool {
  0 <= @steps < @turn_end <= @steps + @turn_size
    and @is_in_first_turn() == (@turn_end == @turn_size)
}

internal spec fn Rota.is_valid(self) -> Bool {
  every id in 0..@slots.size {
    if @slots[id] is some(slot) { slot.is_valid() }
  }
}

// Whether each rival's last step was in a turn that comes no later than any waiting frame's.
spec fn Rota.is_in_order_since(self, earlier: Rota) -> Bool {
  @every_rival_since(earlier, (waiting, steps, turn_size) => {
    if waiting.is_in_first_turn() {
      steps <= turn_size and steps <= waiting.turn_end
    } else {
      steps <= turn_size or steps <= waiting.turn_end
    }
  })
}

// Whether frames with these sizes of turn have been added, and nothing else has happened.
internal spec fn Rota.is_new(self, turn_sizes: [Int]) -> Bool {
  @finished.size == 0 and @slots.size == turn_sizes.size and every id in 0..@slots.size {
    @slots[id] is some(slot)
      and slot.steps == 0
      and 0 < slot.turn_end
      and slot.turn_end == turn_sizes[id]
      and slot.turn_size == turn_sizes[id]
  }
}

internal proof fn budgets_add_up(rota: Rota, first: Int, second: Int) {
  require first >= 0, second >= 0

  claim identical(rota.after(first).after(second), rota.after(first + second))

  if second > 0 { budgets_add_up(rota, first, second - 1) }
}

internal proof fn an_idle_rota_stays_as_it_is(rota: Rota, budget: Int) {
  require every id in 0..rota.slots.size { rota.slots[id] is none }

  claim identical(rota.after(budget), rota)

  if budget > 0 { an_idle_rota_stays_as_it_is(rota, budget - 1) }
}

proof fn a_step_goes_to_the_next(rota: Rota, id: Int) {
  require rota.is_next(id)

  claim identical(rota.stepped(), rota.given(id, 1))
}

// The next frame stays next until its turn ends or it finishes, so it can take those steps at once.
internal proof fn a_turn_is_single_steps(rota: Rota, id: Int, slot: Slot, taken: Int) {
  require rota.is_next(id), identical(rota.slots[id], some(slot))
  require slot.is_valid(), 0 < taken <= slot.turn_end - slot.steps
  require not slot.start.has_finished_after(slot.steps + taken - 1)

  claim identical(rota.after(taken), rota.given(id, taken))

  if taken == 1 {
    prove identical(rota.after(0), rota)
    a_step_goes_to_the_next(rota, id)
  } else {
    a_turn_is_single_steps(rota, id, slot, taken - 1)
    a_step_goes_to_the_next(rota.given(id, taken - 1), id)
  }
}

internal proof fn is_listed(rota: Rota, frame: Progress, min_steps: Int) {
  require min_steps >= 0

  claim rota.waiting(min_steps).has(frame)
    == (rota.steps_of(frame.id) == frame.steps and frame.steps >= min_steps)

  if 0 <= frame.id < rota.slots.size {
    all = range_list(0, rota.slots.size)
      .map(id => Progress { id, steps: rota.steps_of(id) else -1 })
    prove all[frame.id].id == frame.id
  }
}

internal proof fn the_waiting_are_in_order(rota: Rota, min_steps: Int) {
  claim rota.waiting(min_steps).strictly_sorted((a, b) => a.id < b.id)
}

internal proof fn is_fair(rota: Rota, budget: Int) {
  require rota.is_valid()

  spec later = rota.after(budget)

  claim later.puts_first_turns_first_since(rota) and later.is_fair_since(rota)
  claim later.is_valid() and later.is_in_order_since(rota)
  claim later.slots.size == rota.slots.size
  claim every id in 0..later.slots.size {
    if later.slots[id] is some(slot) {
      rota.slots[id] is some(first) and first.turn_size == slot.turn_size
    }
  }

  if budget > 0 {
    is_fair(rota, budget - 1)
    before = rota.after(budget - 1)
    if range_list(0, before.slots.size).find_where(id => before.is_next(id)) is some(id) {
      a_step_is_fair(rota, before, id)
    }
  }
}

proof fn a_step_is_fair(earlier: Rota, rota: Rota, id: Int) {
  require rota.is_valid(), rota.is_next(id), rota.is_in_order_since(earlier)
  require rota.turn_size_of(id) == earlier.turn_size_of(id)

  claim rota.given(id, 1).is_valid()
  claim rota.given(id, 1).is_in_order_since(earlier)
}
