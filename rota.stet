// What a Scheduler should do, said as plainly as possible. It has no heap and no turns to cut
// short, and chooses a frame afresh for every step. It's only for proofs, and scheduler.stet is
// proved to follow it, so keep the two independent.

import ./search { Search }

// A waiting frame, which began as `start`. Its turn ends when it has had `turn_end` steps.
internal spec data Slot {
  start: Search,
  is_urgent: Bool,
  turn_size: Int,
  turn_end: Int,
  steps: Int,
}

spec fn Slot.is_in_first_turn(self) -> Bool { @steps < @turn_size }

// A frame, and the steps that it has had.
internal spec data Progress { id: Int, steps: Int }

// `slots` goes by id, and has none for a frame that has left. `finished` is in order of finishing.
internal spec data Rota { slots: List<Slot?>, finished: List<Progress>, spent: Int }

internal spec fn Rota.with_frame(self, start: Search, turn_size: Int, is_urgent: Bool) -> Rota {
  slot = Slot { start, is_urgent, turn_size, turn_end: turn_size, steps: 0 }
  Rota { ..self, slots: @slots + [some(slot)] }
}

internal spec fn Rota.after_giving_up(self, min_steps: Int) -> Rota {
  slots =
    @slots.map(slot => if slot is some(kept) and kept.steps < min_steps { slot } else { none })
  Rota { ..self, slots }
}

// The waiting frames that have had at least `min_steps`, in order of their ids.
internal spec fn Rota.waiting(self, min_steps: Int) -> [Progress] {
  range_list(0, @slots.size)
    .map(id => Progress { id, steps: @steps_of(id) else -1 })
    .filter(frame => frame.steps >= min_steps)
}

// The steps that a frame has had, or none if it isn't waiting.
internal spec fn Rota.steps_of(self, id: Int) -> Int? {
  if 0 <= id < @slots.size and @slots[id] is some(slot) { slot.steps } else { none }
}

// The rota once this many steps have been offered to it, one at a time.
internal spec fn Rota.after(self, budget: Int) -> Rota {
  if budget <= 0 { self } else { @after(budget - 1).stepped() }
}

spec fn Rota.stepped(self) -> Rota {
  id = range_list(0, @slots.size).find_where(id => @is_next(id)) else return self
  @given(id, 1)
}

// A step goes to the first of the urgent frames, if that's fair to the frames that aren't urgent.
// Otherwise it goes to the first of those.
internal spec fn Rota.is_next(self, id: Int) -> Bool {
  @is_first_of_its_sort(id)
    and if @is_urgent(id) {
      @may_go_ahead(id)
    } else {
      every other in 0..@slots.size {
        if @is_urgent(other) and @is_first_of_its_sort(other) { not @may_go_ahead(other) }
      }
    }
}

// Whether a frame is waiting, and comes before the rest that are just as urgent as it is.
internal spec fn Rota.is_first_of_its_sort(self, id: Int) -> Bool {
  0 <= id < @slots.size and @slots[id] is not none and every other in 0..@slots.size {
    if @is_urgent(other) == @is_urgent(id) { not @goes_before(other, id) }
  }
}

// The usual order of waiting frames. Those in their first turns come first. Among those, or among
// the rest, it's the frame whose turn ends soonest, and a tie goes to the one that was added first.
internal spec fn Rota.goes_before(self, id: Int, other: Int) -> Bool {
  0 <= id < @slots.size
    and 0 <= other < @slots.size
    and @slots[id] is some(slot)
    and @slots[other] is some(rival)
    and if slot.is_in_first_turn() == rival.is_in_first_turn() {
      slot.turn_end < rival.turn_end or (slot.turn_end == rival.turn_end and id < other)
    } else {
      slot.is_in_first_turn()
    }
}

// Whether it's fair for a frame to take a step while those that aren't urgent wait.
internal spec fn Rota.may_go_ahead(self, id: Int) -> Bool {
  0 <= id < @slots.size and @slots[id] is some(slot) and every other in 0..@slots.size {
    if @slots[other] is some(waiting) and not waiting.is_urgent { slot.may_pass(waiting) }
  }
}

// A first turn always may. A later one has to wait for the other frame's first turn, and can then
// go one of that frame's turns ahead of it.
internal spec fn Slot.may_pass(self, waiting: Slot) -> Bool {
  @is_in_first_turn()
    or (not waiting.is_in_first_turn() and @steps < waiting.steps + waiting.turn_size)
}

// Whether a frame is waiting, and is urgent.
internal spec fn Rota.is_urgent(self, id: Int) -> Bool {
  0 <= id < @slots.size and @slots[id] is some(slot) and slot.is_urgent
}

// The rota once a frame has taken some more steps of its turn.
internal spec fn Rota.given(self, id: Int, more: Int) -> Rota {
  if not (0 <= id < @slots.size) { return self }
  slot = @slots[id] else return self
  steps = slot.steps + more
  spent = @spent + more
  if slot.start.has_finished_after(steps) {
    finished = @finished + [Progress { id, steps }]
    return Rota { slots: @slots.with_item_at(id, none), finished, spent }
  }

  turn_end = if steps == slot.turn_end { steps + slot.turn_size } else { slot.turn_end }
  Rota { ..self, slots: @slots.with_item_at(id, some(Slot { ..slot, steps, turn_end })), spent }
}

// Whether no frame has taken a step beyond its first turn since `earlier`, if any is still waiting
// in its first turn.
internal spec fn Rota.puts_first_turns_first_since(self, earlier: Rota) -> Bool {
  @every_rival_since(earlier, (waiting, steps, turn_size, _) => {
    not waiting.is_in_first_turn() or steps <= turn_size
  })
}

// Whether only urgent frames have taken steps since `earlier`, if one is still waiting in its first
// turn.
internal spec fn Rota.puts_urgent_frames_first_since(self, earlier: Rota) -> Bool {
  @every_rival_since(earlier, (waiting, _, _, is_urgent) => {
    is_urgent or not (waiting.is_urgent and waiting.is_in_first_turn())
  })
}

// Whether each frame that has taken a step since `earlier` is ahead of any waiting frame by at most
// one of the waiting frame's turns. Only a first turn may go further, past a frame that has had its
// own, or past one that isn't urgent if the first turn is.
internal spec fn Rota.is_fair_since(self, earlier: Rota) -> Bool {
  @every_rival_since(earlier, (waiting, steps, turn_size, is_urgent) => {
    steps <= waiting.steps + waiting.turn_size
      or (steps <= turn_size and not waiting.is_in_first_turn())
      or (steps <= turn_size and is_urgent and not waiting.is_urgent)
  })
}

// Whether this holds between each waiting frame and each rival, which is a frame that has taken a
// step since `earlier`, even if it went on to finish. It's given the rival's steps, its size of
// turn and whether it's urgent.
spec fn Rota.every_rival_since(
  self,
  earlier: Rota,
  holds: fn(Slot, Int, Int, Bool) -> Bool,
) -> Bool {
  every id in 0..@slots.size {
    if @slots[id] is some(slot) {
      (every at in earlier.finished.size..@finished.size {
        holds(
          slot,
          @finished[at].steps,
          earlier.turn_size_of(@finished[at].id),
          earlier.is_urgent(@finished[at].id),
        )
      })
        and every other in 0..@slots.size {
          if @steps_of(other) is some(steps) {
            steps == earlier.steps_of(other)
              or holds(slot, steps, earlier.turn_size_of(other), earlier.is_urgent(other))
          }
        }
    }
  }
}

// The size of a frame's turn, or 0 if it isn't waiting.
internal spec fn Rota.turn_size_of(self, id: Int) -> Int {
  if 0 <= id < @slots.size and @slots[id] is some(slot) { slot.turn_size } else { 0 }
}

// Whether every waiting frame is urgent.
internal spec fn Rota.is_all_urgent(self) -> Bool {
  every id in 0..@slots.size {
    if @slots[id] is some(slot) { slot.is_urgent }
  }
}

internal spec fn Rota.without_urgency(self) -> Rota {
  slots = @slots.map(slot => if slot is some(waiting) {
    some(Slot { ..waiting, is_urgent: false })
  } else {
    none
  })

  Rota { ..self, slots }
}

// The rest is for the proofs, and isn't part of what a Scheduler promises.

// Whether a frame is somewhere within a turn, and the first of those ends where it should.
internal spec fn Slot.is_valid(self) -> Bool {
  0 <= @steps < @turn_end <= @steps + @turn_size
    and @is_in_first_turn() == (@turn_end == @turn_size)
}

internal spec fn Rota.is_valid(self) -> Bool {
  every id in 0..@slots.size {
    if @slots[id] is some(slot) { slot.is_valid() }
  }
}

// Whether frames with these sizes of turn have been added, none is urgent, and nothing else has
// happened.
internal spec fn Rota.is_new(self, turn_sizes: [Int]) -> Bool {
  @finished.size == 0 and @slots.size == turn_sizes.size and every id in 0..@slots.size {
    @slots[id] is some(slot)
      and not slot.is_urgent
      and slot.steps == 0
      and 0 < slot.turn_end
      and slot.turn_end == turn_sizes[id]
      and slot.turn_size == turn_sizes[id]
  }
}

internal proof fn budgets_add_up(rota: Rota, first: Int, second: Int) {
  require first >= 0, second >= 0

  claim identical(rota.after(first).after(second), rota.after(first + second))

  if second > 0 { budgets_add_up(rota, first, second - 1) }
}

internal proof fn an_idle_rota_stays_as_it_is(rota: Rota, budget: Int) {
  require every id in 0..rota.slots.size { rota.slots[id] is none }

  claim identical(rota.after(budget), rota)

  if budget > 0 { an_idle_rota_stays_as_it_is(rota, budget - 1) }
}

proof fn a_step_goes_to_the_next(rota: Rota, id: Int) {
  require rota.is_next(id)

  claim identical(rota.stepped(), rota.given(id, 1))
}

// Whether a frame is next for each of this many steps, if it doesn't finish.
internal spec fn Rota.stays_next(self, id: Int, taken: Int) -> Bool {
  0 <= id < @slots.size
    and @slots[id] is some(slot)
    and every more in 0..taken { @with_steps(id, slot, slot.steps + more).is_next(id) }
}

internal spec fn Rota.with_steps(self, id: Int, slot: Slot, steps: Int) -> Rota {
  if not (0 <= id < @slots.size) { return self }
  Rota { ..self, slots: @slots.with_item_at(id, some(Slot { ..slot, steps })) }
}

// While a frame stays next, it can take its steps at once.
internal proof fn a_turn_is_single_steps(rota: Rota, id: Int, slot: Slot, taken: Int) {
  require rota.stays_next(id, taken), identical(rota.slots[id], some(slot))
  require slot.is_valid(), 0 < taken <= slot.turn_end - slot.steps
  require not slot.start.has_finished_after(slot.steps + taken - 1)

  claim identical(rota.after(taken), rota.given(id, taken))

  if taken == 1 {
    a_step_goes_to_the_next(rota, id)
  } else {
    a_turn_is_single_steps(rota, id, slot, taken - 1)
    a_step_goes_to_the_next(rota.given(id, taken - 1), id)
  }
}

internal proof fn steps_ignore_shared_urgency(rota: Rota, budget: Int) {
  require rota.is_all_urgent()

  claim identical(rota.after(budget).without_urgency(), rota.without_urgency().after(budget))
  claim rota.after(budget).is_all_urgent()

  if budget > 0 {
    steps_ignore_shared_urgency(rota, budget - 1)
    a_step_ignores_shared_urgency(rota.after(budget - 1))
  }
}

proof fn a_step_ignores_shared_urgency(rota: Rota) {
  require rota.is_all_urgent()

  spec plain = rota.without_urgency()

  claim identical(rota.stepped().without_urgency(), plain.stepped())
  claim rota.stepped().is_all_urgent()

  prove every id in 0..rota.slots.size { rota.is_next(id) == plain.is_next(id) }
  if range_list(0, rota.slots.size).find_where(id => rota.is_next(id)) is some(id) {
    a_step_goes_to_the_next(plain, id)
    prove identical(rota.given(id, 1).without_urgency(), plain.given(id, 1))
  }
}

internal proof fn is_listed(rota: Rota, frame: Progress, min_steps: Int) {
  require min_steps >= 0

  claim rota.waiting(min_steps).has(frame)
    == (rota.steps_of(frame.id) == frame.steps and frame.steps >= min_steps)

  if 0 <= frame.id < rota.slots.size {
    all = range_list(0, rota.slots.size)
      .map(id => Progress { id, steps: rota.steps_of(id) else -1 })
    prove all[frame.id].id == frame.id
  }
}

internal proof fn the_waiting_are_in_order(rota: Rota, min_steps: Int) {
  claim rota.waiting(min_steps).strictly_sorted((a, b) => a.id < b.id)
}

internal proof fn is_fair(rota: Rota, budget: Int) {
  require rota.is_valid()

  spec later = rota.after(budget)

  claim later.puts_first_turns_first_since(rota) and later.is_fair_since(rota)
  claim later.puts_urgent_frames_first_since(rota) and later.is_valid()
  claim later.slots.size == rota.slots.size
  claim every id in 0..later.slots.size {
    if later.slots[id] is some(slot) {
      rota.slots[id] is some(first)
        and first.turn_size == slot.turn_size
        and first.is_urgent == slot.is_urgent
    }
  }

  if budget > 0 {
    is_fair(rota, budget - 1)
    before = rota.after(budget - 1)
    if range_list(0, before.slots.size).find_where(id => before.is_next(id)) is some(id) {
      a_step_is_fair(rota, before, id)
    }
  }
}

proof fn a_step_is_fair(earlier: Rota, rota: Rota, id: Int) {
  require rota.is_valid(), rota.is_next(id)
  require rota.puts_first_turns_first_since(earlier), rota.is_fair_since(earlier)
  require rota.puts_urgent_frames_first_since(earlier)
  require rota.turn_size_of(id) == earlier.turn_size_of(id),
    rota.is_urgent(id) == earlier.is_urgent(id)

  spec later = rota.given(id, 1)

  claim later.puts_urgent_frames_first_since(earlier) and later.is_valid()
  claim later.puts_first_turns_first_since(earlier) and later.is_fair_since(earlier)

  the_next_may_pass_all(rota, id)
}

proof fn the_next_may_pass_all(rota: Rota, id: Int) {
  require rota.is_valid(), rota.is_next(id)

  claim rota.slots[id] is some(slot) and every other in 0..rota.slots.size {
    if rota.slots[other] is some(waiting) {
      slot.may_pass(waiting)
        and if waiting.is_in_first_turn() {
          if waiting.is_urgent == slot.is_urgent {
            slot.steps < waiting.turn_size
          } else {
            slot.is_urgent
          }
        }
    }
  }

  if first_urgent(rota, rota.slots.size) is some(first) { prove rota.is_first_of_its_sort(first) }
}

// If any of the first `count` frames is urgent, one of those comes first.
spec fn first_urgent(rota: Rota, count: Int) -> Int? {
  claim if result is some(id) { id < count and rota.is_urgent(id) }
  claim every other in 0..count {
    if rota.is_urgent(other) { result is some(id) and not rota.goes_before(other, id) }
  }

  if count <= 0 { return none }
  (first, last) = (first_urgent(rota, count - 1), count - 1)
  if not rota.is_urgent(last) or (first is some(id) and rota.goes_before(id, last)) {
    first
  } else {
    last
  }
}
