// What follows from the rota's rules. None of it is part of what a Scheduler promises.

part of rota

// Whether a frame is somewhere within a turn, and the first of those ends where it should.
internal spec fn Slot.is_valid(self) -> Bool {
  0 <= @steps < @turn_end <= @steps + @turn_size
    and @is_in_first_turn() == (@turn_end == @turn_size)
}

internal spec fn Rota.is_valid(self) -> Bool {
  every id in 0..@slots.size {
    if @slots[id] is some(slot) { slot.is_valid() }
  }
}

// Whether frames with these sizes of turn have been added, none is urgent, and nothing else has
// happened.
internal spec fn Rota.is_new(self, turn_sizes: [Int]) -> Bool {
  @finished.size == 0 and @slots.size == turn_sizes.size and every id in 0..@slots.size {
    @slots[id] is some(slot)
      and not slot.is_urgent
      and slot.steps == 0
      and 0 < slot.turn_end
      and slot.turn_end == turn_sizes[id]
      and slot.turn_size == turn_sizes[id]
  }
}

internal proof fn budgets_add_up(rota: Rota, first: Int, second: Int) {
  require first >= 0, second >= 0

  claim identical(rota.after(first).after(second), rota.after(first + second))

  if second > 0 { budgets_add_up(rota, first, second - 1) }
}

internal proof fn an_idle_rota_stays_as_it_is(rota: Rota, budget: Int) {
  require every id in 0..rota.slots.size { rota.slots[id] is none }

  claim identical(rota.after(budget), rota)

  if budget > 0 { an_idle_rota_stays_as_it_is(rota, budget - 1) }
}

proof fn a_step_goes_to_the_next(rota: Rota, id: Int) {
  require rota.is_next(id)

  claim identical(rota.stepped(), rota.given(id, 1))
}

// Whether a frame is next for each of this many steps, if it doesn't finish.
internal spec fn Rota.stays_next(self, id: Int, taken: Int) -> Bool {
  0 <= id < @slots.size
    and @slots[id] is some(slot)
    and every more in 0..taken { @with_steps(id, slot, slot.steps + more).is_next(id) }
}

internal spec fn Rota.with_steps(self, id: Int, slot: Slot, steps: Int) -> Rota {
  if not (0 <= id < @slots.size) { return self }
  Rota { ..self, slots: @slots.with_item_at(id, some(Slot { ..slot, steps })) }
}

// While a frame stays next, it can take its steps at once.
internal proof fn a_turn_is_single_steps(rota: Rota, id: Int, slot: Slot, taken: Int) {
  require rota.stays_next(id, taken), identical(rota.slots[id], some(slot))
  require slot.is_valid(), 0 < taken <= slot.turn_end - slot.steps
  require not slot.start.has_finished_after(slot.steps + taken - 1)

  claim identical(rota.after(taken), rota.given(id, taken))

  if taken == 1 {
    a_step_goes_to_the_next(rota, id)
  } else {
    a_turn_is_single_steps(rota, id, slot, taken - 1)
    a_step_goes_to_the_next(rota.given(id, taken - 1), id)
  }
}

internal proof fn steps_ignore_shared_urgency(rota: Rota, budget: Int) {
  require rota.is_all_urgent()

  claim identical(rota.after(budget).without_urgency(), rota.without_urgency().after(budget))
  claim rota.after(budget).is_all_urgent()

  if budget > 0 {
    steps_ignore_shared_urgency(rota, budget - 1)
    a_step_ignores_shared_urgency(rota.after(budget - 1))
  }
}

proof fn a_step_ignores_shared_urgency(rota: Rota) {
  require rota.is_all_urgent()

  spec ordinary = rota.without_urgency()

  claim identical(rota.stepped().without_urgency(), ordinary.stepped())
  claim rota.stepped().is_all_urgent()

  prove every id in 0..rota.slots.size { rota.is_next(id) == ordinary.is_next(id) }
  if range_list(0, rota.slots.size).find_where(id => rota.is_next(id)) is some(id) {
    a_step_goes_to_the_next(ordinary, id)
    prove identical(rota.given(id, 1).without_urgency(), ordinary.given(id, 1))
  }
}

internal proof fn just_the_waiting_are_listed(rota: Rota, frame: Progress, min_steps: Int) {
  require min_steps >= 0

  claim rota.waiting(min_steps).has(frame)
    == (rota.steps_of(frame.id) == frame.steps and frame.steps >= min_steps)

  if 0 <= frame.id < rota.slots.size {
    all = range_list(0, rota.slots.size)
      .map(id => Progress { id, steps: rota.steps_of(id) else -1 })
    prove all[frame.id].id == frame.id
  }
}

internal proof fn the_waiting_are_in_order(rota: Rota, min_steps: Int) {
  claim rota.waiting(min_steps).strictly_sorted((a, b) => a.id < b.id)
}

internal proof fn every_budget_is_shared_fairly(rota: Rota, budget: Int) {
  require rota.is_valid()

  spec later = rota.after(budget)

  claim later.puts_first_turns_first_since(rota) and later.is_fair_since(rota)
  claim later.puts_urgent_frames_first_since(rota) and later.is_valid()
  claim later.slots.size == rota.slots.size
  claim every id in 0..later.slots.size {
    if later.slots[id] is some(slot) {
      rota.slots[id] is some(first)
        and first.turn_size == slot.turn_size
        and first.is_urgent == slot.is_urgent
    }
  }

  if budget > 0 {
    every_budget_is_shared_fairly(rota, budget - 1)
    before = rota.after(budget - 1)
    if range_list(0, before.slots.size).find_where(id => before.is_next(id)) is some(id) {
      a_step_is_fair(rota, before, id)
    }
  }
}

proof fn a_step_is_fair(earlier: Rota, rota: Rota, id: Int) {
  require rota.is_valid(), rota.is_next(id)
  require rota.puts_first_turns_first_since(earlier), rota.is_fair_since(earlier)
  require rota.puts_urgent_frames_first_since(earlier)
  require rota.turn_size_of(id) == earlier.turn_size_of(id),
    rota.is_urgent(id) == earlier.is_urgent(id)

  spec later = rota.given(id, 1)

  claim later.puts_urgent_frames_first_since(earlier) and later.is_valid()
  claim later.puts_first_turns_first_since(earlier) and later.is_fair_since(earlier)

  the_next_may_pass_all(rota, id)
}

proof fn the_next_may_pass_all(rota: Rota, id: Int) {
  require rota.is_valid(), rota.is_next(id)

  claim rota.slots[id] is some(slot) and every other in 0..rota.slots.size {
    if rota.slots[other] is some(waiting) {
      slot.may_pass(waiting)
        and if waiting.is_in_first_turn() {
          if waiting.is_urgent == slot.is_urgent {
            slot.steps < waiting.turn_size
          } else {
            slot.is_urgent
          }
        }
    }
  }

  if first_urgent(rota, rota.slots.size) is some(first) {
    prove rota.is_first_of_its_urgency(first)
  }
}

// If any of the first `count` frames is urgent, one of those comes first.
spec fn first_urgent(rota: Rota, count: Int) -> Int? {
  claim if result is some(id) { id < count and rota.is_urgent(id) }
  claim every other in 0..count {
    if rota.is_urgent(other) { result is some(id) and not rota.goes_before(other, id) }
  }

  if count <= 0 { return none }
  (first, last) = (first_urgent(rota, count - 1), count - 1)
  if not rota.is_urgent(last) or (first is some(id) and rota.goes_before(id, last)) {
    first
  } else {
    last
  }
}
