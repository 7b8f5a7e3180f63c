// What a Scheduler should do, said as plainly as possible. It has no heap and no turns to cut
// short, and chooses a frame afresh for every step. It's only for proofs, and scheduler.stet is
// proved to follow it, so keep the two independent.

part proofs/rota

import ./search { Search }

// A waiting frame, which began as `start`. Its turn ends when it has had `turn_end` steps.
internal spec data Slot {
  start: Search,
  is_urgent: Bool,
  turn_size: Int,
  turn_end: Int,
  steps: Int,
}

spec fn Slot.is_in_first_turn(self) -> Bool { @steps < @turn_size }

// A frame, and the steps that it has had.
internal spec data Progress { id: Int, steps: Int }

// `slots` goes by id, and has none for a frame that has left. `finished` is in order of finishing.
internal spec data Rota { slots: List<Slot?>, finished: List<Progress>, spent: Int }

internal spec fn Rota.with_frame(self, start: Search, turn_size: Int, is_urgent: Bool) -> Rota {
  slot = Slot { start, is_urgent, turn_size, turn_end: turn_size, steps: 0 }
  Rota { ..self, slots: @slots + [some(slot)] }
}

internal spec fn Rota.after_giving_up(self, min_steps: Int) -> Rota {
  slots =
    @slots.map(slot => if slot is some(kept) and kept.steps < min_steps { slot } else { none })
  Rota { ..self, slots }
}

// The waiting frames that have had at least `min_steps`, in order of their ids.
internal spec fn Rota.waiting(self, min_steps: Int) -> [Progress] {
  range_list(0, @slots.size)
    .map(id => Progress { id, steps: @steps_of(id) else -1 })
    .filter(frame => frame.steps >= min_steps)
}

// The steps that a frame has had, or none if it isn't waiting.
internal spec fn Rota.steps_of(self, id: Int) -> Int? {
  if 0 <= id < @slots.size and @slots[id] is some(slot) { slot.steps } else { none }
}

// The rota once this many steps have been offered to it, one at a time.
internal spec fn Rota.after(self, budget: Int) -> Rota {
  if budget <= 0 { self } else { @after(budget - 1).stepped() }
}

spec fn Rota.stepped(self) -> Rota {
  id = range_list(0, @slots.size).find_where(id => @is_next(id)) else return self
  @given(id, 1)
}

// A step goes to the first of the urgent frames, if that's fair to the frames that aren't urgent.
// Otherwise it goes to the first of those.
internal spec fn Rota.is_next(self, id: Int) -> Bool {
  @is_first_of_its_urgency(id)
    and if @is_urgent(id) {
      @may_go_ahead(id)
    } else {
      every other in 0..@slots.size {
        if @is_urgent(other) and @is_first_of_its_urgency(other) { not @may_go_ahead(other) }
      }
    }
}

// Whether a frame is waiting, and comes before the rest that are just as urgent as it is.
internal spec fn Rota.is_first_of_its_urgency(self, id: Int) -> Bool {
  0 <= id < @slots.size and @slots[id] is not none and every other in 0..@slots.size {
    if @is_urgent(other) == @is_urgent(id) { not @goes_before(other, id) }
  }
}

// The usual order of waiting frames. Those in their first turns come first. Among those, or among
// the rest, it's the frame whose turn ends soonest, and a tie goes to the one that was added first.
internal spec fn Rota.goes_before(self, id: Int, other: Int) -> Bool {
  0 <= id < @slots.size
    and 0 <= other < @slots.size
    and @slots[id] is some(slot)
    and @slots[other] is some(rival)
    and if slot.is_in_first_turn() == rival.is_in_first_turn() {
      slot.turn_end < rival.turn_end or (slot.turn_end == rival.turn_end and id < other)
    } else {
      slot.is_in_first_turn()
    }
}

// Whether it's fair for a frame to take a step while those that aren't urgent wait.
internal spec fn Rota.may_go_ahead(self, id: Int) -> Bool {
  0 <= id < @slots.size and @slots[id] is some(slot) and every other in 0..@slots.size {
    if @slots[other] is some(waiting) and not waiting.is_urgent { slot.may_pass(waiting) }
  }
}

// A first turn always may. A later one has to wait for the other frame's first turn, and can then
// go one of that frame's turns ahead of it.
internal spec fn Slot.may_pass(self, waiting: Slot) -> Bool {
  @is_in_first_turn()
    or (not waiting.is_in_first_turn() and @steps < waiting.steps + waiting.turn_size)
}

// Whether a frame is waiting, and is urgent.
internal spec fn Rota.is_urgent(self, id: Int) -> Bool {
  0 <= id < @slots.size and @slots[id] is some(slot) and slot.is_urgent
}

// The rota once a frame has taken some more steps of its turn.
internal spec fn Rota.given(self, id: Int, more: Int) -> Rota {
  if not (0 <= id < @slots.size) { return self }
  slot = @slots[id] else return self
  steps = slot.steps + more
  spent = @spent + more
  if slot.start.has_finished_after(steps) {
    finished = @finished + [Progress { id, steps }]
    return Rota { slots: @slots.with_item_at(id, none), finished, spent }
  }

  turn_end = if steps == slot.turn_end { steps + slot.turn_size } else { slot.turn_end }
  Rota { ..self, slots: @slots.with_item_at(id, some(Slot { ..slot, steps, turn_end })), spent }
}

// Whether no frame has taken a step beyond its first turn since `earlier`, if any is still waiting
// in its first turn.
internal spec fn Rota.puts_first_turns_first_since(self, earlier: Rota) -> Bool {
  @every_rival_since(earlier, (waiting, rival) => {
    not waiting.is_in_first_turn() or rival.is_within_first_turn()
  })
}

// Whether only urgent frames have taken steps since `earlier`, if one is still waiting in its first
// turn.
internal spec fn Rota.puts_urgent_frames_first_since(self, earlier: Rota) -> Bool {
  @every_rival_since(earlier, (waiting, rival) => {
    rival.is_urgent or not (waiting.is_urgent and waiting.is_in_first_turn())
  })
}

// Whether each frame that has taken a step since `earlier` is ahead of any waiting frame by at most
// one of the waiting frame's turns. Only a first turn may go further, past a frame that has had its
// own, or past one that isn't urgent if the first turn is.
internal spec fn Rota.is_fair_since(self, earlier: Rota) -> Bool {
  @every_rival_since(earlier, (waiting, rival) => {
    rival.steps <= waiting.steps + waiting.turn_size
      or (rival.is_within_first_turn() and not waiting.is_in_first_turn())
      or (rival.is_within_first_turn() and rival.is_urgent and not waiting.is_urgent)
  })
}

// A frame that has taken a step since some earlier time, even if it went on to finish. `steps` is
// all that it has had.
spec data Rival { steps: Int, turn_size: Int, is_urgent: Bool }

spec fn Rival.is_within_first_turn(self) -> Bool { @steps <= @turn_size }

// Whether this holds between each waiting frame and each of its rivals since `earlier`.
spec fn Rota.every_rival_since(self, earlier: Rota, holds: fn(Slot, Rival) -> Bool) -> Bool {
  every id in 0..@slots.size {
    if @slots[id] is some(waiting) {
      (every at in earlier.finished.size..@finished.size {
        holds(waiting, earlier.rival(@finished[at].id, @finished[at].steps))
      })
        and every other in 0..@slots.size {
          if @steps_of(other) is some(steps) {
            steps == earlier.steps_of(other) or holds(waiting, earlier.rival(other, steps))
          }
        }
    }
  }
}

// One of the frames that are waiting now, once it has had this many steps.
spec fn Rota.rival(self, id: Int, steps: Int) -> Rival {
  Rival { steps, turn_size: @turn_size_of(id), is_urgent: @is_urgent(id) }
}

// The size of a frame's turn, or 0 if it isn't waiting.
internal spec fn Rota.turn_size_of(self, id: Int) -> Int {
  if 0 <= id < @slots.size and @slots[id] is some(slot) { slot.turn_size } else { 0 }
}

// Whether every waiting frame is urgent.
internal spec fn Rota.is_all_urgent(self) -> Bool {
  every id in 0..@slots.size {
    if @slots[id] is some(slot) { slot.is_urgent }
  }
}

internal spec fn Rota.without_urgency(self) -> Rota {
  slots = @slots.map(slot => if slot is some(waiting) {
    some(Slot { ..waiting, is_urgent: false })
  } else {
    none
  })

  Rota { ..self, slots }
}
