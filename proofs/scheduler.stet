// Why a Scheduler's heap and its turns come to the same thing as the rota's single steps.

part of scheduler

// Whether these are just the jobs that are waiting in the slots, each of them once.
spec fn agree(jobs: [Job], slots: [Slot?], starts: [Decoder]) -> Bool {
  opaque
  slots.size == starts.size
    and (every job in jobs {
      job.id < slots.size and identical(slots[job.id], slot_of(job, starts))
    })
    and every id in 0..slots.size {
      jobs.count(job => job.id == id) == Int(slots[id] is not none)
    }
}

spec fn slot_of(job: Job, starts: [Decoder]) -> Slot? {
  start = try starts.get(job.id)
  Slot {
    start: start.search,
    is_urgent: job.is_urgent,
    turn_size: job.turn_size,
    turn_end: job.turn_end,
    steps: job.steps(),
  }
}

// All the jobs but the first of this lane.
spec fn without_first(lanes: Lanes, is_urgent: Bool) -> [Job] {
  lanes.lane(is_urgent).behind_first() + lanes.lane(not is_urgent).items()
}

proof fn a_slot_has_its_job(jobs: [Job], slots: [Slot?], starts: [Decoder], id: Int) {
  require agree(jobs, slots, starts), 0 <= id < slots.size, slots[id] is not none

  claim any job in jobs { job.id == id and identical(slots[id], slot_of(job, starts)) }
}

proof fn a_first_job_is_first_of_its_urgency(
  lanes: Lanes,
  job: Job,
  plan: Rota,
  starts: [Decoder],
) {
  require agree(lanes.items(), plan.slots, starts), lanes.is_in_order()
  require identical(lanes.lane(job.is_urgent).first, some(job))

  claim plan.is_first_of_its_urgency(job.id) and identical(plan.slots[job.id], slot_of(job, starts))

  prove every other in 0..plan.slots.size {
    if plan.slots[other] is not none and plan.is_urgent(other) == job.is_urgent {
      not plan.goes_before(other, job.id)
    }
  } by {
    a_slot_has_its_job(lanes.items(), plan.slots, starts, other)
  }
}

proof fn the_chosen_job_stays_next(
  lanes: Lanes,
  choice: Choice,
  job: Job,
  taken: Int,
  plan: Rota,
  starts: [Decoder],
) {
  require agree(lanes.items(), plan.slots, starts), lanes.is_in_order(), lanes.allows(choice)
  require identical(lanes.lane(choice.is_urgent).first, some(job))
  require taken <= choice.limit, job.steps() + taken <= job.turn_end

  claim plan.stays_next(job.id, taken) and identical(plan.slots[job.id], slot_of(job, starts))

  if slot_of(job, starts) is some(slot) {
    prove every more in 0..taken {
      plan.with_steps(job.id, slot, slot.steps + more).is_next(job.id)
    } by {
      the_chosen_job_is_next(lanes, choice, job, slot, more, plan, starts)
    }
  }
}

proof fn the_chosen_job_is_next(
  lanes: Lanes,
  choice: Choice,
  job: Job,
  slot: Slot,
  more: Int,
  plan: Rota,
  starts: [Decoder],
) {
  require agree(lanes.items(), plan.slots, starts), lanes.is_in_order(), lanes.allows(choice)
  require identical(lanes.lane(choice.is_urgent).first, some(job)),
    identical(slot_of(job, starts), some(slot))
  require 0 <= more < choice.limit, job.steps() + more < job.turn_end

  spec later = plan.with_steps(job.id, slot, slot.steps + more)

  claim later.is_next(job.id)

  a_first_job_is_first_of_its_urgency(lanes, job, plan, starts)
  prove job.is_urgent == choice.is_urgent
  prove later.is_first_of_its_urgency(job.id)
  if choice.is_urgent {
    prove every other in 0..plan.slots.size {
      if plan.slots[other] is some(waiting) and not waiting.is_urgent {
        Slot { ..slot, steps: slot.steps + more }.may_pass(waiting)
      }
    } by {
      a_slot_has_its_job(lanes.items(), plan.slots, starts, other)
    }
  } else if lanes.urgent.first is some(urgent) {
    a_first_job_is_first_of_its_urgency(lanes, urgent, plan, starts)

    popping_empties_a_slot(
      job,
      lanes.items(),
      without_first(lanes, is_urgent: false),
      plan.slots,
      starts,
    )
    prove every behind in lanes.others.behind_first() {
      behind.id < later.slots.size and identical(later.slots[behind.id], slot_of(behind, starts))
    }

    prove not later.may_go_ahead(urgent.id)
  } else {
    prove every other in 0..plan.slots.size {
      if plan.slots[other] is not none { not plan.is_urgent(other) }
    } by {
      a_slot_has_its_job(lanes.items(), plan.slots, starts, other)
    }
  }
}

proof fn popping_empties_a_slot(
  job: Job,
  jobs: [Job],
  rest: [Job],
  slots: [Slot?],
  starts: [Decoder],
) {
  require agree(jobs, slots, starts), is_permutation(rest + [job], jobs)

  claim job.id < slots.size and agree(rest, slots.with_item_at(job.id, none), starts)
}

proof fn pushing_fills_a_slot(
  job: Job,
  rest: [Job],
  jobs: [Job],
  slots: [Slot?],
  starts: [Decoder],
) {
  require agree(rest, slots, starts), is_permutation(jobs, rest + [job])
  require job.id < slots.size, slots[job.id] is none

  claim agree(jobs, slots.with_item_at(job.id, slot_of(job, starts)), starts)
}

proof fn giving_up_empties_slots(
  jobs: [Job],
  kept: [Job],
  plan: Rota,
  starts: [Decoder],
  min_steps: Int,
) {
  require agree(jobs, plan.slots, starts)
  require is_permutation(kept, jobs.filter(job => job.steps() < min_steps))

  claim agree(kept, plan.after_giving_up(min_steps).slots, starts)

  slots = plan.after_giving_up(min_steps).slots
  prove every job in kept { jobs.has(job) and job.steps() < min_steps }

  unfold agree(kept, slots, starts)
}

proof fn a_turn_follows_the_rota(before: Job, job: Job, plan: Rota, starts: [Decoder]) {
  require before.has_come_from(starts), job.has_had_a_turn_since(before)
  require plan.stays_next(job.id, job.steps() - before.steps()),
    identical(plan.slots[job.id], slot_of(before, starts))

  spec later = plan.after(job.steps() - before.steps())

  claim job.has_come_from(starts) and later.spent == plan.spent + job.steps() - before.steps()
  claim if job.decoder.is_finished() {
    identical(later.slots, plan.slots.with_item_at(job.id, none))
      and later.finished == plan.finished + [Progress { id: job.id, steps: job.steps() }]
  } else {
    identical(later.slots, plan.slots.with_item_at(job.id, slot_of(job, starts)))
      and later.finished == plan.finished
  }

  start = starts[job.id].search
  taken = job.steps() - before.steps()
  after_in_parts(start, before.steps(), taken)
  was_unfinished(start, job.steps())
  if slot_of(before, starts) is some(slot) {
    rota.a_turn_is_single_steps(plan, job.id, slot, taken)
  }
}

// One iteration of the loop in `run`. The chosen lane's first job takes some steps, which make it
// `turned`. Then it leaves if it has finished, or else moves to its place, which gives
// `later_lanes`.
proof fn an_iteration_follows_the_rota(
  lanes: Lanes,
  choice: Choice,
  before: Job,
  turned: Job,
  later_lanes: Lanes,
  plan: Rota,
  starts: [Decoder],
) {
  spec jobs = lanes.items()
  spec later_jobs = later_lanes.items()
  spec lane = lanes.lane(choice.is_urgent)
  spec taken = turned.steps() - before.steps()
  spec has_left = turned.decoder.is_finished()
  spec later = plan.after(taken)

  require agree(jobs, plan.slots, starts), lanes.is_in_order(), lanes.allows(choice)
  require identical(lane.first, some(before)), before.has_come_from(starts)
  require turned.has_had_a_turn_since(before), taken <= choice.limit
  require identical(later_lanes.lane(not choice.is_urgent), lanes.lane(not choice.is_urgent))
  require later_lanes.lane(choice.is_urgent).is_in_order()
  require is_permutation(
    later_lanes.lane(choice.is_urgent).items(),
    if has_left { lane.behind_first() } else { lane.behind_first() + [turned] },
  )

  claim later_lanes.is_in_order()
  claim turned.has_come_from(starts) and agree(later_jobs, later.slots, starts)
  claim later.spent == plan.spent + taken
  claim later.finished
    == if has_left {
      plan.finished + [Progress { id: turned.id, steps: turned.steps() }]
    } else {
      plan.finished
    }

  claim later_jobs.sum(job => job.steps()) + (if has_left { turned.steps() } else { 0 })
    == jobs.sum(job => job.steps()) + taken
  claim every id: Int {
    later_jobs.count(job => job.id == id) + Int(has_left and turned.id == id)
      == jobs.count(job => job.id == id)
  }

  others = without_first(lanes, choice.is_urgent)
  prove is_permutation(others + [before], jobs)
  prove is_permutation(later_jobs, if has_left { others } else { others + [turned] })
  prove jobs.sum(job => job.steps()) == others.sum(job => job.steps()) + before.steps()

  // Without this, the claim on counts takes a long search.
  prove every id: Int {
    jobs.count(job => job.id == id) == others.count(job => job.id == id) + Int(before.id == id)
  }

  the_chosen_job_stays_next(lanes, choice, before, taken, plan, starts)
  popping_empties_a_slot(before, jobs, others, plan.slots, starts)
  a_turn_follows_the_rota(before, turned, plan, starts)
  emptied = plan.slots.with_item_at(turned.id, none)
  if not has_left {
    pushing_fills_a_slot(turned, others, later_jobs, emptied, starts)
  }
}

proof fn spare_budget_changes_nothing(plan: Rota, starts: [Decoder], used: Int, spare: Int) {
  require used >= 0, spare >= 0, agree([], plan.after(used).slots, starts)

  claim identical(plan.after(used + spare), plan.after(used))

  rota.an_idle_rota_stays_as_it_is(plan.after(used), spare)
  rota.budgets_add_up(plan, used, spare)
}

proof fn adding_fills_a_new_slot(
  job: Job,
  jobs: [Job],
  later_jobs: [Job],
  plan: Rota,
  starts: [Decoder],
) {
  require agree(jobs, plan.slots, starts), is_permutation(later_jobs, jobs + [job])
  require job.id == starts.size, job.steps() == 0, job.turn_end == job.turn_size

  spec later = plan.with_frame(job.decoder.search, job.turn_size, job.is_urgent)
  spec later_starts = starts + [job.decoder]

  claim agree(later_jobs, later.slots, later_starts)
}

spec fn job_progress(jobs: [Job], min_steps: Int) -> [Progress] {
  jobs
    .filter(job => job.steps() >= min_steps)
    .map(job => Progress { id: job.id, steps: job.steps() })
}

proof fn jobs_list_the_slots(jobs: [Job], plan: Rota, starts: [Decoder], min_steps: Int) {
  require agree(jobs, plan.slots, starts), min_steps >= 0

  spec listed = job_progress(jobs, min_steps)

  claim every id: Int { listed.count(frame => frame.id == id) <= 1 }
  claim every frame in listed { plan.waiting(min_steps).has(frame) }
  claim every frame in plan.waiting(min_steps) { listed.has(frame) }

  unfold agree(jobs, plan.slots, starts)
  prove every id: Int {
    listed.count(frame => frame.id == id) <= jobs.count(job => job.id == id)
  }

  prove every frame in plan.waiting(min_steps) { listed.has(frame) } by {
    rota.just_the_waiting_are_listed(plan, frame, min_steps)
    count_range(jobs, job => job.id == frame.id)
  }
}

proof fn sorted_reports_list_the_slots(
  jobs: [Job],
  unsorted: [Report],
  reports: [Report],
  plan: Rota,
  starts: [Decoder],
  min_steps: Int,
) {
  require agree(jobs, plan.slots, starts), min_steps >= 0
  require progress(unsorted) == job_progress(jobs, min_steps), is_permutation(reports, unsorted)
  require every i in 1..reports.size { reports[i - 1].id <= reports[i].id }

  claim progress(reports) == plan.waiting(min_steps)
  claim every i in 1..reports.size { reports[i - 1].id < reports[i].id }

  listed = progress(reports)
  jobs_list_the_slots(jobs, plan, starts, min_steps)
  prove is_permutation(listed, job_progress(jobs, min_steps))
  prove every id: Int {
    times_reported(unsorted, id) == progress(unsorted).count(frame => frame.id == id)
  }

  ids_rise(reports)
  rota.the_waiting_are_in_order(plan, min_steps)
  same_members_sorted(listed, plan.waiting(min_steps), (a, b) => a.id < b.id)
}

proof fn ids_rise(reports: [Report]) {
  require every i in 1..reports.size { reports[i - 1].id <= reports[i].id }
  require every id: Int { times_reported(reports, id) <= 1 }

  claim every i in 1..reports.size { reports[i - 1].id < reports[i].id } by {
    prove times_reported(reports, reports[i].id) <= 1
  }
}

proof fn slots_are_valid(jobs: [Job], plan: Rota, starts: [Decoder]) {
  require agree(jobs, plan.slots, starts)
  require every job in jobs {
    0 <= job.steps() < job.turn_end <= job.steps() + job.turn_size
      and job.is_in_first_turn() == (job.steps() < job.turn_size)
  }

  claim plan.is_valid()
}

// The rota's fairness, in terms of the reports that `decode_all` gets from `run` and `give_up`.
internal proof fn a_batch_is_fair(
  plan: Rota,
  turn_sizes: [Int],
  budget: Int,
  finished: [Report],
  dropped: [Report],
) {
  spec later = plan.after(budget)

  require plan.is_new(turn_sizes),
    progress(finished) == later.finished,
    progress(dropped) == later.waiting(0)
  require every report in finished + dropped { report.id < turn_sizes.size }

  claim every left in dropped {
    every report in finished + dropped {
      is_within_first_turn = report.effort.steps <= turn_sizes[report.id]
      is_within_a_turn = report.effort.steps <= left.effort.steps + turn_sizes[left.id]
      if left.effort.steps < turn_sizes[left.id] {
        is_within_first_turn and is_within_a_turn
      } else {
        is_within_first_turn or is_within_a_turn
      }
    }
  }

  rota.every_budget_is_shared_fairly(plan, budget)
  prove every at in 0..dropped.size { later.steps_of(dropped[at].id) == dropped[at].effort.steps }
}
