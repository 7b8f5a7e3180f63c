// Shares a budget of steps among frames, so that the easy ones finish first.
//
// Nobody can tell how hard a frame is without searching it, but the longer that one has resisted,
// the longer it's likely to go on. So frames get turns, and the next turn goes to the frame that
// will have had the fewest steps by the end of it. But first turns come before all others, or short
// stubborn frames could starve a long easy one. A turn is in proportion to its frame's length, and
// is enough for a clean frame to finish. With shorter turns, a tight budget could be spread so
// thinly that nothing finished.
//
// A Receiver's frames may be urgent. Those go ahead of the others, as far as lanes.stet allows.
//
// The queue has layers, each of which only uses the next: lanes.stet chooses between two lanes,
// lane.stet keeps one in order, and job_heap.stet holds all but its first job. job.stet has the
// order itself.

part proofs/scheduler

import ./code { Code }
import ./decoder { BadFrameSize, Decoder }
import ./frame
import ./job { Job, Report }
import ./lanes { Choice, Lanes }
import ./metric { Metric }
import ./rota { Progress, Rota, Slot }
import ./search { after_in_parts, max_steps, was_unfinished }

// The steps in a turn, for each bit of a frame's message and tail. A clean frame needs one.
pub type StepsPerBit = u16 where it >= 1

pub type Scheduler {
  internal readonly steps_per_bit: StepsPerBit,
  waiting: Lanes,

  // How many frames have been added.
  pub readonly next_id: Size = 0,

  // The steps that all frames have taken, including those that have left.
  pub readonly spent: Int = 0,

  // Each frame's decoder as it was before its first step, by id. It takes no memory.
  internal readonly starts: ProofOnly<List<Decoder>> = proof_only([]),

  // Where the plain scheduler in rota.stet has got to. It takes no memory either.
  internal readonly plan: ProofOnly<Rota> = proof_only(Rota { slots: [], finished: [], spent: 0 }),
}
  claim every job in @waiting.items() { not job.decoder.is_finished() and job.steps() <= @spent }
  claim 0 <= @spent and @spent == @plan.spent and @starts.size == @next_id
  claim every job in @waiting.items() { job.has_come_from(@starts) }
  claim @waiting.is_in_order() and agree(@waiting.items(), @plan.slots, @starts)
  claim every pub method except [add, add_with_urgency] { identical(@starts, old @starts) }
  claim every pub method { @steps_per_bit == old @steps_per_bit }

pub fn Scheduler.new(steps_per_bit: StepsPerBit = 4) -> Scheduler {
  claim result.spent == 0 and result.waiting_steps() == 0
  claim result.is_idle() and result.next_id == 0
  claim result.steps_per_bit == steps_per_bit
  claim result.plan.slots.size == 0 and result.plan.finished.size == 0

  Scheduler { steps_per_bit, waiting: Lanes.new() }
}

// Queues a frame and returns its id. Ids count up from 0.
pub fn Scheduler.add(edit self, code: Code, metric: Metric, soft: [i8]) -> Size fails BadFrameSize {
  require @next_id < Size.largest()

  claim fails == (frame.message_size(code, soft.size) is none)
  claim if fails { identical(self, old self) }
  claim if succeeds {
    @has_added_since(old self, result, code, metric, soft, is_urgent: false)
  }

  @add_with_urgency(code, metric, soft, is_urgent: false)
}

// The same, for a frame that may be urgent. Only a Receiver has those.
internal fn Scheduler.add_with_urgency(
  edit self,
  code: Code,
  metric: Metric,
  soft: [i8],
  is_urgent: Bool,
) -> Size fails BadFrameSize {
  require @next_id < Size.largest()

  claim fails == (frame.message_size(code, soft.size) is none)
  claim if fails { identical(self, old self) }
  claim if succeeds {
    @has_added_since(old self, result, code, metric, soft, is_urgent)
  }

  decoder = Decoder.new(code, metric, soft)
  id = @next_id
  turn_size = Int(@steps_per_bit) * (soft.size / 2)
  @next_id += 1
  @starts = proof_only(@starts + [decoder])
  @plan = proof_only(@plan.with_frame(decoder.search, turn_size, is_urgent))
  job = Job.new(id, is_urgent, turn_size, decoder)
  spec added = job
  @waiting.push(job)
  proof adding_fills_a_new_slot(
    added,
    (old @waiting).items(),
    @waiting.items(),
    old @plan,
    old @starts,
  )
  id
}

// Takes `budget` steps, or fewer if every frame finishes. Returns the frames that finished, in the
// order that they did. The others are paused, and the next call resumes them.
pub fn Scheduler.run(edit self, budget: Size) -> List<Report> {
  require @spent + budget <= max_steps

  claim 0 <= @spent - old @spent <= budget
  claim @spent == old @spent + budget or @is_idle()

  // Every step that any frame takes is counted in `spent`.
  claim total_steps(result) + @waiting_steps() == (old self).waiting_steps() + @spent - old @spent

  // A frame is either reported or still waiting, and only a finished one is reported.
  claim every id: Int {
    times_reported(result, id) + @times_waiting(id) == (old self).times_waiting(id)
  }

  claim every report in result { report.outcome is not :unfinished }
  claim every report in result { report.is_true(@starts) }

  // It does just what the plain scheduler does, and reports the same frames in the same order.
  claim identical(@plan, (old @plan).after(budget))
  claim @plan.finished == old @plan.finished + progress(result)

  // No frame takes a step beyond its first turn while another is waiting in its first turn.
  claim @plan.puts_first_turns_first_since(old @plan)

  // No frame is run more than one of a waiting frame's turns ahead of it, except that a first turn
  // may pass a frame that has had its own, and an urgent first turn may pass one that isn't urgent.
  claim @plan.is_fair_since(old @plan)

  // While an urgent frame is in its first turn, only urgent frames take steps.
  claim @plan.puts_urgent_frames_first_since(old @plan)

  proof slots_are_valid(@waiting.items(), @plan, @starts)
  proof rota.every_budget_is_shared_fairly(@plan, budget)
  var finished = List<Report>(), left = budget
  while left > 0 {
    invariant left <= budget and @spent == old @spent + budget - left
    invariant total_steps(finished) + @waiting_steps() == (old self).waiting_steps() + budget - left

    // No frame has been lost.
    invariant every id: Int {
      times_reported(finished, id) + @times_waiting(id) == (old self).times_waiting(id)
    }

    // Each report so far is true of its frame.
    invariant every report in finished { report.is_true(@starts) }

    // The lanes hold just the plain scheduler's frames.
    invariant @waiting.is_in_order() and agree(@waiting.items(), @plan.slots, @starts)
    invariant identical(@plan, (old @plan).after(budget - left)) and @spent == @plan.spent

    // The same frames have finished in both, in the same order.
    invariant @plan.finished == old @plan.finished + progress(finished)
    decreases left

    spec lanes = @waiting
    choice = @waiting.choose()
    edit lane = @waiting.lane(choice.is_urgent)
    edit job = lane.first else break
    spec before = job
    prove before.has_come_from(@starts)  // Without this, the lemma below takes a long search.
    taken = job.take_turn(min(left, choice.limit))
    spec turned = job
    left -= taken
    @spent += taken
    if job.decoder.is_finished() {
      finished.push(job.report())
      lane.drop_first()
    } else {
      lane.reorder()
    }

    proof an_iteration_follows_the_rota(lanes, choice, before, turned, @waiting, @plan, @starts)
    proof rota.budgets_add_up(old @plan, budget - left - taken, taken)
    @plan = proof_only(@plan.after(taken))
  }

  proof if left > 0 {
    spare_budget_changes_nothing(old @plan, @starts, budget - left, left)
  }

  finished
}

// Whether no frame is waiting.
pub fn Scheduler.is_idle(self) -> Bool { @waiting.is_empty() }

// Reports the frames that are still waiting, in order of their ids.
pub fn Scheduler.unfinished(self) -> List<Report> {
  claim every id: Int { times_reported(result, id) == @times_waiting(id) }
  claim every report in result { report.outcome is :unfinished }
  claim every report in result { report.is_true(@starts) }
  claim progress(result) == @plan.waiting(0)

  var reports = @waiting.reports()
  spec unsorted = reports
  prove every id: Int { times_reported(unsorted, id) == @times_waiting(id) }
  reports.sort_by(report => report.id)
  proof sorted_reports_list_the_slots(@waiting.items(), unsorted, reports, @plan, @starts, 0)
  reports
}

// Drops the waiting frames that have had at least `min_steps`, which by default is all of them.
// Reports them as unfinished, in order of their ids. A station that keeps adding frames needs this,
// since a frame of pure noise would otherwise wait forever. Too low a number drops long frames that
// are clean, and too high a one may never be reached, so see "Giving up" in README.md.
pub fn Scheduler.give_up(edit self, min_steps: Size = 0) -> List<Report> {
  claim total_steps(result) + @waiting_steps() == (old self).waiting_steps()
  claim every id: Int {
    times_reported(result, id) + @times_waiting(id) == (old self).times_waiting(id)
  }

  claim every report in result { report.outcome is :unfinished and report.is_true(@starts) }

  // It drops just the frames that the plain scheduler does, and lists them in the same order.
  claim identical(@plan, (old @plan).after_giving_up(min_steps))
  claim progress(result) == (old @plan).waiting(min_steps)

  // These follow from the two above, but `decode_all`'s proof needs them spelled out.
  claim if min_steps == 0 { @is_idle() }
  claim every at in 1..result.size { result[at - 1].id < result[at].id }

  if @waiting.most_steps() < min_steps { return [] }

  var dropped = List<Report>()
  jobs = @waiting.take_all()
  spec all_jobs = jobs
  for at, job in take jobs {
    invariant total_steps(dropped) + @waiting_steps() == all_jobs[..at].sum(job => job.steps())
    invariant if min_steps == 0 { @waiting.items().size == 0 }
    invariant every id: Int {
      times_reported(dropped, id) + @times_waiting(id) == all_jobs[..at].count(job => job.id == id)
    }

    invariant every report in dropped { report.outcome is :unfinished and report.is_true(@starts) }
    invariant progress(dropped) == job_progress(all_jobs[..at], min_steps)
    invariant @waiting.is_in_order()
    invariant is_permutation(
      @waiting.items(),
      all_jobs[..at].filter(job => job.steps() < min_steps),
    )

    if job.steps() >= min_steps { dropped.push(job.report()) } else { @waiting.push(job) }
  }

  proof giving_up_empties_slots(all_jobs, @waiting.items(), @plan, @starts, min_steps)
  @plan = proof_only(@plan.after_giving_up(min_steps))
  spec unsorted = dropped
  dropped.sort_by(report => report.id)
  proof sorted_reports_list_the_slots(all_jobs, unsorted, dropped, old @plan, @starts, min_steps)
  dropped
}

// Frees the queue's spare places.
internal fn Scheduler.shrink_to_fit(edit self) {
  claim identical(self, old self)

  @waiting.shrink_to_fit()
}

// The claims above use these definitions, which are never compiled.

// Whether just this frame has been queued, with the next id, and no frame has taken a step.
spec fn Scheduler.has_added_since(
  self,
  earlier: Scheduler,
  id: Int,
  code: Code,
  metric: Metric,
  soft: [i8],
  is_urgent: Bool,
) -> Bool {
  id == earlier.next_id
    and @next_id == id + 1
    and @spent == earlier.spent
    and @waiting_steps() == earlier.waiting_steps()
    and (every other: Int {
      @times_waiting(other) == earlier.times_waiting(other) + Int(other == id)
    })
    and soft.size <= 1 << 48
    and Decoder.new(code, metric, soft) returns start
    and identical(@starts, earlier.starts + [start])
    and identical(
      @plan,
      earlier.plan.with_frame(start.search, @steps_per_bit * soft.size / 2, is_urgent),
    )
}

internal spec fn progress(reports: [Report]) -> [Progress] {
  reports.map(report => Progress { id: report.id, steps: report.effort.steps })
}

pub spec fn total_steps(reports: [Report]) -> Int { reports.sum(report => report.effort.steps) }

pub spec fn Scheduler.waiting_steps(self) -> Int { @waiting.items().sum(job => job.steps()) }

pub spec fn times_reported(reports: [Report], id: Int) -> Int {
  reports.count(report => report.id == id)
}

pub spec fn Scheduler.times_waiting(self, id: Int) -> Int {
  @waiting.items().count(job => job.id == id)
}
