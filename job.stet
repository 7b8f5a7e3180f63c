// A frame that's waiting in a Scheduler. This has its turns, and all that orders it among other
// jobs.

import ./decoder { Decoder, Outcome }
import ./search { Effort, max_steps }

// `id` is what a Scheduler's `add` returned for the frame.
pub data Report { id: Size, outcome: Outcome, effort: Effort }

// `turn_end` is the decoder's step count at which its turn ends. A turn that the budget cuts short
// is carried on later, so it makes no difference how a budget is split up.
internal type Job {
  internal readonly id: Size,
  internal readonly is_urgent: Bool,
  internal readonly turn_size: Int,
  internal readonly turn_end: Int,
  internal readonly decoder: Decoder,
}
  claim 0 < @turn_size <= @turn_end
    and 0 <= @decoder.effort().steps < @turn_end <= @decoder.effort().steps + @turn_size
  claim @decoder.effort().steps <= max_steps
  claim (@turn_end == @turn_size) == (@decoder.effort().steps < @turn_size)

internal fn Job.new(id: Size, is_urgent: Bool, turn_size: Int, take decoder: Decoder) -> Job {
  require turn_size > 0, decoder.effort().steps == 0

  Job { id, is_urgent, turn_size, turn_end: turn_size, decoder }
}

internal fn Job.steps(self) -> Int { @decoder.effort().steps }

internal fn Job.is_in_first_turn(self) -> Bool { @turn_end == @turn_size }

// The order of the jobs in a lane. First turns come first, then the turn that ends soonest, and
// then the job that was added first.
internal fn goes_before(a: Job, b: Job) -> Bool {
  if a.is_in_first_turn() != b.is_in_first_turn() { return a.is_in_first_turn() }
  a.turn_end < b.turn_end or (a.turn_end == b.turn_end and a.id < b.id)
}

// While this job waits, no other job's later turn may take that one beyond this many steps.
internal fn Job.ceiling(self) -> Int {
  if @is_in_first_turn() { 0 } else { @steps() + @turn_size }
}

// Runs the rest of the job's turn, or `limit` steps if that's less. Returns the steps that it took.
internal fn Job.take_turn(edit self, limit: Size) -> Size {
  require not @decoder.is_finished(), 0 <= @steps() < @turn_end
  require 0 < limit <= max_steps - @steps()

  claim result == @steps() - (old self).steps()
  claim 0 < result <= limit
  claim @has_had_a_turn_since(old self)
  claim never allocates

  before = @steps()
  @decoder.run(min(@turn_end - before, limit))
  if @decoder.effort().steps == @turn_end { @turn_end += @turn_size }
  @steps() - before
}

internal fn Job.report(self) -> Report {
  Report { id: @id, outcome: @decoder.outcome(), effort: @decoder.effort() }
}

// The claims use these definitions, which are never compiled.

// Whether a report has just the effort and the outcome that its own frame reaches, if that takes as
// many steps alone and without a pause. `starts` has each frame's new decoder, by id.
internal spec fn Report.is_true(self, starts: [Decoder]) -> Bool {
  @id < starts.size and @is_true_of(starts[@id])
}

internal spec fn Report.is_true_of(self, start: Decoder) -> Bool {
  alone = start.search.after(@effort.steps) else return false
  @effort == alone.effort and @outcome.is_right_for(alone)
}

internal spec fn Job.has_come_from(self, starts: [Decoder]) -> Bool {
  @id < starts.size and @decoder.has_come_from(starts[@id])
}

// Whether this is `before` after some or all of its turn. Only a whole turn starts a new one.
internal spec fn Job.has_had_a_turn_since(self, before: Job) -> Bool {
  @id == before.id
    and @is_urgent == before.is_urgent
    and @turn_size == before.turn_size
    and before.steps() < @steps() <= before.turn_end
    and @turn_end
      == (if @steps() == before.turn_end { @steps() + @turn_size } else { before.turn_end })
    and identical(some(@decoder.search), before.decoder.search.after(@steps() - before.steps()))
}

// Whether this is the most steps that any of the jobs has had, or -1 if there are none.
internal spec fn is_most_steps(most: Int, jobs: [Job]) -> Bool {
  (every job in jobs { job.steps() <= most })
    and (most == -1 or any job in jobs { job.steps() == most })
}
