// Jobs in the order that they take their turns. The first is kept out of the heap, so that it's
// cheap to give it a few steps at a time, and to see which job comes second.

import ./job { Job, Report, goes_before }
import ./job_heap { JobHeap }

// `first` is run where it is, and then `drop_first` or `reorder` puts the lane back in order.
internal type Lane { internal first: Job?, rest: JobHeap }

internal fn Lane.new() -> Lane { Lane { first: none, rest: JobHeap.new() } }

internal fn Lane.is_empty(self) -> Bool { @first is none }

internal fn Lane.size(self) -> Int {
  if @is_empty() { 0 } else { 1 + @rest.size() }
}

// The most steps that any job has had, or -1 if there's none.
internal fn Lane.most_steps(self) -> Int {
  first = @first else return -1
  max(first.steps(), @rest.overall().most_steps)
}

// The lowest ceiling of any job but the first, or the largest Int if there's none.
internal fn Lane.lowest_ceiling_behind_first(self) -> Int { @rest.overall().lowest_ceiling }

internal fn Lane.push(edit self, take job: Job) {
  claim if (old self).is_in_order() { @is_in_order() }
  claim is_permutation(@items(), (old self).items() + [old job])

  if edit @first is some(first) {
    @rest.push(if goes_before(job, first) { replace(edit first, job) } else { job })
  } else {
    @first = job
  }
}

internal fn Lane.drop_first(edit self) {
  claim if (old @rest).is_in_order() { @is_in_order() }
  claim is_permutation(@items(), old @rest.items())

  @first = @rest.pop()
}

// Moves the first job to its place, which may be further back once it has ended a turn.
internal fn Lane.reorder(edit self) {
  claim if (old @first) is not none and (old @rest).is_in_order() { @is_in_order() }
  claim is_permutation(@items(), (old self).items())

  if @first is some(first) and @rest.peek() is some(second) and goes_before(second, first) {
    job = @first.take() else never
    @first = @rest.replace_first(job)
  }
}

// These two add to a list, in no particular order.
internal fn Lane.add_reports_to(self, edit reports: List<Report>) {
  if @first is some(first) {
    @rest.add_reports_to(edit reports)
    reports.push(first.report())
  }
}

internal fn Lane.move_jobs_to(take self, edit jobs: List<Job>) {
  Lane { first, rest } = take self
  rest.move_jobs_to(edit jobs)
  if take first is some(job) { jobs.push(job) }
}

internal fn Lane.shrink_to_fit(edit self) { @rest.shrink_to_fit() }

// The claims use these definitions, which are never compiled.

internal spec fn Lane.behind_first(self) -> [Job] { @rest.items() }

internal spec fn Lane.items(self) -> [Job] {
  if @first is some(first) { @rest.items() + [first] } else { @rest.items() }
}

internal spec fn Lane.is_in_order(self) -> Bool {
  @rest.is_in_order()
    and if @first is some(first) {
      is_minimum(first, @rest.items(), goes_before)
    } else {
      @rest.size() == 0
    }
}
