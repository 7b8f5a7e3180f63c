// A binary heap of jobs, which also knows the most steps that any of them has had, and the lowest
// of their ceilings. Giving up and choosing a lane need those, and mustn't search a crowd for them.
//
// A running maximum or minimum wouldn't do, since it would take a search each time that its job
// left. So each place has the extremes of its own job and all those below it, and a change only has
// to mend one path. The library's Heap doesn't say which jobs it moves.

part proofs/job_heap

import ./job { Job, Report, goes_before, is_most_steps }

// The places below `at` are `2 * at + 1` and `2 * at + 2`.
internal type JobHeap { places: List<Place> }
type Place { job: Job, extremes: Extremes = Extremes {} }

// What's known of some jobs together. The defaults are for no jobs.
internal data Extremes { most_steps: Int = -1, lowest_ceiling: Int = Int.max_value() }

fn extremes_of(job: Job) -> Extremes {
  Extremes { most_steps: job.steps(), lowest_ceiling: job.ceiling() }
}

fn Extremes.merged(self, other: Extremes) -> Extremes {
  Extremes {
    most_steps: max(@most_steps, other.most_steps),
    lowest_ceiling: min(@lowest_ceiling, other.lowest_ceiling),
  }
}

internal fn JobHeap.new() -> JobHeap { JobHeap { places: [] } }

internal fn JobHeap.size(self) -> Size { @places.size }

// The extremes of all the jobs.
internal fn JobHeap.overall(self) -> Extremes {
  claim if @is_in_order() { result.are_of(@items()) }

  proof if @is_in_order() { the_top_has_the_extremes(self) }
  @extremes_at(0)
}

internal fn JobHeap.peek(self) -> read Job? { (try @places.first()).job }

internal fn JobHeap.push(edit self, take job: Job) {
  claim if (old self).is_in_order() { @is_in_order() }
  claim is_permutation(@items(), (old self).items() + [old job])

  @places.push(Place { job })
  @rise(@places.size - 1)
}

internal fn JobHeap.pop(edit self) -> Job? {
  claim if (old self).is_in_order() {
    @is_in_order() and identical(result, (old self).items().first())
  }

  claim (result is none) == ((old self).size() == 0)
  claim is_permutation(
    if result is some(job) { @items() + [job] } else { @items() },
    (old self).items(),
  )

  Place { job: last, .. } = try @places.pop()
  if @places.is_empty() { return last }
  prove identical(@items() + [last], (old self).items())
  @refresh_upward((@places.size - 1) / 2)  // That's the place that was above `last`.
  @replace_first(last)
}

// Returns the first job, and puts this one in the heap instead.
internal fn JobHeap.replace_first(edit self, take job: Job) -> Job {
  require @size() > 0

  claim if (old self).is_in_order() { @is_in_order() }
  claim identical(result, (old self).items()[0])
  claim is_permutation(@items() + [result], (old self).items() + [old job])

  first = replace(edit @places[0].job, job)
  @refresh(0)
  var at: Size = 0
  while 2 * at + 1 < @places.size {
    invariant is_permutation(@items() + [first], (old self).items() + [old job])
    invariant if (old self).is_in_order() { @is_fresh() and may_sink(@items(), at) }
    decreases @places.size - at

    (left, right) = (2 * at + 1, 2 * at + 2)
    is_right_first = right < @places.size and goes_before(@job_at(right), @job_at(left))
    child = if is_right_first { right } else { left }
    if not goes_before(@job_at(child), @job_at(at)) { break }

    @swap_with_child(at, child)
    at = child
  }

  first
}

// These two add to a list, in no particular order.
internal fn JobHeap.add_reports_to(self, edit reports: List<Report>) {
  claim reports == old reports + @items().map(job => job.report())

  for place in @places { reports.push(place.job.report()) }
}

internal fn JobHeap.move_jobs_to(take self, edit jobs: List<Job>) {
  claim identical(jobs, old jobs + (old self).items())

  for place in take @places { jobs.push(take place.job) }
}

internal fn JobHeap.shrink_to_fit(edit self) { @places.shrink_to_fit() }

// Moves a new job up to its place.
fn JobHeap.rise(edit self, start: Size) {
  require start < @places.size

  spec was_ready = (old self).is_fresh_except(start) and may_rise((old self).items(), start)

  claim if was_ready { @is_in_order() }
  claim is_permutation(@items(), (old self).items())

  var at = start
  while at > 0 {
    invariant if was_ready { @is_fresh_except(at) and may_rise(@items(), at) }
    decreases at

    parent = (at - 1) / 2
    if not goes_before(@job_at(at), @job_at(parent)) { break }

    @swap_jobs(parent, at)
    @refresh(at)
    at = parent
  }

  @refresh_upward(at)
}

// Refreshes the extremes here, and then in the places above. It stops at the first place where
// nothing changes, so that filling a heap seldom has to go far.
fn JobHeap.refresh_upward(edit self, start: Size) {
  require start < @places.size

  claim if (old self).is_fresh_except(start) { @is_fresh() }
  claim identical(@items(), (old self).items())

  var at = start
  while at > 0 {
    invariant if (old self).is_fresh_except(start) { @is_fresh_except(at) }
    decreases at

    if @places[at].extremes == @fresh_extremes(at) { return }
    @refresh(at)
    at = (at - 1) / 2
  }

  @refresh(0)
}

// The same jobs are still at or below `at`, so only the child's extremes change.
fn JobHeap.swap_with_child(edit self, at: Size, child: Size) {
  require 0 < child < @places.size, at == (child - 1) / 2

  claim identical(@items(), (old self).items().swapped(at, child))
  claim if (old self).is_fresh() { @is_fresh() }

  @swap_jobs(at, child)
  @refresh(child)
}

fn JobHeap.job_at(self, at: Size) -> read Job {
  require at < @places.size

  @places[at].job
}

fn JobHeap.swap_jobs(edit self, at: Size, other: Size) {
  require at < other < @places.size

  claim identical(@items(), (old self).items().swapped(at, other))

  @places.edit_two(at, other, (a, b) => swap(edit a.job, edit b.job))
}

fn JobHeap.refresh(edit self, at: Size) {
  require at < @places.size

  claim identical(@items(), (old self).items())

  @places[at].extremes = @fresh_extremes(at)
}

fn JobHeap.fresh_extremes(self, at: Size) -> Extremes {
  require at < @places.size

  extremes_of(@places[at].job).merged(@extremes_at(2 * at + 1)).merged(@extremes_at(2 * at + 2))
}

fn JobHeap.extremes_at(self, at: Int) -> Extremes { @places.get(at)?.extremes else Extremes {} }

// The claims use these definitions, which are never compiled.

internal spec fn JobHeap.items(self) -> [Job] { @places.map(place => place.job) }

internal spec fn JobHeap.is_in_order(self) -> Bool {
  is_heap(@items(), goes_before) and @is_fresh()
}

// Whether these are just the extremes of the jobs.
spec fn Extremes.are_of(self, jobs: [Job]) -> Bool {
  is_most_steps(@most_steps, jobs)
    and (every job in jobs { @lowest_ceiling <= job.ceiling() })
    and (@lowest_ceiling == Int.max_value() or any job in jobs { job.ceiling() == @lowest_ceiling })
}

// Whether every place's extremes are up to date.
spec fn JobHeap.is_fresh(self) -> Bool {
  every at in 0..@places.size { @places[at].extremes == @fresh_extremes(at) }
}

// The same, but this one place's may not be.
spec fn JobHeap.is_fresh_except(self, stale: Int) -> Bool {
  every at in 0..@places.size { at == stale or @places[at].extremes == @fresh_extremes(at) }
}

// Whether the jobs are in heap order, except that this one may belong higher up.
spec fn may_rise(jobs: [Job], at: Int) -> Bool {
  every i in 1..jobs.size {
    (i == at or not goes_before(jobs[i], jobs[(i - 1) / 2])) and passes_over(jobs, at, i)
  }
}

// The same, for a job that may belong lower down.
spec fn may_sink(jobs: [Job], at: Int) -> Bool {
  every i in 1..jobs.size {
    ((i - 1) / 2 == at or not goes_before(jobs[i], jobs[(i - 1) / 2])) and passes_over(jobs, at, i)
  }
}

// If `i` is just below `at`, whether it's in order with the job just above `at`.
spec fn passes_over(jobs: [Job], at: Int, i: Int) -> Bool {
  if 0 < at < i < jobs.size and (i - 1) / 2 == at { not goes_before(jobs[i], jobs[(at - 1) / 2]) }
}
