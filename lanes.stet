// The jobs that are waiting, and which of them goes next.

part of scheduler

// Each lane keeps the usual order, so urgency only decides which lane's first job goes next.
type Lanes { urgent: Lane = Lane {}, others: Lane = Lane {} }

fn Lanes.is_empty(self) -> Bool { @urgent.is_empty() and @others.is_empty() }

fn Lanes.push(edit self, take job: Job) {
  if job.is_urgent { @urgent.push(job) } else { @others.push(job) }
}

fn Lanes.is_urgent_next(self) -> Bool {
  urgent = @urgent.first else return false
  other = @others.first else return true
  urgent.is_in_first_turn() or goes_before(urgent, other)
}

// These two go in no particular order.
fn Lanes.reports(self) -> List<Report> { @urgent.reports() + @others.reports() }

fn Lanes.into_list(take self) -> List<Job> {
  Lanes { urgent, others } = take self
  urgent.into_list() + others.into_list()
}

fn Lanes.shrink_to_fit(edit self) {
  @urgent.rest.shrink_to_fit()
  @others.rest.shrink_to_fit()
}

// Jobs in the order that they take their turns. The first is kept out of the heap, so that it's
// cheap to give it a few steps at a time, and to see which job comes second.
type Lane { first: Job? = none, rest: Heap<Job> = Heap() }

fn Lane.is_empty(self) -> Bool { @first is none }

fn Lane.push(edit self, take job: Job) {
  if edit @first is some(first) {
    @rest.push(if goes_before(job, first) { replace(edit first, job) } else { job }, goes_before)
  } else {
    @first = job
  }
}

fn Lane.drop_first(edit self) { @first = @rest.pop(goes_before) }

// Moves the first job to its place, which may be further back once it has ended a turn.
fn Lane.reorder(edit self) {
  if @first is some(first) and @rest.peek() is some(second) and goes_before(second, first) {
    job = @first.take() else never
    @first = @rest.replace_first(job, goes_before)
  }
}

fn Lane.reports(self) -> List<Report> {
  var reports = @rest.unordered().map(job => job.report())
  if @first is some(first) { reports.push(first.report()) }
  reports
}

fn Lane.into_list(take self) -> List<Job> {
  Lane { first, rest } = take self
  var jobs = rest.into_list()
  if take first is some(job) { jobs.push(job) }
  jobs
}

fn goes_before(a: Job, b: Job) -> Bool {
  if a.is_in_first_turn() != b.is_in_first_turn() { return a.is_in_first_turn() }
  a.turn_end < b.turn_end or (a.turn_end == b.turn_end and a.id < b.id)
}

// The claims use these definitions, which are never compiled.

spec fn Lanes.items(self) -> [Job] { @urgent.items() + @others.items() }

spec fn Lanes.is_in_order(self) -> Bool {
  @urgent.is_in_order()
    and @others.is_in_order()
    and (every job in @urgent.items() { job.is_urgent })
    and every job in @others.items() { not job.is_urgent }
}

spec fn Lane.items(self) -> [Job] {
  if @first is some(first) { @rest.items() + [first] } else { @rest.items() }
}

spec fn Lane.is_in_order(self) -> Bool {
  is_heap(@rest.items(), goes_before)
    and if @first is some(first) {
      is_minimum(first, @rest.items(), goes_before)
    } else {
      @rest.size == 0
    }
}
