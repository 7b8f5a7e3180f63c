// The jobs that are waiting, and which of them goes next.
//
// The claims here say "if the jobs were in order". A `proved require` would be shorter, but one
// that calls ordinary code stops a user's program from proving `must not panic`, as test/add.sh
// shows.

part of scheduler

// Each lane keeps the usual order, so urgency only decides which lane's first job goes next.
type Lanes { urgent: Lane = Lane {}, others: Lane = Lane {} }

fn Lanes.is_empty(self) -> Bool { @urgent.is_empty() and @others.is_empty() }

fn Lanes.push(edit self, take job: Job) {
  claim if (old self).is_in_order() { @is_in_order() }
  claim is_permutation(@items(), (old self).items() + [old job])
  claim @items().sum(each => each.steps())
    == (old self).items().sum(each => each.steps()) + (old job).steps()
  claim every id: Int {
    @items().count(each => each.id == id)
      == (old self).items().count(each => each.id == id) + Int((old job).id == id)
  }

  if job.is_urgent { @urgent.push(job) } else { @others.push(job) }
}

// The lane whose first job goes next, and the most steps that it may take before the choice is made
// again. Its turn may end sooner.
type Choice { is_urgent: Bool, limit: Int = max_steps }

// The urgent job gets every step that's fair to the others. After its first turn, it has to wait
// for theirs, and can't pass any of their ceilings. Otherwise one false match could starve them.
fn Lanes.choose(self) -> Choice {
  claim result.limit > 0
  claim if @is_in_order() { @allows(result) }

  urgent = @urgent.first else return Choice { is_urgent: false }
  other = @others.first else return Choice { is_urgent: true }
  if urgent.is_in_first_turn() { return Choice { is_urgent: true } }
  if other.is_in_first_turn() { return Choice { is_urgent: false } }

  // Each step that `other` takes raises its own ceiling, but not those of the jobs behind it.
  room = other.ceiling() - urgent.steps()
  if room <= 0 { return Choice { is_urgent: false, limit: 1 - room } }
  lowest = @others.rest.overall().lowest_ceiling
  if lowest <= urgent.steps() { return Choice { is_urgent: false } }
  Choice { is_urgent: true, limit: min(room, lowest - urgent.steps()) }
}

// The most steps that any job has had, or -1 if none is waiting.
fn Lanes.most_steps(self) -> Int {
  claim if @is_in_order() { is_most_steps(result, @items()) }

  max(@urgent.most_steps(), @others.most_steps())
}

// These two go in no particular order.
fn Lanes.reports(self) -> List<Report> {
  claim if @is_in_order() { result == @items().map(job => job.report()) }

  var reports = @others.reports()
  if not @urgent.is_empty() { reports.append(@urgent.reports()) }
  reports
}

fn Lanes.into_list(take self) -> List<Job> {
  claim if (old self).is_in_order() { identical(result, (old self).items()) }

  Lanes { urgent, others } = take self
  var jobs = others.into_list()
  if not urgent.is_empty() { jobs.append(urgent.into_list()) }
  jobs
}

fn Lanes.shrink_to_fit(edit self) {
  @urgent.rest.shrink_to_fit()
  @others.rest.shrink_to_fit()
}

// Jobs in the order that they take their turns. The first is kept out of the heap, so that it's
// cheap to give it a few steps at a time, and to see which job comes second.
type Lane { first: Job? = none, rest: JobHeap = JobHeap {} }

fn Lane.is_empty(self) -> Bool { @first is none }

fn Lane.most_steps(self) -> Int {
  first = @first else return -1
  max(first.steps(), @rest.overall().most_steps)
}

fn Lane.push(edit self, take job: Job) {
  claim if (old self).is_in_order() { @is_in_order() }
  claim is_permutation(@items(), (old self).items() + [old job])

  if edit @first is some(first) {
    @rest.push(if goes_before(job, first) { replace(edit first, job) } else { job })
  } else {
    @first = job
  }
}

fn Lane.drop_first(edit self) {
  claim if (old @rest).is_in_order() { @is_in_order() }
  claim is_permutation(@items(), old @rest.items())

  @first = @rest.pop()
}

// Moves the first job to its place, which may be further back once it has ended a turn.
fn Lane.reorder(edit self) {
  claim if (old @first) is not none and (old @rest).is_in_order() { @is_in_order() }
  claim is_permutation(@items(), (old self).items())

  if @first is some(first) and @rest.peek() is some(second) and goes_before(second, first) {
    job = @first.take() else never
    @first = @rest.replace_first(job)
  }
}

fn Lane.reports(self) -> List<Report> {
  first = @first else return []
  rest = @rest.places
  List.filled_by(rest.size + 1, at => if at < rest.size {
    rest[at].job.report()
  } else {
    first.report()
  })
}

fn Lane.into_list(take self) -> List<Job> {
  Lane { first, rest } = take self
  var jobs = rest.into_list()
  if take first is some(job) { jobs.push(job) }
  jobs
}

// The claims use these definitions, which are never compiled.

spec fn Lanes.items(self) -> [Job] { @others.items() + @urgent.items() }

spec fn Lanes.is_in_order(self) -> Bool {
  @urgent.is_in_order()
    and @others.is_in_order()
    and (every job in @urgent.items() { job.is_urgent })
    and every job in @others.items() { not job.is_urgent }
}

// Whether the chosen job may take every step up to the limit. One that isn't urgent only may while
// the first urgent job is held back.
spec fn Lanes.allows(self, choice: Choice) -> Bool {
  urgent = @urgent.first else return not choice.is_urgent
  if urgent.is_in_first_turn() { return choice.is_urgent }
  if choice.is_urgent {
    return every job in @others.items() {
      not job.is_in_first_turn() and urgent.steps() + choice.limit <= job.steps() + job.turn_size
    }
  }

  other = @others.first else return false
  other.is_in_first_turn()
    or other.steps() + choice.limit - 1 + other.turn_size <= urgent.steps()
    or any job in @others.rest.items() { job.steps() + job.turn_size <= urgent.steps() }
}

spec fn Lane.items(self) -> [Job] {
  if @first is some(first) { @rest.items() + [first] } else { @rest.items() }
}

spec fn Lane.is_in_order(self) -> Bool {
  @rest.is_in_order()
    and if @first is some(first) {
      is_minimum(first, @rest.items(), goes_before)
    } else {
      @rest.places.size == 0
    }
}
