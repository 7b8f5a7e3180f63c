// The jobs that are waiting, and which of them goes next.
//
// The claims here, and in the layers below, say "if the jobs were in order". A `proved require`
// would be shorter, but one that calls ordinary code stops a user's program from proving
// `must not panic`, as test/add.sh shows.

import ./job { Job, Report, is_most_steps }
import ./lane { Lane }
import ./search { max_steps }

// Each lane keeps the usual order, so urgency only decides which lane's first job goes next.
internal type Lanes { internal readonly urgent: Lane, internal readonly others: Lane }

internal fn Lanes.new() -> Lanes { Lanes { urgent: Lane.new(), others: Lane.new() } }

internal fn Lanes.lane(self, is_urgent: Bool) -> edit Lane {
  if is_urgent { @urgent } else { @others }
}

internal fn Lanes.is_empty(self) -> Bool { @urgent.is_empty() and @others.is_empty() }

fn Lanes.size(self) -> Int { @urgent.size() + @others.size() }

internal fn Lanes.push(edit self, take job: Job) {
  claim if (old self).is_in_order() { @is_in_order() }
  claim is_permutation(@items(), (old self).items() + [old job])
  claim @items().sum(each => each.steps())
    == (old self).items().sum(each => each.steps()) + (old job).steps()
  claim every id: Int {
    @items().count(each => each.id == id)
      == (old self).items().count(each => each.id == id) + Int((old job).id == id)
  }

  if job.is_urgent { @urgent.push(job) } else { @others.push(job) }
}

// The lane whose first job goes next, and the most steps that it may take before the choice is made
// again. Its turn may end sooner.
internal data Choice { is_urgent: Bool, limit: Int = max_steps }

// The urgent job gets every step that's fair to the others. After its first turn, it has to wait
// for theirs, and can't pass any of their ceilings. Otherwise one false match could starve them.
internal fn Lanes.choose(self) -> Choice {
  claim result.limit > 0
  claim if @is_in_order() { @allows(result) }

  urgent = @urgent.first else return Choice { is_urgent: false }
  other = @others.first else return Choice { is_urgent: true }
  if urgent.is_in_first_turn() { return Choice { is_urgent: true } }
  if other.is_in_first_turn() { return Choice { is_urgent: false } }

  // The urgent job can take a step once its room below `other`'s ceiling is 1. Each step that
  // `other` takes adds 1 to that room, so `other` gets just the `1 - room` steps that bring it
  // there.
  room = other.ceiling() - urgent.steps()
  if room <= 0 { return Choice { is_urgent: false, limit: 1 - room } }

  // The ceilings behind `other` don't move as it runs, so if one of those holds the urgent job
  // back, `other` needs no limit.
  lowest = @others.lowest_ceiling_behind_first()
  if lowest <= urgent.steps() { return Choice { is_urgent: false } }
  Choice { is_urgent: true, limit: min(room, lowest - urgent.steps()) }
}

// The most steps that any job has had, or -1 if none is waiting.
internal fn Lanes.most_steps(self) -> Int {
  claim if @is_in_order() { is_most_steps(result, @items()) }

  max(@urgent.most_steps(), @others.most_steps())
}

// Reports the jobs, in no particular order.
internal fn Lanes.reports(self) -> List<Report> {
  claim if @is_in_order() { result == @items().map(job => job.report()) }

  if @is_empty() { return [] }
  var reports = List<Report>()
  reports.reserve(@size())
  @others.add_reports_to(edit reports)
  @urgent.add_reports_to(edit reports)
  reports
}

// Empties the lanes, and returns their jobs in no particular order.
internal fn Lanes.take_all(edit self) -> List<Job> {
  claim identical(result, (old self).items()) and identical(self, Lanes.new())

  var jobs = List<Job>()
  jobs.reserve(@size())
  Lanes { urgent, others } = replace(edit self, Lanes.new())
  others.move_jobs_to(edit jobs)
  urgent.move_jobs_to(edit jobs)
  jobs
}

internal fn Lanes.shrink_to_fit(edit self) {
  @urgent.shrink_to_fit()
  @others.shrink_to_fit()
}

// The claims use these definitions, which are never compiled.

internal spec fn Lanes.items(self) -> [Job] { @others.items() + @urgent.items() }

internal spec fn Lanes.is_in_order(self) -> Bool {
  @urgent.is_in_order()
    and @others.is_in_order()
    and (every job in @urgent.items() { job.is_urgent })
    and every job in @others.items() { not job.is_urgent }
}

// Whether the chosen job may take every step up to the limit. One that isn't urgent only may while
// the first urgent job is held back.
internal spec fn Lanes.allows(self, choice: Choice) -> Bool {
  urgent = @urgent.first else return not choice.is_urgent
  if urgent.is_in_first_turn() { return choice.is_urgent }
  if choice.is_urgent {
    return every job in @others.items() {
      not job.is_in_first_turn() and urgent.steps() + choice.limit <= job.steps() + job.turn_size
    }
  }

  other = @others.first else return false
  other.is_in_first_turn()
    or other.steps() + choice.limit - 1 + other.turn_size <= urgent.steps()
    or any job in @others.behind_first() { job.steps() + job.turn_size <= urgent.steps() }
}
