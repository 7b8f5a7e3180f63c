import ./code { layland_lushbaugh }
import ./samples { Sample, clean, corrupt, heard, hopeless }

fn Scheduler.add_sample(edit self, sample: Sample) -> Size {
  @add(layland_lushbaugh, sample.metric, sample.soft)
}

fn scheduler_of(frames: [Sample], steps_per_bit: StepsPerBit = 4) -> Scheduler {
  var scheduler = Scheduler.new(steps_per_bit)
  for sample in frames { _ = scheduler.add_sample(sample) }
  scheduler
}

fn ids(reports: [Report]) -> List<Size> { reports.map(report => report.id) }
fn steps(reports: [Report]) -> List<Int> { reports.map(report => report.effort.steps) }

// A frame of two bytes has 79 bits with its checksum and tail, so its turn is 316 steps.
test "a stubborn frame is paused after one turn, for an easy one" {
  var scheduler = scheduler_of([hopeless(2), clean("hi")])
  expect scheduler.run(316 + 78) == []
  expect scheduler.run(1)
    == [Report { id: 1, outcome: :released(copy "hi".bytes), effort: Effort { steps: 79 } }]

  [stubborn] = scheduler.unfinished() else panic("one frame is left")
  expect stubborn.id == 0 and stubborn.outcome == :unfinished and stubborn.effort.steps == 316
}

test "a long frame doesn't hold up a short one" {
  var scheduler = scheduler_of([hopeless(500), clean("hi")])
  expect ids(scheduler.run(79)) == [1]
}

test "a late frame goes ahead of those that have had turns" {
  var scheduler = scheduler_of([hopeless(2, 1), hopeless(2, 2)])
  expect scheduler.run(10_000) == []
  expect scheduler.add_sample(clean("hi")) == 2
  expect ids(scheduler.run(79)) == [2]
}

test "a tight budget finishes some frames, and doesn't just start them all" {
  var scheduler = scheduler_of(List.filled(10, clean("hi")))
  expect ids(scheduler.run(4 * 79 + 5)) == [0, 1, 2, 3]
  expect steps(scheduler.unfinished()) == [5, 0, 0, 0, 0, 0]
}

test "stubborn frames share the budget evenly" {
  var scheduler = scheduler_of([hopeless(2, 1), hopeless(2, 2), hopeless(2, 3)])
  expect scheduler.run(3 * 3160 + 400) == []
  expect steps(scheduler.unfinished()) == [3160 + 316, 3160 + 84, 3160]
}

test "a frame with a bad checksum is reported, and takes no more of the budget" {
  var scheduler = scheduler_of([corrupt()])
  expect scheduler.run(10_000).map(report => report.outcome) == [:bad_checksum]
  expect scheduler.run(10_000) == [] and scheduler.unfinished() == []
  expect scheduler.spent == 13 * 8 + 31
}

test "a frame that's refused changes nothing" {
  var scheduler = Scheduler.new()
  sample = clean("hi")
  expect scheduler.add(layland_lushbaugh, sample.metric, sample.soft[1..]) fails BadFrameSize { .. }
  expect scheduler.unfinished() == [] and scheduler.add_sample(sample) == 0
}

test "it makes no difference how a budget is split up" (seed: u32, budgets: List<u8>) {
  frames = List.filled_by(4, i => heard("faint"[..i], 1.5, Int(seed) + i))
  var in_parts = scheduler_of(frames, 1), at_once = scheduler_of(frames, 1)
  var reports = List<Report>()
  for budget in budgets { reports.append(in_parts.run(budget)) }
  expect reports == at_once.run(budgets.sum(budget => Int(budget)))
  expect in_parts.unfinished() == at_once.unfinished()
}
