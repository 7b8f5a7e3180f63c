import ./code { layland_lushbaugh }
import ./samples {
  add_sample, clean, corrupt, dump, heard, hopeless, noiseless, scheduler_of, silent,
}
import ./search { Effort }

fn ids(reports: [Report]) -> List<Size> { reports.map(report => report.id) }
fn steps(reports: [Report]) -> List<Int> { reports.map(report => report.effort.steps) }

// A frame of two bytes has 79 bits with its checksum and tail, so its turn is 316 steps.
test "a stubborn frame is paused after one turn, for an easy one" {
  var scheduler = scheduler_of([hopeless(2), clean("hi")])
  expect scheduler.run(316 + 78) == []
  expect scheduler.run(1)
    == [Report { id: 1, outcome: :released(copy "hi".bytes), effort: Effort { steps: 79 } }]

  [stubborn] = scheduler.unfinished() else panic("one frame is left")
  expect stubborn.id == 0 and stubborn.outcome == :unfinished and stubborn.effort.steps == 316
}

test "a long frame doesn't hold up a short one" {
  var scheduler = scheduler_of([hopeless(500), clean("hi")])
  expect ids(scheduler.run(79)) == [1]
}

test "a late frame goes ahead of those that have had turns" {
  var scheduler = scheduler_of([hopeless(2, 1), hopeless(2, 2)])
  expect scheduler.run(10_000) == []
  expect add_sample(edit scheduler, clean("hi")) == 2
  expect ids(scheduler.run(79)) == [2]
}

test "a long easy frame finishes while short stubborn ones keep arriving" {
  var scheduler = scheduler_of([noiseless(dump(1000))])
  for _ in 0..5 {
    _ = add_sample(edit scheduler, silent(8))
    expect scheduler.run(2000) == []
  }

  _ = add_sample(edit scheduler, silent(8))
  expect scheduler.run(2000)
    == [Report { id: 0, outcome: :released(dump(1000)), effort: Effort { steps: 8063 } }]
  expect ids(scheduler.unfinished()) == [1, 2, 3, 4, 5, 6]
  expect steps(scheduler.unfinished()) == [1016, 889, 508, 508, 508, 508]
}

// A frame of eight bytes has turns of 508 steps, so 10,000 is partway through its twentieth.
test "a first turn interrupts a later one" {
  var scheduler = scheduler_of([silent(8)])
  expect scheduler.run(10_000) == []
  _ = add_sample(edit scheduler, noiseless(dump(1000)))
  expect scheduler.run(8063)
    == [Report { id: 1, outcome: :released(dump(1000)), effort: Effort { steps: 8063 } }]
  expect steps(scheduler.unfinished()) == [10_000]

  // The interrupted turn carries on, and the frame ends up as if it had never been paused.
  var alone = silent(8).decoder()
  alone.run(10_200)
  expect scheduler.run(200) == []
  expect scheduler.unfinished().map(report => report.effort) == [alone.effort()]
}

test "a tight budget finishes some frames, and doesn't just start them all" {
  var scheduler = scheduler_of(List.filled(10, clean("hi")))
  expect ids(scheduler.run(4 * 79 + 5)) == [0, 1, 2, 3]
  expect steps(scheduler.unfinished()) == [5, 0, 0, 0, 0, 0]
}

test "stubborn frames share the budget evenly" {
  var scheduler = scheduler_of([hopeless(2, 1), hopeless(2, 2), hopeless(2, 3)])
  expect scheduler.run(3 * 3160 + 400) == []
  expect steps(scheduler.unfinished()) == [3160 + 316, 3160 + 84, 3160]
}

test "a frame with a bad checksum is reported, and takes no more of the budget" {
  var scheduler = scheduler_of([corrupt()])
  expect scheduler.run(10_000).map(report => report.outcome) == [:bad_checksum]
  expect scheduler.run(10_000) == [] and scheduler.unfinished() == []
  expect scheduler.spent == 13 * 8 + 31
}

test "a frame that's refused changes nothing" {
  var scheduler = Scheduler.new()
  sample = clean("hi")
  expect scheduler.add(layland_lushbaugh, sample.metric, sample.soft[1..]) fails BadFrameSize { .. }
  expect scheduler.unfinished() == [] and add_sample(edit scheduler, sample) == 0
}

test "it makes no difference how a budget is split up" (seed: u32, budgets: List<u8>) {
  frames = List.filled_by(4, i => heard("faint"[..i + 1], 1.5, Int(seed) + i))
  var in_parts = scheduler_of(frames, steps_per_bit: 1), at_once = copy in_parts
  var reports = List<Report>()
  for budget in budgets { reports.append(in_parts.run(budget)) }
  expect reports == at_once.run(budgets.sum(budget => Int(budget)))
  expect in_parts.unfinished() == at_once.unfinished()
}

test "giving up drops just the frames that have had enough steps" {
  var scheduler = scheduler_of([hopeless(2, 1), hopeless(2, 2), hopeless(2, 3)])
  _ = scheduler.run(316 + 100)
  expect scheduler.give_up(317) == []
  expect steps(scheduler.give_up(100)) == [316, 100]
  expect scheduler.give_up() == [Report { id: 2, outcome: :unfinished, effort: Effort {} }]
  expect scheduler.unfinished() == [] and scheduler.spent == 416
}

test "the largest budget and the longest turn can be given again and again" {
  var scheduler = Scheduler.new(u16.max_value())
  for id in 0..200 {
    _ = add_sample(edit scheduler, clean("hi"))
    expect ids(scheduler.run(Size.largest())) == [id]
  }

  expect scheduler.spent == 200 * 79
}

test "an urgent frame interrupts a shorter one, which has the rest of its turn afterwards" {
  var scheduler = scheduler_of([silent(8), silent(8)])
  expect scheduler.run(300) == []
  _ = add_sample(edit scheduler, noiseless(dump(64)), is_urgent: true)
  expect ids(scheduler.run(575)) == [2] and steps(scheduler.unfinished()) == [300, 0]
  expect scheduler.run(400) == [] and steps(scheduler.unfinished()) == [508, 192]
}

// A frame of 64 bytes has turns of 2,300 steps.
test "a stubborn urgent frame is paused after one turn, for an easy one that isn't urgent" {
  var scheduler = scheduler_of([clean("hi")])
  _ = add_sample(edit scheduler, silent(64), is_urgent: true)
  expect scheduler.run(2300) == [] and steps(scheduler.unfinished()) == [0, 2300]
  expect ids(scheduler.run(79)) == [0]
}

test "an urgent frame interrupts a later turn, until it's one of that frame's turns ahead" {
  var scheduler = scheduler_of([silent(8)])
  expect scheduler.run(2400) == []
  _ = add_sample(edit scheduler, silent(64), is_urgent: true)
  expect scheduler.run(2400 + 508) == [] and steps(scheduler.unfinished()) == [2400, 2908]
  expect scheduler.run(1) == [] and steps(scheduler.unfinished()) == [2401, 2908]
  expect scheduler.run(10_001) == [] and steps(scheduler.unfinished()) == [7401, 7909]
}

// Frame 1 is the next of those that aren't urgent, but frame 0 has the lower ceiling, at 4,700.
test "an urgent frame is held by the lowest ceiling, whichever frame has it" {
  var scheduler = scheduler_of([silent(64)])
  expect scheduler.run(2400) == []
  _ = add_sample(edit scheduler, silent(8))
  expect scheduler.run(4400) == [] and steps(scheduler.unfinished()) == [2400, 4400]
  _ = add_sample(edit scheduler, silent(8), is_urgent: true)
  expect scheduler.run(4700) == [] and steps(scheduler.unfinished()) == [2400, 4400, 4700]
  expect scheduler.run(173) == [] and steps(scheduler.unfinished()) == [2401, 4572, 4700]
}

// A plain scheduler, which chooses a frame afresh for every step.
data Entry { id: Size, is_urgent: Bool, turn: Int, decoder: Decoder }
data Model { entries: List<Entry> = [], added: Size = 0, spent: Int = 0 }

fn Entry.report(self) -> Report {
  Report { id: @id, outcome: @decoder.outcome(), effort: @decoder.effort() }
}

// First turns come first, then the turn that ends soonest, and then the earliest frame.
fn Entry.rank(self) -> (Bool, Int, Size) {
  turns_had = @decoder.effort().steps / @turn
  (turns_had > 0, (turns_had + 1) * @turn, @id)
}

// Rule 5 in NOTES.md, for this frame's next step.
fn Model.is_fair_to_run(self, entry: Entry) -> Bool {
  steps = entry.decoder.effort().steps + 1
  steps <= entry.turn or @entries.all(waiting => {
    had = waiting.decoder.effort().steps
    had >= waiting.turn and steps <= had + waiting.turn
  })
}

// The first urgent frame goes next if that's fair, and otherwise the first of the others.
fn Model.next(self) -> Size? {
  at = try @entries.find_min_by(entry => (not entry.is_urgent, entry.rank()))
  if @is_fair_to_run(@entries[at]) { return at }
  @entries.find_min_by(entry => (entry.is_urgent, entry.rank()))
}

fn Model.run(edit self, budget: Size) -> List<Report> {
  var finished = List<Report>()
  for _ in 0..budget {
    at = @next() else break
    @entries[at].decoder.run(1)
    @spent += 1
    if @entries[at].decoder.is_finished() { finished.push(@entries.remove(at).report()) }
  }

  finished
}

type Strength = strong | faint | fainter | lost
type Action = add(Strength, u8) | add_urgent(Strength, u8) | run(u8) | give_up(u8)
type Actions = List<Action> where it.size <= 30

test "it agrees with a plain scheduler" (actions: Actions, is_patient: Bool) {
  may_be_urgent = each(false, true)
  steps_per_bit = if is_patient { u16(3) } else { u16(1) }
  var scheduler = Scheduler.new(steps_per_bit), model = Model {}
  for action in actions {
    match action {
      :add(strength, seed) | :add_urgent(strength, seed) => {
        is_urgent = may_be_urgent and action is :add_urgent(_, _)
        size = [1, 2, 3, 10, 24][Int(seed) % 5]
        sample = heard(List.filled(size, seed), [9.0, 2.5, 1.0, -8.0][Int(strength)], seed)
        id = add_sample(edit scheduler, sample, is_urgent)
        expect id == model.added
        turn = Int(steps_per_bit) * (8 * size + 32 + 31)
        model.entries.push(Entry { id, is_urgent, turn, decoder: sample.decoder() })
        model.added += 1
      }
      :run(n) => expect scheduler.run(3 * Int(n)) == model.run(3 * Int(n))
      :give_up(n) => {
        reports = model.entries.map(entry => entry.report())
        expect scheduler.give_up(n) == reports.filter(report => report.effort.steps >= n)
        model.entries.retain(entry => entry.decoder.effort().steps < n)
      }
    }

    expect scheduler.unfinished() == model.entries.map(entry => entry.report())
    expect scheduler.spent == model.spent
  }
}

// Each arrival is a frame's length, whether it's easy, and the steps to run before the next one.
type Arrivals = List<(u8, Bool, u8)> where it.size <= 8

// This watches who gets each step, and has no view on whose turn it should be.
test "no frame goes beyond its first turn while another waits in its own" (arrivals: Arrivals) {
  var scheduler = Scheduler.new(1), turns = List<Int>()
  for (length, is_easy, pause) in arrivals {
    size = 1 + Int(length) % 40
    sample = if is_easy { noiseless(dump(size)) } else { silent(size) }
    _ = add_sample(edit scheduler, sample)
    turns.push(sample.soft.size / 2)
    for _ in 0..2 * Int(pause) {
      before = scheduler.unfinished()
      after = scheduler.run(1) + scheduler.unfinished()
      if before.any(report => report.effort.steps < turns[report.id]) {
        [moved] = after.filter(report => not before.has(report)) else panic("one frame has moved")
        expect moved.effort.steps <= turns[moved.id]
      }
    }
  }
}
