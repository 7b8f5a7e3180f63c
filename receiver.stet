// Decodes the frames in a stream of soft bits. A Finder cuts them out, and a Scheduler shares the
// budget among them.

import ./channel { Channel }
import ./code { Code }
import ./decoder { Outcome }
import ./finder { Finder, Found, Level, Origin }
import ./kind { BadSetup, Kind }
import ./metric { Metric, Spacing }
import ./scheduler { Report, Scheduler, StepsPerBit, times_reported }
import ./search { Effort, max_steps }

// A frame's metric expects noise of this many times its level.
const noise_per_level = 0.8

// What a Report says of a frame, and how it was heard.
pub data ReceiverReport {
  id: Size,
  outcome: Outcome,
  effort: Effort,

  // Its place in the receiver's list of kinds.
  kind: Size,

  // How many soft bits were fed before its sync word, in all passes.
  position: Size,

  // The mean absolute value of its nonzero soft bits as they were heard, sync word included.
  level: F64,
  is_upside_down: Bool,
  is_cut_short: Bool,
}

pub type Receiver {
  finder: Finder,
  spacing: Spacing,
  queue: Scheduler,

  // Where each waiting frame came from, by id.
  origins: Map<Size, Origin> = Map(),

  // The most frames that have waited at once since spare places were last freed.
  most_waiting: Size = 0,
}
  claim @queue.next_id <= @finder.count
  claim every id: Size { @queue.times_waiting(id) == Int(@origins.has(id)) }

// Kinds are numbered from 0. It only fails if there are none.
pub fn Receiver.new(
  code: Code,
  kinds: [Kind],
  spacing: Spacing = 4,
  steps_per_bit: StepsPerBit = 4,
) -> Receiver fails BadSetup {
  Receiver { finder: Finder.new(code, kinds), spacing, queue: Scheduler.new(steps_per_bit) }
}

// Hears the next piece of the stream, and queues the frames that end in it. It takes no steps.
pub fn Receiver.feed(edit self, soft: [i8]) {
  require soft.size <= @room()

  @add_all(@finder.feed(soft))
}

// Queues the frames whose sync words were heard but whose ends weren't, as cut short. Waiting
// frames stay, and what's fed next is a new pass.
pub fn Receiver.end_pass(edit self) { @add_all(@finder.end_pass()) }

// Takes `budget` steps, or fewer if every frame finishes. Returns the frames that finished, in the
// order that they did. The others are paused, and the next call resumes them.
pub fn Receiver.run(edit self, budget: Size) -> List<ReceiverReport> {
  require @spent() + budget <= max_steps

  finished = see_off(edit @origins, @queue.run(budget))
  @free_spare_places()
  finished
}

// Reports the frames that are still waiting, in order of their ids.
pub fn Receiver.unfinished(self) -> List<ReceiverReport> {
  @queue.unfinished().map(report => with_origin(report, @origins[report.id]))
}

// Drops the waiting frames that have had at least `min_steps`, which by default is all of them.
// Reports them as unfinished, in order of their ids. A station that keeps listening needs this,
// since the frame of a false match could otherwise wait forever.
pub fn Receiver.give_up(edit self, min_steps: Size = 0) -> List<ReceiverReport> {
  dropped = see_off(edit @origins, @queue.give_up(min_steps))
  @free_spare_places()
  dropped
}

// Whether no frame is waiting.
pub fn Receiver.is_idle(self) -> Bool { @queue.is_idle() }

// How many frames have been queued.
pub fn Receiver.next_id(self) -> Size { @queue.next_id }

// The steps that all frames have taken, including those that have left.
pub fn Receiver.spent(self) -> Int { @queue.spent }

// How many more soft bits can be counted. It starts at 2^55, divided by the number of kinds.
pub fn Receiver.room(self) -> Int { @finder.room() }

fn Receiver.add_all(edit self, take frames: List<Found>) {
  proved require @queue.next_id + frames.size <= @finder.count

  for at, found in take frames {
    invariant @queue.next_id == old @queue.next_id + at
    invariant every id: Size { @queue.times_waiting(id) == Int(@origins.has(id)) }

    id = @queue.add(found.code, metric_at(found.origin.level, @spacing), found.soft) catch _ {
      never
    }

    @origins[id] = found.origin
  }

  @most_waiting = max(@most_waiting, @origins.size)
}

// Completes the reports of frames that have left the queue, and forgets where they came from.
fn see_off(edit origins: Map<Size, Origin>, take reports: List<Report>) -> List<ReceiverReport> {
  proved require every id: Size { times_reported(reports, id) <= Int(origins.has(id)) }

  claim every id: Size {
    Int(origins.has(id)) + times_reported(old reports, id) == Int((old origins).has(id))
  }

  var completed = List<ReceiverReport>()
  for at, report in take reports {
    invariant every id: Size {
      Int(origins.has(id)) + times_reported((old reports)[..at], id) == Int((old origins).has(id))
    }

    origin = origins.swap_remove(report.id) else never
    completed.push(with_origin(report, origin))
  }

  completed
}

// Without this, a crowd's places would be kept for good.
fn Receiver.free_spare_places(edit self) {
  if 4 * @origins.size < @most_waiting {
    @origins.shrink_to_fit()
    @queue.shrink_to_fit()
    @most_waiting = @origins.size
  }
}

fn metric_at(level: Level, spacing: Spacing) -> Metric {
  Metric.new(Channel.new(level, noise_per_level * level) catch _ { never }, spacing)
}

fn with_origin(take report: Report, origin: Origin) -> ReceiverReport {
  Report { id, outcome, effort } = take report
  Origin { kind, position, level, is_upside_down, is_cut_short } = origin
  ReceiverReport { id, outcome, effort, kind, position, level, is_upside_down, is_cut_short }
}
