// Decodes the frames in a stream of soft bits. A Finder cuts them out, and a Scheduler shares the
// budget among them.

import ./channel { Channel }
import ./code { Code }
import ./decoder { Decoder, Outcome }
import ./finder { Finder, Found, Origin, as_frames }
import ./job { Report }
import ./kind { BadSetup, Kind }
import ./metric { Metric, Spacing }
import ./pass { Frame, Pass }
import ./readying { Level, metric_at }
import ./rota { Rota }
import ./scheduler { Scheduler, StepsPerBit, progress, times_reported, total_steps }
import ./search { Effort, max_steps }

// What a Report says of a frame, and how it was heard.
pub data ReceiverReport {
  id: Size,
  outcome: Outcome,
  effort: Effort,

  // Its place in the receiver's list of kinds.
  kind: Size,

  // How many soft bits were fed before its sync word, in all passes.
  position: Size,

  // The mean absolute value of its nonzero soft bits as they were heard, sync word included.
  level: F64,
  is_upside_down: Bool,
  is_cut_short: Bool,
}

pub type Receiver {
  internal readonly finder: Finder,
  internal readonly spacing: Spacing,
  internal readonly queue: Scheduler,

  // Where each waiting frame came from, by id.
  origins: Map<Size, Origin> = Map(),

  // The most frames that have waited at once since spare places were last freed.
  most_waiting: Size = 0,

  // Every frame that has been queued, by id. It takes no memory.
  internal readonly frames: ProofOnly<List<Frame>> = proof_only([]),
}
  claim @queue.next_id <= @finder.count
  claim every id: Size { @queue.times_waiting(id) == Int(@origins.has(id)) }
  claim @frames.size == @queue.next_id
  claim every id, origin in @origins { origin.is_true(id, @frames) }
  claim every id in 0..@frames.size { is_decoder_for(@queue.starts[id], @frames[id], @spacing) }
  claim every pub method {
    @spacing == old @spacing and @queue.steps_per_bit == old @queue.steps_per_bit
  }

// Kinds are numbered from 0. It only fails if there are none.
pub fn Receiver.new(
  code: Code,
  kinds: [Kind],
  spacing: Spacing = 4,
  steps_per_bit: StepsPerBit = 4,
) -> Receiver fails BadSetup {
  claim fails == kinds.is_empty()
  claim if succeeds {
    identical(result.finder.pass, Pass { code, kinds, offset: 0, soft: [] })
  }

  claim if succeeds {
    result.spacing == spacing and result.queue.steps_per_bit == steps_per_bit
  }

  claim if succeeds {
    result.next_id() == 0 and result.spent() == 0 and result.is_idle()
  }

  Receiver { finder: Finder.new(code, kinds), spacing, queue: Scheduler.new(steps_per_bit) }
}

// Hears the next piece of the stream, and queues the frames that end in it. It takes no steps.
pub fn Receiver.feed(edit self, soft: [i8]) {
  require soft.size <= @room()

  spec heard = old @finder.pass

  claim identical(@finder.pass, heard.followed_by(soft))
  claim @has_queued_since(
    old self,
    @finder.pass.ending_between(heard.soft.size, heard.soft.size + soft.size),
  )

  @add_all(@finder.feed(soft))
}

// Queues the frames whose sync words were heard but whose ends weren't, as cut short. Waiting
// frames stay, and what's fed next is a new pass.
pub fn Receiver.end_pass(edit self) {
  claim identical(@finder.pass, (old @finder.pass).next())
  claim @has_queued_since(old self, (old @finder.pass).cut_short())

  @add_all(@finder.end_pass())
}

// Takes `budget` steps, or fewer if every frame finishes. Returns the frames that finished, in the
// order that they did. The others are paused, and the next call resumes them.
pub fn Receiver.run(edit self, budget: Size) -> List<ReceiverReport> {
  require @spent() + budget <= max_steps

  claim 0 <= @spent() - (old self).spent() <= budget
  claim @spent() == (old self).spent() + budget or @is_idle()
  claim @has_reported_since(old self, result)
  claim every report in result { report.outcome is not :unfinished }

  // It does just what the plain scheduler does, with the same fairness.
  claim identical(@queue.plan, (old @queue.plan).after(budget))
  claim @queue.plan.finished == old @queue.plan.finished + progress(without_origins(result))
  claim @queue.plan.puts_first_turns_first_since(old @queue.plan)
  claim @queue.plan.is_fair_since(old @queue.plan)

  // While an urgent frame is in its first turn, only urgent frames take steps.
  claim @queue.plan.puts_urgent_frames_first_since(old @queue.plan)

  finished = move_origins_to_reports(edit @origins, @queue.run(budget))
  @free_spare_places()
  finished
}

// Reports the frames that are still waiting, in order of their ids.
pub fn Receiver.unfinished(self) -> List<ReceiverReport> {
  claim every report in result { report.outcome is :unfinished and @is_true(report) }
  claim progress(without_origins(result)) == @queue.plan.waiting(0)
  claim every id: Int {
    times_reported(without_origins(result), id) == @queue.times_waiting(id)
  }

  @queue.unfinished().map(report => with_origin(report, @origins[report.id]))
}

// Drops the waiting frames that have had at least `min_steps`, which by default is all of them.
// Reports them as unfinished, in order of their ids. A station that keeps listening needs this,
// since the frame of a false match could otherwise wait forever. Too low a number drops long frames
// that are clean, and too high a one may never be reached, so see "Giving up" in README.md.
pub fn Receiver.give_up(edit self, min_steps: Size = 0) -> List<ReceiverReport> {
  claim @spent() == (old self).spent()
  claim @has_reported_since(old self, result)
  claim every report in result { report.outcome is :unfinished }
  claim identical(@queue.plan, (old @queue.plan).after_giving_up(min_steps))
  claim progress(without_origins(result)) == (old @queue.plan).waiting(min_steps)

  dropped = move_origins_to_reports(edit @origins, @queue.give_up(min_steps))
  @free_spare_places()
  dropped
}

// Whether no frame is waiting.
pub fn Receiver.is_idle(self) -> Bool { @queue.is_idle() }

// How many frames have been queued.
pub fn Receiver.next_id(self) -> Size { @queue.next_id }

// The steps that all frames have taken, including those that have left.
pub fn Receiver.spent(self) -> Int { @queue.spent }

// How many more soft bits can be counted. It starts at 2^55, divided by the number of kinds.
pub fn Receiver.room(self) -> Int { @finder.room() }

fn Receiver.add_all(edit self, take frames: List<Found>) {
  proved require @queue.next_id + frames.size <= @finder.count

  claim identical(@finder, old @finder) and @has_queued_since(old self, as_frames(old frames))

  for at, found in take frames {
    invariant @has_queued_since(old self, as_frames((old frames)[..at]))
    invariant @frames.size == @queue.next_id
    invariant every id, origin in @origins { origin.is_true(id, @frames) }
    invariant every id in 0..@frames.size {
      is_decoder_for(@queue.starts[id], @frames[id], @spacing)
    }

    invariant @queue.next_id == old @queue.next_id + at
    invariant every id: Size { @queue.times_waiting(id) == Int(@origins.has(id)) }

    metric = metric_at(found.amplitude, @spacing)
    id = @queue.add_with_urgency(found.code, metric, found.soft, found.is_urgent) catch _ { never }
    @origins[id] = found.origin
    @frames = proof_only(@frames + [found.as_frame()])
  }

  @most_waiting = max(@most_waiting, @origins.size)
}

// Completes the reports of frames that have left the queue, and forgets where they came from.
fn move_origins_to_reports(
  edit origins: Map<Size, Origin>,
  take reports: List<Report>,
) -> List<ReceiverReport> {
  proved require every id: Size { times_reported(reports, id) <= Int(origins.has(id)) }

  claim every id: Size {
    Int(origins.has(id)) + times_reported(old reports, id) == Int((old origins).has(id))
  }

  claim every id, origin in origins { identical((old origins).get(id), some(origin)) }
  claim without_origins(result) == old reports
  claim every report in result {
    (old origins).get(report.id) is some(origin) and identical(report.origin(), some(origin))
  }

  var completed = List<ReceiverReport>()
  for at, report in take reports {
    // Just the frames that have been reported are forgotten.
    invariant every id: Size {
      Int(origins.has(id)) + times_reported((old reports)[..at], id) == Int((old origins).has(id))
    }

    invariant without_origins(completed) == (old reports)[..at]

    origin = origins.swap_remove(report.id) else never
    completed.push(with_origin(report, origin))
  }

  completed
}

// Without this, a crowd's places would be kept for good.
fn Receiver.free_spare_places(edit self) {
  claim identical(self, Receiver { ..old self, origins: @origins, most_waiting: @most_waiting })

  if 4 * @origins.size < @most_waiting {
    @origins.shrink_to_fit()
    @queue.shrink_to_fit()
    @most_waiting = @origins.size
  }
}

fn with_origin(take report: Report, origin: Origin) -> ReceiverReport {
  Report { id, outcome, effort } = take report
  Origin { kind_number, position, level, is_upside_down, is_cut_short } = origin
  ReceiverReport {
    id,
    outcome,
    effort,
    kind: kind_number,
    position,
    level,
    is_upside_down,
    is_cut_short,
  }
}

// The claims above use these definitions, which are never compiled.

// Whether just these frames have been queued, with the next ids, and no frame has taken a step.
internal spec fn Receiver.has_queued_since(self, earlier: Receiver, added: [Frame]) -> Bool {
  first = earlier.queue.next_id
  identical(@frames, earlier.frames + added)
    and @queue.next_id == first + added.size
    and identical(@queue.starts[..first], earlier.queue.starts)
    and @queue.spent == earlier.queue.spent
    and @queue.waiting_steps() == earlier.queue.waiting_steps()
    and (every id: Int {
      @queue.times_waiting(id)
        == earlier.queue.times_waiting(id) + Int(first <= id < @queue.next_id)
    })
    and identical(
      @queue.plan,
      with_frames(earlier.queue.plan, @queue.starts[first..], added, @queue.steps_per_bit),
    )
}

// The plan once these frames have been added to it, given their decoders.
internal spec fn with_frames(
  plan: Rota,
  starts: [Decoder],
  added: [Frame],
  steps_per_bit: Int,
) -> Rota {
  last = min(starts.size, added.size) - 1
  if last < 0 { return plan }
  with_frames(plan, starts[..last], added[..last], steps_per_bit).with_frame(
    starts[last].search,
    steps_per_bit * added[last].soft.size / 2,
    added[last].is_urgent,
  )
}

// Whether just these frames have left, and each has one true report. Every step is accounted for,
// and what has been heard is as it was.
spec fn Receiver.has_reported_since(self, earlier: Receiver, reports: [ReceiverReport]) -> Bool {
  left = without_origins(reports)
  (every report in reports { @is_true(report) })
    and (every id: Int {
      times_reported(left, id) + @queue.times_waiting(id) == earlier.queue.times_waiting(id)
    })
    and total_steps(left) + @queue.waiting_steps()
      == earlier.queue.waiting_steps() + @queue.spent - earlier.queue.spent
    and identical(@finder, earlier.finder)
    and identical(@frames, earlier.frames)
    and identical(@queue.starts, earlier.queue.starts)
}

// Whether a report says how its own frame was heard, and has the outcome and the effort that the
// frame reaches in a Decoder by itself.
internal spec fn Receiver.is_true(self, report: ReceiverReport) -> Bool {
  report.without_origin().is_true(@queue.starts)
    and report.origin() is some(origin)
    and origin.is_true(report.id, @frames)
}

// Whether this is a new decoder for the frame's soft bits, with the metric for its amplitude.
internal spec fn is_decoder_for(start: Decoder, queued: Frame, spacing: Spacing) -> Bool {
  queued.soft.size <= 1 << 48
    and Channel.new(queued.amplitude, 0.8 * queued.amplitude) returns link
    and Decoder.new(queued.code, Metric.new(link, spacing), queued.soft) returns alone
    and identical(start, alone)
}

spec fn ReceiverReport.origin(self) -> Origin? {
  Origin {
    kind_number: @kind,
    position: @position,
    level: try Level.of(@level),
    is_upside_down: @is_upside_down,
    is_cut_short: @is_cut_short,
  }
}

internal spec fn ReceiverReport.without_origin(self) -> Report {
  Report { id: @id, outcome: @outcome, effort: @effort }
}

internal spec fn without_origins(reports: [ReceiverReport]) -> [Report] {
  reports.map(report => report.without_origin())
}
