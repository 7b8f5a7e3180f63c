// A Fano decoder for very long convolutional codes, which shares a limited work budget among faint
// satellite frames.

pub module

// A panic would lose every waiting frame. This covers all the modules below.
must not panic

import ./channel
import ./code
import ./decoder
import ./frame
import ./job
import ./kind
import ./metric
import ./receiver
import ./scheduler
import ./search

pub type Code = code.Code
pub type Channel = channel.Channel
pub type BadChannel = channel.BadChannel
pub type Metric = metric.Metric
pub type Spacing = metric.Spacing
pub type Decoder = decoder.Decoder
pub type BadFrameSize = decoder.BadFrameSize
pub type Outcome = decoder.Outcome
pub type Effort = search.Effort
pub type Scheduler = scheduler.Scheduler
pub type StepsPerBit = scheduler.StepsPerBit
pub type Report = job.Report
pub type Kind = kind.Kind
pub type BadSetup = kind.BadSetup
pub type Receiver = receiver.Receiver
pub type ReceiverReport = receiver.ReceiverReport

// The usual choice of code, with a constraint length of 32.
pub const layland_lushbaugh: Code = code.layland_lushbaugh

// The usual choice of sync word, which is 03 47 76 c7 27 28 95 b0.
pub const usual_sync_word: List<u8> = kind.usual_sync_word

// The most steps that a Decoder, a Scheduler or a Receiver can count. It would take centuries to
// reach.
pub const max_steps: Int = search.max_steps

// Returns the bits that a beacon sends for this telemetry, with its checksum and the code's tail.
// If there's no telemetry, the frame can't be decoded.
pub fn encode(code: Code, telemetry: [u8]) -> List<Bool> { frame.encode(code, telemetry) }

// How many bits are sent for this many bytes of telemetry.
pub fn frame_size(code: Code, telemetry_size: Size) -> Int {
  frame.frame_size(code, telemetry_size)
}

// Decodes frames that were heard on one channel, in at most `budget` steps altogether. Each frame
// gets one report, whose id is the frame's position. They come in the order that the frames
// finished, and then the unfinished ones follow in order of their ids. If any frame has an
// impossible size, this fails before it takes a step.
pub fn decode_all(code: Code, metric: Metric, frames: [List<i8>], budget: Size) -> List<Report>
    fails BadFrameSize {
  claim fails == frames.any(soft => frame.message_size(code, soft.size) is none)
  claim if succeeds { result.sum(report => report.effort.steps) <= budget }
  claim if succeeds {
    every id: Int {
      scheduler.times_reported(result, id) == Int(0 <= id < frames.size)
    }
  }

  // Each report has the outcome and the effort of its own frame, as if that had been run alone.
  claim if succeeds {
    every report in result {
      report.id < frames.size and report.is_true_of(Decoder.new(code, metric, frames[report.id]))
    }
  }

  // An unfinished report is only followed by other unfinished ones, with higher ids.
  claim if succeeds {
    every at in 1..result.size {
      if result[at - 1].outcome is :unfinished {
        result[at].outcome is :unfinished and result[at - 1].id < result[at].id
      }
    }
  }

  // A frame is only left unfinished if the whole budget was used.
  claim if succeeds and result.any(report => report.outcome is :unfinished) {
    result.sum(report => report.effort.steps) == budget
  }

  // If a frame is left in its first turn, none has gone beyond its own first turn. A turn is 4
  // steps for each bit, or 2 for each soft bit.
  claim if succeeds {
    every left in result {
      if left.outcome is :unfinished and left.effort.steps < 2 * frames[left.id].size {
        every report in result { report.effort.steps <= 2 * frames[report.id].size }
      }
    }
  }

  // If a frame is left unfinished, none has had more steps than it by over one of its turns.
  // Only a first turn may go further, past a frame that has had its own.
  claim if succeeds {
    every left in result {
      if left.outcome is :unfinished {
        every report in result {
          report.effort.steps <= left.effort.steps + 2 * frames[left.id].size
            or (report.effort.steps <= 2 * frames[report.id].size
              and left.effort.steps >= 2 * frames[left.id].size)
        }
      }
    }
  }

  var queue = Scheduler.new()
  for at, soft in frames {
    invariant queue.spent == 0 and queue.waiting_steps() == 0 and queue.next_id == at
    invariant every id in 0..at {
      Decoder.new(code, metric, frames[id]) returns start and identical(queue.starts[id], start)
    }

    invariant queue.steps_per_bit == 4
      and queue.plan.is_new(frames[..at].map(soft => 2 * soft.size))

    _ = queue.add(code, metric, soft)
  }

  spec plan = queue.plan
  var reports = queue.run(budget)
  spec finished = reports
  spec was_idle = queue.is_idle()
  dropped = queue.give_up()

  // Frames are only dropped if `run` used the whole budget, and the reports account for all of it.
  prove if was_idle { dropped.size == 0 }
  prove scheduler.total_steps(finished) + scheduler.total_steps(dropped) == queue.spent
  proof scheduler.a_batch_is_fair(
    plan,
    frames.map(soft => 2 * soft.size),
    budget,
    finished,
    dropped,
  )
  reports.append(dropped)
  reports
}
