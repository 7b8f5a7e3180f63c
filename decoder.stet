// Decodes one frame, for as many steps at a time as its caller allows.

import ./code { Code }
import ./frame
import ./metric { Metric }
import ./search { Effort, Search, max_steps }

pub type Outcome =
  | released(List<u8>)  // The telemetry, whose checksum is valid.
  | bad_checksum        // The search reached the end by a wrong path. More steps won't help.
  | unfinished          // The search hasn't reached the end. More steps may help.

// No frame of this code has this many soft bits.
pub data BadFrameSize { soft_bits: Size }

BadFrameSize is Shown {
  fn text(self) -> Text { "no frame of this code has {@soft_bits} soft bits" }
}

pub type Decoder { internal readonly search: Search }
  claim @search.is_sound()
  claim @search.message_bits / 8 > 4  // The message has more than its checksum.

// `soft` has exactly one frame's soft bits, and its size says how much telemetry there is. This is
// all the memory that the search will need.
pub fn Decoder.new(code: Code, metric: Metric, soft: [i8]) -> Decoder fails BadFrameSize {
  claim fails == (frame.message_size(code, soft.size) is none)
  claim if succeeds { result.effort().steps == 0 and not result.is_finished() }

  if frame.message_size(code, soft.size) is none { fail BadFrameSize { soft_bits: soft.size } }
  Decoder { search: Search.new(code, metric, soft) }
}

// Takes `limit` more steps, or fewer if the frame finishes. Call it again to resume.
pub fn Decoder.run(edit self, limit: Size) {
  require @effort().steps + limit <= max_steps

  claim identical(some(@search), (old @search).after(limit))
  claim identical(some(@search), (old @search).after(@effort().steps - (old self).effort().steps))
  claim 0 <= @effort().steps - (old self).effort().steps <= limit
  claim @is_finished() or @effort().steps == (old self).effort().steps + limit
  claim if limit > 0 and not (old self).is_finished() {
    @effort().steps > (old self).effort().steps
  }

  claim never allocates

  @search.run(limit)
}

pub fn Decoder.is_finished(self) -> Bool { @search.is_finished() }

pub fn Decoder.effort(self) -> Effort { @search.effort }

pub fn Decoder.outcome(self) -> Outcome {
  claim result.is_right_for(@search)

  if not @is_finished() { return :unfinished }
  telemetry = frame.checked_telemetry(@search.message()) else return :bad_checksum
  :released(telemetry)
}

// Whether this is what a search has found. Telemetry can't be empty, and has to be followed by its
// valid checksum.
internal spec fn Outcome.is_right_for(self, search: Search) -> Bool {
  if not search.is_finished() { return self is :unfinished }
  message = search.message()
  match self {
    :released(telemetry) => {
      telemetry.size > 0
        and frame.has_valid_checksum(message)
        and telemetry == message[..message.size - 4]
    }
    :bad_checksum => not frame.has_valid_checksum(message)
    :unfinished => false
  }
}

// Whether this is just where a new decoder gets to, if it takes as many steps without a pause.
internal spec fn Decoder.has_come_from(self, start: Decoder) -> Bool {
  start.search.effort.steps == 0
    and identical(some(@search), start.search.after(@search.effort.steps))
}
