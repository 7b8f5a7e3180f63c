// A Fano decoder for very long convolutional codes, which shares a limited work budget among faint
// satellite frames.

pub module

import ./channel
import ./code
import ./decoder
import ./frame
import ./metric
import ./scheduler
import ./search

pub type Code = code.Code
pub type Channel = channel.Channel
pub type BadChannel = channel.BadChannel
pub type Metric = metric.Metric
pub type Spacing = metric.Spacing
pub type Decoder = decoder.Decoder
pub type BadFrameSize = decoder.BadFrameSize
pub type Outcome = decoder.Outcome
pub type Effort = search.Effort
pub type Scheduler = scheduler.Scheduler
pub type StepsPerBit = scheduler.StepsPerBit
pub type Report = scheduler.Report

// The usual choice of code, with a constraint length of 32.
pub const layland_lushbaugh: Code = code.layland_lushbaugh

// Returns the bits that a beacon sends for this telemetry, with its checksum and the code's tail.
pub fn encode(code: Code, telemetry: [u8]) -> List<Bool> { frame.encode(code, telemetry) }

// How many bits are sent for this many bytes of telemetry.
pub fn frame_size(code: Code, telemetry_size: Size) -> Int {
  frame.frame_size(code, telemetry_size)
}
