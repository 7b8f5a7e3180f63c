// A Fano decoder for very long convolutional codes, which shares a limited work budget among faint
// satellite frames.

pub module

import ./channel
import ./code
import ./frame
import ./metric

pub type Code = code.Code
pub type Channel = channel.Channel
pub type BadChannel = channel.BadChannel
pub type Metric = metric.Metric
pub type Spacing = metric.Spacing

// The usual choice of code, with a constraint length of 32.
pub const layland_lushbaugh: Code = code.layland_lushbaugh

// Returns the bits that a beacon sends for this telemetry, with its checksum and the code's tail.
pub fn encode(code: Code, telemetry: [u8]) -> List<Bool> { frame.encode(code, telemetry) }

// How many bits are sent for this many bytes of telemetry.
pub fn frame_size(code: Code, telemetry_size: Size) -> Int {
  frame.frame_size(code, telemetry_size)
}
