// A Fano decoder for very long convolutional codes, which shares a limited work budget among faint
// satellite frames.

pub module

import ./code

pub type Code = code.Code

// The usual choice of code, with a constraint length of 32.
pub const layland_lushbaugh: Code = code.layland_lushbaugh
