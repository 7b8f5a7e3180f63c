// Streams of soft bits, for the scripts in test/ and for the .tests files. Every frame has Layland
// and Lushbaugh's code.

import fano

pub const code: fano.Code = fano.layland_lushbaugh

// Two more sync words, half as long as the usual one.
pub const short_word: List<u8> = [0x1a, 0xcf, 0xfc, 0x1d]
pub const other_short_word: List<u8> = [0x93, 0x0b, 0x51, 0xde]

// The bits of some bytes, with each byte's highest first.
pub fn bits_of(bytes: [u8]) -> List<Bool> {
  bytes.flat_map(byte => byte.to_radix(2, 8).bytes.map(digit => digit == '1'))
}

// The bits that a beacon sends, which are a sync word and a frame.
pub fn beacon_bits(telemetry: [u8], word: [u8] = fano.usual_sync_word) -> List<Bool> {
  bits_of(word) + fano.encode(code, telemetry)
}

// Bits as they're heard with no noise. A negative level turns them upside down.
pub fn at_level(bits: [Bool], level: i8 = 32) -> List<i8> {
  bits.map(bit => if bit { level } else { -level })
}

// A sync word and a frame, with no noise.
pub fn beacon(telemetry: [u8], level: i8 = 32, word: [u8] = fano.usual_sync_word) -> List<i8> {
  at_level(beacon_bits(telemetry, word), level)
}

// A sync word with no noise, and no frame after it.
pub fn sync_word_alone(level: i8 = 32, word: [u8] = fano.usual_sync_word) -> List<i8> {
  at_level(bits_of(word), level)
}

pub fn silence(size: Size) -> List<i8> { List.filled(size, i8(0)) }

// A frame of which nothing was heard.
pub fn silent_frame(telemetry_size: Size) -> List<i8> {
  silence(fano.frame_size(code, telemetry_size))
}

pub fn silent_beacon(telemetry_size: Size, word: [u8] = fano.usual_sync_word) -> List<i8> {
  sync_word_alone(word: word) + silent_frame(telemetry_size)
}

// These soft bits, with the first few negated.
pub fn damaged(soft: [i8], count: Size) -> List<i8> {
  soft[..count].map(bit => -bit) + soft[count..]
}
