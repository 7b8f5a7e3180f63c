import ./code { layland_lushbaugh }

// 0xcbf43926 is the published CRC-32 of these digits.
const sample: List<u8> = concat(["123456789", [0xcb, 0xf4, 0x39, 0x26]])

test "a frame is the telemetry and its CRC-32, convolved" {
  expect encode(layland_lushbaugh, "123456789") == layland_lushbaugh.convolve(sample)
  expect checked_telemetry(sample) == copy "123456789".bytes
}

test "a message with any one bit wrong is refused" {
  for bit in 0..8 * sample.size {
    var damaged = copy sample
    damaged[bit / 8] ^= u8(1) << (bit % 8)
    expect checked_telemetry(damaged) is none
  }
}

test "a message that's too short for a checksum is refused" {
  expect checked_telemetry([0, 0, 0]) is none
}

test "a frame's size gives its message's size" (code: Code, telemetry: List<u8>) {
  size = encode(code, telemetry).size
  expect size == frame_size(code, telemetry.size)
  expect message_size(code, size) == if telemetry.is_empty() { none } else { telemetry.size + 4 }
  for extra in 1..16 { expect message_size(code, size + extra) is none }
}

test "no frame is shorter than a byte, a checksum and a tail" {
  expect frame_size(layland_lushbaugh, 1) == 142
  for size in 0..142 { expect message_size(layland_lushbaugh, size) is none }
}

test "no telemetry can still be encoded" {
  expect frame_size(layland_lushbaugh, 0) == 126
  expect encode(layland_lushbaugh, []) == List.filled(126, false)
}
