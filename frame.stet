// The layout of a frame. Its message is the telemetry and then a big-endian CRC-32 of it. The
// message is convolved with the code, along with a tail of zeros.

import crc
import ./code { Code }

const checksum_size = 4

// Returns the bits that a beacon sends for this telemetry.
pub fn encode(code: Code, telemetry: [u8]) -> List<Bool> {
  var message = copy telemetry
  message.put_be32(crc.crc32(0, telemetry))
  code.convolve(message)
}

// How many bits are sent for this many bytes of telemetry.
pub fn frame_size(code: Code, telemetry_size: Size) -> Int {
  2 * (8 * (telemetry_size + checksum_size) + code.tail_size())
}

// Returns the bytes in the message of a frame with this many bits, or none if no frame has as many.
// A frame has to hold some telemetry. An empty one would be all zeros, checksum included, so a
// receiver that's stuck low would pass for it.
internal fn message_size(code: Code, sent_bits: Size) -> Size? {
  claim if result is some(size) { size > 4 and frame_size(code, size - 4) == sent_bits }
  claim every bytes: Size {
    if bytes > 0 and frame_size(code, bytes) == sent_bits { result == bytes + 4 }
  }

  coded_bits = sent_bits - 2 * code.tail_size()
  if coded_bits > 16 * checksum_size and coded_bits % 16 == 0 { coded_bits / 16 } else { none }
}

// Returns a message's telemetry, or none if its checksum is wrong.
internal fn checked_telemetry(message: [u8]) -> List<u8>? {
  claim (result is not none) == has_valid_checksum(message)
  claim if result is some(telemetry) { telemetry == message[..message.size - 4] }

  end = message.size - checksum_size
  checksum = try message.be32(end)
  if crc.crc32(0, message[..end]) == checksum { copy message[..end] } else { none }
}

// Whether a message's last four bytes are the CRC-32 of the rest.
pub spec fn has_valid_checksum(message: [u8]) -> Bool {
  message.size >= 4 and message.be32(message.size - 4) == crc.crc32(0, message[..message.size - 4])
}
