fn digits(bits: [Bool]) -> Text {
  bits.map(bit => if bit { "1" } else { "0" }).join("")
}

test "the textbook code (7, 5), worked by hand" {
  code = Code { first: 0b111, second: 0b101 }
  expect digits(code.convolve([0b1011_0000])) == "11100001011100000000"
  expect digits(code.convolve([0b0000_0001])) == "00000000000000111011"
}

test "a code's constraint length is that of its longer generator" {
  expect layland_lushbaugh.constraint_length() == 32
  expect Code.of(1, 0b1010)?.constraint_length() == 4
  expect Code.of(u64.max_value(), 1)?.constraint_length() == 64
}

test "a code has to use the newest bit" {
  expect Code.of(0b110, 0b100) is none
  expect Code.of(0, 0) is none
}

// Each 1 in the message adds a copy of each generator, starting at that position.
test "encoding multiplies the message by each generator" (code: Code, message: List<u8>) {
  length = code.constraint_length()
  var expected = List.filled(2 * (8 * message.size + length - 1), false)
  for at in 0..8 * message.size {
    if message[at / 8] & (u8(0x80) >> (at % 8)) == 0 { continue }
    for delay in 0..length {
      for side, generator in [code.first, code.second] {
        place = 2 * (at + delay) + side
        if (generator >> delay) & 1 == 1 { expected[place] = not expected[place] }
      }
    }
  }

  expect code.convolve(message) == expected
}
