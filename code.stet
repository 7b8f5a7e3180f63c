// Convolutional codes of rate 1/2, which send two bits for each bit of a message.

// The two bits that are sent for one message bit. The first to be sent is the higher.
internal type Symbol = Int where 0 <= it < 4

// Each generator is a mask of the message bits that are mixed into one sent bit. Its lowest bit
// stands for the newest message bit.
pub type Code { first: u64, second: u64 } where (first | second) & 1 == 1

// Returns none if both generators are even. Then a message bit would have no effect on its own
// symbol, and the search would have nothing to choose a branch by.
pub fn Code.of(first: u64, second: u64) -> Code? {
  if (first | second) & 1 == 1 { Code { first, second } } else { none }
}

// Layland and Lushbaugh's code, with a constraint length of 32. WSPR beacons use it too.
pub const layland_lushbaugh = Code { first: 0xf2d0_5351, second: 0xe461_3c47 }

// How many message bits each symbol spans, counting its own.
pub fn Code.constraint_length(self) -> Int { (@first | @second).bit_width() }

// How many zeros follow a message, so that its last bit is as well protected as the others.
internal fn Code.tail_size(self) -> Int { @constraint_length() - 1 }

// `history` has the latest message bits, with the newest one lowest.
internal inline fn Code.symbol(self, history: u64) -> Symbol {
  2 * ((history & @first).count_ones() & 1) + ((history & @second).count_ones() & 1)
}

// Returns the bits to send for a message and its tail. Each byte's highest bit goes first.
internal fn Code.convolve(self, message: [u8]) -> List<Bool> {
  var sent = List<Bool>(), history = u64(0)
  for at in 0..8 * message.size + @tail_size() {
    bit = if at < 8 * message.size { (message[at / 8] >> (7 - at % 8)) & 1 } else { 0 }
    history = (history <<% 1) | u64(bit)
    symbol = @symbol(history)
    sent.extend([symbol >= 2, symbol % 2 == 1])
  }

  sent
}
