// Writes and reads numbers that take only a few bits each, starting at each byte's lowest bit.
//
// The codes are Exp-Golomb codes, so small numbers are short and large ones still fit. If n + 2^k
// is a 1 and then m more bits, n's code of order k is m - k zeros, a 1, and those m bits, lowest
// first. Every code has a 1 in it, so the zeros that pad the last byte aren't mistaken for one.

must not panic

pub const max_bytes = 4096

pub type ByteCount = Int where 0 <= it <= max_bytes

// A higher order makes small numbers longer, and large ones shorter.
pub type Order = Int where 0 <= it <= 8

// The buffer has eight spare bytes, so that any write can be a single 64-bit store.
pub type Writer { buffer: [u8; max_bytes + 8], capacity: ByteCount, pub readonly bit_count: Size }
  where bit_count <= 8 * capacity

pub fn Writer.new(capacity: ByteCount) -> Writer {
  Writer { buffer: [0; max_bytes + 8], capacity, bit_count: 0 }
}

// Returns false, and writes nothing, if there's no room for the number.
pub fn Writer.write(edit self, number: u32, order: Order) -> Bool {
  biased = u64(number) + (u64(1) << order)
  digits = biased.bit_width() - 1
  zeros = digits - order
  if @bit_count + zeros + 1 + digits > 8 * @capacity { return false }

  @put(u64(1) << zeros, zeros + 1)
  @put(biased ^ (u64(1) << digits), digits)
  true
}

inline fn Writer.put(edit self, bits: u64, count: Int) {
  require 0 <= count <= 33, @bit_count + count <= 8 * @capacity

  (at, used) = (@bit_count / 8, @bit_count % 8)
  @buffer.store_le64(at, u64(@buffer[at]) | (bits <<% used))
  @bit_count += count
}

// Takes back all that was written after the first `bit_count` bits.
pub fn Writer.truncate(edit self, bit_count: Size) {
  require bit_count <= @bit_count

  @buffer[bit_count / 8] &= (u8(1) << (bit_count % 8)) - 1
  @bit_count = bit_count
}

pub fn Writer.bytes(self) -> [u8] {
  claim result.size <= @capacity

  @buffer[..@bit_count.ceil_div(8)]
}

pub type Reader { bytes: [u8], position: Size } where position <= 8 * bytes.size

pub fn Reader.new(bytes: [u8]) -> Reader { Reader { bytes, position: 0 } }

// Returns none if the code is cut short, or is for a number that's too large.
pub fn Reader.read(edit self, order: Order) -> u32? {
  zeros = @peek().trailing_zeros()
  digits = zeros + order
  if digits > 32 or zeros + 1 + digits > @bits_left() { return none }

  @position += zeros + 1
  top = u64(1) << digits
  biased = top | (@peek() & (top - 1))
  @position += digits
  u32.of(Int(biased) - (1 << order))
}

// Whether all that's left is the zeros that pad the last byte.
pub fn Reader.is_at_end(self) -> Bool { @bits_left() < 8 and @peek() == 0 }

pub fn Reader.bits_left(self) -> Int { 8 * @bytes.size - @position }

// Returns at least the next 57 bits, with zeros for any past the end.
inline fn Reader.peek(self) -> u64 {
  @bytes[@position / 8..].load_le64_padded() >> (@position % 8)
}

// Maps 0, -1, 1, -2, 2… to 0, 1, 2, 3, 4…, so that a small number of either sign has a short code.
pub fn zigzag(number: i32) -> u32 {
  claim unzigzag(result) == number by bits

  (u32.wrap(number) <<% 1) ^ u32.wrap(number >> 31)
}

pub fn unzigzag(code: u32) -> i32 { i32.wrap((code >> 1) ^ (u32(0) -% (code & 1))) }
