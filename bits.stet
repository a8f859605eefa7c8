// Writes and reads numbers that take only a few bits each, starting at each byte's lowest bit.
//
// The codes are Exp-Golomb codes, so small numbers are short and large ones still fit. If n + 2^k
// is a 1 and then m more bits, n's code of order k is m - k zeros, a 1, and those m bits, lowest
// first. Every code has a 1 in it, so the zeros that pad the last byte aren't mistaken for one.

must not panic

import cursor/low_bits

part proofs/bits

pub const max_bytes = 4096

pub type ByteCount = Int where 0 <= it <= max_bytes

// A higher order makes small numbers longer, and large ones shorter.
pub type Order = Int where 0 <= it <= 8

// Bits as the claims see them: a list of 0s and 1s, in the order that they're written.
pub spec fn bits_of(bytes: [u8], from: Int, to: Int) -> [Int] {
  opaque

  claim result.size == max(to - from, 0)
  claim every i in 0..result.size { result[i] == low_bits.bit_at(bytes, from + i) }

  range_list(from, to).map(at => low_bits.bit_at(bytes, at))
}

spec fn low_bits_of(word: u64, count: Int) -> [Int] {
  opaque

  claim result.size == max(count, 0)
  claim every i in 0..result.size { result[i] == Int(has_bit(word, i)) }

  range_list(0, count).map(i => Int(has_bit(word, i)))
}

// A number's code, as the top of this file describes it.
pub spec fn code(number: u32, order: Order) -> [Int] {
  opaque

  claim result.size == 2 * digits_of(number, order) - order + 1
  claim result.has(1)
  claim result.size <= 65 - order, number > 60 or result.size <= 11

  digits = digits_of(number, order)
  low_bits_of(u64(1) << (digits - order), digits - order + 1)
    + low_bits_of(u64(number) + (u64(1) << order), digits)
}

pub spec fn signed_code(number: i32, order: Order) -> [Int] { code(zigzag(number), order) }

spec fn digits_of(number: u32, order: Order) -> Int {
  claim order <= result <= 32

  (u64(number) + (u64(1) << order)).bit_width() - 1
}

// Whether `all` is `written`, and then fewer than eight zeros.
pub spec fn is_padded(all: [Int], written: [Int]) -> Bool {
  written.is_prefix_of(all)
    and all.size < written.size + 8
    and every i in written.size..all.size { all[i] == 0 }
}

// The buffer has eight spare bytes, so that any write can be a single 64-bit store.
pub type Writer {
  buffer: [u8; max_bytes + 8],
  pub readonly capacity: ByteCount,
  pub readonly bit_count: Size,
} where bit_count <= 8 * capacity
  // The rest of the last byte is zeros.
  claim @buffer[@bit_count / 8] >> (@bit_count % 8) == 0

pub spec fn Writer.written(self) -> [Int] {
  claim result.size == @bit_count

  bits_of(@buffer, 0, @bit_count)
}

pub fn Writer.new(capacity: ByteCount) -> Writer {
  claim result.written() == [] and result.capacity == capacity

  Writer { buffer: [0; max_bytes + 8], capacity, bit_count: 0 }
}

// Returns false, and writes nothing, if there's no room for the number.
pub fn Writer.write(edit self, number: u32, order: Order) -> Bool {
  claim result == (old @bit_count + code(number, order).size <= 8 * @capacity)
  claim @written()
    == if result { (old self).written() + code(number, order) } else { (old self).written() }
  claim @capacity == old @capacity

  biased = u64(number) + (u64(1) << order)
  digits = biased.bit_width() - 1
  zeros = digits - order
  if @bit_count + zeros + 1 + digits > 8 * @capacity { return false }

  proof code_parts(number, order)
  @put(u64(1) << zeros, zeros + 1)
  @put(biased ^ (u64(1) << digits), digits)
  true
}

inline fn Writer.put(edit self, bits: u64, count: Int) {
  require 0 <= count <= 33, @bit_count + count <= 8 * @capacity
  proved require bits >> count == 0

  claim @written() == (old self).written() + low_bits_of(bits, count)
  claim @capacity == old @capacity

  (at, used) = (@bit_count / 8, @bit_count % 8)
  @buffer.store_le64(at, u64(@buffer[at]) | (bits <<% used))
  proof store_appends(old @buffer, @buffer, @bit_count, bits, count)
  @bit_count += count
}

// Takes back all that was written after the first `bit_count` bits.
pub fn Writer.truncate(edit self, bit_count: Size) {
  require bit_count <= @bit_count

  claim @written() == (old self).written()[..bit_count] and @capacity == old @capacity

  @buffer[bit_count / 8] &= (u8(1) << (bit_count % 8)) - 1
  proof mask_keeps_earlier_bits(old @buffer, @buffer, bit_count)
  @bit_count = bit_count
}

pub fn Writer.bytes(self) -> [u8] {
  claim result.size <= @capacity
  claim is_padded(bits_of(result, 0, 8 * result.size), @written())

  @buffer[..@bit_count.ceil_div(8)]
}

pub type Reader { bytes: [u8], position: Size } where position <= 8 * bytes.size

// The bits that are still to be read.
pub spec fn Reader.rest(self) -> [Int] {
  opaque
  bits_of(@bytes, @position, 8 * @bytes.size)
}

pub fn Reader.new(bytes: [u8]) -> Reader { Reader { bytes, position: 0 } }

// Returns none if the code is cut short, or is for a number that's too large.
pub fn Reader.read(edit self, order: Order) -> u32? {
  // If a number's code comes next, this returns that number and moves past it.
  claim every number: u32 {
    if code(number, order).is_prefix_of((old self).rest()) {
      result == number and (old self).rest() == code(number, order) + @rest()
    }
  } by {
    code_reads_back(old self, number, order)
  }

  claim if result is not none { @bits_left() < (old self).bits_left() }

  zeros = @peek().trailing_zeros()
  digits = zeros + order
  if digits > 32 or zeros + 1 + digits > @bits_left() { return none }

  @position += zeros + 1
  top = u64(1) << digits
  biased = top | (@peek() & (top - 1))
  @position += digits
  u32.of(Int(biased) - (1 << order))
}

// Whether all that's left is the zeros that pad the last byte.
pub fn Reader.is_at_end(self) -> Bool {
  claim result == is_padded(@rest(), []) by { end_is_padding(self) }

  @bits_left() < 8 and @peek() == 0
}

pub fn Reader.bits_left(self) -> Int { 8 * @bytes.size - @position }

// Returns at least the next 57 bits, with zeros for any past the end.
inline fn Reader.peek(self) -> u64 {
  claim low_bits.word_matches(result, @bytes, @position, 0, 57)

  proof low_bits.padded_load_matches(
    @bytes[@position / 8..].load_le64_padded(),
    @bytes,
    @position / 8,
  )
  @bytes[@position / 8..].load_le64_padded() >> (@position % 8)
}

// Maps 0, -1, 1, -2, 2… to 0, 1, 2, 3, 4…, so that a small number of either sign has a short code.
pub fn zigzag(number: i32) -> u32 {
  claim unzigzag(result) == number by bits

  (u32.wrap(number) <<% 1) ^ u32.wrap(number >> 31)
}

pub fn unzigzag(code: u32) -> i32 { i32.wrap((code >> 1) ^ (u32(0) -% (code & 1))) }
