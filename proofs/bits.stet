// The lemmas that tie the words and bytes of bits.stet to lists of bits.

part of bits

proof fn code_parts(number: u32, order: Order) {
  digits = digits_of(number, order)
  biased = u64(number) + (u64(1) << order)
  low = biased ^ (u64(1) << digits)
  claim low >> digits == 0
  claim (u64(1) << (digits - order)) >> (digits - order + 1) == 0
  claim code(number, order)
    == low_bits_of(u64(1) << (digits - order), digits - order + 1) + low_bits_of(low, digits)

  prove low_bits_of(low, digits) == low_bits_of(biased, digits)
}

proof fn store_appends(before: [u8], after: [u8], end: Int, bits: u64, count: Int) {
  require 0 <= end, end / 8 + 8 <= before.size, after.size == before.size
  require 0 <= count <= 33, bits >> count == 0, before[end / 8] >> (end % 8) == 0
  require every i in 0..end / 8 { after[i] == before[i] }
  require has_le64(after, end / 8, u64(before[end / 8]) | (bits <<% (end % 8)))

  claim bits_of(after, 0, end + count) == bits_of(before, 0, end) + low_bits_of(bits, count)
  claim after[(end + count) / 8] >> ((end + count) % 8) == 0

  (at, used) = (end / 8, end % 8)
  word = u64(before[at]) | (bits <<% used)
  low_bits.stored_word_matches(word, after, at)

  prove u8.wrap(word >> (8 * ((used + count) / 8))) >> ((used + count) % 8) == 0
}

proof fn mask_keeps_earlier_bits(before: [u8], after: [u8], end: Int) {
  require 0 <= end, end / 8 < before.size, after.size == before.size
  require every i in 0..end / 8 { after[i] == before[i] }
  require after[end / 8] == before[end / 8] & ((u8(1) << (end % 8)) - 1)

  claim bits_of(after, 0, end) == bits_of(before, 0, end)
  claim after[end / 8] >> (end % 8) == 0

  prove every k in 0..end % 8 {
    Int(after[end / 8] >> k) % 2 == Int(before[end / 8] >> k) % 2
  }

  prove every i in 0..end { low_bits.bit_at(after, i) == low_bits.bit_at(before, i) }
}

proof fn end_is_padding(reader: Reader) {
  claim (reader.bits_left() < 8 and reader.peek() == 0) == is_padded(reader.rest(), [])
}

proof fn code_reads_back(reader: Reader, number: u32, order: Order) {
  require code(number, order).is_prefix_of(reader.rest())

  digits = digits_of(number, order)
  zeros = digits - order
  top = u64(1) << digits
  biased = u64(number) + (u64(1) << order)
  later = Reader { ..reader, position: reader.position + zeros + 1 }
  claim reader.peek().trailing_zeros() == zeros
  claim top | (later.peek() & (top - 1)) == biased

  // The code starts with that many zeros, and then a 1.
  prove every i in 0..zeros + 1 { has_bit(reader.peek(), i) == has_bit(u64(1) << zeros, i) }

  same_low_bits(reader.peek(), u64(1) << zeros, zeros + 1)
  lowest_one(reader.peek(), zeros)
  prove every i in 0..digits { has_bit(later.peek(), i) == has_bit(biased, i) }

  same_low_bits(later.peek(), biased, digits)
  prove top | (biased & (top - 1)) == biased
}

proof fn same_low_bits(a: u64, b: u64, count: Int) {
  require 0 <= count <= 33, every i in 0..count { has_bit(a, i) == has_bit(b, i) }

  claim a & ((u64(1) << count) - 1) == b & ((u64(1) << count) - 1)

  if count > 0 { same_low_bits(a, b, count - 1) }
}

proof fn lowest_one(word: u64, zeros: Int) {
  require 0 <= zeros <= 32
  require word & ((u64(1) << (zeros + 1)) - 1) == (u64(1) << zeros) & ((u64(1) << (zeros + 1)) - 1)

  claim word.trailing_zeros() == zeros by bits
}
