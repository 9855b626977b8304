// Bit sets, as the masks that claims use.
part of heapname

spec fn is_set(bits: u64, bit: Int) -> Bool { 0 <= bit < 64 and has_bit(bits, bit) }

spec fn mask_of(bits: u64, count: Int) -> List<Bool> {
  range_list(0, count).map(bit => is_set(bits, bit))
}

spec fn has_only_below(bits: u64, count: Int) -> Bool {
  every bit in 0..64 { bit < count or not has_bit(bits, bit) }
}

spec fn are_among(bits: u64, all: u64) -> Bool {
  every bit in 0..64 { has_bit(all, bit) or not has_bit(bits, bit) }
}

proof fn lowest_bit_is_first(bits: u32) {
  spec lowest = bits.trailing_zeros()

  claim (bits == 0) == every bit in 0..64 { not has_bit(bits, bit) }
  claim bits == 0 or lowest < max_roots and has_bit(bits, lowest)
  claim if bits != 0 {
    bits.is_power_of_two() == every bit in 0..64 { bit == lowest or not has_bit(bits, bit) }
  }
}

proof fn ones_are_members(bits: u32, count: Int) {
  require has_only_below(bits, count), 0 <= count <= max_roots
  claim bits.count_ones() == size_of(mask_of(bits, count))
  claim bits.is_power_of_two() == (bits.count_ones() == 1)
  decreases bits

  prove bits.is_power_of_two() == (bits.count_ones() == 1) by bits

  lowest_bit_is_first(bits)
  if bits != 0 {
    rest = bits & (bits - 1)
    prove every bit in 0..64 {
      has_bit(rest, bit) == (has_bit(bits, bit) and bit != bits.trailing_zeros())
    }

    prove mask_of(rest, count) == without_root(mask_of(bits, count), bits.trailing_zeros())
    ones_are_members(rest, count)
  }
}

// Whether a word's top few bytes are these, and then zeros.
spec fn begins_with(word: u64, count: Int, bytes: [Int]) -> Bool {
  every i in 0..min(count, 8) { byte_of(word, 7 - i) == (bytes.get(i) else 0) }
}

// The top bytes of two words compare as the first that differ do.
proof fn first_difference_decides(x: u64, y: u64, count: Int) {
  require 1 <= count <= 8, x >> (64 - 8 * count) < y >> (64 - 8 * count)
  claim any i in 0..count {
    byte_of(x, 7 - i) < byte_of(y, 7 - i)
      and every j in 0..i { byte_of(x, 7 - j) == byte_of(y, 7 - j) }
  }

  i = (x ^ y).leading_zeros() / 8
  prove i < count and byte_of(x, 7 - i) < byte_of(y, 7 - i)
  prove every j in 0..8 { j >= i or byte_of(x, 7 - j) == byte_of(y, 7 - j) }
}

proof fn same_top_same_bytes(x: u64, y: u64, count: Int) {
  require 1 <= count <= 8, x >> (64 - 8 * count) == y >> (64 - 8 * count)
  claim every i in 0..count { byte_of(x, 7 - i) == byte_of(y, 7 - i) }
}

proof fn lesser_word_is_less(x: u64, y: u64, count: Int, a: [u8], b: [u8]) {
  require 1 <= count <= 8,
    x >> (64 - 8 * count) < y >> (64 - 8 * count),
    begins_with(x, count, a),
    begins_with(y, count, b)
  claim a.less(b)

  first_difference_decides(x, y, count)
  prove every i in 0..count {
    if byte_of(x, 7 - i) < byte_of(y, 7 - i)
        and every j in 0..i { byte_of(x, 7 - j) == byte_of(y, 7 - j) } {
      a.less(b)
    }
  } by {
    less_past(a, b, min(i, a.size))
  }
}

// Whatever comes after them, the first is less.
spec fn stays_less(a: [u8], b: [u8]) -> Bool { a.less(b) and not a.is_prefix_of(b) }

proof fn staying_less_lasts(a: [u8], b: [u8], longer_a: [u8], longer_b: [u8]) {
  require stays_less(a, b), a.is_prefix_of(longer_a), b.is_prefix_of(longer_b)
  claim stays_less(longer_a, longer_b)
  decreases a.size

  if a[0] == b[0] {
    staying_less_lasts(a[1..], b[1..], longer_a[1..], longer_b[1..])
  }
}

proof fn less_after_the_same(start: [u8], a: [u8], b: [u8]) {
  require stays_less(a, b)
  claim stays_less(start + a, start + b)
}
