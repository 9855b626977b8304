// Facts about LEB128 numbers, and about the bytes that a node keeps in a word.
part of heapname

spec fn byte_of(word: u64, i: Int) -> u8 {
  require 0 <= i < 8

  u8.wrap(word >> (8 * i))
}

// Whether the word has these bytes, with the first one lowest, and then zeros.
spec fn packs(word: u64, bytes: [Int]) -> Bool {
  bytes.size <= 8 and every i in 0..8 { byte_of(word, i) == (bytes.get(i) else 0) }
}

spec fn fits_a_word(value: Int) -> Bool { Int.min_value() <= value <= Int.max_value() }

proof fn zigzag_is_the_same(value: Int) {
  require fits_a_word(value)
  claim leb128.zigzag(value) == zigzag(value)
  claim leb128.from_zigzag(u64(zigzag(value))) == value
}

proof fn zigzag_undoes(number: u64) { claim zigzag(leb128.from_zigzag(number)) == number }

// Each byte has seven bits of the number, and its top bit says whether there are more.
proof fn encoding_by_bits(number: u64, i: Int) {
  require 0 <= i < leb128.encoding(number).size, i < 8
  claim leb128.encoding(number)[i] & 0x7f == u8((number >> (7 * i)) & 0x7f)
  claim (leb128.encoding(number)[i] >= one_byte) == (i + 1 < leb128.encoding(number).size)
  claim (number >> (7 * i + 7) != 0) == (i + 1 < leb128.encoding(number).size)

  if i > 0 { encoding_by_bits(number >> 7, i - 1) }
}

proof fn number_reads_back(name: [u8], at: Int, number: u64) {
  require appears_at(name, leb128.encoding(number), at)
  claim number_at(name, at) == (number, at + leb128.encoding(number).size)
}

// Whether these are `count` numbers that fit in a node, each in as few bytes as it can be.
spec fn is_short_run(bytes: [u8], count: Int) -> Bool {
  bytes.size <= max_value_bytes
    and bytes.count(byte => byte < one_byte) == count
    and (bytes.size == 0 or bytes[bytes.size - 1] < one_byte)
    and every i in 1..bytes.size { bytes[i] != 0 or bytes[i - 1] < one_byte }
}

spec fn number_of(bytes: [u8]) -> Int {
  claim 0 <= result < 128.power(bytes.size)

  if bytes.size == 0 { 0 } else { bytes[0] % 128 + 128 * number_of(bytes[1..]) }
}

proof fn one_number_encodes_back(bytes: [u8]) {
  require bytes.size > 0, bytes[bytes.size - 1] < one_byte
  require every i in 0..bytes.size - 1 { bytes[i] >= one_byte }
  require bytes.size == 1 or bytes[bytes.size - 1] != 0
  claim leb128.encoding(number_of(bytes)) == bytes
  claim bytes[bytes.size - 1] == 0 or number_of(bytes) > 0

  if bytes.size > 1 { one_number_encodes_back(bytes[1..]) }
}

// So a node can keep such bytes as they are, and write them back.
proof fn short_run_is_read(reading: Reading, name: [u8], count: Int, size: Int) {
  require 0 <= reading.at, 0 <= size, reading.at + size <= name.size
  require is_short_run(name[reading.at..reading.at + size], count)
  claim reading.after_values(name, count) is some(next)
    and next == Reading { ..reading, at: reading.at + size, values: next.values }
    and next.values.size == reading.values.size + count
    and encoded(next.values) == encoded(reading.values) + name[reading.at..reading.at + size]
  decreases size

  bytes = name[reading.at..reading.at + size]
  if bytes.find_where(byte => byte < one_byte) is some(last) {
    first = bytes[..=last]
    one_number_encodes_back(first)
    number = u64(number_of(first))
    zigzag_undoes(number)
    next = Reading {
      ..reading,
      at: reading.at + first.size,
      values: reading.values + [leb128.from_zigzag(number)],
    }

    short_run_is_read(next, name, count - 1, size - first.size)
  }
}

proof fn packs_low_bytes(bytes: [u8], count: ValueSize) {
  require bytes.size >= 8
  claim packs(bytes.load_le64(0) & low_bytes(count), bytes[..count])
}

proof fn packs_one_more(word: u64, bytes: [Int], byte: u64) {
  require packs(word, bytes), bytes.size < 8, byte <= 0xff
  claim packs(word | (byte <<% (8 * bytes.size)), bytes + [Int(byte)])

  prove every i in 0..8 {
    byte_of(word | (byte <<% (8 * bytes.size)), i)
      == (byte_of(word, i) | (if i == bytes.size { u8(byte) } else { 0 }))
  } by bits
}

proof fn packs_the_rest(word: u64, first: [Int], rest: [Int]) {
  require packs(word, first + rest), first.size > 0
  claim packs(word >> (8 * (first.size - 1)) >> 8, rest)
}

// How a word's first value is spread over its bytes.
proof fn first_value_is_packed(word: u64, values: [Int]) {
  spec number = zigzag(values[0])
  spec size = leb128.encoding(number).size

  require values.size > 0, packs(word, encoded(values))

  claim encoded(values) == leb128.encoding(number) + encoded(values[1..]) and size <= 8
  claim number < 1 << 56
    and u64(number) >> (7 * size) == 0
    and leb128.from_zigzag(u64(number)) == values[0]
  claim every i in 0..size {
    byte_of(word, i) & 0x7f == u8((u64(number) >> (7 * i)) & 0x7f)
      and (byte_of(word, i) >= one_byte) == (i + 1 < size)
  } by {
    encoding_by_bits(u64(number), i)
  }

  prove encoded(values) == leb128.encoding(number) + encoded(values[1..])
  prove number < 1 << 56 by { unfold leb128.encoding(number) 9 }
}

proof fn short_values(bytes: [u8], count: ValueSize) {
  require bytes.size >= 8, bytes.load_le64(0) & low_bytes(count) & top_bits == 0
  claim is_short_run(bytes[..count], count)

  prove every i in 0..count {
    byte_of(bytes.load_le64(0) & low_bytes(count), i) < one_byte and bytes[i] < one_byte
  }
}
