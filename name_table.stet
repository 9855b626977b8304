// Numbers names in the order that they're added, and keeps them in little more than their own size.
import xxh
import ./hash_index { HashIndex }

pub type NameTable {
  // The names, one after another, and where each one ends.
  bytes: List<u8> = [],
  ends: List<Size> = [],
  index: HashIndex = HashIndex(0),
}

pub fn NameTable.new() -> NameTable { NameTable {} }

pub fn NameTable.size(self) -> Size { @ends.size }

// A hash only says where to look. It's the bytes that decide.
pub fn NameTable.find(self, name: [u8]) -> Size? {
  @index.find(xxh.xxh64(name), number => @bytes_of(number) == name)
}

// Gives the next number to a name that isn't in the table.
pub fn NameTable.add(edit self, name: [u8]) {
  if @index.is_full() { @index = @larger_index() }
  @index.add(xxh.xxh64(name))
  @bytes.extend(name)
  @ends.push(@bytes.size)
}

pub fn NameTable.name(self, number: Size) -> List<u8> { copy @bytes_of(number) }

fn NameTable.bytes_of(self, number: Size) -> [u8] {
  start = if number == 0 { 0 } else { @ends[number - 1] }
  @bytes[start..@ends[number]]
}

fn NameTable.larger_index(self) -> HashIndex {
  var index = HashIndex(2 * @size())
  for number in 0..@size() { index.add(xxh.xxh64(@bytes_of(number))) }
  index
}
