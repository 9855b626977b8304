// Numbers names in the order that they're added, and keeps them in little more than their own size.
// Names that begin with the same board share one copy of it.
import xxh
import ./hash_index { HashIndex }

// Sharing a shorter beginning would save too little to be worth looking it up.
const least_board_size = 32

// The place in `boards` of the empty one.
const no_board = 0

pub type NameTable {
  boards: Set<List<u8>> = Set.of([List<u8>()]),
  rests: List<u8> = [],  // What follows each name's board, one after another.
  stored: List<StoredName> = [],
  index: HashIndex = HashIndex(0),
}

// A place in `boards`, and where the rest of the name ends in `rests`.
type StoredName { board: Size, end: Size }

pub fn NameTable.new() -> NameTable { NameTable {} }

pub fn NameTable.size(self) -> Size { @stored.size }

pub fn NameTable.find(self, name: [u8]) -> Size? { @find_hashed(name, xxh.xxh64(name)) }

// A hash only says where to look. It's the bytes that decide.
inline fn NameTable.find_hashed(self, name: [u8], hash: u64) -> Size? {
  @index.find(hash, number => @has_name(number, name))
}

fn NameTable.has_name(self, number: Size, name: [u8]) -> Bool {
  board = @board_of(number)
  name.starts_with(board) and name[board.size..] == @rest_of(number)
}

// Returns the name's number, which is the next one if it's new. Other names may begin with its
// first `board_size` bytes. That affects only how much memory they take.
pub fn NameTable.find_or_add(edit self, name: [u8], board_size: Size) -> Size {
  hash = xxh.xxh64(name)
  if @find_hashed(name, hash) is some(number) { return number }
  if @index.is_full() { @index = @larger_index() }

  // A board that's a whole name can't come back.
  shared = if least_board_size <= board_size < name.size { board_size } else { 0 }
  board = if shared == 0 { no_board } else { place_of(name[..shared], edit @boards) }
  @rests.extend(name[shared..])
  @stored.push(StoredName { board, end: @rests.size })
  @index.add(hash)
  @stored.size - 1
}

fn place_of(board: [u8], edit boards: Set<List<u8>>) -> Size {
  if boards.position(board) is some(place) { return place }
  boards.add(board)
  boards.size - 1
}

// Replaces a list's contents with a name.
pub fn NameTable.load(self, number: Size, edit name: List<u8>) {
  name.clear()
  name.extend(@board_of(number))
  name.extend(@rest_of(number))
}

fn NameTable.board_of(self, number: Size) -> [u8] { @boards.key_at(@stored[number].board) }

fn NameTable.rest_of(self, number: Size) -> [u8] {
  start = if number == 0 { 0 } else { @stored[number - 1].end }
  @rests[start..@stored[number].end]
}

fn NameTable.larger_index(self) -> HashIndex {
  var index = HashIndex(2 * @size()), name = List<u8>()
  for number in 0..@size() {
    @load(number, edit name)
    index.add(xxh.xxh64(name))
  }

  index
}
