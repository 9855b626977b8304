// Numbers names in the order that they're added, and keeps them in little more than their own size.
// Names that begin with the same board share one copy of it.
import xxh
import ./hash_index { HashIndex }

// Sharing a shorter beginning would save too little to be worth looking it up.
const least_board_size = 32

// The place in `boards` of the empty one.
const no_board = 0

pub type NameTable {
  boards: Set<List<u8>> = Set.of([List<u8>()]),
  rests: List<u8> = [],  // What follows each name's board, one after another.
  stored: List<StoredName> = [],
  index: HashIndex = HashIndex(0),

  // The names themselves, by their numbers.
  pub readonly names: ProofOnly<List<List<u8>>> = proof_only([]),
}
  claim @boards.size > no_board and @boards.key_at(no_board).size == 0
  claim @stored.size == @names.size and start_of(@stored, @stored.size) == @rests.size
  claim every number, stored in @stored {
    stored.board < @boards.size
      and start_of(@stored, number) <= stored.end <= @rests.size
      and @names[number]
        == @boards.key_at(stored.board) + @rests[start_of(@stored, number)..stored.end]
  }
  claim @index.hashes == @names.map(name => xxh.xxh64_spec(name, 0))

  // No name has two numbers.
  claim every later, name in @names {
    every earlier in 0..later { @names[earlier] != name }
  }

// A place in `boards`, and where the rest of the name ends in `rests`.
type StoredName { board: Size, end: Size }

fn start_of(stored: [StoredName], number: Size) -> Size {
  if number == 0 { 0 } else { stored[number - 1].end }
}

pub fn NameTable.new() -> NameTable {
  claim result.names.size == 0

  NameTable {}
}

pub fn NameTable.size(self) -> Size { @stored.size }

pub fn NameTable.find(self, name: [u8]) -> Size? {
  claim result == @names.find(name)

  @find_hashed(name, xxh.xxh64(name))
}

// A hash only says where to look. It's the bytes that decide.
inline fn NameTable.find_hashed(self, name: [u8], hash: u64) -> Size? {
  proved require hash == xxh.xxh64_spec(name, 0)
  claim result == @names.find(name)

  @index.find(hash, number => @has_name(number, name))
}

fn NameTable.has_name(self, number: Size, name: [u8]) -> Bool {
  claim if number < @names.size { result == (@names[number] == name) }

  board = @board_of(number)
  name.starts_with(board) and name[board.size..] == @rest_of(number)
}

// Returns the name's number, which is the next one if it's new. Other names may begin with its
// first `board_size` bytes. That affects only how much memory they take.
pub fn NameTable.find_or_add(edit self, name: [u8], board_size: Size) -> Size {
  claim @names == if (old @names).has(name) { old @names } else { old @names + [name] }
  claim @names.get(result) == name

  hash = xxh.xxh64(name)
  if @find_hashed(name, hash) is some(number) { return number }
  if @index.is_full() { @index = @larger_index() }

  // A board that's a whole name can't come back.
  shared = if least_board_size <= board_size < name.size { board_size } else { 0 }
  board = if shared == 0 { no_board } else { place_of(name[..shared], edit @boards) }
  @rests.extend(name[shared..])
  @stored.push(StoredName { board, end: @rests.size })
  @index.add(hash)
  @names = proof_only(@names + [name])
  @stored.size - 1
}

fn place_of(board: [u8], edit boards: Set<List<u8>>) -> Size {
  claim result < boards.size and boards.key_at(result) == board
  claim old boards.size <= boards.size
  claim every place in 0..old boards.size { boards.key_at(place) == (old boards).key_at(place) }

  if boards.position(board) is some(place) { return place }
  boards.add(board)
  boards.size - 1
}

// Replaces a list's contents with a name.
pub fn NameTable.load(self, number: Size, edit name: List<u8>) {
  claim @names.get(number) == name

  name.clear()
  name.extend(@board_of(number))
  name.extend(@rest_of(number))
}

fn NameTable.board_of(self, number: Size) -> [u8] { @boards.key_at(@stored[number].board) }

fn NameTable.rest_of(self, number: Size) -> [u8] {
  @rests[start_of(@stored, number)..@stored[number].end]
}

fn NameTable.larger_index(self) -> HashIndex {
  claim result.hashes == @index.hashes

  var index = HashIndex(2 * @size()), name = List<u8>()
  for number in 0..@size() {
    @load(number, edit name)
    index.add(xxh.xxh64(name))
  }

  index
}
