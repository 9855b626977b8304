// Sorts the parts of a small heap's name, which are sections or whole clusters, with few branches.
part of heapname

// A part's first 7 bytes, then its size up to 7, and then its slot. Keys sort as their parts do,
// unless both parts have at least 7 bytes and those are the same.
type PartKey = Int where 0 <= it

const key_bytes = 7
const slot_bits = 5

// Parts are read and copied in blocks of this size, so a buffer needs that much room to spare.
const block_size = 32

type Slot = Int where 0 <= it < max_roots

// Each part is kept in the slot of one of its roots.
type Parts {
  keys: [PartKey; max_roots] = [0; max_roots],
  starts: [Offset; max_roots] = [0; max_roots],
  ends: [Offset; max_roots] = [0; max_roots],
}

inline fn Parts.put(edit self, slot: Slot, start: Offset, end: Offset) {
  @starts[slot] = start
  @ends[slot] = end
}

// Reading bytes that have only just been written stalls, so this waits until all the parts have
// been.
inline fn Parts.make_keys(edit self, slots: RootSet, bytes: [u8]) {
  for slot in set_bits(slots) {
    size = min(@ends[slot] - @starts[slot], key_bytes)
    prefix = bytes.load_be64(@starts[slot]) & ~(u64.max_value() >> (8 * size))
    @keys[slot] = Int(prefix) | (size << slot_bits) | slot
  }
}

// Copies the parts in some slots to `to` in order, and returns where they end. Each goes after as
// many as have lesser keys, which vectors can count in a few steps.
inline fn Parts.join(
  self,
  slots: RootSet,
  root_count: Int,
  edit bytes: [u8],
  to: Offset,
) -> Offset {
  var sorted = [PartKey(0); max_roots + 1]
  for slot in set_bits(slots) {
    key = @keys[slot]
    sorted[(roots_where(root_count, other => @keys[other] < key) & slots).count_ones()] = key
  }

  count = slots.count_ones()
  var at = to
  for i in 0..count {
    if may_be_misplaced(sorted[i], sorted[i + 1]) {
      @bring_least_forward(bytes, edit sorted[i..count])
    }

    slot = sorted[i] % max_roots
    copy_blocks(edit bytes, @starts[slot], @ends[slot], at)
    at += @ends[slot] - @starts[slot]
  }

  at
}

inline fn may_be_misplaced(key: PartKey, next: PartKey) -> Bool {
  (next ^ key) >> slot_bits == 0 and (key >> slot_bits) & key_bytes == key_bytes
}

// Compares all the bytes of the first few parts, whose keys begin alike.
fn Parts.bring_least_forward(self, bytes: [u8], edit keys: [PartKey]) {
  for i in 1..keys.size {
    if not may_be_misplaced(keys[0], keys[i]) { break }
    if @bytes_of(keys[i], bytes).less(@bytes_of(keys[0], bytes)) { keys.swap(0, i) }
  }
}

fn Parts.bytes_of(self, key: PartKey, bytes: [u8]) -> [u8] {
  from bytes

  bytes[@starts[key % max_roots]..@ends[key % max_roots]]
}

// This may overwrite up to a block after the copy.
inline fn copy_blocks(edit bytes: [u8], start: Offset, end: Offset, to: Offset) {
  bytes.copy32(start, to)
  var done = block_size
  while done < end - start {
    bytes.copy32(start + done, to + done)
    done += block_size
  }
}
