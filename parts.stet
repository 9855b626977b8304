// Sorts the parts of a small heap's name, which are sections or whole clusters, with few branches.
part of heapname

// A part's first 7 bytes, then its size up to 7, and then its slot. Keys sort as their parts do,
// unless both parts have at least 7 bytes and those are the same.
type PartKey = Int where 0 <= it

const key_bytes = 7
const slot_bits = 5

// Parts are read and copied in blocks of this size, so a buffer needs that much room to spare.
const block_size = 32

type Slot = Int where 0 <= it < max_roots

// Each part is kept in the slot of one of its roots.
type Parts {
  keys: [PartKey; max_roots] = [0; max_roots],
  starts: [Offset; max_roots] = [0; max_roots],
  ends: [Offset; max_roots] = [0; max_roots],
}

inline fn Parts.put(edit self, slot: Slot, start: Offset, end: Offset) {
  @starts[slot] = start
  @ends[slot] = end
}

// Reading bytes that have only just been written stalls, so this waits until all the parts have
// been.
inline fn Parts.make_keys(edit self, slots: RootSet, bytes: [u8], contents: ProofOnly<Slots>) {
  proved require every slot in 0..max_roots {
    if has_bit(slots, slot) { @holds(slot, contents.part(slot), bytes, 0) }
  }

  claim never panics
  claim terminates
  claim @have_keys(slots, contents) and @differ_only_in(old self, slots)

  for slot in set_bits(slots) {
    invariant are_among(_rest.rest, slots) and @differ_only_in(old self, slots)
    invariant every done in 0..max_roots {
      if has_bit(slots, done) and not has_bit(_rest.rest, done) {
        is_key(@keys[done], contents.part(done), done)
      }
    }

    proof key_is_made(bytes, @starts[slot], @ends[slot], slot)
    size = min(@ends[slot] - @starts[slot], key_bytes)
    prefix = bytes.load_be64(@starts[slot]) & ~(u64.max_value() >> (8 * size))
    @keys[slot] = Int(prefix) | (size << slot_bits) | slot
  }
}

// Copies the parts in some slots to `to` in order, and returns where they end. Each goes after as
// many as have lesser keys, which vectors can count in a few steps.
inline fn Parts.join(
  self,
  slots: RootSet,
  root_count: Int,
  edit bytes: [u8],
  to: Offset,
  contents: ProofOnly<Slots>,
) -> Offset {
  spec floor = to + contents.total() + block_size

  proved require @hold(slots, contents, bytes, floor) and @have_keys(slots, contents)
  proved require contents.parts.size == root_count and bytes.size == buffer_size
  claim never panics
  claim terminates
  claim result == to + contents.total() and bytes[to..result] == joined_in_order(contents.parts)
  claim has_changed_only(bytes, old bytes, to, floor)

  proof all_ranks_follow_keys(self, slots)
  var sorted = [PartKey(0); max_roots + 1]
  for slot in set_bits(slots) {
    invariant are_among(_rest.rest, slots) and sorted[slots.count_ones()] == 0
    invariant every done in 0..max_roots {
      if has_bit(slots, done) and not has_bit(_rest.rest, done) {
        sorted[@rank(slots, done)] == @keys[done]
      }
    }

    key = @keys[slot]
    lesser = roots_where(root_count, other => @keys[other] < key) & slots
    proof lesser_keys_are_counted(self, slots, slot, lesser)
    sorted[lesser.count_ones()] = key
  }

  count = slots.count_ones()
  proof ranked_keys_are_queued(self, slots, contents, sorted[..count])
  spec var left: Slots = contents
  var at = to
  for i in 0..count {
    invariant left.are_queued(sorted[i..count]) and sorted[count] == 0 and left.is_part_of(contents)
    invariant to <= at and at + left.total() == to + contents.total() and left.total() >= 0
    invariant bytes[to..at] + joined_in_order(left.parts) == joined_in_order(contents.parts)
      and has_changed_only(bytes, old bytes, to, floor)

    prove @hold(slots, contents, bytes, floor)
    if may_be_misplaced(sorted[i], sorted[i + 1]) {
      @bring_least_forward(bytes, edit sorted[i..count], proof_only(left))
    } else {
      proof ties_are_together(left, sorted[i..count], 1)
    }

    proof first_key_is_joined(left, sorted[i..count])
    slot = sorted[i] % max_roots
    prove sorted[i..count][1..] == sorted[i + 1..count]
      and @holds(slot, left.part(slot), bytes, floor)
    spec left = left.with_part(slot, [])
    copy_blocks(edit bytes, @starts[slot], @ends[slot], at)
    at += @ends[slot] - @starts[slot]
  }

  proof no_parts_join_to_nothing(left)
  at
}

inline fn may_be_misplaced(key: PartKey, next: PartKey) -> Bool {
  (next ^ key) >> slot_bits == 0 and (key >> slot_bits) & key_bytes == key_bytes
}

// Compares all the bytes of the first few parts, whose keys begin alike.
fn Parts.bring_least_forward(self, bytes: [u8], edit keys: [PartKey], left: ProofOnly<Slots>) {
  proved require keys.size > 0 and left.are_queued(keys)
  proved require every slot, part in left.parts { part.size == 0 or @holds(slot, part, bytes, 0) }
  claim never panics
  claim left.are_queued(keys) and left.has_least_first(keys, keys.size)

  spec var compared = 1
  for i in 1..keys.size {
    // The first key has the least part of those that have been compared.
    invariant compared == i and left.are_queued(keys) and left.has_least_first(keys, i)

    if not may_be_misplaced(keys[0], keys[i]) { break }
    proof swapped_ties_are_queued(left, keys, i)

    if @bytes_of(keys[i], bytes).less(@bytes_of(keys[0], bytes)) { keys.swap(0, i) }
    spec compared += 1
  }

  proof ties_are_together(left, keys, compared)
}

fn Parts.bytes_of(self, key: PartKey, bytes: [u8]) -> [u8] {
  from bytes

  bytes[@starts[key % max_roots]..@ends[key % max_roots]]
}

// This may overwrite up to a block after the copy.
inline fn copy_blocks(edit bytes: [u8], start: Offset, end: Offset, to: Offset) {
  proved require start <= end <= bytes.size - block_size and to + end - start + block_size <= start
  claim never panics
  claim terminates
  claim bytes[to..to + end - start] == (old bytes)[start..end]
    and has_changed_only(bytes, old bytes, to, to + end - start + block_size)

  bytes.copy32(start, to)
  var done = block_size
  while done < end - start {
    bytes.copy32(start + done, to + done)
    done += block_size
  }
}
