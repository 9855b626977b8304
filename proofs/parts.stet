// Sorting parts by their keys, and by all their bytes where keys tie, joins them in order.
part of heapname

// The part in each root's slot, which is empty if that isn't used.
spec data Slots { parts: List<List<u8>> }

spec fn Slots.part(self, slot: Int) -> List<u8> { @parts.get(slot) else [] }
spec fn Slots.total(self) -> Int { @parts.sum(part => part.size) }

spec fn Slots.with_part(self, slot: Int, part: [u8]) -> Slots {
  claim if 0 <= slot < @parts.size { result.total() == @total() - @part(slot).size + part.size }

  if 0 <= slot < @parts.size { Slots { parts: @parts.with_item_at(slot, part) } } else { self }
}

spec fn no_slots(count: Int) -> Slots {
  claim result.total() == 0

  Slots { parts: range_list(0, count).map(_ => List<u8>()) }
}

spec fn is_key(key: Int, part: [u8], slot: Int) -> Bool {
  0 <= key <= Int.max_value()
    and key % max_roots == slot
    and (key / max_roots) % 8 == min(part.size, key_bytes)
    and begins_with(u64(key), key_bytes, part)
}

// The slot has this part, at `floor` or later in the buffer.
spec fn Parts.holds(self, slot: Int, part: [u8], bytes: [u8], floor: Int) -> Bool {
  0 <= slot < max_roots
    and floor <= @starts[slot] < @ends[slot] <= bytes.size - block_size
    and bytes[@starts[slot]..@ends[slot]] == part
    and part[0] < one_byte
}

spec fn Parts.hold(self, used: u32, slots: Slots, bytes: [u8], floor: Int) -> Bool {
  slots.parts.size <= max_roots
    and has_only_below(used, slots.parts.size)
    and every slot, part in slots.parts {
      if has_bit(used, slot) { @holds(slot, part, bytes, floor) } else { part.size == 0 }
    }
}

spec fn Parts.have_keys(self, used: u32, slots: Slots) -> Bool {
  every slot in 0..max_roots {
    if has_bit(used, slot) { is_key(@keys[slot], slots.part(slot), slot) }
  }
}

// No other slot has changed.
spec fn Parts.differ_only_in(self, earlier: Parts, used: u32) -> Bool {
  every slot in 0..max_roots {
    has_bit(used, slot)
      or @keys[slot] == earlier.keys[slot]
        and @starts[slot] == earlier.starts[slot]
        and @ends[slot] == earlier.ends[slot]
  }
}

proof fn key_is_made(bytes: [u8], start: Int, end: Int, slot: Slot) {
  spec size = min(end - start, key_bytes)
  spec prefix = bytes.load_be64(start) & ~(u64.max_value() >> (8 * size))

  require 0 <= start < end <= bytes.size - block_size, bytes[start] < one_byte

  claim prefix <= Int.max_value()
    and is_key(Int(prefix) | (size << slot_bits) | slot, bytes[start..end], slot)

  word = bytes.load_be64(start)
  prove every i in 0..8 { byte_of(word, 7 - i) == bytes[start + i] }
  prove byte_of(word, 7) < one_byte and prefix <= Int.max_value() and prefix & 0xff == 0
  key = u64(Int(prefix) | (size << slot_bits) | slot)
  prove every i in 0..key_bytes {
    byte_of(key, 7 - i) == if i < size { byte_of(word, 7 - i) } else { 0 }
  } by {
    cases size
  }
}

proof fn keys_sort_parts(key: Int, next: Int, a: [u8], b: [u8]) {
  require is_key(key, a, key % max_roots),
    is_key(next, b, next % max_roots),
    key / max_roots <= next / max_roots
  require not may_be_misplaced(key, next)
  claim not b.less(a)

  if u64(key) >> 8 < u64(next) >> 8 {} else {
    same_top_same_bytes(u64(key), u64(next), key_bytes)
    prove a.size < key_bytes and a.size <= b.size
  }
}

// The keys are those of the parts that are left, in order but for ties.
spec fn Slots.are_queued(self, keys: [Int]) -> Bool {
  (every key in keys {
    @part(key % max_roots).size > 0 and is_key(key, @part(key % max_roots), key % max_roots)
  })
    and (every j in 0..keys.size {
      every i in 0..j {
        keys[i] % max_roots != keys[j] % max_roots and keys[i] / max_roots <= keys[j] / max_roots
      }
    })
    and every slot, part in @parts {
      part.size == 0 or any key in keys { key % max_roots == slot }
    }
}

spec fn Slots.has_least_first(self, keys: [Int], count: Int) -> Bool {
  every i, key in keys {
    i >= count or not @part(key % max_roots).less(@part(keys[0] % max_roots))
  }
}

proof fn ties_are_together(slots: Slots, keys: [Int], count: Int) {
  require slots.are_queued(keys), 1 <= count <= keys.size, slots.has_least_first(keys, count)
  require count == keys.size or not may_be_misplaced(keys[0], keys[count])
  claim slots.has_least_first(keys, keys.size)

  prove every i in count..keys.size {
    not slots.part(keys[i] % max_roots).less(slots.part(keys[0] % max_roots))
  } by {
    prove keys[0] / max_roots <= keys[count] / max_roots <= keys[i] / max_roots
    keys_sort_parts(
      keys[0],
      keys[i],
      slots.part(keys[0] % max_roots),
      slots.part(keys[i] % max_roots),
    )
  }
}

proof fn swapped_ties_are_queued(slots: Slots, keys: [Int], i: Int) {
  require slots.are_queued(keys), 0 < i < keys.size, keys[0] / max_roots == keys[i] / max_roots
  claim slots.are_queued(keys.swapped(0, i))
}

proof fn least_part_comes_first(parts: [List<u8>], least: Int) {
  require 0 <= least < parts.size,
    every part in parts { part.size == 0 or not part.less(parts[least]) }
  claim joined_in_order(parts) == parts[least] + joined_in_order(parts.without(least))
  decreases parts.size

  first = place_of_least(parts)
  rest = parts.without(least)
  if parts[first] == parts[least] {
    same_parts_join_alike(parts.without(first), rest)
  } else {
    (moved, empty) = (least - Int(first < least), first - Int(least < first))
    least_part_comes_first(parts.without(first), moved)
    empty_part_is_nothing(rest, empty)
  }
}

proof fn empty_part_is_nothing(parts: [List<u8>], place: Int) {
  require 0 <= place < parts.size, parts[place].size == 0
  claim joined_in_order(parts) == joined_in_order(parts.without(place))

  same_parts_join_alike(parts, parts.without(place))
}

proof fn first_key_is_joined(slots: Slots, keys: [Int]) {
  spec slot = keys[0] % max_roots
  spec left = slots.with_part(slot, [])

  require keys.size > 0, slots.are_queued(keys), slots.has_least_first(keys, keys.size)

  claim joined_in_order(slots.parts) == slots.part(slot) + joined_in_order(left.parts)
  claim left.are_queued(keys[1..]) and left.total() >= 0

  least_part_comes_first(slots.parts, slot)
  empty_part_is_nothing(left.parts, slot)
}

proof fn no_parts_join_to_nothing(slots: Slots) {
  require every part in slots.parts { part.size == 0 }
  claim joined_in_order(slots.parts).size == 0 and slots.total() == 0

  same_parts_join_alike(slots.parts, [])
}

// How many of the parts have lesser keys.
spec fn Parts.rank(self, used: u32, slot: Int) -> Int {
  size_of(
    range_list(0, max_roots)
      .map(other => is_set(used, other) and (@keys.get(other) else 0) < (@keys.get(slot) else 0))
  )
}

proof fn ranks_follow_keys(parts: Parts, used: u32, a: Slot, b: Slot) {
  require has_bit(used, a)
  claim 0 <= parts.rank(used, a) < used.count_ones()
  claim if parts.keys[a] < parts.keys[b] { parts.rank(used, a) < parts.rank(used, b) }

  below_a = range_list(0, max_roots).map(
    other => is_set(used, other) and (parts.keys.get(other) else 0) < (parts.keys.get(a) else 0)
  )
  below_b = range_list(0, max_roots).map(
    other => is_set(used, other) and (parts.keys.get(other) else 0) < (parts.keys.get(b) else 0)
  )
  prove not below_a[a] and mask_of(used, max_roots)[a]
  ones_are_members(used, max_roots)
  subset_is_smaller(below_a, mask_of(used, max_roots))
  if parts.keys[a] < parts.keys[b] { prove below_b[a] }
}

proof fn lesser_keys_are_counted(parts: Parts, used: u32, slot: Slot, lesser: u32) {
  require every other in 0..max_roots {
    has_bit(lesser, other) == (has_bit(used, other) and parts.keys[other] < parts.keys[slot])
  }

  claim lesser.count_ones() == parts.rank(used, slot)

  ones_are_members(lesser, max_roots)
  prove mask_of(lesser, max_roots) == range_list(0, max_roots).map(
    other => is_set(used, other) and (parts.keys.get(other) else 0) < (parts.keys.get(slot) else 0)
  )
}

spec fn Parts.are_ranked(self, used: u32) -> Bool {
  every a in 0..max_roots {
    if has_bit(used, a) {
      0 <= @rank(used, a) < used.count_ones()
        and every b in 0..max_roots { @keys[a] >= @keys[b] or @rank(used, a) < @rank(used, b) }
    }
  }
}

proof fn all_ranks_follow_keys(parts: Parts, used: u32) {
  claim parts.are_ranked(used)

  prove every a in 0..max_roots, b in 0..max_roots {
    if has_bit(used, a) {
      0 <= parts.rank(used, a) < used.count_ones()
        and (parts.keys[a] >= parts.keys[b] or parts.rank(used, a) < parts.rank(used, b))
    }
  } by {
    ranks_follow_keys(parts, used, a, b)
  }
}

proof fn members_are_listed(roots: [Bool]) {
  claim members_of(roots).size == size_of(roots) and are_distinct(members_of(roots))
  claim every root in members_of(roots) { is_in(root, roots) }

  if roots.size > 0 {
    rest = roots[..roots.size - 1]
    members_are_listed(rest)
  }
}

proof fn ranked_keys_are_queued(parts: Parts, used: u32, slots: Slots, keys: [Int]) {
  require parts.are_ranked(used),
    parts.have_keys(used, slots),
    keys.size == used.count_ones(),
    has_only_below(used, slots.parts.size)
  require slots.parts.size <= max_roots,
    every slot, part in slots.parts { has_bit(used, slot) == (part.size > 0) }
  require every slot in 0..max_roots {
    if has_bit(used, slot) { keys[parts.rank(used, slot)] == parts.keys[slot] }
  }

  claim slots.are_queued(keys)

  members = members_of(mask_of(used, max_roots))
  ones_are_members(used, max_roots)
  members_are_listed(mask_of(used, max_roots))
  prove every slot in members {
    is_set(used, slot) and slot < max_roots and parts.keys[slot] % max_roots == slot
  }

  pigeonhole_in_range(members, slot => parts.rank(used, slot), 0, keys.size)
  prove every i, key in keys {
    has_bit(used, key % max_roots)
      and parts.rank(used, key % max_roots) == i
      and key == parts.keys[key % max_roots]
  }

  prove every slot, part in slots.parts {
    part.size == 0 or keys[parts.rank(used, slot)] % max_roots == slot
  }
}

spec fn Slots.is_part_of(self, all: Slots) -> Bool {
  @parts.size == all.parts.size
    and every slot, part in @parts { part.size == 0 or part == all.parts[slot] }
}
