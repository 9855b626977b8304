// Keeps a sketch in step with the heap that was restored from it, by redrawing only what a move has
// changed. A change that has been undone doesn't count.
part of heapname

// What a small heap was restored from. Copies of the heap share it.
type Origin { name: List<u8> = [], words: List<Int> = [] }

// What a restored object's count of differences will be, once a word that isn't ignored is stored.
inline fn ObjectHeap.differences_after(self, object: Ref, at: Int, word: Int) -> u8 {
  original = @origin.words[at]
  u8(Int(@differences[object.index]) + Int(word != original) - Int(@words[at] != original))
}

// Replaces the heap's contents with the position that was read. The first of its objects and
// words are given, since they may have been worked out before.
inline fn Sketch.fill_heap(self, objects: [Object], words: [Int], edit heap: ObjectHeap) {
  proved require @has_read() and @plan == heap.layout.plan() and heap.layout.sketch is not none
  proved require objects.size <= @reading.items.size
    and is_image(@reading.items[..objects.size], @plan.kinds, objects, words)
  claim never panics
  claim heap.is_fresh_copy_of(@reading.position(@plan)) and heap.layout == old heap.layout

  small = heap.layout.sketch else panic("only a small schema's names are sketched")
  heap.last_restored = @last_restored
  replace_items(edit heap.objects, objects)
  heap.origin.edit_value(origin => {
    replace_items(edit origin.name, @name[..@name_size])
    replace_items(edit origin.words, words)
    @expand(small, edit heap.objects, edit origin.words)
  })

  replace_items(edit heap.words, heap.origin.words)
  @put_back_roots(edit heap.roots)
  heap.differences = [0; one_byte]
  proof image_is_sound(@reading.position(@plan), @plan, heap.objects, heap.words)
  proof holds_one_position(heap, @reading.position(@plan))
}

// Undoes all that has been done to a heap since it was filled from this sketch.
inline fn Sketch.rewind(self, edit heap: ObjectHeap) {
  proved require @is_restored() and @plan == heap.layout.plan() and heap.layout.sketch is not none
  proved require heap.last_restored == @last_restored > 0
    and heap.origin.name == @name[..@name_size]
  claim never panics
  claim heap.is_fresh_copy_of(@reading.position(@plan)) and heap.layout == old heap.layout

  heap.objects.truncate(Int(@last_restored) + 1)
  replace_items(edit heap.words, heap.origin.words)
  @put_back_roots(edit heap.roots)
  heap.differences = [0; one_byte]
  proof image_is_sound(@reading.position(@plan), @plan, heap.objects, heap.words)
  proof holds_one_position(heap, @reading.position(@plan))
}

inline fn Sketch.put_back_roots(self, edit roots: [Int]) {
  proved require @plan.is_valid()
    and @is_restored()
    and roots.size == @plan.root_groups.size <= max_roots
  claim never panics
  claim roots == @reading.position(@plan).roots and are_below(roots, @reading.items.size)

  for root in 0..roots.size { roots[root] = @restored_roots[root] }

  proof roots_are_sound(@reading, @plan, @restored_roots)
}

inline fn replace_items<T: Copy>(edit list: List<T>, items: [T]) {
  from items

  list.clear()
  list.extend(items)
}

// The collector may have read another name since, or the heap may come from another collector.
inline fn Sketch.is_origin_of(self, heap: ObjectHeap) -> Bool {
  @last_restored > 0
    and heap.last_restored == @last_restored
    and heap.origin.name == @name[..@name_size]
    and heap.layout.signature == @signature
}

// Makes the sketch show the heap as it is now. Returns false if that doesn't fit.
inline fn Sketch.update(edit self, heap: ObjectHeap, small: SketchLayout) -> Bool {
  proved require @is_sketch_of(heap, small) and @keeps_originals()
  claim never panics
  claim terminates
  claim @is_restored() and @keeps_originals()
  claim if result { @mirrors(heap) and @has_listed_changes(heap) }
  claim if result { @has_touched_roots() and @has_touched_changes() }

  for i in 0..@changed_count {
    invariant every id in 1..@reading.items.size {
      @changed[i..@changed_count].has(u8(id)) or @is_original(@nodes[id], id)
    }

    @nodes[@changed[i]] = @saved_nodes[i]
  }

  @changed_count = 0
  @last_id = @last_restored
  if @ids.size < heap.objects.size { @ids.grow_to(heap.objects.size, 0) }
  @update_roots(heap, small) and @draw_changed(heap, small) and @draw_new(heap, small)
}

inline fn Sketch.update_roots(edit self, heap: ObjectHeap, small: SketchLayout) -> Bool {
  proved require @is_sketch_of(heap, small) and @has_ids(heap)
  claim never panics
  claim terminates
  claim if result {
    @has_ids(heap) and @has_roots_of(heap) and @has_touched_roots()
  }

  var changed_roots: RootSet = 0
  for root, target in heap.roots[..small.root_count] {
    invariant every other in 0..64 {
      has_bit(changed_roots, other)
        == (other < root and heap.roots[other] != @restored_roots[other])
    }

    changed_roots |= u32(target != @restored_roots[root]) << root
  }

  @roots = @restored_roots
  @touched_roots = if changed_roots & small.fixed_roots == 0 {
    changed_roots
  } else {
    small.loose_roots
  }

  proof roots_are_sound(@reading, @plan, @restored_roots)
  for root in set_bits(changed_roots) {
    invariant @has_ids(heap)
      and every other in heap.roots.size..64 { not has_bit(_rest.rest, other) }

    invariant every other, target in heap.roots {
      has_bit(_rest.rest, other) or @stands_for(@roots[other], target)
    }

    id = @id_of(heap, small, heap.roots[root]) else return false
    @roots[root] = id
  }

  true
}

// Redraws the restored objects that have changed, and saves their nodes.
inline fn Sketch.draw_changed(edit self, heap: ObjectHeap, small: SketchLayout) -> Bool {
  proved require @is_sketch_of(heap, small) and @has_ids(heap)
  proved require @keeps_originals() and @changed_count == 0
  claim never panics
  claim terminates
  claim @is_restored() and @keeps_originals()
  claim if result {
    @has_ids(heap) and @has_ids_of(old self) and @has_drawn(heap, 1, @last_restored + 1)
  }

  claim if result {
    @has_listed_changes(heap)
      and @has_touched_changes()
      and are_among(old @touched_roots, @touched_roots)
  }

  spec var done = 0
  for first in 0..one_byte by 64 {
    invariant @has_redrawn_below(heap, old self, done) and done <= first
    invariant every id in done..first { heap.differences[id] == 0 }

    for i in set_bits(masks.bitmask_x64(i => heap.differences[first + i] != 0)) {
      invariant @has_redrawn_below(heap, old self, done) and done <= first + 64
      invariant every id in done..first { heap.differences[id] == 0 }
      invariant every bit in 0..64 {
        has_bit(_rest.rest, bit) == (first + bit >= done and heap.differences[first + bit] != 0)
      }

      id: Id = u8(first + i)
      prove every other in done..id { heap.differences[other] == 0 } by {
        if other >= first { prove heap.differences[first + (other - first)] == 0 }
      }

      if not @draw_one_changed(heap, small, id, proof_only(old self), proof_only(done)) {
        return false
      }

      spec done = id + 1
    }
  }

  prove every id in 1..@last_restored + 1 { @is_drawn(heap.position(), id) } by {
    unmarked_is_unchanged(heap, @reading.position(@plan), id)
  }

  true
}

inline fn Sketch.draw_one_changed(
  edit self,
  heap: ObjectHeap,
  small: SketchLayout,
  id: Id,
  start: ProofOnly<Sketch>,
  done: ProofOnly<Int>,
) -> Bool {
  proved require @is_sketch_of(heap, small) and @has_redrawn_below(heap, start, done)
  proved require done <= id
    and heap.differences[id] != 0
    and every other in done..id { heap.differences[other] == 0 }
  claim never panics
  claim terminates
  claim @is_restored() and @keeps_originals()
  claim if result { @has_redrawn_below(heap, start, id + 1) }

  @changed[@changed_count] = id
  @saved_nodes[@changed_count] = @nodes[id]
  @changed_count += 1
  @touched_roots |= @nodes[id].sections
  @draw(heap, small, id, id)
}

// Draws the new objects that have been given ids, and all the new ones that they lead to.
inline fn Sketch.draw_new(edit self, heap: ObjectHeap, small: SketchLayout) -> Bool {
  proved require @is_sketch_of(heap, small) and @keeps_originals()
  proved require @has_ids(heap) and @has_roots_of(heap) and @has_drawn(heap, 1, @last_restored + 1)
  claim never panics
  claim terminates
  claim @is_restored() and @keeps_originals()
  claim if result { @mirrors(heap) }

  var id = @last_restored
  while id < @last_id {
    invariant @is_restored() and @keeps_originals() and @last_restored <= id <= @last_id
    decreases one_byte - id

    id += 1
    if not @draw(heap, small, id, @sources[id]) { return false }
  }

  true
}

// A new object gets the next id when it's first reached, so garbage takes no room. Returns none if
// there's no room left.
inline fn Sketch.id_of(edit self, heap: ObjectHeap, small: SketchLayout, target: Int) -> Id? {
  proved require small.fits(heap.layout.plan())
    and @has_ids(heap)
    and 0 <= target < heap.objects.size
  claim never panics
  claim @has_ids(heap) and @has_ids_of(old self)
  claim if result is some(id) { @stands_for(id, target) }

  if target <= @last_restored { return u8(target) }
  id = @ids[target]
  if @last_restored < id <= @last_id and @sources[id] == target { return id }
  if @last_id >= small.room { return none }

  @last_id += 1
  @ids[target] = @last_id
  @sources[@last_id] = target
  @last_id
}

// Returns false if the object doesn't fit.
inline fn Sketch.draw(
  edit self,
  heap: ObjectHeap,
  small: SketchLayout,
  id: Id,
  index: Size,
) -> Bool {
  proved require small.fits(heap.layout.plan())
    and @has_ids(heap)
    and id > 0
    and @stands_for(id, index)
  claim never panics
  claim terminates
  claim @has_ids(heap) and @has_redrawn(old self, id)
  claim if result { @is_drawn(heap.position(), id) } else { @first_codes == old @first_codes }

  Object { kind, start } = heap.objects[index]
  shape = small.shapes[kind]
  words = heap.words[start..]
  spec item = heap.position().items[index]
  prove item.is_stored(heap.layout.kinds, heap.objects[index], heap.words)
  var values = u64(0), size = 0, links = u64(0), targets: IdSet = 0
  for i, field in shape.value_fields[..shape.value_count] {
    if not put_value(edit values, edit size, words[field], proof_only(encoded(item.values[..i]))) {
      return false
    }
  }

  for i in 0..max_links {
    invariant i <= shape.link_count
      and are_targets(targets, links, i)
      and @has_ids(heap)
      and @has_ids_of(old self)
    invariant every j in 0..max_links {
      if j < i { @stands_for(byte_of(links, j), item.links[j]) } else { byte_of(links, j) == 0 }
    }

    if i == shape.link_count { break }
    prove words[shape.link_fields[i]] == item.links[i]
    link = @id_of(heap, small, words[shape.link_fields[i]]) else return false
    prove every j in 0..max_links {
      byte_of(links | (u64(link) <<% (8 * i)), j)
        == (byte_of(links, j) | (if j == i { link } else { 0 }))
    } by bits

    proof one_more_target(targets, links, i, link)
    links |= u64(link) << (8 * i)
    targets |= id_bit(link)
  }

  @first_codes[id] = unmentioned | u8(1 + kind)
  @nodes[id] = Node { values, links, targets, value_size: u8(size), link_count: shape.link_count }

  true
}

// Encodes a value after a node's first `size` bytes. Returns false if it doesn't fit.
inline fn put_value(
  edit values: u64,
  edit size: Int,
  value: Int,
  before: ProofOnly<List<u8>>,
) -> Bool {
  spec after = before + leb128.encoding(zigzag(value))

  proved require size == before.size and packs(values, before)
  claim never panics
  claim terminates
  claim if result { size == after.size and packs(values, after) }

  proof zigzag_is_the_same(value)
  spec var bytes: List<u8> = before
  var rest = leb128.zigzag(value)
  loop {
    invariant size == bytes.size and packs(values, bytes) and bytes + leb128.encoding(rest) == after
    decreases max_value_bytes - size

    if size >= max_value_bytes { return false }
    if rest < one_byte { break }
    proof packs_one_more(values, bytes, (rest & 0x7f) | 0x80)
    spec bytes = bytes + [u8((rest & 0x7f) | 0x80)]
    values |= ((rest & 0x7f) | 0x80) << (8 * size)
    size += 1
    rest >>= 7
  }

  proof packs_one_more(values, bytes, rest)
  values |= rest << (8 * size)
  size += 1
  true
}
