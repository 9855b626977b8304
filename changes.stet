// Keeps a sketch in step with the heap that was restored from it, by redrawing only what a move has
// changed. A change that has been undone doesn't count.
part of heapname

// What a small heap was restored from. Copies of the heap share it.
type Origin { name: List<u8> = [], words: List<Int> = [] }

// Call this before a word that isn't ignored is stored.
inline fn ObjectHeap.note_change(edit self, object: Ref, at: Int, word: Int) {
  if object.index > @last_restored { return }

  original = @origin.words[at]
  count = Int(@differences[object.index]) + Int(word != original) - Int(@words[at] != original)
  @differences[object.index] = u8(count)
}

// Replaces the heap's contents with the position that was read. The first of its objects and
// words are given, since they may have been worked out before.
inline fn Sketch.fill_heap(self, objects: [Object], words: [Int], edit heap: ObjectHeap) {
  proved require @has_read() and @plan == heap.layout.plan() and heap.layout.sketch is not none
  proved require objects.size <= @reading.items.size
    and is_image(@reading.items[..objects.size], @plan.kinds, objects, words)
  claim never panics
  claim heap.is_fresh_copy_of(@reading.position()) and heap.layout == old heap.layout

  small = heap.layout.sketch else panic("only a small schema's names are sketched")
  heap.last_restored = @last_restored
  replace_items(edit heap.objects, objects)
  heap.origin.edit_value(origin => {
    replace_items(edit origin.name, @name[..@name_size])
    replace_items(edit origin.words, words)
    @expand(small, edit heap.objects, edit origin.words)
  })

  replace_items(edit heap.words, heap.origin.words)
  @put_back_roots(edit heap.roots)
  heap.differences = [0; one_byte]
  proof image_is_sound(@reading.position(), @plan, heap.objects, heap.words)
  proof holds_one_position(heap, @reading.position())
}

// Undoes all that has been done to a heap since it was filled from this sketch.
inline fn Sketch.rewind(self, edit heap: ObjectHeap) {
  proved require @is_restored() and @plan == heap.layout.plan() and heap.layout.sketch is not none
  proved require heap.last_restored == @last_restored > 0
    and heap.origin.name == @name[..@name_size]
  claim never panics
  claim heap.is_fresh_copy_of(@reading.position()) and heap.layout == old heap.layout

  heap.objects.truncate(Int(@last_restored) + 1)
  replace_items(edit heap.words, heap.origin.words)
  @put_back_roots(edit heap.roots)
  heap.differences = [0; one_byte]
  proof image_is_sound(@reading.position(), @plan, heap.objects, heap.words)
  proof holds_one_position(heap, @reading.position())
}

inline fn Sketch.put_back_roots(self, edit roots: [Int]) {
  proved require @plan.is_valid()
    and @is_restored()
    and roots.size == @plan.root_groups.size <= max_roots
  claim never panics
  claim @reading.has_filled(@plan, roots) and are_below(roots, @reading.items.size)

  for root in 0..roots.size {
    invariant every earlier in 0..root { roots[earlier] == @restored_roots[earlier] }

    roots[root] = @restored_roots[root]
  }

  proof roots_are_sound(@reading, @plan, @restored_roots)
}

inline fn replace_items<T: Copy>(edit list: List<T>, items: [T]) {
  from items

  list.clear()
  list.extend(items)
}

// The collector may have read another name since, or the heap may come from another collector.
inline fn Sketch.is_origin_of(self, heap: ObjectHeap, small: SketchLayout) -> Bool {
  @last_restored > 0
    and heap.last_restored == @last_restored
    and heap.origin.name == @name[..@name_size]
    and small.signature == @signature
}

// Makes the sketch show the heap as it is now. Returns false if that doesn't fit.
inline fn Sketch.update(edit self, heap: ObjectHeap, small: SketchLayout) -> Bool {
  proved require @is_restored() and @plan == heap.layout.plan() and @is_origin_of(heap, small)
  claim @is_restored()

  for i in 0..@changed_count { @nodes[@changed[i]] = @saved_nodes[i] }
  @changed_count = 0
  @last_id = @last_restored
  if @ids.size < heap.objects.size { @ids.grow_to(heap.objects.size, 0) }

  var changed_roots: RootSet = 0
  for root, target in heap.roots[..small.root_count] {
    changed_roots |= u32(target != @restored_roots[root]) << root
  }

  @roots = @restored_roots
  @touched_roots = if changed_roots & small.fixed_roots == 0 {
    changed_roots
  } else {
    small.loose_roots
  }

  for root in set_bits(changed_roots) {
    id = @id_of(small, heap.roots[root]) else return false
    @roots[root] = id
  }

  for first in 0..one_byte by 64 {
    invariant @reading.has_codes(@first_codes)

    for i in set_bits(masks.bitmask_x64(i => heap.differences[first + i] != 0)) {
      invariant @reading.has_codes(@first_codes)

      id: Id = u8(first + i)
      @changed[@changed_count] = id
      @saved_nodes[@changed_count] = @nodes[id]
      @changed_count += 1
      @touched_roots |= @nodes[id].sections
      if not @draw(heap, small, id, id) { return false }
    }
  }

  var id = @last_restored
  while id < @last_id {
    invariant @reading.has_codes(@first_codes) and id >= @last_restored

    id += 1
    if not @draw(heap, small, id, @sources[id]) { return false }
  }

  true
}

// A new object gets the next id when it's first reached, so garbage takes no room. Returns none if
// there's no room left.
inline fn Sketch.id_of(edit self, small: SketchLayout, target: Int) -> Id? {
  if target <= @last_restored { return u8(target) }
  id = @ids[target]
  if @last_restored < id <= @last_id and @sources[id] == target { return id }
  if @last_id >= small.room { return none }

  @last_id += 1
  @ids[target] = @last_id
  @sources[@last_id] = target
  @last_id
}

// Returns false if the object doesn't fit.
inline fn Sketch.draw(
  edit self,
  heap: ObjectHeap,
  small: SketchLayout,
  id: Id,
  index: Size,
) -> Bool {
  proved require id > 0
  claim every other in 0..one_byte {
    other == id or @first_codes[other] == (old @first_codes)[other]
  }

  claim @first_codes[id] == (old @first_codes)[id]
    or @first_codes[id] == unmentioned | u8.wrap(1 + heap.objects[index].kind)

  Object { kind, start } = heap.objects[index]
  shape = small.shapes[kind]
  words = heap.words[start..]
  var values = u64(0), size = 0, links = u64(0), targets: IdSet = 0
  for field in shape.value_fields[..shape.value_count] {
    var rest = leb128.zigzag(words[field])
    loop {
      if size >= max_value_bytes { return false }
      if rest < one_byte { break }
      values |= ((rest & 0x7f) | 0x80) << (8 * size)
      size += 1
      rest >>= 7
    }

    values |= rest << (8 * size)
    size += 1
  }

  for i in 0..max_links {
    if i == shape.link_count { break }
    link = @id_of(small, words[shape.link_fields[i]]) else return false
    links |= u64(link) << (8 * i)
    targets |= id_bit(link)
  }

  @first_codes[id] = unmentioned | u8(1 + kind)
  @nodes[id] = Node { values, links, targets, value_size: u8(size), link_count: shape.link_count }

  true
}
