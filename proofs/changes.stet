// What a heap's record of its changes has to say, and what a sketch shows once it has been redrawn.
part of heapname

// How many fields that matter aren't as they were restored.
spec fn ObjectHeap.true_differences(self, index: Int) -> Int {
  if not (1 <= index <= @last_restored) { return 0 }
  object = @objects.get(index) else return 0
  kind = @layout.kinds.get(object.kind) else return 0
  count_differences(kind.fields, object.start, @words, @origin.words)
}

spec fn count_differences(fields: [Field], start: Int, words: [Int], original: [Int]) -> Int {
  claim 0 <= result <= fields.size
  claim (result == 0)
    == every field, role in fields { not differs(role, start + field, words, original) }

  last = fields.last() else return 0
  count_differences(fields[..fields.size - 1], start, words, original)
    + Int(differs(last, start + fields.size - 1, words, original))
}

spec fn differs(role: Field, at: Int, words: [Int], original: [Int]) -> Bool {
  role is :value | :link and words.get(at) != original.get(at)
}

proof fn one_word_changes(
  fields: [Field],
  start: Int,
  words: [Int],
  original: [Int],
  at: Int,
  word: Int,
) {
  spec changed = words.with_item_at(at, word)

  require 0 <= at < words.size

  claim count_differences(fields, start, changed, original)
      - count_differences(fields, start, words, original)
    == if fields.get(at - start) is some(role) {
      Int(differs(role, at, changed, original)) - Int(differs(role, at, words, original))
    } else {
      0
    }

  if fields.size > 0 {
    one_word_changes(fields[..fields.size - 1], start, words, original, at, word)
  }
}

proof fn count_fits_a_byte(heap: ObjectHeap, index: Int, field: Int, word: Int) {
  spec at = heap.objects[index].start + field
  spec fields = heap.kind_at(index).fields

  require 1 <= index <= heap.last_restored,
    0 <= field < fields.size,
    fields[field] is :value | :link

  claim 0
    <= heap.differences[index]
      + Int(word != heap.origin.words[at])
      - Int(heap.words[at] != heap.origin.words[at])
    < 256

  one_word_changes(fields, heap.objects[index].start, heap.words, heap.origin.words, at, word)
}

// This is what the quick code relies on. Unless an object is marked, it's as it was restored.
proof fn unmarked_is_unchanged(heap: ObjectHeap, restored: Position, index: Int) {
  require parse(heap.layout.plan(), heap.origin.name) == restored, 1 <= index <= heap.last_restored
  claim (heap.differences[index] == 0) == (heap.position().items[index] == restored.items[index])

  (now, then) = (heap.position().items[index], restored.items[index])
  object = heap.objects[index]
  kind = heap.layout.kinds[object.kind]
  prove then.is_stored(heap.layout.kinds, object, heap.origin.words)
  prove now.is_stored(heap.layout.kinds, object, heap.words)
  if heap.differences[index] == 0 {
    prove every field in kind.values {
      not differs(kind.fields[field], object.start + field, heap.words, heap.origin.words)
    }
  }
}

// Each restored node is either as it was read, or has been saved.
spec fn Sketch.keeps_originals(self) -> Bool {
  @reading.items.size == @last_restored + 1
    and (every i, id in @changed[..@changed_count] {
      1 <= id <= @last_restored and @is_original(@saved_nodes[i], id)
    })
    and every id in 1..@reading.items.size {
      @changed[..@changed_count].has(u8(id)) or @is_original(@nodes[id], id)
    }
}

// The sketch has all that the heap's roots reach, just as it is now, and has no object twice.
spec fn Sketch.mirrors(self, heap: ObjectHeap) -> Bool {
  @has_ids(heap) and @has_roots_of(heap) and @has_drawn(heap, 1, @last_id + 1)
}

// The index in the heap that an id stands for.
spec fn Sketch.source(self, id: Int) -> Int {
  if @last_restored < id <= @last_id { @sources[id] } else { id }
}

spec fn Sketch.stands_for(self, id: Int, index: Int) -> Bool {
  id <= @last_id and @source(id) == index
}

spec fn Sketch.has_ids(self, heap: ObjectHeap) -> Bool {
  @last_restored <= @last_id < one_byte - heap.layout.kinds.size
    and @last_restored < heap.objects.size <= @ids.size
    and every id in @last_restored + 1..@last_id + 1 {
      @last_restored < @sources[id] < heap.objects.size and @ids[@sources[id]] == id
    }
}

spec fn Sketch.has_roots_of(self, heap: ObjectHeap) -> Bool {
  heap.roots.size <= max_roots
    and every root, target in heap.roots { @stands_for(@roots[root], target) }
}

spec fn Sketch.has_drawn(self, heap: ObjectHeap, from: Int, to: Int) -> Bool {
  every id in max(from, 1)..min(to, one_byte) { @is_drawn(heap.position(), id) }
}

spec fn Sketch.is_drawn(self, position: Position, id: Int) -> Bool {
  require 0 <= id < one_byte

  item = position.items.get(@source(id)) else return false
  node = @nodes[id]
  id <= @last_id
    and @first_codes[id] == unmentioned + 1 + item.kind
    and node.value_size == encoded(item.values).size
    and packs(node.values, encoded(item.values))
    and node.link_count == item.links.size
    and every i, target in item.links { @stands_for(byte_of(node.links, i), target) }
}

// Ids have only been added.
spec fn Sketch.has_ids_of(self, earlier: Sketch) -> Bool {
  @last_restored == earlier.last_restored
    and @last_id >= earlier.last_id
    and every id in 0..earlier.last_id + 1 { @sources[id] == earlier.sources[id] }
}

// Only this node has been drawn since.
spec fn Sketch.has_redrawn(self, earlier: Sketch, id: Int) -> Bool {
  @has_ids_of(earlier) and every other in 0..one_byte {
    other == id
      or @nodes[other] == earlier.nodes[other] and @first_codes[other] == earlier.first_codes[other]
  }
}

spec fn Sketch.is_sketch_of(self, heap: ObjectHeap, small: SketchLayout) -> Bool {
  @is_restored()
    and @plan == heap.layout.plan()
    and small.fits(@plan)
    and heap.last_restored == @last_restored > 0
    and heap.origin.name == @name[..@name_size]
}

// The marked objects below `done` have been saved and redrawn, and no others.
spec fn Sketch.has_redrawn_below(self, heap: ObjectHeap, start: Sketch, done: Int) -> Bool {
  @is_restored()
    and @keeps_originals()
    and @has_ids(heap)
    and @has_ids_of(start)
    and are_among(start.touched_roots, @touched_roots)
    and @has_touched_changes()
    and @changed_count <= done <= one_byte
    and (every id in 0..done {
      heap.differences[id] == 0 or @changed[..@changed_count].has(u8(id))
    })
    and (every id in @changed[..@changed_count] { id < done and heap.differences[id] != 0 })
    and every id in 1..done { heap.differences[id] == 0 or @is_drawn(heap.position(), id) }
}

spec fn Sketch.has_listed_changes(self, heap: ObjectHeap) -> Bool {
  every id in 0..one_byte {
    (heap.differences[id] != 0) == @changed[..@changed_count].has(u8(id))
  }
}
