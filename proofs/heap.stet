// What the proofs know about every layout and every heap.
part of heapname

spec fn are_below(numbers: [Int], limit: Int) -> Bool {
  every number in numbers { 0 <= number < limit }
}

// These are all the places that have the wanted item, in order.
spec fn are_positions<T: Exact + Equal>(positions: [Int], items: [T], wanted: T) -> Bool {
  (every position in positions { 0 <= position < items.size and items[position] == wanted })
    and (every position, item in items { item != wanted or positions.has(position) })
    and every j in 0..positions.size {
      every i in 0..j { positions[i] < positions[j] }
    }
}

// Each object has words of its own, and every link leads to an object or to none.
spec fn is_sound(kinds: [KindLayout], objects: [Object], words: [Int]) -> Bool {
  are_spaced(kinds, objects, words.size) and every i in 1..objects.size {
    every field, role in kinds[objects[i].kind].fields {
      if role.is_link() { 0 <= words[objects[i].start + field] < objects.size }
    }
  }
}

spec fn are_spaced(kinds: [KindLayout], objects: [Object], end: Int) -> Bool {
  objects.size >= 1
    and (every i in 1..objects.size {
      objects[i].kind < kinds.size and end_of(kinds, objects[i]) <= end
    })
    and every j in 1..objects.size {
      every i in 1..j { end_of(kinds, objects[i]) <= objects[j].start }
    }
}

spec fn ignored_fields_are_blank(kinds: [KindLayout], objects: [Object], words: [Int]) -> Bool {
  every i in 1..objects.size {
    kinds.get(objects[i].kind) is some(kind) and every field, role in kind.fields {
      if role is :ignored_value | :ignored_link { words.get(objects[i].start + field) == 0 }
    }
  }
}

inline spec fn end_of(kinds: [KindLayout], object: Object) -> Int {
  if object.kind < kinds.size {
    object.start + kinds[object.kind].fields.size
  } else {
    object.start
  }
}

// Whether the heap has just these objects and roots, at these addresses.
spec fn ObjectHeap.holds(self, position: Position) -> Bool {
  @objects.size == position.items.size
    and are_stored(position.items, @layout.kinds, @objects, @words)
    and position.roots == @roots
}

spec fn are_stored(items: [Item], kinds: [KindLayout], objects: [Object], words: [Int]) -> Bool {
  items.size <= objects.size
    and every i in 1..items.size { items[i].is_stored(kinds, objects[i], words) }
}

spec fn Item.is_stored(self, kinds: [KindLayout], object: Object, words: [Int]) -> Bool {
  @kind == object.kind
    and object.kind < kinds.size
    and are_picked_from(@values, kinds[object.kind].values, words, object.start)
    and are_picked_from(@links, kinds[object.kind].links, words, object.start)
}

spec fn are_picked(picked: [Int], places: [Int], roots: [Int]) -> Bool {
  picked.size == places.size
    and every i, place in places { 0 <= place < roots.size and roots[place] == picked[i] }
}

// Whether these are the words at some places, which count from `start`.
spec fn are_picked_from(picked: [Int], places: [Int], words: [Int], start: Int) -> Bool {
  picked.size == places.size and every i, place in places {
    0 <= start + place < words.size and words[start + place] == picked[i]
  }
}

// This is how a restore leaves the objects.
spec fn is_image(items: [Item], kinds: [KindLayout], objects: [Object], words: [Int]) -> Bool {
  objects.size == items.size
    and are_spaced(kinds, objects, words.size)
    and are_stored(items, kinds, objects, words)
    and ignored_fields_are_blank(kinds, objects, words)
}

spec fn Position.is_valid(self, plan: Plan) -> Bool {
  @items.size >= 1
    and @items[0] == Item {}
    and (every i in 1..@items.size { @items[i].fits(plan, @items.size) })
    and @roots.size == plan.root_groups.size
    and are_below(@roots, @items.size)
}

spec fn ObjectHeap.is_fresh_copy_of(self, position: Position) -> Bool {
  @position() == position and ignored_fields_are_blank(@layout.kinds, @objects, @words)
}

proof fn holds_one_position(heap: ObjectHeap, position: Position) {
  require heap.holds(position), position.items[0] == Item {}
  claim heap.position() == position
}

proof fn image_is_sound(position: Position, plan: Plan, objects: [Object], words: [Int]) {
  require position.is_valid(plan), is_image(position.items, plan.kinds, objects, words)
  claim is_sound(plan.kinds, objects, words)
}

proof fn roots_are_sound(reading: Reading, plan: Plan, roots: [Int]) {
  spec read = reading.position(plan).roots

  require plan.is_valid(), reading.is_complete(plan), reading.has_filled(plan, roots)

  claim read.is_prefix_of(roots) and are_below(read, reading.items.size)

  prove every root in 0..read.size {
    roots.get(root) == read[root] and 0 <= read[root] < reading.items.size
  }
}

// The objects that were restored are still there, and the origin has what they held then.
spec fn Origin.is_valid(self, plan: Plan, objects: [Object]) -> Bool {
  parse(plan, @name) is some(position) and is_image(position.items, plan.kinds, objects, @words)
}
