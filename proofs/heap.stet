// What the proofs know about every layout and every heap.
part of heapname

spec fn are_below(numbers: [Int], limit: Int) -> Bool {
  every number in numbers { 0 <= number < limit }
}

// These are all the places that have the wanted item, in order.
spec fn are_positions<T: Exact + Equal>(positions: [Int], items: [T], wanted: T) -> Bool {
  (every position in positions { 0 <= position < items.size and items[position] == wanted })
    and (every position, item in items { item != wanted or positions.has(position) })
    and every j in 0..positions.size {
      every i in 0..j { positions[i] < positions[j] }
    }
}

// The objects lie one after another in the words, and every link leads to one of them or to none.
spec fn is_sound(kinds: [KindLayout], objects: [Object], words: [Int]) -> Bool {
  objects.size >= 1
    and (every i in 1..objects.size {
      objects[i].kind < kinds.size and end_of(kinds, objects[i]) <= words.size
    })
    and (every j in 1..objects.size {
      every i in 1..j { end_of(kinds, objects[i]) <= objects[j].start }
    })
    and every i in 1..objects.size {
      every field, role in kinds[objects[i].kind].fields {
        if role.is_link() { 0 <= words[objects[i].start + field] < objects.size }
      }
    }
}

inline spec fn end_of(kinds: [KindLayout], object: Object) -> Int {
  if object.kind < kinds.size {
    object.start + kinds[object.kind].fields.size
  } else {
    object.start
  }
}
