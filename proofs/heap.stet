// What the proofs know about every layout and every heap.
part of heapname

// All of a layout that affects a name.
spec data Plan {
  kinds: List<KindLayout>,
  fixed_roots: List<Int>,
  groups: List<List<Int>>,
  root_groups: List<Int>,
}

const no_group = -1

spec fn Layout.plan(self) -> Plan {
  Plan { kinds: @kinds, fixed_roots: @fixed_roots, groups: @groups, root_groups: @root_groups }
}

// Each root is either fixed or in just one group.
spec fn Plan.is_valid(self) -> Bool {
  are_positions(@fixed_roots, @root_groups, no_group)
    and are_groups(@groups, @root_groups)
    and @fixed_roots.size + @groups.sum(roots => roots.size) == @root_groups.size
}

spec fn are_groups(groups: [List<Int>], root_groups: [Int]) -> Bool {
  (every group in root_groups { no_group <= group < groups.size })
    and every group, roots in groups { roots.size > 0 and are_positions(roots, root_groups, group) }
}

spec fn are_below(numbers: [Int], limit: Int) -> Bool {
  every number in numbers { 0 <= number < limit }
}

// These are all the places that have the wanted item, in order.
spec fn are_positions<T: Exact + Equal>(positions: [Int], items: [T], wanted: T) -> Bool {
  (every position in positions { 0 <= position < items.size and items[position] == wanted })
    and (every position, item in items { item != wanted or positions.has(position) })
    and every j in 0..positions.size {
      every i in 0..j { positions[i] < positions[j] }
    }
}

// The objects lie one after another in the words, and every link leads to one of them or to none.
spec fn is_sound(kinds: [KindLayout], objects: [Object], words: [Int]) -> Bool {
  objects.size >= 1
    and (every i in 1..objects.size {
      objects[i].kind < kinds.size and end_of(kinds, objects[i]) <= words.size
    })
    and (every j in 1..objects.size {
      every i in 1..j { end_of(kinds, objects[i]) <= objects[j].start }
    })
    and every i in 1..objects.size {
      every field, role in kinds[objects[i].kind].fields {
        if role.is_link() { 0 <= words[objects[i].start + field] < objects.size }
      }
    }
}

inline spec fn end_of(kinds: [KindLayout], object: Object) -> Int {
  if object.kind < kinds.size {
    object.start + kinds[object.kind].fields.size
  } else {
    object.start
  }
}
