// Pairs up two heaps that have one position, so that a move can be carried from one to the other.
//
// If two names are equal, the roots that wrote the same section are partners, and following the
// same links from those finds all the others. So pairing needs no search but that for the names.
part of heapname

// What each root and each reachable object of one heap corresponds to in another.
pub type Partners {
  roots: List<Size>,

  // These are in the order that they were met, and `no_object` is its own partner. A list by
  // address would take time for each piece of garbage, which collecting doesn't.
  objects: Map<Size, Size>,
}

// Returns the root of the second heap that's paired with this root of the first.
pub fn Partners.root(self, root: Int) -> Size { @roots[root] }

// Returns the object of the second heap that's paired with this object of the first, or none if
// this one is garbage.
pub fn Partners.object(self, object: Ref) -> Ref? { to_ref(try @objects.get(object.index)) }

// Returns none if the heaps aren't the same position. If several pairings are right, which one it
// gives depends only on the heaps.
pub fn Collector.pair(edit self, first: ObjectHeap, second: ObjectHeap) -> Partners?
    fails WrongSchema {
  first.layout.check_schema(second)
  first_order = @write_and_list_roots(first)
  name = copy @copier.out.bytes[..@copier.out.size]
  second_order = @write_and_list_roots(second)
  if @copier.out.bytes[..@copier.out.size] != name { return none }

  var roots = List.filled(first.roots.size, Size(0))
  for i, root in first_order { roots[root] = second_order[i] }

  // Each object takes at least a byte of the name.
  var objects = Map<Size, Size>()
  objects.reserve(min(first.objects.size, 1 + name.size))
  is_right = first.layout.allows(roots)
    and pair_objects(first, second, roots, edit objects, edit @copier.places)
  if not is_right { panic("two heaps with one name didn't pair up") }
  Partners { roots, objects }
}

// Leaves the heap's name in the copier's output, and returns its roots in the name's order. The
// quick code doesn't keep track of those, so this always uses the general code.
fn Collector.write_and_list_roots(edit self, heap: ObjectHeap) -> List<Size> {
  @copier.is_marking = true
  @write_name(heap)
  @copier.is_marking = false

  var roots = List<Size>()
  roots.reserve(heap.roots.size)
  roots.extend(heap.layout.fixed_roots)
  for mark in @copier.out.marks { roots.push(mark.root) }
  roots
}

// Whether the roots' partners are all different, and each is the root itself or in its group.
fn Layout.allows(self, partners: [Size]) -> Bool {
  var is_taken = List.filled(@root_count, false)
  for root, partner in partners {
    group = @root_groups[root]
    may_trade = partner == root or group != no_group and group == @root_groups[partner]
    if is_taken[partner] or not may_trade { return false }
    is_taken[partner] = true
  }

  true
}

// Follows the same links in both heaps from each root and its partner, and fills `objects` with the
// pairs that it meets. Returns false if any two differ, or if an object would have two partners.
//
// `places` has each partner's place in `objects`, which counts only if the two agree. So it can
// begin with anything in it.
fn pair_objects(
  first: ObjectHeap,
  second: ObjectHeap,
  roots: [Size],
  edit objects: Map<Size, Size>,
  edit places: [Size],
) -> Bool {
  objects[no_object] = no_object
  places[no_object] = 0
  for root, partner in roots {
    if not pair_up(first.roots[root], second.roots[partner], edit objects, edit places) {
      return false
    }
  }

  var next = 1
  while next < objects.size {
    (a, b) = (first.objects[objects.key_at(next)], second.objects[objects.value_at(next)])
    if a.kind != b.kind { return false }

    kind = first.layout.kinds[a.kind]
    for field in kind.values {
      if first.words[a.start + field] != second.words[b.start + field] { return false }
    }

    for field in kind.links {
      (object, partner) = (first.words[a.start + field], second.words[b.start + field])
      if not pair_up(object, partner, edit objects, edit places) { return false }
    }

    next += 1
  }

  true
}

// Makes two objects partners, or returns false if either already has another.
inline fn pair_up(
  object: Size,
  partner: Size,
  edit objects: Map<Size, Size>,
  edit places: [Size],
) -> Bool {
  place = places[partner]
  if place < objects.size and objects.value_at(place) == partner {
    return objects.key_at(place) == object
  }

  places[partner] = objects.size
  objects.put(object, partner) is none
}
