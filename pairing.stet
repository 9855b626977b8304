// Pairs up two heaps that have one position, so that a move can be carried from one to the other.
//
// If two names are equal, the roots that wrote the same section are partners, and following the
// same links from those finds all the others. So pairing needs no search but that for the names.
part of heapname

// What each root and each reachable object of one heap corresponds to in another.
pub type Partners {
  roots: List<Size>,

  // These are in the order that they were met, and `no_object` is its own partner. A list by
  // address would take time for each piece of garbage, which collecting doesn't.
  objects: Map<Size, Size>,

  // The two heaps' eras when they were paired.
  first_era: Era = 0,
  second_era: Era = 0,
}

// Returns the root of the second heap that's paired with this root of the first.
pub fn Partners.root(self, root: Int) -> Size {
  claim @roots.get(root) == result

  @roots[root]
}

// Returns the object of the second heap that's paired with this object of the first, or none if
// this one is garbage. It's a panic if a restore came between the reference and the pairing.
pub fn Partners.object(self, object: Ref) -> Ref? {
  claim object.era == @first_era and (result?.era else @second_era) == @second_era
  claim (result?.index else no_object) == (@objects.get(object.index) else no_object)

  to_ref(try @objects.get(object.index_in(@first_era)), @second_era)
}

// Returns none if the heaps aren't the same position. If several pairings are right, which one it
// gives depends only on the heaps.
pub fn Collector.pair(edit self, first: ObjectHeap, second: ObjectHeap) -> Partners?
    fails WrongSchema {
  spec a = first.graph()
  spec b = second.graph()

  claim fails == (a.plan != b.plan)
  claim if succeeds { (result is not none) == (a.name() == b.name()) }
  claim if succeeds and result is some(partners) { partners.are_right(a, b) }
  claim if succeeds and result is some(partners) {
    partners.first_era == first.era and partners.second_era == second.era
  }

  // So heaps that don't match are never paired, and those that do are never turned away.
  claim if first.is_comparable_to(second) { succeeds and (result is not none) == a.matches(b) }

  proof if a.matches(b) { matching_positions_have_one_name(a, b) }
  proof if first.is_comparable_to(second) and a.name() == b.name() {
    heaps_with_one_name_match(first, second)
  }

  first.layout.check_schema(second)
  first_order = @write_and_list_roots(first)
  name = copy @last_name()
  second_order = @write_and_list_roots(second)
  if @last_name() != name { return none }

  var roots = List.filled(first.roots.size, Size(0))
  for i, root in first_order { roots[root] = second_order[i] }

  // Each object takes at least a byte of the name.
  var objects = Map<Size, Size>()
  objects.reserve(min(first.objects.size, 1 + name.size))
  @places.grow_to(second.objects.size, 0)
  is_right =
    first.layout.allows(roots) and pair_objects(first, second, roots, edit objects, edit @places)
  if not is_right { panic("two heaps with one name didn't pair up") }
  Partners { roots, objects, first_era: first.era, second_era: second.era }
}

// Whether the roots' partners are all different, and each is the root itself or in its group.
fn Layout.allows(self, partners: [Size]) -> Bool {
  claim if result { @plan().allows(partners) }

  var is_taken = List.filled(@root_count, false)
  for root, partner in partners {
    invariant every earlier in partners[..root] { is_taken.get(earlier) == true }

    group = @root_groups[root]
    may_trade = partner == root or group != no_group and group == @root_groups[partner]
    if is_taken[partner] or not may_trade { return false }
    is_taken[partner] = true
  }

  true
}

// Follows the same links in both heaps from each root and its partner, and fills `objects` with the
// pairs that it meets. Returns false if any two differ, or if an object would have two partners.
// `places` says where each partner is among those pairs.
fn pair_objects(
  first: ObjectHeap,
  second: ObjectHeap,
  roots: [Size],
  edit objects: Map<Size, Size>,
  edit places: [Size],
) -> Bool {
  spec here = first.graph()
  spec there = second.graph()

  proved require here.plan == there.plan and objects.size == 0
  claim if result { Partners { roots, objects }.agree(here, there) }

  objects[no_object] = no_object
  places[no_object] = 0
  for root, partner in roots {
    invariant every earlier in 0..root {
      objects.get(here.target(earlier)) == there.target(roots[earlier])
    }

    proof roots_are_reached(here, root)
    if not pair_up(first.roots[root], second.roots[partner], edit objects, edit places) {
      return false
    }
  }

  var next = 1
  while next < objects.size {
    invariant 1 <= next <= objects.size
      and are_placed(objects, places)
      and are_reached(objects, here)
    invariant every root, partner in roots {
      objects.get(here.target(root)) == there.target(partner)
    }

    invariant every place in 0..next {
      are_alike(objects, here.item(objects.key_at(place)), there.item(objects.value_at(place)))
    }

    spec earlier = objects
    spec (item, other) = (here.item(objects.key_at(next)), there.item(objects.value_at(next)))
    (a, b) = (first.objects[objects.key_at(next)], second.objects[objects.value_at(next)])
    if a.kind != b.kind { return false }

    kind = first.layout.kinds[a.kind]
    prove item.is_stored(first.layout.kinds, a, first.words)
    prove other.is_stored(first.layout.kinds, b, second.words)
    for i, field in kind.values {
      invariant item.values[..i] == other.values[..i]

      if first.words[a.start + field] != second.words[b.start + field] { return false }
    }

    for i, field in kind.links {
      invariant are_placed(objects, places)
        and are_reached(objects, here)
        and has_grown(objects, earlier)
      invariant every j in 0..i { objects.get(item.links[j]) == other.links[j] }

      proof links_are_reached(here, earlier.key_at(next), i)
      (object, partner) = (first.words[a.start + field], second.words[b.start + field])
      if not pair_up(object, partner, edit objects, edit places) { return false }
    }

    next += 1
  }

  true
}

// Makes two objects partners, or returns false if either already has another.
inline fn pair_up(
  object: Size,
  partner: Size,
  edit objects: Map<Size, Size>,
  edit places: [Size],
) -> Bool {
  proved require are_placed(objects, places)
  claim if result {
    are_placed(objects, places)
      and has_grown(objects, old objects)
      and objects.get(object) == partner
  }

  claim every key, _ in objects { key == object or (old objects).has(key) }

  place = places[partner]
  if place < objects.size and objects.value_at(place) == partner {
    return objects.key_at(place) == object
  }

  places[partner] = objects.size
  objects.put(object, partner) is none
}

// All that a caller is promised of a pairing.
spec fn Partners.are_right(self, a: Graph, b: Graph) -> Bool {
  @roots.size == a.root_count() and a.plan.allows(@roots) and @agree(a, b)
}

// No two roots have one partner. A fixed root is its own, and any other has one in its group.
spec fn Plan.allows(self, partners: [Int]) -> Bool {
  every root, partner in partners {
    @root_groups.get(root) is some(group)
      and @root_groups.get(partner) == group
      and (group != no_group or partner == root)
      and every earlier in 0..root { partners[earlier] != partner }
  }
}

// Paired roots lead to partners, and so do partners' links, so all that's reachable has one.
// Nothing else does, and no two objects have the same one.
spec fn Partners.agree(self, a: Graph, b: Graph) -> Bool {
  @objects.get(no_object) == no_object
    and (every root, partner in @roots { @objects.get(a.target(root)) == b.target(partner) })
    and (every object, partner in @objects { are_alike(@objects, a.item(object), b.item(partner)) })
    and are_reached(@objects, a)
    and every object, partner in @objects {
      every other, its_partner in @objects { object == other or partner != its_partner }
    }
}

spec fn are_alike(objects: Map<Size, Size>, a: Item, b: Item) -> Bool {
  a.is_like(b)
    and a.links.size == b.links.size
    and every i, link in a.links { objects.get(link) == b.links[i] }
}

spec fn are_reached(objects: Map<Size, Size>, graph: Graph) -> Bool {
  every object, _ in objects { object == no_object or graph.can_reach(object) }
}

// A root, and which link to follow at each step from it. Ignored links aren't counted.
spec data Way { root: Int, path: List<Int> }

spec fn Graph.can_reach(self, object: Int) -> Bool {
  any way: Way { @end_of(way.root, way.path) == object }
}
