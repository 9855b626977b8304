// The promises of SPEC.md and of the log, as claims. The first four functions just make the calls
// that their promises are about, with any collectors, whatever those have done before. No caller
// needs them.
part of heapname

// Two heaps give the same bytes exactly when they match.
pub fn have_one_name(
  edit collector: Collector,
  a: ObjectHeap,
  edit other: Collector,
  b: ObjectHeap,
) -> Bool {
  claim if a.matches(b) { result }
  claim if a.is_comparable_to(b) { result == a.matches(b) }
  claim never panics except [too_many_groups, "deep recursion"]
  claim terminates

  proof if a.matches(b) { matching_positions_have_one_name(a.graph(), b.graph()) }
  proof if a.is_comparable_to(b) and a.graph().name() == b.graph().name() {
    heaps_with_one_name_match(a, b)
  }

  collector.collect(a) == other.collect(b)
}

// Restoring a result always works, and gives a heap that matches and has identical bytes.
pub fn survives_a_round_trip(
  edit collector: Collector,
  heap: ObjectHeap,
  edit other: Collector,
  edit restored: ObjectHeap,
) -> Bool fails Damaged {
  claim if heap.is_comparable_to(old restored) { succeeds and result and restored.matches(heap) }

  proof if heap.is_comparable_to(restored) {
    modest_heap_is_writable(heap)
    a_name_reads_back(heap.graph())
  }

  name = copy collector.collect(heap)
  other.restore(name, edit restored)
  other.collect(restored) == name
}

// Two heaps get one number exactly when they have one name, whatever the log had before and
// whatever is entered in between.
pub fn have_one_number(
  edit log: PositionLog,
  a: ObjectHeap,
  between: [ObjectHeap],
  b: ObjectHeap,
) -> Bool fails WrongSchema | UnknownPosition {
  claim if succeeds { result == (a.graph().name() == b.graph().name()) }

  number = log.enter_start(a).number
  for move, heap in between {
    invariant log.names.names.get(number) == a.graph().name()

    _ = log.enter(heap, number, move)
  }

  log.enter_start(b).number == number
}

// A position that has been entered can always be put into a heap, which then matches it.
pub fn comes_back_from_a_log(edit log: PositionLog, heap: ObjectHeap, edit restored: ObjectHeap)
    fails WrongSchema | UnknownPosition {
  claim if (old log).accepts(heap) and heap.is_comparable_to(old restored) {
    succeeds and restored.matches(heap)
  }

  claim if heap.is_comparable_to(old restored) { name_is_unreadable never called }

  proof if heap.is_comparable_to(restored) {
    modest_heap_is_writable(heap)
    a_name_reads_back(heap.graph())
  }

  number = log.enter_start(heap).number
  log.restore(number, edit restored)
}

// One shared object is never confused with two equal copies. Take any two roots of a heap, and any
// paths of links from them. A heap with the same name has two roots, in the same groups, from which
// those paths meet if and only if they do here. Their ends have the same kinds and values too.
pub proof fn sharing_is_never_confused(
  a: ObjectHeap,
  b: ObjectHeap,
  x: Int,
  y: Int,
  from_x: [Int],
  from_y: [Int],
) {
  spec (here, there) = (a.graph(), b.graph())
  spec (p, q) = (here.end_of(x, from_x), here.end_of(y, from_y))

  require a.is_comparable_to(b),
    here.name() == there.name(),
    0 <= min(x, y),
    max(x, y) < a.roots.size

  claim any u in 0..b.roots.size, v in 0..b.roots.size {
    here.may_trade(x, u)
      and here.may_trade(y, v)
      and (x == y) == (u == v)
      and (p == q) == (there.end_of(u, from_x) == there.end_of(v, from_y))
      and here.item(p).is_like(there.item(there.end_of(u, from_x)))
  }

  heaps_with_one_name_match(a, b)
  prove every how: Match {
    if how.shows_match(here, there) {
      (u, v) = (how.roots.to[x], how.roots.to[y])
      how.objects.pairs(p, there.end_of(u, from_x))
        and how.objects.pairs(q, there.end_of(v, from_y))
    }
  } by {
    if how.shows_match(here, there) {
      paths_stay_paired(how, here, there, x, from_x)

      // Both ends have partners, and no two objects have the same one.
      paths_stay_paired(how, here, there, y, from_y)
    }
  }
}

pub spec fn ObjectHeap.matches(self, other: ObjectHeap) -> Bool { @graph().matches(other.graph()) }

// They have the same schema, and neither has over 2^31 objects, kinds or groups of roots.
pub spec fn ObjectHeap.is_comparable_to(self, other: ObjectHeap) -> Bool {
  @layout.plan() == other.layout.plan()
    and max(max(@objects.size, other.objects.size), max(@layout.kinds.size, @layout.groups.size))
      <= 1 << 31
}

spec fn Graph.may_trade(self, root: Int, other: Int) -> Bool {
  root == other or @group(root) != no_group and @group(root) == @group(other)
}

spec fn Item.is_like(self, other: Item) -> Bool { @kind == other.kind and @values == other.values }

// Where a path leads. Each step says which of an object's links to follow.
spec fn Graph.end_of(self, root: Int, path: [Int]) -> Int {
  decreases path.size

  step = path.last() else return @target(root)
  @item(@end_of(root, path[..path.size - 1])).links.get(step) else no_object
}

// Two positions match if their reachable objects pair up one to one, and so do their roots.
spec fn Graph.matches(self, other: Graph) -> Bool {
  @plan == other.plan and any how: Match { how.shows_match(self, other) }
}

spec data Match { objects: Pairing, roots: Pairing }

// Each number has at most one partner, so one shared object can't be paired with two copies.
spec data Pairing { to: List<Int>, back: List<Int> }

spec fn Pairing.pairs(self, a: Int, b: Int) -> Bool { @to.get(a) == b and @back.get(b) == a }

spec fn Pairing.pairs_all(self, a: [Int], b: [Int]) -> Bool {
  a.size == b.size and every i in 0..a.size { @pairs(a[i], b[i]) }
}

// A fixed root is its own partner, and any other has one in its group.
spec fn Match.shows_match(self, a: Graph, b: Graph) -> Bool {
  @objects.pairs_like_objects(a, b)
    and @roots.is_shuffle(a.root_count())
    and every root, partner in @roots.to {
      (if a.group(root) == no_group { partner == root } else { b.group(partner) == a.group(root) })
        and @objects.pairs(a.target(root), b.target(partner))
    }
}

// Partners have the same kind and values, and their links lead to partners. Garbage needs none.
spec fn Pairing.pairs_like_objects(self, a: Graph, b: Graph) -> Bool {
  @pairs(no_object, no_object) and every object, partner in @to {
    if @pairs(object, partner) { @pairs_items(a.item(object), b.item(partner)) }
  }
}

spec fn Pairing.pairs_items(self, a: Item, b: Item) -> Bool {
  a.kind == b.kind and a.values == b.values and @pairs_all(a.links, b.links)
}

spec fn Pairing.is_shuffle(self, count: Int) -> Bool {
  @to.size == count
    and @back.size == count
    and (every a, b in @to { @pairs(a, b) })
    and every b, a in @back { @pairs(a, b) }
}

// Addresses, garbage, ignored fields and the order of interchangeable roots never change a name.
proof fn matching_positions_have_one_name(a: Graph, b: Graph) {
  require a.matches(b)
  claim a.name() == b.name()

  prove every how: Match {
    if how.shows_match(a, b) { a.name() == b.name() }
  } by {
    names_are_alike(how, a, b)
  }
}

// Its numbers all fit in 64 bits.
spec fn Graph.is_writable(self) -> Bool {
  @plan.kinds.size + @position.items.size <= 1 << 62
    and @plan.groups.size * @position.items.size <= 1 << 63
    and every item in @position.items {
      every value in item.values { fits_a_word(value) }
    }
}

// A name can be read, and describes a position that matches and has that same name.
proof fn a_name_reads_back(graph: Graph) {
  require graph.is_writable()
  claim parse(graph.plan, graph.name()) is some(position)
    and position.is_valid(graph.plan)
    and Graph { plan: graph.plan, position }.matches(graph)
    and Graph { plan: graph.plan, position }.name() == graph.name()

  name_reads_back(graph)
  if parse(graph.plan, graph.name()) is some(position) {
    names_are_alike(graph.match_with_copy(), Graph { plan: graph.plan, position }, graph)
  }
}

// Two different positions never get the same name.
proof fn positions_with_one_name_match(a: Graph, b: Graph) {
  require a.plan == b.plan, a.is_writable(), b.is_writable(), a.name() == b.name()
  claim a.matches(b)

  name_reads_back(a)
  name_reads_back(b)
  if parse(a.plan, a.name()) is some(position) {
    copies_of_one_match(
      a.match_with_copy(),
      b.match_with_copy(),
      Graph { plan: a.plan, position },
      a,
      b,
    )
  }
}

proof fn modest_heap_is_writable(heap: ObjectHeap) {
  require heap.is_comparable_to(heap)
  claim heap.graph().is_writable()
}

proof fn heaps_with_one_name_match(a: ObjectHeap, b: ObjectHeap) {
  require a.is_comparable_to(b), a.graph().name() == b.graph().name()
  claim a.matches(b)

  modest_heap_is_writable(a)

  // Both names have to read back, since it's their one reading that pairs the two heaps.
  modest_heap_is_writable(b)
  positions_with_one_name_match(a.graph(), b.graph())
}

proof fn paths_stay_paired(how: Match, a: Graph, b: Graph, root: Int, path: [Int]) {
  require how.shows_match(a, b), 0 <= root < a.root_count()
  claim how.objects.pairs(a.end_of(root, path), b.end_of(how.roots.to[root], path))
  decreases path.size

  if path.size > 0 { paths_stay_paired(how, a, b, root, path[..path.size - 1]) }
}
