// The promises of SPEC.md, as claims.
part of heapname

// Two positions match if their reachable objects pair up one to one, and so do their roots.
spec fn Graph.matches(self, other: Graph) -> Bool {
  @plan == other.plan and any how: Match { how.shows_match(self, other) }
}

spec data Match { objects: Pairing, roots: Pairing }

// Each number has at most one partner, so one shared object can't be paired with two copies.
spec data Pairing { to: List<Int>, back: List<Int> }

spec fn Pairing.pairs(self, a: Int, b: Int) -> Bool { @to.get(a) == b and @back.get(b) == a }

spec fn Pairing.pairs_all(self, a: [Int], b: [Int]) -> Bool {
  a.size == b.size and every i in 0..a.size { @pairs(a[i], b[i]) }
}

// A fixed root is its own partner, and any other has one in its group.
spec fn Match.shows_match(self, a: Graph, b: Graph) -> Bool {
  @objects.pairs_like_objects(a, b)
    and @roots.is_shuffle(a.root_count())
    and every root, partner in @roots.to {
      (if a.group(root) == no_group { partner == root } else { b.group(partner) == a.group(root) })
        and @objects.pairs(a.target(root), b.target(partner))
    }
}

// Partners have the same kind and values, and their links lead to partners. Garbage needs none.
spec fn Pairing.pairs_like_objects(self, a: Graph, b: Graph) -> Bool {
  @pairs(no_object, no_object) and every object, partner in @to {
    if @pairs(object, partner) { @pairs_items(a.item(object), b.item(partner)) }
  }
}

spec fn Pairing.pairs_items(self, a: Item, b: Item) -> Bool {
  a.kind == b.kind and a.values == b.values and @pairs_all(a.links, b.links)
}

spec fn Pairing.is_shuffle(self, count: Int) -> Bool {
  @to.size == count
    and @back.size == count
    and (every a, b in @to { @pairs(a, b) })
    and every b, a in @back { @pairs(a, b) }
}

// Addresses, garbage, ignored fields and the order of interchangeable roots never change a name.
proof fn matching_positions_have_one_name(a: Graph, b: Graph) {
  require a.matches(b)
  claim a.name() == b.name()

  prove every how: Match {
    if how.shows_match(a, b) { a.name() == b.name() }
  } by {
    names_are_alike(how, a, b)
  }
}

// Its numbers all fit in 64 bits.
spec fn Graph.is_writable(self) -> Bool {
  @plan.kinds.size + @position.items.size <= 1 << 62
    and @plan.groups.size * @position.items.size <= 1 << 63
    and every item in @position.items {
      every value in item.values { fits_a_word(value) }
    }
}

// A name can be read, and describes a position that matches and has that same name.
proof fn a_name_reads_back(graph: Graph) {
  require graph.is_writable()
  claim parse(graph.plan, graph.name()) is some(position)
    and position.is_valid(graph.plan)
    and Graph { plan: graph.plan, position }.matches(graph)
    and Graph { plan: graph.plan, position }.name() == graph.name()

  name_reads_back(graph)
  if parse(graph.plan, graph.name()) is some(position) {
    names_are_alike(graph.match_with_copy(), Graph { plan: graph.plan, position }, graph)
  }
}

// Two different positions never get the same name.
proof fn positions_with_one_name_match(a: Graph, b: Graph) {
  require a.plan == b.plan, a.is_writable(), b.is_writable(), a.name() == b.name()
  claim a.matches(b)

  name_reads_back(a)
  name_reads_back(b)
  if parse(a.plan, a.name()) is some(position) {
    copies_of_one_match(
      a.match_with_copy(),
      b.match_with_copy(),
      Graph { plan: a.plan, position },
      a,
      b,
    )
  }
}
