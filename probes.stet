// Chooses which roots of a cluster are tried in first place, as `rarest_roots` does in
// root_order.stet. The choice is part of the format, so the two must always agree.
part of heapname

// An object's bytes, as numbers that compare in the same order.
type ProbeStep { values: u64 = 0, links: u64 = 0 }

// Returns the first of the shortest runs of roots whose sections begin alike. It finds the runs in
// order, and stops at the first root that stands out. Often the leads are enough for that.
inline fn QuickNamer.rarest_roots(edit self, cluster: RootSet, written: Written) -> RootSet {
  var limit = first_probe_limit
  loop {
    var rest = cluster, rarest = cluster, are_complete = true
    while rest != 0 {
      alike = @tangle.least_leads(rest)
      if alike.is_power_of_two() { return alike }

      run = @least_run(alike, written, limit, edit are_complete)
      if run.is_power_of_two() { return run }
      if run.count_ones() < rarest.count_ones() { rarest = run }
      rest &= ~run
    }

    if are_complete { return rarest }
    limit *= probe_growth
  }
}

// Returns the roots whose sections begin with the least bytes, as far as the first object to begin
// `limit` or more bytes in. They must all have the same lead.
inline fn QuickNamer.least_run(
  edit self,
  roots: RootSet,
  written: Written,
  limit: Int,
  edit are_complete: Bool,
) -> RootSet {
  var run: RootSet = 0, is_complete = true
  for root in set_bits(roots) {
    match @probe(root, written, limit, if run == 0 { :less } else { :equal }, edit is_complete) {
      :less => run = u32(1) << root
      :equal => run |= u32(1) << root
      :greater => {}
    }
  }

  are_complete &= is_complete
  run
}

// How a probe compares with the least one so far.
type Order = less | equal | greater

// Walks the start of a root's section without writing it, and stops as soon as it's greater than
// the least one. Otherwise it becomes the least one. Pass `less` if there isn't one yet.
inline fn QuickNamer.probe(
  edit self,
  root: Slot,
  written: Written,
  limit: Int,
  take order: Order,
  edit is_complete: Bool,
) -> Order {
  edit codes = @tangle.probe_codes
  for id in 0..tangle_room { codes[id] = @codes[id] }

  // The header and the root's link take a byte each.
  var walk = Walk { at: 2, next: written.end, end: written.end }
  _ = @writer.mention(edit codes, edit walk, @sketch.roots[root], proof_only(no_trail()))
  while walk.next < walk.end and walk.at < limit {
    node = @sketch.nodes[@writer.queue[walk.next]]
    edit least = @tangle.least[walk.next]
    walk.next += 1
    walk.at += node.value_size + node.link_count
    if not keep_least(edit least.values, node.values.swap_bytes(), edit order) { return :greater }

    if walk.end > one_byte { panic("a code needs more than one byte") }
    var links = u64(0)
    for i in 0..max_links {
      if i >= node.link_count { break }
      links = (links <<% 8)
        | u64(@writer.mention(edit codes, edit walk, node.link(i), proof_only(no_trail())))
    }

    if not keep_least(edit least.links, links, edit order) { return :greater }
  }

  is_complete = walk.next == walk.end
  order
}

// Returns false if the word makes the probe greater.
inline fn keep_least(edit least: u64, word: u64, edit order: Order) -> Bool {
  if order is :equal {
    if word > least { return false }
    if word < least { order = :less }
  }

  least = word
  true
}

inline fn Tangle.least_leads(self, roots: RootSet) -> RootSet {
  var least = Int.max_value()
  for root in set_bits(roots) { least = min(least, @leads[root]) }
  roots_where(@root_count, root => @leads[root] == least) & roots
}
