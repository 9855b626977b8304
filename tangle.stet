// Orders a small heap's interchangeable roots when they share objects. It makes the same choices as
// root_order.stet, but keeps each set of roots or objects in one word.
part of heapname

type Tangle {
  // For each root, all that it reaches, and its lead: its group, and then its object's kind and
  // first few bytes of values. Roots with different leads have sections in the same order.
  reach: [IdSet; max_roots] = [0; max_roots],
  leads: [Int; max_roots] = [0; max_roots],

  // The least probe so far, with each object at its code, and the codes of the one in progress.
  least: [ProbeStep; one_byte] = [ProbeStep {}; one_byte],
  probe_codes: Codes = [0; one_byte],

  groups: [u8; max_roots] = [0; max_roots],
  group_count: u8 = 0,
  root_count: Int = 0,
  fixed_end: Int = 0,

  // The most bytes that the roots' sections can take, with a block to spare.
  region_size: Offset = 0,
}

// What a section may refer to: every object but the unwritten ones, by the codes below `end`.
type Written { unwritten: IdSet, end: Int }

// Returns the name's size, or none if the heap has too many objects or its search is too deep.
inline fn QuickNamer.write_tangle(
  edit self,
  small: SketchLayout,
  fixed: Walk,
  graph: ProofOnly<Graph>,
) -> Size? {
  proved require small.fits(graph.plan) and @has_fixed_part(graph, fixed)

  count = Int(@sketch.last_id) + 1
  if count > tangle_room or count * small.group_count > one_byte { return none }

  edit tangle = @tangle
  (tangle.groups, tangle.group_count) = (small.groups, small.group_count)
  (tangle.root_count, tangle.fixed_end) = (small.root_count, fixed.end)
  tangle.region_size = count * max_node_bytes + 2 * small.root_count + block_size

  for root in set_bits(small.loose_roots) {
    id = @sketch.roots[root]
    lead = (u64(small.groups[root]) << 56) | (u64(@codes[id]) << 48)
    tangle.leads[root] = Int(lead | (@sketch.nodes[id].values.swap_bytes() >> 16))
  }

  for first in 0..small.root_count by 4 { @sketch.find_reach(first, edit tangle.reach, graph) }

  unwritten = masks.bitmask_x64(id => @codes[id] >= unmentioned)
  written = Written { unwritten, end: fixed.end }
  try @write_roots(small.loose_roots, written, fixed.at, fixed.at + tangle.region_size)
}

// Works out what four roots reach. They take turns, since each step waits for the one before.
inline fn Sketch.find_reach(
  self,
  first: Slot,
  edit reach: [IdSet; max_roots],
  graph: ProofOnly<Graph>,
) {
  proved require @shows(graph) and graph.size() <= tangle_room and first + 4 <= max_roots
  claim never panics
  claim terminates
  claim every root in 0..graph.root_count() {
    if first <= root < first + 4 {
      graph.has_reach(root, reach[root])
    } else {
      reach[root] == (old reach)[root]
    }
  }

  var a = Flood(@roots[first]), b = Flood(@roots[first + 1])
  var c = Flood(@roots[first + 2]), d = Flood(@roots[first + 3])
  prove every root in first..first + 4 { Flood(@roots[root]).is_from(graph, root) } by {
    flood_begins(graph, root, @roots[root])
  }

  while a.waiting | b.waiting | c.waiting | d.waiting != 0 {
    invariant a.is_from(graph, first) and b.is_from(graph, first + 1)
    invariant c.is_from(graph, first + 2) and d.is_from(graph, first + 3)
    decreases (~a.visited, ~b.visited, ~c.visited, ~d.visited)

    a.step(@nodes, graph, proof_only(first))
    b.step(@nodes, graph, proof_only(first + 1))
    c.step(@nodes, graph, proof_only(first + 2))
    d.step(@nodes, graph, proof_only(first + 3))
  }

  proof flood_has_ended(a, graph, first)
  proof flood_has_ended(b, graph, first + 1)
  proof flood_has_ended(c, graph, first + 2)
  proof flood_has_ended(d, graph, first + 3)
  (reach[first], reach[first + 1]) = (a.visited, b.visited)
  (reach[first + 2], reach[first + 3]) = (c.visited, d.visited)
}

type Flood { waiting: IdSet, visited: IdSet }

inline fn Flood.new(id: Id) -> Flood { Flood { waiting: id_bit(id), visited: 0 } }

// Visits the first and last objects that are waiting. If there are none, it visits id 0, which has
// no links and always counts as written.
inline fn Flood.step(
  edit self,
  nodes: [Node; one_byte],
  graph: ProofOnly<Graph>,
  root: ProofOnly<Int>,
) {
  proved require 0 <= root < max_roots
    and @is_from(graph, root)
    and graph.is_drawn_by(nodes)
    and graph.size() <= tangle_room
  claim never panics
  claim @is_from(graph, root)
    and ~@visited <= ~(old @visited)
    and (old @waiting == 0 or @visited != old @visited)

  first = @waiting.trailing_zeros() % tangle_room
  last = (@waiting | 1).bit_width() - 1
  targets = nodes[first].targets | nodes[last].targets
  @visited |= (u64(1) << first) | (u64(1) << last)
  @waiting = (@waiting | targets) & ~@visited
  proof flood_spreads(self, old self, graph, nodes, root, first, last)
}

// The roots that reach any of these objects.
inline fn Tangle.roots_reaching(self, objects: IdSet) -> RootSet {
  roots_where(@root_count, root => @reach[root] & objects != 0)
}

// Writes some roots at `to` in their canonical order, and returns where they end. The buffer is
// free from `free` on. Returns none if that isn't enough.
simd fn QuickNamer.write_roots(
  edit self,
  roots: RootSet,
  written: Written,
  to: Offset,
  free: Int,
) -> Offset? {
  if free + 3 * @tangle.region_size > scratch_end { return none }

  var reached: IdSet = 0, shared: IdSet = 0
  for root in set_bits(roots) {
    shared |= reached & @tangle.reach[root]
    reached |= @tangle.reach[root]
  }

  shared &= written.unwritten
  var at = free, sharing = @tangle.roots_reaching(shared) & roots, slots = roots & ~sharing
  unfinished = @tangle.roots_reaching(written.unwritten)
  for root in set_bits(slots & ~unfinished) {
    @writer.out[at] = @tangle.header(root, written)
    @writer.out[at + 1] = @codes[@sketch.roots[root]]
    @parts.put(root, at, at + 2)
    at += 2
  }

  for root in set_bits(slots & unfinished) {
    var own = written
    end = @write_section(root, edit own, at)
    @parts.put(root, at, end)
    at = end
  }

  while sharing != 0 {
    leader = sharing.trailing_zeros()
    cluster = @tangle.cluster_of(leader, sharing, shared)
    if cluster == roots { return @write_cluster(cluster, shared, written, to, free) }

    end = try @write_cluster(cluster, shared, written, at, free + @tangle.region_size)
    @parts.put(leader, at, end)
    at = end
    sharing &= ~cluster
    slots |= u32(1) << leader
  }

  @parts.make_keys(slots, @writer.out, proof_only(no_slots(0)))
  @parts.join(slots, @tangle.root_count, edit @writer.out, to, proof_only(no_slots(0)))
}

inline fn Tangle.cluster_of(self, leader: Slot, roots: RootSet, shared: IdSet) -> RootSet {
  var cluster = u32(1) << leader, objects = @reach[leader]
  loop {
    joining = @roots_reaching(objects & shared) & roots & ~cluster
    cluster |= joining
    if joining == 0 or cluster == roots { return cluster }
    for root in set_bits(joining) { objects |= @reach[root] }
  }
}

inline fn QuickNamer.write_cluster(
  edit self,
  cluster: RootSet,
  shared: IdSet,
  written: Written,
  to: Offset,
  free: Int,
) -> Offset? {
  candidates = @rarest_roots(cluster, written, proof_only(no_trail().graph.first_stage()))
  if not candidates.is_power_of_two() {
    return @write_least(cluster, candidates, shared, written, to, free)
  }

  var own = written
  end = @write_section(candidates.trailing_zeros(), edit own, to)

  rest = cluster & ~candidates
  if rest.is_power_of_two() { return @write_section(rest.trailing_zeros(), edit own, end) }

  // allow(may-not-terminate): each level writes one root, and passes on only the others.
  @write_roots(rest, own, end, free)
}

// Tries each candidate in first place, apart from twins, and keeps the least result.
simd fn QuickNamer.write_least(
  edit self,
  cluster: RootSet,
  candidates: RootSet,
  shared: IdSet,
  written: Written,
  to: Offset,
  free: Int,
) -> Offset? {
  // The candidates' sections are equal, so two are twins if they have the same shared objects in
  // the same places. Those of each that's tried are listed after the space for its result.
  listed = free + @tangle.region_size
  var listed_end = listed, best_end = to
  codes = copy @codes
  for root in set_bits(candidates) {
    if listed_end + tangle_room > scratch_end { return none }

    @codes = codes
    var own = written
    section_end = @write_section(root, edit own, free)
    count = own.end - written.end
    for i, id in @writer.queue[written.end..own.end] {
      @writer.out[listed_end + i] = if shared & id_bit(id) != 0 { id } else { 0 }
    }

    if @writer.out[listed..listed_end].chunks(count)
        .has(@writer.out[listed_end..listed_end + count]) {
      continue
    }

    listed_end += count

    // allow(may-not-terminate): each level writes one root, and passes on only the others.
    end = try @write_roots(cluster & ~(u32(1) << root), own, section_end, listed_end)
    if best_end == to or @writer.out[free..end].less(@writer.out[to..best_end]) {
      copy_blocks(edit @writer.out, free, end, to)
      best_end = to + (end - free)
    }
  }

  best_end
}

inline fn Tangle.header(self, root: Slot, written: Written) -> u8 {
  u8(@groups[root] + @group_count * (written.end - @fixed_end))
}

// Writes a root's section and returns where it ends.
inline fn QuickNamer.write_section(
  edit self,
  root: Slot,
  edit written: Written,
  start: Offset,
) -> Offset {
  @writer.out[start] = @tangle.header(root, written)
  var walk = Walk { at: start + 1, next: written.end, end: written.end }
  @writer.write_root(edit @codes, edit walk, @sketch.roots[root], proof_only(no_trail()))
  @writer.write_nodes(@sketch.nodes, edit @codes, edit walk, proof_only(no_trail()))
  written = Written { unwritten: written.unwritten & ~@tangle.reach[root], end: walk.end }
  walk.at
}
