// Orders a small heap's interchangeable roots when they share objects. It makes the same choices as
// root_order.stet, but keeps each set of roots or objects in one word.
part of heapname

type Tangle {
  // For each root, all that it reaches, and its lead: its group, and then its object's kind and
  // first few bytes of values. Roots with different leads have sections in the same order.
  reach: [IdSet; max_roots] = [0; max_roots],
  leads: [Int; max_roots] = [0; max_roots],

  // The least probe so far, with each object at its code, and the codes of the one in progress.
  least: [ProbeStep; one_byte] = [ProbeStep {}; one_byte],
  probe_codes: Codes = [0; one_byte],

  groups: [u8; max_roots] = [0; max_roots],
  group_count: u8 = 0,
  root_count: Int = 0,
  fixed_end: Int = 0,

  // The most bytes that the roots' sections can take, with a block to spare.
  region_size: Offset = 0,
}

// What a section may refer to: every object but the unwritten ones, by the codes below `end`.
type Written { unwritten: IdSet, end: Int }

// Returns the name's size, or none if the heap has too many objects or its search is too deep.
inline fn QuickNamer.write_tangle(
  edit self,
  small: SketchLayout,
  fixed: Walk,
  graph: ProofOnly<Graph>,
) -> Size? {
  proved require small.fits(graph.plan) and @has_fixed_part(graph, fixed)

  count = Int(@sketch.last_id) + 1
  if count > tangle_room or count * small.group_count > one_byte { return none }

  written = @survey(small, fixed, graph)
  try @write_roots(small.loose_roots, written, fixed.at, fixed.at + @tangle.region_size)
}

// Sets the tangle up for the sketch, and returns what the fixed part has written.
inline fn QuickNamer.survey(
  edit self,
  small: SketchLayout,
  fixed: Walk,
  graph: ProofOnly<Graph>,
) -> Written {
  proved require small.fits(graph.plan) and @has_fixed_part(graph, fixed)
  proved require graph.size() <= tangle_room and graph.size() * graph.plan.groups.size <= one_byte
  claim never panics
  claim terminates
  claim @is_at(graph.first_stage(), result, small.loose_roots)

  proof first_headers_are_short(graph, small)
  proof every_object_is_a_region(graph)
  edit tangle = @tangle
  (tangle.groups, tangle.group_count) = (small.groups, small.group_count)
  (tangle.root_count, tangle.fixed_end) = (small.root_count, fixed.end)
  tangle.region_size =
    (Int(@sketch.last_id) + 1) * max_node_bytes + 2 * small.root_count + block_size

  for root in set_bits(small.loose_roots) {
    invariant are_among(_rest.rest, small.loose_roots)
    invariant every done in 0..max_roots {
      if has_bit(small.loose_roots, done) and not has_bit(_rest.rest, done) {
        graph.has_lead(done, tangle.leads[done])
      }
    }

    id = @sketch.roots[root]
    proof lead_is_made(graph, @sketch.nodes, root, small.groups[root], @codes)
    lead = (u64(small.groups[root]) << 56) | (u64(@codes[id]) << 48)
    tangle.leads[root] = Int(lead | (@sketch.nodes[id].values.swap_bytes() >> 16))
  }

  for first in 0..small.root_count by 4 {
    invariant every root in 0..min(first, small.root_count) {
      graph.has_reach(root, tangle.reach[root])
    }

    @sketch.find_reach(first, edit tangle.reach, graph)
  }

  unwritten = masks.bitmask_x64(id => @codes[id] >= unmentioned)
  prove every id in 0..64 { has_bit(unwritten, id) == (@codes[id] >= unmentioned) }
  proof numbers_fit(graph, graph.first_stage().kept)
  prove tangle.fits(graph)
  prove Written { unwritten, end: fixed.end }.fits(graph.first_stage())
  prove graph.first_stage().has_codes(@codes, graph.loose_roots())
  Written { unwritten, end: fixed.end }
}

// Works out what four roots reach. They take turns, since each step waits for the one before.
inline fn Sketch.find_reach(
  self,
  first: Slot,
  edit reach: [IdSet; max_roots],
  graph: ProofOnly<Graph>,
) {
  proved require @shows(graph) and graph.size() <= tangle_room and first + 4 <= max_roots
  claim never panics
  claim terminates
  claim every root in 0..graph.root_count() {
    if first <= root < first + 4 {
      graph.has_reach(root, reach[root])
    } else {
      reach[root] == (old reach)[root]
    }
  }

  var a = Flood(@roots[first]), b = Flood(@roots[first + 1])
  var c = Flood(@roots[first + 2]), d = Flood(@roots[first + 3])
  prove every root in first..first + 4 { Flood(@roots[root]).is_from(graph, root) } by {
    flood_begins(graph, root, @roots[root])
  }

  while a.waiting | b.waiting | c.waiting | d.waiting != 0 {
    invariant a.is_from(graph, first) and b.is_from(graph, first + 1)
    invariant c.is_from(graph, first + 2) and d.is_from(graph, first + 3)
    decreases (~a.visited, ~b.visited, ~c.visited, ~d.visited)

    a.step(@nodes, graph, proof_only(first))
    b.step(@nodes, graph, proof_only(first + 1))
    c.step(@nodes, graph, proof_only(first + 2))
    d.step(@nodes, graph, proof_only(first + 3))
  }

  proof flood_has_ended(a, graph, first)
  proof flood_has_ended(b, graph, first + 1)
  proof flood_has_ended(c, graph, first + 2)
  proof flood_has_ended(d, graph, first + 3)
  (reach[first], reach[first + 1]) = (a.visited, b.visited)
  (reach[first + 2], reach[first + 3]) = (c.visited, d.visited)
}

type Flood { waiting: IdSet, visited: IdSet }

inline fn Flood.new(id: Id) -> Flood { Flood { waiting: id_bit(id), visited: 0 } }

// Visits the first and last objects that are waiting. If there are none, it visits id 0, which has
// no links and always counts as written.
inline fn Flood.step(
  edit self,
  nodes: [Node; one_byte],
  graph: ProofOnly<Graph>,
  root: ProofOnly<Int>,
) {
  proved require 0 <= root < max_roots
    and @is_from(graph, root)
    and graph.is_drawn_by(nodes)
    and graph.size() <= tangle_room
  claim never panics
  claim @is_from(graph, root)
    and ~@visited <= ~(old @visited)
    and (old @waiting == 0 or @visited != old @visited)

  first = @waiting.trailing_zeros() % tangle_room
  last = (@waiting | 1).bit_width() - 1
  targets = nodes[first].targets | nodes[last].targets
  @visited |= (u64(1) << first) | (u64(1) << last)
  @waiting = (@waiting | targets) & ~@visited
  proof flood_spreads(self, old self, graph, nodes, root, first, last)
}

// The roots that reach any of these objects.
inline fn Tangle.roots_reaching(self, objects: IdSet) -> RootSet {
  claim every root in 0..min(@root_count, max_roots) {
    has_bit(result, root) == meet(@reach[root], objects)
  }

  prove every root in 0..max_roots {
    (@reach[root] & objects != 0) == meet(@reach[root], objects)
  } by {
    words_meet(@reach[root], objects)
  }

  roots_where(@root_count, root => @reach[root] & objects != 0)
}

// The unwritten objects that more than one of these roots reaches.
inline fn Tangle.shared_by(
  self,
  roots: RootSet,
  written: Written,
  stage: ProofOnly<Stage>,
) -> IdSet {
  proved require stage.is_valid()
    and @fits(stage.graph)
    and written.fits(stage)
    and stage.are_loose(roots)
  claim never panics
  claim terminates
  claim @tells_sharing(stage, result, roots)

  var reached: IdSet = 0, shared: IdSet = 0
  for root in set_bits(roots) {
    invariant are_among(_rest.rest, roots)
    invariant every a in 0..max_roots {
      if has_bit(roots, a) and not has_bit(_rest.rest, a) { are_among(@reach[a], reached) }
    }

    invariant every a in 0..max_roots, b in 0..max_roots, id in 0..64 {
      if a != b
          and has_bit(roots, a)
          and has_bit(roots, b)
          and not has_bit(_rest.rest, a)
          and not has_bit(_rest.rest, b)
          and has_bit(@reach[a], id)
          and has_bit(@reach[b], id) {
        has_bit(shared, id)
      }
    }

    shared |= reached & @reach[root]
    reached |= @reach[root]
  }

  prove every root in 0..max_roots {
    if has_bit(roots, root) {
      stage.is_told_by(root, @reach[root], written.unwritten)
        and stage.reaches_only(root, written.unwritten)
    }
  } by {
    if has_bit(roots, root) { reach_tells(self, stage, written, root) }
  }

  prove every id in 0..64 {
    has_bit(shared & written.unwritten, id)
      == (has_bit(shared, id) and has_bit(written.unwritten, id))
  }

  shared & written.unwritten
}

// Writes some roots at `to` in their canonical order, and returns where they end. The buffer is
// free from `free` on. Returns none if that isn't enough.
simd fn QuickNamer.write_roots(
  edit self,
  roots: RootSet,
  written: Written,
  to: Offset,
  free: Int,
) -> Offset? {
  if free + 3 * @tangle.region_size > scratch_end { return none }

  stage: ProofOnly<Stage> = proof_only(no_trail().graph.first_stage())
  shared = @tangle.shared_by(roots, written, stage)
  var at = free, sharing = @tangle.roots_reaching(shared) & roots, slots = roots & ~sharing
  unfinished = @tangle.roots_reaching(written.unwritten)
  for root in set_bits(slots & ~unfinished) {
    end = @write_bare_section(root, written, at, stage)
    @parts.put(root, at, end)
    at = end
  }

  for root in set_bits(slots & unfinished) {
    var own = written
    end = @write_section(root, edit own, at, stage)
    @parts.put(root, at, end)
    at = end
  }

  while sharing != 0 {
    leader = sharing.trailing_zeros()
    cluster = @tangle.cluster_of(leader, sharing, shared, stage, proof_only(roots))
    if cluster == roots { return @write_cluster(cluster, shared, written, to, free) }

    end = try @write_cluster(cluster, shared, written, at, free + @tangle.region_size)
    @parts.put(leader, at, end)
    at = end
    sharing &= ~cluster
    slots |= u32(1) << leader
  }

  @parts.make_keys(slots, @writer.out, proof_only(no_slots(0)))
  @parts.join(slots, @tangle.root_count, edit @writer.out, to, proof_only(no_slots(0)))
}

// The leader's cluster among all the roots. It's known to lie within `roots`.
inline fn Tangle.cluster_of(
  self,
  leader: Slot,
  roots: RootSet,
  shared: IdSet,
  stage: ProofOnly<Stage>,
  all: ProofOnly<RootSet>,
) -> RootSet {
  proved require @tells_sharing(stage, shared, all)
    and are_among(roots, all)
    and has_bit(roots, leader)
    and stage.splits(stage.set(all), stage.set(roots))
  claim never panics
  claim terminates
  claim stage.is_cluster(stage.set(all), stage.set(result))
    and are_among(result, roots)
    and has_bit(result, leader)

  var cluster = u32(1) << leader, objects = @reach[leader]
  prove every root in 0..64 { has_bit(cluster, root) == (root == leader) }
  loop {
    invariant are_among(cluster, roots)
      and has_bit(cluster, leader)
      and stage.are_connected(all, leader, cluster)
      and @is_reach_of(objects, cluster)
    decreases ~cluster

    joining = @roots_reaching(objects & shared) & roots & ~cluster
    proof cluster_grows(self, stage, shared, all, roots, leader, cluster, objects, joining)
    cluster |= joining
    if joining == 0 or cluster == roots { return cluster }
    for root in set_bits(joining) {
      invariant are_among(_rest.rest, joining) and every id in 0..64 {
        has_bit(objects, id) == any other in 0..max_roots {
          has_bit(cluster, other) and not has_bit(_rest.rest, other) and has_bit(@reach[other], id)
        }
      }

      objects |= @reach[root]
    }
  }
}

inline fn QuickNamer.write_cluster(
  edit self,
  cluster: RootSet,
  shared: IdSet,
  written: Written,
  to: Offset,
  free: Int,
) -> Offset? {
  candidates = @rarest_roots(cluster, written, proof_only(no_trail().graph.first_stage()))
  if not candidates.is_power_of_two() {
    return @write_least(cluster, candidates, shared, written, to, free)
  }

  var own = written
  end = @write_section(
    candidates.trailing_zeros(),
    edit own,
    to,
    proof_only(no_trail().graph.first_stage()),
  )

  rest = cluster & ~candidates
  if rest.is_power_of_two() {
    return @write_section(
      rest.trailing_zeros(),
      edit own,
      end,
      proof_only(no_trail().graph.first_stage()),
    )
  }

  // allow(may-not-terminate): each level writes one root, and passes on only the others.
  @write_roots(rest, own, end, free)
}

// Tries each candidate in first place, apart from twins, and keeps the least result.
simd fn QuickNamer.write_least(
  edit self,
  cluster: RootSet,
  candidates: RootSet,
  shared: IdSet,
  written: Written,
  to: Offset,
  free: Int,
) -> Offset? {
  // The candidates' sections are equal, so two are twins if they have the same shared objects in
  // the same places. Those of each that's tried are listed after the space for its result.
  listed = free + @tangle.region_size
  var listed_end = listed, best_end = to
  codes = copy @codes
  for root in set_bits(candidates) {
    if listed_end + tangle_room > scratch_end { return none }

    @codes = codes
    var own = written
    section_end = @write_section(root, edit own, free, proof_only(no_trail().graph.first_stage()))
    count = own.end - written.end
    for i, id in @writer.queue[written.end..own.end] {
      @writer.out[listed_end + i] = if shared & id_bit(id) != 0 { id } else { 0 }
    }

    if @writer.out[listed..listed_end].chunks(count)
        .has(@writer.out[listed_end..listed_end + count]) {
      continue
    }

    listed_end += count

    // allow(may-not-terminate): each level writes one root, and passes on only the others.
    end = try @write_roots(cluster & ~(u32(1) << root), own, section_end, listed_end)
    if best_end == to or @writer.out[free..end].less(@writer.out[to..best_end]) {
      copy_blocks(edit @writer.out, free, end, to)
      best_end = to + (end - free)
    }
  }

  best_end
}

inline fn Tangle.header(self, root: Slot, written: Written) -> u8 {
  u8(@groups[root] + @group_count * (written.end - @fixed_end))
}

// Writes a root's section and returns where it ends.
inline fn QuickNamer.write_section(
  edit self,
  root: Slot,
  edit written: Written,
  start: Offset,
  stage: ProofOnly<Stage>,
) -> Offset {
  spec section = stage.section(root)

  proved require @is_at(stage, written, u32(1) << root)
    and start + section.bytes.size + max_node_bytes <= buffer_size
  claim never panics
  claim terminates
  claim result == start + section.bytes.size and @writer.out[start..result] == section.bytes
  claim has_changed_only(@writer.out, old @writer.out, start, result + overshoot)
  claim written.fits(stage.after(root)) and stage.graph.has_codes(@codes, section.numbered, [])
  claim every id in 0..one_byte { @codes[id] == (old @codes)[id] or stage.reaches(root, id) }
  claim @writer.queue[old written.end..written.end] == section.numbered[stage.kept.size..]

  prove has_bit(u32(1) << root, root) and stage.set(u32(1) << root)[root]
  proof probe_is_short(stage, @sketch.nodes, root, none)
  proof section_is_valid(stage, root)
  proof reach_tells(@tangle, stage, written, root)
  @writer.out[start] = @tangle.header(root, written)
  var walk = Walk { at: start + 1, next: written.end, end: written.end }
  proof trail_can_begin(stage, stage.set(u32(1) << root), root, @codes, @writer.queue, walk)
  spec trail = stage.trail(root)
  @writer.write_root(edit @codes, edit walk, @sketch.roots[root], proof_only(trail))
  @writer.write_nodes(
    @sketch.nodes,
    edit @codes,
    edit walk,
    proof_only(trail.with_link(stage.graph.target(root))),
  )
  written = Written { unwritten: written.unwritten & ~@tangle.reach[root], end: walk.end }
  walk.at
}

// The same, for a root that reaches nothing new.
inline fn QuickNamer.write_bare_section(
  edit self,
  root: Slot,
  written: Written,
  start: Offset,
  stage: ProofOnly<Stage>,
) -> Offset {
  proved require @is_at(stage, written, u32(1) << root)
    and start + 2 <= buffer_size
    and not meet(@tangle.reach[root], written.unwritten)
  claim never panics
  claim result == start + 2 and @writer.out[start..result] == stage.section(root).bytes
  claim has_changed_only(@writer.out, old @writer.out, start, result)

  prove has_bit(u32(1) << root, root)
  proof probe_is_short(stage, @sketch.nodes, root, none)
  proof reach_tells(@tangle, stage, written, root)
  proof target_is_reached_first(stage, root)
  proof numbers_fit(stage.graph, stage.kept)
  prove not stage.reaches(root, stage.graph.target(root))
  prove stage.section(root).bytes == [@tangle.header(root, written), @codes[@sketch.roots[root]]]
  @writer.out[start] = @tangle.header(root, written)
  @writer.out[start + 1] = @codes[@sketch.roots[root]]
  start + 2
}
