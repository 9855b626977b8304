// Orders a small heap's interchangeable roots when they share objects. It makes the same choices as
// root_order.stet, but keeps each set of roots or objects in one word.
part of heapname

type Tangle {
  // For each root, all that it reaches, and its lead: its group, and then its object's kind and
  // first few bytes of values. Roots with different leads have sections in the same order.
  reach: [IdSet; max_roots] = [0; max_roots],
  leads: [Int; max_roots] = [0; max_roots],

  // The least probe so far, with each object at its code, and the codes of the one in progress.
  least: [ProbeStep; one_byte] = [ProbeStep {}; one_byte],
  probe_codes: Codes = [0; one_byte],

  groups: [u8; max_roots] = [0; max_roots],
  group_count: u8 = 0,
  root_count: Int = 0,
  fixed_end: Int = 0,

  // The most bytes that the roots' sections can take, with a block to spare.
  region_size: Offset = 0,
}

// What a section may refer to: every object but the unwritten ones, by the codes below `end`.
type Written { unwritten: IdSet, end: Int }

// Returns the name's size, or none if the heap has too many objects or its search is too deep.
inline fn QuickNamer.write_tangle(
  edit self,
  small: SketchLayout,
  fixed: Walk,
  graph: ProofOnly<Graph>,
) -> Size? {
  proved require small.fits(graph.plan) and @has_fixed_part(graph, fixed)
  claim never panics except ["deep recursion"]
  claim terminates
  claim has_changed_only(@writer.out, old @writer.out, 0, scratch_end)
  claim if result is some(size) { size <= scratch_end and @writer.out[..size] == graph.name() }

  count = Int(@sketch.last_id) + 1
  if count > tangle_room or count * small.group_count > one_byte { return none }

  written = @survey(small, fixed, graph)
  spec stage = graph.first_stage()
  proof first_headers_are_short(graph, small)
  size = try @write_roots(
    small.loose_roots,
    written,
    fixed.at,
    fixed.at + @tangle.region_size,
    proof_only(stage),
  )
  size
}

// Sets the tangle up for the sketch, and returns what the fixed part has written.
inline fn QuickNamer.survey(
  edit self,
  small: SketchLayout,
  fixed: Walk,
  graph: ProofOnly<Graph>,
) -> Written {
  proved require small.fits(graph.plan) and @has_fixed_part(graph, fixed)
  proved require graph.size() <= tangle_room and graph.size() * graph.plan.groups.size <= one_byte
  claim never panics
  claim terminates
  claim @is_at(graph.first_stage(), result, small.loose_roots)

  proof first_headers_are_short(graph, small)
  proof every_object_is_a_region(graph)
  edit tangle = @tangle
  (tangle.groups, tangle.group_count) = (small.groups, small.group_count)
  (tangle.root_count, tangle.fixed_end) = (small.root_count, fixed.end)
  tangle.region_size =
    (Int(@sketch.last_id) + 1) * max_node_bytes + 2 * small.root_count + block_size

  for root in set_bits(small.loose_roots) {
    invariant are_among(_rest.rest, small.loose_roots)
    invariant every done in 0..max_roots {
      if has_bit(small.loose_roots, done) and not has_bit(_rest.rest, done) {
        graph.has_lead(done, tangle.leads[done])
      }
    }

    id = @sketch.roots[root]
    proof lead_is_made(graph, @sketch.nodes, root, small.groups[root], @codes)
    lead = (u64(small.groups[root]) << 56) | (u64(@codes[id]) << 48)
    tangle.leads[root] = Int(lead | (@sketch.nodes[id].values.swap_bytes() >> 16))
  }

  for first in 0..small.root_count by 4 {
    invariant every root in 0..min(first, small.root_count) {
      graph.has_reach(root, tangle.reach[root])
    }

    @sketch.find_reach(first, edit tangle.reach, graph)
  }

  unwritten = masks.bitmask_x64(id => @codes[id] >= unmentioned)
  prove every id in 0..64 { has_bit(unwritten, id) == (@codes[id] >= unmentioned) }
  proof numbers_fit(graph, graph.first_stage().kept)
  prove tangle.fits(graph)
  prove Written { unwritten, end: fixed.end }.fits(graph.first_stage())
  prove graph.first_stage().has_codes(@codes, graph.loose_roots())
  Written { unwritten, end: fixed.end }
}

// Works out what four roots reach. They take turns, since each step waits for the one before.
inline fn Sketch.find_reach(
  self,
  first: Slot,
  edit reach: [IdSet; max_roots],
  graph: ProofOnly<Graph>,
) {
  proved require @shows(graph) and graph.size() <= tangle_room and first + 4 <= max_roots
  claim never panics
  claim terminates
  claim every root in 0..graph.root_count() {
    if first <= root < first + 4 {
      graph.has_reach(root, reach[root])
    } else {
      reach[root] == (old reach)[root]
    }
  }

  var a = Flood(@roots[first]), b = Flood(@roots[first + 1])
  var c = Flood(@roots[first + 2]), d = Flood(@roots[first + 3])
  prove every root in first..first + 4 { Flood(@roots[root]).is_from(graph, root) } by {
    flood_begins(graph, root, @roots[root])
  }

  while a.waiting | b.waiting | c.waiting | d.waiting != 0 {
    decreases (~a.visited, ~b.visited, ~c.visited, ~d.visited)

    a.step(@nodes, graph, proof_only(first))
    b.step(@nodes, graph, proof_only(first + 1))
    c.step(@nodes, graph, proof_only(first + 2))
    d.step(@nodes, graph, proof_only(first + 3))
  }

  proof flood_has_ended(a, graph, first)
  proof flood_has_ended(b, graph, first + 1)
  proof flood_has_ended(c, graph, first + 2)
  proof flood_has_ended(d, graph, first + 3)
  (reach[first], reach[first + 1]) = (a.visited, b.visited)
  (reach[first + 2], reach[first + 3]) = (c.visited, d.visited)
}

type Flood { waiting: IdSet, visited: IdSet }

inline fn Flood.new(id: Id) -> Flood { Flood { waiting: id_bit(id), visited: 0 } }

// Visits the first and last objects that are waiting. If there are none, it visits id 0, which has
// no links and always counts as written.
inline fn Flood.step(
  edit self,
  nodes: [Node; one_byte],
  graph: ProofOnly<Graph>,
  root: ProofOnly<Int>,
) {
  proved require 0 <= root < max_roots
    and @is_from(graph, root)
    and graph.is_drawn_by(nodes)
    and graph.size() <= tangle_room
  claim never panics
  claim @is_from(graph, root)
    and ~@visited <= ~(old @visited)
    and (old @waiting == 0 or @visited != old @visited)

  first = @waiting.trailing_zeros() % tangle_room
  last = (@waiting | 1).bit_width() - 1
  targets = nodes[first].targets | nodes[last].targets
  @visited |= (u64(1) << first) | (u64(1) << last)
  @waiting = (@waiting | targets) & ~@visited
  proof flood_spreads(self, old self, graph, nodes, root, first, last)
}

// The roots that reach any of these objects.
inline fn Tangle.roots_reaching(self, objects: IdSet) -> RootSet {
  claim every root in 0..min(@root_count, max_roots) {
    has_bit(result, root) == meet(@reach[root], objects)
  }

  roots_where(@root_count, root => @reach[root] & objects != 0)
}

// The unwritten objects that more than one of these roots reaches.
inline fn Tangle.shared_by(
  self,
  roots: RootSet,
  written: Written,
  stage: ProofOnly<Stage>,
) -> IdSet {
  proved require stage.is_valid()
    and @fits(stage.graph)
    and written.fits(stage)
    and stage.are_loose(roots)
  claim never panics
  claim terminates
  claim @tells_sharing(stage, result, roots)

  var reached: IdSet = 0, shared: IdSet = 0
  for root in set_bits(roots) {
    invariant every a in 0..max_roots {
      if has_bit(roots, a) and not has_bit(_rest.rest, a) { are_among(@reach[a], reached) }
    }

    invariant every a in 0..max_roots, b in 0..max_roots, id in 0..64 {
      if a != b
          and has_bit(roots, a)
          and has_bit(roots, b)
          and not has_bit(_rest.rest, a)
          and not has_bit(_rest.rest, b)
          and has_bit(@reach[a], id)
          and has_bit(@reach[b], id) {
        has_bit(shared, id)
      }
    }

    shared |= reached & @reach[root]
    reached |= @reach[root]
  }

  prove every root in 0..max_roots {
    if has_bit(roots, root) {
      stage.is_told_by(root, @reach[root], written.unwritten)
        and stage.reaches_only(root, written.unwritten)
    }
  } by {
    if has_bit(roots, root) { reach_tells(self, stage, written, root) }
  }

  shared & written.unwritten
}

// Writes some roots at `to` in their canonical order, and returns where they end. The buffer is
// free from `free` on. Returns none if that isn't enough.
simd fn QuickNamer.write_roots(
  edit self,
  roots: RootSet,
  written: Written,
  to: Offset,
  free: Offset,
  stage: ProofOnly<Stage>,
) -> Offset? {
  proved require @is_at(stage, written, roots) and to + stage.room(roots) + block_size <= free
  claim never panics except ["deep recursion"]
  claim terminates
  claim @scratch().has_only_used(old @scratch(), stage, roots, to, free)
  claim if result is some(end) {
    @has_written(stage.roots_bytes(stage.set(roots)), to, end, stage.room(roots))
  }

  decreases (size_of(stage.set(roots)), 2)

  if free + 3 * @tangle.region_size > scratch_end { return none }

  shared = @tangle.shared_by(roots, written, stage)
  var sharing = @tangle.roots_reaching(shared) & roots, slots = roots & ~sharing
  prove every root in 0..64 {
    has_bit(slots, root) == (has_bit(roots, root) and not has_bit(sharing, root))
      and (has_bit(roots, root) or not has_bit(sharing, root))
  }

  prove every root in 0..max_roots {
    if has_bit(slots, root) { stage.is_alone(roots, root) }
  } by {
    if has_bit(roots, root) { sharing_is_told(@tangle, stage, shared, roots, root) }
  }

  prove every root in 0..max_roots {
    if has_bit(sharing, root) {
      stage.graph.target(root) != no_object and not stage.kept.has(stage.graph.target(root))
    }
  } by {
    if has_bit(roots, root) { sharing_is_told(@tangle, stage, shared, roots, root) }
  }

  proof region_is_enough(@tangle, stage, roots)
  proof progress_begins(stage, roots, free, @scratch())
  spec start = stage.no_progress(roots, free, @scratch())
  var progress: ProofOnly<Progress> = proof_only(start)
  var at = @write_lone_roots(slots, written, free, edit progress)

  while sharing != 0 {
    invariant progress.goes_on_from(start)
      and progress.is_at(@scratch())
      and at == progress.end()
      and stage.are_unwritten(sharing)
    invariant every root in 0..64 {
      has_bit(sharing, root) == (has_bit(roots, root) and not has_bit(progress.done, root))
        and has_bit(slots, root) == has_bit(progress.used, root)
    }

    decreases sharing

    leader = sharing.trailing_zeros()
    proof lowest_bit_is_first(sharing)
    proof rest_is_apart(progress, @scratch(), sharing)
    cluster = @tangle.cluster_of(leader, sharing, shared, stage, proof_only(roots))
    proof cluster_can_be_written(progress, @scratch(), cluster)
    proof fewer_roots_reach_less(stage, progress.done, roots)
    proof fewer_roots_reach_less(stage, cluster, roots)
    if cluster == roots {
      proof one_cluster_is_all(stage, stage.set(roots))
      return @write_cluster(cluster, shared, written, to, free, stage)
    }

    spec earlier = @scratch()
    end = try @write_cluster(cluster, shared, written, at, free + @tangle.region_size, stage)
    @parts.put(leader, at, end)
    proof part_is_added(progress, @scratch(), earlier, @sketch.nodes, leader, cluster)
    progress = proof_only(progress.with_cluster(leader, cluster, @writer.out[at..end]))
    at = end
    prove has_bit(sharing & cluster, leader) and sharing & ~cluster < sharing
    sharing &= ~cluster
    slots |= u32(1) << leader
  }

  proof progress_ends(progress, @scratch(), slots)
  proof fewer_roots_reach_less(stage, progress.done, roots)
  @parts.make_keys(slots, @writer.out, proof_only(progress.contents))
  @parts.join(slots, @tangle.root_count, edit @writer.out, to, proof_only(progress.contents))
}

// Writes a part for each of these roots, which share nothing, and returns where the last one ends.
inline fn QuickNamer.write_lone_roots(
  edit self,
  roots: RootSet,
  written: Written,
  free: Offset,
  edit progress: ProofOnly<Progress>,
) -> Offset {
  spec stage = (old progress).stage

  proved require @is_at(stage, written, progress.roots)
    and progress.is_at(@scratch())
    and free == progress.end()
    and progress.used == 0
    and progress.done == 0
  proved require are_among(roots, progress.roots) and every root in 0..max_roots {
    if has_bit(roots, root) { stage.is_alone(progress.roots, root) }
  }

  claim never panics
  claim terminates
  claim progress.goes_on_from(old progress)
    and progress.is_at(@scratch())
    and result == progress.end()
  claim progress.used == progress.done
    and every root in 0..64 { has_bit(progress.done, root) == has_bit(roots, root) }

  var at = free
  unfinished = @tangle.roots_reaching(written.unwritten)
  for root in set_bits(roots & ~unfinished) {
    invariant progress.goes_on_from(old progress)
      and progress.is_at(@scratch())
      and at == progress.end()
      and progress.used == progress.done
    invariant are_among(_rest.rest, roots & ~unfinished) and every other in 0..64 {
      has_bit(progress.done, other)
        == (has_bit(roots & ~unfinished, other) and not has_bit(_rest.rest, other))
    }

    spec earlier = @scratch()
    proof lone_root_can_be_written(progress, earlier, @sketch.nodes, root)
    end = @write_bare_section(root, written, at, proof_only(stage))
    @parts.put(root, at, end)
    proof part_is_added(progress, @scratch(), earlier, @sketch.nodes, root, u32(1) << root)
    progress = proof_only(progress.with_cluster(root, u32(1) << root, @writer.out[at..end]))
    at = end
  }

  for root in set_bits(roots & unfinished) {
    invariant progress.goes_on_from(old progress)
      and progress.is_at(@scratch())
      and at == progress.end()
      and progress.used == progress.done
    invariant are_among(_rest.rest, roots) and every other in 0..64 {
      has_bit(progress.done, other) == (has_bit(roots, other) and not has_bit(_rest.rest, other))
    }

    spec earlier = @scratch()
    proof lone_root_can_be_written(progress, earlier, @sketch.nodes, root)
    var own = written
    end = @write_section(root, edit own, at, proof_only(stage))
    @parts.put(root, at, end)
    proof part_is_added(progress, @scratch(), earlier, @sketch.nodes, root, u32(1) << root)
    progress = proof_only(progress.with_cluster(root, u32(1) << root, @writer.out[at..end]))
    at = end
  }

  at
}

// The leader's cluster among all the roots. It's known to lie within `roots`.
inline fn Tangle.cluster_of(
  self,
  leader: Slot,
  roots: RootSet,
  shared: IdSet,
  stage: ProofOnly<Stage>,
  all: ProofOnly<RootSet>,
) -> RootSet {
  proved require @tells_sharing(stage, shared, all)
    and are_among(roots, all)
    and has_bit(roots, leader)
    and stage.splits(stage.set(all), stage.set(roots))
  claim never panics
  claim terminates
  claim stage.is_cluster(stage.set(all), stage.set(result))
    and are_among(result, roots)
    and has_bit(result, leader)

  var cluster = u32(1) << leader, objects = @reach[leader]
  loop {
    // The cluster only gains roots that are connected to the leader, until no more join it.
    invariant are_among(cluster, roots)
      and has_bit(cluster, leader)
      and stage.are_connected(all, leader, cluster)
      and @is_reach_of(objects, cluster)
    decreases ~cluster

    joining = @roots_reaching(objects & shared) & roots & ~cluster
    proof cluster_grows(self, stage, shared, all, roots, leader, cluster, objects, joining)
    cluster |= joining
    if joining == 0 or cluster == roots { return cluster }
    for root in set_bits(joining) {
      invariant are_among(_rest.rest, joining) and every id in 0..64 {
        has_bit(objects, id) == any other in 0..max_roots {
          has_bit(cluster, other) and not has_bit(_rest.rest, other) and has_bit(@reach[other], id)
        }
      }

      objects |= @reach[root]
    }
  }
}

inline fn QuickNamer.write_cluster(
  edit self,
  cluster: RootSet,
  shared: IdSet,
  written: Written,
  to: Offset,
  free: Offset,
  stage: ProofOnly<Stage>,
) -> Offset? {
  proved require @can_write_cluster(stage, written, cluster, shared, to, free) and cluster != 0
  claim never panics except ["deep recursion"]
  claim terminates
  claim @scratch().has_only_used(old @scratch(), stage, cluster, to, free)
  claim if result is some(end) {
    @has_written(stage.cluster_bytes(stage.set(cluster)), to, end, stage.room(cluster))
  }

  decreases (size_of(stage.set(cluster)), 1)

  candidates = @find_candidates(cluster, written, stage)
  if not candidates.is_power_of_two() {
    return @write_least(cluster, candidates, shared, written, to, free, stage)
  }

  (first, rest) = (candidates.trailing_zeros(), cluster & ~candidates)
  spec later = stage.after(first)
  proof only_candidate_wins(stage, cluster, candidates)

  proof rest_is_smaller(stage, @sketch.nodes, cluster, first, rest)
  proof fewer_roots_reach_less(stage, u32(1) << first, cluster)
  var own = written
  end = @write_section(first, edit own, to, stage)
  proof rest_can_follow(stage, stage.set(cluster), first, @codes, old @codes)
  proof fewer_roots_reach_less(later, rest, cluster)

  if rest.is_power_of_two() {
    proof one_root_is_its_section(later, @sketch.nodes, rest.trailing_zeros(), rest)
    prove u32(1) << rest.trailing_zeros() == rest and later.set(rest)[rest.trailing_zeros()]
    return @write_section(rest.trailing_zeros(), edit own, end, proof_only(later))
  }

  @write_roots(rest, own, end, free, proof_only(later))
}

// Tries each candidate in first place, apart from twins, and keeps the least result.
simd fn QuickNamer.write_least(
  edit self,
  cluster: RootSet,
  candidates: RootSet,
  shared: IdSet,
  written: Written,
  to: Offset,
  free: Offset,
  stage: ProofOnly<Stage>,
) -> Offset? {
  proved require @can_write_cluster(stage, written, cluster, shared, to, free)
  proved require stage.are_candidates(candidates, cluster) and not candidates.is_power_of_two()
  claim never panics except ["deep recursion"]
  claim terminates
  claim @scratch().has_only_used(old @scratch(), stage, cluster, to, free)
  claim if result is some(end) {
    @has_written(stage.cluster_bytes(stage.set(cluster)), to, end, stage.room(cluster))
  }

  decreases (size_of(stage.set(cluster)), 0)

  // The candidates' sections are equal, so two are twins if they have the same shared objects in
  // the same places. Those of each that's tried are listed after the space for its result.
  listed = free + @tangle.region_size
  var listed_end = listed, best_end = to
  codes = copy @codes
  spec var tried: List<Int> = []
  spec var best = 0
  proof region_is_enough(@tangle, stage, cluster)
  for root in set_bits(candidates) {
    invariant are_among(_rest.rest, candidates)
      and @scratch().has_only_used(old @scratch(), stage, cluster, to, free)
    invariant listed <= listed_end <= scratch_end
      and @writer.out[listed..listed_end] == stage.all_marks(shared, tried)
    invariant every other in tried { is_set(candidates, other) and not is_set(_rest.rest, other) }
    invariant if best_end == to {
      are_among(candidates, _rest.rest)
    } else {
      is_set(candidates, best)
        and @has_written(stage.led_by(stage.set(cluster), best), to, best_end, stage.room(cluster))
        and stage.is_least_so_far(
          cluster,
          candidates,
          _rest.rest,
          stage.led_by(stage.set(cluster), best),
        )
    }

    if listed_end + tangle_room > scratch_end { return none }

    rest = cluster & ~(u32(1) << root)
    spec later = stage.after(root)
    spec (own_bytes, best_bytes) =
      (stage.led_by(stage.set(cluster), root), stage.led_by(stage.set(cluster), best))
    prove every other in 0..64 {
      has_bit(rest, other) == (has_bit(cluster, other) and other != root)
        and has_bit(u32(1) << root, other) == (other == root)
    }

    proof rest_is_smaller(stage, @sketch.nodes, cluster, root, rest)
    proof fewer_roots_reach_less(stage, u32(1) << root, cluster)
    @codes = codes
    var own = written
    section_end = @write_section(root, edit own, free, stage)
    proof rest_can_follow(stage, stage.set(cluster), root, @codes, codes)
    proof fewer_roots_reach_less(later, rest, cluster)
    proof section_is_valid(stage, root)
    proof numbers_fit(stage.graph, later.kept)
    marks_end =
      @writer.write_marks(written.end, own.end, shared, listed_end, stage, proof_only(root))
    if has_run(@writer.out[listed..listed_end], @writer.out[listed_end..marks_end]) {
      proof twin_was_tried(stage, cluster, candidates, shared, tried, root)
      continue
    }

    prove (tried + [root])[..tried.size] == tried
      and @writer.out[listed..marks_end] == stage.all_marks(shared, tried + [root])
    spec tried = tried + [root]
    listed_end = marks_end

    // allow(deep-input): each level writes one root, and a sketch has at most 32.
    end = try @write_roots(rest, own, section_end, listed_end, proof_only(later))
    prove @writer.out[free..section_end] == stage.section(root).bytes
      and @writer.out[free..end] == own_bytes
    prove best_end == to or @writer.out[to..best_end] == best_bytes
    prove every other in 0..max_roots {
      not (stage.led_by(stage.set(cluster), other).less(own_bytes) and own_bytes.less(best_bytes))
        or stage.led_by(stage.set(cluster), other).less(best_bytes)
    } by {
      less_order(stage.led_by(stage.set(cluster), other), own_bytes, best_bytes)
    }

    proof less_order(own_bytes, own_bytes, own_bytes)
    if best_end == to or @writer.out[free..end].less(@writer.out[to..best_end]) {
      copy_blocks(edit @writer.out, free, end, to)
      best_end = to + (end - free)
      spec best = root
    }
  }

  proof lowest_bit_is_first(candidates)
  prove best_end != to
    and stage.is_least_so_far(cluster, candidates, 0, stage.led_by(stage.set(cluster), best))
  proof least_candidate_wins(stage, cluster, candidates, best)
  best_end
}

// Writes the ids that have these codes, or 0 for any that isn't shared, and returns where they end.
inline fn Writer.write_marks(
  edit self,
  first_code: Int,
  end_code: Int,
  shared: IdSet,
  to: Int,
  stage: ProofOnly<Stage>,
  root: ProofOnly<Int>,
) -> Int {
  spec objects = stage.section(root).numbered[stage.kept.size..]

  proved require stage.is_valid()
    and stage.graph.size() <= tangle_room
    and 0 <= to <= buffer_size - tangle_room
  proved require 0 <= first_code <= end_code <= one_byte and @queue[first_code..end_code] == objects
  claim never panics
  claim terminates
  claim to <= result <= to + tangle_room
    and @out[to..result] == stage.marks(shared, root)
    and has_changed_only(@out, old @out, to, result)

  proof section_is_valid(stage, root)
  proof numbers_fit(stage.graph, stage.section(root).numbered)
  for i, id in @queue[first_code..end_code] {
    invariant @out[to..to + i] == stage.marks(shared, root)[..i]
      and has_changed_only(@out, old @out, to, to + i)

    @out[to + i] = if shared & id_bit(id) != 0 { id } else { 0 }
  }

  to + end_code - first_code
}

// Whether this is one of some runs of bytes, which all have its size.
inline fn has_run(runs: [u8], run: [u8]) -> Bool {
  claim never panics
  claim terminates
  claim if result { ends_in_runs_with(runs, run) }

  var end = runs.size
  while 0 < run.size <= end {
    if runs[end - run.size..end] == run { return true }
    end -= run.size
  }

  false
}

inline fn Tangle.header(self, root: Slot, written: Written) -> u8 {
  u8(@groups[root] + @group_count * (written.end - @fixed_end))
}

// Writes a root's section and returns where it ends.
inline fn QuickNamer.write_section(
  edit self,
  root: Slot,
  edit written: Written,
  start: Offset,
  stage: ProofOnly<Stage>,
) -> Offset {
  spec section = stage.section(root)

  proved require @is_at(stage, written, u32(1) << root)
    and start + section.bytes.size + max_node_bytes <= buffer_size
  claim never panics
  claim terminates
  claim result == start + section.bytes.size and @writer.out[start..result] == section.bytes
  claim has_changed_only(@writer.out, old @writer.out, start, result + overshoot)
  claim written.fits(stage.after(root)) and stage.graph.has_codes(@codes, section.numbered, [])
  claim every id in 0..one_byte { @codes[id] == (old @codes)[id] or stage.reaches(root, id) }
  claim @writer.queue[old written.end..written.end] == section.numbered[stage.kept.size..]

  prove has_bit(u32(1) << root, root) and stage.set(u32(1) << root)[root]
  proof probe_is_short(stage, @sketch.nodes, root, none)
  proof section_is_valid(stage, root)
  proof reach_tells(@tangle, stage, written, root)
  @writer.out[start] = @tangle.header(root, written)
  var walk = Walk { at: start + 1, next: written.end, end: written.end }
  proof trail_can_begin(stage, stage.set(u32(1) << root), root, @codes, @writer.queue, walk)
  spec trail = stage.trail(root)
  @writer.write_root(edit @codes, edit walk, @sketch.roots[root], proof_only(trail))
  @writer.write_nodes(
    @sketch.nodes,
    edit @codes,
    edit walk,
    proof_only(trail.with_link(stage.graph.target(root))),
  )
  written = Written { unwritten: written.unwritten & ~@tangle.reach[root], end: walk.end }
  walk.at
}

// The same, for a root that reaches nothing new.
inline fn QuickNamer.write_bare_section(
  edit self,
  root: Slot,
  written: Written,
  start: Offset,
  stage: ProofOnly<Stage>,
) -> Offset {
  proved require @is_at(stage, written, u32(1) << root)
    and start + 2 <= buffer_size
    and not meet(@tangle.reach[root], written.unwritten)
  claim never panics
  claim result == start + 2 and @writer.out[start..result] == stage.section(root).bytes
  claim has_changed_only(@writer.out, old @writer.out, start, result)

  prove has_bit(u32(1) << root, root)
  proof probe_is_short(stage, @sketch.nodes, root, none)
  proof reach_tells(@tangle, stage, written, root)
  proof target_is_reached_first(stage, root)
  proof numbers_fit(stage.graph, stage.kept)
  prove not stage.reaches(root, stage.graph.target(root))
  prove stage.section(root).bytes == [@tangle.header(root, written), @codes[@sketch.roots[root]]]
  @writer.out[start] = @tangle.header(root, written)
  @writer.out[start + 1] = @codes[@sketch.roots[root]]
  start + 2
}
