// Surveys a tangle, which is a small heap whose interchangeable roots may share objects. Each set
// of roots or objects is kept in one word. quick_order.stet then searches for the roots' order.
part of heapname

type Tangle {
  // For each root, all that it reaches, and its lead: its group, and then its object's kind and
  // first few bytes of values. Roots with different leads have sections in the same order.
  reach: [IdSet; max_roots] = [0; max_roots],
  leads: [Int; max_roots] = [0; max_roots],

  // The least probe so far, with each object at its code, and the codes of the one in progress.
  least: [ProbeStep; one_byte] = [ProbeStep {}; one_byte],
  probe_codes: Codes = [0; one_byte],

  groups: [u8; max_roots] = [0; max_roots],
  group_count: u8 = 0,
  root_count: Int = 0,
  fixed_end: Int = 0,

  // The most bytes that the roots' sections can take, with a block to spare.
  sections_room: Offset = 0,
}

// What a section may refer to: every object but the unwritten ones, by the codes below `end`.
type Written { unwritten: IdSet, end: Int }

// Returns the name's size, or none if the heap has too many objects or its search is too deep.
inline fn QuickNamer.write_tangle(
  edit self,
  small: SketchLayout,
  fixed: Walk,
  graph: ProofOnly<Graph>,
) -> Size? {
  proved require small.fits(graph.plan) and @has_fixed_part(graph, fixed)
  claim never panics except ["deep recursion"]
  claim terminates
  claim has_changed_only(@writer.out, old @writer.out, 0, scratch_end)
  claim if result is some(size) { size <= scratch_end and @writer.out[..size] == graph.name() }

  count = Int(@sketch.last_id) + 1
  if count > tangle_room or count * small.group_count > one_byte { return none }

  written = @survey(small, fixed, graph)
  spec stage = graph.first_stage()
  proof first_headers_are_short(graph, small)
  size = try @write_roots(
    small.loose_roots,
    written,
    fixed.at,
    fixed.at + @tangle.sections_room,
    proof_only(stage),
  )
  size
}

// Sets the tangle up for the sketch, and returns what the fixed part has written.
inline fn QuickNamer.survey(
  edit self,
  small: SketchLayout,
  fixed: Walk,
  graph: ProofOnly<Graph>,
) -> Written {
  proved require small.fits(graph.plan) and @has_fixed_part(graph, fixed)
  proved require graph.size() <= tangle_room and graph.size() * graph.plan.groups.size <= one_byte
  claim never panics
  claim terminates
  claim @is_at(graph.first_stage(), result, small.loose_roots)

  proof first_headers_are_short(graph, small)
  proof every_object_is_a_region(graph)
  edit tangle = @tangle
  (tangle.groups, tangle.group_count) = (small.groups, small.group_count)
  (tangle.root_count, tangle.fixed_end) = (small.root_count, fixed.end)
  tangle.sections_room =
    (Int(@sketch.last_id) + 1) * max_node_bytes + 2 * small.root_count + block_size

  for root in set_bits(small.loose_roots) {
    invariant are_among(_rest.rest, small.loose_roots)
    invariant every done in 0..max_roots {
      if has_bit(small.loose_roots, done) and not has_bit(_rest.rest, done) {
        graph.has_lead(done, tangle.leads[done])
      }
    }

    id = @sketch.roots[root]
    proof lead_is_made(graph, @sketch.nodes, root, small.groups[root], @codes)
    lead = (u64(small.groups[root]) << 56) | (u64(@codes[id]) << 48)
    tangle.leads[root] = Int(lead | (@sketch.nodes[id].values.swap_bytes() >> 16))
  }

  for first in 0..small.root_count by 4 {
    invariant every root in 0..min(first, small.root_count) {
      graph.has_reach(root, tangle.reach[root])
    }

    @sketch.find_reach(first, edit tangle.reach, graph)
  }

  unwritten = masks.bitmask_x64(id => @codes[id] >= unmentioned)
  prove every id in 0..64 { has_bit(unwritten, id) == (@codes[id] >= unmentioned) }
  proof numbers_fit(graph, graph.first_stage().kept)
  prove tangle.fits(graph)
  prove Written { unwritten, end: fixed.end }.fits(graph.first_stage())
  prove graph.first_stage().has_codes(@codes, graph.loose_roots())
  Written { unwritten, end: fixed.end }
}
