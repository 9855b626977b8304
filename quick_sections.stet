// Writes one root's section of a small heap, at any point in the search for an order.
part of heapname

inline fn Tangle.header(self, root: Slot, written: Written) -> u8 {
  u8(@groups[root] + @group_count * (written.end - @fixed_end))
}

// Writes a root's section and returns where it ends.
inline fn QuickNamer.write_section(
  edit self,
  root: Slot,
  edit written: Written,
  start: Offset,
  stage: ProofOnly<Stage>,
) -> Offset {
  spec section = stage.section(root)

  proved require @is_at(stage, written, u32(1) << root)
    and start + section.bytes.size + max_node_bytes <= buffer_size
  claim never panics
  claim terminates
  claim result == start + section.bytes.size and @writer.out[start..result] == section.bytes
  claim has_changed_only(@writer.out, old @writer.out, start, result + overshoot)
  claim written.fits(stage.after(root)) and stage.graph.has_codes(@codes, section.numbered, [])
  claim every id in 0..one_byte { @codes[id] == (old @codes)[id] or stage.reaches(root, id) }
  claim @writer.queue[old written.end..written.end] == section.numbered[stage.kept.size..]

  prove has_bit(u32(1) << root, root) and stage.set(u32(1) << root)[root]
  proof probe_is_short(stage, @sketch.nodes, root, none)
  proof section_is_valid(stage, root)
  proof reach_tells(@tangle, stage, written, root)
  @writer.out[start] = @tangle.header(root, written)
  var walk = Walk { at: start + 1, next: written.end, end: written.end }
  proof trail_can_begin(stage, stage.set(u32(1) << root), root, @codes, @writer.queue, walk)
  spec trail = stage.trail(root)
  @writer.write_root(edit @codes, edit walk, @sketch.roots[root], proof_only(trail))
  @writer.write_nodes(
    @sketch.nodes,
    edit @codes,
    edit walk,
    proof_only(trail.with_link(stage.graph.target(root))),
  )
  written = Written { unwritten: written.unwritten & ~@tangle.reach[root], end: walk.end }
  walk.at
}

// The same, for a root that reaches nothing new.
inline fn QuickNamer.write_bare_section(
  edit self,
  root: Slot,
  written: Written,
  start: Offset,
  stage: ProofOnly<Stage>,
) -> Offset {
  proved require @is_at(stage, written, u32(1) << root)
    and start + 2 <= buffer_size
    and not meet(@tangle.reach[root], written.unwritten)
  claim never panics
  claim result == start + 2 and @writer.out[start..result] == stage.section(root).bytes
  claim has_changed_only(@writer.out, old @writer.out, start, result)

  prove has_bit(u32(1) << root, root)
  proof probe_is_short(stage, @sketch.nodes, root, none)
  proof reach_tells(@tangle, stage, written, root)
  proof target_is_reached_first(stage, root)
  proof numbers_fit(stage.graph, stage.kept)
  prove not stage.reaches(root, stage.graph.target(root))
  prove stage.section(root).bytes == [@tangle.header(root, written), @codes[@sketch.roots[root]]]
  @writer.out[start] = @tangle.header(root, written)
  @writer.out[start + 1] = @codes[@sketch.roots[root]]
  start + 2
}
