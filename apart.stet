// Writes a small heap's interchangeable roots when they share nothing but the fixed roots' objects.
// A section that no change has touched is copied from the name that was restored.
part of heapname

// Where the output buffer keeps that name.
const restored_name_at = scratch_end

// For each object that a section has taken, the section's root plus one, and the object's code.
// `sections` has the restored sections that any of those objects came from.
type Taken {
  by: [u8; one_byte] = [0; one_byte],
  codes: Codes = [0; one_byte],
  sections: RootSet = 0,
}

// Call this when the sketch has read a name.
fn QuickNamer.keep_sections(edit self) {
  claim never panics
  claim @can_reuse()

  @reusable = 0
  if @sketch.was_apart {
    size = @sketch.name_size
    @writer.out[restored_name_at..restored_name_at + size].copy_from(@sketch.name[..size])
  }
}

// Returns the name's size, or none if two of the roots share an object.
inline fn QuickNamer.write_apart(
  edit self,
  small: SketchLayout,
  fixed: Walk,
  graph: ProofOnly<Graph>,
) -> Size? {
  proved require small.fits(graph.plan)
    and @has_fixed_part(graph, fixed)
    and @sketch.is_updated_to(graph)
  proved require @sketch.last_restored > 0 and @sketch.was_apart and @can_reuse()
  claim never panics
  claim terminates
  claim if result is some(size) {
    size <= scratch_end and @writer.out[..size] == graph.name() and @can_reuse()
  } else {
    has_changed_only(@writer.out, old @writer.out, region_size, scratch_end)
  }

  spec stage = graph.first_stage()
  spec loose = graph.loose_roots()
  proof first_headers_are_short(graph, small)
  untouched = small.loose_roots & ~@sketch.touched_roots
  stale = small.loose_roots & ~(untouched & @reusable)
  prove every root in 0..max_roots { has_bit(untouched, root) == @sketch.is_untouched(root) }
  spec touched = small.loose_roots & ~untouched
  var taken = Taken {}, at = region_size
  spec var done: List<Bool> = loose.map(_ => false)
  proof no_parts_join_to_nothing(stage.sections_of(done))
  for root in set_bits(small.loose_roots & ~untouched) {
    invariant are_among(_rest.rest, touched) and done.size == loose.size
    invariant every other in 0..done.size {
      done[other] == (has_bit(touched, other) and not has_bit(_rest.rest, other))
    }

    invariant taken.is_for(stage, done, @sketch.nodes)
      and at == region_size + stage.sections_of(done).total()
    invariant every other in 0..done.size {
      if done[other] {
        @parts.holds(other, stage.section(other).bytes, @writer.out, region_size)
          and @parts.ends[other] <= at
      }
    }

    invariant @parts.differ_only_in(old @parts, touched)
      and has_changed_only(@writer.out, old @writer.out, region_size, scratch_end)

    proof takers_are_alone(taken, stage, done, @sketch.nodes)
    proof lone_sections_fit(stage, @sketch.nodes, done)
    proof small_graph_fits(graph, done)
    proof probe_is_short(stage, @sketch.nodes, root, none)
    spec earlier = taken
    end = try @write_alone(edit taken, root, small.groups[root], at, fixed.end, proof_only(stage))
    proof taken_grows(taken, earlier, stage, done, root, @sketch.nodes)
    proof one_more_section(stage, done.with_item_at(root, true), root)
    prove without_root(done.with_item_at(root, true), root) == done
    spec done = done.with_item_at(root, true)
    @parts.put(root, at, end)
    at = end
  }

  if taken.sections & untouched != 0 { return none }

  prove every root in 0..max_roots { not has_bit(taken.sections & untouched, root) }
  proof all_are_alone(@sketch, graph, taken, done)
  spec contents = stage.sections_of(loose)
  spec written = @parts
  for root in set_bits(stale & untouched) {
    invariant are_among(_rest.rest, stale & untouched)
      and @parts.differ_only_in(written, stale & untouched)
    invariant every other in 0..max_roots {
      if has_bit(stale & untouched, other) and not has_bit(_rest.rest, other) {
        @has_restored_span(other)
      }
    }

    Span { start, end } = @sketch.sections[root]
    @parts.put(root, restored_name_at + start, restored_name_at + end)
  }

  prove every root in 0..max_roots {
    if has_bit(untouched, root) {
      @has_restored_span(root)
        and contents.part(root) == @sketch.restored_section(root)
        and @parts.holds(root, contents.part(root), @writer.out, region_size)
    }
  } by {
    untouched_section_is_right(@sketch, graph, root)
    probe_is_short(stage, @sketch.nodes, root, none)
  }

  prove @parts.hold(small.loose_roots, contents, @writer.out, region_size)
  proof lone_sections_fit(stage, @sketch.nodes, loose)
  proof small_graph_fits(graph, loose)
  proof lone_sections_are_the_name(stage, loose)
  @parts.make_keys(stale, @writer.out, proof_only(contents))
  @reusable = untouched
  size = @parts.join(
    small.loose_roots,
    small.root_count,
    edit @writer.out,
    fixed.at,
    proof_only(contents),
  )
  prove @writer.out[..fixed.at] == graph.fixed_part().bytes
  size
}

// Writes a root's section and returns where it ends, or none if another has taken one of its
// objects.
//
// This has its own version of the loop in `Writer.write_nodes`, for speed. It takes each object as
// it meets it, and leaves `codes` alone. With the writer's loop, that needs a second pass, which
// made collecting 20 to 30% slower when the changed sections were long.
inline fn QuickNamer.write_alone(
  edit self,
  edit taken: Taken,
  root: Slot,
  group: u8,
  start: Offset,
  first_code: Int,
  stage: ProofOnly<Stage>,
) -> Offset? {
  spec graph = stage.graph
  spec section = stage.section(root)
  spec limit = start + section.bytes.size + max_node_bytes

  proved require @can_write_alone(stage)
    and group == graph.group(root)
    and first_code == graph.first_code() + stage.kept.size
  proved require limit <= buffer_size and every taker in taken.by { taker != root + 1 }
  claim never panics
  claim terminates
  claim has_changed_only(@writer.out, old @writer.out, start, limit)
  claim if result is some(end) {
    start <= end
      and @writer.out[start..end] == section.bytes
      and taken.is_taking(old taken, stage, root, section, @sketch.nodes)
  }

  proof probe_is_short(stage, @sketch.nodes, root, none)
  spec var draft = Draft { bytes: [group], numbered: stage.kept, next: stage.kept.size }
  spec var waiting: List<Int> = [graph.target(root)]
  @writer.out[start] = group
  var at = start + 1, next = first_code, end = first_code
  var links = u64(@sketch.roots[root]), links_end = at + 1
  loop {
    invariant stage.is_partway(root, draft, waiting, @writer.queue, next, end)
      and taken.is_taking(old taken, stage, root, draft, @sketch.nodes)
    invariant at == start + draft.bytes.size
      and @writer.out[start..at] == draft.bytes
      and has_changed_only(@writer.out, old @writer.out, start, limit)
    invariant begins_with_links(links, waiting) and links_end == at + waiting.size
    decreases one_byte - next

    while at < links_end {
      invariant stage.is_partway(root, draft, waiting, @writer.queue, next, end)
        and taken.is_taking(old taken, stage, root, draft, @sketch.nodes)
      invariant at == start + draft.bytes.size
        and @writer.out[start..at] == draft.bytes
        and has_changed_only(@writer.out, old @writer.out, start, limit)
      invariant begins_with_links(links, waiting) and links_end == at + waiting.size

      proof shifted_links_go_on(links, waiting)
      id = first_link(links)
      spec later = draft.with_link(graph, id)
      prove id == waiting[0]
        and later.with_links(graph, waiting[1..]).with_objects(graph, none) == section
      proof numbers_fit(graph, later.numbered)
      proof taken_code_is_right(taken, old taken, stage, root, draft, @sketch.nodes, @codes, id)
      var code = @codes[id]
      if code >= unmentioned {
        if taken.by[id] == 0 {
          taken.by[id] = u8(root + 1)
          taken.codes[id] = u8(end)
          @writer.queue[end] = id
          end += 1
          code -= unmentioned
        } else if taken.by[id] == root + 1 {
          code = taken.codes[id]
        } else {
          return none
        }
      }

      prove code == draft.code(graph, id)
        and code < one_byte
        and later.bytes == draft.bytes + [code]
      @writer.out[at] = code
      at += 1
      links >>= 8
      spec draft = later
      spec waiting = waiting[1..]
    }

    if next == end { return at }

    spec item = graph.item(draft.numbered[draft.next])
    prove @writer.queue[next] == draft.numbered[draft.next]
      and draft.with_object(graph).with_objects(graph, none) == section
    prove draft.bytes.size <= section.bytes.size
    node = @sketch.nodes[@writer.queue[next]]
    next += 1
    taken.sections |= node.sections
    @writer.out.store_le64(at, node.values)
    proof stored_values_are_packed(@writer.out, at, node.values, encoded(item.values))
    at += node.value_size
    (links, links_end) = (node.links, at + node.link_count)
    spec draft = Draft { ..draft, bytes: draft.bytes + encoded(item.values), next: draft.next + 1 }
    spec waiting = item.links
  }
}
