// What the quick code keeps true as it writes roots that share nothing.
part of heapname

// The buffer still has the restored name, and the reusable slots have their sections of it.
spec fn QuickNamer.can_reuse(self) -> Bool {
  @sketch.last_restored == 0
    or not @sketch.was_apart
    or @writer.out[restored_name_at..restored_name_at + @sketch.name_size]
        == @sketch.name[..@sketch.name_size]
      and every root in 0..max_roots {
        if has_bit(@reusable, root) {
          @has_restored_span(root)
            and is_key(@parts.keys[root], @sketch.restored_section(root), root)
        }
      }
}

spec fn QuickNamer.has_restored_span(self, root: Slot) -> Bool {
  @parts.starts[root] == restored_name_at + @sketch.sections[root].start
    and @parts.ends[root] == restored_name_at + @sketch.sections[root].end
}

// These roots have taken just what they reach, so no two of them share.
spec fn Taken.is_for(self, stage: Stage, roots: [Bool], nodes: [Node; one_byte]) -> Bool {
  (every root in @by { root == 0 or is_in(root - 1, roots) })
    and every root in 0..roots.size, id in 0..one_byte {
      if roots[root] and stage.reaches(root, id) {
        @by[id] == root + 1 and are_among(nodes[id].sections, @sections)
      }
    }
}

// The root has taken what its draft has numbered, and has noted the sections of what it has
// written.
spec fn Taken.is_taking(
  self,
  earlier: Taken,
  stage: Stage,
  root: Int,
  draft: Draft,
  nodes: [Node; one_byte],
) -> Bool {
  are_among(earlier.sections, @sections)
    and (every id in 0..one_byte {
      @by[id] == earlier.by[id] or draft.numbered.has(id) and not stage.kept.has(id)
    })
    and every number, id in draft.numbered {
      number < stage.kept.size
        or 0 < id < one_byte
          and earlier.by[id] == 0
          and @by[id] == root + 1
          and @codes[id] == stage.graph.first_code() + number
          and (number >= draft.next or are_among(nodes[id].sections, @sections))
    }
}

// The draft is partway through the root's section, with these links of an object still to write.
spec fn Stage.is_partway(
  self,
  root: Int,
  draft: Draft,
  links: [Int],
  queue: [u8],
  next: Int,
  end: Int,
) -> Bool {
  draft.with_links(@graph, links).with_objects(@graph, none) == @section(root)
    and @graph.can_number(draft.numbered)
    and are_below(links, @graph.size())
    and @kept.is_prefix_of(draft.numbered)
    and @kept.size <= draft.next <= draft.numbered.size < @graph.size()
    and next == @graph.first_code() + draft.next
    and end == @graph.first_code() + draft.numbered.size
    and every number, id in draft.numbered {
      number < @kept.size or queue.get(@graph.first_code() + number) == u8.wrap(id)
    }
}

spec fn begins_with_links(word: u64, links: [Int]) -> Bool {
  links.size <= max_links and every i, link in links { byte_of(word, i) == link }
}

proof fn shifted_links_go_on(word: u64, links: [Int]) {
  require begins_with_links(word, links), links.size > 0
  claim begins_with_links(word >> 8, links[1..]) and first_link(word) == links[0] % one_byte
}

spec fn QuickNamer.can_write_alone(self, stage: Stage) -> Bool {
  stage == stage.graph.first_stage()
    and stage.is_valid()
    and stage.has_short_headers()
    and @sketch.shows(stage.graph)
    and stage.graph.has_codes(@codes, stage.kept, range_list(0, stage.graph.size()))
}

proof fn taken_grows(
  taken: Taken,
  earlier: Taken,
  stage: Stage,
  done: [Bool],
  root: Int,
  nodes: [Node; one_byte],
) {
  require stage.is_valid(),
    earlier.is_for(stage, done, nodes),
    0 <= root < done.size,
    not done[root]
  require taken.is_taking(earlier, stage, root, stage.section(root), nodes)
  claim taken.is_for(stage, done.with_item_at(root, true), nodes)

  section_is_valid(stage, root)
}

proof fn takers_are_alone(taken: Taken, stage: Stage, roots: [Bool], nodes: [Node; one_byte]) {
  require stage.is_valid(), stage.graph.size() <= one_byte, taken.is_for(stage, roots, nodes)
  claim stage.are_alone(roots, roots)

  prove every root in 0..roots.size { stage.graph.can_number(stage.section(root).numbered) } by {
    section_is_valid(stage, root)
  }
}

proof fn all_are_alone(sketch: Sketch, graph: Graph, taken: Taken, touched: [Bool]) {
  spec stage = graph.first_stage()
  spec loose = graph.loose_roots()

  require sketch.is_updated_to(graph),
    sketch.was_apart,
    stage.is_valid(),
    taken.is_for(stage, touched, sketch.nodes),
    touched.size == loose.size
  require every root in 0..loose.size {
    touched[root] == (loose[root] and not sketch.is_untouched(root))
  }

  require every root in 0..max_roots {
    not (sketch.is_untouched(root) and has_bit(taken.sections, root))
  }

  claim stage.are_alone(loose, loose)

  takers_are_alone(taken, stage, touched, sketch.nodes)
  prove every a in 0..loose.size, b in 0..loose.size, id in 0..one_byte {
    a == b
      or not (sketch.is_untouched(a) and loose[b] and stage.reaches(a, id) and stage.reaches(b, id))
  } by {
    untouched_section_is_right(sketch, graph, a)
    if sketch.is_untouched(b) {
      untouched_section_is_right(sketch, graph, b)
    } else {
      prove sketch.history.depends(a, id) and 1 <= id < sketch.reading.items.size
      prove sketch.is_original(sketch.nodes[id], id) and has_bit(sketch.nodes[id].sections, a)
    }
  }

  prove every root in 0..loose.size { graph.can_number(stage.section(root).numbered) } by {
    section_is_valid(stage, root)
  }
}

proof fn small_graph_fits(graph: Graph, roots: [Bool]) {
  require graph.plan.kinds.size + graph.size() <= one_byte,
    graph.root_count() <= max_roots,
    roots.size == graph.root_count(),
    graph.first_stage().is_valid()
  claim max_roots
      + max_node_bytes * graph.first_stage().kept.size
      + graph.first_stage().room_for(roots)
    <= max_name_size

  room_is_limited(graph.first_stage(), roots)
  if graph.size() > 1 { prove graph.position.items[1].fits(graph.plan, graph.size()) }
}

proof fn first_headers_are_short(graph: Graph, small: SketchLayout) {
  require small.fits(graph.plan)
  claim graph.first_stage().has_short_headers()
    and mask_of(small.loose_roots, small.root_count) == graph.loose_roots()
}

proof fn taken_code_is_right(
  taken: Taken,
  earlier: Taken,
  stage: Stage,
  root: Slot,
  draft: Draft,
  nodes: [Node; one_byte],
  codes: [u8],
  id: Id,
) {
  spec graph = stage.graph

  require taken.is_taking(earlier, stage, root, draft, nodes),
    earlier.by[id] != root + 1,
    id < graph.size(),
    graph.plan.kinds.size + graph.size() <= one_byte
  require graph.has_codes(codes, stage.kept, range_list(0, graph.size())),
    graph.can_number(draft.numbered),
    stage.kept.is_prefix_of(draft.numbered)

  claim if codes[id] < unmentioned {
    draft.code(graph, id) == codes[id] and (id == no_object or draft.numbered.has(Int(id)))
  } else if taken.by[id] == 0 {
    draft.code(graph, id) == codes[id] - unmentioned
      and id != no_object
      and not draft.numbered.has(Int(id))
  } else {
    taken.by[id] != root + 1
      or draft.code(graph, id) == taken.codes[id] and draft.numbered.has(Int(id))
  }

  every_object_is_a_region(graph)
  numbers_fit(graph, draft.numbered)
  if stage.kept.find(Int(id)) is some(number) {
    prove draft.numbered[number] == id and draft.numbered.find(Int(id)) == number
  }

  if draft.numbered.find(Int(id)) is some(number) and number < stage.kept.size {
    prove stage.kept[number] == id
  }
}
