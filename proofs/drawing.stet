// A sketch stands for a graph whose objects are its ids, and its walk writes that graph's drafts.
part of heapname

// Whether a set has just the ids of a word's first few links.
spec fn are_targets(targets: u64, links: u64, count: Int) -> Bool {
  every bit in 0..64 {
    has_bit(targets, bit)
      == any i in 0..min(count, max_links) { byte_of(links, i) % tangle_room == bit }
  }
}

proof fn one_more_target(targets: u64, links: u64, count: Int, id: Id) {
  spec more = links | (u64(id) <<% (8 * count))

  require 0 <= count < max_links, are_targets(targets, links, count), byte_of(links, count) == 0

  claim are_targets(targets | id_bit(id), more, count + 1)

  prove every i in 0..max_links {
    byte_of(more, i) == (byte_of(links, i) | (if i == count { id } else { 0 }))
  } by bits

  prove every bit in 0..64 {
    has_bit(targets | id_bit(id), bit) == (has_bit(targets, bit) or bit == id % tangle_room)
  }

  prove byte_of(more, count) == id
}

spec fn Node.link_list(self) -> List<Int> {
  range_list(0, @link_count).map(i => Int(byte_of(@links, min(max(i, 0), 7))))
}

spec fn Sketch.position(self, heap: ObjectHeap) -> Position {
  Position {
    items: range_list(0, @last_id + 1).map(id => Item {
      ..heap.graph().item(@source(id)),
      links: (@nodes.get(id) else Node {}).link_list(),
    }),
    roots: range_list(0, heap.roots.size).map(root => Int(@roots.get(root) else 0)),
  }
}

spec fn Sketch.graph(self, heap: ObjectHeap) -> Graph {
  opaque

  if @position(heap).is_valid(heap.layout.plan()) {
    Graph { plan: heap.layout.plan(), position: @position(heap) }
  } else {
    heap.graph()
  }
}

spec fn Graph.size(self) -> Int { @position.items.size }
spec fn Graph.first_code(self) -> Int { 1 + @plan.kinds.size }

// Every code takes one byte.
spec fn Graph.is_drawn_by(self, nodes: [Node]) -> Bool {
  @plan.kinds.size + @size() <= one_byte
    and nodes.size == one_byte
    and every id, item in @position.items {
      nodes[id].value_size == encoded(item.values).size
        and packs(nodes[id].values, encoded(item.values))
        and nodes[id].link_count == item.links.size
        and every i, link in item.links { byte_of(nodes[id].links, i) == link }
    }
}

spec fn Sketch.shows(self, graph: Graph) -> Bool {
  graph.plan == @plan
    and graph.size() == @last_id + 1
    and graph.is_drawn_by(@nodes)
    and graph.root_count() <= max_roots
    and (every root in 0..graph.root_count() { @roots[root] == graph.target(root) })
    and every id in 1..graph.size() { @first_codes[id] == unmentioned + 1 + graph.item(id).kind }
}

// Only the objects that are listed as changed aren't as they were restored.
spec fn Sketch.has_kept_the_rest(self, graph: Graph) -> Bool {
  @reading.items.size <= graph.size() and every id in 1..min(@reading.items.size, one_byte) {
    @changed[..@changed_count].has(u8(id)) or graph.item(id) == @reading.items[id]
  }
}

proof fn sketch_is_the_heap(sketch: Sketch, heap: ObjectHeap, small: SketchLayout) {
  spec graph = sketch.graph(heap)

  require sketch.is_sketch_of(heap, small), sketch.mirrors(heap), sketch.has_listed_changes(heap)

  claim sketch.shows(graph) and sketch.has_kept_the_rest(graph)
  claim graph.name() == heap.graph().name()

  position = sketch.position(heap)
  prove position.items[0] == Item {}
  prove every id in 1..position.items.size {
    sketch.is_drawn(heap.position(), id)
      and position.items[id].fits(sketch.plan, position.items.size)
  }

  prove position.is_valid(sketch.plan)
  unfold sketch.graph(heap)
  prove sketch.shows(graph)
  prove every id in 1..sketch.reading.items.size {
    heap.differences[id] != 0 or graph.item(id) == sketch.reading.items[id]
  } by {
    unmarked_is_unchanged(heap, sketch.reading.position(sketch.plan), id)
    prove heap.differences[id] != 0 or graph.item(id).links == sketch.reading.items[id].links
  }

  objects = Pairing {
    to: range_list(0, graph.size()).map(id => sketch.source(id)),
    back: range_list(0, heap.objects.size).map(index => if index <= sketch.last_restored {
      index
    } else {
      Int(sketch.ids.get(index) else 0)
    }),
  }

  prove every id in 0..graph.size() { objects.pairs(id, sketch.source(id)) }
  prove every id in 0..graph.size() {
    objects.pairs_items(graph.item(id), heap.graph().item(sketch.source(id)))
  }

  roots = range_list(0, graph.root_count())
  names_are_alike(Match { objects, roots: Pairing { to: roots, back: roots } }, graph, heap.graph())
}

// Each numbered object has its number's code, and any other in the region has its first code.
spec fn Graph.has_codes(self, codes: [u8], numbered: [Int], region: [Int]) -> Bool {
  codes.size == one_byte
    and codes[0] == 0
    and (every number, id in numbered { 0 < id < one_byte and codes[id] == @first_code() + number })
    and every id in region {
      if 0 < id < one_byte and not numbered.has(id) {
        codes[id] == unmentioned + 1 + @item(id).kind
      }
    }
}

// A walk of the sketch, and its draft. The queue has its objects from number `base` on, and it
// stays within `region`.
spec data Trail { graph: Graph, draft: Draft, base: Int, region: List<Int> }

spec fn Trail.is_queued(self, queue: [u8], codes: [u8], walk: Walk) -> Bool {
  @graph.plan.kinds.size + @graph.size() <= one_byte
    and @graph.can_number(@draft.numbered)
    and @graph.is_closed(@region)
    and @graph.has_codes(codes, @draft.numbered, @region)
    and leads_into(@draft.numbered, @region)
    and 0 <= @base <= @draft.next <= @draft.numbered.size
    and walk.next == @graph.first_code() + @draft.next
    and walk.end == @graph.first_code() + @draft.numbered.size <= one_byte
    and every number, id in @draft.numbered {
      number < @base or queue.get(@graph.first_code() + number) == u8.wrap(id)
    }
}

spec fn Trail.is_written(self, writer: Writer, codes: [u8], walk: Walk) -> Bool {
  @is_queued(writer.queue, codes, walk)
    and @draft.bytes.size <= walk.at <= buffer_size
    and writer.out[walk.at - @draft.bytes.size..walk.at] == @draft.bytes
}

spec fn Trail.with_link(self, id: Int) -> Trail {
  Trail { ..self, draft: @draft.with_link(@graph, id) }
}

spec fn Trail.with_object(self) -> Trail { Trail { ..self, draft: @draft.with_object(@graph) } }

spec fn Trail.with_objects(self) -> Trail {
  Trail { ..self, draft: @draft.with_objects(@graph, none) }
}

// Only the objects that the draft has numbered since have new codes.
spec fn Draft.has_recoded(self, earlier: Draft, codes: [u8], earlier_codes: [u8]) -> Bool {
  codes.size == earlier_codes.size and every id, code in earlier_codes {
    codes[id] == code or @numbered.has(id) and not earlier.numbered.has(id)
  }
}

// Only the bytes in this range have changed.
spec fn has_changed_only(out: [u8], earlier: [u8], start: Int, end: Int) -> Bool {
  out.size == earlier.size
    and every at in 0..out.size { start <= at < end or out[at] == earlier[at] }
}

// A node's values are stored as a whole word, so this much after them may be overwritten.
const overshoot = max_value_bytes

proof fn node_is_short(draft: Draft, graph: Graph, nodes: [Node]) {
  require graph.is_drawn_by(nodes),
    graph.can_number(draft.numbered),
    0 <= draft.next < draft.numbered.size
  claim draft.with_object(graph).bytes.size
    == draft.bytes.size
      + nodes[draft.numbered[draft.next]].value_size
      + nodes[draft.numbered[draft.next]].link_count

  item = graph.item(draft.numbered[draft.next])
  links_are_short(
    Draft { ..draft, bytes: draft.bytes + encoded(item.values), next: draft.next + 1 },
    graph,
    item.links,
  )
}

proof fn links_are_short(draft: Draft, graph: Graph, links: [Int]) {
  require graph.plan.kinds.size + graph.size() <= one_byte,
    graph.can_number(draft.numbered),
    are_below(links, graph.size())
  claim draft.with_links(graph, links).bytes.size == draft.bytes.size + links.size
  decreases links.size

  if links.size > 0 {
    numbers_fit(graph, draft.numbered)
    links_are_short(draft.with_link(graph, links[0]), graph, links[1..])
  }
}

proof fn objects_are_short(draft: Draft, graph: Graph, nodes: [Node], limit: Int?) {
  spec later = draft.with_objects(graph, limit)

  require graph.is_drawn_by(nodes), draft.is_valid(graph)

  claim later.bytes.size <= draft.bytes.size + max_node_bytes * (later.next - draft.next)
    and later.next < graph.size()

  decreases graph.size() - draft.next

  numbers_fit(graph, draft.numbered)
  if not draft.is_complete() {
    object_is_followed(draft, graph)
    node_is_short(draft, graph, nodes)
    objects_are_short(draft.with_object(graph), graph, nodes, limit)
  }
}

proof fn stored_values_are_packed(out: [u8], at: Int, word: u64, bytes: [u8]) {
  require 0 <= at, at + 8 <= out.size, out.load_le64(at) == word, packs(word, bytes)
  claim out[at..at + bytes.size] == bytes
}

// The walk is on its way to the whole of the fixed part.
spec fn QuickNamer.is_in_fixed_part(self, trail: Trail, walk: Walk) -> Bool {
  @sketch.shows(trail.graph)
    and trail.is_written(@writer, @codes, walk)
    and trail.region == range_list(0, trail.graph.size())
    and trail.draft.is_valid(trail.graph)
    and trail.draft.bytes.size == walk.at
    and trail.with_objects().draft == trail.graph.fixed_part()
    and trail.graph.fixed_part().bytes.size
      <= max_roots + max_node_bytes * trail.graph.fixed_part().numbered.size
      <= max_name_size - max_roots - max_node_bytes
}

spec fn QuickNamer.has_fixed_part(self, graph: Graph, walk: Walk) -> Bool {
  @sketch.shows(graph)
    and graph.first_stage().is_valid()
    and walk.end == graph.first_code() + graph.fixed_part().numbered.size
    and 0
      <= walk.at
      <= max_roots + max_node_bytes * graph.fixed_part().numbered.size
      <= max_name_size - max_roots - max_node_bytes
    and @writer.out[..walk.at] == graph.fixed_part().bytes
    and graph.has_codes(@codes, graph.fixed_part().numbered, range_list(0, graph.size()))
}

proof fn every_object_is_a_region(graph: Graph) {
  spec region = range_list(0, graph.size())

  claim graph.is_closed(region)
    and every id in 0..graph.size() { region[id] == id and region.has(id) }

  prove every id in 0..graph.size() { region[id] == id and region.has(id) }
}
