// Names a small heap from its sketch. The bytes are exactly those that the general copier writes.
part of heapname

type QuickNamer {
  sketch: Sketch = Sketch {},
  boards: Boards = Boards {},
  codes: Codes = [0; one_byte],
  writer: Writer = Writer {},
  tangle: Tangle = Tangle {},
  parts: Parts = Parts {},

  // The objects in each root's section, while its cluster is being weighed.
  reached: List<List<Size>> = [],

  // The slots of `parts` that have their root's restored section.
  reusable: RootSet = 0,

  // How many bytes the last name has, and how many of those come before its sections.
  name_size: Int where 0 <= it <= scratch_end = 0,
  fixed_size: Size = 0,
}
  claim @sketch.signature.size == 0 or @sketch.signature == @sketch.plan.signature()
  claim @sketch.plan.is_valid() and @boards.are_valid(@sketch.plan)
  claim if @sketch.last_restored > 0 and @boards.current is some(place) {
    @boards.known[place].reading.items.is_prefix_of(@sketch.reading.items)
  }
  claim if @sketch.last_restored > 0 { @sketch.is_restored() and @sketch.keeps_originals() }

// Returns false, and leaves the heap alone, if the name needs the general reader.
simd fn QuickNamer.restore(edit self, name: [u8], edit heap: ObjectHeap) -> Bool {
  proved require @can_reuse()
  claim never panics
  claim terminates
  claim @can_reuse()
  claim if result { heap.was_restored_from(name, old heap) } else { identical(heap, old heap) }

  small = heap.layout.sketch else return false

  // A search may go back to a position by restoring it after each of its moves.
  if heap.origin.name == name and @sketch.is_origin_of(heap) {
    proof signature_is_unique(@sketch.plan, heap.layout.plan())
    @sketch.rewind(edit heap)
    return true
  }

  if name.size > max_name_size { return false }
  @sketch.begin_reading(name)
  if @sketch.signature != heap.layout.signature {
    @sketch.signature = heap.layout.signature
    @sketch.plan = proof_only(heap.layout.plan())
    @boards = Boards {}
  }

  proof signature_is_unique(@sketch.plan, heap.layout.plan())
  @boards.look_up(name)
  if @boards.current is some(place) {
    board = @boards.known[place]
    fixed = @sketch.load_board(board)
    if not @sketch.read_sections(heap.layout, small, fixed) { return false }
    @sketch.fill_heap(board.objects, board.words, edit heap)
  } else {
    fixed = @sketch.read_fixed_part(small) else return false
    spec reading = @sketch.reading
    if not @sketch.read_sections(heap.layout, small, fixed) { return false }
    @sketch.fill_heap([placeholder], [], edit heap)
    @boards.notice(@sketch, fixed, proof_only(reading), heap)
  }

  @keep_sections()
  true
}

// What `write_name` wrote, if it has just succeeded.
inline fn QuickNamer.name(self) -> edit [u8] { @writer.out[..@name_size] }

// Returns false if the heap needs the general copier.
simd fn QuickNamer.write_name(edit self, heap: ObjectHeap) -> Bool {
  proved require @can_reuse()
  claim never panics except ["deep recursion"]
  claim terminates
  claim @can_reuse()
  claim if result { @name() == heap.graph().name() }

  small = heap.layout.sketch else return false
  if not @sketch.is_origin_of(heap) { return false }
  proof signature_is_unique(@sketch.plan, heap.layout.plan())
  if not @sketch.update(heap, small) { return false }

  spec graph = @sketch.graph(heap)
  proof sketch_is_the_heap(@sketch, heap, small)
  fixed = @write_fixed_part(heap, small, proof_only(graph))
  @fixed_size = fixed.at
  if @sketch.was_apart and @write_apart(small, fixed, proof_only(graph)) is some(size) {
    @name_size = size
    return true
  }

  @reusable = 0
  size = @write_tangle(small, fixed, proof_only(graph)) else return false
  @name_size = size
  true
}

inline fn QuickNamer.write_fixed_part(
  edit self,
  heap: ObjectHeap,
  small: SketchLayout,
  graph: ProofOnly<Graph>,
) -> Walk {
  proved require small.fits(graph.plan)
    and @sketch.shows(graph)
    and @sketch.has_kept_the_rest(graph)
  proved require @sketch.has_listed_changes(heap) and @sketch.last_restored > 0
  claim never panics
  claim terminates
  claim @has_fixed_part(graph, result)
    and has_changed_only(@writer.out, old @writer.out, 0, region_size)

  // A plain assignment here makes the compiler copy the whole sketch first.
  for id in 0..one_byte {
    invariant every earlier in 0..id { @codes[earlier] == @sketch.first_codes[earlier] }

    @codes[id] = @sketch.first_codes[id]
  }

  first_code = 1 + small.shapes.size
  var walk = Walk { at: 0, next: first_code, end: first_code }
  spec targets = graph.fixed_targets()
  spec var trail = Trail { graph, draft: Draft {}, base: 0, region: range_list(0, graph.size()) }
  proof every_object_is_a_region(graph)
  for root in set_bits(small.fixed_roots) {
    invariant trail
      == Trail { graph, draft: trail.draft, base: 0, region: range_list(0, graph.size()) }
    invariant trail.is_written(@writer, @codes, walk)
      and trail.draft.bytes.size == walk.at
      and are_roots_left(_rest.rest, graph.plan, walk.at)
    invariant trail.draft.with_links(graph, targets[walk.at..])
      == Draft {}.with_links(graph, targets)
    invariant has_changed_only(@writer.out, old @writer.out, 0, walk.at)

    prove root == graph.plan.fixed_roots[walk.at]
    @writer.write_root(edit @codes, edit walk, @sketch.roots[root], proof_only(trail))
    spec trail = trail.with_link(@sketch.roots[root])
  }

  // A root that was left would still have its bit, and the loop wouldn't have ended.
  prove if graph.plan.fixed_roots.get(walk.at) is some(left) {
    left < 64 and graph.plan.fixed_roots[walk.at..].has(left)
  }

  prove walk.at == targets.size and trail.draft == Draft {}.with_links(graph, targets)
  proof objects_are_short(trail.draft, graph, @sketch.nodes, none)
  proof fixed_part_is_valid(graph)
  var rest: ProofOnly<Trail> = proof_only(trail)
  if @boards.current is some(place) { @write_board(place, heap, edit walk, edit rest) }
  @writer.write_nodes(@sketch.nodes, edit @codes, edit walk, rest)
  walk
}
