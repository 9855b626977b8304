// Names a small heap from its sketch. The bytes are exactly those that the general copier writes.
part of heapname

type QuickNamer {
  sketch: Sketch = Sketch {},
  boards: Boards = Boards {},
  codes: Codes = [0; one_byte],
  writer: Writer = Writer {},
  tangle: Tangle = Tangle {},
  parts: Parts = Parts {},

  // The slots of `parts` that have their root's restored section.
  reusable: RootSet = 0,
}
  claim @sketch.signature.size == 0 or @sketch.signature == @sketch.plan.signature()
  claim @sketch.plan.is_valid() and @boards.are_valid(@sketch.plan)
  claim if @sketch.last_restored > 0 { @sketch.is_restored() and @sketch.keeps_originals() }

// Returns false, and leaves the heap alone, if the name needs the general reader.
simd fn QuickNamer.restore(edit self, name: [u8], edit heap: ObjectHeap) -> Bool {
  claim never panics
  claim terminates
  claim if result { heap.was_restored_from(name, old heap) } else { identical(heap, old heap) }

  small = heap.layout.sketch else return false

  // A search may go back to a position by restoring it after each of its moves.
  if heap.origin.name == name and @sketch.is_origin_of(heap, small) {
    proof signature_is_unique(@sketch.plan, heap.layout.plan())
    @sketch.rewind(edit heap)
    return true
  }

  if name.size > max_name_size { return false }
  @sketch.begin_reading(name)
  if @sketch.signature != small.signature {
    @sketch.signature = small.signature
    @sketch.plan = proof_only(heap.layout.plan())
    @boards = Boards {}
  }

  proof signature_is_unique(@sketch.plan, heap.layout.plan())
  @boards.look_up(name)
  if @boards.current is some(place) {
    board = @boards.known[place]
    fixed = @sketch.load_board(board)
    if not @sketch.read_sections(heap.layout, small, fixed) { return false }
    @sketch.fill_heap(board.objects, board.words, edit heap)
  } else {
    fixed = @sketch.read_fixed_part(small) else return false
    spec reading = @sketch.reading
    if not @sketch.read_sections(heap.layout, small, fixed) { return false }
    @sketch.fill_heap([placeholder], [], edit heap)
    @boards.notice(@sketch, fixed, proof_only(reading), heap)
  }

  @keep_sections()
  true
}

// Writes the heap's name and returns its size, or none if it needs the general copier.
simd fn QuickNamer.write_name(edit self, heap: ObjectHeap) -> Size? {
  small = heap.layout.sketch else return none
  if not @sketch.is_origin_of(heap, small) { return none }
  proof signature_is_unique(@sketch.plan, heap.layout.plan())
  if not @sketch.update(heap, small) { return none }

  fixed = @write_fixed_part(heap, small)
  if @sketch.was_apart and @write_apart(small, fixed) is some(size) { return size }

  @reusable = 0
  @write_tangle(small, fixed)
}

inline fn QuickNamer.write_fixed_part(edit self, heap: ObjectHeap, small: SketchLayout) -> Walk {
  // A plain assignment here makes the compiler copy the whole sketch first.
  for id in 0..one_byte { @codes[id] = @sketch.first_codes[id] }

  first_code = 1 + small.shapes.size
  var walk = Walk { at: 0, next: first_code, end: first_code }
  for root in set_bits(small.fixed_roots) {
    @writer.write_root(edit @codes, edit walk, @sketch.roots[root])
  }

  if @boards.current is some(place) { @write_board(place, heap, edit walk) }
  while walk.next < walk.end { @writer.write_node(@sketch.nodes, edit @codes, edit walk) }
  walk
}
