// Names a small heap from its sketch. The bytes are exactly those that the general copier writes.
part of heapname

type QuickNamer {
  sketch: Sketch = Sketch {},
  codes: Codes = [0; one_byte],

  // The objects that have been mentioned, each at its code.
  queue: Queue = [0; one_byte + max_links],

  parts: Parts = Parts {},
  tangle: Tangle = Tangle {},

  // The name is at the start, and unsorted parts come after it.
  out: [u8; buffer_size] = [0; buffer_size],
}

const region_size = max_name_size + block_size
const buffer_size = 4 * region_size

type Queue = [Id; one_byte + max_links]

// How far a walk through the objects has got. The queue's objects from `next` to `end` have been
// mentioned but not written, and `at` is the place in the output.
type Walk { at: Int, next: Int, end: Int }

// Writes the heap's name and returns its size, or none if it needs the general copier.
simd fn QuickNamer.write_name(edit self, heap: ObjectHeap) -> Size? {
  small = heap.layout.sketch else return none
  if not @sketch.is_origin_of(heap, small) { return none }

  match small.width {
    :one => @write_sketch<1>(heap, small)
    :two => @write_sketch<2>(heap, small)
    :three => @write_sketch<3>(heap, small)
    :four => @write_sketch<4>(heap, small)
    :eight => @write_sketch<8>(heap, small)
  }
}

inline fn QuickNamer.write_sketch<width>(
  edit self,
  heap: ObjectHeap,
  small: SketchLayout,
) -> Size? {
  if not @sketch.update<width>(heap, small) { return none }

  layout = heap.layout
  @codes = @sketch.first_codes
  first_code = 1 + layout.kinds.size
  var walk = Walk { at: 0, next: first_code, end: first_code }
  for root in layout.fixed_roots { @write_link(edit walk, @sketch.roots[root]) }
  @write_nodes<width>(edit walk)
  if @sketch.was_apart and @write_apart(small, walk) is some(size) { return size }
  @write_tangle<width>(small, walk)
}

inline fn QuickNamer.write_link(edit self, edit walk: Walk, id: Id) {
  @out[walk.at] = mention(edit @codes, edit @queue, edit walk.end, id)
  walk.at += 1
}

// Writes the objects that have been mentioned, and all the new ones that they lead to.
inline fn QuickNamer.write_nodes<width>(edit self, edit walk: Walk) {
  while walk.next < walk.end {
    node = @sketch.nodes[@queue[walk.next]]
    edit bytes = @out[walk.at..walk.at + max_node_bytes]
    bytes.store_le64(0, node.values)
    if walk.end > one_byte { panic("a code needs more than one byte") }
    for i in 0..width {
      bytes[Int(node.value_size) + i] =
        mention(edit @codes, edit @queue, edit walk.end, node.link(i))
    }

    walk.at += node.size
    walk.next += 1
  }
}

// Returns the byte for a link. A new object joins the queue, and its place there becomes its code.
// Whether it's new can't be predicted, so both cases take the same steps.
inline fn mention(edit codes: Codes, edit queue: Queue, edit end: Int, id: Id) -> u8 {
  code = codes[id]
  codes[id] = min(code, u8(end))
  queue[end] = id
  end += Int(code >> 7)
  code & ~unmentioned
}
