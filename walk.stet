// The copier's inner loop, for a sketch.
//
// It branches on whether each link leads somewhere new. A version with no branches was a quarter
// slower, since there each link has to wait for the one before.
part of heapname

// The name is at the start of the buffer, and parts that are still to be sorted come after it.
const region_size = max_name_size + block_size
const scratch_end = 4 * region_size
const buffer_size = scratch_end + region_size

type Offset = Int where 0 <= it <= buffer_size

type Writer {
  out: [u8; buffer_size] = [0; buffer_size],

  // The objects that have been mentioned, each at its code.
  queue: [Id; one_byte + max_links] = [0; one_byte + max_links],
}

// How far a walk through the objects has got. Those with codes from `next` to `end` have been
// mentioned but not written, and `at` is the place in the output.
type Walk { at: Int, next: Int, end: Int }

inline fn Writer.write_root(edit self, edit codes: Codes, edit walk: Walk, id: Id) {
  code = @mention(edit codes, edit walk, id)
  @out[walk.at] = code
  walk.at += 1
}

// Writes the next object in the queue.
inline fn Writer.write_node(edit self, nodes: [Node], edit codes: Codes, edit walk: Walk) {
  require 0 <= walk.at <= buffer_size - max_node_bytes, 0 <= walk.next < walk.end <= one_byte

  node = nodes[@queue[walk.next]]
  walk.next += 1
  @out.store_le64(walk.at, node.values)
  walk.at += node.value_size
  for i in 0..max_links {
    if i >= node.link_count { break }
    code = @mention(edit codes, edit walk, node.link(i))
    @out[walk.at + i] = code
  }

  walk.at += node.link_count
}

// Returns the byte for a link. A new object joins the queue, and its place there becomes its code.
inline fn Writer.mention(edit self, edit codes: Codes, edit walk: Walk, id: Id) -> u8 {
  code = codes[id]
  if code < unmentioned { return code }

  codes[id] = u8(walk.end)
  @queue[walk.end] = id
  walk.end += 1
  code - unmentioned
}
