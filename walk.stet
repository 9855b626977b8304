// The copier's inner loop, for a sketch.
//
// It branches on whether each link leads somewhere new. A version with no branches was a quarter
// slower, since there each link has to wait for the one before.
part of heapname

// The name is at the start of the buffer, and parts that are still to be sorted come after it.
const region_size = max_name_size + block_size
const scratch_end = 4 * region_size
const buffer_size = scratch_end + region_size

type Offset = Int where 0 <= it <= buffer_size

type Writer {
  out: [u8; buffer_size] = [0; buffer_size],

  // The objects that have been mentioned, each at its code.
  queue: [Id; one_byte + max_links] = [0; one_byte + max_links],
}

// How far a walk through the objects has got. Those with codes from `next` to `end` have been
// mentioned but not written, and `at` is the place in the output.
type Walk { at: Int, next: Int, end: Int }

inline fn Writer.write_root(
  edit self,
  edit codes: Codes,
  edit walk: Walk,
  id: Id,
  trail: ProofOnly<Trail>,
) {
  proved require trail.is_written(self, codes, walk) and walk.at < buffer_size
  proved require id < trail.graph.size() and leads_into([id], trail.region)
  claim never panics
  claim trail.with_link(id).is_written(self, codes, walk) and walk.at == old walk.at + 1
  claim trail.with_link(id).draft.bytes.size == trail.draft.bytes.size + 1
  claim trail.with_link(id).draft.has_recoded(trail.draft, codes, old codes)
  claim has_changed_only(@out, old @out, old walk.at, walk.at)

  code = @mention(edit codes, edit walk, id, trail)
  @out[walk.at] = code
  walk.at += 1
}

// Writes the objects in the queue, and all the new ones that they lead to.
inline fn Writer.write_nodes(
  edit self,
  nodes: [Node],
  edit codes: Codes,
  edit walk: Walk,
  trail: ProofOnly<Trail>,
) {
  spec whole = trail.with_objects()
  spec end = old walk.at + whole.draft.bytes.size - trail.draft.bytes.size

  proved require trail.is_written(self, codes, walk)
    and trail.graph.is_drawn_by(nodes)
    and trail.draft.is_valid(trail.graph)
  proved require end + max_node_bytes <= buffer_size
  claim never panics
  claim terminates
  claim whole.is_written(self, codes, walk) and walk.at == end and walk.next == walk.end
  claim whole.draft.has_recoded(trail.draft, codes, old codes)
  claim has_changed_only(@out, old @out, old walk.at, end + overshoot)

  spec var now: Trail = trail
  while walk.next < walk.end {
    invariant now.is_written(self, codes, walk)
      and now.draft.is_valid(trail.graph)
      and now.with_objects() == whole
    invariant now.draft.grows_from(trail.draft)
      and walk.at == old walk.at + now.draft.bytes.size - trail.draft.bytes.size
    invariant now.draft.has_recoded(trail.draft, codes, old codes)
      and has_changed_only(@out, old @out, old walk.at, walk.at + overshoot)
    decreases one_byte - walk.next

    proof object_is_followed(now.draft, now.graph)
    @write_node(nodes, edit codes, edit walk, proof_only(now))
    spec now = now.with_object()
  }
}

// Writes the next object in the queue.
inline fn Writer.write_node(
  edit self,
  nodes: [Node],
  edit codes: Codes,
  edit walk: Walk,
  trail: ProofOnly<Trail>,
) {
  spec later = trail.with_object()

  require 0 <= walk.at <= buffer_size - max_node_bytes, 0 <= walk.next < walk.end <= one_byte
  proved require trail.is_written(self, codes, walk) and trail.graph.is_drawn_by(nodes)
  claim never panics
  claim later.is_written(self, codes, walk)
    and walk.at == old walk.at + later.draft.bytes.size - trail.draft.bytes.size
  claim later.draft.has_recoded(trail.draft, codes, old codes)
  claim has_changed_only(@out, old @out, old walk.at, walk.at + overshoot)

  spec item = trail.graph.item(trail.draft.numbered[trail.draft.next])
  prove @queue[walk.next] == trail.draft.numbered[trail.draft.next]
    and leads_into(item.links, trail.region)
  node = nodes[@queue[walk.next]]
  walk.next += 1
  @out.store_le64(walk.at, node.values)
  proof stored_values_are_packed(@out, walk.at, node.values, encoded(item.values))
  walk.at += node.value_size
  spec var now = Trail {
    ..trail,
    draft: Draft {
      ..trail.draft,
      bytes: trail.draft.bytes + encoded(item.values),
      next: trail.draft.next + 1,
    },
  }

  for i in 0..max_links {
    invariant i <= node.link_count
      and now == Trail { ..trail, draft: now.draft }
      and now.is_queued(@queue, codes, walk)
    invariant now.draft.with_links(trail.graph, item.links[i..]) == later.draft
      and now.draft.grows_from(trail.draft)
    invariant @out[old walk.at - trail.draft.bytes.size..walk.at + i] == now.draft.bytes
    invariant now.draft.has_recoded(trail.draft, codes, old codes)
      and has_changed_only(@out, old @out, old walk.at, walk.at + max(i, overshoot))

    if i >= node.link_count { break }
    code = @mention(edit codes, edit walk, node.link(i), proof_only(now))
    @out[walk.at + i] = code
    spec now = now.with_link(item.links[i])
  }

  walk.at += node.link_count
}

// Returns the byte for a link. A new object joins the queue, and its place there becomes its code.
inline fn Writer.mention(
  edit self,
  edit codes: Codes,
  edit walk: Walk,
  id: Id,
  trail: ProofOnly<Trail>,
) -> u8 {
  spec later = trail.with_link(id)

  proved require trail.is_queued(@queue, codes, walk)
    and id < trail.graph.size()
    and leads_into([id], trail.region)
  claim never panics
  claim later.is_queued(@queue, codes, walk) and later.draft.bytes == trail.draft.bytes + [result]
  claim later.draft.has_recoded(trail.draft, codes, old codes)

  proof numbers_fit(trail.graph, later.draft.numbered)
  code = codes[id]
  if code < unmentioned { return code }

  codes[id] = u8(walk.end)
  @queue[walk.end] = id
  walk.end += 1
  code - unmentioned
}
