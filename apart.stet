// Writes a small heap's interchangeable roots when they share nothing but the fixed roots' objects.
part of heapname

// For each object that a section has taken, the section's root plus one, and the object's code.
type Taken { by: [u8; one_byte] = [0; one_byte], codes: Codes = [0; one_byte] }

// Returns the name's size, or none if two of the roots share an object.
inline fn QuickNamer.write_apart(edit self, small: SketchLayout, fixed: Walk) -> Size? {
  var taken = Taken {}, at = region_size
  for root in set_bits(small.loose_roots) {
    end = try @write_alone(edit taken, root, small.groups[root], at, fixed.end)
    @parts.put(root, at, end)
    at = end
  }

  @parts.make_keys(small.loose_roots, @writer.out)
  @parts.join(small.loose_roots, small.root_count, edit @writer.out, fixed.at)
}

// Writes a root's section and returns where it ends, or none if another has taken one of its
// objects.
//
// Unlike `write_nodes`, this branches on each link. Such sections are usually chains, where
// guessing is faster than waiting for each link to be looked up.
inline fn QuickNamer.write_alone(
  edit self,
  edit taken: Taken,
  root: Slot,
  group: u8,
  start: Offset,
  first_code: Int,
) -> Offset? {
  @writer.out[start] = group
  var at = start + 1, next = first_code, end = first_code
  var links = u64(@sketch.roots[root]), links_end = at + 1
  loop {
    while at < links_end {
      id = first_link(links)
      var code = @codes[id]
      if code >= unmentioned {
        if taken.by[id] == 0 {
          taken.by[id] = u8(root + 1)
          taken.codes[id] = u8(end)
          @writer.queue[end] = id
          end += 1
          code &= ~unmentioned
        } else if taken.by[id] == root + 1 {
          code = taken.codes[id]
        } else {
          return none
        }
      }

      @writer.out[at] = code
      at += 1
      links >>= 8
    }

    if next == end { return at }

    node = @sketch.nodes[@writer.queue[next]]
    next += 1
    @writer.out.store_le64(at, node.values)
    at += node.value_size
    (links, links_end) = (node.links, at + node.link_count)
  }
}
