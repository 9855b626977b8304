// Writes a small heap's interchangeable roots when they share nothing but the fixed roots' objects.
// A section that no change has touched is copied from the name that was restored.
part of heapname

// Where the output buffer keeps that name.
const restored_name_at = scratch_end

// For each object that a section has taken, the section's root plus one, and the object's code.
// `sections` has the restored sections that any of those objects came from.
type Taken {
  by: [u8; one_byte] = [0; one_byte],
  codes: Codes = [0; one_byte],
  sections: RootSet = 0,
}

// Call this when the sketch has read a name.
fn QuickNamer.keep_sections(edit self) {
  @reusable = 0
  if @sketch.was_apart {
    size = @sketch.name_size
    @writer.out[restored_name_at..restored_name_at + size].copy_from(@sketch.name[..size])
  }
}

// Returns the name's size, or none if two of the roots share an object.
inline fn QuickNamer.write_apart(edit self, small: SketchLayout, fixed: Walk) -> Size? {
  untouched = small.loose_roots & ~@sketch.touched_roots
  stale = small.loose_roots & ~(untouched & @reusable)
  var taken = Taken {}, at = region_size
  for root in set_bits(small.loose_roots & ~untouched) {
    end = try @write_alone(edit taken, root, small.groups[root], at, fixed.end)
    @parts.put(root, at, end)
    at = end
  }

  if taken.sections & untouched != 0 { return none }

  for root in set_bits(stale & untouched) {
    Span { start, end } = @sketch.sections[root]
    @parts.put(root, restored_name_at + start, restored_name_at + end)
  }

  @parts.make_keys(stale, @writer.out, proof_only(no_slots(0)))
  @reusable = untouched
  @parts.join(
    small.loose_roots,
    small.root_count,
    edit @writer.out,
    fixed.at,
    proof_only(no_slots(0)),
  )
}

// Writes a root's section and returns where it ends, or none if another has taken one of its
// objects.
inline fn QuickNamer.write_alone(
  edit self,
  edit taken: Taken,
  root: Slot,
  group: u8,
  start: Offset,
  first_code: Int,
) -> Offset? {
  @writer.out[start] = group
  var at = start + 1, next = first_code, end = first_code
  var links = u64(@sketch.roots[root]), links_end = at + 1
  loop {
    while at < links_end {
      id = first_link(links)
      var code = @codes[id]
      if code >= unmentioned {
        if taken.by[id] == 0 {
          taken.by[id] = u8(root + 1)
          taken.codes[id] = u8(end)
          @writer.queue[end] = id
          end += 1
          code -= unmentioned
        } else if taken.by[id] == root + 1 {
          code = taken.codes[id]
        } else {
          return none
        }
      }

      @writer.out[at] = code
      at += 1
      links >>= 8
    }

    if next == end { return at }

    node = @sketch.nodes[@writer.queue[next]]
    next += 1
    taken.sections |= node.sections
    @writer.out.store_le64(at, node.values)
    at += node.value_size
    (links, links_end) = (node.links, at + node.link_count)
  }
}
