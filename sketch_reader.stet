// Reads a small heap's name into a sketch. It gives up on anything unusual, including any damage,
// and leaves that to the general reader.
part of heapname

// The top bit of every byte, which in a value means that another byte follows.
const top_bits: u64 = 0x8080_8080_8080_8080

// How far the reading has got. The objects after `filled` have been mentioned but not read. Codes
// below `first_code` are for first mentions, and those from `end` on stand for nothing.
type Cursor { at: Int, filled: Int, last_id: Int, first_code: Int, end: Int }

// Forgets the last name, and takes a copy of this one. The reading may run on into older bytes,
// which is caught at the end.
inline fn Sketch.begin_reading(edit self, name: [u8]) {
  @last_restored = 0
  @changed_count = 0
  @name[..name.size].copy_from(name)
  @name_size = name.size
}

simd fn Sketch.read_fixed_part(edit self, small: SketchLayout) -> Cursor? {
  first_code = 1 + small.shapes.size
  var cursor = Cursor { at: 0, filled: 0, last_id: 0, first_code, end: first_code }
  for root in set_bits(small.fixed_roots) {
    if not @read_root(edit cursor, root) { return none }
  }

  if @read_nodes(small, edit cursor, small.loose_roots) { cursor } else { none }
}

// Reads the rest of the name, after its fixed part. Returns false if it gave up.
simd fn Sketch.read_sections(
  edit self,
  layout: Layout,
  small: SketchLayout,
  fixed: Cursor,
) -> Bool {
  var cursor = fixed, roots_read = [u8(0); max_roots]
  @was_apart = true
  for _ in 0..small.loose_roots.count_ones() {
    start = cursor.at
    header = @name[start]
    (group, kept) = split_header(header, small.group_count)
    if header >= one_byte or kept > cursor.end - fixed.end { return false }
    root = layout.groups[group].get(roots_read[group]) else return false

    roots_read[group] += 1
    @was_apart &= kept == 0
    (cursor.at, cursor.end) = (start + 1, fixed.end + kept)
    if not @read_root(edit cursor, root) { return false }
    if not @read_nodes(small, edit cursor, u32(1) << root) { return false }
    @sections[root] = Span { start, end: cursor.at }
  }

  if cursor.at != @name_size { return false }
  @last_restored = u8(cursor.last_id)
  true
}

// Returns a section's group, and how many numbers it keeps. One group needs no slow division.
inline fn split_header(header: u8, groups: u8) -> (Int, Int) {
  if groups == 1 { (0, header) } else { (header % groups, header / groups) }
}

inline fn Sketch.read_root(edit self, edit cursor: Cursor, root: Slot) -> Bool {
  if not has_room(cursor.first_code + cursor.last_id) { return false }

  id = @follow(edit cursor, @name[cursor.at]) else return false
  @restored_roots[root] = id
  cursor.at += 1
  true
}

// Whether another node's links can all be to new objects, and still have codes of one byte.
inline fn has_room(codes_used: Int) -> Bool { codes_used + max_links <= one_byte }

// Reads the objects that have been mentioned, and all the new ones that they lead to.
inline fn Sketch.read_nodes(
  edit self,
  small: SketchLayout,
  edit cursor: Cursor,
  sections: RootSet,
) -> Bool {
  while cursor.filled < cursor.last_id {
    if not has_room(cursor.first_code + cursor.last_id) { return false }

    // Objects of one kind often come in a run, and then needn't wait for their shapes.
    first_code = @first_codes[cursor.filled + 1]
    shape = small.shapes[kind_of(first_code)]
    loop {
      node = @read_node(shape, edit cursor, sections) else return false
      cursor.filled += 1
      @nodes[cursor.filled] = node
      if cursor.filled == cursor.last_id or not has_room(cursor.first_code + cursor.last_id) {
        break
      }

      if @first_codes[cursor.filled + 1] != first_code { break }
    }
  }

  true
}

inline fn Sketch.read_node(
  edit self,
  shape: Shape,
  edit cursor: Cursor,
  sections: RootSet,
) -> Node? {
  bytes = @name[cursor.at..cursor.at + max_node_bytes]
  var value_size = shape.value_count, values = bytes.load_le64(0) & shape.value_mask
  if values & top_bits != 0 {
    value_size = try long_value_size(bytes, shape.value_count)
    values = bytes.load_le64(0) & low_bytes(value_size)
  }

  codes = bytes.load_le64(value_size)
  cursor.at += value_size + shape.link_count
  var links = u64(0), targets: IdSet = 0
  for i in 0..max_links {
    if i >= shape.link_count { break }
    id = try @follow(edit cursor, u8.wrap(codes >> (8 * i)))
    links |= u64(id) << (8 * i)
    targets |= id_bit(id)
  }

  Node { values, links, targets, sections, value_size, link_count: shape.link_count }
}

// Returns the size of the first `count` numbers, or none if they don't fit in a node or any is
// longer than `collect` would make it.
fn long_value_size(bytes: [u8], count: ValueSize) -> ValueSize? {
  var left: Int = count
  for i in 0..max_value_bytes {
    if bytes[i] >= one_byte { continue }
    if bytes[i] == 0 and i > 0 and bytes[i - 1] >= one_byte { return none }
    left -= 1
    if left == 0 { return u8(i + 1) }
  }

  none
}

// Returns the object that a code stands for, which gets the next id if this is its first mention.
inline fn Sketch.follow(edit self, edit cursor: Cursor, code: u8) -> Id? {
  if code >= cursor.end { return none }
  if code == 0 or code >= cursor.first_code { return @numbered[code] }

  id: Id = u8(cursor.last_id + 1)
  @first_codes[id] = code | unmentioned
  @numbered[cursor.end] = id
  cursor.last_id += 1
  cursor.end += 1
  id
}

// Adds the objects and words of the nodes that were read, after any that are there already.
simd fn Sketch.expand(
  self,
  small: SketchLayout,
  edit objects: List<Object>,
  edit words: List<Int>,
) {
  first = objects.size
  count = Int(@last_restored) + 1
  var start = words.size
  objects.grow_to(count, placeholder)
  words.grow_by((count - first) * small.most_fields, 0)
  for id in first..count {
    kind = kind_of(@first_codes[id])
    shape = small.shapes[kind]
    objects[id] = Object { kind, start }
    edit fields = words[start..]
    start += shape.field_count

    var values = @nodes[id].values
    for field in shape.value_fields[..shape.value_count] { fields[field] = take_value(edit values) }
    for i in 0..max_links {
      if i >= shape.link_count { break }
      fields[shape.link_fields[i]] = @nodes[id].link(i)
    }
  }

  words.truncate(start)
}

// Decodes and removes a node's first value.
inline fn take_value(edit values: u64) -> Int {
  var number = values & 0x7f, shift = 7
  while values & 0x80 != 0 {
    values >>= 8
    number |= (values & 0x7f) << shift
    shift += 7
  }

  values >>= 8
  leb128.from_zigzag(number)
}
