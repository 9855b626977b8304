// Reads a small heap's name into a sketch. It gives up on anything unusual, including any damage,
// and leaves that to the general reader.
part of heapname

// The top bit of every byte, which in a value means that another byte follows.
const top_bits: u64 = 0x8080_8080_8080_8080

// The object that each code stands for. The codes for a first mention have `unmentioned`. Each
// section begins by filling in the ids that its objects will get, so reading a link stores nothing.
type Numbered = [u8; 2 * one_byte]

// How far the reading has got. The objects after `filled` have been mentioned but not read, and
// `end` is the first code that stands for nothing.
type Cursor { at: Int, filled: Int, last_id: Int, end: Int }

// Returns false if it gave up.
simd fn Sketch.read_name(edit self, layout: Layout, name: [u8]) -> Bool {
  small = layout.sketch else return false
  if name.size > max_name_size { return false }

  @last_restored = 0
  @changed_count = 0
  @was_apart = true
  if @signature != small.signature { @signature = small.signature }

  // The reading may run on into older bytes, which is caught at the end.
  @name[..name.size].copy_from(name)
  @name_size = name.size
  match small.width {
    :one => @read_sections<1>(layout, small)
    :two => @read_sections<2>(layout, small)
    :three => @read_sections<3>(layout, small)
    :four => @read_sections<4>(layout, small)
    :eight => @read_sections<8>(layout, small)
  }
}

inline fn Sketch.read_sections<width>(edit self, layout: Layout, small: SketchLayout) -> Bool {
  var numbered: Numbered = [unmentioned; 2 * one_byte]
  var cursor = Cursor { at: 0, filled: 0, last_id: 0, end: 1 + small.shapes.size }
  numbered[0] = 0
  number_ahead(edit numbered, cursor)
  for root in layout.fixed_roots {
    if not @read_root(small, numbered, edit cursor, root) { return false }
  }

  if not @read_nodes<width>(small, numbered, edit cursor, small.loose_roots) { return false }

  fixed_end = cursor.end
  var roots_read = [u8(0); max_roots]
  for _ in layout.fixed_roots.size..layout.root_count {
    start = cursor.at
    header = @name[start]
    (group, kept) = split_header(header, layout.groups.size)
    if header >= one_byte or kept > cursor.end - fixed_end { return false }
    root = layout.groups[group].get(roots_read[group]) else return false
    roots_read[group] += 1
    cursor.at += 1
    cursor.end = fixed_end + kept
    @was_apart &= kept == 0
    number_ahead(edit numbered, cursor)
    if not @read_root(small, numbered, edit cursor, root) { return false }
    if not @read_nodes<width>(small, numbered, edit cursor, u32(1) << root) { return false }
    @sections[root] = Span { start, end: cursor.at }
  }

  if cursor.at != @name_size { return false }
  @last_restored = u8(cursor.last_id)
  @expand<width>(small)
  true
}

inline fn number_ahead(edit numbered: Numbered, cursor: Cursor) {
  next: Id = u8(cursor.last_id + 1)
  edit ahead = numbered[cursor.end..][..one_byte]
  for i in 0..one_byte { ahead[i] = next + u8(i) }
}

// Returns a section's group, and how many numbers it keeps. One group needs no slow division.
inline fn split_header(header: u8, groups: Size) -> (Int, Int) {
  if groups == 1 { (0, header) } else { (header % groups, header / groups) }
}

inline fn Sketch.read_root(
  edit self,
  small: SketchLayout,
  numbered: Numbered,
  edit cursor: Cursor,
  root: Size,
) -> Bool {
  code = @name[cursor.at]
  if code >= cursor.end or cursor.last_id + max_links > small.room { return false }

  cursor.at += 1
  @restored_roots[root] = follow(edit @first_codes, numbered, edit cursor, code)
  true
}

// Reads the objects that have been mentioned, and all the new ones that they lead to.
inline fn Sketch.read_nodes<width>(
  edit self,
  small: SketchLayout,
  numbered: Numbered,
  edit cursor: Cursor,
  sections: RootSet,
) -> Bool {
  while cursor.filled < cursor.last_id {
    // Objects of one kind often come in a run, and then needn't wait for their shapes.
    first_code = @first_codes[cursor.filled + 1]
    shape = small.shapes[kind_of(first_code)]
    loop {
      if cursor.last_id + max_links > small.room { return false }

      cursor.filled += 1
      bytes = @name[cursor.at..][..max_node_bytes]
      var value_size = shape.value_count, values = bytes.load_le64(0) & shape.value_mask
      if values & top_bits != 0 {
        value_size = long_value_size(bytes, shape.value_count) else return false
        values = bytes.load_le64(0) & low_bytes(value_size)
      }

      codes = bytes.load_le64(value_size) & shape.link_mask
      edit node = @nodes[cursor.filled]
      (node.values, node.value_size, node.link_count) = (values, value_size, shape.link_count)
      cursor.at += value_size + shape.link_count
      var links = u64(0), targets: IdSet = 0
      for i in 0..width {
        code = u8.wrap(codes >> (8 * i))
        if code >= cursor.end { return false }
        id = follow(edit @first_codes, numbered, edit cursor, code)
        links |= u64(id) << (8 * i)
        targets |= id_bit(id)
      }

      (node.links, node.targets, node.sections) = (links, targets, sections)
      if cursor.filled == cursor.last_id or @first_codes[cursor.filled + 1] != first_code { break }
    }
  }

  true
}

// Returns the size of the first `count` numbers, or none if they don't fit in a node or any is
// longer than `collect` would make it.
inline fn long_value_size(bytes: [u8], count: ValueSize) -> ValueSize? {
  var left: Int = count
  for i in 0..max_value_bytes {
    if bytes[i] >= one_byte { continue }
    if bytes[i] == 0 and i > 0 and bytes[i - 1] >= one_byte { return none }
    left -= 1
    if left == 0 { return u8(i + 1) }
  }

  none
}

// Returns the object that a code stands for, which is the next id if this is its first mention.
// That can't be predicted, so the next id is always prepared, and only counted if it's used.
inline fn follow(edit first_codes: Codes, numbered: Numbered, edit cursor: Cursor, code: u8) -> Id {
  known = numbered[code]
  next: Id = u8(cursor.last_id + 1)
  first_codes[next] = code | unmentioned
  cursor.last_id += known >> 7
  cursor.end += known >> 7
  min(known, next)
}

// Works out the heap's objects and words from the nodes.
inline fn Sketch.expand<width>(edit self, small: SketchLayout) {
  @words[..@word_count].fill(0)
  word_room = one_byte * Int(small.most_fields) + max_fields + 1
  if @words.size < word_room { @words.grow_to(word_room, 0) }

  var start: Size = 0
  for id in 1..=Int(@last_restored) {
    kind = kind_of(@first_codes[id])
    shape = small.shapes[kind]
    node = @nodes[id]
    @objects[id] = Object { kind, start }
    edit words = @words[start..][..max_fields + 1]
    for i in 0..width { words[shape.link_fields[i]] = node.link(i) }

    var values = node.values
    for field in shape.value_fields[..small.most_values] { words[field] = take_value(edit values) }
    start += shape.field_count
  }

  @word_count = start
}

// Decodes and removes a node's first value. If there are none left, that's 0.
inline fn take_value(edit values: u64) -> Int {
  var number = values & 0x7f, shift = 7
  while values & 0x80 != 0 {
    values >>= 8
    number |= (values & 0x7f) << shift
    shift += 7
  }

  values >>= 8
  leb128.from_zigzag(number)
}
