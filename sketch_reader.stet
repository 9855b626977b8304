// Reads a small heap's name into a sketch. It gives up on anything unusual, including any damage,
// and leaves that to the general reader.
part of heapname

// The top bit of every byte, which in a value means that another byte follows.
const top_bits: u64 = 0x8080_8080_8080_8080

// How far the reading has got. The objects after `filled` have been mentioned but not read. Codes
// below `first_code` are for first mentions, and those from `end` on stand for nothing.
type Cursor { at: Int, filled: Int, last_id: Int, first_code: Int, end: Int }

// Forgets the last name, and takes a copy of this one. The reading may run on into older bytes,
// which is caught at the end.
inline fn Sketch.begin_reading(edit self, name: [u8]) {
  proved require name.size <= max_name_size
  claim @name[..@name_size] == name

  @last_restored = 0
  @changed_count = 0
  @name[..name.size].copy_from(name)
  @name_size = name.size
}

simd fn Sketch.read_fixed_part(edit self, small: SketchLayout) -> Cursor? {
  proved require @plan.is_valid() and small.fits(@plan)
  claim never panics
  claim terminates
  claim if result is some(cursor) { @has_fixed_part(cursor) }

  first_code = 1 + small.shapes.size
  var cursor = Cursor { at: 0, filled: 0, last_id: 0, first_code, end: first_code }
  @reading = proof_only(first_reading(@plan))
  spec count = @plan.fixed_roots.size
  for root in set_bits(small.fixed_roots) {
    invariant @is_in_step(cursor) and are_roots_left(_rest.rest, @plan, cursor.at)
    invariant @reading.after_links(@plan, @name, count - cursor.at)
      == first_reading(@plan).after_links(@plan, @name, count)
    invariant are_picked(@reading.links, @plan.fixed_roots[..cursor.at], @restored_roots)
    invariant cursor.filled == 0
      and @reading.values.size == 0
      and @reading.groups == first_reading(@plan).groups

    prove root == @plan.fixed_roots[cursor.at]
    if not @read_root(edit cursor, root) { return none }
  }

  prove cursor.at == count
  @reading = proof_only(Reading { ..@reading, fixed: @reading.links, links: [] })
  if @read_nodes(small, edit cursor, small.loose_roots) { cursor } else { none }
}

// Reads the rest of the name, after its fixed part. Returns false if it gave up.
simd fn Sketch.read_sections(
  edit self,
  layout: Layout,
  small: SketchLayout,
  fixed: Cursor,
) -> Bool {
  proved require @plan == layout.plan() and small.fits(@plan) and @has_fixed_part(fixed)
  claim never panics
  claim terminates
  claim if result {
    @has_read()
      and @history.fixed == old @reading
      and @reading.extends(old @reading)
      and fixed.at <= @name_size
  } else {
    @last_restored == old @last_restored
  }

  var cursor = fixed, roots_read = [u8(0); max_roots]
  @was_apart = true
  spec first = @reading
  spec count = layout.fixed_roots.size
  @history =
    proof_only(History { fixed: first, visits: range_list(0, layout.root_count).map(_ => none) })
  for done in layout.fixed_roots.size..layout.root_count {
    invariant @is_between_sections(cursor)
      and @reading.extends(first)
      and @reading.section_count() == done - count
    invariant @reading.after_sections(@plan, @name, first.numbered.size, layout.root_count - done)
      == first.after_sections(@plan, @name, first.numbered.size, layout.root_count - count)
    invariant every group, roots in @reading.groups { roots_read[group] == roots.size }
    invariant cursor.root_bytes() <= 2 * done
    invariant @history.fixed == first and @has_history() and @history.is_up_to(@reading, @plan)
    invariant every id in 1..@reading.items.size { @history.marks(@plan, @nodes[id], id) }

    spec before = @reading
    start = cursor.at
    header = @name[start]
    (group, kept) = split_header(header, small.group_count)
    if header >= one_byte or kept > cursor.end - fixed.end { return false }
    root = layout.groups[group].get(roots_read[group]) else return false

    proof number_reads_back(@name, start, header)
    roots_read[group] += 1
    @was_apart &= kept == 0
    (cursor.at, cursor.end) = (start + 1, fixed.end + kept)
    @reading = proof_only(
      Reading {
        ..@reading,
        at: cursor.at,
        numbered: @reading.numbered[..first.numbered.size + kept],
      }
    )
    if not @read_root(edit cursor, root) { return false }

    spec groups = @reading.groups.with_item_at(group, @reading.groups[group] + @reading.links)
    @reading = proof_only(Reading { ..@reading, groups, links: [] })
    prove @reading.has_filled(@plan, @restored_roots)
    if not @read_nodes(small, edit cursor, u32(1) << root) { return false }
    prove before.after_section(@plan, @name, first.numbered.size) == @reading
    @sections[root] = Span { start, end: cursor.at }
    spec visit = Visit { from: before, to: @reading }
    @history = proof_only(History { ..@history, visits: @history.visits.with_item_at(root, visit) })
    prove @has_visit(root, visit)
  }

  if cursor.at != @name_size { return false }
  proof groups_are_full(@reading.groups, @plan.groups)
  prove every root, group in @plan.root_groups {
    group == no_group or @plan.groups[group].has(root) and @history.visit(root) is not none
  }

  proof same_fixed_part(@plan, @name, @name[..@name_size], @name_size)
  proof same_sections(
    first,
    @plan,
    @name,
    @name[..@name_size],
    @name_size,
    first.numbered.size,
    layout.root_count - count,
  )
  @last_restored = u8(cursor.last_id)
  true
}

// Returns a section's group, and how many numbers it keeps. One group needs no slow division.
inline fn split_header(header: u8, groups: u8) -> (Int, Int) {
  if groups == 1 { (0, header) } else { (header % groups, header / groups) }
}

inline fn Sketch.read_root(edit self, edit cursor: Cursor, root: Slot) -> Bool {
  proved require @is_in_step(cursor) and cursor.root_bytes() <= 2 * max_roots
  claim never panics
  claim if result {
    (old @reading).after_link(@plan, @name) == @reading
      and @is_in_step(cursor)
      and cursor.at == old cursor.at + 1
      and @reading.links == old @reading.links + [Int(@restored_roots[root])]
  }

  claim every other in 0..max_roots {
    other == root or @restored_roots[other] == (old @restored_roots)[other]
  }

  if not has_room(cursor.first_code + cursor.last_id) { return false }

  id = @follow(edit cursor, @name[cursor.at]) else return false
  @restored_roots[root] = id
  true
}

// Whether another node's links can all be to new objects, and still have codes of one byte.
inline fn has_room(codes_used: Int) -> Bool { codes_used + max_links <= one_byte }

// Reads the objects that have been mentioned, and all the new ones that they lead to.
inline fn Sketch.read_nodes(
  edit self,
  small: SketchLayout,
  edit cursor: Cursor,
  sections: RootSet,
) -> Bool {
  spec expected = (old @reading).after_objects(old @plan, old @name)

  proved require small.fits(@plan) and @is_in_step(cursor) and @reading.is_between_objects()
  proved require cursor.root_bytes() <= 2 * max_roots
  claim never panics
  claim terminates
  claim if result {
    expected == @reading
      and cursor.filled == cursor.last_id
      and @has_read_nodes(cursor, old @reading, old cursor)
  }

  claim if result {
    are_marked(@nodes, old @nodes, old cursor.filled, cursor.filled, sections)
  }

  while cursor.filled < cursor.last_id {
    invariant @has_read_nodes(cursor, old @reading, old cursor)
    invariant are_marked(@nodes, old @nodes, old cursor.filled, cursor.filled, sections)
    invariant @reading.after_objects(@plan, @name) == expected
    decreases one_byte - cursor.filled

    if not has_room(cursor.first_code + cursor.last_id) { return false }

    // Objects of one kind often come in a run, and then needn't wait for their shapes.
    first_code = @first_codes[cursor.filled + 1]
    shape = small.shapes[kind_of(first_code)]
    loop {
      invariant @has_read_nodes(cursor, old @reading, old cursor)
      invariant are_marked(@nodes, old @nodes, old cursor.filled, cursor.filled, sections)
      invariant @reading.after_objects(@plan, @name) == expected
      decreases one_byte - cursor.filled

      if not @read_node(shape, edit cursor, sections) { return false }
      if cursor.filled == cursor.last_id or not has_room(cursor.first_code + cursor.last_id) {
        break
      }

      if @first_codes[cursor.filled + 1] != first_code { break }
    }
  }

  true
}

inline fn Sketch.read_node(
  edit self,
  shape: Shape,
  edit cursor: Cursor,
  sections: RootSet,
) -> Bool {
  proved require @is_in_step(cursor)
    and @reading.is_between_objects()
    and cursor.filled < cursor.last_id
  proved require shape.fits(@plan.kinds[@reading.kinds[cursor.filled + 1]])
  proved require has_room(cursor.first_code + cursor.last_id)
    and cursor.root_bytes() <= 2 * max_roots
  claim never panics
  claim terminates
  claim if result {
    (old @reading).after_object(@plan, @name) == @reading
      and @has_read_nodes(cursor, old @reading, old cursor)
      and cursor.filled == old cursor.filled + 1
  }

  claim if result {
    are_marked(@nodes, old @nodes, old cursor.filled, cursor.filled, sections)
  }

  bytes = @name[cursor.at..cursor.at + max_node_bytes]
  var value_size = shape.value_count, values = bytes.load_le64(0) & shape.value_mask
  if values & top_bits != 0 {
    value_size = long_value_size(bytes, shape.value_count) else return false
    values = bytes.load_le64(0) & low_bytes(value_size)
  } else {
    proof short_values(bytes, value_size)
  }

  proof packs_low_bytes(bytes, value_size)
  proof short_run_is_read(@reading, @name, shape.value_count, value_size)
  spec valued = @reading.after_values(@name, shape.value_count) else @reading
  @reading = proof_only(valued)

  codes = bytes.load_le64(value_size)
  cursor.at += value_size
  prove every i in 0..max_links { byte_of(codes, i) == @name[cursor.at + i] }
  var links = u64(0), targets: IdSet = 0
  for i in 0..max_links {
    invariant i <= shape.link_count and @is_in_step(cursor) and @reading.extends(valued)
    invariant @reading.after_links(@plan, @name, shape.link_count - i)
      == valued.after_links(@plan, @name, shape.link_count)
    invariant @reading.links.size == i
      and packs(links, @reading.links)
      and are_targets(targets, links, i)
    invariant @reading.values == valued.values
      and @reading.groups == valued.groups
      and @reading.items == valued.items
    invariant cursor.at == valued.at + i and cursor.last_id <= old cursor.last_id + i

    if i >= shape.link_count { break }
    spec before = @reading.links
    id = @follow(edit cursor, u8.wrap(codes >> (8 * i))) else return false
    proof packs_one_more(links, before, u64(id))
    proof one_more_target(targets, links, i, id)
    links |= u64(id) << (8 * i)
    targets |= id_bit(id)
  }

  cursor.filled += 1
  @nodes[cursor.filled] = Node {
    values,
    links,
    targets,
    sections,
    value_size,
    link_count: shape.link_count,
  }

  spec item = Item {
    kind: @reading.kinds[cursor.filled],
    values: @reading.values,
    links: @reading.links,
  }

  @reading =
    proof_only(Reading { ..@reading, items: @reading.items + [item], values: [], links: [] })
  prove @nodes[cursor.filled].shows(item)
  true
}

// Returns the size of the first `count` numbers, or none if they don't fit in a node or any is
// longer than `collect` would make it.
fn long_value_size(bytes: [u8], count: ValueSize) -> ValueSize? {
  proved require bytes.size >= max_value_bytes and count > 0
  claim never panics
  claim if result is some(size) { is_short_run(bytes[..size], count) }

  var left: Int = count
  for i in 0..max_value_bytes {
    if bytes[i] >= one_byte { continue }
    if bytes[i] == 0 and i > 0 and bytes[i - 1] >= one_byte { return none }
    left -= 1
    if left == 0 { return u8(i + 1) }
  }

  none
}

// Passes the next byte, which is `code`, and returns the object that it stands for. That gets the
// next id if this is its first mention.
inline fn Sketch.follow(edit self, edit cursor: Cursor, code: u8) -> Id? {
  proved require @is_in_step(cursor) and cursor.first_code + cursor.last_id < one_byte
  proved require cursor.at < max_name_size and code == @name[cursor.at]
  claim never panics
  claim if result is some(id) {
    (old @reading).after_link(@plan, @name) == @reading
      and @is_in_step(cursor)
      and cursor.at == old cursor.at + 1
      and @reading.links == old @reading.links + [Int(id)]
  }

  if code >= cursor.end { return none }
  proof number_reads_back(@name, cursor.at, code)
  @reading = proof_only(@reading.after_link(@plan, @name) else @reading)
  cursor.at += 1
  if code == 0 or code >= cursor.first_code { return @numbered[code] }

  id: Id = u8(cursor.last_id + 1)
  @first_codes[id] = code | unmentioned
  @numbered[cursor.end] = id
  cursor.last_id += 1
  cursor.end += 1
  id
}

// Adds the objects and words of the nodes that were read, after any that are there already.
simd fn Sketch.expand(
  self,
  small: SketchLayout,
  edit objects: List<Object>,
  edit words: List<Int>,
) {
  spec items = @reading.items

  proved require small.fits(@plan) and @has_read()
  proved require objects.size <= items.size
    and is_image(items[..objects.size], @plan.kinds, objects, words)
  claim never panics
  claim terminates
  claim is_image(items, @plan.kinds, objects, words)

  first = objects.size
  count = Int(@last_restored) + 1
  var start = words.size
  objects.grow_to(count, placeholder)
  words.grow_by((count - first) * small.most_fields, 0)
  for id in first..count {
    invariant objects.size == count
      and 0 <= start
      and start + (count - id) * small.most_fields <= words.size
    invariant is_image(items[..id], @plan.kinds, objects[..id], words[..start])
    invariant every at in start..words.size { words[at] == 0 }

    kind = kind_of(@first_codes[id])
    shape = small.shapes[kind]
    spec (earlier_objects, earlier_words) = (objects[..id], words[..start])
    objects[id] = Object { kind, start }
    @nodes[id].expand(
      shape,
      edit words[start..],
      proof_only(items[id]),
      proof_only(@plan.kinds[kind]),
    )
    spec fields = words[start..start + shape.field_count]
    start += shape.field_count
    proof image_grows(items[..=id], @plan.kinds, earlier_objects, earlier_words, fields)
    prove objects[..=id] == earlier_objects + [objects[id]]
      and words[..start] == earlier_words + fields
  }

  words.truncate(start)
}

// Stores a node's values and links in the first few words, which must be blank.
inline fn Node.expand(
  self,
  shape: Shape,
  edit fields: [Int],
  item: ProofOnly<Item>,
  kind: ProofOnly<KindLayout>,
) {
  proved require shape.fits(kind) and @shows(item) and shape.field_count <= fields.size
  proved require item.values.size == kind.values.size
    and item.links.size == kind.links.size
    and are_below(item.links, one_byte)
  claim never panics
  claim terminates
  claim are_picked(item.values, kind.values, fields) and are_picked(item.links, kind.links, fields)
  claim kind.keeps_the_rest(old fields, fields)

  var values = @values
  for i, field in shape.value_fields[..shape.value_count] {
    invariant are_picked(item.values[..i], kind.values[..i], fields)
      and kind.keeps_the_rest(old fields, fields)

    fields[field] = take_value(edit values, proof_only(Item { values: item.values[i..] }))
  }

  for i in 0..max_links {
    invariant are_picked(item.links[..i], kind.links[..i], fields)
      and kind.keeps_the_rest(old fields, fields)

    if i >= shape.link_count { break }
    fields[shape.link_fields[i]] = @link(i)
  }
}

// Decodes and removes a node's first value.
inline fn take_value(edit values: u64, left: ProofOnly<Item>) -> Int {
  spec held = left.values

  proved require held.size > 0 and packs(values, encoded(held))
  claim never panics
  claim terminates
  claim result == held[0] and packs(values, encoded(held[1..]))

  spec bytes = leb128.encoding(zigzag(held[0]))
  proof first_value_is_packed(values, held)
  spec wanted = u64(zigzag(held[0]))
  spec var last = 0
  var number = values & 0x7f, shift = 7
  while values & 0x80 != 0 {
    invariant 0 <= last < bytes.size and shift == 7 * last + 7
    invariant values == old values >> (8 * last) and number == wanted & ((u64(1) << shift) - 1)
    decreases 8 - last

    prove byte_of(old values, last) >= one_byte
    values >>= 8
    prove u8.wrap(values) == byte_of(old values, last + 1)
    number |= (values & 0x7f) << shift
    shift += 7
    spec last += 1
  }

  prove byte_of(old values, last) < one_byte
  prove number == wanted
  proof packs_the_rest(old values, bytes, encoded(held[1..]))
  values >>= 8
  leb128.from_zigzag(number)
}
