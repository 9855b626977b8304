// What the sketch's reader keeps true as it goes.
part of heapname

spec fn Node.shows(self, item: Item) -> Bool {
  @value_size == encoded(item.values).size
    and packs(@values, encoded(item.values))
    and @link_count == item.links.size
    and packs(@links, item.links)
}

spec fn Cursor.is_at(self, reading: Reading, plan: Plan) -> Bool {
  reading.is_valid(plan)
    and @at == reading.at
    and @filled + 1 == reading.items.size
    and @last_id + 1 == reading.kinds.size
    and @first_code == 1 + plan.kinds.size
    and @end == @first_code + reading.numbered.size
    and @first_code + @last_id <= one_byte
}

// The bytes so far are at most a full node for each object, and these.
spec fn Cursor.root_bytes(self) -> Int { @at - max_node_bytes * @filled }

spec fn Reading.has_codes(self, first_codes: Codes) -> Bool {
  @kinds.size <= one_byte
    and every id in 1..@kinds.size { first_codes[id] == unmentioned + 1 + @kinds[id] }
}

// Whether a sketch or a board has all that was read.
spec fn Reading.is_kept_in(
  self,
  plan: Plan,
  nodes: [Node],
  first_codes: Codes,
  numbered: [Id; one_byte],
) -> Bool {
  @has_codes(first_codes)
    and @items.size <= nodes.size
    and (every id in 1..@items.size { nodes[id].shows(@items[id]) })
    and 1 + plan.kinds.size + @numbered.size <= one_byte
    and every number, id in @numbered { numbered[1 + plan.kinds.size + number] == id }
}

spec fn Sketch.is_in_step(self, cursor: Cursor) -> Bool {
  is_unpadded(@name, cursor.at)
    and cursor.is_at(@reading, @plan)
    and @reading.is_kept_in(@plan, @nodes, @first_codes, @numbered)
}

// All the objects that have been mentioned have been read, and the roots are in their places.
spec fn Sketch.is_between_sections(self, cursor: Cursor) -> Bool {
  @is_in_step(cursor)
    and @reading.is_between_objects()
    and cursor.filled == cursor.last_id
    and @reading.has_filled(@plan, @restored_roots)
}

// All that was read earlier still stands.
spec fn Reading.extends(self, earlier: Reading) -> Bool {
  @fixed == earlier.fixed
    and earlier.kinds.is_prefix_of(@kinds)
    and earlier.items.is_prefix_of(@items)
    and earlier.numbered.is_prefix_of(@numbered)
}

// Whether the bits are the fixed roots that come after the first few.
spec fn are_roots_left(bits: u64, plan: Plan, done: Int) -> Bool {
  0 <= done <= plan.fixed_roots.size
    and every root in 0..64 { has_bit(bits, root) == plan.fixed_roots[done..].has(root) }
}

spec fn Sketch.has_fixed_part(self, cursor: Cursor) -> Bool {
  after_fixed_part(@plan, @name) == @reading
    and cursor.ends_fixed_part(@reading, @plan)
    and @reading.is_marked_fixed(@plan, @nodes)
    and @is_between_sections(cursor)
}

spec fn Cursor.ends_fixed_part(self, reading: Reading, plan: Plan) -> Bool {
  @is_at(reading, plan)
    and reading.is_between_objects()
    and @filled == @last_id
    and reading.groups == first_reading(plan).groups
    and @root_bytes() <= plan.fixed_roots.size
}

spec fn Sketch.has_read_nodes(self, cursor: Cursor, earlier: Reading, start: Cursor) -> Bool {
  @is_in_step(cursor)
    and @reading.is_between_objects()
    and @reading.extends(earlier)
    and @reading.groups == earlier.groups
    and cursor.root_bytes() <= start.root_bytes()
}

// The sketch has read all of its name.
spec fn Sketch.has_read(self) -> Bool {
  @is_restored()
    and (every id in 1..@reading.items.size { @is_original(@nodes[id], id) })
    and @reading.is_kept_in(@plan, @nodes, @first_codes, @numbered)
}

// The part of that which stays true when the sketch is redrawn.
spec fn Sketch.is_restored(self) -> Bool {
  parse(@plan, @name[..@name_size]) == @reading.position(@plan)
    and @reading.is_complete(@plan)
    and @reading.has_codes(@first_codes)
    and @has_history()
    and @history.is_whole(@plan, @name_size)
    and @reading.has_filled(@plan, @restored_roots)
    and @reading.items.size == @last_restored + 1 <= one_byte - @plan.kinds.size
}

proof fn image_grows(
  items: [Item],
  kinds: [KindLayout],
  objects: [Object],
  words: [Int],
  fields: [Int],
) {
  spec item = items[objects.size]
  spec kind = kinds[item.kind]

  require items.size == objects.size + 1, is_image(items[..objects.size], kinds, objects, words)
  require 0 <= item.kind < min(kinds.size, one_byte),
    words.size <= 1 << 48,
    fields.size == kind.fields.size
  require are_picked(item.values, kind.values, fields), are_picked(item.links, kind.links, fields)
  require every field, role in kind.fields { role is :value | :link or fields[field] == 0 }

  claim is_image(
    items,
    kinds,
    objects + [Object { kind: item.kind, start: words.size }],
    words + fields,
  )
}
