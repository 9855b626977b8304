// Turns a name back into objects. The bytes may come from anywhere, so each number is checked.
//
// One byte can mention an object with thousands of fields. So reading only lists the name's
// numbers, and no object is made until the whole name has been accepted.
part of heapname

// Each case has the offset in the name at which the problem was found.
pub type Damaged =
  | unreadable_number(Size)
  | bad_link(Size)
  | bad_header(Size)
  | trailing_bytes(Size)

Damaged is Shown {
  fn text(self) -> Text {
    match self {
      :unreadable_number(at) => "the number at byte {at} is missing, cut short or too long"
      :bad_link(at) => "the link at byte {at} is to an object that hasn't been mentioned"
      :bad_header(at) => "the header at byte {at} has a full group, or keeps too many objects"
      :trailing_bytes(at) => "there's more data after the last root, at byte {at}"
    }
  }
}

type Reader {
  // The kind of each object that has been mentioned, at the index that it will have in the heap.
  kinds: List<Size> = [],

  // The values and links of the objects that have been read, in the name's order.
  fields: List<Int> = [],
  roots: List<Int> = [],

  // The object that each number stands for at this point.
  numbered: List<Size> = [],

  // How many roots of each group have been read.
  filled: List<Size> = [],

  // What `parse` has made of the same bytes.
  reading: ProofOnly<Reading> = proof_only(Reading { groups: [] }),
}

fn Reader.read_name(edit self, layout: Layout, name: [u8]) fails Damaged {
  spec plan = layout.plan()

  claim never panics
  claim terminates
  claim succeeds == (parse(plan, name) is not none)
  claim if succeeds {
    parse(plan, name) == @reading.position(plan) and @has_read(layout, name)
  }

  @kinds.clear()
  @kinds.push(placeholder.kind)
  @fields.clear()
  @numbered.clear()
  @filled.clear()
  @filled.grow_to(layout.groups.size, 0)
  @roots.clear()
  @roots.grow_to(layout.root_count, no_object)
  @reading = proof_only(first_reading(plan))

  var at = 0
  spec count = layout.fixed_roots.size
  for i, root in layout.fixed_roots {
    invariant @is_in_step(layout, name, at) and @roots.size == layout.root_count
    invariant @reading.after_links(plan, name, count - i)
      == first_reading(plan).after_links(plan, name, count)
    invariant are_picked(@reading.links, layout.fixed_roots[..i], @roots)
    invariant @reading.items.size == 1
      and @reading.values.size == 0
      and @reading.groups == first_reading(plan).groups

    target = @read_link(layout, name, edit at)
    @roots[root] = target
  }

  @reading = proof_only(Reading { ..@reading, fixed: @reading.links, links: [] })
  @read_objects(layout, name, edit at, 1)
  fixed_count = @numbered.size

  spec fixed = @reading
  prove after_fixed_part(plan, name) == fixed
  for done in layout.fixed_roots.size..layout.root_count {
    invariant @is_in_step(layout, name, at) and fixed_count <= @numbered.size
    invariant @is_between_objects() and @reading.items.size == @kinds.size
    invariant @reading.after_sections(plan, name, fixed_count, layout.root_count - done)
      == fixed.after_sections(plan, name, fixed_count, layout.root_count - count)
    invariant @has_roots(layout) and @reading.section_count() == done - count

    @read_section(layout, name, edit at, fixed_count)
  }

  proof groups_are_full(@reading.groups, plan.groups)
  if at < name.size { fail :trailing_bytes(at) }
}

inline fn Reader.read_section(
  edit self,
  layout: Layout,
  name: [u8],
  edit at: Int,
  fixed_count: Size,
) fails Damaged {
  spec expected = (old @reading).after_section(layout.plan(), name, fixed_count)

  proved require @is_in_step(layout, name, at) and @has_roots(layout)
  proved require @is_between_objects() and @reading.items.size == @kinds.size
  proved require layout.groups.size > 0 and fixed_count <= @numbered.size
  claim never panics
  claim terminates
  claim if succeeds { expected == @reading } else { expected is none }
  claim if succeeds {
    @is_in_step(layout, name, at) and @has_roots(layout) and fixed_count <= @numbered.size
  }

  claim if succeeds { @is_between_objects() and @reading.items.size == @kinds.size }

  claim if succeeds {
    @reading.section_count() == (old @reading).section_count() + 1
  }

  start = at
  header = read_number(name, edit at)
  group = Int(header % u64(layout.groups.size))
  kept = header / u64(layout.groups.size)
  if kept > u64(@numbered.size - fixed_count) { fail :bad_header(start) }
  root = layout.groups[group].get(@filled[group]) else fail :bad_header(start)

  // The numbers that the section doesn't keep are forgotten.
  @numbered.truncate(fixed_count + Int(kept))
  @reading = proof_only(Reading { ..@reading, at, numbered: @numbered })
  @filled[group] += 1

  first = @kinds.size
  target = @read_link(layout, name, edit at)
  @roots[root] = target
  spec groups = @reading.groups.with_item_at(group, @reading.groups[group] + [target])
  @reading = proof_only(Reading { ..@reading, groups, links: [] })
  prove @has_roots(layout)
  @read_objects(layout, name, edit at, first)
}

// Reads the objects from `first` on, and all the new ones that they mention.
fn Reader.read_objects(edit self, layout: Layout, name: [u8], edit at: Int, first: Size)
    fails Damaged {
  spec expected = (old @reading).after_objects(layout.plan(), name)

  proved require @is_in_step(layout, name, at)
  proved require @is_between_objects() and @reading.items.size == first
  claim never panics
  claim terminates
  claim if succeeds { expected == @reading } else { expected is none }
  claim if succeeds {
    @is_in_step(layout, name, at) and @reading.continues(old @reading)
  }

  claim if succeeds { @is_between_objects() and @reading.items.size == @kinds.size }

  var next = first
  while next < @kinds.size {
    invariant @reading.after_objects(layout.plan(), name) == expected
    decreases name.size + 1 - next

    @read_object(layout, name, edit at, next)
    next += 1
  }
}

inline fn Reader.read_object(edit self, layout: Layout, name: [u8], edit at: Int, index: Size)
    fails Damaged {
  spec plan = layout.plan()
  spec expected = (old @reading).after_object(plan, name)

  proved require @is_in_step(layout, name, at)
  proved require @is_between_objects() and @reading.items.size == index < @kinds.size
  claim never panics
  claim if succeeds { expected == @reading } else { expected is none }
  claim if succeeds {
    @is_in_step(layout, name, at) and @reading.continues(old @reading)
  }

  claim if succeeds { @is_between_objects() }

  kind = @kinds[index]
  KindLayout { values, links, .. } = layout.kinds[kind]
  for i in 0..values.size {
    invariant @is_in_step(layout, name, at)
      and @reading == Reading { ..old @reading, at, values: @reading.values }
    invariant @reading.after_values(name, values.size - i)
      == (old @reading).after_values(name, values.size)
    invariant @fields == old @fields + @reading.values and @reading.values.size == i

    value = leb128.from_zigzag(read_number(name, edit at))
    @fields.push(value)
    @reading = proof_only(Reading { ..@reading, at, values: @reading.values + [value] })
  }

  spec valued = @reading
  for i in 0..links.size {
    invariant @is_in_step(layout, name, at)
      and @reading.continues(valued)
      and @reading.items == valued.items
    invariant @kinds[index] == kind and @reading.values == valued.values
    invariant @reading.after_links(plan, name, links.size - i)
      == valued.after_links(plan, name, links.size)
    invariant @fields == old @fields + @reading.values + @reading.links and @reading.links.size == i

    target = @read_link(layout, name, edit at)
    @fields.push(target)
  }

  spec item = Item { kind, values: @reading.values, links: @reading.links }
  @reading =
    proof_only(Reading { ..@reading, items: @reading.items + [item], values: [], links: [] })
}

// Returns a link's target. If this is the first mention of it, it gets the next index.
inline fn Reader.read_link(edit self, layout: Layout, name: [u8], edit at: Int) -> Int
    fails Damaged {
  spec expected = (old @reading).after_link(layout.plan(), name)

  proved require @is_in_step(layout, name, at)
  claim never panics
  claim if succeeds { expected == @reading } else { expected is none }
  claim if succeeds {
    @is_in_step(layout, name, at)
      and @reading.links == old @reading.links + [result]
      and 0 <= result < @kinds.size
  }

  claim (old @kinds).is_prefix_of(@kinds)

  start = at
  code = Int.of(read_number(name, edit at)) else fail :bad_link(start)
  @reading = proof_only(expected else @reading)
  if code == 0 { return no_object }
  if code > layout.kinds.size {
    return @numbered.get(code - 1 - layout.kinds.size) else fail :bad_link(start)
  }

  @numbered.push(@kinds.size)
  @kinds.push(code - 1)
  @kinds.size - 1
}

inline fn read_number(name: [u8], edit at: Int) -> u64 fails Damaged {
  leb128.read(name, edit at) else fail :unreadable_number(at)
}

// Replaces some objects and their words with those of the name that was read.
fn Reader.expand(self, layout: Layout, edit objects: List<Object>, edit words: List<Int>) {
  spec items = @reading.items

  proved require @reading.is_complete(layout.plan())
    and @kinds == @reading.kinds
    and @is_between_objects()
  claim never panics
  claim terminates
  claim is_image(items, layout.kinds, objects, words)

  objects.clear()
  objects.grow_to(@kinds.size, placeholder)

  // Blanking the old words all at once is much quicker than adding new ones for each object.
  words.fill(0)
  var rest = @fields[..], start = 0
  for index in 1..@kinds.size {
    invariant is_image(items[..index], layout.kinds, objects[..index], words[..start])
    invariant every at in start..words.size { words[at] == 0 }
    invariant rest == fields_of(items[index..])

    kind = layout.kinds[@kinds[index]]
    end = start + kind.fields.size
    objects[index] = Object { kind: @kinds[index], start }
    if words.size < end { words.grow_to(end, 0) }
    prove rest == items[index].values + items[index].links + fields_of(items[index + 1..])
    rest = kind.spread(rest, edit words[start..end], proof_only(items[index]))
    start = end
  }

  words.truncate(start)
}

// Stores the first few fields of a name in an object's words, and returns the rest.
inline fn KindLayout.spread(
  self,
  fields: [Int],
  edit words: [Int],
  item: ProofOnly<Item>,
) -> [Int] {
  from fields

  proved require words.size == @fields.size and (item.values + item.links).is_prefix_of(fields)
  proved require item.values.size == @values.size and item.links.size == @links.size
  claim never panics
  claim terminates
  claim are_picked(item.values, @values, words) and are_picked(item.links, @links, words)
  claim @keeps_the_rest(old words, words) and result == fields[@values.size + @links.size..]

  for i, field in @values {
    invariant are_picked(item.values[..i], @values[..i], words)
      and @keeps_the_rest(old words, words)

    words[field] = fields[i]
  }

  for i, field in @links { words[field] = fields[@values.size + i] }

  fields[@values.size + @links.size..]
}
