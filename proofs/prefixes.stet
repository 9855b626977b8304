// A reading doesn't depend on the bytes after it. So the sketch can read from a buffer that has
// older bytes after the name, and a board that was read from one name can stand for the start of
// another.
part of heapname

// Whether the reading stopped within some bytes that both names begin with.
spec fn stops_in_both(reading: Reading?, a: [u8], b: [u8], end: Int) -> Bool {
  reading is some(last)
    and last.at <= end
    and 0 <= end <= min(a.size, b.size)
    and a[..end] == b[..end]
}

proof fn same_leb128(a: [u8], b: [u8], i: Int, size: Int) {
  require 0 <= i, 0 <= size <= min(a.size, b.size), a[..size] == b[..size]
  claim if 0 < leb128.end(a, i) <= size {
    leb128.end(b, i) == leb128.end(a, i) and i < leb128.end(a, i)
  }

  claim if 0 < leb128.end(a, i) { i < leb128.end(a, i) }
  decreases 10 - i

  if i < 10 { same_leb128(a, b, i + 1, size) }
}

proof fn same_leb128_value(a: [u8], b: [u8], size: Int) {
  require 0 <= size <= min(a.size, b.size), a[..size] == b[..size]
  claim leb128.value(a, size) == leb128.value(b, size)

  if size > 0 { same_leb128_value(a, b, size - 1) }
}

proof fn same_number(a: [u8], b: [u8], end: Int, at: Int) {
  require 0 <= end <= min(a.size, b.size), a[..end] == b[..end]
  claim if number_at(a, at) is some((_, next)) and next <= end {
    number_at(b, at) == number_at(a, at)
  }

  if number_at(a, at) is some((_, next)) and next <= end {
    same_leb128(a[at..], b[at..], 0, next - at)
    same_leb128_value(a[at..], b[at..], next - at)
  }
}

proof fn same_values(from: Reading, a: [u8], b: [u8], end: Int, count: Int) {
  require stops_in_both(from.after_values(a, count), a, b, end)
  claim from.after_values(b, count) == from.after_values(a, count)
  decreases count

  if count > 0 and number_at(a, from.at) is some((number, at)) {
    same_number(a, b, end, from.at)
    same_values(
      Reading { ..from, at, values: from.values + [leb128.from_zigzag(number)] },
      a,
      b,
      end,
      count - 1,
    )
  }
}

proof fn same_links(from: Reading, plan: Plan, a: [u8], b: [u8], end: Int, count: Int) {
  require stops_in_both(from.after_links(plan, a, count), a, b, end)
  claim from.after_links(plan, b, count) == from.after_links(plan, a, count)
  decreases count

  if count > 0 and from.after_link(plan, a) is some(next) {
    same_number(a, b, end, from.at)
    same_links(next, plan, a, b, end, count - 1)
  }
}

proof fn same_objects(from: Reading, plan: Plan, a: [u8], b: [u8], end: Int) {
  require stops_in_both(from.after_objects(plan, a), a, b, end)
  claim from.after_objects(plan, b) == from.after_objects(plan, a)
  decreases max(a.size - from.at, 0) + max(from.kinds.size - from.items.size, 0)

  if from.items.size < from.kinds.size and from.after_object(plan, a) is some(next) {
    shape = plan.kinds[from.kinds[from.items.size]]
    if from.after_values(a, shape.values.size) is some(valued) {
      same_values(from, a, b, end, shape.values.size)
      same_links(valued, plan, a, b, end, shape.links.size)
    }

    same_objects(next, plan, a, b, end)
  }
}

proof fn same_fixed_part(plan: Plan, a: [u8], b: [u8], end: Int) {
  require stops_in_both(after_fixed_part(plan, a), a, b, end)
  claim after_fixed_part(plan, b) == after_fixed_part(plan, a)

  if first_reading(plan).after_links(plan, a, plan.fixed_roots.size) is some(roots) {
    same_links(first_reading(plan), plan, a, b, end, plan.fixed_roots.size)
    same_objects(Reading { ..roots, fixed: roots.links, links: [] }, plan, a, b, end)
  }
}

proof fn same_section(from: Reading, plan: Plan, a: [u8], b: [u8], end: Int, fixed_count: Int) {
  require stops_in_both(from.after_section(plan, a, fixed_count), a, b, end)
  claim from.after_section(plan, b, fixed_count) == from.after_section(plan, a, fixed_count)

  if number_at(a, from.at) is some((header, at)) {
    group = Int(header) % plan.groups.size
    start = Reading {
      ..from,
      at,
      numbered: from.numbered[..fixed_count + Int(header) / plan.groups.size],
    }

    if start.after_link(plan, a) is some(root) {
      groups = from.groups.with_item_at(group, from.groups[group] + root.links)
      same_objects(Reading { ..root, groups, links: [] }, plan, a, b, end)
      same_number(a, b, end, from.at)
      same_number(a, b, end, at)
    }
  }
}

proof fn same_sections(
  from: Reading,
  plan: Plan,
  a: [u8],
  b: [u8],
  end: Int,
  fixed_count: Int,
  count: Int,
) {
  require stops_in_both(from.after_sections(plan, a, fixed_count, count), a, b, end)
  claim from.after_sections(plan, b, fixed_count, count)
    == from.after_sections(plan, a, fixed_count, count)
  decreases count

  if count > 0 and from.after_section(plan, a, fixed_count) is some(next) {
    same_section(from, plan, a, b, end, fixed_count)
    same_sections(next, plan, a, b, end, fixed_count, count - 1)
  }
}
