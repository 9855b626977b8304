// A restored section that no change has touched has the bytes that writing it again would give.
part of heapname

// The readings before and after a root's section.
spec data Visit { from: Reading, to: Reading }

// The reading after the fixed part, and a visit for each root whose section has been read.
spec data History { fixed: Reading, visits: List<Visit?> }

spec fn History.visit(self, root: Int) -> Visit? {
  if 0 <= root < @visits.size { @visits[root] } else { none }
}

spec fn Visit.has(self, id: Int) -> Bool { @from.items.size <= id < @to.items.size }

// Whether a change to this restored object would spoil the root's section.
spec fn History.depends(self, root: Int, id: Int) -> Bool {
  id < @fixed.items.size or @visit(root) is some(visit) and visit.has(id)
}

spec fn History.marks(self, plan: Plan, node: Node, id: Int) -> Bool {
  every root, group in plan.root_groups {
    if group != no_group and @depends(root, id) { is_set(node.sections, root) }
  }
}

spec fn Reading.is_marked_fixed(self, plan: Plan, nodes: [Node]) -> Bool {
  every id in 1..min(@items.size, nodes.size) {
    every root, group in plan.root_groups { group == no_group or is_set(nodes[id].sections, root) }
  }
}

spec fn are_marked(nodes: [Node], earlier: [Node], first: Int, last: Int, sections: u32) -> Bool {
  every id, node in nodes {
    if id <= first { earlier.get(id) == node } else { id > last or node.sections == sections }
  }
}

spec fn Sketch.is_original(self, node: Node, id: Int) -> Bool {
  @reading.items.get(id) is some(item) and node.shows(item) and @history.marks(@plan, node, id)
}

// Every number before `end` has as few bytes as it can.
spec fn is_unpadded(name: [u8], end: Int) -> Bool {
  0 <= end <= name.size
    and (end == 0 or name[end - 1] < one_byte)
    and every i in 1..end { name[i] != 0 or name[i - 1] < one_byte }
}

spec fn Reading.is_at_rest(self, plan: Plan) -> Bool {
  @is_valid(plan) and @is_between_objects() and @items.size == @kinds.size
}

spec fn Sketch.has_history(self) -> Bool {
  after_fixed_part(@plan, @name) == @history.fixed
    and @history.fixed.is_at_rest(@plan)
    and @reading.extends(@history.fixed)
    and @history.fixed.at <= @reading.at
    and is_unpadded(@name, @reading.at)
    and is_unpadded(@name, @history.fixed.at)
    and @history.visits.size == @plan.root_groups.size <= max_roots
    and (every root, visit in @history.visits {
      if visit is some(each) { @has_visit(root, each) }
    })
    and every a, first in @history.visits, b, second in @history.visits {
      if a != b and first is some(one) and second is some(other) {
        one.to.items.size <= other.from.items.size or other.to.items.size <= one.from.items.size
      }
    }
}

spec fn Sketch.has_visit(self, root: Int, visit: Visit) -> Bool {
  Visit { from, to } = visit
  group = @plan.root_groups.get(root) else no_group
  0 <= root < max_roots
    and from.is_at_rest(@plan)
    and from.extends(@history.fixed)
    and from.after_section(@plan, @name, @history.fixed.numbered.size) == to
    and to.is_at_rest(@plan)
    and to.items.is_prefix_of(@reading.items)
    and to.groups.get(group) is some(targets)
    and targets.last() == Int(@restored_roots[root])
    and @sections[root].start == from.at
    and @sections[root].end == to.at <= @reading.at
    and (not @was_apart or number_at(@name, from.at) is some((header, _)) and header == group)
}

// The roots with visits are those that have been filled.
spec fn History.is_up_to(self, reading: Reading, plan: Plan) -> Bool {
  every group, roots in plan.groups {
    every i, root in roots {
      (@visit(root) is not none) == (i < (reading.groups.get(group)?.size else 0))
    }
  }
}

spec fn History.is_whole(self, plan: Plan, name_size: Int) -> Bool {
  every root, group in plan.root_groups {
    group == no_group or @visit(root) is some(visit) and visit.to.at <= name_size
  }
}

spec fn Sketch.is_untouched(self, root: Int) -> Bool {
  (@plan.root_groups.get(root) else no_group) != no_group and not is_set(@touched_roots, root)
}

// An untouched root hasn't moved, and nor has any fixed root.
spec fn Sketch.has_touched_roots(self) -> Bool {
  every root in 0..max_roots {
    if @is_untouched(root) {
      every other in 0..max_roots {
        other != root and @plan.root_groups.get(other) != no_group
          or @roots[other] == @restored_roots[other]
      }
    }
  }
}

spec fn Sketch.has_touched_changes(self) -> Bool {
  every root in 0..max_roots {
    if @is_untouched(root) {
      every id in @changed[..@changed_count] { not @history.depends(root, id) }
    }
  }
}

proof fn number_ends_at_a_low_byte(bytes: [u8], i: Int) {
  spec end = leb128.end(bytes, i)

  require 0 <= i, end > 0

  claim i < end
    and bytes[end - 1] < one_byte
    and (end < 10 or bytes[9] <= 1)
    and every j in i..end - 1 { bytes[j] >= one_byte }

  decreases 10 - i

  if bytes[i] >= one_byte { number_ends_at_a_low_byte(bytes, i + 1) }
}

proof fn number_writes_back(name: [u8], at: Int, limit: Int) {
  require is_unpadded(name, limit)
  claim if number_at(name, at) is some((number, end)) and end <= limit {
    name[at..end] == leb128.encoding(number)
  }

  if number_at(name, at) is some((_, end)) and end <= limit {
    bytes = name[at..end]
    number_ends_at_a_low_byte(name[at..], 0)
    one_number_encodes_back(bytes)
    prove number_of(bytes) < 1 << 64 by { unfold number_of(bytes) 11 }
    number_reads_back(name, at, u64(number_of(bytes)))
  }
}

proof fn values_write_back(from: Reading, to: Reading, name: [u8], count: Int, limit: Int) {
  require is_unpadded(name, limit),
    from.after_values(name, count) == to,
    0 <= from.at,
    to.at <= limit
  claim to == Reading { ..from, at: to.at, values: to.values }
    and encoded(to.values) == encoded(from.values) + name[from.at..to.at]
  decreases count

  if count > 0 and number_at(name, from.at) is some((number, at)) {
    number_writes_back(name, from.at, limit)
    zigzag_undoes(number)
    values_write_back(
      Reading { ..from, at, values: from.values + [leb128.from_zigzag(number)] },
      to,
      name,
      count - 1,
      limit,
    )
  }
}

// The draft has the bytes that were read from `start` on, and the same numbers.
spec fn Draft.is_read_by(self, reading: Reading, name: [u8], start: Int) -> Bool {
  0 <= start <= reading.at <= name.size
    and @bytes == name[start..reading.at]
    and @numbered == reading.numbered
    and are_distinct(@numbered)
    and @numbered.size < reading.kinds.size
    and every id in @numbered { 0 < id < reading.kinds.size }
}

spec fn Reading.has_numbered_since(self, from: Reading) -> Bool {
  @numbered == from.numbered + range_list(from.kinds.size, @kinds.size)
}

spec fn Graph.has_kinds_of(self, reading: Reading, first: Int) -> Bool {
  every id, kind in reading.kinds { id < first or @item(id).kind == kind }
}

proof fn link_writes_back(
  from: Reading,
  to: Reading,
  draft: Draft,
  graph: Graph,
  name: [u8],
  start: Int,
  limit: Int,
) {
  require is_unpadded(name, limit), from.after_link(graph.plan, name) == to, to.at <= limit
  require draft.is_read_by(from, name, start), graph.has_kinds_of(to, from.kinds.size)
  claim to.has_only_linked(from)
    and to.has_numbered_since(from)
    and to.links.size == from.links.size + 1
    and from.links.is_prefix_of(to.links)
  claim draft.with_link(graph, to.links[from.links.size]).is_read_by(to, name, start)

  number_writes_back(name, from.at, limit)
}

proof fn links_write_back(
  from: Reading,
  to: Reading,
  draft: Draft,
  graph: Graph,
  name: [u8],
  start: Int,
  limit: Int,
  count: Int,
) {
  require is_unpadded(name, limit), from.after_links(graph.plan, name, count) == to, to.at <= limit
  require draft.is_read_by(from, name, start), graph.has_kinds_of(to, from.kinds.size)
  claim to.has_only_linked(from)
    and to.has_numbered_since(from)
    and from.links.is_prefix_of(to.links)
  claim draft.with_links(graph, to.links[from.links.size..]).is_read_by(to, name, start)
  decreases count

  if count > 0 and from.after_link(graph.plan, name) is some(next) {
    link_writes_back(from, next, draft, graph, name, start, limit)
    links_write_back(
      next,
      to,
      draft.with_link(graph, next.links[from.links.size]),
      graph,
      name,
      start,
      limit,
      count - 1,
    )
  }
}

// The same objects are waiting in both.
spec fn Draft.keeps_pace_with(self, reading: Reading, name: [u8], start: Int) -> Bool {
  @is_read_by(reading, name, start)
    and reading.is_between_objects()
    and 0 <= @next <= @numbered.size
    and reading.items.size <= reading.kinds.size
    and @numbered[@next..] == range_list(reading.items.size, reading.kinds.size)
}

spec fn Graph.has_items_of(self, reading: Reading, first: Int) -> Bool {
  reading.kinds.size <= @size()
    and every id, item in reading.items { id < first or @item(id) == item }
}

proof fn objects_write_back(
  from: Reading,
  to: Reading,
  draft: Draft,
  graph: Graph,
  name: [u8],
  start: Int,
  limit: Int,
) {
  require is_unpadded(name, limit), from.after_objects(graph.plan, name) == to, to.at <= limit
  require draft.keeps_pace_with(from, name, start),
    graph.has_kinds_of(to, from.kinds.size),
    graph.has_items_of(to, from.items.size)
  claim draft.with_objects(graph, none).is_read_by(to, name, start) and to.has_numbered_since(from)
  claim to.fixed == from.fixed and to.groups == from.groups
  decreases max(name.size - from.at, 0) + max(from.kinds.size - from.items.size, 0)

  prove draft.numbered[draft.next..].size == from.kinds.size - from.items.size

  if from.items.size < from.kinds.size and from.after_object(graph.plan, name) is some(next) {
    shape = graph.plan.kinds[from.kinds[from.items.size]]
    item = graph.item(from.items.size)
    prove draft.numbered[draft.next..][0] == from.items.size and next.items[from.items.size] == item
    if from.after_values(name, shape.values.size) is some(valued)
        and valued.after_links(graph.plan, name, shape.links.size) is some(linked) {
      values_write_back(from, valued, name, shape.values.size, limit)
      links_write_back(
        valued,
        linked,
        Draft { ..draft, bytes: draft.bytes + encoded(valued.values), next: draft.next + 1 },
        graph,
        name,
        start,
        limit,
        shape.links.size,
      )
      prove item.links == linked.links[0..]
        and draft.with_object(graph).is_read_by(next, name, start)
      prove next.numbered[draft.next + 1..]
        == draft.numbered[draft.next..][1..] + range_list(from.kinds.size, next.kinds.size)
      objects_write_back(next, to, draft.with_object(graph), graph, name, start, limit)
    }
  }
}

proof fn fixed_part_writes_back(fixed: Reading, graph: Graph, name: [u8], limit: Int) {
  require is_unpadded(name, limit),
    after_fixed_part(graph.plan, name) == fixed,
    fixed.is_at_rest(graph.plan),
    fixed.at <= limit
  require graph.has_items_of(fixed, 1), graph.fixed_targets() == fixed.fixed
  claim graph.fixed_part().is_read_by(fixed, name, 0)
    and fixed.numbered == range_list(1, fixed.kinds.size)

  first = first_reading(graph.plan)
  if first.after_links(graph.plan, name, graph.plan.fixed_roots.size) is some(roots) {
    links_write_back(first, roots, Draft {}, graph, name, 0, limit, graph.plan.fixed_roots.size)
    objects_write_back(
      Reading { ..roots, fixed: roots.links, links: [] },
      fixed,
      Draft {}.with_links(graph, roots.links[0..]),
      graph,
      name,
      0,
      limit,
    )
  }
}

// The sketch has been brought up to date, and this is what it shows.
spec fn Sketch.is_updated_to(self, graph: Graph) -> Bool {
  @is_restored()
    and @keeps_originals()
    and @shows(graph)
    and @has_kept_the_rest(graph)
    and @has_touched_roots()
    and @has_touched_changes()
}

spec fn Sketch.restored_section(self, root: Int) -> List<u8> {
  (@sections.get(root) else Span {}).of(@name)
}

proof fn untouched_section_is_right(sketch: Sketch, graph: Graph, root: Int) {
  spec stage = graph.first_stage()

  require sketch.is_updated_to(graph), sketch.was_apart, sketch.is_untouched(root)

  claim stage.section(root).bytes == sketch.restored_section(root)
  claim sketch.history.visit(root) is some(visit) and every id in stage.section(root).numbered {
    if stage.reaches(root, id) { visit.has(id) }
  }

  (fixed, name, limit, plan) = (sketch.history.fixed, sketch.name, sketch.reading.at, sketch.plan)
  prove every id in 1..sketch.reading.items.size {
    if sketch.history.depends(root, id) { graph.item(id) == sketch.reading.items[id] }
  }

  fixed_part_writes_back(fixed, graph, name, limit)
  if sketch.history.visit(root) is some(visit) and number_at(name, visit.from.at) is some((_, at)) {
    Visit { from, to } = visit
    prove sketch.has_visit(root, visit)
    number_writes_back(name, from.at, limit)
    headed = Draft {
      bytes: leb128.encoding(stage.header(root)),
      numbered: stage.kept,
      next: stage.kept.size,
    }

    start = Reading { ..from, at, numbered: from.numbered[..fixed.numbered.size] }
    prove every id, item in to.items {
      id < from.items.size or graph.item(id) == item and item.kind == to.kinds[id]
    }

    if start.after_link(plan, name) is some(rooted) {
      group = graph.group(root)
      opened = Reading {
        ..rooted,
        groups: from.groups.with_item_at(group, from.groups[group] + rooted.links),
        links: [],
      }

      prove opened.after_objects(plan, name) == to
      link_writes_back(start, rooted, headed, graph, name, from.at, limit)
      objects_write_back(
        opened,
        to,
        headed.with_link(graph, rooted.links[0]),
        graph,
        name,
        from.at,
        limit,
      )
      prove rooted.links[0] == graph.target(root)
    }
  }
}
