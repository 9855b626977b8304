// How many bytes some roots' sections can take, so that the quick code's regions never overlap.
part of heapname

spec fn Stage.is_reached(self, roots: [Bool], object: Int) -> Bool {
  any root in 0..roots.size { roots[root] and @reaches(root, object) }
}

spec fn Stage.reached(self, roots: [Bool]) -> List<Bool> {
  range_list(0, @graph.size()).map(object => @is_reached(roots, object))
}

// A header and a link for each root, and a full node for each object.
spec fn Stage.room_for(self, roots: [Bool]) -> Int {
  opaque

  claim result >= 0

  2 * size_of(roots) + max_node_bytes * size_of(@reached(roots))
}

spec fn Stage.has_short_headers(self) -> Bool {
  @graph.plan.groups.size * (@kept.size - @fixed_count + 1) <= one_byte
}

proof fn disjoint_sizes_add(a: [Bool], b: [Bool], all: [Bool]) {
  require is_subset(a, all), is_subset(b, all), are_disjoint(a, b)
  claim size_of(a) + size_of(b) <= size_of(all)

  last = all.size - 1
  if all.size > 0 { disjoint_sizes_add(a[..last], b[..last], all[..last]) }
}

proof fn listed_objects_are_counted(objects: [Int], count: Int) {
  require are_distinct(objects), are_below(objects, count)
  claim size_of(range_list(0, count).map(object => objects.has(object))) == objects.size

  if objects.last() is some(last) {
    rest = objects[..objects.size - 1]
    listed_objects_are_counted(rest, count)
    prove range_list(0, count).map(object => rest.has(object))
      == without_root(range_list(0, count).map(object => objects.has(object)), last)
  }
}

proof fn room_is_limited(stage: Stage, roots: [Bool]) {
  require stage.is_valid()
  claim stage.room_for(roots)
    <= 2 * roots.size + max_node_bytes * (stage.graph.size() - 1 - stage.kept.size)

  (count, others) = (stage.graph.size(), stage.kept + [no_object])
  listed_objects_are_counted(others, count)
  prove every root in 0..roots.size { not stage.reaches(root, no_object) } by {
    section_is_valid(stage, root)
  }

  disjoint_sizes_add(
    stage.reached(roots),
    range_list(0, count).map(object => others.has(object)),
    range_list(0, count).map(_ => true),
  )
}

proof fn rooms_add(stage: Stage, a: [Bool], b: [Bool], all: [Bool]) {
  require is_subset(a, all), is_subset(b, all), are_disjoint(a, b)
  require every x in 0..all.size, y in 0..all.size { not (a[x] and b[y] and stage.shares(x, y)) }
  claim stage.room_for(a) + stage.room_for(b) <= stage.room_for(all)

  disjoint_sizes_add(stage.reached(a), stage.reached(b), stage.reached(all))
}

proof fn subset_needs_less_room(stage: Stage, some_roots: [Bool], all: [Bool]) {
  require is_subset(some_roots, all)
  claim stage.room_for(some_roots) <= stage.room_for(all)

  rooms_add(stage, some_roots, all.map(_ => false), all)
}

proof fn probe_is_short(stage: Stage, nodes: [Node], root: Int, limit: Int?) {
  spec draft = stage.opening(root).with_objects(stage.graph, limit)

  require stage.is_valid(),
    stage.has_short_headers(),
    stage.graph.is_drawn_by(nodes),
    stage.graph.group(root) != no_group

  claim stage.header(root) < one_byte
    and stage.opening(root).bytes.size == 2
    and draft.bytes[0] == stage.header(root)
  claim 2 <= draft.bytes.size <= 2 + max_node_bytes * (draft.next - stage.kept.size)
    and draft.next < stage.graph.size()

  objects_are_short(stage.opening(root), stage.graph, nodes, limit)
}

proof fn section_leaves_room(stage: Stage, nodes: [Node], roots: [Bool], root: Int) {
  spec later = stage.after(root)
  spec rest = without_root(roots, root)

  require stage.is_valid(),
    stage.has_short_headers(),
    stage.graph.is_drawn_by(nodes),
    stage.graph.group(root) != no_group,
    is_in(root, roots)

  claim stage.section(root).bytes.size + later.room_for(rest) <= stage.room_for(roots)

  section_is_valid(stage, root)
  probe_is_short(stage, nodes, root, none)
  own = later.kept[stage.kept.size..]
  listed_objects_are_counted(own, stage.graph.size())
  prove every object in own { stage.reaches(root, object) }
  prove every other in 0..roots.size, object in 0..stage.graph.size() {
    not later.reaches(other, object) or stage.reaches(other, object)
  } by {
    later_reaches_less(stage, root, other)
  }

  disjoint_sizes_add(
    range_list(0, stage.graph.size()).map(object => own.has(object)),
    later.reached(rest),
    stage.reached(roots),
  )
}

spec fn only_root(count: Int, root: Int) -> List<Bool> {
  range_list(0, count).map(other => other == root)
}

// None of these roots shares with any other of them all.
spec fn Stage.are_alone(self, some_roots: [Bool], all: [Bool]) -> Bool {
  is_subset(some_roots, all) and every a in 0..all.size, b in 0..all.size {
    a == b or not (some_roots[a] and all[b] and @shares(a, b))
  }
}

spec fn Stage.sections_of(self, roots: [Bool]) -> Slots {
  Slots {
    parts: range_list(0, roots.size)
      .map(root => if is_in(root, roots) { @section(root).bytes } else { [] }),
  }
}

proof fn one_more_section(stage: Stage, roots: [Bool], root: Int) {
  require is_in(root, roots)
  claim stage.sections_of(roots)
    == stage.sections_of(without_root(roots, root)).with_part(root, stage.section(root).bytes)
  claim stage.sections_of(roots).total()
    == stage.sections_of(without_root(roots, root)).total() + stage.section(root).bytes.size

  prove stage.sections_of(roots).parts
    == stage.sections_of(without_root(roots, root)).with_part(root, stage.section(root).bytes).parts
}

proof fn lone_sections_fit(stage: Stage, nodes: [Node], roots: [Bool]) {
  require stage.is_valid(),
    stage.has_short_headers(),
    stage.graph.is_drawn_by(nodes),
    stage.are_alone(roots, roots)
  require is_subset(roots, stage.graph.loose_roots())
  claim 0 <= stage.sections_of(roots).total() <= stage.room_for(roots)
  decreases size_of(roots)

  if roots.find(true) is some(root) {
    (one, rest) = (only_root(roots.size, root), without_root(roots, root))
    lone_sections_fit(stage, nodes, rest)
    one_more_section(stage, roots, root)
    section_leaves_room(stage, nodes, one, root)
    rooms_add(stage, one, rest, roots)
  }
}

proof fn lone_root_is_a_cluster(stage: Stage, roots: [Bool], root: Int) {
  spec one = only_root(roots.size, root)

  require is_in(root, roots),
    every other in 0..roots.size {
      other == root or not (roots[other] and stage.shares(root, other))
    }

  claim stage.is_cluster(roots, one) and stage.cluster_bytes(one) == stage.section(root).bytes

  lone_root_is_its_section(stage, one, root)
}

proof fn lone_sections_are_the_name(stage: Stage, roots: [Bool]) {
  require stage.are_alone(roots, roots)
  claim stage.roots_bytes(roots) == joined_in_order(stage.sections_of(roots).parts)

  parts = range_list(0, roots.size)
    .map(root => only_root(roots.size, if is_in(root, roots) { root } else { -1 }))
  prove every root, part in parts {
    stage.is_cluster(roots, part)
      and stage.cluster_bytes(part) == stage.sections_of(roots).parts[root]
  } by {
    if roots[root] {
      lone_root_is_a_cluster(stage, roots, root)
    } else {
      no_roots_have_no_bytes(stage, part)
    }
  }

  any_partition_will_do(stage, roots, parts)
}
