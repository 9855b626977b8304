// Why only one of two twins has to be tried: swapping their objects matches a stage with itself.
part of heapname

// Their sections have equal bytes, and wherever they reach different objects, no other root of the
// cluster reaches either one.
spec fn Stage.has_twins(self, cluster: [Bool], a: Int, b: Int) -> Bool {
  (left, right) = (@section(a).numbered, @section(b).numbered)
  is_in(a, cluster)
    and is_in(b, cluster)
    and @graph.group(a) != no_group
    and @graph.group(b) != no_group
    and @section(a).bytes == @section(b).bytes
    and every number in @kept.size..min(left.size, right.size) {
      left[number] == right[number]
        or @is_private(cluster, a, left[number]) and @is_private(cluster, b, right[number])
    }
}

spec fn Stage.is_private(self, cluster: [Bool], root: Int, object: Int) -> Bool {
  every other in 0..cluster.size {
    if cluster[other] and other != root { not @reaches(other, object) }
  }
}

// The links are both empty, or lead to objects with the same number.
spec fn run_alike(x: Int, y: Int, a: Draft, b: Draft) -> Bool {
  x == no_object and y == no_object
    or any number, object in a.numbered { object == x and b.numbered.get(number) == y }
}

spec fn all_run_alike(xs: [Int], ys: [Int], a: Draft, b: Draft) -> Bool {
  xs.size == ys.size and every i in 0..xs.size { run_alike(xs[i], ys[i], a, b) }
}

spec fn Graph.drafts_are_level(self, a: Draft, b: Draft) -> Bool {
  a.bytes == b.bytes
    and a.next == b.next
    and a.numbered.size == b.numbered.size
    and @can_number(a.numbered)
    and @can_number(b.numbered)
    and every number, object in a.numbered { @item(object).kind == @item(b.numbered[number]).kind }
}

// Every object that they've written is like the other's.
spec fn Graph.drafts_run_alike(self, a: Draft, b: Draft) -> Bool {
  @drafts_are_level(a, b) and every number, object in a.numbered {
    if number < a.next {
      @item(object).values == @item(b.numbered[number]).values
        and all_run_alike(@item(object).links, @item(b.numbered[number]).links, a, b)
    }
  }
}

proof fn running_alike_lasts(
  xs: [Int],
  ys: [Int],
  a: Draft,
  b: Draft,
  later_a: Draft,
  later_b: Draft,
) {
  require all_run_alike(xs, ys, a, b),
    a.numbered.is_prefix_of(later_a.numbered),
    b.numbered.is_prefix_of(later_b.numbered)
  claim all_run_alike(xs, ys, later_a, later_b)
}

proof fn one_number_begins(bytes: [u8], a: Int, b: Int) {
  require a >= 0,
    b >= 0,
    leb128.encoding(a).is_prefix_of(bytes),
    leb128.encoding(b).is_prefix_of(bytes)
  claim a == b
  decreases a

  if a >= 128 { one_number_begins(bytes[1..], a / 128, b / 128) }
}

proof fn one_run_of_values_begins(bytes: [u8], a: [Int], b: [Int]) {
  require a.size == b.size, encoded(a).is_prefix_of(bytes), encoded(b).is_prefix_of(bytes)
  claim a == b
  decreases a.size

  if a.size > 0 {
    prove encoded(a) == leb128.encoding(zigzag(a[0])) + encoded(a[1..])
    prove encoded(b) == leb128.encoding(zigzag(b[0])) + encoded(b[1..])
    one_number_begins(bytes, zigzag(a[0]), zigzag(b[0]))
    one_run_of_values_begins(bytes[leb128.encoding(zigzag(a[0])).size..], a[1..], b[1..])
  }
}

proof fn equal_link_runs_alike(graph: Graph, a: Draft, b: Draft, x: Int, y: Int, whole: [u8]) {
  spec (later_a, later_b) = (a.with_link(graph, x), b.with_link(graph, y))

  require graph.drafts_are_level(a, b), are_below([x, y], graph.position.items.size)
  require later_a.bytes.is_prefix_of(whole), later_b.bytes.is_prefix_of(whole)

  claim graph.drafts_are_level(later_a, later_b) and run_alike(x, y, later_a, later_b)

  one_number_begins(whole[a.bytes.size..], a.code(graph, x), b.code(graph, y))
}

proof fn equal_links_run_alike(
  graph: Graph,
  a: Draft,
  b: Draft,
  xs: [Int],
  ys: [Int],
  whole: [u8],
) {
  spec (later_a, later_b) = (a.with_links(graph, xs), b.with_links(graph, ys))

  require graph.drafts_are_level(a, b), xs.size == ys.size
  require are_below(xs, graph.position.items.size), are_below(ys, graph.position.items.size)
  require later_a.bytes.is_prefix_of(whole), later_b.bytes.is_prefix_of(whole)

  claim graph.drafts_are_level(later_a, later_b) and all_run_alike(xs, ys, later_a, later_b)

  decreases xs.size

  if xs.size > 0 {
    (next_a, next_b) = (a.with_link(graph, xs[0]), b.with_link(graph, ys[0]))
    equal_link_runs_alike(graph, a, b, xs[0], ys[0], whole)
    equal_links_run_alike(graph, next_a, next_b, xs[1..], ys[1..], whole)
  }
}

proof fn equal_object_runs_alike(graph: Graph, a: Draft, b: Draft, whole: [u8]) {
  spec (later_a, later_b) = (a.with_object(graph), b.with_object(graph))

  require graph.drafts_run_alike(a, b), 0 <= a.next < a.numbered.size
  require later_a.bytes.is_prefix_of(whole), later_b.bytes.is_prefix_of(whole)

  claim graph.drafts_run_alike(later_a, later_b)

  (x, y) = (graph.item(a.numbered[a.next]), graph.item(b.numbered[a.next]))
  one_run_of_values_begins(whole[a.bytes.size..], x.values, y.values)
  (bytes, next) = (a.bytes + encoded(x.values), a.next + 1)
  equal_links_run_alike(
    graph,
    Draft { ..a, bytes, next },
    Draft { ..b, bytes, next },
    x.links,
    y.links,
    whole,
  )
  prove every number in 0..a.next {
    all_run_alike(
      graph.item(a.numbered[number]).links,
      graph.item(b.numbered[number]).links,
      later_a,
      later_b,
    )
  } by {
    running_alike_lasts(
      graph.item(a.numbered[number]).links,
      graph.item(b.numbered[number]).links,
      a,
      b,
      later_a,
      later_b,
    )
  }
}

proof fn equal_objects_run_alike(graph: Graph, a: Draft, b: Draft, limit: Int?, whole: [u8]) {
  spec (later_a, later_b) = (a.with_objects(graph, limit), b.with_objects(graph, limit))

  require graph.drafts_run_alike(a, b),
    a.next >= 0,
    later_a.bytes.is_prefix_of(whole),
    later_b.bytes.is_prefix_of(whole)

  claim graph.drafts_run_alike(later_a, later_b)

  decreases graph.position.items.size - a.next

  if a.next < min(a.numbered.size, graph.position.items.size)
      and not (limit is some(most) and a.bytes.size >= most) {
    equal_object_runs_alike(graph, a, b, whole)
    equal_objects_run_alike(graph, a.with_object(graph), b.with_object(graph), limit, whole)
  }
}

proof fn equal_sections_run_alike(stage: Stage, a: Int, b: Int, limit: Int?) {
  spec graph = stage.graph
  spec (left, right) =
    (stage.opening(a).with_objects(graph, limit), stage.opening(b).with_objects(graph, limit))

  require stage.is_valid(),
    graph.group(a) != no_group,
    graph.group(b) != no_group,
    left.bytes == right.bytes

  claim graph.drafts_run_alike(left, right)
    and run_alike(graph.target(a), graph.target(b), left, right)
  claim graph.group(a) == graph.group(b)

  one_number_begins(left.bytes, stage.header(a), stage.header(b))
  headed = Draft {
    bytes: leb128.encoding(stage.header(a)),
    numbered: stage.kept,
    next: stage.kept.size,
  }

  equal_link_runs_alike(graph, headed, headed, graph.target(a), graph.target(b), left.bytes)
  prove every object in stage.kept {
    all_run_alike(
      graph.item(object).links,
      graph.item(object).links,
      stage.opening(a),
      stage.opening(b),
    )
  } by {
    prove all_run_alike(graph.item(object).links, graph.item(object).links, headed, headed)
  }

  equal_objects_run_alike(graph, stage.opening(a), stage.opening(b), limit, left.bytes)
}

// Whether the cluster's roots can refer to the object at all.
spec fn Stage.sees(self, cluster: [Bool], object: Int) -> Bool {
  object == no_object
    or any root in 0..cluster.size { cluster[root] and @section(root).numbered.has(object) }
}

spec fn swapped_object(left: [Int], right: [Int], object: Int) -> Int {
  if left.has(object) { across(object, left, right) } else { across(object, right, left) }
}

spec fn Stage.twin_swap(self, cluster: [Bool], a: Int, b: Int) -> Match {
  objects = range_list(0, @graph.position.items.size).map(object => {
    if @sees(cluster, object) {
      swapped_object(@section(a).numbered, @section(b).numbered, object)
    } else {
      -1
    }
  })

  roots = range_list(0, cluster.size)
    .map(root => if root == a { b } else if root == b { a } else { root })
  Match {
    objects: Pairing { to: objects, back: objects },
    roots: Pairing { to: roots, back: roots },
  }
}

proof fn swap_pairs_numbers(stage: Stage, cluster: [Bool], a: Int, b: Int, number: Int) {
  spec (left, right) = (stage.section(a).numbered, stage.section(b).numbered)
  spec swap = stage.twin_swap(cluster, a, b).objects

  require stage.is_valid(),
    stage.has_twins(cluster, a, b),
    a != b,
    0 <= number < left.size,
    left.size == right.size

  claim swap.pairs(left[number], right[number]) and swap.pairs(right[number], left[number])

  section_is_valid(stage, a)
  section_is_valid(stage, b)
  prove stage.sees(cluster, left[number]) and stage.sees(cluster, right[number])
  prove left.find(left[number]) == number and right.find(right[number]) == number
  if left[number] != right[number] {
    prove number >= stage.kept.size
      and not stage.kept.has(right[number])
      and not left.has(right[number])
  }
}

// What another root reaches stays where it is.
proof fn swap_keeps_the_rest(
  stage: Stage,
  cluster: [Bool],
  a: Int,
  b: Int,
  root: Int,
  object: Int,
) {
  spec (left, right) = (stage.section(a).numbered, stage.section(b).numbered)

  require stage.is_valid(), stage.has_twins(cluster, a, b), a != b, left.size == right.size
  require object == no_object
    or is_in(root, cluster) and root != a and root != b and stage.section(root).numbered.has(object)

  claim stage.twin_swap(cluster, a, b).objects.pairs(object, object)

  section_is_valid(stage, a)
  section_is_valid(stage, b)
  section_is_valid(stage, root)
  prove stage.sees(cluster, object)
  if left.find(object) is some(number) { prove right[number] == object }
  if right.find(object) is some(number) { prove left[number] == object }
}

proof fn swap_pairs_like_objects(stage: Stage, cluster: [Bool], a: Int, b: Int) {
  spec (left, right) = (stage.section(a), stage.section(b))
  spec swap = stage.twin_swap(cluster, a, b).objects
  spec graph = stage.graph

  require stage.is_valid(), stage.has_twins(cluster, a, b), a != b

  claim swap.pairs_like_objects(graph, graph)
    and swap.pairs_all(left.numbered, right.numbered)
    and swap.pairs_all(right.numbered, left.numbered)

  section_is_valid(stage, a)
  equal_sections_run_alike(stage, a, b, none)
  swap_keeps_the_rest(stage, cluster, a, b, a, no_object)
  prove every number, object in left.numbered {
    swap.pairs(object, right.numbered[number]) and swap.pairs(right.numbered[number], object)
  } by {
    swap_pairs_numbers(stage, cluster, a, b, number)
  }

  prove every number, object in left.numbered {
    swap.pairs_items(graph.item(object), graph.item(right.numbered[number]))
      and swap.pairs_items(graph.item(right.numbered[number]), graph.item(object))
  }

  prove every object, partner in swap.to {
    if swap.pairs(object, partner) { swap.pairs_items(graph.item(object), graph.item(partner)) }
  } by {
    if object != no_object and not left.numbered.has(object) and not right.numbered.has(object) {
      others_stay(stage, cluster, a, b, object)
    }
  }
}

proof fn others_stay(stage: Stage, cluster: [Bool], a: Int, b: Int, object: Int) {
  spec (left, right) = (stage.section(a).numbered, stage.section(b).numbered)
  spec swap = stage.twin_swap(cluster, a, b).objects

  require stage.is_valid(), stage.has_twins(cluster, a, b), a != b, left.size == right.size
  require object != no_object,
    stage.sees(cluster, object),
    not left.has(object),
    not right.has(object)

  claim swap.pairs(object, object)
    and swap.pairs_items(stage.graph.item(object), stage.graph.item(object))

  prove every root in 0..cluster.size {
    if cluster[root] and stage.section(root).numbered.has(object) {
      swap.pairs(object, object)
        and swap.pairs_all(stage.graph.item(object).links, stage.graph.item(object).links)
    }
  } by {
    section_is_valid(stage, root)
    swap_keeps_the_rest(stage, cluster, a, b, root, object)
    prove every link in stage.graph.item(object).links { swap.pairs(link, link) } by {
      swap_keeps_the_rest(stage, cluster, a, b, root, link)
    }
  }
}

proof fn twins_lead_alike(stage: Stage, cluster: [Bool], a: Int, b: Int) {
  require stage.is_valid(), stage.has_twins(cluster, a, b)
  claim stage.led_by(cluster, a) == stage.led_by(cluster, b)
  claim stage.weights(cluster, a) == stage.weights(cluster, b)

  if a != b {
    how = stage.twin_swap(cluster, a, b)
    section_is_valid(stage, a)
    section_is_valid(stage, b)
    equal_sections_run_alike(stage, a, b, none)
    swap_pairs_like_objects(stage, cluster, a, b)
    prove every root, partner in how.roots.to {
      if cluster[root] {
        how.objects.pairs(stage.graph.target(root), stage.graph.target(partner))
      }
    } by {
      section_is_valid(stage, root)
      if root != a and root != b {
        swap_keeps_the_rest(stage, cluster, a, b, root, stage.graph.target(root))
      }
    }

    prove how.pairs_stages(stage, stage, cluster) and how.roots.carry(cluster) == cluster
    leads_are_alike(how, stage, stage, cluster, a)
    weights_are_alike(how, stage, stage, cluster, a)
  }
}
