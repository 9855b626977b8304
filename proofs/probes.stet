// Leads and probe steps compare as the bytes of their sections do, so the quick code tries the same
// roots in first place as `Stage.candidates`.
part of heapname

spec fn Graph.lead_bytes(self, root: Int) -> List<u8> {
  item = @item(@target(root))
  [u8.wrap(@group(root)), u8.wrap(unmentioned + 1 + item.kind)] + encoded(item.values)
}

spec fn Tangle.fits(self, graph: Graph) -> Bool {
  graph.size() <= tangle_room
    and graph.size() * graph.plan.groups.size <= one_byte
    and @root_count == graph.root_count() <= max_roots
    and @group_count == graph.plan.groups.size
    and @fixed_end == graph.first_code() + graph.fixed_part().numbered.size
    and @sections_room == max_node_bytes * graph.size() + 2 * @root_count + block_size
    and every root, group in graph.plan.root_groups {
      group == no_group
        or @groups[root] == group
          and graph.has_lead(root, @leads[root])
          and graph.has_reach(root, @reach[root])
    }
}

spec fn Graph.has_lead(self, root: Int, lead: Int) -> Bool {
  opaque

  0 <= lead <= Int.max_value()
    and (@target(root) == no_object
      or @fixed_part().numbered.has(@target(root))
      or begins_with(u64(lead), 8, @lead_bytes(root)))
}

spec fn Stage.has_left(self, unwritten: u64) -> Bool {
  every id in 0..@graph.size() {
    is_set(unwritten, id) == (id != no_object and not @kept.has(id))
  }
}

spec fn Written.fits(self, stage: Stage) -> Bool {
  @end == stage.graph.first_code() + stage.kept.size and stage.has_left(@unwritten)
}

spec fn Stage.is_in_tangle(self) -> Bool {
  @is_valid()
    and @fixed_count == @graph.fixed_part().numbered.size
    and @graph.fixed_part().numbered.is_prefix_of(@kept)
    and @has_short_headers()
}

spec fn Stage.set(self, roots: u32) -> List<Bool> { mask_of(roots, @graph.root_count()) }

spec fn Stage.are_loose(self, roots: u32) -> Bool {
  every root in 0..64 { not has_bit(roots, root) or @graph.group(root) != no_group }
}

// Only what these roots reach has to have its first code.
spec fn Stage.has_codes(self, codes: [u8], roots: [Bool]) -> Bool {
  @graph.has_codes(codes, @kept, []) and every id in 1..min(@graph.size(), one_byte) {
    if @is_reached(roots, id) { codes[id] == unmentioned + 1 + @graph.item(id).kind }
  }
}

spec fn QuickNamer.is_at(self, stage: Stage, written: Written, roots: u32) -> Bool {
  stage.is_in_tangle()
    and stage.are_loose(roots)
    and written.fits(stage)
    and @sketch.shows(stage.graph)
    and @tangle.fits(stage.graph)
    and stage.has_codes(@codes, stage.set(roots))
}

// None of their own objects has been written yet.
spec fn Stage.are_unwritten(self, roots: u32) -> Bool {
  every root in 0..max_roots {
    if has_bit(roots, root) {
      @graph.target(root) != no_object and not @kept.has(@graph.target(root))
    }
  }
}

spec fn Stage.trail(self, root: Int) -> Trail {
  Trail {
    graph: @graph,
    draft: Draft { bytes: leb128.encoding(@header(root)), numbered: @kept, next: @kept.size },
    base: @kept.size,
    region: @section(root).numbered,
  }
}

proof fn trail_can_begin(
  stage: Stage,
  roots: [Bool],
  root: Int,
  codes: [u8],
  queue: [u8],
  walk: Walk,
) {
  require stage.is_valid(),
    stage.graph.plan.kinds.size + stage.graph.size() <= one_byte,
    is_in(root, roots)
  require stage.graph.has_codes(codes, stage.kept, [])
  require every id in 1..stage.graph.size() {
    if stage.reaches(root, id) { codes[id] == unmentioned + 1 + stage.graph.item(id).kind }
  }

  require walk.next == stage.graph.first_code() + stage.kept.size, walk.end == walk.next
  claim stage.trail(root).is_queued(queue, codes, walk)
    and leads_into([stage.graph.target(root)], stage.trail(root).region)

  section_is_valid(stage, root)
  numbers_fit(stage.graph, stage.kept)
}

proof fn probe_begins_with_its_lead(stage: Stage, nodes: [Node], root: Int, limit: Int) {
  spec item = stage.graph.item(stage.graph.target(root))

  require stage.is_in_tangle(),
    stage.graph.is_drawn_by(nodes),
    stage.graph.group(root) != no_group,
    limit > 2
  require stage.graph.target(root) != no_object, not stage.kept.has(stage.graph.target(root))

  claim stage.header(root) < one_byte and 0 <= item.kind < one_byte - 1
  claim stage.opening(root).bytes == [u8(stage.header(root)), u8(1 + item.kind)]
  claim (stage.opening(root).bytes + encoded(item.values)).is_prefix_of(
    stage.probe(root, limit).bytes
  )

  probe_is_short(stage, nodes, root, limit)
}

proof fn lesser_values_stay_less(a: [Int], b: [Int]) {
  require a.size == b.size, encoded(a).less(encoded(b))
  claim stays_less(encoded(a), encoded(b))

  if encoded(a).is_prefix_of(encoded(b)) { one_run_of_values_begins(encoded(b), a, b) }
}

proof fn leads_sort_probes(
  tangle: Tangle,
  stage: Stage,
  nodes: [Node],
  roots: u32,
  limit: Int,
  a: Slot,
  b: Slot,
) {
  spec graph = stage.graph

  require stage.is_in_tangle(), graph.is_drawn_by(nodes), tangle.fits(graph), limit > 2
  require stage.are_loose(roots), stage.are_unwritten(roots), has_bit(roots, a), has_bit(roots, b)

  claim if tangle.leads[a] < tangle.leads[b] {
    stage.probe(a, limit).bytes.less(stage.probe(b, limit).bytes)
  }

  claim if tangle.leads[a] == tangle.leads[b] {
    graph.drafts_are_level(stage.opening(a), stage.opening(b))
  }

  unfold graph.has_lead(a, tangle.leads[a])
  unfold graph.has_lead(b, tangle.leads[b])
  probe_begins_with_its_lead(stage, nodes, a, limit)
  probe_begins_with_its_lead(stage, nodes, b, limit)
  section_is_valid(stage, a)
  section_is_valid(stage, b)
  (x, y) = (graph.item(graph.target(a)), graph.item(graph.target(b)))
  (left, right) = (stage.opening(a).bytes, stage.opening(b).bytes)
  prove begins_with(u64(tangle.leads[a]), 8, graph.lead_bytes(a))
    and begins_with(u64(tangle.leads[b]), 8, graph.lead_bytes(b))
  if tangle.leads[a] == tangle.leads[b] {
    prove graph.lead_bytes(a)[0] == graph.lead_bytes(b)[0]
      and graph.lead_bytes(a)[1] == graph.lead_bytes(b)[1]
  } else if tangle.leads[a] < tangle.leads[b] {
    lesser_word_is_less(
      u64(tangle.leads[a]),
      u64(tangle.leads[b]),
      8,
      graph.lead_bytes(a),
      graph.lead_bytes(b),
    )
    if graph.group(a) != graph.group(b) {
      less_past(graph.lead_bytes(a), graph.lead_bytes(b), 0)
      less_past(stage.probe(a, limit).bytes, stage.probe(b, limit).bytes, 0)
    } else if x.kind != y.kind {
      less_past(graph.lead_bytes(a), graph.lead_bytes(b), 1)
      less_past(stage.probe(a, limit).bytes, stage.probe(b, limit).bytes, 1)
    } else {
      less_past(graph.lead_bytes(a), graph.lead_bytes(b), 2)
      prove graph.lead_bytes(a)[2..] == encoded(x.values)
        and graph.lead_bytes(b)[2..] == encoded(y.values)
      lesser_values_stay_less(x.values, y.values)
      less_after_the_same(left, encoded(x.values), encoded(y.values))
      staying_less_lasts(
        left + encoded(x.values),
        right + encoded(y.values),
        stage.probe(a, limit).bytes,
        stage.probe(b, limit).bytes,
      )
    }
  }
}

// A root's draft, once the objects before this number have been written.
spec fn Stage.partway(self, root: Int, next: Int) -> Draft {
  decreases next - @kept.size

  if next <= @kept.size { @opening(root) } else { @partway(root, next - 1).with_object(@graph) }
}

spec fn Draft.next_item(self, graph: Graph) -> Item {
  graph.item(@numbered.get(@next) else no_object)
}

spec fn Draft.with_values(self, graph: Graph) -> Draft {
  Draft { ..self, bytes: @bytes + encoded(@next_item(graph).values), next: @next + 1 }
}

spec fn Draft.next_codes(self, graph: Graph) -> List<u8> {
  @with_object(graph).bytes[@with_values(graph).bytes.size..]
}

spec fn ProbeStep.is_next_in(self, draft: Draft, graph: Graph) -> Bool {
  begins_with(@values, 8, encoded(draft.next_item(graph).values))
    and @links == key_of(draft.next_codes(graph))
}

spec fn Stage.has_steps(self, steps: [ProbeStep], root: Int, end: Int) -> Bool {
  every next in @kept.size..end {
    steps.get(@graph.first_code() + next) is some(step)
      and step.is_next_in(@partway(root, next), @graph)
  }
}

spec fn Stage.is_probing(self, root: Int, limit: Int, draft: Draft) -> Bool {
  draft == @partway(root, draft.next)
    and draft.next >= @kept.size
    and draft.is_valid(@graph)
    and draft.with_objects(@graph, limit) == @probe(root, limit)
}

proof fn probe_goes_on(stage: Stage, root: Int, limit: Int, draft: Draft) {
  spec later = draft.with_object(stage.graph)

  require stage.is_probing(root, limit, draft), not draft.is_complete(), draft.bytes.size < limit

  claim stage.is_probing(root, limit, later)
    and stage.probe(root, limit).grows_from(later)
    and later.grows_from(draft.with_values(stage.graph))

  object_is_followed(draft, stage.graph)
}

proof fn swapped_word_begins_with(word: u64, bytes: [u8]) {
  require packs(word, bytes)
  claim begins_with(word.swap_bytes(), 8, bytes)
}

proof fn value_words_compare(graph: Graph, nodes: [Node], a: Draft, b: Draft, x: u64, y: u64) {
  spec (left, right) = (a.next_item(graph).values, b.next_item(graph).values)

  require graph.is_drawn_by(nodes), graph.drafts_are_level(a, b), 0 <= a.next < a.numbered.size
  require begins_with(x, 8, encoded(left)), begins_with(y, 8, encoded(right))

  claim if x < y {
    stays_less(a.with_values(graph).bytes, b.with_values(graph).bytes)
  }

  claim if x == y { left == right }

  if x < y {
    lesser_word_is_less(x, y, 8, encoded(left), encoded(right))
    lesser_values_stay_less(left, right)
  } else if x == y {
    one_run_of_values_begins(
      if encoded(left).size < encoded(right).size { encoded(right) } else { encoded(left) },
      left,
      right,
    )
  }
}

proof fn keys_compare(a: [u8], b: [u8]) {
  require a.size == b.size
  claim if key_of(a) < key_of(b) { stays_less(a, b) }
  claim if key_of(a) == key_of(b) { a == b }

  if a.size > 0 {
    last = a.size - 1
    keys_compare(a[..last], b[..last])
    if key_of(a[..last]) < key_of(b[..last]) { staying_less_lasts(a[..last], b[..last], a, b) }
  }
}

proof fn link_words_compare(graph: Graph, nodes: [Node], a: Draft, b: Draft) {
  spec (x, y) = (key_of(a.next_codes(graph)), key_of(b.next_codes(graph)))

  require graph.is_drawn_by(nodes), graph.drafts_are_level(a, b), 0 <= a.next < a.numbered.size
  require a.next_item(graph).values == b.next_item(graph).values

  claim if x < y {
    stays_less(a.with_object(graph).bytes, b.with_object(graph).bytes)
  }

  claim if x == y {
    graph.drafts_are_level(a.with_object(graph), b.with_object(graph))
  }

  (from_a, from_b) = (a.with_values(graph), b.with_values(graph))
  links_are_short(from_a, graph, a.next_item(graph).links)
  keys_compare(a.next_codes(graph), b.next_codes(graph))
  prove a.with_object(graph).bytes == from_a.bytes + a.next_codes(graph)
    and b.with_object(graph).bytes == from_a.bytes + b.next_codes(graph)

  if x == y {
    equal_links_run_alike(
      graph,
      from_a,
      from_b,
      a.next_item(graph).links,
      b.next_item(graph).links,
      a.with_object(graph).bytes,
    )
  }
}

// The two probes have been the same so far.
spec fn Stage.are_level(self, other: Int, limit: Int, draft: Draft) -> Bool {
  @is_probing(other, limit, @partway(other, draft.next))
    and @graph.drafts_are_level(draft, @partway(other, draft.next))
}

// How the next step of a probe compares with the least one's. Only the values may be known.
proof fn steps_compare(
  stage: Stage,
  nodes: [Node],
  root: Int,
  other: Int,
  limit: Int,
  draft: Draft,
  steps: [ProbeStep],
  values: u64,
) {
  spec graph = stage.graph
  spec (own, least) = (stage.probe(root, limit).bytes, stage.probe(other, limit).bytes)
  spec links = key_of(draft.next_codes(graph))

  require graph.is_drawn_by(nodes),
    stage.is_probing(root, limit, draft),
    not draft.is_complete(),
    draft.bytes.size < limit
  require stage.are_level(other, limit, draft),
    stage.has_steps(steps, other, stage.probe(other, limit).next)
  require begins_with(values, 8, encoded(draft.next_item(graph).values))

  claim steps.get(graph.first_code() + draft.next) is some(step)
    and if values == step.values and links == step.links {
      stage.are_level(other, limit, draft.with_object(graph))
    } else if values < step.values or values == step.values and links < step.links {
      own.less(least)
    } else {
      least.less(own)
    }

  rival = stage.partway(other, draft.next)
  probe_goes_on(stage, root, limit, draft)
  probe_goes_on(stage, other, limit, rival)
  step = steps[graph.first_code() + draft.next]
  prove step.is_next_in(rival, graph)
  value_words_compare(graph, nodes, draft, rival, values, step.values)
  value_words_compare(graph, nodes, rival, draft, step.values, values)
  if values < step.values {
    staying_less_lasts(draft.with_values(graph).bytes, rival.with_values(graph).bytes, own, least)
  } else if values > step.values {
    staying_less_lasts(rival.with_values(graph).bytes, draft.with_values(graph).bytes, least, own)
  } else {
    link_words_compare(graph, nodes, draft, rival)
    link_words_compare(graph, nodes, rival, draft)
  }
}

// The run has just the roots among these whose probes are least.
spec fn Stage.is_least_run(self, limit: Int, run: u32, roots: u32) -> Bool {
  run != 0 and are_among(run, roots) and every a in 0..max_roots, b in 0..max_roots {
    if has_bit(run, a) and has_bit(roots, b) {
      if has_bit(run, b) {
        @probe(a, limit).bytes == @probe(b, limit).bytes
      } else {
        @probe(a, limit).bytes.less(@probe(b, limit).bytes)
      }
    }
  }
}

spec fn Stage.are_all(self, limit: Int, roots: u32, is_complete: Bool) -> Bool {
  every root in 0..max_roots {
    if has_bit(roots, root) { @probe(root, limit).is_complete() == is_complete }
  }
}

proof fn lesser_probe_is_the_run(
  stage: Stage,
  limit: Int,
  run: u32,
  done: u32,
  least: Slot,
  root: Slot,
) {
  require stage.is_least_run(limit, run, done),
    has_bit(run, least),
    stage.probe(root, limit).bytes.less(stage.probe(least, limit).bytes)
  claim every other in 0..max_roots {
    if has_bit(done, other) {
      stage.probe(root, limit).bytes.less(stage.probe(other, limit).bytes)
    }
  }
}

spec fn Tangle.has_least_leads(self, alike: u32, roots: u32) -> Bool {
  alike != 0 and are_among(alike, roots) and every a in 0..max_roots, b in 0..max_roots {
    if has_bit(alike, a) and has_bit(roots, b) {
      if has_bit(alike, b) { @leads[a] == @leads[b] } else { @leads[a] < @leads[b] }
    }
  }
}

proof fn least_leads_have_the_least_run(
  tangle: Tangle,
  stage: Stage,
  nodes: [Node],
  limit: Int,
  run: u32,
  alike: u32,
  rest: u32,
) {
  require stage.is_in_tangle(), stage.graph.is_drawn_by(nodes), tangle.fits(stage.graph), limit > 2
  require stage.are_loose(rest), stage.are_unwritten(rest), tangle.has_least_leads(alike, rest)
  require run == alike and alike.is_power_of_two() or stage.is_least_run(limit, run, alike)
  claim stage.is_least_run(limit, run, rest)

  lowest_bit_is_first(alike)
  prove every a in 0..max_roots, b in 0..max_roots {
    if has_bit(alike, a) and has_bit(rest, b) and not has_bit(alike, b) {
      stage.probe(a, limit).bytes.less(stage.probe(b, limit).bytes)
    }
  } by {
    leads_sort_probes(tangle, stage, nodes, rest, limit, a, b)
  }
}

// The runs that aren't in `rest` have been found, from the least up. None of them is a single root,
// and the first of the shortest is `rarest`.
spec fn Stage.has_sorted_out(self, limit: Int, cluster: u32, rest: u32, rarest: u32) -> Bool {
  (all, best) = (@set(cluster), rarest.trailing_zeros())
  are_among(rest, cluster)
    and are_among(rarest, cluster)
    and (if rest == cluster {
      rarest == cluster
    } else {
      is_set(rarest, best) and not is_set(rest, best) and @set(rarest) == @run_of(all, limit, best)
    })
    and every a in 0..max_roots {
      if has_bit(cluster, a) and not has_bit(rest, a) {
        size_of(@run_of(all, limit, a)) > 1
          and not @is_rarer(all, limit, a, best)
          and every b in 0..max_roots {
            if has_bit(rest, b) { @probe(a, limit).bytes.less(@probe(b, limit).bytes) }
          }
      }
    }
}

proof fn least_run_is_whole(
  stage: Stage,
  limit: Int,
  cluster: u32,
  rest: u32,
  rarest: u32,
  run: u32,
) {
  require stage.are_loose(cluster),
    stage.graph.root_count() <= max_roots,
    stage.has_sorted_out(limit, cluster, rest, rarest),
    stage.is_least_run(limit, run, rest)
  claim every root in 0..max_roots {
    if has_bit(run, root) {
      stage.run_of(stage.set(cluster), limit, root) == stage.set(run)
    }
  }

  claim run.count_ones() == size_of(stage.set(run))
    and run.is_power_of_two() == (run.count_ones() == 1)
    and run.count_ones() > 0

  prove every root in 0..max_roots {
    not stage.probe(root, limit).bytes.less(stage.probe(root, limit).bytes)
  } by {
    less_order(stage.probe(root, limit).bytes, stage.probe(root, limit).bytes, [])
  }

  ones_are_members(run, stage.graph.root_count())
  lowest_bit_is_first(run)
  prove stage.set(run)[run.trailing_zeros()]
}

proof fn rarest_is_one_run(stage: Stage, limit: Int, cluster: [Bool], best: Int) {
  require is_in(best, cluster),
    every root in 0..cluster.size {
      not (cluster[root] and stage.is_rarer(cluster, limit, root, best))
    }

  claim stage.rarest(cluster, limit) == stage.run_of(cluster, limit, best)

  prove every root in 0..cluster.size {
    stage.is_rarest(cluster, limit, root) == stage.run_of(cluster, limit, best)[root]
  }
}

proof fn single_root_is_rarest(
  stage: Stage,
  limit: Int,
  cluster: u32,
  rest: u32,
  rarest: u32,
  run: u32,
) {
  require stage.are_loose(cluster),
    stage.graph.root_count() <= max_roots,
    stage.has_sorted_out(limit, cluster, rest, rarest),
    stage.is_least_run(limit, run, rest)
  claim if run.is_power_of_two() {
    stage.candidates(stage.set(cluster), limit) == stage.set(run)
  }

  least_run_is_whole(stage, limit, cluster, rest, rarest, run)
  lowest_bit_is_first(run)
  (all, best) = (stage.set(cluster), run.trailing_zeros())
  if run.is_power_of_two() {
    prove every root in 0..all.size {
      not (all[root] and stage.is_rarer(all, limit, root, best))
    } by {
      prove not all[root]
        or stage.run_of(all, limit, root)[root] and size_of(stage.run_of(all, limit, root)) > 0
      less_order(stage.probe(root, limit).bytes, stage.probe(best, limit).bytes, [])
    }

    rarest_is_one_run(stage, limit, all, best)
  }
}

proof fn only_run_is_all(cluster: u32, run: u32, count: Int) {
  require 0 <= count <= max_roots,
    has_only_below(cluster, count),
    are_among(run, cluster),
    run.count_ones() >= cluster.count_ones()
  claim run == cluster

  ones_are_members(run, count)
  prove every root in 0..64 { has_bit(run, root) == has_bit(cluster, root) }
}

proof fn one_more_run_is_sorted_out(
  stage: Stage,
  limit: Int,
  cluster: u32,
  rest: u32,
  rarest: u32,
  run: u32,
) {
  spec next = if run.count_ones() < rarest.count_ones() { run } else { rarest }

  require stage.are_loose(cluster),
    stage.graph.root_count() <= max_roots,
    stage.has_sorted_out(limit, cluster, rest, rarest),
    stage.is_least_run(limit, run, rest)
  require not run.is_power_of_two()

  claim stage.has_sorted_out(limit, cluster, rest & ~run, next) and rest & ~run < rest

  least_run_is_whole(stage, limit, cluster, rest, rarest, run)
  lowest_bit_is_first(run)
  ones_are_members(rarest, stage.graph.root_count())
  (all, left, best) = (stage.set(cluster), rest & ~run, next.trailing_zeros())
  prove every root in 0..64 {
    has_bit(left, root) == (has_bit(rest, root) and not has_bit(run, root))
  }

  prove has_bit(rest & run, run.trailing_zeros())
    and rest & run != 0
    and left < rest
    and left != cluster
  if rest == cluster and next != run { only_run_is_all(cluster, run, stage.graph.root_count()) }
  prove next == run or rest != cluster and next == rarest
  prove stage.run_of(all, limit, best) == stage.set(next)
    and size_of(stage.set(next)) == next.count_ones()
  prove every root in 0..max_roots {
    not (has_bit(run, root) and stage.is_rarer(all, limit, root, best))
  } by {
    less_order(stage.probe(root, limit).bytes, stage.probe(best, limit).bytes, [])
  }

  prove every root in 0..max_roots {
    not (has_bit(cluster, root)
      and not has_bit(rest, root)
      and stage.is_rarer(all, limit, root, best))
  }
}

// Unless there's just one, the candidates' whole sections are equal.
spec fn Stage.are_candidates(self, candidates: u32, cluster: u32) -> Bool {
  candidates != 0
    and are_among(candidates, cluster)
    and @set(candidates) == @candidates(@set(cluster), first_probe_limit)
    and (candidates.is_power_of_two() or every a in 0..max_roots, b in 0..max_roots {
      if has_bit(candidates, a) and has_bit(candidates, b) {
        @section(a).bytes == @section(b).bytes
      }
    })
}

// These roots' whole sections are equal, and the heaviest of them are the candidates.
spec fn Stage.are_tied(self, run: u32, cluster: u32) -> Bool {
  run != 0
    and are_among(run, cluster)
    and @heaviest(@set(cluster), @set(run)) == @candidates(@set(cluster), first_probe_limit)
    and every a in 0..max_roots, b in 0..max_roots {
      if has_bit(run, a) and has_bit(run, b) { @section(a).bytes == @section(b).bytes }
    }
}

proof fn all_are_sorted_out(
  stage: Stage,
  nodes: [Node],
  limit: Int,
  cluster: u32,
  rarest: u32,
  are_complete: Bool,
) {
  spec all = stage.set(cluster)

  require stage.is_in_tangle(),
    stage.graph.is_drawn_by(nodes),
    stage.are_loose(cluster),
    stage.graph.root_count() <= max_roots
  require cluster != 0,
    stage.has_sorted_out(limit, cluster, 0, rarest),
    0 < limit < last_probe_limit,
    are_complete == stage.are_all(limit, cluster, true)
  require stage.candidates(all, limit) == stage.candidates(all, first_probe_limit)

  claim if are_complete {
    stage.are_tied(rarest, cluster)
  } else {
    limit <= max_name_size
      and stage.candidates(all, limit * probe_growth) == stage.candidates(all, first_probe_limit)
  }

  best = rarest.trailing_zeros()
  rarest_is_one_run(stage, limit, all, best)
  prove stage.are_complete(all, limit) == are_complete and size_of(stage.rarest(all, limit)) > 1
  if are_complete {
    prove every root in 0..max_roots {
      if has_bit(rarest, root) {
        stage.set(rarest)[root] and stage.section(root).bytes == stage.probe(best, limit).bytes
      }
    } by {
      complete_probe_is_section(stage, root, limit)
    }
  } else {
    prove every root in 0..max_roots {
      if has_bit(cluster, root) {
        stage.probe(root, limit).is_complete() or limit <= max_name_size
      }
    } by {
      probe_is_short(stage, nodes, root, limit)
      section_is_valid(stage, root)
      stopped_walk_is_at_its_limit(stage.opening(root), stage.graph, limit)
    }
  }
}

proof fn stopped_walk_is_at_its_limit(draft: Draft, graph: Graph, limit: Int) {
  require draft.is_valid(graph)
  claim draft.with_objects(graph, limit).is_complete()
    or draft.with_objects(graph, limit).bytes.size >= limit
  decreases graph.size() - draft.next

  if not draft.is_complete() {
    object_is_followed(draft, graph)
    stopped_walk_is_at_its_limit(draft.with_object(graph), graph, limit)
  }
}

spec fn QuickNamer.can_probe(self, stage: Stage, written: Written, cluster: u32) -> Bool {
  @is_at(stage, written, cluster) and stage.are_unwritten(cluster)
}
