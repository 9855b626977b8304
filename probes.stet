// Chooses which roots of a cluster are tried in first place, as `find_candidates` does in
// root_order.stet. The choice is part of the format, and `Stage.candidates` defines it.
part of heapname

// An object's bytes, as numbers that compare in the same order.
type ProbeStep { values: u64 = 0, links: u64 = 0 }

// Returns the roots to try in first place: the heaviest of the rarest run of roots whose sections
// begin alike. It finds the runs in order, and stops at the first root that stands out. Often the
// leads are enough for that.
inline fn QuickNamer.find_candidates(
  edit self,
  cluster: RootSet,
  written: Written,
  stage: ProofOnly<Stage>,
) -> RootSet {
  proved require @can_probe(stage, written, cluster) and cluster != 0
  claim never panics
  claim terminates
  claim stage.are_candidates(result, cluster) and @tangle.fits(stage.graph)

  var limit = starting_limit
  loop {
    invariant @tangle.fits(stage.graph)
      and first_probe_limit <= limit <= probe_growth * max_name_size

    // The shorter limits have all failed to decide it.
    invariant stage.candidates(stage.set(cluster), limit)
      == stage.candidates(stage.set(cluster), first_probe_limit)
    decreases probe_growth * max_name_size - limit

    var rest = cluster, rarest = cluster, are_complete = true
    while rest != 0 {
      invariant @tangle.fits(stage.graph) and stage.has_sorted_out(limit, cluster, rest, rarest)
      invariant are_complete == every root in 0..max_roots {
        if has_bit(cluster, root) and not has_bit(rest, root) {
          stage.probe(root, limit).is_complete()
        }
      }

      decreases rest

      alike = @tangle.least_leads(rest)
      if alike.is_power_of_two() {
        proof least_leads_have_the_least_run(
          @tangle, stage, @sketch.nodes, limit, alike, alike, rest,
        )
        proof single_root_is_rarest(stage, limit, cluster, rest, rarest, alike)
        return alike
      }

      spec tangle = @tangle
      run = @least_run(alike, written, limit, edit are_complete, stage)
      proof least_leads_have_the_least_run(tangle, stage, @sketch.nodes, limit, run, alike, rest)
      proof single_root_is_rarest(stage, limit, cluster, rest, rarest, run)
      if run.is_power_of_two() { return run }

      proof one_more_run_is_sorted_out(stage, limit, cluster, rest, rarest, run)

      if run.count_ones() < rarest.count_ones() { rarest = run }
      rest &= ~run
    }

    proof all_are_sorted_out(stage, @sketch.nodes, limit, cluster, rarest, are_complete)
    if are_complete { return @heaviest_roots(cluster, rarest, written, stage) }
    limit *= limit_factor
  }
}

// Returns the roots whose sections begin with the least bytes, as far as the first object to begin
// `limit` or more bytes in. They must all have the same lead.
inline fn QuickNamer.least_run(
  edit self,
  roots: RootSet,
  written: Written,
  limit: Int,
  edit are_complete: Bool,
  stage: ProofOnly<Stage>,
) -> RootSet {
  proved require @can_probe(stage, written, roots)
    and @tangle.has_least_leads(roots, roots)
    and limit > 2
  claim never panics
  claim terminates
  claim stage.is_least_run(limit, result, roots) and @tangle.fits(stage.graph)
  claim are_complete == (old are_complete and stage.are_all(limit, result, true))

  var run: RootSet = 0, is_complete = true
  spec var done: RootSet = 0
  spec var least: Slot = 0
  for root in set_bits(roots) {
    invariant @tangle.fits(stage.graph) and every other in 0..64 {
      has_bit(roots, other) == (has_bit(done, other) != has_bit(_rest.rest, other))
        and not (has_bit(done, other) and has_bit(_rest.rest, other))
    }

    invariant if run == 0 {
      done == 0
    } else {
      has_bit(run, least)
        and stage.is_least_run(limit, run, done)
        and stage.are_all(limit, run, is_complete)
    }

    invariant run == 0 or stage.has_steps(@tangle.least, least, stage.probe(least, limit).next)

    proof if run != 0 {
      leads_sort_probes(@tangle, stage, @sketch.nodes, roots, limit, root, least)
    }

    prove every other in 0..64 {
      has_bit(u32(1) << root, other) == (other == root)
        and has_bit(run | (u32(1) << root), other) == (has_bit(run, other) or other == root)
        and has_bit(done | (u32(1) << root), other) == (has_bit(done, other) or other == root)
    }

    match @probe(
      root,
      written,
      limit,
      if run == 0 { :less } else { :equal },
      edit is_complete,
      stage,
      proof_only(least),
    ) {
      :less => {
        proof if run != 0 {
          lesser_probe_is_the_run(stage, limit, run, done, least, root)
        }

        run = u32(1) << root
        spec least = root
      }
      :equal => run |= u32(1) << root
      :greater => {}
    }

    spec done = done | (u32(1) << root)
  }

  are_complete &= is_complete
  run
}

// Walks the start of a root's section without writing it, and stops as soon as it's greater than
// the least one. Otherwise it becomes the least one. Pass `less` if there isn't one yet.
inline fn QuickNamer.probe(
  edit self,
  root: Slot,
  written: Written,
  limit: Int,
  take order: Order,
  edit is_complete: Bool,
  stage: ProofOnly<Stage>,
  rival: ProofOnly<Int>,
) -> Order {
  spec own = stage.probe(root, limit)
  spec best = stage.probe(rival, limit)

  proved require @can_probe(stage, written, u32(1) << root) and order is not :greater
  proved require order is :less
    or stage.graph.drafts_are_level(stage.opening(root), stage.opening(rival))
      and stage.has_steps(@tangle.least, rival, best.next)
  claim never panics
  claim terminates
  claim @tangle.fits(stage.graph)
    and is_complete == if result is :greater { old is_complete } else { own.is_complete() }
  claim match result {
    :less => stage.has_steps(@tangle.least, root, own.next)
      and (order is :less or own.bytes.less(best.bytes))
    :equal => order is :equal
      and @tangle.least == old @tangle.least
      and own.bytes == best.bytes
      and own.is_complete() == best.is_complete()
    :greater =>
      order is :equal and @tangle.least == old @tangle.least and best.bytes.less(own.bytes)
  }

  spec graph = stage.graph
  spec was_first = order is :less
  var walk = @begin_probe(root, written, stage)
  edit codes = @tangle.probe_codes
  prove has_bit(u32(1) << root, root)
  proof probe_is_short(stage, @sketch.nodes, root, limit)
  proof section_is_valid(stage, root)
  proof section_is_valid(stage, rival)
  spec var draft = stage.opening(root)
  while walk.next < walk.end and walk.at < limit {
    spec trail = Trail { ..stage.trail(root), draft }

    invariant trail.is_queued(@writer.queue, codes, walk)
      and stage.is_probing(root, limit, draft)
      and walk.at == draft.bytes.size
    invariant stage.has_steps(@tangle.least, root, draft.next)
    invariant if order is :equal {
      not was_first and @tangle.least == old @tangle.least and stage.are_level(rival, limit, draft)
    } else {
      order is :less and (was_first or own.bytes.less(best.bytes))
    }

    decreases one_byte - walk.next

    prove @writer.queue[walk.next] == draft.numbered[draft.next]
    node = @sketch.nodes[@writer.queue[walk.next]]
    proof probe_goes_on(stage, root, limit, draft)
    proof node_is_short(draft, graph, @sketch.nodes)
    proof swapped_word_begins_with(node.values, encoded(draft.next_item(graph).values))
    proof if order is :equal {
      steps_compare(
        stage,
        @sketch.nodes,
        root,
        rival,
        limit,
        draft,
        @tangle.least,
        node.values.swap_bytes(),
      )
    }

    edit least = @tangle.least[walk.next]
    walk.next += 1
    walk.at += node.value_size + node.link_count
    if not keep_least(edit least.values, node.values.swap_bytes(), edit order) { return :greater }

    links = @writer.mention_links(
      edit codes,
      edit walk,
      node,
      proof_only(Trail { ..stage.trail(root), draft }),
    )
    if not keep_least(edit least.links, links, edit order) { return :greater }
    spec draft = draft.with_object(graph)
  }

  is_complete = walk.next == walk.end
  order
}

// Begins a walk through a root's section that writes nothing. It numbers the objects in
// `probe_codes`, so it leaves nothing to undo.
inline fn QuickNamer.begin_probe(
  edit self,
  root: Slot,
  written: Written,
  stage: ProofOnly<Stage>,
) -> Walk {
  spec trail = Trail { ..stage.trail(root), draft: stage.opening(root) }

  proved require @can_probe(stage, written, u32(1) << root)
  claim never panics
  claim trail.is_queued(@writer.queue, @tangle.probe_codes, result) and result.at == 2
  claim @tangle.fits(stage.graph) and @tangle.least == old @tangle.least

  prove has_bit(u32(1) << root, root) and stage.set(u32(1) << root)[root]
  edit codes = @tangle.probe_codes
  for id in 0..tangle_room { codes[id] = @codes[id] }

  // The header and the root's link take a byte each.
  var walk = Walk { at: 2, next: written.end, end: written.end }
  proof trail_can_begin(stage, stage.set(u32(1) << root), root, codes, @writer.queue, walk)
  proof section_is_valid(stage, root)
  _ = @writer.mention(edit codes, edit walk, @sketch.roots[root], proof_only(stage.trail(root)))
  walk
}

// Returns the codes of a node's links, with the first one highest.
inline fn Writer.mention_links(
  edit self,
  edit codes: Codes,
  edit walk: Walk,
  node: Node,
  trail: ProofOnly<Trail>,
) -> u64 {
  spec graph = trail.graph
  spec valued = trail.draft.with_values(graph)
  spec targets = trail.draft.next_item(graph).links

  proved require Trail { ..trail, draft: valued }.is_queued(@queue, codes, walk)
    and trail.draft.next >= 0
  proved require node.link_count == targets.size and begins_with_links(node.links, targets)
  claim never panics
  claim trail.with_object().is_queued(@queue, codes, walk)
    and result == key_of(trail.draft.next_codes(graph))

  if walk.end > one_byte { panic("a code needs more than one byte") }
  prove leads_into(targets, trail.region) and are_below(targets, graph.size())
  spec var now = Trail { ..trail, draft: valued }
  spec var written: List<u8> = []
  var links = u64(0)
  for i in 0..max_links {
    invariant i <= node.link_count
      and now == Trail { ..trail, draft: now.draft }
      and now.is_queued(@queue, codes, walk)
    invariant now.draft.with_links(graph, targets[i..]) == trail.with_object().draft
    invariant now.draft.bytes == valued.bytes + written
      and written.size == i
      and links == key_of(written)

    if i >= node.link_count { break }
    code = @mention(edit codes, edit walk, node.link(i), proof_only(now))
    proof key_grows(written, code)
    links = (links <<% 8) | u64(code)
    spec now = now.with_link(targets[i])
    spec written = written + [code]
  }

  links
}

// Returns false if the word makes the probe greater.
inline fn keep_least(edit least: u64, word: u64, edit order: Order) -> Bool {
  if order is :equal {
    if word > least { return false }
    if word < least { order = :less }
  }

  least = word
  true
}

inline fn Tangle.least_leads(self, roots: RootSet) -> RootSet {
  proved require roots != 0 and has_only_below(roots, @root_count)
  claim never panics
  claim terminates
  claim @has_least_leads(result, roots)

  spec var best = roots.trailing_zeros()
  var least = Int.max_value()
  for root in set_bits(roots) {
    invariant are_among(_rest.rest, roots)
      and 0 <= best < max_roots
      and has_bit(roots, best)
      and @leads[best] <= least
    invariant every other in 0..max_roots {
      if has_bit(roots, other) and not has_bit(_rest.rest, other) { least <= @leads[other] }
    }

    spec best = if @leads[root] <= least { root } else { best }
    least = min(least, @leads[root])
  }

  equal = roots_where(@root_count, root => @leads[root] == least)

  equal & roots
}
