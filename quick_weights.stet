// Weighs a small heap's roots, with the sums and the comparison that are in weights.stet.
part of heapname

// Returns the heaviest of a run of roots whose sections are equal.
fn QuickNamer.heaviest_roots(
  edit self,
  cluster: RootSet,
  run: RootSet,
  written: Written,
  stage: ProofOnly<Stage>,
) -> RootSet {
  spec all = stage.set(cluster)
  spec ids = range_list(0, tangle_room)

  proved require @can_probe(stage, written, cluster) and stage.are_tied(run, cluster)
  claim never panics
  claim terminates
  claim stage.are_candidates(result, cluster) and @tangle.fits(stage.graph)

  proof ones_are_members(cluster, stage.graph.root_count())
  if cluster.count_ones() <= most_unweighed { return run }

  var weights = [0; tangle_room]
  @reached.grow_to(max_roots, [])
  spec var added: RootSet = 0
  prove every id in ids { stage.weight(stage.set(0), id) == 0 } by {
    no_roots_weigh_nothing(stage, stage.set(0), id)
  }

  for root in set_bits(cluster) {
    invariant @tangle.fits(stage.graph) and @reached.size >= max_roots
    invariant are_among(_rest.rest, cluster) and every other in 0..64 {
      has_bit(added, other) == (has_bit(cluster, other) and not has_bit(_rest.rest, other))
    }

    invariant stage.has_weighed(stage.set(added), ids, weights)
    invariant every other in 0..max_roots {
      if has_bit(added, other) { @reached[other] == stage.own_objects(other) }
    }

    spec (earlier, before) = (added, weights)
    @list_objects(root, written, stage, proof_only(cluster))
    proof own_objects_are_numbered(stage, root)
    add_weights(edit weights, @reached[root])
    spec added = added | (u32(1) << root)
    prove every other in 0..64 {
      has_bit(added, other) == (has_bit(earlier, other) or other == root)
    }

    prove is_in(root, stage.set(added))
      and without_root(stage.set(added), root) == stage.set(earlier)
    proof one_more_is_added(stage, stage.set(added), root, ids, weights, before)
  }

  prove stage.set(added) == all
  proof lowest_bit_is_first(run)
  var best = run.trailing_zeros(), heaviest: RootSet = 0
  prove every root in 0..max_roots {
    if has_bit(run, root) {
      are_below(@reached[root], tangle_room)
        and @reached[root].size == @reached[best].size
        and pick(@reached[root], weights, 0) == stage.weights(all, root)
    }
  } by {
    own_objects_are_numbered(stage, root)
    equal_sections_run_alike(stage, root, best, none)
    prove every id in 0..tangle_room {
      ids[id] == id and weights[id] == min(stage.weight(all, id), weight_ceiling)
    }
  }

  for root in set_bits(run) {
    invariant are_among(_rest.rest, run)
      and stage.has_kept_heaviest(all, run, _rest.rest, heaviest, best)

    order = compare_weights(weights, @reached[root], @reached[best])
    prove every other in 0..max_roots {
      not (outweighs(stage.weights(all, root), stage.weights(all, best))
          and outweighs(stage.weights(all, best), stage.weights(all, other)))
        or outweighs(stage.weights(all, root), stage.weights(all, other))
    } by {
      outweighing_is_an_order(
        stage.weights(all, root),
        stage.weights(all, best),
        stage.weights(all, other),
      )
    }

    proof outweighing_is_an_order(stage.weights(all, root), stage.weights(all, best), [])
    if order is :less { continue }
    if order is :greater { (best, heaviest) = (root, 0) }
    heaviest |= u32(1) << root
  }

  proof kept_roots_are_heaviest(stage, cluster, run, heaviest, best)
  heaviest
}

// Puts the objects of a root's whole section in `reached`. It begins and follows links as `probe`
// does, but compares nothing. Calling `probe` itself made heaps that are weighed a tenth slower.
inline fn QuickNamer.list_objects(
  edit self,
  root: Slot,
  written: Written,
  stage: ProofOnly<Stage>,
  cluster: ProofOnly<RootSet>,
) {
  proved require @can_probe(stage, written, cluster)
    and has_bit(cluster, root)
    and root < @reached.size
  claim never panics
  claim terminates
  claim @tangle.fits(stage.graph) and @reached[root] == stage.own_objects(root)
  claim @reached == (old @reached).with_item_at(root, @reached[root])

  prove every other in 0..64 { has_bit(u32(1) << root, other) == (other == root) }
  var walk = @begin_probe(root, written, stage)
  edit codes = @tangle.probe_codes
  proof section_is_valid(stage, root)
  spec var draft = stage.opening(root)
  edit objects = @reached[root]
  objects.clear()
  while walk.next < walk.end {
    spec trail = Trail { ..stage.trail(root), draft }

    invariant trail.is_queued(@writer.queue, codes, walk)
      and draft.is_valid(stage.graph)
      and draft.with_objects(stage.graph, none) == stage.section(root)
    invariant stage.kept.size <= draft.next
      and objects == draft.numbered[stage.kept.size..draft.next]
    decreases one_byte - walk.next

    prove @writer.queue[walk.next] == draft.numbered[draft.next]
    id = @writer.queue[walk.next]
    objects.push(id)
    walk.next += 1
    proof object_is_followed(draft, stage.graph)
    _ = @writer.mention_links(
      edit codes,
      edit walk,
      @sketch.nodes[id],
      proof_only(Trail { ..stage.trail(root), draft }),
    )
    spec draft = draft.with_object(stage.graph)
  }
}
