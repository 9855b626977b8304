// Searches for the order of a small heap's roots. It makes the same choices as root_order.stet.
part of heapname

// Writes some roots at `to` in their canonical order, and returns where they end. The buffer is
// free from `free` on. Returns none if that isn't enough.
simd fn QuickNamer.write_roots(
  edit self,
  roots: RootSet,
  written: Written,
  to: Offset,
  free: Offset,
  stage: ProofOnly<Stage>,
) -> Offset? {
  proved require @is_at(stage, written, roots) and to + stage.room(roots) + block_size <= free
  claim never panics except ["deep recursion"]
  claim terminates
  claim @scratch().has_only_used(old @scratch(), stage, roots, to, free)
  claim if result is some(end) {
    @has_written(stage.roots_bytes(stage.set(roots)), to, end, stage.room(roots))
  }

  decreases (size_of(stage.set(roots)), 2)

  if free + 3 * @tangle.sections_room > scratch_end { return none }

  shared = @tangle.shared_by(roots, written, stage)
  var sharing = @tangle.roots_reaching(shared) & roots, slots = roots & ~sharing
  prove every root in 0..64 {
    has_bit(slots, root) == (has_bit(roots, root) and not has_bit(sharing, root))
      and (has_bit(roots, root) or not has_bit(sharing, root))
  }

  prove every root in 0..max_roots {
    if has_bit(slots, root) { stage.is_alone(roots, root) }
  } by {
    if has_bit(roots, root) { sharing_is_told(@tangle, stage, shared, roots, root) }
  }

  prove every root in 0..max_roots {
    if has_bit(sharing, root) {
      stage.graph.target(root) != no_object and not stage.kept.has(stage.graph.target(root))
    }
  } by {
    if has_bit(roots, root) { sharing_is_told(@tangle, stage, shared, roots, root) }
  }

  proof sections_room_is_enough(@tangle, stage, roots)
  proof progress_begins(stage, roots, free, @scratch())
  spec start = stage.no_progress(roots, free, @scratch())
  var progress: ProofOnly<Progress> = proof_only(start)
  var at = @write_lone_roots(slots, written, free, edit progress)

  while sharing != 0 {
    invariant progress.goes_on_from(start)
      and progress.is_at(@scratch())
      and at == progress.end()
      and stage.are_unwritten(sharing)
    invariant every root in 0..64 {
      has_bit(sharing, root) == (has_bit(roots, root) and not has_bit(progress.done, root))
        and has_bit(slots, root) == has_bit(progress.used, root)
    }

    decreases sharing

    leader = sharing.trailing_zeros()
    proof lowest_bit_is_first(sharing)
    proof rest_is_apart(progress, @scratch(), sharing)
    cluster = @tangle.cluster_of(leader, sharing, shared, stage, proof_only(roots))
    proof cluster_can_be_written(progress, @scratch(), cluster)
    proof fewer_roots_reach_less(stage, progress.done, roots)
    proof fewer_roots_reach_less(stage, cluster, roots)
    if cluster == roots {
      proof one_cluster_is_all(stage, stage.set(roots))
      return @write_cluster(cluster, shared, written, to, free, stage)
    }

    spec earlier = @scratch()
    end = try @write_cluster(cluster, shared, written, at, free + @tangle.sections_room, stage)
    @parts.put(leader, at, end)
    proof part_is_added(progress, @scratch(), earlier, @sketch.nodes, leader, cluster)
    progress = proof_only(progress.with_cluster(leader, cluster, @writer.out[at..end]))
    at = end
    prove has_bit(sharing & cluster, leader) and sharing & ~cluster < sharing
    sharing &= ~cluster
    slots |= u32(1) << leader
  }

  proof progress_ends(progress, @scratch(), slots)
  proof fewer_roots_reach_less(stage, progress.done, roots)
  @parts.make_keys(slots, @writer.out, proof_only(progress.contents))
  @parts.join(slots, @tangle.root_count, edit @writer.out, to, proof_only(progress.contents))
}

// Writes a part for each of these roots, which share nothing, and returns where the last one ends.
inline fn QuickNamer.write_lone_roots(
  edit self,
  roots: RootSet,
  written: Written,
  free: Offset,
  edit progress: ProofOnly<Progress>,
) -> Offset {
  spec stage = (old progress).stage

  proved require @is_at(stage, written, progress.roots)
    and progress.is_at(@scratch())
    and free == progress.end()
    and progress.used == 0
    and progress.done == 0
  proved require are_among(roots, progress.roots) and every root in 0..max_roots {
    if has_bit(roots, root) { stage.is_alone(progress.roots, root) }
  }

  claim never panics
  claim terminates
  claim progress.goes_on_from(old progress)
    and progress.is_at(@scratch())
    and result == progress.end()
  claim progress.used == progress.done
    and every root in 0..64 { has_bit(progress.done, root) == has_bit(roots, root) }

  var at = free
  unfinished = @tangle.roots_reaching(written.unwritten)
  for root in set_bits(roots) {
    invariant progress.goes_on_from(old progress)
      and progress.is_at(@scratch())
      and at == progress.end()
      and progress.used == progress.done
    invariant are_among(_rest.rest, roots) and every other in 0..64 {
      has_bit(progress.done, other) == (has_bit(roots, other) and not has_bit(_rest.rest, other))
    }

    spec earlier = @scratch()
    proof lone_root_can_be_written(progress, earlier, @sketch.nodes, root)
    var own = written
    end = if unfinished & (u32(1) << root) == 0 {
      @write_bare_section(root, written, at, proof_only(stage))
    } else {
      @write_section(root, edit own, at, proof_only(stage))
    }

    @parts.put(root, at, end)
    proof part_is_added(progress, @scratch(), earlier, @sketch.nodes, root, u32(1) << root)
    progress = proof_only(progress.with_cluster(root, u32(1) << root, @writer.out[at..end]))
    at = end
  }

  at
}

inline fn QuickNamer.write_cluster(
  edit self,
  cluster: RootSet,
  shared: IdSet,
  written: Written,
  to: Offset,
  free: Offset,
  stage: ProofOnly<Stage>,
) -> Offset? {
  proved require @can_write_cluster(stage, written, cluster, shared, to, free) and cluster != 0
  claim never panics except ["deep recursion"]
  claim terminates
  claim @scratch().has_only_used(old @scratch(), stage, cluster, to, free)
  claim if result is some(end) {
    @has_written(stage.cluster_bytes(stage.set(cluster)), to, end, stage.room(cluster))
  }

  decreases (size_of(stage.set(cluster)), 1)

  candidates = @find_candidates(cluster, written, stage)
  if not candidates.is_power_of_two() {
    return @write_least(cluster, candidates, shared, written, to, free, stage)
  }

  (first, rest) = (candidates.trailing_zeros(), cluster & ~candidates)
  spec later = stage.after(first)
  proof only_candidate_wins(stage, cluster, candidates)

  proof rest_is_smaller(stage, @sketch.nodes, cluster, first, rest)
  proof fewer_roots_reach_less(stage, u32(1) << first, cluster)
  var own = written
  end = @write_section(first, edit own, to, stage)
  proof rest_can_follow(stage, stage.set(cluster), first, @codes, old @codes)
  proof fewer_roots_reach_less(later, rest, cluster)

  if rest.is_power_of_two() {
    proof one_root_is_its_section(later, @sketch.nodes, rest.trailing_zeros(), rest)
    prove u32(1) << rest.trailing_zeros() == rest and later.set(rest)[rest.trailing_zeros()]
    return @write_section(rest.trailing_zeros(), edit own, end, proof_only(later))
  }

  @write_roots(rest, own, end, free, proof_only(later))
}

// Tries each candidate in first place, apart from twins, and keeps the least result.
simd fn QuickNamer.write_least(
  edit self,
  cluster: RootSet,
  candidates: RootSet,
  shared: IdSet,
  written: Written,
  to: Offset,
  free: Offset,
  stage: ProofOnly<Stage>,
) -> Offset? {
  proved require @can_write_cluster(stage, written, cluster, shared, to, free)
  proved require stage.are_candidates(candidates, cluster) and not candidates.is_power_of_two()
  claim never panics except ["deep recursion"]
  claim terminates
  claim @scratch().has_only_used(old @scratch(), stage, cluster, to, free)
  claim if result is some(end) {
    @has_written(stage.cluster_bytes(stage.set(cluster)), to, end, stage.room(cluster))
  }

  decreases (size_of(stage.set(cluster)), 0)

  // The candidates' sections are equal, so two are twins if they have the same shared objects in
  // the same places. Those of each that's tried are listed after the space for its result.
  listed = free + @tangle.sections_room
  var listed_end = listed, best_end = to
  codes = copy @codes
  spec var tried: List<Int> = []
  spec var best = 0
  proof sections_room_is_enough(@tangle, stage, cluster)
  for root in set_bits(candidates) {
    invariant are_among(_rest.rest, candidates)
      and @scratch().has_only_used(old @scratch(), stage, cluster, to, free)
    invariant listed <= listed_end <= scratch_end
      and @writer.out[listed..listed_end] == stage.all_marks(shared, tried)
    invariant every other in tried { is_set(candidates, other) and not is_set(_rest.rest, other) }
    invariant if best_end == to {
      are_among(candidates, _rest.rest)
    } else {
      is_set(candidates, best)
        and @has_written(stage.led_by(stage.set(cluster), best), to, best_end, stage.room(cluster))
        and stage.is_least_so_far(
          cluster,
          candidates,
          _rest.rest,
          stage.led_by(stage.set(cluster), best),
        )
    }

    if listed_end + tangle_room > scratch_end { return none }

    rest = cluster & ~(u32(1) << root)
    spec later = stage.after(root)
    spec (own_bytes, best_bytes) =
      (stage.led_by(stage.set(cluster), root), stage.led_by(stage.set(cluster), best))
    prove every other in 0..64 {
      has_bit(rest, other) == (has_bit(cluster, other) and other != root)
        and has_bit(u32(1) << root, other) == (other == root)
    }

    proof rest_is_smaller(stage, @sketch.nodes, cluster, root, rest)
    proof fewer_roots_reach_less(stage, u32(1) << root, cluster)
    @codes = codes
    var own = written
    section_end = @write_section(root, edit own, free, stage)
    proof rest_can_follow(stage, stage.set(cluster), root, @codes, codes)
    proof fewer_roots_reach_less(later, rest, cluster)
    proof section_is_valid(stage, root)
    proof numbers_fit(stage.graph, later.kept)
    marks_end =
      @writer.write_marks(written.end, own.end, shared, listed_end, stage, proof_only(root))
    if has_run(@writer.out[listed..listed_end], @writer.out[listed_end..marks_end]) {
      proof twin_was_tried(stage, cluster, candidates, shared, tried, root)
      continue
    }

    prove (tried + [root])[..tried.size] == tried
      and @writer.out[listed..marks_end] == stage.all_marks(shared, tried + [root])
    spec tried = tried + [root]
    listed_end = marks_end

    // allow(deep-input): each level writes one root, and a sketch has at most 32.
    end = try @write_roots(rest, own, section_end, listed_end, proof_only(later))
    prove @writer.out[free..section_end] == stage.section(root).bytes
      and @writer.out[free..end] == own_bytes
    prove best_end == to or @writer.out[to..best_end] == best_bytes
    prove every other in 0..max_roots {
      not (stage.led_by(stage.set(cluster), other).less(own_bytes) and own_bytes.less(best_bytes))
        or stage.led_by(stage.set(cluster), other).less(best_bytes)
    } by {
      less_order(stage.led_by(stage.set(cluster), other), own_bytes, best_bytes)
    }

    proof less_order(own_bytes, own_bytes, own_bytes)
    if best_end == to or @writer.out[free..end].less(@writer.out[to..best_end]) {
      copy_blocks(edit @writer.out, free, end, to)
      best_end = to + (end - free)
      spec best = root
    }
  }

  proof lowest_bit_is_first(candidates)
  prove best_end != to
    and stage.is_least_so_far(cluster, candidates, 0, stage.led_by(stage.set(cluster), best))
  proof least_candidate_wins(stage, cluster, candidates, best)
  best_end
}
