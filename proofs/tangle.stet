// What the quick code's search keeps true, and what each level of it leaves alone.
part of heapname

// All that a level of the search may change.
spec data Scratch { out: [u8; buffer_size], parts: Parts, codes: Codes }

spec fn QuickNamer.scratch(self) -> Scratch {
  Scratch { out: @writer.out, parts: @parts, codes: @codes }
}

spec fn Stage.room(self, roots: u32) -> Int { @room_for(@set(roots)) }

// It has written only in the roots' own room at `to`, and from `free` on. It has used only their
// slots, and the codes of their objects.
spec fn Scratch.has_only_used(
  self,
  earlier: Scratch,
  stage: Stage,
  roots: u32,
  to: Int,
  free: Int,
) -> Bool {
  (every at in 0..buffer_size {
    to <= at < to + stage.room(roots) + block_size
      or free <= at < scratch_end
      or @out[at] == earlier.out[at]
  })
    and @parts.differ_only_in(earlier.parts, roots)
    and stage.has_recoded(roots, @codes, earlier.codes)
}

// The same, but it has written only from `free` on.
spec fn Scratch.has_only_drafted(
  self,
  earlier: Scratch,
  stage: Stage,
  roots: u32,
  free: Int,
) -> Bool {
  has_changed_only(@out, earlier.out, free, scratch_end)
    and @parts.differ_only_in(earlier.parts, roots)
    and stage.has_recoded(roots, @codes, earlier.codes)
}

spec fn QuickNamer.can_write_cluster(
  self,
  stage: Stage,
  written: Written,
  cluster: u32,
  shared: u64,
  to: Int,
  free: Int,
) -> Bool {
  @can_probe(stage, written, cluster)
    and stage.has_shared(shared, cluster)
    and to + stage.room(cluster) + block_size <= free <= scratch_end - @tangle.sections_room
}

spec fn QuickNamer.has_written(self, bytes: [u8], to: Int, end: Int, room: Int) -> Bool {
  0 <= to <= end <= min(to + room, buffer_size) and @writer.out[to..end] == bytes
}

proof fn sections_room_is_enough(tangle: Tangle, stage: Stage, roots: u32) {
  require stage.is_valid(), tangle.fits(stage.graph)
  claim stage.room(roots) + block_size <= tangle.sections_room
}

proof fn fewer_roots_reach_less(stage: Stage, some_roots: u32, roots: u32) {
  require are_among(some_roots, roots), stage.graph.root_count() <= max_roots
  claim every id in 0..one_byte {
    if stage.is_reached(stage.set(some_roots), id) { stage.is_reached(stage.set(roots), id) }
  }

  claim stage.room(some_roots) <= stage.room(roots)
    and size_of(stage.set(some_roots)) <= size_of(stage.set(roots))

  subset_needs_less_room(stage, stage.set(some_roots), stage.set(roots))
}

proof fn one_cluster_is_all(stage: Stage, roots: [Bool]) {
  require stage.is_cluster(roots, roots)
  claim stage.roots_bytes(roots) == stage.cluster_bytes(roots)

  any_partition_will_do(stage, roots, [roots])
}

proof fn one_root_is_its_section(stage: Stage, nodes: [Node], root: Slot, one: u32) {
  spec section = stage.section(root).bytes

  require stage.is_in_tangle(), stage.graph.is_drawn_by(nodes), stage.graph.group(root) != no_group
  require every other in 0..64 { has_bit(one, other) == (other == root) },
    stage.graph.root_count() <= max_roots

  claim stage.roots_bytes(stage.set(one)) == section
    and stage.cluster_bytes(stage.set(one)) == section
  claim section.size <= stage.room(one)
    and stage.set(one) == only_root(stage.graph.root_count(), root)

  roots = stage.set(one)
  prove roots == only_root(roots.size, root)
  lone_root_is_a_cluster(stage, roots, root)
  section_leaves_room(stage, nodes, roots, root)
  one_cluster_is_all(stage, roots)
}

// The clusters of the roots that are `done` have been written from `free` on, and each is in one of
// the `used` slots.
spec data Progress {
  stage: Stage,
  roots: u32,
  free: Int,
  first: Scratch,
  clusters: List<List<Bool>>,
  contents: Slots,
  used: u32,
  done: u32,
}

spec fn Progress.end(self) -> Int { @free + @contents.total() }

spec fn Progress.has_clusters(self) -> Bool {
  (all, done) = (@stage.set(@roots), @stage.set(@done))
  @clusters.size == all.size == @contents.parts.size
    and @stage.splits(all, done)
    and (every slot, cluster in @clusters {
      @stage.is_cluster(all, cluster)
        and is_subset(cluster, done)
        and @contents.parts[slot] == @stage.cluster_bytes(cluster)
        and (done[slot] or has_none(cluster))
    })
    and (every j in 0..@clusters.size, i in 0..j { are_disjoint(@clusters[i], @clusters[j]) })
    and every root in 0..all.size {
      if done[root] {
        any cluster in @clusters { is_in(root, cluster) }
      }
    }
}

spec fn Progress.has_parts(self, now: Scratch) -> Bool {
  now.parts.hold(@used, @contents, now.out, @free) and every slot in 0..max_roots {
    if has_bit(@used, slot) { now.parts.ends[slot] <= @end() }
  }
}

spec fn Progress.is_at(self, now: Scratch) -> Bool {
  opaque

  claim if result {
    now.has_only_drafted(@first, @stage, @done, @free)
      and are_among(@done, @roots)
      and @end() >= @free
  }

  @stage.is_in_tangle()
    and @stage.graph.root_count() <= max_roots
    and @stage.are_loose(@roots)
    and @stage.has_codes(@first.codes, @stage.set(@roots))
    and 0 <= @free <= scratch_end - @stage.room(@roots) - block_size
    and are_among(@used, @done)
    and are_among(@done, @roots)
    and 0 <= @contents.total() <= @stage.room(@done)
    and now.has_only_drafted(@first, @stage, @done, @free)
    and @has_clusters()
    and @has_parts(now)
}

spec fn Stage.no_progress(self, roots: u32, free: Int, first: Scratch) -> Progress {
  Progress {
    stage: self,
    roots,
    free,
    first,
    clusters: range_list(0, @graph.root_count()).map(_ => @set(0)),
    contents: no_slots(@graph.root_count()),
    used: 0,
    done: 0,
  }
}

spec fn Progress.with_cluster(self, slot: Slot, cluster: u32, bytes: [u8]) -> Progress {
  Progress {
    ..self,
    clusters: if slot < @clusters.size {
      @clusters.with_item_at(slot, @stage.set(cluster))
    } else {
      @clusters
    },
    contents: @contents.with_part(slot, bytes),
    used: @used | (u32(1) << slot),
    done: @done | cluster,
  }
}

// Only the parts that it has made differ.
spec fn Progress.goes_on_from(self, earlier: Progress) -> Bool {
  @stage == earlier.stage
    and @roots == earlier.roots
    and @free == earlier.free
    and @first == earlier.first
}

spec fn Progress.can_add(self, cluster: u32) -> Bool {
  @stage.is_cluster(@stage.set(@roots), @stage.set(cluster)) and every root in 0..64 {
    if has_bit(cluster, root) { has_bit(@roots, root) and not has_bit(@done, root) }
  }
}

proof fn progress_begins(stage: Stage, roots: u32, free: Int, first: Scratch) {
  spec progress = stage.no_progress(roots, free, first)

  require stage.is_in_tangle(),
    stage.graph.root_count() <= max_roots,
    stage.are_loose(roots),
    stage.has_codes(first.codes, stage.set(roots))
  require 0 <= free <= scratch_end - stage.room(roots) - block_size

  claim progress.is_at(first)

  no_roots_have_no_bytes(stage, stage.set(0))
}

proof fn cluster_can_be_written(progress: Progress, now: Scratch, cluster: u32) {
  spec stage = progress.stage

  require progress.is_at(now), progress.can_add(cluster)

  claim stage.has_codes(now.codes, stage.set(cluster))
  claim progress.contents.total() + stage.room(cluster)
    <= stage.room(progress.done | cluster)
    <= stage.room(progress.roots)

  (all, done, next) = (stage.set(progress.roots), stage.set(progress.done), stage.set(cluster))

  prove every a in 0..all.size, b in 0..all.size {
    not (done[a] and next[b] and stage.shares(a, b))
  } by {
    prove (all[a] or not done[a]) and (all[b] or not next[b]) and not (done[b] and next[b])
  }

  rooms_add(stage, done, next, stage.set(progress.done | cluster))
  fewer_roots_reach_less(stage, progress.done | cluster, progress.roots)
  prove every id in 0..one_byte {
    not (stage.is_reached(done, id) and stage.is_reached(next, id))
  }

  prove every id in stage.kept { not stage.is_reached(done, id) }
  prove every root in 0..all.size { not stage.reaches(root, no_object) } by {
    section_is_valid(stage, root)
  }
}

proof fn clusters_grow(progress: Progress, slot: Slot, cluster: u32) {
  spec stage = progress.stage
  spec later = progress.with_cluster(slot, cluster, stage.cluster_bytes(stage.set(cluster)))

  require progress.has_clusters(),
    progress.can_add(cluster),
    has_bit(cluster, slot),
    slot < stage.graph.root_count() <= max_roots

  claim later.has_clusters()

  (all, done, next) = (stage.set(progress.roots), stage.set(progress.done), stage.set(cluster))
  prove every root in 0..all.size {
    stage.set(later.done)[root] == (done[root] or next[root]) and not (done[root] and next[root])
  }

  prove has_none(progress.clusters[slot]) and later.clusters[slot] == next
  prove every root in 0..all.size {
    if done[root] {
      any part in later.clusters { is_in(root, part) }
    }
  } by {
    prove every other, part in progress.clusters { other == slot or later.clusters[other] == part }
  }
}

proof fn cluster_begins_with_a_header(stage: Stage, nodes: [Node], cluster: u32, root: Slot) {
  spec bytes = stage.cluster_bytes(stage.set(cluster))

  require stage.is_in_tangle(),
    stage.graph.is_drawn_by(nodes),
    stage.are_loose(cluster),
    has_bit(cluster, root)

  claim bytes.size > 0 and bytes[0] < one_byte

  prove stage.set(cluster)[root]
  winner_is_least(stage, stage.set(cluster))
  probe_is_short(stage, nodes, stage.winner(stage.set(cluster)), none)
}

proof fn part_is_added(
  progress: Progress,
  now: Scratch,
  earlier: Scratch,
  nodes: [Node],
  slot: Slot,
  cluster: u32,
) {
  spec stage = progress.stage
  spec (start, end) = (now.parts.starts[slot], now.parts.ends[slot])
  spec later = progress.with_cluster(slot, cluster, now.out[start..end])

  require progress.is_at(earlier),
    progress.can_add(cluster),
    has_bit(cluster, slot),
    stage.graph.is_drawn_by(nodes)
  require now.has_only_drafted(earlier, stage, cluster, start),
    start == progress.end() <= end <= start + stage.room(cluster)
  require now.out[start..end] == stage.cluster_bytes(stage.set(cluster))

  claim later.is_at(now) and later.end() == end

  unfold progress.is_at(earlier)
  unfold later.is_at(now)
  cluster_can_be_written(progress, earlier, cluster)
  clusters_grow(progress, slot, cluster)
  cluster_begins_with_a_header(stage, nodes, cluster, slot)
  prove every root in 0..64 {
    has_bit(later.done, root) == (has_bit(progress.done, root) or has_bit(cluster, root))
  }

  prove every root in 0..64 {
    has_bit(later.used, root) == (has_bit(progress.used, root) or root == slot)
  }

  fewer_roots_reach_less(stage, cluster, later.done)
  fewer_roots_reach_less(stage, progress.done, later.done)
  prove progress.contents.part(slot).size == 0 and later.end() == end
  prove every other in 0..max_roots {
    if has_bit(progress.used, other) {
      now.parts.holds(other, progress.contents.part(other), now.out, progress.free)
    }
  }

  prove later.has_parts(now)
}

proof fn rest_is_apart(progress: Progress, now: Scratch, rest: u32) {
  spec stage = progress.stage

  require progress.is_at(now),
    every root in 0..64 {
      has_bit(rest, root) == (has_bit(progress.roots, root) and not has_bit(progress.done, root))
    }

  claim stage.splits(stage.set(progress.roots), stage.set(rest))

  prove every root in 0..stage.graph.root_count() {
    stage.set(rest)[root]
      == (stage.set(progress.roots)[root] and not stage.set(progress.done)[root])
  }
}

proof fn progress_ends(progress: Progress, now: Scratch, slots: u32) {
  spec stage = progress.stage

  require progress.is_at(now),
    are_among(progress.roots, progress.done),
    are_among(slots, progress.used),
    are_among(progress.used, slots)

  claim now.parts.hold(slots, progress.contents, now.out, progress.free)
    and are_among(slots, progress.roots)
  claim progress.contents.parts.size == stage.graph.root_count()
    and progress.contents.total() <= stage.room(progress.roots)
  claim joined_in_order(progress.contents.parts) == stage.roots_bytes(stage.set(progress.roots))

  prove stage.set(progress.done) == stage.set(progress.roots)
  prove progress.contents.parts == stage.parts_bytes(progress.clusters)
  any_partition_will_do(stage, stage.set(progress.roots), progress.clusters)
}

// The roots that share are those that reach a shared object.
proof fn sharing_is_told(tangle: Tangle, stage: Stage, shared: u64, roots: u32, root: Slot) {
  require stage.is_valid(), tangle.tells_sharing(stage, shared, roots), has_bit(roots, root)
  claim if meet(tangle.reach[root], shared) {
    stage.graph.target(root) != no_object and not stage.kept.has(stage.graph.target(root))
  } else {
    stage.is_alone(roots, root)
  }

  prove every other in 0..max_roots {
    other == root
      or not (has_bit(roots, other) and stage.shares(root, other))
      or meet(tangle.reach[root], shared)
  }
}

spec fn Stage.is_alone(self, roots: u32, root: Int) -> Bool {
  every other in 0..max_roots {
    other == root or not (has_bit(roots, other) and @shares(root, other))
  }
}

proof fn lone_root_can_be_written(progress: Progress, now: Scratch, nodes: [Node], root: Slot) {
  spec stage = progress.stage
  spec one = u32(1) << root

  require progress.is_at(now),
    stage.graph.is_drawn_by(nodes),
    stage.is_alone(progress.roots, root),
    has_bit(progress.roots, root),
    not has_bit(progress.done, root)

  claim every other in 0..64 { has_bit(one, other) == (other == root) }
  claim progress.can_add(one)
    and stage.has_codes(now.codes, stage.set(one))
    and stage.set(one)[root]
  claim stage.cluster_bytes(stage.set(one)) == stage.section(root).bytes
    and stage.section(root).bytes.size <= stage.room(one)
  claim progress.end() + stage.room(one) + block_size <= scratch_end

  one_root_is_its_section(stage, nodes, root, one)
  lone_root_is_a_cluster(stage, stage.set(progress.roots), root)
  cluster_can_be_written(progress, now, one)
}

// What's left of a cluster once one of its roots has been written.
proof fn rest_is_smaller(stage: Stage, nodes: [Node], cluster: u32, root: Slot, rest: u32) {
  spec later = stage.after(root)

  require stage.is_in_tangle(),
    stage.graph.is_drawn_by(nodes),
    stage.are_loose(cluster),
    stage.graph.root_count() <= max_roots
  require has_bit(cluster, root),
    every other in 0..64 {
      has_bit(rest, other) == (has_bit(cluster, other) and other != root)
    }

  claim stage.led_by(stage.set(cluster), root)
    == stage.section(root).bytes + later.roots_bytes(later.set(rest))
  claim 0 < stage.section(root).bytes.size <= stage.room(cluster) - later.room(rest)
  claim size_of(later.set(rest)) < size_of(stage.set(cluster))
  claim every id in 0..one_byte {
    if stage.reaches(root, id) or later.is_reached(later.set(rest), id) {
      stage.is_reached(stage.set(cluster), id)
    }
  }

  prove stage.set(cluster)[root] and later.set(rest) == without_root(stage.set(cluster), root)
  section_leaves_room(stage, nodes, stage.set(cluster), root)
  probe_is_short(stage, nodes, root, none)
  prove every other in 0..max_roots, id in 0..one_byte {
    if later.reaches(other, id) { stage.reaches(other, id) }
  } by {
    later_reaches_less(stage, root, other)
  }
}

proof fn only_candidate_wins(stage: Stage, cluster: u32, candidates: u32) {
  require stage.are_candidates(candidates, cluster),
    candidates.is_power_of_two(),
    stage.are_loose(cluster),
    stage.graph.root_count() <= max_roots
  claim stage.cluster_bytes(stage.set(cluster))
    == stage.led_by(stage.set(cluster), candidates.trailing_zeros())

  lowest_bit_is_first(candidates)
  prove stage.set(cluster)[candidates.trailing_zeros()]
  winner_is_least(stage, stage.set(cluster))
}

// The ids of a section's shared objects, with a 0 for each of its others.
spec fn Stage.marks(self, shared: u64, root: Int) -> List<u8> {
  @section(root).numbered[min(@kept.size, @section(root).numbered.size)..]
    .map(id => if is_set(shared, id) { u8.wrap(id) } else { 0 })
}

spec fn Stage.all_marks(self, shared: u64, roots: [Int]) -> List<u8> {
  decreases roots.size

  last = roots.last() else return []
  @all_marks(shared, roots[..roots.size - 1]) + @marks(shared, last)
}

// Whether the bytes, cut into runs from their end, have this run.
spec fn ends_in_runs_with(bytes: [u8], run: [u8]) -> Bool {
  decreases bytes.size

  0 < run.size <= bytes.size
    and (bytes[bytes.size - run.size..] == run
      or ends_in_runs_with(bytes[..bytes.size - run.size], run))
}

proof fn same_marks_lead_alike(stage: Stage, cluster: u32, shared: u64, a: Slot, b: Slot) {
  require stage.is_valid(),
    stage.are_loose(cluster),
    stage.graph.root_count() <= max_roots,
    stage.has_shared(shared, cluster)
  require has_bit(cluster, a), has_bit(cluster, b), stage.section(a).bytes == stage.section(b).bytes
  claim stage.marks(shared, a).size == stage.marks(shared, b).size
  claim if stage.marks(shared, a) == stage.marks(shared, b) {
    stage.led_by(stage.set(cluster), a) == stage.led_by(stage.set(cluster), b)
  }

  section_is_valid(stage, a)
  section_is_valid(stage, b)
  equal_sections_run_alike(stage, a, b, none)
  if stage.marks(shared, a) == stage.marks(shared, b) {
    (left, right) = (stage.section(a).numbered, stage.section(b).numbered)
    prove every number in stage.kept.size..left.size {
      left[number] == right[number]
        or stage.is_private(stage.set(cluster), a, left[number])
          and stage.is_private(stage.set(cluster), b, right[number])
    } by {
      prove stage.marks(shared, a)[number - stage.kept.size]
        == stage.marks(shared, b)[number - stage.kept.size]
      prove left[number] == right[number]
        or not is_set(shared, left[number]) and not is_set(shared, right[number])
    }

    twins_lead_alike(stage, stage.set(cluster), a, b)
  }
}

proof fn twin_was_tried(
  stage: Stage,
  cluster: u32,
  candidates: u32,
  shared: u64,
  tried: [Int],
  root: Slot,
) {
  require stage.is_valid(),
    stage.are_loose(cluster),
    stage.graph.root_count() <= max_roots,
    stage.has_shared(shared, cluster)
  require stage.are_candidates(candidates, cluster),
    not candidates.is_power_of_two(),
    has_bit(candidates, root)
  require every other in tried { is_set(candidates, other) },
    ends_in_runs_with(stage.all_marks(shared, tried), stage.marks(shared, root))
  claim any other in tried {
    stage.led_by(stage.set(cluster), other) == stage.led_by(stage.set(cluster), root)
  }

  decreases tried.size

  (earlier, last) = (tried[..tried.size - 1], tried[tried.size - 1])
  same_marks_lead_alike(stage, cluster, shared, last, root)
  if stage.marks(shared, last) != stage.marks(shared, root) {
    twin_was_tried(stage, cluster, candidates, shared, earlier, root)
  }
}

// None of the candidates that aren't still to come leads to less than these bytes.
spec fn Stage.is_least_so_far(
  self,
  cluster: u32,
  candidates: u32,
  to_come: u64,
  bytes: [u8],
) -> Bool {
  every root in 0..max_roots {
    if has_bit(candidates, root) and not has_bit(to_come, root) {
      not @led_by(@set(cluster), root).less(bytes)
    }
  }
}

proof fn least_candidate_wins(stage: Stage, cluster: u32, candidates: u32, best: Int) {
  spec bytes = stage.led_by(stage.set(cluster), best)

  require stage.are_candidates(candidates, cluster),
    stage.are_loose(cluster),
    stage.graph.root_count() <= max_roots
  require is_set(candidates, best), stage.is_least_so_far(cluster, candidates, 0, bytes)

  claim stage.cluster_bytes(stage.set(cluster)) == bytes

  prove stage.set(candidates)[best]
  prove every root in 0..stage.graph.root_count() {
    if stage.set(candidates)[root] {
      has_bit(candidates, root)
        and not has_bit(u64(0), root)
        and not stage.led_by(stage.set(cluster), root).less(bytes)
    }
  }

  least_is_unique(stage, stage.set(cluster), best)
}
