// Chooses the order of the interchangeable roots, without trying all n! of them.
//
// Roots are in the same cluster if they're connected by sharing objects that haven't been written
// yet. Clusters can't affect each other, so each is written alone and the results are sorted.
// Within a cluster, the roots that look rarest are found. The heaviest of those are each tried in
// first place, and the least result wins. Writing that root's objects often breaks the rest into
// smaller clusters.
//
// Every choice here must depend only on bytes that were written and on what the sections share, and
// never on an address or on the order that the roots came in. That's what makes the name canonical.
// naming.stet defines these choices, and both this and the quick code in quick_order.stet and
// probes.stet are proved to make them.
part of heapname

// Roots are first compared by about this many bytes. If none stands out, the limit is multiplied
// until one does or they've all been written in full. These can't be tuned, since names depend on
// them.
const starting_limit = 16
const limit_factor = 8

// How one root compares with another, by its bytes or by its weights.
type Order = less | equal | greater

type PendingRoot {
  index: Size,  // Its place among the heap's roots.
  group: Size,

  // Where its latest bytes are in the output.
  bytes: Span = Span {},

  // Where that section's objects are, in the copier's queue or in the collector's `reached`.
  objects: Span = Span {},

  // Indexes in `pending`. A cluster's roots have the same leader, and are linked in a ring.
  leader: Size = 0,
  next: Size = 0,
}

// Writes the pending roots from `first` on in their canonical order, and removes them.
fn Collector.write_roots(edit self, heap: ObjectHeap, first: Size) {
  spec stage = (old self).stage(heap)
  spec roots = (old self).waiting(heap, first)

  proved require @is_ready(heap, first)
  claim never panics except [too_many_groups, "deep recursion"]
  claim terminates
  claim @has_finished(old self, heap, first, stage.roots_bytes(roots))
  decreases (@pending.size - first, 2)

  end = @pending.size
  start = @copier.out.size
  rings = @find_clusters(heap, first)
  spec found = self
  spec parts = stage.graph.all_followers(@pending, first)

  // A root that's alone already has its final bytes. In a cluster, the leader gets them all.
  for i in first..end {
    invariant @is_back_at(found, heap, first) and @has_same_rings(found, i)
    invariant every j in first..i {
      @pending[j].has_bytes(@copier.out.contents(), stage.cluster_bytes(parts[j - first]))
    }

    spec before = self
    proof leader_has_its_ring(found, self, heap, rings, i)
    if @pending[i].leader != i {
      @pending[i].bytes = Span {}
    } else if @pending[i].next != i {
      cluster_start = @copier.out.size
      @push_cluster(heap, i, rings)
      proof set_has_as_many(stage.graph, @top(end))
      proof set_has_as_many(stage.graph, found.top(first))
      proof subset_is_smaller(parts[i - first], roots)

      // allow(deep-input): each level writes one root, so only the schema sets the depth.
      @write_cluster(heap, end)
      @pending[i].bytes = Span { start: cluster_start, end: @copier.out.size }
    }

    proof same_indexes_same_set(stage.graph, @top(first), before.top(first))
  }

  spec (unsorted_roots, out) = (@top(first), @copier.out.contents())
  prove bytes_of_each(unsorted_roots, out) == stage.parts_bytes(parts)
  @sort_by_bytes(first)
  proof sorted_clusters_are_the_name(stage, roots, parts, @top(first), unsorted_roots, out)
  unsorted = Span { start, end: @copier.out.size }
  for done, root in @pending[first..] {
    invariant @copier.out.contents()
      == out + bytes_of_each(@top(first), out)[..done].flat_map(part => part)

    @copier.out.repeat(root.bytes)
  }

  @copier.out.remove(unsorted)
  @pending.truncate(first)
}

// Writes each root's section as if it were alone, and joins the roots that turn out not to be.
fn Collector.find_clusters(edit self, heap: ObjectHeap, first: Size) -> ProofOnly<Rings> {
  spec stage = (old self).stage(heap)
  spec all = (old self).waiting(heap, first)

  proved require @is_ready(heap, first)
  claim never panics except [too_many_groups]
  claim terminates
  claim @is_back_at(old self, heap, first) and result.first == first and @has_clusters(heap, result)

  visible = @copier.queued
  spec var search = Search {
    stage,
    rings: Rings { first, ranks: range_list(0, first), sizes: range_list(0, first) },
    owners: range_list(0, visible),
  }

  for i in first..@pending.size {
    invariant search.stage == stage and search.rings.first == first and search.rings.ranks.size == i
    invariant search.has_found(@pending, @copier.copying(@places), all, i)
      and @is_searching(old self, first)

    spec (earlier, then) = (@pending, @copier.copying(@places))
    prove (old self).top(first)[i - first].index == @pending[i].index
      and is_in(@pending[i].index, all)
    edit root = @pending[i]
    start = @copier.out.size
    queue_start = @copier.queued
    @copier.write_section(edit @places, heap, root, visible)
    root.bytes = Span { start, end: @copier.out.size }
    root.objects = Span { start: queue_start, end: @copier.queued }
    root.leader = i
    root.next = i

    spec now = @copier.copying(@places)
    proof root_is_added(search, @pending, earlier, now, then, all)
    spec search = search.with_root(@copier.queued)
    spec added = @pending
    for done, place in @copier.collisions {
      invariant search == Search { ..search, stage, owners: search.owners }
        and search.rings.first == first
        and search.rings.ranks.size == i + 1
      invariant search.has_found(@pending, now, all, i)
        and search.rings.are_relinked(@pending, added)
      invariant every other in @copier.collisions[..done] {
        search.leader_at(@pending, other) == @pending[i].leader
      }

      invariant every other in visible..now.queued {
        (search.owners[other] == i) == (other >= queue_start)
      }

      owner = first + @pending[first..i].partition_point(other => other.objects.end <= place)
      prove owner == search.owners[place]
      spec unjoined = @pending
      rings = join_clusters(edit @pending, i, owner, proof_only(search.rings))
      proof rings_are_joined(search, rings, @pending, unjoined, now, all, place)
      spec search = Search { ..search, rings }
    }

    proof root_is_done(
      search,
      @pending,
      now,
      all,
      stage.pass(@pending[i].index, start, none, queue_start),
    )
  }

  proof same_indexes_same_set(stage.graph, @top(first), (old self).top(first))
  proof rings_are_clusters(search, @pending, @copier.copying(@places))
  @copier.queued = visible
  proof_only(search.rings)
}

fn join_clusters(
  edit roots: [PendingRoot],
  a: Size,
  b: Size,
  rings: ProofOnly<Rings>,
) -> ProofOnly<Rings> {
  proved require rings.fit(roots) and rings.first <= min(a, b) and max(a, b) < rings.ranks.size
  claim never panics
  claim terminates
  claim result.fit(roots)
    and result.have_grown_from(rings)
    and rings.have_joined(roots, old roots, a, b)

  leader = roots[b].leader
  var member = a
  if roots[a].leader == leader { return rings }

  spec var steps = 0
  while roots[member].leader != leader {
    invariant rings.first <= member < rings.ranks.size
      and (old roots)[member].leader == (old roots)[a].leader
    invariant 0 <= steps <= rings.sizes[a]
      and rings.steps(a, member) == if steps == rings.sizes[a] { 0 } else { steps }
    invariant every i, root in old roots {
      roots[i]
        == if rings.first <= i < rings.ranks.size
            and root.leader == (old roots)[a].leader
            and rings.steps(a, i) < steps {
              PendingRoot { ..root, leader }
            } else {
              root
            }
    }

    decreases rings.sizes[a] - steps

    roots[member].leader = leader
    member = roots[member].next
    spec steps += 1
  }

  (roots[a].next, roots[b].next) = (roots[b].next, roots[a].next)
  proof joined_rings_fit(rings, roots, old roots, a, b)
  proof_only(rings.joined(old roots, a, b))
}

// Copies a cluster's roots to the top of `pending`.
fn Collector.push_cluster(edit self, heap: ObjectHeap, leader: Size, rings: ProofOnly<Rings>) {
  spec end = old @pending.size

  proved require rings.fit(@pending) and rings.first <= leader < rings.ranks.size == @pending.size
  proved require @pending[leader].leader == leader and heap.graph().can_wait(@top(rings.first))
  claim never panics
  claim terminates
  claim (old @pending).is_prefix_of(@pending)
    and @pending.size > end
    and heap.graph().can_wait(@top(end))
  claim @waiting(heap, end) == heap.graph().followers((old self).top(rings.first), leader)

  var member = leader
  spec var members: List<Int> = []
  loop {
    invariant rings.first <= member < end
      and (old @pending)[member].leader == leader
      and rings.ranks[member] == members.size
    decreases rings.sizes[leader] - members.size

    @pending.push(@pending[member])
    spec members = members + [member]
    member = @pending[member].next
    if member == leader { break }
  }

  proof ring_is_listed(rings, heap.graph(), old @pending, leader, members, @top(end))
}

// Writes the pending roots from `first` on, which are one cluster, and removes them.
fn Collector.write_cluster(edit self, heap: ObjectHeap, first: Size) {
  spec stage = (old self).stage(heap)
  spec cluster = (old self).waiting(heap, first)

  proved require @is_ready(heap, first) and first < @pending.size
  claim never panics except [too_many_groups, "deep recursion"]
  claim terminates
  claim @has_finished(old self, heap, first, stage.cluster_bytes(cluster))
  decreases (@pending.size - first, 1)

  start = @copier.out.size
  candidates = @find_candidates(heap, first)
  spec sorted = @pending
  spec var best = candidates.start
  for candidate in candidates.start..candidates.end {
    spec least = stage.led_by(cluster, sorted[best].index)

    invariant @is_back_at(old self, heap, first)
      and @pending == sorted
      and candidates.start <= best < max(candidate, candidates.start + 1)
    invariant @copier.out.contents()
      == (old self).copier.out.contents() + if candidate == candidates.start { [] } else { least }
    invariant every other in candidates.start..candidate {
      not stage.led_by(cluster, sorted[other].index).less(least)
    }

    best_end = @copier.out.size
    @write_led_by(heap, first, candidate)
    spec (latest, earlier) =
      (stage.led_by(cluster, sorted[candidate].index), stage.led_by(cluster, sorted[best].index))
    if candidate != candidates.start {
      prove @copier.out.bytes[start..best_end] == earlier
        and @copier.out.bytes[best_end..@copier.out.size] == latest
      keep_lesser(edit @copier.out, start, best_end)
    }

    spec best = if latest.less(earlier) { candidate } else { best }
  }

  proof least_is_unique(stage, cluster, sorted[best].index)
  @pending.truncate(first)
}

// Writes a cluster with one of its roots in first place.
inline fn Collector.write_led_by(edit self, heap: ObjectHeap, first: Size, candidate: Size) {
  spec stage = (old self).stage(heap)
  spec cluster = (old self).waiting(heap, first)
  spec index = (old @pending)[candidate].index

  proved require first <= candidate < @pending.size and @is_ready(heap, first)
  claim never panics except [too_many_groups, "deep recursion"]
  claim terminates
  claim @has_finished(old self, heap, old @pending.size, stage.led_by(cluster, index))
  decreases (@pending.size - first, 0)

  end = @pending.size
  visible = @copier.queued
  prove @top(first)[candidate - first] == @pending[candidate]
  @copier.write_section(edit @places, heap, @pending[candidate], visible)
  prove @copier.collisions.get(0) is none
  proof section_is_valid(stage, index)
  prove @stage(heap) == stage.after(index)
  spec others = @top(first).without(candidate - first)
  for i in first..end {
    invariant @pending == old @pending + others[..i - first - Int(i > candidate)]

    if i != candidate { @pending.push(@pending[i]) }
  }

  prove @top(end) == others
  proof one_less_waits(stage.graph, (old self).top(first), candidate - first)
  @write_roots(heap, end)
  prove @copier.queue[..visible] == @stage(heap).kept[..visible]
  @copier.queued = visible
}

// The output ends with two results, which meet at `middle`. This removes the greater.
fn keep_lesser(edit out: Buffer, start: Size, middle: Size) {
  spec earlier = (old out).bytes[start..middle]
  spec latest = (old out).bytes[middle..old out.size]

  proved require start <= middle <= out.size
  claim never panics
  claim out.contents()
    == (old out).bytes[..start] + if latest.less(earlier) { latest } else { earlier }

  if out.bytes[middle..out.size].less(out.bytes[start..middle]) {
    out.remove(Span { start, end: middle })
  } else {
    out.truncate(middle)
  }
}

// Reorders the pending roots from `first` on, and returns those to try in first place: the heaviest
// of the rarest run of roots whose sections begin alike, less any twins. It writes no more of each
// section than it takes for one root to stand out.
fn Collector.find_candidates(edit self, heap: ObjectHeap, first: Size) -> Span {
  spec stage = (old self).stage(heap)
  spec cluster = (old self).waiting(heap, first)

  proved require @is_ready(heap, first) and first < @pending.size
  claim never panics except [too_many_groups]
  claim terminates
  claim @is_back_at(old self, heap, first) and @copier.out.size == old @copier.out.size
  claim first <= result.start
    and stage.are_worth_trying(
      cluster,
      stage.candidates(cluster, first_probe_limit),
      result.of(@pending),
    )

  start = @copier.out.size
  var limit = starting_limit
  loop {
    invariant @is_back_at(old self, heap, first)
      and @copier.out.size == start
      and 0 < limit < no_limit
    invariant stage.candidates(cluster, limit) == stage.candidates(cluster, first_probe_limit)
    decreases no_limit - limit

    are_complete = @probe_each(heap, first, limit)
    spec unsorted = @top(first)
    @sort_by_bytes(first)
    proof reordering_keeps_the_set(stage.graph, @top(first), unsorted)
    rarest = @shortest_run(first)
    spec probes = bytes_of_each(@top(first), @copier.out.contents())
    proof shortest_run_is_rarest(
      stage,
      limit,
      @top(first),
      probes,
      rarest.start - first,
      rarest.end - first,
    )
    prove rarest.of(@pending) == @top(first)[rarest.start - first..rarest.end - first]
    prove stage.is_run_of_equals(
      limit,
      cluster,
      rarest.of(@pending),
      @reached,
      probes[rarest.start - first],
    )
    @copier.out.truncate(start)
    proof roots_stand_for_themselves(stage, cluster, rarest.of(@pending))
    prove stage.have_objects(limit, @top(first), @reached)
    if rarest.size() == 1 { return rarest }
    if are_complete {
      different = @without_twins(heap, first, rarest, limit)
      return @heaviest_roots(
        heap,
        first,
        different,
        proof_only(limit),
        proof_only(stage.rarest(cluster, limit)),
      )
    }

    limit *= limit_factor
  }
}

// Writes the start of each pending root's section, and lists its objects in `reached`. Returns
// whether they were all written in full.
inline fn Collector.probe_each(edit self, heap: ObjectHeap, first: Size, limit: Int) -> Bool {
  spec stage = (old self).stage(heap)
  spec cluster = (old self).waiting(heap, first)

  proved require @is_ready(heap, first) and 0 < limit < no_limit
  claim never panics except [too_many_groups]
  claim terminates
  claim @is_back_at(old self, heap, first) and @has_probed(stage, limit, @top(first))
  claim result == stage.are_complete(cluster, limit) and (result or limit <= @copier.out.size)

  visible = @copier.queued
  var are_complete = true
  @reached.clear()
  for i in first..@pending.size {
    invariant @is_back_at(old self, heap, first) and @has_probed(stage, limit, @pending[first..i])
    invariant are_complete
        == (every root in @pending[first..i] { stage.probe(root.index, limit).is_complete() })
      and (are_complete or limit <= @copier.out.size)

    spec before = self
    edit root = @pending[i]
    section_start = @copier.out.size
    if not @copier.write_section(edit @places, heap, root, visible, limit) { are_complete = false }
    prove @copier.collisions.get(0) is none
    root.bytes = Span { start: section_start, end: @copier.out.size }
    objects_start = @reached.size
    @reached.extend(@copier.queue[visible..@copier.queued])
    root.objects = Span { start: objects_start, end: @reached.size }
    spec objects = @copier.queue[visible..@copier.queued]
    @copier.queued = visible
    proof one_more_is_recorded(
      stage,
      limit,
      before.pending[first..i],
      @pending[i],
      before.reached,
      objects,
    )
    proof same_indexes_same_set(stage.graph, @top(first), before.top(first))
    prove @pending[first..=i] == before.pending[first..i] + [@pending[i]]
  }

  are_complete
}

// Moves one of each set of twins to the front of a run of roots, and returns those.
fn Collector.without_twins(
  edit self,
  heap: ObjectHeap,
  first: Size,
  run: Span,
  limit: Int,
) -> Span {
  spec stage = (old self).stage(heap)
  spec cluster = (old self).waiting(heap, first)
  spec equals = run.of(old @pending)
  spec bytes = stage.probe(equals.first()?.index else 0, limit).bytes

  proved require @is_ready(heap, first) and first <= run.start < run.end <= @pending.size
  proved require stage.are_complete(cluster, limit) and stage.is_recorded(limit, cluster, @reached)
  proved require stage.is_run_of_equals(limit, cluster, equals, @reached, bytes)
  claim never panics
  claim @is_back_at(old self, heap, first)
  claim every root in @top(first) { (old self).top(first).has(root) }
  claim every root in result.of(@pending) { equals.has(root) }
  claim first <= result.start
    and stage.are_worth_trying(cluster, stage.graph.set_of(equals), result.of(@pending))

  @twins.count_visits(heap, @reached)
  var end = run.start
  for i in run.start..run.end {
    invariant @is_back_at(old self, heap, first)
      and run.start <= end <= i
      and (i == run.start or end > run.start)
    invariant (every j in run.start..run.end { equals.has(@pending[j]) })
      and every j in i..run.end { @pending[j] == (old @pending)[j] }
    invariant every root in @top(first) { (old self).top(first).has(root) }
    invariant every j in run.start..i {
      stage.has_stand_in(cluster, @pending[run.start..end], (old @pending)[j].index)
    }

    spec before = @pending
    objects = @pending[i].objects
    prove every other in @pending[run.start..end] {
      other.objects.size() == objects.size()
        and if look_like_twins(objects.of(@reached), other.objects.of(@reached), @reached) {
          stage.can_stand_in(cluster, other.index, @pending[i].index)
        }
    } by {
      recorded_twins_are_twins(stage, limit, cluster, @pending[i], other, @reached, bytes)
    }

    if not @pending[run.start..end].any(
      other => @twins.are_twins(@reached, objects, other.objects)
    ) {
      @pending.swap(i, end)
      end += 1
      prove @top(first) == before[first..].swapped(i - first, end - 1 - first)
      proof permutation_swapped(before[first..], i - first, end - 1 - first)
      proof reordering_keeps_the_set(stage.graph, @top(first), before[first..])
      prove @pending[run.start..end] == before[run.start..end - 1] + [before[i]]
      proof stand_ins_stay(stage, cluster, before[run.start..end - 1], before[i])
    }
  }

  Span { start: run.start, end }
}

// Returns the first of the shortest runs of pending roots that have equal bytes.
fn Collector.shortest_run(self, first: Size) -> Span {
  spec parts = bytes_of_each(@top(first), @copier.out.contents())

  proved require first < @pending.size and @has_bytes(first) and are_in_order(parts)
  claim never panics
  claim is_shortest_run(parts, result.start - first, result.end - first, parts.size)

  var shortest = Span { start: first, end: @pending.size }, start = first
  for end in first + 1..@pending.size + 1 {
    invariant first <= start < end and (start < @pending.size) == (end <= @pending.size)

    invariant start == first
      or start == @pending.size
      or parts[start - first - 1] != parts[start - first]
    invariant if start == first {
      shortest == Span { start: first, end: @pending.size }
    } else {
      shortest.end <= start
        and is_shortest_run(parts, shortest.start - first, shortest.end - first, start - first)
    }

    if end < @pending.size and @bytes_of(start) == @bytes_of(end) { continue }
    proof equal_parts_are_together(parts, start - first, end - first)
    if end - start < shortest.size() { shortest = Span { start, end } }
    start = end
  }

  shortest
}

fn Collector.sort_by_bytes(edit self, first: Size) {
  proved require first <= @pending.size and @has_bytes(first)
  claim never panics
  claim terminates
  claim @pending[..first] == (old @pending)[..first]
    and is_permutation(@top(first), (old self).top(first))
  claim @has_bytes(first) and are_in_order(bytes_of_each(@top(first), @copier.out.contents()))

  out = @copier.out.bytes[..]

  @pending[first..].sort_with((a, b) => a.bytes.within(out).less(b.bytes.within(out)))
  proof permutation_has_same_items(@top(first), (old self).top(first))
  prove every root in @top(first) {
    root.bytes.of(@copier.out.bytes) == root.bytes.of(@copier.out.contents())
  }
}

fn Collector.bytes_of(self, root: Size) -> [u8] { @pending[root].bytes.within(@copier.out.bytes) }
