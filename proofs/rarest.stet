// The general code tries the same roots in first place as `Stage.candidates` does, or their twins.
part of heapname

spec fn Graph.can_wait(self, pending: [PendingRoot]) -> Bool {
  (every root in pending { root.is_root_of(self) }) and every j in 0..pending.size {
    every i in 0..j { pending[i].index != pending[j].index }
  }
}

spec fn Graph.set_of(self, pending: [PendingRoot]) -> List<Bool> {
  range_list(0, @root_count()).map(index => any root in pending { root.index == index })
}

spec fn Collector.stage(self, heap: ObjectHeap) -> Stage { @copier.stage(heap, @copier.queued) }

spec fn Collector.top(self, first: Int) -> List<PendingRoot> {
  @pending[min(max(first, 0), @pending.size)..]
}

spec fn Collector.waiting(self, heap: ObjectHeap, first: Int) -> List<Bool> {
  heap.graph().set_of(@top(first))
}

spec fn Collector.is_ready(self, heap: ObjectHeap, first: Int) -> Bool {
  @copier.is_ready(@places, heap)
    and @stage(heap).is_valid()
    and 0 <= first <= @pending.size
    and heap.graph().can_wait(@top(first))
}

// It's at the same stage, with the same roots waiting, and has only added to the output.
spec fn Collector.is_back_at(self, earlier: Collector, heap: ObjectHeap, first: Int) -> Bool {
  @is_ready(heap, first)
    and @stage(heap) == earlier.stage(heap)
    and @pending.size == earlier.pending.size
    and @pending[..first] == earlier.pending[..first]
    and @waiting(heap, first) == earlier.waiting(heap, first)
    and earlier.copier.out.contents().is_prefix_of(@copier.out.contents())
}

spec fn Span.is_within(self, size: Int) -> Bool { @start <= @end <= size }

spec fn Span.of<T: Exact>(self, items: [T]) -> List<T> {
  if @is_within(items.size) { items[@start..@end] } else { [] }
}

spec fn bytes_of_each(pending: [PendingRoot], out: [u8]) -> List<List<u8>> {
  pending.map(root => root.bytes.of(out))
}

spec fn Stage.probe_reaches(self, limit: Int, root: Int, object: Int) -> Bool {
  @probe(root, limit).numbered.has(object) and not @kept.has(object)
}

spec fn PendingRoot.has_probe_bytes(self, stage: Stage, limit: Int, out: [u8]) -> Bool {
  @bytes.is_within(out.size) and @bytes.of(out) == stage.probe(@index, limit).bytes
}

spec fn PendingRoot.has_probe_objects(self, stage: Stage, limit: Int, reached: [Int]) -> Bool {
  @objects.is_within(reached.size)
    and stage.kept + @objects.of(reached) == stage.probe(@index, limit).numbered
}

// An object that two of these roots reach has been recorded at least twice.
spec fn Stage.is_recorded(self, limit: Int, roots: [Bool], reached: [Int]) -> Bool {
  are_below(reached, @graph.position.items.size)
    and every a in 0..roots.size, object in 0..@graph.position.items.size {
      if roots[a] and @probe_reaches(limit, a, object) {
        reached.count_of(object) >= 1 and every b in 0..roots.size {
          if roots[b] and b != a and @probe_reaches(limit, b, object) {
            reached.count_of(object) >= 2
          }
        }
      }
    }
}

proof fn one_more_is_recorded(
  stage: Stage,
  limit: Int,
  done: [PendingRoot],
  root: PendingRoot,
  reached: [Int],
  objects: [Int],
) {
  require stage.is_recorded(limit, stage.graph.set_of(done), reached),
    are_below(objects, stage.graph.position.items.size)
  require stage.kept + objects == stage.probe(root.index, limit).numbered
  claim stage.is_recorded(limit, stage.graph.set_of(done + [root]), reached + objects)
}

proof fn one_more_waits(graph: Graph, done: [PendingRoot], root: PendingRoot) {
  claim every index in 0..graph.root_count() {
    graph.set_of(done + [root])[index] == (graph.set_of(done)[index] or index == root.index)
  }
}

proof fn set_has_as_many(graph: Graph, pending: [PendingRoot]) {
  require graph.can_wait(pending)
  claim size_of(graph.set_of(pending)) == pending.size

  if pending.last() is some(last) {
    rest = pending[..pending.size - 1]
    set_has_as_many(graph, rest)
    prove graph.set_of(rest) == without_root(graph.set_of(pending), last.index)
  }
}

proof fn reordering_keeps_the_set(graph: Graph, pending: [PendingRoot], earlier: [PendingRoot]) {
  require graph.can_wait(earlier), is_permutation(pending, earlier)
  claim graph.can_wait(pending) and graph.set_of(pending) == graph.set_of(earlier)
  claim every root in pending { earlier.has(root) }
}

proof fn run_has_as_many(
  stage: Stage,
  limit: Int,
  pending: [PendingRoot],
  probes: [List<u8>],
  root: Int,
) {
  require stage.graph.can_wait(pending), probes.size == pending.size
  require every i, each in pending { probes[i] == stage.probe(each.index, limit).bytes }
  claim size_of(stage.run_of(stage.graph.set_of(pending), limit, root))
    == probes.count_of(stage.probe(root, limit).bytes)

  run = stage.run_of(stage.graph.set_of(pending), limit, root)
  if pending.last() is some(last) {
    rest = pending[..pending.size - 1]
    run_has_as_many(stage, limit, rest, probes[..rest.size], root)
    one_more_waits(stage.graph, rest, last)
    prove rest + [last] == pending and not stage.graph.set_of(rest)[last.index]
    prove stage.run_of(stage.graph.set_of(rest), limit, root)
      == if run[last.index] { without_root(run, last.index) } else { run }
  }
}

// These are all the parts that are equal to the first of them.
spec fn is_run(parts: [List<u8>], start: Int, end: Int) -> Bool {
  0 <= start < end <= parts.size
    and parts.count_of(parts[start]) == end - start
    and every i, part in parts { (part == parts[start]) == (start <= i < end) }
}

// No run that begins before `done` is shorter, and none before this one is as short.
spec fn is_shortest_run(parts: [List<u8>], start: Int, end: Int, done: Int) -> Bool {
  is_run(parts, start, end) and every i, part in parts {
    if i < done { parts.count_of(part) >= end - start + Int(i < start) }
  }
}

proof fn equal_parts_are_together(parts: [List<u8>], start: Int, end: Int) {
  require are_in_order(parts),
    0 <= start < end <= parts.size,
    every i in start..end { parts[i] == parts[start] }
  require start == 0 or parts[start - 1] != parts[start],
    end == parts.size or parts[end] != parts[start]
  claim is_run(parts, start, end)
}

proof fn shortest_run_is_rarest(
  stage: Stage,
  limit: Int,
  pending: [PendingRoot],
  probes: [List<u8>],
  start: Int,
  end: Int,
) {
  spec cluster = stage.graph.set_of(pending)

  require stage.graph.can_wait(pending),
    probes.size == pending.size,
    are_in_order(probes),
    is_shortest_run(probes, start, end, probes.size)
  require every i, each in pending { probes[i] == stage.probe(each.index, limit).bytes }

  claim stage.rarest(cluster, limit) == stage.graph.set_of(pending[start..end])
  claim size_of(stage.rarest(cluster, limit)) == end - start

  prove every i, root in pending {
    size_of(stage.run_of(cluster, limit, root.index)) == probes.count_of(probes[i])
  } by {
    run_has_as_many(stage, limit, pending, probes, root.index)
  }

  prove every i, root in pending {
    stage.is_rarest(cluster, limit, root.index) == (start <= i < end)
  } by {
    prove cluster[root.index] and cluster[pending[start].index]
    less_order(probes[start], probes[i], probes[i])
  }

  set_has_as_many(stage.graph, pending[start..end])
}

// Each of these roots is a candidate, and each candidate gives the same result as one of them.
spec fn Stage.are_worth_trying(
  self,
  cluster: [Bool],
  candidates: [Bool],
  tried: [PendingRoot],
) -> Bool {
  tried.size > 0
    and (every root in tried { is_in(root.index, candidates) })
    and every index in 0..candidates.size {
      if candidates[index] { @has_stand_in(cluster, tried, index) }
    }
}

spec fn Stage.has_stand_in(self, cluster: [Bool], tried: [PendingRoot], index: Int) -> Bool {
  any root in tried { @can_stand_in(cluster, root.index, index) }
}

spec fn Stage.can_stand_in(self, cluster: [Bool], a: Int, b: Int) -> Bool {
  @led_by(cluster, a) == @led_by(cluster, b) and @weights(cluster, a) == @weights(cluster, b)
}

// The roots are all in this cluster, and have whole sections that are the same as this one.
spec fn Stage.is_run_of_equals(
  self,
  limit: Int,
  cluster: [Bool],
  run: [PendingRoot],
  reached: [Int],
  bytes: [u8],
) -> Bool {
  every root in run {
    is_in(root.index, cluster)
      and root.is_root_of(@graph)
      and root.has_probe_objects(self, limit, reached)
      and @probe(root.index, limit).bytes == bytes
  }
}

spec fn look_like_twins(left: [Int], right: [Int], reached: [Int]) -> Bool {
  left.size == right.size and every i in 0..left.size {
    left[i] == right[i] or reached.count_of(left[i]) <= 1 and reached.count_of(right[i]) <= 1
  }
}

proof fn recorded_twins_are_twins(
  stage: Stage,
  limit: Int,
  cluster: [Bool],
  a: PendingRoot,
  b: PendingRoot,
  reached: [Int],
  bytes: [u8],
) {
  require stage.is_valid(),
    stage.are_complete(cluster, limit),
    stage.is_recorded(limit, cluster, reached)
  require stage.is_run_of_equals(limit, cluster, [a], reached, bytes),
    stage.is_run_of_equals(limit, cluster, [b], reached, bytes)
  claim a.objects.end - a.objects.start == b.objects.end - b.objects.start
  claim if look_like_twins(a.objects.of(reached), b.objects.of(reached), reached) {
    stage.can_stand_in(cluster, b.index, a.index)
  }

  prove every root in 0..cluster.size {
    if cluster[root] { stage.probe(root, limit) == stage.section(root) }
  } by {
    complete_probe_is_section(stage, root, limit)
  }

  equal_sections_run_alike(stage, a.index, b.index, none)
  if look_like_twins(a.objects.of(reached), b.objects.of(reached), reached) {
    (left, right) = (stage.section(a.index).numbered, stage.section(b.index).numbered)
    prove every number in stage.kept.size..left.size {
      left[number] == right[number]
        or stage.is_private(cluster, a.index, left[number])
          and stage.is_private(cluster, b.index, right[number])
    } by {
      prove left[number] == a.objects.of(reached)[number - stage.kept.size]
        and right[number] == b.objects.of(reached)[number - stage.kept.size]
      prove stage.probe_reaches(limit, a.index, left[number])
        and stage.probe_reaches(limit, b.index, right[number])
    }

    twins_lead_alike(stage, cluster, a.index, b.index)
  }
}

spec fn TwinFinder.has_counted(self, reached: [Int]) -> Bool {
  every object in reached { @visits.get(object) == reached.count_of(object) }
}

spec fn Collector.has_bytes(self, first: Int) -> Bool {
  every root in @top(first) { root.bytes.is_within(@copier.out.size) }
}

spec fn Collector.has_probed(self, stage: Stage, limit: Int, roots: [PendingRoot]) -> Bool {
  stage.is_recorded(limit, stage.graph.set_of(roots), @reached) and every root in roots {
    root.has_probe_bytes(stage, limit, @copier.out.contents())
      and root.has_probe_objects(stage, limit, @reached)
  }
}

spec fn are_same_roots(a: [PendingRoot], b: [PendingRoot]) -> Bool {
  a.size == b.size
    and every i in 0..a.size { a[i].index == b[i].index and a[i].group == b[i].group }
}

proof fn same_indexes_same_set(graph: Graph, pending: [PendingRoot], earlier: [PendingRoot]) {
  require graph.can_wait(earlier), are_same_roots(pending, earlier)
  claim graph.can_wait(pending) and graph.set_of(pending) == graph.set_of(earlier)
}

proof fn stand_ins_stay(stage: Stage, cluster: [Bool], tried: [PendingRoot], root: PendingRoot) {
  claim stage.has_stand_in(cluster, tried + [root], root.index)
  claim every index in 0..cluster.size {
    if stage.has_stand_in(cluster, tried, index) {
      stage.has_stand_in(cluster, tried + [root], index)
    }
  }
}

proof fn roots_stand_for_themselves(stage: Stage, cluster: [Bool], tried: [PendingRoot]) {
  require tried.size > 0, every root in tried { root.is_root_of(stage.graph) }
  claim stage.are_worth_trying(cluster, stage.graph.set_of(tried), tried)
}
