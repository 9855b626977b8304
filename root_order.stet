// Chooses the order of the interchangeable roots, without trying all n! of them.
//
// Roots are in the same cluster if they're connected by sharing objects that haven't been written
// yet. Clusters can't affect each other, so each is written alone and the results are sorted.
// Within a cluster, the roots that look rarest are each tried in first place, and the least result
// wins. Writing that root's objects often breaks the rest into smaller clusters.
//
// Every choice here must depend only on bytes that were written, and never on an address or on the
// order that the roots came in. That's what makes the name canonical. tangle.stet and probes.stet
// make the same choices for small heaps, so change them together.
part of heapname

// Roots are first compared by about this many bytes. If none stands out, the limit is multiplied
// until one does or they've all been written in full.
const first_probe_limit = 16
const probe_growth = 8

type PendingRoot {
  index: Size,  // Its place among the heap's roots.
  group: Size,

  // Where its latest bytes are in the output.
  bytes: Span = Span {},

  // Where that section's objects are, in the copier's queue or in the twin finder.
  objects: Span = Span {},

  // Indexes in `pending`. A cluster's roots have the same leader, and are linked in a ring.
  leader: Size = 0,
  next: Size = 0,
}

// Writes the pending roots from `first` on in their canonical order, and removes them.
fn Collector.write_roots(edit self, heap: ObjectHeap, first: Size) {
  end = @pending.size
  start = @copier.out.size
  @find_clusters(heap, first)

  // A root that's alone already has its final bytes. In a cluster, the leader gets them all.
  for i in first..end {
    if @pending[i].leader != i {
      @pending[i].bytes = Span {}
    } else if @pending[i].next != i {
      cluster_start = @copier.out.size
      @push_cluster(i)

      // allow(may-not-terminate): each level writes one root, and passes on only the others.
      @write_cluster(heap, end)
      @pending[i].bytes = Span { start: cluster_start, end: @copier.out.size }
    }
  }

  @sort_by_bytes(first)
  unsorted = Span { start, end: @copier.out.size }
  for root in @pending[first..] { @copier.out.repeat(root.bytes) }
  @copier.out.remove(unsorted)
  @pending.truncate(first)
}

// Writes each root's section as if it were alone, and joins the roots that turn out not to be.
fn Collector.find_clusters(edit self, heap: ObjectHeap, first: Size) {
  visible = @copier.queued
  for i in first..@pending.size {
    edit root = @pending[i]
    start = @copier.out.size
    queue_start = @copier.queued
    @copier.write_section(heap, root, visible)
    root.bytes = Span { start, end: @copier.out.size }
    root.objects = Span { start: queue_start, end: @copier.queued }
    root.leader = i
    root.next = i

    for place in @copier.collisions {
      owner = first + @pending[first..i].partition_point(other => other.objects.end <= place)
      join_clusters(edit @pending, i, owner)
    }
  }

  @copier.queued = visible
}

fn join_clusters(edit roots: [PendingRoot], a: Size, b: Size) {
  leader = roots[b].leader
  var member = a
  if roots[a].leader == leader { return }

  while roots[member].leader != leader {
    roots[member].leader = leader
    member = roots[member].next
  }

  (roots[a].next, roots[b].next) = (roots[b].next, roots[a].next)
}

// Copies a cluster's roots to the top of `pending`.
fn Collector.push_cluster(edit self, leader: Size) {
  var member = leader
  loop {
    @pending.push(@pending[member])
    member = @pending[member].next
    if member == leader { break }
  }
}

// Writes the pending roots from `first` on, which are one cluster, and removes them.
fn Collector.write_cluster(edit self, heap: ObjectHeap, first: Size) {
  end = @pending.size
  start = @copier.out.size
  visible = @copier.queued
  candidates = @rarest_roots(heap, first)
  for candidate in candidates.start..candidates.end {
    best_end = @copier.out.size
    @copier.write_section(heap, @pending[candidate], visible)
    for i in first..end {
      if i != candidate { @pending.push(@pending[i]) }
    }

    @write_roots(heap, end)
    @copier.queued = visible
    if candidate != candidates.start { keep_lesser(edit @copier.out, start, best_end) }
  }

  @pending.truncate(first)
}

// The output ends with two results, which meet at `middle`. This removes the greater.
fn keep_lesser(edit out: Buffer, start: Size, middle: Size) {
  if out.bytes[middle..out.size].less(out.bytes[start..middle]) {
    out.remove(Span { start, end: middle })
  } else {
    out.truncate(middle)
  }
}

// Sorts the pending roots from `first` on by how their sections begin, and returns the shortest run
// that are alike, less any twins. It writes no more of each than it takes for one root to stand
// out.
fn Collector.rarest_roots(edit self, heap: ObjectHeap, first: Size) -> Span {
  start = @copier.out.size
  visible = @copier.queued
  var limit = first_probe_limit
  loop {
    var are_complete = true
    @twins.clear()
    for edit root in @pending[first..] {
      section_start = @copier.out.size
      if not @copier.write_section(heap, root, visible, limit) { are_complete = false }
      root.bytes = Span { start: section_start, end: @copier.out.size }
      root.objects = @twins.record(@copier.queue[visible..@copier.queued])
      @copier.queued = visible
    }

    @sort_by_bytes(first)
    rarest = @shortest_run(first)
    @copier.out.truncate(start)
    if rarest.size() == 1 { return rarest }
    if are_complete { return @without_twins(heap, rarest) }
    limit *= probe_growth
  }
}

// Moves one of each set of twins to the front of a run of roots, and returns those.
fn Collector.without_twins(edit self, heap: ObjectHeap, run: Span) -> Span {
  @twins.count_visits(heap)
  var end = run.start
  for i in run.start..run.end {
    objects = @pending[i].objects
    if not @pending[run.start..end].any(other => @twins.are_twins(objects, other.objects)) {
      @pending.swap(i, end)
      end += 1
    }
  }

  Span { start: run.start, end }
}

// Returns the first of the shortest runs of pending roots that have equal bytes.
fn Collector.shortest_run(self, first: Size) -> Span {
  var shortest = Span { start: first, end: @pending.size }, start = first
  for end in first + 1..=@pending.size {
    if end < @pending.size and @bytes_of(start) == @bytes_of(end) { continue }
    if end - start < shortest.size() { shortest = Span { start, end } }
    start = end
  }

  shortest
}

fn Collector.sort_by_bytes(edit self, first: Size) {
  out = @copier.out.bytes[..]
  @pending[first..].sort_with((a, b) => a.bytes.within(out).less(b.bytes.within(out)))
}

fn Collector.bytes_of(self, root: Size) -> [u8] { @pending[root].bytes.within(@copier.out.bytes) }
