// Tells apart roots whose sections are equal, by where the rest of their cluster meets their
// objects. Identical pieces on different cells would otherwise be tried in every order.
//
// Each section of a cluster adds to the weight of each of its objects, and adds most to its first.
// Two roots are compared by the first of their objects whose weights differ, and only the heaviest
// are tried in first place. That's part of the format, and `Stage.heaviest` defines it.
part of heapname

// A cluster with no more roots than this isn't weighed, since it takes few tries anyway. This can't
// be tuned, since names depend on it.
const most_unweighed = 6

// Adds the square of how many objects are left in the section. Without the square, two lists in
// opposite orders would give all their cells one weight. It takes billions of objects for a weight
// to reach `no_limit`, and stopping there only leaves more roots to be tried.
fn add_weights(edit weights: [Int], objects: [Size]) {
  for place, object in objects {
    left = objects.size - place
    weights[object] = weights[object].saturating_add(left.saturating_mul(left))
  }
}

// How the first of two equal sections compares with the second.
fn compare_weights(weights: [Int], a: [Size], b: [Size]) -> Order {
  for place in 0..a.size {
    (left, right) = (weights[a[place]], weights[b[place]])
    if left != right {
      return if left < right { :less } else { :greater }
    }
  }

  :equal
}

// Moves the heaviest of a run of pending roots to its front, and returns those. Every section of
// their cluster must have been recorded in full.
fn Collector.heaviest_roots(edit self, heap: ObjectHeap, first: Size, run: Span) -> Span {
  reached = @twins.reached[..]
  @weights.grow_to(heap.objects.size, 0)
  for object in reached { @weights[object] = 0 }
  for root in @pending[first..] { add_weights(edit @weights, root.objects.within(reached)) }

  var end = run.start + 1
  for i in run.start + 1..run.end {
    (own, best) = (@pending[i].objects, @pending[run.start].objects)
    order = compare_weights(@weights, own.within(reached), best.within(reached))
    if order is :less { continue }
    if order is :greater { end = run.start }
    @pending.swap(i, end)
    end += 1
  }

  Span { start: run.start, end }
}

// The same, for the quick code.
fn QuickNamer.heaviest_roots(
  edit self,
  cluster: RootSet,
  run: RootSet,
  written: Written,
  stage: ProofOnly<Stage>,
) -> RootSet {
  var weights = [0; tangle_room]
  @reached.grow_to(max_roots, [])
  for root in set_bits(cluster) {
    @list_objects(root, written, stage)
    add_weights(edit weights, @reached[root])
  }

  var best = run.trailing_zeros(), heaviest: RootSet = 0
  for root in set_bits(run) {
    order = compare_weights(weights, @reached[root], @reached[best])
    if order is :less { continue }
    if order is :greater { (best, heaviest) = (root, 0) }
    heaviest |= u32(1) << root
  }

  heaviest
}

// Walks a root's section without writing it, and puts its objects in `reached`.
inline fn QuickNamer.list_objects(
  edit self,
  root: Slot,
  written: Written,
  stage: ProofOnly<Stage>,
) {
  edit codes = @tangle.probe_codes
  for id in 0..tangle_room { codes[id] = @codes[id] }

  var walk = Walk { at: 0, next: written.end, end: written.end }
  _ = @writer.mention(edit codes, edit walk, @sketch.roots[root], proof_only(stage.trail(root)))
  @reached[root].clear()
  while walk.next < walk.end {
    id = @writer.queue[walk.next]
    @reached[root].push(id)
    walk.next += 1
    _ = @writer.mention_links(
      edit codes,
      edit walk,
      @sketch.nodes[id],
      proof_only(stage.trail(root)),
    )
  }
}
