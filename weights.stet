// Tells apart roots whose sections are equal, by where the rest of their cluster meets their
// objects. Identical pieces on different cells would otherwise be tried in every order.
//
// Each section of a cluster adds to the weight of each of its objects, and adds most to its first.
// Two roots are compared by the first of their objects whose weights differ, and only the heaviest
// are tried in first place. That's part of the format, and `Stage.heaviest` defines it.
part of heapname

// A cluster with no more roots than this isn't weighed, since it takes few tries anyway. This can't
// be tuned, since names depend on it.
const most_unweighed = 6

// It takes billions of objects for a weight to reach this, and stopping there only leaves more
// roots to be tried.
const max_weight = Int.max_value()

// Adds the square of how many objects are left in the section. Without the square, two lists in
// opposite orders would give all their cells one weight.
fn add_weights(edit weights: [Int], objects: [Size]) {
  proved require are_distinct(objects) and are_below(objects, weights.size)
  claim never panics
  claim terminates
  claim every object, weight in old weights {
    if weight >= 0 {
      weights[object] == min(weight + weight_in(objects, object), max_weight)
    }
  }

  for place, object in objects {
    invariant every other, weight in old weights {
      if not objects[..place].has(other) {
        weights[other] == weight
      } else if weight >= 0 {
        weights[other] == min(weight + weight_in(objects, other), max_weight)
      }
    }

    left = objects.size - place
    weights[object] = weights[object].saturating_add(left.saturating_mul(left))
  }
}

// How the first of two equal sections compares with the second.
fn compare_weights(weights: [Int], a: [Size], b: [Size]) -> Order {
  spec xs = pick(a, weights, 0)
  spec ys = pick(b, weights, 0)

  proved require a.size == b.size and are_below(a, weights.size) and are_below(b, weights.size)
  claim never panics
  claim terminates
  claim result.is_order_of(xs, ys)

  for place in 0..a.size {
    (left, right) = (weights[a[place]], weights[b[place]])
    if left != right {
      return if left < right { :less } else { :greater }
    }
  }

  :equal
}

// Moves the heaviest of a run of pending roots to its front, and returns those. Every section of
// their cluster must be in `reached` in full. The run is what's left of `rarest` without twins.
fn Collector.heaviest_roots(
  edit self,
  heap: ObjectHeap,
  first: Size,
  run: Span,
  limit: ProofOnly<Int>,
  rarest: ProofOnly<List<Bool>>,
) -> Span {
  spec stage = (old self).stage(heap)
  spec cluster = (old self).waiting(heap, first)
  spec tied = run.of(old @pending)

  proved require @is_ready(heap, first) and first <= run.start < run.end <= @pending.size
  proved require stage.are_complete(cluster, limit)
    and stage.have_objects(limit, @top(first), @reached)
  proved require stage.are_worth_trying(cluster, rarest, tied) and every a in tied, b in tied {
    stage.probe(a.index, limit).bytes == stage.probe(b.index, limit).bytes
  }

  claim never panics
  claim terminates
  claim @is_back_at(old self, heap, first)
  claim first <= result.start
    and stage.are_worth_trying(cluster, stage.heaviest(cluster, rarest), result.of(@pending))

  proof set_has_as_many(stage.graph, @top(first))
  proof if run.size() == 1 {
    heaviest_are_worth_trying(stage, cluster, rarest, tied, tied)
  }

  if run.size() == 1 or @pending.size - first <= most_unweighed { return run }

  reached = @reached[..]
  prove every root in @top(first) { root.has_own_objects(stage, reached) } by {
    recorded_objects_are_own(stage, limit, root, reached)
  }

  weigh_cluster(edit @weights, heap.objects.size, @pending[first..], reached, proof_only(stage))

  prove every j, root in tied { root == @top(first)[run.start - first + j] }
  prove every root in tied {
    root.has_own_objects(stage, reached)
      and root.objects.size() == tied[0].objects.size()
      and pick(root.objects.of(reached), @weights, 0) == stage.weights(cluster, root.index)
  } by {
    complete_probe_is_section(stage, root.index, limit)
    complete_probe_is_section(stage, tied[0].index, limit)
    equal_sections_run_alike(stage, root.index, tied[0].index, none)
  }

  var end = run.start + 1
  for i in run.start + 1..run.end {
    invariant @is_back_at(old self, heap, first) and run.start < end <= i
    invariant every j in i..run.end { @pending[j] == (old @pending)[j] }
    invariant stage.are_heaviest(cluster, @pending[run.start..end], tied[..i - run.start])

    spec (before, heaviest) = (@pending, @pending[run.start..end])
    prove @pending[i] == tied[i - run.start] and tied.has(@pending[i])
    prove @pending[run.start] == heaviest[0] and tied.has(@pending[run.start])
    (own, best) = (@pending[i].objects, @pending[run.start].objects)
    order = compare_weights(@weights, own.within(reached), best.within(reached))
    proof one_more_is_weighed(stage, cluster, heaviest, tied[..i - run.start], @pending[i], order)
    prove tied[..i - run.start] + [@pending[i]] == tied[..i + 1 - run.start]
    if order is :less { continue }
    if order is :greater { end = run.start }
    @pending.swap(i, end)
    end += 1
    prove @top(first) == before[first..].swapped(i - first, end - 1 - first)
    proof permutation_swapped(before[first..], i - first, end - 1 - first)
    proof reordering_keeps_the_set(stage.graph, @top(first), before[first..])
    prove @pending[run.start..end] == before[run.start..end - 1] + [before[i]]
  }

  proof heaviest_are_worth_trying(stage, cluster, rarest, tied, @pending[run.start..end])
  Span { start: run.start, end }
}

// Works out the weight of each object that a cluster has reached, and visits no others.
fn weigh_cluster(
  edit weights: List<Int>,
  object_count: Size,
  roots: [PendingRoot],
  reached: [Size],
  stage: ProofOnly<Stage>,
) {
  proved require stage.graph.can_wait(roots) and object_count == stage.graph.position.items.size
  proved require are_below(reached, object_count)
    and every root in roots { root.has_own_objects(stage, reached) }
  claim never panics
  claim terminates
  claim weights.size >= object_count
    and stage.has_weighed(stage.graph.set_of(roots), reached, weights)

  weights.grow_to(object_count, 0)
  for done, object in reached {
    invariant every earlier in reached[..done] { weights[earlier] == 0 }

    weights[object] = 0
  }

  prove every object in reached { stage.weight(stage.graph.set_of(roots[..0]), object) == 0 } by {
    no_roots_weigh_nothing(stage, stage.graph.set_of(roots[..0]), object)
  }

  for done, root in roots {
    invariant weights.size >= object_count
      and stage.has_weighed(stage.graph.set_of(roots[..done]), reached, weights)

    spec (earlier, later) =
      (stage.graph.set_of(roots[..done]), stage.graph.set_of(roots[..done + 1]))
    spec before = weights
    add_weights(edit weights, root.objects.within(reached))
    proof one_less_waits(stage.graph, roots[..done + 1], done)
    proof one_more_is_added(stage, later, root.index, reached, weights, before)
  }
}
