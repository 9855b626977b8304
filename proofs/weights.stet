// Weights put the roots of a run in order, and both codes add them up as `Stage.weight` does.
part of heapname

proof fn outweighing_is_an_order(a: [Int], b: [Int], c: [Int]) {
  claim not (outweighs(a, b) and outweighs(b, a))
  claim a.size != b.size or outweighs(a, b) or outweighs(b, a) or a == b
  claim if outweighs(a, b) and outweighs(b, c) { outweighs(a, c) }
  decreases a.size

  if a.size > 0 and b.size > 0 { outweighing_is_an_order(a[1..], b[1..], c[min(1, c.size)..]) }
}

spec fn Stage.heaviest_below(self, cluster: [Bool], run: [Bool], end: Int) -> Int? {
  decreases end

  if end <= 0 { return none }
  earlier = @heaviest_below(cluster, run, end - 1)
  if not is_in(end - 1, run) { return earlier }
  if earlier is some(root) and not outweighs(@weights(cluster, end - 1), @weights(cluster, root)) {
    root
  } else {
    end - 1
  }
}

proof fn one_is_heaviest(stage: Stage, cluster: [Bool], run: [Bool], end: Int) {
  claim if stage.heaviest_below(cluster, run, end) is some(root) {
    is_in(root, run) and every other in 0..end {
      not (is_in(other, run)
        and outweighs(stage.weights(cluster, other), stage.weights(cluster, root)))
    }
  } else {
    every other in 0..end { not is_in(other, run) }
  }

  decreases end

  if end > 0 {
    one_is_heaviest(stage, cluster, run, end - 1)
    last = stage.weights(cluster, end - 1)
    outweighing_is_an_order(last, last, last)
    if stage.heaviest_below(cluster, run, end - 1) is some(root) {
      prove every other in 0..end {
        not (outweighs(stage.weights(cluster, other), last)
            and outweighs(last, stage.weights(cluster, root)))
          or outweighs(stage.weights(cluster, other), stage.weights(cluster, root))
      } by {
        outweighing_is_an_order(stage.weights(cluster, other), last, stage.weights(cluster, root))
      }
    }
  }
}

proof fn heaviest_are_members(stage: Stage, cluster: [Bool], run: [Bool]) {
  claim is_subset(stage.heaviest(cluster, run), run)
  claim has_none(stage.heaviest(cluster, run)) == has_none(run)

  one_is_heaviest(stage, cluster, run, run.size)
  if stage.heaviest_below(cluster, run, run.size) is some(root) {
    prove stage.heaviest(cluster, run)[root]
  }
}

proof fn root_adds_its_weight(stage: Stage, roots: [Bool], root: Int, object: Int) {
  require is_in(root, roots)
  claim stage.weight(roots, object)
    == stage.weight(without_root(roots, root), object) + weight_in(stage.own_objects(root), object)

  rest = without_root(roots, root)
  sum_differs_at(
    range_list(0, roots.size),
    root,
    other => if is_in(other, roots) { weight_in(stage.own_objects(other), object) } else { 0 },
    other => if is_in(other, rest) { weight_in(stage.own_objects(other), object) } else { 0 },
  )
}

proof fn no_roots_weigh_nothing(stage: Stage, roots: [Bool], object: Int) {
  require has_none(roots)
  claim stage.weight(roots, object) == 0
}

proof fn own_objects_are_alike(how: Match, a: Stage, b: Stage, roots: [Bool], root: Int) {
  require how.pairs_stages(a, b, roots), is_in(root, roots)
  claim how.objects.pairs_all(a.own_objects(root), b.own_objects(how.roots.partner(root)))

  sections_are_alike(how, a, b, roots, root, 0)
}

proof fn weight_in_is_alike(pairing: Pairing, xs: [Int], ys: [Int], x: Int, y: Int) {
  require pairing.pairs_all(xs, ys), pairing.pairs(x, y)
  claim weight_in(xs, x) == weight_in(ys, y)

  prove xs.find(x) == ys.find(y)
}

proof fn weight_is_alike(how: Match, a: Stage, b: Stage, roots: [Bool], x: Int, y: Int) {
  spec partners = how.roots.carry(roots)

  require how.pairs_stages(a, b, roots), how.objects.pairs(x, y)

  claim a.weight(roots, x) == b.weight(partners, y)

  decreases size_of(roots)

  if roots.find(true) is some(root) {
    partner = how.roots.partner(root)
    prove how.roots.carry(without_root(roots, root)) == without_root(partners, partner)
    weight_is_alike(how, a, b, without_root(roots, root), x, y)
    root_adds_its_weight(a, roots, root, x)
    root_adds_its_weight(b, partners, partner, y)
    own_objects_are_alike(how, a, b, roots, root)
    weight_in_is_alike(how.objects, a.own_objects(root), b.own_objects(partner), x, y)
  } else {
    no_roots_weigh_nothing(b, partners, y)
  }
}

proof fn weights_are_alike(how: Match, a: Stage, b: Stage, cluster: [Bool], root: Int) {
  spec (partners, partner) = (how.roots.carry(cluster), how.roots.partner(root))

  require how.pairs_stages(a, b, cluster), is_in(root, cluster)

  claim a.weights(cluster, root) == b.weights(partners, partner)

  own_objects_are_alike(how, a, b, cluster, root)
  (xs, ys) = (a.own_objects(root), b.own_objects(partner))
  prove every i in 0..xs.size { a.weight(cluster, xs[i]) == b.weight(partners, ys[i]) } by {
    weight_is_alike(how, a, b, cluster, xs[i], ys[i])
  }
}

proof fn heaviest_are_alike(how: Match, a: Stage, b: Stage, cluster: [Bool], run: [Bool]) {
  spec (partners, carried) = (how.roots.carry(cluster), how.roots.carry(run))

  require how.pairs_stages(a, b, cluster), is_subset(run, cluster)

  claim b.heaviest(partners, carried) == how.roots.carry(a.heaviest(cluster, run))

  carry_keeps_size(how.roots, cluster)
  prove every root, partner in how.roots.to {
    if cluster[root] { a.weights(cluster, root) == b.weights(partners, partner) }
  } by {
    weights_are_alike(how, a, b, cluster, root)
  }

  prove every partner, root in how.roots.back {
    if carried[partner] {
      run[root] and a.weights(cluster, root) == b.weights(partners, partner)
    }
  }

  prove every root, partner in how.roots.to {
    a.is_heaviest(cluster, run, root) == b.is_heaviest(partners, carried, partner)
  }
}

spec fn Order.is_order_of(self, a: [Int], b: [Int]) -> Bool {
  match self {
    :less => outweighs(b, a)
    :equal => a == b
    :greater => outweighs(a, b)
  }
}

// These objects have their weights for these roots.
spec fn Stage.has_weighed(self, roots: [Bool], objects: [Int], weights: [Int]) -> Bool {
  every object in objects {
    weights.get(object) == min(@weight(roots, object), weight_ceiling)
  }
}

proof fn one_more_is_added(
  stage: Stage,
  roots: [Bool],
  root: Int,
  objects: [Int],
  weights: [Int],
  before: [Int],
) {
  require is_in(root, roots),
    stage.has_weighed(without_root(roots, root), objects, before),
    weights.size == before.size
  require every object, weight in before {
    if weight >= 0 {
      weights[object] == min(weight + weight_in(stage.own_objects(root), object), weight_ceiling)
    }
  }

  claim stage.has_weighed(roots, objects, weights)

  prove every object in objects {
    weights.get(object) == min(stage.weight(roots, object), weight_ceiling)
  } by {
    root_adds_its_weight(stage, roots, root, object)
  }
}

proof fn own_objects_are_numbered(stage: Stage, root: Int) {
  require stage.is_valid()
  claim stage.graph.can_number(stage.own_objects(root))
  claim stage.kept + stage.own_objects(root) == stage.section(root).numbered

  section_is_valid(stage, root)
}

spec fn Stage.have_objects(self, limit: Int, roots: [PendingRoot], reached: [Int]) -> Bool {
  are_below(reached, @graph.position.items.size)
    and every root in roots { root.has_probe_objects(self, limit, reached) }
}

spec fn PendingRoot.has_own_objects(self, stage: Stage, reached: [Int]) -> Bool {
  @objects.is_within(reached.size)
    and @objects.of(reached) == stage.own_objects(@index)
    and are_distinct(stage.own_objects(@index))
}

proof fn recorded_objects_are_own(stage: Stage, limit: Int, root: PendingRoot, reached: [Int]) {
  require stage.is_valid(),
    root.has_probe_objects(stage, limit, reached),
    stage.probe(root.index, limit).is_complete()
  claim root.has_own_objects(stage, reached)

  complete_probe_is_section(stage, root.index, limit)
  own_objects_are_numbered(stage, root.index)
}

// The kept roots have the same weights, which outweigh those of all the others.
spec fn Stage.are_heaviest(self, cluster: [Bool], kept: [PendingRoot], all: [PendingRoot]) -> Bool {
  kept.size > 0
    and (every root in kept {
      all.has(root) and @weights(cluster, root.index) == @weights(cluster, kept[0].index)
    })
    and every root in all {
      kept.has(root) or outweighs(@weights(cluster, kept[0].index), @weights(cluster, root.index))
    }
}

proof fn one_more_is_weighed(
  stage: Stage,
  cluster: [Bool],
  kept: [PendingRoot],
  all: [PendingRoot],
  root: PendingRoot,
  order: Order,
) {
  spec own = stage.weights(cluster, root.index)

  require stage.are_heaviest(cluster, kept, all),
    order.is_order_of(own, stage.weights(cluster, kept[0].index))

  claim match order {
    :less => stage.are_heaviest(cluster, kept, all + [root])
    :equal => stage.are_heaviest(cluster, kept + [root], all + [root])
    :greater => stage.are_heaviest(cluster, [root], all + [root])
  }

  if order is :greater {
    prove every other in all { outweighs(own, stage.weights(cluster, other.index)) } by {
      outweighing_is_an_order(
        own,
        stage.weights(cluster, kept[0].index),
        stage.weights(cluster, other.index),
      )
    }
  }
}

// A twin has the same weights, so it's enough to weigh the roots that stand in for the others.
proof fn heaviest_are_worth_trying(
  stage: Stage,
  cluster: [Bool],
  run: [Bool],
  tried: [PendingRoot],
  kept: [PendingRoot],
) {
  require stage.are_worth_trying(cluster, run, tried), stage.are_heaviest(cluster, kept, tried)
  claim if size_of(cluster) > small_cluster {
    stage.are_worth_trying(cluster, stage.heaviest(cluster, run), kept)
  }

  best = stage.weights(cluster, kept[0].index)
  prove is_in(kept[0].index, run)
  prove every index in 0..run.size {
    if run[index] {
      stage.weights(cluster, index) == best and stage.has_stand_in(cluster, kept, index)
        or outweighs(best, stage.weights(cluster, index))
    }
  }

  prove every index in 0..run.size {
    if run[index] { not outweighs(stage.weights(cluster, index), best) }
  } by {
    outweighing_is_an_order(best, stage.weights(cluster, index), [])
  }

  prove every root in kept { stage.is_heaviest(cluster, run, root.index) }
}

// Of the run's roots that aren't still to come, it has kept those that the best doesn't outweigh.
spec fn Stage.has_kept_heaviest(
  self,
  cluster: [Bool],
  run: u32,
  to_come: u64,
  kept: u32,
  best: Int,
) -> Bool {
  is_set(run, best)
    and (is_set(kept, best) or is_set(to_come, best))
    and are_among(kept, run)
    and every root in 0..max_roots {
      if has_bit(kept, root) {
        @weights(cluster, root) == @weights(cluster, best)
      } else if has_bit(run, root) and not has_bit(to_come, root) {
        outweighs(@weights(cluster, best), @weights(cluster, root))
      }
    }
}

proof fn kept_roots_are_heaviest(stage: Stage, cluster: u32, run: u32, kept: u32, best: Int) {
  spec all = stage.set(cluster)

  require stage.are_tied(run, cluster),
    stage.are_loose(cluster),
    stage.graph.root_count() <= max_roots
  require size_of(all) > small_cluster, stage.has_kept_heaviest(all, run, 0, kept, best)

  claim stage.are_candidates(kept, cluster)

  prove stage.set(run)[best]
  prove every root in 0..all.size {
    if stage.set(run)[root] {
      not outweighs(stage.weights(all, root), stage.weights(all, best))
    }
  } by {
    outweighing_is_an_order(stage.weights(all, best), stage.weights(all, root), [])
  }

  prove every root in 0..all.size {
    stage.is_heaviest(all, stage.set(run), root) == stage.set(kept)[root]
  }

  prove stage.set(kept) == stage.heaviest(all, stage.set(run))
}
