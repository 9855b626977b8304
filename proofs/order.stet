// The order of roots doesn't depend on how the clusters are listed, or on how they're sorted.
part of heapname

spec fn is_subset(some_roots: [Bool], roots: [Bool]) -> Bool {
  some_roots.size == roots.size and every root in 0..roots.size {
    if some_roots[root] { roots[root] }
  }
}

spec fn has_none(roots: [Bool]) -> Bool {
  every root in 0..roots.size { not roots[root] }
}

proof fn subset_is_smaller(some_roots: [Bool], roots: [Bool]) {
  require is_subset(some_roots, roots)
  claim size_of(some_roots) <= size_of(roots)
  claim if size_of(some_roots) == size_of(roots) { some_roots == roots }

  if roots.size > 0 {
    subset_is_smaller(some_roots[..roots.size - 1], roots[..roots.size - 1])
  }
}

// It's empty, or a whole cluster.
spec fn Stage.is_cluster(self, roots: [Bool], cluster: [Bool]) -> Bool {
  is_subset(cluster, roots) and @splits(roots, cluster) and every a in 0..roots.size {
    every b in 0..roots.size {
      if cluster[a] and cluster[b] { @connects(roots, a, b) }
    }
  }
}

spec fn are_disjoint(a: [Bool], b: [Bool]) -> Bool {
  every root in 0..a.size { not (a[root] and is_in(root, b)) }
}

spec fn Stage.is_partition(self, roots: [Bool], parts: [List<Bool>]) -> Bool {
  (every part in parts { @is_cluster(roots, part) })
    and (every j in 0..parts.size {
      every i in 0..j { are_disjoint(parts[i], parts[j]) }
    })
    and every root in 0..roots.size {
      if roots[root] {
        any part in parts { is_in(root, part) }
      }
    }
}

spec fn Stage.parts_bytes(self, parts: [List<Bool>]) -> List<List<u8>> {
  parts.map(part => @cluster_bytes(part))
}

proof fn each_cluster_is_a_map(stage: Stage, roots: [Bool], clusters: [List<Bool>]) {
  require every cluster in clusters { size_of(cluster) <= size_of(roots) }
  claim stage.each_cluster(roots, clusters) == stage.parts_bytes(clusters)

  if clusters.size > 0 { each_cluster_is_a_map(stage, roots, clusters[1..]) }
}

proof fn each_lead_is_a_map(stage: Stage, cluster: [Bool], leads: [Int]) {
  claim stage.each_lead(cluster, leads) == leads.map(root => stage.led_by(cluster, root))

  if leads.size > 0 { each_lead_is_a_map(stage, cluster, leads[1..]) }
}

proof fn first_is_connected(stage: Stage, roots: [Bool], root: Int) {
  spec first = stage.first_of(roots, root)

  require is_in(root, roots)

  claim is_in(first, roots) and stage.connects(roots, root, first)
  claim every other in 0..first { not (roots[other] and stage.connects(roots, root, other)) }

  prove range_list(0, roots.size)[root] == root and stage.connects(roots, root, root)
}

proof fn firsts_agree(stage: Stage, roots: [Bool], a: Int, b: Int) {
  require is_in(a, roots), is_in(b, roots)
  claim (stage.first_of(roots, a) == stage.first_of(roots, b)) == stage.connects(roots, a, b)
  claim if stage.shares(a, b) { stage.connects(roots, a, b) }

  first_is_connected(stage, roots, a)
  first_is_connected(stage, roots, b)
}

proof fn clusters_are_a_partition(stage: Stage, roots: [Bool]) {
  spec clusters = stage.clusters(roots)

  claim stage.is_partition(roots, clusters)
  claim stage.roots_bytes(roots) == joined_in_order(stage.parts_bytes(clusters))

  prove every a in 0..roots.size, b in 0..roots.size {
    if roots[a] and roots[b] {
      (stage.first_of(roots, a) == stage.first_of(roots, b)) == stage.connects(roots, a, b)
        and (not stage.shares(a, b) or stage.connects(roots, a, b))
    }
  } by {
    firsts_agree(stage, roots, a, b)
  }

  prove every root in 0..roots.size {
    if roots[root] {
      is_in(stage.first_of(roots, root), roots)
        and is_in(root, clusters[stage.first_of(roots, root)])
    }
  } by {
    first_is_connected(stage, roots, root)
  }

  prove every cluster in clusters { stage.is_cluster(roots, cluster) }
  prove every cluster in clusters { size_of(cluster) <= size_of(roots) } by {
    subset_is_smaller(cluster, roots)
  }

  each_cluster_is_a_map(stage, roots, clusters)
  unfold stage.roots_bytes(roots)
}

proof fn candidates_are_members(stage: Stage, cluster: [Bool], limit: Int) {
  claim is_subset(stage.candidates(cluster, limit), cluster)
  claim has_none(stage.candidates(cluster, limit)) == has_none(cluster)
  decreases last_probe_limit - limit

  one_is_rarest(stage, cluster, limit, cluster.size)
  if rarest_below(stage, cluster, limit, cluster.size) is some(root) {
    prove stage.rarest(cluster, limit)[root]
  }

  heaviest_are_members(stage, cluster, stage.rarest(cluster, limit))
  if 0 < limit < last_probe_limit { candidates_are_members(stage, cluster, limit * probe_growth) }
}

spec fn rarest_below(stage: Stage, cluster: [Bool], limit: Int, end: Int) -> Int? {
  decreases end

  if end <= 0 { return none }
  earlier = rarest_below(stage, cluster, limit, end - 1)
  if not is_in(end - 1, cluster) { return earlier }
  if earlier is some(root) and not stage.is_rarer(cluster, limit, end - 1, root) {
    root
  } else {
    end - 1
  }
}

proof fn one_is_rarest(stage: Stage, cluster: [Bool], limit: Int, end: Int) {
  claim if rarest_below(stage, cluster, limit, end) is some(root) {
    is_in(root, cluster) and every other in 0..end {
      not (is_in(other, cluster) and stage.is_rarer(cluster, limit, other, root))
    }
  } else {
    every other in 0..end { not is_in(other, cluster) }
  }

  decreases end

  if end > 0 { one_is_rarest(stage, cluster, limit, end - 1) }
}

// The candidate that wins.
spec fn Stage.winner(self, cluster: [Bool]) -> Int {
  members = members_of(@candidates(cluster, first_probe_limit))
  members.get(place_of_least(members.map(root => @led_by(cluster, root)))) else 0
}

proof fn winner_is_least(stage: Stage, cluster: [Bool]) {
  spec candidates = stage.candidates(cluster, first_probe_limit)
  spec winner = stage.winner(cluster)

  claim is_subset(candidates, cluster)
  claim if has_none(cluster) {
    stage.cluster_bytes(cluster).size == 0
  } else {
    is_in(winner, candidates) and stage.cluster_bytes(cluster) == stage.led_by(cluster, winner)
  }

  claim every root in 0..candidates.size {
    if candidates[root] {
      not stage.led_by(cluster, root).less(stage.cluster_bytes(cluster))
    }
  }

  candidates_are_members(stage, cluster, first_probe_limit)
  members = members_of(candidates)
  each_lead_is_a_map(stage, cluster, members)
  prove every root in 0..candidates.size {
    if candidates[root] {
      range_list(0, candidates.size)[root] == root and members.has(root)
    }
  }
}

// Any way of finding the least result gives the same one.
proof fn least_is_unique(stage: Stage, cluster: [Bool], best: Int) {
  spec candidates = stage.candidates(cluster, first_probe_limit)

  require is_in(best, candidates)
  require every root in 0..candidates.size {
    if candidates[root] {
      not stage.led_by(cluster, root).less(stage.led_by(cluster, best))
    }
  }

  claim stage.cluster_bytes(cluster) == stage.led_by(cluster, best)

  winner_is_least(stage, cluster)
}

spec fn are_in_order(parts: [List<u8>]) -> Bool {
  every j in 0..parts.size {
    every i in 0..j { not parts[j].less(parts[i]) }
  }
}

// Apart from empty parts, one is a permutation of the other.
spec fn have_the_same_parts(a: [List<u8>], b: [List<u8>]) -> Bool {
  every part in a + b { part.size == 0 or a.count_of(part) == b.count_of(part) }
}

proof fn same_parts_join_alike(a: [List<u8>], b: [List<u8>]) {
  require have_the_same_parts(a, b)
  claim joined_in_order(a) == joined_in_order(b)
  decreases a.size + b.size

  (i, j) = (place_of_least(a), place_of_least(b))
  if a.size > 0 and a[i].size == 0 {
    same_parts_join_alike(a.without(i), b)
  } else if b.size > 0 and b[j].size == 0 {
    same_parts_join_alike(a, b.without(j))
  } else if a.size + b.size > 0 {
    if a.size > 0 {
      prove (a + b)[i] == a[i] and a.count_of(a[i]) > 0 and b.has(a[i])
    }

    if b.size > 0 {
      prove (a + b)[a.size + j] == b[j] and b.count_of(b[j]) > 0 and a.has(b[j])
    }

    same_parts_join_alike(a.without(i), b.without(j))
  }
}

proof fn sorted_parts_are_joined(parts: [List<u8>]) {
  require are_in_order(parts)
  claim joined_in_order(parts) == parts.flat_map(part => part)

  if parts.size > 0 {
    least = place_of_least(parts)
    prove every i in 0..least + 1 { parts[i] == parts[least] }

    prove parts.without(least) == parts[1..]
    sorted_parts_are_joined(parts[1..])
  }
}

// Each set that isn't empty comes once in both lists.
spec fn is_listed_once_in(a: [List<Bool>], b: [List<Bool>]) -> Bool {
  (every j in 0..a.size {
    every i in 0..j { has_none(a[j]) or a[i] != a[j] }
  }) and every part in a { has_none(part) or b.has(part) }
}

proof fn same_clusters_count_alike(
  stage: Stage,
  a: [List<Bool>],
  b: [List<Bool>],
  bytes: List<u8>,
) {
  require is_listed_once_in(a, b), bytes.size > 0
  claim stage.parts_bytes(a).count_of(bytes) <= stage.parts_bytes(b).count_of(bytes)
  decreases a.size

  if a.size > 0 {
    (rest, last) = (a[..a.size - 1], a[a.size - 1])
    if has_none(last) {
      winner_is_least(stage, last)
      same_clusters_count_alike(stage, rest, b, bytes)
    } else if b.find(last) is some(place) {
      same_clusters_count_alike(stage, rest, b.without(place), bytes)
    }
  }
}

proof fn partitions_have_the_same_clusters(
  stage: Stage,
  roots: [Bool],
  a: [List<Bool>],
  b: [List<Bool>],
) {
  require stage.is_partition(roots, a), stage.is_partition(roots, b)
  claim is_listed_once_in(a, b)
}

// So the code may find the clusters in any way, and list them in any order.
proof fn any_partition_will_do(stage: Stage, roots: [Bool], parts: [List<Bool>]) {
  require stage.is_partition(roots, parts)
  claim stage.roots_bytes(roots) == joined_in_order(stage.parts_bytes(parts))

  clusters = stage.clusters(roots)
  clusters_are_a_partition(stage, roots)
  partitions_have_the_same_clusters(stage, roots, clusters, parts)

  // Each list has all of the other's clusters, so they have as many of each run of bytes.
  partitions_have_the_same_clusters(stage, roots, parts, clusters)
  (a, b) = (stage.parts_bytes(parts), stage.parts_bytes(clusters))
  prove every bytes in a + b { bytes.size == 0 or a.count_of(bytes) == b.count_of(bytes) } by {
    if bytes.size > 0 {
      same_clusters_count_alike(stage, parts, clusters, bytes)

      // That was one direction, and this is the other.
      same_clusters_count_alike(stage, clusters, parts, bytes)
    }
  }

  same_parts_join_alike(a, b)
}
