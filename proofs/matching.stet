// Positions that match have the same name, since every step of naming one has its like in the
// other.
part of heapname

spec fn Pairing.reversed(self) -> Pairing { Pairing { to: @back, back: @to } }

spec fn Match.reversed(self) -> Match {
  Match { objects: @objects.reversed(), roots: @roots.reversed() }
}

spec fn Pairing.partner(self, a: Int) -> Int { @to.get(a) else -1 }

// The partners of some roots.
spec fn Pairing.carry(self, roots: [Bool]) -> List<Bool> { @back.map(root => is_in(root, roots)) }

spec fn Pairing.pairs_drafts(self, a: Draft, b: Draft) -> Bool {
  a.bytes == b.bytes and a.next == b.next and @pairs_all(a.numbered, b.numbered)
}

// As far as these roots go, the two stages are the same but for their numbering.
spec fn Match.pairs_stages(self, a: Stage, b: Stage, roots: [Bool]) -> Bool {
  a.is_valid()
    and b.is_valid()
    and a.graph.plan == b.graph.plan
    and a.fixed_count == b.fixed_count
    and @objects.pairs_like_objects(a.graph, b.graph)
    and @objects.pairs_all(a.kept, b.kept)
    and @roots.is_shuffle(roots.size)
    and every root, partner in @roots.to {
      if is_in(root, roots) {
        a.graph.group(root) == b.graph.group(partner)
          and @objects.pairs(a.graph.target(root), b.graph.target(partner))
      }
    }
}

proof fn stages_reverse(how: Match, a: Stage, b: Stage, roots: [Bool]) {
  require how.pairs_stages(a, b, roots)
  claim how.reversed().pairs_stages(b, a, how.roots.carry(roots))
}

proof fn link_is_alike(
  pairing: Pairing,
  a: Graph,
  b: Graph,
  from_a: Draft,
  from_b: Draft,
  x: Int,
  y: Int,
) {
  require a.plan == b.plan,
    pairing.pairs_like_objects(a, b),
    pairing.pairs_drafts(from_a, from_b),
    pairing.pairs(x, y)
  claim pairing.pairs_drafts(from_a.with_link(a, x), from_b.with_link(b, y))
}

proof fn links_are_alike(
  pairing: Pairing,
  a: Graph,
  b: Graph,
  from_a: Draft,
  from_b: Draft,
  xs: [Int],
  ys: [Int],
) {
  require a.plan == b.plan,
    pairing.pairs_like_objects(a, b),
    pairing.pairs_drafts(from_a, from_b),
    pairing.pairs_all(xs, ys)
  claim pairing.pairs_drafts(from_a.with_links(a, xs), from_b.with_links(b, ys))
  decreases xs.size

  if xs.size > 0 {
    // The first links get the same code, and the rest follow by induction.
    link_is_alike(pairing, a, b, from_a, from_b, xs[0], ys[0])
    links_are_alike(
      pairing,
      a,
      b,
      from_a.with_link(a, xs[0]),
      from_b.with_link(b, ys[0]),
      xs[1..],
      ys[1..],
    )
  }
}

proof fn objects_are_alike(
  pairing: Pairing,
  a: Graph,
  b: Graph,
  from_a: Draft,
  from_b: Draft,
  limit: Int?,
) {
  require a.plan == b.plan, pairing.pairs_like_objects(a, b), pairing.pairs_drafts(from_a, from_b)
  require from_a.is_valid(a), from_b.is_valid(b)
  claim pairing.pairs_drafts(from_a.with_objects(a, limit), from_b.with_objects(b, limit))
  decreases a.position.items.size - from_a.next

  if not from_a.is_complete() {
    object_is_followed(from_a, a)
    object_is_followed(from_b, b)
    (x, y) = (a.item(from_a.numbered[from_a.next]), b.item(from_b.numbered[from_a.next]))
    (bytes, next) = (from_a.bytes + encoded(x.values), from_a.next + 1)
    links_are_alike(
      pairing,
      a,
      b,
      Draft { ..from_a, bytes, next },
      Draft { ..from_b, bytes, next },
      x.links,
      y.links,
    )
    objects_are_alike(pairing, a, b, from_a.with_object(a), from_b.with_object(b), limit)
  }
}

proof fn sections_are_alike(how: Match, a: Stage, b: Stage, roots: [Bool], root: Int, limit: Int) {
  spec partner = how.roots.partner(root)

  require how.pairs_stages(a, b, roots), is_in(root, roots)

  claim how.objects.pairs_drafts(a.probe(root, limit), b.probe(partner, limit))
  claim how.objects.pairs_drafts(a.section(root), b.section(partner))

  section_is_valid(b, partner)
  bytes = leb128.encoding(a.header(root))
  link_is_alike(
    how.objects,
    a.graph,
    b.graph,
    Draft { bytes, numbered: a.kept, next: a.kept.size },
    Draft { bytes, numbered: b.kept, next: b.kept.size },
    a.graph.target(root),
    b.graph.target(partner),
  )
  objects_are_alike(how.objects, a.graph, b.graph, a.opening(root), b.opening(partner), limit)
  objects_are_alike(how.objects, a.graph, b.graph, a.opening(root), b.opening(partner), none)
}

proof fn sharing_is_alike(how: Match, a: Stage, b: Stage, roots: [Bool], x: Int, y: Int) {
  require how.pairs_stages(a, b, roots), is_in(x, roots), is_in(y, roots), a.shares(x, y)
  claim b.shares(how.roots.partner(x), how.roots.partner(y))

  sections_are_alike(how, a, b, roots, x, 0)
  sections_are_alike(how, a, b, roots, y, 0)
  if a.section(x).numbered.first_where(object => a.reaches(x, object) and a.reaches(y, object))
      is some(object) {
    partner = how.objects.partner(object)
    prove b.reaches(how.roots.partner(x), partner) and b.reaches(how.roots.partner(y), partner)
  }
}

proof fn splits_are_alike(how: Match, a: Stage, b: Stage, roots: [Bool], side: [Bool]) {
  spec partners = how.roots.carry(roots)

  require how.pairs_stages(a, b, roots), a.splits(roots, side)

  claim b.splits(partners, how.roots.carry(side))

  stages_reverse(how, a, b, roots)
  prove every x in 0..roots.size, y in 0..roots.size {
    if partners[x] and partners[y] and b.shares(x, y) {
      a.shares(how.roots.back[x], how.roots.back[y])
    }
  } by {
    sharing_is_alike(how.reversed(), b, a, partners, x, y)
  }
}

proof fn connections_are_alike(how: Match, a: Stage, b: Stage, roots: [Bool], x: Int, y: Int) {
  spec partners = how.roots.carry(roots)

  require how.pairs_stages(a, b, roots), is_in(x, roots), is_in(y, roots), a.connects(roots, x, y)

  claim b.connects(partners, how.roots.partner(x), how.roots.partner(y))

  stages_reverse(how, a, b, roots)
  prove how.roots.reversed().carry(partners) == roots
  prove every side: Side {
    if b.splits(partners, side.roots) {
      is_in(how.roots.partner(x), side.roots) == is_in(how.roots.partner(y), side.roots)
    }
  } by {
    splits_are_alike(how.reversed(), b, a, partners, side.roots)
  }
}

proof fn partitions_are_alike(how: Match, a: Stage, b: Stage, roots: [Bool], parts: [List<Bool>]) {
  spec partners = how.roots.carry(roots)
  spec carried = parts.map(part => how.roots.carry(part))

  require how.pairs_stages(a, b, roots), a.is_partition(roots, parts)

  claim b.is_partition(partners, carried)

  prove every i in 0..parts.size { b.is_cluster(partners, carried[i]) } by {
    splits_are_alike(how, a, b, roots, parts[i])
    prove every x in 0..roots.size, y in 0..roots.size {
      if carried[i][x] and carried[i][y] { b.connects(partners, x, y) }
    } by {
      connections_are_alike(how, a, b, roots, how.roots.back[x], how.roots.back[y])
    }
  }
}

proof fn carry_keeps_size(shuffle: Pairing, roots: [Bool]) {
  require shuffle.is_shuffle(roots.size)
  claim size_of(shuffle.carry(roots)) == size_of(roots)
  decreases size_of(roots)

  if roots.find(true) is some(root) {
    prove shuffle.carry(without_root(roots, root))
      == without_root(shuffle.carry(roots), shuffle.to[root])
    carry_keeps_size(shuffle, without_root(roots, root))
  }
}

proof fn rarest_are_alike(how: Match, a: Stage, b: Stage, cluster: [Bool], limit: Int) {
  spec partners = how.roots.carry(cluster)

  require how.pairs_stages(a, b, cluster)

  claim b.rarest(partners, limit) == how.roots.carry(a.rarest(cluster, limit))
  claim b.are_complete(partners, limit) == a.are_complete(cluster, limit)

  prove every root, partner in how.roots.to {
    if cluster[root] {
      a.probe(root, limit).bytes == b.probe(partner, limit).bytes
        and a.probe(root, limit).is_complete() == b.probe(partner, limit).is_complete()
    }
  } by {
    sections_are_alike(how, a, b, cluster, root, limit)
  }

  prove every root, partner in how.roots.to {
    if cluster[root] {
      size_of(a.run_of(cluster, limit, root)) == size_of(b.run_of(partners, limit, partner))
    }
  } by {
    prove b.run_of(partners, limit, partner) == how.roots.carry(a.run_of(cluster, limit, root))
    carry_keeps_size(how.roots, a.run_of(cluster, limit, root))
  }

  prove every root, partner in how.roots.to {
    a.is_rarest(cluster, limit, root) == b.is_rarest(partners, limit, partner)
  } by {
    if cluster[root] {
      prove every other in 0..cluster.size {
        if cluster[other] {
          a.is_rarer(cluster, limit, other, root)
            == b.is_rarer(partners, limit, how.roots.to[other], partner)
        }
      }

      prove every other in 0..cluster.size {
        if partners[other] {
          a.is_rarer(cluster, limit, how.roots.back[other], root)
            == b.is_rarer(partners, limit, other, partner)
        }
      }
    }
  }
}

proof fn candidates_are_alike(how: Match, a: Stage, b: Stage, cluster: [Bool], limit: Int) {
  require how.pairs_stages(a, b, cluster)
  claim b.candidates(how.roots.carry(cluster), limit)
    == how.roots.carry(a.candidates(cluster, limit))
  decreases last_probe_limit - limit

  rarest_are_alike(how, a, b, cluster, limit)
  carry_keeps_size(how.roots, a.rarest(cluster, limit))
  heaviest_are_alike(how, a, b, cluster, a.rarest(cluster, limit))
  if 0 < limit < last_probe_limit {
    candidates_are_alike(how, a, b, cluster, limit * probe_growth)
  }
}

proof fn leads_are_alike(how: Match, a: Stage, b: Stage, cluster: [Bool], root: Int) {
  require how.pairs_stages(a, b, cluster), is_in(root, cluster)
  claim a.led_by(cluster, root) == b.led_by(how.roots.carry(cluster), how.roots.partner(root))
  decreases (size_of(cluster), 0)

  partner = how.roots.partner(root)
  sections_are_alike(how, a, b, cluster, root, 0)
  section_is_valid(a, root)
  section_is_valid(b, partner)
  prove how.roots.carry(without_root(cluster, root))
    == without_root(how.roots.carry(cluster), partner)
  roots_are_alike(how, a.after(root), b.after(partner), without_root(cluster, root))
}

proof fn clusters_are_alike(how: Match, a: Stage, b: Stage, cluster: [Bool]) {
  spec partners = how.roots.carry(cluster)

  require how.pairs_stages(a, b, cluster)

  claim a.cluster_bytes(cluster) == b.cluster_bytes(partners)

  decreases (size_of(cluster), 1)

  candidates_are_alike(how, a, b, cluster, first_probe_limit)
  winner_is_least(a, cluster)
  winner_is_least(b, partners)
  if not has_none(cluster) {
    prove is_in(how.roots.partner(a.winner(cluster)), partners)
    leads_are_alike(how, a, b, cluster, a.winner(cluster))
    leads_are_alike(how, a, b, cluster, how.roots.back[b.winner(partners)])
    less_order(a.cluster_bytes(cluster), b.cluster_bytes(partners), [])
  }
}

proof fn parts_are_alike(how: Match, a: Stage, b: Stage, roots: [Bool], parts: [List<Bool>]) {
  require how.pairs_stages(a, b, roots), every part in parts { is_subset(part, roots) }
  claim every part in parts {
    a.cluster_bytes(part) == b.cluster_bytes(how.roots.carry(part))
  }

  decreases (size_of(roots), 2 + parts.size)

  if parts.size > 0 {
    clusters_are_alike(how, a, b, parts[0])
    parts_are_alike(how, a, b, roots, parts[1..])
  }
}

proof fn roots_are_alike(how: Match, a: Stage, b: Stage, roots: [Bool]) {
  require how.pairs_stages(a, b, roots)
  claim a.roots_bytes(roots) == b.roots_bytes(how.roots.carry(roots))
  decreases (size_of(roots), 3 + roots.size)

  parts = a.clusters(roots)
  carried = parts.map(part => how.roots.carry(part))
  clusters_are_a_partition(a, roots)
  partitions_are_alike(how, a, b, roots, parts)
  any_partition_will_do(b, how.roots.carry(roots), carried)
  parts_are_alike(how, a, b, roots, parts)
  prove a.parts_bytes(parts) == b.parts_bytes(carried)
}

proof fn names_are_alike(how: Match, a: Graph, b: Graph) {
  require a.plan == b.plan, how.shows_match(a, b)
  claim a.name() == b.name()

  (xs, ys) =
    (a.plan.fixed_roots.map(root => a.target(root)), b.plan.fixed_roots.map(root => b.target(root)))

  links_are_alike(how.objects, a, b, Draft {}, Draft {}, xs, ys)
  links_are_followed(Draft {}, a, xs)
  links_are_followed(Draft {}, b, ys)
  objects_are_alike(how.objects, a, b, Draft {}.with_links(a, xs), Draft {}.with_links(b, ys), none)
  fixed_part_is_valid(a)
  roots_are_alike(how, a.first_stage(), b.first_stage(), a.loose_roots())
  prove how.roots.carry(a.loose_roots()) == b.loose_roots()
}

// Pairs each number with its partner's partner.
spec fn Pairing.then(self, next: Pairing) -> Pairing {
  Pairing { to: @through(next), back: next.reversed().through(@reversed()) }
}

spec fn Pairing.through(self, next: Pairing) -> List<Int> {
  range_list(0, @to.size)
    .map(a => if @pairs(a, @to[a]) and next.pairs(@to[a], next.partner(@to[a])) {
      next.partner(@to[a])
    } else {
      -1
    })
}

proof fn pairs_go_through(first: Pairing, second: Pairing, a: Int, c: Int) {
  claim first.then(second).pairs(a, c)
    == (first.pairs(a, first.partner(a)) and second.pairs(first.partner(a), c))
}

proof fn copies_of_one_match(to_a: Match, to_b: Match, one: Graph, a: Graph, b: Graph) {
  require one.plan == a.plan, one.plan == b.plan, to_a.shows_match(one, a), to_b.shows_match(one, b)
  claim a.matches(b)

  (objects, roots) = (to_a.objects.reversed(), to_a.roots.reversed())
  how = Match { objects: objects.then(to_b.objects), roots: roots.then(to_b.roots) }
  pairs_go_through(objects, to_b.objects, no_object, no_object)
  prove every object, partner in how.objects.to {
    if how.objects.pairs(object, partner) {
      how.objects.pairs_items(a.item(object), b.item(partner))
    }
  }

  prove every root in 0..a.root_count() {
    how.roots.to[root] == to_b.roots.to[to_a.roots.back[root]]
      and how.roots.back[root] == to_a.roots.to[to_b.roots.back[root]]
  }

  prove every root, partner in how.roots.to { how.objects.pairs(a.target(root), b.target(partner)) }

  prove how.shows_match(a, b)
}
