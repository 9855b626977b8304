// The general code's rings of pending roots are the clusters of `Stage.clusters`.
part of heapname

// For each pending root from `first` on, how far round its ring it is from its leader, and the
// ring's size.
spec data Rings { first: Int, ranks: List<Int>, sizes: List<Int> }

spec fn Rings.fit(self, roots: [PendingRoot]) -> Bool {
  0 <= @first <= @ranks.size <= roots.size
    and @sizes.size == @ranks.size
    and (every i in @first..@ranks.size { @fit_one(roots, i) })
    and every i in @first..@ranks.size, j in @first..@ranks.size {
      i == j or roots[i].leader != roots[j].leader or @ranks[i] != @ranks[j]
    }
}

spec fn Rings.fit_one(self, roots: [PendingRoot], i: Int) -> Bool {
  require 0 <= @first <= i < @ranks.size <= roots.size and @sizes.size == @ranks.size

  (leader, next) = (roots[i].leader, roots[i].next)
  @first <= leader < @ranks.size
    and @first <= next < @ranks.size
    and roots[leader].leader == leader
    and roots[next].leader == leader
    and @ranks[leader] == 0
    and 0 <= @ranks[i] < @sizes[i] == @sizes[leader]
    and @ranks[next] == if @ranks[i] + 1 == @sizes[i] { 0 } else { @ranks[i] + 1 }
}

// How many steps it takes to get from one member of a ring to another.
spec fn Rings.steps(self, from: Int, to: Int) -> Int {
  steps = (@ranks.get(to) else 0) - (@ranks.get(from) else 0)
  if steps < 0 { steps + (@sizes.get(from) else 0) } else { steps }
}

// Swapping two members' `next` puts the whole of a's ring just after b.
spec fn Rings.joined(self, roots: [PendingRoot], a: Int, b: Int) -> Rings {
  require @fit(roots), @first <= a < @ranks.size, @first <= b < @ranks.size

  Rings {
    first: @first,
    ranks: range_list(0, @ranks.size).map(i => {
      if roots[i].leader == roots[a].leader {
        @ranks[b] + if i == a { @sizes[a] } else { @steps(a, i) }
      } else if roots[i].leader == roots[b].leader and @ranks[i] > @ranks[b] {
        @ranks[i] + @sizes[a]
      } else {
        @ranks[i]
      }
    }),
    sizes: range_list(0, @ranks.size).map(i => {
      if roots[i].leader == roots[a].leader or roots[i].leader == roots[b].leader {
        @sizes[a] + @sizes[b]
      } else {
        @sizes[i]
      }
    }),
  }
}

// Only the links of the roots in these rings have changed.
spec fn Rings.are_relinked(self, roots: [PendingRoot], earlier: [PendingRoot]) -> Bool {
  roots.size == earlier.size and every i, root in roots {
    if @first <= i < @ranks.size {
      root == PendingRoot { ..earlier[i], leader: root.leader, next: root.next }
    } else {
      root == earlier[i]
    }
  }
}

spec fn Rings.have_joined(
  self,
  roots: [PendingRoot],
  earlier: [PendingRoot],
  a: Int,
  b: Int,
) -> Bool {
  @are_relinked(roots, earlier)
    and 0 <= min(a, b)
    and max(a, b) < @ranks.size <= roots.size
    and @first >= 0
    and every i in @first..@ranks.size {
      roots[i].leader
        == if earlier[i].leader == earlier[a].leader {
          earlier[b].leader
        } else {
          earlier[i].leader
        }
    }
}

proof fn joined_rings_fit(
  rings: Rings,
  roots: [PendingRoot],
  earlier: [PendingRoot],
  a: Int,
  b: Int,
) {
  spec joined = rings.joined(earlier, a, b)

  require rings.fit(earlier),
    rings.first <= a < rings.ranks.size,
    rings.first <= b < rings.ranks.size
  require earlier[a].leader != earlier[b].leader, rings.have_joined(roots, earlier, a, b)
  require every i in rings.first..rings.ranks.size {
    roots[i].next == earlier[if i == a { b } else if i == b { a } else { i }].next
  }

  claim joined.fit(roots)

  prove rings.fit_one(earlier, a) and rings.fit_one(earlier, b)
  prove every i in rings.first..rings.ranks.size { joined.fit_one(roots, i) } by {
    prove rings.fit_one(earlier, i)
    cases i == a,
      i == b,
      earlier[i].leader == earlier[a].leader,
      earlier[i].leader == earlier[b].leader
  }
}

// The search for clusters, which has written a section for each root in the rings. `owners` has the
// pending root that first reached each place in the queue.
spec data Search { stage: Stage, rings: Rings, owners: List<Int> }

spec fn Search.has_spans(self, roots: [PendingRoot], queued: Int) -> Bool {
  (first, end, visible) = (@rings.first, @rings.ranks.size, @stage.kept.size)
  0 <= first <= end <= roots.size
    and visible <= queued == @owners.size
    and (every j in first..end {
      roots[j].objects.end <= queued
        and every i in first..j { roots[i].objects.end <= roots[j].objects.end }
    })
    and every place in visible..queued {
      first <= @owners[place] < end
        and every i in first..end { (roots[i].objects.end <= place) == (i < @owners[place]) }
    }
}

// Each link is empty, or leads to a kept object or to one that this leader's cluster owns.
spec fn Search.stays_with(
  self,
  roots: [PendingRoot],
  now: Copying,
  leader: Int,
  links: [Int],
) -> Bool {
  every link in links {
    link == no_object
      or now.places.get(link) is some(place)
        and 0 <= place < now.queued
        and now.queue.get(place) == link
        and (place < @stage.kept.size or @leader_at(roots, place) == leader)
  }
}

spec fn Search.leader_at(self, roots: [PendingRoot], place: Int) -> Int {
  roots.get(@owners.get(place) else -1)?.leader else -1
}

// All that the roots before `done` reach is owned by their own clusters.
spec fn Search.is_closed(self, roots: [PendingRoot], now: Copying, done: Int) -> Bool {
  (every i, root in roots {
    if @rings.first <= i < done {
      @stays_with(roots, now, root.leader, [@stage.graph.target(root.index)])
    }
  })
    and every place, owner in @owners {
      if place >= @stage.kept.size and owner < done {
        @stays_with(
          roots,
          now,
          @leader_at(roots, place),
          @stage.graph.item(now.queue.get(place) else 0).links,
        )
      }
    }
}

spec fn Search.is_sound(self, roots: [PendingRoot], now: Copying, all: [Bool]) -> Bool {
  @rings.fit(roots)
    and @has_spans(roots, now.queued)
    and is_queue(@stage.graph, now.queue, now.places, now.queued)
    and now.queue[..@stage.kept.size] == @stage.kept
    and (every i in @rings.first..@rings.ranks.size {
      is_in(roots[i].index, all)
        and @stage.connects(all, roots[i].index, roots[roots[i].leader].index)
    })
    and every place in @stage.kept.size..now.queued {
      @stage.reaches(roots[@owners[place]].index, now.queue[place])
    }
}

// Each root before `done` that's alone has its final bytes.
spec fn Search.has_bytes(self, roots: [PendingRoot], out: [u8], done: Int) -> Bool {
  every i, root in roots {
    if @rings.first <= i < done and @rings.sizes.get(i) == 1 {
      root.has_bytes(out, @stage.section(root.index).bytes)
    }
  }
}

spec fn PendingRoot.has_bytes(self, out: [u8], bytes: [u8]) -> Bool {
  @bytes.is_within(out.size) and @bytes.of(out) == bytes
}

spec fn Search.has_found(self, roots: [PendingRoot], now: Copying, all: [Bool], done: Int) -> Bool {
  @is_sound(roots, now, all) and @is_closed(roots, now, done) and @has_bytes(roots, now.out, done)
}

spec fn Search.with_root(self, queued: Int) -> Search {
  Search {
    ..self,
    rings: Rings { ..@rings, ranks: @rings.ranks + [0], sizes: @rings.sizes + [1] },
    owners: @owners + range_list(@owners.size, queued).map(_ => @rings.ranks.size),
  }
}

proof fn root_is_added(
  search: Search,
  roots: [PendingRoot],
  earlier: [PendingRoot],
  now: Copying,
  then: Copying,
  all: [Bool],
) {
  spec i = search.rings.ranks.size
  spec later = search.with_root(now.queued)

  require search.stage.is_valid(),
    search.has_found(earlier, then, all, i),
    i < earlier.size,
    is_in(earlier[i].index, all)
  require roots == earlier.with_item_at(i, roots.get(i) else earlier[i]),
    roots[i].index == earlier[i].index
  require roots[i].leader == i, roots[i].next == i, roots[i].objects.end == now.queued
  require search.stage.pass(roots[i].index, then.out.size, none, then.queued)
    .is_on_course(now, then)

  claim later.has_found(roots, now, all, i)

  prove every place in 0..then.queued {
    now.queue[place] == then.queue[place] and now.places[then.queue[place]] == place
  }

  prove every j in search.rings.first..i {
    search.rings.fit_one(earlier, j) and later.rings.fit_one(roots, j)
  }

  prove later.rings.fit(roots)
  prove later.has_spans(roots, now.queued)
  prove every place in then.queued..now.queued {
    later.owners[place] == i and search.stage.reaches(roots[i].index, now.queue[place])
  }

  prove later.is_sound(roots, now, all)
  prove every place in search.stage.kept.size..then.queued {
    later.leader_at(roots, place) == search.leader_at(earlier, place)
  }

  prove later.is_closed(roots, now, i)
}

proof fn rings_are_joined(
  search: Search,
  rings: Rings,
  roots: [PendingRoot],
  earlier: [PendingRoot],
  now: Copying,
  all: [Bool],
  place: Int,
) {
  spec i = search.rings.ranks.size - 1
  spec later = Search { ..search, rings }

  require search.has_found(earlier, now, all, i),
    search.rings.first <= i,
    search.stage.kept.size <= place < now.queued
  require search.stage.reaches(earlier[i].index, now.queue[place])
  require rings.fit(roots),
    rings.have_grown_from(search.rings),
    search.rings.have_joined(roots, earlier, i, search.owners[place])

  claim later.has_found(roots, now, all, i)

  owner = search.owners[place]
  prove search.stage.shares(earlier[i].index, earlier[owner].index)
  firsts_agree(search.stage, all, earlier[i].index, earlier[owner].index)
  prove every j in rings.first..rings.ranks.size {
    search.rings.fit_one(earlier, j)
      and rings.fit_one(roots, j)
      and search.stage.connects(all, roots[j].index, roots[roots[j].leader].index)
  }

  prove later.is_sound(roots, now, all)
  prove every other in search.stage.kept.size..now.queued {
    later.leader_at(roots, other)
      == if search.leader_at(earlier, other) == earlier[i].leader {
        earlier[owner].leader
      } else {
        search.leader_at(earlier, other)
      }
  }

  prove later.is_closed(roots, now, i)
}

spec fn Rings.have_grown_from(self, earlier: Rings) -> Bool {
  @first == earlier.first
    and @sizes.size == earlier.sizes.size
    and every i, size in @sizes { i < @first or size >= earlier.sizes[i] }
}

proof fn root_is_done(search: Search, roots: [PendingRoot], now: Copying, all: [Bool], pass: Pass) {
  spec i = search.rings.ranks.size - 1

  require search.has_found(roots, now, all, i), search.rings.first <= i
  require pass.graph == search.stage.graph,
    pass.visible == search.stage.kept.size,
    pass.visible <= pass.own <= now.queued
  require pass.has_followed(now, [pass.graph.target(roots[i].index)], now.queued)
  require every place in pass.visible..now.queued {
    (search.owners[place] == i) == (place >= pass.own)
  }

  require every place in now.collisions {
    pass.visible <= place < pass.own and search.leader_at(roots, place) == roots[i].leader
  }

  require now.collisions.size > 0
    or roots[i].has_bytes(now.out, search.stage.section(roots[i].index).bytes)

  claim search.has_found(roots, now, all, i + 1)

  if now.collisions.first() is some(place) {
    prove search.rings.fit_one(roots, i)
      and search.rings.fit_one(roots, search.owners[place])
      and search.rings.sizes[i] > 1
  }

  prove search.is_closed(roots, now, i + 1)
}

// The objects that a leader's cluster may reach.
spec fn Search.region(self, roots: [PendingRoot], now: Copying, leader: Int) -> List<Int> {
  range_list(0, now.queued)
    .map(place => if place < @stage.kept.size or @leader_at(roots, place) == leader {
      now.queue.get(place) else 0
    } else {
      no_object
    })
}

proof fn root_stays_in_its_region(
  search: Search,
  roots: [PendingRoot],
  now: Copying,
  all: [Bool],
  i: Int,
) {
  spec stage = search.stage

  require stage.is_valid(),
    search.has_found(roots, now, all, roots.size),
    search.rings.first <= i < search.rings.ranks.size == roots.size

  claim every object in stage.section(roots[i].index).numbered {
    if stage.reaches(roots[i].index, object) {
      search.leader_at(roots, now.places.get(object) else 0) == roots[i].leader
    }
  }

  leader = roots[i].leader
  region = search.region(roots, now, leader)
  prove every place in 0..now.queued {
    if place < stage.kept.size or search.leader_at(roots, place) == leader {
      region[place] == now.queue[place] and region.has(now.queue[place])
    }
  }

  prove every place, object in region { leads_into(stage.graph.item(object).links, region) } by {
    if place < stage.kept.size { prove object == stage.kept[place] }
  }

  prove leads_into(stage.kept, region)
  section_is_valid(stage, roots[i].index)
  section_stays_within(stage, roots[i].index, region)
}

// The roots of a leader's cluster, or none if it isn't a leader.
spec fn Graph.followers(self, pending: [PendingRoot], leader: Int) -> List<Bool> {
  range_list(0, @root_count())
    .map(index => any root in pending { root.index == index and root.leader == leader })
}

spec fn Graph.all_followers(self, roots: [PendingRoot], first: Int) -> List<List<Bool>> {
  range_list(first, roots.size)
    .map(leader => @followers(roots[min(max(first, 0), roots.size)..], leader))
}

proof fn rings_are_clusters(search: Search, roots: [PendingRoot], now: Copying) {
  spec (stage, first) = (search.stage, search.rings.first)
  spec all = stage.graph.set_of(roots[first..])

  require stage.is_valid(),
    0 <= first <= search.rings.ranks.size == roots.size,
    stage.graph.can_wait(roots[first..])
  require search.has_found(roots, now, all, roots.size)

  claim stage.is_partition(all, stage.graph.all_followers(roots, first))

  pending = roots[first..]
  parts = stage.graph.all_followers(roots, first)
  prove every i, a in pending, j, b in pending {
    if stage.shares(a.index, b.index) { a.leader == b.leader }
  } by {
    root_stays_in_its_region(search, roots, now, all, first + i)
    root_stays_in_its_region(search, roots, now, all, first + j)
  }

  prove every root in pending, k, part in parts {
    is_in(root.index, part) == (root.leader == first + k)
  }

  prove every k, part in parts { stage.is_cluster(all, part) } by {
    prove every index in 0..all.size {
      if part[index] { stage.connects(all, index, roots[first + k].index) }
    }

    prove stage.splits(all, part)
  }

  prove every i, root in pending {
    search.rings.fit_one(roots, first + i) and is_in(root.index, parts[root.leader - first])
  }
}

// The rings are the clusters, and each root that's alone has its final bytes.
spec fn Collector.has_clusters(self, heap: ObjectHeap, rings: Rings) -> Bool {
  rings.fit(@pending)
    and rings.ranks.size == @pending.size
    and @stage(heap)
      .is_partition(@waiting(heap, rings.first), heap.graph().all_followers(@pending, rings.first))
    and every i in rings.first..@pending.size {
      if rings.sizes[i] == 1 {
        @pending[i].has_bytes(@copier.out.contents(), @stage(heap).section(@pending[i].index).bytes)
      }
    }
}

proof fn no_roots_have_no_bytes(stage: Stage, roots: [Bool]) {
  require has_none(roots)
  claim stage.roots_bytes(roots).size == 0 and stage.cluster_bytes(roots).size == 0

  any_partition_will_do(stage, roots, [])
  winner_is_least(stage, roots)
}

proof fn lone_root_is_its_section(stage: Stage, cluster: [Bool], root: Int) {
  require is_in(root, cluster),
    every other in 0..cluster.size { other == root or not cluster[other] }
  claim stage.cluster_bytes(cluster) == stage.section(root).bytes

  winner_is_least(stage, cluster)
  no_roots_have_no_bytes(stage.after(root), without_root(cluster, root))
}

// It has written these bytes, and removed the pending roots from `first` on.
spec fn Collector.has_finished(
  self,
  earlier: Collector,
  heap: ObjectHeap,
  first: Int,
  bytes: [u8],
) -> Bool {
  @is_ready(heap, first)
    and @stage(heap) == earlier.stage(heap)
    and first <= earlier.pending.size
    and @pending == earlier.pending[..first]
    and @copier.out.contents() == earlier.copier.out.contents() + bytes
}

proof fn sorted_clusters_are_the_name(
  stage: Stage,
  roots: [Bool],
  parts: [List<Bool>],
  sorted: [PendingRoot],
  unsorted: [PendingRoot],
  out: [u8],
) {
  require stage.is_partition(roots, parts), bytes_of_each(unsorted, out) == stage.parts_bytes(parts)
  require is_permutation(sorted, unsorted), are_in_order(bytes_of_each(sorted, out))
  claim bytes_of_each(sorted, out).flat_map(part => part) == stage.roots_bytes(roots)

  any_partition_will_do(stage, roots, parts)
  same_parts_join_alike(bytes_of_each(sorted, out), bytes_of_each(unsorted, out))
  sorted_parts_are_joined(bytes_of_each(sorted, out))
}

// It has only written sections, and linked the same roots.
spec fn Collector.is_searching(self, earlier: Collector, first: Int) -> Bool {
  @copier.fixed_count == earlier.copier.fixed_count
    and are_same_roots(@pending, earlier.pending)
    and 0 <= first <= @pending.size
    and @pending[..first] == earlier.pending[..first]
    and earlier.copier.out.contents().is_prefix_of(@copier.out.contents())
}

// Only the bytes of the roots before `done` have changed.
spec fn Collector.has_same_rings(self, found: Collector, done: Int) -> Bool {
  @pending.size == found.pending.size and every i, root in found.pending {
    @pending[i] == if i < done { PendingRoot { ..root, bytes: @pending[i].bytes } } else { root }
  }
}

proof fn leader_has_its_ring(
  found: Collector,
  now: Collector,
  heap: ObjectHeap,
  rings: Rings,
  i: Int,
) {
  spec stage = found.stage(heap)
  spec cluster = heap.graph().followers(found.top(rings.first), i)
  spec root = found.pending[i]

  require found.is_ready(heap, rings.first),
    found.has_clusters(heap, rings),
    now.has_same_rings(found, i),
    rings.first <= i < found.pending.size

  claim rings.fit(now.pending) and heap.graph().followers(now.top(rings.first), i) == cluster
  claim heap.graph().all_followers(found.pending, rings.first)[i - rings.first] == cluster
  claim if root.leader != i { stage.cluster_bytes(cluster).size == 0 }
  claim if root.leader == i and root.next == i {
    root.has_bytes(found.copier.out.contents(), stage.cluster_bytes(cluster))
  }

  prove every j in rings.first..rings.ranks.size {
    rings.fit_one(found.pending, j) and rings.fit_one(now.pending, j)
  }

  prove every j, other in found.top(rings.first) {
    other == found.pending[rings.first + j]
      and now.top(rings.first)[j] == now.pending[rings.first + j]
  }

  if root.leader != i {
    no_roots_have_no_bytes(stage, cluster)
  } else if root.next == i {
    prove found.top(rings.first)[i - rings.first] == root and rings.sizes[i] == 1
    lone_root_is_its_section(stage, cluster, root.index)
  }
}

// The copies are of the first few members of the leader's ring, in order.
spec fn Rings.are_listed(
  self,
  roots: [PendingRoot],
  leader: Int,
  members: [Int],
  copies: [PendingRoot],
) -> Bool {
  0 <= @first
    and @ranks.size <= roots.size
    and copies.size == members.size
    and (every rank, member in members {
      @first <= member < @ranks.size
        and roots[member].leader == leader
        and @ranks[member] == rank
        and copies[rank] == roots[member]
    })
}

proof fn ring_is_listed(
  rings: Rings,
  graph: Graph,
  roots: [PendingRoot],
  leader: Int,
  members: [Int],
  copies: [PendingRoot],
) {
  require rings.fit(roots),
    rings.first <= leader < rings.ranks.size == roots.size,
    graph.can_wait(roots[rings.first..])
  require rings.are_listed(roots, leader, members, copies), members.size == rings.sizes[leader]
  claim graph.can_wait(copies)
    and graph.set_of(copies) == graph.followers(roots[rings.first..], leader)

  pending = roots[rings.first..]
  prove every i, root in pending {
    if root.leader == leader { copies.get(rings.ranks[rings.first + i]) == root }
  }
}

proof fn one_less_waits(graph: Graph, pending: [PendingRoot], place: Int) {
  require graph.can_wait(pending), 0 <= place < pending.size
  claim graph.can_wait(pending.without(place))
    and is_in(pending[place].index, graph.set_of(pending))
  claim graph.set_of(pending.without(place))
    == without_root(graph.set_of(pending), pending[place].index)
}
