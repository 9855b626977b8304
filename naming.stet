// The one name of a position, worked out in the plainest way. Only claims use this, so none of it
// is built. The format is given at the top of heapname.stet, and the order of roots in
// root_order.stet.
part of heapname

// A position, with its schema.
spec type Graph { plan: Plan, position: Position }
  claim @plan.is_valid() and @position.is_valid(@plan)

spec fn ObjectHeap.graph(self) -> Graph { Graph { plan: @layout.plan(), position: @position() } }

spec fn Graph.item(self, object: Int) -> Item { @position.items.get(object) else Item {} }
spec fn Graph.target(self, root: Int) -> Int { @position.roots.get(root) else no_item }
spec fn Graph.group(self, root: Int) -> Int { @plan.root_groups.get(root) else ungrouped }
spec fn Graph.root_count(self) -> Int { @plan.root_groups.size }

spec fn Graph.name(self) -> List<u8> {
  @fixed_part().bytes + @first_stage().roots_bytes(@loose_roots())
}

spec fn Graph.fixed_part(self) -> Draft {
  Draft {}.with_links(self, @plan.fixed_roots.map(root => @target(root))).with_objects(self, none)
}

spec fn Graph.first_stage(self) -> Stage {
  Stage { graph: self, fixed_count: @fixed_part().numbered.size, kept: @fixed_part().numbered }
}

spec fn Graph.loose_roots(self) -> List<Bool> { @plan.root_groups.map(group => group != ungrouped) }

// A walk's bytes so far. The numbered objects from `next` on have been mentioned but not written.
spec data Draft { bytes: List<u8> = [], numbered: List<Int> = [], next: Int = 0 }

spec fn Draft.is_complete(self) -> Bool { @next == @numbered.size }

// Writes the objects that are waiting, but begins none once there are `limit` bytes.
spec fn Draft.with_objects(self, graph: Graph, limit: Int?) -> Draft {
  claim result.grows_from(self)
  decreases graph.position.items.size - @next

  if @next >= min(@numbered.size, graph.position.items.size) { return self }
  if limit is some(most) and @bytes.size >= most { return self }
  @with_object(graph).with_objects(graph, limit)
}

spec fn Draft.with_object(self, graph: Graph) -> Draft {
  claim result.grows_from(self) and result.next == @next + 1

  item = graph.item(@numbered.get(@next) else no_item)
  Draft { ..self, bytes: @bytes + encoded(item.values), next: @next + 1 }.with_links(
    graph, item.links,
  )
}

spec fn Draft.with_links(self, graph: Graph, targets: [Int]) -> Draft {
  claim result.grows_from(self) and result.next == @next
  decreases targets.size

  first = targets.first() else return self
  @with_link(graph, first).with_links(graph, targets[1..])
}

spec fn Draft.with_link(self, graph: Graph, target: Int) -> Draft {
  is_new = target != no_item and not @numbered.has(target)
  Draft {
    ..self,
    bytes: @bytes + leb128.encoding(@code(graph, target)),
    numbered: if is_new { @numbered + [target] } else { @numbered },
  }
}

spec fn Draft.code(self, graph: Graph, target: Int) -> Int {
  claim result >= 0

  if target == no_item { return 0 }
  if @numbered.find(target) is some(number) { return 1 + graph.plan.kinds.size + number }
  1 + graph.item(target).kind
}

spec fn Draft.grows_from(self, earlier: Draft) -> Bool {
  earlier.bytes.is_prefix_of(@bytes)
    and earlier.numbered.is_prefix_of(@numbered)
    and earlier.next <= @next
}

// A set of roots is a list that says, for each root of the schema, whether it's a member.
spec fn is_in(root: Int, roots: [Bool]) -> Bool { roots.get(root) else false }
spec fn size_of(roots: [Bool]) -> Int { roots.count(is_member => is_member) }

spec fn without_root(roots: [Bool], root: Int) -> List<Bool> {
  require is_in(root, roots)
  claim size_of(result) == size_of(roots) - 1

  roots.with_item_at(root, false)
}

// A point between sections, where the next may refer to the `kept` objects.
spec data Stage { graph: Graph, fixed_count: Int, kept: List<Int> }

spec fn Stage.header(self, root: Int) -> Int {
  claim result >= 0

  max(@graph.group(root) + @graph.plan.groups.size * (@kept.size - @fixed_count), 0)
}

spec fn Stage.opening(self, root: Int) -> Draft {
  Draft { bytes: leb128.encoding(@header(root)), numbered: @kept, next: @kept.size }.with_link(
    @graph,
    @graph.target(root),
  )
}

spec fn Stage.probe(self, root: Int, limit: Int) -> Draft {
  @opening(root).with_objects(@graph, limit)
}

spec fn Stage.section(self, root: Int) -> Draft { @opening(root).with_objects(@graph, none) }
spec fn Stage.after(self, root: Int) -> Stage { Stage { ..self, kept: @section(root).numbered } }

// Each cluster is written alone, and the results are sorted.
spec fn Stage.roots_bytes(self, roots: [Bool]) -> List<u8> {
  opaque

  decreases (size_of(roots), 4, 0)

  joined_in_order(@each_cluster(roots, @clusters(roots)))
}

// This and `each_lead` are just `map`, written so that the recursion is proved to end.
spec fn Stage.each_cluster(self, roots: [Bool], clusters: [List<Bool>]) -> List<List<u8>> {
  decreases (size_of(roots), 3, clusters.size)

  first = clusters.first() else return []
  if size_of(first) > size_of(roots) { return [] }
  [@cluster_bytes(first)] + @each_cluster(roots, clusters[1..])
}

// Each candidate is tried in first place, and the least result wins.
spec fn Stage.cluster_bytes(self, cluster: [Bool]) -> List<u8> {
  opaque

  decreases (size_of(cluster), 2, 0)

  least_of(@each_lead(cluster, members_of(@candidates(cluster, first_probe_limit))))
}

spec fn Stage.each_lead(self, cluster: [Bool], leads: [Int]) -> List<List<u8>> {
  decreases (size_of(cluster), 1, leads.size)

  first = leads.first() else return []
  [@led_by(cluster, first)] + @each_lead(cluster, leads[1..])
}

spec fn Stage.led_by(self, cluster: [Bool], root: Int) -> List<u8> {
  decreases (size_of(cluster), 0, 0)

  if not is_in(root, cluster) { return [] }
  @section(root).bytes + @after(root).roots_bytes(without_root(cluster, root))
}

spec fn members_of(roots: [Bool]) -> List<Int> {
  range_list(0, roots.size).filter(root => is_in(root, roots))
}

// Whether the root leads to an object that hasn't been written yet.
spec fn Stage.reaches(self, root: Int, object: Int) -> Bool {
  @section(root).numbered.has(object) and not @kept.has(object)
}

spec fn Stage.shares(self, a: Int, b: Int) -> Bool {
  any object in @section(a).numbered { @reaches(a, object) and @reaches(b, object) }
}

// Whether none of the roots on one side shares with any on the other.
spec fn Stage.splits(self, roots: [Bool], side: [Bool]) -> Bool {
  every a in 0..roots.size {
    every b in 0..roots.size {
      if roots[a] and roots[b] and @shares(a, b) { is_in(a, side) == is_in(b, side) }
    }
  }
}

spec data Side { roots: List<Bool> }

// Two roots are in the same cluster if no split parts them.
spec fn Stage.connects(self, roots: [Bool], a: Int, b: Int) -> Bool {
  every side: Side {
    if @splits(roots, side.roots) { is_in(a, side.roots) == is_in(b, side.roots) }
  }
}

// Each cluster comes once, at the place of its first root. The other places have empty sets.
spec fn Stage.clusters(self, roots: [Bool]) -> List<List<Bool>> {
  range_list(0, roots.size).map(
    first => range_list(0, roots.size)
      .map(root => is_in(root, roots) and @first_of(roots, root) == first)
  )
}

spec fn Stage.first_of(self, roots: [Bool], root: Int) -> Int {
  range_list(0, roots.size)
      .find_where(other => is_in(other, roots) and @connects(roots, root, other))
    else 0
}

// The code has its own copies of these, so that it can't change them and still be proved.
const first_probe_limit = 16
const last_probe_limit = Int.max_value()
const probe_growth = 8
const small_cluster = 6
const weight_ceiling = Int.max_value()

// Longer and longer probes are compared, until one root stands out or they've all been written in
// full, and then weights are. No real section is as long as the last limit.
spec fn Stage.candidates(self, cluster: [Bool], limit: Int) -> List<Bool> {
  decreases last_probe_limit - limit

  rarest = @rarest(cluster, limit)
  if size_of(rarest) == 1 or not (0 < limit < last_probe_limit) { return rarest }
  if @are_complete(cluster, limit) { return @heaviest(cluster, rarest) }
  @candidates(cluster, limit * probe_growth)
}

// The roots of a run that no other in it outweighs, or all of them if the cluster is small.
spec fn Stage.heaviest(self, cluster: [Bool], run: [Bool]) -> List<Bool> {
  if size_of(cluster) <= small_cluster { return run }
  range_list(0, run.size).map(root => @is_heaviest(cluster, run, root))
}

spec fn Stage.is_heaviest(self, cluster: [Bool], run: [Bool], root: Int) -> Bool {
  is_in(root, run) and every other in 0..run.size {
    if run[other] {
      not outweighs(@weights(cluster, other), @weights(cluster, root))
    }
  }
}

// The first weights that differ decide it.
spec fn outweighs(a: [Int], b: [Int]) -> Bool {
  decreases a.size

  a.size > 0 and b.size > 0 and (a[0] > b[0] or a[0] == b[0] and outweighs(a[1..], b[1..]))
}

spec fn Stage.weights(self, cluster: [Bool], root: Int) -> List<Int> {
  @own_objects(root).map(object => min(@weight(cluster, object), weight_ceiling))
}

spec fn Stage.weight(self, cluster: [Bool], object: Int) -> Int {
  range_list(0, cluster.size)
    .sum(root => if is_in(root, cluster) { weight_in(@own_objects(root), object) } else { 0 })
}

spec fn weight_in(objects: [Int], object: Int) -> Int {
  claim result >= 0

  place = objects.find(object) else return 0
  (objects.size - place) * (objects.size - place)
}

// The objects that a root's section writes, in order.
spec fn Stage.own_objects(self, root: Int) -> List<Int> {
  @section(root).numbered[min(@kept.size, @section(root).numbered.size)..]
}

spec fn Stage.are_complete(self, cluster: [Bool], limit: Int) -> Bool {
  every root in 0..cluster.size {
    if cluster[root] { @probe(root, limit).is_complete() }
  }
}

// The smallest run of roots whose probes are equal, and of those, the one whose bytes are least.
spec fn Stage.rarest(self, cluster: [Bool], limit: Int) -> List<Bool> {
  range_list(0, cluster.size).map(root => @is_rarest(cluster, limit, root))
}

spec fn Stage.is_rarest(self, cluster: [Bool], limit: Int, root: Int) -> Bool {
  is_in(root, cluster) and every other in 0..cluster.size {
    if cluster[other] { not @is_rarer(cluster, limit, other, root) }
  }
}

spec fn Stage.is_rarer(self, cluster: [Bool], limit: Int, a: Int, b: Int) -> Bool {
  (a_count, b_count) = (size_of(@run_of(cluster, limit, a)), size_of(@run_of(cluster, limit, b)))
  a_count < b_count or a_count == b_count and @probe(a, limit).bytes.less(@probe(b, limit).bytes)
}

spec fn Stage.run_of(self, cluster: [Bool], limit: Int, root: Int) -> List<Bool> {
  range_list(0, cluster.size)
    .map(other => is_in(other, cluster) and @probe(other, limit).bytes == @probe(root, limit).bytes)
}

spec fn joined_in_order(parts: [List<u8>]) -> List<u8> {
  decreases parts.size

  if parts.size == 0 { return [] }
  parts[place_of_least(parts)] + joined_in_order(parts.without(place_of_least(parts)))
}

spec fn least_of(parts: [List<u8>]) -> List<u8> { parts.get(place_of_least(parts)) else [] }

spec fn place_of_least(parts: [List<u8>]) -> Int {
  claim parts.size == 0 or 0 <= result < parts.size
  claim every part in parts { not part.less(parts[result]) } by {
    if parts.size > 1 {
      less_order(part, parts[parts.size - 1], parts[place_of_least(parts[..parts.size - 1])])
      less_order(parts[parts.size - 1], part, parts[place_of_least(parts[..parts.size - 1])])
      less_order(part, parts[place_of_least(parts[..parts.size - 1])], parts[parts.size - 1])
    }

    less_order(part, part, part)
  }

  if parts.size <= 1 { return 0 }
  earlier = place_of_least(parts[..parts.size - 1])
  if parts[parts.size - 1].less(parts[earlier]) { parts.size - 1 } else { earlier }
}
