// Works out which of a small heap's roots share objects, from what each of them reaches.
part of heapname

// The roots that reach any of these objects.
inline fn Tangle.roots_reaching(self, objects: IdSet) -> RootSet {
  claim every root in 0..min(@root_count, max_roots) {
    has_bit(result, root) == meet(@reach[root], objects)
  }

  roots_where(@root_count, root => @reach[root] & objects != 0)
}

// The unwritten objects that more than one of these roots reaches.
inline fn Tangle.shared_by(
  self,
  roots: RootSet,
  written: Written,
  stage: ProofOnly<Stage>,
) -> IdSet {
  proved require stage.is_valid()
    and @fits(stage.graph)
    and written.fits(stage)
    and stage.are_loose(roots)
  claim never panics
  claim terminates
  claim @tells_sharing(stage, result, roots)

  var reached: IdSet = 0, shared: IdSet = 0
  for root in set_bits(roots) {
    invariant every a in 0..max_roots {
      if has_bit(roots, a) and not has_bit(_rest.rest, a) { are_among(@reach[a], reached) }
    }

    invariant every a in 0..max_roots, b in 0..max_roots, id in 0..64 {
      if a != b
          and has_bit(roots, a)
          and has_bit(roots, b)
          and not has_bit(_rest.rest, a)
          and not has_bit(_rest.rest, b)
          and has_bit(@reach[a], id)
          and has_bit(@reach[b], id) {
        has_bit(shared, id)
      }
    }

    shared |= reached & @reach[root]
    reached |= @reach[root]
  }

  prove every root in 0..max_roots {
    if has_bit(roots, root) {
      stage.is_told_by(root, @reach[root], written.unwritten)
        and stage.reaches_only(root, written.unwritten)
    }
  } by {
    if has_bit(roots, root) { reach_tells(self, stage, written, root) }
  }

  shared & written.unwritten
}

// The leader's cluster among all the roots. It's known to lie within `roots`.
inline fn Tangle.cluster_of(
  self,
  leader: Slot,
  roots: RootSet,
  shared: IdSet,
  stage: ProofOnly<Stage>,
  all: ProofOnly<RootSet>,
) -> RootSet {
  proved require @tells_sharing(stage, shared, all)
    and are_among(roots, all)
    and has_bit(roots, leader)
    and stage.splits(stage.set(all), stage.set(roots))
  claim never panics
  claim terminates
  claim stage.is_cluster(stage.set(all), stage.set(result))
    and are_among(result, roots)
    and has_bit(result, leader)

  var cluster = u32(1) << leader, objects = @reach[leader]
  loop {
    // The cluster only gains roots that are connected to the leader, until no more join it.
    invariant are_among(cluster, roots)
      and has_bit(cluster, leader)
      and stage.are_connected(all, leader, cluster)
      and @is_reach_of(objects, cluster)
    decreases ~cluster

    joining = @roots_reaching(objects & shared) & roots & ~cluster
    proof cluster_grows(self, stage, shared, all, roots, leader, cluster, objects, joining)
    cluster |= joining
    if joining == 0 or cluster == roots { return cluster }
    for root in set_bits(joining) {
      invariant are_among(_rest.rest, joining) and every id in 0..64 {
        has_bit(objects, id) == any other in 0..max_roots {
          has_bit(cluster, other) and not has_bit(_rest.rest, other) and has_bit(@reach[other], id)
        }
      }

      objects |= @reach[root]
    }
  }
}
