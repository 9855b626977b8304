// The tangle's bit sets say what's still unwritten, and which roots share it.
part of heapname

spec fn meet(a: u64, b: u64) -> Bool {
  any bit in 0..64 { has_bit(a, bit) and has_bit(b, bit) }
}

proof fn lead_is_made(graph: Graph, nodes: [Node], root: Int, group: u8, codes: Codes) {
  spec id = graph.target(root)
  spec lead = (u64(group) << 56) | (u64(codes[id]) << 48) | (nodes[id].values.swap_bytes() >> 16)

  require graph.is_drawn_by(nodes), group == graph.group(root), group < one_byte
  require graph.has_codes(codes, graph.fixed_part().numbered, range_list(0, graph.size()))

  claim lead <= Int.max_value() and graph.has_lead(root, Int(lead))

  swapped_word_begins_with(nodes[id].values, encoded(graph.item(id).values))
  if id != no_object and not graph.fixed_part().numbered.has(id) {
    prove 0 < id < graph.size() and range_list(0, graph.size())[id] == id
  }
}

proof fn tangle_has_short_headers(stage: Stage) {
  require stage.is_valid(), stage.graph.size() * stage.graph.plan.groups.size <= one_byte
  claim stage.has_short_headers()

  numbers_fit(stage.graph, stage.kept)
}

// Of the objects in this set, the root reaches just those that its own set has.
spec fn Stage.is_told_by(self, root: Int, reach: u64, objects: u64) -> Bool {
  every id in 0..64 {
    if has_bit(objects, id) { has_bit(reach, id) == @reaches(root, id) }
  }
}

spec fn Stage.reaches_only(self, root: Int, objects: u64) -> Bool {
  every id in @section(root).numbered { @kept.has(id) or is_set(objects, id) }
}

proof fn reach_tells(tangle: Tangle, stage: Stage, written: Written, root: Slot) {
  require stage.is_valid(),
    tangle.fits(stage.graph),
    written.fits(stage),
    stage.graph.group(root) != no_group
  claim stage.is_told_by(root, tangle.reach[root], written.unwritten)
    and stage.reaches_only(root, written.unwritten)
  claim stage.after(root).has_left(written.unwritten & ~tangle.reach[root])

  reaching_is_leading(stage, root)
  section_is_valid(stage, root)

  prove every id in 0..stage.graph.size() {
    is_set(written.unwritten & ~tangle.reach[root], id)
      == (id != no_object and not stage.after(root).kept.has(id))
  }
}

// Its own object is the first that a root reaches, if there are any.
proof fn target_is_reached_first(stage: Stage, root: Int) {
  spec target = stage.graph.target(root)

  require stage.is_valid()

  claim if target == no_object or stage.kept.has(target) {
    stage.section(root) == stage.opening(root) and stage.section(root).numbered == stage.kept
  } else {
    stage.reaches(root, target)
  }
}

// The set has every object that two of these roots reach.
spec fn Stage.has_shared(self, shared: u64, roots: u32) -> Bool {
  every a in 0..max_roots, b in 0..max_roots, id in @section(a).numbered {
    if a != b and has_bit(roots, a) and has_bit(roots, b) and @reaches(a, id) and @reaches(b, id) {
      is_set(shared, id)
    }
  }
}

spec fn Tangle.tells_sharing(self, stage: Stage, shared: u64, roots: u32) -> Bool {
  @root_count == stage.graph.root_count() <= max_roots
    and has_only_below(roots, @root_count)
    and stage.has_shared(shared, roots)
    and every root in 0..max_roots {
      if has_bit(roots, root) { stage.is_told_by(root, @reach[root], shared) }
    }
}

// The set has just what these roots lead to.
spec fn Tangle.is_reach_of(self, objects: u64, roots: u32) -> Bool {
  every id in 0..64 {
    has_bit(objects, id)
      == any root in 0..max_roots { has_bit(roots, root) and has_bit(@reach[root], id) }
  }
}

spec fn Stage.are_connected(self, all: u32, leader: Int, cluster: u32) -> Bool {
  every root in 0..max_roots {
    if has_bit(cluster, root) { @connects(@set(all), leader, root) }
  }
}

proof fn sharing_is_meeting(tangle: Tangle, stage: Stage, shared: u64, all: u32, a: Slot, b: Slot) {
  require tangle.tells_sharing(stage, shared, all), has_bit(all, a), has_bit(all, b), a != b
  claim stage.shares(a, b) == any id in 0..64 {
    has_bit(tangle.reach[a], id) and has_bit(tangle.reach[b], id) and has_bit(shared, id)
  }

  claim stage.shares(a, b) == stage.shares(b, a)
}

proof fn joining_is_sharing(
  tangle: Tangle,
  stage: Stage,
  shared: u64,
  all: u32,
  cluster: u32,
  objects: u64,
  root: Slot,
) {
  require tangle.tells_sharing(stage, shared, all),
    are_among(cluster, all),
    has_bit(all, root),
    not has_bit(cluster, root),
    tangle.is_reach_of(objects, cluster)
  claim meet(tangle.reach[root], objects & shared)
    == any other in 0..max_roots { has_bit(cluster, other) and stage.shares(other, root) }
  claim every other in 0..max_roots {
    if has_bit(cluster, other) { stage.shares(other, root) == stage.shares(root, other) }
  }

  prove every other in 0..max_roots {
    if has_bit(cluster, other) {
      stage.shares(other, root) == stage.shares(root, other)
        and stage.shares(other, root) == any id in 0..64 {
          has_bit(tangle.reach[other], id)
            and has_bit(tangle.reach[root], id)
            and has_bit(shared, id)
        }
    }
  } by {
    if has_bit(cluster, other) { sharing_is_meeting(tangle, stage, shared, all, other, root) }
  }
}

proof fn cluster_grows(
  tangle: Tangle,
  stage: Stage,
  shared: u64,
  all: u32,
  roots: u32,
  leader: Slot,
  cluster: u32,
  objects: u64,
  joining: u32,
) {
  require tangle.tells_sharing(stage, shared, all),
    are_among(roots, all),
    are_among(cluster, roots),
    stage.splits(stage.set(all), stage.set(roots))
  require stage.are_connected(all, leader, cluster), tangle.is_reach_of(objects, cluster)
  require every root in 0..max_roots {
    has_bit(joining, root)
      == (has_bit(roots, root)
        and not has_bit(cluster, root)
        and meet(tangle.reach[root], objects & shared))
  }

  claim stage.are_connected(all, leader, cluster | joining)
  claim if joining == 0 or cluster | joining == roots {
    stage.is_cluster(stage.set(all), stage.set(cluster | joining))
  }

  prove every root in 0..max_roots, other in 0..max_roots {
    if has_bit(all, root) and has_bit(cluster, other) and stage.shares(other, root) {
      stage.connects(stage.set(all), leader, root)
    }
  }

  prove every root in 0..max_roots {
    if has_bit(joining, root) {
      any other in 0..max_roots { has_bit(cluster, other) and stage.shares(other, root) }
    }
  } by {
    if has_bit(joining, root) {
      joining_is_sharing(tangle, stage, shared, all, cluster, objects, root)
    }
  }

  if joining == 0 {
    prove every root in 0..max_roots, other in 0..max_roots {
      if has_bit(all, root)
          and has_bit(cluster, other)
          and (stage.shares(other, root) or stage.shares(root, other)) {
        has_bit(cluster, root)
      }
    } by {
      if has_bit(all, root) and has_bit(cluster, other) and not has_bit(cluster, root) {
        prove stage.set(all)[root]
          and stage.set(all)[other]
          and stage.set(roots)[other]
          and not has_bit(joining, root)
        joining_is_sharing(tangle, stage, shared, all, cluster, objects, root)
      }
    }
  }
}

// Only the objects that these roots reach have new codes.
spec fn Stage.has_recoded(self, roots: u32, codes: Codes, earlier: Codes) -> Bool {
  every id in 0..one_byte { codes[id] == earlier[id] or @is_reached(@set(roots), id) }
}

// The other roots can go on from the end of this one's section.
proof fn rest_can_follow(stage: Stage, roots: [Bool], root: Int, codes: Codes, earlier: Codes) {
  spec later = stage.after(root)

  require stage.is_in_tangle(),
    stage.graph.size() * stage.graph.plan.groups.size <= one_byte,
    stage.has_codes(earlier, roots)
  require stage.graph.has_codes(codes, later.kept, []),
    every id in 0..one_byte { codes[id] == earlier[id] or stage.reaches(root, id) }

  claim later.is_in_tangle() and later.has_codes(codes, roots)

  section_is_valid(stage, root)
  tangle_has_short_headers(later)
  prove every other in 0..roots.size, id in 0..one_byte {
    if later.reaches(other, id) { stage.reaches(other, id) }
  } by {
    later_reaches_less(stage, root, other)
  }
}
