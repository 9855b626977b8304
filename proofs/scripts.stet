// However the roots are ordered, a name has one section for each, and writes no object twice.
part of heapname

spec data Section { stage: Stage, root: Int }

spec fn Section.draft(self) -> Draft { @stage.section(@root) }
spec fn Section.writes(self, object: Int) -> Bool { @stage.reaches(@root, object) }

spec fn script_bytes(script: [Section]) -> List<u8> {
  script.flat_map(section => section.draft().bytes)
}

spec fn has_section_for(script: [Section], root: Int) -> Bool {
  any section in script { section.root == root }
}

// The sections of `roots_bytes`, in order.
spec fn Stage.script(self, roots: [Bool]) -> List<Section> {
  opaque

  decreases (size_of(roots), 2, 0)

  @parts_script(roots, @clusters(roots))
}

spec fn Stage.parts_script(self, roots: [Bool], parts: [List<Bool>]) -> List<Section> {
  decreases (size_of(roots), 1, parts.size)

  least = place_of_least(@parts_bytes(parts))
  if parts.size == 0 or size_of(parts[least]) > size_of(roots) { return [] }
  @cluster_script(parts[least]) + @parts_script(roots, parts.without(least))
}

spec fn Stage.cluster_script(self, cluster: [Bool]) -> List<Section> {
  opaque

  decreases (size_of(cluster), 0, 0)

  root = @winner(cluster)
  if not is_in(root, cluster) { return [] }
  [Section { stage: self, root }] + @after(root).script(without_root(cluster, root))
}

// Whether these sections can be read one after another, from this stage.
spec fn Stage.can_go_on_with(self, script: [Section]) -> Bool {
  (every section in script { @leads_to(section) })
    and (script.size == 0 or script[0].stage.kept == @kept)
    and (every i in 1..script.size {
      script[i].stage.kept.is_prefix_of(script[i - 1].draft().numbered)
    })
    and every j in 0..script.size {
      every i in 0..j { are_apart(script[i], script[j]) }
    }
}

spec fn Stage.leads_to(self, section: Section) -> Bool {
  section.stage == Stage { ..self, kept: section.stage.kept }
    and section.stage.is_valid()
    and @kept.is_prefix_of(section.stage.kept)
    and every object in section.draft().numbered {
      if section.writes(object) { @reaches(section.root, object) }
    }
}

spec fn are_apart(a: Section, b: Section) -> Bool {
  a.root != b.root
    and every object in a.draft().numbered { not (a.writes(object) and b.writes(object)) }
}

spec fn Stage.is_script_for(self, script: [Section], roots: [Bool]) -> Bool {
  @can_go_on_with(script)
    and (every section in script { is_in(section.root, roots) })
    and every root in 0..roots.size {
      if roots[root] { has_section_for(script, root) }
    }
}

proof fn script_is_right(stage: Stage, roots: [Bool]) {
  require stage.is_valid()
  claim stage.is_script_for(stage.script(roots), roots)
  claim script_bytes(stage.script(roots)) == stage.roots_bytes(roots)
  decreases (size_of(roots), 2, 0)

  clusters_are_a_partition(stage, roots)
  parts_script_is_right(stage, roots, stage.clusters(roots))
}

proof fn parts_script_is_right(stage: Stage, roots: [Bool], parts: [List<Bool>]) {
  spec script = stage.parts_script(roots, parts)

  require stage.is_valid(),
    every part in parts { is_subset(part, roots) and stage.splits(roots, part) }
  require every j in 0..parts.size {
    every i in 0..j { are_disjoint(parts[i], parts[j]) }
  }

  claim stage.can_go_on_with(script)
  claim every section in script {
    any part in parts { is_in(section.root, part) }
  }

  claim every part in parts, root in 0..roots.size {
    if is_in(root, part) { has_section_for(script, root) }
  }

  claim script_bytes(script) == joined_in_order(stage.parts_bytes(parts))

  decreases (size_of(roots), 1, parts.size)

  if parts.size > 0 {
    least = place_of_least(stage.parts_bytes(parts))
    (cluster, others) = (parts[least], parts.without(least))
    cluster_script_is_right(stage, cluster)
    parts_script_is_right(stage, roots, others)
    prove stage.parts_bytes(others) == stage.parts_bytes(parts).without(least)
    (first, rest) = (stage.cluster_script(cluster), stage.parts_script(roots, others))

    scripts_join(stage, roots, cluster, first, rest)
  }
}

// Clusters can't affect each other, so one can follow another.
proof fn scripts_join(
  stage: Stage,
  roots: [Bool],
  cluster: [Bool],
  first: [Section],
  rest: [Section],
) {
  require stage.can_go_on_with(first), stage.can_go_on_with(rest), stage.splits(roots, cluster)
  require every section in first { is_in(section.root, roots) and is_in(section.root, cluster) }
  require every section in rest {
    is_in(section.root, roots) and not is_in(section.root, cluster)
  }

  claim stage.can_go_on_with(first + rest)

  prove every a in first, b in rest { are_apart(a, b) } by {
    prove not stage.shares(a.root, b.root)
  }
}

proof fn cluster_script_is_right(stage: Stage, cluster: [Bool]) {
  spec script = stage.cluster_script(cluster)

  require stage.is_valid()

  claim stage.is_script_for(script, cluster)
  claim script_bytes(script) == stage.cluster_bytes(cluster)

  decreases (size_of(cluster), 0, 0)

  winner_is_least(stage, cluster)
  if not has_none(cluster) {
    root = stage.winner(cluster)
    first = Section { stage, root }
    rest = stage.after(root).script(without_root(cluster, root))
    section_is_valid(stage, root)
    script_is_right(stage.after(root), without_root(cluster, root))
    prove every section in rest { stage.leads_to(section) and are_apart(first, section) } by {
      later_reaches_less(stage, root, section.root)
    }

    prove stage.can_go_on_with(script)
  }
}
