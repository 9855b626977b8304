// A walk numbers just the objects that its links lead to, each once.
part of heapname

spec fn are_distinct(numbers: [Int]) -> Bool {
  every j in 0..numbers.size {
    every i in 0..j { numbers[i] != numbers[j] }
  }
}

spec fn leads_into(links: [Int], objects: [Int]) -> Bool {
  every link in links { link == no_object or objects.has(link) }
}

// No link leads out of these objects.
spec fn Graph.is_closed(self, objects: [Int]) -> Bool {
  every object in objects { leads_into(@item(object).links, objects) }
}

spec fn Graph.can_number(self, objects: [Int]) -> Bool {
  are_distinct(objects) and every object in objects { 0 < object < @position.items.size }
}

spec fn Draft.is_valid(self, graph: Graph) -> Bool {
  0 <= @next <= @numbered.size and graph.can_number(@numbered) and @has_followed(graph, @next)
}

spec fn Draft.has_followed(self, graph: Graph, count: Int) -> Bool {
  every number, object in @numbered {
    if number < count { leads_into(graph.item(object).links, @numbered) }
  }
}

spec fn Stage.is_valid(self) -> Bool {
  0 <= @fixed_count <= @kept.size and @graph.can_number(@kept) and @graph.is_closed(@kept)
}

proof fn numbers_fit(graph: Graph, objects: [Int]) {
  require graph.can_number(objects)
  claim objects.size < graph.position.items.size

  pigeonhole_in_range(objects, object => object, 1, graph.position.items.size)
}

proof fn links_are_followed(draft: Draft, graph: Graph, targets: [Int]) {
  spec after = draft.with_links(graph, targets).numbered

  require graph.can_number(draft.numbered), are_below(targets, graph.position.items.size)

  claim graph.can_number(after) and leads_into(targets, after)
  claim every object in after { draft.numbered.has(object) or targets.has(object) }

  decreases targets.size

  if targets.size > 0 {
    links_are_followed(draft.with_link(graph, targets[0]), graph, targets[1..])
  }
}

proof fn object_is_followed(draft: Draft, graph: Graph) {
  spec links = graph.item(draft.numbered[draft.next]).links

  require draft.is_valid(graph), not draft.is_complete()

  claim draft.with_object(graph).is_valid(graph) and draft.next < graph.position.items.size - 1
  claim every object in draft.with_object(graph).numbered {
    draft.numbered.has(object) or links.has(object)
  }

  numbers_fit(graph, draft.numbered)
  values = graph.item(draft.numbered[draft.next]).values
  links_are_followed(
    Draft { ..draft, bytes: draft.bytes + encoded(values), next: draft.next + 1 },
    graph,
    links,
  )
}

proof fn objects_are_followed(draft: Draft, graph: Graph, limit: Int?) {
  spec after = draft.with_objects(graph, limit)

  require draft.is_valid(graph)

  claim after.is_valid(graph) and (limit is not none or after.is_complete())
  claim after.with_objects(graph, none) == draft.with_objects(graph, none)

  decreases graph.position.items.size - draft.next

  if not draft.is_complete() {
    object_is_followed(draft, graph)
    objects_are_followed(draft.with_object(graph), graph, limit)
  }
}

proof fn walk_stays_within(draft: Draft, graph: Graph, region: [Int]) {
  require draft.is_valid(graph), graph.is_closed(region), leads_into(draft.numbered, region)
  claim leads_into(draft.with_objects(graph, none).numbered, region)
  decreases graph.position.items.size - draft.next

  if not draft.is_complete() {
    object_is_followed(draft, graph)
    walk_stays_within(draft.with_object(graph), graph, region)
  }
}

proof fn fixed_part_is_valid(graph: Graph) {
  claim graph.first_stage().is_valid() and graph.fixed_part().is_complete()

  targets = graph.plan.fixed_roots.map(root => graph.target(root))
  links_are_followed(Draft {}, graph, targets)
  objects_are_followed(Draft {}.with_links(graph, targets), graph, none)
}

proof fn section_is_valid(stage: Stage, root: Int) {
  spec section = stage.section(root)

  require stage.is_valid()

  claim stage.opening(root).is_valid(stage.graph)
    and stage.after(root).is_valid()
    and section.is_complete()
  claim stage.kept.is_prefix_of(section.numbered)
    and leads_into([stage.graph.target(root)], section.numbered)

  objects_are_followed(stage.opening(root), stage.graph, none)
}

proof fn section_stays_within(stage: Stage, root: Int, region: [Int]) {
  require stage.is_valid(), stage.graph.is_closed(region)
  require leads_into(stage.kept, region), leads_into([stage.graph.target(root)], region)
  claim every object in stage.section(root).numbered { region.has(object) }

  section_is_valid(stage, root)
  walk_stays_within(stage.opening(root), stage.graph, region)
}

proof fn complete_probe_is_section(stage: Stage, root: Int, limit: Int) {
  require stage.is_valid(), stage.probe(root, limit).is_complete()
  claim stage.probe(root, limit) == stage.section(root)

  objects_are_followed(stage.opening(root), stage.graph, limit)
}

// Writing one root gives the others nothing new to reach.
proof fn later_reaches_less(stage: Stage, first: Int, root: Int) {
  spec later = stage.after(first)

  require stage.is_valid()

  claim every object in later.section(root).numbered {
    if later.reaches(root, object) { stage.reaches(root, object) }
  }

  section_is_valid(stage, first)
  section_is_valid(stage, root)
  section_stays_within(later, root, later.kept + stage.section(root).numbered)
}
