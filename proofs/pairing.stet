// What pairing's walk keeps true as it goes.
part of heapname

// Each partner's place is known, so no two objects have the same one.
spec fn are_placed(objects: Map<Size, Size>, places: [Int]) -> Bool {
  objects.size > 0
    and objects.key_at(0) == no_object
    and objects.value_at(0) == no_object
    and every place in 0..objects.size { places.get(objects.value_at(place)) == place }
}

spec fn has_grown(objects: Map<Size, Size>, earlier: Map<Size, Size>) -> Bool {
  earlier.entry_list().is_prefix_of(objects.entry_list())
    and every object, partner in earlier { objects.get(object) == partner }
}

proof fn roots_are_reached(graph: Graph, root: Int) {
  claim graph.can_reach(graph.target(root))

  way_is_enough(graph, Way { root, path: [] })
}

proof fn links_are_reached(graph: Graph, object: Int, i: Int) {
  require graph.can_reach(object), 0 <= i < graph.item(object).links.size
  claim graph.can_reach(graph.item(object).links[i])

  prove every way: Way {
    if graph.end_of(way.root, way.path) == object { graph.can_reach(graph.item(object).links[i]) }
  } by {
    prove (way.path + [i])[..way.path.size] == way.path
    way_is_enough(graph, Way { ..way, path: way.path + [i] })
  }
}

proof fn way_is_enough(graph: Graph, way: Way) {
  claim graph.can_reach(graph.end_of(way.root, way.path))
}
