// A flood finds just the objects that a root leads to, so bit sets can say what roots share.
part of heapname

spec fn Graph.bare_stage(self) -> Stage { Stage { graph: self, fixed_count: 0, kept: [] } }

// Whether an object is reachable from a root at all.
spec fn Graph.leads_to(self, root: Int, id: Int) -> Bool {
  @bare_stage().section(root).numbered.has(id)
}

spec fn Graph.has_reach(self, root: Int, reach: u64) -> Bool {
  every id in 1..tangle_room { has_bit(reach, id) == @leads_to(root, id) }
}

proof fn reaching_is_leading(stage: Stage, root: Int) {
  spec graph = stage.graph

  require stage.is_valid()

  claim every id: Int {
    stage.reaches(root, id) == (graph.leads_to(root, id) and not stage.kept.has(id))
  }

  claim every id: Int {
    if graph.leads_to(root, id) { 0 < id < graph.size() }
  }

  section_is_valid(stage, root)
  section_is_valid(graph.bare_stage(), root)
  region = stage.kept + graph.bare_stage().section(root).numbered
  prove every id in stage.kept { region.has(id) }
  prove every id in graph.bare_stage().section(root).numbered { region.has(id) }
  section_stays_within(stage, root, region)
  section_stays_within(graph.bare_stage(), root, stage.section(root).numbered)
}

spec fn Flood.has_met(self, id: Int) -> Bool {
  id == no_object or is_set(@waiting, id) or is_set(@visited, id)
}

// A flood from a slot that the schema doesn't use needn't find anything, but it still has to end.
spec fn Flood.is_from(self, graph: Graph, root: Int) -> Bool {
  @waiting & @visited == 0
    and if root < graph.root_count() {
      @has_met(graph.target(root)) and every id in 1..tangle_room {
        (graph.leads_to(root, id) or not @has_met(id))
          and if has_bit(@visited, id) {
            every link in graph.item(id).links { @has_met(link) }
          }
      }
    }
}

proof fn flood_begins(graph: Graph, root: Slot, id: Id) {
  require graph.size() <= tangle_room, root >= graph.root_count() or id == graph.target(root)
  claim Flood(id).is_from(graph, root)
}

proof fn targets_are_links(graph: Graph, node: Node, nodes: [Node], id: Int) {
  require graph.is_drawn_by(nodes), 0 <= id < graph.size() <= tangle_room, node == nodes[id]
  claim every bit in 0..64 { has_bit(node.targets, bit) == graph.item(id).links.has(bit) }
  claim are_below(graph.item(id).links, graph.size())

  prove every i, link in graph.item(id).links { byte_of(node.links, i) % tangle_room == link }
}

proof fn flood_spreads(
  flood: Flood,
  earlier: Flood,
  graph: Graph,
  nodes: [Node],
  root: Slot,
  first: Int,
  last: Int,
) {
  require earlier.is_from(graph, root), graph.is_drawn_by(nodes), graph.size() <= tangle_room
  require 0 <= first < tangle_room,
    0 <= last < tangle_room,
    earlier.has_met(first),
    earlier.has_met(last)
  require flood.visited == earlier.visited | (u64(1) << first) | (u64(1) << last)
  require flood.waiting
    == (earlier.waiting | nodes[first].targets | nodes[last].targets) & ~flood.visited
  claim flood.is_from(graph, root)

  if root < graph.root_count() {
    section_is_valid(graph.bare_stage(), root)
    targets_are_links(graph, nodes[first], nodes, first)
    targets_are_links(graph, nodes[last], nodes, last)
    prove every id in 0..64 {
      has_bit(flood.visited, id) == (has_bit(earlier.visited, id) or id == first or id == last)
    }

    prove every id in 0..64 {
      flood.has_met(id)
        == (earlier.has_met(id)
          or id == first
          or id == last
          or has_bit(nodes[first].targets, id)
          or has_bit(nodes[last].targets, id))
    }
  }
}

proof fn flood_has_ended(flood: Flood, graph: Graph, root: Slot) {
  require flood.is_from(graph, root), flood.waiting == 0, graph.size() <= tangle_room
  claim root >= graph.root_count() or graph.has_reach(root, flood.visited)

  if root < graph.root_count() {
    region =
      range_list(0, tangle_room).map(id => if is_set(flood.visited, id) { id } else { no_object })
    prove every id in 1..tangle_room {
      not flood.has_met(id) or region[id] == id and region.has(id)
    }

    section_stays_within(graph.bare_stage(), root, region)
  }
}
