// Finds all the objects that each root of a sketch leads to, as a bit set.
part of heapname

// Works out what four roots reach. They take turns, since each step waits for the one before.
inline fn Sketch.find_reach(
  self,
  first: Slot,
  edit reach: [IdSet; max_roots],
  graph: ProofOnly<Graph>,
) {
  proved require @shows(graph) and graph.size() <= tangle_room and first + 4 <= max_roots
  claim never panics
  claim terminates
  claim every root in 0..graph.root_count() {
    if first <= root < first + 4 {
      graph.has_reach(root, reach[root])
    } else {
      reach[root] == (old reach)[root]
    }
  }

  var a = Flood(@roots[first]), b = Flood(@roots[first + 1])
  var c = Flood(@roots[first + 2]), d = Flood(@roots[first + 3])
  prove every root in first..first + 4 { Flood(@roots[root]).is_from(graph, root) } by {
    flood_begins(graph, root, @roots[root])
  }

  while a.waiting | b.waiting | c.waiting | d.waiting != 0 {
    decreases (~a.visited, ~b.visited, ~c.visited, ~d.visited)

    a.step(@nodes, graph, proof_only(first))
    b.step(@nodes, graph, proof_only(first + 1))
    c.step(@nodes, graph, proof_only(first + 2))
    d.step(@nodes, graph, proof_only(first + 3))
  }

  proof flood_has_ended(a, graph, first)
  proof flood_has_ended(b, graph, first + 1)
  proof flood_has_ended(c, graph, first + 2)
  proof flood_has_ended(d, graph, first + 3)
  (reach[first], reach[first + 1]) = (a.visited, b.visited)
  (reach[first + 2], reach[first + 3]) = (c.visited, d.visited)
}

type Flood { waiting: IdSet, visited: IdSet }

inline fn Flood.new(id: Id) -> Flood { Flood { waiting: id_bit(id), visited: 0 } }

// Visits the first and last objects that are waiting. If there are none, it visits id 0, which has
// no links and always counts as written.
inline fn Flood.step(
  edit self,
  nodes: [Node; one_byte],
  graph: ProofOnly<Graph>,
  root: ProofOnly<Int>,
) {
  proved require 0 <= root < max_roots
    and @is_from(graph, root)
    and graph.is_drawn_by(nodes)
    and graph.size() <= tangle_room
  claim never panics
  claim @is_from(graph, root)
    and ~@visited <= ~(old @visited)
    and (old @waiting == 0 or @visited != old @visited)

  first = @waiting.trailing_zeros() % tangle_room
  last = (@waiting | 1).bit_width() - 1
  targets = nodes[first].targets | nodes[last].targets
  @visited |= (u64(1) << first) | (u64(1) << last)
  @waiting = (@waiting | targets) & ~@visited
  proof flood_spreads(self, old self, graph, nodes, root, first, last)
}
