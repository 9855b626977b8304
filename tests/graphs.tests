// Positions that are made of leaves and pairs, and directed graphs that are made of those.
import heapname { Root, Schema }
import random { Rng }
import ../bench/look_alikes { one_group }
import ./model { Node, Position, nothing }

// Kind 0 is a leaf with a value, and kind 1 is a pair of links with an ignored field of each sort.
pub fn position_of(roles: [Root], roots: [Int], nodes: [Node]) -> Position {
  schema = Schema { kinds: [[:value], [:link, :ignored_value, :link, :ignored_link]], roots: roles }
  Position { schema, nodes, roots }
}

pub fn leaf(value: Int) -> Node { Node { kind: 0, fields: [value] } }
pub fn pair(left: Int, right: Int) -> Node { Node { kind: 1, fields: [left, 0, right, nothing] } }

// A directed graph, with a root for each edge. Every edge looks the same until another is written.
pub fn graph(vertices: Size, edges: [(Int, Int)], empty_roots: Size = 0) -> Position {
  nodes = List.filled(vertices, leaf(0)) + edges.map(((from, to)) => pair(from, to))
  roots = List.filled_by(edges.size, i => vertices + i) + List.filled(empty_roots, nothing)
  position_of(one_group(roots.size), roots, nodes)
}

pub type VertexCount = Int where 1 <= it <= 7

// Each vertex has as many edges in and out as any other, so only a search can tell them apart.
pub fn random_regular_edges(edit rng: Rng, vertices: VertexCount) -> List<(Int, Int)> {
  var edges = List<(Int, Int)>()
  for _ in 0..rng.between(1, 3) {
    var targets = List.filled_by(vertices, i => i)
    rng.shuffle(edit targets)
    for from, to in targets { edges.push((from, to)) }
  }

  edges
}
