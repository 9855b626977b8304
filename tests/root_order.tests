import heapname { Root, Schema }
import random
import ../bench/look_alikes { one_group }
import ./model { Node, Position, nothing }
import ./positions { disguise, name_of }

// Kind 0 is a leaf with a value, and kind 1 is a pair of links.
fn position(roles: [Root], roots: [Int], nodes: [Node]) -> Position {
  Position { schema: Schema { kinds: [[:value], [:link, :link]], roots: roles }, nodes, roots }
}

fn leaf(value: Int) -> Node { Node { kind: 0, fields: [value] } }
fn pair(left: Int, right: Int) -> Node { Node { kind: 1, fields: [left, right] } }

test "the format of sections, worked by hand" {
  // Each pair leads to itself and to the fixed root's leaf, and each is number 1 in its section.
  apart = position([:fixed] + one_group(2), [0, 1, 2], [leaf(3), pair(1, 0), pair(0, 2)])
  expect name_of(apart) == [1, 6, 0, 2, 3, 4, 0, 2, 4, 3]

  // The second root is the first one's leaf, so its section keeps one number.
  sharing = position(one_group(2), [0, 1], [pair(nothing, 1), leaf(3)])
  expect name_of(sharing) == [0, 1, 6, 1, 2, 0, 3]
}

test "roots trade places only within their group" {
  roles: List<Root> = [
    :interchangeable(1),
    :fixed,
    :interchangeable(2),
    :interchangeable(1),
    :fixed,
  ]
  leaves = List.filled_by(5, i => leaf(i))
  name = name_of(position(roles, [0, 1, 2, 3, 4], leaves))
  for a in 0..5 {
    for b in a + 1..5 {
      var roots = [0, 1, 2, 3, 4]
      roots.swap(a, b)
      expect (name_of(position(roles, roots, leaves)) == name) == (a == 0 and b == 3)
    }
  }
}

test "roots that share an object aren't confused with roots that have equal copies" {
  nodes = [pair(2, nothing), pair(2, nothing), leaf(5), pair(4, nothing), leaf(5)]
  names = [[0, 0], [0, 1], [0, 3]].map(roots => name_of(position(one_group(2), roots, nodes)))
  expect Set.of(names).size == 3
}

// A directed graph, with a root for each edge. Every edge looks the same until another is written.
fn graph(vertices: Size, edges: [(Int, Int)]) -> Position {
  nodes = List.filled(vertices, leaf(0)) + edges.map(((from, to)) => pair(from, to))
  position(one_group(edges.size), List.filled_by(edges.size, i => vertices + i), nodes)
}

// These are the known numbers of unlabeled directed graphs with four vertices and 0 to 12 edges,
// from OEIS A052283. Too many names would be a missed match, and too few would be a false one.
test "there are as many names as there are different graphs" {
  set_time_limit(120s)
  all_edges = List.filled_by(16, i => (i / 4, i % 4)).filter(((from, to)) => from != to)
  var names = List.filled(13, Set<List<u8>>())
  for chosen in 0..1 << 12 {
    edges = List.filled_by(12, i => i).filter(i => (chosen >> i) & 1 == 1).map(i => all_edges[i])
    names[edges.size].add(name_of(graph(4, edges)))
  }

  expect names.map(set => set.size) == [1, 1, 5, 13, 27, 38, 48, 38, 27, 13, 5, 1, 1]
}

test "roots that differ only far from their start are still put in order" (seed: u64) {
  // Three chains of the same length end at one pair, and the last also has a leaf at its end.
  var rng = random.new(seed), nodes: List<Node> = [pair(nothing, nothing), leaf(1)]
  var roots = List<Int>()
  length = rng.below(100)
  for chain in 0..3 {
    nodes.push(pair(0, if chain == 2 { 1 } else { nothing }))
    for _ in 0..length { nodes.push(pair(nodes.size - 1, nothing)) }
    roots.push(nodes.size - 1)
  }

  chains = position(one_group(3), roots, nodes)
  expect name_of(disguise(edit rng, chains)) == name_of(chains)
}

// Joins each vertex to the next by `width` edges, so that the edges have twins.
fn ring(vertices: [Int], width: Size) -> List<(Int, Int)> {
  size = vertices.size
  List.filled_by(size * width, i => (vertices[i % size], vertices[(i + 1) % size]))
}

// Trying every order of these roots would take 40! steps, and trying every twin would take
// millions.
test "many identical roots are named quickly" {
  var rng = random.new(1)
  edges = each(
    List.filled_by(40, i => (i, i + 40)),
    List.filled_by(40, i => (0, i + 1)),
    ring(List.filled_by(40, i => i), 1),
    ring(List.filled_by(10, i => i), 4),
    ring(List.filled_by(8, i => i), 4),
  )

  expect name_of(disguise(edit rng, graph(80, edges))) == name_of(graph(80, edges))
}

type VertexCount = Int where 1 <= it <= 7

// Each vertex has as many edges in and out as any other, so only the search can tell them apart.
test "edges that look alike needn't be twins" (seed: u64, vertices: VertexCount) {
  var rng = random.new(seed), edges = List<(Int, Int)>()
  for _ in 0..rng.between(1, 3) {
    var targets = List.filled_by(vertices, i => i)
    rng.shuffle(edit targets)
    for from, to in targets { edges.push((from, to)) }
  }

  regular = graph(vertices, edges)
  expect name_of(disguise(edit rng, regular)) == name_of(regular)
}
