import heapname { Root }
import random
import ../bench/look_alikes { one_group }
import ./graphs { VertexCount, graph, leaf, pair, position_of, random_regular_edges }
import ./model { Node, nothing }
import ./positions { disguise, name_of }

test "the format of sections, worked by hand" {
  // Each pair leads to itself and to the fixed root's leaf, and each is number 1 in its section.
  apart = position_of([:fixed] + one_group(2), [0, 1, 2], [leaf(3), pair(1, 0), pair(0, 2)])
  expect name_of(apart) == [1, 6, 0, 2, 3, 4, 0, 2, 4, 3]

  // The second root is the first one's leaf, so its section keeps one number.
  sharing = position_of(one_group(2), [0, 1], [pair(nothing, 1), leaf(3)])
  expect name_of(sharing) == [0, 1, 6, 1, 2, 0, 3]
}

test "roots trade places only within their group" {
  roles: List<Root> = [
    :interchangeable(1),
    :fixed,
    :interchangeable(2),
    :interchangeable(1),
    :fixed,
  ]
  leaves = List.filled_by(5, i => leaf(i))
  name = name_of(position_of(roles, [0, 1, 2, 3, 4], leaves))
  for a in 0..5 {
    for b in a + 1..5 {
      var roots = [0, 1, 2, 3, 4]
      roots.swap(a, b)
      expect (name_of(position_of(roles, roots, leaves)) == name) == (a == 0 and b == 3)
    }
  }
}

test "roots that share an object aren't confused with roots that have equal copies" {
  nodes = [pair(2, nothing), pair(2, nothing), leaf(5), pair(4, nothing), leaf(5)]
  names = [[0, 0], [0, 1], [0, 3]].map(roots => name_of(position_of(one_group(2), roots, nodes)))
  expect Set.of(names).size == 3
}

// These are the known numbers of unlabeled directed graphs with four vertices and 0 to 12 edges,
// from OEIS A052283. Too many names would be a missed match, and too few would be a false one.
test "there are as many names as there are different graphs" {
  set_time_limit(120s)
  all_edges = List.filled_by(16, i => (i / 4, i % 4)).filter(((from, to)) => from != to)
  var names = List.filled(13, Set<List<u8>>())
  for chosen in 0..1 << 12 {
    edges = List.filled_by(12, i => i).filter(i => (chosen >> i) & 1 == 1).map(i => all_edges[i])
    names[edges.size].add(name_of(graph(4, edges)))
  }

  expect names.map(set => set.size) == [1, 1, 5, 13, 27, 38, 48, 38, 27, 13, 5, 1, 1]
}

test "roots that differ only far from their start are still put in order" (seed: u64) {
  // Three chains of the same length end at one pair, and the last also has a leaf at its end.
  var rng = random.new(seed), nodes: List<Node> = [pair(nothing, nothing), leaf(1)]
  var roots = List<Int>()
  length = rng.below(100)
  for chain in 0..3 {
    nodes.push(pair(0, if chain == 2 { 1 } else { nothing }))
    for _ in 0..length { nodes.push(pair(nodes.size - 1, nothing)) }
    roots.push(nodes.size - 1)
  }

  chains = position_of(one_group(3), roots, nodes)
  expect name_of(disguise(edit rng, chains)) == name_of(chains)
}

// Joins each vertex to the next by `width` edges, so that the edges have twins.
fn ring(vertices: [Int], width: Size) -> List<(Int, Int)> {
  size = vertices.size
  List.filled_by(size * width, i => (vertices[i % size], vertices[(i + 1) % size]))
}

// Trying every order of these roots would take 40! steps, and trying every twin would take
// millions.
test "many identical roots are named quickly" {
  var rng = random.new(1)
  edges = each(
    List.filled_by(40, i => (i, i + 40)),
    List.filled_by(40, i => (0, i + 1)),
    ring(List.filled_by(40, i => i), 1),
    ring(List.filled_by(10, i => i), 4),
    ring(List.filled_by(8, i => i), 4),
  )

  expect name_of(disguise(edit rng, graph(80, edges))) == name_of(graph(80, edges))
}

test "edges that look alike needn't be twins" (seed: u64, vertices: VertexCount) {
  var rng = random.new(seed)
  regular = graph(vertices, random_regular_edges(edit rng, vertices))
  expect name_of(disguise(edit rng, regular)) == name_of(regular)
}
