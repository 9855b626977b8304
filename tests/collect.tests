import heapname { Collector, Root, Schema, have_one_name, survives_a_round_trip }
import random
import ./graphs { leaf, pair, position_of }
import ./model { Node, Position, describe, nothing }
import ./positions { NodeCount, RootCount }
import ./positions { disguise, mutate, name_of, random_position, random_roles, to_heap }

fn with_one_root(nodes: [Node]) -> Position { position_of([:fixed], [0], nodes) }

test "the format, worked by hand" {
  // The root mentions a pair. That has a leaf and a second pair, which leads back to the first.
  position = with_one_root([pair(2, 1), pair(nothing, 0), leaf(-65)])
  expect name_of(position) == [2, 1, 2, 0x81, 0x01, 0, 3]
}

test "a heap with no roots has an empty name" {
  expect name_of(Position { schema: Schema { kinds: [], roots: [] }, nodes: [], roots: [] }) == []
}

test "roots take room in a name, even if the heap has no objects" {
  schema = Schema { kinds: [], roots: List.filled(100, Root.fixed) }
  empty = Position { schema, nodes: [], roots: List.filled(100, nothing) }
  expect name_of(empty) == List.filled(100, u8(0))
}

test "one shared object isn't confused with two equal copies" {
  shared = with_one_root([pair(1, 1), leaf(5)])
  copies = with_one_root([pair(1, 2), leaf(5), leaf(5)])
  expect name_of(shared) != name_of(copies)
}

test "a cycle isn't confused with a longer one that unrolls the same way" {
  short = with_one_root([pair(0, nothing)])
  long = with_one_root([pair(1, nothing), pair(0, nothing)])
  expect name_of(short) != name_of(long)
}

test "an object that only an ignored link leads to is garbage" {
  noted = with_one_root([Node { kind: 1, fields: [nothing, 99, nothing, 1] }, leaf(5)])
  expect name_of(noted) == name_of(with_one_root([pair(nothing, nothing)]))
}

test "a long chain doesn't overflow the stack" {
  size = 100_000
  chain = List.filled_by(size, i => pair(if i + 1 < size { i + 1 } else { nothing }, 0))
  expect name_of(with_one_root(chain)).size == 1 + 2 * size
}

test "names match exactly when the model says so" (seed: u64, roots: RootCount, size: NodeCount) {
  var rng = random.new(seed)
  position = random_position(edit rng, random_roles(edit rng, roots), size)
  expect name_of(disguise(edit rng, position)) == name_of(position)
  for _ in 0..5 {
    other = disguise(edit rng, mutate(edit rng, position))
    expect (name_of(other) == name_of(position)) == (describe(other) == describe(position))
  }
}

test "what a collector did before doesn't affect a name" (seed: u64, sizes: List<NodeCount>) {
  var rng = random.new(seed), collector = Collector()
  for size in sizes {
    position = random_position(edit rng, random_roles(edit rng, 4), size)
    expect collector.collect(to_heap(position)) == name_of(position)
  }
}

// The claims of these two are proved. This shows that real heaps reach both of their answers.
test "the functions that state the promises can be run" {
  shared = to_heap(with_one_root([pair(1, 1), leaf(5)]))
  moved = to_heap(with_one_root([pair(2, 2), leaf(7), leaf(5)]))
  var copies = to_heap(with_one_root([pair(1, 2), leaf(5), leaf(5)]))
  var collector = Collector(), other = Collector()
  expect have_one_name(edit collector, shared, edit other, moved)
  expect not have_one_name(edit collector, shared, edit other, copies)
  expect survives_a_round_trip(edit collector, shared, edit other, edit copies)
  expect have_one_name(edit collector, shared, edit other, copies)
}
