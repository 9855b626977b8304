// Restored heaps at the edges of what a sketch can hold, and of what a collector remembers.
import heapname { Collector, ObjectHeap, Root, Schema }
import random
import ../bench/look_alikes { one_group }
import ./model { Node, Position, nothing }
import ./plain
import ./positions { build, from_heap, reachable }

// Every object has a value and two links.
fn schema_with(roots: [Root]) -> Schema { Schema { kinds: [[:value, :link, :link]], roots } }

fn node(value: Int, left: Int, right: Int = nothing) -> Node {
  Node { kind: 0, fields: [value, left, right] }
}

fn chain(length: Size) -> List<Node> {
  List.filled_by(length, i => node(i % 3, if i + 1 < length { i + 1 } else { nothing }))
}

fn restored(edit collector: Collector, position: Position) -> ObjectHeap {
  var heap = ObjectHeap(position.schema)
  name = plain.name(position)
  collector.restore(name, edit heap)
  expect plain.name(from_heap(position.schema, heap)) == name
  expect collector.collect(heap) == name
  heap
}

fn check_name(edit collector: Collector, schema: Schema, heap: ObjectHeap) {
  expect collector.collect(heap) == plain.name(from_heap(schema, heap))
}

test "a heap grows until its numbers need two bytes" {
  var collector = Collector()
  schema = schema_with(each([Root.fixed, :fixed].list(), one_group(2)))
  var heap = restored(edit collector, Position { schema, nodes: chain(100), roots: [0, nothing] })
  root = if heap.root(0) is none { 0 } else { 1 }
  deepest = heap.add(0)
  heap.set_root(root, deepest)
  for _ in 0..40 {
    top = heap.add(0)
    heap.set_link(top, 1, heap.root(root))
    heap.set_link(top, 2, top)
    heap.set_link(deepest, 1, deepest)
    heap.set_root(root, top)
    check_name(edit collector, schema, heap)
  }
}

test "every root moves to a new object, in a heap that's nearly too large to sketch" {
  var collector = Collector()
  schema = schema_with([Root.fixed] + one_group(each(31, 32)))
  size = each(80, 100, 117, 118, 119, 126, 127, 128, 1000)
  roots = [0] + List.filled(schema.roots.size - 1, nothing)
  var heap = restored(edit collector, Position { schema, nodes: chain(size), roots })
  for root in 1..schema.roots.size { heap.set_root(root, heap.add(0)) }
  check_name(edit collector, schema, heap)
  collector = Collector()
  _ = restored(edit collector, from_heap(schema, heap))
}

test "roots that share have as many objects as a bit set holds, in one group or several" {
  var collector = Collector()
  size = each(30, 31, 32, 41, 42, 43, 62, 63, 64, 65)
  groups = each(1, 2, 3, 4)
  schema = schema_with(List.filled_by(4, i => Root.interchangeable(i % groups)))
  position = Position { schema, nodes: chain(size), roots: [0, 0, 1, size - 1] }
  _ = restored(edit collector, position)

  var heap = restored(edit collector, Position { schema, nodes: chain(1), roots: [0, 0, 0, 0] })
  build(position, edit heap)
  check_name(edit collector, schema, heap)
}

test "a probe stops at the same object as the plain version's" {
  // Three chains share their last object. The two lesser ones differ only just before it.
  var collector = Collector(), nodes: List<Node> = [Node { kind: 0, fields: [0, nothing] }]
  var roots = List<Int>()
  length = each(1..10)
  for (first, last) in [(0, 0), (0, 1), (1, 0)] {
    nodes.push(Node { kind: 0, fields: [last, 0] })
    for _ in 1..length { nodes.push(Node { kind: 0, fields: [0, nodes.size - 1] }) }
    nodes.push(Node { kind: 0, fields: [first, nodes.size - 1] })
    roots.push(nodes.size - 1)
  }

  schema = Schema { kinds: [[:value, :link]], roots: one_group(3) }
  _ = restored(edit collector, Position { schema, nodes, roots })
}

// Three chains share their last object, and each object takes one byte. One chain has an odd object
// early, and another has one later. Which goes first depends on whether one probe sees both.
test "the first two probes stop at just the same bytes as the plain version's" {
  (early, limit) = each((0, 16), (20, 128))
  late = limit + each(-4..=2)
  var collector = Collector(), nodes: List<Node> = [Node { kind: 0, fields: [nothing] }]
  var roots = List<Int>()
  for odd in [none, some(late), some(early)] {
    for depth in reverse 0..=late {
      next = if depth == late { 0 } else { nodes.size - 1 }
      nodes.push(Node { kind: Int(odd == depth), fields: [next] })
    }

    roots.push(nodes.size - 1)
  }

  schema = Schema { kinds: [[:link], [:link]], roots: one_group(3) }
  _ = restored(edit collector, Position { schema, nodes, roots })
}

test "the search for an order is too deep for the sketch's buffer" {
  // Each root shares a post with the next, and they're taken from one end, one level at a time.
  var collector = Collector()
  count = each(2..32)
  posts = List.filled(count + 1, node(0, nothing))
  nodes = posts + List.filled_by(count, i => node(1 + i, i, i + 1))
  roots = List.filled_by(count, i => posts.size + i)
  _ = restored(edit collector, Position { schema: schema_with(one_group(count)), nodes, roots })
}

test "a name isn't mistaken for the same bytes in another schema" {
  var collector = Collector()
  schemas = [
    Schema { kinds: [[:value, :link]], roots: [:fixed] },
    Schema { kinds: [[:link, :link]], roots: [:fixed] },
    Schema { kinds: [[:link, :ignored_value, :value]], roots: [:fixed] },
  ]

  // This is a chain, whether each 2 is a value or a link back to the start.
  name = [u8(1)] + [u8(2), 1].repeat(20) + [2, 0]
  var heaps = schemas.list().map(schema => ObjectHeap(schema))
  for _ in 0..3 {
    for i, schema in schemas {
      collector.restore(name, edit heaps[i])
      expect from_heap(schema, heaps[i]) == plain.read_name(schema, name)
    }
  }

  heaps[1].set_root(0, heaps[1].link(try heaps[1].root(0), 1))
  for i, schema in schemas { check_name(edit collector, schema, heaps[i]) }
}

// The cells are in a ring, and link both ways. The first root is the player's, which is on a cell,
// and the other two are for boxes.
fn on_a_ring(cells: Size) -> Position {
  ring = List.filled_by(cells, i => node(i % 4, (i + 1) % cells, (i + cells - 1) % cells))
  Position {
    schema: schema_with([Root.fixed] + one_group(2)),
    nodes: ring + [node(0, 0), node(1, 3), node(1, 5)],
    roots: [cells, cells + 1, cells + 2],
  }
}

test "a board is walked over, changed and changed back" (seed: u64) {
  var rng = random.new(seed), collector = Collector()
  position = on_a_ring(rng.between(16, 40))
  var heap = restored(edit collector, position), names = [plain.name(position)].list()
  for _ in 0..60 {
    collector.restore(names[rng.below(names.size)], edit heap)
    objects = reachable(position.schema, heap)
    player = try heap.root(0)
    for _ in 0..rng.between(1, 3) {
      (object, other) = (try rng.choice(objects), try rng.choice(objects))
      match rng.below(10) {
        0 => heap.set_value(object, 0, rng.below(4))
        1 => heap.set_link(object, 2, other)
        2 => heap.set_root(rng.below(3), object)
        3 => heap.set_link(player, 2, heap.add(0))
        else => heap.set_link(player, 1, heap.link(heap.link(player, 1) else other, 1))
      }

      check_name(edit collector, position.schema, heap)
    }

    if rng.chance(0.1) { names.push(collector.collect(heap)) }
  }
}

test "an object beside a board is changed and changed back" {
  var collector = Collector()
  schema = schema_with([:fixed, :fixed])
  position = Position { schema, nodes: chain(20) + [node(0, nothing)], roots: [20, 0] }
  _ = restored(edit collector, position)
  var heap = ObjectHeap(schema)
  collector.restore(plain.name(position), edit heap)
  for score in [1, 0, 2, 0] {
    heap.set_value(try heap.root(0), 0, score)
    check_name(edit collector, schema, heap)
  }
}

// A number that's raised in one word of a name cancels one that's raised in the next.
test "boards with the same hash are told apart" {
  var collector = Collector()
  for _ in 0..4 {
    for (cell, raise) in [(3, 1), (6, 8)] {
      var nodes = chain(20)
      nodes[cell].fields[0] += raise
      _ = restored(edit collector, Position { schema: schema_with([:fixed]), nodes, roots: [0] })
    }
  }
}

test "a search has more boards than are remembered" {
  set_time_limit(120s)
  var collector = Collector()
  position = on_a_ring(100)
  var heap = restored(edit collector, position)
  for count in 0..2500 {
    heap.set_value(try heap.root(0), 0, count)
    name = copy collector.collect(heap)
    for _ in 0..2 {
      heap.set_value(try heap.root(0), 0, -1)
      collector.restore(collector.collect(heap).list(), edit heap)
      collector.restore(name, edit heap)
      expect heap.value(try heap.root(0), 0) == count and collector.collect(heap) == name
    }
  }
}

test "a header of two bytes isn't taken for a header and a link" {
  var collector = Collector()
  schema = Schema { kinds: [[:value], [:link]], roots: [:interchangeable(0), :interchangeable(1)] }
  var heap = ObjectHeap(schema)

  // A chain of 64 objects, and then a root that keeps them all and has the first.
  name = [u8(0)] + List.filled(64, u8(2)) + [0, 0x81, 0x01, 3]
  collector.restore(name, edit heap)
  expect from_heap(schema, heap) == plain.read_name(schema, name)
}
