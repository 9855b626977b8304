import heapname { Collector, ObjectHeap, Partners, PositionLog, Ref, Schema, WrongSchema }
import random
import sim
import ../bench/look_alikes { one_group }
import ./graphs { VertexCount, graph, random_regular_edges }
import ./model { Node, Position, describe }
import ./positions { NodeCount, RootCount }
import ./positions { disguise, mutate, random_position, random_roles, reachable, to_heap }
import ./tubes { balls_in, tubes, tubes_schema }

fn pair(first: ObjectHeap, second: ObjectHeap) -> Partners? {
  var collector = Collector()
  collector.pair(first, second)
}

fn partners_of(first: ObjectHeap, second: ObjectHeap) -> Partners {
  pair(first, second) else panic("the heaps should be one position")
}

test "tubes are paired with the tubes that have the same balls" {
  var first = tubes([[2], [], [1]])
  second = tubes([[], [1], [2]])
  garbage = first.add(0)
  partners = partners_of(first, second)
  expect List.filled_by(3, root => partners.root(root)) == [2, 0, 1]
  expect partners.object(balls_in(first, 0)[0]) == second.root(2)
  expect partners.object(balls_in(first, 2)[0]) == second.root(1)
  expect partners.object(garbage) is none
  expect pair(first, tubes([[2], [], [2]])) is none
}

test "heaps of different schemas are refused, but the labels of groups make no difference" {
  empty = ObjectHeap(tubes_schema(3))
  expect pair(empty, ObjectHeap(tubes_schema(4))) fails WrongSchema {}
  expect pair(empty, ObjectHeap(tubes_schema(3, group: 5))) is not none

  // These two have one name, since only an ignored field differs.
  noted = Schema { ..tubes_schema(3), kinds: [[:value, :link, :ignored_link]] }
  expect pair(empty, ObjectHeap(noted)) fails WrongSchema {}
}

test "garbage adds nothing to what a pairing takes" {
  var collector = Collector(), heap = tubes([[2], [], [1]])
  for _ in 0..10_000 { _ = heap.add(0) }
  _ = collector.collect(heap)
  expect sim.bytes_allocated(() => _ = collector.pair(heap, heap)) <= 2000
}

// Each root leads to an object of kind 1, which links to the node that's given for it. The nodes
// after those are hubs.
fn linked_to(targets: [Int]) -> Position {
  roots = one_group(targets.size)
  hub = Node { kind: 0, fields: [] }
  Position {
    schema: Schema { kinds: [[], [:link]], roots },
    nodes: targets.map(target => Node { kind: 1, fields: [target] }) + List.filled(4, hub),
    roots: List.filled_by(targets.size, root => root),
  }
}

test "roots that share a hub are paired with roots that share one" {
  (first, second) = (to_heap(linked_to([4, 4, 5, 5])), to_heap(linked_to([4, 5, 4, 5])))
  partners = partners_of(first, second)
  expect [partners.root(0), partners.root(1)].sorted() is [0, 2] | [1, 3]

  apart = to_heap(linked_to([4, 5, 6, 7]))
  expect pair(first, apart) is none and pair(apart, second) is none
  var log = PositionLog(linked_to([4, 4, 5, 5]).schema)
  expect [first, second, apart].map(heap => log.enter_start(heap).number) == [0, 0, 1]
}

test "a ring of twelve equal objects is paired in its order" {
  first = to_heap(linked_to(List.filled_by(12, i => (i + 1) % 12)))
  second = to_heap(linked_to(List.filled_by(12, i => (i + 5) % 12)))
  partners = partners_of(first, second)
  for i in 0..12 { expect partners.root(i) == (partners.root(0) + 5 * i) % 12 }
}

fn check_targets(first: Ref?, second: Ref?, partners: Partners) {
  expect (first is none) == (second is none)
  if first is some(object) { expect partners.object(object) == second }
}

// Checks every rule about partners, through the heaps' getters.
fn check_partners(schema: Schema, first: ObjectHeap, second: ObjectHeap, partners: Partners) {
  roots = List.filled_by(schema.roots.size, root => partners.root(root))
  expect Set.of(roots).size == roots.size
  var live = List.filled_by(roots.size, root => first.root(root)).filter_map(target => target)
  for root, role in schema.roots {
    expect if role is :fixed { roots[root] == root } else { schema.roots[roots[root]] == role }
    check_targets(first.root(root), second.root(roots[root]), partners)
  }

  var next = 0
  while next < live.size {
    object = live[next]
    partner = partners.object(object) else panic("a reachable object has no partner")
    expect first.kind(object) == second.kind(partner)
    for i, field in schema.kinds[first.kind(object)] {
      if field is :value { expect first.value(object, i) == second.value(partner, i) }
      if field is not :link { continue }
      check_targets(first.link(object, i), second.link(partner, i), partners)
      if first.link(object, i) is some(target) { live.push_unique(target) }
    }

    next += 1
  }

  for a in reachable(schema, first) {
    expect (partners.object(a) is not none) == live.has(a)
    for b in live {
      expect (partners.object(a) == partners.object(b)) == (a == b)
    }
  }
}

test "heaps pair up exactly when the model says so" (seed: u64, roots: RootCount, size: NodeCount) {
  var rng = random.new(seed), collector = Collector()
  position = random_position(edit rng, random_roles(edit rng, roots), size)
  var first = to_heap(disguise(edit rng, position))
  for round in 0..6 {
    other = disguise(edit rng, if round % 2 == 0 { position } else { mutate(edit rng, position) })
    second = to_heap(other)
    result = collector.pair(first, second)
    expect (result is not none) == (describe(other) == describe(position))
    if result is some(partners) {
      check_partners(position.schema, first, second, partners)

      // A new collector gives the same pairing.
      fresh = partners_of(first, second)
      for root in 0..roots { expect fresh.root(root) == partners.root(root) }
    }

    // The last rounds begin from a restored heap.
    if round == 2 { collector.restore(copy collector.collect(first), edit first) }
  }
}

test "roots that only a search can tell apart are paired" (seed: u64, vertices: VertexCount) {
  var rng = random.new(seed)
  regular = graph(vertices, random_regular_edges(edit rng, vertices), empty_roots: 2)
  (first, second) = (to_heap(disguise(edit rng, regular)), to_heap(disguise(edit rng, regular)))
  check_partners(regular.schema, first, second, partners_of(first, second))
}

type Dozen = Int where 0 <= it <= 12
type LargerCount = Int where 0 <= it <= 40

// These have too many orders for the model. Their clusters break up into smaller ones at many
// levels.
test "a dozen roots are paired, however they share" (seed: u64, roots: Dozen, size: LargerCount) {
  var rng = random.new(seed)
  position = random_position(edit rng, random_roles(edit rng, roots), size)
  (first, second) = (to_heap(disguise(edit rng, position)), to_heap(disguise(edit rng, position)))
  check_partners(position.schema, first, second, partners_of(first, second))
}
