// Names a position with a million objects and a thousand interchangeable roots. It's built twice,
// at different addresses and with its roots in different orders, and then paired and restored.
import heapname { Collector, ObjectHeap, Ref, Root, Schema }
import random

const root_count = 1000
const chain_length = 1000

// Each root has a chain, and each two chains end at a shared object. Every object links back to
// the start of its chain, and has an ignored field of noise.
fn position(seed: Int) -> ObjectHeap {
  var heap = ObjectHeap(Schema {
    kinds: [[:value, :link, :link, :ignored_value]],
    roots: List.filled(root_count, Root.interchangeable(0)),
  })

  var rng = random.new(seed), roots = List.filled_by(root_count, i => i), unused = List<Ref>()
  for _ in 0..root_count * (chain_length + 1) { unused.push(heap.add(0)) }
  rng.shuffle(edit unused)
  rng.shuffle(edit roots)

  for chain, root in roots {
    objects = unused[chain * chain_length..(chain + 1) * chain_length]
    shared_end = unused[root_count * chain_length + chain / 2]
    heap.set_root(root, objects[0])
    for i, object in objects {
      heap.set_value(object, 0, i * (chain % 3))
      heap.set_link(object, 1, objects.get(i + 1) else shared_end)
      heap.set_link(object, 2, objects[0])
      heap.set_value(object, 3, rng.below(1000))
    }
  }

  heap
}

// Walks down each chain and its partner together.
fn check_pairing(edit collector: Collector, first: ObjectHeap, second: ObjectHeap) {
  partners = collector.pair(first, second) else panic("one position didn't pair up")
  for root in 0..root_count {
    var next = first.root(root), other = second.root(partners.root(root))
    while next is some(object) {
      partner = other else panic("a partner's chain is shorter")
      if partners.object(object) != partner or first.value(object, 0) != second.value(partner, 0) {
        panic("an object of root {root} has the wrong partner")
      }

      (next, other) = (first.link(object, 1), second.link(partner, 1))
    }
  }
}

fn main() {
  var collector = Collector(), heap = position(1)
  name = copy collector.collect(heap)
  if collector.collect(position(2)) != name { panic("one position has two names") }

  check_pairing(edit collector, heap, position(2))
  collector.restore(name, edit heap)
  if heap.object_count() != root_count * chain_length + root_count / 2 {
    panic("the restored heap has {heap.object_count()} objects")
  }

  if collector.collect(heap) != name { panic("the restored heap has another name") }
}
