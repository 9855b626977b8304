import heapname { Collector, Damaged, Field, ObjectHeap, Schema }
import random { Rng }
import sim
import ./model { describe }
import ./positions { NodeCount, RootCount }
import ./positions { from_heap, name_of, random_position, random_roles, to_heap }

test "a name restores to the same position and bytes" (
  seed: u64,
  roots: RootCount,
  size: NodeCount,
) {
  var rng = random.new(seed), collector = Collector()
  roles = random_roles(edit rng, roots)
  var heap = to_heap(random_position(edit rng, roles, 3))

  // The heap and the collector are reused, so anything left from an earlier round would show.
  for _ in 0..4 {
    position = random_position(edit rng, roles, size)
    name = name_of(position)
    collector.restore(name, edit heap)
    restored = from_heap(position.schema, heap)
    expect describe(restored) == describe(position)
    expect heap.object_count() == restored.nodes.size
    expect collector.collect(heap) == name
  }
}

fn sample_schema() -> Schema {
  Schema {
    kinds: [[:value], [:link, :ignored_value, :link, :ignored_link]],
    roots: [:interchangeable(4), :fixed, :interchangeable(4), :interchangeable(9)],
  }
}

// The fixed root has a leaf. One root has a pair, which leads to that leaf and to another. A second
// root has that other leaf, and the last has a pair that leads to itself.
const sample: List<u8> = [1, 0x81, 0x01, 0, 1, 6, 2, 2, 3, 4, 1, 2, 4, 0]

test "a name that was written by hand restores as described" {
  var collector = Collector(), heap = ObjectHeap(sample_schema())
  collector.restore(sample, edit heap)
  pair = try heap.root(2)
  expect heap.object_count() == 4
  expect heap.value(try heap.root(1), 0) == -65 and heap.value(try heap.root(0), 0) == 3
  expect heap.link(pair, 0) == heap.root(1) and heap.link(pair, 2) == heap.root(0)
  expect heap.link(try heap.root(3), 0) == heap.root(3)
  expect collector.collect(heap) == sample
}

test "ignored fields are blank after a restore" {
  var collector = Collector(), heap = ObjectHeap(sample_schema())
  for _ in 0..3 {
    collector.restore(sample, edit heap)
    pair = try heap.root(2)
    expect heap.value(pair, 1) == 0 and heap.link(pair, 3) is none
    heap.set_value(pair, 1, 99)
    heap.set_link(pair, 3, pair)
  }
}

test "a name that's cut short anywhere is refused, and changes nothing" {
  var collector = Collector(), heap = ObjectHeap(sample_schema())
  collector.restore(sample, edit heap)
  for size in 0..sample.size {
    expect collector.restore(sample[..size], edit heap) fails :unreadable_number(_)
    expect collector.collect(heap) == sample
  }
}

test "a failure says where the problem is" {
  var collector = Collector(), heap = ObjectHeap(sample_schema())
  largest = List.filled(9, u8(0xff)) + [1]
  expect collector.restore([3], edit heap) fails :bad_link(0)
  expect collector.restore(largest, edit heap) fails :bad_link(0)
  expect collector.restore(List.filled(11, u8(0xff)), edit heap) fails :unreadable_number(0)
  expect collector.restore(sample + [0], edit heap) fails :trailing_bytes(14)

  // A link to a number that the section didn't keep.
  expect collector.restore([0, 0, 1, 6, 0, 3], edit heap) fails :bad_link(5)

  // Headers that keep more objects than there are, and a second root for a group of one.
  expect collector.restore([1, 6, 2, 0], edit heap) fails :bad_header(2)
  expect collector.restore([u8(0)] + largest, edit heap) fails :bad_header(1)
  expect collector.restore([0, 1, 0, 1, 0], edit heap) fails :bad_header(3)

  // A header that keeps a number which the section before it had dropped.
  expect collector.restore([0, 0, 1, 6, 0, 0, 3, 0], edit heap) fails :bad_header(6)
}

type SmallByte = u8 where it <= 7

test "a damaged name is refused, or gives a sound heap" (changes: List<(u8, SmallByte)>) {
  var collector = Collector(), heap = ObjectHeap(sample_schema()), bytes = copy sample
  for (at, byte) in changes {
    var damaged = copy bytes
    damaged[Int(at) % damaged.size] = byte
    collector.restore(damaged, edit heap) catch _ { continue }
    bytes = damaged

    position = from_heap(sample_schema(), heap)
    expect heap.object_count() == position.nodes.size
    name = copy collector.collect(heap)
    collector.restore(name, edit heap)
    expect describe(from_heap(sample_schema(), heap)) == describe(position)
    expect collector.collect(heap) == name
  }
}

// A board has a link for each of its 1,000 cells. Here each of those claims to be another board.
test "a short damaged name is refused without taking megabytes" {
  schema = Schema { kinds: [List.filled(1000, Field.link), [:value]], roots: [:fixed] }
  var collector = Collector(), heap = ObjectHeap(schema)
  name = List.filled(1001, u8(1))
  memory = sim.bytes_allocated(() => {
    expect collector.restore(name, edit heap) fails :unreadable_number(1001)
  })

  expect memory < 1_000_000
}

// It has a link, and may have thousands of other fields, all of one sort.
fn random_kind(edit rng: Rng) -> List<Field> {
  width = [0, 3, 200, 3000][rng.below(4)]
  List.filled(width, Field.all[rng.below(Field.all.size)]) + [Field.link]
}

// A list that doubles asks for under 32 bytes an item in all, and a byte may add to a few lists.
// The rest is for what a collector makes once.
fn most_memory_to_refuse(name: [u8]) -> Int { 128 * name.size + 50_000 }

test "the memory that it takes to refuse a name depends on its size, and not on the schema" (
  seed: u64,
  roots: RootCount,
) {
  var rng = random.new(seed), collector = Collector()
  kinds = List.filled_by(rng.between(1, 3), _ => random_kind(edit rng))
  schema = Schema { kinds, roots: random_roles(edit rng, roots) }
  var heap = ObjectHeap(schema)

  // Most bytes mention a new object, so that the reading goes a long way before it fails.
  var name = List.filled_by(rng.below(500), _ => {
    u8(if rng.chance(0.99) { rng.between(1, kinds.size) } else { rng.below(256) })
  })

  // No name ends partway through a number.
  name.push(0x80)
  memory = sim.bytes_allocated(() => { expect collector.restore(name, edit heap) fails Damaged })

  expect memory <= most_memory_to_refuse(name)
}
