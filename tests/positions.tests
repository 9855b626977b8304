// Makes the model's positions, and turns them into real heaps.
import heapname { Collector, Field, ObjectHeap, Ref, Root, Schema }
import random { Rng }
import ../bench/look_alikes { one_group }
import ./model { Node, Position, nothing }

pub fn to_heap(position: Position) -> ObjectHeap {
  var heap = ObjectHeap(position.schema)
  build(position, edit heap)
  heap
}

// Whatever was in the heap becomes garbage.
pub fn build(position: Position, edit heap: ObjectHeap) {
  var refs = List<Ref>()
  for node in position.nodes { refs.push(heap.add(node.kind)) }
  for at, node in position.nodes {
    for i, field in position.schema.kinds[node.kind] {
      if field.is_link() {
        heap.set_link(refs[at], i, ref_at(refs, node.fields[i]))
      } else {
        heap.set_value(refs[at], i, node.fields[i])
      }
    }
  }

  for i, root in position.roots { heap.set_root(i, ref_at(refs, root)) }
}

fn ref_at(refs: [Ref], index: Int) -> Ref? {
  if index == nothing { none } else { refs[index] }
}

// Reads back the part of a heap that its roots lead to.
pub fn from_heap(schema: Schema, heap: ObjectHeap) -> Position {
  var refs = List<Ref>()
  read_back(schema, heap, edit refs)
}

// The objects that a heap's roots lead to, even through ignored links.
pub fn reachable(schema: Schema, heap: ObjectHeap) -> List<Ref> {
  var refs = List<Ref>()
  _ = read_back(schema, heap, edit refs)
  refs
}

fn read_back(schema: Schema, heap: ObjectHeap, edit refs: List<Ref>) -> Position {
  var nodes = List<Node>()
  roots = List.filled_by(schema.roots.size, i => index_of(edit refs, heap.root(i)))
  while nodes.size < refs.size {
    object = refs[nodes.size]
    kind = heap.kind(object)
    fields = List.filled_by(schema.kinds[kind].size, i => {
      if schema.kinds[kind][i].is_link() {
        index_of(edit refs, heap.link(object, i))
      } else {
        heap.value(object, i)
      }
    })

    nodes.push(Node { kind, fields })
  }

  Position { schema, nodes, roots }
}

fn index_of(edit refs: List<Ref>, link: Ref?) -> Int {
  object = link else return nothing
  if refs.find(object) is some(index) { return index }
  refs.push(object)
  refs.size - 1
}

// A heap that has been restored is named by other code, so this checks that both agree.
pub fn name_of(position: Position) -> List<u8> {
  var collector = Collector(), heap = to_heap(position)
  name = copy collector.collect(heap)
  collector.restore(name, edit heap) catch e { panic("a name was refused: {e}") }
  expect collector.collect(heap) == name
  build(position, edit heap)
  expect collector.collect(heap) == name
  name
}

// The first two kinds differ only in their number.
const mixed_kinds: List<List<Field>> = [
  [],
  [],
  [:link],
  [:link, :link],
  [:link, :value, :ignored_link, :link, :ignored_value],
  [:value, :value, :value, :value, :value, :value, :value, :value, :link],
]

// Sizes for a random position. The model tries every order of the roots, so there can't be many.
pub type RootCount = Int where 0 <= it <= 5
pub type NodeCount = Int where 0 <= it <= 12

pub fn random_roles(edit rng: Rng, count: Size) -> List<Root> {
  roles: List<Root> = [:interchangeable(7), :interchangeable(-1), :fixed]
  variety = rng.between(1, roles.size)
  List.filled_by(count, _ => roles[rng.below(variety)])
}

// Each position draws from just a few kinds and values, so that its objects often look alike.
pub fn random_position(edit rng: Rng, roots: [Root], size: Size) -> Position {
  kinds = [rng.below(mixed_kinds.size), rng.below(mixed_kinds.size), 3]
  values = rng.sample([0, 1, -1, 64, Int.min_value(), Int.max_value()], rng.between(1, 2))
  var nodes = List<Node>()
  for _ in 0..size {
    kind = kinds[rng.below(kinds.size)]
    fields = mixed_kinds[kind].map(field => {
      if field.is_link() { random_link(edit rng, size) } else { values[rng.below(values.size)] }
    })

    nodes.push(Node { kind, fields })
  }

  Position {
    schema: Schema { kinds: mixed_kinds, roots },
    nodes,
    roots: roots.map(_ => rng.below(size + 1) - 1),
  }
}

fn random_link(edit rng: Rng, size: Size) -> Int {
  if rng.chance(0.3) { nothing } else { rng.below(size) }
}

// Changes all that shouldn't matter: addresses, garbage, ignored fields and the order of roots.
pub fn disguise(edit rng: Rng, position: Position) -> Position {
  size = position.nodes.size + rng.below(4)
  var addresses = List.filled_by(size, i => i)
  rng.shuffle(edit addresses)

  garbage = Node { kind: 0, fields: position.schema.kinds[0].map(_ => 0) }
  var nodes = List.filled(size, garbage)
  for at, node in position.nodes {
    var fields = List<Int>()
    for i, field in position.schema.kinds[node.kind] {
      fields.push(match field {
        :value => node.fields[i]
        :link => moved(addresses, node.fields[i])
        :ignored_value => rng.below(1000)
        :ignored_link => random_link(edit rng, size)
      })
    }

    nodes[addresses[at]] = Node { kind: node.kind, fields }
  }

  var roots = position.roots.map(root => moved(addresses, root))
  for i, role in position.schema.roots {
    if role is :fixed { continue }
    peers = List.filled_by(i + 1, j => j).filter(j => position.schema.roots[j] == role)
    roots.swap(i, peers[rng.below(peers.size)])
  }

  Position { ..position, nodes, roots }
}

fn moved(addresses: [Int], link: Int) -> Int {
  if link == nothing { nothing } else { addresses[link] }
}

// Changes one root or field, which may or may not matter.
pub fn mutate(edit rng: Rng, take position: Position) -> Position {
  size = position.nodes.size
  if size == 0 { return position }

  edit node = position.nodes[rng.below(size)]
  if not node.fields.is_empty() and rng.chance(0.7) {
    node.fields[rng.below(node.fields.size)] = random_link(edit rng, size)
  } else if not position.roots.is_empty() {
    position.roots[rng.below(position.roots.size)] = random_link(edit rng, size)
  }

  position
}

// The roots look alike, and differ mostly in what they share. They're pieces on a board, or
// versions of one structure that have copied some of it.
pub fn random_look_alikes(edit rng: Rng, root_count: Size) -> Position {
  roots = one_group(root_count)
  schema = Schema { kinds: [[:value, :link, :link]], roots }
  var position = Position { schema, nodes: [], roots: [] }
  if rng.chance(0.5) {
    add_pieces(edit rng, edit position)
  } else {
    add_versions(edit rng, edit position)
  }

  position
}

fn add_node(edit position: Position, value: Int, left: Int = nothing, right: Int = nothing) -> Int {
  position.nodes.push(Node { kind: 0, fields: [value, left, right] })
  position.nodes.size - 1
}

// Each piece is on one or two cells, or waits at the head of a list of them all. Cells and pieces
// have up to two colors, and there may be a second list, in the opposite order.
fn add_pieces(edit rng: Rng, edit position: Position) {
  (cell_colors, piece_colors) = (rng.between(1, 2), rng.between(1, 2))
  var cells =
    List.filled_by(rng.between(8, 24), _ => add_node(edit position, rng.below(cell_colors)))
  var heads = List<Int>()
  for _ in 0..rng.between(1, 2) {
    var head = nothing
    for cell in cells { head = add_node(edit position, 2, cell, head) }
    heads.push(head)
    cells.reverse()
  }

  (count, are_wide) = (position.schema.roots.size, rng.chance(0.3))
  placed = rng.between(0, count)
  for root in 0..count {
    place = if root < placed { cells[rng.below(cells.size)] } else { heads[root % heads.size] }
    other = if root < placed and are_wide { cells[rng.below(cells.size)] } else { nothing }
    position.roots.push(add_node(edit position, 3 + rng.below(piece_colors), place, other))
  }
}

// The first is a stack. Each later one shares the bottom of an earlier one, and copies the rest.
fn add_versions(edit rng: Rng, edit position: Position) {
  (height, sources) = (rng.between(2, 24), rng.between(1, 12))
  var versions = List<List<Int>>()
  for _ in position.schema.roots {
    earlier = rng.choice(versions.first_items(sources)) else []
    var version = copy earlier.first_items(rng.between(1, height))
    for level in version.size..height {
      version.push(add_node(edit position, level % 5, version.last() else nothing))
    }

    position.roots.push(version[height - 1])
    versions.push(version)
  }
}
