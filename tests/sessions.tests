// Uses one collector as a search would, and compares every answer with the plain version's.
import heapname { Collector, Field, ObjectHeap, Ref, Root, Schema }
import random { Rng }
import sim
import ./model { Node, Position, nothing }
import ./plain
import ./positions { from_heap, random_roles, reachable, to_heap }

// How much the roots of a position share.
type Shape = apart | on_a_board | tangled

// Mostly a small number, and now and then one up to `most`.
fn skewed(edit rng: Rng, usual: Int, most: Int) -> Int {
  rng.between(0, if rng.chance(0.85) { usual } else { most })
}

fn random_schema(edit rng: Rng, shape: Shape) -> Schema {
  var kinds = List.filled_by(1 + skewed(edit rng, 2, 12), _ => {
    var fields = List.filled(skewed(edit rng, 2, 5), Field.value)
    fields.grow_by(skewed(edit rng, 4, 6), :link)
    fields.grow_by(rng.below(2), :ignored_value)
    fields.grow_by(rng.below(2), :ignored_link)
    rng.shuffle(edit fields)
    fields
  })

  if rng.chance(0.05) {
    kinds = List.filled_by(rng.between(40, 140), i => kinds[i % kinds.size])
  }

  if rng.chance(0.05) { kinds[0].grow_by(rng.below(70), sim.one_of(Field.all)) }
  fixed = List.filled(Int(shape is :on_a_board), Root.fixed)
  Schema { kinds, roots: fixed + random_roles(edit rng, skewed(edit rng, 10, 20)) }
}

fn random_value(edit rng: Rng) -> Int {
  if rng.chance(0.97) { return rng.below(2) }
  sim.one_of([-1, 63, 64, -64, -65, 8191, 8192, 1 << 30, Int.min_value(), Int.max_value()])
}

// Adds nodes that link to each other, and less often to any of the first `shared` nodes. Returns
// the first one.
fn add_nodes(edit rng: Rng, edit position: Position, count: Int, shared: Int) -> Int {
  first = position.nodes.size
  is_uniform = rng.chance(0.5)
  for i in 0..count {
    kind = if is_uniform { 0 } else { rng.below(position.schema.kinds.size) }
    fields = position.schema.kinds[kind].map(field => {
      if not field.is_link() { return random_value(edit rng) }
      match rng.below(8) {
        0..=2 if i + 1 < count => first + i + 1
        3 | 4 => first + rng.below(count)
        5 | 6 => rng.below(shared + 1) - 1
        else => nothing
      }
    })

    position.nodes.push(Node { kind, fields })
  }

  if count == 0 { rng.below(shared + 1) - 1 } else { first }
}

fn random_start(edit rng: Rng, schema: Schema, shape: Shape) -> Position {
  var position = Position { schema, nodes: [], roots: [] }
  board_size = if shape is :apart { 0 } else { skewed(edit rng, 70, 200) }
  board = add_nodes(edit rng, edit position, board_size, 0)
  piece_size = skewed(edit rng, 4, 16)
  for i in 0..schema.roots.size {
    if i == 0 and shape is :on_a_board {
      position.roots.push(board)
    } else {
      shared = if shape is :tangled { position.nodes.size } else { board_size }
      root = add_nodes(edit rng, edit position, rng.between(0, piece_size), shared)
      position.roots.push(root)
    }
  }

  position
}

// A change to a heap, or the change that undoes one.
type Change = root(Int, Ref?) | link(Ref, Int, Ref?) | value(Ref, Int, Int)

fn apply(edit heap: ObjectHeap, change: Change) -> Change {
  inverse: Change = match change {
    :root(root, _) => :root(root, heap.root(root))
    :link(object, field, _) => :link(object, field, heap.link(object, field))
    :value(object, field, _) => :value(object, field, heap.value(object, field))
  }

  match change {
    :root(root, target) => heap.set_root(root, target)
    :link(object, field, target) => heap.set_link(object, field, target)
    :value(object, field, value) => heap.set_value(object, field, value)
  }

  inverse
}

// Objects near the first root are chosen most often, as a player's would be.
fn pick(edit rng: Rng, objects: [Ref]) -> Ref? {
  rng.choice(if rng.chance(0.5) { objects.first_items(4) } else { objects })
}

// Returns a new object, which is usually a copy of another.
fn add_object(edit rng: Rng, schema: Schema, edit heap: ObjectHeap, model: Ref?) -> Ref {
  original = model else return heap.add(rng.below(schema.kinds.size))
  object = heap.add(heap.kind(original))
  for i, field in schema.kinds[heap.kind(object)] {
    if field.is_link() {
      heap.set_link(object, i, heap.link(original, i))
    } else {
      heap.set_value(object, i, heap.value(original, i))
    }
  }

  object
}

fn random_change(edit rng: Rng, schema: Schema, edit heap: ObjectHeap) -> Change? {
  objects = reachable(schema, heap)
  var target = if rng.chance(0.15) { none } else { pick(edit rng, objects) }
  if rng.chance(0.3) { target = add_object(edit rng, schema, edit heap, target) }
  if not schema.roots.is_empty() and rng.chance(0.4) {
    return :root(if rng.chance(0.4) { 0 } else { rng.below(schema.roots.size) }, target)
  }

  object = try pick(edit rng, objects)
  fields = schema.kinds[heap.kind(object)]
  if fields.is_empty() { return none }
  field = rng.below(fields.size)
  if fields[field].is_link() { return :link(object, field, target) }
  :value(object, field, random_value(edit rng))
}

// Changes, adds or removes a byte, or writes a number with more bytes than it needs.
fn damage(edit rng: Rng, take name: List<u8>) -> List<u8> {
  if name.is_empty() { return [0] }
  at = rng.below(name.size)
  match rng.below(4) {
    0 => name[at] = u8(skewed(edit rng, 8, 255))
    1 => name.insert(at, u8(rng.below(4)))
    2 => name.remove(at)
    else => name.replace_range(at, at + 1, [name[at] | 0x80, 0])
  }

  name
}

// Returns whether the name was accepted.
fn check_restore(
  edit collector: Collector,
  schema: Schema,
  name: [u8],
  edit heap: ObjectHeap,
) -> Bool {
  before = from_heap(schema, heap)
  collector.restore(name, edit heap) catch actual {
    _ = plain.read_name(schema, name) catch expected {
      expect actual == expected and from_heap(schema, heap) == before
      return false
    }

    panic("a readable name was refused")
  }

  expected = plain.read_name(schema, name) catch _ { panic("an unreadable name was accepted") }
  expect from_heap(schema, heap) == from_heap(schema, to_heap(expected))
  expect heap.object_count() == expected.nodes.size
  true
}

// One heap of a session, with the names that it has had and the way back to the last one restored.
type Game { schema: Schema, heap: ObjectHeap, names: List<List<u8>>, undo: List<Change> }

fn Game.new(edit rng: Rng) -> Game {
  shape = sim.one_of(Shape.all)
  schema = random_schema(edit rng, shape)
  start = random_start(edit rng, schema, shape)
  Game { schema, heap: to_heap(start), names: [plain.name(start)], undo: [] }
}

fn Game.restore(edit self, edit collector: Collector, name: [u8]) {
  if check_restore(edit collector, @schema, name, edit @heap) { @undo.clear() }
}

fn Game.step(edit self, edit rng: Rng, edit collector: Collector) {
  earlier = copy @names[if rng.chance(0.5) { 0 } else { rng.below(@names.size) }]
  match rng.below(16) {
    0..=3 => @restore(edit collector, earlier)
    4 => @restore(edit collector, damage(edit rng, earlier))
    5..=7 => while @undo.pop() is some(change) { _ = apply(edit @heap, change) }
    8 => for _ in 0..skewed(edit rng, 3, 300) { _ = @heap.add(0) }
    else => {}
  }

  for _ in 0..skewed(edit rng, 2, 12) {
    change = random_change(edit rng, @schema, edit @heap) else continue
    @undo.push(apply(edit @heap, change))
  }

  name = plain.name(from_heap(@schema, @heap))
  expect collector.collect(@heap) == name
  @names.push(name)
}

test "every name and every restore is the same as the plain version's" (seed: u64) {
  set_time_limit(120s)
  var rng = random.new(seed), collector = Collector()
  var games = List.filled_by(rng.between(1, 2), _ => Game(edit rng))
  for _ in 0..60 {
    // A copy of a heap goes its own way from here on.
    which = rng.below(games.size)
    if rng.chance(0.02) { games.push(games[which]) }
    games[which].step(edit rng, edit collector)
  }
}
