// A compact copy of a small heap, in which a link is one byte and the values are already encoded.
//
// Most puzzles' heaps are small enough to sketch. The sizes here aren't limits on a heap, since the
// general code handles any that doesn't fit, and gives the same answers.
part of heapname

// A number below this takes one byte in a name.
const one_byte = 0x80

const max_roots = 32
const max_fields = 255
const max_links = 8
const max_value_bytes = 8
const max_node_bytes = max_links + max_value_bytes
const max_name_size = one_byte * max_node_bytes + 2 * max_roots

// An object's place in a sketch, or 0 for none. A restored object's id is its index in the heap.
type Id = u8 where it < one_byte

type LinkCount = u8 where it <= max_links
type ValueSize = u8 where it <= max_value_bytes

type Node {
  values: u64 = 0,  // Their bytes, with the first one lowest.
  links: u64 = 0,   // The same for their ids.
  value_size: ValueSize = 0,
  size: u8 = 0,  // The values' bytes, and one for each link.
}

inline fn Node.link(self, i: Int) -> Id { u8.wrap(@links >> (8 * i)) & 0x7f }

// For each id, the byte that stands for it in a link. An object that hasn't been mentioned yet has
// the byte for its first mention, with the `unmentioned` bit set.
type Codes = [u8; one_byte]

const unmentioned: u8 = 0x80

fn kind_of(first_code: u8) -> Int { Int(first_code & ~unmentioned) - 1 }

type Sketch {
  // The name that was read.
  name: [u8; max_name_size] = [0; max_name_size],
  name_size: Size = 0,

  nodes: [Node; one_byte] = [Node {}; one_byte],
  first_codes: Codes = [0; one_byte],
  roots: [Id; max_roots] = [0; max_roots],
  last_id: Id = 0,

  // What a restore puts in the heap. The words after `word_count` are all 0.
  objects: [Object; one_byte] = [placeholder; one_byte],
  words: List<Int> = [],
  word_count: Size = 0,
}

// A kind's layout, without any pointers to follow. The lists of fields are padded with the position
// just after the object, where a 0 can be stored harmlessly.
type Shape {
  value_fields: [u8; max_value_bytes],
  link_fields: [u8; max_links],
  value_count: ValueSize,
  link_count: LinkCount,
  field_count: u8,

  // These keep a byte for each value or link.
  value_mask: u64,
  link_mask: u64,
}

// A branch on an object's kind is often mispredicted. So the inner loops treat every object of a
// schema as having this many links, of which any extra are empty.
type Width = one | two | three | four | eight

table width_for(most_links: LinkCount) -> Width {
  0..=1 => :one
  2     => :two
  3     => :three
  4     => :four
  else  => :eight
}

// What a sketch needs to know about a schema.
type SketchLayout {
  shapes: List<Shape>,
  room: Id,  // How many objects can have numbers of one byte.
  width: Width,
  most_values: ValueSize,
  most_fields: u8,
}

// Returns none if no heap of this schema can be sketched.
fn SketchLayout.of(kinds: [KindLayout], root_count: Size) -> SketchLayout? {
  if kinds.size >= one_byte or root_count > max_roots { return none }

  var shapes = List<Shape>()
  for kind in kinds { shapes.push(try Shape.of(kind)) }
  SketchLayout {
    shapes,
    room: u8(one_byte - 1 - kinds.size),
    width: width_for(shapes.map(shape => shape.link_count).max() else 0),
    most_values: shapes.map(shape => shape.value_count).max() else 0,
    most_fields: shapes.map(shape => shape.field_count).max() else 0,
  }
}

fn Shape.of(kind: KindLayout) -> Shape? {
  KindLayout { fields, values, links } = kind
  if fields.size > max_fields or values.size > max_value_bytes or links.size > max_links {
    return none
  }

  var shape = Shape {
    value_fields: [u8(fields.size); max_value_bytes],
    link_fields: [u8(fields.size); max_links],
    value_count: u8(values.size),
    link_count: u8(links.size),
    field_count: u8(fields.size),
    value_mask: low_bytes(values.size),
    link_mask: low_bytes(links.size),
  }

  for i, field in values { shape.value_fields[i] = u8(field) }
  for i, field in links { shape.link_fields[i] = u8(field) }
  shape
}

fn low_bytes(count: Int) -> u64 {
  if count == 8 { u64.max_value() } else { (u64(1) << (8 * count)) - 1 }
}

// Replaces the heap's contents with the position that was read.
fn Sketch.fill_heap(self, edit heap: ObjectHeap) {
  heap.objects.clear()
  heap.objects.extend(@objects[..Int(@last_id) + 1])
  heap.words.clear()
  heap.words.extend(@words[..@word_count])
  for root in 0..heap.roots.size { heap.roots[root] = @roots[root] }
}
