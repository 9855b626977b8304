// A compact copy of a small heap, in which a link is one byte and the values are already encoded.
//
// Most puzzles' heaps are small enough to sketch. The sizes here aren't limits on a heap, since the
// general code handles any that doesn't fit, and gives the same answers.
part of heapname

// A number below this takes one byte in a name.
const one_byte = 0x80

const max_roots = 32
const max_fields = 255
const max_links = 8
const max_value_bytes = 8
const max_node_bytes = max_links + max_value_bytes
const max_name_size = one_byte * max_node_bytes + 2 * max_roots

// An object's place in a sketch, or 0 for none. A restored object's id is its index in the heap.
type Id = u8 where it < one_byte

type LinkCount = u8 where it <= max_links
type ValueSize = u8 where it <= max_value_bytes

type Node {
  values: u64 = 0,  // Their bytes, with the first one lowest.
  links: u64 = 0,   // The same for their ids.
  targets: IdSet = 0,

  // The restored sections that a change to it would spoil, which is all of them for a fixed object.
  sections: RootSet = 0,
  value_size: ValueSize = 0,
  link_count: LinkCount = 0,
}
  claim are_targets(@targets, @links, @link_count)

inline fn Node.link(self, i: Int) -> Id {
  claim if 0 <= i < max_links { result == byte_of(@links, i) % one_byte }

  first_link(@links >> (8 * i))
}

inline fn first_link(links: u64) -> Id { u8(links & 0x7f) }

// For each id, the byte that stands for it in a link. An object that hasn't been mentioned yet has
// the byte for its first mention, with the `unmentioned` bit set.
type Codes = [u8; one_byte]

const unmentioned: u8 = 0x80

fn kind_of(first_code: u8) -> Int { Int(first_code & ~unmentioned) - 1 }

type Sketch {
  // The name that was read, and its layout's signature. If there's none, `last_restored` is 0.
  signature: List<u8> = [],
  name: [u8; max_name_size] = [0; max_name_size],
  name_size: Size = 0,
  restored_roots: [Id; max_roots] = [0; max_roots],
  sections: [Span; max_roots] = [Span {}; max_roots],
  last_restored: Id = 0,
  numbered: [Id; one_byte] = [0; one_byte],  // While reading, the object that each code stands for.
  was_apart: Bool = true,                    // Whether no section kept another's objects.

  // The heap as it was last seen.
  nodes: [Node; one_byte] = [Node {}; one_byte],
  first_codes: Codes = [0; one_byte],
  roots: [Id; max_roots] = [0; max_roots],
  last_id: Id = 0,
  touched_roots: RootSet = 0,  // Those whose restored sections may be out of date.

  // The restored objects that have changed, and their nodes as they were read.
  changed: [Id; one_byte] = [0; one_byte],
  saved_nodes: [Node; one_byte] = [Node {}; one_byte],
  changed_count: Int where 0 <= it <= one_byte = 0,

  // The index in the heap of each new object's id, and the id of each index. An id counts only if
  // the two agree, so neither has to be cleared.
  sources: [Size; one_byte] = [0; one_byte],
  ids: List<Id> = [],

  // The schema that has that signature, and what `parse` has made of the name.
  plan: ProofOnly<Plan> =
    proof_only(Plan { kinds: [], fixed_roots: [], groups: [], root_groups: [] }),
  reading: ProofOnly<Reading> = proof_only(Reading { groups: [] }),
  history: ProofOnly<History> = proof_only(History { fixed: Reading { groups: [] }, visits: [] }),
}
  claim @nodes[0] == Node {}
    and @numbered[0] == 0
    and @first_codes[0] == 0
    and @name_size <= max_name_size

// A kind's layout, without any pointers to follow.
type Shape {
  value_fields: [u8; max_value_bytes],
  link_fields: [u8; max_links],
  value_count: ValueSize,
  link_count: LinkCount,
  field_count: u8,
  value_mask: u64,  // This keeps a byte for each value.
}

// What a sketch needs to know about a schema.
type SketchLayout {
  root_count: Int where 0 <= it <= max_roots,
  fixed_roots: RootSet,
  loose_roots: RootSet,  // Those that are interchangeable.
  groups: [u8; max_roots],
  group_count: u8,
  shapes: List<Shape>,
  room: Id,  // How many objects can have numbers of one byte.
  most_fields: u8,
}

// Returns none if no heap of this schema can be sketched.
fn SketchLayout.of(
  kinds: [KindLayout],
  root_groups: [Int],
  group_count: Size,
  plan: ProofOnly<Plan>,
) -> SketchLayout? {
  proved require plan.is_valid() and plan.kinds == kinds and plan.root_groups == root_groups
  proved require plan.groups.size == group_count
  claim if result is some(small) { small.fits(plan) }

  root_count = root_groups.size
  if kinds.size >= one_byte or root_count > max_roots { return none }

  var shapes = List<Shape>()
  for done, kind in kinds {
    invariant shapes.size == done and every i, shape in shapes { shape.fits(kinds[i]) }

    shapes.push(try Shape.of(kind))
  }

  var loose_roots: RootSet = 0, groups = [u8(0); max_roots]
  for root, group in root_groups {
    invariant has_only_below(loose_roots, root) and every other, its_group in root_groups[..root] {
      has_bit(loose_roots, other) == (its_group != no_group)
        and (its_group == no_group or groups[other] == its_group)
    }

    if group != no_group {
      loose_roots |= u32(1) << root
      groups[root] = u8(group)
    }
  }

  SketchLayout {
    root_count,
    fixed_roots: u32((1 << root_count) - 1) & ~loose_roots,
    loose_roots,
    groups,
    group_count: u8(group_count),
    shapes,
    room: u8(one_byte - 1 - kinds.size),
    most_fields: shapes.map(shape => shape.field_count).max() else 0,
  }
}

fn Shape.of(kind: KindLayout) -> Shape? {
  claim if result is some(shape) { shape.fits(kind) }

  KindLayout { fields, values, links } = kind
  if fields.size > max_fields or values.size > max_value_bytes or links.size > max_links {
    return none
  }

  var shape = Shape {
    value_fields: [0; max_value_bytes],
    link_fields: [0; max_links],
    value_count: u8(values.size),
    link_count: u8(links.size),
    field_count: u8(fields.size),
    value_mask: low_bytes(u8(values.size)),
  }

  for i, field in values { shape.value_fields[i] = u8(field) }
  for i, field in links { shape.link_fields[i] = u8(field) }
  shape
}

fn low_bytes(count: ValueSize) -> u64 {
  if count == 8 { u64.max_value() } else { (u64(1) << (8 * Int(count))) - 1 }
}
