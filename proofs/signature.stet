// Why a signature stands for just one schema.
part of heapname

spec fn Plan.signature(self) -> List<u8> { encoded(@outline()) }

spec fn Plan.outline(self) -> List<Int> {
  [@root_groups.size] + @root_groups + @kinds.flat_map(kind_outline)
}

spec fn kind_outline(kind: KindLayout) -> List<Int> {
  [kind.fields.size] + kind.fields.map(field => Int(field))
}

// A collector reuses its sketch and its boards for any heap that has the same signature.
proof fn signature_is_unique(a: Plan, b: Plan) {
  require a.is_valid(), b.is_valid(), a.signature() == b.signature()
  claim a == b

  values_are_unique(a.outline(), b.outline())
  count = a.root_groups.size
  prove every root in 0..count {
    a.outline()[1 + root] == a.root_groups[root] and b.outline()[1 + root] == b.root_groups[root]
  }

  kind_outlines_are_unique(a.kinds, b.kinds)
  positions_are_unique(a.fixed_roots, b.fixed_roots, a.root_groups, no_group)
  prove a.groups.size <= b.groups.size

  prove every group in 0..a.groups.size { a.groups[group] == b.groups[group] } by {
    positions_are_unique(a.groups[group], b.groups[group], a.root_groups, group)
  }
}

proof fn values_are_unique(a: [Int], b: [Int]) {
  require encoded(a) == encoded(b)
  claim a == b

  // Both begin with the same values, and then the longer one would have bytes left over.
  size = min(a.size, b.size)
  prove encoded(a) == encoded(a[..size]) + encoded(a[size..])
  prove encoded(b) == encoded(b[..size]) + encoded(b[size..])
  one_run_of_values_begins(encoded(a), a[..size], b[..size])
}

proof fn kind_outlines_are_unique(a: [KindLayout], b: [KindLayout]) {
  require a.flat_map(kind_outline) == b.flat_map(kind_outline)
  claim a == b

  all = a.flat_map(kind_outline)
  if a.size > 0 {
    prove all == kind_outline(a[0]) + a[1..].flat_map(kind_outline)
  }

  if b.size > 0 {
    prove all == kind_outline(b[0]) + b[1..].flat_map(kind_outline)
  }

  if a.size > 0 and b.size > 0 {
    positions_are_unique(a[0].values, b[0].values, a[0].fields, Field.value)
    positions_are_unique(a[0].links, b[0].links, a[0].fields, Field.link)
    kind_outlines_are_unique(a[1..], b[1..])
  }
}

proof fn positions_are_unique<T: Exact + Equal>(a: [Int], b: [Int], items: [T], wanted: T) {
  require are_positions(a, items, wanted), are_positions(b, items, wanted)
  claim a == b
}
