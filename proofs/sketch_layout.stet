// What a sketch's layout has to say about its schema, and why a signature stands for just one.
part of heapname

spec fn SketchLayout.fits(self, plan: Plan) -> Bool {
  @signature == plan.signature()
    and has_only_below(@loose_roots, @root_count)
    and @root_count == plan.root_groups.size
    and @group_count == plan.groups.size
    and @shapes.size == plan.kinds.size
    and @room == one_byte - 1 - plan.kinds.size
    and (every kind, shape in @shapes {
      shape.fits(plan.kinds[kind]) and shape.field_count <= @most_fields
    })
    and (every root in 0..64 {
      has_bit(@fixed_roots, root) == (root < @root_count and plan.root_groups[root] == no_group)
    })
    and every root, group in plan.root_groups {
      has_bit(@loose_roots, root) == (group != no_group)
        and (group == no_group or @groups[root] == group)
    }
}

spec fn Shape.fits(self, kind: KindLayout) -> Bool {
  @field_count == kind.fields.size
    and @value_count == kind.values.size
    and @link_count == kind.links.size
    and @value_mask
      == if @value_count == 8 { u64.max_value() } else { (u64(1) << (8 * Int(@value_count))) - 1 }
    and (every i, field in kind.values { @value_fields[i] == field })
    and every i, field in kind.links { @link_fields[i] == field }
}

spec fn Plan.signature(self) -> List<Int> {
  [@root_groups.size] + @root_groups.map(group => 1 + group) + @kinds.flat_map(kind_signature)
}

spec fn kind_signature(kind: KindLayout) -> List<Int> {
  [kind.fields.size] + kind.fields.map(field => Int(field))
}

// A collector reuses its sketch and its boards for any heap that has the same signature.
proof fn signature_is_unique(a: Plan, b: Plan) {
  require a.is_valid(), b.is_valid(), a.signature() == b.signature()
  claim a == b

  count = a.root_groups.size
  prove every root in 0..count {
    a.signature()[1 + root] == 1 + a.root_groups[root]
      and b.signature()[1 + root] == 1 + b.root_groups[root]
  }

  kind_signatures_are_unique(a.kinds, b.kinds)
  positions_are_unique(a.fixed_roots, b.fixed_roots, a.root_groups, no_group)
  prove a.groups.size <= b.groups.size

  prove every group in 0..a.groups.size { a.groups[group] == b.groups[group] } by {
    positions_are_unique(a.groups[group], b.groups[group], a.root_groups, group)
  }
}

proof fn kind_signatures_are_unique(a: [KindLayout], b: [KindLayout]) {
  require a.flat_map(kind_signature) == b.flat_map(kind_signature)
  claim a == b

  all = a.flat_map(kind_signature)
  if a.size > 0 {
    prove all == kind_signature(a[0]) + a[1..].flat_map(kind_signature)
  }

  if b.size > 0 {
    prove all == kind_signature(b[0]) + b[1..].flat_map(kind_signature)
  }

  if a.size > 0 and b.size > 0 {
    positions_are_unique(a[0].values, b[0].values, a[0].fields, Field.value)
    positions_are_unique(a[0].links, b[0].links, a[0].fields, Field.link)
    kind_signatures_are_unique(a[1..], b[1..])
  }
}

proof fn positions_are_unique<T: Exact + Equal>(a: [Int], b: [Int], items: [T], wanted: T) {
  require are_positions(a, items, wanted), are_positions(b, items, wanted)
  claim a == b
}
