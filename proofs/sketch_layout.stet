// What a sketch's layout has to say about its schema.
part of heapname

spec fn SketchLayout.fits(self, plan: Plan) -> Bool {
  has_only_below(@loose_roots, @root_count)
    and @root_count == plan.root_groups.size
    and @group_count == plan.groups.size
    and @shapes.size == plan.kinds.size
    and @room == one_byte - 1 - plan.kinds.size
    and (every kind, shape in @shapes {
      shape.fits(plan.kinds[kind]) and shape.field_count <= @most_fields
    })
    and (every root in 0..64 {
      has_bit(@fixed_roots, root) == (root < @root_count and plan.root_groups[root] == no_group)
    })
    and every root, group in plan.root_groups {
      has_bit(@loose_roots, root) == (group != no_group)
        and (group == no_group or @groups[root] == group)
    }
}

spec fn Shape.fits(self, kind: KindLayout) -> Bool {
  @field_count == kind.fields.size
    and @value_count == kind.values.size
    and @link_count == kind.links.size
    and @value_mask
      == if @value_count == 8 { u64.max_value() } else { (u64(1) << (8 * Int(@value_count))) - 1 }
    and (every i, field in kind.values { @value_fields[i] == field })
    and every i, field in kind.links { @link_fields[i] == field }
}
