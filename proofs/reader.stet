// What both readers keep true as they go.
part of heapname

// Every kind is in the schema, and every link leads to an object that has been mentioned.
spec fn Reading.is_valid(self, plan: Plan) -> Bool {
  1 <= @items.size <= @kinds.size <= @at + 1
    and @items[0] == Item {}
    and @numbered.size < @kinds.size
    and (every i in 1..@kinds.size { 0 <= @kinds[i] < plan.kinds.size })
    and (every object in @numbered { 0 < object < @kinds.size })
    and (every i in 1..@items.size {
      @items[i].kind == @kinds[i] and @items[i].fits(plan, @kinds.size)
    })
    and are_below(@links, @kinds.size)
    and are_below(@fixed, @kinds.size)
    and @groups.size == plan.groups.size
    and every group, roots in @groups {
      roots.size <= plan.groups[group].size and are_below(roots, @kinds.size)
    }
}

spec fn Item.fits(self, plan: Plan, count: Int) -> Bool {
  0 <= @kind < plan.kinds.size
    and @values.size == plan.kinds[@kind].values.size
    and @links.size == plan.kinds[@kind].links.size
    and are_below(@links, count)
}

// It isn't partway through an object.
spec fn Reading.is_between_objects(self) -> Bool { @values.size == 0 and @links.size == 0 }

spec fn Reading.section_count(self) -> Int { @groups.sum(roots => roots.size) }

// Whether these roots have what has been read for them so far.
spec fn Reading.has_filled(self, plan: Plan, roots: [Int]) -> Bool {
  are_picked(@fixed, plan.fixed_roots, roots)
    and @groups.size == plan.groups.size
    and every group, targets in @groups {
      targets.size <= plan.groups[group].size
        and are_picked(targets, plan.groups[group][..targets.size], roots)
    }
}

// Once there has been a section for each interchangeable root, no group has room left.
proof fn groups_are_full(read: [List<Int>], groups: [List<Int>]) {
  require read.size == groups.size, every i in 0..read.size { read[i].size <= groups[i].size }
  claim read.sum(roots => roots.size) <= groups.sum(roots => roots.size)
  claim if read.sum(roots => roots.size) == groups.sum(roots => roots.size) {
    every i in 0..read.size { read[i].size == groups[i].size }
  }

  if read.size > 0 {
    groups_are_full(read[..read.size - 1], groups[..read.size - 1])
  }
}

// The general reader has listed the objects that its reading has mentioned.
spec fn Reader.is_in_step(self, layout: Layout, name: [u8], at: Int) -> Bool {
  @reading.is_valid(layout.plan())
    and @reading.at == at <= name.size
    and @numbered == @reading.numbered
    and @kinds == @reading.kinds
}

// It has listed the fields of all the objects that have been read, and no others.
spec fn Reader.is_between_objects(self) -> Bool {
  @reading.is_between_objects() and @fields == fields_of(@reading.items)
}

spec fn fields_of(items: [Item]) -> List<Int> { items.flat_map(item => item.values + item.links) }

spec fn Reader.has_roots(self, layout: Layout) -> Bool {
  @roots.size == layout.root_count
    and @reading.has_filled(layout.plan(), @roots)
    and @filled.size == @reading.groups.size
    and every group, count in @filled { count == @reading.groups[group].size }
}

spec fn Reader.has_read(self, layout: Layout, name: [u8]) -> Bool {
  @is_in_step(layout, name, name.size)
    and @has_roots(layout)
    and @is_between_objects()
    and @reading.is_complete(layout.plan())
}

spec fn Reading.is_complete(self, plan: Plan) -> Bool {
  @is_valid(plan)
    and @items.size == @kinds.size
    and @fixed.size == plan.fixed_roots.size
    and every group, roots in @groups { roots.size == plan.groups[group].size }
}

// Only objects have been read since.
spec fn Reading.continues(self, earlier: Reading) -> Bool {
  @fixed == earlier.fixed
    and @groups == earlier.groups
    and @numbered.size >= earlier.numbered.size
    and @kinds.size >= earlier.kinds.size
}

// Only fields that matter have changed.
spec fn KindLayout.keeps_the_rest(self, before: [Int], after: [Int]) -> Bool {
  before.size == after.size and every at, word in before {
    after[at] == word or at < @fields.size and @fields[at] is :value | :link
  }
}
