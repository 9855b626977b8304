// Reading a position's name gives a position that matches it. `sources` has the object that each
// one that's read is a copy of.
part of heapname

spec fn are_copies(copies: [Int], sources: [Int], objects: [Int]) -> Bool {
  copies.size == objects.size
    and every i, id in copies { 0 <= id < sources.size and sources[id] == objects[i] }
}

spec fn Reading.copies(self, graph: Graph, sources: [Int]) -> Bool {
  @is_valid(graph.plan)
    and sources.size == @kinds.size
    and sources[0] == no_object
    and are_distinct(sources)
    and (every id in 1..sources.size {
      0 < sources[id] < graph.position.items.size and @kinds[id] == graph.item(sources[id]).kind
    })
    and every id in 1..@items.size {
      @items[id].values == graph.item(sources[id]).values
        and are_copies(@items[id].links, sources, graph.item(sources[id]).links)
    }
}

// The reading has got as far as the draft, whose bytes begin at `start` in the name.
spec fn Reading.follows(self, draft: Draft, graph: Graph, sources: [Int], start: Int) -> Bool {
  @copies(graph, sources)
    and are_copies(@numbered, sources, draft.numbered)
    and @at == start + draft.bytes.size
    and start >= 0
}

// The name has the later draft's bytes, and the objects that it adds haven't been read before.
spec fn Draft.is_ahead(self, of: Draft, name: [u8], sources: [Int], start: Int) -> Bool {
  appears_at(name, @bytes, start)
    and every object in @numbered { of.numbered.has(object) or not sources.has(object) }
}

spec fn Draft.added_to(self, sources: [Int], earlier: Draft) -> List<Int> {
  sources + @numbered[min(earlier.numbered.size, @numbered.size)..]
}

proof fn is_ahead_by_steps(
  first: Draft,
  middle: Draft,
  last: Draft,
  name: [u8],
  sources: [Int],
  start: Int,
) {
  require middle.grows_from(first),
    last.grows_from(middle),
    last.is_ahead(first, name, sources, start)
  claim middle.is_ahead(first, name, sources, start)
  claim last.is_ahead(middle, name, middle.added_to(sources, first), start)
  claim last.added_to(middle.added_to(sources, first), middle) == last.added_to(sources, first)
}

proof fn values_read_back(from: Reading, name: [u8], values: [Int]) {
  require appears_at(name, encoded(values), from.at), every value in values { fits_a_word(value) }
  claim from.after_values(name, values.size)
    == Reading { ..from, at: from.at + encoded(values).size, values: from.values + values }
  decreases values.size

  if values.size > 0 {
    bytes = leb128.encoding(zigzag(values[0]))
    prove encoded(values) == bytes + encoded(values[1..])
    zigzag_is_the_same(values[0])
    number_reads_back(name, from.at, u64(zigzag(values[0])))
    values_read_back(
      Reading { ..from, at: from.at + bytes.size, values: from.values + [values[0]] },
      name,
      values[1..],
    )
    prove from.values + [values[0]] + values[1..] == from.values + values
  }
}

spec fn Reading.has_only_linked(self, from: Reading) -> Bool {
  self == Reading { ..from, at: @at, kinds: @kinds, numbered: @numbered, links: @links }
}

proof fn link_reads_back(
  from: Reading,
  draft: Draft,
  graph: Graph,
  name: [u8],
  sources: [Int],
  start: Int,
  target: Int,
) {
  spec after = draft.with_link(graph, target)
  spec more = after.added_to(sources, draft)

  require graph.is_writable(),
    graph.can_number(draft.numbered),
    0 <= target < graph.position.items.size
  require from.follows(draft, graph, sources, start), after.is_ahead(draft, name, sources, start)

  claim from.after_link(graph.plan, name) is some(next)
    and next.follows(after, graph, more, start)
    and next.has_only_linked(from)
    and next.links.size == from.links.size + 1
    and from.links.is_prefix_of(next.links)
    and more[next.links[from.links.size]] == target

  numbers_fit(graph, draft.numbered)
  number_reads_back(name, from.at, u64(draft.code(graph, target)))
}

proof fn links_read_back(
  from: Reading,
  draft: Draft,
  graph: Graph,
  name: [u8],
  sources: [Int],
  start: Int,
  done: [Int],
  targets: [Int],
) {
  spec after = draft.with_links(graph, targets)
  spec more = after.added_to(sources, draft)

  require graph.is_writable(),
    graph.can_number(draft.numbered),
    are_below(targets, graph.position.items.size)
  require from.follows(draft, graph, sources, start), after.is_ahead(draft, name, sources, start)
  require are_copies(from.links, sources, done)

  claim from.after_links(graph.plan, name, targets.size) is some(next)
    and next.follows(after, graph, more, start)
    and next.has_only_linked(from)
    and are_copies(next.links, more, done + targets)

  decreases targets.size

  if targets.size > 0 {
    middle = draft.with_link(graph, targets[0])
    is_ahead_by_steps(draft, middle, after, name, sources, start)
    link_reads_back(from, draft, graph, name, sources, start, targets[0])
    if from.after_link(graph.plan, name) is some(next) {
      links_read_back(
        next,
        middle,
        graph,
        name,
        middle.added_to(sources, draft),
        start,
        done + [targets[0]],
        targets[1..],
      )
    }
  }
}

// The same objects are waiting in both.
spec fn Reading.keeps_pace(self, draft: Draft, graph: Graph, sources: [Int], start: Int) -> Bool {
  @follows(draft, graph, sources, start)
    and draft.is_valid(graph)
    and @is_between_objects()
    and sources[@items.size..] == draft.numbered[draft.next..]
}

proof fn object_reads_back(
  from: Reading,
  draft: Draft,
  graph: Graph,
  name: [u8],
  sources: [Int],
  start: Int,
) {
  spec after = draft.with_object(graph)
  spec more = after.added_to(sources, draft)

  require graph.is_writable(), not draft.is_complete()
  require from.keeps_pace(draft, graph, sources, start), after.is_ahead(draft, name, sources, start)

  claim from.after_object(graph.plan, name) is some(next)
    and next.keeps_pace(after, graph, more, start)
    and next.fixed == from.fixed
    and next.groups == from.groups

  object_is_followed(draft, graph)
  prove sources[from.items.size..][0] == draft.numbered[draft.next..][0]
  item = graph.item(draft.numbered[draft.next])
  middle = Draft { ..draft, bytes: draft.bytes + encoded(item.values), next: draft.next + 1 }
  prove middle.bytes.is_prefix_of(after.bytes)
  values_read_back(from, name, item.values)
  valued = Reading {
    ..from,
    at: from.at + encoded(item.values).size,
    values: from.values + item.values,
  }

  links_read_back(valued, middle, graph, name, sources, start, [], item.links)
  prove more[from.items.size + 1..]
    == sources[from.items.size..][1..] + after.numbered[draft.numbered.size..]
  prove after.numbered[after.next..]
    == draft.numbered[draft.next..][1..] + after.numbered[draft.numbered.size..]
}

proof fn objects_read_back(
  from: Reading,
  draft: Draft,
  graph: Graph,
  name: [u8],
  sources: [Int],
  start: Int,
) {
  spec after = draft.with_objects(graph, none)
  spec more = after.added_to(sources, draft)

  require graph.is_writable(),
    from.keeps_pace(draft, graph, sources, start),
    after.is_ahead(draft, name, sources, start)

  claim from.after_objects(graph.plan, name) is some(next)
    and next.keeps_pace(after, graph, more, start)
    and next.fixed == from.fixed
    and next.groups == from.groups

  decreases graph.position.items.size - draft.next

  if draft.is_complete() {} else {
    object_is_followed(draft, graph)
    middle = draft.with_object(graph)
    is_ahead_by_steps(draft, middle, after, name, sources, start)
    object_reads_back(from, draft, graph, name, sources, start)
    if from.after_object(graph.plan, name) is some(next) {
      objects_read_back(next, middle, graph, name, middle.added_to(sources, draft), start)
    }
  }
}

spec fn Graph.script(self) -> List<Section> { @first_stage().script(@loose_roots()) }
spec fn Graph.fixed_targets(self) -> List<Int> { @plan.fixed_roots.map(root => @target(root)) }

// The sources once these sections have been read.
spec fn Graph.sources(self, script: [Section]) -> List<Int> {
  last = script.last() else return [no_object] + @fixed_part().numbered
  last.draft().added_to(@sources(script[..script.size - 1]), Draft { numbered: last.stage.kept })
}

// A group's roots, in the order of their sections.
spec fn Graph.placed(self, script: [Section], group: Int) -> List<Int> {
  last = script.last() else return []
  @placed(script[..script.size - 1], group)
    + if @group(last.root) == group { [last.root] } else { [] }
}

proof fn sources_were_written(graph: Graph, script: [Section], object: Int) {
  require every section in script { section.stage.is_valid() }, graph.sources(script).has(object)
  claim object == no_object
    or graph.fixed_part().numbered.has(object)
    or any section in script { section.writes(object) }

  if script.last() is some(last) {
    section_is_valid(last.stage, last.root)
    if graph.sources(script[..script.size - 1]).has(object) {
      sources_were_written(graph, script[..script.size - 1], object)
    }
  }
}

proof fn placed_roots_have_sections(graph: Graph, script: [Section], group: Int) {
  spec placed = graph.placed(script, group)

  require every j in 0..script.size {
    every i in 0..j { script[i].root != script[j].root }
  }

  claim are_distinct(placed)
  claim every root in placed { graph.group(root) == group and has_section_for(script, root) }
  claim every section in script {
    if graph.group(section.root) == group { placed.has(section.root) }
  }

  if script.size > 0 {
    placed_roots_have_sections(graph, script[..script.size - 1], group)
  }
}

proof fn sublist_is_shorter(a: [Int], b: [Int]) {
  require are_distinct(a), every x in a { b.has(x) }
  claim a.size <= b.size

  pigeonhole_in_range(a, x => b.find(x) else 0, 0, b.size)
}

proof fn group_has_room(graph: Graph, script: [Section], group: Int) {
  require 0 <= group < graph.plan.groups.size
  require every j in 0..script.size {
    every i in 0..j { script[i].root != script[j].root }
  }

  claim graph.placed(script, group).size <= graph.plan.groups[group].size

  sublist_is_shorter(graph.placed(script, group), graph.plan.groups[group])
}

// The reading has passed the fixed part and these sections.
spec fn Reading.has_passed(self, graph: Graph, done: [Section]) -> Bool {
  sources = graph.sources(done)
  @copies(graph, sources)
    and @is_between_objects()
    and @items.size == @kinds.size
    and @at == graph.fixed_part().bytes.size + script_bytes(done).size
    and @section_count() == done.size
    and are_copies(@numbered, sources, (done.last()?.draft() else graph.fixed_part()).numbered)
    and are_copies(@fixed, sources, graph.fixed_targets())
    and every group, roots in @groups {
      are_copies(roots, sources, graph.placed(done, group).map(root => graph.target(root)))
    }
}

proof fn fixed_part_reads_back(graph: Graph) {
  require graph.is_writable()
  claim after_fixed_part(graph.plan, graph.name()) is some(reading)
    and reading.has_passed(graph, [])

  (name, first) = (graph.name(), first_reading(graph.plan))
  rooted = Draft {}.with_links(graph, graph.fixed_targets())
  fixed_part_is_valid(graph)
  is_ahead_by_steps(Draft {}, rooted, graph.fixed_part(), name, [no_object], 0)
  links_read_back(first, Draft {}, graph, name, [no_object], 0, [], graph.fixed_targets())
  if first.after_links(graph.plan, name, graph.plan.fixed_roots.size) is some(roots) {
    sources = rooted.added_to([no_object], Draft {})
    prove sources[1..] == rooted.numbered[0..]
    objects_read_back(
      Reading { ..roots, fixed: roots.links, links: [] },
      rooted,
      graph,
      name,
      sources,
      0,
    )
    prove graph.fixed_part().added_to([no_object], Draft {}) == graph.sources([])
  }
}

proof fn header_splits(group: Int, groups: Int, kept: Int, most: Int) {
  require 0 <= group < groups, 0 <= kept < most, groups * most <= 1 << 63
  claim 0 <= group + groups * kept < 1 << 63
  claim (group + groups * kept) % groups == group and (group + groups * kept) / groups == kept
}

proof fn next_section_is_ahead(graph: Graph, script: [Section], done: Int) {
  spec section = script[done]
  spec start = graph.fixed_part().bytes.size + script_bytes(script[..done]).size

  require graph.first_stage().can_go_on_with(script), 0 <= done < script.size
  require graph.name() == graph.fixed_part().bytes + script_bytes(script)

  claim section.draft().is_ahead(
    Draft { numbered: section.stage.kept },
    graph.name(),
    graph.sources(script[..done]),
    start,
  )
  claim script_bytes(script[..=done]).size
    == script_bytes(script[..done]).size + section.draft().bytes.size

  section_is_valid(section.stage, section.root)
  prove script == script[..done] + [section] + script[done + 1..]
  prove script_bytes(script)
    == script_bytes(script[..done]) + section.draft().bytes + script_bytes(script[done + 1..])
  prove every object in section.draft().numbered {
    section.stage.kept.has(object) or not graph.sources(script[..done]).has(object)
  } by {
    sources_were_written(graph, script[..done], object)
  }
}

proof fn section_reads_back(from: Reading, graph: Graph, script: [Section], done: Int) {
  require graph.is_writable(),
    graph.first_stage().is_script_for(script, graph.loose_roots()),
    0 <= done < script.size
  require graph.name() == graph.fixed_part().bytes + script_bytes(script),
    from.has_passed(graph, script[..done])
  claim from.after_section(graph.plan, graph.name(), graph.fixed_part().numbered.size) is some(next)
    and next.has_passed(graph, script[..=done])

  Section { stage, root } = script[done]
  (name, sources, group) = (graph.name(), graph.sources(script[..done]), graph.group(root))
  headed = Draft {
    bytes: leb128.encoding(stage.header(root)),
    numbered: stage.kept,
    next: stage.kept.size,
  }

  (opening, whole) = (stage.opening(root), stage.section(root))
  prove script[..=done][..done] == script[..done] and stage.graph == graph and stage.is_valid()
  section_is_valid(stage, root)
  next_section_is_ahead(graph, script, done)
  is_ahead_by_steps(headed, opening, whole, name, sources, from.at)

  numbers_fit(graph, stage.kept)
  header_splits(
    group,
    graph.plan.groups.size,
    stage.kept.size - stage.fixed_count,
    graph.position.items.size,
  )
  number_reads_back(name, from.at, u64(stage.header(root)))
  group_has_room(graph, script[..=done], group)
  prove from.groups[group].size < graph.plan.groups[group].size
  prove stage.kept.size <= from.numbered.size
    and are_copies(from.numbered[..stage.kept.size], sources, stage.kept)

  start = Reading {
    ..from,
    at: from.at + headed.bytes.size,
    numbered: from.numbered[..stage.kept.size],
  }

  link_reads_back(start, headed, graph, name, sources, from.at, graph.target(root))
  if start.after_link(graph.plan, name) is some(rooted) {
    groups = from.groups.with_item_at(group, from.groups[group] + rooted.links)
    opened = Reading { ..rooted, groups, links: [] }
    more = opening.added_to(sources, headed)
    prove more[from.items.size..] == opening.numbered[opening.next..]
    objects_read_back(opened, opening, graph, name, more, from.at)
    all = graph.sources(script[..=done])
    prove all == whole.added_to(sources, headed) and more.is_prefix_of(all)
    prove every other, roots in groups {
      are_copies(roots, all, graph.placed(script[..=done], other).map(each => graph.target(each)))
    }

    if opened.after_objects(graph.plan, name) is some(next) {
      prove from.after_section(graph.plan, name, stage.fixed_count) == next
      prove next.has_passed(graph, script[..=done])
    }
  }
}

proof fn sections_read_back(from: Reading, graph: Graph, script: [Section], done: Int) {
  spec fixed_count = graph.fixed_part().numbered.size

  require graph.is_writable(),
    graph.first_stage().is_script_for(script, graph.loose_roots()),
    0 <= done <= script.size
  require graph.name() == graph.fixed_part().bytes + script_bytes(script),
    from.has_passed(graph, script[..done])

  claim from.after_sections(graph.plan, graph.name(), fixed_count, script.size - done) is some(last)
    and last.has_passed(graph, script)

  decreases script.size - done

  if done < script.size {
    section_reads_back(from, graph, script, done)
    if from.after_section(graph.plan, graph.name(), fixed_count) is some(next) {
      sections_read_back(next, graph, script, done + 1)
    }
  }
}

proof fn groups_are_filled(graph: Graph, script: [Section], group: Int) {
  spec (placed, roots) = (graph.placed(script, group), graph.plan.groups[group])

  require graph.first_stage().is_script_for(script, graph.loose_roots()),
    0 <= group < graph.plan.groups.size

  claim placed.size == roots.size and are_distinct(placed)
  claim (every root in placed { roots.has(root) }) and every root in roots { placed.has(root) }

  placed_roots_have_sections(graph, script, group)
  group_has_room(graph, script, group)

  sublist_is_shorter(roots, placed)
}

proof fn same_sizes_same_sum(a: [List<Int>], b: [List<Int>]) {
  require a.size == b.size, every i in 0..a.size { a[i].size == b[i].size }
  claim a.sum(roots => roots.size) == b.sum(roots => roots.size)

  if a.size > 0 { same_sizes_same_sum(a[..a.size - 1], b[..a.size - 1]) }
}

// The item of `to` that's at the same place as this one is in `from`.
spec fn across(item: Int, from: [Int], to: [Int]) -> Int {
  to.get(from.find(item) else -1) else item
}

// How the position that's read from a graph's name matches that graph.
spec fn Graph.match_with_copy(self) -> Match {
  sources = @sources(@script())
  Match {
    objects: Pairing {
      to: sources,
      back: range_list(0, @position.items.size).map(object => sources.find(object) else -1),
    },
    roots: Pairing {
      to: range_list(0, @root_count())
        .map(root => across(root, @peers(root), @placed(@script(), @group(root)))),
      back: range_list(0, @root_count())
        .map(root => across(root, @placed(@script(), @group(root)), @peers(root))),
    },
  }
}

spec fn Graph.peers(self, root: Int) -> List<Int> { @plan.groups.get(@group(root)) else [] }

proof fn root_has_partner(last: Reading, graph: Graph, root: Int) {
  spec how = graph.match_with_copy()
  spec partner = how.roots.to[root]

  require graph.first_stage().is_script_for(graph.script(), graph.loose_roots()),
    last.has_passed(graph, graph.script())
  require 0 <= root < graph.root_count()

  claim how.roots.pairs(root, partner) and how.roots.pairs(how.roots.back[root], root)
  claim if graph.group(root) == no_group {
    partner == root
  } else {
    graph.group(partner) == graph.group(root)
  }

  claim how.objects.to.get(last.target_of(graph.plan, root)) == graph.target(partner)

  group = graph.group(root)
  placed = graph.placed(graph.script(), group)
  placed_roots_have_sections(graph, graph.script(), group)
  if group == no_group {
    prove graph.plan.fixed_roots.has(root) and not placed.has(root)
  } else {
    groups_are_filled(graph, graph.script(), group)
    peers = graph.peers(root)
    prove peers.has(root) and placed.has(root)
    if peers.find(root) is some(i) {
      prove partner == placed[i] and placed.find(partner) == i and graph.group(partner) == group
    }

    if placed.find(root) is some(i) {
      prove how.roots.back[root] == peers[i]
        and peers.find(peers[i]) == i
        and graph.group(peers[i]) == group
    }
  }
}

proof fn name_reads_back(graph: Graph) {
  require graph.is_writable()
  claim parse(graph.plan, graph.name()) is some(position)
    and position.is_valid(graph.plan)
    and graph.match_with_copy().shows_match(Graph { plan: graph.plan, position }, graph)

  (plan, name, script, how) = (graph.plan, graph.name(), graph.script(), graph.match_with_copy())
  fixed_part_is_valid(graph)
  script_is_right(graph.first_stage(), graph.loose_roots())
  fixed_part_reads_back(graph)
  if after_fixed_part(plan, name) is some(fixed) {
    sections_read_back(fixed, graph, script, 0)
    if fixed.after_sections(plan, name, fixed.numbered.size, script.size) is some(last) {
      prove every group in 0..plan.groups.size {
        last.groups[group].size == plan.groups[group].size
      } by {
        groups_are_filled(graph, script, group)
      }

      same_sizes_same_sum(last.groups, plan.groups)
      prove parse(plan, name) == last.position(plan)
      copy_matches(last, graph)
    }
  }
}

proof fn copy_matches(last: Reading, graph: Graph) {
  spec position = last.position(graph.plan)

  require graph.first_stage().is_script_for(graph.script(), graph.loose_roots()),
    last.has_passed(graph, graph.script())

  claim position.is_valid(graph.plan)
    and graph.match_with_copy().shows_match(Graph { plan: graph.plan, position }, graph)

  how = graph.match_with_copy()
  sources = graph.sources(graph.script())
  prove every id, source in sources { sources.find(source) == id and how.objects.pairs(id, source) }
  prove every root in 0..graph.root_count() {
    how.roots.pairs(root, how.roots.to[root])
      and how.roots.pairs(how.roots.back[root], root)
      and (if graph.group(root) == no_group {
        how.roots.to[root] == root
      } else {
        graph.group(how.roots.to[root]) == graph.group(root)
      })
      and sources.get(position.roots[root]) == graph.target(how.roots.to[root])
  } by {
    root_has_partner(last, graph, root)
  }
}
