// A view has just what walking the rest of its board would write.
part of heapname

// The number that has these bytes, with the last one lowest.
spec fn key_of(bytes: [Int]) -> Int {
  last = bytes.last() else return 0
  256 * key_of(bytes[..bytes.size - 1]) + last
}

proof fn key_grows(bytes: [Int], byte: Int) {
  require are_below(bytes, 256), bytes.size < 8, 0 <= byte < 256
  claim 0 <= key_of(bytes) < 1 << 56 and key_of(bytes + [byte]) == 256 * key_of(bytes) + byte
  claim (u64(key_of(bytes)) <<% 8) | u64(byte) == key_of(bytes + [byte])
}

proof fn keys_of_ids_differ(a: [Int], b: [Int]) {
  require key_of(a) == key_of(b), (every id in a { 0 < id < 256 }), every id in b { 0 < id < 256 }
  claim a == b

  if a.size > 0 and b.size > 0 { keys_of_ids_differ(a[..a.size - 1], b[..b.size - 1]) }
}

spec fn Trail.has_key(self, key: Int) -> Bool {
  key == 256 * key_of(@draft.numbered) + @draft.next
    and 0 <= @draft.next < 256
    and every id in @draft.numbered { 0 < id < 256 }
}

spec fn View.has_codes(self, numbered: [Int], first_code: Int) -> Bool {
  (every number, id in numbered { 0 < id < one_byte and @codes[id] == first_code + number })
    and every id in 0..one_byte { numbered.has(id) or @codes[id] == unreached }
}

// It's the rest of the walk that it was made from, which wrote only the board's own objects.
spec fn View.is_valid(self, key: Int, board: [Item]) -> Bool {
  whole = @start.with_objects().draft
  @start.has_key(key)
    and @start.draft.is_valid(@start.graph)
    and @is_the_rest_of(@start)
    and every number, id in whole.numbered {
      number < @start.draft.next or board.get(id) == @start.graph.item(id)
    }
}

spec fn View.is_the_rest_of(self, trail: Trail) -> Bool {
  whole = trail.with_objects().draft
  whole.bytes == trail.draft.bytes + @bytes
    and @end == trail.graph.first_code() + whole.numbered.size
    and @has_codes(whole.numbered, trail.graph.first_code())
}

spec fn QuickNamer.is_on_board(self, place: Int, trail: Trail, walk: Walk) -> Bool {
  @is_in_fixed_part(trail, walk)
    and trail.base == 0
    and @sketch.has_kept_the_rest(trail.graph)
    and @sketch.last_restored > 0
    and @boards.current is some(current)
    and current == place
}

// The second draft has added the same as the first.
spec fn add_the_same(a: Draft, later_a: Draft, b: Draft, later_b: Draft) -> Bool {
  a.bytes.size <= later_a.bytes.size
    and later_b == Draft { ..later_a, bytes: b.bytes + later_a.bytes[a.bytes.size..] }
}

proof fn same_kinds_link_alike(a: Draft, b: Draft, one: Graph, other: Graph, links: [Int]) {
  spec later = a.with_links(one, links)

  require one.plan == other.plan, a.numbered == b.numbered, a.next == b.next
  require every number, id in later.numbered {
    number < a.numbered.size or one.item(id).kind == other.item(id).kind
  }

  claim add_the_same(a, later, b, b.with_links(other, links))

  decreases links.size

  if links.size > 0 {
    same_kinds_link_alike(
      a.with_link(one, links[0]),
      b.with_link(other, links[0]),
      one,
      other,
      links[1..],
    )
  }
}

proof fn same_items_walk_alike(a: Draft, b: Draft, one: Graph, other: Graph) {
  spec later = a.with_objects(one, none)

  require one.plan == other.plan,
    a.numbered == b.numbered,
    a.next == b.next,
    a.is_valid(one),
    b.is_valid(other)
  require every number, id in later.numbered { number < a.next or one.item(id) == other.item(id) }

  claim add_the_same(a, later, b, b.with_objects(other, none))

  decreases one.size() - a.next

  if not a.is_complete() {
    object_is_followed(a, one)
    object_is_followed(b, other)
    prove later.numbered[a.next] == a.numbered[a.next]
    item = one.item(a.numbered[a.next])
    same_kinds_link_alike(
      Draft { ..a, bytes: a.bytes + encoded(item.values), next: a.next + 1 },
      Draft { ..b, bytes: b.bytes + encoded(item.values), next: a.next + 1 },
      one,
      other,
      item.links,
    )
    same_items_walk_alike(a.with_object(one), b.with_object(other), one, other)
  }
}

spec fn View.avoids(self, ids: [u8], first: Int) -> Bool {
  every id in ids { not (first <= (@codes.get(id) else 0) < @end) }
}

proof fn view_is_the_rest(view: View, key: Int, board: [Item], sketch: Sketch, trail: Trail) {
  require view.is_valid(key, board),
    view.start.graph.plan == trail.graph.plan,
    trail.has_key(key),
    trail.draft.is_valid(trail.graph)
  require board.is_prefix_of(sketch.reading.items), sketch.has_kept_the_rest(trail.graph)
  require view.avoids(
    sketch.changed[..sketch.changed_count],
    trail.graph.first_code() + trail.draft.next,
  )
  claim view.is_the_rest_of(trail)
  claim trail.with_objects().draft.is_valid(trail.graph)
    and trail.with_objects().draft.is_complete()
  claim trail.with_objects().draft.numbered.size < trail.graph.size()

  keys_of_ids_differ(view.start.draft.numbered, trail.draft.numbered)

  same_items_walk_alike(view.start.draft, trail.draft, view.start.graph, trail.graph)
  objects_are_followed(trail.draft, trail.graph, none)
  numbers_fit(trail.graph, trail.with_objects().draft.numbered)
}

proof fn view_has_the_codes(view: View, trail: Trail, earlier: [u8], codes: [u8]) {
  require view.is_the_rest_of(trail),
    view.end <= one_byte,
    trail.graph.has_codes(earlier, trail.draft.numbered, trail.region)
  require leads_into(trail.with_objects().draft.numbered, trail.region)
  require codes.size == one_byte,
    every id in 0..one_byte { codes[id] == min(earlier[id], view.codes[id]) }
  claim trail.graph.has_codes(codes, trail.with_objects().draft.numbered, trail.region)
}

// An unchanged object of a board links only to that board.
proof fn walk_stays_on_board(draft: Draft, graph: Graph, board: [Item]) {
  spec later = draft.with_objects(graph, none)

  require draft.is_valid(graph),
    every id in 1..board.size { are_below(board[id].links, board.size) }
  require every number, id in draft.numbered { number < draft.next or id < board.size }
  require every number, id in later.numbered {
    number < draft.next or id >= board.size or board.get(id) == graph.item(id)
  }

  claim every number, id in later.numbered { number < draft.next or id < board.size }

  decreases graph.size() - draft.next

  if not draft.is_complete() {
    object_is_followed(draft, graph)
    walk_stays_on_board(draft.with_object(graph), graph, board)
  }
}

proof fn new_view_is_valid(view: View, key: Int, board: Reading, sketch: Sketch) {
  spec trail = view.start

  require board.is_valid(trail.graph.plan),
    board.items.size == board.kinds.size,
    board.items.is_prefix_of(sketch.reading.items)
  require trail.has_key(key),
    trail.draft.is_valid(trail.graph),
    view.is_the_rest_of(trail),
    sketch.has_kept_the_rest(trail.graph)
  require every id in trail.draft.numbered[trail.draft.next..] { id < board.items.size }
  require view.avoids(
    sketch.changed[..sketch.changed_count],
    trail.graph.first_code() + trail.draft.next,
  )

  claim view.is_valid(key, board.items)

  walk_stays_on_board(trail.draft, trail.graph, board.items)
}
