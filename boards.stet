// Remembers the boards that a search keeps coming back to, so that each is read only once, and
// written only once from each place. A board is a large fixed part: all that the fixed roots reach.
//
// A name begins from the fixed roots, so a player's step renumbers the whole board. But the same
// few numberings come up again and again. All that's remembered is checked exactly before it's
// used.
part of heapname

// A smaller fixed part is as quick to read or write as to look up.
const least_board_objects = 16

// Past these, boards are just read and written again. A board's views are searched one by one.
const max_board_bytes = 8_000_000
const max_sightings = 4096
const max_views = 64

// The memory that these take, apart from their bytes and words.
const board_bytes = 500
const object_bytes = 48
const view_bytes = 200

type Boards {
  known: List<Board> = [],
  bytes_used: Size = 0,  // By them and their views, roughly.

  // For the hash of each board's bytes, its place in `known`, or none if it has been seen only
  // once. Boards that never come back then cost very little.
  sightings: Map<u64, Size?> = Map(),

  // How long the last board's bytes were. The next is looked for at the same length.
  likely_size: Size = 0,

  // The board that the sketch was read with.
  current: Size? = none,
}

// What reading a board left in the sketch and in the heap.
type Board {
  bytes: List<u8>,
  cursor: Cursor,
  nodes: List<Node>,
  first_codes: Codes,
  numbered: [Id; one_byte],
  roots: [Id; max_roots],
  objects: List<Object>,
  words: List<Int>,
  reading: ProofOnly<Reading>,

  view_keys: List<ViewKey> = [],
  views: List<View> = [],
}

// The ids that a walk has mentioned, a byte each, and then how many of them it has written.
type ViewKey = u64

const most_key_ids = 7

// The rest of a walk through a board. An object that it doesn't reach has a code of `unreached`.
type View { bytes: List<u8>, codes: Codes, end: Int, start: ProofOnly<Trail> }

const unreached: u8 = 0xff

// Sets `current` to the board that the name begins with, if that's known.
inline fn Boards.look_up(edit self, name: [u8]) {
  proved require every _, sighting in @sightings {
    if sighting is some(place) { place < @known.size }
  }

  claim never panics
  claim if @current is some(place) {
    place < @known.size and @known[place].bytes.is_prefix_of(name)
  }

  @current = none
  if not (0 < @likely_size <= name.size) { return }

  bytes = name[..@likely_size]
  sighting = @sightings.get(hash_of(bytes)) else return
  if sighting is some(place) and @known[place].bytes == bytes { @current = place }
}

// Call this when a fixed part that wasn't known has been read as far as `cursor`, and restored.
fn Boards.notice(
  edit self,
  sketch: Sketch,
  cursor: Cursor,
  reading: ProofOnly<Reading>,
  heap: ObjectHeap,
) {
  proved require @are_valid(sketch.plan)
    and @current is none
    and sketch.has_read()
    and sketch.reading.extends(reading)
  proved require after_fixed_part(sketch.plan, sketch.name) == reading
    and cursor.ends_fixed_part(reading, sketch.plan)
  proved require sketch.plan == heap.layout.plan()
    and heap.is_fresh_copy_of(sketch.reading.position(sketch.plan))
  claim never panics
  proved require sketch.history.fixed == reading
  claim @are_valid(sketch.plan) and if @current is some(place) { @known[place].reading == reading }

  @likely_size = if cursor.last_id < least_board_objects { 0 } else { cursor.at }
  if @likely_size == 0 { return }
  if @sightings.size >= max_sightings or @bytes_used >= max_board_bytes {
    @bytes_used = 0
    @sightings.clear()
    @known.clear()
  }

  bytes = sketch.name[..cursor.at]
  hash = hash_of(bytes)
  if not @sightings.has(hash) {
    @sightings[hash] = none
    return
  }

  proof same_fixed_part(sketch.plan, sketch.name, bytes, cursor.at)
  count = cursor.last_id + 1
  proof image_has_prefix(sketch.reading.items, sketch.plan.kinds, heap.objects, heap.words, count)
  word_count = if count < heap.objects.size { heap.objects[count].start } else { heap.words.size }
  @sightings[hash] = @known.size
  @current = @known.size
  @bytes_used += board_bytes + bytes.size + object_bytes * count + 8 * word_count
  @known.push(Board {
    bytes,
    cursor,
    nodes: sketch.nodes[..count],
    first_codes: sketch.first_codes,
    numbered: sketch.numbered,
    roots: sketch.restored_roots,
    objects: heap.objects[..count],
    words: heap.words[..word_count],
    reading,
  })
}

// A poor hash costs only time, so this is a very cheap one.
inline fn hash_of(bytes: [u8]) -> u64 {
  var hash = bytes.last_items(8).load_le64_padded()
  for at in 0..bytes.size - 7 by 8 { hash = hash.rotate_left(11) +% bytes.load_le64(at) }
  hash
}

// Does what reading the board's bytes would.
inline fn Sketch.load_board(edit self, board: Board) -> Cursor {
  proved require board.is_valid(@plan) and board.bytes.is_prefix_of(@name)
  claim never panics
  claim @has_fixed_part(result) and @reading == board.reading

  proof same_fixed_part(@plan, board.bytes, @name, board.bytes.size)
  @reading = board.reading
  @nodes[..board.nodes.size].copy_from(board.nodes)
  @first_codes = board.first_codes
  @numbered = board.numbered
  @restored_roots = board.roots
  board.cursor
}

// Writes the objects near the fixed roots until only unchanged parts of the board are waiting, and
// then the rest from a view, which it makes if there isn't one. It may leave some to the caller.
inline fn QuickNamer.write_board(
  edit self,
  place: Size,
  heap: ObjectHeap,
  edit walk: Walk,
  edit trail: ProofOnly<Trail>,
) {
  spec graph = (old trail).graph

  proved require @is_on_board(place, trail, walk)
    and @sketch.has_listed_changes(heap)
    and trail.draft.next == 0
  claim never panics
  claim terminates
  claim trail.graph == graph
    and @is_in_fixed_part(trail, walk)
    and has_changed_only(@writer.out, old @writer.out, 0, region_size)

  last_id = @boards.known[place].cursor.last_id
  first_code = walk.next
  var key: ViewKey = 0, code = first_code
  while code < walk.end {
    invariant trail.graph == graph
      and @is_on_board(place, trail, walk)
      and has_changed_only(@writer.out, old @writer.out, 0, region_size)
    invariant walk.next <= code <= min(walk.end, first_code + most_key_ids)
      and key == key_of(trail.draft.numbered[..code - first_code])
    invariant every id in trail.draft.numbered[trail.draft.next..code - first_code] {
      id <= last_id
    }

    decreases one_byte - code

    if code - first_code == most_key_ids { return }

    id = @writer.queue[code]
    prove id == trail.draft.numbered[code - first_code]
    proof key_grows(trail.draft.numbered[..code - first_code], id)
    spec keyed = trail.draft.numbered[..code - first_code] + [Int(id)]
    key = (key << 8) | u64(id)
    code += 1
    if id > last_id or heap.differences[id] != 0 {
      while walk.next < code {
        invariant trail.graph == graph
          and @is_on_board(place, trail, walk)
          and has_changed_only(@writer.out, old @writer.out, 0, region_size)
        invariant walk.next <= code <= walk.end
          and trail.draft.numbered[..code - first_code] == keyed
        decreases code - walk.next

        proof object_is_followed(trail.draft, graph)
        @writer.write_node(@sketch.nodes, edit @codes, edit walk, trail)
        prove trail.with_object().with_objects().draft == graph.fixed_part()
        trail = proof_only(trail.with_object())
        prove walk.at <= graph.fixed_part().bytes.size
        prove @is_in_fixed_part(trail, walk)
      }
    }
  }

  proof key_grows(trail.draft.numbered, trail.draft.next)
  key = (key << 8) | u64(walk.next - first_code)
  if @boards.known[place].view_keys.find(key) is some(i) {
    @write_view(place, i, edit walk, edit trail)
  } else if @boards.known[place].views.size < max_views and @boards.bytes_used < max_board_bytes {
    @make_view(place, key, first_code, edit walk, edit trail)
  }
}

// Finishes the walk from a view, unless that has an object which has changed.
inline fn QuickNamer.write_view(
  edit self,
  place: Size,
  i: Size,
  edit walk: Walk,
  edit trail: ProofOnly<Trail>,
) {
  proved require @is_on_board(place, trail, walk)
    and @boards.known[place].view_keys.get(i) is some(key)
    and trail.has_key(key)
  claim never panics
  claim terminates
  claim trail.graph == (old trail).graph
    and @is_in_fixed_part(trail, walk)
    and has_changed_only(@writer.out, old @writer.out, 0, region_size)

  view = @boards.known[place].views[i]
  if view.writes_any(@sketch.changed[..@sketch.changed_count], walk.next) { return }

  proof view_is_the_rest(
    view,
    @boards.known[place].view_keys[i],
    @boards.known[place].reading.items,
    @sketch,
    trail,
  )
  @writer.out[walk.at..walk.at + view.bytes.size].copy_from(view.bytes)
  for id in 0..one_byte { @codes[id] = min(@codes[id], view.codes[id]) }

  walk = Walk { at: walk.at + view.bytes.size, next: view.end, end: view.end }
  proof every_object_is_a_region(trail.graph)
  proof view_has_the_codes(view, trail, old @codes, @codes)
  trail = proof_only(Trail { ..trail.with_objects(), base: trail.with_objects().draft.next })
}

// Finishes the walk, and keeps that as a view unless it has an object which has changed.
inline fn QuickNamer.make_view(
  edit self,
  place: Size,
  key: ViewKey,
  first_code: Int,
  edit walk: Walk,
  edit trail: ProofOnly<Trail>,
) {
  proved require @is_on_board(place, trail, walk)
    and trail.has_key(key)
    and first_code == trail.graph.first_code()
  proved require @boards.bytes_used < max_board_bytes
  proved require every id in trail.draft.numbered[trail.draft.next..] {
    id < @boards.known[place].reading.items.size
  }

  claim never panics
  claim terminates
  claim trail.graph == (old trail).graph
    and @is_in_fixed_part(trail, walk)
    and has_changed_only(@writer.out, old @writer.out, 0, region_size)

  start = walk
  @writer.write_nodes(@sketch.nodes, edit @codes, edit walk, trail)
  var view = View { bytes: [], codes: [unreached; one_byte], end: walk.end, start: trail }
  proof objects_are_followed(trail.draft, trail.graph, none)
  trail = proof_only(trail.with_objects())
  for done, id in @writer.queue[first_code..walk.end] {
    invariant view.has_codes(trail.draft.numbered[..done], first_code)

    view.codes[id] = @codes[id]
  }

  if view.writes_any(@sketch.changed[..@sketch.changed_count], start.next) { return }

  view.bytes.extend(@writer.out[start.at..walk.at])
  proof new_view_is_valid(view, key, @boards.known[place].reading, @sketch)
  @boards.bytes_used += view_bytes + view.bytes.size
  edit board = @boards.known[place]
  board.view_keys.push(key)
  board.views.push(view)
}

// The view's bytes are for the objects with codes from `first` on.
inline fn View.writes_any(self, ids: [Id], first: Int) -> Bool {
  ids.any(id => first <= @codes[id] < @end)
}
