// Orders a small heap's interchangeable roots when they share objects. It makes the same choices as
// root_order.stet, but keeps each set of roots or objects in one word.
part of heapname

const tangle_room = 64

// One bit for each id.
type IdSet = u64

// The code that `mention_once` stores or loads for an id is in one of three planes.
const number_plane = tangle_room
const mention_plane = 2 * tangle_room

type Tangle {
  // For each root, all that it reaches, and its group, kind and first few bytes of values.
  reach: [IdSet; max_roots] = [0; max_roots],
  leads: [Int; max_roots] = [0; max_roots],

  // Each id's code if it has been written, and the code of its first mention.
  planes: [u8; 3 * tangle_room] = [0; 3 * tangle_room],

  groups: [u8; max_roots] = [0; max_roots],
  group_count: u8 = 0,
  root_count: Int = 0,
  fixed_end: Int = 0,

  // The most bytes that the roots' sections can take, with a block to spare.
  region_size: Offset = 0,
}

// What a section may refer to: every object but the unwritten ones, by the codes below `end`.
type Written { unwritten: IdSet, end: Int }

// Returns the name's size, or none if the heap has too many objects or its search is too deep.
inline fn QuickNamer.write_tangle<width>(edit self, small: SketchLayout, fixed: Walk) -> Size? {
  count = Int(@sketch.last_id) + 1
  if count > tangle_room or count * small.group_count > one_byte { return none }

  edit tangle = @tangle
  (tangle.groups, tangle.group_count) = (small.groups, small.group_count)
  (tangle.root_count, tangle.fixed_end) = (small.root_count, fixed.end)
  tangle.region_size = count * (max_value_bytes + width) + 2 * small.root_count + block_size
  for id in 0..tangle_room { tangle.planes[number_plane + id] = @codes[id] }
  for id in 0..tangle_room {
    tangle.planes[mention_plane + id] = @codes[id] & ~unmentioned
  }

  for root in set_bits(small.loose_roots) {
    id = @sketch.roots[root]
    lead = (u64(small.groups[root]) << 56) | (u64(@codes[id]) << 48)
    tangle.leads[root] = Int(lead | (@sketch.nodes[id].values.swap_bytes() >> 16))
  }

  for first in 0..small.root_count by 4 { @sketch.find_reach(first, edit tangle.reach) }

  unwritten = masks.bitmask_x64(id => @codes[id] >= unmentioned)
  written = Written { unwritten, end: fixed.end }
  try @write_roots<width>(small.loose_roots, written, fixed.at, fixed.at + tangle.region_size)
}

// Works out what four roots reach. They take turns, since each step waits for the one before.
inline fn Sketch.find_reach(self, first: Slot, edit reach: [IdSet; max_roots]) {
  var a = Flood(@roots[first]), b = Flood(@roots[first + 1])
  var c = Flood(@roots[first + 2]), d = Flood(@roots[first + 3])
  while a.waiting | b.waiting | c.waiting | d.waiting != 0 {
    a.step(@nodes)
    b.step(@nodes)
    c.step(@nodes)
    d.step(@nodes)
  }

  (reach[first], reach[first + 1]) = (a.visited, b.visited)
  (reach[first + 2], reach[first + 3]) = (c.visited, d.visited)
}

type Flood { waiting: IdSet, visited: IdSet }

inline fn Flood.new(id: Id) -> Flood { Flood { waiting: id_bit(id), visited: 0 } }

// Visits the first object that's waiting. If there's none, nothing changes.
inline fn Flood.step(edit self, nodes: [Node; one_byte]) {
  targets = nodes[@waiting.trailing_zeros() % tangle_room].targets
  @visited |= @waiting & (0 -% @waiting)
  @waiting = (@waiting | targets) & ~@visited
}

// The roots that reach any of these objects.
inline fn Tangle.roots_reaching(self, objects: IdSet) -> RootSet {
  roots_where(@root_count, root => @reach[root] & objects != 0)
}

// Writes some roots at `to` in their canonical order, and returns where they end. The buffer is
// free from `free` on. Returns none if that isn't enough.
simd fn QuickNamer.write_roots<width>(
  edit self,
  roots: RootSet,
  written: Written,
  to: Offset,
  free: Int,
) -> Offset? {
  if free + 3 * @tangle.region_size > buffer_size { return none }

  var reached: IdSet = 0, shared: IdSet = 0
  for root in set_bits(roots) {
    shared |= reached & @tangle.reach[root]
    reached |= @tangle.reach[root]
  }

  shared &= written.unwritten
  var at = free, sharing = @tangle.roots_reaching(shared) & roots, slots = roots & ~sharing
  unfinished = @tangle.roots_reaching(written.unwritten)
  for root in set_bits(slots & ~unfinished) {
    @out[at] = @tangle.header(root, written)
    @out[at + 1] = @tangle.planes[number_plane + @sketch.roots[root]]
    @parts.put(root, at, at + 2)
    at += 2
  }

  for root in set_bits(slots & unfinished) {
    var own = written
    end = @write_section<width>(root, edit own, at, buffer_size)
    @parts.put(root, at, end)
    at = end
  }

  while sharing != 0 {
    leader = sharing.trailing_zeros()
    cluster = @tangle.cluster_of(leader, sharing, shared)
    if cluster == roots {
      return @write_cluster<width>(cluster, shared, written, to, free)
    }

    end = try @write_cluster<width>(cluster, shared, written, at, free + @tangle.region_size)
    @parts.put(leader, at, end)
    at = end
    sharing &= ~cluster
    slots |= u32(1) << leader
  }

  @parts.make_keys(slots, @out)
  @parts.join(slots, @tangle.root_count, edit @out, to)
}

inline fn Tangle.cluster_of(self, leader: Slot, roots: RootSet, shared: IdSet) -> RootSet {
  var cluster = u32(1) << leader, objects = @reach[leader]
  loop {
    joining = @roots_reaching(objects & shared) & roots & ~cluster
    cluster |= joining
    if joining == 0 or cluster == roots { return cluster }
    for root in set_bits(joining) { objects |= @reach[root] }
  }
}

inline fn QuickNamer.write_cluster<width>(
  edit self,
  cluster: RootSet,
  shared: IdSet,
  written: Written,
  to: Offset,
  free: Int,
) -> Offset? {
  candidates = try @rarest_roots<width>(cluster, written, free)
  if not candidates.is_power_of_two() {
    return @write_least<width>(cluster, candidates, shared, written, to, free)
  }

  var own = written
  end = @write_section<width>(candidates.trailing_zeros(), edit own, to, buffer_size)

  // allow(may-not-terminate): each level writes one root, and passes on only the others.
  @write_roots<width>(cluster & ~candidates, own, end, free)
}

// Tries each candidate in first place, apart from twins, and keeps the least result.
simd fn QuickNamer.write_least<width>(
  edit self,
  cluster: RootSet,
  candidates: RootSet,
  shared: IdSet,
  written: Written,
  to: Offset,
  free: Int,
) -> Offset? {
  // The candidates' sections are equal, so two are twins if they have the same shared objects in
  // the same places. Those of each that's tried are listed after the space for its result.
  listed = free + @tangle.region_size
  var listed_end = listed, best_end = to
  for root in set_bits(candidates) {
    if listed_end + tangle_room > buffer_size { return none }

    var own = written
    section_end = @write_section<width>(root, edit own, free, buffer_size)
    count = own.end - written.end
    for i, id in @queue[written.end..own.end] {
      @out[listed_end + i] = if shared & id_bit(id) != 0 { id } else { 0 }
    }

    if @out[listed..listed_end].chunks(count).has(@out[listed_end..listed_end + count]) { continue }
    listed_end += count

    end = try @write_roots<width>(cluster & ~(u32(1) << root), own, section_end, listed_end)
    if best_end == to or @out[free..end].less(@out[to..best_end]) {
      copy_blocks(edit @out, free, end, to)
      best_end = to + (end - free)
    }
  }

  best_end
}

// Returns the first of the shortest runs of roots whose sections begin alike. It stops at the first
// root that stands out, so it compares leads first, and often writes nothing.
inline fn QuickNamer.rarest_roots<width>(
  edit self,
  cluster: RootSet,
  written: Written,
  free: Int,
) -> RootSet? {
  var limit = first_probe_limit
  loop {
    var rest = cluster, rarest = cluster, are_complete = true
    while rest != 0 {
      var alike = @tangle.least_leads(rest), at = free
      if alike.is_power_of_two() { return alike }

      rest &= ~alike
      for root in set_bits(alike) {
        if at + @tangle.region_size > buffer_size { return none }

        var own = written
        end = @write_section<width>(root, edit own, at, at + limit)
        are_complete &= end < at + limit
        @parts.put(root, at, end)
        at = end
      }

      while alike != 0 {
        run = @parts.least_run(alike, @out)
        if run.is_power_of_two() { return run }
        if run.count_ones() < rarest.count_ones() { rarest = run }
        alike &= ~run
      }
    }

    if are_complete { return rarest }
    limit *= probe_growth
  }
}

inline fn Tangle.least_leads(self, roots: RootSet) -> RootSet {
  var least = Int.max_value()
  for root in set_bits(roots) { least = min(least, @leads[root]) }
  roots_where(@root_count, root => @leads[root] == least) & roots
}

inline fn Tangle.header(self, root: Slot, written: Written) -> u8 {
  u8(@groups[root] + @group_count * (written.end - @fixed_end))
}

// Writes a root's section and returns where it ends. It begins no object at or after `stop_at`.
inline fn QuickNamer.write_section<width>(
  edit self,
  root: Slot,
  edit written: Written,
  start: Int,
  stop_at: Int,
) -> Offset {
  var at = start + 2, next = written.end
  @out[start] = @tangle.header(root, written)
  @out[start + 1] =
    mention_once(edit @tangle.planes, edit @queue, edit written, @sketch.roots[root])
  while (next < written.end) & (at < stop_at) {
    node = @sketch.nodes[@queue[next]]
    edit bytes = @out[at..at + max_node_bytes]
    bytes.store_le64(0, node.values)
    if written.end > one_byte { panic("a code needs more than one byte") }
    for i in 0..width {
      bytes[Int(node.value_size) + i] =
        mention_once(edit @tangle.planes, edit @queue, edit written, node.link(i))
    }

    at += node.size
    next += 1
  }

  at
}

inline fn mention_once(edit planes: [u8], edit queue: Queue, edit written: Written, id: Id) -> u8 {
  slot = Int(id) % tangle_room
  is_new = Int((written.unwritten >> slot) & 1)
  place = slot + tangle_room * is_new
  written.unwritten &= ~id_bit(id)
  queue[written.end] = id
  planes[place] = u8(written.end)
  written.end += is_new
  planes[number_plane + place]
}

inline fn id_bit(id: Id) -> IdSet { u64(1) << (id % tangle_room) }
