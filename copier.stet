// Copies reachable objects into bytes by Cheney's algorithm, without changing the heap.
part of heapname

const no_limit = Int.max_value()

type Copier {
  out: List<u8> = [],

  // The objects that have been reached, in order. Truncating it forgets the later ones.
  queue: List<Size> = [],

  // Each object's place in the queue, which counts only if the queue has that object there. So this
  // never has to be cleared, and garbage costs no time.
  places: List<Size> = [],

  // How many objects the fixed roots reach.
  fixed_count: Size = 0,

  // The places of any objects that the last section reached, but that a sibling had reached first.
  // If there are some, that section's bytes are of no use.
  collisions: List<Size> = [],
}

// Divides the queue for one section. The places before `visible` keep their numbers, those from
// `own` on are the section's, and any in between belong to its siblings.
type Scope { visible: Size, own: Size }

// Begins a new name, with the fixed roots and all that they reach.
fn Copier.start_name(edit self, heap: ObjectHeap) {
  @out.clear()
  @queue.clear()
  @places.grow_to(heap.objects.size, 0)

  scope = Scope { visible: 0, own: 0 }
  for root in heap.layout.fixed_roots { @write_link(heap, scope, heap.roots[root]) }
  _ = @write_objects(heap, scope, no_limit)
  @fixed_count = @queue.size
}

// Writes an interchangeable root's section, which may refer to the first `visible` objects in the
// queue. Returns false if it stopped early, at the first object to begin `limit` or more bytes in.
fn Copier.write_section(
  edit self,
  heap: ObjectHeap,
  root: PendingRoot,
  visible: Size,
  limit: Int = no_limit,
) -> ignorable Bool {
  stop_at = @out.size.saturating_add(limit)
  scope = Scope { visible, own: @queue.size }
  @collisions.clear()
  leb128.put(edit @out, u64(root.group + heap.layout.groups.size * (visible - @fixed_count)))
  @write_link(heap, scope, root.target)
  @write_objects(heap, scope, stop_at)
}

// Writes the scope's own objects, and all the new ones that they lead to. Returns false if it
// stopped early because the output had `stop_at` bytes.
fn Copier.write_objects(edit self, heap: ObjectHeap, scope: Scope, stop_at: Int) -> Bool {
  var next = scope.own
  while next < @queue.size {
    if @out.size >= stop_at { return false }

    Object { kind, start } = heap.objects[@queue[next]]
    layout = heap.layout.kinds[kind]
    for field in layout.values { leb128.put_zigzag(edit @out, heap.words[start + field]) }
    for field in layout.links { @write_link(heap, scope, heap.words[start + field]) }
    next += 1
  }

  true
}

// Writes a link, and adds its target to the queue if this is the first mention of it.
inline fn Copier.write_link(edit self, heap: ObjectHeap, scope: Scope, target: Int) {
  if target == no_object { return @out.push(0) }

  place = @places[target]
  if place >= @queue.size or @queue[place] != target {
    @places[target] = @queue.size
    @queue.push(target)
    leb128.put(edit @out, u64(1 + heap.objects[target].kind))
  } else if scope.visible <= place < scope.own {
    @collisions.push(place)
  } else {
    number = if place < scope.visible { place } else { place - scope.own + scope.visible }
    leb128.put(edit @out, u64(1 + heap.layout.kinds.size + number))
  }
}
