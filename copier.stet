// Copies reachable objects into bytes by Cheney's algorithm, without changing the heap.
part of heapname

const no_limit = Int.max_value()

type Copier {
  out: Buffer = Buffer {},

  // The first `queued` items are the objects that have been reached, in order. Lowering that count
  // forgets the later ones. There's room for the whole heap.
  queue: List<Size> = [],
  queued: Size = 0,

  // Each object's place in the queue, which counts only if the queue has that object there. So this
  // never has to be cleared, and garbage is never visited.
  places: List<Size> = [],

  // How many objects the fixed roots reach.
  fixed_count: Size = 0,

  // The places of any objects that the last section reached, but that a sibling had reached first.
  // If there are some, that section's bytes are of no use.
  collisions: List<Size> = [],
}

// Begins a new name, with the fixed roots and all that they reach.
fn Copier.start_name(edit self, heap: ObjectHeap) {
  @out.truncate(0)
  @queued = 0
  if @queue.size < heap.objects.size {
    @queue.grow_to(heap.objects.size, 0)
    @places.grow_to(heap.objects.size, 0)
  }

  @out.make_room(most_bytes(heap))
  _ = @copy_from(heap, heap.layout.fixed_roots, 0, no_limit)
  @fixed_count = @queued
}

// Writes an interchangeable root's section, which may refer to the first `visible` objects in the
// queue. Returns false if it stopped early, at the first object to begin `limit` or more bytes in.
fn Copier.write_section(
  edit self,
  heap: ObjectHeap,
  root: PendingRoot,
  visible: Size,
  limit: Int = no_limit,
) -> ignorable Bool {
  stop_at = @out.size.saturating_add(limit)
  header = root.group + heap.layout.groups.size * (visible - @fixed_count)
  @collisions.clear()
  @out.make_room(most_bytes(heap))
  store_number(edit @out.bytes, edit @out.size, u64(header))
  @copy_from(heap, [root.index], visible, stop_at)
}

// No section is longer than a header, and a number for each root and each field in the heap.
fn most_bytes(heap: ObjectHeap) -> Size {
  leb128.max_size * (1 + heap.roots.size + heap.words.size)
}

// Writes the roots' links, and all the new objects that they lead to. Returns false if it stopped
// early because the output had `stop_at` bytes.
//
// The queue's places before `visible` keep their numbers, and this call's objects are numbered
// next. Any places in between belong to its siblings.
fn Copier.copy_from(
  edit self,
  heap: ObjectHeap,
  roots: [Size],
  visible: Size,
  stop_at: Int,
) -> Bool {
  // These are locals so that they stay in registers, which saves about a quarter of the time.
  edit out = @out.bytes[..]
  edit queue = @queue[..heap.objects.size]
  edit places = @places[..heap.objects.size]
  kinds = heap.layout.kinds[..]
  own = @queued
  var at: Size = @out.size, queued = own, next = own
  var words = heap.roots[..], links = roots
  loop {
    for field in links {
      target = words[field]
      if target == no_object {
        store_number(edit out, edit at, 0)
      } else if places[target] >= queued or queue[places[target]] != target {
        places[target] = queued
        queue[queued] = target
        queued += 1
        store_number(edit out, edit at, u64(1 + heap.objects[target].kind))
      } else if visible <= places[target] < own {
        @collisions.push(places[target])
      } else {
        place = places[target]
        number = if place < visible { place } else { place - own + visible }
        store_number(edit out, edit at, u64(1 + kinds.size + number))
      }
    }

    if next == queued or at >= stop_at { break }

    Object { kind, start } = heap.objects[queue[next]]
    next += 1
    words = heap.words[start..]
    links = kinds[kind].links
    for field in kinds[kind].values { store_number(edit out, edit at, leb128.zigzag(words[field])) }
  }

  @out.size = at
  @queued = queued
  next == queued
}
