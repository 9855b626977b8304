// Copies reachable objects into bytes by Cheney's algorithm, without changing the heap.
part of heapname

type Copier {
  out: List<u8> = [],

  // The objects that have been reached, in order. An object's number is its place here.
  queue: List<Size> = [],

  // Each object's place in the queue, which counts only if the queue has that object there. So this
  // never has to be cleared, and garbage costs no time.
  places: List<Size> = [],
}

fn Copier.reset(edit self, heap: ObjectHeap) {
  @out.clear()
  @queue.clear()
  @places.grow_to(heap.objects.size, 0)
}

// Writes the objects in the queue from `first` on, and all the new ones that they lead to.
fn Copier.write_objects(edit self, heap: ObjectHeap, first: Size) {
  var next = first
  while next < @queue.size {
    Object { kind, start } = heap.objects[@queue[next]]
    layout = heap.layout.kinds[kind]
    for field in layout.values { leb128.put_zigzag(edit @out, heap.words[start + field]) }
    for field in layout.links { @write_link(heap, heap.words[start + field]) }
    next += 1
  }
}

// Writes a link, and adds its target to the queue if this is the first mention of it.
inline fn Copier.write_link(edit self, heap: ObjectHeap, target: Int) {
  if target == no_object { return @out.push(0) }

  place = @places[target]
  if place < @queue.size and @queue[place] == target {
    leb128.put(edit @out, u64(1 + heap.layout.kinds.size + place))
  } else {
    @places[target] = @queue.size
    @queue.push(target)
    leb128.put(edit @out, u64(1 + heap.objects[target].kind))
  }
}
