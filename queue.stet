// Lists a heap's objects as a walk meets them, each once. The copier and pairing both walk with it.
part of heapname

type ObjectQueue {
  // The first `size` items are the objects that have been met, in order. Lowering that count
  // forgets the later ones. There's room for the whole heap.
  objects: List<Size> = [],
  size: Size = 0,

  // Each object's place in the queue, which counts only if the queue has that object there. So this
  // never has to be cleared, and garbage is never visited.
  places: List<Size> = [],
}
  claim @objects.size == @places.size

// Empties the queue, and makes room for all of a heap's objects.
inline fn ObjectQueue.begin(edit self, heap: ObjectHeap) {
  @size = 0
  if @objects.size < heap.objects.size {
    @objects.grow_to(heap.objects.size, 0)
    @places.grow_to(heap.objects.size, 0)
  }
}

inline fn ObjectQueue.place_of(self, object: Size) -> Size? {
  place = @places[object]
  if place < @size and @objects[place] == object { place } else { none }
}

// The object mustn't be in the queue already.
inline fn ObjectQueue.push(edit self, object: Size) {
  @places[object] = @size
  @objects[@size] = object
  @size += 1
}
