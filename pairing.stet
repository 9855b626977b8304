// Pairs up two heaps that have one position, so that a move can be carried from one to the other.
part of heapname

// Leaves the heap's name in the copier's output, and returns its roots in the name's order. The
// quick code doesn't keep track of those, so this always uses the general code.
fn Collector.write_and_list_roots(edit self, heap: ObjectHeap) -> List<Size> {
  @copier.is_marking = true
  @write_name(heap)
  @copier.is_marking = false

  var roots = List<Size>()
  roots.reserve(heap.roots.size)
  roots.extend(heap.layout.fixed_roots)
  for mark in @copier.out.marks { roots.push(mark.root) }
  roots
}
