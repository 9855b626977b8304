// Tests of the marks that tell pairing which root wrote each section.
import ./bench/look_alikes { one_group }

// Roots 1 and 3 share a post, so their orders are tried. The other two are each written alone.
test "the general code can say which root each section came from" {
  roots: List<Root> = one_group(4) + [Root.fixed]
  var heap = ObjectHeap(Schema { kinds: [[], [:value, :link]], roots }), collector = Collector()
  post = heap.add(0)
  for root, value in [9, 5, 1, 4] {
    piece = heap.add(1)
    heap.set_value(piece, 0, value)
    heap.set_link(piece, 1, if root % 2 == 1 { post } else { none })
    heap.set_root(root, piece)
  }

  expect collector.write_and_list_roots(heap) == [4, 2, 3, 1, 0]

  // Collecting doesn't pay for that.
  _ = collector.collect(heap)
  expect collector.copier.out.marks.is_empty()
}
