// Finds roots that needn't both be tried, such as identical pieces on one board.
//
// Two roots of a cluster are twins if their sections have equal bytes, and wherever they reach
// different objects, no other root reaches either one. Swapping those objects then swaps the two
// roots and changes nothing else, so the name is the same whichever comes first.
part of heapname

type TwinFinder {
  // For each object that a cluster reaches, how many of its sections have it.
  visits: List<Size> = [],
}

// `reached` has the objects of every root's whole section, one section after another.
fn TwinFinder.count_visits(edit self, heap: ObjectHeap, reached: [Size]) {
  proved require are_below(reached, heap.objects.size)
  claim never panics
  claim @has_counted(reached)

  @visits.grow_to(heap.objects.size, 0)
  for done, object in reached {
    invariant every earlier in reached[..done] { @visits[earlier] == 0 }

    @visits[object] = 0
  }

  for done, object in reached {
    invariant every each in reached { @visits[each] == reached[..done].count_of(each) }

    @visits[object] += 1
  }
}

// The two sections must have equal bytes.
fn TwinFinder.are_twins(self, reached: [Size], a: Span, b: Span) -> Bool {
  require a.size() == b.size()
  proved require @has_counted(reached) and a.is_within(reached.size) and b.is_within(reached.size)
  claim never panics
  claim if result { look_like_twins(a.of(reached), b.of(reached), reached) }

  for i in 0..a.size() {
    (left, right) = (reached[a.start + i], reached[b.start + i])
    if left != right and (@visits[left] > 1 or @visits[right] > 1) { return false }
  }

  true
}
