// Finds roots that needn't both be tried, such as identical pieces on one board.
//
// Two roots of a cluster are twins if their sections have equal bytes, and wherever they reach
// different objects, no other root reaches either one. Swapping those objects then swaps the two
// roots and changes nothing else, so the name is the same whichever comes first.
part of heapname

type TwinFinder {
  // The objects in each root's section, one section after another.
  reached: List<Size> = [],

  // For each of those objects, how many sections have it.
  visits: List<Size> = [],
}

fn TwinFinder.clear(edit self) { @reached.clear() }

// Remembers a section's objects, and returns where it put them.
fn TwinFinder.record(edit self, objects: [Size]) -> Span {
  start = @reached.size
  @reached.extend(objects)
  Span { start, end: @reached.size }
}

// Call this once the whole section of every root in the cluster has been recorded.
fn TwinFinder.count_visits(edit self, heap: ObjectHeap) {
  proved require are_below(@reached, heap.objects.size)
  claim never panics
  claim @has_counted()

  @visits.grow_to(heap.objects.size, 0)
  for done, object in @reached {
    invariant every earlier in @reached[..done] { @visits[earlier] == 0 }

    @visits[object] = 0
  }

  for done, object in @reached {
    invariant every each in @reached { @visits[each] == @reached[..done].count_of(each) }

    @visits[object] += 1
  }
}

// The two sections must have equal bytes.
fn TwinFinder.are_twins(self, a: Span, b: Span) -> Bool {
  require a.size() == b.size()
  proved require @has_counted() and a.is_within(@reached.size) and b.is_within(@reached.size)
  claim never panics
  claim if result { look_like_twins(a.of(@reached), b.of(@reached), @reached) }

  for i in 0..a.size() {
    (left, right) = (@reached[a.start + i], @reached[b.start + i])
    if left != right and (@visits[left] > 1 or @visits[right] > 1) { return false }
  }

  true
}
