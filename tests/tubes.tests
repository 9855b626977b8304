// The ball-sorting puzzle. Each tube is an interchangeable root, which leads to its top ball.
import heapname { ObjectHeap, Ref, Root, Schema }

// A ball has a color, a link to the ball below, and an ignored note.
pub const color_field = 0
pub const below_field = 1
pub const note_field = 2

pub fn tubes_schema(count: Size, group: Int = 0) -> Schema {
  Schema {
    kinds: [[:value, :link, :ignored_value]],
    roots: List.filled(count, Root.interchangeable(group)),
  }
}

// Each tube's colors are from bottom to top.
pub fn tubes(colors: [List<Int>]) -> ObjectHeap {
  var heap = ObjectHeap(tubes_schema(colors.size))
  fill(edit heap, colors, note: 0)
  heap
}

// Whatever was in the tubes becomes garbage.
pub fn fill(edit heap: ObjectHeap, colors: [List<Int>], note: Int) {
  for tube, stack in colors {
    heap.set_root(tube, none)
    for color in stack {
      ball = heap.add(0)
      heap.set_value(ball, color_field, color)
      heap.set_link(ball, below_field, heap.root(tube))
      heap.set_value(ball, note_field, note)
      heap.set_root(tube, ball)
    }
  }
}

// A tube's balls, from bottom to top.
pub fn balls_in(heap: ObjectHeap, tube: Int) -> List<Ref> {
  var balls = List<Ref>(), next = heap.root(tube)
  while next is some(ball) {
    balls.push(ball)
    next = heap.link(ball, below_field)
  }

  balls.reversed()
}

pub fn colors_in(heap: ObjectHeap, tube: Int) -> List<Int> {
  balls_in(heap, tube).map(ball => heap.value(ball, color_field))
}
