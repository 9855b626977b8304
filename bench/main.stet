// Times one collection of several heaps, from the usual to the most awkward for the root search.
// It also times pairing each with a copy, which should take only a few times two collections.
import heapname { Collector, ObjectHeap, Ref, Root, Schema }
import extra/timing
import ./look_alikes { first_cells, forked_stacks, game }

// Every object has a value and two links.
fn heap_with_roots(count: Size, role: Root = :interchangeable(0)) -> ObjectHeap {
  ObjectHeap(Schema { kinds: [[:value, :link, :link]], roots: List.filled(count, role) })
}

fn add_node(edit heap: ObjectHeap, value: Int, left: Ref? = none, right: Ref? = none) -> Ref {
  node = heap.add(0)
  heap.set_value(node, 0, value)
  heap.set_link(node, 1, left)
  heap.set_link(node, 2, right)
  node
}

fn add_chain(edit heap: ObjectHeap, length: Size, value: Int, end: Ref? = none) -> Ref? {
  var head = end
  for _ in 0..length { head = add_node(edit heap, value, head) }
  head
}

// Each root has a chain of five objects, and they all end at one board of the given size.
fn pieces(
  count: Size,
  are_alike: Bool,
  board_size: Size,
  role: Root = :interchangeable(0),
) -> ObjectHeap {
  var heap = heap_with_roots(count, role)
  board = add_chain(edit heap, board_size, 0)
  for i in 0..count {
    heap.set_root(i, add_chain(edit heap, 5, if are_alike { 1 } else { i * 5 % count }, board))
  }

  heap
}

// A ring of posts, with `width` identical roots between each post and the next.
fn ring(length: Size, width: Size) -> ObjectHeap {
  var heap = heap_with_roots(length * width)
  posts = List.filled_by(length, _ => add_node(edit heap, 0))
  for i in 0..length * width {
    heap.set_root(i, add_node(edit heap, 1, posts[i % length], posts[(i + 1) % length]))
  }

  heap
}

// Identical roots, each of which links to its row and its column.
fn grid(side: Size) -> ObjectHeap {
  var heap = heap_with_roots(side * side)
  lines = List.filled_by(2 * side, _ => add_node(edit heap, 0))
  for i in 0..side * side {
    heap.set_root(i, add_node(edit heap, 1, lines[i / side], lines[side + i % side]))
  }

  heap
}

fn one_chain(length: Size) -> ObjectHeap {
  var heap = heap_with_roots(1, :fixed)
  heap.set_root(0, add_chain(edit heap, length, 1))
  heap
}

fn with_garbage(take heap: ObjectHeap, count: Size) -> ObjectHeap {
  _ = add_chain(edit heap, count, 0)
  heap
}

fn main() {
  cases: List<(Text, ObjectHeap)> = [
    ("8 fixed roots", pieces(8, are_alike: false, board_size: 0, role: :fixed)),
    ("8 different", pieces(8, are_alike: false, board_size: 0)),
    ("8 alike", pieces(8, are_alike: true, board_size: 0)),
    ("8 different on a board", pieces(8, are_alike: false, board_size: 40)),
    ("8 alike on a board", pieces(8, are_alike: true, board_size: 40)),
    ("8 alike in a ring", ring(8, 1)),
    ("16 alike in a double ring", ring(8, 2)),
    ("9 alike in a grid", grid(3)),
    ("25 alike in a grid", grid(5)),
    ("12 alike, with 6 placed", game(12, 16, first_cells(6))),
    ("12 forked stacks", forked_stacks(12, 120)),
    ("a million objects", one_chain(1_000_000)),
    (
      "8 alike, and much garbage",
      with_garbage(pieces(8, are_alike: true, board_size: 0), 1_000_000),
    ),
    ("one object", one_chain(1)),
  ]

  var collector = Collector()
  copies = cases.map(((_, heap)) => heap)
  report = timing.run((edit bench) => {
    for i, (title, _) in cases {
      bench.time(title, timing.inputs([i]), which => collector.collect(cases[which].1).size)
      bench.time("{title}, paired", timing.inputs([i]), which => {
        collector.pair(cases[which].1, copies[which]) is not none
      })
    }
  })

  Console.print(report.text())
}
