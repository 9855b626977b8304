// Heaps whose interchangeable roots look alike, and differ only in what they share.
import heapname { ObjectHeap, Ref, Root, Schema }

pub const cell_kind = 0
const node_kind = 1
const piece_kind = 2

// Roots that may all trade places.
pub fn one_group(size: Size) -> List<Root> { List.filled(size, Root.interchangeable(0)) }

pub fn game_schema(piece_count: Size) -> Schema {
  Schema { kinds: [[:value], [:link, :link], [:link]], roots: one_group(piece_count) }
}

// The board is a list of blank cells. The first few pieces each link to the cell that's given for
// it, and the others are waiting, and link to the head of the list.
pub fn game(piece_count: Size, cell_count: Size, placed_on: [Int]) -> ObjectHeap {
  var heap = ObjectHeap(game_schema(piece_count)), board: Ref? = none
  cells = List.filled_by(cell_count, _ => heap.add(cell_kind))
  for cell in reverse cells {
    node = heap.add(node_kind)
    heap.set_link(node, 0, cell)
    heap.set_link(node, 1, board)
    board = node
  }

  for root in 0..piece_count {
    piece = heap.add(piece_kind)
    heap.set_link(piece, 0, if root < placed_on.size { cells[placed_on[root]] } else { board })
    heap.set_root(root, piece)
  }

  heap
}

pub fn first_cells(count: Size) -> List<Int> { List.filled_by(count, cell => cell) }

pub fn stacks_schema(count: Size) -> Schema {
  Schema { kinds: [[:value, :link]], roots: one_group(count) }
}

// The stacks have the same colors, and each forks from the first at a different level.
pub fn forked_stacks(count: Size, height: Size) -> ObjectHeap {
  var heap = ObjectHeap(stacks_schema(count)), first = List<Ref>()
  for root in 0..count {
    shared_count = if root == 0 { 0 } else { height - root * height / count }
    var top = first.get(shared_count - 1)
    for level in shared_count..height {
      ball = heap.add(0)
      heap.set_value(ball, 0, level % 5)
      heap.set_link(ball, 1, top)
      top = ball
      if root == 0 { first.push(ball) }
    }

    heap.set_root(root, top)
  }

  heap
}
