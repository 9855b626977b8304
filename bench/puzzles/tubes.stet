// Ten interchangeable tubes, which hold 32 balls of 8 colors. A top ball may move to any tube that
// has room.
import heapname { ObjectHeap, Root, Schema }
import ./search { Journal, Move, Puzzle, present }

const tube_count = 10
const capacity = 4
const color_count = 8

const ball_kind = 0
const color_field = 0
const below_field = 1
const moves_field = 2

pub data Tubes {}

pub Tubes is Puzzle {
  fn schema(self) -> Schema {
    Schema {
      kinds: [[:value, :link, :ignored_value]],
      roots: List.filled(tube_count, Root.interchangeable(0)),
    }
  }

  fn start(self) -> ObjectHeap {
    var heap = ObjectHeap(@schema())
    for i in 0..color_count * capacity {
      ball = heap.add(ball_kind)
      heap.set_value(ball, color_field, (i + 1) / capacity % color_count)
      heap.set_link(ball, below_field, heap.root(i / capacity))
      heap.set_root(i / capacity, ball)
    }

    heap
  }

  fn list_moves(self, heap: ObjectHeap, edit moves: List<Move>) {
    for to in 0..tube_count {
      if height(heap, to) == capacity { continue }
      for from in 0..tube_count {
        if from != to and heap.root(from) is not none { moves.push(Move { from, to }) }
      }
    }
  }

  // The ball is made again in its new tube, which leaves the old one as garbage.
  fn play(self, edit heap: ObjectHeap, move: Move, edit journal: Journal) {
    taken = present(heap.root(move.from))
    ball = heap.add(ball_kind)
    heap.set_value(ball, color_field, heap.value(taken, color_field))
    heap.set_value(ball, moves_field, heap.value(taken, moves_field) + 1)
    heap.set_link(ball, below_field, heap.root(move.to))
    journal.set_root(edit heap, move.from, heap.link(taken, below_field))
    journal.set_root(edit heap, move.to, ball)
  }
}

fn height(heap: ObjectHeap, tube: Int) -> Int {
  var count = 0, next = heap.root(tube)
  while next is some(ball) {
    count += 1
    next = heap.link(ball, below_field)
  }

  count
}
