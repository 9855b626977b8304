// Eight interchangeable pieces of two colors stand on a ring of four hubs, and each follows another
// piece. A piece may step to the next hub, or begin to follow another piece on its own hub.
import heapname { ObjectHeap, Ref, Root, Schema }
import ./search { Journal, Move, Puzzle, present }

const colors = [0, 0, 1, 0, 1, 0, 0, 1]
const hub_heights = [0, 0, 0, 1]

const piece_kind = 0
const color_field = 0
const leader_field = 1
const hub_field = 2
const tail_field = 3
const moves_field = 4

// Each piece has a tail of one or two beads, which makes 25 objects in all.
const hub_kind = 1
const bead_kind = 2
const value_field = 0
const next_field = 1

pub data Pieces {}

pub Pieces is Puzzle {
  fn schema(self) -> Schema {
    Schema {
      kinds: [
        [:value, :link, :link, :link, :ignored_value],
        [:value, :link, :ignored_value],
        [:value, :link, :ignored_value],
      ],
      roots: List.filled(colors.size, Root.interchangeable(0)),
    }
  }

  fn start(self) -> ObjectHeap {
    var heap = ObjectHeap(@schema())
    hubs = List.filled_by(hub_heights.size, _ => heap.add(hub_kind))
    for i, hub in hubs {
      heap.set_value(hub, value_field, hub_heights[i])
      heap.set_link(hub, next_field, hubs[(i + 1) % hubs.size])
    }

    pieces = List.filled_by(colors.size, _ => heap.add(piece_kind))
    for i, piece in pieces {
      tip = if colors[i] == 0 { some(add_bead(edit heap, 2, none)) } else { none }
      heap.set_value(piece, color_field, colors[i])
      heap.set_link(piece, leader_field, pieces[i ^ 1])
      heap.set_link(piece, hub_field, hubs[i % hubs.size])
      heap.set_link(piece, tail_field, add_bead(edit heap, 1, tip))
      heap.set_root(i, piece)
    }

    heap
  }

  // A move is from a piece's root to its new leader's, or to its own if it takes a step.
  fn list_moves(self, heap: ObjectHeap, edit moves: List<Move>) {
    for from in 0..colors.size {
      piece = present(heap.root(from))
      for to in 0..colors.size {
        other = present(heap.root(to))
        is_beside = heap.link(other, hub_field) == heap.link(piece, hub_field)
        if is_beside and heap.link(piece, leader_field) != other { moves.push(Move { from, to }) }
      }
    }
  }

  // The piece's first bead is made again, which leaves the old one as garbage.
  fn play(self, edit heap: ObjectHeap, move: Move, edit journal: Journal) {
    piece = present(heap.root(move.from))
    if move.to == move.from {
      hub = present(heap.link(piece, hub_field))
      journal.set_link(edit heap, piece, hub_field, heap.link(hub, next_field))
    } else {
      journal.set_link(edit heap, piece, leader_field, heap.root(move.to))
    }

    worn = present(heap.link(piece, tail_field))
    bead = add_bead(edit heap, heap.value(worn, value_field), heap.link(worn, next_field))
    journal.set_link(edit heap, piece, tail_field, bead)
    heap.set_value(piece, moves_field, heap.value(piece, moves_field) + 1)
  }
}

fn add_bead(edit heap: ObjectHeap, value: Int, next: Ref?) -> Ref {
  bead = heap.add(bead_kind)
  heap.set_value(bead, value_field, value)
  heap.set_link(bead, next_field, next)
  bead
}
