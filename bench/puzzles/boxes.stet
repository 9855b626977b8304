// A player pushes six identical boxes around a board.
import heapname { ObjectHeap, Ref, Root, Schema }
import ./search { Journal, Move, Puzzle, present }

// A box is $, a goal is *, and the player is @. This has 60 cells.
const walled_board: List<Text> = [
  "##########",
  "#$.*..$.*#",
  "#....#...#",
  "#...$....#",
  "#*#.@....#",
  "#..$..#.*#",
  "#........#",
  "#.#......#",
  "#*$....*$#",
  "##########",
]

// This has 20 by 20 cells, which is too many for the package's quick code.
pub const open_board: List<Text> = open_rows + middle_rows + open_rows

const open_rows: List<Text> = List.filled(7, ".".repeat(20))

const middle_rows: List<Text> = [
  ".......*....*.......",
  "........$..$........",
  ".......*.@$.*.......",
  "........$..$........",
  ".........$..........",
  ".......*....*.......",
]

// A cell's first four fields link to its neighbors.
const cell_kind = 0
const directions = [(0, -1), (1, 0), (0, 1), (-1, 0)]
const goal_field = 4
const visits_field = 5

const player_kind = 1
const box_kind = 2
const cell_field = 0
const moves_field = 1

// The boxes' roots come after the player's.
const player_root = 0
const box_count = 6

pub data Boxes { board: List<Text> = walled_board }

pub Boxes is Puzzle {
  fn schema(self) -> Schema {
    Schema {
      kinds: [
        [:link, :link, :link, :link, :value, :ignored_value],
        [:link, :ignored_value],
        [:link, :ignored_value],
      ],
      roots: [Root.fixed] + List.filled(box_count, Root.interchangeable(0)),
    }
  }

  fn start(self) -> ObjectHeap {
    var heap = ObjectHeap(@schema())
    var cells = Map<(Int, Int), Ref>()
    for y, row in @board {
      for x, square in row.bytes {
        if square != '#' { cells[(x, y)] = heap.add(cell_kind) }
      }
    }

    var box_root = player_root
    for (x, y), cell in cells {
      for field, (dx, dy) in directions { heap.set_link(cell, field, cells.get((x + dx, y + dy))) }
      match @board[y][x] {
        '*' => heap.set_value(cell, goal_field, 1)
        '@' => heap.set_root(player_root, add_on(edit heap, player_kind, cell))
        '$' => {
          box_root += 1
          heap.set_root(box_root, add_on(edit heap, box_kind, cell))
        }
        else => {}
      }
    }

    heap
  }

  // A move is from the root of the box that's pushed, or else the player's, in a direction.
  fn list_moves(self, heap: ObjectHeap, edit moves: List<Move>) {
    here = cell_of(heap, player_root)
    for direction in 0..directions.size {
      ahead = heap.link(here, direction) else continue
      if box_on(heap, ahead) is some(box_root) {
        beyond = heap.link(ahead, direction) else continue
        if box_on(heap, beyond) is none { moves.push(Move { from: box_root, to: direction }) }
      } else {
        moves.push(Move { from: player_root, to: direction })
      }
    }
  }

  // The player is made again on each step, which leaves the old one as garbage.
  fn play(self, edit heap: ObjectHeap, move: Move, edit journal: Journal) {
    ahead = present(heap.link(cell_of(heap, player_root), move.to))
    heap.set_value(ahead, visits_field, heap.value(ahead, visits_field) + 1)
    player = add_on(edit heap, player_kind, ahead)
    journal.set_root(edit heap, player_root, player)
    if move.from != player_root {
      box = present(heap.root(move.from))
      heap.set_value(box, moves_field, heap.value(box, moves_field) + 1)
      journal.set_link(edit heap, box, cell_field, heap.link(ahead, move.to))
    }
  }
}

fn add_on(edit heap: ObjectHeap, kind: Int, cell: Ref) -> Ref {
  object = heap.add(kind)
  heap.set_link(object, cell_field, cell)
  object
}

fn cell_of(heap: ObjectHeap, root: Int) -> Ref {
  present(heap.link(present(heap.root(root)), cell_field))
}

fn box_on(heap: ObjectHeap, cell: Ref) -> Int? {
  for root in 1..=box_count {
    if cell_of(heap, root) == cell { return root }
  }

  none
}
