// Times a search of about a million positions in one of three puzzles.
import ./boxes { Boxes, open_board }
import ./pieces { Pieces }
import ./search { Retreat, Summary, explore }
import ./tubes { Tubes }

type PuzzleName = tubes | boxes | open_boxes | pieces

fn search(puzzle: PuzzleName, retreat: Retreat, limit: Int) -> Summary {
  match puzzle {
    :tubes => explore(Tubes {}, retreat, limit)
    :boxes => explore(Boxes {}, retreat, limit)
    :open_boxes => explore(Boxes { board: open_board }, retreat, limit)
    :pieces => explore(Pieces {}, retreat, limit)
  }
}

fn requested_search() -> (PuzzleName, Retreat)? {
  [puzzle, retreat] = Env.args() else return none
  (try PuzzleName.from_name("{puzzle}"), try Retreat.from_name("{retreat}"))
}

fn main() -> u8 {
  (puzzle, retreat) = requested_search() else {
    Log.line("usage: puzzles tubes|boxes|open_boxes|pieces undo|restore")
    return 2
  }

  start = Clock.monotonic()
  Summary { positions, moves, digest } = search(puzzle, retreat, 1_000_000)
  Log.line("{Clock.monotonic() - start}")
  Console.print("{positions} positions, {moves} moves, digest {digest.hex(16)}")
  0
}
