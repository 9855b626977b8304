// Runs the three benchmark searches in full. The counts and digests are from before they had a log.
import ../bench/puzzles/boxes { Boxes }
import ../bench/puzzles/pieces { Pieces }
import ../bench/puzzles/search { Puzzle, explore }
import ../bench/puzzles/tubes { Tubes }

fn check(puzzle: any Puzzle, positions: Int, digest: Str) {
  found = explore(puzzle, :undo, 1_000_000)
  if found.positions != positions or found.digest.hex(16) != digest {
    panic("it found {found.positions} positions, with the digest {found.digest.hex(16)}")
  }
}

fn main() {
  check(Tubes {}, 1_173_201, "e40fdbd1797d15e8")
  check(Boxes {}, 1_129_641, "e60722af0ca5248d")
  check(Pieces {}, 1_000_005, "4aa732c104b115c7")
}
