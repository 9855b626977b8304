// Tests of how much memory a log takes for each position. Its lists grow in place, so a large one
// takes about what a copy of it asks the allocator for.
import heapname { PositionLog }
import sim
import ../bench/puzzles/boxes { Boxes, open_board }
import ../bench/puzzles/pieces { Pieces }
import ../bench/puzzles/search { Puzzle, fill_log }
import ../bench/puzzles/tubes { Tubes }

fn memory_of(log: PositionLog) -> Int {
  var copies = List<PositionLog>()
  sim.bytes_allocated(() => copies.push(log))
}

fn searched(puzzle: any Puzzle, limit: Int) -> PositionLog {
  var log = PositionLog(puzzle.schema())
  _ = fill_log(edit log, puzzle, :undo, limit)
  log
}

// This compares two searches, to leave out what a log takes only once.
fn bytes_per_position(puzzle: any Puzzle) -> Int {
  (small, large) = (searched(puzzle, 3000), searched(puzzle, 6000))
  (memory_of(large) - memory_of(small)) / (large.size() - small.size())
}

// Each limit is what a whole benchmark search may take, divided by its positions.
test "the benchmark searches keep within their memory" {
  set_time_limit(120s)
  expect bytes_per_position(Tubes {}) <= 170_000_000 / 1_173_201
  expect bytes_per_position(Boxes {}) <= 100_000_000 / 1_129_641
  expect bytes_per_position(Pieces {}) <= 150_000_000 / 1_000_005
}

// The general code names these positions. Each name has about 2,800 bytes.
test "a large board is kept once for each cell that the player has been on" {
  set_time_limit(120s)
  log = searched(Boxes { board: open_board }, 3000)
  boards = Set.of(List.filled_by(log.size(), number => copy log.name(number)[..2500]))
  expect boards.size <= 400
  expect memory_of(log) <= 120 * log.size() + 3000 * boards.size + 100_000
}
