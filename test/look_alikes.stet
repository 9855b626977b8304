// Searches a whole game of identical pieces, and collects two heaps with more than a dozen roots
// that look alike. Each takes a small part of its time limit.
import heapname { Collector, ObjectHeap, PositionLog, Ref }
import ../bench/look_alikes { cell_kind, first_cells, forked_stacks, game, game_schema }
import ../bench/puzzles/search { present }

const piece_count = 12
const most_placed = 6

fn cells_of(heap: ObjectHeap, board: Ref) -> List<Ref> {
  var cells = List<Ref>(), next: Ref? = board
  while next is some(node) {
    cells.push(present(heap.link(node, 0)))
    next = heap.link(node, 1)
  }

  cells
}

// A move places a waiting piece on an empty cell. Returns how many there were.
fn enter_moves(edit log: PositionLog, from: Int, edit heap: ObjectHeap) -> Int {
  log.restore(from, edit heap)
  pieces = List.filled_by(piece_count, root => present(heap.root(root)))
  places = pieces.map(piece => present(heap.link(piece, 0)))
  if places.count(place => heap.kind(place) == cell_kind) == most_placed { return 0 }

  waiting = places.find_where(place => heap.kind(place) != cell_kind) else panic("none is waiting")
  empty_cells = cells_of(heap, places[waiting]).filter(cell => not places.has(cell))
  for move, cell in empty_cells {
    heap.set_link(pieces[waiting], 0, cell)
    _ = log.enter(heap, from, move)
  }

  empty_cells.size
}

fn check_search() {
  start = Clock.monotonic()
  var log = PositionLog(game_schema(piece_count)), heap = game(piece_count, 16, [])
  var from = log.enter_start(heap).number, moves = 0
  while from < log.size() {
    moves += enter_moves(edit log, from, edit heap)
    from += 1
  }

  time = Clock.monotonic() - start
  if log.size() != 14_893 or moves != 79_104 or time >= 10s {
    panic("the search found {log.size()} positions and {moves} moves in {time}")
  }
}

// It has a few tries, in case the machine is busy.
fn check_time(title: Str, heap: ObjectHeap) {
  var collector = Collector()
  for _ in 0..5 {
    start = Clock.monotonic()
    _ = collector.collect(heap)
    if Clock.monotonic() - start < 10ms { return }
  }

  panic("collecting {title} takes over 10 ms")
}

fn main() {
  check_search()
  check_time("nine placed pieces and nine waiting", game(18, 64, first_cells(9)))
  check_time("24 forked stacks", forked_stacks(24, 24))
}
