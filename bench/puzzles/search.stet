// A puzzle checker's breadth-first search, which keeps its positions and their routes in a log.
import heapname { ObjectHeap, PositionLog, Ref, Schema }
import xxh

pub trait Puzzle {
  schema(self) -> Schema
  start(self) -> ObjectHeap
  list_moves(self, heap: ObjectHeap, edit moves: List<Move>)
  play(self, edit heap: ObjectHeap, move: Move, edit journal: Journal)
}

// What these two numbers mean is up to the puzzle.
pub data Move { from: Int, to: Int }

// Changes a heap, and remembers how to change it back.
pub type Journal { changes: List<Change> = [] }

type Change = root(Int, Ref?) | link(Ref, Int, Ref?)

pub fn Journal.set_root(edit self, edit heap: ObjectHeap, root: Int, target: Ref?) {
  @changes.push(:root(root, heap.root(root)))
  heap.set_root(root, target)
}

pub fn Journal.set_link(edit self, edit heap: ObjectHeap, object: Ref, field: Int, target: Ref?) {
  @changes.push(:link(object, field, heap.link(object, field)))
  heap.set_link(object, field, target)
}

fn Journal.undo(edit self, edit heap: ObjectHeap) {
  while @changes.pop() is some(change) {
    match change {
      :root(root, target) => heap.set_root(root, target)
      :link(object, field, target) => heap.set_link(object, field, target)
    }
  }
}

// How the search gets back to a position after each of its moves.
pub type Retreat = undo | restore

// The digest covers every position's name, in the order that they were found.
pub data Summary { positions: Int, moves: Int, digest: u64 }

// Stops when it has seen `limit` positions, and made three times as many moves.
pub fn explore(puzzle: any Puzzle, retreat: Retreat, limit: Int) -> Summary {
  var log = PositionLog(puzzle.schema())
  fill_log(edit log, puzzle, retreat, limit) catch e { panic("the log refused a call: {e}") }
}

// Positions are numbered as they're found, so the log is also the search's queue. A move is logged
// as its place in the puzzle's list.
pub fn fill_log(
  edit log: PositionLog,
  puzzle: any Puzzle,
  retreat: Retreat,
  limit: Int,
) -> Summary {
  var heap = puzzle.start(), journal = Journal {}, moves = List<Move>()
  var move_count = 0, digest = u64(0)
  var from = log.enter_start(heap).number
  while from < log.size() and (log.size() < limit or move_count < 3 * limit) {
    log.restore(from, edit heap)
    moves.clear()
    puzzle.list_moves(heap, edit moves)
    move_count += moves.size
    for i, move in moves {
      puzzle.play(edit heap, move, edit journal)
      entry = log.enter(heap, from, i)
      if entry.is_new { digest = xxh.xxh64(log.name(entry.number), digest) }

      match retreat {
        :undo => journal.undo(edit heap)
        :restore => {
          journal.changes.clear()
          log.restore(from, edit heap)
        }
      }
    }

    from += 1
  }

  Summary { positions: log.size(), moves: move_count, digest }
}

// Follows a link or a root that the puzzle never leaves empty.
pub fn present(target: Ref?) -> Ref { target else panic("a link was empty") }
