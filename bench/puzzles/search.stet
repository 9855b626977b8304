// A puzzle checker's breadth-first search, which keeps each position only as its name.
import heapname { Collector, ObjectHeap, Ref }
import xxh

pub trait Puzzle {
  start(self) -> ObjectHeap
  list_moves(self, heap: ObjectHeap, edit moves: List<Move>)
  play(self, edit heap: ObjectHeap, move: Move, edit journal: Journal)
}

// What these two numbers mean is up to the puzzle.
pub data Move { from: Int, to: Int }

// Changes a heap, and remembers how to change it back.
pub type Journal { changes: List<Change> = [] }

type Change = root(Int, Ref?) | link(Ref, Int, Ref?)

pub fn Journal.set_root(edit self, edit heap: ObjectHeap, root: Int, target: Ref?) {
  @changes.push(:root(root, heap.root(root)))
  heap.set_root(root, target)
}

pub fn Journal.set_link(edit self, edit heap: ObjectHeap, object: Ref, field: Int, target: Ref?) {
  @changes.push(:link(object, field, heap.link(object, field)))
  heap.set_link(object, field, target)
}

fn Journal.undo(edit self, edit heap: ObjectHeap) {
  while @changes.pop() is some(change) {
    match change {
      :root(root, target) => heap.set_root(root, target)
      :link(object, field, target) => heap.set_link(object, field, target)
    }
  }
}

// How the search gets back to a position after each of its moves.
pub type Retreat = undo | restore

// The digest covers every position's name, in the order that they were found.
pub data Summary { positions: Int, moves: Int, digest: u64 }

// Stops when it has seen `limit` positions, and made three times as many moves.
pub fn explore(puzzle: any Puzzle, retreat: Retreat, limit: Int) -> Summary {
  var collector = Collector(), heap = puzzle.start(), journal = Journal {}, moves = List<Move>()
  var frontier: List<List<u8>> = [copy collector.collect(heap)]
  var seen = Set.of(frontier), move_count = 0, digest = u64(0)
  while not frontier.is_empty() {
    for position in frontier.take() {
      if seen.size >= limit and move_count >= 3 * limit {
        return Summary { positions: seen.size, moves: move_count, digest }
      }

      restore(edit collector, position, edit heap)
      moves.clear()
      puzzle.list_moves(heap, edit moves)
      move_count += moves.size
      for move in moves {
        puzzle.play(edit heap, move, edit journal)
        name = collector.collect(heap)
        if not seen.has(name) {
          seen.add(name)
          frontier.push(name)
          digest = xxh.xxh64(name, digest)
        }

        match retreat {
          :undo => journal.undo(edit heap)
          :restore => {
            journal.changes.clear()
            restore(edit collector, position, edit heap)
          }
        }
      }
    }
  }

  Summary { positions: seen.size, moves: move_count, digest }
}

fn restore(edit collector: Collector, name: [u8], edit heap: ObjectHeap) {
  collector.restore(name, edit heap) catch e { panic("a name was damaged: {e}") }
}

// Follows a link or a root that the puzzle never leaves empty.
pub fn present(target: Ref?) -> Ref { target else panic("a link was empty") }
