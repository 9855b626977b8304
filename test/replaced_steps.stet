// Replaces steps at both ends of a route of a million.
import heapname { CircularRoute, ObjectHeap, PositionLog, Schema, Step }

const last = 1_000_000
const schema = Schema { kinds: [[:value]], roots: [:fixed] }

// Each position is entered from the one before, by a move that's its own number.
fn chain() -> PositionLog {
  var log = PositionLog(schema), heap = ObjectHeap(schema)
  counter = heap.add(0)
  heap.set_root(0, counter)
  _ = log.enter_start(heap)
  for number in 1..=last {
    heap.set_value(counter, 0, number)
    _ = log.enter(heap, number - 1, number)
  }

  log
}

fn is_circular(edit log: PositionLog, number: Int, from: Int) -> Bool {
  log.replace_step(number, from, 0) catch CircularRoute { .. } { return true }
  false
}

fn main() {
  var log = chain()
  if not is_circular(edit log, 1, from: last) { panic("a circle of a million steps was accepted") }

  log.replace_step(last - 1, from: 0, move: -1)
  shortcut = [Step { from: 0, move: -1 }, Step { from: last - 1, move: last }]
  if log.route(last) != shortcut[..] { panic("the last position didn't take the shortcut") }

  route = log.route(last - 2)
  if route.size != last - 2 {
    panic("a route that should have stayed has {route.size} steps")
  }

  // The last position no longer depends on 1, which can now follow it.
  log.replace_step(1, from: last, move: -2)
  if log.route(last - 2) != shortcut[..] + [Step { from: last, move: -2 }] + route[1..] {
    panic("a long route didn't follow its first step")
  }
}
