// Explores every position of the Tower of Hanoi with four pegs, and prints the shortest solution.
// Only the goal peg is special, so the other three are interchangeable.
import heapname { Collector, ObjectHeap, PositionLog, Schema, Step }

// There's one kind of object, with three fields.
const disk_kind = 0
const size_field = 0
const below_field = 1
const moves_field = 2  // How often the disk has moved, which isn't part of the position.

// Each peg is a root, which leads to its top disk.
const peg_count = 4
const goal_peg = 0
const start_peg = 1

const schema = Schema {
  kinds: [[:value, :link, :ignored_value]],
  roots: [:fixed, :interchangeable(0), :interchangeable(0), :interchangeable(0)],
}

// From one peg to another.
data Move { from: Int, to: Int }

// The log knows a move by its place in this list.
const all_moves =
  List.filled_by(peg_count * peg_count, i => Move { from: i / peg_count, to: i % peg_count })

data Summary { positions: Int, solution: List<Move> }

fn starting_position(disks: Size) -> ObjectHeap {
  var heap = ObjectHeap(schema)
  for size in reverse 1..=disks {
    disk = heap.add(disk_kind)
    heap.set_value(disk, size_field, size)
    heap.set_link(disk, below_field, heap.root(start_peg))
    heap.set_root(start_peg, disk)
  }

  heap
}

// Moves a peg's top disk, or returns false if the rules don't allow that.
fn move_disk(edit heap: ObjectHeap, from: Int, to: Int) -> ignorable Bool {
  disk = heap.root(from) else return false
  if heap.root(to) is some(top) and heap.value(top, size_field) <= heap.value(disk, size_field) {
    return false
  }

  heap.set_root(from, heap.link(disk, below_field))
  heap.set_link(disk, below_field, heap.root(to))
  heap.set_root(to, disk)
  heap.set_value(disk, moves_field, heap.value(disk, moves_field) + 1)
  true
}

fn is_solved(heap: ObjectHeap) -> Bool {
  for peg in 0..peg_count {
    if peg != goal_peg and heap.root(peg) is not none { return false }
  }

  true
}

// A breadth-first search. Positions are numbered as they're found, so the log is also its queue.
fn explore(disks: Size) -> Summary {
  var log = PositionLog(schema), heap = starting_position(disks), solved: Int? = none
  var number = log.enter_start(heap).number
  while number < log.size() {
    log.restore(number, edit heap)
    if is_solved(heap) { solved = number }
    for i, move in all_moves {
      if not move_disk(edit heap, move.from, move.to) { continue }
      _ = log.enter(heap, from: number, move: i)
      move_disk(edit heap, move.to, move.from)
    }

    number += 1
  }

  route = log.route(solved else panic("it can always be solved"))
  Summary { positions: log.size(), solution: carry_over(edit log, route, starting_position(disks)) }
}

// A logged move is by the pegs of a restored heap, which may have traded places. This returns the
// same moves by the pegs of our own heap, and plays them on it to keep the two in step.
fn carry_over(edit log: PositionLog, route: [Step], take own: ObjectHeap) -> List<Move> {
  var collector = Collector(), restored = ObjectHeap(schema), moves = List<Move>()
  for step in route {
    log.restore(step.from, edit restored)
    partners = collector.pair(restored, own) else panic("our heap has left the route")
    logged = all_moves[step.move]
    move = Move { from: partners.root(logged.from), to: partners.root(logged.to) }
    if not move_disk(edit own, move.from, move.to) { panic("a logged move isn't legal") }
    moves.push(move)
  }

  moves
}

// The lines that the program prints.
pub fn report(disks: Size) -> List<Text> {
  Summary { positions, solution } = explore(disks)
  var lines: List<Text> = [
    "{positions.with_noun("position")}, and a solution in {solution.size.with_noun("move")}",
    "The disks start on peg {start_peg}, and end on peg {goal_peg}.",
  ]

  for move in solution { lines.push("peg {move.from} to peg {move.to}") }
  lines
}

fn requested_disks() -> Size? {
  [count] = Env.args() else return none
  Size.of(try count.to_int())
}

fn main() -> u8 {
  disks = requested_disks() else {
    Log.line("usage: hanoi DISKS")
    return 2
  }

  for line in report(disks) { Console.print(line) }
  0
}
