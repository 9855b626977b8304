// Explores every position of the Tower of Hanoi with four pegs, and finds the shortest solution.
// Only the goal peg is special, so the other three are interchangeable.
import heapname { Collector, ObjectHeap, Schema }

// There's one kind of object, with three fields.
const disk_kind = 0
const size_field = 0
const below_field = 1
const moves_field = 2  // How often the disk has moved, which isn't part of the position.

// Each peg is a root, which leads to its top disk.
const peg_count = 4
const goal_peg = 0
const start_peg = 1

const schema = Schema {
  kinds: [[:value, :link, :ignored_value]],
  roots: [:fixed, :interchangeable(0), :interchangeable(0), :interchangeable(0)],
}

data Summary { positions: Int, fewest_moves: Int }

fn starting_position(disks: Size) -> ObjectHeap {
  var heap = ObjectHeap(schema)
  for size in reverse 1..=disks {
    disk = heap.add(disk_kind)
    heap.set_value(disk, size_field, size)
    heap.set_link(disk, below_field, heap.root(start_peg))
    heap.set_root(start_peg, disk)
  }

  heap
}

// Moves a peg's top disk, or returns false if the rules don't allow that.
fn move_disk(edit heap: ObjectHeap, from: Int, to: Int) -> ignorable Bool {
  disk = heap.root(from) else return false
  if heap.root(to) is some(top) and heap.value(top, size_field) <= heap.value(disk, size_field) {
    return false
  }

  heap.set_root(from, heap.link(disk, below_field))
  heap.set_link(disk, below_field, heap.root(to))
  heap.set_root(to, disk)
  heap.set_value(disk, moves_field, heap.value(disk, moves_field) + 1)
  true
}

fn is_solved(heap: ObjectHeap) -> Bool {
  for peg in 0..peg_count {
    if peg != goal_peg and heap.root(peg) is not none { return false }
  }

  true
}

// A breadth-first search, which stores positions only as their names.
fn explore(disks: Size) -> Summary {
  var collector = Collector(), heap = starting_position(disks)
  var frontier: List<List<u8>> = [copy collector.collect(heap)]
  var seen = Set.of(frontier), moves = 0, fewest_moves: Int? = none
  while not frontier.is_empty() {
    for position in frontier.take() {
      collector.restore(position, edit heap) catch e { panic("a name was damaged: {e}") }
      if is_solved(heap) { fewest_moves = moves }
      for from in 0..peg_count {
        for to in 0..peg_count {
          if not move_disk(edit heap, from, to) { continue }
          name = collector.collect(heap)
          if not seen.has(name) {
            seen.add(name)
            frontier.push(name)
          }

          move_disk(edit heap, to, from)
        }
      }
    }

    moves += 1
  }

  Summary { positions: seen.size, fewest_moves: fewest_moves else panic("it can always be solved") }
}

fn requested_disks() -> Size? {
  [count] = Env.args() else return none
  Size.of(try count.to_int())
}

fn main() -> u8 {
  disks = requested_disks() else {
    Log.line("usage: hanoi DISKS")
    return 2
  }

  Summary { positions, fewest_moves } = explore(disks)
  Console.print("{positions.with_commas()} positions, and a solution in {fewest_moves} moves")
  0
}
