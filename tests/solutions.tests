// The whole job: search with a log, and then play a route on a heap that was never restored.
import heapname { Collector, Entry, ObjectHeap, PositionLog, Step }
import random
import ./tubes { balls_in, below_field, color_field, colors_in, tubes, tubes_schema }

const capacity = 4

// Moves a top ball to an empty tube or onto its own color, or returns false if it can't go there.
fn pour(edit heap: ObjectHeap, from: Int, to: Int) -> Bool {
  ball = heap.root(from) else return false
  if from == to or balls_in(heap, to).size == capacity { return false }
  if heap.root(to) is some(top) and heap.value(top, color_field) != heap.value(ball, color_field) {
    return false
  }

  heap.set_root(from, heap.link(ball, below_field))
  heap.set_link(ball, below_field, heap.root(to))
  heap.set_root(to, ball)
  true
}

fn search(start: [List<Int>]) -> PositionLog {
  count = start.size
  var log = PositionLog(tubes_schema(count)), heap = tubes(start)
  var from = log.enter_start(heap).number
  while from < log.size() {
    for move in 0..count * count {
      log.restore(from, edit heap)
      if pour(edit heap, move / count, move % count) { _ = log.enter(heap, from, move) }
    }

    from += 1
  }

  log
}

// Sets the puzzle up, plays a route on it, and returns the heap as that leaves it.
fn play(edit log: PositionLog, start: [List<Int>], route: [Step]) -> ObjectHeap {
  count = start.size
  var collector = Collector(), own = tubes(start), restored = ObjectHeap(tubes_schema(count))
  for step in route {
    log.restore(step.from, edit restored)
    partners = collector.pair(restored, own) else panic("the route has been left")
    (from, to) = (partners.root(step.move / count), partners.root(step.move % count))
    expect pour(edit own, from, to)
  }

  own
}

test "a solution can be played on the puzzle as it was printed" {
  set_time_limit(120s)
  start: List<List<Int>> = [[1, 2, 3, 1], [], [3, 3, 2, 4], [4, 1, 2, 4], [], [2, 4, 1, 3]]
  var log = search(start)
  expect log.size() == 898

  sorted: List<List<Int>> = [[], [], [1, 1, 1, 1], [2, 2, 2, 2], [3, 3, 3, 3], [4, 4, 4, 4]]
  route = log.route(log.find(tubes(sorted)) else panic("it can be solved"))
  expect route.size == 14
  own = play(edit log, start, route)
  expect List.filled_by(start.size, tube => colors_in(own, tube)).sorted() == sorted
}

test "every route can be played, and ends in its own position" {
  set_time_limit(120s)
  var rng = random.new(each(0..5)), colors = List.filled_by(8, i => i % 3)
  rng.shuffle(edit colors)
  start: List<List<Int>> = [colors[..3], [], colors[3..4], [], colors[4..], []]
  var log = search(start)
  for number in 0..log.size() {
    own = play(edit log, start, log.route(number))
    expect log.find(own) == number
  }
}

// Each ball that has another color somewhere below it has to move at least once.
fn misplaced_balls(heap: ObjectHeap, count: Size) -> Int {
  List.filled_by(count, tube => colors_in(heap, tube)).sum(colors => {
    colors.size - (colors.find_where(color => color != colors[0]) else colors.size)
  })
}

// A position in a best-first search's queue. Ties go to the lowest `tie`.
data Queued { estimate: Int, tie: Int, number: Int, cost: Int }

fn is_better(a: Queued, b: Queued) -> Bool { (a.estimate, a.tie) < (b.estimate, b.tie) }

// Searches until it takes the goal from the queue, and returns the fewest moves that it found to
// each position.
fn search_best_first(
  edit log: PositionLog,
  start: [List<Int>],
  goal: ObjectHeap,
  tie_of: fn(Int) -> Int,
) -> List<Int> {
  count = start.size
  var heap = tubes(start), costs: List<Int> = [0], queue = Heap<Queued>()
  first = log.enter_start(heap).number
  queue.push(Queued { estimate: 0, tie: 0, number: first, cost: 0 }, is_better)
  while queue.pop(is_better) is some(next) and log.find(goal) != next.number {
    if next.cost > costs[next.number] { continue }

    cost = next.cost + 1
    log.restore(next.number, edit heap)
    for move in 0..count * count {
      if not pour(edit heap, move / count, move % count) { continue }

      Entry { number, is_new } = log.enter(heap, next.number, move)
      estimate = cost + misplaced_balls(heap, count)
      log.restore(next.number, edit heap)
      if is_new {
        costs.push(cost)
      } else if cost < costs[number] {
        costs[number] = cost
        log.replace_step(number, next.number, move)
      } else {
        continue
      }

      queue.push(Queued { estimate, tie: tie_of(number), number, cost }, is_better)
    }
  }

  costs
}

test "a best-first search logs the shortest solution, and all its routes can be played" {
  set_time_limit(120s)
  start: List<List<Int>> = [
    [2, 2, 1, 4],
    [2, 3, 1, 1],
    [4, 5, 3, 5],
    [1, 3, 3, 5],
    [5, 4, 4, 2],
    [],
    [],
  ]

  goal = tubes(List.filled_by(5, i => List.filled(capacity, i + 1)) + [[], []])

  // Among equals, take the oldest position first, or the newest.
  direction = each(1, -1)
  var log = PositionLog(tubes_schema(start.size))
  costs = search_best_first(edit log, start, goal, number => direction * number)
  expect log.route(log.find(goal) else panic("it can be solved")).size == 16

  for number, cost in costs {
    route = log.route(number)
    own = play(edit log, start, route)
    expect route.size == cost and log.find(own) == number
  }
}
