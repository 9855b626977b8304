// The whole job: search with a log, and then play a route on a heap that was never restored.
import heapname { Collector, ObjectHeap, PositionLog, Step }
import random
import ./tubes { balls_in, below_field, color_field, colors_in, tubes, tubes_schema }

const tube_count = 6
const capacity = 4

// Moves a top ball to an empty tube or onto its own color, or returns false if it can't go there.
fn pour(edit heap: ObjectHeap, from: Int, to: Int) -> Bool {
  ball = heap.root(from) else return false
  if from == to or balls_in(heap, to).size == capacity { return false }
  if heap.root(to) is some(top) and heap.value(top, color_field) != heap.value(ball, color_field) {
    return false
  }

  heap.set_root(from, heap.link(ball, below_field))
  heap.set_link(ball, below_field, heap.root(to))
  heap.set_root(to, ball)
  true
}

fn search(start: ObjectHeap) -> PositionLog {
  var log = PositionLog(tubes_schema(tube_count)), heap = ObjectHeap(tubes_schema(tube_count))
  var from = log.enter_start(start).number
  while from < log.size() {
    for move in 0..tube_count * tube_count {
      log.restore(from, edit heap)
      if pour(edit heap, move / tube_count, move % tube_count) { _ = log.enter(heap, from, move) }
    }

    from += 1
  }

  log
}

fn play(edit log: PositionLog, route: [Step], edit own: ObjectHeap) {
  var collector = Collector(), restored = ObjectHeap(tubes_schema(tube_count))
  for step in route {
    log.restore(step.from, edit restored)
    partners = collector.pair(restored, own) else panic("the route has been left")
    (from, to) = (partners.root(step.move / tube_count), partners.root(step.move % tube_count))
    expect pour(edit own, from, to)
  }
}

test "a solution can be played on the puzzle as it was printed" {
  set_time_limit(120s)
  var own = tubes([[1, 2, 3, 1], [], [3, 3, 2, 4], [4, 1, 2, 4], [], [2, 4, 1, 3]])
  var log = search(own)
  expect log.size() == 898

  sorted: List<List<Int>> = [[], [], [1, 1, 1, 1], [2, 2, 2, 2], [3, 3, 3, 3], [4, 4, 4, 4]]
  route = log.route(log.find(tubes(sorted)) else panic("it can be solved"))
  expect route.size == 14
  play(edit log, route, edit own)
  expect List.filled_by(tube_count, tube => colors_in(own, tube)).sorted() == sorted
}

test "every route can be played, and ends in its own position" {
  set_time_limit(120s)
  var rng = random.new(each(0..5)), colors = List.filled_by(8, i => i % 3)
  rng.shuffle(edit colors)
  start = tubes([colors[..3], [], colors[3..4], [], colors[4..], []])
  var log = search(start)
  for number in 0..log.size() {
    var own = copy start
    play(edit log, log.route(number), edit own)
    expect log.find(own) == number
  }
}
