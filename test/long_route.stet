// Logs a route of a million steps, and carries it over to a heap that gains garbage at each one.
import heapname { Collector, ObjectHeap, PositionLog, Schema }

const step_count = 1_000_000

// Each root leads to a counter, or to nothing while its count is 0.
const schema = Schema { kinds: [[:value]], roots: [:interchangeable(0), :interchangeable(0)] }

fn count_at(heap: ObjectHeap, root: Int) -> Int {
  counter = heap.root(root) else return 0
  heap.value(counter, 0)
}

fn add_one(edit heap: ObjectHeap, root: Int) {
  counter = heap.add(0)
  heap.set_value(counter, 0, count_at(heap, root) + 1)
  heap.set_root(root, counter)
}

fn main() {
  var log = PositionLog(schema), heap = ObjectHeap(schema), own = ObjectHeap(schema)
  var last = log.enter_start(own).number
  for step in 0..step_count {
    log.restore(last, edit heap)
    lower = Int(count_at(heap, 1) < count_at(heap, 0))
    root = if step % 4 == 3 { lower } else { 1 - lower }
    add_one(edit heap, root)
    last = log.enter(heap, last, root).number
  }

  route = log.route(last)
  if route.size != step_count { panic("the route has {route.size} steps") }

  var collector = Collector()
  for step in route {
    log.restore(step.from, edit heap)
    partners = collector.pair(own, heap) else panic("the route was left at {step.from}")
    add_one(edit own, Int(partners.root(1) == step.move))
  }

  if log.find(own) != last { panic("the route ended in another position") }
}
