// Exact bytes, messages and routes, for heaps that are small enough to work by hand.
import heapname { Collector, Entry, ObjectHeap, PositionLog, Schema, Step }
import sim
import tasks

const schema = Schema { kinds: [[:value]], roots: [:interchangeable(0), :interchangeable(0)] }

// Each root leads to an object of its own, which has the value that's given for it.
fn heap_of(first: Int, second: Int) -> ObjectHeap {
  var heap = ObjectHeap(schema)
  for root, value in [first, second] {
    object = heap.add(0)
    heap.set_value(object, 0, value)
    heap.set_root(root, object)
  }

  heap
}

test "roots in another order, or a needlessly long number, restore and then get the usual name" {
  name: List<u8> = [0, 1, 2, 0, 1, 4]
  var collector = Collector(), heap = heap_of(2, 1)
  expect collector.collect(heap) == name

  other: List<u8> = each([0, 1, 4, 0, 1, 2], [0, 1, 130, 0, 0, 1, 4])
  collector.restore(other, edit heap)
  expect collector.collect(heap) == name
}

test "the least and greatest values take ten bytes each" {
  var collector = Collector()
  greatest = [u8(0), 1, 254] + List.filled(8, u8(255)) + [1]
  least = [u8(0), 1] + List.filled(9, u8(255)) + [1]
  expect collector.collect(heap_of(Int.min_value(), Int.max_value())) == greatest + least
}

fn refusal_of(name: [u8]) -> Text? {
  var collector = Collector(), heap = ObjectHeap(schema)
  collector.restore(name, edit heap) catch e { return "{e}" }
  none
}

test "a name that's refused says what's wrong with it" {
  expect refusal_of([0, 1, 2, 0, 1]) == "the number at byte 5 is missing, cut short or too long"
  expect refusal_of([0, 2]) == "the link at byte 1 is to an object that hasn't been mentioned"
  expect refusal_of([0, 1, 2, 2, 0])
    == "the header at byte 3 has a full group, or keeps too many objects"
  expect refusal_of([0, 0, 0, 0, 0]) == "there's more data after the last root, at byte 4"
}

fn log_of_three() -> PositionLog {
  var log = PositionLog(schema)
  _ = log.enter_start(heap_of(1, 2))
  _ = log.enter(heap_of(1, 3), from: 0, move: 7)
  _ = log.enter(heap_of(1, 4), from: 1, move: 8)
  log
}

test "a call that a log refuses says why" {
  var log = log_of_three()
  expect log.replace_step(3, from: 0, move: 0) fails e and "{e}" == "the log has no position 3"
  expect log.replace_step(0, from: 1, move: 0) fails e
    and "{e}" == "position 0 is a start, and has no step to replace"
  expect log.replace_step(1, from: 2, move: 0) fails e
    and "{e}" == "a step from 2 would make position 1's route a circle"
  expect log.find(ObjectHeap(Schema { ..schema, roots: [:fixed] })) fails e
    and "{e}" == "the heap has another schema"
}

test "a log and its copy each go their own way" {
  var log = log_of_three(), other = copy log
  other.replace_step(2, from: 0, move: 9)
  expect other.enter(heap_of(5, 1), from: 2, move: 10) == Entry { number: 3, is_new: true }
  expect other.route(3) == [Step { from: 0, move: 9 }, Step { from: 2, move: 10 }]

  expect log.size() == 3 and log.find(heap_of(5, 1)) is none
  expect log.route(2) == [Step { from: 0, move: 7 }, Step { from: 1, move: 8 }]
  expect log.enter(heap_of(6, 1), from: 0, move: 11) == Entry { number: 3, is_new: true }
  expect other.find(heap_of(6, 1)) is none
}

test "a pairing is about the two heaps as they were, even once they've been restored" {
  sim.allow_panics(2)
  var collector = Collector(), first = heap_of(2, 1), second = heap_of(1, 2)
  partners = try collector.pair(first, second)
  object = try first.root(0)

  collector.restore(copy collector.collect(first), edit first)
  partner = try partners.object(object)
  expect partners.root(0) == 1 and partner == second.root(1) and second.value(partner, 0) == 2
  newer = try first.root(0)
  expect tasks.isolated(() => partners.object(newer)) fails tasks.StopReport { .. }

  collector.restore(copy collector.collect(second), edit second)
  expect tasks.isolated(() => second.value(partner, 0)) fails tasks.StopReport { .. }
}
