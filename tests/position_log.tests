import heapname { CircularRoute, Collector, Entry, ObjectHeap, PositionLog, Schema, StartHasNoStep }
import heapname { Step, UnknownPosition, WrongSchema, comes_back_from_a_log, have_one_number }
import random
import ./model { Position, describe }
import ./positions { NodeCount, RootCount }
import ./positions { disguise, from_heap, mutate, name_of, random_position, random_roles, to_heap }
import ./tubes { fill, tubes, tubes_schema }

test "a position is entered once, and keeps its first origin and move" {
  var log = PositionLog(tubes_schema(3))
  expect log.enter_start(tubes([[1, 2], [], [3]])) == Entry { number: 0, is_new: true }

  var disguised = tubes([[7], [8], [9]])
  fill(edit disguised, [[3], [1, 2], []], note: 42)
  expect log.enter_start(disguised) == Entry { number: 0, is_new: false }

  other = tubes([[2, 1], [], [3]])
  expect log.find(other) is none and log.size() == 1
  expect log.enter(other, 0, -7) == Entry { number: 1, is_new: true }
  expect log.enter(other, 1, 9) == Entry { number: 1, is_new: false }
  expect log.enter_start(other) == Entry { number: 1, is_new: false }
  expect log.find(other) == 1 and log.size() == 2
  expect log.route(1) == [Step { from: 0, move: -7 }]
  expect log.route(0) == []
}

fn log_of_two() -> PositionLog {
  var log = PositionLog(tubes_schema(3))
  _ = log.enter_start(tubes([[1, 2], [], [3]]))
  _ = log.enter(tubes([[2, 1], [], [3]]), 0, -7)
  log
}

test "an unknown number is refused, and nothing changes" {
  number = each(2, -1, 5, Int.min_value(), Int.max_value())
  colors: List<List<Int>> = each([[1, 2], [], [3]], [[4], [], []])
  var log = log_of_two(), heap = tubes(colors)
  expect log.restore(number, edit heap) fails UnknownPosition(e) and e.number == number
  expect log.route(number) fails UnknownPosition { .. }
  expect log.name(number) fails UnknownPosition { .. }
  expect log.enter(heap, number, 0) fails UnknownPosition { .. }
  expect log.size() == 2 and heap.object_count() == tubes(colors).object_count()
  expect from_heap(tubes_schema(3), heap) == from_heap(tubes_schema(3), tubes(colors))
}

test "a heap of another schema is refused, and nothing changes" {
  three = tubes_schema(3)
  schema = each(
    tubes_schema(4),
    Schema { ..three, roots: [:interchangeable(0), :interchangeable(0), :fixed] },
    Schema { ..three, roots: [:interchangeable(0), :interchangeable(1), :interchangeable(0)] },
    Schema { ..three, kinds: [[:value, :link, :ignored_value, :ignored_link]] },
    Schema { ..three, kinds: [[:value, :link, :ignored_value], []] },
  )

  var log = log_of_two(), heap = ObjectHeap(schema)
  fill(edit heap, [[1, 2], [], [3]], note: 42)
  before = from_heap(schema, heap)
  expect log.enter_start(heap) fails WrongSchema {}
  expect log.enter(heap, each(0, 5), 0) fails WrongSchema {}
  expect log.find(heap) fails WrongSchema {}
  expect log.restore(0, edit heap) fails WrongSchema {}
  expect log.size() == 2 and from_heap(schema, heap) == before
}

test "the labels of groups make no difference" {
  var log = log_of_two(), heap = ObjectHeap(tubes_schema(3, group: -9))
  log.restore(1, edit heap)
  expect log.find(heap) == 1
}

test "a schema with no roots has one position, whose name is empty" {
  var log = PositionLog(tubes_schema(0))
  expect log.find(tubes([])) is none
  expect log.enter_start(tubes([])).is_new and not log.enter(tubes([]), 0, 0).is_new
  expect log.name(0) == []
}

// The claims of these two are proved. This shows that real heaps reach their answers.
test "the functions that state the log's promises can be run" {
  var log = log_of_two(), heap = tubes([[], [], []])
  (a, b) = (tubes([[5], [], [6]]), tubes([[5, 6], [], []]))
  expect have_one_number(edit log, a, [b], tubes([[6], [5], []]))
  expect not have_one_number(edit log, a, [], b)
  comes_back_from_a_log(edit log, b, edit heap)
  expect log.find(heap) == 3
}

// The model knows a position by its description, and keeps the whole of its route.
data Known { description: Text, position: Position, route: List<Step> }

// Replaces a step in both the log and the model, unless the model says that it has to be refused.
fn replace_in_both(edit log: PositionLog, edit model: List<Known>, number: Int, step: Step) {
  Step { from, move } = step
  if [number, from].first_where(n => model.get(n) is none) is some(unknown) {
    expect log.replace_step(number, from, move) fails UnknownPosition(e) and e.number == unknown
  } else if model[number].route.is_empty() {
    expect log.replace_step(number, from, move) fails StartHasNoStep { .. }
  } else if from == number or model[from].route.any(earlier => earlier.from == number) {
    expect log.replace_step(number, from, move) fails CircularRoute { .. }
  } else {
    log.replace_step(number, from, move)
    route = model[from].route + [step]
    model[number].route = route
    for edit known in model {
      if known.route.find_where(later => later.from == number) is some(at) {
        known.route = route + known.route[at..]
      }
    }
  }

  for other, known in model { expect log.route(other) == known.route }
}

test "a log agrees with the model" (seed: u64, roots: RootCount, size: NodeCount, move: Int) {
  var rng = random.new(seed)
  var position = random_position(edit rng, random_roles(edit rng, roots), size)
  var log = PositionLog(position.schema), model = List<Known>()
  for i in 0..12 {
    heap = to_heap(disguise(edit rng, position))
    description = describe(position)
    number = model.find_where(known => known.description == description)
    expect log.find(heap) == number

    from = rng.below(model.size + 1) - 1
    entry = if from < 0 { log.enter_start(heap) } else { log.enter(heap, from, move ^ i) }
    expect entry == Entry { number: number else model.size, is_new: number is none }
    if entry.is_new {
      route = if from < 0 { [] } else { model[from].route + [Step { from, move: move ^ i }] }
      model.push(Known { description, position, route })
    }

    for _ in 0..rng.below(4) {
      (replaced, origin) = (rng.below(model.size + 1), rng.below(model.size + 1) - 1)
      replace_in_both(edit log, edit model, replaced, Step { from: origin, move: move ^ origin })
    }

    position = mutate(edit rng, model[rng.below(model.size)].position)
  }

  var collector = Collector(), heap = to_heap(position), expected = to_heap(position)
  expect log.size() == model.size
  for number, known in model {
    expect log.name(number) == name_of(known.position) and log.route(number) == known.route
    log.restore(number, edit heap)
    collector.restore(log.name(number), edit expected)
    expect from_heap(position.schema, heap) == from_heap(position.schema, expected)
  }
}
