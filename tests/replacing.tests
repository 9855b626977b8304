// Tests of replacing a position's last step in a log.
import heapname { CircularRoute, Entry, ObjectHeap, PositionLog, StartHasNoStep, Step }
import heapname { UnknownPosition }
import ./tubes { tubes, tubes_schema }

// Each color gives a different position. In these tests' logs, its number is its color.
fn position(color: Int) -> ObjectHeap { tubes([[color]]) }

fn steps(pairs: [(Int, Int)]) -> List<Step> { pairs.map(((from, move)) => Step { from, move }) }

fn routes_in(log: PositionLog) -> List<List<Step>> { List.filled_by(log.size(), n => log.route(n)) }
fn names_in(log: PositionLog) -> List<List<u8>> { List.filled_by(log.size(), n => log.name(n)) }

// The start is 0, and each later position is entered from the one before, by moves from 10 on.
fn chain(size: Int) -> PositionLog {
  var log = PositionLog(tubes_schema(1))
  _ = log.enter_start(position(0))
  for number in 1..size { _ = log.enter(position(number), number - 1, 9 + number) }
  log
}

test "routes follow a replaced step, to a later origin or another start" {
  var log = chain(4)
  names = names_in(log)
  log.replace_step(2, from: 0, move: -7)
  expect log.route(2) == steps([(0, -7)])
  expect log.route(3) == steps([(0, -7), (2, 12)])
  expect log.route(1) == steps([(0, 10)])
  expect log.size() == 4 and log.find(position(2)) == 2 and names_in(log) == names

  expect log.enter(position(4), 0, 13) == Entry { number: 4, is_new: true }
  log.replace_step(2, from: 4, move: 14)
  expect log.route(3) == steps([(0, 13), (4, 14), (2, 12)])
  expect log.enter(position(2), 1, 99) == Entry { number: 2, is_new: false }
  expect log.route(3) == steps([(0, 13), (4, 14), (2, 12)])
  for _ in 0..2 {
    log.replace_step(2, from: 4, move: 15)
    expect log.route(3) == steps([(0, 13), (4, 15), (2, 12)])
  }

  expect log.enter_start(position(5)) == Entry { number: 5, is_new: true }
  log.replace_step(4, from: 5, move: 16)
  expect log.route(3) == steps([(5, 16), (4, 15), (2, 12)])
  expect log.route(1) == steps([(0, 10)])
}

// The log as the test above leaves it. Its routes are 0 to 1, and 5 to 4 to 2 to 3.
fn log_of_six() -> PositionLog {
  var log = chain(4)
  _ = log.enter(position(4), 0, 13)
  _ = log.enter_start(position(5))
  log.replace_step(2, from: 4, move: 15)
  log.replace_step(4, from: 5, move: 16)
  log
}

fn is_unchanged(log: PositionLog) -> Bool {
  routes_in(log) == routes_in(log_of_six()) and names_in(log) == names_in(log_of_six())
}

test "an unknown number is refused, the position's first, even for a start" {
  (number, from, unknown) = each(
    (6, 0, 6),
    (2, 6, 6),
    (2, -1, -1),
    (7, 8, 7),
    (6, 6, 6),
    (0, -1, -1),
    (Int.min_value(), Int.max_value(), Int.min_value()),
  )

  var log = log_of_six()
  expect log.replace_step(number, from, each(0, 1)) fails UnknownPosition(e) and e.number == unknown
  expect log.size() == 6 and is_unchanged(log)
}

test "a start is refused, whatever its new origin is" {
  var log = log_of_six()
  start = each(0, 5)
  expect log.replace_step(start, each(0..6), 1) fails StartHasNoStep(e) and e.number == start
  expect is_unchanged(log)
}

test "a step that would make a route a circle is refused" {
  (number, from) = each((2, 2), (2, 3), (4, 2), (4, 3))
  var log = log_of_six()
  expect log.replace_step(number, from, 1) fails CircularRoute(e)
    and e == CircularRoute { number, from }

  expect is_unchanged(log)
}

test "two positions can trade places on a route, once one has left the other" {
  var log = chain(3)
  log.replace_step(2, from: 0, move: Int.min_value())
  log.replace_step(1, from: 2, move: Int.max_value())
  expect log.route(1) == steps([(0, Int.min_value()), (2, Int.max_value())])
}
