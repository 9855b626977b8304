import heapname { ObjectHeap, Schema }
import sim
import tasks

fn empty_heap() -> ObjectHeap {
  ObjectHeap(Schema {
    kinds: [[:value, :link], [:ignored_link, :ignored_value]],
    roots: [:fixed, :interchangeable(0)],
  })
}

test "a new heap and its new objects are blank" {
  var heap = empty_heap()
  expect heap.object_count() == 0 and heap.root(0) is none and heap.root(1) is none
  a = heap.add(0)
  b = heap.add(1)
  expect a != b and heap.object_count() == 2
  expect heap.kind(a) == 0 and heap.value(a, 0) == 0 and heap.link(a, 1) is none
  expect heap.kind(b) == 1 and heap.link(b, 0) is none and heap.value(b, 1) == 0
}

test "fields and roots hold what was stored, even if they're ignored" (x: Int, y: Int) {
  var heap = empty_heap()
  a = heap.add(0)
  b = heap.add(1)
  heap.set_value(a, 0, x)
  heap.set_link(a, 1, b)
  heap.set_link(b, 0, a)
  heap.set_value(b, 1, y)
  heap.set_root(1, b)
  expect heap.value(a, 0) == x and heap.link(a, 1) == b
  expect heap.link(b, 0) == a and heap.value(b, 1) == y
  expect heap.root(0) is none and heap.root(1) == b

  heap.set_link(a, 1, none)
  expect heap.link(a, 1) is none
}

test "changing a copy leaves the original alone" {
  var heap = empty_heap()
  a = heap.add(0)
  var other = copy heap
  other.set_value(a, 0, 7)
  expect heap.value(a, 0) == 0 and other.value(a, 0) == 7
}

type Mistake = unknown_kind | unknown_field | unknown_root | value_in_link | link_in_value | foreign

fn make_mistake(mistake: Mistake) {
  var heap = empty_heap(), larger = empty_heap()
  a = heap.add(0)
  _ = larger.add(0)
  match mistake {
    :unknown_kind => _ = heap.add(2)
    :unknown_field => heap.set_value(a, 2, 5)
    :unknown_root => heap.set_root(2, a)
    :value_in_link => heap.set_value(a, 1, 5)
    :link_in_value => heap.set_link(a, 0, a)
    :foreign => heap.set_link(a, 1, larger.add(0))
  }
}

test "a caller's mistake is a panic, and can't corrupt the heap" {
  sim.allow_panics(1)
  mistake = each(Mistake.all)
  expect tasks.isolated(() => make_mistake(mistake)) fails tasks.StopReport { .. }
}
