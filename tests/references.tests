// Which references a restore leaves good, and that using any other is a panic.
import heapname { Collector, Damaged, ObjectHeap, PositionLog, Ref, Schema }
import sim
import tasks

const schema = Schema { kinds: [[:value, :link]], roots: [:fixed, :fixed] }

// Returns A too. A restore swaps the addresses of A, which has 10, and B, which has 20.
fn two_objects() -> (ObjectHeap, Ref) {
  var heap = ObjectHeap(schema)
  (a, b) = (heap.add(0), heap.add(0))
  heap.set_value(a, 0, 10)
  heap.set_value(b, 0, 20)
  heap.set_root(0, b)
  heap.set_root(1, a)
  (heap, a)
}

type Restorer = collector | log

// Has a collector or a log restore the heap's own position.
type Tools { collector: Collector = Collector(), log: PositionLog = PositionLog(schema) }

fn Tools.restore(edit self, restorer: Restorer, edit heap: ObjectHeap) {
  match restorer {
    :collector => @collector.restore(copy @collector.collect(heap), edit heap)
    :log => {
      number = @log.enter_start(heap).number
      @log.restore(number, edit heap)
    }
  }
}

// Every call that takes a reference.
type Use = kind | value | set_value | link | set_link | link_to | set_root | partner

fn try_use(use: Use, take heap: ObjectHeap, object: Ref) {
  match use {
    :kind => _ = heap.kind(object)
    :value => _ = heap.value(object, 0)
    :set_value => heap.set_value(object, 0, 5)
    :link => _ = heap.link(object, 1)
    :set_link => heap.set_link(object, 1, none)
    :link_to => heap.set_link(heap.add(0), 1, object)
    :set_root => heap.set_root(0, object)
    :partner => {
      var collector = Collector()
      partners = collector.pair(heap, heap) catch e { panic("one schema was refused: {e}") }
      _ = partners?.object(object)
    }
  }
}

fn panics(use: Use, heap: ObjectHeap, object: Ref) -> Bool {
  tasks.isolated(() => try_use(use, heap, object)) catch tasks.StopReport(_) { return true }
  false
}

test "a reference from before a restore is a panic, even if the name is the same" {
  sim.allow_panics(2)
  (restorer, use) = (each(Restorer.all), each(Use.all))
  (start, a) = two_objects()
  var tools = Tools {}, heap = start
  tools.restore(restorer, edit heap)
  newer = try heap.root(1)
  expect panics(use, heap, a) and not panics(use, heap, newer)
  expect heap.value(newer, 0) == 10 and heap.root(0) != a and heap.root(1) != a

  tools.restore(restorer, edit heap)
  expect panics(use, heap, newer) and heap.root(1) != newer
}

test "a refused restore leaves references good, and so does a restore into another copy" {
  sim.allow_panics(1)
  (other, a) = two_objects()
  var collector = Collector(), heap = copy other
  expect collector.restore([], edit heap) fails Damaged(_)
  expect heap.value(a, 0) == 10

  collector.restore(copy collector.collect(heap), edit heap)
  expect other.value(a, 0) == 10

  partners = try collector.pair(heap, other)
  expect partners.object(try heap.root(1)) == a
  expect tasks.isolated(() => partners.object(a)) fails tasks.StopReport { .. }
}

// A copy of the heap, and the references that should and shouldn't work with it.
type Tracked { heap: ObjectHeap, good: List<Ref>, stale: List<Ref> }

// Each step is on one of the copies. A heap that has grown is too large for the quick code.
type Step =
  | copy_it
  | add
  | follow_root
  | follow_link
  | find_partner
  | grow
  | restore(Restorer)
  | refuse

// Returns the reference that the step gave, if any.
fn take_reference(step: Step, edit own: Tracked, first: ObjectHeap) -> Ref? {
  match step {
    :add => own.heap.add(0)
    :follow_root => own.heap.root(1)
    :follow_link => own.heap.link(try own.heap.root(0), 1)
    :find_partner => {
      var collector = Collector()
      collector.pair(first, own.heap)?.object(try first.root(0))
    }
    else => none
  }
}

fn grow(edit heap: ObjectHeap) {
  for _ in 0..130 {
    top = heap.add(0)
    heap.set_link(top, 1, heap.root(0))
    heap.set_root(0, top)
  }
}

type StepList = List<(u8, Step)> where it.size <= 12

// If one collector does every restore, even a reference that another copy gave earlier is stale.
test "just the references from since a heap's last restore work with it" (
  steps: StepList,
  use: Use,
  has_one_restorer: Bool,
) {
  sim.allow_panics(200)
  (start, a) = two_objects()
  var tools = Tools {}, copies: List<Tracked> = [Tracked { heap: start, good: [a], stale: [] }]
  var given: List<Ref> = [a]
  for (which, step) in steps {
    var own = copy copies[Int(which) % copies.size]
    match step {
      :grow => grow(edit own.heap)
      :refuse => expect tools.collector.restore([], edit own.heap) fails Damaged(_)
      :restore(restorer) => {
        tools.restore(if has_one_restorer { :collector } else { restorer }, edit own.heap)
        own.stale = if has_one_restorer { given } else { own.stale + own.good }
        own.good = []
      }
      else => if take_reference(step, edit own, copies[0].heap) is some(object) {
        own.good.push(object)
        given.push(object)
      }
    }

    if step is :copy_it { copies.push(own) } else { copies[Int(which) % copies.size] = own }
  }

  for own in copies {
    for object in own.good { expect not panics(use, own.heap, object) }
    for object in own.stale {
      expect panics(use, own.heap, object) and not own.good.has(object)
    }
  }
}
