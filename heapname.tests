// Tests of how much work a collector does, and how much it remembers. No name shows either, so
// these look inside. They count calls and bytes, which unlike times are the same on every machine.
import random
import sim
import ./bench/look_alikes { first_cells, forked_stacks, game, one_group }
import ./bench/puzzles/boxes { Boxes }
import ./bench/puzzles/pieces { Pieces }
import ./bench/puzzles/search { Retreat, Summary, explore }
import ./bench/puzzles/tubes { Tubes }
import ./tests/positions { random_look_alikes, to_heap }

// Only a search's first heap, which wasn't restored, is left to the general code.
spec fn stays_quick() -> Bool {
  Copier.start_name.calls.size == 1 and Reader.read_name never called
}

// A position is read once, however often it's restored. Each has 20 moves or more.
fn search_tubes(retreat: Retreat) -> Summary {
  tested claim stays_quick() and QuickNamer.write_tangle never called
  tested claim 20 * Sketch.read_sections.calls.size <= result.moves

  // A move draws its new ball, and writes just the two tubes that it touched.
  tested claim Sketch.draw.calls.size <= result.moves
  tested claim QuickNamer.write_alone.calls.size <= 2 * result.moves

  explore(Tubes {}, retreat, 500)
}

// Most restores find their board remembered, and most of its 60 cells come from a view.
fn search_boxes(retreat: Retreat) -> Summary {
  tested claim stays_quick() and QuickNamer.write_tangle never called
  tested claim 20 * Sketch.read_fixed_part.calls.size <= result.moves
  tested claim Writer.write_node.calls.size <= 10 * result.moves

  explore(Boxes {}, retreat, 1000)
}

// The 25 objects are written about once, and probes stop as soon as they've lost.
fn search_pieces(retreat: Retreat) -> Summary {
  tested claim stays_quick()
  tested claim Writer.write_node.calls.size <= 27 * result.moves
  tested claim Writer.mention.calls.size <= 100 * result.moves

  explore(Pieces {}, retreat, 500)
}

test "an ordinary search uses the quick code, and each of its shortcuts" {
  set_time_limit(120s)
  retreat = each(Retreat.all)
  expect search_tubes(retreat).moves >= 1500
  expect search_boxes(retreat).moves >= 3000
  expect search_pieces(retreat).moves >= 1500
}

// Ways for 24 identical roots to share. Each root's object links to two posts.
// The limits are a little above what it takes today, in sections that are written or probed.
table Pattern | most_sections: Int {
  apart       | 30
  star        | 90
  pairs       | 90
  ring        | 16_000
  thick_ring  | 900
}

const alike_count = 24

fn posts_of(pattern: Pattern, root: Int) -> (Int, Int) {
  match pattern {
    :apart => (root, root)
    :star => (0, root + 1)
    :pairs => (root / 2, root / 2)
    :ring => (root, (root + 1) % alike_count)
    :thick_ring => (root % 6, (root + 1) % 6)
  }
}

fn alike_roots(pattern: Pattern) -> ObjectHeap {
  roots = one_group(alike_count)
  var heap = ObjectHeap(Schema { kinds: [[], [:link, :link]], roots })
  posts = List.filled_by(alike_count + 1, _ => heap.add(0))
  for root in 0..alike_count {
    (left, right) = posts_of(pattern, root)
    object = heap.add(1)
    heap.set_link(object, 0, posts[left])
    heap.set_link(object, 1, posts[right])
    heap.set_root(root, object)
  }

  heap
}

// Returns whether the general code and then the quick code gave the same name.
fn name_twice(edit heap: ObjectHeap) -> Bool {
  var collector = Collector()
  name = copy collector.collect(heap)
  collector.restore(name, edit heap) catch e { panic("a name was refused: {e}") }
  collector.collect(heap) == name
}

fn name_alike_roots(pattern: Pattern) -> Bool {
  tested claim stays_quick()
  tested claim Copier.write_section.calls.size <= pattern.most_sections
  tested claim QuickNamer.write_section.calls.size + QuickNamer.probe.calls.size
    <= pattern.most_sections

  var heap = alike_roots(pattern)
  name_twice(edit heap)
}

test "roots that all look alike are ordered in a few steps, by either code" {
  expect name_alike_roots(each(Pattern.all))
}

// Writing n roots one at a time, and looking at the rest a few times after each, takes a small
// multiple of n * n sections. Trying their orders takes far more. Both names count, since the
// second is from the general code too if the heap is large.
spec fn takes_few_steps(root_count: Int) -> Bool {
  Copier.write_section.calls.size
      + QuickNamer.write_section.calls.size
      + QuickNamer.probe.calls.size
      + QuickNamer.list_objects.calls.size
    <= 8 * root_count * root_count
}

type PlacedCount = Int where 0 <= it <= 12
type CellCount = Int where 12 <= it <= 400

fn name_game(cells: CellCount, placed: PlacedCount) -> Bool {
  tested claim takes_few_steps(12)

  var heap = game(12, cells, first_cells(placed))
  name_twice(edit heap)
}

test "a game is named in a few steps, however many of its 12 pieces have been placed" {
  expect name_game(each(16, 64, 400), each(0..=12))
}

type StackHeight = Int where 12 <= it <= 120

fn name_forked_stacks(height: StackHeight) -> Bool {
  tested claim takes_few_steps(12)

  var heap = forked_stacks(12, height)
  name_twice(edit heap)
}

test "equal stacks that share their lower parts are named in a few steps" {
  expect name_forked_stacks(each(12, 120))
}

fn name_look_alikes(seed: u64) -> Bool {
  tested claim takes_few_steps(12)

  var rng = random.new(seed), heap = to_heap(random_look_alikes(edit rng, 12))
  name_twice(edit heap)
}

test "a dozen pieces or stacks that look alike are named in a few steps, whatever they share" (
  seed: u64,
) {
  expect name_look_alikes(seed)
}

fn pair_alike_roots(pattern: Pattern) -> Bool {
  tested claim Copier.write_section.calls.size <= 2 * pattern.most_sections

  var collector = Collector()
  heap = alike_roots(pattern)
  partners = collector.pair(heap, heap) catch e { panic("one schema was refused: {e}") }
  partners is not none
}

test "pairing takes no more steps to order the roots than collecting both heaps does" {
  expect pair_alike_roots(each(Pattern.all))
}

// Eight different roots lead to a chain of 1,000 links. That's written once to find that they
// share it, and once in the name. A probe that wasn't cut off would write it again for each root.
fn name_roots_on_a_chain() -> Size {
  tested claim store_number.calls.size <= 2500

  roots = one_group(8)
  var heap = ObjectHeap(Schema { kinds: [[:link], [:link, :value]], roots }), chain: Ref? = none
  for _ in 0..1000 {
    cell = heap.add(0)
    heap.set_link(cell, 0, chain)
    chain = cell
  }

  for root in 0..roots.size {
    piece = heap.add(1)
    heap.set_link(piece, 0, chain)
    heap.set_value(piece, 1, root)
    heap.set_root(root, piece)
  }

  var collector = Collector()
  collector.collect(heap).size
}

test "roots that differ near their start aren't compared to their end" {
  expect name_roots_on_a_chain() > 1000
}

// The name after a large one is read by the general code too, in case it's as large.
fn restore_after_a_large_name() -> Size {
  tested claim Reader.read_name.calls.size == 2 and Copier.start_name never called

  var collector = Collector(), heap = ObjectHeap(Schema { kinds: [[:link]], roots: [:fixed] })
  for length in [1000, 3, 4, 5] {
    chain = List.filled(length, u8(1)) + [0]
    collector.restore(chain, edit heap) catch e { panic("a name was refused: {e}") }
  }

  collector.collect(heap).size
}

test "one large heap doesn't turn the quick code off for good" {
  expect restore_after_a_large_name() == 6
}

// README.md promises about 8 MB. This doesn't use the collector's own count, or its limit.
const most_board_memory = 8_500_000

// What a copy of the boards asks the allocator for.
fn board_memory(collector: Collector) -> Int {
  quick = collector.quick else panic("nothing has been restored")
  var copies = List<Boards>()
  sim.bytes_allocated(() => copies.push(quick.boards))
}

// The root is at one end of a ring of 100 cells, which have some ignored fields to make them large.
fn ring_board(ignored: Size) -> ObjectHeap {
  fields = [Field.value, :link].list() + List.filled(ignored, Field.ignored_value)
  var heap = ObjectHeap(Schema { kinds: [fields], roots: [:fixed] })
  cells = List.filled_by(100, _ => heap.add(0))
  for i, cell in cells { heap.set_link(cell, 1, cells[(i + 1) % cells.size]) }
  heap.set_root(0, cells[0])
  heap
}

// Restores a new board a few times, each into another heap so that it isn't just a rewind. Then the
// root takes some steps, each of which needs another view.
fn visit_board(edit collector: Collector, start: ObjectHeap, label: Int, visits: Int, steps: Int) {
  var heap = copy start
  heap.set_value(heap.root(0) else panic("the ring has a root"), 0, label)
  name = copy collector.collect(heap)
  for _ in 0..visits {
    heap = start
    collector.restore(name, edit heap)
  }

  for _ in 0..steps {
    heap.set_root(0, heap.link(heap.root(0) else panic("the ring has no end"), 1))
    _ = collector.collect(heap)
  }
}

// Without the limit, each of these would keep 12 MB or more.
test "a collector remembers about 8 MB of boards, and no more" {
  set_time_limit(120s)
  (ignored, boards, steps) = each((250, 100, 0), (0, 2000, 0), (0, 400, 64))
  var collector = Collector(), most = 0
  start = ring_board(ignored)
  for label in 0..boards {
    visit_board(edit collector, start, label, visits: 2, steps)
    if label % (boards / 50) == 0 { most = max(most, board_memory(collector)) }
  }

  expect 6_000_000 <= most <= most_board_memory
}

test "the views of boards that are already known stop at the same limit" {
  set_time_limit(120s)
  var collector = Collector()
  start = ring_board(0)
  for steps in [0, 64] {
    for label in 0..400 { visit_board(edit collector, start, label, visits: 2, steps) }
  }

  expect 6_000_000 <= board_memory(collector) <= most_board_memory
}

test "boards that never come back take very little memory" {
  set_time_limit(120s)
  var collector = Collector()
  start = ring_board(0)
  for label in 0..12_000 {
    visit_board(edit collector, start, label, visits: 1, steps: 0)
  }

  expect board_memory(collector) <= 250_000
}
