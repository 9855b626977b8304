// The names of heaps whose roots have equal sections, and are told apart by their weights.
import heapname { Collector, ObjectHeap, Schema }
import random
import xxh
import ../bench/look_alikes { first_cells, forked_stacks, game, game_schema, one_group }
import ../bench/look_alikes { stacks_schema }
import ./model { Node, Position, nothing }
import ./plain
import ./positions { disguise, from_heap, name_of, random_look_alikes, to_heap }

fn half_played(cells: [Int]) -> Position { from_heap(game_schema(12), game(12, 16, cells)) }

fn stacks(count: Size, height: Size) -> Position {
  from_heap(stacks_schema(count), forked_stacks(count, height))
}

test "a game's name depends only on which cells have pieces" (seed: u64) {
  var rng = random.new(seed), cells: List<Int> = [0, 1, 2, 3, 4, each(5, 6)]
  name = name_of(half_played(cells))
  expect (name == name_of(half_played(first_cells(6)))) == cells.has(5)

  rng.shuffle(edit cells)
  expect name_of(disguise(edit rng, half_played(cells))) == name
}

test "shuffling forked stacks doesn't change their name" {
  var rng = random.new(each(0..5))
  position = each(stacks(12, 12), stacks(12, 120), stacks(24, 24))
  expect name_of(disguise(edit rng, position)) == name_of(position)
}

// These lie on both sides of the size at which a cluster is first weighed.
type LookAlikeCount = Int where 5 <= it <= 12

test "roots that look alike get the plain version's name" (seed: u64, roots: LookAlikeCount) {
  set_time_limit(120s)
  var rng = random.new(seed)
  position = random_look_alikes(edit rng, roots)
  expect name_of(disguise(edit rng, position)) == plain.name(position)
}

// Returns the name that the position has now.
fn check_old_name(old_name: [u8], position: Position) -> List<u8> {
  var collector = Collector(), heap = ObjectHeap(position.schema)
  collector.restore(old_name, edit heap)
  expect collector.pair(heap, to_heap(position)) is not none
  copy collector.collect(heap)
}

// The digests here and below are of names from before roots were weighed.
test "half-played games and forked stacks have the names that they always had" {
  (position, digest) = each(
    (half_played(first_cells(6)), "844d4b78a89c4ffc"),
    (half_played([0, 1, 2, 3, 4, 6]), "2ca31a30032e5a20"),
    (stacks(12, 12), "825f6c154bbbc9ee"),
    (stacks(12, 120), "66fdadcc7783e068"),
    (stacks(24, 24), "bd8d5f53c72f1baa"),
  )

  name = name_of(position)
  expect xxh.xxh64(name, 0).hex(16) == digest and check_old_name(name, position) == name
}

// Each of the first few objects has a root, and every object has just a link.
fn linked(root_count: Size, links: [Int]) -> Position {
  Position {
    schema: Schema { kinds: [[:link]], roots: one_group(root_count) },
    nodes: links.map(link => Node { kind: 0, fields: [link] }),
    roots: List.filled_by(root_count, root => root),
  }
}

test "heaps with six roots have the names that they always had" {
  var rng = random.new(1), collector = Collector(), digest = u64(0)
  for _ in 0..3000 {
    heap = to_heap(linked(6, List.filled_by(8, _ => rng.between(nothing, 7))))
    digest = xxh.xxh64(collector.collect(heap), digest)
  }

  expect digest.hex(16) == "771b83759ff842ef"
}

test "a name that has changed still restores, and collecting brings it up to date" {
  position = linked(7, [1, 2, 4, 4, 0, 0, 2])
  old_name: List<u8> = [0, 1, 1, 1, 1, 1, 3, 5, 1, 4, 5, 1, 5, 5, 3, 5, 4, 5, 5, 5, 6]
  new_name: List<u8> = [0, 1, 1, 1, 1, 1, 3, 5, 1, 5, 5, 1, 6, 5, 3, 5, 4, 5, 5, 5, 6]
  expect check_old_name(old_name, position) == new_name and name_of(position) == new_name
}
