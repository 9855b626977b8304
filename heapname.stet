// Gives a heap of linked objects one canonical name, so that a state search can recognize positions
// that differ only in addresses, garbage, ignored fields or the order of interchangeable roots.
//
// A name is a series of LEB128 numbers:
//
//   name     a link for each fixed root, their objects, and a section for each interchangeable root
//   section  a header, the root's link, and its objects
//   header   the root's group + groups * kept
//   objects  each object that has been mentioned but not written yet, breadth first
//   object   its values, zigzag encoded, and then its links. Ignored fields are left out
//   link     0 for none, 1 + kind for an object's first mention, or else 1 + kinds + its number
//
// Objects are numbered from 0, as they're first mentioned. A section keeps the numbers of the fixed
// roots' objects and the next `kept` numbers, and gives out the later ones again. So roots that
// share nothing have the same sections in any order. root_order.stet chooses that order.
//
// promises.stet has SPEC.md's promises as claims. They rest on two plain definitions, which all the
// code is proved to follow: a position's name in naming.stet, and a name's position in
// meaning.stet.

pub module

import leb128
import masks
import ./name_table { NameTable }

// The general code, which handles any heap.
part heap, buffer, copier, root_order, twins, weights, reader

// The quick code, which is a faster way to the same bytes for a small heap that was restored and
// then changed. It begins in quick.stet.
part quick, sketch, sketch_reader, changes, walk, boards, apart, parts, bit_sets

// The quick code for roots that share objects, which begins in tangle.stet.
part tangle, reach, quick_clusters, quick_order, probes, quick_weights, quick_twins, quick_sections

// What a search needs besides names: a log of its positions, and a way to carry a move from one
// heap to another that matches it.
part position_log, pairing

// The promises, the definitions, and the proof that those definitions keep the promises.
part promises, meaning, naming
part proofs/heap, proofs/numbers, proofs/walks, proofs/order, proofs/matching, proofs/twins
part proofs/weights, proofs/scripts, proofs/reading_back

// That the general code follows the definitions.
part proofs/reader, proofs/copier, proofs/clusters, proofs/rarest

// That the quick code does too: first as it reads, and then as it writes.
part proofs/sketch_layout, proofs/sketch_reader, proofs/prefixes, proofs/boards, proofs/changes
part proofs/drawing, proofs/views, proofs/bit_sets, proofs/parts, proofs/sections, proofs/room
part proofs/apart, proofs/probes, proofs/reach, proofs/sharing, proofs/tangle

// That two schemas are the same if their signatures are.
part proofs/signature

// That pairing's walk finds what it should.
part proofs/pairing

// That a log's routes have starts, and what replacing a step does to them.
part proofs/routes

// Works out the names of heaps. It keeps its working memory from one call to the next, so make one
// for a whole search. What it has collected before never affects a name.
pub type Collector {
  copier: Copier = Copier {},
  twins: TwinFinder = TwinFinder {},
  reader: Reader = Reader {},

  // The objects of each section in the cluster that was last probed, one section after another.
  reached: List<Size> = [],

  // Each object's weight, which counts only for the cluster that's being weighed.
  weights: List<Int> = [],

  // Naming a heap and pairing two each take a turn with this. A second one would take more memory
  // for each piece of garbage.
  places: Places = [],

  // This takes about 25 KB, so it's made when a small heap is first restored.
  quick: Box<QuickNamer>? = none,

  // Whether the quick code wrote the last name, and not the general code.
  was_quick: Bool = false,

  // Whether the last name that was restored had too many objects to sketch, so that the next isn't
  // worth trying.
  was_large: Bool = false,

  // The era that it last gave a heap. It never gives one twice, so a heap that's set back to a
  // saved copy and restored again doesn't take the references from its other restores.
  last_era: Era = 0,

  // The interchangeable roots that are still to be written. Each level of the search has its own
  // copies, on top of its caller's.
  pending: List<PendingRoot> = [],
}
  claim if @quick is some(quick) { quick.can_reuse() }

pub fn Collector.new() -> Collector { Collector {} }

// Returns the heap's name, which is borrowed until the collector's next call. Names can be compared
// only if their heaps have the same schema.
pub fn Collector.collect(edit self, heap: ObjectHeap) -> edit [u8] {
  @write_either_way(heap)
  @last_name()
}

// Whichever code writes the name, and whatever came before, it's the one that naming.stet defines.
inline fn Collector.write_either_way(edit self, heap: ObjectHeap) {
  claim never panics except [too_many_groups, "deep recursion"]
  claim terminates
  claim @last_name() == heap.graph().name()

  if edit @quick is some(quick) and quick.write_name(heap) {
    @was_quick = true
  } else {
    @write_name(heap)
  }
}

// The name that was written last. A restore may overwrite it.
inline fn Collector.last_name(self) -> edit [u8] {
  if @was_quick and edit @quick is some(quick) { return quick.name() }
  @copier.name()
}

// How many of that name's bytes are for the fixed roots and what they reach.
inline fn Collector.last_fixed_size(self) -> Size {
  if @was_quick and @quick is some(quick) { quick.fixed_size } else { @copier.fixed_size }
}

// Writes the heap's name, and returns its roots in the name's order. The quick code doesn't keep
// track of those, so this always uses the general code.
fn Collector.write_and_list_roots(edit self, heap: ObjectHeap) -> List<Size> {
  claim @last_name() == heap.graph().name()

  @write_name(heap, is_marking: true)
  @copier.ordered_roots(heap)
}

// Writes the heap's name by the general code.
fn Collector.write_name(edit self, heap: ObjectHeap, is_marking: Bool = false) {
  claim never panics except [too_many_groups, "deep recursion"]
  claim terminates
  claim @last_name() == heap.graph().name()

  @copier.start_name(edit @places, heap, is_marking)
  @pending.clear()
  spec graph = heap.graph()
  for group, roots in heap.layout.groups {
    invariant every index in 0..graph.root_count() {
      graph.set_of(@pending)[index] == (no_group < graph.group(index) < group)
    }

    for done, index in roots {
      invariant graph.can_wait(@pending)
      invariant every other in 0..graph.root_count() {
        graph.set_of(@pending)[other]
          == (no_group < graph.group(other) < group or roots[..done].has(other))
      }

      proof one_more_waits(graph, @pending, PendingRoot { index, group })
      @pending.push(PendingRoot { index, group })
    }
  }

  proof fixed_part_is_valid(graph)
  prove @waiting(heap, 0) == graph.loose_roots()
  @write_roots(heap, 0)
  @was_quick = false
}

// Replaces the heap's contents with the position that a name describes, using the heap's schema.
// There's no garbage, ignored fields are blank, and each group's roots are in canonical order.
// Using an earlier reference with the heap is then a panic.
pub fn Collector.restore(edit self, name: [u8], edit heap: ObjectHeap) fails Damaged {
  // A name that's refused leaves the heap as it was.
  claim if fails { identical(heap, old heap) }

  // Any bytes at all are either read or refused, and it makes no difference which reader gets them.
  claim never panics except [too_many_restores]
  claim terminates
  claim fails == (parse((old heap).layout.plan(), name) is none)
  claim if succeeds { heap.was_restored_from(name, old heap) }

  // No reference that the heap has given out is current any more, or will be again.
  claim if succeeds { heap.era > (old heap).era }

  @read_either_way(name, edit heap)
  @last_era = max(heap.era, @last_era).checked_add(1) else too_many_restores()
  heap.era = @last_era
}

// This would take centuries.
fn too_many_restores() -> never { panic("a heap's era doesn't fit in 63 bits") }

inline fn Collector.read_either_way(edit self, name: [u8], edit heap: ObjectHeap) fails Damaged {
  claim never panics
  claim terminates
  claim fails == (parse((old heap).layout.plan(), name) is none)
  claim if fails { identical(heap, old heap) } else { heap.was_restored_from(name, old heap) }

  if not @was_large and heap.layout.sketch is not none {
    if @quick is none { @quick = Box.of(QuickNamer {}) }
    if edit @quick is some(quick) and quick.restore(name, edit heap) { return }
  }

  @reader.read_name(heap.layout, name)
  @was_large = not has_room(heap.layout.kinds.size + @reader.kinds.size)
  heap.last_restored = 0
  @reader.expand(heap.layout, edit heap.objects, edit heap.words)
  swap(edit heap.roots, edit @reader.roots)
  proof roots_are_sound(@reader.reading, heap.layout.plan(), heap.roots)
  proof holds_one_position(heap, @reader.reading.position(heap.layout.plan()))
}
