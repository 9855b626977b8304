// Gives a heap of linked objects one canonical name, so that a state search can recognize positions
// that differ only in addresses, garbage, ignored fields or the order of interchangeable roots.
//
// A name is a series of LEB128 numbers. It has a link for each root, and then the objects that they
// reach, breadth first. Objects are numbered from 0, in the order that links first mention them.
//
//   object  its values, zigzag encoded, and then its links. Ignored fields are left out
//   link    0 for none, 1 + kind for an object's first mention, or else 1 + kinds + its number

pub module

import leb128

part heap, copier

// Works out the names of heaps. It keeps its working memory from one call to the next, so make one
// for a whole search. What it has collected before never affects a name.
pub type Collector { copier: Copier }

pub fn Collector.new() -> Collector { Collector { copier: Copier {} } }

// Returns the heap's name, which is borrowed until the collector's next call. Names can be compared
// only if their heaps have the same schema.
pub fn Collector.collect(edit self, heap: ObjectHeap) -> edit [u8] {
  @copier.reset(heap)
  for root in heap.roots { @copier.write_link(heap, root) }
  @copier.write_objects(heap, 0)
  @copier.out
}
