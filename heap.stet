// The heap that a caller builds its positions in, and the schema that describes it.
part of heapname

// A value is an Int, and a link leads to an object or to nothing. An ignored field works like any
// other, but is left out of the heap's name.
pub type Field = value | link | ignored_value | ignored_link

pub fn Field.is_link(self) -> Bool { self is :link | :ignored_link }

// Interchangeable roots may trade places if they have the same group, which can be any number.
pub type Root = fixed | interchangeable(Int)

// A kind lists the fields of its objects. Kinds, fields and roots are all known by their positions
// in these lists.
pub data Schema { kinds: List<List<Field>>, roots: List<Root> }

// The address of an object. It means something only in the heap that it came from, and in copies of
// that heap, until a name is restored into it. Using it with that heap is then a panic.
pub type Ref { index: Size, era: Era } where index != no_object

pub Ref is Equal

// Each restore moves a heap on to a later era, and a reference works only in the one that it's
// from.
type Era = Int where 0 <= it

// This is the only way from a caller's reference to an object.
inline fn Ref.index_in(self, era: Era) -> Size {
  if @era != era {
    panic("the reference is from before a restore, or from another heap")
  }

  @index
}

// How a link or a root that leads to nothing is stored. Any other is an index in `objects`,
// whose first item is only a placeholder. So a blank object is all zeros.
const no_object = 0
const placeholder = Object { kind: 0, start: 0 }

// An object's fields are consecutive words, beginning at `start`.
type Object { kind: Size, start: Size }

// The group of a fixed root.
const no_group = -1

// A schema, with the tables that are worked out from it.
type Layout {
  kinds: List<KindLayout>,
  root_count: Size,
  fixed_roots: List<Size>,
  groups: List<List<Size>>,  // The roots of each group. Groups are numbered as they first appear.
  sketch: SketchLayout?,

  // The whole schema but its groups' labels, in a few bytes that are quick to compare.
  signature: List<u8>,

  // Each root's group, or `no_group`.
  root_groups: List<Int>,
}
  claim @plan().is_valid() and @root_groups.size == @root_count
  claim @signature == @plan().signature()
  claim if @sketch is some(small) { small.fits(@plan()) }

type KindLayout {
  fields: List<Field>,
  values: List<Size>,  // The positions of the values that aren't ignored.
  links: List<Size>,   // The positions of the links that aren't ignored.
}
  claim are_positions(@values, @fields, Field.value)
  claim are_positions(@links, @fields, Field.link)
  claim @values.size + @links.size <= @fields.size

fn Layout.new(schema: Schema) -> Layout {
  claim result.plan().follows(schema)

  var groups = List<List<Size>>(), numbers = Map<Int, Size>(), root_groups = List<Int>()
  for position, root in schema.roots {
    invariant root_groups.size == position
    invariant every i, group in root_groups { (group == no_group) == (schema.roots[i] is :fixed) }
    invariant every _, number in numbers { number < groups.size }
    invariant are_groups(groups, root_groups)
    invariant every i, number in root_groups {
      if schema.roots[i] is :interchangeable(group) { numbers.get(group) == number }
    }

    invariant every a, number in numbers {
      every b, other in numbers { a == b or number != other }
    }

    invariant schema.roots[..position].count(role => role == Root.fixed)
        + groups.sum(roots => roots.size)
      == position

    if root is :interchangeable(group) {
      number = numbers.get_or_insert(group, groups.size)
      if number == groups.size { groups.push([position]) } else { groups[number].push(position) }
      root_groups.push(number)
    } else {
      root_groups.push(no_group)
    }
  }

  kinds = schema.kinds.map(fields => KindLayout.new(fields))
  fixed_roots = positions_of(schema.roots, Root.fixed)
  spec plan = Plan { kinds, fixed_roots, groups, root_groups }
  Layout {
    sketch: SketchLayout.of(kinds, root_groups, groups.size, proof_only(plan)),
    signature: signature_of(kinds, root_groups),
    kinds,
    root_count: schema.roots.size,
    fixed_roots,
    groups,
    root_groups,
  }
}

// The count of roots, each root's group, and then each kind's count of fields and its fields.
fn signature_of(kinds: [KindLayout], root_groups: [Int]) -> List<u8> {
  spec start = [root_groups.size] + root_groups

  claim result == encoded(start + kinds.flat_map(kind_outline))

  var signature = List<u8>()
  leb128.put_zigzag(edit signature, root_groups.size)
  for done, group in root_groups {
    invariant signature == encoded([root_groups.size]) + encoded(root_groups[..done])

    proof zigzag_is_the_same(group)
    leb128.put_zigzag(edit signature, group)
  }

  for done, kind in kinds {
    invariant signature == encoded(start + kinds[..done].flat_map(kind_outline))

    spec before = signature
    leb128.put_zigzag(edit signature, kind.fields.size)
    for i, field in kind.fields {
      invariant signature == before + encoded(kind_outline(kind)[..=i])

      leb128.put_zigzag(edit signature, Int(field))
    }
  }

  signature
}

// A heap doesn't have the schema that a call needs. The labels of groups make no difference.
pub data WrongSchema {}

WrongSchema is Shown {
  fn text(self) -> Text { "the heap has another schema" }
}

fn Layout.check_schema(self, heap: ObjectHeap) fails WrongSchema {
  claim fails == (heap.layout.plan() != @plan())

  proof if heap.layout.signature == @signature { signature_is_unique(heap.layout.plan(), @plan()) }
  if heap.layout.signature != @signature { fail WrongSchema {} }
}

fn KindLayout.new(fields: [Field]) -> KindLayout {
  KindLayout {
    fields,
    values: positions_of(fields, Field.value),
    links: positions_of(fields, Field.link),
  }
}

fn positions_of<T: Equal>(items: [T], wanted: T) -> List<Size> {
  claim are_positions(result, items, wanted)
  claim result.size == items.count(item => item == wanted)

  var positions = List<Size>()
  for position, item in items {
    if item == wanted { positions.push(position) }
  }

  positions
}

// Objects, and the roots that lead to them. A copy is independent of the original.
//
// It's a bug in the caller, and a panic, to name a kind, field or root that the schema doesn't
// have, to use a value as a link or a link as a value, or to use a reference from before a restore.
pub type ObjectHeap {
  layout: Frozen<Layout>,
  objects: List<Object>,
  words: List<Int>,
  roots: List<Int>,
  era: Era = 0,

  // If the heap was restored from a sketch, the index of the last object that was, or else 0. For
  // each of those objects, `differences` counts the fields that matter and aren't as they were.
  last_restored: Id = 0,
  origin: Frozen<Origin>,
  differences: [u8; one_byte] = [0; one_byte],
}
  claim is_sound(@layout.kinds, @objects, @words)
  claim @roots.size == @layout.root_count and are_below(@roots, @objects.size)
  claim @last_restored < @objects.size
  claim if @last_restored > 0 {
    @origin.is_valid(@layout.plan(), @objects[..=@last_restored]) and @layout.sketch is not none
  }
  claim if @last_restored > 0 {
    every index, count in @differences { count == @true_differences(index) }
  }
  claim every pub method { @era == old @era }

// Makes a heap with no objects, and with every root empty.
pub fn ObjectHeap.new(schema: Schema) -> ObjectHeap {
  claim result.layout.plan().follows(schema)
  claim result.position() == Position { items: [Item {}], roots: schema.roots.map(_ => no_object) }

  ObjectHeap {
    layout: Frozen.of(Layout.new(schema)),
    objects: [placeholder],
    words: [],
    roots: List.filled(schema.roots.size, no_object),
    origin: Frozen.of(Origin {}),
  }
}

// The number of objects, including garbage.
pub fn ObjectHeap.object_count(self) -> Size {
  claim result == @position().items.size - 1

  @objects.size - 1
}

// Adds an object whose values are 0, and whose links are empty.
pub fn ObjectHeap.add(edit self, kind: Int) -> Ref {
  require 0 <= kind < @layout.kinds.size
  claim @has_added(old self, kind, result) and @is_current(result)

  @objects.push(Object { kind, start: @words.size })
  @words.grow_by(@layout.kinds[kind].fields.size, 0)
  proof if @last_restored > 0 {
    prove every index in 0..one_byte { @differences[index] == @true_differences(index) }
  }

  Ref { index: @objects.size - 1, era: @era }
}

pub fn ObjectHeap.kind(self, object: Ref) -> Size {
  claim @is_current(object) and result == @graph().item(object.index).kind

  @objects[object.index_in(@era)].kind
}

pub fn ObjectHeap.value(self, object: Ref, field: Int) -> Int {
  claim @is_current(object)
  claim every i, place in @kind_at(object.index).values {
    if place == field { result == @graph().item(object.index).values[i] }
  }

  @words[@locate(object, field, is_link: false).0]
}

pub fn ObjectHeap.set_value(edit self, object: Ref, field: Int, value: Int) {
  claim @is_current(object) and @has_stored(old self, object, field, value)

  @store(object, field, value, is_link: false)
}

pub fn ObjectHeap.link(self, object: Ref, field: Int) -> Ref? {
  claim @is_current(object) and @is_current(result)
  claim every i, place in @kind_at(object.index).links {
    if place == field {
      (result?.index else no_object) == @graph().item(object.index).links[i]
    }
  }

  to_ref(@words[@locate(object, field, is_link: true).0], @era)
}

pub fn ObjectHeap.set_link(edit self, object: Ref, field: Int, target: Ref?) {
  claim @is_current(object) and @is_current(target)
  claim @has_stored(old self, object, field, target?.index else no_object)

  @store(object, field, @to_word(target), is_link: true)
}

pub fn ObjectHeap.root(self, root: Int) -> Ref? {
  claim @is_current(result) and (result?.index else no_object) == @graph().target(root)

  to_ref(@roots[root], @era)
}

pub fn ObjectHeap.set_root(edit self, root: Int, target: Ref?) {
  claim @is_current(target) and @has_set_root(old self, root, target?.index else no_object)

  @roots[root] = @to_word(target)
}

inline fn ObjectHeap.store(edit self, object: Ref, field: Int, word: Int, is_link: Bool) {
  proved require not is_link or 0 <= word < @objects.size

  // Keeping the record of changes never panics. Only naming an object or a field wrongly does.
  claim never panics except [ObjectHeap.locate, Ref.index_in]

  (at, role) = @locate(object, field, is_link)
  if role is :value | :link and object.index <= @last_restored {
    proof count_fits_a_byte(self, object.index, field, word)
    @differences[object.index] = @differences_after(object, at, word)
  }

  @words[at] = word
  proof if @last_restored > 0 {
    prove every index in 0..one_byte { @differences[index] == @true_differences(index) } by {
      if 1 <= index <= @last_restored {
        one_word_changes(
          @layout.kinds[@objects[index].kind].fields,
          @objects[index].start,
          old @words,
          @origin.words,
          at,
          word,
        )
      }
    }
  }
}

// Returns a field's index in `words`, and what sort of field it is.
inline fn ObjectHeap.locate(self, object: Ref, field: Int, is_link: Bool) -> (Int, Field) {
  Object { kind, start } = @objects[object.index_in(@era)]
  role = @layout.kinds[kind].fields[field]
  if role.is_link() != is_link { panic("a value was used as a link, or a link as a value") }
  (start + field, role)
}

fn ObjectHeap.to_word(self, target: Ref?) -> Int {
  object = target else return no_object
  index = object.index_in(@era)
  if index >= @objects.size { panic("the target isn't an object of this heap") }
  index
}

fn to_ref(word: Int, era: Era) -> Ref? {
  if word == no_object { none } else { Ref { index: word, era } }
}
