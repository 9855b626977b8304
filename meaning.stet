// What a heap and a name each mean. Only claims use this, so none of it is built.
part of heapname

// The group of a fixed root, and the target of an empty link. The code has its own copies of these,
// so that it can't change them and still be proved.
const ungrouped = -1
const no_item = 0

// All of a layout that affects a name.
spec data Plan {
  kinds: List<KindLayout>,
  fixed_roots: List<Int>,
  groups: List<List<Int>>,
  root_groups: List<Int>,
}

spec fn Layout.plan(self) -> Plan {
  Plan { kinds: @kinds, fixed_roots: @fixed_roots, groups: @groups, root_groups: @root_groups }
}

// Each root is either fixed or in just one group.
spec fn Plan.is_valid(self) -> Bool {
  are_positions(@fixed_roots, @root_groups, ungrouped)
    and are_groups(@groups, @root_groups)
    and @fixed_roots.size + @groups.sum(roots => roots.size) == @root_groups.size
}

spec fn are_groups(groups: [List<Int>], root_groups: [Int]) -> Bool {
  (every group in root_groups { ungrouped <= group < groups.size })
    and every group, roots in groups { roots.size > 0 and are_positions(roots, root_groups, group) }
}

// The tables have the schema's fields, and two roots have one group just if the schema says so.
spec fn Plan.follows(self, schema: Schema) -> Bool {
  @kinds.map(kind => kind.fields) == schema.kinds
    and @root_groups.size == schema.roots.size
    and every a, group in @root_groups {
      (group == ungrouped) == (schema.roots[a] is :fixed) and every b, other in @root_groups {
        (group == other) == (schema.roots[a] == schema.roots[b])
      }
    }
}

// An object, without its ignored fields. A link is an index in a position's items, or `no_item`.
spec data Item { kind: Int = 0, values: List<Int> = [], links: List<Int> = [] }

// The first item is only a placeholder, and the roots are links.
spec data Position { items: List<Item>, roots: List<Int> }

// All of a heap that may matter. Garbage is still there, and objects keep their addresses.
spec fn ObjectHeap.position(self) -> Position {
  opaque

  claim @holds(result) and result.is_valid(@layout.plan())

  Position {
    items: [Item {}] + @objects[1..].map(object => item_of(@layout.kinds, object, @words)),
    roots: @roots,
  }
}

spec fn ObjectHeap.kind_at(self, index: Int) -> KindLayout {
  require 1 <= index < @objects.size

  @layout.kinds[@objects[index].kind]
}

// It's none, or a reference from since the heap's last restore.
spec fn ObjectHeap.is_current(self, target: Ref?) -> Bool { (target?.era else @era) == @era }

// This field has the word. Every other field of every object is as it was, and so are the roots.
spec fn ObjectHeap.has_stored(
  self,
  earlier: ObjectHeap,
  object: Ref,
  field: Int,
  word: Int,
) -> Bool {
  @layout.plan() == earlier.layout.plan()
    and @objects == earlier.objects
    and @roots == earlier.roots
    and every index in 1..@objects.size, other in 0..@kind_at(index).fields.size {
      at = @objects[index].start + other
      if index == object.index and other == field {
        @words[at] == word
      } else {
        earlier.words.get(at) == @words[at]
      }
    }
}

// The object is a new one, and all its fields are blank. Everything else is as it was.
spec fn ObjectHeap.has_added(self, earlier: ObjectHeap, kind: Int, object: Ref) -> Bool {
  @layout.plan() == earlier.layout.plan()
    and @roots == earlier.roots
    and earlier.objects.is_prefix_of(@objects)
    and earlier.words.is_prefix_of(@words)
    and object.index == earlier.objects.size == @objects.size - 1
    and @objects[object.index].kind == kind
    and every field in 0..@kind_at(object.index).fields.size {
      @words[@objects[object.index].start + field] == 0
    }
}

// This root leads to the target. Every other root is as it was, and so is every object.
spec fn ObjectHeap.has_set_root(self, earlier: ObjectHeap, root: Int, target: Int) -> Bool {
  @layout.plan() == earlier.layout.plan()
    and @objects == earlier.objects
    and @words == earlier.words
    and 0 <= root < earlier.roots.size
    and @roots == earlier.roots.with_item_at(root, target)
}

spec fn item_of(kinds: [KindLayout], object: Object, words: [Int]) -> Item {
  claim if object.kind < kinds.size and end_of(kinds, object) <= words.size {
    result.is_stored(kinds, object, words)
  }

  kind = kinds.get(object.kind) else return Item {}
  Item {
    kind: object.kind,
    values: pick(kind.values, words, object.start),
    links: pick(kind.links, words, object.start),
  }
}

spec fn pick(places: [Int], words: [Int], start: Int) -> List<Int> {
  places.map(place => words.get(start + place) else 0)
}

// Whether the heap has just the position that a name describes, and still has its earlier schema.
spec fn ObjectHeap.was_restored_from(self, name: [u8], earlier: ObjectHeap) -> Bool {
  @layout.plan() == earlier.layout.plan()
    and parse(@layout.plan(), name) == @position()
    and ignored_fields_are_blank(@layout.kinds, @objects, @words)
}

// The position that a name describes, or none if it can't be read. The format is given at the top
// of heapname.stet.
spec fn parse(plan: Plan, name: [u8]) -> Position? {
  fixed = try after_fixed_part(plan, name)
  sections = plan.root_groups.size - plan.fixed_roots.size
  whole = try fixed.after_sections(plan, name, fixed.numbered.size, sections)
  if whole.at == name.size { whole.position(plan) } else { none }
}

// How far a name has been read.
spec data Reading {
  at: Int = 0,
  kinds: List<Int> = [0],    // Of the objects that have been mentioned.
  numbered: List<Int> = [],  // The object that each number stands for.
  items: List<Item> = [Item {}],
  fixed: List<Int> = [],
  groups: List<List<Int>>,

  // Those of the object that's being read.
  values: List<Int> = [],
  links: List<Int> = [],
}

// Each group's roots are filled in the order that their sections came.
spec fn Reading.position(self, plan: Plan) -> Position {
  Position {
    items: @items,
    roots: range_list(0, plan.root_groups.size).map(root => @target_of(plan, root)),
  }
}

spec fn Reading.target_of(self, plan: Plan, root: Int) -> Int {
  group = plan.root_groups.get(root) else ungrouped
  peers = plan.groups.get(group) else plan.fixed_roots
  targets = @groups.get(group) else @fixed
  targets.get(peers.find(root) else 0) else no_item
}

// A reading never goes back, and each object takes a byte to mention. So `parse` comes to an end.
spec fn Reading.comes_after(self, earlier: Reading, name: [u8]) -> Bool {
  earlier.at <= @at <= max(earlier.at, name.size)
    and @kinds.size - earlier.kinds.size <= @at - earlier.at
    and earlier.kinds.is_prefix_of(@kinds)
    and earlier.items.is_prefix_of(@items)
}

spec fn first_reading(plan: Plan) -> Reading {
  Reading { groups: plan.groups.map(_ => List<Int>()) }
}

spec fn after_fixed_part(plan: Plan, name: [u8]) -> Reading? {
  roots = try first_reading(plan).after_links(plan, name, plan.fixed_roots.size)
  Reading { ..roots, fixed: roots.links, links: [] }.after_objects(plan, name)
}

spec fn Reading.after_sections(
  self,
  plan: Plan,
  name: [u8],
  fixed_count: Int,
  count: Int,
) -> Reading? {
  claim if result is some(next) { next.comes_after(self, name) }
  decreases count

  if count <= 0 { return self }
  (try @after_section(plan, name, fixed_count)).after_sections(plan, name, fixed_count, count - 1)
}

spec fn Reading.after_section(self, plan: Plan, name: [u8], fixed_count: Int) -> Reading? {
  (header, at) = try number_at(name, @at)
  if plan.groups.size == 0 or @groups.size != plan.groups.size { return none }
  group = Int(header) % plan.groups.size
  kept = fixed_count + Int(header) / plan.groups.size
  if not (0 <= kept <= @numbered.size) or @groups[group].size >= plan.groups[group].size {
    return none
  }

  root = try Reading { ..self, at, numbered: @numbered[..kept] }.after_link(plan, name)
  groups = @groups.with_item_at(group, @groups[group] + root.links)
  Reading { ..root, groups, links: [] }.after_objects(plan, name)
}

spec fn Reading.after_objects(self, plan: Plan, name: [u8]) -> Reading? {
  claim if result is some(next) { next.comes_after(self, name) }
  decreases max(name.size - @at, 0) + max(@kinds.size - @items.size, 0)

  if @items.size >= @kinds.size { return self }
  (try @after_object(plan, name)).after_objects(plan, name)
}

spec fn Reading.after_object(self, plan: Plan, name: [u8]) -> Reading? {
  claim if result is some(next) {
    next.comes_after(self, name) and next.items.size == @items.size + 1
  }

  kind = try @kinds.get(@items.size)
  shape = try plan.kinds.get(kind)
  valued = try @after_values(name, shape.values.size)
  linked = try valued.after_links(plan, name, shape.links.size)
  item = Item { kind, values: linked.values, links: linked.links }
  Reading { ..linked, items: @items + [item], values: [], links: [] }
}

spec fn Reading.after_values(self, name: [u8], count: Int) -> Reading? {
  claim if result is some(next) { next.comes_after(self, name) }
  decreases count

  if count <= 0 { return self }
  (number, at) = try number_at(name, @at)
  Reading { ..self, at, values: @values + [leb128.from_zigzag(number)] }.after_values(
    name,
    count - 1,
  )
}

spec fn Reading.after_links(self, plan: Plan, name: [u8], count: Int) -> Reading? {
  claim if result is some(next) { next.comes_after(self, name) }
  decreases count

  if count <= 0 { return self }
  (try @after_link(plan, name)).after_links(plan, name, count - 1)
}

spec fn Reading.after_link(self, plan: Plan, name: [u8]) -> Reading? {
  (code, at) = try number_at(name, @at)
  if code == 0 { return Reading { ..self, at, links: @links + [no_item] } }
  if code > plan.kinds.size {
    target = try @numbered.get(code - 1 - plan.kinds.size)
    return Reading { ..self, at, links: @links + [target] }
  }

  Reading {
    ..self,
    at,
    kinds: @kinds + [code - 1],
    numbered: @numbered + [@kinds.size],
    links: @links + [@kinds.size],
  }
}

// A number, and where it ends.
spec fn number_at(name: [u8], at: Int) -> (u64, Int)? {
  if not (0 <= at <= name.size) or leb128.end(name[at..], 0) == 0 { return none }
  (leb128.first(name[at..]), at + leb128.end(name[at..], 0))
}

spec fn encoded(values: [Int]) -> List<u8> {
  values.flat_map(value => leb128.encoding(zigzag(value)))
}

spec fn zigzag(value: Int) -> Int {
  claim result >= 0

  if value >= 0 { 2 * value } else { -2 * value - 1 }
}
