// Copies reachable objects into bytes by Cheney's algorithm, without changing the heap.
part of heapname

// A limit on bytes that no section reaches.
const no_limit = Int.max_value()

// For each object of a heap, its place in a list that a walk is making, such as the copier's queue.
// A place counts only if that list has the object there. So each walk can begin with whatever the
// last one left, and garbage is never visited.
type Places = List<Size>

type Copier {
  out: Buffer = Buffer {},

  // The first `queued` items are the objects that have been reached, in order. Lowering that count
  // forgets the later ones. There's room for the whole heap.
  queue: List<Size> = [],
  queued: Size = 0,

  // How many objects the fixed roots reach, and how many bytes of the name they take.
  fixed_count: Size = 0,
  fixed_size: Size = 0,

  // The places of any objects that the last section reached, but that a sibling had reached first.
  // If there are some, that section's bytes are of no use.
  collisions: List<Size> = [],

  // Whether each section of this name is marked in the output with its root.
  is_marking: Bool = false,
}

// All that has been written since `start_name`.
inline fn Copier.name(self) -> edit [u8] { @out.bytes[..@out.size] }

// The heap's roots, in the order of the name that has just been written with marks.
fn Copier.ordered_roots(self, heap: ObjectHeap) -> List<Size> {
  var roots = List<Size>()
  roots.reserve(heap.roots.size)
  roots.extend(heap.layout.fixed_roots)
  for mark in @out.marks { roots.push(mark.root) }
  roots
}

// Begins a new name, with the fixed roots and all that they reach.
fn Copier.start_name(edit self, edit places: Places, heap: ObjectHeap, is_marking: Bool) {
  claim never panics
  claim terminates
  claim @is_ready(places, heap) and @stage(heap, @queued) == heap.graph().first_stage()
  claim @out.contents() == heap.graph().fixed_part().bytes

  @is_marking = is_marking
  @out.truncate(0)
  @queued = 0
  if min(@queue.size, places.size) < heap.objects.size {
    @queue.grow_to(heap.objects.size, 0)
    places.grow_to(heap.objects.size, 0)
  }

  @out.make_room(most_bytes(heap))
  spec pass = Pass {
    graph: heap.graph(),
    start: 0,
    limit: none,
    visible: 0,
    own: 0,
    region: range_list(0, heap.objects.size),
  }

  prove every object in 0..heap.objects.size {
    pass.region[object] == object and pass.region.has(object)
  }

  prove pick(heap.layout.fixed_roots, heap.roots, 0) == heap.graph().fixed_targets()
  _ = @copy_from(edit places, heap, heap.layout.fixed_roots, 0, no_limit, proof_only(pass))
  @fixed_count = @queued
  @fixed_size = @out.size
}

// Writes an interchangeable root's section, which may refer to the first `visible` objects in the
// queue. Returns false if it stopped early, at the first object to begin `limit` or more bytes in.
fn Copier.write_section(
  edit self,
  edit places: Places,
  heap: ObjectHeap,
  root: PendingRoot,
  visible: Size,
  limit: Int = no_limit,
) -> ignorable Bool {
  spec stage = (old self).stage(heap, visible)
  spec most = if limit == no_limit { none } else { some(limit) }

  proved require @is_ready(places, heap)
    and visible <= @queued
    and stage.is_valid()
    and root.is_root_of(heap.graph())
    and limit > 0
  claim never panics except [too_many_groups]
  claim terminates
  claim @copying(places)
    .has_written((old self).copying(old places), stage, root.index, most, result)

  spec pass = stage.pass(root.index, @out.size, most, @queued)
  stop_at = @out.size.saturating_add(limit)
  header = heap.layout.groups.size.checked_mul(visible - @fixed_count)?.checked_add(root.group)
    else too_many_groups()
  @out.make_room(most_bytes(heap))
  if @is_marking { @out.marks.push(Mark { at: @out.size, root: root.index }) }
  store_number(edit @out.bytes, edit @out.size, u64(header))
  proof section_is_valid(stage, root.index)
  prove pass.first_draft(@copying(places)).with_links(stage.graph, [stage.graph.target(root.index)])
    == stage.opening(root.index)
  prove pick([root.index], heap.roots, 0) == [stage.graph.target(root.index)]
  @copy_from(edit places, heap, [root.index], visible, stop_at, proof_only(pass))
}

// This would take billions of groups, and billions of objects.
fn too_many_groups() -> never { panic("a section's header doesn't fit in 63 bits") }

// No section is longer than a header, and a number for each root and each field in the heap.
fn most_bytes(heap: ObjectHeap) -> Size {
  leb128.max_size * (1 + heap.roots.size + heap.words.size)
}

// Writes the roots' links, and all the new objects that they lead to. Returns false if it stopped
// early because the output had `stop_at` bytes.
//
// The queue's places before `visible` keep their numbers, and this call's objects are numbered
// next. Any places in between belong to its siblings.
fn Copier.copy_from(
  edit self,
  edit all_places: Places,
  heap: ObjectHeap,
  roots: [Size],
  visible: Size,
  stop_at: Int,
  pass: ProofOnly<Pass>,
) -> Bool {
  spec first = (old self).copying(old all_places)
  spec targets = pick(roots, heap.roots, 0)

  proved require pass.graph == heap.graph()
    and pass.visible == visible
    and pass.can_begin(first, targets, stop_at)
  proved require are_below(roots, heap.roots.size)
    and @out.size + leb128.max_size * (roots.size + heap.words.size) <= @out.bytes.size
  claim never panics
  claim terminates
  claim pass.has_copied(@copying(all_places), first, targets, result)

  @collisions.clear()
  proof numbers_fit(heap.graph(), @queue[..@queued])
  spec graph = heap.graph()
  spec whole = pass.first_draft(first).with_links(graph, targets).with_objects(graph, pass.limit)
  spec var draft = pass.first_draft(first)
  spec var waiting = targets
  spec room = @out.size + leb128.max_size * roots.size

  // These are locals so that they stay in registers, which saves about a quarter of the time.
  edit out = @out.bytes[..]
  edit queue = @queue[..heap.objects.size]
  edit places = all_places[..heap.objects.size]
  kinds = heap.layout.kinds[..]
  own = @queued
  var at: Size = @out.size, queued = own, next = own
  var words = heap.roots[..], links = roots
  loop {
    spec now = Copying { out: out[..at], queue, places, queued, collisions: @collisions }

    invariant at <= out.size
      and pass.is_on_course(now, first)
      and own <= next <= queued
      and pass.has_drafted(now, draft)
    invariant @collisions.size > 0
      or draft.next == visible + next - own
        and draft.with_links(graph, waiting).with_objects(graph, pass.limit) == whole
    invariant are_picked(waiting, links, words)
      and waiting == if next == own { targets } else { graph.item(queue[next - 1]).links }
    invariant next == own or pass.has_followed(now, targets, next - 1)
    invariant at + leb128.max_size * links.size
      <= room + leb128.max_size * graph.field_count(queue[own..next])
    decreases heap.objects.size - next

    proof fields_fit_in_words(heap, queue[own..next], heap.objects.size)
    spec begun = Copying { out: out[..at], queue, places, queued, collisions: @collisions }
    for i, field in links {
      spec inner = Copying { out: out[..at], queue, places, queued, collisions: @collisions }

      invariant at <= begun.out.size + leb128.max_size * i
        and pass.is_on_course(inner, first)
        and pass.has_drafted(inner, draft)
      invariant @collisions.size > 0
        or draft.next == visible + next - own
          and draft.with_links(graph, waiting[i..]).with_objects(graph, pass.limit) == whole
      invariant inner.keeps(begun) and pass.has_met(inner, waiting[..i])

      target = words[field]
      proof next_link_is_coded(
        pass,
        Copying { out: out[..at], queue, places, queued, collisions: @collisions },
        first,
        draft,
        target,
      )
      if target == no_object {
        store_number(edit out, edit at, 0)
      } else if places[target] >= queued or queue[places[target]] != target {
        places[target] = queued
        queue[queued] = target
        queued += 1
        store_number(edit out, edit at, u64(1 + heap.objects[target].kind))
      } else if visible <= places[target] < own {
        @collisions.push(places[target])
      } else {
        place = places[target]
        number = if place < visible { place } else { place - own + visible }
        store_number(edit out, edit at, u64(1 + kinds.size + number))
      }

      spec draft = draft.with_link(graph, target)
    }

    spec linked = Copying { out: out[..at], queue, places, queued, collisions: @collisions }
    proof if next > own { meeting_lasts(pass, linked, begun, targets, next - 1) }
    prove pass.has_followed(linked, targets, next)
    proof numbers_fit(graph, queue[..queued])
    if next == queued or at >= stop_at { break }

    Object { kind, start } = heap.objects[queue[next]]
    spec item = graph.item(queue[next])
    prove item.is_stored(kinds, heap.objects[queue[next]], heap.words)
    prove graph.field_count(queue[own..=next])
      == graph.field_count(queue[own..next]) + item.values.size + item.links.size
    proof fields_fit_in_words(heap, queue[own..=next], heap.objects.size)
    next += 1
    words = heap.words[start..]
    links = kinds[kind].links
    for i, field in kinds[kind].values {
      invariant at <= linked.out.size + leb128.max_size * i
        and out[..at] == linked.out + encoded(item.values[..i])

      proof zigzag_is_the_same(item.values[i])
      store_number(edit out, edit at, leb128.zigzag(words[field]))
    }

    spec draft = Draft { ..draft, bytes: draft.bytes + encoded(item.values), next: draft.next + 1 }
    spec waiting = item.links
  }

  @out.size = at
  @queued = queued
  next == queued
}
