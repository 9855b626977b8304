// What the copier keeps true as it goes.
part of heapname

// The queue has each of its objects once, and knows where.
spec fn is_queue(graph: Graph, queue: [Int], places: [Int], queued: Int) -> Bool {
  0 <= queued <= queue.size
    and graph.position.items.size <= min(queue.size, places.size)
    and every place in 0..queued {
      0 < queue[place] < graph.position.items.size and places[queue[place]] == place
    }
}

spec fn Copier.is_ready(self, places: [Int], heap: ObjectHeap) -> Bool {
  is_queue(heap.graph(), @queue, places, @queued)
}

spec fn Copier.stage(self, heap: ObjectHeap, visible: Int) -> Stage {
  Stage {
    graph: heap.graph(),
    fixed_count: @fixed_count,
    kept: @queue[..min(max(visible, 0), @queue.size)],
  }
}

// One call of `copy_from`. Its draft begins at `start` in the output, its own places in the queue
// begin at `own`, and `region` has all that its roots lead to.
spec data Pass { graph: Graph, start: Int, limit: Int?, visible: Int, own: Int, region: List<Int> }

// The copier's state, for which `copy_from` has locals.
spec data Copying {
  out: List<u8>,
  queue: List<Int>,
  places: List<Int>,
  queued: Int,
  collisions: List<Int>,
}

spec fn Copier.copying(self, places: [Int]) -> Copying {
  Copying { out: @out.contents(), queue: @queue, places, queued: @queued, collisions: @collisions }
}

spec fn Pass.can_begin(self, now: Copying, targets: [Int], stop_at: Int) -> Bool {
  is_queue(@graph, now.queue, now.places, now.queued)
    and 0 <= @visible <= @own == now.queued
    and 0 <= @start <= now.out.size
    and @graph.is_closed(@region)
    and leads_into(targets, @region)
    and are_below(targets, @graph.position.items.size)
    and stop_at == min(@start + (@limit else no_limit), no_limit)
}

spec fn Pass.first_draft(self, now: Copying) -> Draft {
  Draft {
    bytes: now.out[min(max(@start, 0), now.out.size)..],
    numbered: now.queue[..min(max(@visible, 0), now.queue.size)],
    next: @visible,
  }
}

// It has only met objects that its roots lead to.
spec fn Pass.is_on_course(self, now: Copying, first: Copying) -> Bool {
  is_queue(@graph, now.queue, now.places, now.queued)
    and 0 <= @visible <= @own <= min(now.queued, first.queue.size)
    and now.queue[..@own] == first.queue[..@own]
    and first.out.is_prefix_of(now.out)
    and (every place in @own..now.queued { @region.has(now.queue[place]) })
    and every place in now.collisions { @visible <= place < @own and @region.has(now.queue[place]) }
}

// Unless it has collided with a sibling, it has written this draft.
spec fn Pass.has_drafted(self, now: Copying, draft: Draft) -> Bool {
  now.collisions.size > 0
    or 0 <= @start <= now.out.size
      and 0 <= @visible <= @own <= now.queued <= now.queue.size
      and draft.bytes == now.out[@start..]
      and draft.numbered == now.queue[..@visible] + now.queue[@own..now.queued]
}

// Each link's object is in the queue, and is noted as a collision if it's a sibling's.
spec fn Pass.has_met(self, now: Copying, links: [Int]) -> Bool {
  every link in links {
    link == no_object
      or now.places.get(link) is some(place)
        and 0 <= place < now.queued
        and now.queue.get(place) == link
        and (not (@visible <= place < @own) or now.collisions.has(place))
  }
}

spec fn Pass.has_followed(self, now: Copying, targets: [Int], end: Int) -> Bool {
  @has_met(now, targets) and every place in max(@own, 0)..min(end, now.queue.size) {
    @has_met(now, @graph.item(now.queue[place]).links)
  }
}

spec fn Pass.has_copied(
  self,
  now: Copying,
  first: Copying,
  targets: [Int],
  is_complete: Bool,
) -> Bool {
  draft = @first_draft(first).with_links(@graph, targets).with_objects(@graph, @limit)
  @is_on_course(now, first)
    and @has_drafted(now, draft)
    and (now.collisions.size > 0 or is_complete == draft.is_complete())
    and (@limit is not none or is_complete)
    and (is_complete or now.out.size - @start >= (@limit else 0))
    and (not is_complete or @has_followed(now, targets, now.queued))
}

// All that it had met is still in the same place.
spec fn Copying.keeps(self, earlier: Copying) -> Bool {
  earlier.queued <= @queued
    and earlier.collisions.is_prefix_of(@collisions)
    and every place in 0..earlier.queued {
      earlier.queue.get(place) is some(object)
        and @queue.get(place) == object
        and @places.get(object) == place
    }
}

proof fn meeting_lasts(pass: Pass, now: Copying, earlier: Copying, targets: [Int], end: Int) {
  require now.keeps(earlier), end <= earlier.queued, pass.has_followed(earlier, targets, end)
  claim pass.has_followed(now, targets, end)
}

spec fn Graph.field_count(self, objects: [Int]) -> Int {
  objects.sum(object => @item(object).values.size + @item(object).links.size)
}

// So the room that `most_bytes` makes is enough.
proof fn fields_fit_in_words(heap: ObjectHeap, objects: [Int], end: Int) {
  require are_distinct(objects),
    1 <= end <= heap.objects.size,
    every object in objects { 0 < object < end }
  claim heap.graph().field_count(objects)
    <= if end < heap.objects.size { heap.objects[end].start } else { heap.words.size }
  decreases end

  if end > 1 {
    if objects.find(end - 1) is some(place) {
      fields_fit_in_words(heap, objects.without(place), end - 1)
    } else {
      fields_fit_in_words(heap, objects, end - 1)
    }
  } else if objects.size > 0 {}
}

spec fn Stage.pass(self, root: Int, start: Int, limit: Int?, own: Int) -> Pass {
  Pass { graph: @graph, start, limit, visible: @kept.size, own, region: @section(root).numbered }
}

// What writing a root's section has done, as far as the limit.
spec fn Copying.has_written(
  self,
  first: Copying,
  stage: Stage,
  root: Int,
  limit: Int?,
  is_complete: Bool,
) -> Bool {
  pass = stage.pass(root, first.out.size, limit, first.queued)
  draft = stage.opening(root).with_objects(stage.graph, limit)
  pass.is_on_course(self, first)
    and pass.has_drafted(self, draft)
    and (@collisions.size > 0 or is_complete == draft.is_complete())
    and (is_complete or limit is some(most) and @out.size >= most)
    and (not is_complete or pass.has_followed(self, [stage.graph.target(root)], @queued))
}

spec fn PendingRoot.is_root_of(self, graph: Graph) -> Bool { @group == graph.group(@index) }

// The places give each link the code that a draft would.
proof fn next_link_is_coded(pass: Pass, now: Copying, first: Copying, draft: Draft, target: Int) {
  spec place = now.places[target]
  spec is_queued = 0 <= place < now.queued and now.queue[place] == target

  require pass.is_on_course(now, first),
    pass.has_drafted(now, draft),
    0 <= target < pass.graph.position.items.size

  claim target == no_object or is_queued or now.queued + 1 < pass.graph.position.items.size
  claim if now.collisions.size == 0 and target != no_object and not is_queued {
    not draft.numbered.has(target)
  }

  claim if now.collisions.size == 0 and is_queued and not (pass.visible <= place < pass.own) {
    draft.numbered.find(target)
      == if place < pass.visible { place } else { place - pass.own + pass.visible }
  }

  if target != no_object and not is_queued {
    numbers_fit(pass.graph, now.queue[..now.queued] + [target])
  }
}
