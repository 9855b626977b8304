// What's true of the boards that a collector remembers.
part of heapname

spec fn Boards.are_valid(self, plan: Plan) -> Bool {
  (every board in @known { board.is_valid(plan) })
    and (every _, sighting in @sightings {
      if sighting is some(place) { place < @known.size }
    })
    and if @current is some(place) { place < @known.size }
}

// It has what reading its bytes would give.
spec fn Board.is_valid(self, plan: Plan) -> Bool {
  after_fixed_part(plan, @bytes) == @reading
    and @reading.at == @bytes.size
    and @cursor.ends_fixed_part(@reading, plan)
    and @reading.is_kept_in(plan, @nodes, @first_codes, @numbered)
    and @reading.has_filled(plan, @roots)
    and @nodes.size == @reading.items.size
    and is_image(@reading.items, plan.kinds, @objects, @words)
    and @views.size == @view_keys.size
    and (every i, view in @views {
      view.start.graph.plan == plan and view.is_valid(@view_keys[i], @reading.items)
    })
    and is_unpadded(@bytes, @bytes.size)
    and @reading.is_marked_fixed(plan, @nodes)
    and @nodes[0] == Node {}
    and @numbered[0] == 0
    and @first_codes[0] == 0
}

// A board's words are all those before the first object that isn't on it.
proof fn image_has_prefix(
  items: [Item],
  kinds: [KindLayout],
  objects: [Object],
  words: [Int],
  count: Int,
) {
  spec end = if count < objects.size { objects[count].start } else { words.size }

  require is_image(items, kinds, objects, words), 1 <= count <= items.size

  claim end <= words.size and is_image(items[..count], kinds, objects[..count], words[..end])
}
