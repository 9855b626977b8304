// What the general reader keeps true as it goes.
part of heapname

spec fn Reader.is_sound(self, layout: Layout) -> Bool {
  is_sound(layout.kinds, @objects, @words)
    and @roots.size == layout.root_count
    and are_below(@roots, @objects.size)
    and are_below(@numbered, @objects.size)
    and @filled.size == layout.groups.size
}
