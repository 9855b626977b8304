// Turns a name back into objects. The bytes may come from anywhere, so each number is checked.
part of heapname

// Each case has the offset in the name at which the problem was found.
pub type Damaged =
  | unreadable_number(Size)
  | bad_link(Size)
  | bad_header(Size)
  | trailing_bytes(Size)

Damaged is Shown {
  fn text(self) -> Text {
    match self {
      :unreadable_number(at) => "the number at byte {at} is missing, cut short or too long"
      :bad_link(at) => "the link at byte {at} is to an object that hasn't been mentioned"
      :bad_header(at) => "the header at byte {at} has a full group, or keeps too many objects"
      :trailing_bytes(at) => "there's more data after the last root, at byte {at}"
    }
  }
}

type Reader {
  // The contents of the new heap, which are kept here until the whole name has been accepted.
  objects: List<Object> = [],
  words: List<Int> = [],
  roots: List<Int> = [],

  // The object that each number stands for at this point.
  numbered: List<Size> = [],

  // How many roots of each group have been read.
  filled: List<Size> = [],
}

fn Reader.read_name(edit self, layout: Layout, name: [u8]) fails Damaged {
  claim never panics
  claim terminates
  claim if succeeds { @is_sound(layout) }

  @objects.clear()
  @objects.push(placeholder)
  @words.clear()
  @numbered.clear()
  @filled.clear()
  @filled.grow_to(layout.groups.size, 0)
  @roots.clear()
  @roots.grow_to(layout.root_count, no_object)

  var at = 0
  for root in layout.fixed_roots {
    invariant @is_sound(layout) and 0 <= at <= name.size

    target = @read_link(layout, name, edit at)
    @roots[root] = target
  }

  @read_objects(layout, name, edit at, 1)
  fixed_count = @numbered.size

  for _ in layout.fixed_roots.size..layout.root_count {
    invariant @is_sound(layout) and 0 <= at <= name.size and fixed_count <= @numbered.size

    root = @read_header(layout, name, edit at, fixed_count)
    first = @objects.size
    target = @read_link(layout, name, edit at)
    @roots[root] = target
    @read_objects(layout, name, edit at, first)
  }

  if at < name.size { fail :trailing_bytes(at) }
}

// Forgets the numbers that a section doesn't keep, and returns the root that it's for.
fn Reader.read_header(
  edit self,
  layout: Layout,
  name: [u8],
  edit at: Int,
  fixed_count: Size,
) -> Size fails Damaged {
  proved require @is_sound(layout) and 0 <= at <= name.size
  proved require layout.groups.size > 0 and fixed_count <= @numbered.size
  claim never panics
  claim if succeeds { @is_sound(layout) and 0 <= at <= name.size }
  claim if succeeds { result < layout.root_count and fixed_count <= @numbered.size }

  start = at
  header = read_number(name, edit at)
  group = Int(header % u64(layout.groups.size))
  kept = header / u64(layout.groups.size)
  if kept > u64(@numbered.size - fixed_count) { fail :bad_header(start) }
  root = layout.groups[group].get(@filled[group]) else fail :bad_header(start)

  @numbered.truncate(fixed_count + Int(kept))
  @filled[group] += 1
  root
}

// Fills in the objects from `first` on, and all the new ones that they mention.
fn Reader.read_objects(edit self, layout: Layout, name: [u8], edit at: Int, first: Size)
    fails Damaged {
  proved require @is_sound(layout) and 0 <= at <= name.size and 1 <= first <= @objects.size
  claim never panics
  claim terminates
  claim if succeeds {
    @is_sound(layout) and 0 <= at <= name.size and @numbered.size >= old @numbered.size
  }

  var next = first
  while next < @objects.size {
    invariant @is_sound(layout) and 0 <= at <= name.size and @numbered.size >= old @numbered.size
    invariant 1 <= next <= @objects.size

    // Each new object takes a byte to mention.
    decreases name.size - at + @objects.size - next

    spec left = name.size - at + @objects.size
    Object { kind, start } = @objects[next]
    for field in layout.kinds[kind].values {
      invariant @is_sound(layout)
        and 0 <= at <= name.size
        and name.size - at + @objects.size <= left

      @words[start + field] = leb128.from_zigzag(read_number(name, edit at))
    }

    for field in layout.kinds[kind].links {
      invariant @is_sound(layout)
        and 0 <= at <= name.size
        and name.size - at + @objects.size <= left
      invariant @numbered.size >= old @numbered.size
      invariant next < @objects.size and @objects[next] == Object { kind, start }

      target = @read_link(layout, name, edit at)
      @words[start + field] = target
    }

    next += 1
  }
}

// Returns a link's target. If this is the first mention of it, a blank object is added.
inline fn Reader.read_link(edit self, layout: Layout, name: [u8], edit at: Int) -> Int
    fails Damaged {
  proved require @is_sound(layout) and 0 <= at <= name.size
  claim never panics
  claim if succeeds {
    @is_sound(layout) and old at < at <= name.size and 0 <= result < @objects.size
  }

  claim @numbered.size >= old @numbered.size
  claim (old @objects).is_prefix_of(@objects) and @objects.size <= old @objects.size + 1

  start = at
  code = Int.of(read_number(name, edit at)) else fail :bad_link(start)
  if code == 0 { return no_object }
  if code > layout.kinds.size {
    return @numbered.get(code - 1 - layout.kinds.size) else fail :bad_link(start)
  }

  kind = code - 1
  @numbered.push(@objects.size)
  @objects.push(Object { kind, start: @words.size })
  @words.grow_by(layout.kinds[kind].fields.size, 0)
  @objects.size - 1
}

inline fn read_number(name: [u8], edit at: Int) -> u64 fails Damaged {
  leb128.read(name, edit at) else fail :unreadable_number(at)
}
