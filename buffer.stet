// A list of bytes whose room is made in advance, so that the copying loop never has to allocate.
part of heapname

// Part of a list.
type Span { start: Size = 0, end: Size = 0 }

fn Span.size(self) -> Int { @end - @start }

fn Span.within<T>(self, items: [T]) -> [T] {
  from items

  items[@start..@end]
}

// Only the first `size` bytes are in use. Marks are in order, and each is copied, moved and removed
// with its byte. Only pairing makes any.
type Buffer { bytes: List<u8> = [], size: Size = 0, marks: List<Mark> = [] }
  claim @size <= @bytes.size

// Says that a root's section begins at a byte.
type Mark { at: Size, root: Size }

spec fn Buffer.contents(self) -> List<u8> { @bytes[..@size] }

fn Buffer.make_room(edit self, count: Size) {
  claim @contents() == (old self).contents() and @size + count <= @bytes.size

  if @size + count > @bytes.size { @bytes.grow_to(@size + count, 0) }
}

fn Buffer.truncate(edit self, size: Size) {
  require size <= @size

  @size = size
  if not @marks.is_empty() { @marks.truncate(marks_before(@marks, size)) }
}

// Appends a copy of some of its own bytes.
fn Buffer.repeat(edit self, span: Span) {
  proved require span.start <= span.end <= @size
  claim never panics
  claim @contents() == (old self).contents() + (old @bytes)[span.start..span.end]

  @make_room(span.size())
  @bytes.copy_items(span.start, @size, span.size())
  if not @marks.is_empty() { repeat_marks(edit @marks, span, @size) }
  @size += span.size()
}

// Removes some bytes, and moves the later ones down.
fn Buffer.remove(edit self, span: Span) {
  proved require span.start <= span.end <= @size
  claim never panics
  claim @contents() == (old @bytes)[..span.start] + (old @bytes)[span.end..old @size]

  @bytes.copy_items(span.end, span.start, @size - span.end)
  @size -= span.size()
  if not @marks.is_empty() { remove_marks(edit @marks, span) }
}

fn marks_before(marks: [Mark], at: Size) -> Size { marks.partition_point(mark => mark.at < at) }

// Adds the marks for a copy of the span that begins at `to`.
fn repeat_marks(edit marks: List<Mark>, span: Span, to: Size) {
  for i in marks_before(marks, span.start)..marks.size {
    Mark { at, root } = marks[i]
    if not (span.start <= at < span.end) { break }
    marks.push(Mark { at: at - span.start + to, root })
  }
}

fn remove_marks(edit marks: List<Mark>, span: Span) {
  var kept = marks_before(marks, span.start)
  for i in kept..marks.size {
    Mark { at, root } = marks[i]
    if at < span.end { continue }
    marks[kept] = Mark { at: at - span.size(), root }
    kept += 1
  }

  marks.truncate(kept)
}

// Stores a LEB128 number, and moves `at` past it.
inline fn store_number(edit bytes: [u8], edit at: Size, number: u64) {
  proved require at + leb128.max_size <= bytes.size
  claim never panics
  claim terminates
  claim at <= old at + leb128.max_size
    and bytes[..at] == (old bytes)[..old at] + leb128.encoding(number)

  var rest = number
  while rest >= 0x80 {
    invariant old at <= at < old at + leb128.max_size and rest == number >> (7 * (at - old at))
    invariant bytes[..at] + leb128.encoding(rest) == (old bytes)[..old at] + leb128.encoding(number)

    bytes[at] = u8.wrap(rest) | 0x80
    at += 1
    rest >>= 7
  }

  bytes[at] = u8(rest)
  at += 1
}
