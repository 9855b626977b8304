// The plainest code that writes and reads the package's exact bytes, to compare its fast code with.
// It uses the package's schema and failure types, and none of its code.
import heapname { Damaged, Root, Schema }
import leb128
import ./model { Node, Position, nothing }

type Bytes = List<u8>
data Waiting { group: Int, target: Int }

// What every section begins from.
data Context { position: Position, group_count: Int, fixed_count: Int }

// `numbered` is every node that has a number once these bytes have been written.
data Written { bytes: Bytes, numbered: List<Int> }

pub fn name(position: Position) -> Bytes {
  groups = groups_of(position.schema)
  var fixed = List<Int>(), waiting = List<Waiting>()
  for i, role in position.schema.roots {
    target = position.roots[i]
    if groups.find(role) is some(group) {
      waiting.push(Waiting { group, target })
    } else {
      fixed.push(target)
    }
  }

  start = write(position, Written { bytes: [], numbered: [] }, fixed, Int.max_value())
  context = Context { position, group_count: groups.size, fixed_count: start.numbered.size }
  start.bytes + write_roots(context, start.numbered, waiting)
}

fn groups_of(schema: Schema) -> List<Root> {
  var groups = List<Root>()
  for role in schema.roots {
    if role is not :fixed { groups.push_unique(role) }
  }

  groups
}

// Adds some links and the nodes that they lead to, but begins no node once there are `limit` bytes.
fn write(position: Position, take so_far: Written, targets: [Int], limit: Int) -> Written {
  var next = so_far.numbered.size
  for target in targets { write_link(position, edit so_far, target) }
  while next < so_far.numbered.size and so_far.bytes.size < limit {
    node = position.nodes[so_far.numbered[next]]
    for i, field in position.schema.kinds[node.kind] {
      if field is :value { leb128.put_zigzag(edit so_far.bytes, node.fields[i]) }
    }

    for i, field in position.schema.kinds[node.kind] {
      if field is :link { write_link(position, edit so_far, node.fields[i]) }
    }

    next += 1
  }

  so_far
}

fn write_link(position: Position, edit so_far: Written, target: Int) {
  if target == nothing {
    so_far.bytes.push(0)
  } else if so_far.numbered.find(target) is some(number) {
    leb128.put(edit so_far.bytes, u64(1 + position.schema.kinds.size + number))
  } else {
    so_far.numbered.push(target)
    leb128.put(edit so_far.bytes, u64(1 + position.nodes[target].kind))
  }
}

fn section(context: Context, kept: [Int], root: Waiting, limit: Int = Int.max_value()) -> Written {
  var bytes = Bytes()
  leb128.put(edit bytes, u64(root.group + context.group_count * (kept.size - context.fixed_count)))
  write(context.position, Written { bytes, numbered: kept }, [root.target], limit)
}

fn write_roots(context: Context, kept: [Int], roots: [Waiting]) -> Bytes {
  clusters(context, kept, roots)
    .map(cluster => write_cluster(context, kept, cluster))
    .sorted()
    .flatten()
}

// Puts roots together if they're connected by sharing nodes that aren't kept.
fn clusters(context: Context, kept: [Int], roots: [Waiting]) -> List<List<Waiting>> {
  reached = roots.map(root => Set.of(section(context, kept, root).numbered[kept.size..]))
  var labels = List.filled_by(roots.size, i => i)
  for a in 0..roots.size {
    for b in 0..a {
      if not reached[a].has_any(reached[b]) { continue }
      (from, to) = (labels[a], labels[b])
      labels = labels.map(label => if label == from { to } else { label })
    }
  }

  List
    .filled_by(roots.size, i => i)
    .group_by(i => labels[i])
    .map((_, members) => members.map(i => roots[i]))
}

fn write_cluster(context: Context, kept: [Int], roots: [Waiting]) -> Bytes {
  results = heaviest(context, kept, roots, rarest(context, kept, roots)).map(first => {
    written = section(context, kept, roots[first])
    written.bytes + write_roots(context, written.numbered, roots[..first] + roots[first + 1..])
  })

  results.min() else panic("a cluster is never empty")
}

// Finds the smallest set of roots whose sections begin alike, and of those, the one that's least.
fn rarest(context: Context, kept: [Int], roots: [Waiting]) -> List<Int> {
  whole = roots.map(root => section(context, kept, root).bytes)
  var limit = 16
  loop {
    starts = roots.map(root => section(context, kept, root, limit).bytes)
    (count, least) = starts.map(start => (starts.count(other => other == start), start)).min()
      else panic("a cluster is never empty")
    if count == 1 or starts == whole {
      return List.filled_by(roots.size, i => i).filter(i => starts[i] == least)
    }

    limit *= 8
  }
}

// Keeps the tied roots whose nodes, in order, have the greatest weights. Each section that has a
// node adds the square of the node's distance from the section's end.
fn heaviest(context: Context, kept: [Int], roots: [Waiting], tied: [Int]) -> List<Int> {
  if roots.size <= 6 { return tied }

  reached = roots.map(root => copy section(context, kept, root).numbered[kept.size..])
  weights = reached.map(own => own.map(node => {
    reached.sum(nodes => (nodes.size - (nodes.find(node) else nodes.size)).pow(2))
  }))

  tied.filter(a => tied.all(b => weights[b] <= weights[a]))
}

type Reading { schema: Schema, name: Bytes, at: Int, nodes: List<Node>, numbered: List<Int> }

pub fn read_name(schema: Schema, name: [u8]) -> Position fails Damaged {
  groups = groups_of(schema)
  var reading = Reading { schema, name, at: 0, nodes: [], numbered: [] }
  var roots = List.filled(schema.roots.size, nothing), unfilled = List<Int>()
  for i, role in schema.roots {
    if role is :fixed { roots[i] = reading.link() } else { unfilled.push(i) }
  }

  reading.fill_nodes(0)
  fixed_count = reading.nodes.size
  while not unfilled.is_empty() {
    (start, first) = (reading.at, reading.nodes.size)
    header = reading.number()
    (role, kept) = (groups[Int(header % u64(groups.size))], header / u64(groups.size))
    if kept > u64(reading.numbered.size - fixed_count) { fail :bad_header(start) }
    place = unfilled.find_where(i => schema.roots[i] == role) else fail :bad_header(start)
    root = unfilled.remove(place)
    reading.numbered.truncate(fixed_count + Int(kept))
    roots[root] = reading.link()
    reading.fill_nodes(first)
  }

  if reading.at < name.size { fail :trailing_bytes(reading.at) }
  Position { schema, nodes: reading.nodes, roots }
}

fn Reading.fill_nodes(edit self, first: Int) fails Damaged {
  var next = first
  while next < @nodes.size {
    fields = copy @schema.kinds[@nodes[next].kind]
    for i, field in fields {
      if field is :value { @nodes[next].fields[i] = leb128.from_zigzag(@number()) }
    }

    for i, field in fields {
      if field is not :link { continue }
      target = @link()
      @nodes[next].fields[i] = target
    }

    next += 1
  }
}

fn Reading.link(edit self) -> Int fails Damaged {
  start = @at
  code = Int.of(@number()) else fail :bad_link(start)
  kinds = @schema.kinds.size
  if code == 0 { return nothing }
  if code > kinds {
    return @numbered.get(code - 1 - kinds) else fail :bad_link(start)
  }

  fields = @schema.kinds[code - 1].map(field => if field.is_link() { nothing } else { 0 })
  @numbered.push(@nodes.size)
  @nodes.push(Node { kind: code - 1, fields })
  @nodes.size - 1
}

fn Reading.number(edit self) -> u64 fails Damaged {
  leb128.read(@name, edit @at) else fail :unreadable_number(@at)
}
