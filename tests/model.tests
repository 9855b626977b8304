// A slow, plain statement of when two positions match. It uses the package's schema types, and none
// of its code.
import heapname { Schema }

// A link or a root is an index in `nodes`, or `nothing`.
pub const nothing = -1

pub data Node { kind: Int, fields: List<Int> }
pub data Position { schema: Schema, nodes: List<Node>, roots: List<Int> }

// Two positions match exactly when they have the same description.
pub fn describe(position: Position) -> Text {
  var roots = copy position.roots
  least_description(position, edit roots, 0)
}

// Tries every allowed order of the roots from `first` on.
fn least_description(position: Position, edit roots: List<Int>, first: Int) -> Text {
  if first == roots.size { return describe_in_order(position, roots) }

  var least = least_description(position, edit roots, first + 1)
  role = position.schema.roots[first]
  for other in first + 1..roots.size {
    if role is :fixed or position.schema.roots[other] != role { continue }
    roots.swap(first, other)
    text = least_description(position, edit roots, first + 1)
    if text < least { least = text }
    roots.swap(first, other)
  }

  least
}

fn describe_in_order(position: Position, roots: [Int]) -> Text {
  var text = "", seen = List<Int>()
  for root in roots { describe_link(position, root, edit seen, edit text) }
  text
}

// Spells out a node the first time that it's reached, depth first, and refers back to it after
// that.
fn describe_link(position: Position, target: Int, edit seen: List<Int>, edit text: Text) {
  if target == nothing { return text.add("- ") }
  if seen.find(target) is some(number) { return text.add("#{number} ") }

  seen.push(target)
  node = position.nodes[target]
  text.add("kind{node.kind}( ")
  for i, field in position.schema.kinds[node.kind] {
    match field {
      :value => text.add("{node.fields[i]} ")
      :link => describe_link(position, node.fields[i], edit seen, edit text)
      :ignored_value | :ignored_link => {}
    }
  }

  text.add(") ")
}
