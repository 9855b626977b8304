// A slow, plain statement of when two positions match. It uses the package's schema types, and none
// of its code.
import heapname { Schema }

// A link or a root is an index in `nodes`, or `nothing`.
pub const nothing = -1

pub data Node { kind: Int, fields: List<Int> }
pub data Position { schema: Schema, nodes: List<Node>, roots: List<Int> }

// Two positions match exactly when they have the same description.
pub fn describe(position: Position) -> Text {
  var text = "", seen = List<Int>()
  for root in position.roots { describe_link(position, root, edit seen, edit text) }
  text
}

// Spells out a node the first time that it's reached, depth first, and refers back to it after
// that.
fn describe_link(position: Position, target: Int, edit seen: List<Int>, edit text: Text) {
  if target == nothing { return text.add("- ") }
  if seen.find(target) is some(number) { return text.add("#{number} ") }

  seen.push(target)
  node = position.nodes[target]
  text.add("kind{node.kind}( ")
  for i, field in position.schema.kinds[node.kind] {
    match field {
      :value => text.add("{node.fields[i]} ")
      :link => describe_link(position, node.fields[i], edit seen, edit text)
      :ignored_value | :ignored_link => {}
    }
  }

  text.add(") ")
}
