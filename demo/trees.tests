// Builds a tree on one thread, and reads it back in the plain tree's form.

import ./order { Order }
import ./star { Bounds, Star }
import ./tree { Node, Part }

// Each list is used twice, as it would be from one step to the next.
pub fn tree_of(stars: [Star], part_count: Size) -> List<Part> {
  var parts = tree.parts_for(stars.size, part_count), order = Order.new()
  if stars.is_empty() { return parts }
  for list in [stars.reversed(), copy stars] {
    order.sort(list, Bounds.around(list))
    for edit part in parts { part.rebuild(list, order) }
    tree.join(edit parts)
  }

  parts
}

pub fn all_nodes(parts: [Part]) -> List<Node> {
  var nodes = List<Node>()
  for part in parts {
    offset = u32(nodes.size)
    for node in part.nodes { nodes.push(Node { ..node, after: offset + node.after }) }
  }

  nodes
}

pub fn all_groups(parts: [Part]) -> List<tree.Group> {
  parts.flat_map(part => List.filled_by(part.group_count(), number => part.group(number)))
}
