// Numbers a caller's nodes in the order in which they're added.

import ./pairs { Id }

// A removed node leaves a gap, and its id is never used again, so no other node's id changes.
pub type Names<Node: Key + Copy + Owned> { ids: Map<Node, Id>, nodes: List<Node?> }

pub fn Names.new() -> Names<Node> { Names { ids: Map(), nodes: [] } }

// The number of ids that have been given out.
pub fn Names.count(self) -> Size { @nodes.size }

pub fn Names.id_of(self, node: Node) -> Id? { @ids.get(node) }

pub fn Names.has_id(self, id: Id) -> Bool { id < @nodes.size and @nodes[id] is not none }

pub fn Names.name_of(self, id: Id) -> Node {
  @nodes[id] else panic("a removed node is in no edge, and shares no group")
}

pub fn Names.in_order(self) -> List<Node> { @nodes.filter_map(node => node) }

// Gives a node the next id, and returns true, unless it already has one.
pub fn Names.add(edit self, node: Node) -> Bool {
  if @ids.has(node) { return false }
  @ids[node] = Id(@nodes.size)
  @nodes.push(some(node))
  true
}

// Returns the id that the node had, if any.
pub fn Names.remove(edit self, node: Node) -> Id? {
  id = try @ids.swap_remove(node)
  @nodes[id] = none
  id
}
