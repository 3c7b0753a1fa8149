// Numbers a caller's nodes in the order in which they're added.

import ./pairs { Id }

// A removed node leaves a gap, and its id is never used again, so no other node's id changes.
pub type Names<Node: Key + Copy + Owned> { ids: Map<Node, Id>, nodes: List<Node?> }
  claim @nodes.size <= 1 << 32
  claim every node: Node {
    if @ids.get(node) is some(id) { id < @nodes.size and @nodes[id] == some(node) }
  }
  claim every id, name in @nodes {
    if name is some(node) { @ids.get(node) is some(found) and found == id }
  }

pub fn Names.new() -> Names<Node> { Names { ids: Map(), nodes: [] } }

// The number of ids that have been given out.
pub fn Names.count(self) -> Size { @nodes.size }

pub fn Names.id_of(self, node: Node) -> Id? { @ids.get(node) }

pub fn Names.has_id(self, id: Id) -> Bool { id < @nodes.size and @nodes[id] is not none }

pub spec fn Names.node_at(self, id: Id) -> Node? {
  if id < @nodes.size { @nodes[id] } else { none }
}

pub fn Names.name_of(self, id: Id) -> Node {
  claim @id_of(result) == id

  @nodes[id] else panic("a removed node is in no edge, and shares no group")
}

pub fn Names.in_order(self) -> List<Node> {
  claim result == @list()
  claim every node: Node { result.has(node) == (@id_of(node) is not none) }
  claim result.all_distinct(node => node)

  @nodes.filter_map(node => node)
}

pub spec fn Names.list(self) -> [Node] {
  opaque
  @nodes.filter_map(node => node)
}

// Gives a node the next id, and returns true, unless it already has one.
pub fn Names.add(edit self, node: Node) -> Bool {
  claim result == ((old self).id_of(node) is none)
  claim if result {
    @count() == (old self).count() + 1
      and @list() == (old self).list() + [node]
      and @id_of(node) is some(id)
      and id == (old self).count()
  } else {
    identical(self, old self)
  }

  claim every other: Node { other == node or @id_of(other) == (old self).id_of(other) }
  claim every id: Id { @has_id(id) == ((old self).has_id(id) or @id_of(node) == id) }

  if @ids.has(node) { return false }
  @ids[node] = Id(@nodes.size)
  @nodes.push(some(node))
  true
}

// Returns the id that the node had, if any.
pub fn Names.remove(edit self, node: Node) -> Id? {
  claim result == (old self).id_of(node) and @count() == (old self).count()
  claim if result is none { identical(self, old self) }
  claim every other: Node {
    @id_of(other) == if other == node { none } else { (old self).id_of(other) }
  }

  claim if result is not none { @list() == (old self).list().filter(other => other != node) }

  id = try @id_of(node)
  @ids.swap_remove(node)
  @nodes[id] = none
  proof gap_leaves_out(old @nodes, @nodes, node)
  id
}

proof fn gap_leaves_out<Node: Exact + Equal>(before: [Node?], after: [Node?], node: Node) {
  require after.size == before.size
  require every at, name in before {
    after[at] == if name == some(node) { none } else { name }
  }

  claim after.filter_map(name => name)
    == before.filter_map(name => name).filter(other => other != node)

  if before.size > 0 {
    gap_leaves_out(before[..before.size - 1], after[..after.size - 1], node)
  }
}
