// Lets nodes change groups.

part of graphsummary

// Where nodes move to: the group that another node is in, or a new group of their own.
pub type Destination<Node: Owned> = group_of(Node) | new_group

// Moves members of one group together if that lowers the number of entries, and returns whether it
// did. It also refuses a move that names no node, an unknown node or members of different groups,
// or whose destination is unknown or is their own group. A node that's named twice counts once.
pub fn Summary.try_move(edit self, nodes: [Node], destination: Destination<Node>) -> Bool {
  ids = @ids_of(nodes) else return false
  match destination {
    :group_of(node) => @graph.try_move(ids, @graph.group_of(@id_of(node) else return false))
    :new_group => @graph.try_move(ids, none)
  }
}

// Returns none if any of the nodes is unknown.
fn Summary.ids_of(self, nodes: [Node]) -> Set<Id>? {
  var ids = Set<Id>()
  for node in nodes { ids.add(try @id_of(node)) }
  ids
}
