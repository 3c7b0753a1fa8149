// Lets nodes change groups.

part of graphsummary

// Where nodes move to: the group that another node is in, or a new group of their own.
pub type Destination<Node: Owned> = group_of(Node) | new_group

// Moves members of one group together if that lowers the number of entries, and returns whether it
// did. It also refuses a move that names no node, an unknown node or members of different groups,
// or whose destination is unknown or is their own group. A node that's named twice counts once.
pub fn Summary.try_move(edit self, nodes: [Node], destination: Destination<Node>) -> Bool {
  ids = @ids_of(nodes) else return false
  match destination {
    :group_of(node) => @graph.try_move(ids, @graph.group_of(@id_of(node) else return false))
    :new_group => @graph.try_move(ids, none)
  }
}

// A move that was made, and how many fewer entries there were after it.
pub data Move<Node: Owned> { nodes: List<Node>, destination: Destination<Node>, entries_saved: Int }

// Looks for single nodes, sets of twins within a group and whole groups that would save entries by
// moving. It makes those moves, and returns them in order.
pub fn Summary.regroup(edit self, search: Search = Search {}) -> ignorable List<Move<Node>> {
  var moves = List<Move<Node>>()
  for (nodes, destination) in @plan_moves(search) {
    entries = @saving().entries()
    if not @try_move(nodes, destination) { panic("a move saves as much here as in the copy") }
    moves.push(Move { nodes, destination, entries_saved: entries - @saving().entries() })
  }

  moves
}

// Searches a restored copy, so the moves depend on the description alone, and not on its history.
fn Summary.plan_moves(self, search: Search) -> List<(List<Node>, Destination<Node>)> {
  if search.rounds == 0 and search.candidates == 0 { return [] }
  Summary { names, graph } = Summary.restore(@describe()) catch _ {
    panic("a summary's own description is valid")
  }

  var trial = graph, rng = random.new(search.seed)
  make_moves(edit trial, search.rounds, search.candidates, edit rng).map(
    move => (
      move.nodes.map(id => names.name_of(id)),
      if move.to is some(id) { Destination.group_of(names.name_of(id)) } else { :new_group },
    )
  )
}

// Returns none if any of the nodes is unknown.
fn Summary.ids_of(self, nodes: [Node]) -> Set<Id>? {
  var ids = Set<Id>()
  for node in nodes { ids.add(try @id_of(node)) }
  ids
}
