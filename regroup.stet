// Lets nodes change groups.

part of graphsummary

// Where nodes move to: the group that another node is in, or a new group of their own.
pub type Destination<Node: Owned> = group_of(Node) | new_group

// Moves members of one group together if that lowers the number of entries, and returns whether it
// did. It also refuses a move that names no node, an unknown node or members of different groups,
// or whose destination is unknown or is their own group. A node that's named twice counts once.
pub fn Summary.try_move(edit self, nodes: [Node], destination: Destination<Node>) -> Bool {
  claim @has_same_edges(old self) and @nodes() == (old self).nodes()
  claim if result { @has_moved(old self, nodes, destination) }
  claim if result { @saving().entries() < (old self).saving().entries() }
  claim result == ((old self).move_saving(nodes, destination) > 0)
  claim if result {
    @saving().entries()
      == (old self).saving().entries() - (old self).move_saving(nodes, destination)
  }

  claim if not result { identical(self, old self) }

  ids = @ids_of(nodes) else return false
  to: Id? = match destination {
    :group_of(node) => @graph.group_of(@id_of(node) else return false)
    :new_group => none
  }

  if not @graph.try_move(ids, to) { return false }
  proof move_keeps_isolated(old @graph.encoding, @graph.encoding, ids.keys(), to)
  proof names_follow_move(old self, self, nodes, destination, ids.keys(), to)
  true
}

// A move that was made, and how many fewer entries there were after it.
pub data Move<Node: Owned> { nodes: List<Node>, destination: Destination<Node>, entries_saved: Int }

// Looks for single nodes, sets of twins within a group, members who changed to the same role and
// whole groups that would save entries by moving. It makes those moves, and returns them in order.
pub fn Summary.regroup(edit self, search: Search = Search {}) -> ignorable List<Move<Node>> {
  claim @has_same_edges(old self) and @nodes() == (old self).nodes()
  claim @has_made(old self, result)
  claim every move in result { move.entries_saved > 0 }
  claim @saving().entries()
    == (old self).saving().entries() - result.sum(move => move.entries_saved)
  claim if result.is_empty() { identical(self, old self) }
  claim terminates

  var moves = List<Move<Node>>()
  for planned in @plan_moves(search) {
    // The moves so far account for every entry that's been saved.
    invariant @saving().entries()
      == (old self).saving().entries() - moves.sum(move => move.entries_saved)

    // Nothing changes until a move is made.
    invariant if moves.is_empty() { identical(self, old self) }

    // The search isn't proved, so each move's saving is counted again here.
    entries = @saving().entries()
    if not @try_move(planned.nodes, planned.destination) {
      panic("a move saves as much here as in the copy")
    }

    moves.push(Move { ..planned, entries_saved: entries - @saving().entries() })
  }

  moves
}

// Searches a restored copy, so the moves depend on the description alone, and not on its history.
fn Summary.plan_moves(self, search: Search) -> List<Move<Node>> {
  // These settings allow no pass, so the copy would be made for nothing.
  if search.rounds == 0 and search.candidates == 0 { return [] }
  Summary { names, graph } = Summary.restore(@describe()) catch _ {
    panic("a summary's own description is valid")
  }

  var trial = graph, rng = random.new(search.seed)
  make_moves(edit trial, search.rounds, search.candidates, edit rng).map(move => Move {
    nodes: move.nodes.map(id => names.name_of(id)),
    destination: match move.destination {
      :group_of(host) => Destination.group_of(names.name_of(host))
      :new_group => :new_group
    },
    entries_saved: move.entries_saved,
  })
}

// Returns none if any of the nodes is unknown.
fn Summary.ids_of(self, nodes: [Node]) -> Set<Id>? {
  claim (result is not none) == nodes.all(node => @has_node(node))
  claim if result is some(ids) { @are_ids_of(ids.keys(), nodes) }

  var ids = Set<Id>()
  for at, node in nodes {
    invariant @are_ids_of(ids.keys(), nodes[..at])
      and every earlier in nodes[..at] { @has_node(earlier) }

    ids.add(try @id_of(node))
  }

  ids
}

spec fn Summary.are_ids_of(self, ids: [Id], nodes: [Node]) -> Bool {
  (every id in ids { @names.has_id(id) }) and every node: Node {
    nodes.has(node) == (@id_of(node) is some(id) and ids.has(id))
  }
}

// How many fewer entries there would be after a move. It's 0 unless the nodes are members of one
// group, and the destination is a different one.
pub spec fn Summary.move_saving(self, nodes: [Node], destination: Destination<Node>) -> Int {
  ids = @ids_of(nodes) else return 0
  match destination {
    :group_of(node) => if @id_of(node) is some(id) {
      @graph.saving_by_moving(ids, @graph.group_of(id))
    } else {
      0
    }
    :new_group => @graph.saving_by_moving(ids, none)
  }
}

// Whether these are the groups of `before`, except that the nodes have gone to their destination.
pub spec fn Summary.has_moved(
  self,
  before: Summary<Node>,
  nodes: [Node],
  destination: Destination<Node>,
) -> Bool {
  every x: Node {
    every y: Node {
      @are_together(x, y)
        == if nodes.has(x) == nodes.has(y) {
          nodes.has(x) or before.are_together(x, y)
        } else {
          destination is :group_of(host)
            and before.are_together(host, if nodes.has(x) { y } else { x })
        }
    }
  }
}

// Whether these are the groups that `before` would have after the moves.
pub spec fn Summary.has_made(self, before: Summary<Node>, moves: [Move<Node>]) -> Bool {
  every x: Node {
    every y: Node {
      @are_together(x, y) == before.are_together_after(moves, x, y)
    }
  }
}

pub spec fn Summary.are_together_after(self, moves: [Move<Node>], x: Node, y: Node) -> Bool {
  last = moves.last() else return @are_together(x, y)
  earlier = moves[..moves.size - 1]
  if last.nodes.has(x) == last.nodes.has(y) {
    last.nodes.has(x) or @are_together_after(earlier, x, y)
  } else {
    last.destination is :group_of(host)
      and @are_together_after(earlier, host, if last.nodes.has(x) { y } else { x })
  }
}

proof fn names_follow_move<Node: Key + Copy + Owned>(
  before: Summary<Node>,
  after: Summary<Node>,
  nodes: [Node],
  destination: Destination<Node>,
  ids: [Id],
  to: Id?,
) {
  require identical(after.names, before.names)
  require after.graph.encoding.groups.has_moved(before.graph.encoding.groups, ids, to)
  require before.are_ids_of(ids, nodes)
  require match destination {
    :group_of(host) => before.id_of(host) is some(id)
      and to is some(group)
      and before.graph.encoding.groups.is_in(id, group)
    :new_group => to is none
  }

  claim after.has_moved(before, nodes, destination)
}
