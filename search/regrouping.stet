// Finds moves of whole groups, sets of twins and single nodes. A move saves entries by splitting
// its nodes off or by merging them with its destination. So besides a new group, it only has to try
// those that share a dense partner with the nodes.

import random { Rng }

import ../core/graph { Departure, Graph }
import ../core/pairs { Id }
import ./nearby { candidates }
import ./sketches { SketchIndex }
import ./twins { twins_within }

// The nodes joined the group of the node `to`, or a new one if that's none.
pub data Move { nodes: List<Id>, to: Id? }

// One look at every group. It has their dense partners from when it began, and in each of the first
// `rounds` passes, their sketches.
type Pass { limit: Size, partners: List<List<Id>>, sketches: SketchIndex?, moves: List<Move> = [] }

// Makes moves that save entries, and returns them in order. If the limit on each one's destinations
// is at least the number of nodes, it goes on until none is left.
pub fn make_moves(edit graph: Graph, rounds: Size, limit: Size, edit rng: Rng) -> List<Move> {
  encoding = graph.encoding
  is_thorough = limit >= encoding.node_count()

  // Each pass but the last saves an entry.
  passes = if is_thorough { encoding.links.size + encoding.exceptions.size } else { rounds + limit }
  var moves = List<Move>()
  for round in 0..passes {
    sketches = if round < rounds { some(SketchIndex.of(graph, rng.next())) } else { none }
    var pass = Pass.of(graph, limit, sketches)

    // Merges come first, so that a newcomer joins its group before part of that can leave for it.
    for group in graph.groups() {
      if graph.has_group(group) { pass.merge_whole(edit graph, group, edit rng) }
    }

    for group in graph.groups() { pass.move_members(edit graph, group, edit rng) }
    if pass.moves.is_empty() { break }
    moves.append(pass.moves)
  }

  moves
}

fn Pass.of(graph: Graph, limit: Size, take sketches: SketchIndex?) -> Pass {
  partners = List.filled_by(graph.encoding.node_count(), group => graph.dense_partners(Id(group)))
  Pass { limit, partners, sketches }
}

fn Pass.merge_whole(edit self, edit graph: Graph, group: Id, edit rng: Rng) {
  @try_moving(edit graph, copy graph.encoding.groups.members[group], edit rng)
}

// Tries each set of twins in a group, and if it stays, its nodes one at a time.
fn Pass.move_members(edit self, edit graph: Graph, group: Id, edit rng: Rng) {
  if graph.encoding.groups.members[group].size < 2 { return }
  var sets = twins_within(graph, group)

  // The worst misfits go first, so that it's they who are named, and not those that they leave.
  sets.sort_by_int(twins => -graph.encoding.exceptions.rows[twins[0]].size)
  for twins in sets {
    if twins.size > 1 and @try_moving(edit graph, twins, edit rng) { continue }

    // If one of them saves nothing by leaving, nor would its twins.
    for node in twins {
      if not @try_moving(edit graph, [node], edit rng) { break }
    }
  }
}

// Moves members of one group to their best destination, and returns whether any saves an entry.
fn Pass.try_moving(edit self, edit graph: Graph, nodes: [Id], edit rng: Rng) -> ignorable Bool {
  departure = graph.departure(Set.of(nodes)) else panic("the nodes are in one group")
  members = graph.encoding.groups.members

  // Of two groups that save as much, the larger is the likelier home.
  var best: Id? = none, best_rank = (graph.move_saving(departure, none) else 0, 0)
  for other in @destinations(graph, departure, edit rng) {
    rank = (graph.move_saving(departure, other) else continue, members[other].size)
    if rank > best_rank { (best, best_rank) = (other, rank) }
  }

  if best_rank.0 == 0 { return false }

  // A merge is the same either way round, so it names the smaller group.
  move = match best {
    some(other) if departure.subgroup.rest_size == 0 and members[other].size < nodes.size => {
      Move { nodes: members[other].sorted(), to: nodes[0] }
    }
    else => Move { nodes: nodes.sorted(), to: best.map(other => members[other][0]) }
  }

  if not graph.try_move(Set.of(move.nodes), move.to.map(node => graph.group_of(node))) {
    panic("the move saves what it was priced at")
  }

  @moves.push(move)
  true
}

// Returns up to `limit` groups that would share a dense partner with the nodes once they had left,
// and the one that's most like them by its sketch, which helps where all their partners are hubs.
fn Pass.destinations(self, graph: Graph, departure: Departure, edit rng: Rng) -> Set<Id> {
  subgroup = departure.subgroup
  group = subgroup.group
  dense = subgroup.dense_partners(graph.encoding)
  var found = candidates(graph, @partners, group, dense, @limit, edit rng)

  // `partners` doesn't cover the two groups that a split would make.
  var others = List<Id>()
  if subgroup.inside.is_dense() { others.extend(dense) }
  if dense.has(group) {
    others.append(graph.close_partners(group, subgroup.rest_size))
  }

  for other in others {
    if found.size < @limit { found.add(other) }
  }

  if @sketches?.most_like(dense, group) is some(other) { found.add(graph.successor(other)) }
  found
}
