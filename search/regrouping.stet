// Finds moves of whole groups, of members who changed role, of sets of twins and of single nodes. A
// move saves entries by splitting its nodes off or by merging them with its destination. So besides
// a new group, it only has to try those that share a dense partner with the nodes.

import random { Rng }

import ../core/graph { Departure, Graph }
import ../core/pairs { Id }
import ../core/subgroup { Subgroup }
import ../graphsummary { Move }
import ./nearby { groups_sharing }
import ./roles { role_changes }
import ./sketches { SketchIndex }
import ./twins { twins_within }

// Each member has all of its group's links, so trying every one could take as long as reading the
// edges. A pass gives a group this many times the work of trying each node and entry of its own.
const effort = 4

// On a noisy graph there's always another entry to find. So once a pass saves less than this share
// of them, the next one only looks at the groups that it changed.
const worthwhile_share = 0.01

// One look at some groups. It has every group's dense partners from when it began, and in each of
// the first `rounds` passes, their sketches.
type Pass {
  candidates: Size,
  partners: List<List<Id>>,
  sketches: SketchIndex?,
  moves: List<Move<Id>> = [],
  changed: Set<Id> = Set(),

  // About how many links it has read. A node's own exceptions aren't counted, since reading those
  // of every node only takes time in proportion to the entries.
  work: Int = 0,
}

// Makes moves that save entries, and returns them in order. Each is the best among about
// `candidates` destinations. If that's at least the number of nodes, it goes on until none is left.
pub fn make_moves(
  edit graph: Graph,
  rounds: Size,
  candidates: Size,
  edit rng: Rng,
) -> List<Move<Id>> {
  // Each pass but the last saves an entry.
  passes = if is_thorough(graph, candidates) { entries(graph) } else { rounds + candidates }
  var moves = List<Move<Id>>(), pending = graph.groups()
  for round in 0..passes {
    before = entries(graph)
    sketches = if round < rounds { some(SketchIndex.of(graph, rng.next())) } else { none }
    var pass = Pass.of(graph, candidates, sketches)
    pass.visit(edit graph, pending, edit rng)
    if pass.moves.is_empty() { break }
    moves.append(pass.moves)

    is_worthwhile = F64(before - entries(graph)) >= worthwhile_share * F64(before)
    pending = if is_worthwhile or is_thorough(graph, candidates) {
      graph.groups()
    } else {
      pass.changed.keys()
    }
  }

  moves
}

fn entries(graph: Graph) -> Int { graph.encoding.links.size + graph.encoding.exceptions.size }

fn is_thorough(graph: Graph, candidates: Size) -> Bool { candidates >= graph.encoding.node_count() }

fn Pass.of(graph: Graph, candidates: Size, take sketches: SketchIndex?) -> Pass {
  partners = List.filled_by(graph.encoding.node_count(), group => graph.dense_partners(Id(group)))
  Pass { candidates, partners, sketches }
}

fn Pass.visit(edit self, edit graph: Graph, take groups: List<Id>, edit rng: Rng) {
  // A regular order could tip one of a growing group's pairs into its other form at every merge.
  rng.shuffle(edit groups)

  // Merges come first, so that a newcomer joins its group before part of that can leave for it.
  for group in groups {
    members = copy graph.encoding.groups.members[group]
    if not members.is_empty() { @try_moving(edit graph, members, edit rng) }
  }

  // Those who changed role come next, since `move_members` may not get to them.
  for (_, home), nodes in role_changes(graph, groups) {
    @try_moving_to(edit graph, departure_of(graph, nodes), [graph.successor(home)])
  }

  for group in groups { @move_members(edit graph, group, edit rng) }
}

// Tries each set of twins in a group, and if it stays, its nodes one at a time.
fn Pass.move_members(edit self, edit graph: Graph, group: Id, edit rng: Rng) {
  if graph.encoding.groups.members[group].size < 2 { return }
  var sets = twins_within(graph, group)
  rng.shuffle(edit sets)

  // The worst misfits go first, so that it's they who are named, and not those that they leave.
  sets.sort_by_int(twins => -graph.encoding.exceptions.rows[twins[0]].size)
  budget = work_allowed(graph, group, @candidates).map(allowed => @work + allowed)
  for twins in sets {
    if @has_spent(budget) { return }
    if twins.size > 1 and @try_moving(edit graph, twins, edit rng) { continue }

    // If one of them saves nothing by leaving, nor would its twins.
    for node in twins {
      if @has_spent(budget) or not @try_moving(edit graph, [node], edit rng) { break }
    }
  }
}

// Returns none if there's no bound.
fn work_allowed(graph: Graph, group: Id, candidates: Size) -> Int? {
  if is_thorough(graph, candidates) { return none }
  encoding = graph.encoding
  own = encoding.groups.members[group].sum(node => 1 + encoding.exceptions.rows[node].size)
  effort * (candidates + 1) * (own + encoding.links.rows[group].size)
}

fn Pass.has_spent(self, budget: Int?) -> Bool { budget is some(most) and @work >= most }

// Moves members of one group to their best destination, and returns whether any saves an entry.
fn Pass.try_moving(edit self, edit graph: Graph, nodes: [Id], edit rng: Rng) -> ignorable Bool {
  departure = departure_of(graph, nodes)
  others = @destinations(graph, departure.subgroup, edit rng)
  @work += (others.size + 1) * graph.encoding.links.rows[departure.subgroup.group].size
  @try_moving_to(edit graph, departure, others.into_list())
}

fn departure_of(graph: Graph, nodes: [Id]) -> Departure {
  graph.departure(Set.of(nodes)) else panic("the nodes are in one group")
}

// Makes the best of the moves to these groups or to a new one, and returns whether any saves.
fn Pass.try_moving_to(
  edit self,
  edit graph: Graph,
  departure: Departure,
  others: [Id],
) -> ignorable Bool {
  move = best_move(graph, departure, others) else return false
  make_move(edit graph, move)
  @record(graph, departure.subgroup, move)
  true
}

// Returns none unless a move to one of these groups, or to a new one, saves an entry.
fn best_move(graph: Graph, departure: Departure, others: [Id]) -> Move<Id>? {
  // A tie goes to a new group, and otherwise to the larger one, which is the likelier home.
  var best: Id? = none, best_rank = (graph.move_saving(departure, none) else 0, Int.max_value())
  for other in others {
    saving = graph.move_saving(departure, other) else continue
    rank = (saving, graph.encoding.groups.members[other].size)
    if rank > best_rank { (best, best_rank) = (other, rank) }
  }

  (entries_saved, _) = best_rank
  if entries_saved == 0 { return none }
  named_move(graph, departure.subgroup, best, entries_saved)
}

// Names a move by its nodes and a member of their destination, since a group's id may change.
fn named_move(graph: Graph, subgroup: Subgroup, to_group: Id?, entries_saved: Int) -> Move<Id> {
  nodes = subgroup.nodes
  group = to_group
    else return Move { nodes: nodes.sorted(), destination: :new_group, entries_saved }
  hosts = graph.encoding.groups.members[group]

  // A merge is the same either way round, so it names the smaller group.
  if subgroup.rest_size == 0 and hosts.size < nodes.size {
    Move { nodes: hosts.sorted(), destination: :group_of(nodes[0]), entries_saved }
  } else {
    Move { nodes: nodes.sorted(), destination: :group_of(hosts[0]), entries_saved }
  }
}

fn make_move(edit graph: Graph, move: Move<Id>) {
  to_group: Id? = match move.destination {
    :group_of(host) => graph.group_of(host)
    :new_group => none
  }

  if not graph.try_move(Set.of(move.nodes), to_group) {
    panic("the move saves what it was priced at")
  }
}

// Keeps a move that's been made, and notes the group that its nodes left and the one they're in.
fn Pass.record(edit self, graph: Graph, subgroup: Subgroup, take move: Move<Id>) {
  @changed.extend([subgroup.group, graph.group_of(subgroup.nodes[0])])
  @moves.push(move)
}

// Returns up to `candidates` groups that would share a dense partner with the nodes once they had
// left, and the one that's most like them by its sketch, which helps if all their partners are
// hubs.
fn Pass.destinations(self, graph: Graph, subgroup: Subgroup, edit rng: Rng) -> Set<Id> {
  group = subgroup.group
  dense = subgroup.dense_partners(graph.encoding)
  var found = groups_sharing(graph, @partners, group, dense, @candidates, edit rng)

  // `partners` doesn't cover the two groups that a split would make.
  var others = List<Id>()
  if subgroup.inside.is_dense() { others.extend(dense) }
  if dense.has(group) {
    others.append(graph.close_partners_at_size(group, subgroup.rest_size))
  }

  for other in others {
    if found.size < @candidates { found.add(other) }
  }

  if @sketches?.most_like(dense, group) is some(other) { found.add(graph.successor(other)) }
  found
}
