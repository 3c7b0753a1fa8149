// Keeps a search from ending with more entries than it would get by just grouping the twins, which
// are nodes that have the same neighbors, leaving each other aside.
//
// Grouping them all first would do that, but it strands the two ends of a block's missing edge.
// Once both sides are whole, neither end saves an entry by joining its own. So twins wait while
// other merges are tried, and those are priced as if the twins were already grouped. The number of
// entries that's counted that way starts at the twin count and never rises, and `merge_all` then
// makes it the real number.

import ../core/cost { Block }
import ../core/graph { Graph }
import ../core/pairs { Id }

// A merge that relies on waiting twins may be lost once they're grouped, so it counts for this many
// more entries. That's enough for a node with a missing edge and a stray edge to join its side.
const head_start = 2

// The sets of twins that are waiting to be grouped. The first node of each leads it, and stands for
// the others, which are its followers.
pub type Twins { followers_of: Map<Id, List<Id>> = Map(), followers: Set<Id> = Set() }

// Finds the twins among the nodes that are alone. Where other nodes are already in groups, it's
// enough to have as many edges to each of those, since that's all that a merge's saving depends on.
pub fn Twins.of(graph: Graph) -> Twins {
  var twins = Twins {}, leaders = Map<List<(Id, Int)>, Id>()
  for node in graph.groups() {
    if graph.encoding.groups.members[node].size > 1 { continue }

    leader = find_leader(edit leaders, node, graph.edge_counts(node), (node, 1))
    if leader != node {
      twins.followers_of.get_or_insert(leader, []).push(node)
      twins.followers.add(node)
    }
  }

  twins
}

// Divides a group's members into its full sets of twins, some of which may have just one node.
pub fn twins_within(graph: Graph, group: Id) -> List<List<Id>> {
  var sets = Map<Id, List<Id>>(), leaders = Map<List<Id>, Id>()
  for node in graph.encoding.groups.members[group] {
    // The members have the same links, so twins have the same exceptions, leaving each other aside.
    leader = find_leader(edit leaders, node, graph.encoding.exceptions.rows[node].keys(), node)
    sets.get_or_insert(leader, []).push(node)
  }

  sets.values()
}

// Returns the first node that came here with the same neighbors, leaving each other aside, which
// may be this one. `itself` is how this node appears among another's neighbors.
fn find_leader<Neighbor: Key + Ordered + Copy + Owned>(
  edit leaders: Map<List<Neighbor>, Id>,
  node: Id,
  take neighbors: List<Neighbor>,
  take itself: Neighbor,
) -> Id {
  neighbors.sort()
  leader = leaders.get_or_insert(neighbors, node)
  if leader != node { return leader }

  // Twins that have an edge between them match once each is counted as its own neighbor.
  neighbors.push(itself)
  neighbors.sort()
  leaders.get_or_insert(neighbors, node)
}

// Leaves out the groups that a leader stands for.
pub fn Twins.without_followers(self, groups: [Id]) -> List<Id> {
  groups.filter(group => not @followers.has(group))
}

// The number of entries that a merge would save if the twins were grouped, plus any head start.
// It's none if the merge would add entries then, or saves none now. Neither group may be a
// follower.
pub fn Twins.merge_saving(self, graph: Graph, g: Id, h: Id) -> Int? {
  proved require g != h

  saving_now = try graph.merge_saving(g, h)
  if @followers.is_empty() { return saving_now }

  (first, between, second) = (@block(graph, g, g), @block(graph, g, h), @block(graph, h, h))
  var saving = first.saving_with(between) + first.joined(between).saving_with(second)
  var shares_twins = false

  // Toward any other group, both have a list that stays a list.
  close = [g, h].flat_map(group => graph.close_partners(group))
  for other in Set.of(@without_followers(close)) {
    if other == g or other == h { continue }
    saved = @block(graph, g, other).saving_with(@block(graph, h, other))
    saving += saved
    if saved > 0 and @followers_of.has(other) { shares_twins = true }
  }

  if saving >= 0 and shares_twins { saving += head_start }
  if saving > 0 { saving } else { none }
}

// Groups the twins that these two stand for, and then merges them if that saves an entry.
pub fn Twins.try_merge(edit self, edit graph: Graph, g: Id, h: Id) {
  claim graph.has_only_merged(old graph)

  @merge_set(edit graph, g)
  @merge_set(edit graph, h)
  try_merge_groups_of(edit graph, g, h)
}

// Groups each set that's still waiting, unless that saves nothing.
pub fn Twins.merge_all(edit self, edit graph: Graph) {
  claim graph.has_only_merged(old graph)

  for leader in @followers_of.keys() { @merge_set(edit graph, leader) }
}

// Twins save an entry at every step, or else at none. If it's none, no merge with another group
// saves one either, so `try_merge` never takes a leader away from its followers.
fn Twins.merge_set(edit self, edit graph: Graph, leader: Id) {
  claim graph.has_only_merged(old graph)

  for follower in @followers_of.swap_remove(leader) else [] {
    @followers.swap_remove(follower)
    try_merge_groups_of(edit graph, leader, follower)
  }
}

fn try_merge_groups_of(edit graph: Graph, a: Id, b: Id) {
  claim graph.has_only_merged(old graph)

  (g, h) = (graph.successor(a), graph.successor(b))
  if g != h { graph.try_merge(g, h) }
}

// The block that two groups would have if their twins had joined them.
fn Twins.block(self, graph: Graph, g: Id, h: Id) -> Block {
  if g == h and @followers_of.get(g) is some(followers) {
    return graph.block(g, followers[0]).times(@set_size(g) * followers.size / 2)
  }

  graph.block(g, h).times(@set_size(g) * @set_size(h))
}

fn Twins.set_size(self, group: Id) -> Int { 1 + (@followers_of.get(group)?.size else 0) }
