// Which nodes are in which group.

import ./pairs { Id, is_same_pair }

// Each node starts alone, in a group with the node's own id. A group that's merged into another is
// left empty, so ids never shift, and a later split may use its id again.
pub type Partition {
  pub readonly group_of: List<Id> = [],
  pub readonly members: List<List<Id>> = [],

  // Where each node is among its group's members, so that it can leave without a search.
  positions: List<u32> = [],

  // One member of each group. An empty group keeps the one that it last had.
  anchors: List<Id> = [],
  empty_groups: List<Id> = [],
}
  claim @members.size == @group_of.size and @group_of.size <= 1 << 32

  // Each node is listed in its own group, in no other, and only once.
  claim every node: Id {
    if node < @group_of.size {
      @group_of[node] < @members.size and @members[@group_of[node]].has(node)
    }
  }
  claim every group, nodes in @members {
    every node in nodes { node < @group_of.size and @group_of[node] == group }
  }
  claim every nodes in @members { nodes.all_distinct(node => node) }

pub fn Partition.new() -> Partition { Partition {} }

// The group that this one has been merged into, or itself if it still has members.
pub fn Partition.successor(self, group: Id) -> Id { @group_of[@anchors[group]] }

pub spec fn Partition.members_of(self, group: Id) -> [Id] {
  if group < @members.size { @members[group] } else { [] }
}

pub spec fn Partition.is_in(self, node: Id, group: Id) -> Bool {
  node < @group_of.size and @group_of[node] == group
}

// Whether one of the nodes is in g, and the other in h.
pub spec fn Partition.are_in(self, a: Id, b: Id, g: Id, h: Id) -> Bool {
  max(a, b) < @group_of.size and is_same_pair(@group_of[a], @group_of[b], g, h)
}

pub spec fn Partition.are_together(self, a: Id, b: Id) -> Bool {
  max(a, b) < @group_of.size and @group_of[a] == @group_of[b]
}

// Whether all the nodes that were together in `before` still are.
pub spec fn Partition.splits_no_group_of(self, before: Partition) -> Bool {
  every a: Id {
    every b: Id { @are_together(a, b) or not before.are_together(a, b) }
  }
}

// Whether these are the groups of `before`, with g and h made into one.
pub spec fn Partition.has_joined(self, before: Partition, g: Id, h: Id) -> Bool {
  @group_of.size == before.group_of.size and every a, a_group in before.group_of {
    every b, b_group in before.group_of {
      (@group_of[a] == @group_of[b]) == (a_group == b_group or is_same_pair(a_group, b_group, g, h))
    }
  }
}

// Whether these are the groups of `before`, except that the nodes have gone together to the group
// `to`, or to a new one if that's none.
pub spec fn Partition.has_moved(self, before: Partition, nodes: [Id], to: Id?) -> Bool {
  every a: Id {
    every b: Id {
      @are_together(a, b)
        == if nodes.has(a) == nodes.has(b) {
          nodes.has(a) or before.are_together(a, b)
        } else {
          to is some(group) and before.is_in(if nodes.has(a) { b } else { a }, group)
        }
    }
  }
}

// Whether these are the groups of `before`, with one more node in the model's.
pub spec fn Partition.has_added_beside(self, before: Partition, model: Id) -> Bool {
  node = before.group_of.size
  model < node < 1 << 32
    and @group_of == before.group_of + [before.group_of[model]]
    and every group: Id {
      @members_of(group)
        == if before.is_in(model, group) {
          before.members_of(group) + [Id(node)]
        } else {
          before.members_of(group)
        }
    }
}

pub spec fn Partition.is_alone(self, node: Id) -> Bool {
  every other: Id { other == node or not @are_together(node, other) }
}

pub fn Partition.add_node(edit self) -> Id {
  claim result == old @group_of.size and @group_of == old @group_of + [result]

  node = Id(@group_of.size)
  @group_of.push(node)
  @members.push([node])
  @positions.push(0)
  @anchors.push(node)
  node
}

// Adds a node to the model's group.
pub fn Partition.add_beside(edit self, model: Id) -> Id {
  require model < @group_of.size
  claim result == old @group_of.size and @has_added_beside(old self, model)

  node = @add_node()
  @merge(@group_of[model], node)
  node
}

// Moves all the members of `gone` into `kept`.
pub fn Partition.merge(edit self, kept: Id, gone: Id) {
  require kept != gone, kept < @members.size, gone < @members.size
  claim @group_of.size == old @group_of.size
  claim @has_merged(old self, kept, gone)
  claim every node, group in old @group_of {
    @group_of[node] == if group == gone { kept } else { group }
  }

  moved = replace(edit @members[gone], [])
  for node in moved { @group_of[node] = kept }
  for at, node in moved { @positions[node] = u32(@members[kept].size + at) }
  @members[kept].extend(moved)
  @empty_groups.push(gone)
}

pub spec fn Partition.has_merged(self, before: Partition, kept: Id, gone: Id) -> Bool {
  max(kept, gone) < @members.size == before.members.size
    and @members[kept] == before.members[kept] + before.members[gone]
    and @members[gone].size == 0
    and every group, nodes in @members {
      group == kept or group == gone or nodes == before.members[group]
    }
}

// The id that the next split will give its new group.
pub fn Partition.next_group(self) -> Id {
  claim result < @members.size and @members[result].size == 0

  group = @empty_groups.last() else panic("a group of several nodes leaves some id unused")
  if not @members[group].is_empty() { panic("an unused id has no members") }
  group
}

// Moves some of a group's members, but not all, into the empty group `fresh`.
pub fn Partition.split(edit self, group: Id, nodes: [Id], fresh: Id) {
  require fresh == @next_group(), 0 < nodes.size < @members[group].size
  proved require @are_members(nodes, group)
  claim @has_split(old self, group, nodes, fresh)

  for at, node in nodes {
    // The group keeps just the members that haven't left yet, though not in their old order.
    invariant every id: Id {
      @members[group].has(id) == ((old self).is_in(id, group) and not nodes[..at].has(id))
    }

    remove_member(edit @members[group], edit @positions, node)
    @group_of[node] = fresh
    @positions[node] = u32(at)
  }

  @members[fresh] = copy nodes
  @anchors[fresh] = nodes[0]
  @anchors[group] = @members[group][0]
  _ = @empty_groups.pop()
}

fn remove_member(edit members: List<Id>, edit positions: List<u32>, node: Id) {
  proved require members.all_distinct(id => id)
  claim members.all_distinct(id => id) and members.size == old members.size - 1
  claim every id: Id { members.has(id) == ((old members).has(id) and id != node) }

  at = positions[node]
  if members.swap_remove(at) != node { panic("each node's position is kept up to date") }
  if members.get(at) is some(moved) { positions[moved] = at }
}

// Whether these are different nodes, and are all in the group.
pub spec fn Partition.are_members(self, nodes: [Id], group: Id) -> Bool {
  nodes.all_distinct(node => node) and every node in nodes { @is_in(node, group) }
}

pub spec fn Partition.has_split(
  self,
  before: Partition,
  group: Id,
  nodes: [Id],
  fresh: Id,
) -> Bool {
  group != fresh
    and max(group, fresh) < @members.size == before.members.size
    and before.members[fresh].size == 0
    and @members[fresh] == nodes
    and @members[group].size == before.members[group].size - nodes.size
    and (every g, members in @members { g == group or g == fresh or members == before.members[g] })
    and every node, g in before.group_of {
      @group_of[node] == if nodes.has(Id(node)) { fresh } else { g }
    }
}

// Returns the groups that aren't empty, in the order of their lowest members, which are sorted too.
pub fn Partition.in_order(self) -> Map<Id, List<Id>> {
  claim @is_listed_in(result, @group_of.size)

  var groups = Map<Id, List<Id>>()
  for node, group in @group_of {
    invariant @is_listed_in(groups, node)

    groups.get_or_insert(group, []).push(Id(node))
  }

  groups
}

// Whether the map has just the nodes below `count`, each once and under its own group.
pub spec fn Partition.is_listed_in(self, groups: Map<Id, List<Id>>, count: Int) -> Bool {
  (every node, group in @group_of { node >= count or groups.has(group) })
    and every group, members in groups {
      members.size > 0
        and members.all_distinct(node => node)
        and every node: Id { members.has(node) == (node < count and @is_in(node, group)) }
    }
}

pub fn Partition.members_of_all(self, groups: Set<Id>) -> List<Id> {
  claim every node: Id {
    result.has(node) == (node < @group_of.size and groups.has(@group_of[node]))
  }

  claim result.all_distinct(node => node)

  var nodes = List<Id>()
  for group in groups {
    invariant every node: Id {
      nodes.has(node)
        == (node < @group_of.size
          and groups.has(@group_of[node])
          and not _rest.has(@group_of[node]))
    }

    nodes.extend(@members[group])
  }

  nodes
}

// The number of edges that there's room for between two groups, or inside one.
pub fn Partition.possible_edges(self, g: Id, h: Id) -> Int {
  size = @members[g].size
  if g == h { size * (size - 1) / 2 } else { size * @members[h].size }
}
