// Moves nodes between groups. A move splits them off from their group, and then merges them with
// their destination.

part of graph

// Nodes that might move, and the entries that splitting them off would save, or minus those that it
// would add. It can be priced against any number of destinations, until the graph changes.
pub data Departure { subgroup: Subgroup, saving: Int }

// Returns none unless there's a node, and they're all in one group.
pub fn Graph.departure(self, nodes: Set<Id>) -> Departure? {
  subgroup = try Subgroup.of(@encoding, nodes)
  saving = if subgroup.rest_size == 0 { 0 } else { @split_saving(subgroup) }
  Departure { subgroup, saving }
}

// Moves members of one group into another, or into a new one if `to` is none, if that lowers the
// number of entries. Returns whether it did.
pub fn Graph.try_move(edit self, nodes: Set<Id>, to: Id?) -> ignorable Bool {
  departure = @departure(nodes) else return false
  if @move_saving(departure, to) is none { return false }
  group = @set_apart(departure.subgroup)
  if to is some(destination) {
    (kept, gone) = @heavier_first(destination, group)
    @join(kept, gone)
  }

  true
}

// Leaves a node alone in a group, with no edges.
pub fn Graph.isolate(edit self, node: Id) {
  subgroup = Subgroup.of(@encoding, Set.of([node])) else panic("one node is in one group")
  group = @set_apart(subgroup)
  @edge_count -= @tally.remove_all(group)
  @encoding.remove_edges(node)
}

// The number of entries that a move would save, or none unless it would save some. It takes time in
// proportion to the moving nodes' partners, so a hub is cheap to try as a destination.
pub fn Graph.move_saving(self, departure: Departure, to: Id?) -> Int? {
  subgroup = departure.subgroup
  h = to else return if departure.saving > 0 { departure.saving } else { none }
  if h == subgroup.group { return none }
  if subgroup.rest_size == 0 { return @merge_saving(subgroup.group, h) }

  between = subgroup.block(@encoding, h)
  var saving = departure.saving
    + subgroup.inside.saving_with(between)
    + subgroup.inside.joined(between).saving_with(@block(h, h))
    + subgroup.block(@encoding, subgroup.group)
      .saving_with(@block(subgroup.group, h).without(between))
  for other, _ in subgroup.edges { saving += @joining_toward(subgroup, h, other) }

  // As in a merge, the saving can only fall at the links that just the destination has.
  for other in @encoding.links.rows[h] {
    if saving <= 0 { break }
    if not subgroup.edges.has(other) { saving += @joining_toward(subgroup, h, other) }
  }

  if saving > 0 { saving } else { none }
}

// The entries that the nodes save toward some third group, by joining h.
fn Graph.joining_toward(self, subgroup: Subgroup, h: Id, other: Id) -> Int {
  if other == subgroup.group or other == h { return 0 }
  subgroup.block(@encoding, other).saving_with(@block(h, other))
}

fn Graph.split_saving(self, subgroup: Subgroup) -> Int {
  g = subgroup.group
  between = subgroup.block(@encoding, g)
  rest = @block(g, g).without(subgroup.inside).without(between)
  inside = @entries(g, g) - subgroup.inside.entries() - between.entries() - rest.entries()

  // Where the nodes have no edges, their leaving only matters if the rest could use a link.
  others = subgroup.edges.keys()
    + @close_partners(g, subgroup.rest_size).filter(other => not subgroup.edges.has(other))
  inside + others.sum(other => @splitting_toward(subgroup, other))
}

// The entries that the nodes save toward another group, by leaving their own.
fn Graph.splitting_toward(self, subgroup: Subgroup, other: Id) -> Int {
  if other == subgroup.group { return 0 }
  leaving = subgroup.block(@encoding, other)
  -leaving.saving_with(@block(subgroup.group, other).without(leaving))
}

// The partners that have enough edges with a group to be dense, if it had only `size` members.
pub fn Graph.close_partners(self, group: Id, size: Int) -> List<Id> {
  @tally.rows[group].filter_map((other, edges) => if 2 * edges >= size {
    some(other)
  } else {
    none
  })
}

// Makes the nodes a group of their own, unless they already are one, and returns its id.
fn Graph.set_apart(edit self, subgroup: Subgroup) -> Id {
  if subgroup.rest_size == 0 { return subgroup.group }
  fresh = @encoding.split(subgroup.group, subgroup.nodes)
  @tally.split(subgroup.group, fresh, subgroup.edges, subgroup.inside.edges)
  @choose_forms(subgroup.group)
  @choose_forms(fresh)
  fresh
}

// Gives each of a group's pairs its shorter form.
fn Graph.choose_forms(edit self, group: Id) {
  others = @close_partners(group, @encoding.groups.members[group].size)
    + @encoding.links.rows[group].keys()
  for other in others {
    @encoding.set_link(group, other, @block(group, other).prefers_link())
  }
}
