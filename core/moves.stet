// Moves nodes between groups. A move splits them off from their group, and then merges them with
// their destination.

part of graph

// Nodes that might move, and the entries that splitting them off would save, or minus those that it
// would add. It can be priced against any number of destinations, until the graph changes.
pub data Departure { subgroup: Subgroup, saving: Int }

// Returns none unless there's a node, and they're all in one group.
pub fn Graph.departure(self, nodes: Set<Id>) -> Departure? {
  claim (result is not none) == (Subgroup.of(@encoding, nodes) is not none)
  claim if result is some(found) {
    Subgroup.of(@encoding, nodes) is some(subgroup) and identical(found.subgroup, subgroup)
  }

  claim if result is some(found) and @has_shortest_forms() { @has_priced(found) }

  subgroup = try Subgroup.of(@encoding, nodes)
  saving = if subgroup.rest_size == 0 { 0 } else { @split_saving(subgroup) }
  Departure { subgroup, saving }
}

// Moves members of one group into another, or into a new one if `to` is none, if that lowers the
// number of entries. Returns whether it did.
pub fn Graph.try_move(edit self, nodes: Set<Id>, to: Id?) -> ignorable Bool {
  claim @encoding.has_same_edges(old @encoding) and @edge_count == old @edge_count
  claim @encoding.node_count() == (old @encoding).node_count()
  claim if (old self).has_shortest_forms() {
    @has_shortest_forms()
      and result == ((old self).saving_by_moving(nodes, to) > 0)
      and @entry_count()
        == (old self).entry_count() - max((old self).saving_by_moving(nodes, to), 0)
  }

  claim if result {
    @encoding.groups.has_moved(old @encoding.groups, nodes.keys(), to)
  }

  claim if not result { identical(self, old self) }

  departure = @departure(nodes) else return false
  if @move_saving(departure, to) is none { return false }
  @move(departure.subgroup, to)
  true
}

// Makes a move, whatever it costs.
fn Graph.move(edit self, subgroup: Subgroup, to: Id?) {
  proved require @has_subgroup(subgroup) and to != subgroup.group
  claim @encoding.has_same_edges(old @encoding) and @edge_count == old @edge_count
  claim @encoding.node_count() == (old @encoding).node_count()
  claim @encoding.groups.has_moved(old @encoding.groups, subgroup.nodes, to)
  claim if (old self).has_shortest_forms() {
    @has_shortest_forms()
      and @entry_count() == (old self).entry_count() - (old self).true_move_saving(subgroup, to)
  }

  group = @set_apart(subgroup)
  if to is some(destination) {
    proof saving_has_no_order(self, group, destination)
    (kept, gone) = @heavier_first(destination, group)
    @merge_at_any_cost(kept, gone)
  }
}

// The number of entries that a move would save, or none unless it would save some. It takes time in
// proportion to the moving nodes' partners, so a hub is cheap to try as a destination.
pub fn Graph.move_saving(self, departure: Departure, to: Id?) -> Int? {
  claim if result is some(saving) { saving > 0 and to != departure.subgroup.group }
  claim if @has_shortest_forms() and @has_priced(departure) {
    (result else 0) == max(@true_move_saving(departure.subgroup, to), 0)
  }

  subgroup = departure.subgroup
  h = to else return if departure.saving > 0 { departure.saving } else { none }
  if h == subgroup.group { return none }
  if subgroup.rest_size == 0 { return @merge_saving(subgroup.group, h) }
  @add_joining(departure.saving, subgroup, h)
}

// Adds what the nodes would save by joining h once they're split off, unless the total isn't
// above 0.
fn Graph.add_joining(self, split_saving: Int, subgroup: Subgroup, h: Id) -> Int? {
  proved require h != subgroup.group
  claim if result is some(saving) { saving > 0 }
  claim if @has_shortest_forms() and @has_subgroup(subgroup) {
    (result else 0) == max(split_saving + @true_join_saving(subgroup, h), 0)
  }

  start = split_saving + @joining_within(subgroup, h)
  var saving = start
  partners = subgroup.edges
  spec var done: [Id] = []
  for other, _ in partners {
    invariant saving == start + done.sum(id => @join_outside(subgroup, h, id))
      and done.all_distinct(id => id)
    invariant every id: Id { done.has(id) == (partners.has(id) and not _rest.has(id)) }

    saving += @joining_toward(subgroup, h, other)
    spec done = done + [other]
  }

  // As in a merge, the saving can only fall at the links that just the destination has.
  linked = @encoding.links.rows[h]
  for other in linked {
    invariant saving == start + done.sum(id => @join_outside(subgroup, h, id))
      and done.all_distinct(id => id)
    invariant every id: Id {
      done.has(id) == (partners.has(id) or (linked.has(id) and not _rest.has(id)))
    }

    if saving <= 0 { break }
    if partners.has(other) { continue }
    saving += @joining_toward(subgroup, h, other)
    spec done = done + [other]
  }

  proof if @has_shortest_forms() and @has_subgroup(subgroup) {
    joining_the_rest_saves_nothing(self, subgroup, h, done)
  }

  if saving > 0 { saving } else { none }
}

// The entries that the nodes save by joining h, among themselves, h and the rest of their group.
fn Graph.joining_within(self, subgroup: Subgroup, h: Id) -> Int {
  proved require h != subgroup.group
  claim result == @join_inside(subgroup, h) + @join_with_rest(subgroup, h)

  between = subgroup.block(@encoding, h)
  rest_to_h = @block(subgroup.group, h).without(between)
  subgroup.inside.saving_with(between)
    + subgroup.inside.joined(between).saving_with(@block(h, h))
    + subgroup.block(@encoding, subgroup.group).saving_with(rest_to_h)
}

// The entries that the nodes save toward some third group, by joining h.
fn Graph.joining_toward(self, subgroup: Subgroup, h: Id, other: Id) -> Int {
  claim result == @join_outside(subgroup, h, other)

  if other == subgroup.group or other == h { return 0 }
  subgroup.block(@encoding, other).saving_with(@block(h, other))
}

fn Graph.split_saving(self, subgroup: Subgroup) -> Int {
  proved require @has_subgroup(subgroup) and subgroup.rest_size > 0
  claim if @has_shortest_forms() { result == @true_split_saving(subgroup) }

  // Where the nodes have no edges, their leaving only matters if the rest could use a link.
  close = @close_partners_at_size(subgroup.group, subgroup.rest_size)
  others = subgroup.edges.keys() + close.filter(other => not subgroup.edges.has(other))
  var saving = @splitting_within(subgroup)
  for at, other in others {
    invariant saving
      == @split_inside(subgroup) + others[..at].sum(id => @split_outside(subgroup, id))

    saving += @splitting_toward(subgroup, other)
  }

  proof if @has_shortest_forms() { leaving_the_rest_saves_nothing(self, subgroup, others) }
  saving
}

// The entries that the nodes save by leaving their group, among the edges that are inside it.
fn Graph.splitting_within(self, subgroup: Subgroup) -> Int {
  claim result == @split_inside(subgroup)

  whole = @block(subgroup.group, subgroup.group)
  between = subgroup.block(@encoding, subgroup.group)
  rest = whole.without(subgroup.inside).without(between)
  whole.entries() - subgroup.inside.entries() - between.entries() - rest.entries()
}

// The entries that the nodes save toward another group, by leaving their own.
fn Graph.splitting_toward(self, subgroup: Subgroup, other: Id) -> Int {
  claim result == @split_outside(subgroup, other)

  if other == subgroup.group { return 0 }
  leaving = subgroup.block(@encoding, other)
  -leaving.saving_with(@block(subgroup.group, other).without(leaving))
}

// Makes the nodes a group of their own, unless they already are one, and returns its id.
fn Graph.set_apart(edit self, subgroup: Subgroup) -> Id {
  proved require @has_subgroup(subgroup)
  claim @encoding.has_same_edges(old @encoding) and @edge_count == old @edge_count
  claim @encoding.node_count() == (old @encoding).node_count()
  claim every node: Id {
    every group: Id {
      @encoding.groups.is_in(node, group)
        == if subgroup.nodes.has(node) {
          group == result
        } else {
          group != result and (old @encoding).groups.is_in(node, group)
        }
    }
  }

  claim every node: Id {
    subgroup.nodes.has(node) or not (old @encoding).groups.is_in(node, result)
  }

  claim if (old self).has_shortest_forms() {
    @has_shortest_forms()
      and @entry_count() == (old self).entry_count() - (old self).true_move_saving(subgroup, none)
  }

  // What a move saves beyond its split is what a merge saves afterward.
  claim if (old self).has_shortest_forms() {
    every h: Id {
      h == subgroup.group
        or h == result
        or (old self).true_move_saving(subgroup, h)
          == (old self).true_move_saving(subgroup, none) + @true_saving(result, h)
    }
  }

  if subgroup.rest_size == 0 { return subgroup.group }
  fresh = @split(subgroup)
  proof if (old self).has_shortest_forms() {
    split_saves(old self, self, subgroup, fresh)
    prove every h: Id {
      h == subgroup.group
        or h == fresh
        or @true_saving(fresh, h) == (old self).true_join_saving(subgroup, h)
    } by {
      if h != subgroup.group and h != fresh {
        merge_after_split(old self, self, subgroup, fresh, h)
      }
    }
  }

  fresh
}

fn Graph.split(edit self, subgroup: Subgroup) -> Id {
  proved require @has_subgroup(subgroup)
  claim @has_split(old self, subgroup, result)
  claim if (old self).has_shortest_forms() { @has_shortest_forms() }

  fresh = @encoding.split(subgroup.group, subgroup.nodes)
  @tally.split(subgroup.group, fresh, subgroup.edges, subgroup.inside.edges)
  proof if (old self).has_true_counts() { split_keeps_counts(old self, self, subgroup, fresh) }
  @choose_forms(subgroup.group)
  @choose_forms(fresh)
  proof if (old self).has_shortest_forms() { split_keeps_forms(old self, self, subgroup, fresh) }

  fresh
}

// Gives each of a group's pairs its shorter form.
fn Graph.choose_forms(edit self, group: Id) {
  claim identical(@encoding.groups, old @encoding.groups) and identical(@tally, old @tally)
  claim @encoding.has_same_edges(old @encoding) and @has_same_other_links(old self, group)
  claim if (old self).has_true_counts() {
    @has_true_counts() and every other: Id {
      @encoding.links.has(group, other) == (old self).should_link(group, other)
    }
  }

  others = @close_partners(group) + @encoding.links.rows[group].keys()
  proof if @has_true_counts() { far_partners_are_listed(self, group) }
  for at, other in others {
    invariant every g: Id {
      @encoding.links.has(group, g)
        == if others[..at].has(g) {
          (old self).should_link(group, g)
        } else {
          (old @encoding).links.has(group, g)
        }
    }

    @encoding.set_link(group, other, @block(group, other).prefers_link())
  }

  proof if (old self).has_true_counts() { rewriting_keeps_counts(old self, self) }
}
