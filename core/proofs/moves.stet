// Defines what a move would save. Proves that its price leaves nothing out, that its split keeps
// the counts true and the forms short, and that it does save that much. Nothing here is compiled.

part of graph

// The entries that moving these nodes would save. It's 0 unless they're all in one group.
pub spec fn Graph.saving_by_moving(self, nodes: Set<Id>, to: Id?) -> Int {
  if Subgroup.of(@encoding, nodes) is some(subgroup) { @true_move_saving(subgroup, to) } else { 0 }
}

// The entries that a move would save, or minus those that it would add.
spec fn Graph.true_move_saving(self, subgroup: Subgroup, to: Id?) -> Int {
  split = if subgroup.rest_size == 0 { 0 } else { @true_split_saving(subgroup) }
  h = to else return split
  if h == subgroup.group { return 0 }
  if subgroup.rest_size == 0 {
    @true_saving(subgroup.group, h)
  } else {
    split + @true_join_saving(subgroup, h)
  }
}

spec fn Graph.has_subgroup(self, subgroup: Subgroup) -> Bool {
  subgroup.is_part_of(@encoding.groups) and subgroup.has_true_counts(@encoding)
}

spec fn Graph.has_priced(self, departure: Departure) -> Bool {
  @has_subgroup(departure.subgroup)
    and departure.saving == @true_move_saving(departure.subgroup, none)
}

spec fn Graph.true_split_saving(self, subgroup: Subgroup) -> Int {
  opaque
  @split_inside(subgroup)
    + ids(@encoding.node_count()).sum(other => @split_outside(subgroup, other))
}

spec fn Graph.split_inside(self, subgroup: Subgroup) -> Int {
  opaque
  g = subgroup.group
  (edges, room) = (subgroup.count(g), subgroup.room(@encoding.groups, g))
  inside = subgroup.inside
  @cost(g, g)
    - shorter_form(inside.edges, inside.possible)
    - shorter_form(edges, room)
    - shorter_form(@tally.count(g, g) - inside.edges - edges, @room(g, g) - inside.possible - room)
}

spec fn Graph.split_outside(self, subgroup: Subgroup, other: Id) -> Int {
  opaque
  g = subgroup.group
  if other == g or not @has_pair(other, other) { return 0 }
  (edges, room) = (subgroup.count(other), subgroup.room(@encoding.groups, other))
  @cost(g, other)
    - shorter_form(edges, room)
    - shorter_form(@tally.count(g, other) - edges, @room(g, other) - room)
}

// The entries that the nodes would save by merging with h, once they had been split off.
spec fn Graph.true_join_saving(self, subgroup: Subgroup, h: Id) -> Int {
  opaque
  @join_inside(subgroup, h)
    + @join_with_rest(subgroup, h)
    + ids(@encoding.node_count()).sum(other => @join_outside(subgroup, h, other))
}

spec fn Graph.join_inside(self, subgroup: Subgroup, h: Id) -> Int {
  opaque
  (edges, room) = (subgroup.count(h), subgroup.room(@encoding.groups, h))
  inside = subgroup.inside
  shorter_form(inside.edges, inside.possible)
    + shorter_form(edges, room)
    + @cost(h, h)
    - shorter_form(inside.edges + edges + @tally.count(h, h), inside.possible + room + @room(h, h))
}

spec fn Graph.join_with_rest(self, subgroup: Subgroup, h: Id) -> Int {
  opaque
  g = subgroup.group
  @join_with(
    subgroup,
    g,
    @tally.count(g, h) - subgroup.count(h),
    @room(g, h) - subgroup.room(@encoding.groups, h),
  )
}

spec fn Graph.join_outside(self, subgroup: Subgroup, h: Id, other: Id) -> Int {
  opaque
  if other == subgroup.group or other == h or not @has_pair(other, other) { return 0 }
  @join_with(subgroup, other, @tally.count(h, other), @room(h, other))
}

// What the nodes save toward `other` by joining a group that has these edges with it.
spec fn Graph.join_with(self, subgroup: Subgroup, other: Id, edges: Int, room: Int) -> Int {
  (own_edges, own_room) = (subgroup.count(other), subgroup.room(@encoding.groups, other))
  shorter_form(own_edges, own_room)
    + shorter_form(edges, room)
    - shorter_form(own_edges + edges, own_room + room)
}

proof fn leaving_the_rest_saves_nothing(graph: Graph, subgroup: Subgroup, done: [Id]) {
  require graph.has_shortest_forms(),
    subgroup.is_part_of(graph.encoding.groups),
    done.all_distinct(id => id)
  require every other: Id {
    done.has(other)
      or (subgroup.count(other) == 0 and graph.is_far(subgroup.group, other, subgroup.rest_size))
  }

  claim graph.true_split_saving(subgroup)
    == graph.split_inside(subgroup) + done.sum(id => graph.split_outside(subgroup, id))

  prove every other: Id { done.has(other) or graph.split_outside(subgroup, other) == 0 }

  sum_of_most(graph.encoding.node_count(), done, id => graph.split_outside(subgroup, id))
}

// Where the nodes have no edges, joining h saves nothing, and it only costs anything at a link.
proof fn joining_the_rest_saves_nothing(graph: Graph, subgroup: Subgroup, h: Id, done: [Id]) {
  require graph.has_shortest_forms(), graph.has_pair(h, h), done.all_distinct(id => id)
  require every other: Id { done.has(other) or subgroup.count(other) == 0 }

  spec so_far = graph.join_inside(subgroup, h)
    + graph.join_with_rest(subgroup, h)
    + done.sum(id => graph.join_outside(subgroup, h, id))
  claim graph.true_join_saving(subgroup, h) <= so_far
  claim if every other: Id { done.has(other) or not graph.encoding.links.has(h, other) } {
    graph.true_join_saving(subgroup, h) == so_far
  }

  prove every other: Id {
    done.has(other)
      or (graph.join_outside(subgroup, h, other) <= 0
        and (graph.encoding.links.has(h, other) or graph.join_outside(subgroup, h, other) == 0))
  }

  sum_of_most(graph.encoding.node_count(), done, id => graph.join_outside(subgroup, h, id))
}

spec fn Graph.has_split(self, before: Graph, subgroup: Subgroup, fresh: Id) -> Bool {
  @encoding.groups.has_split(before.encoding.groups, subgroup.group, subgroup.nodes, fresh)
    and @tally.has_split(
      before.tally,
      subgroup.group,
      fresh,
      other => subgroup.count(other),
      subgroup.inside.edges,
    )
    and @encoding.has_same_edges(before.encoding)
    and @edge_count == before.edge_count
}

// The sizes and edge counts after a split, one pair at a time.
spec fn Graph.has_divided(self, before: Graph, subgroup: Subgroup, fresh: Id) -> Bool {
  g = subgroup.group
  @has_sizes_after(before, subgroup, fresh)
    and @tally.count(fresh, fresh) == subgroup.inside.edges
    and @tally.count(g, g) == before.tally.count(g, g) - subgroup.inside.edges - subgroup.count(g)
    and (every x: Id { before.tally.count(fresh, x) == 0 })
    and subgroup.count(fresh) == 0
    and (every x: Id { x == fresh or @tally.count(fresh, x) == subgroup.count(x) })
    and (every x: Id {
      x == fresh or x == g or @tally.count(g, x) == before.tally.count(g, x) - subgroup.count(x)
    })
    and every x: Id {
      every y: Id {
        x == g
          or x == fresh
          or y == g
          or y == fresh
          or @tally.count(x, y) == before.tally.count(x, y)
      }
    }
}

spec fn Graph.has_sizes_after(self, before: Graph, subgroup: Subgroup, fresh: Id) -> Bool {
  subgroup.group != fresh
    and @encoding.node_count() == before.encoding.node_count()
    and @has_pair(subgroup.group, fresh)
    and before.members(fresh).size == 0
    and @members(fresh) == subgroup.nodes
    and @members(subgroup.group).size == subgroup.rest_size
    and before.members(subgroup.group).size == subgroup.rest_size + subgroup.nodes.size
    and subgroup.inside.possible == @room(fresh, fresh)
    and every x: Id {
      x == subgroup.group or x == fresh or @members(x) == before.members(x)
    }
}

proof fn split_divides(before: Graph, after: Graph, subgroup: Subgroup, fresh: Id) {
  require before.has_true_tally(),
    before.has_subgroup(subgroup),
    after.has_split(before, subgroup, fresh)
  claim after.has_divided(before, subgroup, fresh)

  prove every x: Id { before.tally.count(fresh, x) == 0 } by {
    prove before.has_true_count(fresh, x)
    arcs_of_no_edges(before.encoding, before.members(fresh), before.members(x))
  }

  arcs_of_no_edges(before.encoding, subgroup.nodes, before.members(fresh))
  prove subgroup.count(fresh) == 0
}

proof fn split_keeps_counts(before: Graph, after: Graph, subgroup: Subgroup, fresh: Id) {
  require before.has_true_counts(),
    before.has_subgroup(subgroup),
    after.has_split(before, subgroup, fresh)
  claim after.has_true_counts()

  same_edges_keep_count(before.encoding, after.encoding)
  split_divides(before, after, subgroup, fresh)
  prove every g: Id {
    every h: Id { after.has_true_count(g, h) }
  } by {
    split_keeps_count(before, after, subgroup, fresh, g, h)
  }
}

proof fn split_keeps_count(
  before: Graph,
  after: Graph,
  subgroup: Subgroup,
  fresh: Id,
  g: Id,
  h: Id,
) {
  spec whole = before.members(subgroup.group)
  spec rest = after.members(subgroup.group)

  require before.has_true_tally(), subgroup.has_true_counts(before.encoding)
  require after.encoding.has_same_edges(before.encoding), after.has_divided(before, subgroup, fresh)
  require is_divided(whole, rest, subgroup.nodes)

  claim after.has_true_count(g, h)

  encoding = before.encoding
  (group, nodes) = (subgroup.group, subgroup.nodes)
  arcs_of_same_edges(encoding, after.encoding, after.members(g), after.members(h))
  arcs_have_no_order(encoding, after.members(g), after.members(h))
  if (g == group or g == fresh) and (h == group or h == fresh) {
    arcs_of_parts(encoding, whole, rest, nodes, whole)
    arcs_of_parts(encoding, whole, rest, nodes, rest)
    arcs_of_parts(encoding, whole, rest, nodes, nodes)
  } else if g == group or g == fresh or h == group or h == fresh {
    other = if g == group or g == fresh { h } else { g }
    prove before.has_true_count(group, other)
    arcs_of_parts(encoding, whole, rest, nodes, before.members(other))
    prove arcs(encoding, nodes, after.members(other)) == after.tally.count(fresh, other)
  } else {
    prove before.has_true_count(g, h)
  }
}

proof fn split_keeps_forms(before: Graph, after: Graph, subgroup: Subgroup, fresh: Id) {
  require before.has_shortest_forms(), after.has_true_counts()
  require before.has_subgroup(subgroup), after.has_split(before, subgroup, fresh)
  require after.has_chosen_forms(subgroup.group), after.has_chosen_forms(fresh)
  require every g: Id {
    every h: Id {
      g == fresh
        or g == subgroup.group
        or h == fresh
        or h == subgroup.group
        or after.encoding.links.has(g, h) == before.encoding.links.has(g, h)
    }
  }

  claim after.has_shortest_forms()

  split_divides(before, after, subgroup, fresh)
  prove every g: Id {
    every h: Id {
      not after.has_pair(g, h) or after.encoding.links.has(g, h) == after.should_link(g, h)
    }
  } by {
    links_have_no_order(after, g, h)
    if g != fresh and g != subgroup.group and h != fresh and h != subgroup.group {
      prove after.room(g, h) == before.room(g, h)
        and after.tally.count(g, h) == before.tally.count(g, h)
    }
  }
}

spec fn Graph.has_chosen_forms(self, group: Id) -> Bool {
  every other: Id {
    @encoding.links.has(group, other) == @should_link(group, other)
  }
}

// A split is a merge run backward, so it saves what merging the two groups again would cost.
proof fn split_saves(before: Graph, after: Graph, subgroup: Subgroup, fresh: Id) {
  require before.has_shortest_forms(), after.has_shortest_forms()
  require before.has_subgroup(subgroup), after.has_split(before, subgroup, fresh)
  claim after.entry_count() == before.entry_count() - before.true_split_saving(subgroup)
  claim after.has_divided(before, subgroup, fresh)

  split_divides(before, after, subgroup, fresh)
  merging_again_undoes_split(before, after, subgroup, fresh)
  merge_saves(after, before, subgroup.group, fresh)
}

proof fn merging_again_undoes_split(before: Graph, after: Graph, subgroup: Subgroup, fresh: Id) {
  require after.has_divided(before, subgroup, fresh)
  claim before.has_added_up(after, subgroup.group, fresh)
  claim after.true_saving(subgroup.group, fresh) == -before.true_split_saving(subgroup)

  g = subgroup.group
  rooms_after_split(before, after, subgroup, fresh)
  prove after.saving_inside(g, fresh) == -before.split_inside(subgroup)
  all = ids(before.encoding.node_count())
  prove every other in all {
    after.saving_outside(g, fresh, other) + before.split_outside(subgroup, other) == 0
  }

  sum_of_both(
    all,
    other => after.saving_outside(g, fresh, other),
    other => before.split_outside(subgroup, other),
    _ => 0,
  )
}

proof fn merge_after_split(before: Graph, after: Graph, subgroup: Subgroup, fresh: Id, h: Id) {
  require after.has_divided(before, subgroup, fresh), h != subgroup.group, h != fresh
  claim after.true_saving(fresh, h) == before.true_join_saving(subgroup, h)

  rooms_after_split(before, after, subgroup, fresh)
  prove after.saving_inside(fresh, h) == before.join_inside(subgroup, h)
  prove after.saving_outside(fresh, h, subgroup.group) == before.join_with_rest(subgroup, h)
  prove before.join_outside(subgroup, h, subgroup.group) == 0
  all = ids(before.encoding.node_count())
  prove every other in all {
    other == subgroup.group
      or after.saving_outside(fresh, h, other) == before.join_outside(subgroup, h, other)
  }

  sum_differs_at(
    all,
    subgroup.group,
    other => before.join_outside(subgroup, h, other),
    other => after.saving_outside(fresh, h, other),
  )
}

proof fn rooms_after_split(before: Graph, after: Graph, subgroup: Subgroup, fresh: Id) {
  require after.has_sizes_after(before, subgroup, fresh)

  spec g = subgroup.group
  claim before.room(g, g) == after.room(g, g) + after.room(g, fresh) + after.room(fresh, fresh)
  claim every x: Id {
    after.room(fresh, x) == after.room(x, fresh) and after.room(g, x) == after.room(x, g)
  }

  claim every x: Id { before.room(x, fresh) == 0 }
    and subgroup.room(before.encoding.groups, fresh) == 0
  claim every x: Id {
    x == fresh or after.room(fresh, x) == subgroup.room(before.encoding.groups, x)
  }

  claim every x: Id {
    x == fresh or x == g or before.room(g, x) == after.room(g, x) + after.room(fresh, x)
  }
}
