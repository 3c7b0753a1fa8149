// A summarized graph of numbered nodes. It keeps each pair of groups in its shorter form, and
// merges groups or moves nodes only if that saves entries.

part forms, moves, newcomers, partners, savings, splits, totals

import ./cost { Block }
import ./counting {
  arcs, arcs_of_same_edges, arcs_of_no_edges, arcs_of_full, arcs_of_joined, arcs_of_toggled,
  arcs_as_sum, arcs_have_no_order, arcs_of_parts, arcs_of_twin, exceptions_between, is_toggled,
}
import ./encoding { Encoding, same_edges_keep_count }
import ./grouping { pair_sum_by_groups }
import ./pairs { Id, is_same_pair, size_is_count }
import ./subgroup { Subgroup }
import ./sums {
  cross_sum, ids, is_divided, sum_of_both, pair_sum, pair_sum_changed, pair_sum_le,
  pair_sum_of_both, pair_sum_of_one, pair_sum_of_two, pair_sum_same, sum_of_most,
}
import ./tally { Tally }

pub type Graph { pub readonly encoding: Encoding, tally: Tally, pub readonly edge_count: Int }

pub fn Graph.new() -> Graph {
  claim result.has_shortest_forms()

  Graph { encoding: Encoding(), tally: Tally(), edge_count: 0 }
}

pub fn Graph.add_node(edit self) -> Id {
  claim @encoding.groups.group_of == old @encoding.groups.group_of + [result]
  claim result == (old @encoding).node_count()
  claim if (old self).has_shortest_forms() { @has_shortest_forms() }

  @tally.add_group()
  node = @encoding.add_node()
  proof if (old self).has_true_counts() { new_node_keeps_counts(old self, self, node) }
  node
}

// Adds a node to the model's group, with just the model's neighbors.
pub fn Graph.add_node_like(edit self, model: Id) -> Id {
  claim result == (old @encoding).node_count()
  claim @encoding.groups.has_added_beside(old @encoding.groups, model)
  claim @encoding.has_added_like(old @encoding, model)
  claim if (old self).has_shortest_forms() { @has_shortest_forms() }

  subgroup = Subgroup.of(@encoding, Set.of([model])) else panic("one node is in one group")
  @tally.add_group()
  node = @encoding.add_node_like(model)

  // These are all of the group's links, and the lists that gain an edge. Any other list only gains
  // room, so it stays a list.
  @count_changes(subgroup.group, subgroup.edges)
  proof if (old self).has_shortest_forms() { newcomer_keeps_forms(old self, self, subgroup, model) }
  node
}

pub fn Graph.group_of(self, node: Id) -> Id { @encoding.groups.group_of[node] }

// The group that this one has been merged into, or itself if it still has members.
pub fn Graph.successor(self, group: Id) -> Id { @encoding.groups.successor(group) }

pub fn Graph.has_group(self, group: Id) -> Bool { @successor(group) == group }

pub fn Graph.groups(self) -> List<Id> {
  List.filled_by(@encoding.node_count(), at => Id(at)).filter(id => @has_group(id))
}

pub spec fn Graph.entry_count(self) -> Int { @encoding.links.size + @encoding.exceptions.size }

// Whether this has the same nodes and edges as `before`, and has split none of its groups. It has
// no more entries, and fewer if any groups have merged. No isolated node has joined a group.
pub spec fn Graph.has_only_merged(self, before: Graph) -> Bool {
  @encoding.node_count() == before.encoding.node_count()
    and @encoding.has_same_edges(before.encoding)
    and @encoding.groups.splits_no_group_of(before.encoding.groups)
    and @edge_count == before.edge_count
    and (not before.has_shortest_forms()
      or (@has_shortest_forms()
        and (every node: Id {
          @encoding.is_isolated(node) or not before.encoding.is_isolated(node)
        })
        and @entry_count() <= before.entry_count()
        and (@entry_count() < before.entry_count()
          or identical(@encoding.groups, before.encoding.groups))))
}

// Adds or removes an edge, and returns whether that changed the graph.
pub fn Graph.set_edge(edit self, a: Id, b: Id, is_present: Bool) -> ignorable Bool {
  proved require a != b
  claim result == ((old @encoding).has_edge(a, b) != is_present)
  claim if not result { identical(self, old self) }
  claim identical(@encoding.groups, old @encoding.groups)
  claim if (old self).has_shortest_forms() { @has_shortest_forms() }
  claim every x: Id {
    every y: Id {
      @encoding.has_edge(x, y)
        == if is_same_pair(x, y, a, b) { is_present } else { (old @encoding).has_edge(x, y) }
    }
  }

  if @encoding.has_edge(a, b) == is_present { return false }
  @encoding.toggle_edge(a, b)
  @count_change(@group_of(a), @group_of(b), if is_present { 1 } else { -1 })
  proof if (old self).has_true_counts() { edit_keeps_counts(old self, self, a, b) }
  true
}

// Adds every possible edge between two groups that have none yet.
pub fn Graph.fill(edit self, g: Id, h: Id) {
  proved require every x: Id {
    every y: Id {
      not @encoding.groups.are_in(x, y, g, h) or not @encoding.has_edge(x, y)
    }
  }

  claim every x: Id {
    every y: Id {
      @encoding.has_edge(x, y)
        == ((old @encoding).has_edge(x, y) or (x != y and @encoding.groups.are_in(x, y, g, h)))
    }
  }

  claim identical(@encoding.groups, old @encoding.groups)
  claim if (old self).has_shortest_forms() { @has_shortest_forms() }

  proof if @has_true_counts() { arcs_of_no_edges(@encoding, @members(g), @members(h)) }
  edges = @encoding.groups.possible_edges(g, h)
  @encoding.toggle_block(g, h)
  @count_change(g, h, edges)
  proof if (old self).has_true_counts() { fill_keeps_counts(old self, self, g, h) }
}

// Counts edges that were added or removed between two groups, and gives the pair its shorter form.
fn Graph.count_change(edit self, g: Id, h: Id, change: Int) {
  @tally.add(g, h, change)
  @edge_count += change
  @encoding.set_link(g, h, @block(g, h).prefers_link())
}

// Does that for each group that this one has gained or lost edges with.
fn Graph.count_changes(edit self, group: Id, changes: Map<Id, Int>) {
  claim identical(@encoding.groups, old @encoding.groups)
  claim @encoding.has_same_edges(old @encoding)
  claim @has_counted_row(old self, group, changes, changes.keys())

  others = changes.keys()
  for at, other in others {
    invariant @encoding.has_same_edges(old @encoding)
    invariant @has_counted_row(old self, group, changes, others[..at])

    @count_change(group, other, changes[other])
  }
}

// Merges two groups if that lowers the number of entries, and returns whether it did.
pub fn Graph.try_merge(edit self, g: Id, h: Id) -> ignorable Bool {
  proved require g != h
  claim @has_only_merged(old self)
  claim if (old self).has_shortest_forms() {
    result == ((old self).true_saving(g, h) > 0)
      and @entry_count() == (old self).entry_count() - max((old self).true_saving(g, h), 0)
  }

  claim if result { @encoding.groups.has_joined(old @encoding.groups, g, h) }
  claim if not result { identical(self, old self) }

  if @merge_saving(g, h) is none { return false }
  proof saving_has_no_order(self, g, h)
  proof if @has_shortest_forms() {
    merge_needs_edges(self, g, h)
    merge_needs_edges(self, h, g)
  }

  (kept, gone) = @heavier_first(g, h)
  @merge_at_any_cost(kept, gone)
  true
}

// The number of entries that merging two groups would save, or none unless it would save some. It
// scans the close partners of just one group, whichever is less work, so a hub is cheap to compare
// with, and so are two large groups with many stray edges.
pub fn Graph.merge_saving(self, g: Id, h: Id) -> Int? {
  proved require g != h
  claim if result is some(saving) { saving > 0 }
  claim if @has_shortest_forms() { (result else 0) == max(@true_saving(g, h), 0) }

  (scanned, unscanned) = if @close_work(g) < @close_work(h) { (g, h) } else { (h, g) }
  var saving = @entries(g, g) + @entries(g, h) + @entries(h, h) - @merged_inside(g, h).entries()
  close = @close_partners(scanned)
  spec var done: [Id] = []
  proof nothing_is_added_up(self, g, h)
  for at, other in close {
    invariant saving == @saving_so_far(g, h, done) and done == close[..at]

    if other != g and other != h { saving += @saving_toward(g, h, other) }
    proof one_more_is_added_up(self, g, h, done, other)
    spec done = done + [other]
  }

  // Where the scanned group has few edges or none, a list stays a list and a link costs at least
  // one more entry, so the saving can only fall from here.
  linked = @encoding.links.rows[unscanned]
  for other in linked {
    invariant saving == @saving_so_far(g, h, done)
    invariant every id: Id {
      done.has(id) == (close.has(id) or (linked.has(id) and not _rest.has(id)))
    }

    if saving <= 0 { break }
    if @is_close(scanned, other) { continue }
    if other != g and other != h { saving += @saving_toward(g, h, other) }
    proof one_more_is_added_up(self, g, h, done, other)
    spec done = done + [other]
  }

  proof if @has_shortest_forms() { the_rest_save_nothing(self, g, h, scanned, unscanned, done) }

  if saving > 0 { saving } else { none }
}

fn Graph.saving_toward(self, g: Id, h: Id, other: Id) -> Int {
  claim result == @saving_with(g, h, other)

  @block(g, other).saving_with(@block(h, other))
}

// Moves `gone` into `kept`, to set up saved groups before there are any edges. Once there are some,
// other modules can only merge by `try_merge`, which has to save an entry.
pub fn Graph.merge_while_edgeless(edit self, kept: Id, gone: Id) {
  require kept != gone, kept < @encoding.node_count(), gone < @encoding.node_count()
  proved require @encoding.has_no_edges()
  claim @encoding.groups.has_joined(old @encoding.groups, kept, gone)
  claim every node, group in old @encoding.groups.group_of {
    @group_of(Id(node)) == if group == gone { kept } else { group }
  }

  claim @encoding.has_same_edges(old @encoding)
  claim if (old self).has_shortest_forms() { @has_shortest_forms() }

  claim if (old self).has_shortest_forms() {
    @entry_count() == (old self).entry_count() - (old self).true_saving(kept, gone)
  }

  @merge_at_any_cost(kept, gone)
}

// Moves `gone` into `kept`. That may add entries, since a move may have saved more by its split.
fn Graph.merge_at_any_cost(edit self, kept: Id, gone: Id) {
  require kept != gone, kept < @encoding.node_count(), gone < @encoding.node_count()
  claim @encoding.groups.has_joined(old @encoding.groups, kept, gone)
  claim every node, group in old @encoding.groups.group_of {
    @group_of(Id(node)) == if group == gone { kept } else { group }
  }

  claim @encoding.has_same_edges(old @encoding)
  claim if (old self).has_shortest_forms() { @has_shortest_forms() }

  claim if (old self).has_shortest_forms() {
    @entry_count() == (old self).entry_count() - (old self).true_saving(kept, gone)
  }

  @link_as_merged(kept, gone)
  @encoding.merge(kept, gone)
  @tally.merge(kept, gone)
  proof if (old self).has_true_counts() { merge_keeps_counts(old self, self, kept, gone) }
  proof links_after_merge(old self, self, kept, gone)
  proof if (old self).has_shortest_forms() { merge_saves(old self, self, kept, gone) }
}

// Gives `kept` the links that it will need once `gone` has joined it.
fn Graph.link_as_merged(edit self, kept: Id, gone: Id) {
  claim identical(@encoding.groups, old @encoding.groups) and identical(@tally, old @tally)
  claim @encoding.has_same_edges(old @encoding)
  claim @has_same_other_links(old self, kept)
  claim if (old self).has_shortest_forms() {
    every g: Id {
      g == gone
        or not @has_pair(kept, g)
        or @encoding.links.has(kept, g) == (old self).should_link_merged(kept, gone, g)
    }
  }

  // A pair that `kept` lists stays a list, unless `gone` brings edges to it.
  others = @partners(gone) + @encoding.links.rows[kept].keys()
  prove every g: Id {
    others.has(g) or (@tally.count(gone, g) == 0 and not @encoding.links.has(kept, g))
  }

  for at, other in others {
    invariant identical(@encoding.groups, old @encoding.groups) and identical(@tally, old @tally)
    invariant @encoding.has_same_edges(old @encoding)
    invariant @has_same_other_links(old self, kept)
    invariant every g: Id {
      @encoding.links.has(kept, g)
        == if g != kept and g != gone and others[..at].has(g) {
          (old self).should_link_merged(kept, gone, g)
        } else {
          (old @encoding).links.has(kept, g)
        }
    }

    if other == kept or other == gone { continue }
    @encoding.set_link(kept, other, @merged_block(kept, gone, other).prefers_link())
  }

  @encoding.set_link(kept, kept, @merged_inside(kept, gone).prefers_link())
}

// Frees the room that edges took before merges replaced them with links.
pub fn Graph.shrink_to_fit(edit self) {
  claim @has_only_merged(old self)

  @encoding.shrink_to_fit()
  @tally.shrink_to_fit()
  proof if (old self).has_true_counts() { rewriting_keeps_counts(old self, self) }
}

fn Graph.heavier_first(self, g: Id, h: Id) -> (Id, Id) {
  if @weight(g) >= @weight(h) { (g, h) } else { (h, g) }
}

// About how much work it takes to move this group into another.
fn Graph.weight(self, group: Id) -> Int {
  @encoding.groups.members[group].size + @partner_count(group)
}

pub fn Graph.block(self, g: Id, h: Id) -> Block {
  claim result.edges == @tally.count(g, h) and result.possible == @room(g, h)

  Block { edges: @tally.get(g, h), possible: @encoding.groups.possible_edges(g, h) }
}

fn Graph.entries(self, g: Id, h: Id) -> Int { @block(g, h).entries() }

// The edges that would be inside the group, if these two were merged.
fn Graph.merged_inside(self, g: Id, h: Id) -> Block {
  @block(g, g).joined(@block(g, h)).joined(@block(h, h))
}

// The edges that the group would have with another, if these two were merged.
fn Graph.merged_block(self, g: Id, h: Id, other: Id) -> Block {
  @block(g, other).joined(@block(h, other))
}
