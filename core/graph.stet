// A summarized graph of numbered nodes. It keeps each pair of groups in its shorter form, and
// merges groups or moves nodes only if that saves entries.

part merges, moves, nodes, partners
part proofs/edges, proofs/forms, proofs/merges, proofs/moves, proofs/nodes, proofs/totals

import ./cost { Block }
import ./encoding { Encoding, same_edges_keep_count }
import ./pairs { Id, is_same_pair, size_is_count }
import ./proofs/counting {
  arcs, arcs_of_same_edges, arcs_of_no_edges, arcs_of_full, arcs_of_joined, arcs_of_toggled,
  arcs_as_sum, arcs_have_no_order, arcs_of_parts, arcs_of_twin, exceptions_between, is_toggled,
}
import ./proofs/grouping { pair_sum_by_groups }
import ./proofs/sums {
  cross_sum, ids, is_divided, sum_of_both, pair_sum, pair_sum_changed, pair_sum_le,
  pair_sum_of_both, pair_sum_of_one, pair_sum_of_two, pair_sum_same, sum_of_most,
}
import ./subgroup { Subgroup }
import ./tally { Tally }

pub type Graph { pub readonly encoding: Encoding, tally: Tally, pub readonly edge_count: Int }

pub fn Graph.new() -> Graph {
  claim result.has_shortest_forms()

  Graph { encoding: Encoding(), tally: Tally(), edge_count: 0 }
}

pub fn Graph.group_of(self, node: Id) -> Id { @encoding.groups.group_of[node] }

// The group that this one has been merged into, or itself if it still has members.
pub fn Graph.successor(self, group: Id) -> Id { @encoding.groups.successor(group) }

pub fn Graph.has_group(self, group: Id) -> Bool { @successor(group) == group }

pub fn Graph.groups(self) -> List<Id> {
  List.filled_by(@encoding.node_count(), at => Id(at)).filter(id => @has_group(id))
}

pub spec fn Graph.entry_count(self) -> Int { @encoding.links.size + @encoding.exceptions.size }

// Whether this has the same nodes and edges as `before`, and has split none of its groups. It has
// no more entries, and fewer if any groups have merged. No isolated node has joined a group.
pub spec fn Graph.has_only_merged(self, before: Graph) -> Bool {
  @encoding.node_count() == before.encoding.node_count()
    and @encoding.has_same_edges(before.encoding)
    and @encoding.groups.splits_no_group_of(before.encoding.groups)
    and @edge_count == before.edge_count
    and (not before.has_shortest_forms()
      or (@has_shortest_forms()
        and (every node: Id {
          @encoding.is_isolated(node) or not before.encoding.is_isolated(node)
        })
        and @entry_count() <= before.entry_count()
        and (@entry_count() < before.entry_count()
          or identical(@encoding.groups, before.encoding.groups))))
}

// Adds or removes an edge, and returns whether that changed the graph.
pub fn Graph.set_edge(edit self, a: Id, b: Id, is_present: Bool) -> ignorable Bool {
  proved require a != b
  claim result == ((old @encoding).has_edge(a, b) != is_present)
  claim if not result { identical(self, old self) }
  claim identical(@encoding.groups, old @encoding.groups)
  claim if (old self).has_shortest_forms() { @has_shortest_forms() }
  claim every x: Id {
    every y: Id {
      @encoding.has_edge(x, y)
        == if is_same_pair(x, y, a, b) { is_present } else { (old @encoding).has_edge(x, y) }
    }
  }

  if @encoding.has_edge(a, b) == is_present { return false }
  @encoding.toggle_edge(a, b)
  @count_change(@group_of(a), @group_of(b), if is_present { 1 } else { -1 })
  proof if (old self).has_true_counts() { edit_keeps_counts(old self, self, a, b) }
  true
}

// Adds every possible edge between two groups that have none yet.
pub fn Graph.fill(edit self, g: Id, h: Id) {
  proved require every x: Id {
    every y: Id {
      not @encoding.groups.are_in(x, y, g, h) or not @encoding.has_edge(x, y)
    }
  }

  claim every x: Id {
    every y: Id {
      @encoding.has_edge(x, y)
        == ((old @encoding).has_edge(x, y) or (x != y and @encoding.groups.are_in(x, y, g, h)))
    }
  }

  claim identical(@encoding.groups, old @encoding.groups)
  claim if (old self).has_shortest_forms() { @has_shortest_forms() }

  proof if @has_true_counts() { arcs_of_no_edges(@encoding, @members(g), @members(h)) }
  edges = @encoding.groups.possible_edges(g, h)
  @encoding.toggle_block(g, h)
  @count_change(g, h, edges)
  proof if (old self).has_true_counts() { fill_keeps_counts(old self, self, g, h) }
}

// Counts edges that were added or removed between two groups, and gives the pair its shorter form.
fn Graph.count_change(edit self, g: Id, h: Id, change: Int) {
  @tally.add(g, h, change)
  @edge_count += change
  @encoding.set_link(g, h, @block(g, h).prefers_link())
}

// Frees the room that edges took before merges replaced them with links.
pub fn Graph.shrink_to_fit(edit self) {
  claim @has_only_merged(old self)

  @encoding.shrink_to_fit()
  @tally.shrink_to_fit()
  proof if (old self).has_true_counts() { rewriting_keeps_counts(old self, self) }
}

pub fn Graph.block(self, g: Id, h: Id) -> Block {
  claim result.edges == @tally.count(g, h) and result.possible == @room(g, h)

  Block { edges: @tally.get(g, h), possible: @encoding.groups.possible_edges(g, h) }
}
