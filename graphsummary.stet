// Describes an undirected graph as groups of nodes, links between whole groups and a short list of
// exceptions. The summary loses nothing, and answers queries and takes edits without being
// expanded.

pub module

part description, meaning, misfits, regroup, restore

import json { Json }
import random

import ./core/encoding { move_keeps_isolated }
import ./core/fit { exceptions_are_counted, exceptions_of, listed_at, missing_at, ranked_misfits }
import ./core/graph {
  Graph, entries_are_within_edges, isolated_node_has_no_pairs, linked_groups_have_members,
}
import ./core/names { Names }
import ./core/pairs { Id, has_no_repeats, has_pair }
import ./search/nearby { merge_nearby }
import ./search/regrouping { make_moves }
import ./search/sketches { merge_by_sketches }

// A node can be of any type that a Set can hold. `names` gives its id in `graph`, where a
// removed node's id stays behind, alone and with no edges.
pub type Summary<Node: Key + Copy + Owned> { names: Names<Node>, graph: Graph }
  claim @names.count() == @graph.encoding.node_count()
  claim @graph.has_shortest_forms()
  claim every id: Id { @names.has_id(id) or @graph.encoding.is_isolated(id) }

// How hard to look for merges, or for moves. This affects only the time taken and the size of the
// summary.
pub data Search {
  // The number of passes that look across the whole graph for groups with similar neighbors. With
  // at least one, a new summary has no more entries than grouping the nodes that have exactly the
  // same neighbors would give.
  rounds: Size = 20,

  // The number of groups that each is then compared with, among those that share a neighbor with
  // it. That's repeated wherever groups have merged, for up to the work of this many passes over
  // the whole graph. If it's at least the number of nodes, no merge that would save an entry is
  // left, and after a regrouping, no move of a node, a group or a set of twins that would.
  candidates: Size = 32,

  // The same edges in the same order, with the same seed, always give the same summary.
  seed: Int = 0,
}

// An edge has to join two different nodes.
pub data SelfLoop {}

SelfLoop is Shown {
  fn text(self) -> Text { "an edge can't join a node to itself" }
}

// The size of a summary, beside the number of edges that it stands for.
pub data Saving { edges: Int, links: Int, exceptions: Int }

pub fn Saving.entries(self) -> Int { @links + @exceptions }

pub fn Saving.entries_saved(self) -> Int { @edges - @entries() }

// The share of a plain edge list that the summary does without. It's 0 if there are no edges.
pub fn Saving.fraction(self) -> F64 {
  if @edges == 0 { 0.0 } else { F64(@entries_saved()) / F64(@edges) }
}

Saving is Shown {
  fn text(self) -> Text {
    edges = @edges.with_noun("edge", "edges")
    links = @links.with_noun("link", "links")
    exceptions = @exceptions.with_noun("exception", "exceptions")
    "{edges} as {links} and {exceptions}, saving {(100.0 * @fraction()).to_fixed(1)}%"
  }
}

// Returns the summary of a graph with no nodes.
pub fn Summary.new() -> Summary<Node> {
  claim every node: Node { not result.has_node(node) }

  Summary { names: Names(), graph: Graph() }
}

// Summarizes a graph. An edge that's given twice, in either direction, counts once.
pub fn Summary.of(edges: [(Node, Node)], search: Search = Search {}) -> Summary<Node>
    fails SelfLoop {
  claim terminates
  claim fails == edges.any(((a, b)) => a == b)
  claim if succeeds {
    every a: Node {
      every b: Node { result.has_edge(a, b) == has_pair(edges, a, b) }
    }
  }

  claim if succeeds {
    every node: Node { result.has_node(node) == is_in_any(edges, node) }
  }

  var summary = Summary<Node>.new()
  for at, (a, b) in edges {
    invariant every node: Node { summary.has_node(node) == is_in_any(edges[..at], node) }
    invariant every x: Node {
      every y: Node { summary.has_edge(x, y) == has_pair(edges[..at], x, y) }
    }

    summary.add_edge(a, b)
  }

  summary.merge_similar(search)
  summary
}

pub fn Summary.has_node(self, node: Node) -> Bool { @id_of(node) is not none }

// Returns every node, in the order in which they were added.
pub fn Summary.nodes(self) -> List<Node> {
  claim every node: Node { result.has(node) == @has_node(node) }
  claim result.all_distinct(node => node)

  @names.in_order()
}

pub fn Summary.has_edge(self, a: Node, b: Node) -> Bool {
  @id_of(a) is some(x) and @id_of(b) is some(y) and @graph.encoding.has_edge(x, y)
}

// Returns a node's neighbors in no particular order, or none if the graph has no such node.
pub fn Summary.neighbors(self, node: Node) -> List<Node>? {
  claim (result is not none) == @has_node(node)
  claim if result is some(found) {
    every other: Node { found.has(other) == @has_edge(node, other) }
  }

  claim if result is some(found) { found.all_distinct(other => other) }

  @names_of(@graph.encoding.neighbors(try @id_of(node)))
}

// Returns each edge of the current graph once, with the node that was added earlier first.
pub fn Summary.expand(self) -> List<(Node, Node)> {
  claim every a: Node {
    every b: Node { has_pair(result, a, b) == @has_edge(a, b) }
  }

  claim result.size == @saving().edges

  // No edge is repeated, and with its nodes in this order, none is there in both directions.
  claim result.all_distinct(edge => edge)
  claim every (a, b) in result { @is_added_before(a, b) }

  @named_pairs(@graph.encoding.edges())
}

pub fn Summary.saving(self) -> Saving {
  claim 0 <= result.links and 0 <= result.exceptions
  claim result.links + result.exceptions <= result.edges

  proof entries_are_within_edges(@graph)
  encoding = @graph.encoding
  Saving {
    edges: @graph.edge_count,
    links: encoding.links.size,
    exceptions: encoding.exceptions.size,
  }
}

// Returns the members of a node's group, itself included, or none if the graph has no such node.
pub fn Summary.group_of(self, node: Node) -> List<Node>? {
  claim (result is not none) == @has_node(node)
  claim if result is some(members) {
    every other: Node { members.has(other) == @are_together(node, other) }
  }

  claim if result is some(members) { members.has(node) and members.all_distinct(other => other) }

  @names_of(@graph.encoding.groups.members[@graph.group_of(try @id_of(node))])
}

// Adds a node with no edges, in a group of its own. Returns false if it was already there.
pub fn Summary.add_node(edit self, node: Node) -> ignorable Bool {
  claim result == not (old self).has_node(node) and @has_node(node)
  claim @has_same_edges(old self) and @keeps_groups_of(old self)
  claim @nodes() == with_node((old self).nodes(), node)

  is_new = @names.add(node)
  if is_new { _ = @graph.add_node() }
  is_new
}

// Adds a node to its model's group, with just the neighbors that the model has now. Returns false,
// and changes nothing, if the node is already there or the model isn't.
pub fn Summary.add_node_like(edit self, node: Node, model: Node) -> Bool {
  claim result == ((old self).has_node(model) and not (old self).has_node(node))
  claim if not result { identical(self, old self) }
  claim if result {
    @nodes() == (old self).nodes() + [node] and @are_together(node, model)
  }

  claim if result {
    every other: Node {
      @has_edge(node, other) == (old self).has_edge(model, other)
        and @has_edge(other, node) == (old self).has_edge(other, model)
    }
  }

  // The other nodes keep their edges to each other, and their groups.
  claim every x: Node {
    every y: Node {
      x == node
        or y == node
        or (@has_edge(x, y) == (old self).has_edge(x, y)
          and @are_together(x, y) == (old self).are_together(x, y))
    }
  }

  model_id = @id_of(model) else return false
  is_new = @names.add(node)
  if is_new { _ = @graph.add_node_like(model_id) }
  is_new
}

// Adds an edge, and either of its nodes that's new. Returns false if it was already there.
pub fn Summary.add_edge(edit self, a: Node, b: Node) -> ignorable Bool fails SelfLoop {
  claim fails == (a == b)
  claim if fails { identical(self, old self) }
  claim if succeeds { result == not (old self).has_edge(a, b) }
  claim if succeeds {
    @has_edge(a, b) and @has_edge(b, a) and @differs_only_at(old self, a, b)
  }

  claim if succeeds { @nodes() == with_node(with_node((old self).nodes(), a), b) }
  claim if succeeds {
    every node: Node {
      @has_node(node) == ((old self).has_node(node) or node == a or node == b)
    }
  }

  claim @keeps_groups_of(old self)

  if a == b { fail SelfLoop {} }
  x = @ensure_id(a)
  y = @ensure_id(b)
  @graph.set_edge(x, y, true)
}

// Removes an edge, and keeps its nodes. Returns false if there was no such edge.
pub fn Summary.remove_edge(edit self, a: Node, b: Node) -> ignorable Bool {
  claim result == (old self).has_edge(a, b)
  claim not @has_edge(a, b) and not @has_edge(b, a) and @differs_only_at(old self, a, b)
  claim @nodes() == (old self).nodes() and @keeps_groups_of(old self)
  claim if not result { identical(self, old self) }

  x = @id_of(a) else return false
  y = @id_of(b) else return false
  x != y and @graph.set_edge(x, y, false)
}

// Removes a node and all of its edges. Returns false if there was no such node.
pub fn Summary.remove_node(edit self, node: Node) -> ignorable Bool {
  claim result == (old self).has_node(node)
  claim @nodes() == (old self).nodes().filter(other => other != node)
  claim every x: Node {
    every y: Node {
      @has_edge(x, y) == ((old self).has_edge(x, y) and x != node and y != node)
        and @are_together(x, y) == ((old self).are_together(x, y) and x != node and y != node)
    }
  }

  claim if not result { identical(self, old self) }

  @graph.isolate(@names.remove(node) else return false)
  true
}

// Merges the groups of two nodes if that lowers the number of entries, and returns whether it did.
pub fn Summary.try_merge(edit self, a: Node, b: Node) -> Bool {
  claim @has_same_edges(old self) and @nodes() == (old self).nodes()
  claim if result { @has_joined(old self, a, b) }
  claim if result { @saving().entries() < (old self).saving().entries() }
  claim result == ((old self).merge_saving(a, b) > 0)
  claim if result {
    @saving().entries() == (old self).saving().entries() - (old self).merge_saving(a, b)
  }

  claim if not result { identical(self, old self) }

  g = @graph.group_of(@id_of(a) else return false)
  h = @graph.group_of(@id_of(b) else return false)
  g != h and @graph.try_merge(g, h)
}

// Looks for groups with similar neighborhoods, and merges them whenever that saves entries. Edits
// never regroup nodes by themselves, so call this or `regroup` after a batch of them.
pub fn Summary.merge_similar(edit self, search: Search = Search {}) {
  claim @has_same_edges(old self) and @nodes() == (old self).nodes()
  claim every x: Node {
    every y: Node { @are_together(x, y) or not (old self).are_together(x, y) }
  }

  claim @saving().entries() <= (old self).saving().entries()
  claim @saving().entries() < (old self).saving().entries() or @keeps_groups_of(old self)
  claim terminates

  var rng = random.new(search.seed)
  merge_by_sketches(edit @graph, search.rounds, edit rng)
  merge_nearby(edit @graph, search.candidates, edit rng)
  @graph.shrink_to_fit()
}

fn Summary.id_of(self, node: Node) -> Id? { @names.id_of(node) }

fn Summary.ensure_id(edit self, node: Node) -> Id {
  claim @id_of(node) == result and result < @names.count()
  claim every other: Node { other == node or @id_of(other) == (old self).id_of(other) }
  claim @has_same_edges(old self) and @keeps_groups_of(old self)
  claim @graph.encoding.has_same_edges(old @graph.encoding)
  claim @nodes() == with_node((old self).nodes(), node)

  if @id_of(node) is some(id) { return id }
  @add_node(node)
  Id(@names.count() - 1)
}

fn Summary.name_of(self, id: Id) -> Node { @names.name_of(id) }

fn Summary.names_of(self, ids: [Id]) -> List<Node> {
  claim every node: Node {
    result.has(node) == (@id_of(node) is some(id) and ids.has(id))
  }

  claim result.size == ids.size
  claim if ids.all_distinct(id => id) { result.all_distinct(node => node) }

  ids.map(id => @name_of(id))
}

fn Summary.named_pairs(self, pairs: [(Id, Id)]) -> List<(Node, Node)> {
  claim every a: Node {
    every b: Node {
      result.has((a, b)) == (@id_of(a) is some(x) and @id_of(b) is some(y) and pairs.has((x, y)))
    }
  }

  claim result.size == pairs.size
  claim if has_no_repeats(pairs) { has_no_repeats(result) }

  pairs.map(((a, b)) => (@name_of(a), @name_of(b)))
}

pub spec fn Summary.has_same_edges(self, other: Summary<Node>) -> Bool {
  every x: Node {
    every y: Node { @has_edge(x, y) == other.has_edge(x, y) }
  }
}

// Whether two graphs have the same edges, apart from the one between a and b.
pub spec fn Summary.differs_only_at(self, other: Summary<Node>, a: Node, b: Node) -> Bool {
  every x: Node {
    every y: Node {
      (x == a and y == b) or (x == b and y == a) or @has_edge(x, y) == other.has_edge(x, y)
    }
  }
}

pub spec fn Summary.is_added_before(self, a: Node, b: Node) -> Bool {
  @id_of(a) is some(first) and @id_of(b) is some(second) and first < second
}

// How many fewer entries there would be if the groups of two nodes were merged.
pub spec fn Summary.merge_saving(self, a: Node, b: Node) -> Int {
  if @id_of(a) is some(x) and @id_of(b) is some(y) and not @are_together(a, b) {
    @graph.true_saving(@graph.group_of(x), @graph.group_of(y))
  } else {
    0
  }
}

// Whether two nodes are in the same group.
pub spec fn Summary.are_together(self, a: Node, b: Node) -> Bool {
  @id_of(a) is some(x) and @id_of(b) is some(y) and @graph.encoding.groups.are_together(x, y)
}

// Whether each group of `before` is as it was, and each node that's been added since is alone.
pub spec fn Summary.keeps_groups_of(self, before: Summary<Node>) -> Bool {
  every x: Node {
    every y: Node {
      @are_together(x, y) == (before.are_together(x, y) or (x == y and @has_node(x)))
    }
  }
}

// Whether these are the groups of `before`, with those of a and b made into one.
pub spec fn Summary.has_joined(self, before: Summary<Node>, a: Node, b: Node) -> Bool {
  every x: Node {
    every y: Node {
      @are_together(x, y)
        == (before.are_together(x, y)
          or (before.are_together(x, a) and before.are_together(y, b))
          or (before.are_together(x, b) and before.are_together(y, a)))
    }
  }
}

// The list with this node at its end, unless it already has it.
pub spec fn with_node<Node: Exact + Equal>(nodes: [Node], node: Node) -> [Node] {
  if nodes.has(node) { nodes } else { nodes + [node] }
}

pub spec fn is_in_any<Node: Exact + Equal>(pairs: [(Node, Node)], node: Node) -> Bool {
  any (a, b) in pairs { node == a or node == b }
}
