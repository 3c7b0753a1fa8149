// Finds the nodes that their groups' links describe worst, and says what the links get wrong.

part of graphsummary

// A node lacks `missing` of the edges that its group's links imply, and has `listed` others.
pub data Misfit<Node: Owned> { node: Node, missing: Int, listed: Int }

pub fn Misfit.exceptions(self) -> Int { @missing + @listed }

// Returns up to `limit` nodes, starting with those that are in the most exceptions. Of two that
// tie, the one that was added earlier comes first. A node that's alone has no group to fit, so it's
// left out, as is one with no exceptions.
pub fn Summary.misfits(self, limit: Size) -> List<Misfit<Node>> {
  claim result.size <= limit
  claim every misfit in result {
    @is_misfit(misfit.node)
      and misfit.missing == @missing_count(misfit.node)
      and misfit.listed == @listed_count(misfit.node)
  }

  claim every at, misfit in result {
    every earlier in 0..at { @ranks_above(result[earlier].node, misfit.node) }
  }

  // A misfit is only left out to make room for worse ones.
  claim every node: Node {
    if @is_misfit(node) and not (any misfit in result { misfit.node == node }) {
      result.size == limit and every misfit in result { @ranks_above(misfit.node, node) }
    }
  }

  ranked = ranked_misfits(@graph.encoding)
  ranked.first_items(limit).map(node => @misfit(node))
}

// The nodes that a node's links imply but that it has no edge to, and its neighbors that no link
// implies.
pub data Explanation<Node: Owned> { missing: List<Node>, listed: List<Node> }

// Returns a node's exceptions in no particular order, or none if the graph has no such node.
pub fn Summary.explain(self, node: Node) -> Explanation<Node>? {
  claim (result is not none) == @has_node(node)
  claim if result is some(found) {
    every other: Node {
      found.missing.has(other) == (@is_covered(node, other) and not @has_edge(node, other))
        and found.listed.has(other) == (@has_edge(node, other) and not @is_covered(node, other))
    }
  }

  claim if result is some(found) {
    found.missing.all_distinct(other => other) and found.listed.all_distinct(other => other)
  }

  id = try @id_of(node)
  (missing, listed) = exceptions_of(@graph.encoding, id)
  Explanation { missing: @names_of(missing), listed: @names_of(listed) }
}

fn Summary.misfit(self, node: Id) -> Misfit<Node> {
  claim result.node == @name_of(node)
  claim result.missing == missing_at(@graph.encoding, node)
    and result.listed == listed_at(@graph.encoding, node)

  exceptions = @graph.encoding.exceptions.rows[node]
  proof exceptions_are_counted(@graph.encoding, node)
  missing = exceptions.count(other => @graph.encoding.is_covered(node, other))
  Misfit { node: @name_of(node), missing, listed: exceptions.size - missing }
}

// The number of edges that a node lacks, among those that its group's links imply.
pub spec fn Summary.missing_count(self, node: Node) -> Int {
  if @id_of(node) is some(id) { missing_at(@graph.encoding, id) } else { 0 }
}

// The number of a node's edges that no link implies.
pub spec fn Summary.listed_count(self, node: Node) -> Int {
  if @id_of(node) is some(id) { listed_at(@graph.encoding, id) } else { 0 }
}

pub spec fn Summary.exception_count(self, node: Node) -> Int {
  @missing_count(node) + @listed_count(node)
}

pub spec fn Summary.is_misfit(self, node: Node) -> Bool {
  groups = @graph.encoding.groups
  @exception_count(node) > 0
    and @id_of(node) is some(id)
    and id < groups.group_of.size
    and groups.members_of(groups.group_of[id]).size > 1
}

pub spec fn Summary.ranks_above(self, a: Node, b: Node) -> Bool {
  @exception_count(a) > @exception_count(b)
    or (@exception_count(a) == @exception_count(b) and @is_added_before(a, b))
}
