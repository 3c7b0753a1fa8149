// Finds the nodes that their groups' links describe worst.

part of graphsummary

// A node lacks `missing` of the edges that its group's links imply, and has `listed` others.
pub data Misfit<Node: Owned> { node: Node, missing: Int, listed: Int }

pub fn Misfit.exceptions(self) -> Int { @missing + @listed }

// Returns up to `limit` nodes, starting with those that are in the most exceptions. Of two that
// tie, the one that was added earlier comes first. A node that's alone has no group to fit, so it's
// left out, as is one with no exceptions.
pub fn Summary.misfits(self, limit: Size) -> List<Misfit<Node>> {
  encoding = @graph.encoding
  var nodes = List<Id>()
  for node, group in encoding.groups.group_of {
    is_alone = encoding.groups.members[group].size == 1
    if not is_alone and not encoding.exceptions.rows[node].is_empty() { nodes.push(Id(node)) }
  }

  nodes.sort_by_int(node => -encoding.exceptions.rows[node].size)
  nodes.first_items(limit).map(node => @misfit(node))
}

fn Summary.misfit(self, node: Id) -> Misfit<Node> {
  exceptions = @graph.encoding.exceptions.rows[node]
  missing = exceptions.count(other => @graph.encoding.is_covered(node, other))
  Misfit { node: @name_of(node), missing, listed: exceptions.size - missing }
}
