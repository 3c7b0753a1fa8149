// A summary as plain data, for a caller to read, show or save.

part of graphsummary

// Two nodes have an edge if it's `listed`, or if their groups are linked and it isn't `missing`.
pub data Description<Node: Owned> {
  groups: List<List<Node>>,

  // Pairs of positions in `groups`. A group's link to itself joins every two of its members.
  links: List<(Int, Int)> = [],
  missing: List<(Node, Node)> = [],
  listed: List<(Node, Node)> = [],
}

pub Description<Node: Owned + Json> is Json

// Returns the groups, links and exceptions. Groups and members are in the order in which they were
// added, and exceptions follow the order of `groups`, so a restored summary has the same
// description.
pub fn Summary.describe(self) -> Description<Node> {
  encoding = @graph.encoding
  var groups = Map<Id, List<Id>>()
  for node, group in encoding.groups.group_of { groups.get_or_insert(group, []).push(Id(node)) }

  var nodes = Set<Id>()
  for _, members in groups { nodes.extend(members) }
  exceptions =
    encoding.exceptions.positions_in(nodes).map(((a, b)) => (nodes.key_at(a), nodes.key_at(b)))
  Description {
    groups: groups.map((_, members) => @names_of(members)),
    links: encoding.links.positions_in(Set.of(groups.keys())),
    missing: @named_pairs(exceptions.filter(((a, b)) => encoding.is_covered(a, b))),
    listed: @named_pairs(exceptions.filter(((a, b)) => not encoding.is_covered(a, b))),
  }
}

// Whether a description has just this summary's nodes, groups and edges.
pub spec fn Summary.is_described_by(self, description: Description<Node>) -> Bool {
  (every node: Node { @has_node(node) == description.has_node(node) })
    and (every a: Node {
      every b: Node { @are_together(a, b) == description.are_together(a, b) }
    })
    and every a: Node {
      every b: Node { @has_edge(a, b) == description.has_edge(a, b) }
    }
}
