// A summary as plain data, for a caller to read, show or save.

part of graphsummary

// Two nodes have an edge if it's `listed`, or if their groups are linked and it isn't `missing`.
pub data Description<Node: Owned> {
  groups: List<List<Node>>,

  // Pairs of positions in `groups`. A group's link to itself joins every two of its members.
  links: List<(Int, Int)> = [],
  missing: List<(Node, Node)> = [],
  listed: List<(Node, Node)> = [],
}

// Returns the groups, links and exceptions, sorted by the order in which their nodes were added.
pub fn Summary.describe(self) -> Description<Node> {
  encoding = @graph.encoding
  var groups = Map<Id, List<Node>>()
  for node, group in encoding.groups.group_of {
    groups.get_or_insert(group, []).push(@name_of(Id(node)))
  }

  links = encoding.links.list().map(((g, h)) => {
    first = groups.position(g) else panic("a linked group has members")
    second = groups.position(h) else panic("a linked group has members")
    (min(first, second), max(first, second))
  })

  exceptions = encoding.exceptions.list()
  Description {
    groups: groups.values(),
    links: links.sorted(),
    missing: @named_pairs(exceptions.filter(((a, b)) => encoding.is_covered(a, b))),
    listed: @named_pairs(exceptions.filter(((a, b)) => not encoding.is_covered(a, b))),
  }
}
