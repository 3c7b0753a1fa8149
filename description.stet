// A summary as plain data, for a caller to read, show or save.

part of graphsummary

// Two nodes have an edge if it's `listed`, or if their groups are linked and it isn't `missing`.
pub data Description<Node: Owned> {
  groups: List<List<Node>>,

  // Pairs of positions in `groups`. A group's link to itself joins every two of its members.
  links: List<(Int, Int)> = [],
  missing: List<(Node, Node)> = [],
  listed: List<(Node, Node)> = [],
}

pub Description<Node: Owned + Json> is Json

// Returns the groups, links and exceptions. Groups and members are in the order in which they were
// added, and exceptions follow the order of `groups`, so a restored summary has the same
// description.
pub fn Summary.describe(self) -> Description<Node> {
  claim result.is_valid() and @is_described_by(result)

  // It has the links that are stored, and the entries that `saving` counts.
  claim every a: Node {
    every b: Node { result.is_covered(a, b) == @is_covered(a, b) }
  }

  claim result.links.size == @saving().links
  claim result.missing.size + result.listed.size == @saving().exceptions

  members = @graph.encoding.groups.in_order()

  // A removed node is alone, so its whole group is left out.
  ids = members.keys().filter(group => @names.has_id(members[group][0]))
  groups = @describe_groups(members, ids)
  links = @describe_links(groups, ids)
  (missing, listed) = @describe_exceptions(members)
  prove every (a, b) in missing { has_pair(missing, a, b) }
  prove every (a, b) in listed { has_pair(listed, a, b) }
  Description { groups, links, missing, listed }
}

fn Summary.describe_groups(self, groups: Map<Id, List<Id>>, ids: [Id]) -> List<List<Node>> {
  proved require @graph.encoding.groups.is_listed_in(groups, @names.count())
  proved require ids.all_distinct(id => id)
  proved require every id: Id {
    ids.has(id) == (groups.has(id) and @names.has_id(groups[id][0]))
  }

  claim @has_groups(result, ids) and are_valid_groups(result)

  prove every id in ids { groups.has(id) and id < @names.count() } by {
    prove groups[id].has(groups[id][0])
  }

  var named = List<List<Node>>()
  for at, id in ids {
    invariant named.size == at and every i, members in named {
      members.size > 0
        and members.all_distinct(node => node)
        and every node: Node { members.has(node) == @is_in(node, ids[i]) }
    }

    named.push(@names_of(groups[id]))
  }

  prove every node: Node { @has_node(node) == is_in_groups(named, node) } by {
    if @id_of(node) is some(id) {
      members = groups[@graph.group_of(id)]
      prove members.has(members[0]) and @graph.encoding.groups.are_together(members[0], id)
      prove ids.has(@graph.group_of(id))
    }
  }

  named
}

fn Summary.describe_links(self, groups: [List<Node>], ids: [Id]) -> List<(Int, Int)> {
  proved require @has_groups(groups, ids)
  claim are_valid_links(result, groups.size) and result.size == @graph.encoding.links.size
  claim every a: Node {
    every b: Node { is_covered_by(groups, result, a, b) == @is_covered(a, b) }
  }

  proof linked_groups_have_members(@graph)
  order = Set.of(ids)
  prove order.keys() == ids
  prove every id: Id { not @names.has_id(id) or ids.has(@graph.group_of(id)) } by {
    if @names.node_at(id) is some(node) { prove is_in_groups(groups, node) }
  }

  prove every g: Id {
    every h: Id { not @graph.encoding.links.has(g, h) or order.has(g) }
  } by {
    if @graph.encoding.groups.members_of(g).first() is some(member) {
      prove @graph.group_of(member) == g
      if not @names.has_id(member) { isolated_node_has_no_pairs(@graph, member) }
    }
  }

  links = @graph.encoding.links.positions_in(order)
  prove every (i, j) in links { @graph.encoding.links.has_at(order, i, j) } by {
    prove links.has((i, j))
  }

  prove every a: Node {
    every b: Node { is_covered_by(groups, links, a, b) == @is_covered(a, b) }
  } by {
    if @id_of(a) is some(x)
        and @id_of(b) is some(y)
        and order.position(@graph.group_of(x)) is some(i)
        and order.position(@graph.group_of(y)) is some(j) {
      prove is_in_group(groups, i, a) and is_in_group(groups, j, b)
      prove links.has((min(i, j), max(i, j))) == @graph.encoding.is_covered(x, y)
    }
  }

  links
}

// Returns the missing edges, and then the listed ones.
fn Summary.describe_exceptions(
  self,
  groups: Map<Id, List<Id>>,
) -> (List<(Node, Node)>, List<(Node, Node)>) {
  proved require @graph.encoding.groups.is_listed_in(groups, @names.count())
  claim has_no_repeats(result.0) and has_no_repeats(result.1)
  claim result.0.size + result.1.size == @graph.encoding.exceptions.size
  claim every a: Node {
    every b: Node {
      has_pair(result.0, a, b) == (@is_covered(a, b) and not @has_edge(a, b))
    }
  }

  claim every a: Node {
    every b: Node {
      has_pair(result.1, a, b) == (@has_edge(a, b) and not @is_covered(a, b))
    }
  }

  encoding = @graph.encoding
  var nodes = Set<Id>()
  for _, members in groups {
    invariant every node, group in encoding.groups.group_of {
      _rest.has(group) or nodes.has(Id(node))
    }

    nodes.extend(members)
  }

  prove every node: Id { node >= @names.count() or nodes.has(node) }
  exceptions = encoding.exceptions.sorted_by(nodes)
  missing = exceptions.filter(((a, b)) => encoding.is_covered(a, b))
  listed = exceptions.filter(((a, b)) => not encoding.is_covered(a, b))
  prove has_no_repeats(missing) and has_no_repeats(listed)
  prove missing.size + listed.size == exceptions.size
  prove every x: Id {
    every y: Id {
      has_pair(missing, x, y) == (encoding.exceptions.has(x, y) and encoding.is_covered(x, y))
    }
  }

  prove every x: Id {
    every y: Id {
      has_pair(listed, x, y) == (encoding.exceptions.has(x, y) and not encoding.is_covered(x, y))
    }
  }

  (@named_pairs(missing), @named_pairs(listed))
}

// Whether these are two different nodes whose groups are linked.
pub spec fn Summary.is_covered(self, a: Node, b: Node) -> Bool {
  @id_of(a) is some(x) and @id_of(b) is some(y) and x != y and @graph.encoding.is_covered(x, y)
}

// Whether a description has just this summary's nodes, groups and edges.
pub spec fn Summary.is_described_by(self, description: Description<Node>) -> Bool {
  (every node: Node { @has_node(node) == description.has_node(node) })
    and (every a: Node {
      every b: Node { @are_together(a, b) == description.are_together(a, b) }
    })
    and every a: Node {
      every b: Node { @has_edge(a, b) == description.has_edge(a, b) }
    }
}

spec fn Summary.is_in(self, node: Node, group: Id) -> Bool {
  @id_of(node) is some(id) and @graph.encoding.groups.is_in(id, group)
}

// Whether the summary has just these groups, under these ids.
spec fn Summary.has_groups(self, groups: [List<Node>], ids: [Id]) -> Bool {
  ids.size == groups.size
    and ids.all_distinct(id => id)
    and (every id in ids { id < @names.count() })
    and (every node: Node { @has_node(node) == is_in_groups(groups, node) })
    and every at, members in groups {
      every node: Node { members.has(node) == @is_in(node, ids[at]) }
    }
}
