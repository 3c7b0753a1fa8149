// A summary as plain data, for a caller to read, show or save.

part of graphsummary

// Two nodes have an edge if it's `listed`, or if their groups are linked and it isn't `missing`.
pub data Description<Node: Owned> {
  groups: List<List<Node>>,

  // Pairs of positions in `groups`. A group's link to itself joins every two of its members.
  links: List<(Int, Int)> = [],
  missing: List<(Node, Node)> = [],
  listed: List<(Node, Node)> = [],
}

pub Description<Node: Owned + Json> is Json

// Returns the groups, links and exceptions. Groups and members are in the order in which they were
// added, and exceptions follow the order of `groups`, so a restored summary has the same
// description.
pub fn Summary.describe(self) -> Description<Node> {
  encoding = @graph.encoding
  var groups = Map<Id, List<Id>>()
  for node, group in encoding.groups.group_of { groups.get_or_insert(group, []).push(Id(node)) }

  var nodes = Set<Id>()
  for _, members in groups { nodes.extend(members) }
  exceptions =
    encoding.exceptions.positions_in(nodes).map(((a, b)) => (nodes.key_at(a), nodes.key_at(b)))
  Description {
    groups: groups.map((_, members) => @names_of(members)),
    links: encoding.links.positions_in(Set.of(groups.keys())),
    missing: @named_pairs(exceptions.filter(((a, b)) => encoding.is_covered(a, b))),
    listed: @named_pairs(exceptions.filter(((a, b)) => not encoding.is_covered(a, b))),
  }
}

// Says why a description was refused. Each case holds a position in the list that's at fault.
pub type BadDescription =
  | empty_group(Int)
  | repeated_node(Int)
  | bad_link(Int)
  | bad_missing(Int)
  | bad_listed(Int)

BadDescription is Shown {
  fn text(self) -> Text {
    match self {
      :empty_group(at) => "groups[{at}] is empty"
      :repeated_node(at) => "groups[{at}] repeats a node"
      :bad_link(at) => "links[{at}] is a repeat, or names a group that doesn't exist"
      :bad_missing(at) => "missing[{at}] is a repeat, or isn't covered by a link"
      :bad_listed(at) => "listed[{at}] is a repeat, is covered by a link or doesn't join two nodes"
    }
  }
}

// Rebuilds a summary from its description, without expanding it or searching again. It keeps the
// groups, and rewrites any pair of them that wasn't in its shorter form.
pub fn Summary.restore(description: Description<Node>) -> Summary<Node> fails BadDescription {
  var summary = Summary<Node>.new()
  groups = summary.restore_groups(description.groups)
  summary.restore_links(groups, description.links)
  summary.restore_exceptions(description.missing, description.listed)
  summary
}

// Adds the nodes in their groups, and returns each group's id.
fn Summary.restore_groups(edit self, groups: [List<Node>]) -> List<Id> fails BadDescription {
  var ids = List<Id>()
  for at, members in groups {
    if members.is_empty() { fail :empty_group(at) }
    first = Id(@names.size)
    for node in members {
      if @has_node(node) { fail :repeated_node(at) }
      id = @ensure_id(node)
      if id != first { @graph.merge(first, id) }
    }

    ids.push(first)
  }

  ids
}

fn Summary.restore_links(edit self, groups: [Id], links: [(Int, Int)]) fails BadDescription {
  // A lone node's link to itself adds no edge, so the edges can't show whether a link is a repeat.
  var seen = Set<(Int, Int)>()
  for at, (first, second) in links {
    g = groups.get(first) else fail :bad_link(at)
    h = groups.get(second) else fail :bad_link(at)
    if not seen.add((min(first, second), max(first, second))) { fail :bad_link(at) }
    if not @graph.try_fill(g, h) { fail :bad_link(at) }
  }
}

fn Summary.restore_exceptions(edit self, missing: [(Node, Node)], listed: [(Node, Node)])
    fails BadDescription {
  for at, (a, b) in missing {
    if not @remove_edge(a, b) { fail :bad_missing(at) }
  }

  // An edge that's both missing and listed could mean either.
  removed = Set.of(missing)
  for at, (a, b) in listed {
    x = @id_of(a) else fail :bad_listed(at)
    y = @id_of(b) else fail :bad_listed(at)
    if x == y or removed.has((a, b)) or removed.has((b, a)) { fail :bad_listed(at) }
    if not @graph.set_edge(x, y, true) { fail :bad_listed(at) }
  }
}
