// Rebuilds a summary from a description, which may have come from anywhere.

part of graphsummary

// Says why a description was refused. Each case holds a position in the list that's at fault.
pub type BadDescription =
  | empty_group(Int)
  | repeated_node(Int)
  | bad_link(Int)
  | bad_missing(Int)
  | bad_listed(Int)

BadDescription is Shown {
  fn text(self) -> Text {
    match self {
      :empty_group(at) => "groups[{at}] is empty"
      :repeated_node(at) => "groups[{at}] repeats a node"
      :bad_link(at) => "links[{at}] is a repeat, or names a group that doesn't exist"
      :bad_missing(at) => "missing[{at}] is a repeat, or isn't covered by a link"
      :bad_listed(at) => "listed[{at}] is a repeat, is covered by a link or doesn't join two nodes"
    }
  }
}

// Rebuilds a summary from its description, without expanding it or searching again. It keeps the
// groups, and rewrites any pair of them that wasn't in its shorter form.
pub fn Summary.restore(description: Description<Node>) -> Summary<Node> fails BadDescription {
  claim terminates
  claim succeeds == description.is_valid()
  claim if succeeds { result.is_described_by(description) }
  claim if succeeds {
    result.nodes() == description.groups.flat_map(members => members)
  }

  var summary = Summary<Node>.new()
  ids = summary.restore_groups(description.groups)
  summary.restore_links(description.groups, ids, description.links)
  summary.restore_missing(description.missing)
  summary.restore_listed(description.listed, description.missing)
  summary
}

spec fn Summary.has_no_edges(self) -> Bool { @graph.encoding.has_no_edges() }

// Whether no node has been removed.
spec fn Summary.has_no_gaps(self) -> Bool {
  every id: Id { id >= @names.count() or @names.has_id(id) }
}

spec fn Summary.has_same_groups(self, other: Summary<Node>) -> Bool {
  identical(@names, other.names) and identical(@graph.encoding.groups, other.graph.encoding.groups)
}

// Adds the nodes in their groups, and returns each group's id.
fn Summary.restore_groups(edit self, groups: [List<Node>]) -> List<Id> fails BadDescription {
  proved require @names.count() == 0
  claim succeeds == are_valid_groups(groups)
  claim if succeeds {
    @has_groups(groups, result) and @has_no_edges() and @has_no_gaps()
  }

  claim if succeeds { @nodes() == groups.flat_map(members => members) }

  var ids = List<Id>()
  for at, members in groups {
    invariant are_valid_groups(groups[..at])
    invariant @has_groups(groups[..at], ids) and @has_no_edges() and @has_no_gaps()
    invariant @nodes() == groups[..at].flat_map(each_group => each_group)

    if members.is_empty() { fail :empty_group(at) }
    spec before = self
    ids.push(@try_add_group(members) else fail :repeated_node(at))
    prove every node: Node {
      @has_node(node) == (before.has_node(node) or members.has(node))
    }

    prove every node: Node {
      is_in_groups(groups[..at + 1], node)
        == (is_in_groups(groups[..at], node) or members.has(node))
    }

    prove every node: Node {
      every group: Id {
        @is_in(node, group)
          == (before.is_in(node, group) or (members.has(node) and group == before.names.count()))
      }
    }
  }

  ids
}

// Adds these nodes as one group, and returns its id, unless it comes to a node that isn't new.
fn Summary.try_add_group(edit self, members: [Node]) -> Id? {
  proved require members.size > 0 and @has_no_edges() and @has_no_gaps()
  claim (result is not none)
    == (members.all_distinct(node => node)
      and every node in members { not (old self).has_node(node) })
  claim if result is some(group) {
    group == old @names.count() and @has_added_group(old self, members)
  }

  first = Id(@names.count())
  for at, node in members {
    invariant @has_added_group(old self, members[..at])

    if @has_node(node) { return none }
    id = @ensure_id(node)
    if id != first { @graph.merge_while_edgeless(first, id) }
  }

  first
}

spec fn Summary.has_added_group(self, before: Summary<Node>, members: [Node]) -> Bool {
  @names.list() == before.names.list() + members
    and @names.count() == before.names.count() + members.size
    and members.all_distinct(node => node)
    and (every node in members { not before.has_node(node) })
    and (every node: Node {
      if members.has(node) {
        @id_of(node) is some(id) and id >= before.names.count()
      } else {
        @id_of(node) == before.id_of(node)
      }
    })
    and @has_no_edges()
    and @has_no_gaps()
    and every id, group in @graph.encoding.groups.group_of {
      group
        == if id < before.names.count() {
          Int(before.graph.encoding.groups.group_of[id])
        } else {
          before.names.count()
        }
    }
}

fn Summary.restore_links(edit self, groups: [List<Node>], ids: [Id], links: [(Int, Int)])
    fails BadDescription {
  proved require @has_groups(groups, ids) and @has_no_edges() and @has_no_gaps()
  claim succeeds == are_valid_links(links, groups.size)
  claim @has_same_groups(old self)
  claim if succeeds {
    every a: Node {
      every b: Node { @has_edge(a, b) == is_covered_by(groups, links, a, b) }
    }
  }

  // A lone node's link to itself adds no edge, so the edges can't show whether a link is a repeat.
  var seen = Set<(Int, Int)>()
  for at, (first, second) in links {
    invariant @has_same_groups(old self) and are_valid_links(links[..at], ids.size)
    invariant every i: Int {
      every j: Int { seen.has((i, j)) == (i <= j and has_pair(links[..at], i, j)) }
    }

    invariant every x: Id {
      every y: Id {
        @graph.encoding.has_edge(x, y)
          == (x != y
            and any (i, j) in links[..at] { @graph.encoding.groups.are_in(x, y, ids[i], ids[j]) })
      }
    }

    g = ids.get(first) else fail :bad_link(at)
    h = ids.get(second) else fail :bad_link(at)
    if not seen.add((min(first, second), max(first, second))) { fail :bad_link(at) }
    @graph.fill(g, h)
  }
}

fn Summary.restore_missing(edit self, missing: [(Node, Node)]) fails BadDescription {
  claim succeeds
    == (has_no_repeats(missing) and every (a, b) in missing { (old self).has_edge(a, b) })
  claim @has_same_groups(old self)
  claim if succeeds {
    every a: Node {
      every b: Node {
        @has_edge(a, b) == ((old self).has_edge(a, b) and not has_pair(missing, a, b))
      }
    }
  }

  for at, (a, b) in missing {
    invariant @has_same_groups(old self) and has_no_repeats(missing[..at])
    invariant every (x, y) in missing[..at] { (old self).has_edge(x, y) }
    invariant every x: Node {
      every y: Node {
        @has_edge(x, y) == ((old self).has_edge(x, y) and not has_pair(missing[..at], x, y))
      }
    }

    if not @remove_edge(a, b) { fail :bad_missing(at) }
  }
}

fn Summary.restore_listed(edit self, listed: [(Node, Node)], missing: [(Node, Node)])
    fails BadDescription {
  claim succeeds
    == (has_no_repeats(listed) and every (a, b) in listed { (old self).can_list(a, b, missing) })
  claim @has_same_groups(old self)
  claim if succeeds {
    every a: Node {
      every b: Node {
        @has_edge(a, b) == ((old self).has_edge(a, b) or has_pair(listed, a, b))
      }
    }
  }

  // An edge that's both missing and listed could mean either.
  removed = Set.of(missing)
  for at, (a, b) in listed {
    invariant @has_same_groups(old self) and has_no_repeats(listed[..at])
    invariant every (x, y) in listed[..at] { (old self).can_list(x, y, missing) }
    invariant every x: Node {
      every y: Node {
        @has_edge(x, y) == ((old self).has_edge(x, y) or has_pair(listed[..at], x, y))
      }
    }

    x = @id_of(a) else fail :bad_listed(at)
    y = @id_of(b) else fail :bad_listed(at)
    if x == y or removed.has((a, b)) or removed.has((b, a)) { fail :bad_listed(at) }
    if not @graph.set_edge(x, y, true) { fail :bad_listed(at) }
  }
}

spec fn Summary.can_list(self, a: Node, b: Node, missing: [(Node, Node)]) -> Bool {
  a != b and @has_node(a) and @has_node(b) and not @has_edge(a, b) and not has_pair(missing, a, b)
}
