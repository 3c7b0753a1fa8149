// Says what a description means, and which ones are valid, without looking at any summary. Nothing
// here is compiled.

part of graphsummary

pub spec fn Description.has_node<Node: Owned + Key>(self, node: Node) -> Bool {
  is_in_groups(@groups, node)
}

pub spec fn Description.are_together<Node: Owned + Key>(self, a: Node, b: Node) -> Bool {
  any members in @groups { members.has(a) and members.has(b) }
}

pub spec fn Description.has_edge<Node: Owned + Key>(self, a: Node, b: Node) -> Bool {
  has_pair(@listed, a, b) or (@is_covered(a, b) and not has_pair(@missing, a, b))
}

// Whether these are two different nodes whose groups are linked.
pub spec fn Description.is_covered<Node: Owned + Key>(self, a: Node, b: Node) -> Bool {
  is_covered_by(@groups, @links, a, b)
}

// Whether each node is in one group, and each link and exception is there once and says something
// that the others don't.
pub spec fn Description.is_valid<Node: Owned + Key>(self) -> Bool {
  are_valid_groups(@groups)
    and are_valid_links(@links, @groups.size)
    and has_no_repeats(@missing)
    and has_no_repeats(@listed)
    and (every (a, b) in @missing { @is_covered(a, b) })
    and every (a, b) in @listed {
      a != b and @has_node(a) and @has_node(b) and not @is_covered(a, b)
    }
}

pub spec fn is_in_groups<Node: Owned + Key>(groups: [List<Node>], node: Node) -> Bool {
  any members in groups { members.has(node) }
}

pub spec fn is_in_group<Node: Owned + Key>(groups: [List<Node>], at: Int, node: Node) -> Bool {
  0 <= at < groups.size and groups[at].has(node)
}

pub spec fn is_covered_by<Node: Owned + Key>(
  groups: [List<Node>],
  links: [(Int, Int)],
  a: Node,
  b: Node,
) -> Bool {
  a != b and any (g, h) in links {
    (is_in_group(groups, g, a) and is_in_group(groups, h, b))
      or (is_in_group(groups, g, b) and is_in_group(groups, h, a))
  }
}

pub spec fn are_valid_groups<Node: Owned + Key>(groups: [List<Node>]) -> Bool {
  every at, members in groups {
    members.size > 0 and members.all_distinct(node => node) and every node in members {
      every earlier in 0..at { not groups[earlier].has(node) }
    }
  }
}

pub spec fn are_valid_links(links: [(Int, Int)], group_count: Int) -> Bool {
  has_no_repeats(links) and every (g, h) in links { 0 <= g < group_count and 0 <= h < group_count }
}
