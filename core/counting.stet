// Defines the number of edges between two lists of nodes, and proves how it changes. Nothing here
// is compiled.

import ./encoding { Encoding }
import ./pairs { Id, is_same_pair }
import ./sums { cross_sum, is_divided, sum_of_both, sum_of_parts }

// The number of ways to follow an edge from `left` to `right`. An edge inside one list counts
// twice.
pub spec fn arcs(graph: Encoding, left: [Id], right: [Id]) -> Int {
  opaque
  left.sum(a => degree(graph, a, right))
}

spec fn degree(graph: Encoding, a: Id, right: [Id]) -> Int {
  right.count(b => graph.has_edge(a, b))
}

pub proof fn arcs_of_same_edges(before: Encoding, after: Encoding, left: [Id], right: [Id]) {
  require every a in left {
    every b in right { after.has_edge(a, b) == before.has_edge(a, b) }
  }

  claim arcs(after, left, right) == arcs(before, left, right)
}

pub proof fn arcs_of_twin(before: Encoding, after: Encoding, model: Id, twin: Id, right: [Id]) {
  require every b in right { after.has_edge(twin, b) == before.has_edge(model, b) }
  claim arcs(after, [twin], right) == arcs(before, [model], right)
}

pub proof fn arcs_of_joined(graph: Encoding, first: [Id], second: [Id], other: [Id]) {
  claim arcs(graph, first + second, other) == arcs(graph, first, other) + arcs(graph, second, other)
  claim arcs(graph, other, first + second) == arcs(graph, other, first) + arcs(graph, other, second)
  claim arcs(graph, [], other) == 0 and arcs(graph, other, []) == 0
}

pub proof fn arcs_of_parts(graph: Encoding, whole: [Id], first: [Id], second: [Id], other: [Id]) {
  require is_divided(whole, first, second)
  claim arcs(graph, whole, other) == arcs(graph, first, other) + arcs(graph, second, other)
  claim arcs(graph, other, whole) == arcs(graph, other, first) + arcs(graph, other, second)

  sum_of_parts(whole, first, second, a => degree(graph, a, other))
  arcs_have_no_order(graph, whole, other)
}

pub proof fn arcs_have_no_order(graph: Encoding, left: [Id], right: [Id]) {
  claim arcs(graph, left, right) == arcs(graph, right, left)

  sum_by_rows_or_columns(
    left,
    right,
    (a, b) => Int(graph.has_edge(a, b)),
    a => degree(graph, a, right),
    b => degree(graph, b, left),
  )
}

pub proof fn arcs_inside_are_even(graph: Encoding, nodes: [Id]) {
  claim arcs(graph, nodes, nodes) % 2 == 0

  if nodes.last() is some(last) {
    rest = nodes[..nodes.size - 1]
    arcs_inside_are_even(graph, rest)
    arcs_of_joined(graph, rest, [last], nodes)
    arcs_have_no_order(graph, rest, [last])
  }
}

pub spec fn is_toggled(before: Encoding, after: Encoding, a: Id, b: Id) -> Bool {
  a != b and every x: Id {
    every y: Id {
      after.has_edge(x, y) == (before.has_edge(x, y) != is_same_pair(x, y, a, b))
    }
  }
}

pub proof fn arcs_of_toggled(
  before: Encoding,
  after: Encoding,
  a: Id,
  b: Id,
  left: [Id],
  right: [Id],
) {
  require is_toggled(before, after, a, b), left.all_distinct(id => id), right.all_distinct(id => id)

  spec ways = Int(left.has(a) and right.has(b)) + Int(left.has(b) and right.has(a))
  claim arcs(after, left, right)
    == arcs(before, left, right) + if after.has_edge(a, b) { ways } else { -ways }

  if left.last() is some(last) {
    arcs_of_toggled(before, after, a, b, left[..left.size - 1], right)
    degree_of_toggled(before, after, a, b, last, right)
  }
}

proof fn degree_of_toggled(before: Encoding, after: Encoding, a: Id, b: Id, node: Id, right: [Id]) {
  require is_toggled(before, after, a, b), right.all_distinct(id => id)

  spec ways = Int(node == a and right.has(b)) + Int(node == b and right.has(a))
  claim degree(after, node, right)
    == degree(before, node, right) + if after.has_edge(a, b) { ways } else { -ways }

  if right.size > 0 {
    degree_of_toggled(before, after, a, b, node, right[..right.size - 1])
  }
}

pub proof fn arcs_of_no_edges(graph: Encoding, left: [Id], right: [Id]) {
  claim arcs(graph, left, right) >= 0
  claim (arcs(graph, left, right) == 0) == every a in left {
    every b in right { not graph.has_edge(a, b) }
  }
}

pub proof fn arcs_of_full(graph: Encoding, left: [Id], right: [Id], is_inside: Bool) {
  require if is_inside {
    left == right
  } else {
    every a in left { not right.has(a) }
  }

  require right.all_distinct(id => id)
  require every a in left {
    every b in right { graph.has_edge(a, b) == (a != b) }
  }

  claim arcs(graph, left, right) == left.size * (right.size - Int(is_inside))

  prove every a in left { degree(graph, a, right) == right.size - Int(is_inside) }
}

pub proof fn arcs_as_sum(graph: Encoding, left: [Id], right: [Id]) {
  claim arcs(graph, left, right) == cross_sum(left, right, (a, b) => Int(graph.has_edge(a, b)))
}

// Under a link, the exceptions are the pairs that have no edge. Elsewhere they're the edges.
// The nodes are members of g and h, and the two lists are either the same or have none in common.
pub proof fn exceptions_between(
  graph: Encoding,
  g: Id,
  h: Id,
  left: [Id],
  right: [Id],
  is_inside: Bool,
) {
  require graph.groups.are_members(left, g), graph.groups.are_members(right, h)
  require if is_inside {
    left == right
  } else {
    every a in left { not right.has(a) }
  }

  claim cross_sum(left, right, (a, b) => Int(graph.exceptions.has(a, b)))
    == if graph.links.has(g, h) {
      left.size * (right.size - Int(is_inside)) - arcs(graph, left, right)
    } else {
      arcs(graph, left, right)
    }

  if graph.links.has(g, h) {
    prove every a in left {
      right.sum(b => Int(graph.exceptions.has(a, b))) + degree(graph, a, right)
        == right.size - Int(is_inside)
    } by {
      prove right.sum(b => Int(a != b)) == right.size - Int(is_inside)
      sum_of_both(
        right,
        b => Int(graph.exceptions.has(a, b)),
        b => Int(graph.has_edge(a, b)),
        b => Int(a != b),
      )
    }

    sum_of_both(
      left,
      a => right.sum(b => Int(graph.exceptions.has(a, b))),
      a => degree(graph, a, right),
      _ => right.size - Int(is_inside),
    )
  } else {
    prove every a in left {
      right.sum(b => Int(graph.exceptions.has(a, b))) == degree(graph, a, right)
    }
  }
}
