// Defines the number of edges between two lists of nodes, and proves how it changes. Nothing here
// is compiled.

import ../encoding { Encoding }
import ../pairs { Id, is_same_pair }
import ./sums { cross_sum, is_divided, sum_of_both, sum_of_parts }

// The number of ways to follow an edge from `left` to `right`. An edge inside one list counts
// twice.
pub spec fn arcs(encoding: Encoding, left: [Id], right: [Id]) -> Int {
  opaque
  left.sum(a => degree(encoding, a, right))
}

spec fn degree(encoding: Encoding, a: Id, right: [Id]) -> Int {
  right.count(b => encoding.has_edge(a, b))
}

pub proof fn arcs_of_same_edges(before: Encoding, after: Encoding, left: [Id], right: [Id]) {
  require every a in left {
    every b in right { after.has_edge(a, b) == before.has_edge(a, b) }
  }

  claim arcs(after, left, right) == arcs(before, left, right)
}

pub proof fn arcs_of_twin(before: Encoding, after: Encoding, model: Id, twin: Id, right: [Id]) {
  require every b in right { after.has_edge(twin, b) == before.has_edge(model, b) }
  claim arcs(after, [twin], right) == arcs(before, [model], right)
}

pub proof fn arcs_of_joined(encoding: Encoding, first: [Id], second: [Id], other: [Id]) {
  claim arcs(encoding, first + second, other)
    == arcs(encoding, first, other) + arcs(encoding, second, other)
  claim arcs(encoding, other, first + second)
    == arcs(encoding, other, first) + arcs(encoding, other, second)
  claim arcs(encoding, [], other) == 0 and arcs(encoding, other, []) == 0
}

pub proof fn arcs_of_parts(
  encoding: Encoding,
  whole: [Id],
  first: [Id],
  second: [Id],
  other: [Id],
) {
  require is_divided(whole, first, second)
  claim arcs(encoding, whole, other) == arcs(encoding, first, other) + arcs(encoding, second, other)
  claim arcs(encoding, other, whole) == arcs(encoding, other, first) + arcs(encoding, other, second)

  sum_of_parts(whole, first, second, a => degree(encoding, a, other))
  arcs_have_no_order(encoding, whole, other)
}

pub proof fn arcs_have_no_order(encoding: Encoding, left: [Id], right: [Id]) {
  claim arcs(encoding, left, right) == arcs(encoding, right, left)

  sum_by_rows_or_columns(
    left,
    right,
    (a, b) => Int(encoding.has_edge(a, b)),
    a => degree(encoding, a, right),
    b => degree(encoding, b, left),
  )
}

pub proof fn arcs_inside_are_even(encoding: Encoding, nodes: [Id]) {
  claim arcs(encoding, nodes, nodes) % 2 == 0

  if nodes.last() is some(last) {
    rest = nodes[..nodes.size - 1]
    arcs_inside_are_even(encoding, rest)
    arcs_of_joined(encoding, rest, [last], nodes)
    arcs_have_no_order(encoding, rest, [last])
  }
}

pub spec fn is_toggled(before: Encoding, after: Encoding, a: Id, b: Id) -> Bool {
  a != b and every x: Id {
    every y: Id {
      after.has_edge(x, y) == (before.has_edge(x, y) != is_same_pair(x, y, a, b))
    }
  }
}

pub proof fn arcs_of_toggled(
  before: Encoding,
  after: Encoding,
  a: Id,
  b: Id,
  left: [Id],
  right: [Id],
) {
  require is_toggled(before, after, a, b), left.all_distinct(id => id), right.all_distinct(id => id)

  spec ways = Int(left.has(a) and right.has(b)) + Int(left.has(b) and right.has(a))
  claim arcs(after, left, right)
    == arcs(before, left, right) + if after.has_edge(a, b) { ways } else { -ways }

  if left.last() is some(last) {
    arcs_of_toggled(before, after, a, b, left[..left.size - 1], right)
    degree_of_toggled(before, after, a, b, last, right)
  }
}

proof fn degree_of_toggled(before: Encoding, after: Encoding, a: Id, b: Id, node: Id, right: [Id]) {
  require is_toggled(before, after, a, b), right.all_distinct(id => id)

  spec ways = Int(node == a and right.has(b)) + Int(node == b and right.has(a))
  claim degree(after, node, right)
    == degree(before, node, right) + if after.has_edge(a, b) { ways } else { -ways }

  if right.size > 0 {
    degree_of_toggled(before, after, a, b, node, right[..right.size - 1])
  }
}

pub proof fn arcs_of_no_edges(encoding: Encoding, left: [Id], right: [Id]) {
  claim arcs(encoding, left, right) >= 0
  claim (arcs(encoding, left, right) == 0) == every a in left {
    every b in right { not encoding.has_edge(a, b) }
  }
}

pub proof fn arcs_of_full(encoding: Encoding, left: [Id], right: [Id], is_inside: Bool) {
  require if is_inside {
    left == right
  } else {
    every a in left { not right.has(a) }
  }

  require right.all_distinct(id => id)
  require every a in left {
    every b in right { encoding.has_edge(a, b) == (a != b) }
  }

  claim arcs(encoding, left, right) == left.size * (right.size - Int(is_inside))

  prove every a in left { degree(encoding, a, right) == right.size - Int(is_inside) }
}

pub proof fn arcs_as_sum(encoding: Encoding, left: [Id], right: [Id]) {
  claim arcs(encoding, left, right)
    == cross_sum(left, right, (a, b) => Int(encoding.has_edge(a, b)))
}

// Under a link, the exceptions are the pairs that have no edge. Elsewhere they're the edges.
// The nodes are members of g and h, and the two lists are either the same or have none in common.
pub proof fn exceptions_between(
  encoding: Encoding,
  g: Id,
  h: Id,
  left: [Id],
  right: [Id],
  is_inside: Bool,
) {
  require encoding.groups.are_members(left, g), encoding.groups.are_members(right, h)
  require if is_inside {
    left == right
  } else {
    every a in left { not right.has(a) }
  }

  claim cross_sum(left, right, (a, b) => Int(encoding.exceptions.has(a, b)))
    == if encoding.links.has(g, h) {
      left.size * (right.size - Int(is_inside)) - arcs(encoding, left, right)
    } else {
      arcs(encoding, left, right)
    }

  if encoding.links.has(g, h) {
    prove every a in left {
      right.sum(b => Int(encoding.exceptions.has(a, b))) + degree(encoding, a, right)
        == right.size - Int(is_inside)
    } by {
      prove right.sum(b => Int(a != b)) == right.size - Int(is_inside)
      sum_of_both(
        right,
        b => Int(encoding.exceptions.has(a, b)),
        b => Int(encoding.has_edge(a, b)),
        b => Int(a != b),
      )
    }

    sum_of_both(
      left,
      a => right.sum(b => Int(encoding.exceptions.has(a, b))),
      a => degree(encoding, a, right),
      _ => right.size - Int(is_inside),
    )
  } else {
    prove every a in left {
      right.sum(b => Int(encoding.exceptions.has(a, b))) == degree(encoding, a, right)
    }
  }
}
