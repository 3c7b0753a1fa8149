// Ranks nodes by the number of exceptions that they're in.

import ./encoding { Encoding }
import ./pairs { Id }
import ./proofs/sums { ids, sum_of_subset }

// Returns the nodes that aren't alone and are in some exception, the worst first and then by id.
pub fn ranked_misfits(encoding: Encoding) -> List<Id> {
  claim every node: Id { result.has(node) == is_misfit(encoding, node) }
  claim every at, node in result {
    every earlier in 0..at { ranks_above(encoding, result[earlier], node) }
  }

  prove every node: Id {
    node >= encoding.node_count()
      or encoding.exceptions.rows[node].size == exceptions_at(encoding, node)
  } by {
    if node < encoding.node_count() { exceptions_are_counted(encoding, node) }
  }

  var nodes = List<Id>()
  for node, group in encoding.groups.group_of {
    invariant every id: Id { nodes.has(id) == (id < node and is_misfit(encoding, id)) }
    invariant every at, id in nodes {
      id < node and every earlier in 0..at { nodes[earlier] < id }
    }

    is_alone = encoding.groups.members[group].size == 1
    if not is_alone and not encoding.exceptions.rows[node].is_empty() { nodes.push(Id(node)) }
  }

  nodes.sort_by_int(node => -encoding.exceptions.rows[node].size)
  nodes
}

// Returns the other ends of a node's missing edges, and then those of its listed ones.
pub fn exceptions_of(encoding: Encoding, node: Id) -> (List<Id>, List<Id>) {
  claim result.0.all_distinct(other => other) and result.1.all_distinct(other => other)
  claim every other: Id {
    result.0.has(other)
        == (is_implied(encoding, node, other) and not encoding.has_edge(node, other))
      and result.1.has(other)
        == (encoding.has_edge(node, other) and not is_implied(encoding, node, other))
  }

  others = encoding.exceptions.rows[node].keys()
  prove every other: Id { others.has(other) == encoding.exceptions.has(node, other) }
  (
    others.filter(other => encoding.is_covered(node, other)),
    others.filter(other => not encoding.is_covered(node, other)),
  )
}

pub spec fn missing_at(encoding: Encoding, node: Id) -> Int {
  opaque
  ids(encoding.node_count())
    .sum(other => Int(is_implied(encoding, node, other) and not encoding.has_edge(node, other)))
}

pub spec fn listed_at(encoding: Encoding, node: Id) -> Int {
  opaque
  ids(encoding.node_count())
    .sum(other => Int(encoding.has_edge(node, other) and not is_implied(encoding, node, other)))
}

spec fn is_implied(encoding: Encoding, a: Id, b: Id) -> Bool {
  group_of = encoding.groups.group_of
  a != b and max(a, b) < group_of.size and encoding.links.has(group_of[a], group_of[b])
}

spec fn exceptions_at(encoding: Encoding, node: Id) -> Int {
  missing_at(encoding, node) + listed_at(encoding, node)
}

spec fn is_misfit(encoding: Encoding, node: Id) -> Bool {
  node < encoding.node_count()
    and encoding.groups.members_of(encoding.groups.group_of[node]).size > 1
    and exceptions_at(encoding, node) > 0
}

spec fn ranks_above(encoding: Encoding, a: Id, b: Id) -> Bool {
  exceptions_at(encoding, a) > exceptions_at(encoding, b)
    or (exceptions_at(encoding, a) == exceptions_at(encoding, b) and a < b)
}

pub proof fn exceptions_are_counted(encoding: Encoding, node: Id) {
  require node < encoding.node_count()

  spec others = encoding.exceptions.rows[node].keys()
  claim missing_at(encoding, node) == others.count(other => is_implied(encoding, node, other))
  claim missing_at(encoding, node) + listed_at(encoding, node) == others.size

  count = encoding.node_count()
  prove every other in others { encoding.exceptions.has(node, other) and other < count }
  sum_of_subset(
    count,
    others,
    other => Int(is_implied(encoding, node, other) and not encoding.has_edge(node, other)),
  )
  sum_of_subset(
    count,
    others,
    other => Int(encoding.has_edge(node, other) and not is_implied(encoding, node, other)),
  )
}
