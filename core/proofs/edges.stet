// Proves that editing an edge, or filling a block, keeps the counts true. Nothing here is compiled.

part of graph

spec fn Graph.has_counted(self, before: Graph, g: Id, h: Id, change: Int) -> Bool {
  identical(@encoding.groups, before.encoding.groups)
    and @edge_count == before.edge_count + change
    and every x: Id {
      every y: Id {
        @tally.count(x, y)
          == before.tally.count(x, y) + if is_same_pair(x, y, g, h) { change } else { 0 }
      }
    }
}

proof fn edit_keeps_counts(before: Graph, after: Graph, a: Id, b: Id) {
  require before.has_true_counts(),
    before.has_pair(a, b),
    is_toggled(before.encoding, after.encoding, a, b)
  require after.has_counted(
    before,
    before.group_of(a),
    before.group_of(b),
    if after.encoding.has_edge(a, b) { 1 } else { -1 },
  )
  claim after.has_true_counts()

  prove every g: Id {
    every h: Id { after.has_true_count(g, h) }
  } by {
    arcs_of_toggled(before.encoding, after.encoding, a, b, after.members(g), after.members(h))
  }

  total_follows_pair(
    before,
    after,
    before.group_of(a),
    before.group_of(b),
    if after.encoding.has_edge(a, b) { 1 } else { -1 },
  )
}

proof fn fill_keeps_counts(before: Graph, after: Graph, g: Id, h: Id) {
  require before.has_true_counts(), before.has_pair(g, h), before.tally.count(g, h) <= 0
  require after.has_counted(before, g, h, before.room(g, h))
  require after.encoding.has_toggled_block(before.encoding, g, h)
  claim after.has_true_counts()

  prove every x: Id {
    every y: Id { after.has_true_count(x, y) }
  } by {
    (left, right) = (after.members(x), after.members(y))
    if is_same_pair(x, y, g, h) {
      arcs_of_no_edges(before.encoding, left, right)
      arcs_of_full(after.encoding, left, right, x == y)
      pairs_are_whole(left.size)
    } else {
      arcs_of_same_edges(before.encoding, after.encoding, left, right)
    }
  }

  total_follows_pair(before, after, g, h, before.room(g, h))
}

proof fn pairs_are_whole(n: Int) {
  require n >= 0
  claim n * (n - 1) / 2 * 2 == n * (n - 1)
}
