// A slow model that's written from the spec's words, and calls none of the package's code.

// Each edge is in `edges` in both directions. Nodes are in one group if they have the same label.
pub data Model { labels: List<u32>, edges: Set<(u32, u32)> = Set() }

pub fn Model.new(node_count: Size) -> Model {
  Model { labels: List.filled_by(node_count, node => u32(node)) }
}

pub fn Model.nodes(self) -> List<u32> { List.filled_by(@labels.size, node => u32(node)) }

pub fn Model.set_edge(edit self, a: u32, b: u32, is_present: Bool) -> ignorable Bool {
  was_present = @edges.has((a, b))
  for edge in [(a, b), (b, a)] {
    if is_present { @edges.add(edge) } else { @edges.swap_remove(edge) }
  }

  was_present != is_present
}

// The entries that a pair of groups needs as a link with missing edges, and as a plain list.
pub fn Model.forms(self, first: u32, second: u32) -> (Int, Int) {
  var as_link = 1, as_list = 0
  for a in 0..@labels.size {
    for b in 0..a {
      pair = (@labels[a], @labels[b])
      if pair != (first, second) and pair != (second, first) { continue }
      if @edges.has((u32(a), u32(b))) { as_list += 1 } else { as_link += 1 }
    }
  }

  (as_link, as_list)
}

pub fn Model.entry_count(self) -> Int {
  groups = Set.of(@labels).keys()
  var count = 0
  for at, first in groups {
    for second in groups[at..] {
      (as_link, as_list) = @forms(first, second)
      count += min(as_link, as_list)
    }
  }

  count
}

// The same graph, with the groups of these two nodes merged.
pub fn Model.merged(self, a: u32, b: u32) -> Model {
  Model {
    ..self,
    labels: @labels.map(label => if label == @labels[b] { @labels[a] } else { label }),
  }
}

// The same graph, with these nodes in the group of `to`, or in a new one if that's none.
pub fn Model.moved(self, nodes: [u32], to: u32?) -> Model {
  label = if to is some(node) { @labels[node] } else { (@labels.max() else 0) + 1 }
  Model {
    ..self,
    labels: @nodes().map(node => if nodes.has(node) { label } else { @labels[node] }),
  }
}

// The same graph, with this node in a new group and without its edges.
pub fn Model.isolated(self, node: u32) -> Model {
  Model { ..@moved([node], none), edges: @edges.filter(((a, b)) => a != node and b != node) }
}

// The same graph, with one more node that has this one's group and neighbors.
pub fn Model.with_node_like(self, original: u32) -> Model {
  var grown = Model { ..self, labels: @labels + [@labels[original]] }
  for other in @nodes() {
    grown.set_edge(u32(@labels.size), other, @edges.has((original, other)))
  }

  grown
}
