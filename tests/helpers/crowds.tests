// Graphs that are built a group at a time, to slow a call down.

import graphsummary { Description, Summary }

// Adds a group of new nodes, and returns its position.
pub fn add_group(edit graph: Description<Int>, size: Size) -> Int {
  first = (graph.groups.last()?.last() else 0) + 1
  graph.groups.push(List.filled_by(size, at => first + at))
  graph.groups.size - 1
}

// A graph in which many members are each joined to the same few hubs.
pub data Crowd {
  members: Size,
  hubs: Size,

  // The number of nodes in each member. Those of one node may be twins, which are grouped first.
  member_size: Size = 1,

  // The number of leaves that hang from each member but the first.
  leaves: Size = 0,

  // Which members are also joined to one further node. The pattern repeats.
  pattern: List<Bool> = [false],
}

// Returns the graph with its leaves in groups, and its members still apart.
pub fn Crowd.summary(self) -> Summary<Int> {
  var graph = Description<Int> { groups: [] }
  further = add_group(edit graph, 1)
  hubs = List.filled_by(@hubs, _ => add_group(edit graph, 1))

  // Each hub has enough leaves of its own that it doesn't merge with another.
  for hub in hubs {
    graph.links.push((hub, add_group(edit graph, @members / 2 + 2)))
  }

  for at in 0..@members {
    member = add_group(edit graph, @member_size)
    for hub in hubs { graph.links.push((member, hub)) }
    if @pattern[at % @pattern.size] { graph.links.push((member, further)) }
    if at > 0 and @leaves > 0 { graph.links.push((member, add_group(edit graph, @leaves))) }
  }

  Summary.restore(graph)
}
