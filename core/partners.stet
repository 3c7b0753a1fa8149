// Finds a group's partners, which are the groups that it has any edge to. Two kinds matter most.
//
// A partner is *dense* if the pair has at least half of its possible edges. Toward a third group, a
// merge only saves an entry if that's dense with both sides. So dense partners say which groups are
// alike, and the search uses them to choose what to compare.
//
// A partner is *close* if the pair has at least half as many edges as the group has members, so
// that it would be dense if the partner were one node. Otherwise it's *far*, and the pair is a list
// however small the partner is. So a price, or a choice of forms, only has to read the close
// partners and the links.
//
// Every dense partner is close, but a large one can be close by a small share of its possible
// edges, which is no sign of likeness. In return, closeness doesn't depend on the partner's size,
// so tiers.stet can file the partners by their edges alone, and skip the stray ones. That matters
// since a large group may have a far partner for each member, such as a home folder.

part of graph

// All of a group's partners, which may include itself.
pub fn Graph.partners(self, group: Id) -> List<Id> { @tally.rows[group].keys() }

pub fn Graph.partner_count(self, group: Id) -> Size { @tally.rows[group].size }

// Each of a group's partners, with the number of edges that the two have.
pub fn Graph.edge_counts(self, group: Id) -> List<(Id, Int)> {
  @tally.rows[group].map((other, edges) => (other, edges))
}

// This reads all of the group's partners.
pub fn Graph.dense_partners(self, group: Id) -> List<Id> {
  @tally.rows[group].filter_map((other, edges) => {
    block = Block { edges, possible: @encoding.groups.possible_edges(group, other) }
    if block.is_dense() { some(other) } else { none }
  })
}

// This takes time in proportion to the group's links, and the exceptions of its average member.
pub fn Graph.close_partners(self, group: Id) -> List<Id> {
  claim result.all_distinct(other => other)
  claim every other: Id {
    result.has(other) == not @is_far(group, other, @members(group).size)
  }

  @close_partners_at_size(group, @encoding.groups.members[group].size)
}

// The partners that would be close if the group had only `size` members, as after some have left.
// It takes time in proportion to the group's links, and its exceptions divided by `size`.
pub fn Graph.close_partners_at_size(self, group: Id, size: Int) -> List<Id> {
  claim result.all_distinct(other => other)
  claim every other: Id {
    result.has(other) == (@tally.count(group, other) >= fewest_close_edges(size))
  }

  claim if size >= 0 {
    every other: Id { result.has(other) or @is_far(group, other, size) }
  }

  @tally.partners_with(group, fewest_close_edges(size))
}

fn Graph.is_close(self, group: Id, other: Id) -> Bool {
  claim result == not @is_far(group, other, @members(group).size)

  @tally.get(group, other) >= fewest_close_edges(@encoding.groups.members[group].size)
}

// The number of partners that have to be read to find a group's close ones.
fn Graph.close_work(self, group: Id) -> Size {
  @tally.partners_read(group, fewest_close_edges(@encoding.groups.members[group].size))
}

fn fewest_close_edges(size: Int) -> Int { max(size.ceil_div(2), 1) }

// Whether a pair has too few edges for a link, so long as the group keeps `size` members.
spec fn Graph.is_far(self, group: Id, other: Id, size: Int) -> Bool {
  @tally.count(group, other) == 0 or 2 * @tally.count(group, other) < size
}
