// What it costs to record the edges between two groups, or inside one.

// A pair of groups has `edges` of the `possible` edges between its members.
pub data Block { edges: Int, possible: Int }

// Whether a link and the missing edges take fewer entries than a list of the edges. A tie goes to
// the list, so that an edge between two lone nodes stays a plain edge.
pub fn Block.prefers_link(self) -> Bool {
  claim result == (1 + (@possible - @edges) < @edges)

  @linked_entries() < @edges
}

// The number of entries in the form that `prefers_link` chooses.
pub fn Block.entries(self) -> Int {
  claim result == min(@edges, 1 + @possible - @edges)

  // A summary is never longer than its edges, and no edge is recorded for free.
  claim result <= @edges
  claim if 0 < @edges <= @possible { result > 0 }

  if @prefers_link() { @linked_entries() } else { @edges }
}

// Whether the block has at least half of its possible edges.
pub fn Block.is_dense(self) -> Bool { @edges > 0 and @edges >= @possible - @edges }

// The block that two blocks become when a merge puts them together.
pub fn Block.joined(self, other: Block) -> Block {
  // The search relies on this to skip groups that share no dense partner.
  claim if 0 <= @edges <= @possible and 0 <= other.edges <= other.possible {
    result.entries() >= @entries() + other.entries() - Int(@is_dense() and other.is_dense())
  }

  Block { edges: @edges + other.edges, possible: @possible + other.possible }
}

// What's left of a block once a split has taken this part away.
pub fn Block.without(self, part: Block) -> Block {
  Block { edges: @edges - part.edges, possible: @possible - part.possible }
}

// The number of entries that joining two blocks saves, or minus those that it adds.
pub fn Block.saving_with(self, other: Block) -> Int {
  @entries() + other.entries() - @joined(other).entries()
}

// The block that this many copies of one become when they're joined.
pub fn Block.times(self, count: Int) -> Block {
  Block { edges: @edges * count, possible: @possible * count }
}

fn Block.linked_entries(self) -> Int { 1 + @possible - @edges }
