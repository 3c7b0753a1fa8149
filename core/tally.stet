// The number of edges between each pair of groups.

import ./pairs { Id }

// A count is kept in the rows of both its groups. A pair with no edges has no entry.
pub type Tally { pub readonly rows: List<Map<Id, Int>> }

pub fn Tally.new() -> Tally { Tally { rows: [] } }

pub fn Tally.get(self, g: Id, h: Id) -> Int { @rows[g].get(h) else 0 }

pub fn Tally.add_group(edit self) { @rows.push(Map()) }

pub fn Tally.add(edit self, g: Id, h: Id, change: Int) {
  edges = @get(g, h) + change
  if edges == 0 {
    @rows[g].swap_remove(h)
    @rows[h].swap_remove(g)
  } else {
    @rows[g][h] = edges
    @rows[h][g] = edges
  }
}

// Counts the edges of `gone` as edges of `kept`.
pub fn Tally.merge(edit self, kept: Id, gone: Id) {
  moved = replace(edit @rows[gone], Map())
  for other, edges in moved {
    @rows[other].swap_remove(gone)
    @add(kept, if other == gone { kept } else { other }, edges)
  }
}

pub fn Tally.shrink_to_fit(edit self) {
  for edit row in @rows { row.shrink_to_fit() }
}
