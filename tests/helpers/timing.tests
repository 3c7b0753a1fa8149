// Runs calls under a limit on CPU time. In a test, that counts calls and loop passes, so it doesn't
// depend on the machine.

import graphsummary { Saving, Search, Summary }
import tasks

pub const time_per_entry = 20us
const time_per_edge = 10us
const time_per_removed_entry = 2us

// A short search leaves room under the limit for graphs that are large enough to show the growth.
pub const short_search = Search { rounds: 0, candidates: 4 }

// Returns what `work` makes of a copy of the summary, and fails the test if that takes too long.
pub fn in_time<Result: Copy + Owned>(
  limit: Duration,
  before: Summary<Int>,
  work: concurrent fn(edit Summary<Int>) -> Result,
) -> Result {
  tasks.isolated(limits: tasks.Limits { cpu: :total(limit) }, () => {
    var summary = copy before
    work(edit summary)
  })
}

// Returns the number of entries that a search saves, in time that's in proportion to the edges.
pub fn saved_in_time(
  before: Summary<Int>,
  search: Search,
  per_edge: Duration = time_per_edge,
) -> Int {
  after = in_time(per_edge * before.saving().edges, before, summary => {
    summary.merge_similar(search)
    summary.saving()
  })

  before.saving().entries() - after.entries()
}

// Returns the summary after a regrouping, in time that's in proportion to the nodes and entries.
pub fn regrouped_in_time(before: Summary<Int>, search: Search = short_search) -> Summary<Int> {
  size = before.nodes().size + before.saving().entries()
  in_time(time_per_entry * size, before, summary => {
    summary.regroup(search)
    summary
  })
}

// Returns the totals after some removals, in time that's in proportion to the entries.
pub fn removed_in_time(before: Summary<Int>, nodes: [Int]) -> Saving {
  in_time(time_per_removed_entry * before.saving().entries(), before, summary => {
    for node in nodes { summary.remove_node(node) }
    summary.saving()
  })
}
