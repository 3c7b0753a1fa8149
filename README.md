# graphsummary
A Stet package that describes a large undirected graph as **groups** of similar nodes, **links**
between whole groups and a short list of **exceptions**. It loses nothing, and it answers neighbor
queries and takes edits without being expanded.

Each pair of groups, and each group with itself, is recorded either as a link with some edges
*missing*, or as *listed* edges, whichever takes fewer entries. Each link and each exception is one
entry.

## Using it
Add this folder to your project with `stet add FOLDER local/graphsummary`. A node can be an Int, a
Text or any other owned value that a Set can hold.

```stet
import local/graphsummary { Summary }

fn main() {
  var summary = Summary.of([(1, 7), (1, 8), (1, 9), (2, 7), (2, 8), (2, 9)])
  Console.print("{summary.saving()}")  // 6 edges as 1 link and 0 exceptions, saving 83.3%

  summary.remove_edge(2, 9)
  Console.print("{summary.describe().groups}")  // [[1, 2], [7, 8, 9]]
  Console.print("{summary.describe().missing}")  // [(2, 9)]
  if summary.neighbors(2) is some(found) { Console.print("{found.sorted()}") }  // [7, 8]
}
```

demo/main.stet is a longer example. Build it with `stet build demo/main.stet -o tmp/demo`.

| Call | What it does |
|-|-|
| `Summary.of(edges)`, `Summary<Node>.new()` | Summarizes a graph, or starts an empty one. |
| `neighbors(node)`, `group_of(node)` | Returns nodes in no particular order, or none for an unknown node. |
| `has_edge(a, b)`, `has_node(node)`, `nodes()` | Reads the graph. |
| `expand()` | Returns every edge. |
| `saving()` | Counts the edges, links and exceptions, and gives the `fraction()` saved. |
| `misfits(limit)` | Returns the nodes that fit their groups worst: those in the most exceptions. |
| `add_edge(a, b)`, `remove_edge(a, b)`, `add_node(node)` | Edits the graph, and returns whether it changed. |
| `merge_similar()` | Searches for more merges, as after a batch of edits. |
| `try_merge(a, b)` | Merges two nodes' groups, if that saves an entry. |
| `describe()` | Returns the groups, links and exceptions as plain data, which `json.encode` can write. |
| `Summary.restore(description)` | Rebuilds a summary, or fails with a `BadDescription`. |

An edge from a node to itself fails with `SelfLoop`. For a directed graph, with loops or without,
give each node a source and a target, as in `((a, false), (b, true))` for an edge from a to b.

Groups are never split. If many edits have worn the saving down, start again from
`Summary.of(summary.expand())`, and add back any nodes that have no edges.

## The search and its cost
The search is greedy, so it doesn't always find the shortest summary. It first sorts groups by
MinHash sketches to bring similar ones together. Then it compares each group with up to 32 that
share a neighbor with it, until none of those merges saves anything. To trade saving for time, pass
`of` or `merge_similar` a `Search { rounds: 20, candidates: 32, seed: 0 }` with other numbers.

bench/main.stet gave these times on one core, for generated graphs of about five million edges.
The search holds the whole graph in memory, and the run peaked at 2.7 GB.

| Graph | Saving | Time |
|-|-:|-:|
| Blocks with noise (90% planted) | 90% | 13 s |
| Communities (75% planted) | 76% | 18 s |
| Web pages that copy each other's links | 59% | 49 s |
| Uniformly random | 7% | 69 s |

`has_edge` takes constant time, and `neighbors` takes time in proportion to its answer plus the
node's exceptions. An edit takes constant time unless it tips a pair of groups into its other form,
which rewrites that pair's exceptions.

## What's proved, checked and tested
**Proved,** for nodes of type Int and for calls that return:
- A new summary has exactly the edges that it was given. `expand` returns those and no others, and
  `neighbors` returns each of a node's neighbors once.
- An edit changes the named edge and no other. A refused self-loop or merge changes nothing.
- No merge or search changes any edge.
- Each node is in exactly one group.
- After every edit, merge and restore, each pair of groups is stored as a link exactly if that takes
  fewer entries than listing its edges.

**Checked on every edit or merge,** with a panic if it's ever false: the links and exceptions don't
outnumber the edges, and an accepted merge lowered their count.

**Only tested,** mostly against a slow model: the totals that `saving` reports and those checks
use, what `describe` and `misfits` return, the edges that `restore` rebuilds, that `expand` repeats
no edge, that a merge which saves an entry is accepted, and that the search ends, finds planted
groups and leaves no saving merge in a small graph. Freedom from panics isn't proved.
