# graphsummary
This Stet package describes a large undirected graph, such as who can use which system, in far less
room than a list of its edges. The summary loses nothing, and it answers queries and takes edits
without being expanded. It also shows which nodes are alike, and which are unusual.

A summary puts similar nodes in **groups**. A **link** between two groups stands for every edge
between their members, and the **exceptions** say what the links get wrong. Each pair of groups, and
each group with itself, is recorded either as a link with some edges *missing*, or as *listed*
edges, whichever takes fewer **entries**. Each link and each exception is one entry.

## Getting started
Add this folder to your project with `stet add FOLDER local/graphsummary`. Save this program as
main.stet, and run it with `stet run main.stet`. Its comments show what it prints.

```stet
import io
import json
import local/graphsummary { Description, Summary }

fn main() {
  // Summarize who can use which system.
  var summary = Summary<Text>.of([
    ("ann", "git"), ("ann", "logs"),
    ("bo", "git"), ("bo", "logs"),
    ("cy", "git"), ("cy", "logs"),
    ("di", "ledger"), ("di", "payroll"),
    ("ed", "ledger"), ("ed", "payroll"),
  ])
  Console.print("{summary.saving()}")  // 10 edges as 2 links and 0 exceptions, saving 80.0%

  // Query it.
  Console.print("{summary.has_edge("cy", "ledger")}")  // false
  if summary.neighbors("cy") is some(systems) {
    Console.print(systems.sorted().join(", "))  // git, logs
  }

  // Edit it. Cy changes jobs, but stays in the old group for now.
  for system in ["git", "logs"] { summary.remove_edge("cy", system) }
  for system in ["ledger", "payroll"] { summary.add_edge("cy", system) }
  Console.print("{summary.saving()}")  // 10 edges as 2 links and 4 exceptions, saving 40.0%

  // Regroup it, which moves Cy to Di's group.
  for move in summary.regroup() {
    Console.print("{move.nodes.join(", ")} saved {move.entries_saved}")  // cy saved 4
  }

  // Save it, and load it again.
  io.save("access.json", json.encode(summary.describe()))
  loaded = Summary.restore(json.decode_strict<Description<Text>>(io.read("access.json")))
  if loaded.group_of("cy") is some(members) {
    Console.print(members.sorted().join(", "))  // cy, di, ed
  }
}
```

demo/main.stet is another example, which audits access. Run it from this folder with
`stet run demo/main.stet`.

## Everyday use
### Summarizing a graph
`Summary.of(edges)` summarizes a graph, and `Summary<Node>.new()` starts an empty one. A node can be
an Int, a Text or any other owned value that a Set can hold.

An edge from a node to itself fails with `SelfLoop`. For a directed graph, with loops or without,
give each node a source and a target, as in `((a, false), (b, true))` for an edge from a to b.

The search for groups is greedy, so it doesn't always find the shortest summary. To trade saving for
time, pass `of`, `merge_similar` or `regroup` a `Search { rounds: 20, candidates: 32, seed: 0 }`
with other numbers. [Bounds and timings](#bounds-and-timings) says what they do.

The search does make one promise. Two nodes are **twins** if they have exactly the same neighbors,
leaving each other aside. Put each node in a group with its twins, and count the pairs of groups
that have any edge, including a group with itself. That's the graph's **twin count**. `Summary.of`
never gives more entries than that, for any order of the edges and any `Search` with at least one
round. Nor does `merge_similar`, on a summary whose nodes are all still alone.

### Querying it
| Call | What it does |
|-|-|
| `has_edge(a, b)`, `has_node(node)` | Says whether the graph has it. |
| `nodes()`, `expand()` | Returns every node, or every edge. |
| `neighbors(node)`, `group_of(node)` | Returns nodes in no particular order, or none for an unknown node. |
| `saving()` | Counts the edges, links and exceptions, and gives the `fraction()` saved. |
| `explain(node)` | Returns a node's `missing` and `listed` neighbors, or none for an unknown node. |

`misfits(limit)` returns the nodes that fit their groups worst, which are those in the most
exceptions. But **the person with the most unusual access may not be a misfit.** Someone who's like
nobody else, such as one who holds two whole roles, may be alone in a group, and a node that's alone
is never a misfit. So if you audit access, look at the groups of one as well:

```stet
for members in summary.describe().groups {
  if members is [node] { Console.print("{node} is alone, with {summary.neighbors(node) else []}") }
}
```

### Editing it
| Call | What it does |
|-|-|
| `add_edge(a, b)`, `remove_edge(a, b)`, `add_node(node)` | Edits the graph, and returns whether it changed. |
| `remove_node(node)` | Removes a node with its edges, and returns whether it was there. |
| `add_node_like(node, model)` | Adds a node to its model's group, with the model's neighbors, and returns whether it did. |

`add_node_like` gives a newcomer the same access as a colleague. The new node comes last in order,
with exactly the neighbors that the model has now, and nothing ties the two together afterward. The
call changes nothing and returns false if the node is already there, or if the model isn't.

A model isn't its own neighbor, so the new node has no edge to it. In a group that's linked to
itself, that's a missing edge, and n nodes that are added like one model take n(n + 1)/2 of them.
If the two should be joined, follow the call with `add_edge(node, model)`.

### Regrouping it
Edits move nobody to another group, so they wear the saving down. These calls win back what they
can.

| Call | What it does |
|-|-|
| `regroup()` | Searches for moves that save entries, makes them and returns them in order. |
| `merge_similar()` | Searches for more merges, but splits no group. |
| `try_merge(a, b)` | Merges two nodes' groups, if that saves an entry. |
| `try_move(nodes, destination)` | Moves members of one group to `:group_of(node)` or `:new_group`, if that saves an entry. |

`regroup` tries whole groups, then the members of each group who changed to the same role, and then
each set of twins within a group and single nodes, with the worst misfits first. It
[may leave a node untried](#how-far-regrouping-looks). Each `Move` has its `nodes`, its
`destination` and its `entries_saved`, and passing them to `try_move` in order on the earlier
summary gives the same groups.

`try_move` changes nothing and returns false if the move saves nothing, if it names no node, an
unknown node or members of different groups, or if its destination is unknown or is their own group.

Regrouping makes only moves that each save an entry, so **it can leave a summary far longer than a
new one,** and the promise about the twin count doesn't cover it. Summarize 1,000 people with the
same 10 systems, and then give each 100 files of their own. That's 100,001 entries, and no move
saves any, since a person's files only save once they're grouped and the person is alone. A new
summary has 2,000, which is 50 times fewer.

To start again from the current graph, build a new summary. This expands every edge, and forgets the
old groups.

```stet
var fresh = Summary<Text>.new()
for node in summary.nodes() { fresh.add_node(node) }
for (a, b) in summary.expand() { fresh.add_edge(a, b) }
fresh.merge_similar()
if fresh.saving().entries() < summary.saving().entries() { summary = fresh }
```

`Summary.of(summary.expand())` is shorter, but it loses the nodes that have no edges, and the order
of the others.

### Saving and loading it
`describe()` returns the groups, links and exceptions as plain data, which `json.encode` can write.
`Summary.restore(description)` rebuilds the summary, or fails with a `BadDescription`.

**Read a saved description with `json.decode_strict`.** Plain `json.decode` skips a list whose name
is damaged, and so gives another graph.

A restored summary has the same nodes, groups and edges, and regrouping it makes the same moves. But
its nodes come back group by group, so their order can change, and with it the order of misfits that
tie.

## What's proved and what's tested
**These are proved,** for nodes of type Int and for calls that return:
- **Edges.** A new summary has exactly the edges that it was given. `expand` returns each edge once
  and nothing else, and `neighbors` does the same for a node's neighbors. An edit changes the named
  edge and no other, and no merge, move, search or regrouping changes any. A refused self-loop,
  removal, merge or move changes nothing.
- **Nodes and groups.** A new summary has just the nodes of its edges. Each node is in exactly one
  group, whose members `group_of` returns once each. `add_node`, `add_edge` and `remove_edge` keep
  every node and group, and add only the nodes that they name, each alone and last in order.
  `try_merge` joins just the two named groups, and `merge_similar` keeps every node and splits no
  group.
- **Newcomers.** `add_node_like` is accepted exactly if the model is there and the node isn't, and a
  refusal changes nothing. The new node is last in order, in its model's group, with exactly the
  model's neighbors. The other nodes keep their order, their groups and their edges to each other.
- **Removal.** `remove_node` takes away the node and its edges. The other nodes keep their order,
  their groups and their edges to each other.
- **Size.** Each pair of groups is stored as a link exactly if that takes fewer entries than listing
  its edges. `saving` reports the real numbers: the edges that `expand` returns, and the links and
  exceptions that `describe` does. The links and exceptions never outnumber the edges.
- **Merges.** `try_merge` accepts a merge exactly if it lowers the number of entries. Every merge
  that a search makes lowers it too.
- **Moves.** `try_move` moves members of one group to another, or to a new one, exactly if that
  lowers the number of entries. Nobody else changes group, and the nodes keep their order.
- **Regrouping.** `regroup` keeps the nodes and their order, and the groups afterward are exactly
  what its moves make of the earlier ones. Each move reports a saving above 0, and those add up to
  the entries that were saved. If it returns no moves, nothing has changed.
- **Ending.** `of`, `merge_similar`, `regroup` and `restore` never loop forever.
- **Saving and loading.** `describe` returns a valid description with the summary's nodes, groups,
  links and edges. `restore` accepts exactly the valid descriptions, even those with a pair in its
  longer form. So a round trip is never refused, and loses no node, group or edge. It can change the
  order of the nodes, which come back group by group. meaning.stet says what a description means,
  and which are valid.
- **Misfits.** `misfits` returns the nodes that are in the most exceptions, worst first and with
  their true counts, up to the limit. It leaves out any node that's alone in its group, however many
  exceptions that has. `explain` returns each of a node's missing and listed neighbors once, and
  nothing else.

**Where the proofs stop.**
- They don't show that `of`, `merge_similar` or `regroup` finds anything to save.
- They don't show how long a call takes, or that it can't panic. Indexes and arithmetic are checked
  at run time.
- Your nodes are turned into numbers, and that step is only proved for Int, and for Text in the
  calls that the demo makes. The code in core/ works on the numbers, so it's the same for every
  type.
- The round trip is proved as far as the `Description`, and not through JSON.

**These are only tested:**
- A new summary is no longer than the twin count. That's tried on drawn graphs with overlapping
  roles and with hubs, and on every graph of five nodes.
- The search finds planted groups, leaves no saving merge if it has a candidate for every node and
  gives the same groups for the same seed.
- Its work stays in proportion to the edges, on graphs that are built to slow it down. Those include
  large groups whose members have drawn folders, files and contacts of their own.
- `regroup` finds those who changed role, however many others fit worse. It leaves no saving move if
  it has a candidate for every node, and gives the same moves for the same description and settings.
- Each of its moves, made by hand, saves just what was reported. That `try_move` accepts each one is
  checked on every call.
- The work of `regroup` follows the nodes and entries, and that of `remove_node` doesn't follow the
  size of the group, also where the members have edges of their own.
- `add_node_like` takes no pass over the linked groups' members, its own group or the graph.
- A description comes back from JSON, its lists are in the right order, and a refusal gives the
  right `BadDescription`.
- The share that `fraction()` works out from the totals is right, and so are the messages.

## Bounds and timings
### How far the search for merges looks
`of` and `merge_similar` first sort the groups by MinHash sketches, `rounds` times, to bring similar
ones together. They group the twins as they go. Then they compare each group with up to `candidates`
others that share a neighbor with it, until none of those merges saves anything or they have done
the work of `candidates` passes over the graph.

If `candidates` is at least the number of nodes, no merge that would save an entry is left. With no
rounds and no candidates, nothing is merged.

### How far regrouping looks
- **Destinations.** Each group, set of twins or node is tried against a new group and up to
  `candidates` others, and in the first `rounds` passes, against one more that's found by a sketch.
- **Passes.** It makes at most `rounds + candidates`, and stops at one that finds nothing. The first
  looks at every group. After one that saves under 1% of the entries, the next looks only at the
  groups that it changed.
- **Members.** Trying a member reads all of its group's links. So **a node can be left untried if
  its group has more links than the average member has exceptions,** once those who fit worse have
  used up the group's share of the work. In any other group, a pass tries every member.

That last bound doesn't apply to someone who changed role: a member who has most of each group that
one other group is linked to, and under half of any other group that has a link. Edges to things
that are in no link, such as a home folder, don't count. Those members are always tried against that
role's group, however many others fit worse.

If `candidates` is at least the number of nodes, all the bounds are lifted, and no move of a group,
a set of twins or a single node that would save an entry is left.

### What each call costs
`has_edge` and an edit take constant time. The calls below take longer.

| Call | Its time is in proportion to |
|-|-|
| `neighbors` | Its answer, and the node's exceptions. |
| `explain` | The node's exceptions. |
| `add_node_like` | The model's exceptions and its group's links, however many edges those links stand for. |
| `remove_node` | The node's exceptions, its group's links and the exceptions of the group's average member. It doesn't depend on the size of the group, even if the other members have edges of their own. |
| `try_move` | The nodes, their exceptions, their group's links and the exceptions of its average member. An accepted move to another group adds the cost of a merge. |
| `regroup` | The nodes and entries, times `candidates`, in each pass. With a candidate for every node, a pass may compare each set of twins with every group. |

An edit, an addition, a removal, a merge or a move can also tip a pair of groups into its other
form, and then it rewrites all of that pair's exceptions. Apart from that, none of them expands a
link.

The search holds the whole graph in memory. `regroup` searches a copy of the summary, so it needs
that much memory again while it runs.

A removed node's value and edges are freed, but its number is never used again. That holds about 230
bytes for as long as the summary lives, and calls that visit every node still step over it.
`Summary.restore(summary.describe())` frees those.

### Measured times
bench/main.stet gave these times for a new summary on one core, for generated graphs of about five
million edges. Memory peaked at 2.5 GB, or 3.2 GB with a regrouping.

| Graph | Saving | Time |
|-|-:|-:|
| Blocks with noise (90% planted) | 90% | 17 s |
| Communities (75% planted) | 76% | 20 s |
| Web pages that copy each other's links | 59% | 50 s |
| Uniformly random | 7% | 69 s |

One node in 20 then changed its neighbors. Regrouping took about a third as long as a new summary on
the blocks and communities, twice as long on the web pages, and almost three times as long on the
random graph. A removal averaged under 60 µs.

`add_node_like` averaged under 30 µs there, at two million edges. It took under 1 µs beside one link
to 100,000 nodes, and 18 ms in a group with 100,000 links.

In test/staff.stet, a role has 200,000 people who each have a home folder. Regrouping took 4 s after
40,000 of them changed role, and removing them all took half a second.
