# Reviews

## 2027-01-08, at 8d95cc2
I found no lost edge, wrong answer or panic. Both bugs are in `regroup`, on large groups whose
members each have an edge of their own. Times are from optimized builds on a shared machine, and
settings are the default ones. Ranges leave out their upper end.

Both start from **staff(n)**, which is two roles of n people who each have a home folder:

```stet
var edges = List<(Int, Int)>()
for p in 0..2 * n {
  for k in 1..=10 { edges.push((p, -k - 10 * (p / n))) }
  edges.push((p, 10_000_000 + p))
}

var summary = Summary.of(edges)  // 2 links and 2n exceptions
```

To **change p's role**, call `remove_edge(p, -k)` and `add_edge(p, -k - 10)` for each k in `1..=10`.

### Bug 1: regrouping takes minutes after many people change role
- **Input.** Take staff(200,000), which has 4.4 million edges. Change the role of each p in
  `0..n / 5`, and call `regroup()`.
- **Right answer.** 400,002 entries, in seconds. One `try_move` of those people gives that in 0.3 s.
  Regrouping is meant to be the cure that doesn't expand everything and start again, yet that gives
  it in 20 s. Without the home folders, `regroup` takes 1 s.
- **What it did.** It took 140 s, and stopped at 582,422 entries with 9,121 of the 40,000 people
  still in their old group. A second call moved those in another 54 s. Until it reaches its limit
  on passes, twice the people take four times as long:

| n | `regroup()` | `Summary.of(summary.expand())` |
|-:|-:|-:|
| 10,000 | 0.6 s | 0.7 s |
| 25,000 | 3.3 s | 2.1 s |
| 50,000 | 12 s | 4.8 s |
| 100,000 | 47 s | 11 s |

### Bug 2: regrouping finds none of those who changed role, if 500 others fit worse
- **Input.** Take staff(20,000). For each p in `0..500` and k in `0..25`, add the edge
  `(p, n + 25 * p + k)`. Change the role of each p in `1000..1100`, and call `regroup()`.
- **Right answer.** Those 100 people move to the second role, which takes 54,502 entries to 52,502.
  Each has exactly that role's systems, and `try_move([1000], :group_of(20_000))` alone saves 20.
  README.md says that `regroup` tries single nodes and finds those who changed role. The owner let
  it bound its work, but the bounds that README.md gives are on destinations and passes, and none
  of them leaves a node untried.
- **What it did.** It returned no moves in 0.2 s, just as it does for a summary that's up to date.
  So did a second call, `seed: 1` and `rounds: 100`. It finds all 100 with `candidates: 64`, or if
  only 100 people have the extra edges.

### For the owner to decide
README.md allows each of these, but they could hurt a user.
- **Regrouping can stop for good at no saving.** Summarize the edges `(2i + 1, 2i + 2)` for i in
  `0..50_000`, and then join the new node 0 to every node. `regroup()` puts 0 in a group with one
  other node, which leaves 149,999 entries for 150,000 edges. Neither another `regroup()` nor
  `merge_similar()` then saves any. A new summary takes 50,001. The promise about the twin count
  doesn't cover regrouping. Should it?
- **Additions and removals can tip a pair at every call.** You accepted that cost for edge edits.
  Summarize n people with the same 10 systems, and then give one more system to the even ones and
  the last. With n = 100,000, adding 10,000 nodes like 1 and 0 in turn took 89 s. With n = 40,000,
  removing the people in order took 30 s, against 2 s for 10,000.
- **Emptying a group takes quadratic time if its members have edges of their own.** Removing one
  role of staff(100,000) took 13 s.
- **Regrouping can take far longer than README.md's samples suggest.** Give each of 160,000 people
  each of 20 systems with a chance of a half. `Summary.of` took 9 s, and `regroup()` straight after
  it took 97 s, though it did save another fifth of the entries.
- **Newcomers to a group that's linked to itself** do take n(n + 1)/2 missing edges: 4.5 million for
  3,000 in a group of 10,000. `regroup()` brought that back to 2 entries in 4 s.

### What I tried
- 40,000 drawn graphs of up to 71 nodes, each with 60 mixed edits, additions, removals, moves,
  searches and restores into any grouping, against a plain set of edges. That checked the twin count,
  that a full search or regrouping leaves no saving merge or move, replaying the moves by hand, and
  the extreme seeds and `candidates`. All held.
- 24 shapes at two sizes, comparing times and savings. They included cliques, crowns, nested and
  half-full blocks, grids, trees, wheels and power laws.
- Text, optional, tuple, byte, variant and record nodes and the extreme Ints, from a separate
  project and through JSON. Also JSON that was cut short, doubled or misnamed, and a round trip of
  two million nodes. All were kept or refused as README.md says.
