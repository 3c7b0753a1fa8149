# Reviews
Bugs 1 to 3 below have been fixed, and the owner has settled both reviews' questions. README.md says
what holds today.

## 2027-01-08, at 8d95cc2
I found no lost edge, wrong answer or panic. Both bugs are in `regroup`, on large groups whose
members each have an edge of their own. Times are from optimized builds on a shared machine, and
settings are the default ones. Ranges leave out their upper end.

Both start from **staff(n)**, which is two roles of n people who each have a home folder:

```stet
var edges = List<(Int, Int)>()
for p in 0..2 * n {
  for k in 1..=10 { edges.push((p, -k - 10 * (p / n))) }
  edges.push((p, 10_000_000 + p))
}

var summary = Summary.of(edges)  // 2 links and 2n exceptions
```

To **change p's role**, call `remove_edge(p, -k)` and `add_edge(p, -k - 10)` for each k in `1..=10`.

### Bug 1: regrouping takes minutes after many people change role
- **Input.** Take staff(200,000), which has 4.4 million edges. Change the role of each p in
  `0..n / 5`, and call `regroup()`.
- **Right answer.** 400,002 entries, in seconds. One `try_move` of those people gives that in 0.3 s.
  Regrouping is meant to be the cure that doesn't expand everything and start again, yet that gives
  it in 20 s. Without the home folders, `regroup` takes 1 s.
- **What it did.** It took 140 s, and stopped at 582,422 entries with 9,121 of the 40,000 people
  still in their old group. A second call moved those in another 54 s. Until it reaches its limit
  on passes, twice the people take four times as long:

| n | `regroup()` | `Summary.of(summary.expand())` |
|-:|-:|-:|
| 10,000 | 0.6 s | 0.7 s |
| 25,000 | 3.3 s | 2.1 s |
| 50,000 | 12 s | 4.8 s |
| 100,000 | 47 s | 11 s |

### Bug 2: regrouping finds none of those who changed role, if 500 others fit worse
- **Input.** Take staff(20,000). For each p in `0..500` and k in `0..25`, add the edge
  `(p, n + 25 * p + k)`. Change the role of each p in `1000..1100`, and call `regroup()`.
- **Right answer.** Those 100 people move to the second role, which takes 54,502 entries to 52,502.
  Each has exactly that role's systems, and `try_move([1000], :group_of(20_000))` alone saves 20.
  README.md says that `regroup` tries single nodes and finds those who changed role. The owner let
  it bound its work, but the bounds that README.md gives are on destinations and passes, and none
  of them leaves a node untried.
- **What it did.** It returned no moves in 0.2 s, just as it does for a summary that's up to date.
  So did a second call, `seed: 1` and `rounds: 100`. It finds all 100 with `candidates: 64`, or if
  only 100 people have the extra edges.

### For the owner to decide
README.md allows each of these, but they could hurt a user.
- **Regrouping can stop for good at no saving.** Summarize the edges `(2i + 1, 2i + 2)` for i in
  `0..50_000`, and then join the new node 0 to every node. `regroup()` puts 0 in a group with one
  other node, which leaves 149,999 entries for 150,000 edges. Neither another `regroup()` nor
  `merge_similar()` then saves any. A new summary takes 50,001. The promise about the twin count
  doesn't cover regrouping. Should it?
- **Additions and removals can tip a pair at every call.** You accepted that cost for edge edits.
  Summarize n people with the same 10 systems, and then give one more system to the even ones and
  the last. With n = 100,000, adding 10,000 nodes like 1 and 0 in turn took 89 s. With n = 40,000,
  removing the people in order took 30 s, against 2 s for 10,000.
- **Emptying a group takes quadratic time if its members have edges of their own.** Removing one
  role of staff(100,000) took 13 s.
- **Regrouping can take far longer than README.md's samples suggest.** Give each of 160,000 people
  each of 20 systems with a chance of a half. `Summary.of` took 9 s, and `regroup()` straight after
  it took 97 s, though it did save another fifth of the entries.
- **Newcomers to a group that's linked to itself** do take n(n + 1)/2 missing edges: 4.5 million for
  3,000 in a group of 10,000. `regroup()` brought that back to 2 entries in 4 s.

### What I tried
- 40,000 drawn graphs of up to 71 nodes, each with 60 mixed edits, additions, removals, moves,
  searches and restores into any grouping, against a plain set of edges. That checked the twin count,
  that a full search or regrouping leaves no saving merge or move, replaying the moves by hand, and
  the extreme seeds and `candidates`. All held.
- 24 shapes at two sizes, comparing times and savings. They included cliques, crowns, nested and
  half-full blocks, grids, trees, wheels and power laws.
- Text, optional, tuple, byte, variant and record nodes and the extreme Ints, from a separate
  project and through JSON. Also JSON that was cut short, doubled or misnamed, and a round trip of
  two million nodes. All were kept or refused as README.md says.

## 2027-01-08, a second look, at d91a0a7
I found one new bug, in the time that `Summary.of` takes, and again no lost edge, wrong answer or
panic. Times are from optimized builds, with up to four running at once. Ranges leave out their
upper end, and settings are the default ones unless they're given.

### Bug 3: a new summary takes quadratic time on two departments that share a system
- **Input.** Everyone has one shared system, their department's system and five drawn contacts.

  ```stet
  var edges = List<(Int, Int)>(), rng = random.new(1)
  for p in 0..n {
    edges.extend([(p, -1), (p, -2 - p % 2)])
    for _ in 0..5 { edges.push((p, (p + 1 + rng.below(n - 1)) % n)) }
  }

  summary = Summary.of(edges)
  ```

  For a smaller case, give each person the home folder `(p, 10_000_000 + p)` in place of the
  contacts, and pass `Search { rounds: 1 }`.
- **Right answer.** The same saving, in time that's in proportion to the edges. The owner asked for
  that in the ticket on twins (f1fd34f). README.md lists it as tested, bounds the comparisons by the
  work of 32 passes, and gives 69 s for its slowest graph of five million edges.
- **What it did.** With contacts, 4.5 million edges took almost nine minutes, against 40 s with
  `candidates: 0`, which saves 20% and not 22%. With home folders, 480,000 edges took seven minutes
  in one round, and 3 s in the default 20, for the same 240,002 entries. So turning the rounds down
  to save time made it 130 times slower. `rounds: 0` is as slow at n = 40,000.

| n | Contacts | Home folders, 1 round | Home folders, 20 rounds |
|-:|-:|-:|-:|
| 20,000 | | 2.5 s | 0.3 s |
| 40,000 | 6 s | 11 s | 0.7 s |
| 80,000 | 16 s | 73 s | 1.5 s |
| 160,000 | 45 s | 428 s | 3.3 s |
| 320,000 | 129 s | | |
| 640,000 | 520 s | | |

### Another input for bug 1
It doesn't need home folders, or anyone to change role. Summarize the edges `(p, -1)` for p in
`0..160_000`. Give each team of four three systems, by adding `(p, -2 - k - 3 * (p / 4))` for k in
`0..3`. `regroup()` took 86 s and stopped at 106,727 entries, where a new summary takes 80,000 in 3
s. With 40,000 people it took 7 s. I haven't shown that the cause is the same, so try both after a
fix.

### For the owner to decide
README.md or NOTES.md allows each of these, but they could hurt a user.
- **Ordinary edits can leave a summary 50 times too long, for good.** Summarize 1,000 people with
  the same 10 systems, and then give each 100 files of their own. That's 100,001 entries, where a
  new summary takes 2,000. Neither `regroup` nor `merge_similar` saves any, nor does `regroup` with
  a candidate for every node. This bears on the first review's question about the twin count.
- **The person with the most unusual access may not be a misfit.** Take two roles of 100 people,
  each with 10 systems. Person 0 also has all of the other role's systems, and person 1 has just one
  of them. In a new summary, `misfits` names 1 and not 0, who is alone in a group. If the extra
  access comes by edits, 0 is the worst misfit until `regroup` moves it out. Someone who audits
  access by `misfits`, as the demo does, would miss it. Should there be a way to list such lone
  nodes?
- **Saving and restoring forgets who was added last.** Summarize (1, 7), (1, 8), (2, 7) and (2, 8),
  and add 3 like 1. `nodes()` is 1, 7, 8, 2, 3, and after a round trip it's 1, 2, 3, 7, 8.

### What I tried
- 3,000 drawn graphs of up to 714 nodes, which is large enough for the search's bounds to apply.
  Each kept the twin count with 1 to 20 rounds, also after removals. After up to 200 mixed calls,
  each matched a plain set of edges, and gave the same description and moves once it was restored.
- The regrouping ticket's case 5 in 100 orders and seeds, and its case 6 in 200 draws. All held, and
  the worst was 0.11% longer than a new summary.
- The times of `of`, `merge_similar` and `regroup` on 480 drawn mixes of hubs, rings, matchings and
  half-full blocks, which led to bug 3. Also dense random graphs, and 13
  ways of wearing a summary down at two sizes.
- Four planted shapes with up to 5% of their edges left out. None was even 1% longer than planted.
- README.md's samples from a separate project, the demo, and Decimal, Duration and Frozen nodes. All
  did as README.md says. Floats and Sets are refused as nodes when the caller is compiled.
