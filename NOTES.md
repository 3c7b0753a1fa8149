# Notes

## Open questions
None.

## Rules that must always hold
1. Expanding my summary gives exactly my current graph, whatever was edited, merged or moved. Moving
   and regrouping never change my nodes, their order or my edges.
2. An edit changes the edge that I named and no other. A refused edit changes nothing.
3. A neighbor query gives each of the node's neighbors once, and nothing else.
4. Each pair of groups is recorded in whichever form needs fewer entries, after every single edit,
   move, addition or removal. So the links and exceptions never outnumber my graph's edges.
5. A merge is accepted only if it lowers the number of entries, and a move exactly if it does. Only
   the nodes that a move names change group, and a refused move changes nothing.
6. Each of my nodes is in exactly one group.
7. The saving that I'm shown counts my real edges, links and exceptions.
8. Describing my summary and restoring it gives me the same nodes, groups and edges.
9. Unless I turn the rounds off, my new summary is never longer than what I'd get by just grouping
   the twins.
10. A search for merges never splits a group that was there when I called it.
11. The moves that I'm shown are exactly what happened to my groups.
12. Removing a node takes away that node and its edges, and nothing else.
13. A node that I add like another starts last in order, in its model's group, with exactly its
    model's neighbors. No other edge changes, and my other nodes keep their groups and their order.
    It's refused exactly if the node is already there or its model isn't, and then nothing changes.
14. Regrouping finds the people who changed role, however many others in their group fit worse.
15. Summarizing, regrouping and removing don't slow down quadratically because a large group's
    members each have edges of their own.

## Other rules
- Edges have no weight, and "fully linked" inside one group means every two different members.
- An edge that's given twice, in either direction, counts once. A description that has a link or an
  exception twice, in either direction, is refused.
- The saving counts links and exceptions only, and not the list of which node is in which group.
- Twins stay apart if merging them saves nothing, as with two nodes that have no edges.
- Moving a whole group to a new group is refused, since it saves nothing.
- Regrouping reports a merge as a move of the smaller group. If two destinations save as much, it
  prefers a new group, and then the larger one.
- Members of one group who changed to the same role are reported as one move. If several groups have
  that role's links, they join the largest.
- A node that's removed and added again is a new node: last in order, and with nothing left of its
  old group or edges.
- A node that's added like another joins its model's group even if it would take fewer entries
  alone. That isn't a merge or a move, so rule 5 doesn't apply.
- A node that's in no exception is never a misfit. Of two misfits that tie, the one that comes first
  in `nodes()` comes first.
- The same edges in the same order, with the same `Search`, give the same summary.
- Restoring keeps a description's groups as given, adds the nodes in that order, and rewrites any
  pair of groups that was described in its longer form.
