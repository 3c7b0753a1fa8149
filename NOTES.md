# Notes

## Open questions
None.

## Rules that must always hold
1. Expanding my summary gives exactly my current graph, whatever was edited or merged.
2. An edit changes the edge that I named and no other. A refused edit changes nothing.
3. A neighbor query gives each of the node's neighbors once, and nothing else.
4. Each pair of groups is recorded in whichever form needs fewer entries, after every single edit,
   move, addition or removal.
5. The links and exceptions never outnumber my graph's edges.
6. A merge is accepted only if it lowers the number of links and exceptions.
7. Each of my nodes is in exactly one group.
8. The saving that I'm shown counts my real edges, links and exceptions.
9. Describing my summary and restoring it gives me the same nodes, groups and edges.
10. Unless I turn the rounds off, my new summary is never longer than what I'd get by just grouping
    the twins.
11. A search for merges never splits a group that was there when I called it.
12. Moving and regrouping never change my nodes, their order or my edges.
13. A move is made exactly if it lowers the number of entries, and only the nodes that it names
    change group. A refused move changes nothing.
14. The moves that I'm shown are exactly what happened to my groups.
15. Removing a node takes away that node and its edges, and nothing else.
16. A node that I add like another starts last in order, in its model's group, with exactly its
    model's neighbors. No other edge changes, and my other nodes keep their groups and their order.
17. Adding a node like another is refused exactly if the node is already there or its model isn't. A
    refusal changes nothing.
18. Regrouping finds the people who changed role, however many others in their group fit worse.
19. Summarizing, regrouping and removing don't slow down quadratically because a large group's
    members each have edges of their own.

## Other rules
- Edges have no weight, and "fully linked" inside one group means every two different members.
- Twins stay apart if merging them saves nothing, as with two nodes that have no edges.
- If both forms of a pair take the same number of entries, it's a plain list.
- The saving counts links and exceptions only, and not the list of which node is in which group.
- An edge that's given twice, in either direction, counts once.
- Adding an edge adds any node that's new, in a group of its own. Removing one keeps its nodes.
- An edit never moves a node to another group.
- Moving a whole group to a new group is refused, since it saves nothing.
- Regrouping reports a merge as a move of the smaller group. If two destinations save as much, it
  prefers a new group, and then the larger one.
- Members of one group who changed to the same role are reported as one move. If several groups have
  that role's links, they join the largest.
- Summaries with the same description give the same moves, so saving and restoring doesn't change
  what a regrouping does.
- A node that's removed and added again is a new node: last in order, and with nothing left of its
  old group or edges.
- A node that's added like another joins its model's group even if it would take fewer entries
  alone. That isn't a merge or a move, so rules 6 and 13 don't apply.
- A node that's alone in its group, or is in no exception, is never a misfit. Of two misfits that
  tie, the one that was added first comes first.
- The same edges in the same order, with the same `Search`, give the same summary.
- A description that has a link or an exception twice, in either direction, is refused.
- Restoring keeps a description's groups as given, adds the nodes in that order, and rewrites any
  pair of groups that was described in its longer form.
