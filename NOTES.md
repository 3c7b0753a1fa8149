# Notes

## Open questions
- **Are edges directed?** The spec doesn't say. Here they have no direction and no weight.
- **May a node link to itself?** Here it may not. Such an edge is refused, and never dropped
  silently, so "fully linked" inside one group means every two different members.
- **Does "whenever that shortens the description" ask for every pair of groups to be tried?** That
  takes quadratic time, which a large graph can't afford, so only likely pairs are tried.

## Rules that must always hold
1. Expanding my summary gives exactly my current graph, whatever was edited or merged.
2. An edit changes the edge that I named and no other. A refused edit changes nothing.
3. A neighbor query gives each of the node's neighbors once, and nothing else.
4. Each pair of groups is recorded in whichever form needs fewer entries.
5. The links and exceptions never outnumber my graph's edges.
6. A merge is accepted only if it lowers the number of links and exceptions.
7. Each of my nodes is in exactly one group.
