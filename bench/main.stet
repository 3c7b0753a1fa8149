// Times the package on each sample graph, and checks that its summary expands to the same edges.

import graphsummary { Summary }
import random

import ./samples { Edges, Shape, sample }

fn canonical(edges: Edges) -> Edges {
  var ordered = edges.map(((a, b)) => (min(a, b), max(a, b)))
  ordered.sort()
  ordered.dedup()
  ordered
}

fn measure(shape: Shape, size: Size) {
  edges = sample(shape, size)
  started = Clock.monotonic()
  summary = Summary.of(edges)
  summarized = Clock.monotonic()
  expanded = summary.expand()
  finished = Clock.monotonic()
  if canonical(expanded) != canonical(edges) { panic("a summary expands to its graph") }

  Console.print("{shape.name}: {summary.saving()}")
  Console.print(
    "  summarized in {(summarized - started).ms()} ms, expanded in {(finished - summarized).ms()} ms"
  )
  measure_upkeep(summary)
}

// Gives one node in 20 the neighbors of another, and regroups. Then it removes those nodes, and
// adds each again like one that stayed.
fn measure_upkeep(take summary: Summary<Int>) {
  var rng = random.new(2)
  nodes = summary.nodes()
  chosen = nodes.filter(_ => rng.chance(0.05))
  for node in chosen {
    wanted = summary.neighbors(nodes[rng.below(nodes.size)]) else []
    for other in summary.neighbors(node) else [] { summary.remove_edge(node, other) }
    for other in wanted.filter(other => other != node) { summary.add_edge(node, other) }
  }

  worn = summary.saving().entries()
  started = Clock.monotonic()
  moves = summary.regroup()
  regrouped = Clock.monotonic()
  Console.print(
    "  {moves.size} moves took {worn} entries to {summary.saving().entries()}, in {(regrouped - started).ms()} ms"
  )
  for node in chosen { summary.remove_node(node) }
  Console.print("  removed {chosen.size} nodes in {(Clock.monotonic() - regrouped).ms()} ms")

  models = summary.nodes()
  adding = Clock.monotonic()
  for node in chosen {
    _ = summary.add_node_like(node, models[rng.below(models.size)])
  }

  Console.print("  added them like others in {(Clock.monotonic() - adding).ms()} ms")
}

fn main() -> u8 {
  if Env.args() is [count] and count.to_int() is some(number) and Size.of(number) is some(size) {
    for shape in Shape.all { measure(shape, size) }
    return 0
  }

  Log.line("usage: bench EDGES")
  2
}
