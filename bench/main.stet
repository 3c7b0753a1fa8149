// Times the package on each sample graph, and checks that its summary expands to the same edges.

import graphsummary { Summary }

import ./samples { Edges, Shape, sample }

fn canonical(edges: Edges) -> Edges {
  var ordered = edges.map(((a, b)) => (min(a, b), max(a, b)))
  ordered.sort()
  ordered.dedup()
  ordered
}

fn measure(shape: Shape, size: Size) {
  edges = sample(shape, size)
  started = Clock.monotonic()
  summary = Summary.of(edges)
  summarized = Clock.monotonic()
  expanded = summary.expand()
  finished = Clock.monotonic()
  if canonical(expanded) != canonical(edges) { panic("a summary expands to its graph") }

  Console.print("{shape.name}: {summary.saving()}")
  Console.print(
    "  summarized in {(summarized - started).ms()} ms, expanded in {(finished - summarized).ms()} ms"
  )
}

fn main() -> u8 {
  if Env.args() is [count] and count.to_int() is some(number) and Size.of(number) is some(size) {
    for shape in Shape.all { measure(shape, size) }
    return 0
  }

  Log.line("usage: bench EDGES")
  2
}
