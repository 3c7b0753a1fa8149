// Graphs of several shapes, each with about as many edges as it's asked for.

import random { Rng }

pub type Shape = blocks | cliques | copying | profiles | star | uniform

pub type Edges = List<(Int, Int)>

// The edges are shuffled, so that their order gives nothing away.
pub fn sample(shape: Shape, size: Size) -> Edges {
  var rng = random.new(1)
  var edges = match shape {
    :blocks => blocks(size, edit rng)
    :cliques => cliques(size, edit rng)
    :copying => copying(size, edit rng)
    :profiles => profiles(size, edit rng)
    :star => List.filled_by(size, leaf => (-1, leaf))
    :uniform => uniform(size, size / 10 + 2, edit rng)
  }

  edges.retain(((a, b)) => a != b)
  rng.shuffle(edit edges)
  edges
}

// Groups of 20, each linked to about four others. One edge in 20 is missing, and as many are stray,
// so the planted groups save about 90%.
fn blocks(size: Size, edit rng: Rng) -> Edges {
  groups = size / 800 + 2
  var edges = uniform(size / 20, groups * 20, edit rng)
  for link in 0..groups * 2 {
    first = link / 2
    second = (first + 1 + rng.below(groups - 1)) % groups
    for at in 0..400 {
      if rng.chance(0.95) { edges.push((first * 20 + at / 20, second * 20 + at % 20)) }
    }
  }

  edges
}

// Communities of 50 that have 80% of their edges, so the planted groups save about 75%.
fn cliques(size: Size, edit rng: Rng) -> Edges {
  var edges = Edges()
  for a in 0..size / 1000 * 50 {
    for b in a - a % 50..a {
      if rng.chance(0.8) { edges.push((a, b)) }
    }
  }

  edges
}

// A model of the web, in which each new page copies most of an older page's ten links.
fn copying(size: Size, edit rng: Rng) -> Edges {
  var edges = List.filled_by(10, at => (0, at))
  for page in 1..size / 10 {
    original = rng.below(page)
    for at in 0..10 {
      edges.push(
        (page, if rng.chance(0.9) { edges[original * 10 + at].1 } else { rng.below(page) })
      )
    }
  }

  edges
}

// Sets of ten twins, each linked to about ten of the same 100 hubs. Those sets save 90%, but
// sharing a neighbor is no clue to them.
fn profiles(size: Size, edit rng: Rng) -> Edges {
  var edges = Edges()
  for choice in 0..size / 10 {
    hub = -1 - rng.below(100)
    for twin in 0..10 { edges.push((choice / 10 * 10 + twin, hub)) }
  }

  edges
}

fn uniform(size: Size, nodes: Int, edit rng: Rng) -> Edges {
  List.filled_by(size, _ => (rng.below(nodes), rng.below(nodes)))
}
