import random

test "the partners with enough edges are found, as counts rise, fall and move" (seed: Int) {
  var rng = random.new(seed), tally = Tally()
  groups: List<Id> = [0, 1, 2, 3, 4]
  for _ in groups { tally.add_group() }

  // These are at each power of two, and to either side of it.
  counts = List.filled_by(3 * 36, at => (1 << (at / 3)) + at % 3 - 1)
  for _ in 0..40 {
    (g, h) = (Id(rng.below(5)), Id(rng.below(5)))
    match rng.below(8) {
      0 if g != h => tally.merge(g, h)
      1 => _ = tally.remove_all(g)
      else => tally.add(g, h, counts[rng.below(counts.size)] - tally.get(g, h))
    }

    for least in counts[1..] {
      expect tally.partners_with(h, least).sorted()
        == groups.filter(other => tally.get(h, other) >= least)
    }
  }

  // Nothing is kept for a pair that has lost its edges.
  for group in groups { _ = tally.remove_all(group) }
  expect tally.tiers == Tiers()
}
