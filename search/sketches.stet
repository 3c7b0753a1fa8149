// Finds merges by sorting groups by MinHash sketches of their dense partners. That brings similar
// groups together even where all their partners are hubs, and too many groups share each one for
// them all to be compared.

import random { Rng }
import splitmix

import ../core/graph { Graph }
import ../core/pairs { Id }
import ./twins { Twins }

const hash_count = 16

// The number of groups after it, in sorted order, that each group is compared with.
const window = 16

// A stricter start would merge only the exact twins on both sides of a block. That strands the two
// ends of a missing edge, since neither then saves an entry by joining its side.
const first_threshold = 0.5

// The number of rounds for which twins wait to be grouped. One round can miss a node that's nearly
// their twin, but a round is slower while they wait.
const waiting_rounds = 3

// Two sketches agree at each position with a probability of their partners' Jaccard similarity.
type Sketch { group: Id, minima: [u32; hash_count] }

// Each round asks for less similarity than the last, so that a group's best matches come first.
// If there's any round, lone nodes end up in no more entries than grouping their twins would take.
pub fn merge_by_sketches(edit graph: Graph, rounds: Size, edit rng: Rng) {
  claim graph.has_only_merged(old graph)

  if rounds == 0 { return }
  var twins = Twins.of(graph)
  for round in 0..rounds {
    threshold = first_threshold * F64(rounds - round) / F64(rounds)
    merge_round(edit graph, edit twins, threshold, rng.next())
    if round + 1 == min(rounds, waiting_rounds) { twins.merge_all(edit graph) }
  }
}

// Makes the merges that save an entry for at least this share of both groups' dense partners.
fn merge_round(edit graph: Graph, edit twins: Twins, threshold: F64, salt: u64) {
  claim graph.has_only_merged(old graph)

  var sketches = List<Sketch>(), partner_counts = List.filled(graph.encoding.node_count(), 0)
  for group in twins.without_followers(graph.groups()) {
    partners = graph.dense_partners(group)
    sketches.push(Sketch.of(group, partners, salt) else continue)

    // A set of twins counts as one partner, as it does in a merge's saving.
    partner_counts[group] = twins.without_followers(partners).size
  }

  sketches.sort_by(sketch => sketch.minima[..])
  for (first, second) in similar_pairs(sketches, threshold) {
    (sketch, other) = (sketches[first], sketches[second])
    (g, h) = (graph.successor(sketch.group), graph.successor(other.group))
    wanted = threshold * F64(max(partner_counts[sketch.group], partner_counts[other.group]))
    if g != h and twins.merge_saving(graph, g, h) is some(saving) and F64(saving) >= wanted {
      twins.try_merge(edit graph, g, h)
    }
  }
}

// Pairs the position of each sketch with that of its closest successor, in the order to merge them.
//
// Pairs that lead to the same last sketch make a run. Each run is finished before the next starts,
// so that one side of a block is whole before the other merges. Within a run, groups merge in twos,
// then in fours. If one grew by a node at a time, a pair could change form at every step, and have
// all of its exceptions rewritten each time.
fn similar_pairs(sketches: [Sketch], threshold: F64) -> List<(Int, Int)> {
  var pairs = List<(Int, Int)>(), run_ends = List.filled_by(sketches.size, at => at)
  for at, sketch in reverse sketches {
    offset = sketch.closest(sketches[at + 1..].first_items(window), threshold) else continue
    next = at + 1 + offset
    pairs.push((at, next))
    run_ends[at] = run_ends[next]
  }

  // The XOR of two positions is below 2^k if they're in the same aligned block of 2^k.
  pairs.sort_by(((first, second)) => (run_ends[first], first ^ second))
  pairs
}

// Returns none for a group with no dense partner, since no merge with it can save anything.
fn Sketch.of(group: Id, dense_partners: [Id], salt: u64) -> Sketch? {
  if dense_partners.is_empty() { return none }
  Sketch { group, minima: min_hashes(dense_partners, salt) }
}

simd fn min_hashes(ids: [Id], salt: u64) -> [u32; hash_count] {
  var minima = [u32.max_value(); hash_count]
  for id in ids {
    // The two halves of one hash make all the others, as in double hashing.
    hash = splitmix.mix(salt +% u64(id))
    (start, step) = (u32.wrap(hash), u32(hash >> 32))
    for k in 0..hash_count { minima[k] = min(minima[k], start +% u32(k) *% step) }
  }

  minima
}

// Returns the position of the most similar of the others, unless even that is below the threshold.
fn Sketch.closest(self, others: [Sketch], threshold: F64) -> Int? {
  best = try others.find_min_by(other => -@agreements(other))
  if F64(@agreements(others[best])) >= threshold * F64(hash_count) { best } else { none }
}

fn Sketch.agreements(self, other: Sketch) -> Int {
  var count = 0
  for k in 0..hash_count { count += Int(@minima[k] == other.minima[k]) }
  count
}

// Every group's sketch in order, for finding the group that some nodes are most like.
pub type SketchIndex { salt: u64, sketches: List<Sketch> }

pub fn SketchIndex.of(graph: Graph, salt: u64) -> SketchIndex {
  groups = graph.groups()
  var sketches = groups.filter_map(group => Sketch.of(group, graph.dense_partners(group), salt))
  sketches.sort_by(sketch => sketch.minima[..])
  SketchIndex { salt, sketches }
}

// Returns a group other than this one whose dense partners are like these, if it finds any.
pub fn SketchIndex.most_like(self, partners: [Id], group: Id) -> Id? {
  wanted = Sketch { group, minima: min_hashes(partners, @salt) }
  at = @sketches.partition_point(sketch => sketch.minima[..] < wanted.minima[..])
  near = @sketches[..at].last_items(window) + @sketches[at..].first_items(window)
  others = near.filter(sketch => sketch.group != group)
  others[try wanted.closest(others, first_threshold)].group
}
