// Finds merges by comparing each group with those that share a dense partner with it. No other
// merge can save an entry, so this misses none if `candidates` is at least the number of groups.

import random { Rng }

import ../core/graph { Graph }
import ../core/pairs { Id }

// Compares each group with up to `candidates` others, and merges until none of those saves an entry
// or it has done the work of `candidates` passes over the whole graph. It needs that bound because
// each merge may lead to just one more, and a hub beside them is read again every time.
pub fn merge_nearby(edit graph: Graph, candidates: Size, edit rng: Rng) {
  claim graph.has_only_merged(old graph)

  var partners = List.filled(graph.encoding.node_count(), List<Id>())
  var pending = graph.groups()
  var budget = min(candidates, pending.size) * work_of_pass(graph, pending)
  while not pending.is_empty() and budget > 0 {
    budget -= work_of_pass(graph, pending)
    for group in pending { partners[group] = graph.dense_partners(group) }
    var merged = List<Id>()
    for group in pending {
      if not graph.has_group(group) { continue }
      others = groups_sharing(graph, partners, group, partners[group], candidates, edit rng)
      if best_match(graph, group, others) is some(best) and graph.try_merge(group, best) {
        merged.push(group)
      }
    }

    for group in successors(graph, merged) {
      keep_growing(edit graph, partners, group, candidates, edit rng)
    }

    pending = affected_groups(graph, merged)
  }
}

// A pass reads each of its groups, and all of their partners.
fn work_of_pass(graph: Graph, groups: [Id]) -> Int {
  groups.size + groups.sum(group => graph.partner_count(group))
}

// Many groups may each save an entry by joining this one, and none by joining each other. Taking
// one of them in each pass would be too slow, so this offers it twice as many groups each time,
// for as long as it takes one in every `candidates`.
fn keep_growing(
  edit graph: Graph,
  partners: [List<Id>],
  group: Id,
  candidates: Size,
  edit rng: Rng,
) {
  claim graph.has_only_merged(old graph)

  var wanted = 1
  while wanted < partners.size {
    offered = wanted * candidates
    var others =
      groups_sharing(graph, partners, group, partners[group], offered, edit rng).into_list()

    // A regular order could tip one of the group's pairs into its other form at every merge.
    rng.shuffle(edit others)
    var taken = 0
    for other in others {
      (g, h) = (graph.successor(group), graph.successor(other))
      if g != h and graph.try_merge(g, h) { taken += 1 }
    }

    if taken < wanted or offered >= partners.size { return }
    wanted *= 2
  }
}

// Returns up to `most` groups other than this one that have one of the `wanted` partners. Rare
// partners come first, since sharing a hub says little.
pub fn groups_sharing(
  graph: Graph,
  partners: [List<Id>],
  group: Id,
  wanted: [Id],
  most: Size,
  edit rng: Rng,
) -> Set<Id> {
  claim not result.has(group)

  var found = Set<Id>()
  for partner in wanted.sorted_by(partner => partners[partner].size) {
    sharers = partners[partner]
    if sharers.is_empty() { continue }

    // A random start keeps all of a hub's partners from being offered the same few candidates.
    start = rng.below(sharers.size)
    for step in 0..min(sharers.size, most + 1) {
      if found.size == most { return found }

      // The list may name a group that has since been merged into another.
      other = graph.successor(sharers[(start + step) % sharers.size])
      if other != group { found.add(other) }
    }
  }

  found
}

fn best_match(graph: Graph, group: Id, others: Set<Id>) -> Id? {
  proved require not others.has(group)
  claim if result is some(other) { others.has(other) }

  var best: Id? = none, best_saving = 0
  for other in others {
    if graph.merge_saving(group, other) is some(saving) and saving > best_saving {
      (best, best_saving) = (other, saving)
    }
  }

  best
}

// A merge changes what other merges would save only for the new group and those it has edges to.
fn affected_groups(graph: Graph, merged: [Id]) -> List<Id> {
  grown = successors(graph, merged)
  var affected = copy grown
  for group in grown { affected.extend(graph.partners(group)) }
  affected.into_list()
}

fn successors(graph: Graph, groups: [Id]) -> Set<Id> {
  Set.of(groups.map(group => graph.successor(group)))
}
