// Finds merges by comparing each group with those that share a dense partner with it. No other
// merge can save an entry, so this misses none unless a group has more such candidates than the
// limit.

import random { Rng }

import ../core/graph { Graph }
import ../core/pairs { Id }

// Merges groups until none can save an entry with one of its `limit` candidates.
pub fn merge_nearby(edit graph: Graph, limit: Size, edit rng: Rng) {
  claim graph.is_regrouping_of(old graph)

  var partners = List.filled(graph.encoding.node_count(), List<Id>())
  var pending = graph.groups()
  while not pending.is_empty() {
    for group in pending { partners[group] = graph.dense_partners(group) }
    var merged = List<Id>()
    for group in pending {
      if not graph.has_group(group) { continue }
      others = candidates(graph, partners, group, limit, edit rng)
      if best_match(graph, group, others) is some(best) and graph.try_merge(group, best) {
        merged.push(group)
      }
    }

    pending = affected_groups(graph, merged)
  }
}

// Returns up to `limit` groups that share a partner with this one. Rare partners come first, since
// sharing a hub says little.
fn candidates(
  graph: Graph,
  partners: [List<Id>],
  group: Id,
  limit: Size,
  edit rng: Rng,
) -> Set<Id> {
  var found = Set<Id>()
  for partner in partners[group].sorted_by(partner => partners[partner].size) {
    sharers = partners[partner]
    if sharers.is_empty() { continue }

    // A random start keeps all of a hub's partners from being offered the same few candidates.
    start = rng.below(sharers.size)
    for step in 0..min(sharers.size, limit + 1) {
      if found.size == limit { return found }

      // The list may name a group that has since been merged into another.
      other = graph.group_of(sharers[(start + step) % sharers.size])
      if other != group { found.add(other) }
    }
  }

  found
}

fn best_match(graph: Graph, group: Id, others: Set<Id>) -> Id? {
  var best: Id? = none, best_saving = 0
  for other in others {
    if graph.merge_saving(group, other) is some(saving) and saving > best_saving {
      (best, best_saving) = (other, saving)
    }
  }

  best
}

// A merge changes what other merges would save only for the new group and those it has edges to.
fn affected_groups(graph: Graph, merged: [Id]) -> List<Id> {
  grown = Set.of(merged.map(group => graph.group_of(group)))
  var affected = copy grown
  for group in grown { affected.extend(graph.partners(group)) }
  affected.into_list()
}
