// Finds the members of a group whose edges are those that another group's links stand for, as after
// a change of role. It reads just each member's exceptions, and not its group's links, so it needs
// no bound on its work and overlooks nobody.

import splitmix

import ../core/encoding { Encoding }
import ../core/graph { Graph }
import ../core/pairs { Id }

// Returns the members of these groups that fit another one. The key is their group and that other.
pub fn role_changes(graph: Graph, groups: [Id]) -> Map<(Id, Id), List<Id>> {
  members = graph.encoding.groups.members
  links = graph.encoding.links.rows
  roles = links.map(linked => fingerprint(linked.keys()))

  // Of several groups that have the same links, the largest is the likeliest home.
  var homes = Map<u64, Id>()
  for group in graph.groups() {
    if links[group].is_empty() { continue }
    edit home = homes.get_or_insert(roles[group], group)
    if members[group].size > members[home].size { home = group }
  }

  var changes = Map<(Id, Id), List<Id>>()
  for group in groups {
    if members[group].size < 2 { continue }
    for node in members[group] {
      changed = changed_links(graph.encoding, node)
      if changed.is_empty() { continue }
      home = homes.get(roles[group] ^ fingerprint(changed)) else continue
      changes.get_or_insert((group, home), []).push(node)
    }
  }

  changes
}

// The groups that a node would gain or lose a link to, if its own edges decided. That leaves out
// those with no links at all, such as its home folder, since they're part of no role.
fn changed_links(encoding: Encoding, node: Id) -> List<Id> {
  groups = encoding.groups
  var counts = Map<Id, Int>()
  for other in encoding.exceptions.rows[node] { counts.increment(groups.group_of[other]) }
  counts.keys().filter(group => {
    2 * counts[group] > groups.members[group].size and not encoding.links.rows[group].is_empty()
  })
}

// Adding a group to a set, or taking it out, is an XOR of their fingerprints. If two sets had the
// same one, that could only waste a try, since each move is priced before it's made.
fn fingerprint(groups: [Id]) -> u64 {
  var bits: u64 = 0
  for group in groups { bits ^= splitmix.mix(u64(group) + 1) }
  bits
}
