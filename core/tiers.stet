// Files each group's partners by how many edges it has with them, so that finding those with many
// takes no pass over the rest.

import ./pairs { Id }

// A partner is in the tier of each floor that its edges reach. A group has at most 2^32 members, so
// a higher floor would be of no use.
const floors = [8, 64, 512, 1 << 12, 1 << 15, 1 << 18, 1 << 21, 1 << 24, 1 << 27, 1 << 30]

// The highest floor that this many edges reach, if any.
pub fn floor_of(edges: Int) -> Int? {
  var reached: Int? = none
  for floor in floors {
    if floor > edges { break }
    reached = floor
  }

  reached
}

// The key is a group and a floor. A tier with no partners has no entry.
pub type Tiers { partners: Map<(Id, Int), Set<Id>> = Map() }

pub fn Tiers.new() -> Tiers { Tiers {} }

pub fn Tiers.get(self, group: Id, floor: Int) -> read Set<Id>? { @partners.get((group, floor)) }

// Files a partner again, after its edges with the group have gone from one number to another.
pub fn Tiers.refile(edit self, group: Id, other: Id, before: Int, after: Int) {
  for floor in floors {
    if floor > max(before, after) { return }
    if before < floor {
      @partners.get_or_insert((group, floor), Set()).add(other)
    } else if after < floor {
      edit tier = @partners[(group, floor)]
      tier.swap_remove(other)
      if tier.is_empty() { @partners.swap_remove((group, floor)) }
    }
  }
}
