// Files each group's partners by how many edges it has with them, so that finding those with many
// takes no pass over the rest.

import ./pairs { Id }

// A partner is in the tier of each floor that its edges reach. A group has at most 2^32 members, so
// a higher floor would be of no use.
const floors = [8, 64, 512, 1 << 12, 1 << 15, 1 << 18, 1 << 21, 1 << 24, 1 << 27, 1 << 30]

// The highest floor that this many edges reach, if any.
pub fn floor_of(edges: Int) -> Int? {
  claim if result is some(floor) { floors.has(floor) and floor <= edges }

  var reached: Int? = none
  for floor in floors {
    if floor > edges { break }
    reached = floor
  }

  reached
}

// The key is a group and a floor. A tier with no partners has no entry.
pub type Tiers { partners: Map<(Id, Int), Set<Id>> = Map() }

pub spec fn Tiers.has(self, group: Id, floor: Int, other: Id) -> Bool {
  @partners.get((group, floor)) is some(tier) and tier.has(other)
}

// Whether a partner that has this many edges with the group is in all the tiers that it should be.
pub spec fn Tiers.has_filed(self, group: Id, other: Id, edges: Int) -> Bool {
  every floor in floors { edges < floor or @has(group, floor, other) }
}

pub fn Tiers.new() -> Tiers { Tiers {} }

pub fn Tiers.get(self, group: Id, floor: Int) -> read Set<Id>? { @partners.get((group, floor)) }

// Files a partner again, after its edges with the group have gone from one number to another.
pub fn Tiers.refile(edit self, group: Id, other: Id, before: Int, after: Int) {
  claim if (old self).has_filed(group, other, before) { @has_filed(group, other, after) }
  claim @has_same_others(old self, group, other)

  for at, floor in floors {
    invariant @has_same_others(old self, group, other)
    invariant if (old self).has_filed(group, other, before) {
      every i, f in floors {
        (if i < at { after } else { before }) < f or @has(group, f, other)
      }
    }

    if floor > max(before, after) { return }
    if before < floor {
      @partners.get_or_insert((group, floor), Set()).add(other)
    } else if after < floor {
      edit tier = @partners[(group, floor)]
      tier.swap_remove(other)
      if tier.is_empty() { @partners.swap_remove((group, floor)) }
    }
  }
}

pub spec fn Tiers.has_same_others(self, before: Tiers, group: Id, other: Id) -> Bool {
  every g: Id {
    every h: Id {
      every floor: Int {
        (g == group and h == other) or @has(g, floor, h) == before.has(g, floor, h)
      }
    }
  }
}
