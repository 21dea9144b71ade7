// Why passing chances up from children to parents, youngest first, gives `descent`.
part of inbreeding

spec fn is_youngest_first(positions: [Size]) -> Bool {
  every i in 0..positions.size {
    every j in 0..i { positions[j] > positions[i] }
  }
}

spec fn is_lineage(chances: Chances, family: Family, member: Int) -> Bool {
  is_youngest_first(chances.keys())
    and (every ancestor: Size {
      chances.has(ancestor) == (descent(family, member, ancestor) > 0)
    })
    and every ancestor, chance in chances {
      chance.is_ratio(descent(family, member, ancestor), one(family))
    }
}

// This is `amount` for each time that `parent` is among the first `count` parents of `child`.
spec fn per_link(family: Family, child: Int, parent: Int, amount: Int, count: Int) -> Int {
  (if count > 0 and parent_of(family, child, 0) == parent { amount } else { 0 })
    + (if count > 1 and parent_of(family, child, 1) == parent { amount } else { 0 })
}

// What the children that are `done` have passed up to `parent`, in parts of 2 * `one`.
spec fn passed_up(family: Family, member: Int, done: [Size], parent: Int) -> Int {
  claim result >= 0

  child = done.last() else return if parent == member { 2 * one(family) } else { 0 }
  passed_up(family, member, done[..done.size - 1], parent)
    + per_link(family, child, parent, descent(family, member, child), 2)
}

// A chance of zero has no entry.
spec fn is_entry_for(entry: Fraction?, part: Int, whole: Int) -> Bool {
  if entry is some(chance) { part > 0 and chance.is_ratio(part, whole) } else { part == 0 }
}

spec fn is_done_from(chances: Chances, family: Family, member: Int, oldest: Int) -> Bool {
  is_youngest_first(chances.keys()) and every done, chance in chances {
    done >= oldest and is_entry_for(chance, descent(family, member, done), one(family))
  }
}

spec fn Pending.is_older_than(self, position: Int) -> Bool {
  every waiting: Size { @get(waiting) is none or waiting < position }
}

// Each member that isn't done has what's been passed up to it.
spec fn Pending.has_rest(self, family: Family, member: Int, done: [Size]) -> Bool {
  every waiting: Size {
    done.has(waiting)
      or is_entry_for(@get(waiting), passed_up(family, member, done, waiting), 2 * one(family))
  }
}

// The same, when `child` has passed its chance up to `count` of its parents.
spec fn Pending.has_rest_during(
  self,
  family: Family,
  member: Int,
  done: [Size],
  child: Int,
  count: Int,
) -> Bool {
  every waiting: Size {
    part = passed_up(family, member, done, waiting)
      + per_link(family, child, waiting, descent(family, member, child), count)
    waiting == child or done.has(waiting) or is_entry_for(@get(waiting), part, 2 * one(family))
  }
}

proof fn passed_up_recurs(family: Family, member: Int, done: [Size], parent: Size) {
  require member < family.members.size, is_youngest_first(done)
  decreases done.size

  (sire, dam) = (parent_of(family, member, 0), parent_of(family, member, 1))
  claim if member <= parent {
    passed_up(family, member, done, parent) == if member == parent { 2 * one(family) } else { 0 }
  } else {
    2 * passed_up(family, member, done, parent)
        + (if any child in done { child == member } {
          0
        } else {
          per_link(family, member, parent, 2 * one(family), 2)
        })
      == passed_up(family, sire, done, parent) + passed_up(family, dam, done, parent)
  }

  if done.last() is some(child) {
    passed_up_recurs(family, member, done[..done.size - 1], parent)
    if member >= 0 { genetics.descent_recurs(family, member, child) }
  }
}

proof fn all_is_passed_up(family: Family, member: Int, done: [Size], parent: Size) {
  require nobody <= member < family.members.size, is_youngest_first(done)
  require every child: Size {
    if child > parent and descent(family, member, child) > 0 { done.has(child) }
  }

  decreases member + 1

  claim passed_up(family, member, done, parent) == 2 * descent(family, member, parent)

  passed_up_recurs(family, member, done, parent)
  if member >= 0 {
    genetics.descent_recurs(family, member, parent)
    ancestors_are_inherited(family, member)
    all_is_passed_up(family, parent_of(family, member, 0), done, parent)
    all_is_passed_up(family, parent_of(family, member, 1), done, parent)
  }
}

proof fn ancestors_are_inherited(family: Family, a: Int) {
  require is_member(family, a)

  (sire, dam) = (parent_of(family, a, 0), parent_of(family, a, 1))
  claim descent(family, a, a) == one(family)
  claim every ancestor: Size {
    if descent(family, sire, ancestor) > 0 or descent(family, dam, ancestor) > 0 {
      descent(family, a, ancestor) > 0
    }
  } by {
    genetics.descent_recurs(family, a, ancestor)
  }
}

// If nothing is pending from `oldest` on, every ancestor there is done.
proof fn none_is_skipped(family: Family, member: Int, done: [Size], oldest: Size) {
  require is_member(family, member), is_youngest_first(done)
  require every ancestor: Size {
    if ancestor >= oldest and passed_up(family, member, done, ancestor) > 0 { done.has(ancestor) }
  }

  decreases max(member + 1 - oldest, 0)

  claim every ancestor: Size {
    if ancestor >= oldest and descent(family, member, ancestor) > 0 { done.has(ancestor) }
  }

  if oldest <= member {
    none_is_skipped(family, member, done, oldest + 1)
    all_is_passed_up(family, member, done, oldest)
  }
}
