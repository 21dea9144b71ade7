// The textbook's recursions, which say what the calculation has to come to.
//
// `a` and `b` are positions in the family, or `nobody` for an unknown parent. Proofs have only
// whole numbers, so a chance is counted in parts of `one(family)`. Each recursion halves a chance
// by going on with one less `scale`, and starts with enough that nothing is rounded.
import big { power }
import ./family { Family }

part proofs/recurrences

pub const nobody = -1

pub spec fn is_member(family: Family, a: Int) -> Bool { 0 <= a < family.members.size }

// `which` is 0 or 1.
pub spec fn parent_of(family: Family, a: Int, which: Int) -> Int {
  opaque

  claim result == nobody or (0 <= result < a and is_member(family, a))

  member = family.members.get(a) else return nobody
  if member.parents.get(which) is some(parent) { parent } else { nobody }
}

spec fn full_scale(family: Family) -> Int { 2 * family.members.size + 2 }

pub spec fn one(family: Family) -> Int {
  opaque

  claim result > 0

  power(2, full_scale(family))
}

// The chance that a gene drawn from `a` and one drawn from `b` are copies of one gene. That's the
// inbreeding of their calf.
pub spec fn kinship(family: Family, a: Int, b: Int) -> Int {
  opaque

  claim result >= 0
  claim if a < 0 or b < 0 { result == 0 }

  kinship_at(family, a, b, full_scale(family))
}

// An animal's kinship with itself is (1 + its parents' kinship) / 2. With an older animal, it's the
// average of its parents' kinships with that one.
spec fn kinship_at(family: Family, a: Int, b: Int, scale: Int) -> Int {
  decreases scale
  claim result >= 0

  if a < 0 or b < 0 or scale <= 0 { return 0 }
  (sire, dam) = (parent_of(family, max(a, b), 0), parent_of(family, max(a, b), 1))
  if a == b {
    return power(2, scale - 1) + kinship_at(family, sire, dam, scale - 1)
  }

  kinship_at(family, sire, min(a, b), scale - 1) + kinship_at(family, dam, min(a, b), scale - 1)
}

// The chance that the lines of those two genes first meet in `ancestor`.
pub spec fn meeting(family: Family, a: Int, b: Int, ancestor: Int) -> Int {
  opaque

  claim result >= 0
  claim if a < 0 or b < 0 { result == 0 }

  meeting_at(family, a, b, ancestor, full_scale(family))
}

spec fn meeting_at(family: Family, a: Int, b: Int, ancestor: Int, scale: Int) -> Int {
  decreases scale
  claim result >= 0

  if a < 0 or b < 0 or scale <= 0 { return 0 }
  if a == b {
    return if a == ancestor { power(2, scale) } else { 0 }
  }

  (sire, dam) = (parent_of(family, max(a, b), 0), parent_of(family, max(a, b), 1))
  meeting_at(family, sire, min(a, b), ancestor, scale - 1)
    + meeting_at(family, dam, min(a, b), ancestor, scale - 1)
}

// The chance that a gene drawn from `a` came through `ancestor`, which may be `a` itself.
pub spec fn descent(family: Family, a: Int, ancestor: Int) -> Int {
  opaque

  claim result >= 0
  claim if result > 0 { 0 <= ancestor <= a }

  descent_at(family, a, ancestor, full_scale(family))
}

spec fn descent_at(family: Family, a: Int, ancestor: Int, scale: Int) -> Int {
  decreases scale
  claim result >= 0
  claim if result > 0 { 0 <= ancestor <= a }

  if a < 0 or scale <= 0 { return 0 }
  if a == ancestor { return power(2, scale) }
  descent_at(family, parent_of(family, a, 0), ancestor, scale - 1)
    + descent_at(family, parent_of(family, a, 1), ancestor, scale - 1)
}

pub spec fn is_shared(family: Family, a: Int, b: Int, ancestor: Int) -> Bool {
  descent(family, a, ancestor) > 0 and descent(family, b, ancestor) > 0
}
