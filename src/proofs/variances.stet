// Why Meuwissen and Luo's method works: a kinship is the sum of the shared ancestors' variances,
// each weighted by the chance that both genes came through it.
part of inbreeding

// This is in parts of 4 * `one`.
spec fn variance_of(family: Family, a: Int) -> Int {
  (sire, dam) = (parent_of(family, a, 0), parent_of(family, a, 1))
  2 * one(family) - kinship(family, sire, sire) - kinship(family, dam, dam)
}

spec fn are_variances(variances: Chances, family: Family) -> Bool {
  every a, found in variances { found.is_ratio(variance_of(family, a), 4 * one(family)) }
}

spec fn are_self_kinships(kinships: Chances, family: Family) -> Bool {
  every a, found in kinships { found.is_ratio(kinship(family, a, a), one(family)) }
}

spec fn over_variances(family: Family, a: Int, b: Int, listed: [Size]) -> Int {
  claim if a < 0 or b < 0 { result == 0 }

  last = listed.last() else return 0
  over_variances(family, a, b, listed[..listed.size - 1])
    + variance_of(family, last) * both_descend(family, a, b, last)
}

proof fn over_variances_is_mutual(family: Family, a: Int, b: Int, listed: [Size]) {
  claim over_variances(family, a, b, listed) == over_variances(family, b, a, listed)
}

proof fn over_variances_recurs(family: Family, a: Int, b: Int, listed: [Size]) {
  require is_member(family, a), descent(family, b, a) == 0
  decreases listed.size

  claim 2 * over_variances(family, a, b, listed)
    == over_variances(family, parent_of(family, a, 0), b, listed)
      + over_variances(family, parent_of(family, a, 1), b, listed)

  if listed.last() is some(last) {
    over_variances_recurs(family, a, b, listed[..listed.size - 1])
    genetics.descent_recurs(family, a, last)
  }
}

proof fn own_variances_recur(family: Family, a: Int, listed: [Size]) {
  require is_member(family, a), is_youngest_first(listed)
  decreases listed.size

  (sire, dam) = (parent_of(family, a, 0), parent_of(family, a, 1))
  own = if any ancestor in listed { ancestor == a } { variance_of(family, a) } else { 0 }
  claim 4 * over_variances(family, a, a, listed)
    == over_variances(family, sire, sire, listed)
      + 2 * over_variances(family, sire, dam, listed)
      + over_variances(family, dam, dam, listed)
      + 4 * own * one(family) * one(family)

  if listed.last() is some(last) {
    own_variances_recur(family, a, listed[..listed.size - 1])
    genetics.descent_recurs(family, a, last)
  }
}

proof fn variances_add_up(family: Family, a: Int, b: Int, listed: [Size]) {
  require nobody <= a < family.members.size, nobody <= b < family.members.size
  require has_all_shared(listed, family, a, b)
  decreases a + b + 2

  claim over_variances(family, a, b, listed)
    == 4 * one(family) * one(family) * kinship(family, a, b)

  (younger, older) = (max(a, b), min(a, b))
  if older < 0 { return }
  (sire, dam) = (parent_of(family, younger, 0), parent_of(family, younger, 1))
  ancestors_are_inherited(family, younger)
  genetics.kinship_recurs(family, younger, older)
  if a == b {
    own_variances_recur(family, a, listed)
    variances_add_up(family, sire, sire, listed)
    variances_add_up(family, sire, dam, listed)
    variances_add_up(family, dam, dam, listed)
  } else {
    over_variances_is_mutual(family, a, b, listed)
    over_variances_recurs(family, younger, older, listed)
    variances_add_up(family, sire, older, listed)
    variances_add_up(family, dam, older, listed)
  }
}

// The textbook's recursion can start from any animal that isn't an ancestor of the other, so it
// doesn't matter which order of descent the family is in.
pub proof fn kinship_ignores_order(family: Family, a: Int, b: Int) {
  require is_member(family, a), is_member(family, b), descent(family, b, a) == 0

  (sire, dam) = (parent_of(family, a, 0), parent_of(family, a, 1))
  claim 2 * kinship(family, a, b) == kinship(family, sire, b) + kinship(family, dam, b)

  everyone = countdown(family.members.size)
  over_variances_recurs(family, a, b, everyone)
  variances_add_up(family, a, b, everyone)
  variances_add_up(family, sire, b, everyone)
  variances_add_up(family, dam, b, everyone)
}

spec fn countdown(count: Size) -> [Size] {
  claim result.size == count and every at, position in result { position == count - 1 - at }
  claim every position: Size { result.has(position) == (position < count) }

  if count == 0 { [] } else { [Size(count - 1)] + countdown(count - 1) }
}
