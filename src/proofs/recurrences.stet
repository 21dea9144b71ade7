// The full scale rounds nothing, so each chance satisfies the textbook's equation exactly. All
// other proofs use these equations, and not the scales.
part of genetics

pub proof fn kinship_recurs(family: Family, a: Int, b: Int) {
  require is_member(family, a), b <= a

  (sire, dam) = (parent_of(family, a, 0), parent_of(family, a, 1))
  claim 2 * kinship(family, a, b)
    == if a == b {
      one(family) + kinship(family, sire, dam)
    } else {
      kinship(family, sire, b) + kinship(family, dam, b)
    }

  kinship_doubles(family, a, b, full_scale(family))
}

pub proof fn meeting_recurs(family: Family, a: Int, b: Int, ancestor: Int) {
  require is_member(family, a), b <= a

  (sire, dam) = (parent_of(family, a, 0), parent_of(family, a, 1))
  claim if a == b {
    meeting(family, a, b, ancestor) == if a == ancestor { one(family) } else { 0 }
  } else {
    2 * meeting(family, a, b, ancestor)
      == meeting(family, sire, b, ancestor) + meeting(family, dam, b, ancestor)
  }

  meeting_doubles(family, a, b, ancestor, full_scale(family))
}

pub proof fn descent_recurs(family: Family, a: Int, ancestor: Int) {
  require is_member(family, a)

  (sire, dam) = (parent_of(family, a, 0), parent_of(family, a, 1))
  claim if a == ancestor {
    descent(family, a, ancestor) == one(family)
  } else {
    2 * descent(family, a, ancestor)
      == descent(family, sire, ancestor) + descent(family, dam, ancestor)
  }

  descent_doubles(family, a, ancestor, full_scale(family))
}

pub proof fn kinship_is_mutual(family: Family, a: Int, b: Int) {
  claim kinship(family, a, b) == kinship(family, b, a)
}

pub proof fn meeting_is_mutual(family: Family, a: Int, b: Int, ancestor: Int) {
  claim meeting(family, a, b, ancestor) == meeting(family, b, a, ancestor)
}

proof fn kinship_doubles(family: Family, a: Int, b: Int, scale: Int) {
  require scale > a + b
  decreases max(scale, 0)

  claim kinship_at(family, a, b, scale + 1) == 2 * kinship_at(family, a, b, scale)

  if a < 0 or b < 0 { return }
  (sire, dam) = (parent_of(family, max(a, b), 0), parent_of(family, max(a, b), 1))
  if a == b {
    kinship_doubles(family, sire, dam, scale - 1)
  } else {
    kinship_doubles(family, sire, min(a, b), scale - 1)
    kinship_doubles(family, dam, min(a, b), scale - 1)
  }
}

proof fn meeting_doubles(family: Family, a: Int, b: Int, ancestor: Int, scale: Int) {
  require scale > a + b
  decreases max(scale, 0)

  claim meeting_at(family, a, b, ancestor, scale + 1)
    == 2 * meeting_at(family, a, b, ancestor, scale)

  if a < 0 or b < 0 or a == b { return }
  meeting_doubles(family, parent_of(family, max(a, b), 0), min(a, b), ancestor, scale - 1)
  meeting_doubles(family, parent_of(family, max(a, b), 1), min(a, b), ancestor, scale - 1)
}

proof fn descent_doubles(family: Family, a: Int, ancestor: Int, scale: Int) {
  require scale > a
  decreases max(scale, 0)

  claim descent_at(family, a, ancestor, scale + 1) == 2 * descent_at(family, a, ancestor, scale)

  if a < 0 { return }
  descent_doubles(family, parent_of(family, a, 0), ancestor, scale - 1)
  descent_doubles(family, parent_of(family, a, 1), ancestor, scale - 1)
}
