// Two lines that are followed back first meet in at most one animal. So a chance about both is a
// sum over where they first meet.
part of inbreeding

spec fn has_all_shared(listed: [Size], family: Family, a: Int, b: Int) -> Bool {
  is_youngest_first(listed) and every ancestor: Size {
    if is_shared(family, a, b, ancestor) { listed.has(ancestor) }
  }
}

spec fn over_meetings(
  family: Family,
  a: Int,
  b: Int,
  listed: [Size],
  weight: fn(Int) -> Int,
) -> Int {
  last = listed.last() else return 0
  over_meetings(family, a, b, listed[..listed.size - 1], weight)
    + meeting(family, a, b, last) * weight(last)
}

proof fn over_meetings_recurs(
  family: Family,
  a: Int,
  b: Int,
  listed: [Size],
  weight: fn(Int) -> Int,
) {
  require b <= a < family.members.size, is_youngest_first(listed)
  decreases listed.size

  sum = over_meetings(family, a, b, listed, weight)
  claim sum == over_meetings(family, b, a, listed, weight)
  claim if b < 0 {
    sum == 0
  } else if a == b {
    sum == if any ancestor in listed { ancestor == a } { one(family) * weight(a) } else { 0 }
  } else {
    2 * sum
      == over_meetings(family, parent_of(family, a, 0), b, listed, weight)
        + over_meetings(family, parent_of(family, a, 1), b, listed, weight)
  }

  if listed.last() is some(last) {
    over_meetings_recurs(family, a, b, listed[..listed.size - 1], weight)
    if b >= 0 { genetics.meeting_recurs(family, a, b, last) }
  }
}

// The chance that genes drawn from `a` and `b` both came through `ancestor`, in parts of `one`².
spec fn both_descend(family: Family, a: Int, b: Int, ancestor: Int) -> Int {
  descent(family, a, ancestor) * descent(family, b, ancestor)
}

// The chance that they did so after first meeting in one of those listed, in parts of `one`³.
spec fn met_on_the_way(family: Family, a: Int, b: Int, listed: [Size], ancestor: Int) -> Int {
  over_meetings(family, a, b, listed, first => both_descend(family, first, first, ancestor))
}

proof fn lines_meet_on_the_way(family: Family, a: Int, b: Int, listed: [Size], ancestor: Size) {
  require nobody <= a < family.members.size,
    nobody <= b < family.members.size,
    is_youngest_first(listed)
  require every first: Size {
    if first >= ancestor and is_shared(family, a, b, first) { listed.has(first) }
  }

  decreases a + b + 2

  claim met_on_the_way(family, a, b, listed, ancestor)
    == one(family) * both_descend(family, a, b, ancestor)

  (younger, older) = (max(a, b), min(a, b))
  over_meetings_recurs(
    family,
    younger,
    older,
    listed,
    first => both_descend(family, first, first, ancestor),
  )
  if older < 0 { return }
  ancestors_are_inherited(family, younger)
  if a == b { return }
  genetics.descent_recurs(family, younger, ancestor)
  lines_meet_on_the_way(family, parent_of(family, younger, 0), older, listed, ancestor)
  lines_meet_on_the_way(family, parent_of(family, younger, 1), older, listed, ancestor)
}

// The listed ancestors' shares, in parts of `one`².
spec fn shares_of(family: Family, a: Int, b: Int, listed: [Size]) -> Int {
  over_meetings(family, a, b, listed, first => kinship(family, first, first))
}

proof fn shares_add_up(family: Family, a: Int, b: Int, listed: [Size]) {
  require nobody <= a < family.members.size, nobody <= b < family.members.size
  require has_all_shared(listed, family, a, b)
  decreases a + b + 2

  claim shares_of(family, a, b, listed) == one(family) * kinship(family, a, b)

  (younger, older) = (max(a, b), min(a, b))
  over_meetings_recurs(family, younger, older, listed, first => kinship(family, first, first))
  if older < 0 { return }
  ancestors_are_inherited(family, younger)
  if a == b { return }
  genetics.kinship_recurs(family, younger, older)
  shares_add_up(family, parent_of(family, younger, 0), older, listed)
  shares_add_up(family, parent_of(family, younger, 1), older, listed)
}

spec fn one_cubed(family: Family) -> Int { one(family) * one(family) * one(family) }

// It's the chance that both of the calf's lines reach `ancestor`, and met in none of those `done`.
spec fn is_unmet(chance: Fraction, family: Family, done: [Size], ancestor: Int) -> Bool {
  opaque

  (sire, dam) = (family.sire, family.dam)
  chance.is_ratio(
    one(family) * both_descend(family, sire, dam, ancestor)
      - met_on_the_way(family, sire, dam, done, ancestor),
    one_cubed(family),
  )
}

spec fn is_meeting(chance: Fraction, family: Family, ancestor: Int) -> Bool {
  chance.is_ratio(meeting(family, family.sire, family.dam, ancestor), one(family))
}

proof fn unmet_at_first(
  chance: Fraction,
  by_sire: Fraction,
  by_dam: Fraction,
  family: Family,
  ancestor: Size,
) {
  require by_sire.is_ratio(descent(family, family.sire, ancestor), one(family))
  require by_dam.is_ratio(descent(family, family.dam, ancestor), one(family))
  require chance.is_product_of(by_sire, by_dam)

  claim is_unmet(chance, family, [], ancestor)
}

proof fn unmet_at_last(chance: Fraction, family: Family, shared: [Size], at: Int) {
  require 0 <= at < shared.size, has_all_shared(shared, family, family.sire, family.dam)
  require is_unmet(chance, family, shared[..at], shared[at])

  first = meeting(family, family.sire, family.dam, shared[at])
  claim is_meeting(chance, family, shared[at])
  claim chance.is_ratio(0, 1) == (first == 0)

  ancestor = shared[at]
  lines_meet_on_the_way(family, family.sire, family.dam, shared[..at + 1], ancestor)
  prove descent(family, ancestor, ancestor) == one(family)
  fraction.same_ratio(
    chance,
    first * one(family) * one(family),
    one_cubed(family),
    first,
    one(family),
  )
}

proof fn unmet_after(
  rest: Fraction,
  unmet: Fraction,
  met: Fraction,
  family: Family,
  done: [Size],
  younger: Size,
  older: Size,
) {
  require is_unmet(unmet, family, done, older), unmet.is_sum_of(rest, met)
  require met.is_ratio(
    meeting(family, family.sire, family.dam, younger) * descent(family, younger, older)
      * descent(family, younger, older),
    one_cubed(family),
  )

  claim is_unmet(rest, family, done + [younger], older)

  (sire, dam) = (family.sire, family.dam)
  before = one(family) * both_descend(family, sire, dam, older)
    - met_on_the_way(family, sire, dam, done, older)
  taken = meeting(family, sire, dam, younger) * both_descend(family, younger, younger, older)
  fraction.ratio_of_rest(unmet, rest, met, before, taken, one_cubed(family))
}

proof fn unmet_stays(meetings: Chances, family: Family, done: [Size], younger: Size) {
  claim every older, chance in meetings {
    if meeting(family, family.sire, family.dam, younger) == 0
        or descent(family, younger, older) == 0 {
      is_unmet(chance, family, done + [younger], older) == is_unmet(chance, family, done, older)
    }
  }
}
