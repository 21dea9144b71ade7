// Proves that a missing answer can hide inbreeding or an error, but never add any.
import ./animals { Animal }
import ./books { Books }
import ./family { Family, Loop }
import ./family_rules { has_each_once, is_family_of, is_loop_in, stands_for }
import ./findings { Findings }
import ./fraction { Fraction }
import ./genetics { descent, is_member, kinship, nobody, one, parent_of }
import ./inquiry_rules { are_true, is_combined, is_gathered_from }
import ./inbreeding
import ./pedigree { Ancestor, Answers, Mating, Scope }
import ./pedigree_rules { appears_by, has_no_record, is_pedigree, is_sire_and_dam, parents_of }
import ./record_errors { RecordError }
import ./registrar { Tries }
import ./simulation { Conditions }

// Without a loop, no run gives more than the combined pedigree's fraction, whatever fails in it.
// Nothing calls this. It's code and not a lemma so that its claim is about the calls that return.
pub fn is_never_too_high(
  books: Books,
  combined: Answers,
  mating: Mating,
  tries: Tries,
  conditions: Conditions,
) -> Bool {
  proved require is_combined(combined, mating.scope(), books)
  claim result

  ours = Findings(mating, simulation.run(books, mating.scope(), tries, conditions).ancestors)
  theirs = Findings(mating, pedigree.assemble(mating.scope(), combined))
  (part, whole) = (ours.family, theirs.family)
  if not whole.loops.is_empty() { return true }

  (provisional, final) = (inbreeding.calculate(part), inbreeding.calculate(whole))
  proof {
    gathered_is_part(ours.ancestors, theirs.ancestors, mating.scope(), books, combined)
    family_is_within(part, whole, mating, ours.ancestors, theirs.ancestors)
    fraction_grows(part, whole, provisional.fraction, final.fraction)
  }

  final.fraction.minus(provisional.fraction) is not none
}

// Each error of any run is an error of the combined pedigree too. Nothing calls this either.
pub fn silence_makes_no_error(
  books: Books,
  combined: Answers,
  mating: Mating,
  tries: Tries,
  conditions: Conditions,
) -> ProofOnly<Bool> {
  proved require is_combined(combined, mating.scope(), books)
  claim result

  part = Findings(mating, simulation.run(books, mating.scope(), tries, conditions).ancestors)
  whole = Findings(mating, pedigree.assemble(mating.scope(), combined))
  proof {
    gathered_is_part(part.ancestors, whole.ancestors, mating.scope(), books, combined)
    errors_remain(part.ancestors, whole.ancestors, mating)
  }

  proof_only(every error in part.errors { is_error_in(whole, error) })
}

// A loop counts even if these findings end it at another of its links.
spec fn is_error_in(whole: Findings, error: RecordError) -> Bool {
  match error {
    :own_ancestor(found) => is_loop_in(whole.ancestors, found)
    :no_record(animal) => whole.errors.has(:no_record(animal))
    :both_sexes(animal) => whole.errors.has(:both_sexes(animal))
  }
}

pub proof fn errors_remain(ours: [Ancestor], theirs: [Ancestor], mating: Mating) {
  require is_part_of(ours, theirs)

  claim every found: Loop {
    if is_loop_in(ours, found) { is_loop_in(theirs, found) }
  }

  claim every animal: Animal {
    if has_no_record(animal, ours) { has_no_record(animal, theirs) }
  }

  claim every animal: Animal {
    if is_sire_and_dam(animal, ours, mating) { is_sire_and_dam(animal, theirs, mating) }
  }
}

pub proof fn fraction_grows(part: Family, whole: Family, low: Fraction, high: Fraction) {
  (ours, theirs) = (kinship(part, part.sire, part.dam), kinship(whole, whole.sire, whole.dam))

  require low.is_ratio(ours, one(part)), high.is_ratio(theirs, one(whole))
  require is_all_within(part, whole)

  claim low.is_at_most(high)

  kinship_grows(part, whole, part.sire, part.dam)
}

// Each of ours is among theirs, with the same parents if it has any.
pub spec fn is_part_of(ours: [Ancestor], theirs: [Ancestor]) -> Bool {
  every our in ours {
    any their in theirs { knows_no_more(our, their) }
  }
}

spec fn knows_no_more(our: Ancestor, their: Ancestor) -> Bool {
  our.animal == their.animal
    and their.generation <= our.generation
    and (our.parentage is not :answered(_) or our.parentage == their.parentage)
}

proof fn gathered_is_part(
  ours: [Ancestor],
  theirs: [Ancestor],
  scope: Scope,
  books: Books,
  combined: Answers,
) {
  require is_gathered_from(ours, scope, books)
  require is_combined(combined, scope, books), is_pedigree(theirs, scope, combined)

  claim is_part_of(ours, theirs)

  prove every gathered: Answers {
    if are_true(gathered, books) and is_pedigree(ours, scope, gathered) { is_part_of(ours, theirs) }
  } by {
    gathers_a_part(ours, theirs, scope, scope, gathered, combined, scope.depth)
  }
}

// Wherever `more` leads from the mates, it has any answer that was gathered. That's so of the
// gathered answers with some late replies added, and of the combined books.
pub spec fn keeps_up(more: Answers, gathered: Answers, scope: Scope) -> Bool {
  (every mate in scope.mates { has_kept(more, gathered, mate) }) and every _, answer in more {
    if answer is :recorded(parents) {
      (if parents.sire is some(sire) { has_kept(more, gathered, sire) })
        and (if parents.dam is some(dam) { has_kept(more, gathered, dam) })
    }
  }
}

spec fn has_kept(more: Answers, gathered: Answers, animal: Animal) -> Bool {
  if gathered.has(animal) { more.get(animal) == gathered.get(animal) }
}

// More answers, or more mates, only add to a pedigree.
pub proof fn gathers_a_part(
  ours: [Ancestor],
  theirs: [Ancestor],
  scope: Scope,
  wider: Scope,
  gathered: Answers,
  more: Answers,
  generation: Int,
) {
  require keeps_up(more, gathered, scope)
  require wider.depth == scope.depth, every mate in scope.mates { wider.mates.has(mate) }
  require is_pedigree(ours, scope, gathered), is_pedigree(theirs, wider, more)

  claim every our in ours {
    if our.generation <= generation {
      any their in theirs { knows_no_more(our, their) }
    }
  }

  if generation < 1 { return }
  gathers_a_part(ours, theirs, scope, wider, gathered, more, generation - 1)

  prove every our in ours {
    if our.generation == generation { has_kept(more, gathered, our.animal) }
  }
}

// Where a member of `part` stands in `whole`.
spec fn position_in(whole: Family, part: Family, a: Int) -> Int {
  opaque

  claim if is_member(part, a)
      and any member in whole.members { member.animal == part.members[a].animal } {
    is_member(whole, result) and whole.members[result].animal == part.members[a].animal
  } else {
    result == nobody
  }

  ours = part.members.get(a) else return nobody
  whole.members.find_where(member => member.animal == ours.animal) else nobody
}

// The member is in `whole` too, with at least the parents that it has in `part`.
spec fn is_within(part: Family, whole: Family, a: Int) -> Bool {
  there = position_in(whole, part, a)
  (first, second) = (
    position_in(whole, part, parent_of(part, a, 0)),
    position_in(whole, part, parent_of(part, a, 1)),
  )
  (sire, dam) = (parent_of(whole, there, 0), parent_of(whole, there, 1))
  there != nobody
    and if second == nobody {
      first == nobody or first == sire or first == dam
    } else {
      first == sire and second == dam
    }
}

pub proof fn family_is_within(
  part: Family,
  whole: Family,
  mating: Mating,
  ours: [Ancestor],
  theirs: [Ancestor],
) {
  require is_family_of(part, mating, ours), is_family_of(whole, mating, theirs)
  require is_part_of(ours, theirs), pedigree_rules.has_no_repeats(theirs), whole.loops.is_empty()

  claim is_all_within(part, whole)

  prove every a in 0..part.members.size { is_within(part, whole, a) } by {
    member = whole.members[position_in(whole, part, a)]
    if ours.first_where(our => stands_for(part.members[a], our, part.members, part.loops))
          is some(our)
        and theirs.first_where(their => stands_for(member, their, whole.members, whole.loops))
          is some(their) {
      member_is_within(part, whole, a, our, their)
    }
  }
}

proof fn member_is_within(part: Family, whole: Family, a: Int, our: Ancestor, their: Ancestor) {
  require is_member(part, a), position_in(whole, part, a) != nobody, has_each_once(whole.members)
  require stands_for(part.members[a], our, part.members, part.loops)
  require stands_for(whole.members[position_in(whole, part, a)], their, whole.members, whole.loops)
  require knows_no_more(our, their), whole.loops.is_empty()

  claim is_within(part, whole, a) by { cases part.members[a].parents.size, parents_of(their).size }
}

spec fn is_all_within(part: Family, whole: Family) -> Bool {
  position_in(whole, part, part.sire) == whole.sire
    and position_in(whole, part, part.dam) == whole.dam
    and has_each_once(part.members)
    and every a in 0..part.members.size { is_within(part, whole, a) }
}

proof fn ancestors_stay_older(part: Family, whole: Family, a: Int, ancestor: Int) {
  require is_all_within(part, whole), nobody <= a < part.members.size
  require position_in(whole, part, a) < position_in(whole, part, ancestor)
  decreases a + 1

  claim descent(part, a, ancestor) == 0

  if a == nobody { return }
  genetics.descent_recurs(part, a, ancestor)
  ancestors_stay_older(part, whole, parent_of(part, a, 0), ancestor)
  ancestors_stay_older(part, whole, parent_of(part, a, 1), ancestor)
}

// The two families may be in different orders, so the induction follows that of `whole`.
proof fn kinship_grows(part: Family, whole: Family, a: Int, b: Int) {
  require is_all_within(part, whole),
    nobody <= a < part.members.size,
    nobody <= b < part.members.size
  decreases position_in(whole, part, a) + position_in(whole, part, b) + 2

  claim kinship(part, a, b) * one(whole)
    <= kinship(whole, position_in(whole, part, a), position_in(whole, part, b)) * one(part)

  if a == nobody or b == nobody { return }
  (younger, older) = if position_in(whole, part, a) >= position_in(whole, part, b) {
    (a, b)
  } else {
    (b, a)
  }

  (sire, dam) = (parent_of(part, younger, 0), parent_of(part, younger, 1))
  prove is_within(part, whole, younger) and is_within(part, whole, older)
  genetics.kinship_is_mutual(part, a, b)
  genetics.kinship_is_mutual(whole, position_in(whole, part, a), position_in(whole, part, b))
  genetics.kinship_recurs(whole, position_in(whole, part, younger), position_in(whole, part, older))
  if a == b {
    genetics.kinship_recurs(part, a, a)
    kinship_grows(part, whole, sire, dam)
  } else {
    ancestors_stay_older(part, whole, older, younger)
    inbreeding.kinship_ignores_order(part, younger, older)
    kinship_grows(part, whole, sire, older)
    kinship_grows(part, whole, dam, older)
  }
}
