// Proves that no late reply changes what a plan's report has settled.
import ./allotment
import ./animals { Animal }
import ./books { Books }
import ./choice { Choice, are_left_by, are_trials_of, chosen_row, cows_given, is_full, is_ranked }
import ./courses { Course, is_sure }
import ./family { Family, Loop }
import ./family_rules { has_link, is_at, is_family_of, is_loop_in }
import ./findings { Findings }
import ./fraction { Fraction }
import ./genetics { kinship, one }
import ./inquiry_rules { is_combined }
import ./limit { Limit }
import ./pedigree { Ancestor, Answers, Generations, Mating }
import ./pedigree_rules {
  has_all_replies, has_no_record, has_no_repeats, is_pedigree, is_sire_and_dam,
}
import ./plan { Plan, Quotas }
import ./provisional { is_part_of, keeps_up }
import ./record_errors { are_errors_of }
import ./registrar { Tries }
import ./simulation { Conditions }
import ./standing { is_thin, standing_of }
import ./trial { Trial, findings_for }
import ./vacancies { Vacancies }

// Whatever fails in a run, a settled choice is that of the combined books. `at` is the cow's
// position in the plan. Nothing calls this.
pub fn settled_choice_is_final(
  books: Books,
  combined: Answers,
  herd: Plan,
  at: Size,
  depth: Generations,
  limit: Limit,
  tries: Tries,
  conditions: Conditions,
) -> Bool {
  proved require at < herd.cows.size, is_combined(combined, herd.scope(depth), books)
  claim result

  gathered = simulation.run(books, herd.scope(depth), tries, conditions).answers
  early = allotment.choose_in_order(herd, depth, limit, gathered)
  late = allotment.choose_in_order(herd, depth, limit, combined)
  prove every cow in 0..herd.cows.size {
    foresees(early[cow], late[cow]) and foresees(early[cow], early[cow])
  } by {
    choice_foresees(early[cow], late[cow], herd, depth, limit, gathered, combined)
    choice_foresees(early[cow], early[cow], herd, depth, limit, gathered, gathered)
  }

  proof sure_choice_stays(herd, early, late, at)
  proof settled_is_sure_without_quotas(herd, early, at)
  printed = allotment.allot(herd, depth, limit, gathered)
  complete = allotment.allot(herd, depth, limit, combined)
  not printed[at].waiting_on.is_empty() or printed[at].bull == complete[at].bull
}

// Whichever replies come late, they don't change whether a decided mating is within.
pub fn only_undecided_can_change(
  mating: Mating,
  limit: Limit,
  gathered: Answers,
  more: Answers,
) -> Bool {
  proved require every animal, answer in gathered { more.get(animal) == answer }
  claim result

  (early, late) = (Trial(mating, 0, limit, gathered), Trial(mating, 0, limit, more))
  proof trial_foretells(early, late, mating, limit, gathered, more)
  early.standing is :undecided or (early.standing is :within) == (late.standing is :within)
}

// A mating lacks only the answers that the whole inquiry lacks, and so has asked for in vain.
pub fn no_mating_is_overlooked(herd: Plan, mating: Mating, answers: Answers) -> ProofOnly<Bool> {
  proved require herd.bulls.has(mating.sire), herd.cows.has(mating.dam)
  claim result

  (scope, wider) = (mating.scope(), herd.scope(mating.depth))
  (ours, theirs) = (pedigree.assemble(scope, answers), pedigree.assemble(wider, answers))
  proof provisional.gathers_a_part(ours, theirs, scope, wider, answers, answers, scope.depth)
  proof_only(
    every our in ours {
      if our.parentage is :unanswered {
        any their in theirs {
          their.animal == our.animal and their.parentage is :unanswered
        }
      }
    }
  )
}

// What an earlier trial of a mating tells of a later one.
spec fn foretells(early: Trial, late: Trial) -> Bool {
  early.bull == late.bull
    and (early.standing is :undecided or (early.standing is :within) == (late.standing is :within))
    and (if early.standing is :undecided { not early.remarks.unanswered.is_empty() })
    and (if late.standing is :within { early.fraction.is_at_most(late.fraction) })
    and (if early.standing is :within { late.fraction.is_at_most(early.fraction) })
}

// The same, for all of a cow's trials.
spec fn foresees(early: Choice, late: Choice) -> Bool {
  (every ours in early.trials {
    any theirs in late.trials { ours.bull == theirs.bull }
  })
    and (every theirs in late.trials {
      any ours in early.trials { ours.bull == theirs.bull }
    })
    and every ours in early.trials {
      every theirs in late.trials {
        if ours.bull == theirs.bull { ours.position == theirs.position and foretells(ours, theirs) }
      }
    }
}

proof fn choice_foresees(
  early: Choice,
  late: Choice,
  herd: Plan,
  depth: Generations,
  limit: Limit,
  gathered: Answers,
  more: Answers,
) {
  require are_trials_of(early.trials, early.cow, herd.bulls, depth, limit, gathered)
  require are_trials_of(late.trials, early.cow, herd.bulls, depth, limit, more)
  require every sire in herd.bulls {
    keeps_up(more, gathered, Mating { sire, dam: early.cow, depth }.scope())
  }

  claim foresees(early, late)

  prove every theirs in late.trials {
    any ours in early.trials { ours.position == theirs.position }
  }

  prove every ours in early.trials {
    every theirs in late.trials {
      if ours.position == theirs.position { foretells(ours, theirs) }
    }
  } by {
    mating = Mating { sire: herd.bulls[ours.position], dam: early.cow, depth }
    trial_foretells(ours, theirs, mating, limit, gathered, more)
  }
}

spec fn row_of(bull: Animal?, hers: Choice) -> Int {
  hers.trials.find_where(found => found.bull == bull) else hers.trials.size
}

// Where each cow's later bull stood among her earlier rows.
spec fn course_of(early: [Choice], late: [Choice]) -> Course {
  Course {
    rows: range_list(0, min(early.size, late.size)).map(at => row_of(late[at].bull, early[at])),
  }
}

spec fn leads_to(early: [Choice], late: [Choice], herd: Plan) -> Bool {
  early.size == late.size and every at in 0..early.size {
    foresees(early[at], late[at])
      and is_ranked(early[at].trials)
      and is_ranked(late[at].trials)
      and late[at].has_first_bull_left(herd.quotas, late[..at])
      and every found in early[at].trials { herd.bulls.get(found.position) == found.bull }
  }
}

// The choices as they stand are one possible course, and the later ones are another.
proof fn sure_choice_stays(herd: Plan, early: [Choice], late: [Choice], at: Int) {
  require leads_to(early, late, herd), leads_to(early, early, herd), 0 <= at < early.size

  claim if is_sure(at, herd, early) { early[at].bull == late[at].bull }

  course_is_possible(herd, early, late, early.size)
  course_is_possible(herd, early, early, early.size)
}

proof fn settled_is_sure_without_quotas(herd: Plan, early: [Choice], at: Int) {
  require 0 <= at < early.size, foresees(early[at], early[at])
  require early[at].follows_from_trials(herd.quotas, early[..at])

  claim if herd.quotas.is_empty() and early[at].waiting_on.is_empty() { is_sure(at, herd, early) }

  hers = early[at]
  if not herd.quotas.is_empty() or not hers.waiting_on.is_empty() { return }
  first = chosen_row(hers.trials, herd.quotas, early[..at])
  prove every ours in hers.trials[..first] { ours.standing is not :undecided } by {
    if ours.standing is :undecided {
      prove hers.waiting_on.has(ours.remarks.unanswered[0].subject.registry)
    }
  }

  prove every course: Course {
    if course.is_possible(herd, early) { course.rows[at] == first }
  } by {
    nothing_is_used_without_quotas(herd, early, course, at)
  }
}

proof fn nothing_is_used_without_quotas(herd: Plan, early: [Choice], course: Course, cows: Int) {
  require herd.quotas.is_empty()

  claim every count in course.vacancies(herd, early, cows).by_bull { count is none }

  if cows > 0 {
    nothing_is_used_without_quotas(herd, early, course, cows - 1)
  }
}

proof fn course_is_possible(herd: Plan, early: [Choice], late: [Choice], cows: Int) {
  require leads_to(early, late, herd), 0 <= cows <= early.size

  spec course = course_of(early, late)
  claim are_left_by(course.vacancies(herd, early, cows), herd, late[..cows])
  claim every at in 0..cows {
    course.vacancies(herd, early, at).allow(early[at].trials, course.rows[at])
      and early[at].trials.get(course.rows[at])?.bull == late[at].bull
  }

  if cows == 0 { return }
  last = cows - 1
  course_is_possible(herd, early, late, last)
  before = course.vacancies(herd, early, last)
  later_bull_is_allowed(early[last], late[last], herd, late[..last], before)
}

proof fn later_bull_is_allowed(
  early: Choice,
  late: Choice,
  herd: Plan,
  above: [Choice],
  vacancies: Vacancies,
) {
  require foresees(early, late), is_ranked(early.trials), is_ranked(late.trials)
  require late.has_first_bull_left(herd.quotas, above), are_left_by(vacancies, herd, above)
  require every found in early.trials { herd.bulls.get(found.position) == found.bull }

  spec was = row_of(late.bull, early)
  claim vacancies.allow(early.trials, was) and early.trials.get(was)?.bull == late.bull

  prove every row in 0..was {
    if early.trials[row].standing is :within { is_full(early.trials[row].bull, herd.quotas, above) }
  } by {
    is_passed_only_if_full(early, late, herd.quotas, above, row)
  }
}

proof fn is_passed_only_if_full(
  early: Choice,
  late: Choice,
  quotas: Quotas,
  above: [Choice],
  row: Int,
) {
  require foresees(early, late), is_ranked(early.trials), is_ranked(late.trials)
  require late.has_first_bull_left(quotas, above)
  require 0 <= row < row_of(late.bull, early), early.trials[row].standing is :within

  claim is_full(early.trials[row].bull, quotas, above)

  passed = early.trials[row]
  now = late.trials.find_where(theirs => theirs.bull == passed.bull) else return
  chosen = chosen_row(late.trials, quotas, above)
  if chosen < now {
    stays_ahead(
      passed,
      early.trials[row_of(late.bull, early)],
      late.trials[now],
      late.trials[chosen],
    )
  }
}

proof fn stays_ahead(chosen: Trial, rival: Trial, chosen_later: Trial, rival_later: Trial) {
  require chosen.is_ahead_of(rival)
  require chosen_later.position == chosen.position, rival_later.position == rival.position
  require chosen_later.fraction.is_at_most(chosen.fraction)
  require rival.fraction.is_at_most(rival_later.fraction)

  claim not rival_later.is_ahead_of(chosen_later)
}

proof fn trial_foretells(
  early: Trial,
  late: Trial,
  mating: Mating,
  limit: Limit,
  gathered: Answers,
  more: Answers,
) {
  require early.is_of(mating, limit, gathered), late.is_of(mating, limit, more)
  require keeps_up(more, gathered, mating.scope())

  claim foretells(early, late)

  (part, whole) = (findings_for(mating, gathered), findings_for(mating, more))
  (ours, theirs, scope) = (part.ancestors, whole.ancestors, mating.scope())
  provisional.gathers_a_part(ours, theirs, scope, scope, gathered, more, scope.depth)
  part_is_no_worse(part, whole, early.fraction, late.fraction, limit)

  // A pedigree that lacks no reply has nothing to gain.
  if has_all_replies(ours) {
    pedigree_rules.answers_have_one_pedigree(ours, theirs, scope, more)
  }
}

// This sums up, for lemmas, the claims of `Findings.new` and of the arithmetic.
spec fn are_sound(found: Findings, figure: Fraction) -> Bool {
  opaque

  is_family_of(found.family, found.mating, found.ancestors)
    and are_errors_of(found.errors, found.family.loops, found.mating, found.ancestors)
    and figure.is_ratio(
      kinship(found.family, found.family.sire, found.family.dam),
      one(found.family),
    )
}

// With more of a pedigree, a mating is still faulty, over the limit or thin, if not for the same
// reason.
proof fn part_is_no_worse(
  part: Findings,
  whole: Findings,
  low: Fraction,
  high: Fraction,
  limit: Limit,
) {
  require are_sound(part, low), are_sound(whole, high), part.mating == whole.mating
  require is_part_of(part.ancestors, whole.ancestors), has_no_repeats(whole.ancestors)

  claim if standing_of(whole, high, limit) is :undecided | :within {
    standing_of(part, low, limit) is :undecided | :within and low.is_at_most(high)
  }

  if standing_of(whole, high, limit) is not :undecided | :within { return }
  (mating, ours, theirs) = (part.mating, part.ancestors, whole.ancestors)
  (small, large) = (part.family, whole.family)

  // The whole has no errors, and any in the part would be among them.
  provisional.errors_remain(ours, theirs, mating)

  // Naming the first loop saves the prover a long search.
  prove large.loops.is_empty() by {
    if large.loops.first() is some(found) { prove whole.errors.has(:own_ancestor(found)) }
  }

  if small.loops.first() is some(found) { loop_is_ended(large, mating, theirs, found) }

  if part.errors.first() is some(error) {
    prove match error {
      :own_ancestor(found) => not part.errors.has(:own_ancestor(found))
      :no_record(animal) => not has_no_record(animal, theirs)
      :both_sexes(animal) => not is_sire_and_dam(animal, theirs, mating)
    }
  }

  prove part.errors.size == 0
  provisional.family_is_within(small, large, mating, ours, theirs)
  provisional.fraction_grows(small, large, low, high)
  fraction.bound_carries(low, high, limit.millionths, 1_000_000)
}

// Were no link left out, each animal of a loop would come after the next one, all the way round.
proof fn loop_is_ended(whole: Family, mating: Mating, ancestors: [Ancestor], found: Loop) {
  require is_family_of(whole, mating, ancestors), has_no_repeats(ancestors)
  require is_loop_in(ancestors, found)

  claim not whole.loops.is_empty()

  if not whole.loops.is_empty() { return }
  last = found.line.size - 1
  line_descends(whole, mating, ancestors, found, last)
  link_descends(whole, mating, ancestors, found.line[last], found.line[0])
}

spec fn position_of(whole: Family, animal: Animal) -> Int {
  whole.members.find_where(member => member.animal == animal) else -1
}

proof fn line_descends(whole: Family, mating: Mating, ancestors: [Ancestor], found: Loop, at: Int) {
  require is_family_of(whole, mating, ancestors), has_no_repeats(ancestors), whole.loops.is_empty()
  require is_loop_in(ancestors, found), 0 <= at < found.line.size

  claim position_of(whole, found.line[at]) <= position_of(whole, found.line[0])

  if at == 0 { return }
  line_descends(whole, mating, ancestors, found, at - 1)
  link_descends(whole, mating, ancestors, found.line[at - 1], found.line[at])
}

proof fn link_descends(
  whole: Family,
  mating: Mating,
  ancestors: [Ancestor],
  child: Animal,
  parent: Animal,
) {
  require is_family_of(whole, mating, ancestors), has_no_repeats(ancestors), whole.loops.is_empty()
  require has_link(ancestors, child, parent)

  claim position_of(whole, parent) < position_of(whole, child)

  prove position_of(whole, child) >= 0

  member = whole.members[position_of(whole, child)]
  prove any position in member.parents { is_at(whole.members, position, parent) }
}
