// Proves that no late reply changes what a plan's report has settled.
import ./animals { Animal }
import ./books { Books }
import ./choice { Choice, is_ranked }
import ./family { Family, Loop }
import ./family_rules { has_link, is_at, is_family_of, is_loop_in }
import ./findings { Findings }
import ./inquiry_rules { is_combined }
import ./limit { Limit }
import ./pedigree { Ancestor, Answers, Generations, Mating }
import ./pedigree_rules {
  has_all_replies, has_no_record, has_no_repeats, is_pedigree, is_sire_and_dam,
}
import ./plan { Plan, Quotas }
import ./provisional { is_part_of, keeps_up }
import ./registrar { Tries }
import ./simulation { Conditions }
import ./standing { is_thin, standing_of }
import ./trial { Trial, findings_for }
import ./fraction

// Whatever fails in a run, a settled choice is that of the combined books. Nothing calls this.
pub fn settled_choice_is_final(
  books: Books,
  combined: Answers,
  herd: Plan,
  cow: Animal,
  depth: Generations,
  limit: Limit,
  tries: Tries,
  conditions: Conditions,
) -> Bool {
  proved require herd.cows.has(cow), is_combined(combined, herd.scope(depth), books)
  claim result

  gathered = simulation.run(books, herd.scope(depth), tries, conditions).answers
  early = choice.choose(cow, herd.bulls, herd.quotas, depth, limit, gathered)
  late = choice.choose(cow, herd.bulls, herd.quotas, depth, limit, combined)
  prove every ours in early.trials {
    every theirs in late.trials {
      if ours.position == theirs.position { foretells(ours, theirs) }
    }
  } by {
    mating = Mating { sire: herd.bulls[ours.position], dam: cow, depth }
    trial_foretells(ours, theirs, mating, limit, gathered, combined)
  }

  proof choice_stays(early, late, herd.quotas)
  not early.waiting_on.is_empty() or early.bull == late.bull
}

// Whichever replies come late, they don't change whether a decided mating is within.
pub fn only_undecided_can_change(
  mating: Mating,
  limit: Limit,
  gathered: Answers,
  more: Answers,
) -> Bool {
  proved require every animal, answer in gathered { more.get(animal) == answer }
  claim result

  (early, late) = (Trial(mating, 0, limit, gathered), Trial(mating, 0, limit, more))
  proof trial_foretells(early, late, mating, limit, gathered, more)
  early.standing is :undecided or (early.standing is :within) == (late.standing is :within)
}

// A mating lacks only the answers that the whole inquiry lacks, and so has asked for in vain.
pub fn no_mating_is_overlooked(herd: Plan, mating: Mating, answers: Answers) -> ProofOnly<Bool> {
  proved require herd.bulls.has(mating.sire), herd.cows.has(mating.dam)
  claim result

  (scope, wider) = (mating.scope(), herd.scope(mating.depth))
  (ours, theirs) = (pedigree.assemble(scope, answers), pedigree.assemble(wider, answers))
  proof provisional.gathers_a_part(ours, theirs, scope, wider, answers, answers, scope.depth)
  proof_only(
    every our in ours {
      if our.parentage is :unanswered {
        any their in theirs {
          their.animal == our.animal and their.parentage is :unanswered
        }
      }
    }
  )
}

// What an earlier trial of a mating tells of a later one.
spec fn foretells(early: Trial, late: Trial) -> Bool {
  early.bull == late.bull
    and (early.standing is :undecided or (early.standing is :within) == (late.standing is :within))
    and (if early.standing is :undecided { not early.unanswered.is_empty() })
    and (if late.standing is :within { early.fraction.is_at_most(late.fraction) })
    and (if early.standing is :within { late.fraction.is_at_most(early.fraction) })
}

proof fn choice_stays(early: Choice, late: Choice, quotas: Quotas) {
  require is_ranked(early.trials), early.follows_from_trials(quotas, [])
  require is_ranked(late.trials), late.follows_from_trials(quotas, [])
  require every ours in early.trials {
    any theirs in late.trials { ours.position == theirs.position and foretells(ours, theirs) }
  }

  require every theirs in late.trials {
    any ours in early.trials { ours.position == theirs.position and foretells(ours, theirs) }
  }

  require every ours in early.trials {
    every theirs in late.trials {
      if ours.position == theirs.position { foretells(ours, theirs) }
    }
  }

  claim if early.waiting_on.is_empty() { early.bull == late.bull }

  if not early.waiting_on.is_empty() { return }
  first = early.trials.find_where(found => found.standing is :within) else early.trials.size
  prove every ours in early.trials[..first] { ours.standing is not :undecided } by {
    if ours.standing is :undecided { prove early.waiting_on.has(ours.unanswered[0].registry) }
  }

  second = late.trials.find_where(found => found.standing is :within) else return
  rival = late.trials[second]
  was = early.trials.find_where(ours => ours.position == rival.position) else return
  prove first <= was
  chosen = early.trials[first]
  now = late.trials.find_where(theirs => theirs.position == chosen.position) else return
  prove second <= now
  if first < was and second < now {
    stays_ahead(chosen, early.trials[was], late.trials[now], rival)
  }
}

proof fn stays_ahead(chosen: Trial, rival: Trial, chosen_later: Trial, rival_later: Trial) {
  require chosen.is_ahead_of(rival)
  require chosen_later.position == chosen.position, rival_later.position == rival.position
  require chosen_later.fraction.is_at_most(chosen.fraction)
  require rival.fraction.is_at_most(rival_later.fraction)

  claim not rival_later.is_ahead_of(chosen_later)
}

proof fn trial_foretells(
  early: Trial,
  late: Trial,
  mating: Mating,
  limit: Limit,
  gathered: Answers,
  more: Answers,
) {
  require early.is_of(mating, limit, gathered), late.is_of(mating, limit, more)
  require keeps_up(more, gathered, mating.scope())

  claim foretells(early, late)

  (part, whole) = (findings_for(mating, gathered), findings_for(mating, more))
  (ours, theirs, scope) = (part.ancestors, whole.ancestors, mating.scope())
  provisional.gathers_a_part(ours, theirs, scope, scope, gathered, more, scope.depth)
  part_is_no_worse(part, whole, limit)

  // A pedigree that lacks no reply has nothing to gain.
  if has_all_replies(ours) {
    pedigree_rules.answers_have_one_pedigree(ours, theirs, scope, more)
  }
}

// With more of a pedigree, a mating is still faulty, over the limit or thin, if not for the same
// reason.
spec fn is_no_worse(part: Findings, whole: Findings, limit: Limit) -> Bool {
  if standing_of(whole, limit) is :undecided | :within {
    standing_of(part, limit) is :undecided | :within
      and part.inbreeding.fraction.is_at_most(whole.inbreeding.fraction)
  }
}

proof fn part_is_no_worse(part: Findings, whole: Findings, limit: Limit) {
  require part.has_family(), whole.has_family(), part.mating == whole.mating
  require is_part_of(part.ancestors, whole.ancestors), has_no_repeats(whole.ancestors)

  claim is_no_worse(part, whole, limit)

  prove every small: Family {
    every large: Family {
      if part.rests_on(small) and whole.rests_on(large) { is_no_worse(part, whole, limit) }
    }
  } by {
    faults_remain(part, whole, small, large, limit)
  }
}

proof fn faults_remain(
  part: Findings,
  whole: Findings,
  small: Family,
  large: Family,
  limit: Limit,
) {
  require part.rests_on(small), whole.rests_on(large), part.mating == whole.mating
  require is_part_of(part.ancestors, whole.ancestors), has_no_repeats(whole.ancestors)

  claim is_no_worse(part, whole, limit)

  if standing_of(whole, limit) is not :undecided | :within { return }
  (mating, ours, theirs) = (part.mating, part.ancestors, whole.ancestors)
  (low, high) = (part.inbreeding.fraction, whole.inbreeding.fraction)

  // The whole has no errors, and any in the part would be among them.
  provisional.errors_remain(ours, theirs, mating)
  prove large.loops.is_empty()
  if small.loops.first() is some(found) { loop_is_ended(large, mating, theirs, found) }

  if part.errors.first() is some(error) {
    prove match error {
      :own_ancestor(found) => not part.errors.has(:own_ancestor(found))
      :no_record(animal) => not has_no_record(animal, theirs)
      :both_sexes(animal) => not is_sire_and_dam(animal, theirs, mating)
    }
  }

  prove part.errors.size == 0
  provisional.family_is_within(small, large, mating, ours, theirs)
  provisional.fraction_grows(small, large, low, high)
  fraction.bound_carries(low, high, limit.millionths, 1_000_000)
}

// Were no link left out, each animal of a loop would come after the next one, all the way round.
proof fn loop_is_ended(whole: Family, mating: Mating, ancestors: [Ancestor], found: Loop) {
  require is_family_of(whole, mating, ancestors), has_no_repeats(ancestors)
  require is_loop_in(ancestors, found)

  claim not whole.loops.is_empty()

  if not whole.loops.is_empty() { return }
  last = found.line.size - 1
  line_descends(whole, mating, ancestors, found, last)
  link_descends(whole, mating, ancestors, found.line[last], found.line[0])
}

spec fn position_of(whole: Family, animal: Animal) -> Int {
  whole.members.find_where(member => member.animal == animal) else -1
}

proof fn line_descends(whole: Family, mating: Mating, ancestors: [Ancestor], found: Loop, at: Int) {
  require is_family_of(whole, mating, ancestors), has_no_repeats(ancestors), whole.loops.is_empty()
  require is_loop_in(ancestors, found), 0 <= at < found.line.size

  claim position_of(whole, found.line[at]) <= position_of(whole, found.line[0])

  if at == 0 { return }
  line_descends(whole, mating, ancestors, found, at - 1)
  link_descends(whole, mating, ancestors, found.line[at - 1], found.line[at])
}

proof fn link_descends(
  whole: Family,
  mating: Mating,
  ancestors: [Ancestor],
  child: Animal,
  parent: Animal,
) {
  require is_family_of(whole, mating, ancestors), has_no_repeats(ancestors), whole.loops.is_empty()
  require has_link(ancestors, child, parent)

  claim position_of(whole, parent) < position_of(whole, child)

  prove position_of(whole, child) >= 0

  member = whole.members[position_of(whole, child)]
  prove any position in member.parents { is_at(whole.members, position, parent) }
}
