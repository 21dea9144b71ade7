// Tries one mating of a plan.
import ./animals { Animal }
import ./findings { Findings, Verdict }
import ./fraction { Fraction }
import ./inbreeding { fraction_only }
import ./limit { Limit }
import ./pedigree { Answers, Mating }
import ./pedigree_rules { has_all_replies, is_pedigree }
import ./plan_remarks { Remarks }
import ./standing { Standing, standing_of }

// A plan has thousands of matings, so this keeps only what its report needs of each pedigree.
// `position` is the bull's among the plan's bulls.
pub data Trial {
  bull: Animal,
  position: Size,
  fraction: Fraction,
  verdict: Verdict,
  standing: Standing,
  remarks: Remarks,
}

// The answers may be about a whole herd. The mating's own pedigree takes just those that it needs.
pub fn findings_for(mating: Mating, answers: Answers) -> Findings {
  claim result.mating == mating and is_pedigree(result.ancestors, mating.scope(), answers)

  Findings(mating, pedigree.assemble(mating.scope(), answers))
}

pub fn Trial.new(mating: Mating, position: Size, limit: Limit, answers: Answers) -> Trial {
  claim result.is_of(mating, limit, answers) and result.position == position

  // The quicker arithmetic gives the fraction that a single mating's report would.
  claim if inbreeding.calculate(findings_for(mating, answers).family) returns alone {
    result.fraction == alone.fraction
  }

  claim terminates

  findings = findings_for(mating, answers)
  fraction = fraction_only(findings.family)
  Trial {
    bull: mating.sire,
    position,
    verdict: findings.verdict(),
    standing: standing.judge(findings, fraction, limit),
    fraction,
    remarks: Remarks(findings),
  }
}

// It has just what the mating would get alone from the same answers.
pub spec fn Trial.is_of(self, mating: Mating, limit: Limit, answers: Answers) -> Bool {
  findings_for(mating, answers) returns _ and @sums_up(findings_for(mating, answers), limit)
}

pub spec fn Trial.sums_up(self, alone: Findings, limit: Limit) -> Bool {
  @bull == alone.mating.sire
    and (fraction_only(alone.family) returns _ and @fraction == fraction_only(alone.family))
    and @verdict == alone.verdict()
    and @standing == standing_of(alone, @fraction, limit)
    and (Remarks(alone) returns _ and @remarks == Remarks(alone))
    and @remarks.unanswered.is_empty() == has_all_replies(alone.ancestors)
    and every animal: Animal {
      (any remark in @remarks.unanswered { remark.subject == animal })
        == any ancestor in alone.ancestors {
          ancestor.animal == animal and ancestor.parentage is :unanswered
        }
    }
}

pub spec fn Trial.awaits(self, registry: Text) -> Bool {
  @standing is :undecided
    and any remark in @remarks.unanswered { remark.subject.registry == registry }
}

pub spec fn each_wait_is_named(trials: [Trial]) -> Bool {
  every found in trials {
    if found.standing is :undecided { not found.remarks.unanswered.is_empty() }
  }
}

// The registries whose replies would decide it. One may be listed more than once.
pub fn Trial.awaited(self) -> List<Text> {
  claim every code: Text { result.has(code) == @awaits(code) }

  if @standing is :undecided {
    @remarks.unanswered.map(remark => remark.subject.registry)
  } else {
    []
  }
}

// The lower fraction comes first, and of two that tie, the bull that the plan lists first.
pub spec fn Trial.is_ahead_of(self, other: Trial) -> Bool {
  opaque

  not other.fraction.is_at_most(@fraction)
    or (@fraction.is_at_most(other.fraction) and @position < other.position)
}

pub fn Trial.comes_before(self, other: Trial) -> Bool {
  claim result == @is_ahead_of(other)

  @fraction.is_below(other.fraction)
    or (not other.fraction.is_below(@fraction) and @position < other.position)
}

pub proof fn ranks_carry(a: Trial, b: Trial, c: Trial) {
  require a.is_ahead_of(b), b.is_ahead_of(c)

  about a.is_ahead_of(b), b.is_ahead_of(c)

  claim a.is_ahead_of(c)
}
