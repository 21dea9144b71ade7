// Tries one mating of a plan.
import ./animals { Animal }
import ./findings { Findings, Verdict }
import ./fraction { Fraction }
import ./limit { Limit }
import ./pedigree { Answers, Mating }
import ./report { Remarks }
import ./standing { Standing }

// A plan has thousands of matings, so this keeps only what its report needs of each pedigree.
// `position` is the bull's among the plan's bulls.
pub data Trial {
  bull: Animal,
  position: Size,
  fraction: Fraction,
  verdict: Verdict,
  standing: Standing,
  unanswered: List<Animal>,
  remarks: Remarks,
}

// The answers may be about a whole herd. The mating's own pedigree takes just those that it needs.
pub fn Trial.new(mating: Mating, position: Size, limit: Limit, answers: Answers) -> Trial {
  findings = Findings(mating, pedigree.assemble(mating.scope(), answers))
  unanswered = findings.ancestors.filter(ancestor => ancestor.parentage is :unanswered)
  Trial {
    bull: mating.sire,
    position,
    fraction: findings.inbreeding.fraction,
    verdict: findings.verdict(),
    standing: standing.judge(findings, limit),
    unanswered: unanswered.map(ancestor => ancestor.animal),
    remarks: report.remarks(findings),
  }
}

pub fn Trial.comes_before(self, other: Trial) -> Bool {
  @fraction.is_below(other.fraction)
    or (not other.fraction.is_below(@fraction) and @position < other.position)
}
