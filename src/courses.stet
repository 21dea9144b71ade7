// Says how late replies could make a plan's choices go. Only claims use this.
import ./animals { Animal }
import ./choice { Choice }
import ./plan { Plan }
import ./vacancies { Vacancies }

// The row that each cow ends up with.
pub spec data Course { rows: List<Int> }

// What the first `cows` cows leave.
pub spec fn Course.vacancies(self, herd: Plan, choices: [Choice], cows: Int) -> Vacancies {
  if not (0 < cows <= min(@rows.size, choices.size)) { return at_first(herd) }

  @vacancies(herd, choices, cows - 1).after(choices[cows - 1].trials, @rows[cows - 1])
}

pub spec fn at_first(herd: Plan) -> Vacancies {
  Vacancies { by_bull: herd.bulls.map(bull => quota_of(bull, herd)) }
}

spec fn quota_of(bull: Animal, herd: Plan) -> Size? {
  if herd.quotas.has(bull) { herd.quotas[bull] } else { none }
}

pub spec fn Course.is_possible(self, herd: Plan, choices: [Choice]) -> Bool {
  @rows.size == choices.size and every at in 0..choices.size {
    @vacancies(herd, choices, at).allow(choices[at].trials, @rows[at])
  }
}

// The cow at this position in the plan ends up with the same row, however the choices go.
pub spec fn is_sure(at: Int, herd: Plan, choices: [Choice]) -> Bool {
  every one: Course {
    every other: Course {
      if one.is_possible(herd, choices) and other.is_possible(herd, choices) {
        one.rows.get(at) == other.rows.get(at)
      }
    }
  }
}
