// Says how late replies could make a plan's choices go. Only claims use this.
import ./animals { Animal }
import ./choice { Choice }
import ./plan { Plan }
import ./trial { Trial }

// How many more cows each bull may have, at his position. It's none if he has no quota.
pub spec data Vacancies { by_bull: List<Int?> }

pub spec fn Vacancies.of_bull(self, position: Int) -> Int? {
  if 0 <= position < @by_bull.size { @by_bull[position] } else { none }
}

// She can pass over any undecided row, but one that's within only if its bull is full. The row past
// her last stands for no bull.
pub spec fn Vacancies.allow(self, trials: [Trial], row: Int) -> Bool {
  0 <= row <= trials.size
    and (if row < trials.size {
      trials[row].standing is :undecided | :within and @of_bull(trials[row].position) != 0
    })
    and every passed in 0..row {
      if trials[passed].standing is :within { @of_bull(trials[passed].position) == 0 }
    }
}

pub spec fn Vacancies.after(self, trials: [Trial], row: Int) -> Vacancies {
  trial = trials.get(row) else return self
  places = @of_bull(trial.position) else return self
  Vacancies { by_bull: @by_bull.with_item_at(trial.position, places - 1) }
}

// The row that each cow ends up with.
pub spec data Course { rows: List<Int> }

// What the first `cows` cows leave.
pub spec fn Course.vacancies(self, herd: Plan, choices: [Choice], cows: Int) -> Vacancies {
  if not (0 < cows <= min(@rows.size, choices.size)) { return at_first(herd) }

  @vacancies(herd, choices, cows - 1).after(choices[cows - 1].trials, @rows[cows - 1])
}

pub spec fn at_first(herd: Plan) -> Vacancies {
  Vacancies { by_bull: herd.bulls.map(bull => quota_of(bull, herd)) }
}

spec fn quota_of(bull: Animal, herd: Plan) -> Int? {
  if herd.quotas.has(bull) { herd.quotas[bull] } else { none }
}

pub spec fn Course.is_possible(self, herd: Plan, choices: [Choice]) -> Bool {
  @rows.size == choices.size and every at in 0..choices.size {
    @vacancies(herd, choices, at).allow(choices[at].trials, @rows[at])
  }
}

// The cow at this place in the plan ends up with the same row, however the choices go.
pub spec fn is_sure(at: Int, herd: Plan, choices: [Choice]) -> Bool {
  every one: Course {
    every other: Course {
      if one.is_possible(herd, choices) and other.is_possible(herd, choices) {
        one.rows.get(at) == other.rows.get(at)
      }
    }
  }
}
