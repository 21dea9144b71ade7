// Finds the cows whose bull has too many vacancies for late replies to matter.
//
// Leave out the cows who have an undecided row, and let the rest choose. Putting one back frees no
// vacancy, and fills at most one: she can push a cow on to another bull, but only by taking hers.
import ./choice { Choice }
import ./courses { Course, is_sure }
import ./plan { Plan }
import ./trial { Trial }
import ./vacancies { Vacancies }

// Says of each cow, in the plan's order, whether those left out are too few to change her bull.
pub fn protected_cows(herd: Plan, choices: [Choice]) -> List<Bool> {
  claim result.size == choices.size and are_sure_if(result, herd, choices)

  var margin = Margin(herd), protected = List<Bool>()
  for at, made in choices {
    invariant protected.size == at and are_sure_if(protected, herd, choices)
    invariant every one: Course {
      if one.is_possible(herd, choices) { margin.covers(one.vacancies(herd, choices, at)) }
    }

    protected.push(margin.protects(made.trials))
    margin = margin.after(made.trials)
  }

  protected
}

spec fn are_sure_if(protected: [Bool], herd: Plan, choices: [Choice]) -> Bool {
  every at, is_protected in protected {
    if is_protected { is_sure(at, herd, choices) }
  }
}

// `vacancies` are those that the rest leave.
type Margin { vacancies: Vacancies, cows_left_out: Size = 0 }

spec fn Margin.covers(self, actual: Vacancies) -> Bool {
  are_at_most(actual.by_bull, @vacancies.by_bull)
    and total(@vacancies.by_bull) - total(actual.by_bull) <= @cows_left_out
}

spec fn are_at_most(actual: [Size?], most: [Size?]) -> Bool {
  actual.size == most.size
    and every position in 0..most.size { is_at_most(actual[position], most[position]) }
}

spec fn is_at_most(actual: Size?, most: Size?) -> Bool {
  bound = most else return actual is none
  actual is some(count) and count <= bound
}

spec fn total(counts: [Size?]) -> Int { counts.sum(count => count else 0) }

fn Margin.new(herd: Plan) -> Margin {
  claim result.covers(courses.at_first(herd))

  Margin { vacancies: Vacancies(herd) }
}

// Whether the next cow is sure of her row, whatever those who were left out get.
fn Margin.protects(self, trials: [Trial]) -> Bool {
  claim every actual: Vacancies {
    every row in 0..=trials.size {
      if result and @covers(actual) and actual.allow(trials, row) {
        row == @vacancies.first_usable_row(trials)
      }
    }
  }

  if has_undecided(trials) { return false }
  trial = trials.get(@vacancies.first_usable_row(trials)) else return true
  count = @vacancies.by_bull[trial.position] else return true

  // All the bulls together lose at most a vacancy for each cow who was left out, so he does too.
  prove every actual: Vacancies {
    if @covers(actual) and count > @cows_left_out { actual.of_bull(trial.position) != 0 }
  }

  count > @cows_left_out
}

fn Margin.after(self, trials: [Trial]) -> Margin {
  claim every actual: Vacancies {
    every row in 0..=trials.size {
      if @covers(actual) and actual.allow(trials, row) { result.covers(actual.after(trials, row)) }
    }
  }

  var next = copy self
  if has_undecided(trials) { next.cows_left_out += 1 } else { next.vacancies.fill(trials) }
  next
}

fn has_undecided(trials: [Trial]) -> Bool { trials.any(trial => trial.standing is :undecided) }
