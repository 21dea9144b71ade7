// Finds the cows whose bull has too many places left for late replies to matter.
//
// Leave out the cows who have an undecided row, and let the rest choose. Putting one back frees no
// place, and uses at most one: she can push a cow on to another bull, but only by taking her place.
import ./choice { Choice }
import ./courses { Course, Vacancies, is_sure }
import ./plan { Plan }
import ./trial { Trial }

// Says of each cow, in the plan's order, whether that margin makes her sure of her bull.
pub fn protected_cows(herd: Plan, choices: [Choice]) -> List<Bool> {
  claim result.size == choices.size and are_sure_if(result, herd, choices)

  var margin = Margin(herd), protected = List<Bool>()
  for at, made in choices {
    invariant protected.size == at and are_sure_if(protected, herd, choices)
    invariant every one: Course {
      if one.is_possible(herd, choices) { margin.covers(one.vacancies(herd, choices, at)) }
    }

    protected.push(margin.protects(made.trials))
    margin = margin.after(made.trials)
  }

  protected
}

spec fn are_sure_if(protected: [Bool], herd: Plan, choices: [Choice]) -> Bool {
  every at, is_protected in protected {
    if is_protected { is_sure(at, herd, choices) }
  }
}

// `places` is what the rest leave of each bull's quota, at his position, or none if he has no
// quota.
type Margin { places: List<Int?>, cows_left_out: Size = 0 }

spec fn Margin.covers(self, actual: Vacancies) -> Bool {
  are_at_most(actual.by_bull, @places) and total(@places) - total(actual.by_bull) <= @cows_left_out
}

spec fn are_at_most(actual: [Int?], places: [Int?]) -> Bool {
  actual.size == places.size
    and every position in 0..places.size { is_at_most(actual[position], places[position]) }
}

spec fn is_at_most(actual: Int?, places: Int?) -> Bool {
  most = places else return actual is none
  actual is some(count) and 0 <= count <= most
}

spec fn total(places: [Int?]) -> Int { places.sum(count => count else 0) }

fn Margin.new(herd: Plan) -> Margin {
  claim result.covers(courses.at_first(herd))

  Margin { places: herd.bulls.map(bull => herd.quotas.get(bull).map(quota => Int(quota))) }
}

// Whether the next cow is sure of her row, whatever those who were left out get.
fn Margin.protects(self, trials: [Trial]) -> Bool {
  claim every actual: Vacancies {
    every row in 0..=trials.size {
      if result and @covers(actual) and actual.allow(trials, row) { row == @chosen_row(trials) }
    }
  }

  if has_undecided(trials) { return false }
  trial = trials.get(@chosen_row(trials)) else return true
  places = @places[trial.position] else return true

  // All the bulls together lose at most a place for each cow who was left out, so he does too.
  prove every actual: Vacancies {
    if @covers(actual) and places > @cows_left_out { actual.of_bull(trial.position) != 0 }
  } by {
    no_bull_lacks_more_than_all(actual.by_bull, @places, trial.position)
  }

  places > @cows_left_out
}

fn Margin.after(self, trials: [Trial]) -> Margin {
  claim every actual: Vacancies {
    every row in 0..=trials.size {
      if @covers(actual) and actual.allow(trials, row) { result.covers(actual.after(trials, row)) }
    }
  }

  var next = copy self
  if has_undecided(trials) {
    next.cows_left_out += 1
  } else if trials.get(@chosen_row(trials)) is some(trial)
      and @places[trial.position] is some(places) {
    next.places[trial.position] = places - 1
  }

  next
}

fn has_undecided(trials: [Trial]) -> Bool { trials.any(trial => trial.standing is :undecided) }

fn Margin.chosen_row(self, trials: [Trial]) -> Int {
  trials.find_where(
    trial => trial.standing is :within and @places.get(trial.position) is not some(0)
  ) else trials.size
}

proof fn no_bull_lacks_more_than_all(actual: [Int?], places: [Int?], position: Int) {
  require are_at_most(actual, places), 0 <= position < places.size

  claim (places[position] else 0) - (actual[position] else 0) <= total(places) - total(actual)
}
