// Chooses a bull for a cow.
import ./animals { Animal }
import ./inbreeding { fraction_only }
import ./limit { Limit }
import ./pedigree { Answers, Generations, Mating }
import ./plan { Plan, Quotas }
import ./standing { is_thin }
import ./trial { Trial, findings_for }
import ./vacancies { Vacancies }

// `trials` go from the lowest fraction up. The choice is settled if it's `waiting_on` no registry.
pub data Choice { cow: Animal, trials: List<Trial>, bull: Animal?, waiting_on: List<Text> }

// `vacancies` are those that the cows above her have left.
pub fn choose(
  cow: Animal,
  herd: Plan,
  vacancies: Vacancies,
  depth: Generations,
  limit: Limit,
  answers: Answers,
) -> Choice {
  claim result.cow == cow and are_trials_of(result.trials, cow, herd.bulls, depth, limit, answers)
  claim is_ranked(result.trials) and result.follows_with(vacancies, herd)
  claim result.bull == result.trials.get(vacancies.first_usable_row(result.trials))?.bull

  // She's never given a bull whose mating is faulty, provisional, over the limit or thin.
  claim if result.bull is some(sire) {
    alone = findings_for(Mating { sire, dam: cow, depth }, answers)
    herd.bulls.has(sire)
      and alone.verdict() is :final
      and fraction_only(alone.family).is_at_most_ratio(limit.millionths, 1_000_000)
      and not is_thin(sire, alone.ancestors)
  }

  claim terminates

  var trials = List<Trial>()
  for position, sire in herd.bulls {
    trials.push(Trial(Mating { sire, dam: cow, depth }, position, limit, answers))
  }

  rank(edit trials)
  pick(cow, trials, vacancies)
}

// Each bull is tried with her once.
pub spec fn are_trials_of(
  trials: [Trial],
  cow: Animal,
  bulls: [Animal],
  depth: Generations,
  limit: Limit,
  answers: Answers,
) -> Bool {
  trials.size == bulls.size
    and (every position in 0..bulls.size {
      any trial in trials { trial.position == position }
    })
    and every trial in trials {
      bulls.get(trial.position) is some(sire)
        and trial.is_of(Mating { sire, dam: cow, depth }, limit, answers)
    }
}

pub spec fn is_ranked(trials: [Trial]) -> Bool {
  every j in 0..trials.size {
    every i in 0..j { trials[i].is_ahead_of(trials[j]) }
  }
}

// A sort's claims about order don't cover a comparison that allocates, so its answer is checked.
fn rank(edit trials: List<Trial>) {
  claim is_ranked(trials) and is_permutation(trials, old trials)

  trials.sort_with((a, b) => a.comes_before(b))
  for at, next in trials {
    if at > 0 and not trials[at - 1].comes_before(next) { panic("a sort puts trials in order") }
  }
}

pub spec fn cows_given(bull: Animal, choices: [Choice]) -> Int {
  choices.count(made => made.bull == bull)
}

pub spec fn is_full(bull: Animal, quotas: Quotas, above: [Choice]) -> Bool {
  quotas.get(bull) is some(quota) and cows_given(bull, above) >= quota
}

pub spec fn are_left_by(vacancies: Vacancies, herd: Plan, above: [Choice]) -> Bool {
  vacancies.by_bull.size == herd.bulls.size and every position, bull in herd.bulls {
    if herd.quotas.get(bull) is some(quota) {
      vacancies.of_bull(position) is some(count) and count == quota - cows_given(bull, above)
    } else {
      vacancies.of_bull(position) is none
    }
  }
}

// Her first row that's within, passing over full bulls. If there's none, it's past her last row.
pub spec fn chosen_row(trials: [Trial], quotas: Quotas, above: [Choice]) -> Int {
  trials.find_where(trial => trial.standing is :within and not is_full(trial.bull, quotas, above))
    else trials.size
}

pub spec fn Choice.has_first_bull_left(self, quotas: Quotas, above: [Choice]) -> Bool {
  @bull == @trials.get(chosen_row(@trials, quotas, above))?.bull
}

// She has that row's bull, and waits for the undecided rows that are left before it.
pub spec fn Choice.follows_from_trials(self, quotas: Quotas, above: [Choice]) -> Bool {
  chosen = chosen_row(@trials, quotas, above)
  @has_first_bull_left(quotas, above) and every code: Text {
    @waiting_on.has(code) == any trial in @trials[..chosen] {
      not is_full(trial.bull, quotas, above) and trial.awaits(code)
    }
  }
}

spec fn Choice.follows_with(self, vacancies: Vacancies, herd: Plan) -> Bool {
  every above: List<Choice> {
    if are_left_by(vacancies, herd, above) { @follows_from_trials(herd.quotas, above) }
  }
}

fn pick(cow: Animal, take trials: List<Trial>, vacancies: Vacancies) -> Choice {
  claim result.cow == cow and result.trials == trials
  claim every herd: Plan {
    if every trial in trials { herd.bulls.get(trial.position) == trial.bull } {
      result.follows_with(vacancies, herd)
    }
  }

  chosen = vacancies.first_usable_row(trials)

  // A late reply can only raise a fraction or bring an error, so no later bull can overtake.
  var awaited = Set<Text>()
  for row, trial in trials[..chosen] {
    invariant every code: Text {
      awaited.has(code)
        == any passed in trials[..row] { vacancies.has_one_for(passed) and passed.awaits(code) }
    }

    if vacancies.has_one_for(trial) { awaited.extend(trial.awaited()) }
  }

  Choice { cow, bull: trials.get(chosen)?.bull, waiting_on: awaited.keys().sorted(), trials }
}
