// Chooses a bull for a cow.
import ./animals { Animal }
import ./findings { Verdict }
import ./limit { Limit }
import ./pedigree { Answers, Generations, Mating }
import ./standing { is_thin }
import ./trial { Trial, findings_for }

// `trials` go from the lowest fraction up. The choice is settled if it's `waiting_on` no registry.
pub data Choice { cow: Animal, trials: List<Trial>, bull: Animal?, waiting_on: List<Text> }

pub fn choose(
  cow: Animal,
  bulls: [Animal],
  depth: Generations,
  limit: Limit,
  answers: Answers,
) -> Choice {
  claim result.cow == cow and are_trials_of(result.trials, cow, bulls, depth, limit, answers)
  claim is_ranked(result.trials) and result.follows_from_trials()

  // She's never given a bull whose mating is faulty, provisional, over the limit or thin.
  claim if result.bull is some(sire) {
    alone = findings_for(Mating { sire, dam: cow, depth }, answers)
    bulls.has(sire)
      and alone.verdict() is :final
      and alone.inbreeding.fraction.is_at_most_ratio(limit.millionths, 1_000_000)
      and not is_thin(sire, alone.ancestors)
  }

  claim terminates

  var trials = List<Trial>()
  for position, sire in bulls {
    trials.push(Trial(Mating { sire, dam: cow, depth }, position, limit, answers))
  }

  rank(edit trials)
  pick(cow, trials)
}

// Each bull is tried with her once.
pub spec fn are_trials_of(
  trials: [Trial],
  cow: Animal,
  bulls: [Animal],
  depth: Generations,
  limit: Limit,
  answers: Answers,
) -> Bool {
  trials.size == bulls.size
    and (every position in 0..bulls.size {
      any trial in trials { trial.position == position }
    })
    and every trial in trials {
      bulls.get(trial.position) is some(sire)
        and trial.is_of(Mating { sire, dam: cow, depth }, limit, answers)
    }
}

pub spec fn is_ranked(trials: [Trial]) -> Bool {
  every j in 0..trials.size {
    every i in 0..j { trials[i].is_ahead_of(trials[j]) }
  }
}

// A sort's claims about order don't cover a comparison that allocates, so its answer is checked.
fn rank(edit trials: List<Trial>) {
  claim is_ranked(trials) and is_permutation(trials, old trials)

  trials.sort_with((a, b) => a.comes_before(b))
  for at, next in trials {
    if at > 0 and not trials[at - 1].comes_before(next) { panic("a sort puts trials in order") }
  }
}

// Her bull is that of the first row that's within, and she waits for the undecided rows before it.
pub spec fn Choice.follows_from_trials(self) -> Bool {
  chosen = @trials.find_where(trial => trial.standing is :within) else @trials.size
  @bull == @trials.get(chosen)?.bull and are_awaited_by(@waiting_on, @trials[..chosen])
}

spec fn are_awaited_by(registries: [Text], trials: [Trial]) -> Bool {
  every code: Text {
    registries.has(code) == any trial in trials {
      trial.standing is :undecided and any animal in trial.unanswered { animal.registry == code }
    }
  }
}

fn pick(cow: Animal, take trials: List<Trial>) -> Choice {
  claim result.cow == cow and result.trials == trials and result.follows_from_trials()

  chosen = trials.find_where(trial => trial.standing is :within) else trials.size
  Choice {
    cow,
    bull: trials.get(chosen)?.bull,
    // A late reply can only raise a fraction or bring an error, so no later bull can overtake.
    waiting_on: awaited_by(trials[..chosen]),
    trials,
  }
}

fn awaited_by(trials: [Trial]) -> List<Text> {
  claim are_awaited_by(result, trials)

  unanswered =
    trials.filter(trial => trial.standing is :undecided).flat_map(trial => trial.unanswered)
  Set.of(unanswered.map(animal => animal.registry)).keys().sorted()
}

// An error in any mating outranks a silence in any other.
pub fn overall_verdict(choices: [Choice]) -> Verdict {
  claim result.exit_code
    == if has_code(choices, 1) { 1 } else if has_code(choices, 3) { 3 } else { 0 }

  verdicts = choices.flat_map(choice => choice.trials.map(trial => trial.verdict))
  has_errors = verdicts.any(verdict => verdict is :faulty | :provisional_and_faulty)
  findings.verdict_for(has_errors, verdicts.all(verdict => verdict is :final | :faulty))
}

spec fn has_code(choices: [Choice], exit_code: Int) -> Bool {
  any choice in choices {
    any trial in choice.trials { trial.verdict.exit_code == exit_code }
  }
}
