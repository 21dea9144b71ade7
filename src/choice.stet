// Chooses a bull for a cow.
import ./animals { Animal }
import ./findings { Verdict }
import ./limit { Limit }
import ./pedigree { Answers, Generations, Mating }
import ./trial { Trial }

// `trials` go from the lowest fraction up. The choice is settled if it's `waiting_on` no registry.
pub data Choice { cow: Animal, trials: List<Trial>, bull: Animal?, waiting_on: List<Text> }

pub fn choose(
  cow: Animal,
  bulls: [Animal],
  depth: Generations,
  limit: Limit,
  answers: Answers,
) -> Choice {
  var trials = List<Trial>()
  for position, sire in bulls {
    trials.push(Trial(Mating { sire, dam: cow, depth }, position, limit, answers))
  }

  trials.sort_with((a, b) => a.comes_before(b))
  chosen = trials.find_where(trial => trial.standing is :within) else trials.size
  Choice {
    cow,
    bull: trials.get(chosen)?.bull,
    // A late reply can only raise a fraction or bring an error, so no later bull can overtake.
    waiting_on: awaited_by(trials[..chosen]),
    trials,
  }
}

fn awaited_by(trials: [Trial]) -> List<Text> {
  var registries = Set<Text>()
  for trial in trials {
    if trial.standing is not :undecided { continue }
    for animal in trial.unanswered { _ = registries.add(animal.registry) }
  }

  registries.keys().sorted()
}

// An error in any mating outranks a silence in any other.
pub fn overall_verdict(choices: [Choice]) -> Verdict {
  has_errors = choices.any(choice => choice.trials.any(trial => trial.standing is :faulty))
  is_complete = choices.all(choice => choice.trials.all(trial => trial.unanswered.is_empty()))
  findings.verdict_for(has_errors, is_complete)
}
