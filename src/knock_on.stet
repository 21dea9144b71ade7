// Finds the cows whose bull a late reply could change, even if it's about another cow's mating: a
// cow above could then take a bull's last place, or give it back.
import ./choice { Choice }
import ./outlook { Outlook }
import ./plan { Plan }
import ./trial { Trial }

// Returns the registries that each cow's bull depends on, sorted.
pub fn doubts(herd: Plan, choices: [Choice], max_ways: Int = 1000) -> List<List<Text>> {
  var outlook = Outlook(herd, max_ways), by_cow = List<List<Text>>()

  // The registries that each bull's count of cows depends on.
  var by_bull = List.filled(herd.bulls.size, Set<Text>())
  for made in choices {
    by_cow.push(pass_on_doubts(made.trials, outlook, edit by_bull))
    outlook = outlook.after(made.trials)
  }

  by_cow
}

// A cow who could end up with several rows takes on the doubts about each, and passes them all on
// to those rows' bulls. Returns hers.
fn pass_on_doubts(trials: [Trial], outlook: Outlook, edit by_bull: [Set<Text>]) -> List<Text> {
  rows = outlook.possible_rows(trials)
  if rows.size == 1 { return [] }

  candidates = rows.filter(row => row < trials.size)
  var hers = Set<Text>()
  for row in candidates {
    trial = trials[row]
    hers.extend(trial.awaited())
    if outlook.may_be_full(trial.position) { hers.add_all(by_bull[trial.position]) }
  }

  for row in candidates { by_bull[trials[row].position].add_all(hers) }
  hers.keys().sorted()
}
