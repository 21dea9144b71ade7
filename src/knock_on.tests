import random
import ./animals { Animal }
import ./herds { bull_and_cow, id }
import ./limit { usual_limit }
import ./plan_remarks { Remark, Remarks }
import ./standing { Standing }

const standings: List<Standing> = [:within, :within, :within, :undecided, :thin]
const small_quotas: List<Text> = ["", "0", "1", "1", "2", "3"]

fn unanswered_in(registry: Str) -> Remark<Animal> {
  Remark { subject: id("{registry}:a"), row: [] }
}

// Four bulls, and cows whose rows are in any order, with any standings.
fn random_rows(
  seed: u32,
  cow_count: Size = 6,
  quotas: [Text] = small_quotas,
) -> (Plan, List<Choice>) {
  var rng = random.new(seed), text = "", choices = List<Choice>()
  for number in 0..4 {
    text.add("bull US:{number} {quotas[rng.below(quotas.size)]}\n")
  }

  for number in 0..cow_count { text.add("cow CA:{number}\n") }

  herd = plan.parse(text)
  blank = Trial(bull_and_cow(2), 0, usual_limit, Map())
  for cow in herd.cows {
    var trials = List<Trial>()
    for position, bull in herd.bulls {
      standing = standings[rng.below(standings.size)]
      remarks = Remarks { ..blank.remarks, unanswered: [unanswered_in("R{rng.below(4)}")] }
      trials.push(Trial { ..blank, bull, position, standing, remarks })
    }

    rng.shuffle(edit trials)
    choices.push(Choice { cow, trials, bull: none, waiting_on: [] })
  }

  (herd, choices)
}

// A larger herd, in which only about three cows have an undecided row.
fn mostly_decided_rows(seed: u32) -> (Plan, List<Choice>) {
  (herd, drawn) = random_rows(seed, 24, ["", "0", "2", "3", "4", "5", "6", "7", "9"])
  var rng = random.stream(seed, 2), choices = drawn
  for edit made in choices {
    if rng.chance(0.7) { made.trials.sort_by(trial => trial.position) }
    if rng.chance(0.2) { continue }
    for edit trial in made.trials {
      if trial.standing is :undecided { trial.standing = :within }
    }
  }

  (herd, choices)
}

// Every list of bulls that the cows could get, as each undecided row turns out within or not.
fn outcomes(herd: Plan, choices: [Choice], above: List<Animal?>) -> List<List<Animal?>> {
  hers = choices.get(above.size) else return [above]
  var found = List<List<Animal?>>()
  for trial in hers.trials {
    if herd.quotas.get(trial.bull) is some(quota)
        and above.count(bull => bull == trial.bull) == quota {
      continue
    }

    if trial.standing is :undecided | :within {
      found += outcomes(herd, choices, above + [trial.bull])
    }

    if trial.standing is :within { return found }
  }

  found + outcomes(herd, choices, above + [none])
}

fn can_change(herd: Plan, choices: [Choice]) -> List<Bool> {
  all = outcomes(herd, choices, [])
  List.filled_by(choices.size, at => all.any(bulls => bulls[at] != all[0][at]))
}

test "a cow is in doubt just when two outcomes give her different bulls" (seed: u32) {
  (herd, choices) = each(random_rows(seed), mostly_decided_rows(seed))
  expect doubts(herd, choices, max_ways_per_cow).map(codes => not codes.is_empty())
    == can_change(herd, choices)
}

test "merging the ways never hides a doubt" (seed: u32) {
  (herd, choices) = each(random_rows(seed), mostly_decided_rows(seed))
  changeable = can_change(herd, choices)
  for max_ways in [0, 2, 5, 12] {
    for at, codes in doubts(herd, choices, max_ways) {
      expect not (changeable[at] and codes.is_empty())
    }
  }
}

fn is_decided(hers: Choice) -> Bool { hers.trials.all(trial => trial.standing is not :undecided) }

test "a cow is settled if the undecided cows above are too few to fill her bull" (seed: u32) {
  (herd, choices) = mostly_decided_rows(seed)
  for max_ways in [0, 5, max_ways_per_cow] {
    for at, codes in doubts(herd, choices, max_ways) {
      if not is_decided(choices[at]) { continue }

      above = choices[..at].filter(is_decided)
      [bulls] = outcomes(herd, above + [choices[at]], []) else panic("nothing is undecided")
      if bulls[above.size] is some(bull) and herd.quotas.get(bull) is some(quota) {
        vacancies = quota - bulls[..above.size].count(given => given == bull)
        if vacancies <= at - above.size { continue }
      }

      expect codes.is_empty()
    }
  }
}

// A real reply may also reorder rows, or leave one waiting on another registry. She may then wait
// again, as tests in end_to_end/ show.
test "her bull can't change once her registries' rows are decided where they stand" (seed: u32) {
  (herd, choices) = random_rows(seed)
  var rng = random.stream(seed, 1)
  for at, codes in doubts(herd, choices, max_ways_per_cow) {
    var later = copy choices
    for edit made in later {
      for edit trial in made.trials {
        if trial.awaited().any(code => codes.has(code)) {
          trial.standing = if rng.chance(0.5) { :within } else { :over }
        }
      }
    }

    expect not can_change(herd, later)[at]
  }
}

// The cows' bulls, if just the undecided rows whose bits are set in `mask` turn out to be within.
fn outcome_of(mask: Int, undecided: [(Int, Int)], herd: Plan, choices: [Choice]) -> List<Animal?> {
  var bulls = List<Animal?>()
  for at, made in choices {
    var hers: Animal? = none
    for row, trial in made.trials {
      is_within = trial.standing is :within
        or (undecided.find((at, row)) is some(bit) and (mask & (1 << bit)) != 0)
      if is_within and herd.quotas.get(trial.bull) != bulls.count(bull => bull == trial.bull) {
        hers = trial.bull
        break
      }
    }

    bulls.push(hers)
  }

  bulls
}

// For each cow, the registries of the rows that could alone make the difference to her bull.
fn deciding_registries(herd: Plan, choices: [Choice]) -> List<List<Text>> {
  undecided = undecided_rows(choices)
  all = List.filled_by(1 << undecided.size, mask => outcome_of(mask, undecided, herd, choices))
  List.filled_by(choices.size, cow => {
    var codes = Set<Text>()
    for bit, (at, row) in undecided {
      for mask, bulls in all {
        if bulls[cow] != all[mask ^ (1 << bit)][cow] {
          codes.extend(choices[at].trials[row].awaited())
        }
      }
    }

    codes.keys().sorted()
  })
}

fn undecided_rows(choices: [Choice]) -> List<(Int, Int)> {
  var found = List<(Int, Int)>()
  for at, made in choices {
    for row, trial in made.trials {
      if trial.standing is :undecided { found.push((at, row)) }
    }
  }

  found
}

test "a cow names just the registries that could change her bull, or more after a merge" (
  seed: u32,
) {
  (herd, drawn) = random_rows(seed, 8)

  // Up to seven rows stay undecided, each with a registry of its own beside one that it may share.
  var rng = random.stream(seed, 1), choices = copy drawn, undecided = undecided_rows(drawn)
  rng.shuffle(edit undecided)
  for number, (at, row) in undecided {
    edit trial = choices[at].trials[row]
    if number < 7 {
      trial.remarks.unanswered.push(unanswered_in("S{number}"))
    } else {
      trial.standing = :over
    }
  }

  deciding = deciding_registries(herd, choices)
  expect doubts(herd, choices, max_ways_per_cow) == deciding
  for max_ways in [0, 2, 5, 12] {
    for at, codes in doubts(herd, choices, max_ways) {
      expect deciding[at].all(code => codes.has(code))
    }
  }
}
