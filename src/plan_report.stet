// Words a plan's choices for a registrar, and gives the verdict on the whole plan.
import ./choice { Choice, cows_given }
import ./findings { Verdict }
import ./limit { Limit }
import ./pedigree { Generations }
import ./plan { Quotas }
import ./plan_remarks { Gathered }
import ./report { Row, section }

pub fn write(depth: Generations, limit: Limit, quotas: Quotas, choices: [Choice]) -> Text {
  claim result.starts_with(
    headline(depth, limit)
      + section("Choices", choices.map(choice_row))
      + section("Bulls", bull_rows(quotas, choices))
  )
  claim terminates

  var gathered = Gathered {}
  for choice in choices {
    for trial in choice.trials { gathered.add(trial.remarks) }
  }

  headline(depth, limit)
    + section("Choices", choices.map(choice_row))
    + section("Bulls", bull_rows(quotas, choices))
    + section("Matings", choices.flat_map(mating_rows))
    + gathered.sections()
}

fn headline(depth: Generations, limit: Limit) -> Text {
  "Mating plan to generation {depth}, with a limit of {limit}%\n"
}

fn choice_row(choice: Choice) -> Row {
  claim result.size == 3 and result[0] == "{choice.cow.registry}:{choice.cow.name}"
  claim result[1] == if choice.bull is some(bull) { "{bull.registry}:{bull.name}" } else { "none" }
  claim (result[2] == "settled") == choice.waiting_on.is_empty()

  [
    "{choice.cow}",
    if choice.bull is some(bull) { "{bull}" } else { "none" },
    if choice.waiting_on.is_empty() {
      "settled"
    } else {
      "waiting on {choice.waiting_on.join(", ")}"
    },
  ]
}

fn bull_rows(quotas: Quotas, choices: [Choice]) -> List<Row> {
  claim result.size == quotas.size and every at, bull in quotas.keys() {
    result[at] == ["{bull.registry}:{bull.name}", "{cows_given(bull, choices)} of {quotas[bull]}"]
  }

  quotas.map((bull, quota) => ["{bull}", "{choices.count(made => made.bull == bull)} of {quota}"])
}

fn mating_rows(choice: Choice) -> List<Row> {
  choice.trials.map(trial => [
    "{choice.cow}",
    "{trial.bull}",
    "{trial.fraction}",
    trial.fraction.percent(),
    trial.standing.name,
    trial.verdict.words,
  ])
}

// An error in any mating outranks a silence in any other.
pub fn overall_verdict(choices: [Choice]) -> Verdict {
  claim result.exit_code
    == if has_code(choices, 1) { 1 } else if has_code(choices, 3) { 3 } else { 0 }

  verdicts = choices.flat_map(choice => choice.trials.map(trial => trial.verdict))
  has_errors = verdicts.any(verdict => verdict is :faulty | :provisional_and_faulty)
  findings.verdict_for(has_errors, verdicts.all(verdict => verdict is :final | :faulty))
}

spec fn has_code(choices: [Choice], exit_code: Int) -> Bool {
  any choice in choices {
    any trial in choice.trials { trial.verdict.exit_code == exit_code }
  }
}
