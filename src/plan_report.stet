// Words a plan's choices for a registrar.
import ./choice { Choice, cows_given }
import ./limit { Limit }
import ./pedigree { Generations }
import ./plan { Quotas }
import ./record_errors { RecordError }
import ./report { Remarks, Row, section }

pub fn write(depth: Generations, limit: Limit, quotas: Quotas, choices: [Choice]) -> Text {
  claim result.starts_with(
    headline(depth, limit)
      + section("Choices", choices.map(choice_row))
      + section("Bulls", bull_rows(quotas, choices))
  )
  claim terminates

  var gathered = Gathered {}
  for choice in choices {
    for trial in choice.trials { gathered.add(trial.remarks) }
  }

  headline(depth, limit)
    + section("Choices", choices.map(choice_row))
    + section("Bulls", bull_rows(quotas, choices))
    + section("Matings", choices.flat_map(mating_rows))
    + section("Errors", gathered.errors.values())
    + section("Unknown parents", gathered.unknown.values())
    + section("Unanswered branches", gathered.unanswered.values())
}

fn headline(depth: Generations, limit: Limit) -> Text {
  "Mating plan to generation {depth}, with a limit of {limit}%\n"
}

// The first row about each error or animal. Two errors are equal if they're of one kind and about
// one animal, but two loops only if their whole lines are the same.
type Gathered {
  errors: Map<RecordError, Row> = Map(),
  unknown: Map<Text, Row> = Map(),
  unanswered: Map<Text, Row> = Map(),
}

fn Gathered.add(edit self, remarks: Remarks) {
  for (error, row) in remarks.errors { _ = @errors.get_or_insert(error, row) }
  for row in remarks.unknown { _ = @unknown.get_or_insert(row[0], row) }
  for row in remarks.unanswered { _ = @unanswered.get_or_insert(row[0], row) }
}

fn choice_row(choice: Choice) -> Row {
  claim result.size == 3 and result[0] == "{choice.cow.registry}:{choice.cow.name}"
  claim result[1] == if choice.bull is some(bull) { "{bull.registry}:{bull.name}" } else { "none" }
  claim (result[2] == "settled") == choice.waiting_on.is_empty()

  [
    "{choice.cow}",
    if choice.bull is some(bull) { "{bull}" } else { "none" },
    if choice.waiting_on.is_empty() {
      "settled"
    } else {
      "waiting on {choice.waiting_on.join(", ")}"
    },
  ]
}

fn bull_rows(quotas: Quotas, choices: [Choice]) -> List<Row> {
  claim result.size == quotas.size and every at, bull in quotas.keys() {
    result[at] == ["{bull.registry}:{bull.name}", "{cows_given(bull, choices)} of {quotas[bull]}"]
  }

  quotas.map((bull, quota) => ["{bull}", "{choices.count(made => made.bull == bull)} of {quota}"])
}

fn mating_rows(choice: Choice) -> List<Row> {
  choice.trials.map(trial => [
    "{choice.cow}",
    "{trial.bull}",
    "{trial.fraction}",
    trial.fraction.percent(),
    trial.standing.name,
    trial.verdict.words,
  ])
}
