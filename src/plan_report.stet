// Words a plan's choices for a registrar.
import ./choice { Choice }
import ./limit { Limit }
import ./pedigree { Generations }
import ./report { Row, section }

pub fn write(depth: Generations, limit: Limit, choices: [Choice]) -> Text {
  "Mating plan to generation {depth}, with a limit of {limit}%\n"
    + section("Choices", choices.map(choice_row))
    + section("Matings", choices.flat_map(mating_rows))
}

fn choice_row(choice: Choice) -> Row {
  [
    "{choice.cow}",
    if choice.bull is some(bull) { "{bull}" } else { "none" },
    if choice.waiting_on.is_empty() {
      "settled"
    } else {
      "waiting on {choice.waiting_on.join(", ")}"
    },
  ]
}

fn mating_rows(choice: Choice) -> List<Row> {
  choice.trials.map(trial => [
    "{choice.cow}",
    "{trial.bull}",
    "{trial.fraction}",
    trial.fraction.percent(),
    trial.standing.name,
    trial.verdict.words,
  ])
}
