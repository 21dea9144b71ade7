import ./animals { Parents }
import ./herds { id }

fn american() -> Registry {
  Registry("US", books.parse("US:son US:old NL:dam\nUS:old ? NL:older\nUS:own US:own ?")["US"])
}

fn about(animal: Str, generations: Generations, inquiry: Int = 1, number: Int = 1) -> Question {
  Question { round: Round { inquiry, number }, animal: id(animal), generations }
}

test "a registry answers for its own animals, and refers imported ones onward" {
  var registry = american()
  response = registry.receive(about("US:son", 3))
  expect response.fragment.answers == Map.of_pairs([
    (id("US:son"), Answer.recorded(Parents { sire: id("US:old"), dam: id("NL:dam") })),
    (id("US:old"), Answer.recorded(Parents { sire: none, dam: id("NL:older") })),
  ])
  expect response.referrals == [about("NL:dam", 2), about("NL:older", 1)]
}

test "a question goes no further back than it asks" {
  var registry = american()
  response = registry.receive(about("US:son", 1))
  expect response.fragment.answers.keys() == [id("US:son")] and response.referrals.is_empty()
}

test "only an animal's own registry can say that it has no record" {
  var registry = american()
  expect registry.receive(about("US:stray", 2)).fragment.answers[id("US:stray")] == :no_record
  expect registry.receive(about("NL:stray", 2)).messages() == [:question(about("NL:stray", 2))]
}

test "a second question is combined with the first, unless it goes deeper" {
  var registry = american()
  _ = registry.receive(about("US:son", 2))
  repeat = registry.receive(each(about("US:son", 2), about("US:son", 1), about("US:old", 1)))
  expect repeat.messages().is_empty() and repeat.combined == 1
  expect registry.receive(about("US:old", 2)).referrals == [about("NL:older", 1)]
}

test "a retry, or another inquiry's question, is answered again" {
  var registry = american()
  first = registry.receive(about("US:son", 3))
  again = each(about("US:son", 3, number: 2), about("US:son", 3, inquiry: 2))
  expect registry.receive(again).fragment
    == Fragment { inquiry: again.round.inquiry, answers: first.fragment.answers }
}

test "a crash loses the questions, and keeps the book" {
  var registry = american()
  first = registry.receive(about("US:son", 3))
  registry.crash()
  expect registry.receive(about("US:son", 3)) == first
}

test "a question that comes around a loop ends there" {
  var registry = american()
  expect registry.receive(about("US:own", Int.max_value())).combined == 1
}
