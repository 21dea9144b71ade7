// Words what happened on the network, with a line for each event.
import unicode
import ./messages { Fragment, Question }
import ./registry { Response }
import ./simulation { Event }

pub fn write(log: [(Duration, Event)]) -> Text {
  unicode.format_table(log.map(((time, event)) => row(time, event)), [:right])
}

fn row(time: Duration, event: Event) -> List<Text> {
  (node, action) = describe(event)
  ["{time.ms()}ms", node, action]
}

fn describe(event: Event) -> (Text, Text) {
  match event {
    :asked(question) =>
      ("registrar", "asks about {subject(question)} in round {question.round.number}")
    :gathered(fragment) => ("registrar", "hears about {subjects(fragment)}")
    :handled(question, response) =>
      (question.animal.registry, "gets {subject(question)}; {actions(response)}")
    :unheard(question) => (question.animal.registry, "is silent, and misses {subject(question)}")
    :lost(:question(question)) => ("network", "loses the question about {subject(question)}")
    :lost(:fragment(fragment)) => ("network", "loses the answer about {subjects(fragment)}")
    :crashed(outage) if outage.length is some(length) => (outage.registry, "goes down for {length}")
    :crashed(outage) => (outage.registry, "goes down for good")
  }
}

fn actions(response: Response) -> Text {
  var done = List<Text>()
  if not response.fragment.answers.is_empty() { done.push("answers {subjects(response.fragment)}") }
  if not response.referrals.is_empty() {
    done.push("refers {response.referrals.map(subject).join(", ")}")
  }

  if response.combined > 0 {
    done.push("combines {response.combined.with_noun("question", "questions")}")
  }

  done.join("; ")
}

fn subject(question: Question) -> Text { "{question.animal}+{question.generations}" }

fn subjects(fragment: Fragment) -> Text {
  fragment.answers.map((animal, _) => "{animal}").join(", ")
}
