// The rules of the node that asks. It gathers fragments, and asks again about whatever is missing.
// Only it retries, so a registry has nothing to recover after a crash.
import ./animals { Animal }
import ./messages { Fragment, Question, Round }
import ./pedigree { Ancestor, Answers, Scope }

// A round is over when no fragment has come for this long.
pub const patience = 1s

pub type Tries = Int where it >= 1

// Times count from the start of the inquiry.
pub type Registrar {
  pub readonly inquiry: Int,
  pub readonly scope: Scope,
  pub readonly max_tries: Tries,
  pub readonly answers: Answers = Map(),
  tries: Map<Animal, Int> = Map(),
  pub readonly rounds: Int = 0,
  pub readonly deadline: Duration = 0s,
}
  claim @rounds >= 0 and every _, count in @tries { count <= @rounds }
  claim every method { @scope == old @scope and @max_tries == old @max_tries }

pub fn Registrar.new(inquiry: Int, take scope: Scope, max_tries: Tries) -> Registrar {
  Registrar { inquiry, scope, max_tries }
}

// A fragment is kept even if nothing links to it yet, since it may have overtaken the one that
// does.
pub fn Registrar.receive(edit self, fragment: Fragment, now: Duration) {
  // No answer is dropped, and none is made up.
  claim every animal: Animal {
    @answers.get(animal)
      == if fragment.inquiry == @inquiry and fragment.answers.has(animal) {
        fragment.answers.get(animal)
      } else {
        (old @answers).get(animal)
      }
  }

  claim every animal: Animal { @tries_left(animal) == (old self).tries_left(animal) }
  claim @deadline == if fragment.inquiry == @inquiry { now + patience } else { old @deadline }

  if fragment.inquiry != @inquiry { return }
  for animal, answer in fragment.answers { @answers[animal] = answer }
  @deadline = now + patience
}

// Call this at the deadline. Returns the questions to send, and the inquiry is over if there are
// none. Each animal has its own count of tries, so one that turns up late gets as many as the rest.
pub fn Registrar.next_round(edit self, now: Duration) -> List<Question> {
  // A timeout never turns into an answer.
  claim identical(@answers, old @answers)

  // It gives up on an animal only when its tries have run out.
  claim if result.is_empty() {
    every ancestor in @ancestors() {
      if ancestor.parentage is :unanswered {
        @tries.get(ancestor.animal) is some(tries) and tries >= @max_tries
      }
    }
  }

  // It asks only about unanswered ancestors, and each question uses up one of that animal's tries.
  claim every animal: Animal { @tries_left(animal) <= (old self).tries_left(animal) }
  claim every question in result {
    @tries_left(question.animal) < (old self).tries_left(question.animal)
      and any ancestor in @ancestors() {
        ancestor.animal == question.animal and ancestor.parentage is :unanswered
      }
  }

  // It asks about each one that has a try left, in a new round, and all the way to the depth.
  claim every question in result {
    question.round.inquiry == @inquiry and question.round.number == old @rounds + 1
  }

  claim every ancestor in @ancestors() {
    if ancestor.parentage is :unanswered and (old self).tries_left(ancestor.animal) > 0 {
      any question in result {
        question.animal == ancestor.animal
          and ancestor.generation + question.generations == @scope.depth
      }
    }
  }

  claim if result.is_empty() {
    identical(self, old self)
  } else {
    @rounds == old @rounds + 1 and @deadline == now + patience
  }

  round = Round { inquiry: @inquiry, number: @rounds + 1 }
  questions = @ancestors().filter(ancestor => @should_ask(ancestor)).map(ancestor => Question {
    round,
    animal: ancestor.animal,
    generations: @scope.depth - ancestor.generation,
  })

  if questions.is_empty() { return questions }

  prove every i in 0..questions.size {
    every j in 0..i { questions[i].animal != questions[j].animal }
  }

  for at, question in questions {
    invariant every animal: Animal {
      @tries.get(animal)
        == if any asked in questions[..at] { asked.animal == animal } {
          some(((old @tries).get(animal) else 0) + 1)
        } else {
          (old @tries).get(animal)
        }
    }

    @tries.increment(question.animal)
  }

  @rounds = round.number
  @deadline = now + patience
  questions
}

pub spec fn Registrar.is_new(self) -> Bool {
  @rounds == 0 and @answers.is_empty() and @tries.is_empty()
}

pub spec fn Registrar.tries_left(self, animal: Animal) -> Int {
  max(@max_tries - (@tries.get(animal) else 0), 0)
}

fn Registrar.should_ask(self, ancestor: Ancestor) -> Bool {
  ancestor.parentage is :unanswered and (@tries.get(ancestor.animal) else 0) < @max_tries
}

// The pedigree, as far as it's been answered.
pub fn Registrar.ancestors(self) -> List<Ancestor> { pedigree.assemble(@scope, @answers) }
