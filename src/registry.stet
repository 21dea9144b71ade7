// The rules that each registry follows. It knows only its own book, and never waits for another.
import ./animals { Animal, Answer }
import ./books { Book }
import ./messages { Fragment, Message, Question, Round }
import ./pedigree { Answers, Generations }

pub type Registry {
  code: Text,
  book: Book,

  // The most generations that each round has asked for, above each animal.
  traced: Map<(Round, Animal), Generations> = Map(),
}

// What a registry does about a question. `combined` counts the lines that joined an earlier one.
pub data Response { fragment: Fragment, referrals: List<Question>, combined: Int }

pub fn Registry.new(code: Str, take book: Book) -> Registry { Registry { code, book } }

// Answers as far back as this registry's own animals go, and refers the rest onward.
pub fn Registry.receive(edit self, question: Question) -> Response {
  var answers: Answers = Map(), referrals = List<Question>(), combined = 0

  // Nearer generations come first, so that an animal's deepest question is the one that's traced.
  var questions: List<Question> = [question], next = 0
  while next < questions.size {
    asked = questions[next]
    next += 1
    if asked.animal.registry != @code {
      referrals.push(asked)
    } else if @has_traced(asked) {
      combined += 1
    } else {
      answer = look_up(@book, asked.animal)
      @traced[(asked.round, asked.animal)] = asked.generations
      questions.append(follow_ups(asked, answer))
      answers[asked.animal] = answer
    }
  }

  Response { fragment: Fragment { inquiry: question.round.inquiry, answers }, referrals, combined }
}

// A question that goes deeper than the earlier ones can't be combined with them, since they
// stopped short of what it asks for.
fn Registry.has_traced(self, question: Question) -> Bool {
  @traced.get((question.round, question.animal)) is some(deepest)
    and deepest >= question.generations
}

fn look_up(book: Book, animal: Animal) -> Answer {
  if book.get(animal) is some(parents) { :recorded(parents) } else { :no_record }
}

fn follow_ups(question: Question, answer: Answer) -> List<Question> {
  :recorded(parents) = answer else return []
  generations = Generations.of(question.generations - 1) else return []
  parents.known().map(animal => Question { round: question.round, animal, generations })
}

// The book survives a crash, but the memory of questions doesn't.
pub fn Registry.crash(edit self) { @traced.clear() }

pub fn Response.messages(self) -> List<Message> {
  var outgoing = @referrals.map(referral => Message.question(referral))
  if not @fragment.answers.is_empty() { outgoing.push(:fragment(@fragment)) }
  outgoing
}
