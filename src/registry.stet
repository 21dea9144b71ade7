// The rules that each registry follows. It knows only its own book, and never waits for another.
import ./animals { Animal, Answer }
import ./books { Book }
import ./messages { Fragment, Message, Question, Round }
import ./pedigree { Answers, Generations }

pub type Registry {
  pub readonly code: Text,
  pub readonly book: Book,

  // The most generations that each round has asked for, above each animal.
  traced: Map<(Round, Animal), Generations> = Map(),
}

// What a registry does about a question. `combined` counts the lines that joined an earlier one.
pub data Response { fragment: Fragment, referrals: List<Question>, combined: Int }

pub fn Registry.new(code: Str, take book: Book) -> Registry { Registry { code, book } }

// Answers as far back as this registry's own animals go, and refers the rest onward.
pub fn Registry.receive(edit self, question: Question) -> Response {
  claim @code == old @code and identical(@book, old @book)
  claim result.fragment.inquiry == question.round.inquiry
  claim every animal, answer in result.fragment.answers { @can_vouch(animal, answer) }

  // A question about its own animal is either combined, and sends nothing, or else answered.
  claim if question.animal.registry == @code {
    if (old self).remembers(question) {
      result.fragment.answers.is_empty() and result.referrals.is_empty()
    } else {
      result.fragment.answers.has(question.animal) and @remembers(question)
    }
  }

  claim every earlier: Question {
    if (old self).remembers(earlier) { @remembers(earlier) }
  }

  // It starts to remember a question only once it has done all that the question asks. So what's
  // combined with that one later loses nothing.
  claim every later: Question {
    if @remembers(later) and not (old self).remembers(later) {
      result.fragment.answers.has(later.animal) and @has_followed_up(later, result.referrals)
    }
  }

  // A misdirected question is passed on as it is. Any other referral asks for fewer generations,
  // so none can go around a loop forever.
  claim every referral in result.referrals {
    referral.animal.registry != @code and is_within(referral, question)
  }

  claim if question.animal.registry == @code {
    4 * weight_of(result.referrals) <= question.weight()
  }

  claim terminates

  var answers: Answers = Map(), referrals = List<Question>(), combined = 0

  // Nearer generations come first, so that an animal's deepest question is the one that's traced.
  var questions: List<Question> = [question], next = 0
  while next < questions.size {
    invariant questions.first() == question and 0 <= next <= questions.size
    invariant every later in questions { is_within(later, question) }
    invariant every referral in referrals { is_within(referral, question) }
    invariant every later: Question {
      if @remembers(later) and not (old self).remembers(later) {
        answers.has(later.animal) and @has_followed_up(later, referrals + questions[next..])
      }
    }

    invariant if next == 0
        or (question.animal.registry == @code and (old self).remembers(question)) {
      questions.size == 1
        and answers.is_empty()
        and referrals.is_empty()
        and identical(self, old self)
    } else if question.animal.registry == @code {
      answers.has(question.animal) and @remembers(question)
    }

    invariant if next > 0 and question.animal.registry == @code {
      4 * (weight_of(referrals) + weight_of(questions[next..])) <= question.weight()
    }

    decreases weight_of(questions[next..])

    asked = questions[next]
    next += 1
    if asked.animal.registry != @code {
      referrals.push(asked)
    } else if @has_traced(asked) {
      combined += 1
    } else {
      answer = look_up(@book, asked.animal)
      @traced[(asked.round, asked.animal)] = asked.generations
      questions.append(follow_ups(asked, answer))
      answers[asked.animal] = answer
    }
  }

  Response { fragment: Fragment { inquiry: question.round.inquiry, answers }, referrals, combined }
}

// The animal is this registry's own, and the answer is just what its book says.
pub spec fn Registry.can_vouch(self, animal: Animal, answer: Answer) -> Bool {
  animal.registry == @code and match answer {
    :recorded(parents) => @book.get(animal) == parents
    :no_record => not @book.has(animal)
  }
}

pub spec fn Registry.remembers(self, question: Question) -> Bool {
  key = (question.round, question.animal)
  @traced.has(key) and question.generations <= @traced[key]
}

// Each parent that the question reaches has been traced here, or else is among those `sent`, for
// all the generations that are left.
pub spec fn Registry.has_followed_up(self, question: Question, sent: [Question]) -> Bool {
  every next: Question {
    if follows(next, question, @book) {
      (next.animal.registry == @code and @remembers(next))
        or any referral in sent { covers(referral, next) }
    }
  }
}

pub spec fn follows(next: Question, question: Question, book: Book) -> Bool {
  book.get(question.animal) is some(parents)
    and (parents.sire == next.animal or parents.dam == next.animal)
    and next.round == question.round
    and next.generations < question.generations
}

pub spec fn covers(deeper: Question, question: Question) -> Bool {
  deeper.round == question.round
    and deeper.animal == question.animal
    and deeper.generations >= question.generations
}

pub spec fn is_within(later: Question, first: Question) -> Bool {
  later == first or (later.round == first.round and later.generations < first.generations)
}

pub spec fn weight_of(questions: [Question]) -> Int {
  claim result >= 0

  questions.sum(question => question.weight())
}

// A question that goes deeper than the earlier ones can't be combined with them, since they
// stopped short of what it asks for.
fn Registry.has_traced(self, question: Question) -> Bool {
  @traced.get((question.round, question.animal)) is some(deepest)
    and deepest >= question.generations
}

fn look_up(book: Book, animal: Animal) -> Answer {
  if book.get(animal) is some(parents) { :recorded(parents) } else { :no_record }
}

fn follow_ups(question: Question, answer: Answer) -> List<Question> {
  claim 4 * weight_of(result) <= question.weight()

  :recorded(parents) = answer else return []
  generations = Generations.of(question.generations - 1) else return []
  parents.known().map(animal => Question { round: question.round, animal, generations })
}

// The book survives a crash, but the memory of questions doesn't.
pub fn Registry.crash(edit self) { @traced.clear() }

// The messages are just the referrals and, unless it's empty, the fragment.
pub spec fn Response.is_carried_by(self, messages: [Message]) -> Bool {
  (every question: Question {
    messages.has(:question(question)) == @referrals.has(question)
  })
    and (every message in messages {
      if message is :fragment(sent) { identical(sent, @fragment) }
    })
    and (@fragment.answers.is_empty() == not any message in messages { message is :fragment(_) })
}

pub fn Response.messages(self) -> List<Message> {
  claim @is_carried_by(result)
  claim result.sum(message => message.weight()) <= weight_of(@referrals) + 1

  var outgoing = @referrals.map(referral => Message.question(referral))
  if not @fragment.answers.is_empty() { outgoing.push(:fragment(@fragment)) }
  outgoing
}
