// Runs one inquiry: a registrar and the registries, on the simulated network.
import ./books { Books }
import ./inquiry_rules as rules
import ./messages { Fragment, Message, Question }
import ./network { Network, Percent }
import ./outage { Outage }
import ./pedigree { Ancestor, Answers, Mating }
import ./pedigree_rules { has_all_replies }
import ./registrar { Registrar, Tries }
import ./registry { Registry, Response }

pub data Conditions {
  seed: Int = 1,
  loss: Percent = 0,
  repeats: Percent = 0,
  outages: List<Outage> = [],
}

// A question is `unheard` if no registry is there to receive it.
pub type Event =
  | asked(Question)
  | handled(Question, Response)
  | gathered(Fragment)
  | lost(Message)
  | unheard(Question)
  | crashed(Outage)

pub data Outcome { ancestors: List<Ancestor>, rounds: Int, log: List<(Duration, Event)> }

type World {
  registrar: Registrar,
  registries: Map<Text, Registry>,
  network: Network,
  upcoming: List<Outage>,  // The soonest is last.
  begun: List<Outage> = [],
  now: Duration = 0s,
  log: List<(Duration, Event)> = [],
  books: ProofOnly<Books>,
}
  // Each registry has its own book, and all that's been gathered or is on its way is true.
  claim every code, registry in @registries {
    registry.code == code and @books.get(code) is some(book) and identical(registry.book, book)
  }
  claim rules.are_true(@registrar.answers, @books)
  claim every delivery in @network.deliveries() { rules.is_truthful(delivery.message, @books) }
  claim every method {
    identical(@books, old @books) and @registrar.mating == old @registrar.mating
  }

pub fn run(books: Books, mating: Mating, tries: Tries, conditions: Conditions) -> Outcome {
  require conditions.outages.all(outage => books.has(outage.registry))

  // Whatever is lost, repeated, delayed or crashes, each answer is what the books say.
  claim rules.is_gathered_from(result.ancestors, mating, books)

  // With all replies in, the pedigree is exactly the combined one.
  claim every combined: Answers {
    if rules.is_combined(combined, mating, books) and has_all_replies(result.ancestors) {
      if pedigree.assemble(mating, combined) returns whole { result.ancestors == whole }
    }
  }

  claim terminates

  var world = World {
    registrar: Registrar(inquiry: 1, mating: mating, max_tries: tries),
    registries: Map.of_pairs(books.map((code, book) => (Text(code), Registry(code, book)))),
    network: Network(conditions.seed, conditions.loss, conditions.repeats),
    upcoming: conditions.outages.sorted_by(outage => outage.start).reversed(),
    books: proof_only(books),
  }

  while world.begin_round() {
    decreases world.tries_left()

    world.finish_round()
  }

  ancestors = world.registrar.ancestors()
  prove every combined: Answers {
    if rules.is_combined(combined, mating, books)
        and has_all_replies(ancestors)
        and pedigree.assemble(mating, combined) returns whole {
      ancestors == whole
    }
  } by {
    rules.true_replies_give_the_combined_pedigree(
      mating,
      books,
      world.registrar.answers,
      combined,
      ancestors,
      pedigree.assemble(mating, combined),
    )
  }

  Outcome { ancestors, rounds: world.registrar.rounds, log: world.log }
}

spec fn World.tries_left(self) -> Int {
  claim result >= 0

  rules.named_in(@books, @registrar.mating).sum(animal => @registrar.tries_left(animal))
}

// Returns false if the registrar has nothing more to ask.
fn World.begin_round(edit self) -> Bool {
  claim if result { @tries_left() < (old self).tries_left() }

  @advance_to(@registrar.deadline)
  questions = @registrar.next_round(@now)
  proof rules.ancestors_are_named(
    @registrar.ancestors(),
    @registrar.mating,
    @books,
    @registrar.answers,
  )
  prove if not questions.is_empty() {
    rules.named_in(@books, @registrar.mating).has(questions[0].animal)
  }

  prove if not questions.is_empty() { @tries_left() < (old self).tries_left() }
  for question in questions {
    @record(:asked(question))
    @send(:question(question))
  }

  not questions.is_empty()
}

// Delivers messages until the registrar's patience runs out.
fn World.finish_round(edit self) {
  claim @tries_left() == (old self).tries_left()
  claim terminates

  while @network.deliver_by(@registrar.deadline) is some(delivery) {
    decreases @network.weight()

    @advance_to(delivery.time)
    @deliver(delivery.message)
  }
}

fn World.advance_to(edit self, time: Duration) {
  while @upcoming.last() is some(soonest) and soonest.start <= time {
    outage = @upcoming.remove(@upcoming.size - 1)
    @now = outage.start
    @registries[outage.registry].crash()
    @record(:crashed(outage))
    @begun.push(outage)
  }

  @now = time
}

fn World.deliver(edit self, message: Message) {
  proved require rules.is_truthful(message, @books)
  claim @tries_left() == (old self).tries_left()
  claim @network.weight() < (old @network).weight() + message.weight()

  match message {
    :question(question) if not @is_listening(question.animal.registry) =>
      @record(:unheard(question))
    :question(question) => {
      response = @registries[question.animal.registry].receive(question)
      @record(:handled(question, response))
      outgoing = response.messages()
      for at, next in outgoing {
        invariant @network.weight()
          <= (old @network).weight() + 2 * outgoing[..at].sum(sent => sent.weight())

        @send(next)
      }
    }
    :fragment(fragment) => {
      @registrar.receive(fragment, @now)
      @record(:gathered(fragment))
    }
  }
}

fn World.is_listening(self, code: Str) -> Bool {
  @registries.has(code)
    and not @begun.any(outage => outage.registry == code and outage.covers(@now))
}

fn World.send(edit self, message: Message) {
  proved require rules.is_truthful(message, @books)

  if not @network.send(message, @now) { @record(:lost(message)) }
}

fn World.record(edit self, take event: Event) { @log.push((@now, event)) }
