// Runs one inquiry: a registrar and the registries, on the simulated network.
import ./animals { Animal }
import ./books { Books }
import ./inquiry_rules as rules
import ./messages { Fragment, Message, Question, Round }
import ./network { Delivery, Network, Percent }
import ./outage { Outage }
import ./pedigree { Ancestor, Answers, Scope }
import ./pedigree_rules { has_all_replies, is_parent, is_pedigree }
import ./registrar { Registrar, Tries }
import ./registry { Registry, Response, covers, follows }

part proofs/one_round, proofs/traffic

pub data Conditions {
  seed: Int = 1,
  loss: Percent = 0,
  repeats: Percent = 0,
  outages: List<Outage> = [],
  keeps_log: Bool = false,
}

// A question is `unheard` if no registry is there to receive it.
pub type Event =
  | asked(Question)
  | handled(Question, Response)
  | gathered(Fragment)
  | lost(Message)
  | unheard(Question)
  | crashed(Outage)

// `ancestors` is the pedigree that `answers` make for all the mates together.
pub data Outcome {
  answers: Answers,
  ancestors: List<Ancestor>,
  rounds: Int,
  log: List<(Duration, Event)>,
}

type World {
  registrar: Registrar,
  registries: Map<Text, Registry>,
  network: Network,
  outages: List<Outage>,
  upcoming: List<Outage>,  // The soonest is last.
  now: Duration = 0s,
  keeps_log: Bool,
  log: List<(Duration, Event)> = [],
  books: ProofOnly<Books>,
}
  // Each registry has its own book, and all that's been gathered or is on its way is true.
  claim every code, registry in @registries {
    registry.code == code and @books.get(code) is some(book) and identical(registry.book, book)
  }
  claim rules.are_true(@registrar.answers, @books)
  claim rules.has_none_from_silent(@registrar.answers, @books, @outages)
  claim every delivery in @network.deliveries() {
    rules.is_genuine(delivery.message, @books, @outages)
  }

  // Nothing arrives before the start, when a silent registry goes down.
  claim @registrar.deadline >= 0s
  claim every delivery in @network.deliveries() { delivery.time >= 0s }

  claim @keeps_log or @log.is_empty()
  claim every method {
    identical(@books, old @books)
      and @registrar.scope == old @registrar.scope
      and @registrar.max_tries == old @registrar.max_tries
      and @outages == old @outages
      and @keeps_log == old @keeps_log
  }

pub fn run(books: Books, scope: Scope, tries: Tries, conditions: Conditions) -> Outcome {
  require conditions.outages.all(outage => books.has(outage.registry))

  // Whatever is lost, repeated, delayed or crashes, each answer is what the books say.
  claim rules.are_true(result.answers, books)
    and is_pedigree(result.ancestors, scope, result.answers)
  claim rules.is_gathered_from(result.ancestors, scope, books)

  // Nothing is ever answered for a silent registry, not even that it has no record.
  claim every ancestor in result.ancestors {
    if rules.is_silent(ancestor.animal.registry, books, conditions.outages) {
      ancestor.parentage is not :answered(_)
    }
  }

  // With all replies in, the pedigree is exactly the combined one.
  claim every combined: Answers {
    if rules.is_combined(combined, scope, books) and has_all_replies(result.ancestors) {
      if pedigree.assemble(scope, combined) returns whole { result.ancestors == whole }
    }
  }

  // If nothing fails, referrals bring every reply in the first round, however they're combined.
  spec is_faultless = conditions.loss == 0
    and conditions.outages.is_empty()
    and every animal in rules.named_in(books, scope) { books.has(animal.registry) }
  claim if is_faultless { has_all_replies(result.ancestors) and result.rounds <= 1 }

  // It doesn't give up in fewer rounds than it was given tries.
  claim has_all_replies(result.ancestors) or result.rounds >= tries

  claim conditions.keeps_log or result.log.is_empty()
  claim terminates

  var world = World {
    registrar: Registrar(inquiry: 1, scope: scope, max_tries: tries),
    registries: Map.of_pairs(books.map((code, book) => (Text(code), Registry(code, book)))),
    network: Network(conditions.seed, conditions.loss, conditions.repeats),
    outages: conditions.outages,
    upcoming: conditions.outages.sorted_by(outage => outage.start).reversed(),
    keeps_log: conditions.keeps_log,
    books: proof_only(books),
  }

  while world.begin_round() {
    invariant if is_faultless { world.is_ready() or world.is_done() }
    decreases world.tries_left()

    world.finish_round()
  }

  ancestors = world.registrar.ancestors()
  proof all_have_replied(world, ancestors)
  prove every combined: Answers {
    if rules.is_combined(combined, scope, books)
        and has_all_replies(ancestors)
        and pedigree.assemble(scope, combined) returns whole {
      ancestors == whole
    }
  } by {
    rules.true_replies_give_the_combined_pedigree(
      scope,
      books,
      world.registrar.answers,
      combined,
      ancestors,
      pedigree.assemble(scope, combined),
    )
  }

  Outcome {
    answers: world.registrar.answers,
    ancestors,
    rounds: world.registrar.rounds,
    log: world.log,
  }
}

// Returns false if the registrar has nothing more to ask.
fn World.begin_round(edit self) -> Bool {
  claim if result { @tries_left() < (old self).tries_left() }
  claim if (old self).is_ready() {
    if result { @is_on_track(@pending()) } else { @is_done() }
  }

  claim if (old self).is_done() { not result and @is_done() }

  proof all_have_replied(self, @registrar.ancestors())
  @advance_to(@registrar.deadline)
  questions = @registrar.next_round(@now)
  @ask(questions)
  proof a_try_is_used(old self, self, questions, @registrar.ancestors())
  proof first_round_is_on_track(old self, self, questions)
  not questions.is_empty()
}

fn World.ask(edit self, questions: [Question]) {
  proved require @now >= 0s
  claim has_sent(old @network, @network, as_messages(questions), @now)

  for at, question in questions {
    invariant has_sent(old @network, @network, as_messages(questions)[..at], @now)

    @record(:asked(question))
    @send(:question(question))
  }
}

// Delivers messages until the registrar's patience runs out.
fn World.finish_round(edit self) {
  spec was_on_track = (old self).is_on_track((old self).pending())
  claim @tries_left() == (old self).tries_left()
  claim if was_on_track { @is_done() }
  claim terminates

  while @network.deliver_by(@registrar.deadline) is some(delivery) {
    invariant if was_on_track { @is_on_track(@pending()) }
    decreases @network.weight()

    prove if was_on_track { @is_on_track(@pending() + [delivery]) }
    @advance_to(delivery.time)
    @deliver(delivery.message)
  }
}

fn World.advance_to(edit self, time: Duration) {
  claim @now == time
  claim if (old @upcoming).is_empty() { identical(self, World { ..old self, now: time }) }

  while @upcoming.last() is some(soonest) and soonest.start <= time {
    outage = @upcoming.remove(@upcoming.size - 1)
    @now = outage.start
    @registries[outage.registry].crash()
    @record(:crashed(outage))
  }

  @now = time
}

fn World.deliver(edit self, message: Message) {
  proved require rules.is_genuine(message, @books, @outages), @now >= 0s
  claim @tries_left() == (old self).tries_left()
  claim @network.weight() < (old @network).weight() + message.weight()
  claim if (old self).is_on_track((old self).pending_with(message)) { @is_on_track(@pending()) }

  match message {
    :question(question) if not @is_listening(question.animal.registry) =>
      @record(:unheard(question))
    :question(question) => {
      response = @registries[question.animal.registry].receive(question)
      @record(:handled(question, response))
      outgoing = response.messages()
      @send_all(outgoing)
      proof answering_stays_on_track(old self, self, question, response, outgoing)
    }
    :fragment(fragment) => {
      @registrar.receive(fragment, @now)
      @record(:gathered(fragment))
    }
  }
}

fn World.is_listening(self, code: Str) -> Bool {
  @registries.has(code)
    and not @outages.any(outage => outage.registry == code and outage.covers(@now))
}

fn World.send_all(edit self, messages: [Message]) {
  proved require every message in messages { rules.is_genuine(message, @books, @outages) },
    @now >= 0s
  claim has_sent(old @network, @network, messages, @now)

  for at, message in messages {
    invariant has_sent(old @network, @network, messages[..at], @now)

    @send(message)
  }
}

fn World.send(edit self, message: Message) {
  proved require rules.is_genuine(message, @books, @outages), @now >= 0s

  if not @network.send(message, @now) { @record(:lost(message)) }
}

fn World.record(edit self, take event: Event) {
  if @keeps_log { @log.push((@now, event)) }
}
