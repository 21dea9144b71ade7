// Why one round is enough when nothing fails: no referral or answer goes missing, and the
// registrar's patience lasts until the network is empty.
part of simulation

spec fn World.is_faultless(self) -> Bool {
  @network.loss == 0
    and @upcoming.is_empty()
    and @outages.is_empty()
    and every animal in rules.named_in(@books, @registrar.scope) {
      @registries.has(animal.registry)
    }
}

spec fn World.is_ready(self) -> Bool {
  @is_faultless()
    and @network.deliveries().is_empty()
    and @registrar.is_new()
    and every _, registry in @registries {
      every question: Question { not registry.remembers(question) }
    }
}

spec fn World.pending(self) -> [Delivery] { @network.deliveries() }

// A message is still pending while it's being delivered.
spec fn World.pending_with(self, message: Message) -> [Delivery] {
  @pending() + [Delivery { time: @now, message }]
}

spec fn World.is_on_track(self, pending: [Delivery]) -> Bool {
  @is_faultless()
    and @registrar.rounds <= 1
    and (every delivery in pending { inquiry_of(delivery.message) == @registrar.inquiry })
    and is_punctual(pending, @now, @registrar.deadline)
    and has_begun(@registries, pending, @registrar.inquiry, @registrar.scope)
    and loses_nothing(@registries, pending, @registrar.answers)
}

spec fn World.is_done(self) -> Bool { @network.deliveries().is_empty() and @is_on_track([]) }

spec fn inquiry_of(message: Message) -> Int {
  match message {
    :question(question) => question.round.inquiry
    :fragment(fragment) => fragment.inquiry
  }
}

// A fragment will put the deadline off, or else there's time for any message to be answered.
spec fn is_punctual(pending: [Delivery], now: Duration, deadline: Duration) -> Bool {
  (every delivery in pending { now <= delivery.time <= now + network.max_delay })
    and ((any delivery in pending {
      delivery.message is :fragment(_) and delivery.time <= deadline
    }) or every delivery in pending { delivery.time + network.max_delay <= deadline })
}

spec fn has_begun(
  registries: Map<Text, Registry>,
  pending: [Delivery],
  inquiry: Int,
  scope: Scope,
) -> Bool {
  every question: Question {
    if question.round == (Round { inquiry, number: 1 })
        and scope.mates.has(question.animal)
        and question.generations < scope.depth {
      gets_through(question, registries, pending)
    }
  }
}

spec fn loses_nothing(
  registries: Map<Text, Registry>,
  pending: [Delivery],
  answers: Answers,
) -> Bool {
  every question: Question {
    if registries.get(question.animal.registry) is some(home) and home.remembers(question) {
      gets_answered(question.animal, answers, pending) and every next: Question {
        if follows(next, question, home.book) { gets_through(next, registries, pending) }
      }
    }
  }
}

spec fn gets_through(
  question: Question,
  registries: Map<Text, Registry>,
  pending: [Delivery],
) -> Bool {
  if registries.get(question.animal.registry) is some(home) {
    home.remembers(question) or any delivery in pending {
      delivery.message is :question(sent) and covers(sent, question)
    }
  }
}

spec fn gets_answered(animal: Animal, answers: Answers, pending: [Delivery]) -> Bool {
  answers.has(animal) or any delivery in pending {
    delivery.message is :fragment(sent) and sent.answers.has(animal)
  }
}

proof fn first_round_is_on_track(before: World, after: World, questions: [Question]) {
  (inquiry, scope) = (after.registrar.inquiry, after.registrar.scope)

  require if before.is_ready() {
    after.is_faultless()
      and identical(after.registries, before.registries)
      and has_sent(before.network, after.network, as_messages(questions), after.now)
      and after.registrar.rounds <= 1
      and (questions.is_empty() or after.registrar.deadline == after.now + registrar.patience)
      and (every question in questions { question.round == Round { inquiry, number: 1 } })
      and (scope.depth == 1 or every mate in scope.mates {
        any question in questions {
          question.animal == mate and question.generations == scope.depth - 1
        }
      })
  }

  claim if before.is_ready() { after.is_on_track(after.pending()) }
  claim if before.is_ready() and questions.is_empty() { after.is_done() }

  if not before.is_ready() { return }
  prove every question in questions {
    any delivery in after.pending() { delivery.message == :question(question) }
  }
}

proof fn answering_stays_on_track(
  before: World,
  after: World,
  question: Question,
  response: Response,
  outgoing: [Message],
) {
  code = question.animal.registry

  require before.registries.has(code), after.registries.has(code)
  require has_handled(before.registries[code], after.registries[code], question, response)
  require every other: Text {
    other == code or identical(after.registries.get(other), before.registries.get(other))
  }

  require response.is_carried_by(outgoing),
    has_sent(before.network, after.network, outgoing, before.now)
  require identical(after.registrar, before.registrar), after.now == before.now
  require if before.is_faultless() { after.is_faultless() }

  (earlier, later) = (before.pending_with(:question(question)), after.pending())
  claim if before.is_on_track(earlier) { after.is_on_track(later) }

  if not before.is_on_track(earlier) { return }
  answers = after.registrar.answers
  prove every referral in response.referrals {
    any delivery in later { delivery.message == :question(referral) }
  }

  prove every animal, _ in response.fragment.answers { gets_answered(animal, answers, later) }
  prove every animal: Animal {
    if gets_answered(animal, answers, earlier) { gets_answered(animal, answers, later) }
  }

  prove every other: Question {
    if gets_through(other, before.registries, earlier) {
      gets_through(other, after.registries, later)
    }
  }

  prove has_begun(after.registries, later, after.registrar.inquiry, after.registrar.scope)
  prove loses_nothing(after.registries, later, answers)
  prove every message in outgoing { inquiry_of(message) == question.round.inquiry } by {
    if message is :question(sent) { prove outgoing.has(:question(sent)) }
  }

  // Whatever it sends, a fragment is among it, and that will put the deadline off.
  if outgoing.first() is some(:question(sent)) { prove outgoing.has(:question(sent)) }
  prove outgoing.is_empty() or any delivery in later {
    delivery.message is :fragment(_) and delivery.time <= after.now + network.max_delay
  }

  prove is_punctual(later, after.now, after.registrar.deadline)
}

// What this proof needs of the claims on `Registry.receive`.
spec fn has_handled(
  before: Registry,
  after: Registry,
  question: Question,
  response: Response,
) -> Bool {
  after.remembers(question)
    and response.fragment.inquiry == question.round.inquiry
    and (response.referrals.is_empty() or not response.fragment.answers.is_empty())
    and (every referral in response.referrals { referral.round == question.round })
    and every other: Question {
      if before.remembers(other) {
        after.remembers(other)
      } else if after.remembers(other) {
        response.fragment.answers.has(other.animal)
          and after.has_followed_up(other, response.referrals)
      }
    }
}

proof fn all_have_replied(world: World, ancestors: [Ancestor]) {
  require is_pedigree(ancestors, world.registrar.scope, world.registrar.answers)

  claim if world.is_done() { has_all_replies(ancestors) }

  if world.is_done() {
    prove every ancestor in ancestors {
      if ancestor.generation < world.registrar.scope.depth {
        world.registrar.answers.has(ancestor.animal)
      }
    } by {
      was_traced(ancestor, ancestors, world)
    }
  }
}

spec fn World.first_question(self, ancestor: Ancestor) -> Question {
  require ancestor.generation < @registrar.scope.depth

  Question {
    round: Round { inquiry: @registrar.inquiry, number: 1 },
    animal: ancestor.animal,
    generations: @registrar.scope.depth - ancestor.generation,
  }
}

spec fn World.has_traced(self, question: Question) -> Bool {
  @registries.get(question.animal.registry) is some(home) and home.remembers(question)
}

proof fn was_traced(ancestor: Ancestor, ancestors: [Ancestor], world: World) {
  require world.is_done(), is_pedigree(ancestors, world.registrar.scope, world.registrar.answers)
  require ancestors.has(ancestor), ancestor.generation < world.registrar.scope.depth
  decreases ancestor.generation

  claim world.has_traced(world.first_question(ancestor))

  question = world.first_question(ancestor)
  rules.ancestors_are_named(ancestors, world.registrar.scope, world.books, world.registrar.answers)
  prove every child in ancestors {
    if is_parent(ancestor.animal, child) and child.generation + 1 == ancestor.generation {
      gets_through(question, world.registries, [])
    }
  } by {
    was_traced(child, ancestors, world)
    prove follows(
      question,
      world.first_question(child),
      world.registries[child.animal.registry].book,
    )
  }
}
