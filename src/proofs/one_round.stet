// Why one round is enough when nothing fails: no referral or answer goes missing, and the
// registrar's patience lasts until the network is empty.
part of simulation

spec fn World.is_faultless(self) -> Bool {
  @network.loss == 0
    and @upcoming.is_empty()
    and @begun.is_empty()
    and every animal in rules.named_in(@books, @registrar.mating) {
      @registries.has(animal.registry)
    }
}

spec fn World.is_ready(self) -> Bool {
  @is_faultless()
    and @network.deliveries().is_empty()
    and @registrar.is_new()
    and every _, registry in @registries {
      every question: Question { not registry.remembers(question) }
    }
}

// `pending` is what's in flight, along with any message that's being delivered.
spec fn World.is_on_track(self, pending: [Delivery]) -> Bool {
  @is_faultless()
    and @registrar.rounds <= 1
    and (every delivery in pending { inquiry_of(delivery.message) == @registrar.inquiry })
    and is_punctual(pending, @now, @registrar.deadline)
    and has_begun(@registries, pending, @registrar.inquiry, @registrar.mating)
    and loses_nothing(@registries, pending, @registrar.answers)
}

spec fn World.is_done(self) -> Bool { @network.deliveries().is_empty() and @is_on_track([]) }

spec fn inquiry_of(message: Message) -> Int {
  match message {
    :question(question) => question.round.inquiry
    :fragment(fragment) => fragment.inquiry
  }
}

// A fragment will put the deadline off, or else there's time for any message to be answered.
spec fn is_punctual(pending: [Delivery], now: Duration, deadline: Duration) -> Bool {
  (every delivery in pending { now <= delivery.time <= now + network.max_delay })
    and ((any delivery in pending {
      delivery.message is :fragment(_) and delivery.time <= deadline
    }) or every delivery in pending { delivery.time + network.max_delay <= deadline })
}

spec fn has_begun(
  registries: Map<Text, Registry>,
  pending: [Delivery],
  inquiry: Int,
  mating: Mating,
) -> Bool {
  every question: Question {
    if question.round == (Round { inquiry, number: 1 })
        and (question.animal == mating.sire or question.animal == mating.dam)
        and question.generations < mating.depth {
      gets_through(question, registries, pending)
    }
  }
}

spec fn loses_nothing(
  registries: Map<Text, Registry>,
  pending: [Delivery],
  answers: Answers,
) -> Bool {
  every question: Question {
    if registries.get(question.animal.registry) is some(home) and home.remembers(question) {
      gets_answered(question.animal, answers, pending) and every next: Question {
        if follows(next, question, home.book) { gets_through(next, registries, pending) }
      }
    }
  }
}

spec fn gets_through(
  question: Question,
  registries: Map<Text, Registry>,
  pending: [Delivery],
) -> Bool {
  if registries.get(question.animal.registry) is some(home) {
    home.remembers(question) or any delivery in pending {
      delivery.message is :question(sent) and covers(sent, question)
    }
  }
}

spec fn gets_answered(animal: Animal, answers: Answers, pending: [Delivery]) -> Bool {
  answers.has(animal) or any delivery in pending {
    delivery.message is :fragment(sent) and sent.answers.has(animal)
  }
}

proof fn all_have_replied(world: World, ancestors: [Ancestor]) {
  require is_pedigree(ancestors, world.registrar.mating, world.registrar.answers)

  claim if world.is_done() { has_all_replies(ancestors) }

  if world.is_done() {
    prove every ancestor in ancestors {
      if ancestor.generation < world.registrar.mating.depth {
        world.registrar.answers.has(ancestor.animal)
      }
    } by {
      was_traced(ancestor, ancestors, world)
    }
  }
}

spec fn World.first_question(self, ancestor: Ancestor) -> Question {
  require ancestor.generation < @registrar.mating.depth

  Question {
    round: Round { inquiry: @registrar.inquiry, number: 1 },
    animal: ancestor.animal,
    generations: @registrar.mating.depth - ancestor.generation,
  }
}

spec fn World.has_traced(self, question: Question) -> Bool {
  @registries.get(question.animal.registry) is some(home) and home.remembers(question)
}

proof fn was_traced(ancestor: Ancestor, ancestors: [Ancestor], world: World) {
  require world.is_done(), is_pedigree(ancestors, world.registrar.mating, world.registrar.answers)
  require ancestors.has(ancestor), ancestor.generation < world.registrar.mating.depth
  decreases ancestor.generation

  claim world.has_traced(world.first_question(ancestor))

  question = world.first_question(ancestor)
  rules.ancestors_are_named(ancestors, world.registrar.mating, world.books, world.registrar.answers)
  prove every child in ancestors {
    if is_parent(ancestor.animal, child) and child.generation + 1 == ancestor.generation {
      gets_through(question, world.registries, [])
    }
  } by {
    was_traced(child, ancestors, world)
    prove follows(
      question,
      world.first_question(child),
      world.registries[child.animal.registry].book,
    )
  }
}
