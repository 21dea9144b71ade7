// What sending adds to the network, and why the rounds run out.
part of simulation

// The network has gained only copies of these messages, and all of them if it loses none.
spec fn has_sent(before: Network, after: Network, messages: [Message], now: Duration) -> Bool {
  after.loss == before.loss
    and after.weight() <= before.weight() + 2 * messages.sum(message => message.weight())
    and (every delivery in before.deliveries() { after.holds(delivery) })
    and (every delivery in after.deliveries() {
      before.holds(delivery)
        or (now <= delivery.time <= now + network.max_delay
          and any message in messages { identical(delivery.message, message) })
    })
    and (after.loss > 0 or every message in messages {
      any delivery in after.deliveries() {
        identical(delivery.message, message) and delivery.time <= now + network.max_delay
      }
    })
}

spec fn as_messages(questions: [Question]) -> [Message] {
  questions.map(question => Message.question(question))
}

spec fn World.tries_left(self) -> Int {
  claim result >= 0

  rules.named_in(@books, @registrar.scope).sum(animal => @registrar.tries_left(animal))
}

proof fn a_try_is_used(before: World, after: World, questions: [Question], ancestors: [Ancestor]) {
  (earlier, later) = (before.registrar, after.registrar)

  require identical(after.books, before.books), later.scope == earlier.scope
  require is_pedigree(ancestors, later.scope, later.answers)
  require every animal: Animal { later.tries_left(animal) <= earlier.tries_left(animal) }
  require every question in questions {
    later.tries_left(question.animal) < earlier.tries_left(question.animal)
      and any ancestor in ancestors { ancestor.animal == question.animal }
  }

  claim questions.is_empty() or after.tries_left() < before.tries_left()

  rules.ancestors_are_named(ancestors, later.scope, after.books, later.answers)
  prove questions.is_empty() or rules.named_in(after.books, later.scope).has(questions[0].animal)
}
