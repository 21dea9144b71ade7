// Says how what an inquiry gathers stands to the books, which no one node can see all of.
import ./animals { Animal, Answer }
import ./books { Book, Books }
import ./messages { Message }
import ./outage { Outage }
import ./pedigree { Ancestor, Answers, Scope }
import ./pedigree_rules { has_all_replies, is_in_order, is_pedigree, parents_of }

pub spec fn books_say(books: Books, animal: Animal) -> Answer {
  book = books.get(animal.registry) else return :no_record
  if book.get(animal) is some(parents) { :recorded(parents) } else { :no_record }
}

pub spec fn are_true(answers: Answers, books: Books) -> Bool {
  every animal, answer in answers { answer == books_say(books, animal) }
}

// It has no book, or else it's down for good from the start.
pub spec fn is_silent(code: Str, books: Books, outages: [Outage]) -> Bool {
  not books.has(code) or any outage in outages {
    outage.registry == code and outage.start == 0s and outage.length is none
  }
}

pub spec fn has_none_from_silent(answers: Answers, books: Books, outages: [Outage]) -> Bool {
  every animal, _ in answers { not is_silent(animal.registry, books, outages) }
}

pub spec fn is_genuine(message: Message, books: Books, outages: [Outage]) -> Bool {
  if message is :fragment(fragment) {
    are_true(fragment.answers, books) and has_none_from_silent(fragment.answers, books, outages)
  }
}

// It's the pedigree that some of the books' answers make.
pub spec fn is_gathered_from(ancestors: [Ancestor], scope: Scope, books: Books) -> Bool {
  any answers: Answers {
    are_true(answers, books) and is_pedigree(ancestors, scope, answers)
  }
}

// All the books put together, with an answer about the mates and about each parent of a record.
pub spec fn is_combined(combined: Answers, scope: Scope, books: Books) -> Bool {
  are_true(combined, books)
    and (every mate in scope.mates { combined.has(mate) })
    and every _, answer in combined {
      if answer is :recorded(parents) {
        (if parents.sire is some(sire) { combined.has(sire) })
          and (if parents.dam is some(dam) { combined.has(dam) })
      }
    }
}

pub proof fn combined_has(
  ancestor: Ancestor,
  ancestors: [Ancestor],
  scope: Scope,
  books: Books,
  gathered: Answers,
  combined: Answers,
) {
  require are_true(gathered, books), is_combined(combined, scope, books)
  require is_pedigree(ancestors, scope, gathered), ancestors.has(ancestor)
  decreases ancestor.generation

  claim combined.has(ancestor.animal)

  prove every child in ancestors {
    if child.generation < ancestor.generation { combined.has(child.animal) }
  } by {
    combined_has(child, ancestors, scope, books, gathered, combined)
  }
}

pub proof fn true_replies_give_the_combined_pedigree(
  scope: Scope,
  books: Books,
  gathered: Answers,
  combined: Answers,
  ours: [Ancestor],
  theirs: [Ancestor],
) {
  require are_true(gathered, books), is_combined(combined, scope, books)
  require is_pedigree(ours, scope, gathered), is_pedigree(theirs, scope, combined)
  require is_in_order(ours, scope), is_in_order(theirs, scope), has_all_replies(ours)

  claim ours == theirs

  prove every ancestor in ours { combined.has(ancestor.animal) } by {
    combined_has(ancestor, ours, scope, books, gathered, combined)
  }

  // So ours is a pedigree of the combined books too.
  prove is_pedigree(ours, scope, combined)

  pedigree_rules.answers_have_one_pedigree(ours, theirs, scope, combined)
}

// Every animal that an inquiry could come to ask about.
pub spec fn named_in(books: Books, scope: Scope) -> [Animal] {
  opaque

  claim every mate in scope.mates { result.has(mate) }
  claim every _, book in books {
    every parent in parents_in(book) { result.has(parent) }
  }

  scope.mates + books.entry_list().flat_map(book => parents_in(book.value))
}

spec fn parents_in(book: Book) -> [Animal] {
  claim every _, parents in book {
    (if parents.sire is some(sire) { result.has(sire) })
      and (if parents.dam is some(dam) { result.has(dam) })
  }

  book.entry_list().filter_map(record => record.value.sire)
    + book.entry_list().filter_map(record => record.value.dam)
}

pub proof fn ancestors_are_named(
  ancestors: [Ancestor],
  scope: Scope,
  books: Books,
  answers: Answers,
) {
  require are_true(answers, books), is_pedigree(ancestors, scope, answers)

  claim every ancestor in ancestors { named_in(books, scope).has(ancestor.animal) }

  prove every child in ancestors {
    every parent in parents_of(child) { named_in(books, scope).has(parent) }
  } by {
    parents_are_named(child, scope, books)
  }
}

proof fn parents_are_named(child: Ancestor, scope: Scope, books: Books) {
  require if child.parentage is :answered(answer) { answer == books_say(books, child.animal) }

  claim every parent in parents_of(child) { named_in(books, scope).has(parent) }
}
