// Says how what an inquiry gathers stands to the books, which no one node can see all of.
import ./animals { Animal, Answer }
import ./books { Books }
import ./messages { Message }
import ./pedigree { Ancestor, Answers, Mating }
import ./pedigree_rules { has_all_replies, is_in_order, is_pedigree }

pub spec fn books_say(books: Books, animal: Animal) -> Answer {
  book = books.get(animal.registry) else return :no_record
  if book.get(animal) is some(parents) { :recorded(parents) } else { :no_record }
}

pub spec fn are_true(answers: Answers, books: Books) -> Bool {
  every animal, answer in answers { answer == books_say(books, animal) }
}

pub spec fn is_truthful(message: Message, books: Books) -> Bool {
  if message is :fragment(fragment) { are_true(fragment.answers, books) }
}

// It's the pedigree that some of the books' answers make.
pub spec fn is_gathered_from(ancestors: [Ancestor], mating: Mating, books: Books) -> Bool {
  any answers: Answers {
    are_true(answers, books) and is_pedigree(ancestors, mating, answers)
  }
}

// All the books put together, with an answer about the mates and about each parent of a record.
pub spec fn is_combined(combined: Answers, mating: Mating, books: Books) -> Bool {
  are_true(combined, books)
    and combined.has(mating.sire)
    and combined.has(mating.dam)
    and every _, answer in combined {
      if answer is :recorded(parents) {
        (if parents.sire is some(sire) { combined.has(sire) })
          and (if parents.dam is some(dam) { combined.has(dam) })
      }
    }
}

pub proof fn combined_has(
  ancestor: Ancestor,
  ancestors: [Ancestor],
  mating: Mating,
  books: Books,
  gathered: Answers,
  combined: Answers,
) {
  require are_true(gathered, books), is_combined(combined, mating, books)
  require is_pedigree(ancestors, mating, gathered), ancestors.has(ancestor)
  decreases ancestor.generation

  claim combined.has(ancestor.animal)

  prove every child in ancestors {
    if child.generation < ancestor.generation { combined.has(child.animal) }
  } by {
    combined_has(child, ancestors, mating, books, gathered, combined)
  }
}

pub proof fn true_replies_give_the_combined_pedigree(
  mating: Mating,
  books: Books,
  gathered: Answers,
  combined: Answers,
  ours: [Ancestor],
  theirs: [Ancestor],
) {
  require are_true(gathered, books), is_combined(combined, mating, books)
  require is_pedigree(ours, mating, gathered), is_pedigree(theirs, mating, combined)
  require is_in_order(ours, mating), is_in_order(theirs, mating), has_all_replies(ours)

  claim ours == theirs

  prove every ancestor in ours { combined.has(ancestor.animal) } by {
    combined_has(ancestor, ours, mating, books, gathered, combined)
  }

  // So ours is a pedigree of the combined books too.
  prove is_pedigree(ours, mating, combined)

  pedigree_rules.answers_have_one_pedigree(ours, theirs, mating, combined)
}
