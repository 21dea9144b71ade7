// Herds for the other modules' tests.
import ./animals { Animal }
import ./books { Books }
import ./pedigree { Ancestor, Answers, Generations, Mating }

pub fn id(text: Str) -> Animal { Animal.read(text) else panic("a test has a bad id") }

// Most tests plan to mate these two.
pub fn bull_and_cow(depth: Generations) -> Mating {
  Mating { sire: id("CA:bull"), dam: id("CA:cow"), depth }
}

// Puts all the books together, with an answer about every animal that they or the mating name.
pub fn combined(all_books: Books, mating: Mating) -> Answers {
  var answers: Answers = Map.of_pairs([(mating.sire, :no_record), (mating.dam, :no_record)])
  for _, book in all_books {
    for animal, parents in book {
      answers[animal] = :recorded(parents)
      for parent in parents.known() {
        if not answers.has(parent) { answers[parent] = :no_record }
      }
    }
  }

  answers
}

pub fn pedigree_of(text: Str, depth: Generations = 99) -> List<Ancestor> {
  mating = bull_and_cow(depth)
  pedigree.assemble(mating, combined(books.parse(text), mating))
}
