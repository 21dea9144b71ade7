// Reads the file that holds every registry's herd book.
import ./animals { Animal, Parents }
import ./input { BadLine, parse_animal }

pub type Book = Map<Animal, Parents>

// Each registry's book, by the registry's code.
pub type Books = Map<Text, Book>

// Each line is ANIMAL SIRE DAM.
pub fn parse(text: Str) -> Books {
  claim if succeeds { has_only_own_animals(result) }

  var books: Books = Map()
  input.each_line(:books, text, words => add_record(edit books, words))
  books
}

pub spec fn has_only_own_animals(books: Books) -> Bool {
  every code, book in books {
    every animal, _ in book { animal.registry == code }
  }
}

fn add_record(edit books: Books, words: [Str]) {
  claim if has_only_own_animals(old books) { has_only_own_animals(books) }

  [id, sire, dam] = words else fail BadLine {
    reason: "expected an animal, its sire and its dam, with ? for an unknown parent",
  }

  animal = parse_animal(id)
  parents = Parents { sire: parse_parent(sire), dam: parse_parent(dam) }

  edit book = books.get_or_insert(animal.registry, Map())
  if book.has(animal) { fail BadLine { reason: "{animal} is recorded twice" } }
  book[animal] = parents
}

fn parse_parent(word: Str) -> Animal? {
  if word == "?" { none } else { parse_animal(word) }
}
