// Reads the file that holds every registry's herd book.
import ./animals { Animal, Parents }

pub type Book = Map<Animal, Parents>

// Each registry's book, by the registry's code.
pub type Books = Map<Text, Book>

pub type Problem = wrong_columns | not_an_id(Text) | recorded_twice(Animal)
pub data InvalidLine { line_number: Int, problem: Problem }

pub fn InvalidLine.message(self) -> Text {
  reason: Text = match @problem {
    :wrong_columns => "expected an animal, its sire and its dam, with ? for an unknown parent"
    :not_an_id(word) => "{word} isn't an id such as CA:Maple"
    :recorded_twice(animal) => "{animal} is recorded twice"
  }

  "line {@line_number}: {reason}"
}

// Each line is ANIMAL SIRE DAM.
pub fn parse(text: Str) -> Books {
  claim if succeeds { has_only_own_animals(result) }

  var books: Books = Map()
  for index, line in with_plain_line_ends(text).lines() {
    add_line(edit books, line) catch problem {
      fail InvalidLine { line_number: index + 1, problem }
    }
  }

  books
}

pub spec fn has_only_own_animals(books: Books) -> Bool {
  every code, book in books {
    every animal, _ in book { animal.registry == code }
  }
}

fn add_line(edit books: Books, line: Str) {
  claim if has_only_own_animals(old books) { has_only_own_animals(books) }

  words = words_of(line)
  if words.is_empty() { return }

  [id, sire, dam] = words else fail Problem.wrong_columns
  animal = parse_animal(id)
  parents = Parents { sire: parse_parent(sire), dam: parse_parent(dam) }

  edit book = books.get_or_insert(animal.registry, Map())
  if book.has(animal) { fail Problem.recorded_twice(animal) }
  book[animal] = parents
}

pub fn with_plain_line_ends(text: Str) -> Text { text.replace("\r\n", "\n").replace("\r", "\n") }

// A word that begins with # starts a comment.
pub fn words_of(line: Str) -> List<Str> {
  // Files that were joined may each begin with a byte-order mark.
  var words = line.trim_prefix("\u{feff}").words().list()
  if words.find_where(word => word.starts_with("#")) is some(comment) { words.truncate(comment) }
  words
}

fn parse_parent(word: Str) -> Animal? {
  if word == "?" { none } else { parse_animal(word) }
}

fn parse_animal(word: Str) -> Animal { Animal.read(word) else fail Problem.not_an_id(word) }
