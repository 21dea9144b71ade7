// Herds for the other modules' tests.
import random
import ./animals { Animal }
import ./books { Books }
import ./family { Family }
import ./findings { Findings }
import ./pedigree { Ancestor, Answers, Generations, Mating }

pub fn id(text: Str) -> Animal { Animal.read(text) else panic("a test has a bad id") }

// Most tests plan to mate these two.
pub fn bull_and_cow(depth: Generations) -> Mating {
  Mating { sire: id("CA:bull"), dam: id("CA:cow"), depth }
}

// Puts all the books together, with an answer about every animal that they or the mating name.
pub fn combined(all_books: Books, mating: Mating) -> Answers {
  var answers: Answers = Map.of_pairs([(mating.sire, :no_record), (mating.dam, :no_record)])
  for _, book in all_books {
    for animal, parents in book {
      answers[animal] = :recorded(parents)
      for parent in parents.known() {
        if not answers.has(parent) { answers[parent] = :no_record }
      }
    }
  }

  answers
}

// All that these books could answer, if the `silent` registries never did.
pub fn answers_without(silent: [Str], text: Str) -> Answers {
  combined(books.parse(text), bull_and_cow(99))
    .filter((animal, _) => not silent.has(animal.registry))
}

pub fn pedigree_of(text: Str, depth: Generations = 99) -> List<Ancestor> {
  mating = bull_and_cow(depth)
  pedigree.assemble(mating.scope(), combined(books.parse(text), mating))
}

pub fn family_of(text: Str) -> Family { Findings(bull_and_cow(99), pedigree_of(text)).family }

// Splits books into rows of ANIMAL SIRE DAM. The models use it, so it mustn't call the real reader.
pub fn rows_of(text: Str) -> List<List<Text>> {
  text.lines().map(line => line.words().map(word => Text(word)))
}

pub const registries: List<Text> = ["CA", "US", "NL"]

// Writes the books of a closely bred herd, whose youngest animals are CA:bull and CA:cow. Its
// generations overlap, some parents are unknown, and some have no record.
pub fn random_herd(seed: Int, size: Int, has_loops: Bool = false) -> Text {
  var rng = random.new(seed), ids: List<Text> = ["CA:bull", "CA:cow"]
  rng.shuffle(edit ids)
  for number in 2..size {
    ids.push("{registries[rng.below(registries.size)]}:{number}")
  }

  var text = registries.map(code => "{code}:unrelated ? ?\n").join("")
  for age, animal in ids {
    if age >= 2 and rng.chance(0.05) { continue }
    text.add(animal)
    for _ in 0..2 {
      parent = if has_loops and rng.chance(0.15) {
        rng.below(size)
      } else {
        age + rng.between(1, 4)
      }

      text.add(if parent >= size or rng.chance(0.1) { " ?" } else { " {ids[parent]}" })
    }

    text.add("\n")
  }

  text
}

// Mends a random herd's errors, other than loops. A dam who's also a sire becomes unknown, as does
// the cow as a sire, and each parent with no record gets a founder's line.
pub fn corrected(text: Str) -> Text {
  var rows = rows_of(text)
  for edit row in rows {
    if row[1] == "CA:cow" { row[1] = "?" }
  }

  sires = Set.of(rows.map(row => row[1]))
  var recorded = Set.of(rows.map(row => row[0])), founders = ""
  for edit row in rows {
    if row[2] == "CA:bull" or sires.has(row[2]) { row[2] = "?" }
    for parent in row[1..] {
      if parent != "?" and recorded.add(parent) { founders.add("{parent} ? ?\n") }
    }
  }

  rows.map(row => "{row.join(" ")}\n").join("") + founders
}

// Some animals of a random herd, of any age. Unless `any_sex` is set, none is listed against its
// sex.
pub data Listed { bulls: List<Text> = [], cows: List<Text> = [], quotas: Map<Text, Int> = Map() }

pub fn random_plan(seed: u32, text: Str, any_sex: Bool, has_quotas: Bool) -> Listed {
  var rows = rows_of(text)
  var rng = random.stream(seed, 3), listed = Listed { bulls: ["CA:bull"], cows: ["CA:cow"] }
  rng.shuffle(edit rows)
  for row in rows.filter(found => found[0] is not "CA:bull" | "CA:cow").first_items(5) {
    is_bull = if any_sex { rng.chance(0.6) } else { rows.all(child => child[2] != row[0]) }
    if is_bull { listed.bulls.push(row[0]) } else { listed.cows.push(row[0]) }
  }

  rng.shuffle(edit listed.bulls)
  for bull in listed.bulls {
    if has_quotas and rng.chance(0.8) { listed.quotas[bull] = [0, 1, 1, 1, 2][rng.below(5)] }
  }

  listed
}

pub fn Listed.file(self) -> Text {
  bulls = @bulls.map(bull => if @quotas.get(bull) is some(quota) { "{bull} {quota}" } else { bull })
  (@cows.map(cow => "cow {cow}\n") + bulls.map(bull => "bull {bull}\n")).join("")
}

// Without errors, most animals have both parents, since a plan has little to choose from among thin
// bulls.
pub fn plan_herd(seed: u32, has_errors: Bool) -> Text {
  if has_errors { return random_herd(seed, 20, has_loops: true) }

  var rng = random.new(seed), ids: List<Text> = ["CA:bull", "CA:cow"], text = ""
  for number in 2..24 { ids.push("{registries[rng.below(3)]}:{number}") }
  for age, animal in ids {
    // Bulls are at the even positions.
    parents = [0, 1].map(sex => ids.get(2 * (age / 2 + rng.between(1, 4)) + sex) else "?")
    text.add("{animal} {parents.join(" ")}\n")
  }

  text + registries.map(code => "{code}:unrelated ? ?\n").join("")
}

// Returns the lines under a heading of a report, with one space between their words.
pub fn lines_under(heading: Str, report: Str) -> List<Text> {
  rest = report.cut_text("\n{heading}\n").1 else return []
  rest.cut_text("\n\n").0.lines().map(line => line.words().list().join(" "))
}
