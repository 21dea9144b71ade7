// A slow, plain model of a single mating's report. It works from the words of the books, and calls
// none of the program's code.
import ../herds { rows_of }

// The textbook's recursion counts in units of 1 / `one`.
pub const one = 1 << 40

pub fn units_in(fraction: Str) -> Int? {
  (numerator, some(denominator)) = fraction.cut('/') else return none
  one / (try denominator.to_int()) * (try numerator.to_int())
}

// Returns the rows of the animals whose parents are within the depth, youngest first.
pub fn rows_within(text: Str, depth: Int) -> List<List<Text>> {
  rows = rows_of(text)
  var generation = Set<Text>.of(["CA:bull", "CA:cow"]), within = Set<Text>()
  for _ in 1..depth {
    within.add_all(generation)
    generation = Set.of(rows.filter(row => generation.has(row[0])).flat_map(row => copy row[1..]))
  }

  rows.filter(row => within.has(row[0]))
}

pub fn kinship(rows: [List<Text>], a: Str, b: Str) -> Int {
  if a == "?" or b == "?" { return 0 }
  younger = rows.first_where(row => row[0] == a or row[0] == b)
    else return if a == b { one / 2 } else { 0 }
  if a == b { return (one + kinship(rows, younger[1], younger[2])) / 2 }

  other = if younger[0] == a { b } else { a }
  (kinship(rows, younger[1], other) + kinship(rows, younger[2], other)) / 2
}

pub fn calf_fraction(rows: [List<Text>]) -> Text {
  units = kinship(rows, "CA:bull", "CA:cow")
  common = units.gcd(one)
  if units == 0 { "0" } else { "{units / common}/{one / common}" }
}

// Returns the animal and all its ancestors. The rows have to be youngest first.
pub fn side_of(rows: [List<Text>], mate: Str) -> Set<Text> {
  var side = Set<Text>.of([mate])
  for row in rows {
    if side.has(row[0]) { side.extend(row.filter(word => word != "?")) }
  }

  side
}

// Follows the rows from the calf, sires before dams, and cuts each link back to the current line.
pub data Walk {
  line: List<Text> = [],
  finished: List<List<Text>> = [],
  cut: List<(Text, Text)> = [],
}

pub fn Walk.follow(edit self, rows: [List<Text>], animal: Str) {
  if @finished.any(done => done[0] == animal) { return }
  var row = rows.first_where(found => found[0] == animal) else return
  @line.push(animal)
  for column in 1..=2 {
    if @line.has(row[column]) {
      @cut.push_unique((animal, replace(edit row[column], "?")))
    } else {
      @follow(rows, row[column])
    }
  }

  _ = @line.pop()
  @finished.push(row)
}

// What a report should list, worked out from the file's words alone. `errors` leaves out loops.
pub data Gaps { unknown: List<Text> = [], unanswered: List<Text> = [], errors: List<Text> = [] }

pub fn gaps_in(text: Str, depth: Int, silent: Str? = none) -> Gaps {
  rows = rows_of(text)
  var gaps = Gaps {}, seen = Set<Text>(), animals: List<Text> = ["CA:bull", "CA:cow"]
  var unrecorded = List<Text>(), places = Map<Text, List<Text>>()
  places["CA:bull"] = ["sire of the calf"]
  places["CA:cow"] = ["dam of the calf"]
  for generation in 1..depth {
    for animal in replace(edit animals, []) {
      if animal == "?" or not seen.add(animal) { continue }
      if animal.cut(':').0 == silent {
        gaps.unanswered.push("{animal} generation {generation}")
      } else if rows.first_where(row => row[0] == animal) is some(row) {
        animals.extend(row[1..])
        var missing = List<Text>()
        for (parent, role) in [(row[1], "sire"), (row[2], "dam")] {
          if parent == "?" {
            missing.push(role)
          } else {
            places.get_or_insert(parent, []).push("{role} of {animal}")
          }
        }

        if not missing.is_empty() {
          gaps.unknown.push("{animal} {missing.join(" and ")} unknown")
        }
      } else {
        gaps.unknown.push("{animal} no record in its registry")
        unrecorded.push(animal)
      }
    }
  }

  for animal in unrecorded {
    gaps.errors.push("{animal} has no record in its registry: {places[animal].join(", ")}")
  }

  for animal, listed in places {
    if 0 < listed.count(place => place.starts_with("sire")) < listed.size {
      gaps.errors.push("{animal} is both a sire and a dam: {listed.join(", ")}")
    }
  }

  gaps
}

pub table verdict_for(has_silence: Bool, has_errors: Bool) -> (Str, Int) {
  false | false => ("final", 0)
  false | true  => ("with errors", 1)
  true  | false => ("provisional", 3)
  true  | true  => ("provisional, with errors", 1)
}
