// Words a single mating's findings for a registrar.
import unicode
import ./animals { Animal, Parents }
import ./findings { Findings, Verdict }
import ./fraction { Fraction }
import ./inbreeding { Inbreeding }
import ./pedigree { Ancestor, Mating }
import ./pedigree_rules { has_unknown_parent }
import ./places { Place, Places }
import ./record_errors { RecordError }

pub type Row = List<Text>

pub fn write(findings: Findings, inbreeding: Inbreeding) -> Text {
  claim result.starts_with(headline(findings.mating, inbreeding.fraction, findings.verdict()))
  claim result.ends_with(section("Unanswered branches", unanswered_rows(findings)))
  claim result.contains(section("Unknown parents", unknown_rows(findings)))
  claim result.contains(section("Errors", error_rows(findings)))
  claim terminates

  contributing = inbreeding.shared.filter(ancestor => not ancestor.share.is_zero())
  indirect = inbreeding.shared.filter(ancestor => ancestor.share.is_zero())

  var text = headline(findings.mating, inbreeding.fraction, findings.verdict())
  spec errors_at = text.size
  text += section("Errors", error_rows(findings))
  text += section("Shared ancestors", contributing.map(row => [
    "{row.animal}",
    "{row.share}",
    row.share.percent(),
  ]))
  text += section("Shared only through those", indirect.map(row => ["{row.animal}"]))
  spec unknown_at = text.size
  text += section("Unknown parents", unknown_rows(findings))
  text += section("Unanswered branches", unanswered_rows(findings))
  prove appears_at(text, section("Errors", error_rows(findings)), errors_at)
  prove appears_at(text, section("Unknown parents", unknown_rows(findings)), unknown_at)
  text
}

fn headline(mating: Mating, fraction: Fraction, verdict: Verdict) -> Text {
  "Calf of {mating.sire} and {mating.dam}, traced to generation {mating.depth}\n"
    + "Inbreeding: {fraction} ({fraction.percent()}), {verdict.words}\n"
}

pub fn section(title: Str, rows: [Row]) -> Text {
  if rows.is_empty() { return "" }

  var text = "\n{title}\n"
  for line in unicode.format_table(rows, []).lines() { text.add("  {line}\n") }
  text
}

fn error_rows(findings: Findings) -> List<Row> {
  claim result.size == findings.errors.size and every at, row in result {
    row == [describe_error(findings.errors[at], findings.places)]
  }

  findings.errors.map(error => [describe_error(error, findings.places)])
}

pub fn describe_error(error: RecordError, all_places: Places) -> Text {
  claim if error is :no_record(animal) | :both_sexes(animal) {
    result.starts_with("{animal.registry}:{animal.name} ")
  }

  match error {
    :no_record(animal) =>
      "{animal} has no record in its registry: {describe_places(all_places[animal])}"
    :both_sexes(animal) =>
      "{animal} is both a sire and a dam: {describe_places(all_places[animal])}"
    :own_ancestor(found) => {
      animal = found.line[0]
      line = found.line.map(child => "{child}, child of ").join("")
      "{animal} is its own ancestor: {line}{animal}, where the branch ends"
    }
  }
}

fn unknown_rows(findings: Findings) -> List<Row> {
  // An animal is here only on its registry's word, and so never for a silence.
  claim every row in result {
    any ancestor in findings.ancestors { has_unknown_parent(ancestor) and is_about(row, ancestor) }
  }

  claim every ancestor in findings.ancestors {
    if has_unknown_parent(ancestor) {
      any row in result { is_about(row, ancestor) }
    }
  }

  findings.ancestors.filter_map(unknown_row)
}

spec fn is_about(row: Row, ancestor: Ancestor) -> Bool {
  row.size > 0 and row[0] == "{ancestor.animal.registry}:{ancestor.animal.name}"
}

pub fn unknown_row(ancestor: Ancestor) -> Row? {
  :answered(answer) = ancestor.parentage else return none
  gap = match answer {
    :no_record => "no record in its registry"
    :recorded(Parents { sire: none, dam: none }) => "sire and dam unknown"
    :recorded(Parents { sire: none, .. }) => "sire unknown"
    :recorded(Parents { dam: none, .. }) => "dam unknown"
    :recorded(_) => return none
  }

  ["{ancestor.animal}", gap]
}

fn unanswered_rows(findings: Findings) -> List<Row> {
  // Each unanswered ancestor has a row, in whatever generation, and nobody else has.
  spec unanswered = findings.ancestors.filter(ancestor => ancestor.parentage is :unanswered)
  claim result.size == unanswered.size and every at, row in result { is_about(row, unanswered[at]) }

  findings.ancestors
    .filter(ancestor => ancestor.parentage is :unanswered)
    .map(ancestor => unanswered_row(ancestor, findings.places))
}

pub fn unanswered_row(ancestor: Ancestor, all_places: Places) -> Row {
  [
    "{ancestor.animal}",
    "generation {ancestor.generation}",
    describe_places(all_places[ancestor.animal]),
  ]
}

// Says where an animal joins the pedigree, as in "dam of the calf, sire of CA:Maple".
fn describe_places(its_places: [Place]) -> Text { its_places.map(describe_place).join(", ") }

fn describe_place(place: Place) -> Text {
  child = place.child else return "{place.role.name} of the calf"
  "{place.role.name} of {child}"
}
