// Words the findings for a registrar.
import unicode
import ./animals { Animal, Parents }
import ./findings { Findings, RecordError, Verdict }
import ./fraction { Fraction }
import ./pedigree { Ancestor, Mating }

type Row = List<Text>

pub fn write(findings: Findings) -> Text {
  claim result.starts_with(
    headline(findings.mating, findings.inbreeding.fraction, findings.verdict())
  )
  claim result.ends_with(section("Unanswered branches", unanswered_rows(findings)))
  claim result.contains(section("Unknown parents", unknown_rows(findings)))
  claim result.contains(section("Errors", error_rows(findings)))
  claim terminates

  shared = findings.inbreeding.shared
  contributing = shared.filter(ancestor => not ancestor.share.is_zero())
  indirect = shared.filter(ancestor => ancestor.share.is_zero())

  var text = headline(findings.mating, findings.inbreeding.fraction, findings.verdict())
  spec errors_at = text.size
  text += section("Errors", error_rows(findings))
  text += section("Shared ancestors", contributing.map(row => [
    "{row.animal}",
    "{row.share}",
    row.share.percent(),
  ]))
  text += section("Shared only through those", indirect.map(row => ["{row.animal}"]))
  spec unknown_at = text.size
  text += section("Unknown parents", unknown_rows(findings))
  text += section("Unanswered branches", unanswered_rows(findings))
  prove appears_at(text, section("Errors", error_rows(findings)), errors_at)
  prove appears_at(text, section("Unknown parents", unknown_rows(findings)), unknown_at)
  text
}

fn headline(mating: Mating, fraction: Fraction, verdict: Verdict) -> Text {
  "Calf of {mating.sire} and {mating.dam}, traced to generation {mating.depth}\n"
    + "Inbreeding: {fraction} ({fraction.percent()}), {verdict.words}\n"
}

fn section(title: Str, rows: [Row]) -> Text {
  if rows.is_empty() { return "" }

  var text = "\n{title}\n"
  for line in unicode.format_table(rows, []).lines() { text.add("  {line}\n") }
  text
}

fn error_rows(findings: Findings) -> List<Row> {
  claim result.size == findings.errors.size and every at, row in result {
    row == [describe_error(findings.errors[at], parent_roles(findings))]
  }

  roles = parent_roles(findings)
  findings.errors.map(error => [describe_error(error, roles)])
}

fn describe_error(error: RecordError, roles: Map<Animal, List<Text>>) -> Text {
  match error {
    :no_record(animal) => "{animal} has no record in its registry: {roles[animal].join(", ")}"
    :own_ancestor(found) => {
      animal = found.line[0]
      line = found.line.map(child => "{child}, child of ").join("")
      "{animal} is its own ancestor: {line}{animal}, where the branch ends"
    }
  }
}

fn unknown_rows(findings: Findings) -> List<Row> {
  // An animal is here only on its registry's word, and so never for a silence.
  claim every row in result {
    any ancestor in findings.ancestors { has_unknown_parent(ancestor) and is_about(row, ancestor) }
  }

  claim every ancestor in findings.ancestors {
    if has_unknown_parent(ancestor) {
      any row in result { is_about(row, ancestor) }
    }
  }

  findings.ancestors.filter_map(unknown_row)
}

spec fn has_unknown_parent(ancestor: Ancestor) -> Bool {
  match ancestor.parentage {
    :answered(:recorded(parents)) => parents.sire is none or parents.dam is none
    :answered(:no_record) => true
    :unanswered | :beyond_depth => false
  }
}

spec fn is_about(row: Row, ancestor: Ancestor) -> Bool {
  row.size > 0 and row[0] == "{ancestor.animal.registry}:{ancestor.animal.name}"
}

fn unknown_row(ancestor: Ancestor) -> Row? {
  :answered(answer) = ancestor.parentage else return none
  gap = match answer {
    :no_record => "no record in its registry"
    :recorded(Parents { sire: none, dam: none }) => "sire and dam unknown"
    :recorded(Parents { sire: none, .. }) => "sire unknown"
    :recorded(Parents { dam: none, .. }) => "dam unknown"
    :recorded(_) => return none
  }

  ["{ancestor.animal}", gap]
}

fn unanswered_rows(findings: Findings) -> List<Row> {
  // Each unanswered ancestor has a row, in whatever generation, and nobody else has.
  spec unanswered = findings.ancestors.filter(ancestor => ancestor.parentage is :unanswered)
  claim result.size == unanswered.size and every at, row in result { is_about(row, unanswered[at]) }

  roles = parent_roles(findings)
  findings.ancestors.filter(ancestor => ancestor.parentage is :unanswered).map(ancestor => [
    "{ancestor.animal}",
    "generation {ancestor.generation}",
    roles[ancestor.animal].join(", "),
  ])
}

// Says where each animal joins the pedigree, as in "sire of CA:Maple".
fn parent_roles(findings: Findings) -> Map<Animal, List<Text>> {
  var roles = Map<Animal, List<Text>>()
  roles.get_or_insert(findings.mating.sire, []).push("sire of the calf")
  roles.get_or_insert(findings.mating.dam, []).push("dam of the calf")
  for child in findings.ancestors {
    :answered(:recorded(parents)) = child.parentage else continue
    if parents.sire is some(sire) { roles.get_or_insert(sire, []).push("sire of {child.animal}") }
    if parents.dam is some(dam) { roles.get_or_insert(dam, []).push("dam of {child.animal}") }
  }

  roles
}
