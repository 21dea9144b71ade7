// Words the findings for a registrar.
import unicode
import ./animals { Animal, Parents }
import ./findings { Findings, RecordError }
import ./pedigree { Ancestor }

type Row = List<Text>

pub fn write(findings: Findings) -> Text {
  mating = findings.mating
  fraction = findings.inbreeding.fraction
  shared = findings.inbreeding.shared
  contributing = shared.filter(ancestor => not ancestor.share.is_zero())
  indirect = shared.filter(ancestor => ancestor.share.is_zero())

  var text = "Calf of {mating.sire} and {mating.dam}, traced to generation {mating.depth}\n"
  text += "Inbreeding: {fraction} ({fraction.percent()}), {findings.verdict().words}\n"
  text += section("Errors", findings.errors.map(error => [describe_error(error)]))
  text += section("Shared ancestors", contributing.map(row => [
    "{row.animal}",
    "{row.share}",
    row.share.percent(),
  ]))
  text += section("Shared only through those", indirect.map(row => ["{row.animal}"]))
  text += section("Unknown parents", findings.ancestors.filter_map(unknown_row))
  text += section("Unanswered branches", unanswered_rows(findings))
  text
}

fn section(title: Str, rows: [Row]) -> Text {
  if rows.is_empty() { return "" }

  var text = "\n{title}\n"
  for line in unicode.format_table(rows, []).lines() { text.add("  {line}\n") }
  text
}

fn describe_error(error: RecordError) -> Text {
  match error {
    :unrecorded_mate(animal) => "{animal} has no record in its registry"
    :own_ancestor(found) => {
      animal = found.line[0]
      line = found.line.map(child => "{child}, child of ").join("")
      "{animal} is its own ancestor: {line}{animal}, where the branch ends"
    }
  }
}

fn unknown_row(ancestor: Ancestor) -> Row? {
  :answered(answer) = ancestor.parentage else return none
  gap = match answer {
    :no_record => "no record in its registry"
    :recorded(Parents { sire: none, dam: none }) => "sire and dam unknown"
    :recorded(Parents { sire: none, .. }) => "sire unknown"
    :recorded(Parents { dam: none, .. }) => "dam unknown"
    :recorded(_) => return none
  }

  ["{ancestor.animal}", gap]
}

fn unanswered_rows(findings: Findings) -> List<Row> {
  roles = parent_roles(findings)
  findings.ancestors.filter(ancestor => ancestor.parentage is :unanswered).map(ancestor => [
    "{ancestor.animal}",
    "generation {ancestor.generation}",
    roles[ancestor.animal].join(", "),
  ])
}

// Says where each animal joins the pedigree, as in "sire of CA:Maple".
fn parent_roles(findings: Findings) -> Map<Animal, List<Text>> {
  var roles = Map<Animal, List<Text>>()
  roles.get_or_insert(findings.mating.sire, []).push("sire of the calf")
  roles.get_or_insert(findings.mating.dam, []).push("dam of the calf")
  for child in findings.ancestors {
    :answered(:recorded(parents)) = child.parentage else continue
    if parents.sire is some(sire) { roles.get_or_insert(sire, []).push("sire of {child.animal}") }
    if parents.dam is some(dam) { roles.get_or_insert(dam, []).push("dam of {child.animal}") }
  }

  roles
}
