// The last three sections of a plan's report, which gather rows from its matings' own reports.
import ./animals { Animal }
import ./findings { Findings }
import ./pedigree { Ancestor }
import ./record_errors { RecordError }
import ./report { Row, describe_error, section, unanswered_row, unknown_row }

// A plan lists the unknown parents of just the mates and their parents. A gap that's further back
// can't make a bull thin.
const last_generation_listed = 2

// A row, and the error or the animal that it's about.
pub data Remark<Subject> { subject: Subject, row: Row }

// One mating's rows for each section.
pub data Remarks {
  errors: List<Remark<RecordError>>,
  unknown: List<Remark<Animal>>,
  unanswered: List<Remark<Animal>>,
}

pub fn Remarks.new(findings: Findings) -> Remarks {
  unanswered = findings.ancestors.filter(ancestor => ancestor.parentage is :unanswered)
  Remarks {
    errors: findings.errors.map(error => Remark {
      subject: error,
      row: [describe_error(error, findings.places)],
    }),
    unknown: findings.ancestors.filter_map(unknown_remark),
    unanswered: unanswered.map(ancestor => Remark {
      subject: ancestor.animal,
      row: unanswered_row(ancestor, findings.places),
    }),
  }
}

fn unknown_remark(ancestor: Ancestor) -> Remark<Animal>? {
  if ancestor.generation > last_generation_listed { return none }
  row = try unknown_row(ancestor)
  Remark { subject: ancestor.animal, row }
}

// The first row about each subject. Two errors are equal if they're of one kind and about one
// animal, but two loops only if their whole lines are the same.
pub data Gathered {
  errors: Map<RecordError, Row> = Map(),
  unknown: Map<Animal, Row> = Map(),
  unanswered: Map<Animal, Row> = Map(),
}

pub fn Gathered.add(edit self, remarks: Remarks) {
  for remark in remarks.errors { _ = @errors.get_or_insert(remark.subject, remark.row) }
  for remark in remarks.unknown { _ = @unknown.get_or_insert(remark.subject, remark.row) }
  for remark in remarks.unanswered { _ = @unanswered.get_or_insert(remark.subject, remark.row) }
}

pub fn Gathered.sections(self) -> Text {
  section("Errors", @errors.values())
    + section("Unknown parents", @unknown.values())
    + section("Unanswered branches", @unanswered.values())
}
