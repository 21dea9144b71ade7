import ./herds { answers_without, bull_and_cow }
import ./inbreeding
import ./limit { usual_limit }

// Judges CA:bull with CA:cow as if the Dutch registry hadn't answered. A ; ends each record.
fn judged(depth: pedigree.Generations, records: Str) -> Standing {
  mating = bull_and_cow(depth)
  answers = answers_without(["NL"], records.replace(";", "\n"))
  findings = Findings(mating, pedigree.assemble(mating.scope(), answers))
  judge(findings, inbreeding.calculate(findings.family).fraction, usual_limit)
}

test "the first standing that fits is the one that counts" {
  expect judged(3, "CA:bull NL:a ?; CA:cow NL:a US:typo") == :faulty
  expect judged(3, "CA:bull NL:a ?; CA:cow NL:a ?") == :over
  expect judged(3, "CA:bull NL:a ?; CA:cow NL:b ?") == :thin
  expect judged(3, "CA:bull NL:a NL:b; CA:cow NL:c ?") == :undecided
  expect judged(2, "CA:bull NL:a NL:b; CA:cow NL:c ?") == :within
}

test "a bull is thin if his sire or his dam has an unknown parent, short of the last generation" {
  parents = each(
    "US:a ? NL:d; US:b NL:e NL:f",
    "US:a NL:c ?; US:b NL:e NL:f",
    "US:a NL:c NL:d; US:b ? NL:f",
    "US:a NL:c NL:d; US:b NL:e ?",
  )

  expect judged(3, "CA:bull US:a US:b; CA:cow ? ?; {parents}") == :thin
  expect judged(2, "CA:bull US:a US:b; CA:cow ? ?; {parents}") == :within
}

test "unknown parents further back, or on the cow's side, don't make him thin" {
  grandparents = "US:a US:c US:d; US:b US:e US:f; US:c ? ?; US:d ? ?; US:e ? ?; US:f ? ?"
  expect judged(5, "CA:bull US:a US:b; CA:cow US:g ?; US:g ? ?; {grandparents}") == :within
}
