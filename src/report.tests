import ./herds { answers_without, bull_and_cow, lines_under }

// Reports on these books as if the Dutch registry hadn't answered.
fn report_on(text: Str) -> Text {
  mating = bull_and_cow(5)
  answers = answers_without(["NL"], text)
  findings = Findings(mating, pedigree.assemble(mating.scope(), answers))
  write(findings, inbreeding.calculate(findings.family))
}

test "unknown parents are listed apart from unanswered branches" {
  text = """
    CA:bull US:chief NL:mute
    CA:cow US:chief ?
    US:chief US:old US:stray
    US:old ? NL:mute
    """
  expect report_on(text) == """
    Calf of CA:bull and CA:cow, traced to generation 5
    Inbreeding: 5/32 (15.63%), provisional, with errors

    Errors
      US:stray has no record in its registry: dam of US:chief

    Shared ancestors
      US:chief  1/8   12.50%
      NL:mute   1/32  3.13%

    Shared only through those
      US:old
      US:stray

    Unknown parents
      CA:cow    dam unknown
      US:old    sire unknown
      US:stray  no record in its registry

    Unanswered branches
      NL:mute  generation 2  dam of CA:bull, dam of US:old

    """
}

test "a loop is an error, and the rest of the pedigree still counts" {
  text = """
    CA:bull US:a ?
    CA:cow ? US:dam
    US:a US:b US:dam
    US:b US:a ?
    US:dam ? ?
    """
  expect report_on(text) == """
    Calf of CA:bull and CA:cow, traced to generation 5
    Inbreeding: 1/16 (6.25%), with errors

    Errors
      US:a is its own ancestor: US:a, child of US:b, child of US:a, where the branch ends

    Shared ancestors
      US:dam  1/16  6.25%

    Unknown parents
      CA:bull  dam unknown
      CA:cow   sire unknown
      US:dam   sire and dam unknown
      US:b     dam unknown

    """
}

test "each of several loops is an error, even two that end at one animal" {
  text = report_on("CA:bull US:a ?\nUS:a US:a CA:bull\nCA:cow US:a CA:cow")
  expect text.contains("Inbreeding: 1/8 (12.50%), with errors\n")
  expect lines_under("Errors", text) == [
    "US:a is its own ancestor: US:a, child of US:a, where the branch ends",
    "CA:bull is its own ancestor: CA:bull, child of US:a, child of CA:bull, where the branch ends",
    "CA:cow is its own ancestor: CA:cow, child of CA:cow, where the branch ends",
    "CA:bull is both a sire and a dam: sire of the calf, dam of US:a",
  ]
}

test "a sire or dam with no record is an error, which doesn't hide a silence" {
  text = report_on("CA:bull NL:mute ?")
  expect text.contains("Inbreeding: 0 (0.00%), provisional, with errors\n")
  expect text.contains("Errors\n  CA:cow has no record in its registry: dam of the calf\n")
}
