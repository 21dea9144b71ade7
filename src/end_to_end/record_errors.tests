// The errors in a single mating's records.
import server/scenarios { run_command }
import ../main { headline, with_herd }

test "an error in the records exits with 1" with scenarios {
  with_herd("CA:bull US:a ?\nUS:a CA:bull ?\nCA:cow ? ?", () => {
    expect headline("herd CA:bull CA:cow") == (1, "Inbreeding: 0 (0.00%), with errors")
    expect headline("herd CA:typo CA:cow") == (1, "Inbreeding: 0 (0.00%), with errors")
  })
}

test "a mistyped parent is an error, and not a founder" with scenarios {
  with_herd("CA:Bull US:Chief ?\nCA:Cow US:Cheif ?\nUS:Chief ? ?\n", () => {
    ran = run_command("herd CA:Bull CA:Cow")
    expect ran.exit_code == 1
    expect ran.stdout == """
      Calf of CA:Bull and CA:Cow, traced to generation 5
      Inbreeding: 0 (0.00%), with errors

      Errors
        US:Cheif has no record in its registry: sire of CA:Cow

      Unknown parents
        CA:Bull   dam unknown
        CA:Cow    dam unknown
        US:Chief  sire and dam unknown
        US:Cheif  no record in its registry

      """
  })
}

test "an animal that's both a sire and a dam is an error, and still counts" with scenarios {
  text = """
    CA:Bull US:Chief US:Chief
    CA:Cow US:Chief ?
    US:Chief ? ?
    """
  with_herd(text, () => {
    ran = run_command("herd CA:Bull CA:Cow")
    expect ran.exit_code == 1
    expect ran.stdout == """
      Calf of CA:Bull and CA:Cow, traced to generation 5
      Inbreeding: 1/4 (25.00%), with errors

      Errors
        US:Chief is both a sire and a dam: sire of CA:Bull, dam of CA:Bull, sire of CA:Cow

      Shared ancestors
        US:Chief  1/4  25.00%

      Unknown parents
        CA:Cow    dam unknown
        US:Chief  sire and dam unknown

      """
  })
}

test "mates that are named the wrong way round can be an error" with scenarios {
  text = """
    CA:Cow CA:Bull ?
    """
  with_herd(text, () => {
    ran = run_command("herd CA:Cow CA:Bull")
    expect ran.exit_code == 1
    expect ran.stdout == """
      Calf of CA:Cow and CA:Bull, traced to generation 5
      Inbreeding: 1/4 (25.00%), with errors

      Errors
        CA:Bull has no record in its registry: dam of the calf, sire of CA:Cow
        CA:Bull is both a sire and a dam: dam of the calf, sire of CA:Cow

      Shared ancestors
        CA:Bull  1/4  25.00%

      Unknown parents
        CA:Cow   dam unknown
        CA:Bull  no record in its registry

      """
  })
}

test "errors are listed by kind, and one animal can have several" with scenarios {
  text = """
    CA:Bull US:Zeus DE:Heidi
    CA:Cow DE:Heidi US:Belle
    US:Zeus US:Rex US:Zeus
    US:Belle US:Ace US:Dot
    US:Dot US:Old US:Old
    """
  with_herd(text, () => {
    ran = run_command("herd CA:Bull CA:Cow --depth 4 --repeats 100")
    expect ran.exit_code == 1
    expect ran.stdout == """
      Calf of CA:Bull and CA:Cow, traced to generation 4
      Inbreeding: 1/8 (12.50%), provisional, with errors

      Errors
        US:Zeus is its own ancestor: US:Zeus, child of US:Zeus, where the branch ends
        US:Rex has no record in its registry: sire of US:Zeus
        US:Ace has no record in its registry: sire of US:Belle
        US:Zeus is both a sire and a dam: sire of CA:Bull, dam of US:Zeus
        DE:Heidi is both a sire and a dam: dam of CA:Bull, sire of CA:Cow
        US:Old is both a sire and a dam: sire of US:Dot, dam of US:Dot

      Shared ancestors
        DE:Heidi  1/8  12.50%

      Unknown parents
        US:Rex  no record in its registry
        US:Ace  no record in its registry

      Unanswered branches
        DE:Heidi  generation 2  dam of CA:Bull, sire of CA:Cow

      """
  })
}

test "a record outside the pedigree is no evidence of a sex" with scenarios {
  text = """
    CA:Bull US:Chief CA:Maple
    CA:Cow US:Chief CA:Daisy
    US:Other CA:Maple US:Chief
    """
  with_herd(text, () => {
    ran = run_command("herd CA:Bull CA:Cow --depth 2")
    expect ran.exit_code == 0
    expect ran.stdout == """
      Calf of CA:Bull and CA:Cow, traced to generation 2
      Inbreeding: 1/8 (12.50%), final

      Shared ancestors
        US:Chief  1/8  12.50%

      """
  })
}

test "a record in a silent registry is no evidence of an error" with scenarios {
  text = """
    CA:Bull US:Chief NL:Anna
    CA:Cow US:Chief US:Belle
    US:Belle US:Rex US:Chief
    """
  with_herd(text, () => {
    ran = run_command("herd CA:Bull CA:Cow --silent US")
    expect ran.exit_code == 3
    expect ran.stdout == """
      Calf of CA:Bull and CA:Cow, traced to generation 5
      Inbreeding: 1/8 (12.50%), provisional

      Shared ancestors
        US:Chief  1/8  12.50%

      Unanswered branches
        US:Chief  generation 2  sire of CA:Bull, sire of CA:Cow
        NL:Anna   generation 2  dam of CA:Bull
        US:Belle  generation 2  dam of CA:Cow

      """
  })
}

test "a loop through two registries is ended on the sire's line" with scenarios {
  text = """
    CA:Bull US:Rex ?
    CA:Cow NL:Kees ?
    US:Rex NL:Kees ?
    NL:Kees US:Rex ?
    """
  with_herd(text, () => {
    ran = run_command("herd CA:Bull CA:Cow")
    expect ran.exit_code == 1
    expect ran.stdout == """
      Calf of CA:Bull and CA:Cow, traced to generation 5
      Inbreeding: 1/16 (6.25%), with errors

      Errors
        US:Rex is its own ancestor: US:Rex, child of NL:Kees, child of US:Rex, where the branch ends

      Shared ancestors
        NL:Kees  1/16  6.25%

      Unknown parents
        CA:Bull  dam unknown
        CA:Cow   dam unknown
        US:Rex   dam unknown
        NL:Kees  dam unknown

      """
  })
}
