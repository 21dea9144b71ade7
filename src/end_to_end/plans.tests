// Plans in which no bull has a number.
import server/scenarios { run_command }
import ../herds { lines_under }
import ../main { spring_herd, with_plan }

test "each cow gets her least related bull, despite losses and repeats" with scenarios {
  with_plan(
    spring_herd,
    "# This spring\nbull US:Bolt\nbull NL:Cor\nbull US:Ace  # in stock\n\ncow CA:Clover\ncow CA:Daisy\n",
    () => {
      ran = run_command("herd --plan plan --depth 3 --loss 30 --repeats 50 --tries 200")
      expect ran.exit_code == 0
      expect ran.stdout == """
        Mating plan to generation 3, with a limit of 6.25%

        Choices
          CA:Clover  NL:Cor  settled
          CA:Daisy   NL:Cor  settled

        Matings
          CA:Clover  NL:Cor   0     0.00%   within  final
          CA:Clover  US:Bolt  1/32  3.13%   within  final
          CA:Clover  US:Ace   1/8   12.50%  over    final
          CA:Daisy   NL:Cor   0     0.00%   within  final
          CA:Daisy   US:Ace   0     0.00%   within  final
          CA:Daisy   US:Bolt  1/16  6.25%   within  final

        """
    },
  )
}

test "a limit allows a fraction that equals it, and a bull may be a cow's sire" with scenarios {
  with_plan(
    "{spring_herd}\nCA:Rose US:Ace CA:Daisy",
    "cow CA:Rose\ncow CA:Clover\nbull US:Ace\nbull US:Bolt\n",
    () => {
      ran = run_command("herd --plan plan --depth 3 --limit 3.125")
      expect ran.exit_code == 0
      expect ran.stdout == """
        Mating plan to generation 3, with a limit of 3.125%

        Choices
          CA:Rose    US:Bolt  settled
          CA:Clover  US:Bolt  settled

        Matings
          CA:Rose    US:Bolt  0     0.00%   within  final
          CA:Rose    US:Ace   1/4   25.00%  over    final
          CA:Clover  US:Bolt  1/32  3.13%   within  final
          CA:Clover  US:Ace   1/8   12.50%  over    final

        """
    },
  )
}

test "a listed ancestor doesn't deepen another bull's pedigree" with scenarios {
  text = """
    US:Ace US:Chief US:Ada
    US:Chief US:Pioneer US:Liberty
    US:Ada US:Ivan US:Iris
    US:Pioneer US:Root US:Ruth
    US:Liberty US:Lost US:Lena
    US:Ivan US:Root US:Rhea
    CA:Clover CA:Duke CA:Maple
    CA:Duke US:Root CA:Dot
    CA:Maple CA:Max CA:May
    """
  with_plan(text, "bull US:Chief\nbull US:Ace\ncow CA:Clover\n", () => {
    ran = run_command("herd --plan plan --depth 3")
    expect ran.exit_code == 0
    expect ran.stdout == """
      Mating plan to generation 3, with a limit of 6.25%

      Choices
        CA:Clover  US:Ace  settled

      Matings
        CA:Clover  US:Ace    0     0.00%  within  final
        CA:Clover  US:Chief  1/32  3.13%  within  final

      """
  })
}

test "an ancestor's own inbreeding is cut at each mating's depth" with scenarios {
  text = """
    US:Old ? ?
    US:P US:Old ?
    US:Q US:Old ?
    US:Chief US:P US:Q
    US:Son US:Chief US:M
    US:M ? ?
    CA:Young US:Son CA:N
    CA:N ? ?
    CA:Near US:Chief ?
    CA:Far ? CA:Near
    """
  with_plan(text, "bull US:Chief\nbull US:Son\nbull CA:Young\ncow CA:Near\ncow CA:Far\n", () => {
    ran = run_command("herd --plan plan --depth 4")
    expect ran.exit_code == 0
    expect ran.stdout == """
      Mating plan to generation 4, with a limit of 6.25%

      Choices
        CA:Near  none  settled
        CA:Far   none  settled

      Matings
        CA:Near  CA:Young  9/128  7.03%   over  final
        CA:Near  US:Son    9/64   14.06%  over  final
        CA:Near  US:Chief  9/32   28.13%  over  final
        CA:Far   CA:Young  1/32   3.13%   thin  final
        CA:Far   US:Son    9/128  7.03%   over  final
        CA:Far   US:Chief  9/64   14.06%  over  final

      Unknown parents
        CA:Near  dam unknown
        CA:N     sire and dam unknown
        US:M     sire and dam unknown
        US:P     dam unknown
        US:Q     dam unknown
        CA:Far   sire unknown

      """
  })
}

test "a choice waits on a silent registry only if its bull might come first" with scenarios {
  with_plan(
    spring_herd,
    "bull US:Ace\nbull NL:Cor\nbull US:Bolt\ncow CA:Clover\ncow CA:Daisy\n",
    () => {
      ran = run_command("herd --plan plan --depth 3 --silent NL")
      expect ran.exit_code == 3
      expect ran.stdout == """
        Mating plan to generation 3, with a limit of 6.25%

        Choices
          CA:Clover  US:Bolt  waiting on NL
          CA:Daisy   US:Ace   settled

        Matings
          CA:Clover  NL:Cor   0     0.00%   undecided  provisional
          CA:Clover  US:Bolt  1/32  3.13%   within     final
          CA:Clover  US:Ace   1/8   12.50%  over       final
          CA:Daisy   US:Ace   0     0.00%   within     final
          CA:Daisy   NL:Cor   0     0.00%   undecided  provisional
          CA:Daisy   US:Bolt  1/16  6.25%   within     final

        Unanswered branches
          NL:Cor  generation 1  sire of the calf

        """
    },
  )
}

test "unknown parents make a bull thin, and each gap is listed once" with scenarios {
  text = """
    CA:Stray ? ?
    CA:Half CA:Hank CA:Hope
    CA:Hank CA:Old CA:Olga
    CA:Hope CA:Otto ?
    US:Ace US:Chief US:Ada
    US:Chief US:Pioneer US:Liberty
    US:Ada US:Ivan US:Iris
    NL:Cor US:Chief DE:Heidi
    US:Jay US:Chief DE:Heidi
    DE:Heidi ? ?
    CA:Clover US:Chief ?
    CA:Daisy CA:Duke CA:Willow
    CA:Duke US:Pioneer CA:Dot
    CA:Willow ? CA:Wren
    """
  with_plan(
    text,
    "bull CA:Stray\nbull CA:Half\nbull NL:Cor\nbull US:Jay\nbull US:Ace\ncow CA:Clover\ncow CA:Daisy\n",
    () => {
      ran = run_command("herd --plan plan --depth 3 --silent NL --silent DE")
      expect ran.exit_code == 3
      expect ran.stdout == """
        Mating plan to generation 3, with a limit of 6.25%

        Choices
          CA:Clover  none    waiting on NL
          CA:Daisy   US:Ace  waiting on DE, NL

        Matings
          CA:Clover  CA:Stray  0     0.00%   thin       final
          CA:Clover  CA:Half   0     0.00%   thin       final
          CA:Clover  NL:Cor    0     0.00%   undecided  provisional
          CA:Clover  US:Jay    1/8   12.50%  over       provisional
          CA:Clover  US:Ace    1/8   12.50%  over       final
          CA:Daisy   CA:Stray  0     0.00%   thin       final
          CA:Daisy   CA:Half   0     0.00%   thin       final
          CA:Daisy   NL:Cor    0     0.00%   undecided  provisional
          CA:Daisy   US:Jay    1/32  3.13%   undecided  provisional
          CA:Daisy   US:Ace    1/32  3.13%   within     final

        Unknown parents
          CA:Stray   sire and dam unknown
          CA:Clover  dam unknown
          CA:Hope    dam unknown
          CA:Willow  sire unknown

        Unanswered branches
          NL:Cor    generation 1  sire of the calf
          DE:Heidi  generation 2  dam of US:Jay

        """
    },
  )
}

test "one mating's errors aren't another's, and each is listed once" with scenarios {
  text = """
    US:Ace US:Chief US:Ada
    US:Chief US:Pioneer US:Liberty
    US:Ada US:Ivan US:Iris
    US:Bolt US:Cheif US:Ada
    US:Zeus US:Zeus US:Ada
    CA:Clover CA:Duke CA:Maple
    CA:Duke CA:Dan CA:Dot
    CA:Maple CA:Max CA:May
    CA:Daisy US:Cheif CA:Willow
    CA:Willow CA:Will US:Ivan
    """
  with_plan(text, "bull US:Bolt\nbull US:Zeus\nbull US:Ace\ncow CA:Clover\ncow CA:Daisy\n", () => {
    ran = run_command("herd --plan plan --depth 3")
    expect ran.exit_code == 1
    expect ran.stdout == """
      Mating plan to generation 3, with a limit of 6.25%

      Choices
        CA:Clover  US:Ace  settled
        CA:Daisy   none    settled

      Matings
        CA:Clover  US:Bolt  0     0.00%   faulty  with errors
        CA:Clover  US:Zeus  0     0.00%   faulty  with errors
        CA:Clover  US:Ace   0     0.00%   within  final
        CA:Daisy   US:Zeus  1/32  3.13%   faulty  with errors
        CA:Daisy   US:Ace   1/32  3.13%   faulty  with errors
        CA:Daisy   US:Bolt  5/32  15.63%  faulty  with errors

      Errors
        US:Cheif has no record in its registry: sire of US:Bolt
        US:Zeus is its own ancestor: US:Zeus, child of US:Zeus, where the branch ends
        US:Ivan is both a sire and a dam: sire of US:Ada, dam of CA:Willow

      Unknown parents
        US:Cheif  no record in its registry

      """
  })
}

test "a plan keeps each differently worded loop, and each kind of error about one animal"
    with scenarios {
  text = """
    US:one US:a US:x
    US:two US:b US:x
    US:three US:a US:x
    US:a US:b US:a
    US:b US:a ?
    CA:cow US:x ?
    """
  with_plan(text, "bull US:one\nbull US:two\nbull US:three\ncow CA:cow", () => {
    expect lines_under("Errors", run_command("herd --plan plan").stdout) == [
      "US:a is its own ancestor: US:a, child of US:b, child of US:a, where the branch ends",
      "US:a is its own ancestor: US:a, child of US:a, where the branch ends",
      "US:x has no record in its registry: dam of US:one, sire of CA:cow",
      "US:a is both a sire and a dam: sire of US:one, dam of US:a, sire of US:b",
      "US:x is both a sire and a dam: dam of US:one, sire of CA:cow",
      "US:b is its own ancestor: US:b, child of US:a, child of US:b, where the branch ends",
    ]
  })
}

test "a plan is one inquiry, which combines the questions of different matings" with scenarios {
  text = "US:a NL:x ?\nUS:b NL:x ?\nCA:c NL:x DE:y\nCA:d ? DE:y\nNL:x ? ?"
  with_plan(text, "cow CA:c\nbull US:a\nbull US:b\ncow CA:d", () => {
    printed = run_command("herd --plan plan --log --tries 3").stdout
    asked = printed.lines().filter(line => line.contains("in round 1"))
    expect asked.map(line => Text(line.words().list()[4]))
      == ["US:a+4", "US:b+4", "CA:c+4", "CA:d+4"]
    expect printed.count("answers NL:x") == 1 and printed.count("asks about DE:y") == 3
    expect printed.ends_with("\n\n{run_command("herd --plan plan").stdout}")
  })
}

test "a fraction is exact on lines of 62 and 63 links, and over a limit of 0" with scenarios {
  young = "CA:Near CA:L1 CA:Ann\nCA:Far CA:Near CA:Bea\nCA:Ann ? ?\nCA:Bea ? ?\nCA:Cow CA:L62 ?\n"
  sires = List.filled_by(61, n => "CA:L{n + 1} CA:L{n + 2} ?\n").join("")
  with_plan("{young}{sires}CA:L62 ? ?\n", "bull CA:Near\nbull CA:Far\ncow CA:Cow\n", () => {
    ran = run_command("herd --plan plan --depth 70 --limit 0")
    expect ran.exit_code == 0
    expect ran.stdout == """
      Mating plan to generation 70, with a limit of 0%

      Choices
        CA:Cow  none  settled

      Matings
        CA:Cow  CA:Far   1/36893488147419103232  <0.01%  over  final
        CA:Cow  CA:Near  1/18446744073709551616  <0.01%  over  final

      Unknown parents
        CA:Cow  dam unknown
        CA:Bea  sire and dam unknown
        CA:L62  sire and dam unknown
        CA:L1   dam unknown
        CA:Ann  sire and dam unknown

      """
  })
}

test "a cow may wait again if a reply leads to another silent registry" with scenarios {
  with_plan("{spring_herd}\nDE:Heidi NL:Adema ?", "bull US:Ace\ncow DE:Heidi", () => {
    command = "herd --plan plan --depth 3 --silent NL"
    expect lines_under("Choices", run_command("{command} --silent DE").stdout)
      == ["DE:Heidi none waiting on DE"]
    expect lines_under("Choices", run_command(command).stdout) == ["DE:Heidi none waiting on NL"]
  })
}
