// These tests run the real main on a simulated machine.
import server/scenarios { CommandResult, run_command, write_file }
import ./end_to_end/mating_model { verdict_for }
import ./end_to_end/plan_model {
  Alone, SomeLimit, alone, animal_in, choice_among, first_of_each, times_given,
}
import ./herds { Listed, lines_under, plan_herd, random_herd, random_plan }

pub const holstein: [u8] = embed "../samples/holstein.txt"

pub const planned = "herd CA:Northstar CA:Clover"

const spring_herd = """
  US:Ace US:Chief US:Ada
  US:Bolt US:Rex US:Bea
  NL:Cor NL:Adema NL:Cato
  US:Chief US:Pioneer US:Liberty
  US:Ada US:Ivan US:Iris
  US:Rex US:Pioneer US:Rita
  US:Bea US:Jet US:June
  NL:Adema NL:Kees NL:Klara
  NL:Cato NL:Lars NL:Lotte
  CA:Clover US:Chief CA:Maple
  CA:Daisy CA:Duke CA:Willow
  CA:Maple CA:Max CA:May
  CA:Duke US:Rex CA:Dot
  CA:Willow CA:Will CA:Wren
  """

pub type SmallDepth = Int where 2 <= it <= 9

pub fn with_herd(herd: [u8], scene: fn()) {
  scenarios.run(main, autostart: false, () => {
    write_file("herd", herd)
    scene()
  })
}

pub fn with_plan(herd: [u8], listed: Str, scene: fn()) {
  with_herd(herd, () => {
    write_file("plan", listed)
    scene()
  })
}

// Returns the exit code and the report's line on inbreeding.
pub fn headline(arguments: Str) -> (Int, Text) {
  ran = run_command(arguments)
  (ran.exit_code, ran.stdout.lines().filter(line => line.starts_with("Inbreeding")).join("\n"))
}

pub fn is_refused(arguments: Str, reason: Str) -> Bool {
  ran = run_command(arguments)
  ran.exit_code == 2 and ran.stdout.is_empty() and ran.stderr.contains(reason)
}

// By hand: Chief gives (1 + 1/4) / 32, Adema 1/32, and Kaiser 1/128.
test "the sample herd, at each depth" with scenarios {
  with_herd(holstein, () => {
    expect headline(planned) == (0, "Inbreeding: 5/64 (7.81%), final")
    expect headline("{planned} --depth 4") == (0, "Inbreeding: 9/128 (7.03%), final")
    expect headline("{planned} --depth 3") == (0, "Inbreeding: 1/16 (6.25%), final")
    expect headline("{planned} --depth 2") == (0, "Inbreeding: 0 (0.00%), final")
  })
}

test "bad input exits with 2" with scenarios {
  with_herd(holstein, () => {
    write_file("twice", "CA:a ? ?\nCA:a ? ?")
    expect is_refused("twice CA:a CA:b", "line 2: CA:a is recorded twice")
    expect is_refused("missing CA:a CA:b", "no such file")
    expect is_refused("herd Northstar CA:Clover", "must be REGISTRY:NAME")
    expect is_refused("herd CA:Clover CA:Clover", "the same animal")
    expect is_refused("{planned} --silent FR", `no registry "FR"`)
    expect is_refused("{planned} --crash US", "must be REGISTRY@TIME")
    expect is_refused("{planned} --depth 0", "--depth")
    expect is_refused("{planned} --loss 101", "--loss")
  })
}

test "a depth that would ask nobody is refused" with scenarios {
  with_herd("CA:Bull ? ?\nCA:Cow CA:Bull ?\n", () => {
    mating = "herd CA:Bull CA:Cow"
    expect is_refused("{mating} --depth {each(1, 0, -1)}", "--depth must be at least 2")
    expect headline("{mating} --depth 2") == (0, "Inbreeding: 1/4 (25.00%), final")

    help = run_command("--help").stdout
    expect help.lines().any(line => line.contains("--depth") and line.contains("(at least 2)"))
  })
}

test "each cow gets her least related bull, despite losses and repeats" with scenarios {
  with_plan(
    spring_herd,
    "# This spring\nbull US:Bolt\nbull NL:Cor\nbull US:Ace  # in stock\n\ncow CA:Clover\ncow CA:Daisy\n",
    () => {
      ran = run_command("herd --plan plan --depth 3 --loss 30 --repeats 50 --tries 200")
      expect ran.exit_code == 0
      expect ran.stdout == """
        Mating plan to generation 3, with a limit of 6.25%

        Choices
          CA:Clover  NL:Cor  settled
          CA:Daisy   NL:Cor  settled

        Matings
          CA:Clover  NL:Cor   0     0.00%   within  final
          CA:Clover  US:Bolt  1/32  3.13%   within  final
          CA:Clover  US:Ace   1/8   12.50%  over    final
          CA:Daisy   NL:Cor   0     0.00%   within  final
          CA:Daisy   US:Ace   0     0.00%   within  final
          CA:Daisy   US:Bolt  1/16  6.25%   within  final

        """
    },
  )
}

test "a limit allows a fraction that equals it, and a bull may be a cow's sire" with scenarios {
  with_plan(
    "{spring_herd}\nCA:Rose US:Ace CA:Daisy",
    "cow CA:Rose\ncow CA:Clover\nbull US:Ace\nbull US:Bolt\n",
    () => {
      ran = run_command("herd --plan plan --depth 3 --limit 3.125")
      expect ran.exit_code == 0
      expect ran.stdout == """
        Mating plan to generation 3, with a limit of 3.125%

        Choices
          CA:Rose    US:Bolt  settled
          CA:Clover  US:Bolt  settled

        Matings
          CA:Rose    US:Bolt  0     0.00%   within  final
          CA:Rose    US:Ace   1/4   25.00%  over    final
          CA:Clover  US:Bolt  1/32  3.13%   within  final
          CA:Clover  US:Ace   1/8   12.50%  over    final

        """
    },
  )
}

test "a listed ancestor doesn't deepen another bull's pedigree" with scenarios {
  text = """
    US:Ace US:Chief US:Ada
    US:Chief US:Pioneer US:Liberty
    US:Ada US:Ivan US:Iris
    US:Pioneer US:Root US:Ruth
    US:Liberty US:Lost US:Lena
    US:Ivan US:Root US:Rhea
    CA:Clover CA:Duke CA:Maple
    CA:Duke US:Root CA:Dot
    CA:Maple CA:Max CA:May
    """
  with_plan(text, "bull US:Chief\nbull US:Ace\ncow CA:Clover\n", () => {
    ran = run_command("herd --plan plan --depth 3")
    expect ran.exit_code == 0
    expect ran.stdout == """
      Mating plan to generation 3, with a limit of 6.25%

      Choices
        CA:Clover  US:Ace  settled

      Matings
        CA:Clover  US:Ace    0     0.00%  within  final
        CA:Clover  US:Chief  1/32  3.13%  within  final

      """
  })
}

test "an ancestor's own inbreeding is cut at each mating's depth" with scenarios {
  text = """
    US:Old ? ?
    US:P US:Old ?
    US:Q US:Old ?
    US:Chief US:P US:Q
    US:Son US:Chief US:M
    US:M ? ?
    CA:Young US:Son CA:N
    CA:N ? ?
    CA:Near US:Chief ?
    CA:Far ? CA:Near
    """
  with_plan(text, "bull US:Chief\nbull US:Son\nbull CA:Young\ncow CA:Near\ncow CA:Far\n", () => {
    ran = run_command("herd --plan plan --depth 4")
    expect ran.exit_code == 0
    expect ran.stdout == """
      Mating plan to generation 4, with a limit of 6.25%

      Choices
        CA:Near  none  settled
        CA:Far   none  settled

      Matings
        CA:Near  CA:Young  9/128  7.03%   over  final
        CA:Near  US:Son    9/64   14.06%  over  final
        CA:Near  US:Chief  9/32   28.13%  over  final
        CA:Far   CA:Young  1/32   3.13%   thin  final
        CA:Far   US:Son    9/128  7.03%   over  final
        CA:Far   US:Chief  9/64   14.06%  over  final

      Unknown parents
        CA:Near  dam unknown
        CA:N     sire and dam unknown
        US:M     sire and dam unknown
        US:P     dam unknown
        US:Q     dam unknown
        CA:Far   sire unknown

      """
  })
}

test "a bad plan or limit exits with 2" with scenarios {
  with_plan(spring_herd, "bull US:Ace\ncow CA:Clover\n", () => {
    write_file("twice", "bull US:Ace\ncow CA:Clover\ncow US:Ace\n")
    expect is_refused("herd --plan twice", "line 3 of the plan: US:Ace is listed twice")
    expect is_refused("herd --plan herd", "line 1 of the plan: expected bull ID or cow ID")
    expect is_refused("herd --plan missing", "no such file")
    expect is_refused("herd --plan plan --limit 100.5", "--limit must be from 0 to 100")
    expect is_refused("herd --plan plan --depth 1", "--depth must be at least 2")
    expect is_refused("herd --plan plan --silent FR", `no registry "FR"`)
    expect is_refused("herd US:Ace --plan plan", "--plan takes the place of SIRE and DAM")
    expect is_refused("herd US:Ace CA:Clover --plan plan", "--plan takes the place of SIRE and DAM")
    expect is_refused("herd US:Ace CA:Clover --limit 6.25", "--limit needs --plan")
    expect is_refused(each("herd", "herd US:Ace"), "too few arguments for BOOKS SIRE DAM")
  })
}

test "a second --plan is refused" with scenarios {
  with_herd("CA:Ace CA:s CA:d\nCA:One ? ?\nCA:Two ? ?\n", () => {
    write_file("east", "bull CA:Ace 1\ncow CA:One\n")
    write_file("west", "bull CA:Ace\ncow CA:Two\n")
    expect is_refused("herd --plan east --plan west --depth 2", "--plan")
  })
}

test "a report is printed only if it's for all the plans that were named" with scenarios {
  with_plan(spring_herd, "bull US:Ace 1\ncow CA:Clover\n", () => {
    write_file("other", "bull US:Ace\ncow CA:Daisy\n")
    before = each("", "--plan plan", "--plan=other")
    after = each("--plan plan", "--plan=./plan", "--plan other --plan plan")
    command = "{before} herd --depth 2 {after}"
    if command.count("--plan") == 1 {
      expect run_command(command).exit_code == 0
    } else {
      expect is_refused(command, "--plan")
    }
  })
}

test "only an option counts as a second --plan" with scenarios {
  with_herd(spring_herd, () => {
    write_file("--plan", "bull US:Ace\ncow CA:Clover\n")
    write_file("--plan=books", spring_herd)
    expect run_command("--depth 2 --plan=--plan -- --plan=books").exit_code == 0
  })
}

test "of any other option with one value, the last counts" with scenarios {
  with_plan(spring_herd, "bull US:Ace\ncow CA:Clover\n", () => {
    first = "--depth 2 --limit 1 --tries 1 --loss 99 --repeats 99 --seed 2 --log"
    last = "--depth 3 --limit 50 --tries 99 --loss 10 --repeats 10 --seed 3 --log"
    ran = run_command("herd {first} --plan plan {last}")
    expect ran.exit_code == 0 and ran == run_command("herd --plan plan {last}")
  })
}

test "a choice waits on a silent registry only if its bull might come first" with scenarios {
  with_plan(
    spring_herd,
    "bull US:Ace\nbull NL:Cor\nbull US:Bolt\ncow CA:Clover\ncow CA:Daisy\n",
    () => {
      ran = run_command("herd --plan plan --depth 3 --silent NL")
      expect ran.exit_code == 3
      expect ran.stdout == """
        Mating plan to generation 3, with a limit of 6.25%

        Choices
          CA:Clover  US:Bolt  waiting on NL
          CA:Daisy   US:Ace   settled

        Matings
          CA:Clover  NL:Cor   0     0.00%   undecided  provisional
          CA:Clover  US:Bolt  1/32  3.13%   within     final
          CA:Clover  US:Ace   1/8   12.50%  over       final
          CA:Daisy   US:Ace   0     0.00%   within     final
          CA:Daisy   NL:Cor   0     0.00%   undecided  provisional
          CA:Daisy   US:Bolt  1/16  6.25%   within     final

        Unanswered branches
          NL:Cor  generation 1  sire of the calf

        """
    },
  )
}

test "unknown parents make a bull thin, and each gap is listed once" with scenarios {
  text = """
    CA:Stray ? ?
    CA:Half CA:Hank CA:Hope
    CA:Hank CA:Old CA:Olga
    CA:Hope CA:Otto ?
    US:Ace US:Chief US:Ada
    US:Chief US:Pioneer US:Liberty
    US:Ada US:Ivan US:Iris
    NL:Cor US:Chief DE:Heidi
    US:Jay US:Chief DE:Heidi
    DE:Heidi ? ?
    CA:Clover US:Chief ?
    CA:Daisy CA:Duke CA:Willow
    CA:Duke US:Pioneer CA:Dot
    CA:Willow ? CA:Wren
    """
  with_plan(
    text,
    "bull CA:Stray\nbull CA:Half\nbull NL:Cor\nbull US:Jay\nbull US:Ace\ncow CA:Clover\ncow CA:Daisy\n",
    () => {
      ran = run_command("herd --plan plan --depth 3 --silent NL --silent DE")
      expect ran.exit_code == 3
      expect ran.stdout == """
        Mating plan to generation 3, with a limit of 6.25%

        Choices
          CA:Clover  none    waiting on NL
          CA:Daisy   US:Ace  waiting on DE, NL

        Matings
          CA:Clover  CA:Stray  0     0.00%   thin       final
          CA:Clover  CA:Half   0     0.00%   thin       final
          CA:Clover  NL:Cor    0     0.00%   undecided  provisional
          CA:Clover  US:Jay    1/8   12.50%  over       provisional
          CA:Clover  US:Ace    1/8   12.50%  over       final
          CA:Daisy   CA:Stray  0     0.00%   thin       final
          CA:Daisy   CA:Half   0     0.00%   thin       final
          CA:Daisy   NL:Cor    0     0.00%   undecided  provisional
          CA:Daisy   US:Jay    1/32  3.13%   undecided  provisional
          CA:Daisy   US:Ace    1/32  3.13%   within     final

        Unknown parents
          CA:Stray   sire and dam unknown
          CA:Clover  dam unknown
          CA:Hope    dam unknown
          CA:Willow  sire unknown

        Unanswered branches
          NL:Cor    generation 1  sire of the calf
          DE:Heidi  generation 2  dam of US:Jay

        """
    },
  )
}

test "one mating's errors aren't another's, and each is listed once" with scenarios {
  text = """
    US:Ace US:Chief US:Ada
    US:Chief US:Pioneer US:Liberty
    US:Ada US:Ivan US:Iris
    US:Bolt US:Cheif US:Ada
    US:Zeus US:Zeus US:Ada
    CA:Clover CA:Duke CA:Maple
    CA:Duke CA:Dan CA:Dot
    CA:Maple CA:Max CA:May
    CA:Daisy US:Cheif CA:Willow
    CA:Willow CA:Will US:Ivan
    """
  with_plan(text, "bull US:Bolt\nbull US:Zeus\nbull US:Ace\ncow CA:Clover\ncow CA:Daisy\n", () => {
    ran = run_command("herd --plan plan --depth 3")
    expect ran.exit_code == 1
    expect ran.stdout == """
      Mating plan to generation 3, with a limit of 6.25%

      Choices
        CA:Clover  US:Ace  settled
        CA:Daisy   none    settled

      Matings
        CA:Clover  US:Bolt  0     0.00%   faulty  with errors
        CA:Clover  US:Zeus  0     0.00%   faulty  with errors
        CA:Clover  US:Ace   0     0.00%   within  final
        CA:Daisy   US:Zeus  1/32  3.13%   faulty  with errors
        CA:Daisy   US:Ace   1/32  3.13%   faulty  with errors
        CA:Daisy   US:Bolt  5/32  15.63%  faulty  with errors

      Errors
        US:Cheif has no record in its registry: sire of US:Bolt
        US:Zeus is its own ancestor: US:Zeus, child of US:Zeus, where the branch ends
        US:Ivan is both a sire and a dam: sire of US:Ada, dam of CA:Willow

      Unknown parents
        US:Cheif  no record in its registry

      """
  })
}

test "a plan keeps each differently worded loop, and each kind of error about one animal"
    with scenarios {
  text = """
    US:one US:a US:x
    US:two US:b US:x
    US:three US:a US:x
    US:a US:b US:a
    US:b US:a ?
    CA:cow US:x ?
    """
  with_plan(text, "bull US:one\nbull US:two\nbull US:three\ncow CA:cow", () => {
    expect lines_under("Errors", run_command("herd --plan plan").stdout) == [
      "US:a is its own ancestor: US:a, child of US:b, child of US:a, where the branch ends",
      "US:a is its own ancestor: US:a, child of US:a, where the branch ends",
      "US:x has no record in its registry: dam of US:one, sire of CA:cow",
      "US:a is both a sire and a dam: sire of US:one, dam of US:a, sire of US:b",
      "US:x is both a sire and a dam: dam of US:one, sire of CA:cow",
      "US:b is its own ancestor: US:b, child of US:a, child of US:b, where the branch ends",
    ]
  })
}

test "a plan is one inquiry, which combines the questions of different matings" with scenarios {
  text = "US:a NL:x ?\nUS:b NL:x ?\nCA:c NL:x DE:y\nCA:d ? DE:y\nNL:x ? ?"
  with_plan(text, "cow CA:c\nbull US:a\nbull US:b\ncow CA:d", () => {
    printed = run_command("herd --plan plan --log --tries 3").stdout
    asked = printed.lines().filter(line => line.contains("in round 1"))
    expect asked.map(line => Text(line.words().list()[4]))
      == ["US:a+4", "US:b+4", "CA:c+4", "CA:d+4"]
    expect printed.count("answers NL:x") == 1 and printed.count("asks about DE:y") == 3
    expect printed.ends_with("\n\n{run_command("herd --plan plan").stdout}")
  })
}

test "a plan of one mating has that mating's log" (seed: u32) with scenarios {
  with_plan(random_herd(seed, 14, has_loops: true), "cow CA:cow\nbull CA:bull", () => {
    faults = "--log --loss 30 --repeats 20 --crash US@90ms+1s --tries 2 --seed {seed}"
    (alone, listed) =
      (run_command("herd CA:bull CA:cow {faults}"), run_command("herd --plan plan {faults}"))
    expect listed.stdout.cut_text("Mating plan").0 == alone.stdout.cut_text("Calf of").0
    expect listed.exit_code == alone.exit_code
  })
}

test "a plan's report is what its matings' own reports come to" (
  seed: u32,
  depth: SmallDepth,
  limit: SomeLimit,
  has_errors: Bool,
  has_silence: Bool,
) with scenarios {
  text = plan_herd(seed, has_errors)
  listed = random_plan(seed, text, any_sex: has_errors, has_quotas: false)
  options = if has_silence { "--depth {depth} --silent NL --silent US" } else { "--depth {depth}" }
  with_plan(text, listed.file(), () => {
    var choices = List<Text>(), matings = List<Alone>()
    for cow in listed.cows {
      hers = listed.bulls
        .map(bull => alone(text, bull, cow, options, limit))
        .sorted_by(found => found.units)
      choices.push(choice_among(cow, hers))
      matings += hers
    }

    errors = matings.flat_map(found => lines_under("Errors", found.printed))
    unanswered = matings.flat_map(found => lines_under("Unanswered branches", found.printed))
    unknown = matings.flat_map(
      found => lines_under("Unknown parents", found.printed)
        .filter(line => found.near.has(animal_in(line)))
    )

    ran = run_command("herd --plan plan {options} --limit {limit.typed}")
    expect ran.stdout.starts_with(
      "Mating plan to generation {depth}, with a limit of {limit.typed}%\n"
    )
    expect lines_under("Choices", ran.stdout) == choices
    expect lines_under("Matings", ran.stdout) == matings.map(found => found.row)
    expect lines_under("Errors", ran.stdout) == first_of_each(errors, are_errors: true)
    expect lines_under("Unknown parents", ran.stdout) == first_of_each(unknown)
    expect lines_under("Unanswered branches", ran.stdout) == first_of_each(unanswered)
    expect ran.exit_code == verdict_for(not unanswered.is_empty(), not errors.is_empty()).1
  })
}

test "no loss or crash changes a settled choice, or a standing's being within" (
  seed: u32,
  depth: SmallDepth,
  limit: SomeLimit,
  has_errors: Bool,
  has_quotas: Bool,
) with scenarios {
  text = plan_herd(seed, has_errors)
  listed = random_plan(seed, text, any_sex: has_errors, has_quotas: has_quotas)
  with_plan(text, listed.file(), () => {
    command = "herd --plan plan --depth {depth} --limit {limit.typed} --seed {seed}"
    whole = run_command(command).stdout
    expect run_command("{command} --loss 30 --repeats 20 --crash US@90ms+1s --tries 1000").stdout
      == whole

    within = lines_under("Matings", whole).filter(line => line.contains(" within "))
    for fault in ["--silent NL", "--crash US@90ms", "--loss 15 --tries 1"] {
      printed = run_command("{command} {fault}").stdout
      for line in lines_under("Choices", printed) {
        if line.ends_with(" settled") { expect lines_under("Choices", whole).has(line) }
      }

      for line in lines_under("Matings", printed) {
        [cow, bull, _, _, standing, ..] = line.words().list() else panic("a row is too short")
        is_within = within.any(row => row.starts_with("{cow} {bull} "))
        expect standing == "undecided" or (standing == "within") == is_within
      }
    }
  })
}

test "a bad number, or one on a cow's line, exits with 2" with scenarios {
  with_plan(spring_herd, "bull US:Ace 2\nbull US:Bolt 2.5\ncow CA:Clover\n", () => {
    write_file("cow", "bull US:Ace 2\nbull US:Bolt\ncow CA:Clover 1\n")
    expect is_refused("herd --plan plan", "line 2 of the plan: expected a number of cows")
    expect is_refused("herd --plan cow", "line 3 of the plan: expected bull ID or cow ID")
  })
}

const larger_herd: Text = """
  {spring_herd}
  CA:Rose CA:Duke CA:Maple
  CA:Fern CA:Duke DE:Heidi
  DE:Heidi DE:Kaiser DE:Hanna
  """

test "a cow passes over a full bull, despite losses and repeats" with scenarios {
  listed = "bull US:Bolt\nbull NL:Cor 2  # two straws left\nbull US:Ace 012\ncow CA:Daisy\ncow CA:Rose\ncow CA:Clover\ncow CA:Fern\n"
  with_plan(larger_herd, listed, () => {
    ran = run_command("herd --plan plan --depth 3 --loss 30 --repeats 50 --tries 200")
    expect ran.exit_code == 0
    expect ran.stdout == """
      Mating plan to generation 3, with a limit of 6.25%

      Choices
        CA:Daisy   NL:Cor   settled
        CA:Rose    NL:Cor   settled
        CA:Clover  US:Bolt  settled
        CA:Fern    US:Ace   settled

      Bulls
        NL:Cor  2 of 2
        US:Ace  1 of 12

      Matings
        CA:Daisy   NL:Cor   0     0.00%   within  final
        CA:Daisy   US:Ace   0     0.00%   within  final
        CA:Daisy   US:Bolt  1/16  6.25%   within  final
        CA:Rose    NL:Cor   0     0.00%   within  final
        CA:Rose    US:Ace   0     0.00%   within  final
        CA:Rose    US:Bolt  1/16  6.25%   within  final
        CA:Clover  NL:Cor   0     0.00%   within  final
        CA:Clover  US:Bolt  1/32  3.13%   within  final
        CA:Clover  US:Ace   1/8   12.50%  over    final
        CA:Fern    NL:Cor   0     0.00%   within  final
        CA:Fern    US:Ace   0     0.00%   within  final
        CA:Fern    US:Bolt  1/16  6.25%   within  final

      """
  })
}

test "a bull may have no cows, or a million" with scenarios {
  listed = "bull NL:Cor 0\nbull US:Bolt 1\nbull US:Ace 1000000\ncow CA:Clover\ncow CA:Daisy\n"
  with_plan(larger_herd, listed, () => {
    ran = run_command("herd --plan plan --depth 3 --limit 3")
    expect ran.exit_code == 0
    expect ran.stdout == """
      Mating plan to generation 3, with a limit of 3%

      Choices
        CA:Clover  none    settled
        CA:Daisy   US:Ace  settled

      Bulls
        NL:Cor   0 of 0
        US:Bolt  0 of 1
        US:Ace   1 of 1000000

      Matings
        CA:Clover  NL:Cor   0     0.00%   within  final
        CA:Clover  US:Bolt  1/32  3.13%   over    final
        CA:Clover  US:Ace   1/8   12.50%  over    final
        CA:Daisy   NL:Cor   0     0.00%   within  final
        CA:Daisy   US:Ace   0     0.00%   within  final
        CA:Daisy   US:Bolt  1/16  6.25%   over    final

      """
  })
}

test "cows choose in the plan's order, and the last may get no bull" with scenarios {
  listed = "cow CA:Rose\ncow CA:Daisy\ncow CA:Clover\nbull US:Ace 1\nbull US:Bolt 1\n"
  with_plan(larger_herd, listed, () => {
    ran = run_command("herd --plan plan --depth 3")
    expect ran.exit_code == 0
    expect ran.stdout == """
      Mating plan to generation 3, with a limit of 6.25%

      Choices
        CA:Rose    US:Ace   settled
        CA:Daisy   US:Bolt  settled
        CA:Clover  none     settled

      Bulls
        US:Ace   1 of 1
        US:Bolt  1 of 1

      Matings
        CA:Rose    US:Ace   0     0.00%   within  final
        CA:Rose    US:Bolt  1/16  6.25%   within  final
        CA:Daisy   US:Ace   0     0.00%   within  final
        CA:Daisy   US:Bolt  1/16  6.25%   within  final
        CA:Clover  US:Bolt  1/32  3.13%   within  final
        CA:Clover  US:Ace   1/8   12.50%  over    final

      """
  })
}

test "a full bull can leave a cow waiting for her next row" with scenarios {
  listed = "bull US:Ace 1\nbull NL:Cor 5\nbull US:Bolt 3\ncow CA:Daisy\ncow CA:Rose\n"
  with_plan(larger_herd, listed, () => {
    ran = run_command("herd --plan plan --depth 3 --silent NL")
    expect ran.exit_code == 3
    expect ran.stdout == """
      Mating plan to generation 3, with a limit of 6.25%

      Choices
        CA:Daisy  US:Ace   settled
        CA:Rose   US:Bolt  waiting on NL

      Bulls
        US:Ace   1 of 1
        NL:Cor   0 of 5
        US:Bolt  1 of 3

      Matings
        CA:Daisy  US:Ace   0     0.00%  within     final
        CA:Daisy  NL:Cor   0     0.00%  undecided  provisional
        CA:Daisy  US:Bolt  1/16  6.25%  within     final
        CA:Rose   US:Ace   0     0.00%  within     final
        CA:Rose   NL:Cor   0     0.00%  undecided  provisional
        CA:Rose   US:Bolt  1/16  6.25%  within     final

      Unanswered branches
        NL:Cor  generation 1  sire of the calf

      """
  })
}

test "nobody waits for a full bull's undecided row" with scenarios {
  listed = "bull NL:Cor 0\nbull US:Ace 1\ncow CA:Daisy\ncow CA:Fern\n"
  with_plan(larger_herd, listed, () => {
    ran = run_command("herd --plan plan --depth 3 --silent NL --silent DE")
    expect ran.exit_code == 3
    expect ran.stdout == """
      Mating plan to generation 3, with a limit of 6.25%

      Choices
        CA:Daisy  US:Ace  settled
        CA:Fern   none    settled

      Bulls
        NL:Cor  0 of 0
        US:Ace  1 of 1

      Matings
        CA:Daisy  NL:Cor  0  0.00%  undecided  provisional
        CA:Daisy  US:Ace  0  0.00%  within     final
        CA:Fern   NL:Cor  0  0.00%  undecided  provisional
        CA:Fern   US:Ace  0  0.00%  undecided  provisional

      Unanswered branches
        NL:Cor    generation 1  sire of the calf
        DE:Heidi  generation 2  dam of CA:Fern

      """
  })
}

test "a waiting cow holds up nobody while the bulls have room" with scenarios {
  listed = "bull US:Ace 20\nbull NL:Cor 20\nbull US:Bolt 20\ncow CA:Clover\ncow CA:Daisy\n"
  with_plan(larger_herd, listed, () => {
    ran = run_command("herd --plan plan --depth 3 --silent NL")
    expect ran.exit_code == 3
    expect ran.stdout == """
      Mating plan to generation 3, with a limit of 6.25%

      Choices
        CA:Clover  US:Bolt  waiting on NL
        CA:Daisy   US:Ace   settled

      Bulls
        US:Ace   1 of 20
        NL:Cor   0 of 20
        US:Bolt  1 of 20

      Matings
        CA:Clover  NL:Cor   0     0.00%   undecided  provisional
        CA:Clover  US:Bolt  1/32  3.13%   within     final
        CA:Clover  US:Ace   1/8   12.50%  over       final
        CA:Daisy   US:Ace   0     0.00%   within     final
        CA:Daisy   NL:Cor   0     0.00%   undecided  provisional
        CA:Daisy   US:Bolt  1/16  6.25%   within     final

      Unanswered branches
        NL:Cor  generation 1  sire of the calf

      """
  })
}

test "a choice isn't settled if a late reply could give her bull to a cow above" with scenarios {
  with_plan(
    larger_herd,
    "bull US:Ace 1\nbull US:Bolt\ncow CA:Fern\ncow CA:Daisy\ncow CA:Rose",
    () => {
      expect lines_under("Choices", run_command("herd --plan plan --depth 3 --silent DE").stdout)
        == [
          "CA:Fern none waiting on DE",
          "CA:Daisy US:Ace waiting on DE",
          "CA:Rose US:Bolt settled",
        ]
      expect lines_under("Choices", run_command("herd --plan plan --depth 3").stdout)
        == ["CA:Fern US:Ace settled", "CA:Daisy US:Bolt settled", "CA:Rose US:Bolt settled"]
    },
  )
}

test "a choice isn't settled if a late reply could free a full bull" with scenarios {
  text = "{larger_herd}\nUS:Dirk US:Chief NL:Cato"
  with_plan(text, "bull US:Dirk\nbull US:Bolt 1\ncow CA:Daisy\ncow CA:Clover", () => {
    expect lines_under("Choices", run_command("herd --plan plan --depth 3 --silent NL").stdout)
      == ["CA:Daisy US:Bolt waiting on NL", "CA:Clover none waiting on NL"]
    expect lines_under("Choices", run_command("herd --plan plan --depth 3").stdout)
      == ["CA:Daisy US:Dirk settled", "CA:Clover US:Bolt settled"]
  })
}

test "a cow doesn't wait on a registry that can only change another cow's bull" with scenarios {
  text = """
    CA:Ace CA:S CA:D
    CA:S CA:a CA:b
    CA:D CA:c CA:d
    CA:Bob NL:S NL:D
    NL:S NL:a NL:b
    NL:D NL:c NL:d
    DE:M ? ?
    CA:One CA:Bob DE:M
    CA:Two CA:Bob DE:M
    CA:Three ? ?
    CA:Four CA:Bob ?
    """
  listed = "bull CA:Ace 2\nbull CA:Bob\ncow CA:One\ncow CA:Two\ncow CA:Three\ncow CA:Four\n"
  with_plan(text, listed, () => {
    ran = run_command("herd --plan plan --depth 3 --silent DE --silent NL")
    expect ran.exit_code == 3
    expect ran.stdout == """
      Mating plan to generation 3, with a limit of 6.25%

      Choices
        CA:One    none    waiting on DE
        CA:Two    none    waiting on DE
        CA:Three  CA:Ace  waiting on DE, NL
        CA:Four   CA:Ace  waiting on DE

      Bulls
        CA:Ace  2 of 2

      Matings
        CA:One    CA:Ace  0    0.00%   undecided  provisional
        CA:One    CA:Bob  1/4  25.00%  over       provisional
        CA:Two    CA:Ace  0    0.00%   undecided  provisional
        CA:Two    CA:Bob  1/4  25.00%  over       provisional
        CA:Three  CA:Ace  0    0.00%   within     final
        CA:Three  CA:Bob  0    0.00%   undecided  provisional
        CA:Four   CA:Ace  0    0.00%   within     final
        CA:Four   CA:Bob  1/4  25.00%  over       provisional

      Unknown parents
        CA:Three  sire and dam unknown
        CA:Four   dam unknown

      Unanswered branches
        DE:M  generation 2  dam of CA:One
        NL:S  generation 2  sire of CA:Bob
        NL:D  generation 2  dam of CA:Bob

      """
  })
}

// Nobody is related, and the first three cows are in a silent registry.
fn run_with_three_unanswered(bull_count: Size, quota: Size, cow_count: Size) -> CommandResult {
  bulls = List.filled_by(bull_count, n => "CA:B{n + 1}")
  cows = List.filled_by(3, n => "DE:U{n + 1}") + List.filled_by(cow_count, n => "CA:C{n + 1}")
  records = bulls.map(bull => "{bull} {bull}s {bull}d\n") + cows.map(cow => "{cow} ? ?\n")
  write_file("herd", records.join(""))
  write_file(
    "plan",
    Listed { bulls, cows, quotas: Map.of(bulls, bull => (bull, Int(quota))) }.file(),
  )
  run_command("herd --plan plan --depth 2 --silent DE")
}

test "three unanswered cows hold up only the last three cows of each bull" with scenarios {
  with_herd("", () => {
    ran = run_with_three_unanswered(bull_count: 12, quota: 5, cow_count: 11)
    expect ran.exit_code == 3
    expect lines_under("Choices", ran.stdout) == [
      "DE:U1 none waiting on DE",
      "DE:U2 none waiting on DE",
      "DE:U3 none waiting on DE",
      "CA:C1 CA:B1 settled",
      "CA:C2 CA:B1 settled",
      "CA:C3 CA:B1 waiting on DE",
      "CA:C4 CA:B1 waiting on DE",
      "CA:C5 CA:B1 waiting on DE",
      "CA:C6 CA:B2 settled",
      "CA:C7 CA:B2 settled",
      "CA:C8 CA:B2 waiting on DE",
      "CA:C9 CA:B2 waiting on DE",
      "CA:C10 CA:B2 waiting on DE",
      "CA:C11 CA:B3 settled",
    ]
    expect lines_under("Bulls", ran.stdout).first_items(4)
      == ["CA:B1 5 of 5", "CA:B2 5 of 5", "CA:B3 1 of 5", "CA:B4 0 of 5"]

    larger = run_with_three_unanswered(bull_count: 20, quota: 10, cow_count: 197)
    expect lines_under("Choices", larger.stdout)[3..].count(row => row.contains("waiting")) == 57
  })
}

test "numbers change only Choices and Bulls, as the matings' own reports say" (
  seed: u32,
  depth: SmallDepth,
  limit: SomeLimit,
  has_errors: Bool,
  has_silence: Bool,
) with scenarios {
  text = plan_herd(seed, has_errors)
  listed = random_plan(seed, text, any_sex: has_errors, has_quotas: true)
  options = if has_silence { "--depth {depth} --silent NL" } else { "--depth {depth}" }
  with_plan(text, listed.file(), () => {
    write_file("plain", Listed { ..listed, quotas: Map() }.file())
    ran = run_command("herd --plan plan {options} --limit {limit.typed} --log")
    plain = run_command("herd --plan plain {options} --limit {limit.typed} --log")
    expect ran.exit_code == plain.exit_code and not plain.stdout.contains("\nBulls\n")
    expect ran.stdout.cut_text("\nChoices\n").0 == plain.stdout.cut_text("\nChoices\n").0
    expect ran.stdout.cut_text("\nMatings\n").1 == plain.stdout.cut_text("\nMatings\n").1

    rows = lines_under("Choices", ran.stdout)
    for at, cow in listed.cows {
      left = listed.bulls.filter(bull => listed.quotas.get(bull) != times_given(bull, rows[..at]))
      hers =
        left.map(bull => alone(text, bull, cow, options, limit)).sorted_by(found => found.units)
      own = choice_among(cow, hers)
      if rows[at] == own { continue }

      // knock_on.tests says exactly when she waits for a cow above her.
      expect rows[..at].any(row => row.contains(" waiting on "))
      expect own == "{rows[at].cut_text(" waiting on ").0} settled"
    }

    expect lines_under("Bulls", ran.stdout)
      == listed.quotas.map((bull, quota) => "{bull} {times_given(bull, rows)} of {quota}")
  })
}
