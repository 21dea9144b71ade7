// These tests run the real main on a simulated machine.
import server/scenarios { CommandResult, run_command, write_file }
import ./herds { Listed, lines_under }

pub const holstein: [u8] = embed "../samples/holstein.txt"

pub const planned = "herd CA:Northstar CA:Clover"

pub const spring_herd = """
  US:Ace US:Chief US:Ada
  US:Bolt US:Rex US:Bea
  NL:Cor NL:Adema NL:Cato
  US:Chief US:Pioneer US:Liberty
  US:Ada US:Ivan US:Iris
  US:Rex US:Pioneer US:Rita
  US:Bea US:Jet US:June
  NL:Adema NL:Kees NL:Klara
  NL:Cato NL:Lars NL:Lotte
  CA:Clover US:Chief CA:Maple
  CA:Daisy CA:Duke CA:Willow
  CA:Maple CA:Max CA:May
  CA:Duke US:Rex CA:Dot
  CA:Willow CA:Will CA:Wren
  """

pub type SmallDepth = Int where 2 <= it <= 9

pub fn with_herd(herd: [u8], scene: fn()) {
  scenarios.run(main, autostart: false, () => {
    write_file("herd", herd)
    scene()
  })
}

pub fn with_plan(herd: [u8], listed: Str, scene: fn()) {
  with_herd(herd, () => {
    write_file("plan", listed)
    scene()
  })
}

// Returns the exit code and the report's line on inbreeding.
pub fn headline(arguments: Str) -> (Int, Text) {
  ran = run_command(arguments)
  (ran.exit_code, ran.stdout.lines().filter(line => line.starts_with("Inbreeding")).join("\n"))
}

pub fn is_refused(arguments: Str, reason: Str) -> Bool {
  ran = run_command(arguments)
  ran.exit_code == 2 and ran.stdout.is_empty() and ran.stderr.contains(reason)
}

// By hand: Chief gives (1 + 1/4) / 32, Adema 1/32, and Kaiser 1/128.
test "the sample herd, at each depth" with scenarios {
  with_herd(holstein, () => {
    expect headline(planned) == (0, "Inbreeding: 5/64 (7.81%), final")
    expect headline("{planned} --depth 4") == (0, "Inbreeding: 9/128 (7.03%), final")
    expect headline("{planned} --depth 3") == (0, "Inbreeding: 1/16 (6.25%), final")
    expect headline("{planned} --depth 2") == (0, "Inbreeding: 0 (0.00%), final")
  })
}

test "bad input exits with 2" with scenarios {
  with_herd(holstein, () => {
    write_file("twice", "CA:a ? ?\nCA:a ? ?")
    expect is_refused("twice CA:a CA:b", "line 2: CA:a is recorded twice")
    expect is_refused("missing CA:a CA:b", "no such file")
    expect is_refused("herd Northstar CA:Clover", "must be REGISTRY:NAME")
    expect is_refused("herd CA:Clover CA:Clover", "the same animal")
    expect is_refused("{planned} --silent FR", `no registry "FR"`)
    expect is_refused("{planned} --crash US", "must be REGISTRY@TIME")
    expect is_refused("{planned} --depth 0", "--depth")
    expect is_refused("{planned} --loss 101", "--loss")
  })
}

test "a depth that would ask nobody is refused" with scenarios {
  with_herd("CA:Bull ? ?\nCA:Cow CA:Bull ?\n", () => {
    mating = "herd CA:Bull CA:Cow"
    expect is_refused("{mating} --depth {each(1, 0, -1)}", "--depth must be at least 2")
    expect headline("{mating} --depth 2") == (0, "Inbreeding: 1/4 (25.00%), final")

    help = run_command("--help").stdout
    expect help.lines().any(line => line.contains("--depth") and line.contains("(at least 2)"))
  })
}

test "a bad plan or limit exits with 2" with scenarios {
  with_plan(spring_herd, "bull US:Ace\ncow CA:Clover\n", () => {
    write_file("twice", "bull US:Ace\ncow CA:Clover\ncow US:Ace\n")
    expect is_refused("herd --plan twice", "line 3 of the plan: US:Ace is listed twice")
    expect is_refused("herd --plan herd", "line 1 of the plan: expected bull ID or cow ID")
    expect is_refused("herd --plan missing", "no such file")
    expect is_refused("herd --plan plan --limit 100.5", "--limit must be from 0 to 100")
    expect is_refused("herd --plan plan --depth 1", "--depth must be at least 2")
    expect is_refused("herd --plan plan --silent FR", `no registry "FR"`)
    expect is_refused("herd US:Ace --plan plan", "--plan takes the place of SIRE and DAM")
    expect is_refused("herd US:Ace CA:Clover --plan plan", "--plan takes the place of SIRE and DAM")
    expect is_refused("herd US:Ace CA:Clover --limit 6.25", "--limit needs --plan")
    expect is_refused(each("herd", "herd US:Ace"), "too few arguments for BOOKS SIRE DAM")
  })
}

test "a second --plan is refused" with scenarios {
  with_herd("CA:Ace CA:s CA:d\nCA:One ? ?\nCA:Two ? ?\n", () => {
    write_file("east", "bull CA:Ace 1\ncow CA:One\n")
    write_file("west", "bull CA:Ace\ncow CA:Two\n")
    expect is_refused("herd --plan east --plan west --depth 2", "--plan")
  })
}

test "a report is printed only if it's for all the plans that were named" with scenarios {
  with_plan(spring_herd, "bull US:Ace 1\ncow CA:Clover\n", () => {
    write_file("other", "bull US:Ace\ncow CA:Daisy\n")
    before = each("", "--plan plan", "--plan=other")
    after = each("--plan plan", "--plan=./plan", "--plan other --plan plan")
    command = "{before} herd --depth 2 {after}"
    if command.count("--plan") == 1 {
      expect run_command(command).exit_code == 0
    } else {
      expect is_refused(command, "--plan")
    }
  })
}

test "only an option counts as a second --plan" with scenarios {
  with_herd(spring_herd, () => {
    write_file("--plan", "bull US:Ace\ncow CA:Clover\n")
    write_file("--plan=books", spring_herd)
    expect run_command("--depth 2 --plan=--plan -- --plan=books").exit_code == 0
  })
}

test "of any other option with one value, the last counts" with scenarios {
  with_plan(spring_herd, "bull US:Ace\ncow CA:Clover\n", () => {
    first = "--depth 2 --limit 1 --tries 1 --loss 99 --repeats 99 --seed 2 --log"
    last = "--depth 3 --limit 50 --tries 99 --loss 10 --repeats 10 --seed 3 --log"
    ran = run_command("herd {first} --plan plan {last}")
    expect ran.exit_code == 0 and ran == run_command("herd --plan plan {last}")
  })
}

test "a bad number, or one on a cow's line, exits with 2" with scenarios {
  with_plan(spring_herd, "bull US:Ace 2\nbull US:Bolt 2.5\ncow CA:Clover\n", () => {
    write_file("cow", "bull US:Ace 2\nbull US:Bolt\ncow CA:Clover 1\n")
    expect is_refused("herd --plan plan", "line 2 of the plan: expected a number of cows")
    expect is_refused("herd --plan cow", "line 3 of the plan: expected bull ID or cow ID")
  })
}

const larger_herd: Text = """
  {spring_herd}
  CA:Rose CA:Duke CA:Maple
  CA:Fern CA:Duke DE:Heidi
  DE:Heidi DE:Kaiser DE:Hanna
  """

test "a cow passes over a full bull, despite losses and repeats" with scenarios {
  listed = "bull US:Bolt\nbull NL:Cor 2  # two straws left\nbull US:Ace 012\ncow CA:Daisy\ncow CA:Rose\ncow CA:Clover\ncow CA:Fern\n"
  with_plan(larger_herd, listed, () => {
    ran = run_command("herd --plan plan --depth 3 --loss 30 --repeats 50 --tries 200")
    expect ran.exit_code == 0
    expect ran.stdout == """
      Mating plan to generation 3, with a limit of 6.25%

      Choices
        CA:Daisy   NL:Cor   settled
        CA:Rose    NL:Cor   settled
        CA:Clover  US:Bolt  settled
        CA:Fern    US:Ace   settled

      Bulls
        NL:Cor  2 of 2
        US:Ace  1 of 12

      Matings
        CA:Daisy   NL:Cor   0     0.00%   within  final
        CA:Daisy   US:Ace   0     0.00%   within  final
        CA:Daisy   US:Bolt  1/16  6.25%   within  final
        CA:Rose    NL:Cor   0     0.00%   within  final
        CA:Rose    US:Ace   0     0.00%   within  final
        CA:Rose    US:Bolt  1/16  6.25%   within  final
        CA:Clover  NL:Cor   0     0.00%   within  final
        CA:Clover  US:Bolt  1/32  3.13%   within  final
        CA:Clover  US:Ace   1/8   12.50%  over    final
        CA:Fern    NL:Cor   0     0.00%   within  final
        CA:Fern    US:Ace   0     0.00%   within  final
        CA:Fern    US:Bolt  1/16  6.25%   within  final

      """
  })
}

test "a bull may have no cows, or a million" with scenarios {
  listed = "bull NL:Cor 0\nbull US:Bolt 1\nbull US:Ace 1000000\ncow CA:Clover\ncow CA:Daisy\n"
  with_plan(larger_herd, listed, () => {
    ran = run_command("herd --plan plan --depth 3 --limit 3")
    expect ran.exit_code == 0
    expect ran.stdout == """
      Mating plan to generation 3, with a limit of 3%

      Choices
        CA:Clover  none    settled
        CA:Daisy   US:Ace  settled

      Bulls
        NL:Cor   0 of 0
        US:Bolt  0 of 1
        US:Ace   1 of 1000000

      Matings
        CA:Clover  NL:Cor   0     0.00%   within  final
        CA:Clover  US:Bolt  1/32  3.13%   over    final
        CA:Clover  US:Ace   1/8   12.50%  over    final
        CA:Daisy   NL:Cor   0     0.00%   within  final
        CA:Daisy   US:Ace   0     0.00%   within  final
        CA:Daisy   US:Bolt  1/16  6.25%   over    final

      """
  })
}

test "cows choose in the plan's order, and the last may get no bull" with scenarios {
  listed = "cow CA:Rose\ncow CA:Daisy\ncow CA:Clover\nbull US:Ace 1\nbull US:Bolt 1\n"
  with_plan(larger_herd, listed, () => {
    ran = run_command("herd --plan plan --depth 3")
    expect ran.exit_code == 0
    expect ran.stdout == """
      Mating plan to generation 3, with a limit of 6.25%

      Choices
        CA:Rose    US:Ace   settled
        CA:Daisy   US:Bolt  settled
        CA:Clover  none     settled

      Bulls
        US:Ace   1 of 1
        US:Bolt  1 of 1

      Matings
        CA:Rose    US:Ace   0     0.00%   within  final
        CA:Rose    US:Bolt  1/16  6.25%   within  final
        CA:Daisy   US:Ace   0     0.00%   within  final
        CA:Daisy   US:Bolt  1/16  6.25%   within  final
        CA:Clover  US:Bolt  1/32  3.13%   within  final
        CA:Clover  US:Ace   1/8   12.50%  over    final

      """
  })
}

test "a full bull can leave a cow waiting for her next row" with scenarios {
  listed = "bull US:Ace 1\nbull NL:Cor 5\nbull US:Bolt 3\ncow CA:Daisy\ncow CA:Rose\n"
  with_plan(larger_herd, listed, () => {
    ran = run_command("herd --plan plan --depth 3 --silent NL")
    expect ran.exit_code == 3
    expect ran.stdout == """
      Mating plan to generation 3, with a limit of 6.25%

      Choices
        CA:Daisy  US:Ace   settled
        CA:Rose   US:Bolt  waiting on NL

      Bulls
        US:Ace   1 of 1
        NL:Cor   0 of 5
        US:Bolt  1 of 3

      Matings
        CA:Daisy  US:Ace   0     0.00%  within     final
        CA:Daisy  NL:Cor   0     0.00%  undecided  provisional
        CA:Daisy  US:Bolt  1/16  6.25%  within     final
        CA:Rose   US:Ace   0     0.00%  within     final
        CA:Rose   NL:Cor   0     0.00%  undecided  provisional
        CA:Rose   US:Bolt  1/16  6.25%  within     final

      Unanswered branches
        NL:Cor  generation 1  sire of the calf

      """
  })
}

test "nobody waits for a full bull's undecided row" with scenarios {
  listed = "bull NL:Cor 0\nbull US:Ace 1\ncow CA:Daisy\ncow CA:Fern\n"
  with_plan(larger_herd, listed, () => {
    ran = run_command("herd --plan plan --depth 3 --silent NL --silent DE")
    expect ran.exit_code == 3
    expect ran.stdout == """
      Mating plan to generation 3, with a limit of 6.25%

      Choices
        CA:Daisy  US:Ace  settled
        CA:Fern   none    settled

      Bulls
        NL:Cor  0 of 0
        US:Ace  1 of 1

      Matings
        CA:Daisy  NL:Cor  0  0.00%  undecided  provisional
        CA:Daisy  US:Ace  0  0.00%  within     final
        CA:Fern   NL:Cor  0  0.00%  undecided  provisional
        CA:Fern   US:Ace  0  0.00%  undecided  provisional

      Unanswered branches
        NL:Cor    generation 1  sire of the calf
        DE:Heidi  generation 2  dam of CA:Fern

      """
  })
}

test "a waiting cow holds up nobody while the bulls have room" with scenarios {
  listed = "bull US:Ace 20\nbull NL:Cor 20\nbull US:Bolt 20\ncow CA:Clover\ncow CA:Daisy\n"
  with_plan(larger_herd, listed, () => {
    ran = run_command("herd --plan plan --depth 3 --silent NL")
    expect ran.exit_code == 3
    expect ran.stdout == """
      Mating plan to generation 3, with a limit of 6.25%

      Choices
        CA:Clover  US:Bolt  waiting on NL
        CA:Daisy   US:Ace   settled

      Bulls
        US:Ace   1 of 20
        NL:Cor   0 of 20
        US:Bolt  1 of 20

      Matings
        CA:Clover  NL:Cor   0     0.00%   undecided  provisional
        CA:Clover  US:Bolt  1/32  3.13%   within     final
        CA:Clover  US:Ace   1/8   12.50%  over       final
        CA:Daisy   US:Ace   0     0.00%   within     final
        CA:Daisy   NL:Cor   0     0.00%   undecided  provisional
        CA:Daisy   US:Bolt  1/16  6.25%   within     final

      Unanswered branches
        NL:Cor  generation 1  sire of the calf

      """
  })
}

test "a choice isn't settled if a late reply could give her bull to a cow above" with scenarios {
  with_plan(
    larger_herd,
    "bull US:Ace 1\nbull US:Bolt\ncow CA:Fern\ncow CA:Daisy\ncow CA:Rose",
    () => {
      expect lines_under("Choices", run_command("herd --plan plan --depth 3 --silent DE").stdout)
        == [
          "CA:Fern none waiting on DE",
          "CA:Daisy US:Ace waiting on DE",
          "CA:Rose US:Bolt settled",
        ]
      expect lines_under("Choices", run_command("herd --plan plan --depth 3").stdout)
        == ["CA:Fern US:Ace settled", "CA:Daisy US:Bolt settled", "CA:Rose US:Bolt settled"]
    },
  )
}

test "a choice isn't settled if a late reply could free a full bull" with scenarios {
  text = "{larger_herd}\nUS:Dirk US:Chief NL:Cato"
  with_plan(text, "bull US:Dirk\nbull US:Bolt 1\ncow CA:Daisy\ncow CA:Clover", () => {
    expect lines_under("Choices", run_command("herd --plan plan --depth 3 --silent NL").stdout)
      == ["CA:Daisy US:Bolt waiting on NL", "CA:Clover none waiting on NL"]
    expect lines_under("Choices", run_command("herd --plan plan --depth 3").stdout)
      == ["CA:Daisy US:Dirk settled", "CA:Clover US:Bolt settled"]
  })
}

test "a cow doesn't wait on a registry that can only change another cow's bull" with scenarios {
  text = """
    CA:Ace CA:S CA:D
    CA:S CA:a CA:b
    CA:D CA:c CA:d
    CA:Bob NL:S NL:D
    NL:S NL:a NL:b
    NL:D NL:c NL:d
    DE:M ? ?
    CA:One CA:Bob DE:M
    CA:Two CA:Bob DE:M
    CA:Three ? ?
    CA:Four CA:Bob ?
    """
  listed = "bull CA:Ace 2\nbull CA:Bob\ncow CA:One\ncow CA:Two\ncow CA:Three\ncow CA:Four\n"
  with_plan(text, listed, () => {
    ran = run_command("herd --plan plan --depth 3 --silent DE --silent NL")
    expect ran.exit_code == 3
    expect ran.stdout == """
      Mating plan to generation 3, with a limit of 6.25%

      Choices
        CA:One    none    waiting on DE
        CA:Two    none    waiting on DE
        CA:Three  CA:Ace  waiting on DE, NL
        CA:Four   CA:Ace  waiting on DE

      Bulls
        CA:Ace  2 of 2

      Matings
        CA:One    CA:Ace  0    0.00%   undecided  provisional
        CA:One    CA:Bob  1/4  25.00%  over       provisional
        CA:Two    CA:Ace  0    0.00%   undecided  provisional
        CA:Two    CA:Bob  1/4  25.00%  over       provisional
        CA:Three  CA:Ace  0    0.00%   within     final
        CA:Three  CA:Bob  0    0.00%   undecided  provisional
        CA:Four   CA:Ace  0    0.00%   within     final
        CA:Four   CA:Bob  1/4  25.00%  over       provisional

      Unknown parents
        CA:Three  sire and dam unknown
        CA:Four   dam unknown

      Unanswered branches
        DE:M  generation 2  dam of CA:One
        NL:S  generation 2  sire of CA:Bob
        NL:D  generation 2  dam of CA:Bob

      """
  })
}

// Nobody is related, and the first three cows are in a silent registry.
fn run_with_three_unanswered(bull_count: Size, quota: Size, cow_count: Size) -> CommandResult {
  bulls = List.filled_by(bull_count, n => "CA:B{n + 1}")
  cows = List.filled_by(3, n => "DE:U{n + 1}") + List.filled_by(cow_count, n => "CA:C{n + 1}")
  records = bulls.map(bull => "{bull} {bull}s {bull}d\n") + cows.map(cow => "{cow} ? ?\n")
  write_file("herd", records.join(""))
  write_file(
    "plan",
    Listed { bulls, cows, quotas: Map.of(bulls, bull => (bull, Int(quota))) }.file(),
  )
  run_command("herd --plan plan --depth 2 --silent DE")
}

test "three unanswered cows hold up only the last three cows of each bull" with scenarios {
  with_herd("", () => {
    ran = run_with_three_unanswered(bull_count: 12, quota: 5, cow_count: 11)
    expect ran.exit_code == 3
    expect lines_under("Choices", ran.stdout) == [
      "DE:U1 none waiting on DE",
      "DE:U2 none waiting on DE",
      "DE:U3 none waiting on DE",
      "CA:C1 CA:B1 settled",
      "CA:C2 CA:B1 settled",
      "CA:C3 CA:B1 waiting on DE",
      "CA:C4 CA:B1 waiting on DE",
      "CA:C5 CA:B1 waiting on DE",
      "CA:C6 CA:B2 settled",
      "CA:C7 CA:B2 settled",
      "CA:C8 CA:B2 waiting on DE",
      "CA:C9 CA:B2 waiting on DE",
      "CA:C10 CA:B2 waiting on DE",
      "CA:C11 CA:B3 settled",
    ]
    expect lines_under("Bulls", ran.stdout).first_items(4)
      == ["CA:B1 5 of 5", "CA:B2 5 of 5", "CA:B3 1 of 5", "CA:B4 0 of 5"]

    larger = run_with_three_unanswered(bull_count: 20, quota: 10, cow_count: 197)
    expect lines_under("Choices", larger.stdout)[3..].count(row => row.contains("waiting")) == 57
  })
}
