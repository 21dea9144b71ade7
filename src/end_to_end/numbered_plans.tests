// Plans that limit how many cows a bull may have.
import server/scenarios { CommandResult, run_command, write_file }
import ../herds { Listed, lines_under }
import ../main { spring_herd, with_herd, with_plan }

const larger_herd: Text = """
  {spring_herd}
  CA:Rose CA:Duke CA:Maple
  CA:Fern CA:Duke DE:Heidi
  DE:Heidi DE:Kaiser DE:Hanna
  """

test "a cow passes over a full bull, despite losses and repeats" with scenarios {
  listed = "bull US:Bolt\nbull NL:Cor 2  # two straws left\nbull US:Ace 012\ncow CA:Daisy\ncow CA:Rose\ncow CA:Clover\ncow CA:Fern\n"
  with_plan(larger_herd, listed, () => {
    ran = run_command("herd --plan plan --depth 3 --loss 30 --repeats 50 --tries 200")
    expect ran.exit_code == 0
    expect ran.stdout == """
      Mating plan to generation 3, with a limit of 6.25%

      Choices
        CA:Daisy   NL:Cor   settled
        CA:Rose    NL:Cor   settled
        CA:Clover  US:Bolt  settled
        CA:Fern    US:Ace   settled

      Bulls
        NL:Cor  2 of 2
        US:Ace  1 of 12

      Matings
        CA:Daisy   NL:Cor   0     0.00%   within  final
        CA:Daisy   US:Ace   0     0.00%   within  final
        CA:Daisy   US:Bolt  1/16  6.25%   within  final
        CA:Rose    NL:Cor   0     0.00%   within  final
        CA:Rose    US:Ace   0     0.00%   within  final
        CA:Rose    US:Bolt  1/16  6.25%   within  final
        CA:Clover  NL:Cor   0     0.00%   within  final
        CA:Clover  US:Bolt  1/32  3.13%   within  final
        CA:Clover  US:Ace   1/8   12.50%  over    final
        CA:Fern    NL:Cor   0     0.00%   within  final
        CA:Fern    US:Ace   0     0.00%   within  final
        CA:Fern    US:Bolt  1/16  6.25%   within  final

      """
  })
}

test "a bull may have no cows, or a million" with scenarios {
  listed = "bull NL:Cor 0\nbull US:Bolt 1\nbull US:Ace 1000000\ncow CA:Clover\ncow CA:Daisy\n"
  with_plan(larger_herd, listed, () => {
    ran = run_command("herd --plan plan --depth 3 --limit 3")
    expect ran.exit_code == 0
    expect ran.stdout == """
      Mating plan to generation 3, with a limit of 3%

      Choices
        CA:Clover  none    settled
        CA:Daisy   US:Ace  settled

      Bulls
        NL:Cor   0 of 0
        US:Bolt  0 of 1
        US:Ace   1 of 1000000

      Matings
        CA:Clover  NL:Cor   0     0.00%   within  final
        CA:Clover  US:Bolt  1/32  3.13%   over    final
        CA:Clover  US:Ace   1/8   12.50%  over    final
        CA:Daisy   NL:Cor   0     0.00%   within  final
        CA:Daisy   US:Ace   0     0.00%   within  final
        CA:Daisy   US:Bolt  1/16  6.25%   over    final

      """
  })
}

test "cows choose in the plan's order, and the last may get no bull" with scenarios {
  listed = "cow CA:Rose\ncow CA:Daisy\ncow CA:Clover\nbull US:Ace 1\nbull US:Bolt 1\n"
  with_plan(larger_herd, listed, () => {
    ran = run_command("herd --plan plan --depth 3")
    expect ran.exit_code == 0
    expect ran.stdout == """
      Mating plan to generation 3, with a limit of 6.25%

      Choices
        CA:Rose    US:Ace   settled
        CA:Daisy   US:Bolt  settled
        CA:Clover  none     settled

      Bulls
        US:Ace   1 of 1
        US:Bolt  1 of 1

      Matings
        CA:Rose    US:Ace   0     0.00%   within  final
        CA:Rose    US:Bolt  1/16  6.25%   within  final
        CA:Daisy   US:Ace   0     0.00%   within  final
        CA:Daisy   US:Bolt  1/16  6.25%   within  final
        CA:Clover  US:Bolt  1/32  3.13%   within  final
        CA:Clover  US:Ace   1/8   12.50%  over    final

      """
  })
}

test "a full bull can leave a cow waiting for her next row" with scenarios {
  listed = "bull US:Ace 1\nbull NL:Cor 5\nbull US:Bolt 3\ncow CA:Daisy\ncow CA:Rose\n"
  with_plan(larger_herd, listed, () => {
    ran = run_command("herd --plan plan --depth 3 --silent NL")
    expect ran.exit_code == 3
    expect ran.stdout == """
      Mating plan to generation 3, with a limit of 6.25%

      Choices
        CA:Daisy  US:Ace   settled
        CA:Rose   US:Bolt  waiting on NL

      Bulls
        US:Ace   1 of 1
        NL:Cor   0 of 5
        US:Bolt  1 of 3

      Matings
        CA:Daisy  US:Ace   0     0.00%  within     final
        CA:Daisy  NL:Cor   0     0.00%  undecided  provisional
        CA:Daisy  US:Bolt  1/16  6.25%  within     final
        CA:Rose   US:Ace   0     0.00%  within     final
        CA:Rose   NL:Cor   0     0.00%  undecided  provisional
        CA:Rose   US:Bolt  1/16  6.25%  within     final

      Unanswered branches
        NL:Cor  generation 1  sire of the calf

      """
  })
}

test "nobody waits for a full bull's undecided row" with scenarios {
  listed = "bull NL:Cor 0\nbull US:Ace 1\ncow CA:Daisy\ncow CA:Fern\n"
  with_plan(larger_herd, listed, () => {
    ran = run_command("herd --plan plan --depth 3 --silent NL --silent DE")
    expect ran.exit_code == 3
    expect ran.stdout == """
      Mating plan to generation 3, with a limit of 6.25%

      Choices
        CA:Daisy  US:Ace  settled
        CA:Fern   none    settled

      Bulls
        NL:Cor  0 of 0
        US:Ace  1 of 1

      Matings
        CA:Daisy  NL:Cor  0  0.00%  undecided  provisional
        CA:Daisy  US:Ace  0  0.00%  within     final
        CA:Fern   NL:Cor  0  0.00%  undecided  provisional
        CA:Fern   US:Ace  0  0.00%  undecided  provisional

      Unanswered branches
        NL:Cor    generation 1  sire of the calf
        DE:Heidi  generation 2  dam of CA:Fern

      """
  })
}

test "a waiting cow holds up nobody while the bulls have vacancies" with scenarios {
  listed = "bull US:Ace 20\nbull NL:Cor 20\nbull US:Bolt 20\ncow CA:Clover\ncow CA:Daisy\n"
  with_plan(larger_herd, listed, () => {
    ran = run_command("herd --plan plan --depth 3 --silent NL")
    expect ran.exit_code == 3
    expect ran.stdout == """
      Mating plan to generation 3, with a limit of 6.25%

      Choices
        CA:Clover  US:Bolt  waiting on NL
        CA:Daisy   US:Ace   settled

      Bulls
        US:Ace   1 of 20
        NL:Cor   0 of 20
        US:Bolt  1 of 20

      Matings
        CA:Clover  NL:Cor   0     0.00%   undecided  provisional
        CA:Clover  US:Bolt  1/32  3.13%   within     final
        CA:Clover  US:Ace   1/8   12.50%  over       final
        CA:Daisy   US:Ace   0     0.00%   within     final
        CA:Daisy   NL:Cor   0     0.00%   undecided  provisional
        CA:Daisy   US:Bolt  1/16  6.25%   within     final

      Unanswered branches
        NL:Cor  generation 1  sire of the calf

      """
  })
}

test "a choice isn't settled if a late reply could give her bull to a cow above" with scenarios {
  with_plan(
    larger_herd,
    "bull US:Ace 1\nbull US:Bolt\ncow CA:Fern\ncow CA:Daisy\ncow CA:Rose",
    () => {
      expect lines_under("Choices", run_command("herd --plan plan --depth 3 --silent DE").stdout)
        == [
          "CA:Fern none waiting on DE",
          "CA:Daisy US:Ace waiting on DE",
          "CA:Rose US:Bolt settled",
        ]
      expect lines_under("Choices", run_command("herd --plan plan --depth 3").stdout)
        == ["CA:Fern US:Ace settled", "CA:Daisy US:Bolt settled", "CA:Rose US:Bolt settled"]
    },
  )
}

test "a choice isn't settled if a late reply could free a full bull" with scenarios {
  text = "{larger_herd}\nUS:Dirk US:Chief NL:Cato"
  with_plan(text, "bull US:Dirk\nbull US:Bolt 1\ncow CA:Daisy\ncow CA:Clover", () => {
    expect lines_under("Choices", run_command("herd --plan plan --depth 3 --silent NL").stdout)
      == ["CA:Daisy US:Bolt waiting on NL", "CA:Clover none waiting on NL"]
    expect lines_under("Choices", run_command("herd --plan plan --depth 3").stdout)
      == ["CA:Daisy US:Dirk settled", "CA:Clover US:Bolt settled"]
  })
}

test "a cow doesn't wait on a registry that can only change another cow's bull" with scenarios {
  text = """
    CA:Ace CA:S CA:D
    CA:S CA:a CA:b
    CA:D CA:c CA:d
    CA:Bob NL:S NL:D
    NL:S NL:a NL:b
    NL:D NL:c NL:d
    DE:M ? ?
    CA:One CA:Bob DE:M
    CA:Two CA:Bob DE:M
    CA:Three ? ?
    CA:Four CA:Bob ?
    """
  listed = "bull CA:Ace 2\nbull CA:Bob\ncow CA:One\ncow CA:Two\ncow CA:Three\ncow CA:Four\n"
  with_plan(text, listed, () => {
    ran = run_command("herd --plan plan --depth 3 --silent DE --silent NL")
    expect ran.exit_code == 3
    expect ran.stdout == """
      Mating plan to generation 3, with a limit of 6.25%

      Choices
        CA:One    none    waiting on DE
        CA:Two    none    waiting on DE
        CA:Three  CA:Ace  waiting on DE, NL
        CA:Four   CA:Ace  waiting on DE

      Bulls
        CA:Ace  2 of 2

      Matings
        CA:One    CA:Ace  0    0.00%   undecided  provisional
        CA:One    CA:Bob  1/4  25.00%  over       provisional
        CA:Two    CA:Ace  0    0.00%   undecided  provisional
        CA:Two    CA:Bob  1/4  25.00%  over       provisional
        CA:Three  CA:Ace  0    0.00%   within     final
        CA:Three  CA:Bob  0    0.00%   undecided  provisional
        CA:Four   CA:Ace  0    0.00%   within     final
        CA:Four   CA:Bob  1/4  25.00%  over       provisional

      Unknown parents
        CA:Three  sire and dam unknown
        CA:Four   dam unknown

      Unanswered branches
        DE:M  generation 2  dam of CA:One
        NL:S  generation 2  sire of CA:Bob
        NL:D  generation 2  dam of CA:Bob

      """
  })
}

// Nobody is related, and the first three cows are in a silent registry.
fn run_with_three_unanswered(bull_count: Size, quota: Size, cow_count: Size) -> CommandResult {
  bulls = List.filled_by(bull_count, n => "CA:B{n + 1}")
  cows = List.filled_by(3, n => "DE:U{n + 1}") + List.filled_by(cow_count, n => "CA:C{n + 1}")
  records = bulls.map(bull => "{bull} {bull}s {bull}d\n") + cows.map(cow => "{cow} ? ?\n")
  write_file("herd", records.join(""))
  write_file(
    "plan",
    Listed { bulls, cows, quotas: Map.of(bulls, bull => (bull, Int(quota))) }.file(),
  )
  run_command("herd --plan plan --depth 2 --silent DE")
}

test "three unanswered cows hold up only the last three cows of each bull" with scenarios {
  with_herd("", () => {
    ran = run_with_three_unanswered(bull_count: 12, quota: 5, cow_count: 11)
    expect ran.exit_code == 3
    expect lines_under("Choices", ran.stdout) == [
      "DE:U1 none waiting on DE",
      "DE:U2 none waiting on DE",
      "DE:U3 none waiting on DE",
      "CA:C1 CA:B1 settled",
      "CA:C2 CA:B1 settled",
      "CA:C3 CA:B1 waiting on DE",
      "CA:C4 CA:B1 waiting on DE",
      "CA:C5 CA:B1 waiting on DE",
      "CA:C6 CA:B2 settled",
      "CA:C7 CA:B2 settled",
      "CA:C8 CA:B2 waiting on DE",
      "CA:C9 CA:B2 waiting on DE",
      "CA:C10 CA:B2 waiting on DE",
      "CA:C11 CA:B3 settled",
    ]
    expect lines_under("Bulls", ran.stdout).first_items(4)
      == ["CA:B1 5 of 5", "CA:B2 5 of 5", "CA:B3 1 of 5", "CA:B4 0 of 5"]

    larger = run_with_three_unanswered(bull_count: 20, quota: 10, cow_count: 197)
    expect lines_under("Choices", larger.stdout)[3..].count(row => row.contains("waiting")) == 57
  })
}

test "a cow may wait again if a reply reorders the rows of a cow above" with scenarios {
  text = """
    CA:Ace CA:S CA:D
    CA:S CA:a CA:b
    CA:D CA:c CA:d
    CA:Bob CA:T NL:E
    CA:T CA:e CA:f
    NL:E NL:g NL:h
    CA:One ? DE:M
    DE:M CA:a DE:n
    CA:Two CA:Bob ?
    """
  with_plan(text, "bull CA:Ace 1\nbull CA:Bob\ncow CA:One\ncow CA:Two\n", () => {
    earlier = run_command("herd --plan plan --depth 3 --silent NL --silent DE")
    expect lines_under("Choices", earlier.stdout)[1] == "CA:Two CA:Ace waiting on DE"

    ran = run_command("herd --plan plan --depth 3 --silent NL")
    expect ran.exit_code == 3
    expect ran.stdout == """
      Mating plan to generation 3, with a limit of 6.25%

      Choices
        CA:One  CA:Ace  waiting on NL
        CA:Two  none    waiting on NL

      Bulls
        CA:Ace  1 of 1

      Matings
        CA:One  CA:Bob  0     0.00%   undecided  provisional
        CA:One  CA:Ace  1/32  3.13%   within     final
        CA:Two  CA:Ace  0     0.00%   within     final
        CA:Two  CA:Bob  1/4   25.00%  over       provisional

      Unknown parents
        CA:One  sire unknown
        CA:Two  dam unknown

      Unanswered branches
        NL:E  generation 2  dam of CA:Bob

      """
  })
}
