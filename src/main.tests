// These tests run the real main on a simulated machine, to try its options and its refusals. Those
// in end_to_end/ use the same helpers for every other subject.
import server/scenarios { run_command, write_file }

pub const holstein: [u8] = embed "../samples/holstein.txt"

pub const planned = "herd CA:Northstar CA:Clover"

pub const spring_herd = """
  US:Ace US:Chief US:Ada
  US:Bolt US:Rex US:Bea
  NL:Cor NL:Adema NL:Cato
  US:Chief US:Pioneer US:Liberty
  US:Ada US:Ivan US:Iris
  US:Rex US:Pioneer US:Rita
  US:Bea US:Jet US:June
  NL:Adema NL:Kees NL:Klara
  NL:Cato NL:Lars NL:Lotte
  CA:Clover US:Chief CA:Maple
  CA:Daisy CA:Duke CA:Willow
  CA:Maple CA:Max CA:May
  CA:Duke US:Rex CA:Dot
  CA:Willow CA:Will CA:Wren
  """

pub type SmallDepth = Int where 2 <= it <= 9

pub fn with_herd(herd: [u8], scene: fn()) {
  scenarios.run(main, autostart: false, () => {
    write_file("herd", herd)
    scene()
  })
}

pub fn with_plan(herd: [u8], listed: Str, scene: fn()) {
  with_herd(herd, () => {
    write_file("plan", listed)
    scene()
  })
}

// Returns the exit code and the report's line on inbreeding.
pub fn headline(arguments: Str) -> (Int, Text) {
  ran = run_command(arguments)
  (ran.exit_code, ran.stdout.lines().filter(line => line.starts_with("Inbreeding")).join("\n"))
}

pub fn is_refused(arguments: Str, reason: Str) -> Bool {
  ran = run_command(arguments)
  ran.exit_code == 2 and ran.stdout.is_empty() and ran.stderr.contains(reason)
}

// By hand: Chief gives (1 + 1/4) / 32, Adema 1/32, and Kaiser 1/128.
test "the sample herd, at each depth" with scenarios {
  with_herd(holstein, () => {
    expect headline(planned) == (0, "Inbreeding: 5/64 (7.81%), final")
    expect headline("{planned} --depth 4") == (0, "Inbreeding: 9/128 (7.03%), final")
    expect headline("{planned} --depth 3") == (0, "Inbreeding: 1/16 (6.25%), final")
    expect headline("{planned} --depth 2") == (0, "Inbreeding: 0 (0.00%), final")
  })
}

test "bad input exits with 2" with scenarios {
  with_herd(holstein, () => {
    write_file("twice", "CA:a ? ?\nCA:a ? ?")
    expect is_refused("twice CA:a CA:b", "line 2: CA:a is recorded twice")
    expect is_refused("missing CA:a CA:b", "no such file")
    expect is_refused("herd Northstar CA:Clover", "must be REGISTRY:NAME")
    expect is_refused("herd CA:Clover CA:Clover", "the same animal")
    expect is_refused("{planned} --silent FR", `no registry "FR"`)
    expect is_refused("{planned} --crash US", "must be REGISTRY@TIME")
    expect is_refused("{planned} --depth 0", "--depth")
    expect is_refused("{planned} --loss 101", "--loss")
  })
}

test "a depth that would ask nobody is refused" with scenarios {
  with_herd("CA:Bull ? ?\nCA:Cow CA:Bull ?\n", () => {
    mating = "herd CA:Bull CA:Cow"
    expect is_refused("{mating} --depth {each(1, 0, -1)}", "--depth must be at least 2")
    expect headline("{mating} --depth 2") == (0, "Inbreeding: 1/4 (25.00%), final")

    help = run_command("--help").stdout
    expect help.lines().any(line => line.contains("--depth") and line.contains("(at least 2)"))
  })
}

test "a bad plan or limit exits with 2" with scenarios {
  with_plan(spring_herd, "bull US:Ace\ncow CA:Clover\n", () => {
    write_file("twice", "bull US:Ace\ncow CA:Clover\ncow US:Ace\n")
    expect is_refused("herd --plan twice", "line 3 of the plan: US:Ace is listed twice")
    expect is_refused("herd --plan herd", "line 1 of the plan: expected bull ID or cow ID")
    expect is_refused("herd --plan missing", "no such file")
    expect is_refused("herd --plan plan --limit 100.5", "--limit must be from 0 to 100")
    expect is_refused("herd --plan plan --depth 1", "--depth must be at least 2")
    expect is_refused("herd --plan plan --silent FR", `no registry "FR"`)
    expect is_refused("herd US:Ace --plan plan", "--plan takes the place of SIRE and DAM")
    expect is_refused("herd US:Ace CA:Clover --plan plan", "--plan takes the place of SIRE and DAM")
    expect is_refused("herd US:Ace CA:Clover --limit 6.25", "--limit needs --plan")
    expect is_refused(each("herd", "herd US:Ace"), "too few arguments for BOOKS SIRE DAM")
  })
}

test "a second --plan is refused" with scenarios {
  with_herd("CA:Ace CA:s CA:d\nCA:One ? ?\nCA:Two ? ?\n", () => {
    write_file("east", "bull CA:Ace 1\ncow CA:One\n")
    write_file("west", "bull CA:Ace\ncow CA:Two\n")
    expect is_refused("herd --plan east --plan west --depth 2", "--plan")
  })
}

test "a report is printed only if it's for all the plans that were named" with scenarios {
  with_plan(spring_herd, "bull US:Ace 1\ncow CA:Clover\n", () => {
    write_file("other", "bull US:Ace\ncow CA:Daisy\n")
    before = each("", "--plan plan", "--plan=other")
    after = each("--plan plan", "--plan=./plan", "--plan other --plan plan")
    command = "{before} herd --depth 2 {after}"
    if command.count("--plan") == 1 {
      expect run_command(command).exit_code == 0
    } else {
      expect is_refused(command, "--plan")
    }
  })
}

test "only an option counts as a second --plan" with scenarios {
  with_herd(spring_herd, () => {
    write_file("--plan", "bull US:Ace\ncow CA:Clover\n")
    write_file("--plan=books", spring_herd)
    expect run_command("--depth 2 --plan=--plan -- --plan=books").exit_code == 0
  })
}

test "of any other option with one value, the last counts" with scenarios {
  with_plan(spring_herd, "bull US:Ace\ncow CA:Clover\n", () => {
    first = "--depth 2 --limit 1 --tries 1 --loss 99 --repeats 99 --seed 2 --log"
    last = "--depth 3 --limit 50 --tries 99 --loss 10 --repeats 10 --seed 3 --log"
    ran = run_command("herd {first} --plan plan {last}")
    expect ran.exit_code == 0 and ran == run_command("herd --plan plan {last}")
  })
}

test "a bad number, or one on a cow's line, exits with 2" with scenarios {
  with_plan(spring_herd, "bull US:Ace 2\nbull US:Bolt 2.5\ncow CA:Clover\n", () => {
    write_file("cow", "bull US:Ace 2\nbull US:Bolt\ncow CA:Clover 1\n")
    expect is_refused("herd --plan plan", "line 2 of the plan: expected a number of cows")
    expect is_refused("herd --plan cow", "line 3 of the plan: expected bull ID or cow ID")
  })
}
