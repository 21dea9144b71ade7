// Single matings in generated herds, most of which are compared with mating_model.tests.
import server/scenarios { run_command }
import ../herds { corrected, lines_under, random_herd }
import ../main { Depth, SmallDepth, headline, with_herd }
import ../network { Percent }
import ./mating_model {
  Walk, calf_fraction, gaps_in, kinship, rows_within, side_of, units_in, verdict_for,
}

test "with all replies in, the printed fraction is the combined pedigree's" (
  seed: u32,
  depth: SmallDepth,
) with scenarios {
  text = random_herd(seed, 14)
  fraction = calf_fraction(rows_within(text, depth))

  with_herd(text, () => {
    faults = "--loss 30 --repeats 20 --crash US@90ms+1s --tries 1000 --seed {seed}"
    (exit_code, line) = headline("herd CA:bull CA:cow --depth {depth} {faults}")
    expect line.starts_with("Inbreeding: {fraction} (") and not line.contains("provisional")
    expect exit_code == if gaps_in(text, depth).errors.is_empty() { 0 } else { 1 }
  })
}

test "every shared ancestor is printed, with shares that add up, largest first" (seed: u32)
    with scenarios {
  text = random_herd(seed, 18)
  rows = rows_within(text, 99)
  with_herd(text, () => {
    printed = run_command("herd CA:bull CA:cow --depth 99").stdout
    contributing = lines_under("Shared ancestors", printed)
    listed = contributing + lines_under("Shared only through those", printed)
    expect listed.map(line => Text(line.cut(' ').0)).sorted()
      == side_of(rows, "CA:bull").intersection(side_of(rows, "CA:cow")).keys().sorted()

    shares = contributing.map(line => units_in(line.words().list()[1]) else panic("not a fraction"))
    expect shares.sum() == kinship(rows, "CA:bull", "CA:cow")
    expect shares.reversed().is_sorted()
  })
}

// Returns the child and the parent that an error says the branch ends at.
fn ended_link(error: Str) -> (Text, Text) {
  [.., child, "child", "of", parent, "where", "the", "branch", "ends"] =
    error.words().list() else panic("a loop's error ends with its link")
  (child.trim_suffix(","), parent.trim_suffix(","))
}

test "the printed loops name just the links that lead back, and all the rest count" (
  seed: u32,
  depth: SmallDepth,
) with scenarios {
  text = random_herd(seed, 14, has_loops: true)
  var walk = Walk {}
  for mate in ["CA:bull", "CA:cow"] { walk.follow(rows_within(text, depth), mate) }

  with_herd(text, () => {
    ran = run_command("herd CA:bull CA:cow --depth {depth}")
    errors = lines_under("Errors", ran.stdout)
    expect errors.first_items(walk.cut.size).map(error => ended_link(error)).sorted()
      == walk.cut.sorted()
    expect errors[walk.cut.size..] == gaps_in(text, depth).errors
    expect ran.stdout.contains("Inbreeding: {calf_fraction(walk.finished.reversed())} (")
    expect ran.exit_code == if errors.is_empty() { 0 } else { 1 }
  })
}

test "every unanswered branch is printed, apart from the unknown parents" (seed: u32)
    with scenarios {
  text = random_herd(seed, 60)
  with_herd(text, () => {
    for depth in [3, 6, 60] {
      expected = gaps_in(text, depth, silent: "NL")
      ran = run_command("herd CA:bull CA:cow --depth {depth} --silent NL")
      unanswered = lines_under("Unanswered branches", ran.stdout)
      expect unanswered.map(line => line.words().list()[..3].join(" ")) == expected.unanswered
      expect lines_under("Unknown parents", ran.stdout) == expected.unknown
      expect lines_under("Errors", ran.stdout) == expected.errors

      (words, exit_code) = verdict_for(not unanswered.is_empty(), not expected.errors.is_empty())
      expect ran.stdout.contains("%), {words}\n") and ran.exit_code == exit_code
    }
  })
}

test "corrected books have no errors, whatever goes unanswered" (seed: u32, depth: SmallDepth)
    with scenarios {
  text = corrected(random_herd(seed, 14))
  with_herd(text, () => {
    mating = "herd CA:bull CA:cow --depth {depth} --seed {seed}"
    (exit_code, line) = headline("{mating} --loss 30 --repeats 20 --tries 1000")
    expect line.starts_with("Inbreeding: {calf_fraction(rows_within(text, depth))} (")
    expect exit_code == 0 and line.ends_with("%), final")

    for fault in ["--silent NL", "--crash US@90ms", "--loss 30 --tries 1"] {
      ran = run_command("{mating} {fault}")
      (words, code) = verdict_for(ran.stdout.contains("\nUnanswered branches\n"), has_errors: false)
      expect ran.stdout.contains("%), {words}\n") and ran.exit_code == code
    }
  })
}

// With so few animals, generated books are full of loops, missing records and missing registries.
table Few | id: Str {
  bull    | "CA:bull"
  cow     | "US:cow"
  third   | "CA:third"
  fourth  | "NL:fourth"
}

data Line { animal: Few, sire: Few?, dam: Few? }

test "any books get a report, on any network" (
  lines: List<Line>,
  depth: Depth,
  loss: Percent,
  repeats: Percent,
  seed: Int,
  crash_ms: u16,
) with scenarios {
  records = Map.of(lines, line => (line.animal, line)).values()
  text = records.map(line => "{line.animal.id} {line.sire?.id else "?"} {line.dam?.id else "?"}\n")
  with_herd("CA:unrelated ? ?\n{text.join("")}", () => {
    faults = "--loss {loss} --repeats {repeats} --seed={seed} --crash CA@{crash_ms}ms+1s"
    ran = run_command("herd CA:bull US:cow --log --depth {depth} {faults}")
    has_errors = not lines_under("Errors", ran.stdout).is_empty()
    has_silence = not lines_under("Unanswered branches", ran.stdout).is_empty()
    expect ran.stderr.is_empty() and ran.stdout.count("\nInbreeding: ") == 1
    expect ran.stdout.contains("provisional") == has_silence
    expect ran.stdout.contains("with errors") == has_errors
    expect ran.exit_code == if has_errors { 1 } else if has_silence { 3 } else { 0 }
  })
}
