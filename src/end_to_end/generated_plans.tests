// Plans for generated herds, which are compared with other runs and with plan_model.tests.
import server/scenarios { run_command, write_file }
import ../herds { Listed, lines_under, plan_herd, random_herd, random_plan }
import ../main { SmallDepth, with_plan }
import ./mating_model { verdict_for }
import ./plan_model { Alone, SomeLimit, alone, animal_in, choice_among, first_of_each, times_given }

test "a plan of one mating has that mating's log" (seed: u32) with scenarios {
  with_plan(random_herd(seed, 14, has_loops: true), "cow CA:cow\nbull CA:bull", () => {
    faults = "--log --loss 30 --repeats 20 --crash US@90ms+1s --tries 2 --seed {seed}"
    (alone, listed) =
      (run_command("herd CA:bull CA:cow {faults}"), run_command("herd --plan plan {faults}"))
    expect listed.stdout.cut_text("Mating plan").0 == alone.stdout.cut_text("Calf of").0
    expect listed.exit_code == alone.exit_code
  })
}

test "a plan's report is what its matings' own reports come to" (
  seed: u32,
  depth: SmallDepth,
  limit: SomeLimit,
  has_errors: Bool,
  has_silence: Bool,
) with scenarios {
  text = plan_herd(seed, has_errors)
  listed = random_plan(seed, text, any_sex: has_errors, has_quotas: false)
  options = if has_silence { "--depth {depth} --silent NL --silent US" } else { "--depth {depth}" }
  with_plan(text, listed.file(), () => {
    var choices = List<Text>(), matings = List<Alone>()
    for cow in listed.cows {
      hers = listed.bulls
        .map(bull => alone(text, bull, cow, options, limit))
        .sorted_by(found => found.units)
      choices.push(choice_among(cow, hers))
      matings += hers
    }

    errors = matings.flat_map(found => lines_under("Errors", found.printed))
    unanswered = matings.flat_map(found => lines_under("Unanswered branches", found.printed))
    unknown = matings.flat_map(
      found => lines_under("Unknown parents", found.printed)
        .filter(line => found.near.has(animal_in(line)))
    )

    ran = run_command("herd --plan plan {options} --limit {limit.typed}")
    expect ran.stdout.starts_with(
      "Mating plan to generation {depth}, with a limit of {limit.typed}%\n"
    )
    expect lines_under("Choices", ran.stdout) == choices
    expect lines_under("Matings", ran.stdout) == matings.map(found => found.row)
    expect lines_under("Errors", ran.stdout) == first_of_each(errors, are_errors: true)
    expect lines_under("Unknown parents", ran.stdout) == first_of_each(unknown)
    expect lines_under("Unanswered branches", ran.stdout) == first_of_each(unanswered)
    expect ran.exit_code == verdict_for(not unanswered.is_empty(), not errors.is_empty()).1
  })
}

test "no loss or crash changes a settled choice, or a standing's being within" (
  seed: u32,
  depth: SmallDepth,
  limit: SomeLimit,
  has_errors: Bool,
  has_quotas: Bool,
) with scenarios {
  text = plan_herd(seed, has_errors)
  listed = random_plan(seed, text, any_sex: has_errors, has_quotas: has_quotas)
  with_plan(text, listed.file(), () => {
    command = "herd --plan plan --depth {depth} --limit {limit.typed} --seed {seed}"
    whole = run_command(command).stdout
    expect run_command("{command} --loss 30 --repeats 20 --crash US@90ms+1s --tries 1000").stdout
      == whole

    within = lines_under("Matings", whole).filter(line => line.contains(" within "))
    for fault in ["--silent NL", "--crash US@90ms", "--loss 15 --tries 1"] {
      printed = run_command("{command} {fault}").stdout
      for line in lines_under("Choices", printed) {
        if line.ends_with(" settled") { expect lines_under("Choices", whole).has(line) }
      }

      for line in lines_under("Matings", printed) {
        [cow, bull, _, _, standing, ..] = line.words().list() else panic("a row is too short")
        is_within = within.any(row => row.starts_with("{cow} {bull} "))
        expect standing == "undecided" or (standing == "within") == is_within
      }
    }
  })
}

test "numbers change only Choices and Bulls, as the matings' own reports say" (
  seed: u32,
  depth: SmallDepth,
  limit: SomeLimit,
  has_errors: Bool,
  has_silence: Bool,
) with scenarios {
  text = plan_herd(seed, has_errors)
  listed = random_plan(seed, text, any_sex: has_errors, has_quotas: true)
  options = if has_silence { "--depth {depth} --silent NL" } else { "--depth {depth}" }
  with_plan(text, listed.file(), () => {
    write_file("plain", Listed { ..listed, quotas: Map() }.file())
    ran = run_command("herd --plan plan {options} --limit {limit.typed} --log")
    plain = run_command("herd --plan plain {options} --limit {limit.typed} --log")
    expect ran.exit_code == plain.exit_code and not plain.stdout.contains("\nBulls\n")
    expect ran.stdout.cut_text("\nChoices\n").0 == plain.stdout.cut_text("\nChoices\n").0
    expect ran.stdout.cut_text("\nMatings\n").1 == plain.stdout.cut_text("\nMatings\n").1

    rows = lines_under("Choices", ran.stdout)
    for at, cow in listed.cows {
      left = listed.bulls.filter(bull => listed.quotas.get(bull) != times_given(bull, rows[..at]))
      hers =
        left.map(bull => alone(text, bull, cow, options, limit)).sorted_by(found => found.units)
      own = choice_among(cow, hers)
      if rows[at] == own { continue }

      // knock_on.tests says exactly when she waits for a cow above her.
      expect rows[..at].any(row => row.contains(" waiting on "))
      expect own == "{rows[at].cut_text(" waiting on ").0} settled"
    }

    expect lines_under("Bulls", ran.stdout)
      == listed.quotas.map((bull, quota) => "{bull} {times_given(bull, rows)} of {quota}")
  })
}
