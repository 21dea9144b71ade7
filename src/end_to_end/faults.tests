// Losses, repeats, silences and crashes, and the log that shows them.
import server/scenarios { run_command }
import ../herds { lines_under }
import ../main { headline, holstein, is_refused, planned, with_herd }

const half_sibs = "CA:bull US:chief ?\nCA:cow US:chief ?\nUS:chief ? ?"

const inbred_sire = """
  CA:Bull US:Chief CA:Maple
  CA:Cow US:Chief CA:Willow
  CA:Maple ? ?
  CA:Willow ? ?
  US:Chief NL:Adema US:Belle
  US:Belle NL:Adema ?
  NL:Adema ? ?
  """

test "a silence makes the result provisional, unless it ends in time" with scenarios {
  with_herd(holstein, () => {
    expect headline("{planned} --silent NL") == (3, "Inbreeding: 5/128 (3.91%), provisional")
    expect headline("{planned} --silent DE") == (3, "Inbreeding: 9/128 (7.03%), provisional")
    expect headline("{planned} --loss 100") == (3, "Inbreeding: 0 (0.00%), provisional")
    expect headline("{planned} --crash US@5ms") == (3, "Inbreeding: 1/32 (3.13%), provisional")
    expect headline("{planned} --crash US@5ms+2s") == (0, "Inbreeding: 5/64 (7.81%), final")
  })
}

test "the log follows a question through a crash, losses and retries" with scenarios {
  with_herd(half_sibs, () => {
    printed = run_command("herd CA:bull CA:cow --log --loss 20 --crash US@5ms+1s").stdout
    expect printed.cut_text("\n\nCalf of").0 == """
         0ms  registrar  asks about CA:bull+4 in round 1
         0ms  registrar  asks about CA:cow+4 in round 1
         5ms  US         goes down for 1s
        23ms  CA         gets CA:cow+4; answers CA:cow; refers US:chief+3
        23ms  network    loses the question about US:chief+3
        62ms  CA         gets CA:bull+4; answers CA:bull; refers US:chief+3
        83ms  registrar  hears about CA:cow
       153ms  registrar  hears about CA:bull
       156ms  US         is silent, and misses US:chief+3
      1153ms  registrar  asks about US:chief+3 in round 2
      1153ms  network    loses the question about US:chief+3
      2153ms  registrar  asks about US:chief+3 in round 3
      2168ms  US         gets US:chief+3; answers US:chief
      2233ms  registrar  hears about US:chief
      """
  })
}

test "two questions about one ancestor are combined, unless a crash comes between them"
    with scenarios {
  with_herd(half_sibs, () => {
    // With this seed, they reach US at 63ms and 89ms.
    logged = "herd CA:bull CA:cow --log --seed 4"
    expect run_command(logged).stdout
      .contains("89ms  US         gets US:chief+3; combines 1 question")
    expect run_command("{logged} --crash US@70ms+1ms").stdout.count("answers US:chief") == 2

    // An answer that was sent before a crash still counts.
    printed = run_command("{logged} --crash US@64ms").stdout
    expect printed.contains("goes down for good") and printed.contains("1/8 (12.50%), final")
  })
}

test "--repeats delivers messages twice, and changes no report" with scenarios {
  with_herd("CA:bull ? ?\nCA:cow ? ?", () => {
    mating = "herd CA:bull CA:cow"
    for (percent, copies) in [(0, 1), (100, 2)] {
      printed = run_command("{mating} --log --repeats {percent}").stdout
      expect printed.count("gets CA:bull+4") == copies
      expect printed.count("answers CA:bull") == 1
      expect printed.count("hears about CA:bull") == copies
      expect printed.ends_with(run_command(mating).stdout)
    }
  })
}

test "--tries is how often a silent registry is asked" with scenarios {
  with_herd(half_sibs, () => {
    for (option, tries) in [("", 5), ("--tries 1", 1), ("--tries 12", 12)] {
      printed = run_command("herd CA:bull CA:cow --log --silent US {option}").stdout
      expect printed.count("asks about US:chief") == tries
    }
  })
}

fn unanswered_with(options: Str) -> Text {
  printed = run_command("herd CA:bull CA:cow {options}").stdout
  lines_under("Unanswered branches", printed).map(line => Text(line.cut(' ').0)).join(" ")
}

test "every --silent and --crash counts, in any mixture" with scenarios {
  with_herd("CA:bull A:a B:b\nCA:cow C:c D:d\nA:a ? ?\nB:b ? ?\nC:c ? ?\nD:d ? ?", () => {
    expect unanswered_with("--silent A --crash B@5ms") == "A:a B:b"
    expect unanswered_with("--crash A@5ms --silent B --crash C@1ms --silent D") == "A:a B:b C:c D:d"
    expect unanswered_with("--silent A --crash B@5ms+2s") == "A:a"

    // The end of one outage doesn't end another.
    expect unanswered_with("--silent A --crash A@5ms+1ms") == "A:a"
    expect unanswered_with("--crash A@0s+1s --crash A@1s") == "A:a"
  })
}

test "a silent dam in each of 300 generations has a line of her own" with scenarios {
  sires = List.filled_by(300, n => "CA:{n} CA:{n + 1} NL:{n}\n").join("")
  with_herd("CA:cow ? ?\n{sires}", () => {
    expect lines_under("Unanswered branches", run_command("herd CA:0 CA:cow --depth 999").stdout)
      == List.filled_by(300, n => "NL:{n} generation {n + 2} dam of CA:{n}")
  })
}

test "a registry that comes back from a crash is asked again" with scenarios {
  with_herd(inbred_sire, () => {
    ran = run_command("herd CA:Bull CA:Cow --crash US@5ms+2s")
    expect ran.exit_code == 0
    expect ran.stdout == """
      Calf of CA:Bull and CA:Cow, traced to generation 5
      Inbreeding: 5/32 (15.63%), final

      Shared ancestors
        US:Chief  5/32  15.63%

      Shared only through those
        NL:Adema
        US:Belle

      Unknown parents
        CA:Maple   sire and dam unknown
        CA:Willow  sire and dam unknown
        NL:Adema   sire and dam unknown
        US:Belle   dam unknown

      """
  })
}

test "a crash for good hides the ancestors that its registry would refer onward" with scenarios {
  with_herd(inbred_sire, () => {
    ran = run_command("herd CA:Bull CA:Cow --crash US@5ms")
    expect ran.exit_code == 3
    expect ran.stdout == """
      Calf of CA:Bull and CA:Cow, traced to generation 5
      Inbreeding: 1/8 (12.50%), provisional

      Shared ancestors
        US:Chief  1/8  12.50%

      Unknown parents
        CA:Maple   sire and dam unknown
        CA:Willow  sire and dam unknown

      Unanswered branches
        US:Chief  generation 2  sire of CA:Bull, sire of CA:Cow

      """
  })
}

test "the log shows each try when every message is lost" with scenarios {
  with_herd(inbred_sire, () => {
    ran = run_command("herd CA:Bull CA:Cow --depth 3 --loss 100 --tries 2 --log")
    expect ran.exit_code == 3
    expect ran.stdout == """
         0ms  registrar  asks about CA:Bull+2 in round 1
         0ms  network    loses the question about CA:Bull+2
         0ms  registrar  asks about CA:Cow+2 in round 1
         0ms  network    loses the question about CA:Cow+2
      1000ms  registrar  asks about CA:Bull+2 in round 2
      1000ms  network    loses the question about CA:Bull+2
      1000ms  registrar  asks about CA:Cow+2 in round 2
      1000ms  network    loses the question about CA:Cow+2

      Calf of CA:Bull and CA:Cow, traced to generation 3
      Inbreeding: 0 (0.00%), provisional

      Unanswered branches
        CA:Bull  generation 1  sire of the calf
        CA:Cow   generation 1  dam of the calf

      """
  })
}

test "a registry with no book can't be made silent" with scenarios {
  with_herd(inbred_sire, () => {
    expect is_refused("herd CA:Bull CA:Cow --silent FR", `no registry "FR"`)
  })
}
