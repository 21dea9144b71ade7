// A model of a plan's report, which runs each mating alone and reads what it prints.
import server/scenarios { run_command }
import ../herds { lines_under }
import ./mating_model { one, units_in }

pub table SomeLimit | typed: Str | millionths: Int {
  zero              | "0"        | 0
  usual             | "6.25"     | 62_500
  under_eighth      | "12.4999"  | 124_999
  quarter           | "25.00"    | 250_000
}

const brackets = ascii_set("(),")

pub fn animal_in(line: Str) -> Text { line.cut(' ').0 }

// What a mating's own report says, and the standing that follows from it.
pub data Alone {
  bull: Text,
  units: Int,
  row: Text,
  standing: Text,
  printed: Text,
  near: List<Text>,
}

pub fn alone(text: Str, bull: Str, cow: Str, options: Str, limit: SomeLimit) -> Alone {
  printed = run_command("herd {bull} {cow} {options}").stdout
  [_, fraction, percent, ..] = printed.lines()[1].words().list() else panic("no figure")
  verdict = printed.lines()[1].cut_text("), ").1 else panic("no verdict")
  units = if fraction == "0" { 0 } else { units_in(fraction) else panic("not a fraction") }

  unanswered = lines_under("Unanswered branches", printed).map(animal_in)
  [bull_side, cow_side] = [bull, cow].map(mate => {
    record = text.lines().first_where(line => line.starts_with("{mate} ")) else mate
    (if unanswered.has(Text(mate)) { mate } else { record }).words().map(word => Text(word))
  }) else panic("there are two mates")

  standing: Text = if verdict.contains("errors") {
    "faulty"
  } else if units * 1_000_000 > limit.millionths * one {
    "over"
  } else if lines_under("Unknown parents", printed).any(line => bull_side.has(animal_in(line))) {
    "thin"
  } else if verdict == "provisional" {
    "undecided"
  } else {
    "within"
  }

  row = "{cow} {bull} {fraction} {percent.trim_chars(brackets)} {standing} {verdict}"
  Alone { bull, units, row, standing, printed, near: bull_side + cow_side }
}

// The matings have to be in the order of Matings.
pub fn choice_among(cow: Str, matings: [Alone]) -> Text {
  var awaited = List<Text>(), bull = "none"
  for mating in matings {
    if mating.standing == "within" {
      bull = mating.bull
      break
    }

    if mating.standing != "undecided" { continue }
    for line in lines_under("Unanswered branches", mating.printed) {
      awaited.push_unique(line.cut(':').0)
    }
  }

  if awaited.is_empty() {
    "{cow} {bull} settled"
  } else {
    "{cow} {bull} waiting on {awaited.sorted().join(", ")}"
  }
}

// Keeps the first line about each animal. An error's line is about its kind too, or its whole loop.
pub fn first_of_each(lines: [Text], are_errors: Bool = false) -> List<Text> {
  var seen = Set<Text>(), kept = List<Text>()
  for line in lines {
    subject: Text = if not are_errors {
      animal_in(line)
    } else if line.contains("its own ancestor") {
      line
    } else {
      line.cut_text(": ").0
    }

    if seen.add(subject) { kept.push(line) }
  }

  kept
}

pub fn times_given(bull: Str, rows: [Text]) -> Int { rows.count(row => row.words().get(1) == bull) }
