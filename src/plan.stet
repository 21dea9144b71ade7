// Reads the file that lists the bulls and the cows to try with each other.
import ./animals { Animal }
import ./books { with_plain_line_ends, words_of }
import ./pedigree { Generations, Scope }

// Each list is in the file's order.
pub data Plan { bulls: List<Animal>, cows: List<Animal> }

pub data InvalidPlan { message: Text }

// Each line is `bull ID` or `cow ID`, and the rest is as in the books.
pub fn parse(text: Str) -> Plan {
  claim if succeeds { result.bulls.size > 0 and result.cows.size > 0 }

  var bulls = List<Animal>(), cows = List<Animal>(), listed = Set<Animal>()
  for index, line in with_plain_line_ends(text).lines() {
    words = words_of(line)
    if words.is_empty() { continue }

    ["bull" | "cow", id] = words else fail invalid_line(index, "expected bull ID or cow ID")
    animal = Animal.read(id) else fail invalid_line(index, "{id} isn't an id such as CA:Maple")
    if not listed.add(animal) { fail invalid_line(index, "{animal} is listed twice") }
    if words[0] == "bull" { bulls.push(animal) } else { cows.push(animal) }
  }

  if bulls.is_empty() { fail InvalidPlan { message: "the plan has no bull" } }
  if cows.is_empty() { fail InvalidPlan { message: "the plan has no cow" } }
  Plan { bulls, cows }
}

fn invalid_line(index: Size, reason: Str) -> InvalidPlan {
  InvalidPlan { message: "line {index + 1} of the plan: {reason}" }
}

pub fn Plan.scope(self, depth: Generations) -> Scope { Scope { mates: @bulls + @cows, depth } }
