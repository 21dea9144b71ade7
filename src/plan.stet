// Reads the file that lists the bulls and the cows to try with each other.
import ./animals { Animal }
import ./input { BadInput, BadLine, parse_animal }
import ./pedigree { Generations, Scope }

const max_quota = 1_000_000

// The most cows that a bull may have. One who has no quota may have any number.
pub type Quota = Int where 0 <= it <= max_quota
pub type Quotas = Map<Animal, Quota>

// Each of these is in the file's order.
pub type Plan {
  pub readonly bulls: List<Animal>,
  pub readonly cows: List<Animal>,
  pub readonly quotas: Quotas = Map(),
}
  claim every j in 0..@bulls.size {
    every i in 0..j { @bulls[i] != @bulls[j] }
  }

// Each line is `bull ID`, `bull ID NUMBER` or `cow ID`, and the rest is as in the books.
pub fn parse(text: Str) -> Plan {
  claim if succeeds { result.bulls.size > 0 and result.cows.size > 0 }

  var bulls = List<Animal>(), cows = List<Animal>(), listed = Set<Animal>()
  var quotas: Quotas = Map()
  input.each_line(:plan, text, words => {
    ["bull", id, ..] | ["cow", id] = words
      else fail BadLine { reason: "expected bull ID or cow ID" }
    animal = parse_animal(id)
    if not listed.add(animal) { fail BadLine { reason: "{animal} is listed twice" } }
    if words[0] == "bull" { bulls.push(animal) } else { cows.push(animal) }
    if words.size > 2 {
      quotas[animal] = parse_quota(words[2..])
        else fail BadLine { reason: "expected a number of cows from 0 to {max_quota}, in digits" }
    }
  })

  if bulls.is_empty() { fail BadInput { message: "the plan has no bull" } }
  if cows.is_empty() { fail BadInput { message: "the plan has no cow" } }
  Plan { bulls, cows, quotas }
}

fn parse_quota(words: [Str]) -> Quota? {
  [digits] = words else return none
  Quota.of(try digits.parse_digits(10))
}

pub fn Plan.scope(self, depth: Generations) -> Scope { Scope { mates: @bulls + @cows, depth } }
