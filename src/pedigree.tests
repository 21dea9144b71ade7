import ./animals { Parents }
import ./herds { bull_and_cow, id, pedigree_of }

fn generations(text: Str, depth: Generations) -> Text {
  pedigree_of(text, depth).map(found => "{found.animal.name}={found.generation}").join(" ")
}

const overlapping = """
  CA:bull US:son ?
  CA:cow US:old ?
  US:son US:old ?
  US:old US:older ?
  US:older US:oldest ?
  """

test "the pedigree stops at the depth, by each animal's nearest generation" {
  expect generations(overlapping, 1) == "bull=1 cow=1"
  expect generations(overlapping, 2) == "bull=1 cow=1 son=2 old=2"
  expect generations(overlapping, 3) == "bull=1 cow=1 son=2 old=2 older=3"
}

test "a loop lists each animal once, at any depth" {
  expect generations("CA:bull US:a ?\nUS:a CA:bull ?", Int.max_value()) == "bull=1 cow=1 a=2"
}

test "unknown parents are an answer, and silence isn't" {
  unknown = Answer.recorded(Parents { sire: none, dam: none })
  ancestors = assemble(bull_and_cow(2).scope(), Map.of_pairs([(id("CA:bull"), unknown)]))
  expect ancestors.map(found => found.parentage) == [:answered(unknown), :unanswered]
}

test "no answer is needed about the last generation" {
  expect assemble(bull_and_cow(1).scope(), Map()).all(found => found.parentage is :beyond_depth)
}
