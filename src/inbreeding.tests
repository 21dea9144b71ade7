import ./herds { family_of, random_herd }

// `records` has a semicolon between its lines.
fn worked_out(records: Str) -> Text {
  found = calculate(family_of(records.replace(";", "\n")))
  "{found.fraction}" + found.shared.map(row => " {row.animal.name}={row.share}").join("")
}

test "the textbook matings" {
  // Unrelated, half sibs, full sibs, a bull and his daughter, and first cousins.
  expect worked_out("CA:bull ? ?; CA:cow ? ?") == "0"
  expect worked_out("CA:bull US:s ?; CA:cow US:s ?") == "1/8 s=1/8"
  expect worked_out("CA:bull US:s US:d; CA:cow US:s US:d") == "1/4 d=1/8 s=1/8"
  expect worked_out("CA:bull ? ?; CA:cow CA:bull ?") == "1/4 bull=1/4"
  expect worked_out("CA:bull US:a ?; CA:cow US:b ?; US:a US:s US:d; US:b US:s US:d")
    == "1/16 d=1/32 s=1/32"
}

test "an inbred ancestor counts for more, and its own ancestors get no share" {
  expect worked_out("CA:bull US:s ?; CA:cow US:s ?; US:s US:old US:d; US:d US:old ?")
    == "5/32 s=5/32 d=0 old=0"
}

test "eighty generations of full sibs follow Wright's recurrence" {
  var text = "CA:bull US:s1 US:d1\nCA:cow US:s1 US:d1\n"
  var previous = Fraction(0), current = Fraction(1, 2)
  for level in 1..80 {
    for sex in ["s", "d"] {
      text.add("US:{sex}{level} US:s{level + 1} US:d{level + 1}\n")
    }

    next = Fraction(1).plus(current).plus(current).plus(previous).times(Fraction(1, 2))
    previous = replace(edit current, next)
  }

  expect calculate(family_of(text)).fraction == current
}

fn paths_from(family: Family, start: Size) -> List<List<Size>> {
  var paths: List<List<Size>> = [[start]]
  for parent in family.members[start].parents {
    for path in paths_from(family, parent) { paths.push([start] + path) }
  }

  paths
}

// Wright's rule: two paths that share only their last animal add (1 + F) / 2^n to its share, where
// F is that animal's inbreeding, and n counts the animals on them.
fn wright_shares(family: Family, sire: Size, dam: Size) -> Map<Animal, Fraction> {
  var shares = Map<Animal, Fraction>()
  dam_paths = paths_from(family, dam)
  for left in paths_from(family, sire) {
    top = family.members[left[left.size - 1]]
    for right in dam_paths {
      if left.last() != right.last() { continue }
      edit share = shares.get_or_insert(top.animal, Fraction(0))
      if left.count(animal => right.has(animal)) > 1 { continue }

      var weight = Fraction(1)
      if top.parents is [a, b] {
        for _, part in wright_shares(family, a, b) { weight = weight.plus(part) }
      }

      share = share.plus(weight.times(Fraction(1, left.size + right.size - 1)))
    }
  }

  shares
}

test "every share agrees with Wright's sum over paths" (seed: u32, has_loops: Bool) {
  family = family_of(random_herd(seed, 12, has_loops))
  expect Map.of(calculate(family).shared, row => (row.animal, row.share))
    == wright_shares(family, family.sire, family.dam)
}

test "whole numbers give the same fraction, or leave it to `calculate`" (
  seed: u32,
  has_loops: Bool,
) {
  family = family_of(random_herd(seed, 40, has_loops))
  expected = calculate(family).fraction
  expect in_whole_numbers(family, 40 * 40) == expected
  expect fraction_only(family, max_sources: 100) == expected
}

test "whole numbers hold the most inbred line of 62 links, and don't try a longer one" {
  // One animal as both parents gives the largest numbers.
  (height, dam) = (each(61..=64), each("s", "d"))
  var text = "CA:bull US:s1 US:{dam}1\nCA:cow US:s1 US:{dam}1\n"
  for level in 1..height {
    for sex in ["s", "d"] {
      text.add("US:{sex}{level} US:s{level + 1} US:{dam}{level + 1}\n")
    }
  }

  family = family_of(text)
  expect fraction_only(family) == calculate(family).fraction
  expect (in_whole_numbers(family, 10_000) is none) == (height > 62)
  expect in_whole_numbers(family, 100) is none
}
