import ./herds { bull_and_cow, id, pedigree_of, random_herd }

type Depth = Int where 1 <= it <= 12

test "a sound network gathers the combined pedigree in one round" (
  seed: u32,
  depth: Depth,
  has_loops: Bool,
) {
  text = random_herd(seed, 30, has_loops)
  outcome = run(books.parse(text), bull_and_cow(depth), 1, Conditions { seed })
  expect outcome.ancestors == pedigree_of(text, depth)
  expect outcome.rounds == if depth == 1 { 0 } else { 1 }
}

test "retries make up for losses and repeats" (seed: u32, depth: Depth, has_loops: Bool) {
  text = random_herd(seed, 30, has_loops)
  conditions = Conditions { seed, loss: 40, repeats: 30 }
  expect run(books.parse(text), bull_and_cow(depth), 1000, conditions).ancestors
    == pedigree_of(text, depth)
}

test "an inquiry ends when everything is lost" {
  outcome = run(books.parse(random_herd(1, 9)), bull_and_cow(5), 3, Conditions { loss: 100 })
  expect outcome.rounds == 3
  expect outcome.ancestors.map(found => found.parentage) == [:unanswered, :unanswered]
}

test "a registry that has no book is silent" {
  outcome = run(books.parse("CA:bull XX:a ?\nCA:cow ? ?"), bull_and_cow(5), 2, Conditions {})
  expect outcome.ancestors[2]
    == Ancestor { animal: id("XX:a"), generation: 2, parentage: :unanswered }
}

test "2^40 lines that cross borders take only a few questions for each animal" {
  var text = "CA:bull NL:s1 NL:d1\nCA:cow NL:s1 NL:d1\n"
  for level in 1..40 {
    (home, abroad) = if level % 2 == 1 { ("NL", "US") } else { ("US", "NL") }
    for sex in ["s", "d"] {
      text.add("{home}:{sex}{level} {abroad}:s{level + 1} {abroad}:d{level + 1}\n")
    }
  }

  outcome = run(books.parse(text), bull_and_cow(99), 1, Conditions {})
  expect outcome.ancestors.size == 82
  expect outcome.log.count(((_, event)) => event is :gathered(_)) == 82
  expect outcome.log.count(((_, event)) => event is :handled(_, _)) == 2 + 2 * 80
}
