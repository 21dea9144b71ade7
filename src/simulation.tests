import random
import ./findings { Findings }
import ./herds { bull_and_cow, combined, id, pedigree_of, random_herd }
import ./inbreeding

type Depth = Int where 1 <= it <= 12

test "a sound network gathers the combined pedigree in one round" (
  seed: u32,
  depth: Depth,
  has_loops: Bool,
) {
  text = random_herd(seed, 30, has_loops)
  outcome = run(books.parse(text), bull_and_cow(depth).scope(), 1, Conditions { seed })
  expect outcome.ancestors == pedigree_of(text, depth)
  expect outcome.rounds == if depth == 1 { 0 } else { 1 }
}

test "retries make up for losses and repeats" (seed: u32, depth: Depth, has_loops: Bool) {
  text = random_herd(seed, 30, has_loops)
  conditions = Conditions { seed, loss: 40, repeats: 30 }
  expect run(books.parse(text), bull_and_cow(depth).scope(), 1000, conditions).ancestors
    == pedigree_of(text, depth)
}

test "an inquiry ends when everything is lost" {
  outcome =
    run(books.parse(random_herd(1, 9)), bull_and_cow(5).scope(), 3, Conditions { loss: 100 })
  expect outcome.rounds == 3
  expect outcome.ancestors.map(found => found.parentage) == [:unanswered, :unanswered]
}

test "retries pile up no log that wasn't asked for" {
  conditions = Conditions { outages: [Outage { registry: "CA" }] }
  expect run(books.parse("CA:bull ? ?"), bull_and_cow(5).scope(), 100, conditions).log.size == 0
}

test "a registry that has no book is silent" {
  outcome =
    run(books.parse("CA:bull XX:a ?\nCA:cow ? ?"), bull_and_cow(5).scope(), 2, Conditions {})
  expect outcome.ancestors[2]
    == Ancestor { animal: id("XX:a"), generation: 2, parentage: :unanswered }
}

test "2^40 lines that cross borders take only a few questions for each animal" {
  var text = "CA:bull NL:s1 NL:d1\nCA:cow NL:s1 NL:d1\n"
  for level in 1..40 {
    (home, abroad) = if level % 2 == 1 { ("NL", "US") } else { ("US", "NL") }
    for sex in ["s", "d"] {
      text.add("{home}:{sex}{level} {abroad}:s{level + 1} {abroad}:d{level + 1}\n")
    }
  }

  outcome = run(books.parse(text), bull_and_cow(99).scope(), 1, Conditions { keeps_log: true })
  expect outcome.ancestors.size == 82
  expect outcome.log.count(((_, event)) => event is :gathered(_)) == 82
  expect outcome.log.count(((_, event)) => event is :handled(_, _)) == 2 + 2 * 80
}

fn random_outages(seed: Int, are_mended: Bool) -> List<Outage> {
  var rng = random.stream(seed, 2)
  List.filled_by(rng.below(5), _ => Outage {
    registry: herds.registries[rng.below(herds.registries.size)],
    start: Duration.from_ms(rng.below(600)),
    length: if are_mended or rng.chance(0.5) { Duration.from_ms(rng.below(3000)) } else { none },
  })
}

test "retries make up for registries that crash and come back" (
  seed: u32,
  depth: Depth,
  has_loops: Bool,
) {
  text = random_herd(seed, 30, has_loops)
  conditions = Conditions { seed, loss: 10, outages: random_outages(seed, are_mended: true) }
  expect run(books.parse(text), bull_and_cow(depth).scope(), 1000, conditions).ancestors
    == pedigree_of(text, depth)
}

test "a registry misses a question exactly when one of its outages covers it" (seed: u32) {
  outages = random_outages(seed, are_mended: false)
  conditions = Conditions { seed, repeats: 20, outages, keeps_log: true }
  log = run(books.parse(random_herd(seed, 30)), bull_and_cow(12).scope(), 3, conditions).log
  expect not log.is_empty() and log.map(((time, _)) => time).is_sorted()
  for (time, event) in log {
    down = outages.filter(outage => outage.covers(time)).map(outage => outage.registry)
    if event is :handled(question, _) { expect not down.has(question.animal.registry) }
    if event is :unheard(question) { expect down.has(question.animal.registry) }
  }
}

test "a silent registry leaves just its own animals unanswered" (seed: u32, depth: Depth) {
  conditions = Conditions { seed, outages: [Outage { registry: "US" }] }
  for found in run(
    books.parse(random_herd(seed, 30)),
    bull_and_cow(depth).scope(),
    2,
    conditions,
  ).ancestors {
    expect (found.parentage is :unanswered)
      == (found.animal.registry == "US" and found.generation < depth)
  }
}

test "whatever fails, each answer is true, and the fraction is never too high" (
  seed: u32,
  depth: Depth,
) {
  text = random_herd(seed, 30)
  mating = bull_and_cow(depth)
  conditions = Conditions {
    seed,
    loss: 20,
    repeats: 20,
    outages: random_outages(seed, are_mended: false),
  }

  gathered = run(books.parse(text), mating.scope(), 2, conditions).ancestors

  truth = combined(books.parse(text), mating)
  for found in gathered {
    if found.parentage is :answered(answer) { expect answer == truth[found.animal] }
  }

  partial = inbreeding.calculate(Findings(mating, gathered).family).fraction
  whole = inbreeding.calculate(Findings(mating, pedigree_of(text, depth)).family).fraction
  expect whole.minus(partial) is not none
  expect partial == whole or gathered.any(found => found.parentage is :unanswered)
}

test "one round about many mates answers all that any two of them need" (
  seed: u32,
  depth: Depth,
  has_loops: Bool,
) {
  all_books = books.parse(random_herd(seed, 30, has_loops))
  truth = combined(all_books, bull_and_cow(depth))
  var rng = random.stream(seed, 1), mates = truth.keys()
  rng.shuffle(edit mates)
  mates.truncate(5)

  outcome = run(all_books, Scope { mates, depth }, 1, Conditions { seed, repeats: 20 })
  for sire in mates {
    for dam in mates {
      pair = Scope { mates: [sire, dam], depth }
      expect pedigree.assemble(pair, outcome.answers) == pedigree.assemble(pair, truth)
    }
  }
}
