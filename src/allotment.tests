import ./herds { answers_without }
import ./limit { usual_limit }
import ./plan

// Only CA:sister is related to a bull, US:a. Those named for a country have a dam there.
const herd = """
  US:a US:sire CA:mother
  US:b US:other US:dam
  US:c US:other US:dam
  US:dutch US:other NL:dam
  CA:1 CA:sire CA:dam
  CA:2 CA:sire CA:dam
  CA:3 CA:sire CA:dam
  CA:sister CA:sire CA:mother
  CA:german CA:sire DE:dam
  CA:french CA:sire FR:dam
  US:sire US:s1 US:d1
  US:other US:s2 US:d2
  US:dam US:s3 US:d3
  CA:sire CA:s1 CA:d1
  CA:dam CA:s2 CA:d2
  CA:mother CA:s3 CA:d3
  """

// Only Canada and the US have answered. `a=2` is a bull who may have two cows.
fn allotted(bulls: Str, cows: Str) -> Text {
  answers = answers_without(["NL", "DE", "FR"], herd)
  lines = bulls.words().map(bull => "bull US:{bull.replace("=", " ")}")
    + cows.words().map(cow => "cow CA:{cow}")
  allot(plan.parse(lines.join("\n")), 3, usual_limit, answers)
    .map(made => ([made.bull?.name else "none"] + made.waiting_on).join(" "))
    .join(", ")
}

test allotted {
  "a b", "1 2 3"         => "a, a, a"
  "a=2 b", "1 2 3"       => "a, a, b"
  "a=0 b=1 c=1", "1 2 3" => "b, c, none"
  "a=1 b=1", "sister 1"  => "b, a"
  "b=1 a=1", "1 sister"  => "b, none"
  "a=1 dutch b", "1 2"   => "a, b NL"
}

test "a cow waits if one above her could take a last vacancy, or give it back" {
  expect allotted("a=1", "german 1") == "none DE, a DE"
  expect allotted("dutch=1 a=1", "1 2 3") == "a NL, none NL, none NL"
  expect allotted("a=1 b=1 c", "german 1 2 3") == "none DE, a DE, b DE, c"
}

test "a cow doesn't wait for one who can't change her bull" {
  expect allotted("a b=1", "german 1") == "none DE, a"
  expect allotted("a=2", "german 1") == "none DE, a"
  expect allotted("a=1", "1 german") == "a, none"

  // Either of the first two cows could get US:b, but not both.
  expect allotted("a=1 b=2", "german 1 2") == "none DE, a DE, b"
}

test "a cow names her own rows' registries, or else those that could change her bull" {
  expect allotted("a=1", "german french 1") == "none DE, none FR, a DE FR"
  expect allotted("a=2 b", "german 1 french 2 3 sister") == "none DE, a, none FR, a DE FR, b, b"
}
