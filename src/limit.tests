fn millionths(text: Str) -> Int? { (try Limit.read(text)).millionths }

test millionths {
  "0"                        => 0
  "0.0001"                   => 1
  "3.125"                    => 31_250
  "7"                        => 70_000
  "100.0000"                 => 1_000_000
  "000000000000000000006.50" => 65_000
}

test "any other limit is refused" {
  expect Limit.read(each("100.0001", "101", "6.25000", "99999999999999999999")) is none
  expect Limit.read(each("", ".", ".5", "5.", "1.2.3", "-0", "+5", "5.-1", "5%", "1e1")) is none
  expect Limit.read(each(" 5", "5 ", "6,25", "1_0", "５", "5.é")) is none
}

test "a limit prints as it was typed" {
  expect Limit.read("06.250") is some(limit) and "{limit}" == "06.250"
  expect Limit.read("6.25") == usual_limit
}

fn allows(text: Str, fraction: Fraction) -> Bool {
  (Limit.read(text) else panic("a test has a bad limit")).allows(fraction)
}

test "a fraction at the limit is allowed, and one that only rounds to it isn't" {
  expect allows("3.125", Fraction(1, 5)) and not allows("3.1249", Fraction(1, 5))
  expect not allows("6.25", Fraction(1, 4).plus(Fraction(1, 200)))
  expect allows("0", Fraction(0)) and not allows("0", Fraction(1, 200))
  expect allows("100", Fraction(1))
}
