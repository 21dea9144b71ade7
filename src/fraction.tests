fn shown(numerator: u64, halvings: Size) -> Text {
  fraction = Fraction(numerator, halvings)
  "{fraction} {fraction.percent()}"
}

test shown {
  0, 9  => "0 0.00%"
  4, 2  => "1 100.00%"
  6, 4  => "3/8 37.50%"
  1, 5  => "1/32 3.13%"
  1, 14 => "1/16384 0.01%"
  1, 70 => "1/1180591620717411303424 <0.01%"
}

test "the arithmetic agrees with whole numbers of 256ths" (a: u16, b: u16) {
  x = Fraction(a, 8)
  y = Fraction(b, 8)
  expect x.plus(y) == Fraction(u64(a) + b, 8)
  expect x.times(y) == Fraction(u64(a) * b, 16)
  expect x.half() == Fraction(a, 9)
  if a >= b { expect x.minus(y) == Fraction(a - b, 8) } else { expect x.minus(y) is none }
}

test "a tiny part isn't lost beside a large one" {
  tiny = Fraction(1, 500)
  expect Fraction(1).plus(tiny).minus(Fraction(1)) == tiny
}
