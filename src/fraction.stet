// Exact chances. A gene's chance halves in each generation, so denominators are powers of two.
import big { Nat, power }

part proofs/ratios

// This is numerator / 2^halvings.
pub type Fraction { numerator: Nat, halvings: Size }
  // It's in lowest terms, so `==` compares values.
  claim @halvings == 0 or @numerator.value() % 2 == 1

spec fn Fraction.top(self) -> Int { @numerator.value() }

spec fn Fraction.bottom(self) -> Int { power(2, @halvings) }

// The fraction is exactly `part` / `whole`.
pub spec fn Fraction.is_ratio(self, part: Int, whole: Int) -> Bool {
  opaque

  whole > 0 and @top() * whole == part * @bottom()
}

pub spec fn Fraction.is_half_of(self, a: Fraction) -> Bool {
  opaque

  @is_ratio(a.top(), 2 * a.bottom())
}

pub spec fn Fraction.is_product_of(self, a: Fraction, b: Fraction) -> Bool {
  opaque

  @is_ratio(a.top() * b.top(), a.bottom() * b.bottom())
}

pub spec fn Fraction.is_sum_of(self, a: Fraction, b: Fraction) -> Bool {
  opaque

  @is_ratio(a.top() * b.bottom() + b.top() * a.bottom(), a.bottom() * b.bottom())
}

pub spec fn Fraction.is_at_most(self, other: Fraction) -> Bool {
  opaque

  @top() * other.bottom() <= other.top() * @bottom()
}

pub spec fn Fraction.is_at_most_ratio(self, part: Int, whole: Int) -> Bool {
  opaque

  @top() * whole <= part * @bottom()
}

pub fn Fraction.new(numerator: i128, halvings: Size = 0) -> Fraction {
  require numerator >= 0
  claim result.is_ratio(numerator, power(2, halvings))

  in_lowest_terms(big.Integer.from_i128(numerator).magnitude, halvings)
}

fn in_lowest_terms(take numerator: Nat, halvings: Size) -> Fraction {
  claim result.is_ratio(numerator.value(), power(2, halvings))

  if numerator.is_zero() { return Fraction { numerator, halvings: 0 } }

  // `trailing_zeros` has no claim that a proof could use.
  var common: Size = 0
  while common < halvings and not numerator.has_bit(common) { common += 1 }

  if common == 0 { return Fraction { numerator, halvings } }
  proof big.exponents_add(2, common, halvings - common)
  Fraction { numerator: numerator.shr(common), halvings: halvings - common }
}

pub fn Fraction.is_zero(self) -> Bool {
  claim result == @is_ratio(0, 1)

  @numerator.is_zero()
}

pub fn Fraction.half(take self) -> Fraction {
  claim result.is_half_of(self)

  in_lowest_terms(@numerator, @halvings + 1)
}

pub fn Fraction.times(self, other: Fraction) -> Fraction {
  claim result.is_product_of(self, other)

  proof big.exponents_add(2, @halvings, other.halvings)
  in_lowest_terms(@numerator.mul(other.numerator), @halvings + other.halvings)
}

pub fn Fraction.plus(self, other: Fraction) -> Fraction {
  claim result.is_sum_of(self, other)

  halvings = max(@halvings, other.halvings)
  in_lowest_terms(@numerator_at(halvings).add(other.numerator_at(halvings)), halvings)
}

// Returns none if `other` is larger.
pub fn Fraction.minus(self, other: Fraction) -> Fraction? {
  claim if result is some(rest) { @is_sum_of(rest, other) }
  claim (result is not none) == other.is_at_most(self)

  halvings = max(@halvings, other.halvings)
  (left, right) = (@numerator_at(halvings), other.numerator_at(halvings))
  spec whole = power(2, halvings)
  proof ratios_compare(other, self, right.value(), whole, left.value(), whole)
  in_lowest_terms(try left.checked_sub(right), halvings)
}

pub fn Fraction.is_below(self, other: Fraction) -> Bool {
  claim result == not other.is_at_most(self)

  @minus(other) is none
}

pub fn Fraction.is_above_ratio(self, part: u64, whole: u64) -> Bool {
  claim result == not @is_at_most_ratio(part, whole)

  @numerator.mul(Nat.from_u64(whole)).compare(Nat.from_u64(part).shl(@halvings)) > 0
}

fn Fraction.numerator_at(self, halvings: Size) -> Nat {
  claim @is_ratio(result.value(), power(2, halvings))

  proof if halvings >= @halvings { big.exponents_add(2, @halvings, halvings - @halvings) }
  @numerator.shl(halvings - @halvings)
}

fn Fraction.denominator(self) -> Nat { Nat.from_u64(1).shl(@halvings) }

pub Fraction is Shown {
  fn text(self) -> Text {
    if @halvings == 0 { "{@numerator}" } else { "{@numerator}/{@denominator()}" }
  }
}

// Returns the nearest number of ten-thousandths, and rounds a half up.
fn Fraction.hundredths_of_a_percent(self) -> Nat {
  spec error = result.value() * @bottom() - 10_000 * @top()
  claim -@bottom() < 2 * error <= @bottom()

  scaled = @times(Fraction(10_000)).plus(Fraction(1).half())
  proof {
    same_ratio(@times(Fraction(10_000)), @top() * 10_000, @bottom(), 20_000 * @top(), 2 * @bottom())
    same_ratio(Fraction(1).half(), 1, 2, @bottom(), 2 * @bottom())
    whole_part(scaled, 20_000 * @top() + @bottom(), 2 * @bottom())
  }

  scaled.numerator.shr(scaled.halvings)
}

// Rounds to two places, but never shows a chance above zero as 0.00%.
pub fn Fraction.percent(self) -> Text {
  hundredths = @hundredths_of_a_percent()
  if hundredths.is_zero() and not @is_zero() { return "<0.01%" }

  digits = hundredths.decimal().pad_start(3, '0')
  "{digits.first_bytes(digits.size - 2)}.{digits.last_bytes(2)}%"
}
