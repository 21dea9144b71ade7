// Exact chances. A gene's chance halves in each generation, so denominators are powers of two.
import big { Nat }

// This is numerator / 2^halvings. It's kept in lowest terms, so `==` compares values.
pub type Fraction { numerator: Nat, halvings: Size }

pub fn Fraction.new(numerator: u64, halvings: Size = 0) -> Fraction {
  in_lowest_terms(Nat.from_u64(numerator), halvings)
}

fn in_lowest_terms(take numerator: Nat, halvings: Size) -> Fraction {
  common = min(numerator.trailing_zeros() else halvings, halvings)
  if common == 0 { return Fraction { numerator, halvings } }
  Fraction { numerator: numerator.shr(common), halvings: halvings - common }
}

pub fn Fraction.is_zero(self) -> Bool { @numerator.is_zero() }

pub fn Fraction.half(take self) -> Fraction { in_lowest_terms(@numerator, @halvings + 1) }

pub fn Fraction.times(self, other: Fraction) -> Fraction {
  in_lowest_terms(@numerator.mul(other.numerator), @halvings + other.halvings)
}

pub fn Fraction.plus(self, other: Fraction) -> Fraction {
  halvings = max(@halvings, other.halvings)
  in_lowest_terms(@numerator_at(halvings).add(other.numerator_at(halvings)), halvings)
}

// Returns none if `other` is larger.
pub fn Fraction.minus(self, other: Fraction) -> Fraction? {
  halvings = max(@halvings, other.halvings)
  in_lowest_terms(try @numerator_at(halvings).checked_sub(other.numerator_at(halvings)), halvings)
}

fn Fraction.numerator_at(self, halvings: Size) -> Nat { @numerator.shl(halvings - @halvings) }

fn Fraction.denominator(self) -> Nat { Nat.from_u64(1).shl(@halvings) }

pub Fraction is Shown {
  fn text(self) -> Text {
    if @halvings == 0 { "{@numerator}" } else { "{@numerator}/{@denominator()}" }
  }
}

// Rounds half up to two places, but never shows a chance above zero as 0.00%.
pub fn Fraction.percent(self) -> Text {
  scaled = @times(Fraction(10_000)).plus(Fraction(1).half())
  hundredths = scaled.numerator.shr(scaled.halvings)
  if hundredths.is_zero() and not @is_zero() { return "<0.01%" }

  digits = hundredths.decimal().pad_start(3, '0')
  "{digits.first_bytes(digits.size - 2)}.{digits.last_bytes(2)}%"
}
