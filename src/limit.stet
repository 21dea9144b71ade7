// The most inbreeding that a plan allows.
import ./fraction { Fraction }

const million = 1_000_000

// A percentage with four decimals is a whole number of these.
type Millionths = Int where 0 <= it <= million

// `typed` is the percentage, just as it was given.
pub data Limit { typed: Text, millionths: Millionths }

pub const usual_limit = Limit { typed: "6.25", millionths: 62_500 }

pub Limit is Shown {
  fn text(self) -> Text { @typed }
}

pub Limit is FromText {
  misfit = "must be from 0 to 100, in digits with up to four decimals"

  fn read(text: Str) -> Limit? {
    (whole, after_point) = text.cut('.')
    decimals = after_point else "0"
    if whole.is_empty() or not (1 <= decimals.size <= 4) { return none }

    digits = whole + decimals.pad_end(4, '0')
    Limit { typed: text, millionths: try Millionths.of(try digits.parse_digits(10)) }
  }
}

// It compares the exact fraction, and not the rounded percentage that's printed.
pub fn Limit.allows(self, fraction: Fraction) -> Bool {
  claim result == fraction.is_at_most_ratio(@millionths, 1_000_000)

  not fraction.is_above_ratio(u64(@millionths), million)
}
