// The algebra of fractions, for whatever whole their parts are counted in.
part of fraction

proof fn cancel(a: Int, b: Int, factor: Int) {
  require factor > 0, a * factor == b * factor

  claim a == b
}

pub proof fn same_ratio(a: Fraction, part: Int, whole: Int, new_part: Int, new_whole: Int) {
  require a.is_ratio(part, whole), new_whole > 0

  claim a.is_ratio(new_part, new_whole) == (part * new_whole == new_part * whole)
}

pub proof fn zero_is_no_parts(zero: Fraction, whole: Int) {
  require zero.is_ratio(0, 1), whole > 0

  claim zero.is_ratio(0, whole)
}

pub proof fn ratios_compare(a: Fraction, b: Fraction, m: Int, m_whole: Int, n: Int, n_whole: Int) {
  require a.is_ratio(m, m_whole), b.is_ratio(n, n_whole)

  claim a.is_at_most(b) == (m * n_whole <= n * m_whole)
}

pub proof fn one_is_at_most(a: Fraction, b: Fraction) {
  about a.is_at_most(b)

  claim a.is_at_most(b) or b.is_at_most(a)
}

pub proof fn order_carries(a: Fraction, b: Fraction, c: Fraction) {
  require a.is_at_most(b), b.is_at_most(c)

  about a.is_at_most(b), b.is_at_most(c)

  claim a.is_at_most(c)
}

pub proof fn bound_carries(a: Fraction, b: Fraction, part: Int, whole: Int) {
  require a.is_at_most(b), b.is_at_most_ratio(part, whole), whole > 0

  claim a.is_at_most_ratio(part, whole)
}

proof fn parts_add_up(sum: Fraction, a: Fraction, b: Fraction, m: Int, n: Int, whole: Int) {
  require a.is_ratio(m, whole), b.is_ratio(n, whole)

  claim sum.is_sum_of(a, b) == sum.is_ratio(m + n, whole)

  tops = a.top() * b.bottom() + b.top() * a.bottom()
  bottoms = a.bottom() * b.bottom()
  if sum.is_sum_of(a, b) { same_ratio(sum, tops, bottoms, m + n, whole) }
}

pub proof fn ratio_of_half(half: Fraction, a: Fraction, part: Int, whole: Int) {
  require half.is_half_of(a), a.is_ratio(part, whole)

  about half.is_half_of(a), a.is_ratio(part, whole)

  claim half.is_ratio(part, 2 * whole)
}

pub proof fn ratio_of_sum(sum: Fraction, a: Fraction, b: Fraction, m: Int, n: Int, whole: Int) {
  require sum.is_sum_of(a, b), a.is_ratio(m, whole), b.is_ratio(n, whole)

  about sum.is_sum_of(a, b), a.is_ratio(m, whole), b.is_ratio(n, whole)

  claim sum.is_ratio(m + n, whole)

  parts_add_up(sum, a, b, m, n, whole)
}

pub proof fn ratio_of_rest(sum: Fraction, rest: Fraction, b: Fraction, m: Int, n: Int, whole: Int) {
  require sum.is_sum_of(rest, b), sum.is_ratio(m, whole), b.is_ratio(n, whole)

  claim rest.is_ratio(m - n, whole)

  same_ratio(
    sum,
    m,
    whole,
    rest.top() * b.bottom() + b.top() * rest.bottom(),
    rest.bottom() * b.bottom(),
  )
  cancel(rest.top() * whole, (m - n) * rest.bottom(), b.bottom())
}

pub proof fn ratio_of_product(
  product: Fraction,
  a: Fraction,
  b: Fraction,
  m: Int,
  m_whole: Int,
  n: Int,
  n_whole: Int,
) {
  require product.is_product_of(a, b), a.is_ratio(m, m_whole), b.is_ratio(n, n_whole)

  about product.is_product_of(a, b), a.is_ratio(m, m_whole), b.is_ratio(n, n_whole)

  claim product.is_ratio(m * n, m_whole * n_whole)

  same_ratio(product, a.top() * b.top(), a.bottom() * b.bottom(), m * n, m_whole * n_whole)
}

proof fn whole_part(a: Fraction, part: Int, whole: Int) {
  require a.is_ratio(part, whole)

  floor = a.top() / a.bottom()
  claim floor * whole <= part < (floor + 1) * whole
}

// Two fractions in lowest terms that have one value are the same, and so print the same.
pub proof fn ratio_has_one_fraction(a: Fraction, b: Fraction, part: Int, whole: Int) {
  require a.is_ratio(part, whole), b.is_ratio(part, whole)

  claim a == b

  ratios_compare(a, b, part, whole, part, whole)
  ratios_compare(b, a, part, whole, part, whole)
  (short, long) = if a.halvings <= b.halvings { (a, b) } else { (b, a) }
  extra = long.halvings - short.halvings
  big.exponents_add(2, short.halvings, extra)
  cancel(short.top() * power(2, extra), long.top(), short.bottom())
  a.numerator.equals_by_value(b.numerator)
}
