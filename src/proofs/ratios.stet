// The algebra of fractions, for whatever whole their parts are counted in.
part of fraction

proof fn divides_once_more(n: Int, divisor: Int) {
  require n >= 0, divisor > 0, n / divisor * divisor == n, n / divisor % 2 == 0

  claim n / (2 * divisor) * (2 * divisor) == n

  prove n == n / divisor / 2 * (2 * divisor)
}

proof fn cancel(a: Int, b: Int, factor: Int) {
  require factor > 0, a * factor == b * factor

  claim a == b
}

pub proof fn same_ratio(a: Fraction, part: Int, whole: Int, new_part: Int, new_whole: Int) {
  require a.is_ratio(part, whole), new_whole > 0

  claim a.is_ratio(new_part, new_whole) == (part * new_whole == new_part * whole)

  if part * new_whole == new_part * whole {
    cancel(a.top() * new_whole, new_part * a.bottom(), whole)
  }

  if a.is_ratio(new_part, new_whole) { cancel(part * new_whole, new_part * whole, a.bottom()) }
}

pub proof fn zero_is_no_parts(zero: Fraction, whole: Int) {
  require zero.is_ratio(0, 1), whole > 0

  claim zero.is_ratio(0, whole)
}

pub proof fn ratios_compare(a: Fraction, b: Fraction, m: Int, m_whole: Int, n: Int, n_whole: Int) {
  require a.is_ratio(m, m_whole), b.is_ratio(n, n_whole)

  claim a.is_at_most(b) == (m * n_whole <= n * m_whole)

  wholes = m_whole * n_whole
  bottoms = a.bottom() * b.bottom()
  prove a.top() * b.bottom() * wholes == m * n_whole * bottoms
  prove b.top() * a.bottom() * wholes == n * m_whole * bottoms
  scaling_keeps_order(a.top() * b.bottom(), b.top() * a.bottom(), wholes)
  scaling_keeps_order(m * n_whole, n * m_whole, bottoms)
}

proof fn parts_add_up(sum: Fraction, a: Fraction, b: Fraction, m: Int, n: Int, whole: Int) {
  require a.is_ratio(m, whole), b.is_ratio(n, whole)

  claim sum.is_sum_of(a, b) == sum.is_ratio(m + n, whole)

  tops = a.top() * b.bottom() + b.top() * a.bottom()
  bottoms = a.bottom() * b.bottom()
  prove tops * whole == (m + n) * bottoms
  if sum.is_sum_of(a, b) { same_ratio(sum, tops, bottoms, m + n, whole) }
  if sum.is_ratio(m + n, whole) { same_ratio(sum, m + n, whole, tops, bottoms) }
}

pub proof fn ratio_of_half(half: Fraction, a: Fraction, part: Int, whole: Int) {
  require half.is_half_of(a), a.is_ratio(part, whole)

  about half.is_half_of(a), a.is_ratio(part, whole)

  claim half.is_ratio(part, 2 * whole)

  same_ratio(half, a.top(), 2 * a.bottom(), part, 2 * whole)
}

pub proof fn ratio_of_sum(sum: Fraction, a: Fraction, b: Fraction, m: Int, n: Int, whole: Int) {
  require sum.is_sum_of(a, b), a.is_ratio(m, whole), b.is_ratio(n, whole)

  about sum.is_sum_of(a, b), a.is_ratio(m, whole), b.is_ratio(n, whole)

  claim sum.is_ratio(m + n, whole)

  parts_add_up(sum, a, b, m, n, whole)
}

pub proof fn ratio_of_rest(sum: Fraction, rest: Fraction, b: Fraction, m: Int, n: Int, whole: Int) {
  require sum.is_sum_of(rest, b), sum.is_ratio(m, whole), b.is_ratio(n, whole)

  claim rest.is_ratio(m - n, whole)

  same_ratio(
    sum,
    m,
    whole,
    rest.top() * b.bottom() + b.top() * rest.bottom(),
    rest.bottom() * b.bottom(),
  )
  cancel(rest.top() * whole, (m - n) * rest.bottom(), b.bottom())
}

pub proof fn ratio_of_product(
  product: Fraction,
  a: Fraction,
  b: Fraction,
  m: Int,
  m_whole: Int,
  n: Int,
  n_whole: Int,
) {
  require product.is_product_of(a, b), a.is_ratio(m, m_whole), b.is_ratio(n, n_whole)

  about product.is_product_of(a, b), a.is_ratio(m, m_whole), b.is_ratio(n, n_whole)

  claim product.is_ratio(m * n, m_whole * n_whole)

  prove a.top() * b.top() * (m_whole * n_whole) == m * n * (a.bottom() * b.bottom())
  same_ratio(product, a.top() * b.top(), a.bottom() * b.bottom(), m * n, m_whole * n_whole)
}

proof fn whole_part(a: Fraction, part: Int, whole: Int) {
  require a.is_ratio(part, whole)

  floor = a.top() / a.bottom()
  claim floor * whole <= part < (floor + 1) * whole

  scaling_keeps_order(floor * a.bottom(), a.top(), whole)
  scaling_keeps_order(a.top(), (floor + 1) * a.bottom(), whole)
  scaling_keeps_order(floor * whole, part, a.bottom())
  scaling_keeps_order(part, (floor + 1) * whole, a.bottom())
}
