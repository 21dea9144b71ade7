// What the whole numbers in src/whole_numbers.stet stand for, and why their arithmetic keeps to it.
part of inbreeding

import big

spec fn scale_of(heights: [Height], a: Int) -> Int {
  opaque

  claim result > 0

  big.power(2, heights.get(a) else 0)
}

// `part` stands for a descent of `a` from `ancestor` that's `amount` parts of 2 * `one`.
spec fn is_scaled(
  part: Int,
  amount: Int,
  family: Family,
  heights: [Height],
  a: Int,
  ancestor: Int,
) -> Bool {
  opaque

  part * scale_of(heights, ancestor) * 2 * one(family) == amount * scale_of(heights, a)
}

spec fn is_part(part: Int, family: Family, heights: [Height], a: Int, ancestor: Int) -> Bool {
  is_scaled(part, 2 * descent(family, a, ancestor), family, heights, a, ancestor)
}

// `amount` is in parts of 4 * `one`, as `variance_of` is.
spec fn is_variance(scaled: Int, amount: Int, family: Family, heights: [Height], a: Int) -> Bool {
  opaque

  scaled * 2 * one(family) == amount * scale_of(heights, a) * scale_of(heights, a)
}

// `amount` is in parts of 4 * `one`³, as `over_variances` is.
spec fn is_total(
  scaled: Int,
  amount: Int,
  family: Family,
  heights: [Height],
  a: Int,
  b: Int,
) -> Bool {
  opaque

  scaled * 2 * one_cubed(family) == amount * scale_of(heights, a) * scale_of(heights, b)
}

spec fn is_kinship(scaled: Int, family: Family, heights: [Height], a: Int, b: Int) -> Bool {
  opaque

  scaled * one(family) == kinship(family, a, b) * 2 * scale_of(heights, a) * scale_of(heights, b)
}

spec fn ancestors_in(sources: [Source]) -> [Size] { sources.map(source => source.ancestor) }

spec fn are_in_order(sources: [Source]) -> Bool {
  every i in 0..sources.size {
    every j in 0..i { sources[j].ancestor > sources[i].ancestor }
  }
}

spec fn part_from(sources: [Source], ancestor: Int) -> Int {
  sources.sum(source => if source.ancestor == ancestor { source.part } else { 0 })
}

spec fn is_sum(sum: [Source], ours: [Source], theirs: [Source], factor: Int) -> Bool {
  every ancestor: Size {
    part_from(sum, ancestor) == part_from(ours, ancestor) + factor * part_from(theirs, ancestor)
  }
}

// `all` is the sum of the first `ours_done` and the first `theirs_done`, and the rest are older.
spec fn is_merged_to(
  all: [Source],
  ours: [Source],
  ours_done: Int,
  theirs: [Source],
  theirs_done: Int,
  factor: Int,
) -> Bool {
  0 <= ours_done <= ours.size
    and 0 <= theirs_done <= theirs.size
    and is_sum(all, ours[..ours_done], theirs[..theirs_done], factor)
    and are_in_order(all)
    and every done in all {
      (ours_done == ours.size or done.ancestor > ours[ours_done].ancestor)
        and (theirs_done == theirs.size or done.ancestor > theirs[theirs_done].ancestor)
    }
}

spec fn are_sources(sources: [Source], family: Family, heights: [Height], a: Int) -> Bool {
  is_member(family, a) and are_in_order(sources) and every ancestor: Size {
    is_part(part_from(sources, ancestor), family, heights, a, ancestor)
  }
}

spec fn are_shared_sources(
  ours: [Source],
  theirs: [Source],
  family: Family,
  heights: [Height],
  a: Int,
  b: Int,
) -> Bool {
  is_member(family, a)
    and is_member(family, b)
    and has_all_shared(ancestors_in(ours), family, a, b)
    and ours.size == theirs.size
    and every at, our in ours {
      is_part(our.part, family, heights, a, our.ancestor)
        and is_part(theirs[at].part, family, heights, b, our.ancestor)
    }
}

spec fn are_summaries(summaries: [Summary?], family: Family, heights: [Height]) -> Bool {
  every a, summary in summaries {
    if summary is some(known) {
      are_sources(known.sources, family, heights, a)
        and is_kinship(known.kinship, family, heights, a, a)
    }
  }
}

spec fn are_scaled_variances(variances: [i128?], family: Family, heights: [Height]) -> Bool {
  every a, found in variances {
    if found is some(scaled) {
      is_variance(scaled, variance_of(family, a), family, heights, a)
    }
  }
}

// Those that are `done` have passed their parts up, and so has `child`, to `count` of its parents.
spec fn are_passed_up(
  parts: [Int],
  family: Family,
  heights: [Height],
  a: Int,
  done: [Size],
  child: Int,
  count: Int,
) -> Bool {
  parts.size == family.members.size and every ancestor, part in parts {
    amount = passed_up(family, a, done, ancestor)
      + per_link(family, child, ancestor, descent(family, a, child), count)
    is_scaled(part, amount, family, heights, a, ancestor)
  }
}

// The descent of `a` from `ancestor` through its first `count` parents, in parts of 2 * `one`.
spec fn inherited(family: Family, a: Int, ancestor: Int, count: Int) -> Int {
  (if ancestor == a { 2 * one(family) } else { 0 })
    + (if count > 0 { descent(family, parent_of(family, a, 0), ancestor) } else { 0 })
    + (if count > 1 { descent(family, parent_of(family, a, 1), ancestor) } else { 0 })
}

spec fn are_inherited(
  sources: [Source],
  family: Family,
  heights: [Height],
  a: Int,
  count: Int,
) -> Bool {
  are_in_order(sources) and every ancestor: Size {
    amount = inherited(family, a, ancestor, count)
    is_scaled(part_from(sources, ancestor), amount, family, heights, a, ancestor)
  }
}

proof fn part_passes_up(
  earlier: Int,
  amount: Int,
  part: Int,
  factor: Int,
  family: Family,
  heights: [Height],
  a: Int,
  child: Int,
  parent: Int,
) {
  require is_scaled(earlier, amount, family, heights, a, parent)
  require is_part(part, family, heights, a, child)
  require scale_of(heights, child) == 2 * factor * scale_of(heights, parent)

  claim is_scaled(
    earlier + part * factor,
    amount + descent(family, a, child),
    family,
    heights,
    a,
    parent,
  )
}

proof fn part_passes_down(
  earlier: Int,
  amount: Int,
  part: Int,
  factor: Int,
  family: Family,
  heights: [Height],
  a: Int,
  parent: Int,
  ancestor: Int,
) {
  require is_scaled(earlier, amount, family, heights, a, ancestor)
  require is_part(part, family, heights, parent, ancestor)
  require scale_of(heights, a) == 2 * factor * scale_of(heights, parent)

  claim is_scaled(
    earlier + factor * part,
    amount + descent(family, parent, ancestor),
    family,
    heights,
    a,
    ancestor,
  )
}

proof fn sources_pass_down(
  sum: [Source],
  ours: [Source],
  theirs: [Source],
  factor: Int,
  family: Family,
  heights: [Height],
  a: Int,
  which: Int,
) {
  parent = parent_of(family, a, which)

  require 0 <= which < 2, are_inherited(ours, family, heights, a, which)
  require are_sources(theirs, family, heights, parent)
  require are_in_order(sum), is_sum(sum, ours, theirs, factor)
  require scale_of(heights, a) == 2 * factor * scale_of(heights, parent)

  claim are_inherited(sum, family, heights, a, which + 1)

  prove every ancestor: Size {
    is_scaled(
      part_from(sum, ancestor),
      inherited(family, a, ancestor, which + 1),
      family,
      heights,
      a,
      ancestor,
    )
  } by {
    part_passes_down(
      part_from(ours, ancestor),
      inherited(family, a, ancestor, which),
      part_from(theirs, ancestor),
      factor,
      family,
      heights,
      a,
      parent,
      ancestor,
    )
  }
}

proof fn all_is_inherited(sources: [Source], family: Family, heights: [Height], a: Int) {
  require is_member(family, a),
    are_inherited(sources, family, heights, a, family.members[a].parents.size)

  claim are_sources(sources, family, heights, a)

  prove every ancestor: Size {
    inherited(family, a, ancestor, family.members[a].parents.size)
      == 2 * descent(family, a, ancestor)
  } by {
    genetics.descent_recurs(family, a, ancestor)
  }
}

proof fn sources_are_shared_with_self(
  sources: [Source],
  family: Family,
  heights: [Height],
  a: Int,
) {
  require are_sources(sources, family, heights, a)

  claim are_shared_sources(sources, sources, family, heights, a, a)
}

proof fn variance_shrinks(
  rest: Int,
  amount: Int,
  theirs: Int,
  factor: Int,
  family: Family,
  heights: [Height],
  a: Int,
  parent: Int,
) {
  require is_variance(rest, amount, family, heights, a),
    is_kinship(theirs, family, heights, parent, parent)
  require scale_of(heights, a) == 2 * factor * scale_of(heights, parent)

  claim is_variance(
    rest - theirs * (factor * factor),
    amount - kinship(family, parent, parent),
    family,
    heights,
    a,
  )
}

proof fn total_grows(
  sum: Int,
  own: Int,
  our: Source,
  their_part: Int,
  family: Family,
  heights: [Height],
  a: Int,
  b: Int,
  done: [Size],
) {
  require is_total(sum, over_variances(family, a, b, done), family, heights, a, b)
  require is_variance(own, variance_of(family, our.ancestor), family, heights, our.ancestor)
  require is_part(our.part, family, heights, a, our.ancestor)
  require is_part(their_part, family, heights, b, our.ancestor)

  amount = over_variances(family, a, b, done + [our.ancestor])
  claim is_total(sum + own * (our.part * their_part), amount, family, heights, a, b)

  prove amount
    == over_variances(family, a, b, done)
      + variance_of(family, our.ancestor) * both_descend(family, a, b, our.ancestor)
}

proof fn total_is_kinship(
  sum: Int,
  family: Family,
  heights: [Height],
  a: Int,
  b: Int,
  shared: [Size],
) {
  require is_member(family, a), is_member(family, b), has_all_shared(shared, family, a, b)
  require is_total(sum, over_variances(family, a, b, shared), family, heights, a, b)

  claim is_kinship(sum, family, heights, a, b)

  variances_add_up(family, a, b, shared)
}

proof fn scale_is_undone(found: Fraction, total: Int, family: Family, heights: [Height]) {
  (sire, dam) = (family.sire, family.dam)

  require sire < heights.size, dam < heights.size, is_kinship(total, family, heights, sire, dam)
  require found.is_ratio(total, big.power(2, Int(heights[sire]) + heights[dam] + 1))

  claim found.is_ratio(kinship(family, sire, dam), one(family))

  big.exponents_add(2, heights[sire], heights[dam])
  whole = 2 * scale_of(heights, sire) * scale_of(heights, dam)
  prove whole == big.power(2, Int(heights[sire]) + heights[dam] + 1)
}
