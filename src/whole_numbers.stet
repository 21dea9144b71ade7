// Works out just the fraction, many times faster than `calculate`, for a plan's thousands of
// matings.
//
// It's Meuwissen and Luo's method again, in machine integers. A member's height is the most links
// on any line up from it. These are then whole numbers, so nothing is ever divided:
// - its descent from an ancestor, times 2^(its height - the ancestor's), which is called a part
// - two members' kinship, times 2^(the sum of their heights + 1)
// - its variance, times 2^(twice its height + 1)
part of inbreeding

// Up to this height, a part fits in an Int, and a kinship in an i128.
type Height = u8 where it <= 62

// An ancestor of some member, or the member itself.
data Source { ancestor: Size, part: Int }

// What a shared ancestor's descendants need to know of it. `kinship` is with itself, and `sources`
// has the youngest first.
data Summary { sources: List<Source>, kinship: i128 }

// Sources can grow as the square of a pedigree. So past 64 MB of them, this falls back on
// `calculate`, which needs little memory, as it does if the numbers wouldn't fit.
pub fn fraction_only(family: Family, max_sources: Int = 4_000_000) -> Fraction {
  claim result.is_ratio(kinship(family, family.sire, family.dam), one(family))
  claim if calculate(family) returns slow { result == slow.fraction }
  claim terminates

  found = in_whole_numbers(family, max_sources) else return calculate(family).fraction
  proof if calculate(family) returns slow {
    fraction.ratio_has_one_fraction(
      found,
      slow.fraction,
      kinship(family, family.sire, family.dam),
      one(family),
    )
  }

  found
}

fn in_whole_numbers(family: Family, max_sources: Int) -> Fraction? {
  claim if result is some(found) {
    found.is_ratio(kinship(family, family.sire, family.dam), one(family))
  }

  heights = try heights_in(family)
  (sire, dam) = (family.sire, family.dam)
  (sire_side, dam_side) = shared_sources(family, heights)

  var summaries: List<Summary?> = List.filled(family.members.size, none), source_count = 0
  var variances: List<i128?> = List.filled(family.members.size, none)
  for shared in reverse sire_side {
    // Oldest first, so that each member finds its parents done.
    invariant are_summaries(summaries, family, heights)
    invariant are_scaled_variances(variances, family, heights)

    member = shared.ancestor
    sources = sources_of(family, heights, member, summaries)
    source_count += sources.size
    if source_count > max_sources { return none }

    variances[member] = scaled_variance(family, heights, member, summaries)
    proof sources_are_shared_with_self(sources, family, heights, member)
    own = scaled_kinship(family, heights, member, member, sources, sources, variances)
    summaries[member] = Summary { sources, kinship: own }
  }

  total = scaled_kinship(family, heights, sire, dam, sire_side, dam_side, variances)
  halvings = Int(heights[sire]) + heights[dam] + 1
  found = Fraction(total, halvings)
  proof scale_is_undone(found, total, family, heights)
  found
}

fn heights_in(family: Family) -> List<Height>? {
  var heights = List<Height>()
  for member in family.members {
    var height = 0
    for parent in member.parents { height = max(height, heights[parent] + 1) }
    heights.push(try Height.of(height))
  }

  heights
}

// What a part is multiplied by on the link between these two.
fn link_factor(heights: [Height], child: Size, parent: Size) -> Int {
  claim scale_of(heights, child) == 2 * result * scale_of(heights, parent)

  gap = Size(Int(heights[child]) - heights[parent] - 1)
  proof big.exponents_add(2, gap, heights[parent])
  two_to_the(gap)
}

fn two_to_the(exponent: Size) -> Int {
  claim result == big.power(2, exponent)

  1 << exponent
}

// Returns the sire's sources and the dam's, among the ancestors that they share.
fn shared_sources(family: Family, heights: [Height]) -> (List<Source>, List<Source>) {
  claim are_shared_sources(result.0, result.1, family, heights, family.sire, family.dam)

  by_sire = parts_of(family, heights, family.sire)
  by_dam = parts_of(family, heights, family.dam)
  var shared = List<Size>()
  for ancestor in reverse 0..by_sire.size {
    invariant is_youngest_first(shared) and every done in shared { ancestor <= done < by_sire.size }
    invariant every done: Size {
      if done >= ancestor and is_shared(family, family.sire, family.dam, done) { shared.has(done) }
    }

    if by_sire[ancestor] != 0 and by_dam[ancestor] != 0 { shared.push(ancestor) }
  }

  sire_side = shared.map(ancestor => Source { ancestor, part: by_sire[ancestor] })
  dam_side = shared.map(ancestor => Source { ancestor, part: by_dam[ancestor] })
  (sire_side, dam_side)
}

// Returns the member's part from each of the family, which is 0 from one that isn't its ancestor.
fn parts_of(family: Family, heights: [Height], member: Size) -> List<Int> {
  require member < family.members.size
  claim result.size == family.members.size
  claim every ancestor, part in result { is_part(part, family, heights, member, ancestor) }

  var parts = List.filled(family.members.size, 0)
  parts[member] = 1
  spec var done: [Size] = []
  for child in reverse 0..family.members.size {
    invariant are_passed_up(parts, family, heights, member, done, nobody, 0)

    part = parts[child]
    proof all_is_passed_up(family, member, done, child)
    for at, parent in family.members[child].parents {
      invariant are_passed_up(parts, family, heights, member, done, child, at)

      factor = link_factor(heights, child, parent)
      spec so_far = passed_up(family, member, done, parent)
        + per_link(family, child, parent, descent(family, member, child), at)
      prove parent == parent_of(family, child, at)
      proof part_passes_up(
        parts[parent],
        so_far,
        part,
        factor,
        family,
        heights,
        member,
        child,
        parent,
      )
      parts[parent] += part * factor
    }

    spec done = done + [Size(child)]
  }

  parts
}

fn sources_of(
  family: Family,
  heights: [Height],
  member: Size,
  summaries: [Summary?],
) -> List<Source> {
  proved require are_summaries(summaries, family, heights)
  claim are_sources(result, family, heights, member)

  var sources: List<Source> = [Source { ancestor: member, part: 1 }]
  parents = family.members[member].parents
  for at, parent in parents {
    // A descent is half the sum of the parents' descents.
    invariant are_inherited(sources, family, heights, member, at)

    theirs = summary_of(parent, summaries).sources
    factor = link_factor(heights, member, parent)
    more = merged(sources, theirs, factor)
    proof sources_pass_down(more, sources, theirs, factor, family, heights, member, at)
    sources = more
  }

  proof all_is_inherited(sources, family, heights, member)
  sources
}

fn summary_of(parent: Size, summaries: [Summary?]) -> read Summary {
  summaries[parent] else panic("a shared ancestor's parents are shared too")
}

// Adds `factor` times each of their parts to ours.
fn merged(ours: [Source], theirs: [Source], factor: Int) -> List<Source> {
  proved require are_in_order(ours), are_in_order(theirs)
  claim are_in_order(result) and is_sum(result, ours, theirs, factor)

  var all = List<Source>(), next = 0
  all.reserve(ours.size + theirs.size)
  for at, their in theirs {
    invariant is_merged_to(all, ours, next, theirs, at, factor)

    while next < ours.size and ours[next].ancestor > their.ancestor {
      all.push(ours[next])
      next += 1
    }

    var part = factor * their.part
    if next < ours.size and ours[next].ancestor == their.ancestor {
      part += ours[next].part
      next += 1
    }

    all.push(Source { ancestor: their.ancestor, part })
  }

  all.extend(ours[next..])
  all
}

fn scaled_variance(family: Family, heights: [Height], member: Size, summaries: [Summary?]) -> i128 {
  proved require are_summaries(summaries, family, heights)
  claim is_variance(result, variance_of(family, member), family, heights, member)

  var rest = square(two_to_the(heights[member]))
  spec var amount = 2 * one(family)
  prove rest == scale_of(heights, member) * scale_of(heights, member)
  parents = family.members[member].parents
  for at, parent in parents {
    invariant amount == 2 * one(family) - parents[..at].sum(done => kinship(family, done, done))
    invariant is_variance(rest, amount, family, heights, member)

    (theirs, factor) = (summary_of(parent, summaries).kinship, link_factor(heights, member, parent))
    proof variance_shrinks(rest, amount, theirs, factor, family, heights, member, parent)
    spec amount -= kinship(family, parent, parent)
    rest -= theirs * square(factor)
  }

  prove amount == variance_of(family, member) by { cases parents.size }
  rest
}

// `ours` and `theirs` are the sources that `a` and `b` share.
fn scaled_kinship(
  family: Family,
  heights: [Height],
  a: Size,
  b: Size,
  ours: [Source],
  theirs: [Source],
  variances: [i128?],
) -> i128 {
  proved require are_shared_sources(ours, theirs, family, heights, a, b)
  proved require are_scaled_variances(variances, family, heights)
  claim is_kinship(result, family, heights, a, b)

  var sum: i128 = 0
  spec shared = ancestors_in(ours)
  for at, our in ours {
    // The sum is the one that src/proofs/variances.stet shows to be the kinship.
    invariant is_total(sum, over_variances(family, a, b, shared[..at]), family, heights, a, b)

    own = variances[our.ancestor] else panic("a shared ancestor's ancestors are shared too")
    their = theirs[at]
    proof total_grows(sum, own, our, their.part, family, heights, a, b, shared[..at])
    sum += own * (i128(our.part) * their.part)
  }

  proof total_is_kinship(sum, family, heights, a, b, shared)
  sum
}

fn square(n: Int) -> i128 { i128(n) * n }
