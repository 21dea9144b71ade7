// Works out the chance that a calf inherits the same ancestral gene from its sire and its dam.
//
// Follow the calf's two genes back, each to either parent with even odds. They can only be copies
// of one gene if their lines meet. So an ancestor's share is the chance that they first meet in it,
// times the chance that two genes drawn from it are copies of one. That's Wright's sum over paths,
// without listing the paths, whose number can double with each generation.
import sorted { SortedMap }
import ./animals { Animal }
import ./family { Family }
import ./fraction { Fraction }
import ./genetics { descent, is_member, is_shared, kinship, meeting, nobody, one, parent_of }

part whole_numbers, proofs/lineage, proofs/meetings, proofs/scales, proofs/variances

// `share` is zero if the two lines always meet in a younger animal first.
pub data SharedAncestor { animal: Animal, share: Fraction }

// `shared` has every animal that's on both sides of the pedigree, with the largest share first.
pub data Inbreeding { fraction: Fraction, shared: List<SharedAncestor> }

// A chance for each of some members of a family, by their positions.
type Chances = Map<Size, Fraction>

pub fn calculate(family: Family) -> Inbreeding {
  // The fraction is exactly the textbook's.
  claim result.fraction.is_ratio(kinship(family, family.sire, family.dam), one(family))

  // It lists the animals that are on both sides and no others, each with its exact share.
  claim every ancestor: Size {
    if is_shared(family, family.sire, family.dam, ancestor) {
      any row in result.shared { is_row_for(row, family, ancestor) }
    }
  }

  claim every row in result.shared {
    any ancestor: Size { is_row_for(row, family, ancestor) }
  }

  claim terminates

  meetings = first_meetings(family)
  positions = meetings.keys()
  kinships = self_kinships(family, positions.reversed())

  var total = Fraction(0), shared = List<SharedAncestor>()
  spec whole = one(family) * one(family)
  for at, position in positions {
    invariant total.is_ratio(shares_of(family, family.sire, family.dam, positions[..at]), whole)
    invariant shared.size == at
      and every done, row in shared { is_row_for(row, family, positions[done]) }

    share = meetings[position].times(kinships[position])
    total = total.plus(share)
    shared.push(SharedAncestor { animal: family.members[position].animal, share })
    prove positions[..at + 1][..at] == positions[..at]
  }

  proof shares_add_up(family, family.sire, family.dam, positions)
  shared.sort_with(is_listed_before)
  Inbreeding { fraction: total, shared }
}

pub spec fn is_row_for(row: SharedAncestor, family: Family, ancestor: Int) -> Bool {
  is_shared(family, family.sire, family.dam, ancestor)
    and row.animal == family.members[ancestor].animal
    and row.share.is_ratio(
      meeting(family, family.sire, family.dam, ancestor) * kinship(family, ancestor, ancestor),
      one(family) * one(family),
    )
}

fn is_listed_before(a: SharedAncestor, b: SharedAncestor) -> Bool {
  if a.share == b.share { a.animal < b.animal } else { b.share.minus(a.share) is none }
}

// Returns the chance that a gene drawn from `member` came through each of its ancestors, and 1 for
// the member itself. Children come before their parents.
fn lineage(family: Family, member: Size) -> Chances {
  require member < family.members.size
  claim is_lineage(result, family, member)
  claim terminates

  var chances: Chances = Map(), pending = Pending {}
  spec var last_done: Int = member + 1
  proof fraction.same_ratio(Fraction(1), 1, 1, 2 * one(family), 2 * one(family))
  pending.add(member, Fraction(1))
  while pending.take_youngest() is some((child, chance)) {
    invariant 0 <= last_done <= member + 1 and is_done_from(chances, family, member, last_done)
    invariant pending.is_older_than(last_done) and pending.has_rest(family, member, chances.keys())
    decreases last_done

    spec earlier = chances.keys()
    spec part = descent(family, member, child)
    proof {
      none_is_skipped(family, member, earlier, child + 1)
      all_is_passed_up(family, member, earlier, child)
      fraction.same_ratio(chance, 2 * part, 2 * one(family), part, one(family))
    }

    inherited = chance.half()
    prove inherited.is_ratio(part, 2 * one(family))
    parents = family.members[child].parents
    for at, parent in parents {
      invariant pending.is_older_than(child)
      invariant pending.has_rest_during(family, member, earlier, child, at)

      prove parent == parent_of(family, child, at)
      pending.add(parent, inherited)
    }

    chances[child] = chance
    spec last_done = child
    prove chances.keys() == earlier + [child]
    prove every waiting: Size {
      passed_up(family, member, chances.keys(), waiting)
        == passed_up(family, member, earlier, waiting)
          + per_link(family, child, waiting, part, parents.size)
    }
  }

  proof none_is_skipped(family, member, chances.keys(), 0)
  chances
}

// The chances that have reached some members, and haven't been passed on to their parents yet.
type Pending { chances: SortedMap<Size, Fraction> = SortedMap.new() }
  claim @chances.is_valid()

spec fn Pending.get(self, position: Size) -> Fraction? {
  opaque

  @chances.get(position)
}

fn Pending.add(edit self, position: Size, chance: Fraction) {
  claim every other: Size { other == position or @get(other) == (old self).get(other) }
  claim @get(position) is some(sum)
    and if (old self).get(position) is some(earlier) {
      sum.is_sum_of(earlier, chance)
    } else {
      sum == chance
    }

  if edit @chances.get(position) is some(sum) {
    sum = sum.plus(chance)
  } else {
    _ = @chances.put(position, chance)
  }
}

fn Pending.take_youngest(edit self) -> (Size, Fraction)? {
  claim if result is some((youngest, chance)) { (old self).get(youngest) == chance }
  claim every other: Size {
    if result is some((youngest, _)) and other <= youngest {
      @get(other) == if other == youngest { none } else { (old self).get(other) }
    } else {
      @get(other) is none and (old self).get(other) is none
    }
  }

  youngest = try @chances.pop_last()
  (youngest.key, youngest.value)
}

// Returns, for each shared ancestor, the chance that the two genes' lines first meet in it.
fn first_meetings(family: Family) -> Chances {
  claim is_youngest_first(result.keys())
  claim every ancestor: Size {
    result.has(ancestor) == is_shared(family, family.sire, family.dam, ancestor)
  }

  claim every ancestor, chance in result { is_meeting(chance, family, ancestor) }
  claim terminates

  // Youngest first, take away the chance that the lines have met already.
  var meetings = passed_by_both(family)
  shared = meetings.keys()
  for at, younger in shared {
    invariant meetings.keys() == shared
    invariant every ancestor, chance in meetings {
      if shared[..at].has(ancestor) {
        is_meeting(chance, family, ancestor)
      } else {
        is_unmet(chance, family, shared[..at], ancestor)
      }
    }

    met = meetings[younger]
    proof unmet_at_last(met, family, shared, at)
    proof unmet_stays(meetings, family, shared[..at], younger)
    prove shared[..at + 1] == shared[..at] + [younger]
    if met.is_zero() { continue }

    spec before = meetings
    ancestors = lineage(family, younger)
    for older, chance in ancestors {
      invariant meetings.keys() == shared
      invariant every ancestor, unmet in meetings {
        if ancestor != younger and ancestors.has(ancestor) and not _rest.has(ancestor) {
          is_unmet(unmet, family, shared[..at] + [younger], ancestor)
        } else {
          before.get(ancestor) == unmet
        }
      }

      if older == younger { continue }
      again = met.times(chance).times(chance)
      rest = meetings[older].minus(again)
        else panic("lines that meet again are among the lines that pass through")
      proof unmet_after(rest, meetings[older], again, family, shared[..at], younger, older)
      meetings[older] = rest
    }
  }

  meetings
}

// Returns, for each shared ancestor, the chance that both lines pass through it.
fn passed_by_both(family: Family) -> Chances {
  claim is_youngest_first(result.keys())
  claim every ancestor: Size {
    result.has(ancestor) == is_shared(family, family.sire, family.dam, ancestor)
  }

  claim every ancestor, chance in result { is_unmet(chance, family, [], ancestor) }

  (sire_side, dam_side) = (lineage(family, family.sire), lineage(family, family.dam))
  var chances: Chances = Map()
  ancestors = sire_side.keys()
  for at, ancestor in ancestors {
    invariant chances.keys() == ancestors[..at].filter(done => dam_side.has(done))
    invariant every done, chance in chances { is_unmet(chance, family, [], done) }

    by_dam = dam_side.get(ancestor) else continue
    chances[ancestor] = sire_side[ancestor].times(by_dam)
    proof unmet_at_first(chances[ancestor], sire_side[ancestor], by_dam, family, ancestor)
  }

  chances
}

// Returns, for each of these members, the chance that two genes drawn from it are copies of one.
// That's (1 + F) / 2, where F is its own inbreeding. `positions` has to list parents before their
// children, and leave no parent out.
//
// This is Meuwissen and Luo's method, which needs no table of all pairs of animals.
fn self_kinships(family: Family, positions: [Size]) -> Chances {
  claim are_self_kinships(result, family)

  var kinships: Chances = Map(), variances: Chances = Map()
  for position in positions {
    variances[position] = variance(family, position, kinships)
    kinships[position] = self_kinship(family, position, variances)
  }

  kinships
}

// An animal's variance is the part of its self-kinship that its parents don't account for.
fn variance(family: Family, member: Size, kinships: Chances) -> Fraction {
  proved require are_self_kinships(kinships, family)
  claim result.is_ratio(variance_of(family, member), 4 * one(family))

  var rest = Fraction(1).half()
  spec var part = 2 * one(family)
  proof fraction.same_ratio(rest, 1, 2, part, 4 * one(family))
  parents = family.members[member].parents
  for at, parent in parents {
    invariant part == 2 * one(family) - parents[..at].sum(done => kinship(family, done, done))
    invariant rest.is_ratio(part, 4 * one(family))

    quarter = kinships[parent].half().half()
    less =
      rest.minus(quarter) else panic("there are at most two parents, and a chance is at most 1")
    proof fraction.ratio_of_rest(
      rest,
      less,
      quarter,
      part,
      kinship(family, parent, parent),
      4 * one(family),
    )
    spec part -= kinship(family, parent, parent)
    rest = less
  }

  prove part == variance_of(family, member) by { cases parents.size }
  rest
}

fn self_kinship(family: Family, member: Size, variances: Chances) -> Fraction {
  proved require are_variances(variances, family)
  claim result.is_ratio(kinship(family, member, member), one(family))

  chances = lineage(family, member)
  ancestors = chances.keys()
  var sum = Fraction(0)
  spec whole = 4 * one_cubed(family)
  proof fraction.zero_is_no_parts(sum, whole)
  for at, ancestor in ancestors {
    invariant sum.is_ratio(over_variances(family, member, member, ancestors[..at]), whole)

    chance = chances.value_at(at)
    weighted = variances[ancestor].times(chance).times(chance)
    prove weighted.is_ratio(
      variance_of(family, ancestor) * both_descend(family, member, member, ancestor),
      whole,
    )
    sum = sum.plus(weighted)
  }

  proof {
    variances_add_up(family, member, member, ancestors)
    fraction.same_ratio(
      sum,
      over_variances(family, member, member, ancestors),
      whole,
      kinship(family, member, member),
      one(family),
    )
  }

  sum
}
