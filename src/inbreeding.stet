// Works out the chance that a calf inherits the same ancestral gene from its sire and its dam.
//
// Follow the calf's two genes back, each to either parent with even odds. They can only be copies
// of one gene if their lines meet. So an ancestor's share is the chance that they first meet in it,
// times the chance that two genes drawn from it are copies of one. That's Wright's sum over paths,
// without listing the paths, whose number can double with each generation.
import sorted { SortedMap }
import ./animals { Animal }
import ./family { Family }
import ./fraction { Fraction }

// `share` is zero if the two lines always meet in a younger animal first.
pub data SharedAncestor { animal: Animal, share: Fraction }

// `shared` has every animal that's on both sides of the pedigree, with the largest share first.
pub data Inbreeding { fraction: Fraction, shared: List<SharedAncestor> }

// A chance for each of some members of a family, by their positions.
type Chances = Map<Size, Fraction>

pub fn calculate(family: Family) -> Inbreeding {
  meetings = first_meetings(family)
  kinships = self_kinships(family, meetings.keys().sorted())

  var total = Fraction(0), shared = List<SharedAncestor>()
  for position, meeting in meetings {
    share = meeting.times(kinships[position])
    total = total.plus(share)
    shared.push(SharedAncestor { animal: family.members[position].animal, share })
  }

  shared.sort_with(is_listed_before)
  Inbreeding { fraction: total, shared }
}

fn is_listed_before(a: SharedAncestor, b: SharedAncestor) -> Bool {
  if a.share == b.share { a.animal < b.animal } else { b.share.minus(a.share) is none }
}

// Returns the chance that a gene drawn from `member` came through each of its ancestors, and 1 for
// the member itself. Children come before their parents.
fn lineage(family: Family, member: Size) -> Chances {
  var chances: Chances = Map(), pending = SortedMap<Size, Fraction>.new()
  _ = pending.put(member, Fraction(1))
  while pending.pop_last() is some(youngest) {
    inherited = youngest.value.half()
    for parent in family.members[youngest.key].parents {
      edit chance = pending.get_or_insert(parent, Fraction(0))
      chance = chance.plus(inherited)
    }

    chances[youngest.key] = youngest.value
  }

  chances
}

// Returns, for each shared ancestor, the chance that the two genes' lines first meet in it.
fn first_meetings(family: Family) -> Chances {
  dam_side = lineage(family, family.dam)
  var meetings: Chances = Map()
  for position, by_sire in lineage(family, family.sire) {
    if dam_side.get(position) is some(by_dam) { meetings[position] = by_sire.times(by_dam) }
  }

  // So far that's the chance that both lines pass through. Youngest first, take away the chance
  // that they've met already.
  for younger in meetings.keys() {
    met = meetings[younger]
    if met.is_zero() { continue }
    for older, chance in lineage(family, younger) {
      if older == younger { continue }
      meetings[older] = meetings[older].minus(met.times(chance).times(chance))
        else panic("lines that meet again are among the lines that pass through")
    }
  }

  meetings
}

// Returns, for each of these members, the chance that two genes drawn from it are copies of one.
// That's (1 + F) / 2, where F is its own inbreeding. `positions` has to list parents before their
// children, and leave no parent out.
//
// This is Meuwissen and Luo's method, which needs no table of all pairs of animals.
fn self_kinships(family: Family, positions: [Size]) -> Chances {
  // An animal's variance is the part of its self-kinship that its parents don't account for.
  var kinships: Chances = Map(), variances: Chances = Map()
  for position in positions {
    var variance = Fraction(1).half()
    for parent in family.members[position].parents {
      variance = variance.minus(kinships[parent].half().half())
        else panic("there are at most two parents, and a chance is at most 1")
    }

    variances[position] = variance

    var kinship = Fraction(0)
    for ancestor, chance in lineage(family, position) {
      kinship = kinship.plus(variances[ancestor].times(chance).times(chance))
    }

    kinships[position] = kinship
  }

  kinships
}
