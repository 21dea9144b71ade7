// Says whether a mating can be recommended, and if not, why.
import ./animals { Animal }
import ./findings { Findings }
import ./fraction { Fraction }
import ./limit { Limit }
import ./pedigree { Ancestor }
import ./pedigree_rules { has_all_replies, has_unknown_parent, is_parent }

// No late reply can save a mating that's faulty, over or thin, so those come before `undecided`.
pub type Standing = faulty | over | thin | undecided | within

pub fn judge(findings: Findings, fraction: Fraction, limit: Limit) -> Standing {
  claim result == standing_of(findings, fraction, limit)

  if not findings.errors.is_empty() { return :faulty }
  if not limit.allows(fraction) { return :over }
  if has_thin_records(findings.mating.sire, findings.ancestors) { return :thin }
  if findings.verdict() is :final { :within } else { :undecided }
}

pub spec fn standing_of(findings: Findings, fraction: Fraction, limit: Limit) -> Standing {
  if findings.errors.size > 0 {
    :faulty
  } else if not fraction.is_at_most_ratio(limit.millionths, 1_000_000) {
    :over
  } else if is_thin(findings.mating.sire, findings.ancestors) {
    :thin
  } else if not has_all_replies(findings.ancestors) {
    :undecided
  } else {
    :within
  }
}

// The bull, his sire or his dam would be listed under Unknown parents.
pub spec fn is_thin(bull: Animal, ancestors: [Ancestor]) -> Bool {
  any listed in ancestors {
    has_unknown_parent(listed)
      and (listed.animal == bull
        or any child in ancestors { child.animal == bull and is_parent(listed.animal, child) })
  }
}

fn has_thin_records(bull: Animal, ancestors: [Ancestor]) -> Bool {
  claim result == is_thin(bull, ancestors)

  parents = ancestors.filter(child => child.animal == bull).flat_map(child => child.parents())
  ancestors.any(ancestor => {
    (ancestor.animal == bull or parents.has(ancestor.animal))
      and ancestor.parentage is :answered(_)
      and ancestor.parents().size < 2
  })
}
