// Says how a family stands to the pedigree that it's made from.
import ./animals { Animal }
import ./family { Family, Loop, Member }
import ./pedigree { Ancestor, Mating }
import ./pedigree_rules { is_parent, parents_of }

// The family is the whole pedigree, less just the links that its loops name. Each loop is real.
pub spec fn is_family_of(family: Family, mating: Mating, ancestors: [Ancestor]) -> Bool {
  is_at(family.members, family.sire, mating.sire)
    and is_at(family.members, family.dam, mating.dam)
    and has_each_once(family.members)
    and (every ancestor in ancestors {
      any member in family.members { member.animal == ancestor.animal }
    })
    and (every member in family.members {
      any ancestor in ancestors { stands_for(member, ancestor, family.members, family.loops) }
    })
    and every found in family.loops { is_loop_in(ancestors, found) }
}

pub spec fn is_at(members: [Member], position: Int, animal: Animal) -> Bool {
  0 <= position < members.size and members[position].animal == animal
}

pub spec fn has_each_once(members: [Member]) -> Bool {
  every i in 0..members.size {
    every j in 0..i { members[i].animal != members[j].animal }
  }
}

pub spec fn stands_for(member: Member, child: Ancestor, members: [Member], loops: [Loop]) -> Bool {
  kept = parents_of(child).filter(parent => not is_left_out(loops, child.animal, parent))
  member.animal == child.animal and are_at(members, member.parents, kept)
}

pub spec fn are_at(members: [Member], positions: [Size], animals: [Animal]) -> Bool {
  positions.size == animals.size
    and every at, position in positions { is_at(members, position, animals[at]) }
}

pub spec fn is_left_out(loops: [Loop], child: Animal, parent: Animal) -> Bool {
  any found in loops { found.line.first() == parent and found.line.last() == child }
}

pub spec fn is_loop_in(ancestors: [Ancestor], found: Loop) -> Bool {
  line = found.line
  line.size > 0
    and has_link(ancestors, line[line.size - 1], line[0])
    and every at in 1..line.size { has_link(ancestors, line[at - 1], line[at]) }
}

pub spec fn has_link(ancestors: [Ancestor], child: Animal, parent: Animal) -> Bool {
  any ancestor in ancestors { ancestor.animal == child and is_parent(parent, ancestor) }
}

// A later member's loops take no link from an earlier one.
pub proof fn still_stands_for(
  member: Member,
  child: Ancestor,
  members: [Member],
  loops: [Loop],
  later: Member,
  later_loops: [Loop],
) {
  require stands_for(member, child, members, loops), later.animal != member.animal
  require every found in later_loops { found.line.last() == later.animal }

  claim stands_for(member, child, members + [later], loops + later_loops)
}
