// Says what a pedigree is, without saying how it's assembled, and proves that any answers have
// only one.
import ./animals { Animal }
import ./pedigree { Ancestor, Answers, Mating }

pub spec fn is_pedigree(ancestors: [Ancestor], mating: Mating, answers: Answers) -> Bool {
  appears_by(ancestors, mating.sire, 1)
    and appears_by(ancestors, mating.dam, 1)
    and has_no_repeats(ancestors)
    and every ancestor in ancestors {
      is_faithful(ancestor, mating.depth, answers)
        and has_parents_in(ancestors, ancestor)
        and belongs_in(ancestors, ancestor, mating)
    }
}

// The animal is listed, in this generation or a nearer one.
pub spec fn appears_by(ancestors: [Ancestor], animal: Animal, generation: Int) -> Bool {
  any ancestor in ancestors {
    ancestor.animal == animal and ancestor.generation <= generation
  }
}

pub spec fn has_no_repeats(ancestors: [Ancestor]) -> Bool {
  every i in 0..ancestors.size {
    every j in 0..i { ancestors[i].animal != ancestors[j].animal }
  }
}

// Within the depth, an ancestor has the answer that came, and is unanswered only if none did.
pub spec fn is_faithful(ancestor: Ancestor, depth: Int, answers: Answers) -> Bool {
  match ancestor.parentage {
    :beyond_depth => ancestor.generation == depth
    :unanswered => ancestor.generation < depth and not answers.has(ancestor.animal)
    :answered(answer) => ancestor.generation < depth and answers.get(ancestor.animal) == answer
  }
}

pub spec fn is_parent(animal: Animal, child: Ancestor) -> Bool {
  child.parentage is :answered(:recorded(parents))
    and (parents.sire == animal or parents.dam == animal)
}

// An animal that a record names as both parents is here twice.
pub spec fn parents_of(child: Ancestor) -> [Animal] {
  claim result.size <= 2
  claim every animal: Animal { result.has(animal) == is_parent(animal, child) }

  :answered(:recorded(parents)) = child.parentage else return []
  match (parents.sire, parents.dam) {
    (some(sire), some(dam)) => [sire, dam]
    (some(only), none) | (none, some(only)) => [only]
    (none, none) => []
  }
}

pub spec fn has_parents_in(ancestors: [Ancestor], child: Ancestor) -> Bool {
  every animal: Animal {
    if is_parent(animal, child) { appears_by(ancestors, animal, child.generation + 1) }
  }
}

pub spec fn belongs_in(ancestors: [Ancestor], ancestor: Ancestor, mating: Mating) -> Bool {
  if ancestor.generation == 1 {
    return ancestor.animal == mating.sire or ancestor.animal == mating.dam
  }

  any child in ancestors {
    is_parent(ancestor.animal, child) and child.generation + 1 == ancestor.generation
  }
}

// Animals are listed in the order that they're first mentioned, which no delay can change.
pub spec fn is_in_order(ancestors: [Ancestor], mating: Mating) -> Bool {
  every at, ancestor in ancestors {
    mentioned_by(ancestors[..at], mating).get(at) == ancestor.animal
  }
}

pub spec fn mentioned_by(ancestors: [Ancestor], mating: Mating) -> [Animal] {
  last = ancestors.last() else return with_new([mating.sire], [mating.dam])
  with_new(mentioned_by(ancestors[..ancestors.size - 1], mating), parents_of(last))
}

pub spec fn with_new(listed: [Animal], animals: [Animal]) -> [Animal] {
  last = animals.last() else return listed
  earlier = with_new(listed, animals[..animals.size - 1])
  if earlier.has(last) { earlier } else { earlier + [last] }
}

pub spec fn has_all_replies(ancestors: [Ancestor]) -> Bool {
  every ancestor in ancestors { ancestor.parentage is not :unanswered }
}

pub spec fn is_recorded(animal: Animal, ancestors: [Ancestor]) -> Bool {
  any ancestor in ancestors {
    ancestor.animal == animal and ancestor.parentage is :answered(:recorded(_))
  }
}

// Its registry said so, which a silence never does.
pub spec fn has_no_record(animal: Animal, ancestors: [Ancestor]) -> Bool {
  any ancestor in ancestors {
    ancestor.animal == animal and ancestor.parentage is :answered(:no_record)
  }
}

pub spec fn is_sire_and_dam(animal: Animal, ancestors: [Ancestor], mating: Mating) -> Bool {
  is_sire = animal == mating.sire or any child in ancestors {
    child.parentage is :answered(:recorded(parents)) and parents.sire == animal
  }

  is_dam = animal == mating.dam or any child in ancestors {
    child.parentage is :answered(:recorded(parents)) and parents.dam == animal
  }

  is_sire and is_dam
}

pub proof fn answers_have_one_pedigree(
  ours: [Ancestor],
  theirs: [Ancestor],
  mating: Mating,
  answers: Answers,
) {
  require is_pedigree(ours, mating, answers), is_pedigree(theirs, mating, answers)
  require is_in_order(ours, mating), is_in_order(theirs, mating)

  claim ours == theirs

  pedigrees_agree(ours, theirs, mating, answers, mating.depth)
  orders_agree(ours, theirs, mating, min(ours.size, theirs.size))

  // Neither is longer, or it would have an ancestor that the other lacks.
  prove (if ours.size < theirs.size { not ours.has(theirs[ours.size]) })
    and (if theirs.size < ours.size { not theirs.has(ours[theirs.size]) })
}

proof fn orders_agree(ours: [Ancestor], theirs: [Ancestor], mating: Mating, count: Int) {
  require is_in_order(ours, mating), is_in_order(theirs, mating), has_no_repeats(theirs)
  require every ancestor in ours { theirs.has(ancestor) }
  require 0 <= count <= min(ours.size, theirs.size)

  claim ours[..count] == theirs[..count]

  if count > 0 { orders_agree(ours, theirs, mating, count - 1) }
}

spec fn is_included(ours: [Ancestor], theirs: [Ancestor], generation: Int) -> Bool {
  every ancestor in ours {
    if ancestor.generation <= generation { theirs.has(ancestor) }
  }
}

proof fn pedigrees_agree(
  ours: [Ancestor],
  theirs: [Ancestor],
  mating: Mating,
  answers: Answers,
  generation: Int,
) {
  require is_pedigree(ours, mating, answers), is_pedigree(theirs, mating, answers)

  claim is_included(ours, theirs, generation) and is_included(theirs, ours, generation)

  if generation >= 1 {
    pedigrees_agree(ours, theirs, mating, answers, generation - 1)
    prove every ancestor in ours {
      if ancestor.generation == generation { theirs.has(ancestor) }
    } by {
      next_generation_agrees(ours, theirs, mating, answers, ancestor)
    }

    prove every ancestor in theirs {
      if ancestor.generation == generation { ours.has(ancestor) }
    } by {
      // The same argument, with the two sides swapped.
      next_generation_agrees(theirs, ours, mating, answers, ancestor)
    }
  }
}

proof fn next_generation_agrees(
  ours: [Ancestor],
  theirs: [Ancestor],
  mating: Mating,
  answers: Answers,
  ancestor: Ancestor,
) {
  require is_pedigree(ours, mating, answers),
    is_pedigree(theirs, mating, answers),
    ours.has(ancestor)
  require is_included(ours, theirs, ancestor.generation - 1),
    is_included(theirs, ours, ancestor.generation - 1)

  claim theirs.has(ancestor)

  prove appears_by(theirs, ancestor.animal, ancestor.generation)
}
