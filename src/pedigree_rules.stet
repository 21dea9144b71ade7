// Says what a pedigree is, without saying how it's assembled, and proves that any answers have
// only one.
import ./animals { Animal }
import ./pedigree { Ancestor, Answers, Mating, Scope }

pub spec fn is_pedigree(ancestors: [Ancestor], scope: Scope, answers: Answers) -> Bool {
  (every mate in scope.mates { appears_by(ancestors, mate, 1) })
    and has_no_repeats(ancestors)
    and every ancestor in ancestors {
      is_faithful(ancestor, scope.depth, answers)
        and has_parents_in(ancestors, ancestor)
        and belongs_in(ancestors, ancestor, scope)
    }
}

// The animal is listed, in this generation or a nearer one.
pub spec fn appears_by(ancestors: [Ancestor], animal: Animal, generation: Int) -> Bool {
  any ancestor in ancestors {
    ancestor.animal == animal and ancestor.generation <= generation
  }
}

pub spec fn has_no_repeats(ancestors: [Ancestor]) -> Bool {
  every i in 0..ancestors.size {
    every j in 0..i { ancestors[i].animal != ancestors[j].animal }
  }
}

// Within the depth, an ancestor has the answer that came, and is unanswered only if none did.
pub spec fn is_faithful(ancestor: Ancestor, depth: Int, answers: Answers) -> Bool {
  match ancestor.parentage {
    :beyond_depth => ancestor.generation == depth
    :unanswered => ancestor.generation < depth and not answers.has(ancestor.animal)
    :answered(answer) => ancestor.generation < depth and answers.get(ancestor.animal) == answer
  }
}

pub spec fn is_parent(animal: Animal, child: Ancestor) -> Bool {
  child.parentage is :answered(:recorded(parents))
    and (parents.sire == animal or parents.dam == animal)
}

// An animal that a record names as both parents is here twice.
pub spec fn parents_of(child: Ancestor) -> [Animal] {
  claim result.size <= 2
  claim every animal: Animal { result.has(animal) == is_parent(animal, child) }

  :answered(:recorded(parents)) = child.parentage else return []
  match (parents.sire, parents.dam) {
    (some(sire), some(dam)) => [sire, dam]
    (some(only), none) | (none, some(only)) => [only]
    (none, none) => []
  }
}

pub spec fn has_parents_in(ancestors: [Ancestor], child: Ancestor) -> Bool {
  every animal: Animal {
    if is_parent(animal, child) { appears_by(ancestors, animal, child.generation + 1) }
  }
}

pub spec fn belongs_in(ancestors: [Ancestor], ancestor: Ancestor, scope: Scope) -> Bool {
  if ancestor.generation == 1 { return scope.mates.has(ancestor.animal) }

  any child in ancestors {
    is_parent(ancestor.animal, child) and child.generation + 1 == ancestor.generation
  }
}

// Animals are listed in the order that they're first mentioned, which no delay can change.
pub spec fn is_in_order(ancestors: [Ancestor], scope: Scope) -> Bool {
  every at, ancestor in ancestors {
    mentioned_by(ancestors[..at], scope).get(at) == ancestor.animal
  }
}

pub spec fn mentioned_by(ancestors: [Ancestor], scope: Scope) -> [Animal] {
  last = ancestors.last() else return with_new([], scope.mates)
  with_new(mentioned_by(ancestors[..ancestors.size - 1], scope), parents_of(last))
}

pub spec fn with_new(listed: [Animal], animals: [Animal]) -> [Animal] {
  last = animals.last() else return listed
  earlier = with_new(listed, animals[..animals.size - 1])
  if earlier.has(last) { earlier } else { earlier + [last] }
}

pub spec fn has_all_replies(ancestors: [Ancestor]) -> Bool {
  every ancestor in ancestors { ancestor.parentage is not :unanswered }
}

pub spec fn is_recorded(animal: Animal, ancestors: [Ancestor]) -> Bool {
  any ancestor in ancestors {
    ancestor.animal == animal and ancestor.parentage is :answered(:recorded(_))
  }
}

// Its registry said so, which a silence never does.
pub spec fn has_no_record(animal: Animal, ancestors: [Ancestor]) -> Bool {
  any ancestor in ancestors {
    ancestor.animal == animal and ancestor.parentage is :answered(:no_record)
  }
}

// These are the ancestors that a report lists under Unknown parents.
pub spec fn has_unknown_parent(ancestor: Ancestor) -> Bool {
  match ancestor.parentage {
    :answered(:recorded(parents)) => parents.sire is none or parents.dam is none
    :answered(:no_record) => true
    :unanswered | :beyond_depth => false
  }
}

pub spec fn is_sire_and_dam(animal: Animal, ancestors: [Ancestor], mating: Mating) -> Bool {
  is_sire(animal, ancestors, mating) and is_dam(animal, ancestors, mating)
}

pub spec fn is_sire(animal: Animal, ancestors: [Ancestor], mating: Mating) -> Bool {
  animal == mating.sire or any child in ancestors {
    child.parentage is :answered(:recorded(parents)) and parents.sire == animal
  }
}

pub spec fn is_dam(animal: Animal, ancestors: [Ancestor], mating: Mating) -> Bool {
  animal == mating.dam or any child in ancestors {
    child.parentage is :answered(:recorded(parents)) and parents.dam == animal
  }
}

pub proof fn answers_have_one_pedigree(
  ours: [Ancestor],
  theirs: [Ancestor],
  scope: Scope,
  answers: Answers,
) {
  require is_pedigree(ours, scope, answers), is_pedigree(theirs, scope, answers)
  require is_in_order(ours, scope), is_in_order(theirs, scope)

  claim ours == theirs

  pedigrees_agree(ours, theirs, scope, answers, scope.depth)
  orders_agree(ours, theirs, scope, min(ours.size, theirs.size))

  // Neither is longer, or it would have an ancestor that the other lacks.
  prove (if ours.size < theirs.size { not ours.has(theirs[ours.size]) })
    and (if theirs.size < ours.size { not theirs.has(ours[theirs.size]) })
}

proof fn orders_agree(ours: [Ancestor], theirs: [Ancestor], scope: Scope, count: Int) {
  require is_in_order(ours, scope), is_in_order(theirs, scope), has_no_repeats(theirs)
  require every ancestor in ours { theirs.has(ancestor) }
  require 0 <= count <= min(ours.size, theirs.size)

  claim ours[..count] == theirs[..count]

  if count > 0 { orders_agree(ours, theirs, scope, count - 1) }
}

spec fn is_included(ours: [Ancestor], theirs: [Ancestor], generation: Int) -> Bool {
  every ancestor in ours {
    if ancestor.generation <= generation { theirs.has(ancestor) }
  }
}

proof fn pedigrees_agree(
  ours: [Ancestor],
  theirs: [Ancestor],
  scope: Scope,
  answers: Answers,
  generation: Int,
) {
  require is_pedigree(ours, scope, answers), is_pedigree(theirs, scope, answers)

  claim is_included(ours, theirs, generation) and is_included(theirs, ours, generation)

  if generation >= 1 {
    pedigrees_agree(ours, theirs, scope, answers, generation - 1)
    prove every ancestor in ours {
      if ancestor.generation == generation { theirs.has(ancestor) }
    } by {
      next_generation_agrees(ours, theirs, scope, answers, ancestor)
    }

    prove every ancestor in theirs {
      if ancestor.generation == generation { ours.has(ancestor) }
    } by {
      // The same argument, with the two sides swapped.
      next_generation_agrees(theirs, ours, scope, answers, ancestor)
    }
  }
}

proof fn next_generation_agrees(
  ours: [Ancestor],
  theirs: [Ancestor],
  scope: Scope,
  answers: Answers,
  ancestor: Ancestor,
) {
  require is_pedigree(ours, scope, answers), is_pedigree(theirs, scope, answers), ours.has(ancestor)
  require is_included(ours, theirs, ancestor.generation - 1),
    is_included(theirs, ours, ancestor.generation - 1)

  claim theirs.has(ancestor)

  prove appears_by(theirs, ancestor.animal, ancestor.generation)
}
