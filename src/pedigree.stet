// Pieces the registries' answers together into a calf's pedigree, cut at a depth.
import ./animals { Animal, Answer }
import ./pedigree_rules as rules

// The calf's sire and dam are generation 1.
pub type Generations = Int where it >= 1

// `depth` is the last generation that the pedigree names.
pub data Mating { sire: Animal, dam: Animal, depth: Generations }

// What's to be traced. All the `mates` are generation 1, whether there are two or a herd of them.
pub data Scope { mates: List<Animal>, depth: Generations }

pub fn Mating.scope(self) -> Scope { Scope { mates: [@sire, @dam], depth: @depth } }

pub type Answers = Map<Animal, Answer>

// What's known about an ancestor's own parents.
pub type Parentage = answered(Answer) | unanswered | beyond_depth

// `generation` is the nearest one in which the animal appears.
pub data Ancestor { animal: Animal, generation: Generations, parentage: Parentage }

// Returns the parents that the pedigree includes, with the sire first.
pub fn Ancestor.parents(self) -> List<Animal> {
  claim every animal: Animal { result.has(animal) == rules.is_parent(animal, self) }
  claim result == rules.parents_of(self)

  if @parentage is :answered(:recorded(parents)) { parents.known() } else { [] }
}

// Lists the mates and each of their ancestors once, nearest first.
pub fn assemble(scope: Scope, answers: Answers) -> List<Ancestor> {
  claim rules.is_pedigree(result, scope, answers)
  claim rules.is_in_order(result, scope)
  claim terminates

  var chart = Chart {}, next = 0
  for at, mate in scope.mates {
    invariant chart.animals() == rules.with_new([], scope.mates[..at])
    invariant every done in scope.mates[..at] { rules.appears_by(chart.ancestors, done, 1) }
    invariant every ancestor in chart.ancestors {
      ancestor.generation == 1
        and scope.mates.has(ancestor.animal)
        and rules.is_faithful(ancestor, scope.depth, answers)
    }

    chart.add(mate, 1, scope.depth, answers)
  }

  // Going breadth first finds each animal in its nearest generation.
  while next < chart.ancestors.size {
    invariant chart.is_traced_to(next, scope, answers)
    invariant chart.animals() == rules.mentioned_by(chart.ancestors[..next], scope)
    invariant rules.is_in_order(chart.ancestors[..next], scope)
    decreases chart.work_left(next, scope.depth)

    spec traced = chart.ancestors[..next]
    spec child = chart.ancestors[next]
    spec waiting = chart.work_left(next, scope.depth)
    generation = chart.ancestors[next].generation
    parents = parents_in(answers, chart.ancestors[next])
    for at, parent in parents {
      invariant chart.is_traced_to(next, scope, answers) and chart.ancestors.get(next) == child
      invariant chart.ancestors[..next] == traced
      invariant chart.animals() == rules.with_new(rules.mentioned_by(traced, scope), parents[..at])
      invariant chart.work_left(next, scope.depth)
        <= waiting + at * Int(3).power(scope.depth - child.generation - 1)
      invariant every done in parents[..at] {
        rules.appears_by(chart.ancestors, done, child.generation + 1)
      }

      chart.add(parent, generation + 1, scope.depth, answers)
      prove rules.appears_by(chart.ancestors, parent, child.generation + 1)
    }

    prove chart.ancestors[..next + 1] == traced + [child]
    prove parents.size * Int(3).power(scope.depth - child.generation - 1)
      < Int(3).power(scope.depth - child.generation)
    prove chart.work_left(next, scope.depth)
      == chart.work_left(next + 1, scope.depth) + Int(3).power(scope.depth - child.generation)
    prove chart.work_left(next + 1, scope.depth) < waiting
    next += 1
  }

  chart.ancestors
}

// This is `child.parents()` without the copies, which would be much of a large plan's time.
fn parents_in(answers: Answers, child: Ancestor) -> List<read Animal> {
  from answers
  proved require if child.parentage is :answered(answer) { answers.get(child.animal) == answer }
  claim every animal: Animal { result.has(animal) == rules.is_parent(animal, child) }
  claim result == rules.parents_of(child)

  var known = List<read Animal>()
  if child.parentage is :answered(_) and answers.get(child.animal) is some(:recorded(parents)) {
    if parents.sire is some(sire) { known.push(sire) }
    if parents.dam is some(dam) { known.push(dam) }
  }

  known
}

fn look_up(
  animal: Animal,
  generation: Generations,
  depth: Generations,
  answers: Answers,
) -> Ancestor {
  if generation >= depth {
    return Ancestor { animal, generation, parentage: :beyond_depth }
  }

  answer = answers.get(animal) else return Ancestor { animal, generation, parentage: :unanswered }
  Ancestor { animal, generation, parentage: :answered(answer) }
}

type Chart { ancestors: List<Ancestor> = [], listed: Set<read Animal> = Set() }
  claim every animal: Animal {
    @listed.has(animal) == any ancestor in @ancestors { ancestor.animal == animal }
  }
  claim rules.has_no_repeats(@ancestors)

spec fn Chart.animals(self) -> [Animal] { @ancestors.map(ancestor => ancestor.animal) }

// Tracing an ancestor adds at most two parents, each of which counts for a third as much.
spec fn Chart.work_left(self, next: Int, depth: Int) -> Int {
  require 0 <= next <= @ancestors.size
  claim result >= 0

  @ancestors[next..].sum(ancestor => Int(3).power(depth - ancestor.generation))
}

// The chart is a pedigree, except that those from `next` on may still lack their parents.
spec fn Chart.is_traced_to(self, next: Int, scope: Scope, answers: Answers) -> Bool {
  0 <= next <= @ancestors.size
    and (every mate in scope.mates { rules.appears_by(@ancestors, mate, 1) })
    and (every ancestor in @ancestors { rules.is_faithful(ancestor, scope.depth, answers) })
    and (every ancestor in @ancestors { rules.belongs_in(@ancestors, ancestor, scope) })
    and (every i in 0..next { rules.has_parents_in(@ancestors, @ancestors[i]) })
    and (every i in 0..@ancestors.size {
      every j in 0..i { @ancestors[j].generation <= @ancestors[i].generation }
    })
    and (next == @ancestors.size
      or every ancestor in @ancestors { ancestor.generation <= @ancestors[next].generation + 1 })
}

fn Chart.add(
  edit self,
  animal: Animal,
  generation: Generations,
  depth: Generations,
  answers: Answers,
) {
  from animal

  claim @ancestors
    == if (old @listed).has(animal) {
      old @ancestors
    } else {
      old @ancestors + [look_up(animal, generation, depth, answers)]
    }

  if @listed.add(animal) { @ancestors.push(look_up(animal, generation, depth, answers)) }
}
