// Pieces the registries' answers together into a calf's pedigree, cut at a depth.
import ./animals { Animal, Answer }

// The calf's sire and dam are generation 1.
pub type Generations = Int where it >= 1

// `depth` is the last generation that the pedigree names.
pub data Mating { sire: Animal, dam: Animal, depth: Generations }

pub type Answers = Map<Animal, Answer>

// What's known about an ancestor's own parents.
pub type Parentage = answered(Answer) | unanswered | beyond_depth

// `generation` is the nearest one in which the animal appears.
pub data Ancestor { animal: Animal, generation: Generations, parentage: Parentage }

// Returns the parents that the pedigree includes, with the sire first.
pub fn Ancestor.parents(self) -> List<Animal> {
  if @parentage is :answered(:recorded(parents)) { parents.known() } else { [] }
}

// Lists each of the calf's ancestors once, nearest first.
pub fn assemble(mating: Mating, answers: Answers) -> List<Ancestor> {
  var chart = Chart {}, next = 0
  chart.add(look_up(mating.sire, 1, mating.depth, answers))
  chart.add(look_up(mating.dam, 1, mating.depth, answers))

  // Going breadth first finds each animal in its nearest generation.
  while next < chart.ancestors.size {
    child = chart.ancestors[next]
    for parent in child.parents() {
      chart.add(look_up(parent, child.generation + 1, mating.depth, answers))
    }

    next += 1
  }

  chart.ancestors
}

fn look_up(
  animal: Animal,
  generation: Generations,
  depth: Generations,
  answers: Answers,
) -> Ancestor {
  if generation >= depth {
    return Ancestor { animal, generation, parentage: :beyond_depth }
  }

  answer = answers.get(animal) else return Ancestor { animal, generation, parentage: :unanswered }
  Ancestor { animal, generation, parentage: :answered(answer) }
}

type Chart { ancestors: List<Ancestor> = [], listed: Set<Animal> = Set() }

fn Chart.add(edit self, take ancestor: Ancestor) {
  if @listed.has(ancestor.animal) { return }
  _ = @listed.add(ancestor.animal)
  @ancestors.push(ancestor)
}
