// Puts a pedigree in order of descent, and ends each branch on which an animal is its own ancestor.
import graph
import ./animals { Animal }
import ./family_rules as rules
import ./pedigree { Ancestor, Mating }
import ./pedigree_rules { parents_of }

// `parents` holds positions in the family's list of members.
pub data Member { animal: Animal, parents: List<Size> }

// Each animal's parent is the next in `line`. The last one's parent is the first, and that's the
// link that was left out.
pub data Loop { line: List<Animal> }

// `sire` and `dam` are the positions of the planned mates.
pub type Family {
  pub readonly members: List<Member>,
  pub readonly sire: Size,
  pub readonly dam: Size,
  pub readonly loops: List<Loop>,
}
  // Every member comes after its parents, so none is its own ancestor.
  claim every position, member in @members {
    every parent in member.parents { parent < position }
  }
  claim every member in @members { member.parents.size <= 2 }
  claim @sire < @members.size and @dam < @members.size

// The graph's searches promise too little for this claim, so their answers are checked.
pub fn Family.new(mating: Mating, ancestors: [Ancestor]) -> Family {
  claim rules.is_family_of(result, mating, ancestors)

  var nodes = Map<Animal, Int>()
  for node, ancestor in ancestors { nodes[ancestor.animal] = node }
  links = graph.Graph.of_lists(ancestors.map(child => child.parents().map(parent => nodes[parent])))

  // A depth-first search finishes a parent before its child, unless the parent is already on the
  // line that's being followed.
  // allow(slow-guard): it checks only the two starts.
  order = links.postorder([nodes[mating.sire], nodes[mating.dam]])

  children = links.reversed()
  var roll = Roll {}, loops = List<Loop>()
  for at, node in order {
    invariant roll.members.size == at
    invariant every done in 0..at {
      order[done] < ancestors.size
        and rules.stands_for(roll.members[done], ancestors[order[done]], roll.members, loops)
    }

    invariant every found in loops {
      rules.is_loop_in(ancestors, found) and found.line.last() is some(last) and roll.has(last)
    }

    child = ancestors[node]
    var looping = child.parents().filter(parent => not roll.has(parent))
    looping.dedup()  // A record may name one animal as both parents.
    closed = looping.map(parent => loop_between(ancestors, children, nodes, child.animal, parent))

    spec earlier = roll
    spec earlier_loops = loops
    loops.extend(closed)
    roll.add(child)
    prove every parent in parents_of(child) {
      rules.is_left_out(closed, child.animal, parent) == not earlier.has(parent)
    }

    prove every parent in parents_of(child) {
      rules.is_left_out(loops, child.animal, parent) == not earlier.has(parent)
    }

    prove rules.stands_for(roll.members[at], child, roll.members, loops)
    prove every done in 0..at {
      rules.stands_for(roll.members[done], ancestors[order[done]], roll.members, loops)
    } by {
      rules.still_stands_for(
        earlier.members[done],
        ancestors[order[done]],
        earlier.members,
        earlier_loops,
        roll.members[at],
        closed,
      )
    }
  }

  if not ancestors.all(ancestor => roll.has(ancestor.animal)) {
    panic("the sire and the dam lead to every ancestor")
  }

  (sire, dam) = (roll.positions[mating.sire], roll.positions[mating.dam])
  Family { members: roll.members, sire, dam, loops }
}

// The members so far.
type Roll { members: List<Member> = [], positions: Map<Animal, Size> = Map() }
  claim every animal, position in @positions { rules.is_at(@members, position, animal) }
  claim every position, member in @members {
    @positions.get(member.animal) == position
      and member.parents.size <= 2
      and every parent in member.parents { parent < position }
  }

fn Roll.has(self, animal: Animal) -> Bool { @positions.has(animal) }

// Links the new member to those of its parents that are members already.
fn Roll.add(edit self, child: Ancestor) {
  spec earlier = old self
  claim not earlier.has(child.animal)
  claim @members.last() is some(added)
    and @members == earlier.members + [added]
    and added.animal == child.animal
    and rules.are_at(
      @members,
      added.parents,
      parents_of(child).filter(parent => earlier.has(parent)),
    )

  if @has(child.animal) { panic("the search finishes each animal once") }
  parents = child.parents().filter(parent => @has(parent)).map(parent => @positions[parent])
  @positions[child.animal] = @members.size
  @members.push(Member { animal: child.animal, parents })
}

// Returns the shortest loop that the link from `child` to `parent` closes.
fn loop_between(
  ancestors: [Ancestor],
  children: graph.Graph,
  nodes: Map<Animal, Int>,
  child: Animal,
  parent: Animal,
) -> Loop {
  claim rules.is_loop_in(ancestors, result)
  claim result.line.first() == parent and result.line.last() == child

  path = line_between(children, nodes[parent], nodes[child])
  line = path.map(node => ancestors[node].animal)
  if line.first() != parent or line.last() != child {
    panic("a path has the ends that were asked for")
  }

  for at, node in path {
    next = line.get(at + 1) else parent
    if not ancestors[node].parents().has(next) { panic("a path follows recorded links") }
  }

  Loop { line }
}

// It searches down from the ancestor, since a pedigree widens with each generation back.
fn line_between(children: graph.Graph, first: Size, last: Size) -> List<Int> {
  if first == last { return [first] }  // `shortest_path` would go once around the loop.
  path = children.shortest_path(last, node => node == first)
    else panic("the search came along such a line")
  path.reversed()
}
