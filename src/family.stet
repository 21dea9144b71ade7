// Puts a pedigree in order of descent, and ends each branch on which an animal is its own ancestor.
import graph
import ./animals { Animal }
import ./family_rules as rules
import ./links { Links, ParentNodes }
import ./pedigree { Ancestor, Mating }
import ./pedigree_rules { has_no_repeats, parents_of }

// `parents` holds positions in the family's list of members.
pub data Member { animal: Animal, parents: List<Size> }

// Each animal's parent is the next in `line`. The last one's parent is the first, and that's the
// link that was left out.
pub data Loop { line: List<Animal> }

// `sire` and `dam` are the positions of the planned mates.
pub type Family {
  pub readonly members: List<Member>,
  pub readonly sire: Size,
  pub readonly dam: Size,
  pub readonly loops: List<Loop>,
}
  // Every member comes after its parents, so none is its own ancestor.
  claim every position, member in @members {
    every parent in member.parents { parent < position }
  }
  claim every member in @members { member.parents.size <= 2 }
  claim @sire < @members.size and @dam < @members.size

// The graph's searches promise too little for this claim, so their answers are checked.
pub fn Family.new(links: Links, mating: Mating, ancestors: [Ancestor]) -> Family {
  proved require links.are_of(mating, ancestors)
  claim rules.is_family_of(result, mating, ancestors)

  ancestry = graph.Graph.of(links.parents, (edit edges, parents) => {
    if parents.sire is some(sire) { edges.add(sire) }
    if parents.dam is some(dam) { edges.add(dam) }
  })

  // A depth-first search finishes a parent before its child, unless the parent is already on the
  // line that's being followed.
  // allow(slow-guard): it checks only the two starts.
  order = ancestry.postorder([links.sire, links.dam])

  children = ancestry.reversed()
  var roll = Roll { positions: List.filled(ancestors.size, none) }, loops = List<Loop>()
  for at, node in order {
    invariant roll.members.size == at and roll.is_of(ancestors)
    invariant every done in 0..at {
      order[done] < ancestors.size
        and rules.stands_for(roll.members[done], ancestors[order[done]], roll.members, loops)
    }

    invariant every found in loops {
      rules.is_loop_in(ancestors, found) and found.line.last() is some(last) and roll.has(last)
    }

    child = ancestors[node]
    looping = roll.missing_parents(links.parents[node])
    closed = looping.map(parent => loop_between(ancestors, children, node, parent))

    spec earlier = roll
    spec earlier_loops = loops
    loops.extend(closed)
    roll.add(node, links.parents[node], ancestors)
    prove every parent in parents_of(child) {
      rules.is_left_out(closed, child.animal, parent) == not earlier.has(parent)
    }

    prove every parent in parents_of(child) {
      rules.is_left_out(loops, child.animal, parent) == not earlier.has(parent)
    }

    prove rules.stands_for(roll.members[at], child, roll.members, loops)
    prove every done in 0..at {
      rules.stands_for(roll.members[done], ancestors[order[done]], roll.members, loops)
    } by {
      rules.still_stands_for(
        earlier.members[done],
        ancestors[order[done]],
        earlier.members,
        earlier_loops,
        roll.members[at],
        closed,
      )
    }
  }

  if roll.positions.has(none) { panic("the sire and the dam lead to every ancestor") }
  (some(sire), some(dam)) = (roll.positions[links.sire], roll.positions[links.dam])
    else panic("the sire and the dam are ancestors")
  Family { members: roll.members, sire, dam, loops }
}

// The members so far, and each node's position among them.
type Roll { members: List<Member> = [], positions: List<Size?> }
  claim rules.has_each_once(@members)
  claim every position, member in @members {
    member.parents.size <= 2 and every parent in member.parents { parent < position }
  }

spec fn Roll.has(self, animal: Animal) -> Bool {
  any member in @members { member.animal == animal }
}

spec fn Roll.is_of(self, ancestors: [Ancestor]) -> Bool {
  @positions.size == ancestors.size and every node, ancestor in ancestors {
    if @positions[node] is some(position) {
      rules.is_at(@members, position, ancestor.animal)
    } else {
      not @has(ancestor.animal)
    }
  }
}

fn Roll.missing_parents(self, parents: ParentNodes) -> List<Size> {
  claim every node: Size {
    result.has(node)
      == ((parents.sire == node or parents.dam == node) and @positions.get(node) is some(none))
  }

  var missing = List<Size>()
  if parents.sire is some(sire) and @positions[sire] is none { missing.push(sire) }

  // A record may name one animal as both parents.
  if parents.dam is some(dam) and @positions[dam] is none { missing.push_unique(dam) }
  missing
}

// Links the new member to those of its parents that are members already.
fn Roll.add(edit self, node: Size, parent_nodes: ParentNodes, ancestors: [Ancestor]) {
  require node < ancestors.size
  proved require @is_of(ancestors), has_no_repeats(ancestors)
  proved require parent_nodes.are_of(ancestors[node], ancestors)
  spec earlier = old self
  spec child = ancestors[node]
  claim @is_of(ancestors) and not earlier.has(child.animal)
  claim @members.last() is some(added)
    and @members == earlier.members + [added]
    and added.animal == child.animal
    and rules.are_at(
      @members,
      added.parents,
      parents_of(child).filter(parent => earlier.has(parent)),
    )

  if @positions[node] is not none { panic("the search finishes each animal once") }
  var parents = List<Size>()
  if parent_nodes.sire is some(sire) and @positions[sire] is some(at) { parents.push(at) }
  if parent_nodes.dam is some(dam) and @positions[dam] is some(at) { parents.push(at) }
  @positions[node] = @members.size
  @members.push(Member { animal: ancestors[node].animal, parents })
}

// Returns the shortest loop that the link between these nodes closes.
fn loop_between(
  ancestors: [Ancestor],
  children: graph.Graph,
  child_node: Size,
  parent_node: Size,
) -> Loop {
  claim rules.is_loop_in(ancestors, result)
  claim result.line.first() == ancestors[parent_node].animal
    and result.line.last() == ancestors[child_node].animal

  (child, parent) = (ancestors[child_node].animal, ancestors[parent_node].animal)
  path = line_between(children, parent_node, child_node)
  line = path.map(node => ancestors[node].animal)
  if line.first() != parent or line.last() != child {
    panic("a path has the ends that were asked for")
  }

  for at, node in path {
    next = line.get(at + 1) else parent
    if not ancestors[node].parents().has(next) { panic("a path follows recorded links") }
  }

  Loop { line }
}

// It searches down from the ancestor, since a pedigree widens with each generation back.
fn line_between(children: graph.Graph, first: Size, last: Size) -> List<Int> {
  if first == last { return [first] }  // `shortest_path` would go once around the loop.
  path = children.shortest_path(last, node => node == first)
    else panic("the search came along such a line")
  path.reversed()
}
