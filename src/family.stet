// Puts a pedigree in order of descent, and ends each branch on which an animal is its own ancestor.
import graph
import ./animals { Animal }
import ./pedigree { Ancestor, Mating }

// `parents` holds positions in the family's list of members.
pub data Member { animal: Animal, parents: List<Size> }

// Each animal's parent is the next in `line`. The last one's parent is the first, and that's the
// link that was left out.
pub data Loop { line: List<Animal> }

// `sire` and `dam` are the positions of the planned mates.
pub type Family {
  pub readonly members: List<Member>,
  pub readonly sire: Size,
  pub readonly dam: Size,
  pub readonly loops: List<Loop>,
}
  // Every member comes after its parents, so none is its own ancestor.
  claim every position, member in @members {
    every parent in member.parents { parent < position }
  }

pub fn Family.new(mating: Mating, ancestors: [Ancestor]) -> Family {
  var nodes = Map<Animal, Int>()
  for node, ancestor in ancestors { nodes[ancestor.animal] = node }
  links = graph.Graph.of_lists(ancestors.map(child => child.parents().map(parent => nodes[parent])))
  sire = nodes[mating.sire]
  dam = nodes[mating.dam]

  // A depth-first search finishes a parent before its child, unless the parent is already on the
  // line that's being followed.
  // allow(slow-guard): it checks only the two starts.
  order = links.postorder([sire, dam])
  var positions = List<Size>.filled(ancestors.size, 0)
  for position, node in order { positions[node] = position }

  var members = List<Member>(), loops = List<Loop>()
  for child in order {
    var parents = List<Size>()
    for parent in links.successors(child) {
      if positions[parent] < members.size {
        parents.push(positions[parent])
      } else {
        line = line_between(links, parent, child)
        loops.push(Loop { line: line.map(node => ancestors[node].animal) })
      }
    }

    members.push(Member { animal: ancestors[child].animal, parents })
  }

  loops.dedup()  // A record may name one animal as both parents.
  Family { members, sire: positions[sire], dam: positions[dam], loops }
}

fn line_between(links: graph.Graph, first: Size, last: Size) -> List<Int> {
  if first == last { return [first] }  // `shortest_path` would go once around the loop.
  links.shortest_path(first, node => node == last) else panic("the search came along such a line")
}
