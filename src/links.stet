// Numbers a pedigree's animals, so that each id is looked up once. A plan has thousands of
// pedigrees, and would otherwise spend most of its time copying and hashing ids.
import ./animals { Animal }
import ./pedigree { Ancestor, Mating }
import ./pedigree_rules { has_no_repeats }

// An animal's node is its position among the ancestors.
pub data ParentNodes { sire: Size?, dam: Size? }

// `sire` and `dam` are the planned mates' nodes, and `parents` has each node's own.
pub data Links { sire: Size, dam: Size, parents: List<ParentNodes> }

pub fn Links.new(mating: Mating, ancestors: [Ancestor]) -> Links {
  claim result.are_of(mating, ancestors)

  var nodes = Map<read Animal, Size>()
  nodes.reserve(ancestors.size)
  for node, ancestor in ancestors {
    invariant every done in 0..node {
      nodes.get(ancestors[done].animal) is some(found) and found == done
    }

    invariant every animal, done in nodes { is_node_of(done, animal, ancestors) }

    if nodes.put(ancestor.animal, node) is not none { panic("a pedigree has each animal once") }
  }

  var parents = List<ParentNodes>()
  for node, child in ancestors {
    invariant parents.size == node
      and every done, found in parents { found.are_of(ancestors[done], ancestors) }

    var found = ParentNodes { sire: none, dam: none }
    if child.parentage is :answered(:recorded(recorded)) {
      if recorded.sire is some(sire) { found.sire = nodes[sire] }
      if recorded.dam is some(dam) { found.dam = nodes[dam] }
    }

    parents.push(found)
  }

  Links { sire: nodes[mating.sire], dam: nodes[mating.dam], parents }
}

pub spec fn Links.are_of(self, mating: Mating, ancestors: [Ancestor]) -> Bool {
  has_no_repeats(ancestors)
    and is_node_of(@sire, mating.sire, ancestors)
    and is_node_of(@dam, mating.dam, ancestors)
    and @parents.size == ancestors.size
    and every node, child in ancestors { @parents[node].are_of(child, ancestors) }
}

pub spec fn ParentNodes.are_of(self, child: Ancestor, ancestors: [Ancestor]) -> Bool {
  :answered(:recorded(recorded)) = child.parentage else return @sire is none and @dam is none
  is_node_of(@sire, recorded.sire, ancestors) and is_node_of(@dam, recorded.dam, ancestors)
}

// An unknown parent has no node.
spec fn is_node_of(node: Size?, animal: Animal?, ancestors: [Ancestor]) -> Bool {
  at = node else return animal is none
  at < ancestors.size and animal == ancestors[at].animal
}
