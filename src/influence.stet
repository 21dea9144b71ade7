// Finds just the registries that could change each cow's bull, so long as every way is tried.
//
// An undecided mating could change it if two outcomes that differ in that mating alone give her
// different bulls. So the ways that such outcomes lead to are linked, and followed side by side.
import graph { UnionFind }
import ./outlook { Step }
import ./trial { Trial }

// For each registry, the groups of ways that its matings link. If two ways of a group give a cow
// different bulls, so do two along the chain between them, so the pairs needn't be kept.
pub type Influence { linked: Map<Text, UnionFind> }

pub fn Influence.new() -> Influence { Influence { linked: Map() } }

// Goes on past a cow, who has these steps from each way. Returns her registries, sorted.
pub fn Influence.follow(edit self, trials: [Trial], steps: [List<Step>]) -> List<Text> {
  awaited = trials.map(trial => Set.of(trial.awaited()))
  for codes in awaited {
    for code in codes { _ = @linked.get_or_insert(code, UnionFind()) }
  }

  var hers = List<Text>()
  for code, edit groups in @linked {
    var links = Links {}
    for way, first_in_group in groups.labels(steps.size) {
      own = steps[way]
      if first_in_group != way { links.add_side_by_side(own, steps[first_in_group]) }

      // If a row that waits on this registry isn't within, she could get any later one.
      doubtful =
        own.find_where(step => step.row < trials.size and awaited[step.row].has(code)) else continue
      for later in own[doubtful + 1..] { links.add(own[doubtful], later) }
    }

    if links.changes_row { hers.push(code) }
    groups = links.groups
  }

  hers.sorted()
}

// The ways that one registry links once a cow has chosen.
type Links { groups: UnionFind = UnionFind(), changes_row: Bool = false }

fn Links.add(edit self, one: Step, other: Step) {
  _ = @groups.union(one.way, other.way)
  if one.row != other.row { @changes_row = true }
}

// Links the steps that she'd take from two ways, if her own rows turned out the same in both.
fn Links.add_side_by_side(edit self, ours: [Step], theirs: [Step]) {
  @add_partners(ours, theirs)
  @add_partners(theirs, ours)
}

// A row that she takes is within, so from the other way she passes it only if its bull is full.
fn Links.add_partners(edit self, ours: [Step], theirs: [Step]) {
  for step in ours {
    for partner in theirs[theirs.partition_point(other => other.row < step.row)..] {
      @add(step, partner)
      if partner.row == step.row { break }
    }
  }
}
