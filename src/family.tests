import ./herds { family_of, id, pedigree_of, random_herd }

fn Family.links(self) -> List<(Animal, Animal)> {
  @members.flat_map(child => child.parents.map(parent => (child.animal, @members[parent].animal)))
}

fn loops_in(text: Str) -> List<Text> {
  family_of(text).loops.map(found => found.line.map(animal => animal.name).join(" "))
}

test loops_in {
  "CA:bull CA:bull ?"                          => ["bull"]
  "CA:bull CA:bull CA:bull"                    => ["bull"]
  "CA:bull US:a ?\nUS:a NL:b ?\nNL:b US:a ?"   => ["a b"]
  "CA:bull ? CA:cow\nCA:cow CA:bull ?"         => ["bull cow"]
  "CA:bull US:a ?\nCA:cow US:b ?\nUS:b US:a ?" => []
}

test "only the link that closes a loop is left out" {
  expect family_of("CA:bull US:a ?\nUS:a CA:bull US:b").links()
    == [(id("US:a"), id("US:b")), (id("CA:bull"), id("US:a"))]
}

test "each recorded link is kept, or else reported as closing a real loop" (seed: u32) {
  text = random_herd(seed, 12, has_loops: true)
  (ancestors, family) = (pedigree_of(text), family_of(text))
  recorded =
    Set.of(ancestors.flat_map(child => child.parents().map(parent => (child.animal, parent))))

  var accounted = Set.of(family.links())
  for found in family.loops {
    for step in 1..found.line.size {
      expect recorded.has((found.line[step - 1], found.line[step]))
    }

    expect accounted.add((found.line[found.line.size - 1], found.line[0]))
  }

  expect accounted == recorded
  for position, member in family.members { expect member.parents.all(parent => parent < position) }
}
