// Finds the errors in a pedigree's records.
import ./animals { Animal }
import ./family { Loop }
import ./links { Links }
import ./pedigree { Ancestor, Mating }
import ./pedigree_rules { has_no_record, is_dam, is_sire, is_sire_and_dam }

pub type RecordError = own_ancestor(Loop) | no_record(Animal) | both_sexes(Animal)

// Returns them in the order that a report lists them.
pub fn find(
  links: Links,
  loops: [Loop],
  mating: Mating,
  ancestors: [Ancestor],
) -> List<RecordError> {
  proved require links.are_of(mating, ancestors)
  claim are_errors_of(result, loops, mating, ancestors)

  var errors = loops.map(found => RecordError.own_ancestor(found))

  // A mistyped id would otherwise pass for an unrelated founder.
  for ancestor in ancestors {
    if ancestor.parentage is :answered(:no_record) { errors.push(:no_record(ancestor.animal)) }
  }

  errors += of_both_sexes(links, mating, ancestors).map(animal => RecordError.both_sexes(animal))
  errors
}

// There's an error for each loop, each missing record and each animal of both sexes, and no other.
pub spec fn are_errors_of(
  errors: [RecordError],
  loops: [Loop],
  mating: Mating,
  ancestors: [Ancestor],
) -> Bool {
  (every found: Loop { errors.has(:own_ancestor(found)) == loops.has(found) })
    and (every animal: Animal {
      errors.has(:no_record(animal)) == has_no_record(animal, ancestors)
    })
    and every animal: Animal {
      errors.has(:both_sexes(animal)) == is_sire_and_dam(animal, ancestors, mating)
    }
}

// Returns the animals that are both a sire and a dam, in the pedigree's order.
fn of_both_sexes(links: Links, mating: Mating, ancestors: [Ancestor]) -> List<Animal> {
  proved require links.are_of(mating, ancestors)
  claim every animal: Animal {
    result.has(animal) == is_sire_and_dam(animal, ancestors, mating)
  }

  var sires = List.filled(ancestors.size, false), dams = List.filled(ancestors.size, false)
  sires[links.sire] = true
  dams[links.dam] = true
  for child, parents in links.parents {
    invariant every node, listed in ancestors {
      sires[node] == is_sire(listed.animal, ancestors[..child], mating)
    }

    invariant every node, listed in ancestors {
      dams[node] == is_dam(listed.animal, ancestors[..child], mating)
    }

    if parents.sire is some(sire) { sires[sire] = true }
    if parents.dam is some(dam) { dams[dam] = true }
  }

  var animals = List<Animal>()
  for node, ancestor in ancestors {
    invariant every animal: Animal {
      animals.has(animal) == any done in 0..node {
        ancestors[done].animal == animal and sires[done] and dams[done]
      }
    }

    if sires[node] and dams[node] { animals.push(ancestor.animal) }
  }

  animals
}
