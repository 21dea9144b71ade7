// Finds where each animal joins a pedigree.
import ./animals { Animal }
import ./pedigree { Ancestor, Mating }

pub type Role = sire | dam

// `child` is none for the planned calf.
pub data Place { role: Role, child: Animal? }

pub type Places = Map<Animal, List<Place>>

// Finds the places of just the `wanted` animals. Each one's children come in the pedigree's order,
// with the calf first.
pub fn find(wanted: [Animal], mating: Mating, ancestors: [Ancestor]) -> Places {
  claim are_places_in(result, mating, ancestors)
  claim every animal in wanted { result.has(animal) }

  if wanted.is_empty() { return Map() }

  var places: Places = Map()
  for at, animal in wanted {
    invariant every done in wanted[..at] { places.has(done) }
    invariant every _, listed in places { listed.is_empty() }

    places[animal] = []
  }

  add(edit places, mating.sire, Place { role: :sire, child: none })
  add(edit places, mating.dam, Place { role: :dam, child: none })
  for at, child in ancestors {
    invariant are_places_in(places, mating, ancestors[..at])

    :answered(:recorded(parents)) = child.parentage else continue
    if parents.sire is some(sire) {
      add(edit places, sire, Place { role: :sire, child: child.animal })
    }

    if parents.dam is some(dam) {
      add(edit places, dam, Place { role: :dam, child: child.animal })
    }
  }

  places
}

fn add(edit places: Places, parent: Animal, take added: Place) {
  claim every animal: Animal {
    every place: Place {
      is_listed(places, animal, place)
        == (is_listed(old places, animal, place)
          or (animal == parent and places.has(animal) and place == old added))
    }
  }

  claim every animal: Animal { places.has(animal) == (old places).has(animal) }

  if edit places.get(parent) is some(listed) { listed.push(added) }
}

pub spec fn are_places_in(places: Places, mating: Mating, ancestors: [Ancestor]) -> Bool {
  every animal: Animal {
    every place: Place {
      if places.has(animal) {
        is_listed(places, animal, place) == joins_at(animal, place, mating, ancestors)
      }
    }
  }
}

spec fn is_listed(places: Places, animal: Animal, place: Place) -> Bool {
  places.get(animal) is some(listed) and listed.has(place)
}

spec fn joins_at(animal: Animal, place: Place, mating: Mating, ancestors: [Ancestor]) -> Bool {
  if place.child is none {
    return animal == if place.role is :sire { mating.sire } else { mating.dam }
  }

  any child in ancestors {
    place.child == child.animal
      and child.parentage is :answered(:recorded(parents))
      and if place.role is :sire { parents.sire == animal } else { parents.dam == animal }
  }
}
