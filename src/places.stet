// Finds where each animal joins a pedigree.
import ./animals { Animal }
import ./pedigree { Ancestor, Mating }
import ./pedigree_rules { is_sire_and_dam }

pub type Role = sire | dam

// `child` is none for the planned calf.
pub data Place { role: Role, child: Animal? }

pub type Places = Map<Animal, List<Place>>

// The animals come in the pedigree's order. So do each one's children, with the calf first.
pub fn find(mating: Mating, ancestors: [Ancestor]) -> Places {
  claim are_places_in(result, mating, ancestors)

  var places: Places = Map()
  add(edit places, mating.sire, Place { role: :sire, child: none })
  add(edit places, mating.dam, Place { role: :dam, child: none })
  for at, child in ancestors {
    invariant are_places_in(places, mating, ancestors[..at])

    :answered(:recorded(parents)) = child.parentage else continue
    if parents.sire is some(sire) {
      add(edit places, sire, Place { role: :sire, child: child.animal })
    }

    if parents.dam is some(dam) {
      add(edit places, dam, Place { role: :dam, child: child.animal })
    }
  }

  places
}

fn add(edit places: Places, parent: Animal, take added: Place) {
  claim every animal: Animal {
    every place: Place {
      is_listed(places, animal, place)
        == (is_listed(old places, animal, place) or (animal == parent and place == old added))
    }
  }

  places.get_or_insert(parent, []).push(added)
}

pub fn of_both_sexes(places: Places) -> List<Animal> {
  claim every animal: Animal {
    result.has(animal) == (has_role(places, animal, :sire) and has_role(places, animal, :dam))
  }

  var animals = List<Animal>()
  for animal, listed in places {
    if listed.any(place => place.role is :sire) and listed.any(place => place.role is :dam) {
      animals.push(animal)
    }
  }

  animals
}

spec fn has_role(places: Places, animal: Animal, role: Role) -> Bool {
  places.get(animal) is some(listed) and any place in listed { place.role == role }
}

pub spec fn are_places_in(places: Places, mating: Mating, ancestors: [Ancestor]) -> Bool {
  every animal: Animal {
    every place: Place {
      is_listed(places, animal, place) == joins_at(animal, place, mating, ancestors)
    }
  }
}

spec fn is_listed(places: Places, animal: Animal, place: Place) -> Bool {
  places.get(animal) is some(listed) and listed.has(place)
}

spec fn joins_at(animal: Animal, place: Place, mating: Mating, ancestors: [Ancestor]) -> Bool {
  if place.child is none {
    return animal == if place.role is :sire { mating.sire } else { mating.dam }
  }

  any child in ancestors {
    place.child == child.animal
      and child.parentage is :answered(:recorded(parents))
      and if place.role is :sire { parents.sire == animal } else { parents.dam == animal }
  }
}

pub proof fn shows_both_sexes(places: Places, mating: Mating, ancestors: [Ancestor]) {
  require are_places_in(places, mating, ancestors)

  claim every animal: Animal {
    is_sire_and_dam(animal, ancestors, mating)
      == (has_role(places, animal, :sire) and has_role(places, animal, :dam))
  }

  prove is_listed(places, mating.sire, Place { role: :sire, child: none })
  prove is_listed(places, mating.dam, Place { role: :dam, child: none })
  prove every child in ancestors {
    if child.parentage is :answered(:recorded(parents)) and parents.sire is some(sire) {
      is_listed(places, sire, Place { role: :sire, child: child.animal })
    }
  }

  prove every child in ancestors {
    if child.parentage is :answered(:recorded(parents)) and parents.dam is some(dam) {
      is_listed(places, dam, Place { role: :dam, child: child.animal })
    }
  }
}
