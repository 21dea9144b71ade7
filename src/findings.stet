// What a gathered pedigree shows, and how far it can be trusted.
import ./animals { Animal }
import ./family { Family, Loop }
import ./family_rules { is_family_of, is_loop_in }
import ./links { Links }
import ./pedigree { Ancestor, Mating }
import ./places { Places, are_places_in }
import ./record_errors { RecordError, are_errors_of }

// `places` has just the animals whose places a report gives. The inbreeding is worked out from
// `family`, by `inbreeding.calculate` for a single mating and `inbreeding.fraction_only` for a
// plan.
pub data Findings {
  mating: Mating,
  ancestors: List<Ancestor>,
  family: Family,
  errors: List<RecordError>,
  places: Places,
}

pub fn Findings.new(take mating: Mating, take ancestors: List<Ancestor>) -> Findings {
  claim result.mating == mating and result.ancestors == ancestors
  claim are_places_in(result.places, mating, ancestors)
  claim every ancestor in ancestors {
    if ancestor.parentage is :unanswered { result.places.has(ancestor.animal) }
  }

  claim every error in result.errors {
    if error is :no_record(animal) | :both_sexes(animal) { result.places.has(animal) }
  }

  // Each link that's left out of the family is an error, and no other link is.
  claim is_family_of(result.family, mating, ancestors)
  claim are_errors_of(result.errors, result.family.loops, mating, ancestors)
  claim every found: Loop {
    if result.errors.has(:own_ancestor(found)) { is_loop_in(ancestors, found) }
  }

  claim terminates

  all_links = Links(mating, ancestors)
  family = Family(all_links, mating, ancestors)
  errors = record_errors.find(all_links, family.loops, mating, ancestors)
  all_places = places.find(animals_to_place(errors, ancestors), mating, ancestors)
  Findings { mating, ancestors, family, errors, places: all_places }
}

// A report says where each of these joins the pedigree. A loop's error gives its line instead.
fn animals_to_place(errors: [RecordError], ancestors: [Ancestor]) -> List<Animal> {
  claim every error in errors {
    if error is :no_record(animal) | :both_sexes(animal) { result.has(animal) }
  }

  claim every ancestor in ancestors {
    if ancestor.parentage is :unanswered { result.has(ancestor.animal) }
  }

  var animals = List<Animal>()
  for error in errors {
    if error is :no_record(animal) | :both_sexes(animal) { animals.push(animal) }
  }

  for ancestor in ancestors {
    if ancestor.parentage is :unanswered { animals.push(ancestor.animal) }
  }

  animals
}

pub table Verdict        | words: Str                 | exit_code: u8 {
  final                  | "final"                    | 0
  faulty                 | "with errors"              | 1
  provisional            | "provisional"              | 3
  provisional_and_faulty | "provisional, with errors" | 1
}

pub fn Findings.verdict(self) -> Verdict {
  claim (result is :provisional | :provisional_and_faulty)
    == any ancestor in @ancestors { ancestor.parentage is :unanswered }
  claim (result is :faulty | :provisional_and_faulty) == (@errors.size > 0)
  claim (result.exit_code == 1) == (@errors.size > 0)

  // A script that sees success never acts on a result with a silence or an error behind it.
  claim (result.exit_code == 0)
    == (@errors.size == 0 and not any ancestor in @ancestors { ancestor.parentage is :unanswered })

  is_complete = @ancestors.all(ancestor => ancestor.parentage is not :unanswered)
  verdict_for(not @errors.is_empty(), is_complete)
}

pub table verdict_for(has_errors: Bool, is_complete: Bool) -> Verdict {
  false | true  => :final
  false | false => :provisional
  true  | true  => :faulty
  true  | false => :provisional_and_faulty
}
