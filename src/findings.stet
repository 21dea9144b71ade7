// What a gathered pedigree shows, and how far it can be trusted.
import ./animals { Animal }
import ./family { Family, Loop }
import ./family_rules { is_family_of, is_loop_in }
import ./genetics { kinship, one }
import ./inbreeding { Inbreeding }
import ./links { Links }
import ./pedigree { Ancestor, Mating }
import ./pedigree_rules { has_no_record, is_sire_and_dam }
import ./places { Places, are_places_in }
import ./record_errors { RecordError, are_errors_of }

// `places` has just the animals whose places a report gives.
pub data Findings {
  mating: Mating,
  ancestors: List<Ancestor>,
  places: Places,
  inbreeding: Inbreeding,
  errors: List<RecordError>,
}

// Listing the shared ancestors is most of the work, and a plan doesn't show them.
pub fn Findings.new(
  take mating: Mating,
  take ancestors: List<Ancestor>,
  lists_shared: Bool = true,
) -> Findings {
  spec whole = Family(old mating, old ancestors)
  claim result.mating == mating and result.ancestors == ancestors
  claim are_places_in(result.places, mating, ancestors)
  claim every ancestor in ancestors {
    if ancestor.parentage is :unanswered { result.places.has(ancestor.animal) }
  }

  claim every error in result.errors {
    if error is :no_record(animal) | :both_sexes(animal) { result.places.has(animal) }
  }

  claim if inbreeding.calculate(whole) returns full { result.inbreeding.fraction == full.fraction }
  claim if lists_shared { result.inbreeding == inbreeding.calculate(whole) }

  // Each link that's left out of the fraction is an error, and no other link is.
  claim every found: Loop {
    result.errors.has(:own_ancestor(found)) == whole.loops.has(found)
  }

  claim every found: Loop {
    if result.errors.has(:own_ancestor(found)) { is_loop_in(ancestors, found) }
  }

  claim every animal: Animal {
    result.errors.has(:no_record(animal)) == has_no_record(animal, ancestors)
  }

  claim every animal: Animal {
    result.errors.has(:both_sexes(animal)) == is_sire_and_dam(animal, ancestors, mating)
  }

  claim result.has_family()
  claim terminates

  all_links = Links(mating, ancestors)
  family = Family.from_links(all_links, mating, ancestors)
  errors = record_errors.find(all_links, family.loops, mating, ancestors)
  all_places = places.find(animals_to_place(errors, ancestors), mating, ancestors)

  findings = Findings {
    mating,
    ancestors,
    places: all_places,
    inbreeding: if lists_shared {
      inbreeding.calculate(family)
    } else {
      Inbreeding { fraction: inbreeding.fraction_only(family), shared: [] }
    },
    errors,
  }

  prove findings.rests_on(family)
  findings
}

// A report says where each of these joins the pedigree. A loop's error gives its line instead.
fn animals_to_place(errors: [RecordError], ancestors: [Ancestor]) -> List<Animal> {
  var animals = List<Animal>()
  for error in errors {
    if error is :no_record(animal) | :both_sexes(animal) { animals.push(animal) }
  }

  for ancestor in ancestors {
    if ancestor.parentage is :unanswered { animals.push(ancestor.animal) }
  }

  animals
}

// This sums up those claims for lemmas, which can't suppose that `Family.new` returns.
pub spec fn Findings.has_family(self) -> Bool {
  opaque

  any family: Family { @rests_on(family) }
}

pub spec fn Findings.rests_on(self, family: Family) -> Bool {
  opaque

  is_family_of(family, @mating, @ancestors)
    and @inbreeding.fraction.is_ratio(kinship(family, family.sire, family.dam), one(family))
    and are_errors_of(@errors, family.loops, @mating, @ancestors)
}

pub table Verdict        | words: Str                 | exit_code: u8 {
  final                  | "final"                    | 0
  faulty                 | "with errors"              | 1
  provisional            | "provisional"              | 3
  provisional_and_faulty | "provisional, with errors" | 1
}

pub fn Findings.verdict(self) -> Verdict {
  claim (result is :provisional | :provisional_and_faulty)
    == any ancestor in @ancestors { ancestor.parentage is :unanswered }
  claim (result is :faulty | :provisional_and_faulty) == (@errors.size > 0)
  claim (result.exit_code == 1) == (@errors.size > 0)

  // A script that sees success never acts on a result with a silence or an error behind it.
  claim (result.exit_code == 0)
    == (@errors.size == 0 and not any ancestor in @ancestors { ancestor.parentage is :unanswered })

  is_complete = @ancestors.all(ancestor => ancestor.parentage is not :unanswered)
  verdict_for(not @errors.is_empty(), is_complete)
}

pub table verdict_for(has_errors: Bool, is_complete: Bool) -> Verdict {
  false | true  => :final
  false | false => :provisional
  true  | true  => :faulty
  true  | false => :provisional_and_faulty
}
