// How animals are named, and what a herd book says about one.

// An animal's id names the registry that keeps its record, as in CA:Maple.
pub data Animal { registry: Text, name: Text }

pub Animal is Ordered

pub Animal is Shown {
  fn text(self) -> Text { "{@registry}:{@name}" }
}

pub Animal is FromText {
  misfit = "must be REGISTRY:NAME, as in CA:Maple"

  fn read(text: Str) -> Animal? {
    (registry, some(name)) = text.cut(':') else return none
    if not is_word(registry) or not is_word(name) { return none }
    Animal { registry, name }
  }
}

fn is_word(text: Str) -> Bool {
  not text.is_empty() and not text.chars.any(c => c.is_space() or c.is_unsafe_to_print())
}

// A parent is none if the herd book says that it's unknown.
pub data Parents { sire: Animal?, dam: Animal? }

// Returns the parents that are known, with the sire first.
pub fn Parents.known(self) -> List<Animal> {
  claim every animal: Animal { result.has(animal) == (@sire == animal or @dam == animal) }

  var known = List<Animal>()
  if @sire is some(sire) { known.push(sire) }
  if @dam is some(dam) { known.push(dam) }
  known
}

// What a registry says about one of its animals. Silence is the lack of an Answer.
pub type Answer = recorded(Parents) | no_record

test "an id is a registry and a name" {
  expect Animal.read("CH:Blüemli") == Animal { registry: "CH", name: "Blüemli" }
  expect Animal.read(each("", "Maple", "CA:", ":Maple", "CA:Red Maple", "CA:\u{1b}")) is none
}
