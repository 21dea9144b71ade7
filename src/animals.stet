// How animals are named, and what a herd book says about one.
import unicode

// An animal's id names the registry that keeps its record, as in CA:Maple.
pub data Animal { registry: Text, name: Text }

pub Animal is Ordered

pub Animal is Shown {
  fn text(self) -> Text { "{@registry}:{@name}" }
}

pub Animal is FromText {
  misfit = "must be REGISTRY:NAME, as in CA:Maple"

  fn read(text: Str) -> Animal? {
    if text.chars.any(c => c.is_space() or c.is_unsafe_to_print()) { return none }

    // A comment that touched an id would otherwise make it another animal's.
    if text.has('#') { return none }

    id = standard_spelling(text)
    (registry, some(name)) = id.cut(':') else return none
    if not is_name(registry) or not is_name(name) { return none }
    Animal { registry, name }
  }
}

// If US:? were an id, all the unknown parents written that way would be one shared ancestor.
fn is_name(text: Str) -> Bool {
  text.chars.any(c => unicode.is_letter(c) or unicode.is_digit(c))
}

// Ids and registries' codes are kept in this form, so that one can't differ from another just by an
// invisible character, or by how an accent was encoded.
pub fn standard_spelling(text: Str) -> Text {
  if text.bytes.is_ascii() { return text }
  unicode.nfc(Text.from_chars(text.char_list().filter(c => not unicode.is_default_ignorable(c))))
}

// A parent is none if the herd book says that it's unknown.
pub data Parents { sire: Animal?, dam: Animal? }

// Returns the parents that are known, with the sire first.
pub fn Parents.known(self) -> List<Animal> {
  claim every animal: Animal { result.has(animal) == (@sire == animal or @dam == animal) }

  var known = List<Animal>()
  if @sire is some(sire) { known.push(sire) }
  if @dam is some(dam) { known.push(dam) }
  known
}

// What a registry says about one of its animals. Silence is the lack of an Answer.
pub type Answer = recorded(Parents) | no_record

test "an id is a registry and a name" {
  expect Animal.read("CH:Blüemli") == Animal { registry: "CH", name: "Blüemli" }
  expect Animal.read(each("CA:\u{200b}", "\u{feff}:Maple", "CA:Map\u{202e}le")) is none
  expect Animal.read(each("", "Maple", "CA:", ":Maple", "CA:Red Maple", "CA:\u{1b}")) is none
}
