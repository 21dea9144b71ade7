import random
import ./herds { id, random_herd }

test "each record goes in the book of the animal's own registry" {
  books = parse("# animal sire dam\nCA:Maple US:Chief ?  # imported\n\nUS:Chief\t? ?\r\n")
  expect books.keys() == ["CA", "US"]
  expect books["CA"]
    == Map.of_pairs([(id("CA:Maple"), Parents { sire: id("US:Chief"), dam: none })])
  expect books["US"] == Map.of_pairs([(id("US:Chief"), Parents { sire: none, dam: none })])
}

fn written(parent: Animal?) -> Text {
  if parent is some(animal) { "{animal}" } else { "?" }
}

test "the books hold just the file's records" (seed: u32) {
  text = random_herd(seed, 300, has_loops: true)
  var records = List<Text>()
  for _, book in parse(text) {
    for animal, parents in book {
      records.push("{animal} {written(parents.sire)} {written(parents.dam)}")
    }
  }

  expect records.sorted().join("\n") == text.lines().sorted().join("\n")
}

test "a byte-order mark isn't part of the first registry's code" {
  expect parse("\u{feff}CA:Maple ? ?").keys() == ["CA"]
}

fn refusal(text: Str) -> Text? {
  _ = parse(text) catch invalid { return invalid.message }
  none
}

test refusal {
  ""                      => none
  "CA:a ?"                => "line 1: expected an animal, its sire and its dam, with ? for an unknown parent"
  "CA:a ? ? ?"            => "line 1: expected an animal, its sire and its dam, with ? for an unknown parent"
  "? ? ?"                 => "line 1: ? isn't an id such as CA:Maple"
  "\nCA:a Chief ?"        => "line 2: Chief isn't an id such as CA:Maple"
  "CA:a ? ?\nCA:a US:b ?" => "line 2: CA:a is recorded twice"
}

test "a mark that stands for a missing name or registry is never an animal" {
  mark = each(`?-._*/!"$%&'()+,;<=>@[\]^{|}~–—…？`.char_list())
  gap = "{mark}".repeat(each(1..=3))
  word = each("US:{gap}", "{gap}:Chief", "{gap}:{gap}")
  for line in ["{word} ? ?", "CA:a {word} ?", "CA:a ? {word}"] {
    expect refusal(line) == "line 1: {word} isn't an id such as CA:Maple"
  }
}

test "a comment in a file with CR line endings doesn't swallow the records after it" {
  expect parse("# animal sire dam\rUS:Chief ? ?\r").keys() == ["US"]
}

test "no mixture of line endings, comments and joined files changes the books" (seed: u32) {
  text = random_herd(seed, 30)
  var rng = random.stream(seed, 1), mixed = "", line_count = 0
  for record in text.lines() {
    for line in ["# a heading", record] {
      if rng.chance(0.2) { mixed.add("\u{feff}") }
      mixed.add(line)
      if rng.chance(0.5) { mixed.add(" # a remark") }
      mixed.add(["\n", "\r\n", "\r"][rng.below(3)])
      line_count += 1
    }
  }

  expect refusal(mixed) is none and parse(mixed) == parse(text)
  expect refusal("{mixed}CA:bull ? ?") == "line {line_count + 1}: CA:bull is recorded twice"
}

test "wherever a comment begins, its line is read without it or refused" (seed: u32) {
  var rng = random.stream(seed, 1)
  for record in random_herd(seed, 5).lines() {
    for end in 0..=record.size {
      comment = ["#", "#7", "#imported", "#was:Chief", "\u{200b}#US:7"][rng.below(5)]
      line = record[..end] + comment + record[end..]
      if refusal(line) is none {
        expect refusal(record[..end]) is none and parse(line) == parse(record[..end])
      }
    }
  }
}
