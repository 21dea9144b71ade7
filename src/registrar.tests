import random
import ./animals { Answer, Parents }
import ./books
import ./herds { bull_and_cow, id, pedigree_of, random_herd }
import ./messages { Message }
import ./registry { Registry }

fn sired_by(child: Str, sire: Str, inquiry: Int = 1) -> Fragment {
  answer = Answer.recorded(Parents { sire: id(sire), dam: none })
  Fragment { inquiry, answers: Map.of_pairs([(id(child), answer)]) }
}

fn Registrar.asks(edit self) -> Text {
  @next_round(@deadline).map(question => "{question.animal.name}+{question.generations}").join(" ")
}

test "each missing animal is asked about until its own tries run out" {
  var registrar = Registrar(1, bull_and_cow(4).scope(), 2)
  expect registrar.asks() == "bull+3 cow+3"
  registrar.receive(sired_by("CA:bull", "US:a"), 50ms)
  expect registrar.deadline == 1050ms
  expect registrar.asks() == "cow+3 a+2"
  expect registrar.asks() == "a+2"
  expect registrar.asks() == "" and registrar.rounds == 3
}

test "a fragment that overtakes its link isn't asked for again" {
  var registrar = Registrar(1, bull_and_cow(4).scope(), 2)
  registrar.receive(sired_by("US:a", "NL:b"), 0s)
  registrar.receive(sired_by("CA:bull", "US:a"), 0s)
  expect registrar.asks() == "cow+3 b+1"
}

test "another inquiry's fragment is ignored" {
  var registrar = Registrar(1, bull_and_cow(4).scope(), 2)
  registrar.receive(sired_by("CA:bull", "US:a", inquiry: 2), 0s)
  expect registrar.asks() == "bull+3 cow+3"
}

// This is harsher than the command's network: a message can be held up for any number of rounds.
test "three inquiries at once each get the combined pedigree, in any order of events" (
  seed: u32,
  has_loops: Bool,
) {
  text = random_herd(seed, 16, has_loops)
  var rng = random.stream(seed, 1), in_flight = List<Message>()
  var registries =
    Map.of_pairs(books.parse(text).map((code, book) => (Text(code), Registry(code, book))))
  var registrars =
    List.filled_by(3, inquiry => Registrar(inquiry, bull_and_cow(3 + 2 * inquiry).scope(), 1000))

  loop {
    if in_flight.is_empty() or rng.chance(0.03) {
      for edit registrar in registrars {
        for question in registrar.next_round(0s) { in_flight.push(:question(question)) }
      }
    }

    if in_flight.is_empty() { break }
    message = in_flight.swap_remove(rng.below(in_flight.size))
    if rng.chance(0.1) { in_flight.push(message) }
    if rng.chance(0.1) { registries.value_at(rng.below(registries.size)).crash() }
    if rng.chance(0.3) { continue }

    match message {
      :question(question) =>
        in_flight.append(registries[question.animal.registry].receive(question).messages())
      :fragment(fragment) => registrars[fragment.inquiry].receive(fragment, 0s)
    }
  }

  for registrar in registrars {
    expect registrar.ancestors() == pedigree_of(text, registrar.scope.depth)
  }
}

test "an animal that several mates lead to is asked about once, as deep as any of them needs" {
  var registrar = Registrar(1, Scope { mates: [id("CA:x"), id("CA:y"), id("CA:z")], depth: 5 }, 2)
  expect registrar.asks() == "x+4 y+4 z+4"
  for (child, sire) in [("CA:x", "US:a"), ("US:a", "NL:b"), ("CA:y", "NL:b"), ("CA:z", "NL:b")] {
    registrar.receive(sired_by(child, sire), 0s)
  }

  expect registrar.asks() == "b+3"
  expect registrar.asks() == "b+3"
  expect registrar.asks() == ""
}
