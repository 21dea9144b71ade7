import ./herds { answers_without, id }
import ./limit { usual_limit }
import ./plan

// With CA:cow, US:half has 1/8, US:cousin and US:mute have 1/16, and the rest have 0.
const herd = """
  CA:cow CA:sire CA:dam
  CA:sire CA:a CA:b
  CA:dam CA:c CA:d
  US:half CA:sire NL:e
  US:cousin US:uncle US:f
  US:mute US:uncle NL:e
  US:uncle CA:a CA:b
  US:f US:g US:h
  US:stranger US:i US:f
  US:other US:i US:f
  US:i US:j US:k
  US:import NL:l DE:m
  US:stray ? FR:n
  US:typo US:x FR:n
  """

// Only Canada and the US have answered. `cousin=2` is a bull with two vacancies.
fn chosen_from(names: Str) -> Text {
  answers = answers_without(["NL", "DE", "FR"], herd)
  listed = plan.parse(
    names.words().map(name => "bull US:{name.replace("=", " ")}\n").join("") + "cow CA:cow"
  )
  choice = choose(id("CA:cow"), listed, Vacancies(listed), 3, usual_limit, answers)
  order = choice.trials.map(trial => trial.bull.name).join(" ")
  "{order}: {choice.bull?.name else "none"} [{choice.waiting_on.join(" ")}]"
}

test chosen_from {
  "half cousin stranger"   => "stranger cousin half: stranger []"
  "stranger other"         => "stranger other: stranger []"
  "other stranger"         => "other stranger: other []"
  "half stray typo cousin" => "stray typo cousin half: cousin []"
  "half stray typo"        => "stray typo half: none []"
  "cousin mute"            => "cousin mute: cousin []"
  "mute cousin"            => "mute cousin: cousin [NL]"
  "mute stranger import"   => "stranger import mute: stranger []"
  "mute stray import"      => "stray import mute: none [DE NL]"
  "stranger=1 cousin"      => "stranger cousin: stranger []"
  "stranger=0 cousin"      => "stranger cousin: cousin []"
  "stranger=0 half"        => "stranger half: none []"
  "mute=0 cousin"          => "mute cousin: cousin []"
  "cousin=0 mute=1"        => "cousin mute: none [NL]"
}
