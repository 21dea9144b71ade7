// Finds the cows whose bull a late reply could change, even if it's about another cow's mating: a
// cow above could then take a bull's last vacancy, or give it back.
//
// Three rules decide whether a cow is in doubt. Each is proved to clear her only if she's sure of
// her bull, and she's in doubt if none of them does.
// 1. The undecided cows above are too few to fill her bull (`margin.protected_cows`).
// 2. She has the same row in every way that they could choose (`Outlook.possible_rows`).
// 3. None of her possible rows is undecided, or has a bull who may be full and whose count of cows
//    is in doubt (`doubts_about`). This catches rows that only seem possible once ways are merged.
//
// The third also names her registries, but perhaps too many. `Influence` names just those that
// matter, until ways are merged. It isn't proved, and so never decides whether she's in doubt.
import ./choice { Choice }
import ./courses { Course, is_sure }
import ./influence { Influence }
import ./margin
import ./outlook { Outlook }
import ./plan { Plan }
import ./trial { Trial, each_wait_is_named }
import ./vacancies { Vacancies }

// The most ways that the command tries for one cow. README.md gives users this limit.
pub const max_ways_per_cow = 1000

// Returns the registries that each cow's bull depends on, sorted. Once a cow has more than
// `max_ways` to try, she and those below may get more.
pub fn doubts(herd: Plan, choices: [Choice], max_ways: Int) -> List<List<Text>> {
  proved require every made in choices { each_wait_is_named(made.trials) }
  claim result.size == choices.size and are_sure_without(result, herd, choices)
  claim terminates

  protected = margin.protected_cows(herd, choices)
  var outlook = Outlook(herd, max_ways), influence = Influence(), by_cow = List<List<Text>>()

  // The registries that each bull's count of cows may depend on.
  var by_bull = List.filled(herd.bulls.size, Set<Text>())
  for at, made in choices {
    invariant by_cow.size == at and are_sure_without(by_cow, herd, choices)
    invariant every one: Course {
      if one.is_possible(herd, choices) { outlook.covers(one.vacancies(herd, choices, at)) }
    }

    invariant every one: Course {
      every other: Course {
        if one.is_possible(herd, choices) and other.is_possible(herd, choices) {
          differ_only_by(
            by_bull,
            one.vacancies(herd, choices, at),
            other.vacancies(herd, choices, at),
          )
        }
      }
    }

    hers = if protected[at] { [] } else { pass_on_doubts(made.trials, outlook, edit by_bull) }
    by_cow.push(match outlook.advance(made.trials) {
      :exact(steps) => narrowed(hers, influence.follow(made.trials, steps))
      :merged => hers
    })
  }

  by_cow
}

// Returns the exact registries, once it's checked that they leave her in doubt just as the proved
// ones do.
fn narrowed(proved: [Text], take exact: List<Text>) -> List<Text> {
  if exact.is_empty() != proved.is_empty() { panic("a cow is in doubt just if a registry matters") }
  exact
}

spec fn are_sure_without(by_cow: [List<Text>], herd: Plan, choices: [Choice]) -> Bool {
  every at, hers in by_cow {
    if hers.is_empty() { is_sure(at, herd, choices) }
  }
}

// A bull with no doubts has the same vacancies either way.
spec fn differ_only_by(by_bull: [Set<Text>], one: Vacancies, other: Vacancies) -> Bool {
  by_bull.size == one.by_bull.size
    and by_bull.size == other.by_bull.size
    and every position in 0..by_bull.size {
      if by_bull[position].is_empty() { one.of_bull(position) == other.of_bull(position) }
    }
}

// A cow who could end up with several rows takes on the doubts about each, and passes them all on
// to those rows' bulls. Returns hers.
fn pass_on_doubts(trials: [Trial], outlook: Outlook, edit by_bull: [Set<Text>]) -> List<Text> {
  proved require each_wait_is_named(trials)
  claim every one: Vacancies {
    every other: Vacancies {
      every a in 0..=trials.size {
        every b in 0..=trials.size {
          if outlook.covers(one)
              and outlook.covers(other)
              and one.allow(trials, a)
              and other.allow(trials, b)
              and differ_only_by(old by_bull, one, other) {
            (a == b or not result.is_empty())
              and differ_only_by(by_bull, one.after(trials, a), other.after(trials, b))
          }
        }
      }
    }
  }

  rows = outlook.possible_rows(trials)
  if rows.size == 1 { return [] }

  candidates = rows.filter(row => row < trials.size)
  hers = doubts_about(candidates, trials, outlook, by_bull)
  for at, row in candidates {
    invariant every position in 0..by_bull.size {
      if by_bull[position].is_empty() { (old by_bull)[position].is_empty() }
    }

    invariant hers.is_empty() or every done in candidates[..at] {
      0 <= done < trials.size
        and by_bull.get(trials[done].position) is some(his)
        and not his.is_empty()
    }

    by_bull[trials[row].position].add_all(hers)
  }

  hers.keys().sorted()
}

fn doubts_about(rows: [Int], trials: [Trial], outlook: Outlook, by_bull: [Set<Text>]) -> Set<Text> {
  proved require each_wait_is_named(trials)
  claim if result.is_empty() {
    every row in rows {
      trials.get(row) is some(found) and is_beyond_doubt(found, outlook, by_bull)
    }
  }

  var registries = Set<Text>()
  for at, row in rows {
    invariant if registries.is_empty() {
      every done in rows[..at] {
        trials.get(done) is some(found) and is_beyond_doubt(found, outlook, by_bull)
      }
    }

    trial = trials[row]
    registries.extend(trial.awaited())
    if outlook.may_be_full(trial.position) { registries.add_all(by_bull[trial.position]) }
  }

  registries
}

// The row is decided, and if its bull could be full, there's no doubt about his count.
spec fn is_beyond_doubt(found: Trial, outlook: Outlook, by_bull: [Set<Text>]) -> Bool {
  found.standing is not :undecided and every actual: Vacancies {
    if outlook.covers(actual) and actual.of_bull(found.position) == 0 {
      by_bull.get(found.position) is some(his) and his.is_empty()
    }
  }
}
