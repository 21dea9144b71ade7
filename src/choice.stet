// Chooses a bull for a cow.
import ./animals { Animal }
import ./findings { Verdict }
import ./limit { Limit }
import ./pedigree { Answers, Generations, Mating }
import ./plan { Quotas }
import ./standing { is_thin }
import ./trial { Trial, findings_for }

// `trials` go from the lowest fraction up. The choice is settled if it's `waiting_on` no registry.
pub data Choice { cow: Animal, trials: List<Trial>, bull: Animal?, waiting_on: List<Text> }

// `room` is what the cows above her have left of each quota.
pub fn choose(
  cow: Animal,
  bulls: [Animal],
  room: Quotas,
  depth: Generations,
  limit: Limit,
  answers: Answers,
) -> Choice {
  claim result.cow == cow and are_trials_of(result.trials, cow, bulls, depth, limit, answers)
  claim is_ranked(result.trials) and result.follows_with(room)

  // She's never given a bull whose mating is faulty, provisional, over the limit or thin.
  claim if result.bull is some(sire) {
    alone = findings_for(Mating { sire, dam: cow, depth }, answers)
    bulls.has(sire)
      and alone.verdict() is :final
      and alone.inbreeding.fraction.is_at_most_ratio(limit.millionths, 1_000_000)
      and not is_thin(sire, alone.ancestors)
  }

  claim terminates

  var trials = List<Trial>()
  for position, sire in bulls {
    trials.push(Trial(Mating { sire, dam: cow, depth }, position, limit, answers))
  }

  rank(edit trials)
  pick(cow, trials, room)
}

// Each bull is tried with her once.
pub spec fn are_trials_of(
  trials: [Trial],
  cow: Animal,
  bulls: [Animal],
  depth: Generations,
  limit: Limit,
  answers: Answers,
) -> Bool {
  trials.size == bulls.size
    and (every position in 0..bulls.size {
      any trial in trials { trial.position == position }
    })
    and every trial in trials {
      bulls.get(trial.position) is some(sire)
        and trial.is_of(Mating { sire, dam: cow, depth }, limit, answers)
    }
}

pub spec fn is_ranked(trials: [Trial]) -> Bool {
  every j in 0..trials.size {
    every i in 0..j { trials[i].is_ahead_of(trials[j]) }
  }
}

// A sort's claims about order don't cover a comparison that allocates, so its answer is checked.
fn rank(edit trials: List<Trial>) {
  claim is_ranked(trials) and is_permutation(trials, old trials)

  trials.sort_with((a, b) => a.comes_before(b))
  for at, next in trials {
    if at > 0 and not trials[at - 1].comes_before(next) { panic("a sort puts trials in order") }
  }
}

pub spec fn cows_given(bull: Animal, choices: [Choice]) -> Int {
  choices.count(made => made.bull == bull)
}

pub spec fn is_full(bull: Animal, quotas: Quotas, above: [Choice]) -> Bool {
  quotas.get(bull) is some(quota) and cows_given(bull, above) >= quota
}

pub spec fn is_room_after(room: Quotas, quotas: Quotas, above: [Choice]) -> Bool {
  every bull: Animal {
    room.has(bull) == quotas.has(bull)
      and if room.has(bull) { room[bull] + cows_given(bull, above) == quotas[bull] }
  }
}

// Her first row that's within, passing over full bulls. If there's none, it's past her last row.
pub spec fn chosen_row(trials: [Trial], quotas: Quotas, above: [Choice]) -> Int {
  trials.find_where(trial => trial.standing is :within and not is_full(trial.bull, quotas, above))
    else trials.size
}

pub spec fn Choice.has_first_bull_left(self, quotas: Quotas, above: [Choice]) -> Bool {
  @bull == @trials.get(chosen_row(@trials, quotas, above))?.bull
}

// She has that row's bull, and waits for the undecided rows that are left before it.
pub spec fn Choice.follows_from_trials(self, quotas: Quotas, above: [Choice]) -> Bool {
  chosen = chosen_row(@trials, quotas, above)
  @has_first_bull_left(quotas, above) and every code: Text {
    @waiting_on.has(code) == any trial in @trials[..chosen] {
      not is_full(trial.bull, quotas, above) and trial.awaits(code)
    }
  }
}

spec fn Choice.follows_with(self, room: Quotas) -> Bool {
  every quotas: Quotas {
    every above: List<Choice> {
      if is_room_after(room, quotas, above) { @follows_from_trials(quotas, above) }
    }
  }
}

fn pick(cow: Animal, take trials: List<Trial>, room: Quotas) -> Choice {
  claim result.cow == cow and result.trials == trials and result.follows_with(room)

  chosen = trials.find_where(trial => trial.standing is :within and has_room(trial.bull, room))
    else trials.size

  // A late reply can only raise a fraction or bring an error, so no later bull can overtake.
  var awaited = Set<Text>()
  for row, trial in trials[..chosen] {
    invariant every code: Text {
      awaited.has(code)
        == any passed in trials[..row] { has_room(passed.bull, room) and passed.awaits(code) }
    }

    if has_room(trial.bull, room) { awaited.extend(trial.awaited()) }
  }

  Choice { cow, bull: trials.get(chosen)?.bull, waiting_on: awaited.keys().sorted(), trials }
}

fn has_room(bull: Animal, room: Quotas) -> Bool { room.get(bull) != 0 }

// An error in any mating outranks a silence in any other.
pub fn overall_verdict(choices: [Choice]) -> Verdict {
  claim result.exit_code
    == if has_code(choices, 1) { 1 } else if has_code(choices, 3) { 3 } else { 0 }

  verdicts = choices.flat_map(choice => choice.trials.map(trial => trial.verdict))
  has_errors = verdicts.any(verdict => verdict is :faulty | :provisional_and_faulty)
  findings.verdict_for(has_errors, verdicts.all(verdict => verdict is :final | :faulty))
}

spec fn has_code(choices: [Choice], exit_code: Int) -> Bool {
  any choice in choices {
    any trial in choice.trials { trial.verdict.exit_code == exit_code }
  }
}
