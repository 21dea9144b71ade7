// Shares out a plan's bulls among its cows.
import ./choice { Choice, are_left_by, are_trials_of, cows_given, is_ranked }
import ./courses { is_sure }
import ./inbreeding { fraction_only }
import ./knock_on { max_ways_per_cow }
import ./limit { Limit }
import ./pedigree { Answers, Generations, Mating }
import ./plan { Plan }
import ./standing { standing_of }
import ./trial { each_wait_is_named, findings_for }
import ./vacancies { Vacancies }

// The cows choose in the plan's order.
pub fn allot(herd: Plan, depth: Generations, limit: Limit, answers: Answers) -> List<Choice> {
  spec own = choose_in_order(herd, depth, limit, answers)

  // All that the other cows' waits can do to her is make her wait, and only if there's a quota.
  claim result.size == own.size and every at, made in result {
    made == Choice { ..own[at], waiting_on: made.waiting_on }
      and if herd.quotas.is_empty() or not own[at].waiting_on.is_empty() { made == own[at] }
  }

  // No bull is given more cows than his number.
  claim every bull, quota in herd.quotas { result.count(made => made.bull == bull) <= quota }

  // Running short of bulls never gives a cow one whose mating isn't within.
  claim every made in result {
    if made.bull is some(sire) {
      alone = findings_for(Mating { sire, dam: made.cow, depth }, answers)
      standing_of(alone, fraction_only(alone.family), limit) is :within
    }
  }

  // src/late_replies.stet goes on from this to show that a settled choice is final.
  claim herd.quotas.is_empty() or every at, made in result {
    if made.waiting_on.is_empty() { is_sure(at, herd, own) }
  }

  claim terminates

  var choices = choose_in_order(herd, depth, limit, answers)
  if herd.quotas.is_empty() { return choices }

  // A settled choice has to be final, so a cow with no row of her own to wait for still waits if
  // the cows above her could change her bull.
  doubts = knock_on.doubts(herd, choices, max_ways_per_cow)
  for at, registries in doubts {
    if choices[at].waiting_on.is_empty() { choices[at].waiting_on = registries }
  }

  choices
}

// Here each cow waits only for her own rows.
pub fn choose_in_order(
  herd: Plan,
  depth: Generations,
  limit: Limit,
  answers: Answers,
) -> List<Choice> {
  claim result.size == herd.cows.size and every at, made in result {
    made.cow == herd.cows[at]
      and are_trials_of(made.trials, made.cow, herd.bulls, depth, limit, answers)
      and is_ranked(made.trials)
      and made.follows_from_trials(herd.quotas, result[..at])
  }

  claim every made in result { each_wait_is_named(made.trials) }
  claim every bull, quota in herd.quotas { cows_given(bull, result) <= quota }

  var choices = List<Choice>(), vacancies = Vacancies(herd)
  for done, cow in herd.cows {
    invariant choices.size == done and are_left_by(vacancies, herd, choices)
    invariant every at, made in choices {
      made.cow == herd.cows[at]
        and are_trials_of(made.trials, made.cow, herd.bulls, depth, limit, answers)
        and is_ranked(made.trials)
        and made.follows_from_trials(herd.quotas, choices[..at])
    }

    hers = choice.choose(cow, herd, vacancies, depth, limit, answers)
    proof her_vacancy_is_filled(
      vacancies,
      herd,
      choices,
      hers,
      vacancies.first_usable_row(hers.trials),
    )
    vacancies.fill(hers.trials)
    choices.push(hers)
  }

  choices
}

// No bull is listed twice, so her row's position is the only one whose count of cows grows.
proof fn her_vacancy_is_filled(
  before: Vacancies,
  herd: Plan,
  above: [Choice],
  hers: Choice,
  row: Int,
) {
  require are_left_by(before, herd, above), before.allow(hers.trials, row)
  require hers.bull == hers.trials.get(row)?.bull
  require every found in hers.trials { herd.bulls.get(found.position) == found.bull }

  claim are_left_by(before.after(hers.trials, row), herd, above + [hers])
}
