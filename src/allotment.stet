// Shares out a plan's bulls among its cows.
import ./choice { Choice, are_trials_of, is_ranked }
import ./limit { Limit }
import ./pedigree { Answers, Generations }
import ./plan { Plan }

// The cows choose in the plan's order.
pub fn allot(herd: Plan, depth: Generations, limit: Limit, answers: Answers) -> List<Choice> {
  claim result.size == herd.cows.size and every at, made in result {
    made.cow == herd.cows[at]
      and are_trials_of(made.trials, made.cow, herd.bulls, depth, limit, answers)
      and is_ranked(made.trials)
      and made.follows_from_trials(herd.quotas, result[..at])
  }

  // No bull is given more cows than his number.
  claim every bull, quota in herd.quotas { result.count(made => made.bull == bull) <= quota }
  claim terminates

  var choices = List<Choice>(), room = copy herd.quotas
  for cow in herd.cows {
    hers = choice.choose(cow, herd.bulls, room, depth, limit, answers)
    if hers.bull is some(bull) and room.has(bull) { room[bull] -= 1 }
    choices.push(hers)
  }

  choices
}
