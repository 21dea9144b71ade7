// Counts what's left of each bull's quota. A vacancy is one more cow that he may have.
import ./plan { Plan }
import ./trial { Trial }

part vacancy_rules

// Each bull's count is at his position in the plan. It's none if he has no quota.
pub data Vacancies { by_bull: List<Size?> }

pub fn Vacancies.new(herd: Plan) -> Vacancies {
  Vacancies { by_bull: herd.bulls.map(bull => herd.quotas.get(bull).map(quota => Size(quota))) }
}

pub fn Vacancies.has_one_for(self, trial: Trial) -> Bool { @by_bull[trial.position] != 0 }

// Returns a cow's first row that's within, passing over full bulls. The row past her last stands
// for no bull.
pub fn Vacancies.first_usable_row(self, trials: [Trial]) -> Int {
  claim @allow(trials, result)

  trials.find_where(trial => trial.standing is :within and @has_one_for(trial)) else trials.size
}

// Fills the vacancy that a cow with these rows takes, if she takes one.
pub fn Vacancies.fill(edit self, trials: [Trial]) {
  claim self == (old self).after(trials, (old self).first_usable_row(trials))

  trial = trials.get(@first_usable_row(trials)) else return
  if @by_bull[trial.position] is some(count) { @by_bull[trial.position] = count - 1 }
}
