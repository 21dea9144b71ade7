// Says which rows a cow could end up with, and the vacancies that she'd leave. Only claims use
// this, so it shares no function with the code that it checks.
part of vacancies

pub spec fn Vacancies.of_bull(self, position: Int) -> Size? {
  if 0 <= position < @by_bull.size { @by_bull[position] } else { none }
}

// She can pass over any undecided row, but one that's within only if its bull is full. The row past
// her last stands for no bull.
pub spec fn Vacancies.allow(self, trials: [Trial], row: Int) -> Bool {
  0 <= row <= trials.size
    and (if row < trials.size {
      trials[row].standing is :undecided | :within and @of_bull(trials[row].position) != 0
    })
    and every passed in 0..row {
      if trials[passed].standing is :within { @of_bull(trials[passed].position) == 0 }
    }
}

pub spec fn Vacancies.after(self, trials: [Trial], row: Int) -> Vacancies {
  trial = trials.get(row) else return self
  count = @of_bull(trial.position) else return self
  Vacancies { by_bull: @by_bull.with_item_at(trial.position, max(count - 1, 0)) }
}
