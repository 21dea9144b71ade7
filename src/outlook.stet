// Follows every way that late replies could make a plan's cows use up its bulls' quotas.
import ./courses
import ./plan { Plan }
import ./trial { Trial }
import ./vacancies { Vacancies }

// How many vacancies a bull has. The two ends are equal until ways are merged.
data VacancyRange { least: Size, most: Size }

// One way that the cows so far could have chosen. It has each bull's range at his position, or none
// if he has no quota.
type Way = List<VacancyRange?>

// A row that a cow could end up with, and the position of the way that she then leaves.
pub data Step { row: Int, way: Size }

// How the outlook got past a cow. `exact` has her steps from each way before her, in the order of
// her rows. It's `merged` for the first cow whose ways were merged, and for all those below her.
pub type Advance = exact(List<List<Step>>) | merged

// The ways can multiply with each cow. If she has more than `max_ways` to try, they're merged into
// one that allows for them all, and perhaps for some that can't happen.
pub type Outlook { ways: List<Way>, max_ways: Int, is_merged: Bool = false }
  claim every one in @ways {
    every other in @ways { have_same_quotas(one, other) }
  }

spec fn have_same_quotas(one: Way, other: Way) -> Bool {
  one.size == other.size
    and every position in 0..one.size { (one[position] is none) == (other[position] is none) }
}

pub spec fn Outlook.covers(self, actual: Vacancies) -> Bool {
  any way in @ways { fits(actual, way) }
}

spec fn fits(actual: Vacancies, way: Way) -> Bool {
  way.size == actual.by_bull.size
    and every position in 0..way.size { is_in(actual.by_bull[position], way[position]) }
}

spec fn is_in(actual: Size?, allowed: VacancyRange?) -> Bool {
  range = allowed else return actual is none
  actual is some(count) and range.least <= count <= range.most
}

pub fn Outlook.new(herd: Plan, max_ways: Int) -> Outlook {
  claim result.covers(courses.at_first(herd))

  start =
    Vacancies(herd).by_bull.map(his => his.map(count => VacancyRange { least: count, most: count }))
  Outlook { ways: [start], max_ways }
}

pub fn Outlook.may_be_full(self, position: Size) -> Bool {
  claim every actual: Vacancies {
    if @covers(actual) and actual.of_bull(position) == 0 { result }
  }

  @ways.any(way => way[position]?.least == 0)
}

// The rows that the next cow could end up with. The one past her last stands for no bull.
pub fn Outlook.possible_rows(self, trials: [Trial]) -> List<Int> {
  claim every actual: Vacancies {
    every row in 0..=trials.size {
      if @covers(actual) and actual.allow(trials, row) { result.has(row) }
    }
  }

  Set.of(@ways.flat_map(way => rows_from(way, trials))).keys()
}

// Goes on past the next cow.
pub fn Outlook.advance(edit self, trials: [Trial]) -> Advance {
  claim every actual: Vacancies {
    every row in 0..=trials.size {
      if (old self).covers(actual) and actual.allow(trials, row) {
        @covers(actual.after(trials, row))
      }
    }
  }

  if @ways.sum(way => rows_from(way, trials).size) > @max_ways {
    @ways = [after_any_row(merge(@ways), trials)]
    @is_merged = true
    return :merged
  }

  var next_ways = Set<Way>(), steps = List<List<Step>>()
  for at, way in @ways {
    invariant every next in next_ways { have_same_quotas(next, @ways[0]) }
    invariant every done in @ways[..at] { go_on_from(next_ways, done, trials) }

    steps.push(add_ways(edit next_ways, way, trials))
  }

  @ways = next_ways.into_list()
  if @is_merged { :merged } else { :exact(steps) }
}

// Whichever row she ends up with from this way, one of the next allows for what she leaves.
spec fn go_on_from(next_ways: Set<Way>, way: Way, trials: [Trial]) -> Bool {
  every actual: Vacancies {
    every row in 0..=trials.size {
      if fits(actual, way) and actual.allow(trials, row) {
        any next in next_ways { fits(actual.after(trials, row), next) }
      }
    }
  }
}

fn add_ways(edit next_ways: Set<Way>, way: Way, trials: [Trial]) -> List<Step> {
  claim go_on_from(next_ways, way, trials) and every kept in old next_ways { next_ways.has(kept) }
  claim every kept in next_ways { (old next_ways).has(kept) or have_same_quotas(kept, way) }

  rows = rows_from(way, trials)
  var steps = List<Step>()
  for at, row in rows {
    invariant every actual: Vacancies {
      every done in rows[..at] {
        if fits(actual, way) and actual.allow(trials, done) {
          any kept in next_ways { fits(actual.after(trials, done), kept) }
        }
      }
    }

    next = after_row(way, trials, row)
    position = if next_ways.add(next) {
      next_ways.size - 1
    } else {
      next_ways.position(next) else panic("it was there")
    }

    steps.push(Step { row, way: position })
  }

  steps
}

// A late reply can make an undecided row within, move it down or rule it out, but never move it up.
fn rows_from(way: Way, trials: [Trial]) -> List<Int> {
  claim every actual: Vacancies {
    every row in 0..=trials.size {
      if fits(actual, way) and actual.allow(trials, row) { result.has(row) and result[0] <= row }
    }
  }

  var rows = List<Int>()
  for row, trial in trials {
    range = way[trial.position]
    if trial.standing is :undecided | :within and range?.most != 0 { rows.push(row) }
    if trial.standing is :within and range?.least != 0 { return rows }
  }

  rows + [trials.size]
}

fn after_row(way: Way, trials: [Trial], row: Int) -> Way {
  claim have_same_quotas(result, way)
  claim every actual: Vacancies {
    if fits(actual, way) and actual.allow(trials, row) { fits(actual.after(trials, row), result) }
  }

  var next = copy way

  // She only passes over a row that's within if its bull is full.
  for trial in trials[..row] {
    invariant every actual: Vacancies {
      if fits(actual, way) and actual.allow(trials, row) { fits(actual, next) }
    }

    if trial.standing is :within and way[trial.position] is not none {
      next[trial.position] = VacancyRange { least: 0, most: 0 }
    }
  }

  if trials.get(row) is some(trial) and way[trial.position] is some(range) {
    next[trial.position] = VacancyRange {
      least: one_fewer(range.least),
      most: one_fewer(range.most),
    }
  }

  next
}

fn after_any_row(way: Way, trials: [Trial]) -> Way {
  claim have_same_quotas(result, way)
  claim every actual: Vacancies {
    every taken in 0..=trials.size {
      if fits(actual, way) and actual.allow(trials, taken) {
        fits(actual.after(trials, taken), result)
      }
    }
  }

  var next = copy way
  rows = rows_from(way, trials)
  for at, row in rows {
    invariant have_same_quotas(next, way)
    invariant every actual: Vacancies {
      every taken in 0..=trials.size {
        if fits(actual, way) and actual.allow(trials, taken) {
          every position in 0..next.size {
            is_in(actual.after(trials, taken).of_bull(position), next[position])
              or (trials.get(taken)?.position == position and not rows[..at].has(taken))
          }
        }
      }
    }

    trial = trials.get(row) else continue
    range = way[trial.position] else continue

    // If her first row is within, she's sure to use a place there if it has one.
    is_sure = row == rows[0] and trial.standing is :within
    most = if is_sure { one_fewer(range.most) } else { range.most }
    next[trial.position] = VacancyRange { least: one_fewer(range.least), most }
  }

  next
}

// A bull who's full stays full.
fn one_fewer(count: Size) -> Size { max(count - 1, 0) }

fn merge(ways: [Way]) -> Way {
  proved require every one in ways { have_same_quotas(one, ways[0]) }
  claim every actual: Vacancies {
    every one in ways {
      if fits(actual, one) { fits(actual, result) }
    }
  }

  var merged = copy ways[0]
  for way in ways {
    invariant have_same_quotas(merged, ways[0])

    merged = List.filled_by(merged.size, position => either(merged[position], way[position]))
  }

  merged
}

fn either(one: VacancyRange?, other: VacancyRange?) -> VacancyRange? {
  (a, b) = (try one, try other)
  VacancyRange { least: min(a.least, b.least), most: max(a.most, b.most) }
}
