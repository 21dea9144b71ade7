// Follows every way that late replies could make a plan's cows use up its bulls' quotas.
import ./courses
import ./plan { Plan }
import ./trial { Trial }
import ./vacancies { Vacancies }

// How many more cows a bull may have. The two are equal until tallies are merged.
data Room { least: Size, most: Size }

// One way that the cows so far could have chosen. It has each bull's room at his position, or none
// if he has no quota.
type Tally = List<Room?>

// A row that a cow could end up with, and the position of the way that she then leaves.
pub data Step { row: Int, way: Size }

// How the outlook got past a cow. `exact` has her steps from each way before her, in the order of
// her rows. It's `merged` for the first cow whose ways were merged, and for all those below her.
pub type Advance = exact(List<List<Step>>) | merged

// The ways can multiply with each cow. If she has more than `max_ways` to try, they're merged into
// a tally that allows for them all, and perhaps for some that can't happen.
pub type Outlook { tallies: List<Tally>, max_ways: Int, is_merged: Bool = false }
  claim every one in @tallies {
    every other in @tallies { have_same_quotas(one, other) }
  }

spec fn have_same_quotas(one: Tally, other: Tally) -> Bool {
  one.size == other.size
    and every position in 0..one.size { (one[position] is none) == (other[position] is none) }
}

pub spec fn Outlook.covers(self, actual: Vacancies) -> Bool {
  any tally in @tallies { fits(actual, tally) }
}

spec fn fits(actual: Vacancies, tally: Tally) -> Bool {
  tally.size == actual.by_bull.size
    and every position in 0..tally.size { is_in(actual.by_bull[position], tally[position]) }
}

spec fn is_in(places: Size?, room: Room?) -> Bool {
  range = room else return places is none
  places is some(count) and range.least <= count <= range.most
}

pub fn Outlook.new(herd: Plan, max_ways: Int) -> Outlook {
  claim result.covers(courses.at_first(herd))

  start =
    herd.bulls.map(bull => herd.quotas.get(bull).map(quota => Room { least: quota, most: quota }))
  Outlook { tallies: [start], max_ways }
}

pub fn Outlook.may_be_full(self, position: Size) -> Bool {
  claim every actual: Vacancies {
    if @covers(actual) and actual.of_bull(position) == 0 { result }
  }

  @tallies.any(tally => tally[position]?.least == 0)
}

// The rows that the next cow could end up with. The one past her last stands for no bull.
pub fn Outlook.possible_rows(self, trials: [Trial]) -> List<Int> {
  claim every actual: Vacancies {
    every row in 0..=trials.size {
      if @covers(actual) and actual.allow(trials, row) { result.has(row) }
    }
  }

  Set.of(@tallies.flat_map(tally => rows_from(tally, trials))).keys()
}

// Goes on past the next cow.
pub fn Outlook.advance(edit self, trials: [Trial]) -> Advance {
  claim every actual: Vacancies {
    every row in 0..=trials.size {
      if (old self).covers(actual) and actual.allow(trials, row) {
        @covers(actual.after(trials, row))
      }
    }
  }

  if @tallies.sum(tally => rows_from(tally, trials).size) > @max_ways {
    @tallies = [after_any_row(merge(@tallies), trials)]
    @is_merged = true
    return :merged
  }

  var ways = Set<Tally>(), steps = List<List<Step>>()
  for at, tally in @tallies {
    invariant every way in ways { have_same_quotas(way, @tallies[0]) }
    invariant every done in @tallies[..at] { go_on_from(ways, done, trials) }

    steps.push(add_ways(edit ways, tally, trials))
  }

  @tallies = ways.into_list()
  if @is_merged { :merged } else { :exact(steps) }
}

// Whichever row she ends up with from this tally, one of the ways allows for what she leaves.
spec fn go_on_from(ways: Set<Tally>, tally: Tally, trials: [Trial]) -> Bool {
  every actual: Vacancies {
    every row in 0..=trials.size {
      if fits(actual, tally) and actual.allow(trials, row) {
        any way in ways { fits(actual.after(trials, row), way) }
      }
    }
  }
}

fn add_ways(edit ways: Set<Tally>, tally: Tally, trials: [Trial]) -> List<Step> {
  claim go_on_from(ways, tally, trials) and every way in old ways { ways.has(way) }
  claim every way in ways { (old ways).has(way) or have_same_quotas(way, tally) }

  rows = rows_from(tally, trials)
  var steps = List<Step>()
  for at, row in rows {
    invariant every actual: Vacancies {
      every done in rows[..at] {
        if fits(actual, tally) and actual.allow(trials, done) {
          any way in ways { fits(actual.after(trials, done), way) }
        }
      }
    }

    next = after_row(tally, trials, row)
    way = if ways.add(next) {
      ways.size - 1
    } else {
      ways.position(next) else panic("it was there")
    }

    steps.push(Step { row, way })
  }

  steps
}

// A late reply can make an undecided row within, move it down or rule it out, but never move it up.
fn rows_from(tally: Tally, trials: [Trial]) -> List<Int> {
  claim every actual: Vacancies {
    every row in 0..=trials.size {
      if fits(actual, tally) and actual.allow(trials, row) { result.has(row) and result[0] <= row }
    }
  }

  var rows = List<Int>()
  for row, trial in trials {
    room = tally[trial.position]
    if trial.standing is :undecided | :within and room?.most != 0 { rows.push(row) }
    if trial.standing is :within and room?.least != 0 { return rows }
  }

  rows + [trials.size]
}

fn after_row(tally: Tally, trials: [Trial], row: Int) -> Tally {
  claim have_same_quotas(result, tally)
  claim every actual: Vacancies {
    if fits(actual, tally) and actual.allow(trials, row) { fits(actual.after(trials, row), result) }
  }

  var next = copy tally

  // She only passes over a row that's within if its bull is full.
  for trial in trials[..row] {
    invariant every actual: Vacancies {
      if fits(actual, tally) and actual.allow(trials, row) { fits(actual, next) }
    }

    if trial.standing is :within and tally[trial.position] is not none {
      next[trial.position] = Room { least: 0, most: 0 }
    }
  }

  if trials.get(row) is some(trial) and tally[trial.position] is some(room) {
    next[trial.position] = Room { least: one_fewer(room.least), most: one_fewer(room.most) }
  }

  next
}

fn after_any_row(tally: Tally, trials: [Trial]) -> Tally {
  claim have_same_quotas(result, tally)
  claim every actual: Vacancies {
    every taken in 0..=trials.size {
      if fits(actual, tally) and actual.allow(trials, taken) {
        fits(actual.after(trials, taken), result)
      }
    }
  }

  var next = copy tally
  rows = rows_from(tally, trials)
  for at, row in rows {
    invariant have_same_quotas(next, tally)
    invariant every actual: Vacancies {
      every taken in 0..=trials.size {
        if fits(actual, tally) and actual.allow(trials, taken) {
          every position in 0..next.size {
            is_in(actual.after(trials, taken).of_bull(position), next[position])
              or (trials.get(taken)?.position == position and not rows[..at].has(taken))
          }
        }
      }
    }

    trial = trials.get(row) else continue
    room = tally[trial.position] else continue

    // If her first row is within, she's sure to use a place there if it has one.
    is_sure = row == rows[0] and trial.standing is :within
    most = if is_sure { one_fewer(room.most) } else { room.most }
    next[trial.position] = Room { least: one_fewer(room.least), most }
  }

  next
}

// A bull who's full stays full.
fn one_fewer(places: Size) -> Size { max(places - 1, 0) }

fn merge(tallies: [Tally]) -> Tally {
  proved require every one in tallies { have_same_quotas(one, tallies[0]) }
  claim every actual: Vacancies {
    every one in tallies {
      if fits(actual, one) { fits(actual, result) }
    }
  }

  var merged = copy tallies[0]
  for tally in tallies {
    invariant have_same_quotas(merged, tallies[0])

    merged = List.filled_by(merged.size, position => either(merged[position], tally[position]))
  }

  merged
}

fn either(one: Room?, other: Room?) -> Room? {
  (a, b) = (try one, try other)
  Room { least: min(a.least, b.least), most: max(a.most, b.most) }
}
