// Follows every way that late replies could make a plan's cows use up its bulls' quotas.
import ./plan { Plan }
import ./trial { Trial }

// How many more cows a bull may have. The two are equal until tallies are merged.
data Room { least: Size, most: Size }

// One way that the cows so far could have chosen. It has each bull's room at his position, or none
// if he has no quota.
type Tally = List<Room?>

// The ways can multiply with each cow. If one has more than `max_ways` to try, they're merged into
// a tally that allows for them all, and perhaps for some that can't happen.
pub type Outlook { tallies: List<Tally>, max_ways: Int }

pub fn Outlook.new(herd: Plan, max_ways: Int) -> Outlook {
  start =
    herd.bulls.map(bull => herd.quotas.get(bull).map(quota => Room { least: quota, most: quota }))
  Outlook { tallies: [start], max_ways }
}

pub fn Outlook.may_be_full(self, position: Size) -> Bool {
  @tallies.any(tally => tally[position]?.least == 0)
}

// The rows that the next cow could end up with. The one past her last stands for no bull.
pub fn Outlook.possible_rows(self, trials: [Trial]) -> List<Int> {
  Set.of(@tallies.flat_map(tally => rows_from(tally, trials))).keys()
}

pub fn Outlook.after(self, trials: [Trial]) -> Outlook {
  if @tallies.sum(tally => rows_from(tally, trials).size) > @max_ways {
    return Outlook { tallies: [after_any_row(merge(@tallies), trials)], max_ways: @max_ways }
  }

  ways =
    @tallies.flat_map(tally => rows_from(tally, trials).map(row => after_row(tally, trials, row)))
  Outlook { tallies: Set.of(ways).keys(), max_ways: @max_ways }
}

// A late reply can make an undecided row within, move it down or rule it out, but never move it up.
fn rows_from(tally: Tally, trials: [Trial]) -> List<Int> {
  var rows = List<Int>()
  for row, trial in trials {
    room = tally[trial.position]
    if trial.standing is :undecided | :within and room?.most != 0 { rows.push(row) }
    if trial.standing is :within and room?.least != 0 { return rows }
  }

  rows + [trials.size]
}

fn after_row(tally: Tally, trials: [Trial], row: Int) -> Tally {
  var next = copy tally

  // She only passes over a row that's within if its bull is full.
  for trial in trials[..row] {
    if trial.standing is :within { next[trial.position] = Room { least: 0, most: 0 } }
  }

  if trials.get(row) is some(trial) and tally[trial.position] is some(room) {
    next[trial.position] = Room { least: one_fewer(room.least), most: one_fewer(room.most) }
  }

  next
}

fn after_any_row(tally: Tally, trials: [Trial]) -> Tally {
  var next = copy tally
  rows = rows_from(tally, trials)
  for row in rows {
    trial = trials.get(row) else continue
    room = tally[trial.position] else continue

    // If her first row is within, she's sure to use a place there if it has one.
    is_sure = row == rows[0] and trial.standing is :within
    most = if is_sure { one_fewer(room.most) } else { room.most }
    next[trial.position] = Room { least: one_fewer(room.least), most }
  }

  next
}

// A bull who's full stays full.
fn one_fewer(places: Size) -> Size { max(places - 1, 0) }

fn merge(tallies: [Tally]) -> Tally {
  var merged = copy tallies[0]
  for tally in tallies {
    merged = List.filled_by(merged.size, position => either(merged[position], tally[position]))
  }

  merged
}

fn either(one: Room?, other: Room?) -> Room? {
  (a, b) = (try one, try other)
  Room { least: min(a.least, b.least), most: max(a.most, b.most) }
}
