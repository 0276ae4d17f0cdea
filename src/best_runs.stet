// A table of the five best runs of rush hour.
import json { Json }

pub const table_size = 5

// A run that scored 0 has no place in a table.
pub data Run { points: Int, baskets: Size, stars: Size, shop: u32 } where points > 0

// The best run comes first, and of two that tie, the earlier one does.
pub type Table { pub readonly runs: List<Run> }
  // allow(slow-guard): a file's runs are only compared if there are five or fewer.
  claim @runs.size <= 5 and every low in 0..@runs.size {
    every high in 0..low { not beats(@runs[low], @runs[high]) }
  }

pub Table is Json

// What a player is told before a run. `warning` is why it won't be saved, if that's already plain.
pub data Outlook { score_to_beat: Int? = none, warning: Text? = none }

// What a player is told after a run. `best` is none if the table couldn't be read, and `place` is
// where the run got in. `failure` says why the file couldn't be read or saved.
pub data Standings { best: Table? = none, place: Size? = none, failure: Text? = none }

pub fn Table.new() -> Table { Table { runs: [] } }

fn beats(run: Run, other: Run) -> Bool {
  claim result == outranks(run, other)

  (run.points, run.stars) > (other.points, other.stars)
}

// Adds the latest run, and returns its position if it got in. The first is 0.
pub fn Table.add(edit self, run: Run) -> Size? {
  claim is_added(old @runs, run, result, @runs)
  claim keeps_the_best(old @runs, run, @runs)

  place = @runs.find_where(earlier => beats(run, earlier)) else @runs.size
  if place >= table_size { return none }
  @runs.insert(place, run)
  @runs.truncate(table_size)
  place
}

// The rules, for claims.
spec fn outranks(run: Run, other: Run) -> Bool {
  run.points > other.points or (run.points == other.points and run.stars > other.stars)
}

// The run goes below all that it doesn't outrank and above the rest, and the first five are kept.
pub spec fn is_added(before: [Run], run: Run, place: Size?, after: [Run]) -> Bool {
  at = place
    else return after == before
      and before.size == 5
      and every other in before { not outranks(run, other) }

  at <= before.size
    and at < 5
    and (every other in 0..before.size { outranks(run, before[other]) == (other >= at) })
    and after == (before[..at] + [run] + before[at..])[..min(before.size + 1, 5)]
}

// Each earlier run is still there, in its own row or the next. Or else it was the last of five, and
// five others now rank above it: the four that already did, and a new one that outranks it.
pub spec fn keeps_the_best(before: [Run], run: Run, after: [Run]) -> Bool {
  every at in 0..before.size {
    row = if outranks(run, before[at]) { at + 1 } else { at }
    if row < 5 {
      row < after.size and after[row] == before[at]
    } else {
      at == 4 and after.size == 5 and every kept in after { not outranks(before[at], kept) }
    }
  }
}
