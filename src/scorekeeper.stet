// Saves each run of rush hour as it ends, and gives the game the table to show.
import ./best_runs { Run, Standings }
import ./game { Game }
import ./score_file

// Call this after every event, and before the screen is drawn. `file` is none if there's no home
// folder and none was named.
pub fn keep_up(file: Path?, edit state: Game) {
  // Only a run that has ended is saved, only once, and as it was played.
  claim before score_file.save(_, pace, run) {
    old state.race is some(race)
      and race.left <= 0s
      and old state.standings is none
      and pace == (old state).change_interval.seconds()
      and run.points == (old state).score()
      and run.baskets == (old state).baskets()
      and run.stars == (old state).stars()
      and run.shop == old state.seed
  }

  claim score_file.save.calls.size <= 1
  claim if score_file.save called { state.standings is not none }
  claim never uses files except [files.read, score_file.save]

  if state.needs_standings() { state.set_standings(standings_for(file, state)) }
}

fn standings_for(file: Path?, state: Game) -> Standings {
  path = file
    else return Standings { problem: "there's no home folder, so name a file with --scores" }

  pace = state.change_interval.seconds()
  if state.phase is :welcome { return look_ahead(path, pace) }
  if state.score() == 0 { return look_up(path, pace) }

  run = Run {
    points: state.score(),
    baskets: state.baskets(),
    stars: state.stars(),
    shop: state.seed,
  }

  saved = score_file.save(path, pace, run) catch e {
    // A file that can't be saved may still have a table to show.
    return Standings { ..look_up(path, pace), problem: explain(e.message(), path) }
  }

  Standings { best: saved.best, place: saved.place }
}

fn look_up(path: Path, pace: Int) -> Standings {
  best = score_file.load(path, pace) catch e {
    return Standings { problem: explain(e.message(), path) }
  }

  Standings { best }
}

// Before a run, finds the table, and any reason that's already plain why it won't be saved.
fn look_ahead(path: Path, pace: Int) -> Standings {
  var standings = Standings {}
  {
    standings.best = score_file.load(path, pace)
    score_file.check_folder(path)
  } catch e {
    standings.problem = explain(e.warning(), path)
  }

  standings
}

// The reason comes first, since a long path is cut short.
fn explain(reason: Str, path: Path) -> Text { "{reason} ({path.display()})" }
