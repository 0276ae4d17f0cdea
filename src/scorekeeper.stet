// Looks at the scores file when rush hour is chosen, and saves each run as it ends.
import ./best_runs { Outlook, Run, Standings }
import ./game { Game }
import ./score_file

const no_home = "there's no home folder, so name a file with --scores"

// Gives the game its outlook or its standings if it's waiting for them, and otherwise does nothing.
// Call this whenever the game may have changed. `file` is none if there's no home folder and none
// was named.
pub fn keep_up(file: Path?, edit state: Game) {
  // Only a run that has ended is saved, only once, and as it was played.
  claim before score_file.save(_, pace, run) {
    old state.race is some(race)
      and race.left <= 0s
      and old state.standings is none
      and pace == (old state).change_interval.seconds()
      and run.points == (old state).score()
      and run.baskets == (old state).baskets()
      and run.stars == (old state).stars()
      and run.shop == old state.seed
  }

  claim score_file.save.calls.size <= 1
  claim if score_file.save called { state.standings is not none }
  claim never uses files except [files.read, score_file.save]

  if state.needs_outlook() { state.set_outlook(preview_run(file, state)) }
  if state.needs_standings() { state.set_standings(record_run(file, state)) }
}

// Finds the score to beat, and any reason that's already plain why the run won't be saved.
fn preview_run(file: Path?, state: Game) -> Outlook {
  path = file else return Outlook { warning: no_home }
  var outlook = Outlook {}
  {
    best = score_file.load(path, state.change_interval.seconds())
    outlook.score_to_beat = best.runs.first()?.points
    score_file.check_folder(path)
  } catch e {
    outlook.warning = explain(e.warning(), path)
  }

  outlook
}

// Saves a run that has ended, unless it scored 0, and returns the table to show.
fn record_run(file: Path?, state: Game) -> Standings {
  path = file else return Standings { failure: no_home }
  pace = state.change_interval.seconds()
  if state.score() == 0 {
    best = score_file.load(path, pace) catch e {
      return Standings { failure: explain(e.message(), path) }
    }

    return Standings { best }
  }

  run = Run {
    points: state.score(),
    baskets: state.baskets(),
    stars: state.stars(),
    shop: state.seed,
  }

  saved = score_file.save(path, pace, run) catch e {
    // A file that can't be saved may still have a table to show. If it can't be read either, the
    // save's reason is the one to give.
    best = score_file.load(path, pace) catch _ { none }
    return Standings { best, failure: explain(e.message(), path) }
  }

  Standings { best: saved.best, place: saved.place }
}

// The reason comes first, since a long path is cut short.
fn explain(reason: Str, path: Path) -> Text { "{reason} ({path.display()})" }
