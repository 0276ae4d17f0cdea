// Rush hour's own rows and results: each list's target, what a receipt earned, and the best runs.
import extra/term_ui as ui
import extra/tui { Style }
import ./best_runs { Standings, table_size }
import ./clocks { whole_seconds }
import ./game { Game }
import ./rush { Lap, Race }
import ./styles { bad, bold, good, muted, plain }

pub fn target_row(race: Race) { ui.label("Target {race.target()} points", bold) }

pub fn lap_row(lap: Lap) {
  ui.row(gap: 3, () => {
    ui.label("Target {lap.target} points", bold)
    if lap.seconds < 0 {
      ui.label("Lost {-lap.seconds}s", bad)
    } else {
      ui.label("Earned {lap.seconds}s", if lap.seconds > 0 { good } else { muted })
    }

    ui.label("Clock {whole_seconds(lap.before)}s → {whole_seconds(lap.after)}s", bold)
    if lap.after <= 0s { ui.label("The run is over.", bad) }
  })
}

pub fn results(state: Game) {
  points = counted(state.score(), "point")
  baskets = counted(state.baskets(), "basket")
  stars = counted(state.stars(), "star")
  ui.column(gap: 1, () => {
    ui.panel("Rush hour is over", padding: (1, 0), () => {
      ui.label("{points}, {baskets} and {stars} in shop {state.seed}", bold)
    })

    if state.standings is some(standings) {
      title = "Best runs with --seconds {state.change_interval.seconds()}"
      ui.panel(title, padding: (1, 0), () => table_rows(standings))
      save_notice(standings, state.score())
    }

    ui.label("To play this shop again, start with --rush --seed {state.seed}", muted)
  })
}

// Unlike `with_noun`, this adds no commas, so a number reads as it does in the title and the table.
fn counted(number: Int, noun: Str) -> Text { "{number} {noun}{if number == 1 { "" } else { "s" }}" }

fn table_rows(standings: Standings) {
  best = standings.best else return ui.label("They can't be read.", muted)
  if best.runs.is_empty() { return ui.label("No runs yet.", muted) }

  table_row("", ["Points", "Baskets", "Stars", "Shop"], "", muted)
  for at, run in best.runs {
    cells = ["{run.points}", "{run.baskets}", "{run.stars}", "{run.shop}"]
    (mark, style) = if standings.place == at { ("← this run", good) } else { ("", plain) }
    table_row("{at + 1}.", cells, mark, style)
  }
}

fn table_row(position: Str, cells: [Str], mark: Str, style: Style) {
  ui.row(gap: 2, style: style, () => {
    ui.label(position, width: :fixed(2))
    for cell in cells { ui.label(cell, align: :right, width: :fixed(12)) }
    ui.label(mark)
  })
}

fn save_notice(standings: Standings, points: Int) {
  if standings.failure is some(failure) {
    ui.column(() => {
      ui.label("This run wasn't saved:", bad)
      ui.label(failure)
    })
  } else if points == 0 {
    ui.label("This run wasn't saved, since it scored 0.")
  } else if standings.place is none {
    ui.label("This run didn't get into the best {table_size}.")
  }
}
