// The ordinary game's results.
import extra/term_ui as ui
import extra/tui { Run, Style }
import ./game { Game, list_sizes }
import ./round { Outcome }
import ./score { full_marks }
import ./shop { money }
import ./styles { bold, good, muted, plain }

pub fn show(state: Game) {
  ui.column(gap: 1, () => {
    ui.panel("The shop has closed", padding: (1, 0), () => {
      result_row("List", "You paid", "Cheapest", "Points", " ", muted)
      for outcome in state.outcomes { outcome_row(outcome) }
    })

    ui.styled_text([
      Run { text: " {rank(state.score(), state.stars())} ", style: styles.badge(good) },
      Run { text: "  {state.score()} of {full_marks * list_sizes.size} points", style: bold },
      Run { text: ", and {state.stars()} of {list_sizes.size} stars" },
    ])
    ui.label("To play this shop again, start with --seed {state.seed}", muted)
  })
}

fn outcome_row(outcome: Outcome) {
  result_row(
    outcome.list.map(need => need.product.title).join(", "),
    outcome.paid.map(paid => money(paid.total())) else "no sale",
    money(outcome.cheapest.total()),
    "{outcome.points}",
    if outcome.has_star() { "★" } else { " " },
    if outcome.points == full_marks { good } else { plain },
  )
}

fn result_row(list: Str, paid: Str, cheapest: Str, points: Str, star: Str, style: Style) {
  ui.row(gap: 2, style: style, () => {
    ui.label(list, width: :fill)
    for cell in [paid, cheapest, points] { ui.label(cell, align: :right, width: :fixed(9)) }
    ui.label(star)
  })
}

// The top ranks take speed as well as thrift.
table rank(points: Int, stars: Int) -> Str {
  480..=500 | 4..=5 => "Human cash register"
  440..=500 | 2..=5 => "Coupon legend"
  400..=500 | _     => "Bargain hunter"
  300..=399 | _     => "Careful shopper"
  150..=299 | _     => "Impulse buyer"
  _         | _     => "The manager's favorite customer"
}
