// The screens at each end of a game: the rules, and the results.
import extra/term_ui as ui
import extra/tui { Run, Style }
import ./game { Game, boards_per_round, list_sizes }
import ./round { Outcome }
import ./score { full_marks, star_points }
import ./shop { money }
import ./styles { accent, bold, good, muted, plain }

pub fn welcome(change_interval: Duration, is_first_list: Bool) {
  pace = change_interval.seconds()
  opening = if is_first_list { "You need" } else { "List 1 is" }
  ui.column(gap: 1, () => {
    ui.label("{opening} fourteen eggs and two kilos of rice. Spend as little as you can.", bold)
    shop_topic()
    topic("Race", accent, """
      The labels change every {pace}s, and you have {pace * boards_per_round}s for each list.
      You pay the prices shown when you type your first character.
      Ring up {star_points} points or more before they change again for a ★
      """)
    offer_topics()
    topic("Score", good, """
      {full_marks} points for the cheapest possible basket, less 2 for each 1%
      that you pay over it. There are {list_sizes.size} lists.
      """)
  })
}

pub fn shop_topic() {
  topic("Shop", accent, """
    Type a label's letter to take that pack, or a number first for more:
    3a d is three of a and one of d. Enter rings it up.
    Buying more than you need is fine, and is sometimes cheaper.
    """)
}

pub fn offer_topics() {
  topic("3 for 2", styles.offer, "Take three of the same pack, and one is free.")
  topic("Coupon", styles.coupon, """
    Money off if you spend enough. Packs in a 3 for 2 don't count
    toward it, and the register uses whichever saves you more.
    """)
}

pub fn topic(title: Str, style: Style, text: Str) {
  ui.row(() => {
    ui.label(title, style, width: :fixed(10))
    ui.text(text, width: :fill)
  })
}

pub fn results(state: Game) {
  ui.column(gap: 1, () => {
    ui.panel("The shop has closed", padding: (1, 0), () => {
      result_row("List", "You paid", "Cheapest", "Points", " ", muted)
      for outcome in state.outcomes { outcome_row(outcome) }
    })

    ui.styled_text([
      Run { text: " {rank(state.score(), state.stars())} ", style: styles.badge(good) },
      Run { text: "  {state.score()} of {full_marks * list_sizes.size} points", style: bold },
      Run { text: ", and {state.stars()} of {list_sizes.size} stars" },
    ])
    ui.label("To play this shop again, start with --seed {state.seed}", muted)
  })
}

fn outcome_row(outcome: Outcome) {
  result_row(
    outcome.list.map(need => need.product.title).join(", "),
    outcome.paid.map(paid => money(paid.total())) else "no sale",
    money(outcome.cheapest.total()),
    "{outcome.points}",
    if outcome.has_star() { "★" } else { " " },
    if outcome.points == full_marks { good } else { plain },
  )
}

fn result_row(list: Str, paid: Str, cheapest: Str, points: Str, star: Str, style: Style) {
  ui.row(gap: 2, style: style, () => {
    ui.label(list, width: :fill)
    for cell in [paid, cheapest, points] { ui.label(cell, align: :right, width: :fixed(9)) }
    ui.label(star)
  })
}

// The top ranks take speed as well as thrift.
table rank(points: Int, stars: Int) -> Str {
  480..=500 | 4..=5 => "Human cash register"
  440..=500 | 2..=5 => "Coupon legend"
  400..=500 | _     => "Bargain hunter"
  300..=399 | _     => "Careful shopper"
  150..=299 | _     => "Impulse buyer"
  _         | _     => "The manager's favorite customer"
}
