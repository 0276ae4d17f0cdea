// What only rush hour shows: its rules, each list's target, what a receipt earned, and its results.
import extra/term_ui as ui
import ./game { Game }
import ./rush { Lap, Race }
import ./score { full_marks, star_points }
import ./shopping_screen { whole_seconds }
import ./styles { accent, bad, bold, good, muted }
import ./summary_screens { offer_topics, shop_topic, topic }

pub fn welcome(change_interval: Duration) {
  ui.column(gap: 1, () => {
    ui.label("Rush hour: lists keep coming until your clock runs out.", bold)
    shop_topic()
    topic("Race", accent, """
      The labels change every {change_interval.seconds()}s, and your first character holds the
      prices. Ring up {star_points} points or more before they change again for a ★
      """)
    topic("Clock", accent, """
      You start with {rush.starting_time.seconds()}s, which pass only while you shop. Each list has
      a target, from {rush.first_target} points up to {full_marks}. Each point over it earns a
      second, or two with a ★. Each point under loses one, {rush.most_seconds_lost} at most.
      """)
    offer_topics()
    topic("Score", good, "{full_marks} points for the cheapest basket, less 2 for each 1% over it.")
  })
}

pub fn target_row(race: Race) { ui.label("Target {race.target()} points", bold) }

pub fn lap_row(lap: Lap) {
  ui.row(gap: 3, () => {
    ui.label("Target {lap.target} points", bold)
    if lap.seconds < 0 {
      ui.label("Lost {-lap.seconds}s", bad)
    } else {
      ui.label("Earned {lap.seconds}s", if lap.seconds > 0 { good } else { muted })
    }

    ui.label("Clock {whole_seconds(lap.before)}s → {whole_seconds(lap.after)}s", bold)
    if lap.after <= 0s { ui.label("The run is over.", bad) }
  })
}

pub fn results(state: Game) {
  points = state.score().with_noun("point", "points")
  baskets = state.baskets().with_noun("basket", "baskets")
  stars = state.stars().with_noun("star", "stars")
  ui.column(gap: 1, () => {
    ui.panel("Rush hour is over", padding: (1, 0), () => {
      ui.label("{points}, {baskets} and {stars} in shop {state.seed}", bold)
    })

    ui.label("To play this shop again, start with --rush --seed {state.seed}", muted)
  })
}
