// The rules of either game, as they open it and as ? brings them back.
import extra/term_ui as ui
import extra/tui { Style }
import ./game { Game, boards_per_round, list_sizes }
import ./rush
import ./score { full_marks, star_points }
import ./styles { accent, bold, good }

pub fn show(state: Game) {
  if state.is_rush() {
    rush_rules(state.change_interval, state.outlook?.score_to_beat)
  } else {
    ordinary_rules(state.change_interval, is_first_list: state.outcomes.is_empty())
  }
}

fn ordinary_rules(change_interval: Duration, is_first_list: Bool) {
  pace = change_interval.seconds()
  opening = if is_first_list { "You need" } else { "List 1 is" }
  ui.column(gap: 1, () => {
    ui.label("{opening} fourteen eggs and two kilos of rice. Spend as little as you can.", bold)
    shop_topic()
    topic("Race", accent, """
      The labels change every {pace}s, and you have {pace * boards_per_round}s for each list.
      You pay the prices shown when you type your first character.
      Ring up {star_points} points or more before they change again for a ★
      """)
    offer_topics()
    topic("Score", good, """
      {full_marks} points for the cheapest possible basket, less 2 for each 1%
      that you pay over it. There are {list_sizes.size} lists.
      """)
  })
}

fn rush_rules(change_interval: Duration, score_to_beat: Int?) {
  ui.column(gap: 1, () => {
    ui.row(gap: 2, () => {
      ui.label("Rush hour: shop until your clock runs out.", bold)
      if score_to_beat is some(points) { ui.label("Score to beat: {points}", styles.offer) }
    })

    shop_topic()
    topic("Race", accent, """
      The labels change every {change_interval.seconds()}s, and your first character holds the
      prices. Ring up {star_points} points or more before they change again for a ★
      """)
    topic("Clock", accent, """
      You start with {rush.starting_time.seconds()}s, which pass only while you shop. Each list has
      a target, from {rush.first_target} points up to {full_marks}. Each point over it earns a
      second, or two with a ★. Each point under loses one, {rush.most_seconds_lost} at most.
      """)
    offer_topics()
    topic("Score", good, "{full_marks} points for the cheapest basket, less 2 for each 1% over it.")
  })
}

fn shop_topic() {
  topic("Shop", accent, """
    Type a label's letter to take that pack, or a number first for more:
    3a d is three of a and one of d. Enter rings it up.
    Buying more than you need is fine, and is sometimes cheaper.
    """)
}

fn offer_topics() {
  topic("3 for 2", styles.offer, "Take three of the same pack, and one is free.")
  topic("Coupon", styles.coupon, """
    Money off if you spend enough. Packs in a 3 for 2 don't count
    toward it, and the register uses whichever saves you more.
    """)
}

fn topic(title: Str, style: Style, text: Str) {
  ui.row(() => {
    ui.label(title, style, width: :fixed(10))
    ui.text(text, width: :fill)
  })
}
