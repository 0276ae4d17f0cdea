// The screen after a list: the player's receipt beside the cheapest one, with each total explained.
import extra/term_ui as ui
import extra/tui { Style }
import ./basket
import ./register { Line, Receipt }
import ./round { Outcome }
import ./score { star_points }
import ./shop { Need, Product, money }
import ./shorthand
import ./styles { bad, bold, good, muted, plain }

// The rows that a receipt may need besides its items': two of border, the coupon, the total, and
// two for what's spare.
const other_rows = 6

// `clock_ran_out` is for rush hour, whose clock may run out before the labels have changed.
pub fn show(outcome: Outcome, clock_ran_out: Bool) {
  verdict(outcome, clock_ran_out)
  ui.with_size((_, rows) => ui.row(() => {
    if outcome.paid is some(paid) {
      receipt_column("Yours", paid, outcome.list, rows)
    } else {
      ui.panel("Yours", width: :fill, padding: (1, 0), () => ui.label("No sale", style: muted))
    }

    receipt_column("Cheapest", outcome.cheapest, outcome.list, rows)
  }))
}

fn verdict(outcome: Outcome, clock_ran_out: Bool) {
  paid = outcome.paid else {
    ui.label("Time's up! 0 points", style: bad)
    reason = outcome.mistake.map(mistake => "Basket mistyped. {mistake.message()}")
    return ui.label(reason else "There was no basket that filled the list.", style: muted)
  }

  over = paid.total() - outcome.cheapest.total()
  points = outcome.points.with_noun("point", "points")
  if over == 0 {
    ui.label("Nothing is cheaper! {points}", style: good)
  } else {
    ui.label("{money(over)} over the cheapest basket: {points}", style: bold)
  }

  if outcome.left_out_number {
    ui.label("Time ran out, so the number at the end was left out.", style: muted)
  } else if clock_ran_out {
    ui.label("Time ran out, so your basket was rung up at the prices that you held.", style: muted)
  } else if outcome.has_star() {
    ui.label("★ You beat the change.", style: styles.offer)
  } else if outcome.beat_the_change {
    ui.label("You beat the change, but a ★ takes {star_points} points.", style: muted)
  } else {
    ui.label("You didn't beat the change, and paid the prices that you held.", style: muted)
  }
}

// A receipt that's too long for the window gives up its border, so that it loses none of its rows.
fn receipt_column(title: Str, receipt: Receipt, list: [Need], rows: Size) {
  if receipt.lines.sum(item_height) + other_rows <= rows {
    ui.panel("{title}: {shorthand.format(receipt.items())}", width: :fill, padding: (1, 0), () => {
      receipt_rows(receipt, list, "TOTAL")
    })
  } else {
    ui.column(width: :fill, padding: (2, 0), () => receipt_rows(receipt, list, "{title}: TOTAL"))
  }
}

fn receipt_rows(receipt: Receipt, list: [Need], total_title: Str) {
  for line in receipt.lines.filter(line => line.count() > 0) { item_rows(line) }
  coupon_row(receipt)
  amount_row(total_title, money(receipt.total()), styles.badge(bold))
  ui.text(spare_text(receipt, list), style: muted)
}

fn item_height(line: Line) -> Size {
  if line.count() == 0 { 0 } else if line.trios > 0 or line.skips_offer() { 2 } else { 1 }
}

fn item_rows(line: Line) {
  label = line.label
  pack = "{label.product.portion(label.size)} @{money(label.price)}"
  term = "{line.count()}{label.letter}".pad_start(3)
  amount_row("{term} {pack}", money(line.count() * label.price), plain)

  if line.trios > 0 {
    reason = if line.skips_offer() { "3 for 2 (rest: coupon)" } else { "3 for 2" }
    amount_row("    {reason}", "-{money(line.trios * label.price)}", styles.offer)
  } else if line.skips_offer() {
    ui.label("    3 for 2 skipped for the coupon", style: styles.offer)
  }
}

fn coupon_row(receipt: Receipt) {
  progress = "{money(receipt.coupon_spend())} of {money(receipt.coupon.minimum)}"
  if receipt.discount() > 0 {
    amount_row("Coupon: {progress}", "-{money(receipt.discount())}", styles.coupon)
  } else {
    ui.label("No coupon: {progress} counts", style: muted)
  }
}

fn amount_row(text: Str, amount: Str, style: Style) {
  ui.row(gap: 1, style: style, () => {
    ui.label(text, width: :fill)
    ui.label(amount)
  })
}

fn spare_text(receipt: Receipt, list: [Need]) -> Text {
  var spares = List<Text>()
  for need in list {
    spare = basket.amount_of(need.product, receipt.items()) - need.amount
    if spare > 0 { spares.push(need.product.portion(spare)) }
  }

  if not spares.is_empty() { return "Spare: {spares.join(", ")}" }

  // Mints are the only product on the shelves that's never on a list.
  mints = basket.amount_of(:mints, receipt.items())
  if mints > 0 { return "Just the list, plus {Product.mints.portion(mints)}" }
  "Just what the list asked for"
}
