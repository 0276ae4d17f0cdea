import random
import ./basket { Count, Item }
import ./dealer
import ./reader
import ./shop { Coupon, Label, Product }

// The smallest window leaves a screen 19 rows, and a large one leaves it 21.
type Rows = Int where 19 <= it <= 21

fn screen_for(outcome: Outcome, rows: Int = 19) -> Text {
  var session = ui.Session.new((78, rows))
  session
    .render((edit provider) => with ui.View = edit provider { show(outcome, clock_ran_out: false) })
    .text()
}

const labels: List<Label> = [
  Label { letter: 'a', product: :eggs, size: 6, price: 200, is_three_for_two: true },
  Label { letter: 'b', product: :rice, size: 750, price: 150, is_three_for_two: true },
]

fn receipt_for(text: Str) -> Receipt {
  register.ring_up(shorthand.parse(text, labels).items, Coupon { minimum: 1000, discount: 300 })
}

fn outcome_for(paid: Receipt?) -> Outcome {
  Outcome {
    list: [Need { product: :eggs, amount: 14 }, Need { product: :rice, amount: 2000 }],
    paid,
    cheapest: receipt_for("3a 3b"),
    points: 0,
    beat_the_change: true,
  }
}

test "both receipts explain their totals" {
  expect screen_for(outcome_for(receipt_for("5a 4b"))).trim() == """
    $4.00 over the cheapest basket: 0 points
    You beat the change, but a ★ takes 80 points.
    ╭ Yours: 5a 4b ───────────────────────╮╭ Cheapest: 3a 3b ────────────────────╮
    │  5a 6 eggs @$2.00            $10.00 ││  3a 6 eggs @$2.00             $6.00 │
    │     3 for 2                  -$2.00 ││     3 for 2                  -$2.00 │
    │  4b 750 g of rice @$1.50      $6.00 ││  3b 750 g of rice @$1.50      $4.50 │
    │     3 for 2 skipped for the coupon  ││     3 for 2                  -$1.50 │
    │ Coupon: $10.00 of $10.00     -$3.00 ││ No coupon: $0.00 of $10.00 counts   │
    │ TOTAL                        $11.00 ││ TOTAL                         $7.00 │
    │ Spare: 16 eggs, 1 kg of rice        ││ Spare: 4 eggs, 250 g of rice        │
    ╰─────────────────────────────────────╯╰─────────────────────────────────────╯
    """
}

test "a list that ran out of time still shows the cheapest basket" {
  screen = screen_for(outcome_for(none))
  expect screen.contains("Time's up!") and screen.contains("Cheapest: 3a 3b")
}

type Few = Int where 0 <= it <= 2

fn bought(product: Product, items: [Item]) -> Int {
  items.filter(item => item.label.product == product).sum(item => item.count * item.label.size)
}

test "a receipt says that it's just what the list asked for only if it is" (
  seed: u32,
  counts: [Few; 7],
  spares: [Few; 2],
) {
  var rng = random.new(seed)
  var list = dealer.new_list(edit rng, 2)
  prices = dealer.new_prices(edit rng, list)
  items = List.filled_by(7, at => Item { label: prices.labels[at], count: counts[at] })

  // The list is made from the basket, since a drawn basket would hardly ever fill one exactly.
  for at, edit need in list {
    need.amount = max(bought(need.product, items) - spares[at], 0)
  }

  is_exact = Product.all.all(product => {
    bought(product, items) == (list.first_where(need => need.product == product)?.amount else 0)
  })

  paid = register.ring_up(items, prices.coupon)
  screen = screen_for(Outcome { ..outcome_for(paid), list, cheapest: paid })
  expect screen.contains("Just what the list asked for") == is_exact
}

// These screens have no title bar, so only the verdict and its reason come above the receipts.
const verdict_height = 2

// Returns the rows of the left-hand receipt, without any border.
fn printed_rows(screen: Str) -> List<Text> {
  screen.lines()[verdict_height..].filter_map(line => {
    row = reader.columns(line, 2, 37).trim()
    if line.starts_with("╭") or line.starts_with("╰") or row.is_empty() { return none }
    "{row.trim_prefix("Yours: ").words().list().join(" ")}"
  })
}

// Returns the amounts in the last column of the left-hand receipt, in cents.
fn printed_amounts(screen: Str) -> List<Int> {
  printed_rows(screen).filter_map(row => reader.cents(try row.words().last()))
}

fn check_fit(seed: u32, counts: [Count], rows: Rows) {
  var rng = random.new(seed)
  list = dealer.new_list(edit rng, 3)
  prices = dealer.new_prices(edit rng, list)
  items = List.filled_by(10, at => Item { label: prices.labels[at], count: counts[at] })
  check_printed(register.ring_up(items, prices.coupon), list, rows)
}

fn check_printed(paid: Receipt, list: [Need], rows: Rows) {
  outcome = Outcome { ..outcome_for(paid), list, cheapest: paid }
  screen = screen_for(outcome, rows)

  amounts = printed_amounts(screen)
  expect amounts.last() == paid.total() and amounts[..amounts.size - 1].sum() == paid.total()
  expect screen.lines().all(line => line.starts_with("╭") or not line.contains("…"))

  // A row that has no room may vanish without an ellipsis, so compare with a far taller window.
  expect printed_rows(screen) == printed_rows(screen_for(outcome, 50))
}

test "any receipt fits the screen, and its amounts add up" (
  seed: u32,
  counts: [Count; 10],
  rows: Rows,
) {
  check_fit(seed, counts, rows)
}

test "the longest receipts fit the screen" {
  left_out = each(0..4)
  counts: List<Count> = List.filled_by(10, at => if at < 10 - left_out { 99 } else { 0 })
  rows = each(19, 20, 21)
  for seed in 0..20 { check_fit(u32(seed), counts, rows) }
}

test "a saving of over $100 doesn't run into its reason" {
  check_fit(2, [1, 93, 0, 1, 1, 0, 1, 1, 0, 0], 19)
}

// The register seldom splits a large basket, so this test divides the packs between offers itself.
test "the largest amounts stand apart from their words, with any offer split or not" (
  seed: u32,
  packs: [(Few, Few); 10],
) {
  var rng = random.new(seed)
  list = dealer.new_list(edit rng, 3)
  prices = dealer.new_prices(edit rng, list)
  var lines = List<Line>()
  for at, (fewer, skipped) in packs {
    label = prices.labels[at]
    count = basket.max_count - fewer
    trios = if label.is_three_for_two { count / 3 - skipped } else { 0 }
    lines.push(Line { label, trios, singles: count - 3 * trios })
  }

  check_printed(Receipt { lines, coupon: prices.coupon }, list, 19)
}
