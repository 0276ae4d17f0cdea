import random
import ./basket { Count, Item }
import ./dealer
import ./shop { Coupon, Label }

// This is the room that the view leaves for a screen.
const room = (78, 21)

fn screen_for(outcome: Outcome) -> Text {
  var session = ui.Session.new(room)
  session.render((edit provider) => with ui.View = edit provider { show(outcome) }).text()
}

const labels: List<Label> = [
  Label { letter: 'a', product: :eggs, size: 6, price: 200, is_three_for_two: true },
  Label { letter: 'b', product: :rice, size: 750, price: 150, is_three_for_two: true },
]

fn receipt_for(text: Str) -> Receipt {
  register.ring_up(shorthand.parse(text, labels).items, Coupon { minimum: 1000, discount: 300 })
}

fn outcome_for(paid: Receipt?) -> Outcome {
  Outcome {
    list: [Need { product: :eggs, amount: 14 }, Need { product: :rice, amount: 2000 }],
    paid,
    cheapest: receipt_for("3a 3b"),
    points: 0,
    beat_the_change: true,
  }
}

test "both receipts explain their totals" {
  expect screen_for(outcome_for(receipt_for("5a 4b"))).trim() == """
    $4.00 over the cheapest basket: 0 points
    You beat the change, but a ★ takes 80 points.
    ╭ Yours: 5a 4b ───────────────────────╮╭ Cheapest: 3a 3b ────────────────────╮
    │  5a 6 eggs @$2.00            $10.00 ││  3a 6 eggs @$2.00             $6.00 │
    │     3 for 2                  -$2.00 ││     3 for 2                  -$2.00 │
    │  4b 750 g of rice @$1.50      $6.00 ││  3b 750 g of rice @$1.50      $4.50 │
    │     3 for 2 skipped for the coupon  ││     3 for 2                  -$1.50 │
    │ Coupon: $10.00 of $10.00     -$3.00 ││ No coupon: $0.00 of $10.00 counts   │
    │ TOTAL                        $11.00 ││ TOTAL                         $7.00 │
    │ Spare: 16 eggs, 1 kg of rice        ││ Spare: 4 eggs, 250 g of rice        │
    ╰─────────────────────────────────────╯╰─────────────────────────────────────╯
    """
}

test "a list that ran out of time still shows the cheapest basket" {
  screen = screen_for(outcome_for(none))
  expect screen.contains("Time's up!") and screen.contains("Cheapest: 3a 3b")
}

// Returns the amounts in the last column of the left-hand receipt, in cents.
fn printed_amounts(screen: Str) -> List<Int> {
  screen.lines().filter_map(line => {
    row = try line.split_text("│").get(1)
    word = try row.words().last()
    if not word.contains("$") { return none }
    word.replace("$", "").replace(".", "").to_int()
  })
}

test "any receipt fits the screen, and its amounts add up" (seed: u32, counts: [Count; 10]) {
  var rng = random.new(seed)
  list = dealer.new_list(edit rng, 3)
  prices = dealer.new_prices(edit rng, list)
  items = List.filled_by(10, at => Item { label: prices.labels[at], count: counts[at] })
  paid = register.ring_up(items, prices.coupon)
  screen = screen_for(Outcome { ..outcome_for(paid), list, cheapest: paid })

  amounts = printed_amounts(screen)
  expect amounts.last() == paid.total() and amounts[..amounts.size - 1].sum() == paid.total()
  expect screen.lines()[3..].all(line => not line.contains("…"))
}
