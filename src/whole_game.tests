// Plays whole games with the keys, and judges them by the model from nothing but the screens.
import ./basket { Item }
import ./keys { escape }
import ./model
import ./player { Play }
import ./reader { Shelves, Slip }
import ./rows { headings_row, result_row, verdict_row }

// The labels change at every beat, so that the tests have few screens to draw.
const interval = 100ms

type Changes = Int where 0 <= it <= 2
type Few = Int where 0 <= it <= 4
type Choice = cheapest | one_more | own([Few; 10]) | nothing

// The labels change `before` times until the first character, and `during` times after it.
data Visit { before: Changes, during: Changes, choice: Choice, forgets_enter: Bool }

// What a list should add to the results.
data Sale { products: Text, paid: Int?, cheapest: Int, points: Int, has_star: Bool }

// Checks each of a receipt's rows against the labels, and returns the basket that it's for.
fn check_receipt(slip: Slip, held: Shelves) -> List<Item> {
  var items = List<Item>()
  for purchase in slip.purchases {
    label = held.prices().labels.first_where(each => each.letter == purchase.letter)
      else panic("there's no label {purchase.letter}")
    expect reader.amount(purchase.pack) == label.size and purchase.each == label.price
    expect purchase.pack.ends_with(label.product.name)
    expect purchase.amount == purchase.count * label.price
    most_free = if label.is_three_for_two { purchase.count / 3 } else { 0 }
    expect purchase.saved % label.price == 0 and 0 <= purchase.saved <= most_free * label.price
    items.push(Item { label, count: purchase.count })
  }

  // Each free pack takes three packs out of what counts toward the coupon.
  expect slip.counted == slip.purchases.sum(purchase => purchase.amount - 3 * purchase.saved)
  expect slip.minimum == held.coupon.minimum
  expect slip.discount == if slip.counted >= slip.minimum { held.coupon.discount } else { 0 }
  expect slip.total == slip.purchases.sum(each => each.amount - each.saved) - slip.discount
  expect slip.total == model.lowest_total(items, held.coupon) and model.fills(held.list, items)
  check_spare(slip, held, items)
  items
}

fn check_spare(slip: Slip, held: Shelves, items: [Item]) {
  var spares = List<(Int, Text)>()
  for need in held.list {
    bought = items.filter(item => item.label.product == need.product)
    spare = bought.sum(item => item.count * item.label.size) - need.amount
    if spare > 0 { spares.push((spare, "{need.product.name.trim_suffix("s")}")) }
  }

  listed = slip.spare.strip_prefix("Spare: ") else {
    mints = items.filter(item => item.label.product is :mints).sum(item => 20 * item.count)
    expect spares.is_empty()
    expect slip.spare
      == if mints == 0 {
        "Just what the list asked for"
      } else {
        "Just the list, plus {mints} mints"
      }

    return
  }

  expect spares == listed.split_text(", ").map(portion => {
    (reader.amount(portion), "{(portion.words().last() else "").trim_suffix("s")}")
  })
}

// A twin lets the same labels run out, to learn what the game calls the cheapest basket.
fn cheapest_text(play: Play) -> Text {
  var twin = copy play
  _ = twin.press(" ")
  reader.receipts(twin.wait(6 * interval)).1.shorthand
}

// Returns a basket that fills the list, with at least these counts.
fn topped_up(counts: [Few], held: Shelves) -> List<Item> {
  var items = List.filled_by(held.cards.size, at => {
    Item { label: held.cards[at].label, count: counts[at] }
  })

  for shelf, need in held.list {
    while not model.fills([need], items) { items[3 * shelf + 2].count += 1 }
  }

  items.filter(item => item.count > 0)
}

// Shops for the list that's on the screen, and checks its receipts.
fn shop(edit play: Play, visit: Visit) -> Sale {
  // A basket that's abandoned holds nothing.
  _ = play.press("3a")
  _ = play.wait(interval * visit.before)
  held = reader.shelves(play.press(escape))
  text = match visit.choice {
    :cheapest => cheapest_text(play)
    :one_more => "{cheapest_text(play)} a"
    :own(counts) => topped_up(counts, held).map(item => "{item.count}{item.label.letter}").join("")
    :nothing => "a"
  }

  _ = play.press(text[..1])
  _ = play.wait(interval * visit.during)
  expect reader.shelves(play.press(text[1..])).prices() == held.prices()

  runs_out = visit.forgets_enter or visit.choice is :nothing
  screen = if runs_out { play.wait(6 * interval + 1500ms) } else { play.press("\r") }
  (yours, best) = reader.receipts(screen)
  best_items = check_receipt(best, held)
  cheapest = best.total else panic("no total in {screen}")
  products = held.list.map(need => need.product.title).join(", ")
  if visit.choice is :nothing {
    expect yours == Slip {} and screen.contains("Time's up! 0 points")
    return Sale { products, paid: none, cheapest, points: 0, has_star: false }
  }

  items = check_receipt(yours, held)
  if visit.choice is :cheapest { expect items == best_items and yours.total == cheapest }
  if visit.choice is :own(counts) { expect items == topped_up(counts, held) }

  paid = yours.total else panic("no total in {screen}")
  points = model.points(paid, cheapest)
  is_quick = visit.during == 0 and not runs_out
  check_verdict(screen, paid - cheapest, points, is_quick)
  Sale { products, paid, cheapest, points, has_star: is_quick and points >= 80 }
}

fn check_verdict(screen: Str, over: Int, points: Int, is_quick: Bool) {
  verdict = verdict_row(screen)
  if over == 0 {
    expect verdict == "Nothing is cheaper! 100 points"
  } else {
    expect over > 0 and reader.cents(verdict.cut(' ').0) == over
    expect verdict.contains(" over the cheapest basket: {points} point")
  }

  expect screen.contains("You beat the change") == is_quick
  expect screen.contains("★ You beat the change") == (is_quick and points >= 80)
}

fn check_result_row(row: Str, sale: Sale) {
  expect reader.columns(row, 3, 40).trim() == sale.products
  paid = reader.columns(row, 40, 52).trim()
  expect if sale.paid is none { paid == "no sale" } else { reader.cents(paid) == sale.paid }
  expect reader.cents(reader.columns(row, 52, 63).trim()) == sale.cheapest
  expect reader.columns(row, 63, 74).trim().to_int() == sale.points
  expect row.contains("★") == sale.has_star
}

fn play_game(seed: u32, visits: [Visit]) {
  var play = Play.new(seed, interval), sales = List<Sale>(), score = 0, stars = 0
  for at, visit in visits {
    expect play.go_on().contains("List {at + 1} of 5   Score {score}   ★ {stars}")
    sale = shop(edit play, visit)
    score += sale.points
    if sale.has_star { stars += 1 }
    sales.push(sale)
    expect play.screen().contains("List {at + 1} of 5   Score {score}   ★ {stars}")
  }

  results = play.go_on()
  expect reader.columns(headings_row(results), 40, 74) == "    You paid   Cheapest     Points"
  for at, sale in sales { check_result_row(result_row(results, at), sale) }
  expect results.contains("  {score} of 500 points, and {stars} of 5 stars")
}

test "every receipt and result follows from the labels that were on the screen" (
  seed: u32,
  visits: [Visit; 5],
) {
  play_game(seed, visits)
}

test "a game with each kind of basket adds up" {
  quick = Visit { before: 1, during: 0, choice: :cheapest, forgets_enter: false }
  play_game(u32(each(0..10)), [
    quick,
    Visit { ..quick, choice: :own([3; 10]), during: 2 },
    Visit { ..quick, choice: :nothing },
    Visit { ..quick, choice: :one_more, before: 2 },
    Visit { ..quick, forgets_enter: true },
  ])
}
