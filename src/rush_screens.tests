// Plays rush hour with the keys, and reads its screens.
import ./best_runs { Outlook, Run, Table }
import ./keys { backspace }
import ./player { Play, best_text, current_round, pass_pauses }
import ./reader
import ./rows { above_key_line, below_countdown, below_top_row, key_line, top_row }

test "r switches the rules between the two games, and only there" {
  var play = Play.new(42)
  ordinary = play.screen()
  rules = play.press("r")
  expect ordinary.contains("r rush hour") and rules.contains("r ordinary game")
  expect rules.contains("You start with 90s") and rules.contains("every 8s")
  expect play.press("r") == ordinary and play.press("\r").contains("48s for this list")
  expect play.press("r").contains("There's no label \"r\".")
  receipt = play.press("{backspace}c f\r")
  expect play.press("r") == receipt and not play.state.is_rush()
}

test "rush hour's rules fit at the slowest pace" {
  var play = Play.new(42, 1h)
  rules = play.press("r")
  expect rules.contains("every 3600s") and rules.contains("1% over it.") and not rules.contains("…")
}

test "a receipt earns time, and the clock waits until the next list" {
  var play = Play.rush(42)
  first = play.screen()
  expect first.contains("List 1   ") and first.contains("90s on the clock")
  expect top_row(first) == "Target 70 points"
  _ = play.wait(5s)
  receipt = play.press("c 2d e\r")
  expect reader.receipts(receipt).0.total == 900 and receipt.contains("Score 100   ★ 1")
  expect top_row(receipt) == "Target 70 points   Earned 60s   Clock 85s → 145s"
  expect play.wait(10s) == receipt

  second = play.press("\r")
  expect second.contains("List 2   ") and second.contains("145s on the clock")
  expect top_row(second) == "Target 72 points"
  expect reader.shelves(second).list.map(need => need.product.name) == ["coffee", "pasta"]
}

test "each point over the target earns time, and each point under loses it" {
  (keys, wait, total, score, lap) = each(
    ("c 2d e", 10s, 900, "100   ★ 0", "Earned 30s   Clock 80s → 110s"),
    ("a b f", 5s, 950, "88   ★ 1", "Earned 36s   Clock 85s → 121s"),
    ("4a f", 5s, 995, "78   ★ 0", "Earned 8s   Clock 85s → 93s"),
    ("c f", 5s, 1040, "68   ★ 0", "Lost 2s   Clock 85s → 83s"),
    ("9c 9f", 5s, 9060, "0   ★ 0", "Lost 30s   Clock 85s → 55s"),
    ("c f", 5900ms, 1040, "68   ★ 0", "Lost 2s   Clock 85s → 83s"),
  )

  var play = Play.rush(42)
  _ = play.press(keys)
  _ = play.wait(wait)
  receipt = play.press("\r")
  expect reader.receipts(receipt).0.total == total and receipt.contains("Score {score}")
  expect top_row(receipt) == "Target 70 points   {lap}"
}

test "a loss that empties the clock ends the run, with the usual pauses" {
  var play = Play.rush(42)
  for clock in ["89s → 59s", "58s → 28s", "27s → 0s   The run is over."] {
    _ = play.wait(1s)
    receipt = play.press("9c 9f\r")
    expect top_row(receipt).ends_with("Lost 30s   Clock {clock}")
    expect play.wait(400ms) == receipt and play.press("\rq") == receipt
    _ = play.wait(100ms)
    _ = play.press("\r")
  }

  results = play.screen()
  expect results.contains("0 points, 3 baskets and 0 stars in shop 42")
  expect play.wait(400ms) == results and play.press("\rq") == results
  _ = play.wait(100ms)
  again = play.press("\r")
  expect again.contains("List 1   Score 0") and again.contains("90s on the clock")
  expect top_row(again) == "Target 70 points" and not play.session.has_quit()

  var next_shop = Play.rush(43)
  expect again == next_shop.screen()
}

test "when the clock runs out, the basket's points count but it earns no time" {
  keys = each("c 2d e 3", "c 2d e")
  var play = Play.rush(42)
  _ = play.press(keys)
  expect play.wait(60s).contains("30s on the clock")
  expect play.wait(29900ms).contains("1s on the clock")
  receipt = play.wait(100ms)
  expect reader.receipts(receipt).0.total == 900 and receipt.contains("Score 100   ★ 0")
  expect top_row(receipt) == "Target 70 points   Earned 0s   Clock 0s → 0s   The run is over."
  expect receipt.contains("Time ran out") and receipt.contains("left out") == keys.ends_with("3")
  expect play.wait(1400ms) == receipt and play.press("\r") == receipt
  _ = play.wait(100ms)
  expect play.press("\r").contains("100 points, 1 basket and 0 stars in shop 42")
}

test "with nothing typed, the labels change every eight seconds until the run ends" {
  var play = Play.rush(42)
  for _ in 0..11 {
    before = reader.shelves(play.screen()).prices()
    expect play.screen().contains("Labels change in 8s")
    expect reader.shelves(play.wait(7900ms)).prices() == before
    expect reader.shelves(play.wait(100ms)).prices() != before
  }

  expect play.screen().contains("Labels change in 8s") and play.wait(2s).contains("Time's up!")
  _ = play.wait(1500ms)
  expect play.press("\r").contains("0 points, 0 baskets and 0 stars in shop 42")
}

test "each list's target is higher, up to 100" {
  var play = Play.rush(42, 600s)
  baskets = ["c 2d e", "b c d 4e", "4a 2f", "7a 4d f 7g", "3b d 3e 6g h"]
  for at, seconds in [60, 56, 52, 48, 44] {
    receipt = play.press("{baskets[at]}\r")
    expect receipt.contains("Score {100 * (at + 1)}   ★ {at + 1}")
    expect top_row(receipt).contains("Earned {seconds}s")
    _ = play.go_on()
  }

  expect top_row(play.screen()) == "Target 80 points"
    and reader.shelves(play.screen()).list.size == 3
  for number in 6..=17 {
    expect play.screen().contains("List {number}   ")
    receipt = play.press("{best_text(current_round(play.state))}\r")
    if number >= 16 {
      expect top_row(receipt).starts_with("Target 100 points   Earned 0s")
    }

    _ = play.go_on()
  }
}

test "the clock stops while the window is too small" {
  var play = Play.rush(42)
  before = play.screen()
  play.session.resize((79, 22))
  _ = play.wait(5s)
  play.session.resize((80, 22))
  expect play.screen() == before
}

test "the longest shelves and receipt keep all their rows in rush hour" {
  var ordinary = Play.new(42), rushed = Play.new(42)
  _ = rushed.press("r")
  expect below_countdown(rushed.go_to_list(3)) == below_countdown(ordinary.go_to_list(3))
  largest = "99a99b99c99d99e99f99g99h99i99j\r"
  receipt = rushed.press(largest)
  expect below_top_row(receipt) == below_top_row(ordinary.press(largest))
  expect top_row(receipt) == "Target 76 points   Lost 30s   Clock 258s → 228s"
}

test "the longest receipt keeps all its rows when it says that the run wasn't saved" {
  var play = Play.new(42)
  _ = play.press("r")
  _ = play.go_to_list(3)
  play.state.pass_time(250s)
  receipt = play.press("99a99b99c99d99e99f99g99h99i99j\r")
  play.state.set_standings(Standings { failure: "the disk is full" })
  expect above_key_line(play.screen()) == above_key_line(receipt)
  expect key_line(play.screen())
    == "Enter go on   ? rules   q quit   This run wasn't saved. The results say why."
}

test "a long path in the warning is cut short, and the rules stay whole" {
  var play = Play.new(42)
  usual = play.press("r")
  play.state.set_outlook(Outlook { warning: "access is denied ({"folder/".repeat(600)}x)" })
  expect top_row(play.screen()).starts_with("Runs won't be saved: access is denied (folder/")
  expect below_top_row(play.screen()) == below_top_row(usual)
}

test "every screen of a very long run fits" {
  var play = Play.rush(4294967295, 1h)
  for _ in 0..200 {
    for char in best_text(current_round(play.state)).chars { play.state.edit_basket(:add(char)) }
    play.state.confirm()
    pass_pauses(edit play.state, 500ms)
    play.state.confirm()
  }

  shopping = play.screen()
  expect shopping.contains("List 201   Score 20000   ★ 200")
    and shopping.contains("570s on the clock")
  play.state.pass_time(570s)
  _ = play.wait(1500ms)

  // The fullest results have five runs, and a reason why this one wasn't saved.
  var best = Table.new()
  run = Run { points: 999_999_999_999, baskets: 9_999_999_999, stars: 0, shop: 4294967295 }
  for _ in 0..5 { _ = best.add(run) }
  play.state.set_standings(Standings { best, place: 4, failure: "the disk is full" })
  receipt = play.screen()
  expect receipt.contains("The run is over.") and receipt.contains("wasn't saved")
  results = play.press("\r")
  for text in ["20000 points, 200 baskets", "← this run", "is full", "--seed 4294967295"] {
    expect results.contains(text)
  }

  expect [shopping, receipt, results].all(screen => not screen.contains("…"))
}

type Tenths = Int where 0 <= it <= 12
type Mints = Int where 0 <= it <= 9

// `mints` makes the basket dearer than the cheapest, and `rest` is spent on its receipt.
data Visit { shopping: Tenths, mints: Mints, rest: Tenths }

// Returns the number that comes right after these words.
fn number_after(screen: Str, words: Str) -> Int? {
  word = try (try screen.cut_text(words).1).words().first()
  word.trim_suffix("s").to_int()
}

test "the clock follows from the receipts and the time spent shopping" (
  seed: u32,
  visits: [Visit; 6],
) {
  var play = Play.rush(seed, 1s), tenths = 900, score = 0, stars = 0
  for at, visit in visits {
    mints = reader.shelves(play.screen()).cards.last() else panic("there are no labels")
    _ = play.press("{best_text(current_round(play.state))} {visit.mints}{mints.label.letter}")
    tenths -= visit.shopping
    shopping = play.wait(100ms * visit.shopping)
    if tenths <= 0 {
      expect top_row(shopping).ends_with("Earned 0s   Clock 0s → 0s   The run is over.")
      return
    }

    expect shopping.contains(" {(tenths + 9) / 10}s on the clock")
    receipt = play.press("\r")
    points = (number_after(receipt, "Score ") else panic("no score in {receipt}")) - score
    has_star = visit.shopping < 10 and points >= 80
    over = points - (70 + 2 * at)
    seconds = if over >= 0 and has_star { 2 * over } else { max(over, -30) }
    expect number_after(receipt, if seconds < 0 { "Lost " } else { "Earned " }) == seconds.abs()
    expect number_after(receipt, "Clock ") == (tenths + 9) / 10

    tenths = max(tenths + 10 * seconds, 0)
    score += points
    if has_star { stars += 1 }
    expect number_after(receipt, "→ ") == (tenths + 9) / 10 and number_after(receipt, "★ ") == stars
    _ = play.wait(100ms * visit.rest)
    expect play.go_on().contains("Rush hour is over") == (tenths == 0)
    if tenths == 0 { return }
  }
}
