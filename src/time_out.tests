// What becomes of a basket when its list's time runs out.
import ./basket { Count }
import ./player { Play }
import ./reader
import ./rows { reason_row, verdict_row }

const left_out = "Time ran out, so the number at the end was left out."
const no_basket = "There was no basket that filled the list."

// Types on the first labels of shop 42, and returns the receipt after time has run out.
fn cut_off(keys: Str) -> Text {
  var play = Play.new(42, 100ms)
  _ = play.press("\r{keys}")
  play.wait(600ms)
}

fn verdict_on(screen: Str) -> (Text, Text) { (verdict_row(screen), reason_row(screen)) }

test "a number at the end is left out, even after Enter has refused it" {
  screen = cut_off(each("c f 2", "c f 12", "c f 2\r"))
  expect verdict_on(screen) == ("$1.40 over the cheapest basket: 68 points", left_out)
  (yours, best) = reader.receipts(screen)
  expect yours.shorthand == "c f" and yours.total == 1040 and best.total == 900
  expect screen.contains("Score 68   ★ 0")
}

test "the cheapest basket with a number after it scores 100, and no star" {
  screen = cut_off("c 2d e 3")
  expect verdict_on(screen) == ("Nothing is cheaper! 100 points", left_out)
  expect screen.contains("Score 100   ★ 0")
}

test "a basket that's too small without its last number isn't called mistyped" {
  screen = cut_off(each("c 2", "2"))
  expect verdict_on(screen) == ("Time's up! 0 points", no_basket)
  expect reader.receipts(screen).1.total == 900
}

test "any other mistake scores 0, and is named" {
  (keys, mistake) = each(
    ("c f 2 a", "Put a label's letter right after the number, as in 2a."),
    ("c f 100", "A basket holds at most 99 of a pack."),
    ("c f x 2", "There's no label \"x\"."),
  )

  expect verdict_on(cut_off(keys)) == ("Time's up! 0 points", "Basket mistyped. {mistake}")
}

type Few = Int where 0 <= it <= 3

// The labels change while the basket is held, and Enter on a twin says what it's worth.
test "wherever a basket is cut off, it's worth what Enter gives for it up to its last letter" (
  seed: u32,
  counts: [Few; 7],
  number: Count?,
) {
  var play = Play.new(seed, 100ms)
  for at, card in reader.shelves(play.press("\r")).cards {
    _ = play.press("{counts[at]}{card.label.letter} ")
  }

  var twin = copy play
  entered = twin.press("\r")
  if number is some(digits) { _ = play.press("{digits}") }
  screen = play.wait(600ms)
  (points, reason) = verdict_on(screen)
  expect screen.contains("★ 0")
  if entered.contains("You still need") {
    expect points == "Time's up! 0 points" and reason == no_basket
  } else {
    expect reader.receipts(screen) == reader.receipts(entered) and points == verdict_row(entered)
    expect (reason == left_out) == (number is not none)
  }
}
