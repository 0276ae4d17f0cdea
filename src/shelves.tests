// These tests read every letter, size, price and badge back from the screen.
import ./basket { Count }
import ./keys { backspace, escape }
import ./player { Play, current_round }
import ./reader { Card, Shelves }

type ListNumber = Int where 0 <= it <= 4

fn check_note(was: Label, card: Card) {
  rise = card.label.price - was.price
  if card.label.size != was.size {
    expect card.note == "new size"
  } else if rise != 0 {
    expect card.note.starts_with(if rise > 0 { "▲ " } else { "▼ " })
    expect reader.cents(card.note.words().last() else "") == rise.abs()
  } else {
    has_ended = was.is_three_for_two and not card.label.is_three_for_two
    expect card.note == if has_ended { "offer over" } else { "" }
  }
}

test "every set of labels is drawn as it's charged, with what changed" (
  seed: u32,
  number: ListNumber,
) {
  var play = Play.new(seed, 100ms)
  var seen = reader.shelves(play.go_to_list(number)), before = seen
  for board in 0..6 {
    current = current_round(play.state)
    expect current.shown().number == board
    expect seen.prices() == current.shown().prices and seen.list == current.list
    expect seen.is_coupon_new == (seen.coupon != before.coupon)
    for at, card in seen.cards { check_note(before.cards[at].label, card) }

    before = seen
    if board < 5 { seen = reader.shelves(play.wait(100ms)) }
  }
}

// Returns each note on the screen, after its label's letter.
fn notes_on(screen: Str) -> Text {
  noted = reader.shelves(screen).cards.filter(card => card.note != "")
  noted.map(card => "{card.label.letter} {card.note}").join(", ")
}

const d_on_offer = "╭ d ───── 3 FOR 2 ─╮"

test "after a hold, the notes compare with the labels that were held" {
  var play = Play.new(42)
  expect play.press("\r ").contains(d_on_offer)
  _ = play.wait(17s)

  // Pack d's offer ended and came back unseen, so it has no note.
  notes = "a ▲ $0.05, c new size, e new size"
  expect notes_on(play.press(backspace)) == notes and play.screen().contains(d_on_offer)
  expect notes_on(play.press(" ")) == notes and notes_on(play.press(backspace)) == notes
  expect notes_on(play.wait(8s)) == "a ▲ $0.30, d offer over, e new size"
}

test "after the rules, the notes compare with the labels that they covered" {
  var play = Play.new(42)
  _ = play.press("\r?")
  _ = play.wait(17s)
  screen = play.press(each("", backspace, "a") + each("?", escape, "\r"))
  expect notes_on(screen) == "a ▲ $0.05, c new size, e new size"
  expect notes_on(play.wait(8s)) == "a ▲ $0.30, d offer over, e new size"
}

test "after a long hold, the notes cover all of its changes" {
  var play = Play.new(42)
  expect play.press("\r ").contains(d_on_offer)
  _ = play.wait(33s)

  // Pack a's offer came and went unseen, and pack d's has ended.
  screen = play.press(escape)
  expect notes_on(screen) == "a ▲ $0.35, c new size, d offer over, e new size, f ▲ $1.25"
  expect not screen.contains(d_on_offer)
}

test "a coupon that was drawn during a hold is new when it's first seen" {
  var holding = Play.new(3), watching = Play.new(3)
  expect holding.press("\r ").contains("$1.50 off if you spend $8.00")
  _ = holding.wait(17s)
  screen = holding.press(backspace)
  expect screen.contains("$3.00 off if you spend $13.00") and screen.contains("╭ NEW COUPON ")

  _ = watching.press("\r")
  expect watching.wait(9s).contains("╭ NEW COUPON ") and watching.wait(8s).contains("╭ COUPON ")
}

// A player presses these keys, and then the shop changes its labels.
type Keys = nothing | space | erase | esc | space_and_erase | esc_and_space

table Keys.presses(self) -> List<Text> {
  :nothing         => []
  :space           => [" "]
  :erase           => [backspace]
  :esc             => [escape]
  :space_and_erase => [" ", backspace]
  :esc_and_space   => [escape, " "]
}

// Checks the next screen's notes against the labels that were seen, and returns its shelves.
fn check_next(seen: Shelves, screen: Str, is_new_set: Bool) -> Shelves {
  next = reader.shelves(screen)
  if is_new_set {
    expect next.is_coupon_new == (next.coupon != seen.coupon)
    for at, card in next.cards { check_note(seen.cards[at].label, card) }
  } else {
    expect next == seen
  }

  next
}

test "the notes compare with the labels that were on the screen before, whatever is held" (
  seed: u32,
  turns: [Keys; 6],
) {
  var play = Play.new(seed, 100ms)
  var seen = reader.shelves(play.press("\r")), seen_set = 0
  for set, keys in turns {
    // The empty press looks at the screen just after the change.
    for key in [Text()] + keys.presses() {
      screen = play.press(key)
      shown_set = if screen.contains("holds the prices") { set } else { seen_set }
      seen = check_next(seen, screen, is_new_set: shown_set != seen_set)
      seen_set = shown_set
    }

    _ = play.wait(100ms)
  }
}

test "the shelves count what's been typed, at the sizes that are held" (
  seed: u32,
  counts: [Count; 10],
) {
  var play = Play.new(seed, 100ms)
  _ = play.go_to_list(3)
  held = reader.shelves(play.wait(100ms))
  for at, card in held.cards { _ = play.press("{counts[at]}{card.label.letter}") }

  seen = reader.shelves(play.wait(200ms))
  expect seen.prices() == held.prices() and seen.cards.map(card => card.count) == counts.map(n => n)
  expect seen.cards.map(card => card.note) == held.cards.map(card => card.note)
  for at, need in seen.list {
    cards = seen.cards.filter(card => card.label.product == need.product)
    expect seen.have[at] == cards.sum(card => card.count * card.label.size)
  }

  expect reader.shelves(play.press(escape)).cards.all(card => card.count == 0)
}

test "a product is ticked once the basket has enough of it, and not before" {
  var play = Play.new(each(u32(0), 1, 2))
  size = reader.shelves(play.press("\r")).cards[3].label.size
  for packs in 1..=6 {
    expect play.press("d").count("✓") == if packs * size >= 2000 { 1 } else { 0 }
  }
}
