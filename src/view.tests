import ./keys { Key, backspace, ctrl_h, ctrl_u, escape }
import ./player { Play, best_text, current_round }
import ./reader
import ./rows { notice_row, reason_row, shelf_rows, typed_row }
import ./shop

const interval = 8s

test "the shelves show the list, the labels and the coupon" {
  var play = Play.new(1)
  screen = play.press("\r")
  prices = current_round(play.state).shown().prices
  for text in ["need 14 eggs", "need 2 kg", "Labels change in 8s", "48s for this list"] {
    expect screen.contains(text)
  }

  for label in prices.labels {
    size = label.product.measure(label.size)
    expect screen.contains("{size.pad_end(10)}{shop.money(label.price).pad_start(6)}")
  }

  expect screen.count("3 FOR 2") == 2
  expect screen.contains("off if you spend {shop.money(prices.coupon.minimum)}")
}

test "the labels change every eight seconds, and the changes are pointed out" {
  var play = Play.new(1)
  first = shelf_rows(play.press("\r"))
  expect shelf_rows(play.wait(interval - beat)) == first
  changed = play.wait(beat)
  expect changed.contains("new size") and (changed.contains("▲") or changed.contains("▼"))
}

test "the first character holds the shelves, until the basket is emptied" {
  var play = Play.new(1)
  held = shelf_rows(play.press("\r2"))
  late = play.wait(interval)
  expect shelf_rows(late) == held and late.contains("you still pay the prices above")
  expect shelf_rows(play.press(each(backspace, escape, ctrl_u))) != held
}

test "a character that's typed while the game is held up holds the shelves that were drawn" {
  var play = Play.new(1)
  _ = play.press("\r")
  drawn = shelf_rows(play.wait(interval - beat))
  play.session.send_keys("2")
  play.session.advance(3 * beat)
  expect shelf_rows(play.screen()) == drawn
}

type Beats = Int where 0 <= it <= 2
type LongGap = Int where 151 <= it <= 5000

// After some beats that are on time, nothing is drawn for `ms`, and the player may type meanwhile.
data HoldUp { beats: Beats, ms: LongGap, is_typing: Bool }

test "no hold-up changes the labels, or takes any of the player's time" (
  seed: u32,
  hold_ups: [HoldUp; 3],
) {
  // The labels change at every second beat, so that many hold-ups come just before a change.
  var play = Play.new(seed, 2 * beat)
  _ = play.press("\r")
  for hold_up in hold_ups {
    _ = play.press(escape)
    drawn = reader.shelves(play.wait(beat * hold_up.beats)).prices()
    time_left = current_round(play.state).time_left()
    if hold_up.is_typing { play.session.send_keys("2") }
    play.session.advance(1ms * hold_up.ms)
    expect reader.shelves(play.screen()).prices() == drawn
    expect current_round(play.state).time_left() == time_left
  }

  // The clock goes on afterward.
  expect play.wait(12 * beat).contains("Time's up!")
}

test "the screen says what's wrong with a basket" {
  var play = Play.new(1)
  expect play.press("\r\r").contains("You still need 14 eggs and 2 kg of rice.")
  expect play.press("2").contains("Prices held")
  expect play.press("\r").contains("Put a label's letter right after the number")
  expect play.press("c").contains("×2")
  expect play.press("q").contains("There's no label \"q\".") and not play.session.has_quit()
}

test "a space after a number is pointed out at once, and again when time runs out" {
  var play = Play.new(1, beat)
  expect play.press("\rc f 2 a").contains("Put a label's letter right after the number")
  expect play.wait(6 * beat).contains("Put a label's letter right after the number")
}

test "Backspace deletes on a terminal that sends it as Ctrl-H" {
  var play = Play.new(1)
  _ = play.press("\r2cz{ctrl_h}")
  expect current_round(play.state).typed() == "2c"
}

test "every single byte that deletes in the library's own text input deletes from a basket" {
  key = "{Char(u8(each(0..128)))}"
  var session = ui.Session.new((20, 1)), text = ""
  session.send_keys("2cz{key}", uses_alt: false)
  _ = session.render((edit provider) => with ui.View = edit provider {
    _ = ui.text_input("input", edit text)
  })

  var play = Play.new(1)
  _ = play.press("\r2cz{key}")
  expect (current_round(play.state).typed() == "2c") == (text == "2c")
}

type BasketKey = Key
  where it is :a | :capital_d | :two | :zero | :space | :accent | :q | :backspace | :escape
    | :ctrl_u | :paste | :left_arrow

test "the basket holds just what was typed, and the screen shows it" (keys: [BasketKey; 30]) {
  var play = Play.new(1), typed = ""
  _ = play.press("\r")
  for key in keys {
    match key {
      :backspace => _ = typed.pop()
      :escape | :ctrl_u => typed.clear()
      :paste | :left_arrow => {}
      else => typed.add(key.bytes)
    }

    line = reader.columns(typed_row(play.press(key.bytes)), 3, 77)
    expect current_round(play.state).typed() == typed and not play.session.has_quit()
    expect line.trim_end() == typed.trim_end() or (typed == "" and line.contains("2a d means"))
  }
}

// Returns what Enter would say is mistyped, after these further keys.
fn mistake_at_enter(play: Play, keys: Str) -> Text? {
  var twin = copy play
  screen = twin.press("{keys}\r")
  if twin.state.refusal is some(:mistyped(_)) { notice_row(screen) } else { none }
}

type KeyCount = Int where 0 <= it <= 10

test "every mistake is named once no letter can mend it, and when time runs out" (
  keys: [BasketKey; 10],
  count: KeyCount,
) {
  var play = Play.new(1, beat)
  _ = play.press("\r")
  for key in keys[..count] {
    notice = notice_row(play.press(key.bytes))
    if mistake_at_enter(play, "g") is none {
      expect notice.contains("Prices held") or notice.contains("holds the prices")
    } else {
      expect notice == mistake_at_enter(play, "")
    }
  }

  // The receipt names just what was named while it was typed.
  mistake = if mistake_at_enter(play, "g") is none { none } else { mistake_at_enter(play, "") }
  reason = reason_row(play.wait(6 * beat))
  expect reason.contains("mistyped") == (mistake is not none)
  if mistake is some(message) { expect reason.ends_with(message) }
}

test "q quits from the rules, a receipt and the results" {
  var play = Play.new(1)
  screen = each("Enter start", "Enter go on", "Enter play again")
  while not play.screen().contains(screen) {
    if play.state.phase is :shopping(current) { _ = play.press(best_text(current)) }
    _ = play.press("\r")
    _ = play.wait(500ms)
  }

  _ = play.press("q")
  expect play.session.has_quit()
}

test "the clock doesn't catch up after the game is suspended" {
  var play = Play.new(1)
  before = shelf_rows(play.press("\r"))
  play.session.advance(10 * interval)
  expect shelf_rows(play.screen()) == before and current_round(play.state).elapsed == 0s
}

test "a larger window shows the same shelves in its middle" {
  var play = Play.new(1)
  before = shelf_rows(play.press("\r"))
  play.session.resize((columns + 40, 60))
  expect shelf_rows(play.screen()) == before.lines().map(row => " ".repeat(20) + row).join("\n")
}

test "the end of a long line stays in sight" {
  var play = Play.new(1)
  expect play.press("\r{"a ".repeat(60)}12b").contains("a a 12b")
}

test "the cheapest basket scores 100 and a star" {
  var play = Play.new(1)
  _ = play.press("\r")
  expect play.press("{best_text(current_round(play.state))}\r").contains("Score 100   ★ 1")
}

test "a basket with mints isn't called just what the list asked for" {
  var play = Play.new(130)
  (yours, best) = reader.receipts(play.press("\ra b f 2g\r"))
  expect yours.spare == "Just the list, plus 40 mints" and best.spare == yours.spare
}

test "the first screen gives the rules and the pace" {
  var play = Play.new(1)
  screen = play.screen()
  expect screen.contains("every 8s, and you have 48s") and not screen.contains("…")
}

test "the results list each basket, and Enter starts another game" {
  var play = Play.new(7)
  _ = play.press("\r")
  expect play.wait(6 * interval + 2s).contains("Time's up!")
  for _ in 0..4 {
    _ = play.go_on()
    _ = play.press("{best_text(current_round(play.state))}\r")
  }

  screen = play.go_on()
  for text in ["no sale", "Bargain hunter", "400 of 500 points, and 4 of 5 stars", "--seed 7"] {
    expect screen.contains(text)
  }

  expect play.go_on().contains("List 1 of 5   Score 0")
}

test "the game waits while the window is too small to show the prices" {
  var play = Play.new(1)
  before = play.press("\r")
  play.session.resize(each((columns - 1, min_rows), (columns, min_rows - 1)))
  expect play.press("2c").contains("Paused") and play.wait(interval).contains("Paused")
  play.session.resize((columns, min_rows))
  expect play.screen() == before
}

test "the longest list fits the smallest window" {
  var play = Play.new(1)
  screen = play.go_to_list(3)
  expect screen.contains("╭ j ")
    and screen.contains("holds the prices")
    and not screen.contains("…")
  expect play.press("99a99b99c99d99e99f99g99h99i99j\r").count("TOTAL") == 2
}

test "the longest receipt keeps its last rows in the smallest window" {
  var play = Play.new(42)
  _ = play.go_to_list(3)
  play.session.resize((columns, each(min_rows..=max_rows)))
  screen = play.press("99a99b99c99d99e99f99g99h99i99j\r")
  expect screen.count("TOTAL") == 2 and screen.count("Spare: ") == 2
  expect screen.contains("kg of pasta  ") and screen.contains("Enter go on")
}

type Tenths = Int where 0 <= it <= 30
type Step = keys(Text) | enter | rules | fill_list | erase | wait(Tenths) | resize(u8, u8)

test "nothing that a player does breaks the game" (seed: u32, is_rush: Bool, steps: List<Step>) {
  var play = Play.new(seed, 1s)
  if is_rush { _ = play.press("r") }
  for step in steps.first_items(30) {
    match step {
      :keys(text) => _ = play.press(text)
      :enter => _ = play.press("\r")
      :rules => _ = play.press("?")
      :fill_list => if play.state.phase is :shopping(current) {
        _ = play.press("{escape}{best_text(current)}")
      }
      :erase => _ = play.press(backspace)
      :wait(tenths) => _ = play.wait(beat * tenths)
      :resize(width, height) => play.session.resize((Int(width), Int(height)))
    }

    _ = play.screen()
    expect play.state.outcomes.size <= 5 or play.state.is_rush()
    expect play.state.score() <= 100 * play.state.outcomes.size
  }
}

test "the countdowns fit at the slowest pace" {
  var play = Play.new(1, 1h)
  expect play.press("\r").contains("21600s for this list")
  play.state.pass_time(5h)
  expect play.screen().contains("Last prices end in 3600s")
}

test "a receipt is titled with its basket in the plainest shorthand" {
  var play = Play.new(42, 600s)
  receipt = play.press("\rC,2D+E\r")
  expect receipt.contains("╭ Yours: c 2d e ─") and receipt.contains("Score 100   ★ 1")
  expect reader.receipts(receipt).0.total == 900
}

test "one more pack of mints reaches the coupon, and makes the basket cheaper" {
  (basket, coupon, total, score) = each(
    ("c f 2g", "No coupon: $11.60 of $12.00 counts", 1160, "42   ★ 0"),
    ("c f 3g", "Coupon: $12.20 of $12.00     -$3.00", 920, "95   ★ 1"),
  )

  var play = Play.new(42, 600s)
  receipt = play.press("\r{basket}\r")
  expect receipt.contains(coupon) and receipt.contains("Score {score}")
  expect reader.receipts(receipt).0.total == total
}
