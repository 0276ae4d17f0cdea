// Enter and q do nothing for a moment after a receipt or the results appear, and nor does the key
// that has just brought back the shelves.
import ./keys { Key, WayBack, escape }
import ./player { Play, best_text, current_round }
import ./reader

test "a doubled Enter and a stray q leave the receipt on the screen" {
  var play = Play.new(42)
  _ = play.press("\rc f\r")
  _ = play.wait(100ms)
  _ = play.press("\rq")
  screen = play.wait(2s)
  expect not play.session.has_quit() and screen.contains(": 68 points")
  expect reader.receipts(screen).0.total == 1040
  expect play.press("\r").contains("List 2 of 5")
}

test "a doubled Enter on the last receipt leaves the results on the screen" {
  var play = Play.new(42)
  _ = play.go_to_list(4)
  _ = play.press("{best_text(current_round(play.state))}\r")
  _ = play.wait(2s)
  _ = play.press("\r")
  _ = play.wait(100ms)
  _ = play.press("\r")
  expect play.wait(2s).contains("The shop has closed")
}

test "q does nothing one second after a time-out, and quits after two" {
  var play = Play.new(42)
  _ = play.press("\r")
  expect play.wait(49s).contains("Time's up!")
  _ = play.press("q")
  expect not play.session.has_quit()
  _ = play.wait(1s)
  _ = play.press("q")
  expect play.session.has_quit()
}

type Arrival = rung_up | timed_out | results

// Plays until the screen has just appeared. A last Enter comes `lag` after one of the clock's
// beats.
fn arrive(arrival: Arrival, lag: Duration) -> Play {
  var play = Play.new(42, 200ms)
  _ = play.go_to_list(if arrival is :results { 4 } else { 0 })
  _ = play.press(best_text(current_round(play.state)))
  match arrival {
    :rung_up => {}
    :timed_out => {
      _ = play.wait(1200ms)
      return play
    }
    :results => {
      _ = play.press("\r")
      _ = play.wait(500ms)
    }
  }

  _ = play.wait(lag)
  _ = play.press("\r")
  play
}

type Lag = Int where 0 <= it <= 99
type Percent = Int where 0 <= it <= 99

data Stray { percent_through: Percent, is_q: Bool }

test "Enter and q do nothing for just as long as the pause, whenever they're pressed" (
  arrival: Arrival,
  lag: Lag,
  strays: [Stray; 3],
  ends_with_q: Bool,
) {
  var play = arrive(arrival, 1ms * lag), waited = 0s
  screen = play.screen()
  expect screen.contains(if arrival is :results { "Enter play again" } else { "Enter go on" })

  pause = if arrival is :timed_out { 1500ms } else { 500ms }
  for stray in strays.sorted_by(each => each.percent_through) {
    pressed_at = pause * stray.percent_through / 100
    _ = play.wait(pressed_at - waited)
    waited = pressed_at
    expect play.press(if stray.is_q { "q" } else { "\r" }) == screen
  }

  _ = play.wait(pause - 1ms - waited)
  expect play.press("\rq") == screen
  expect play.wait(1ms) == screen and not play.session.has_quit()

  next = play.press(if ends_with_q { "q" } else { "\r" })
  expect if ends_with_q { play.session.has_quit() } else { next.contains("Enter ring it up") }
}

test "a second Enter does nothing if the game is held up before it's read" {
  var play = arrive(each(Arrival.all), 0s)
  screen = play.screen()
  play.session.send_keys("\r")
  play.session.advance(2s)
  expect play.screen() == screen
}

test "a doubled Enter over the rules doesn't go past the screen behind them" (
  arrival: Arrival,
  lag: Lag,
  is_pause_over: Bool,
) {
  var play = arrive(arrival, 0s)
  screen = play.screen()
  _ = play.press("?")
  _ = play.wait((if is_pause_over { 2s } else { 300ms }) + 1ms * lag)
  expect play.press("\r") == screen
  _ = play.wait(499ms)
  expect play.press("\r") == screen

  // Only a time-out's longer pause outlasts the half second.
  _ = play.wait(1ms)
  expect (play.press("\r") == screen) == (arrival is :timed_out and not is_pause_over)
}

test "Esc and ? put the rules away without starting a pause" {
  var play = arrive(each(Arrival.all), 0s)
  _ = play.press("?")
  _ = play.wait(1500ms)
  expect play.press("{each("?", escape)}\r").contains("Enter ring it up")
}

test "holding down ? for three seconds doesn't stop a pause from running out" {
  (is_timed_out, key) = (each(false, true), each("\r", "q"))
  var play = Play.new(42, if is_timed_out { 1s } else { 8s })
  _ = play.press("\r")
  receipt = if is_timed_out { play.wait(6s) } else { play.press("c 2d e\r") }
  expect receipt.contains("Enter go on")
  for _ in 0..90 {
    _ = play.press("?")
    _ = play.wait(1s / 30)
  }

  next = play.press(key)
  expect if key == "q" { play.session.has_quit() } else { next.contains("List 2 of 5") }
}

type Gap = Int where 0 <= it <= 120

// The rules come up after `before` ms, and are put away after `reading` more.
data Peek { before: Gap, reading: Gap, way_back: WayBack }

test "however the rules come and go, a pause ends on time, or half a second after their Enter" (
  arrival: Arrival,
  lag: Lag,
  peeks: [Peek; 4],
) {
  var play = arrive(arrival, 1ms * lag), now = 0s
  var end = if arrival is :timed_out { 1500ms } else { 500ms }
  screen = play.screen()
  for peek in peeks {
    if now + 1ms * (peek.before + peek.reading) >= end { break }
    _ = play.wait(1ms * peek.before)
    _ = play.press("?")
    _ = play.wait(1ms * peek.reading)
    now += 1ms * (peek.before + peek.reading)
    if peek.way_back is :enter { end = max(end, now + 500ms) }
    expect play.press(peek.way_back.bytes) == screen
  }

  _ = play.wait(end - now - 1ms)
  expect play.press("\rq") == screen and not play.session.has_quit()
  _ = play.wait(1ms)
  expect play.press("\r").contains("Enter ring it up")
}

test "q over the rules waits for the pause, and then quits" {
  var play = arrive(each(Arrival.all), 0s)
  rules = play.press("?")
  expect play.press("q") == rules and not play.session.has_quit()
  _ = play.wait(1500ms)
  _ = play.press("q")
  expect play.session.has_quit()
}

test "the opening rules and a new list have no pause" {
  var play = Play.new(42)
  expect play.press("\rc f\r").contains("Enter go on")
  _ = play.wait(500ms)
  expect play.press("\r\r").contains("You still need")
}

// Types the basket at a slow pace, and brings up the rules.
fn reading_over(basket: Str) -> Play {
  var play = Play.new(42, 600s)
  _ = play.press("\r{basket}?")
  play
}

test "a doubled Enter or Esc over the rules only brings back the shelves" {
  key = each("\r", escape)
  var play = reading_over("c f")
  _ = play.press(key)
  _ = play.wait(100ms)
  shelves = play.press(key)
  expect shelves.contains("│ c f ") and shelves.contains("Prices held")

  _ = play.wait(1s)
  next = play.press(key)
  expect if key == escape {
    next.contains("Your first character holds the prices.")
  } else {
    reader.receipts(next).0.total == 1040 and next.contains(": 68 points")
  }
}

test "the key that didn't bring back the shelves acts at once" {
  (first, second) = each(("\r", escape), (escape, "\r"))
  var play = reading_over("c f")
  _ = play.press(first)
  _ = play.wait(100ms)
  screen = play.press(second)
  expect if second == escape {
    current_round(play.state).draft is none and screen.contains("Your first character holds")
  } else {
    reader.receipts(screen).0.total == 1040 and screen.contains(": 68 points")
  }
}

test "typing after the rules lets the next Enter through at once" {
  var play = reading_over("c 2d")
  for key in ["\r", " ", "e"] {
    _ = play.press(key)
    _ = play.wait(100ms)
  }

  receipt = play.press("\r")
  expect reader.receipts(receipt).0.total == 900 and receipt.contains("Score 100   ★ 1")
}

type Wait = Int where 0 <= it <= 300

// Label g is the mints.
type ShelfKey = Key where it is :enter | :escape | :question_mark | :g | :backspace | :ctrl_u

// After `ms`, the player presses the key, and perhaps ? just before it.
data Stroke { ms: Wait, reads: Bool, key: ShelfKey }

test "the key that brought back the shelves does nothing for half a second, or until an edit" (
  strokes: [Stroke; 8],
) {
  var play = reading_over("c f"), basket = "c f", is_reading = true, now = 0s
  var enter_works_at = 0s, esc_works_at = 0s
  for stroke in strokes {
    before = play.wait(1ms * stroke.ms)
    now += 1ms * stroke.ms
    if stroke.reads and not is_reading { _ = play.press("?") }
    is_reading = is_reading or stroke.reads
    screen = play.press(stroke.key.bytes)
    match stroke.key {
      :enter if is_reading => enter_works_at = now + 500ms
      :escape if is_reading => esc_works_at = now + 500ms
      :enter if now < enter_works_at => expect screen == before
      :escape if now < esc_works_at => expect screen == before
      :enter if basket.starts_with("c f") => {
        expect screen.contains("Enter go on")
        return
      }
      :enter => expect screen.contains("You still need")
      :question_mark => {}
      :g => basket.add("g")
      :backspace => _ = basket.pop()
      :escape | :ctrl_u => basket.clear()
      else => panic("{stroke.key} isn't in the mix")
    }

    is_edit =
      stroke.key is :g | :backspace | :ctrl_u or (stroke.key is :escape and now >= esc_works_at)
    if is_edit { (enter_works_at, esc_works_at) = (now, now) }
    is_reading = stroke.key is :question_mark and not is_reading
    expect screen.contains("╭ Basket") == not is_reading

    // No key gains or loses any of the list's time.
    current = current_round(play.state)
    expect current.typed() == basket and current.elapsed == 100ms * (now.ms() / 100)
  }
}

test "the half second over the shelves is exact, and a hold-up doesn't use it up" (
  lag: Lag,
  is_esc: Bool,
  is_held_up: Bool,
) {
  key = if is_esc { escape } else { "\r" }
  var play = reading_over("c f")
  _ = play.wait(1ms * lag)
  _ = play.press(key)
  if is_held_up {
    play.session.send_keys(key)
    play.session.advance(2s)
  }

  _ = play.wait(499ms)
  expect play.press(key).contains("│ c f ")
  _ = play.wait(1ms)
  expect not play.press(key).contains("│ c f ")
}
