// ? brings the rules back once a game has begun.
import ./keys { Key, WayBack, backspace, ctrl_h, ctrl_u, escape }
import ./player { Play, best_text, current_round, pass_pauses }
import ./reader
import ./rows { all_but_shelves, body, countdown_row, key_line, top_row }

fn opening_rules(is_rush: Bool, interval: Duration = 8s) -> Text {
  var play = Play.new(42, interval)
  body(play.press(if is_rush { "r" } else { "" }))
}

test "? does nothing on the opening rules" {
  var play = Play.new(42)
  opening = play.press(each("", "r"))
  expect play.press("?") == opening
  expect play.press("\r").contains("need 14 eggs")
}

test "reading over a receipt costs no time, and other keys do nothing" {
  var play = Play.rush(42)
  _ = play.wait(5s)
  receipt = play.press("c 2d e\r")
  expect key_line(receipt) == "Enter go on   ? rules   q quit"
  rules = play.press("?")
  expect body(rules) == opening_rules(is_rush: true) and not rules.contains("Earned")
  expect key_line(rules) == "?, Esc or Enter go back   q quit"
  expect play.wait(20s) == rules
  for key in ["r", "a", backspace, ctrl_u] { expect play.press(key) == rules }
  expect play.press(each(escape, "?", "\r")) == receipt
  _ = play.wait(2s)
  second = play.press("\r")
  expect second.contains("List 2   ") and second.contains("145s on the clock")
}

test "the ordinary results give way to the rules, which no longer ask for eggs" {
  var play = Play.new(42)
  results = play.go_to_list(5)
  expect key_line(results) == "Enter play again   ? rules   q quit"
  expect body(play.press("?")).lines().map(line => line.trim_end())
    == opening_rules(is_rush: false)
      .replace("You need", "List 1 is")
      .lines()
      .map(line => line.trim_end())
  expect play.press(each(escape, "?", "\r")) == results
}

fn Play.typed(self) -> Text { current_round(@state).typed() }

test "the rules cover the shelves, and putting them away does nothing else" {
  var play = Play.new(42, 600s)
  _ = play.press("\r")
  shelves = play.press(each("", "c 2d e", "c\r"))
  typed = play.typed()
  expect key_line(shelves).ends_with("? rules   Ctrl-C quit")

  rules = play.press("?")
  expect body(rules) == opening_rules(is_rush: false, interval: 600s)
  expect top_row(rules) == "3600s for this list" and not rules.contains("…")
  expect key_line(rules) == "?, Esc or Enter go back, or just carry on typing   Ctrl-C quit"
  expect play.press(each("?", escape, "\r")) == shelves and play.typed() == typed
  expect shelves.contains("Your first character holds the prices.") == (typed == "")
}

test "typing puts the rules away, and loses no keystroke" {
  (before, after) = each(("c 2", "d e"), ("", "c 2d e"))
  var play = Play.new(42, 600s)
  _ = play.press("\r{before}?")
  _ = play.wait(1s)
  expect play.press(after[..1]).contains("need 14 eggs")
  expect play.press(after[1..]).contains("│ c 2d e ")
  receipt = play.press("\r")
  expect reader.receipts(receipt).0.total == 900 and receipt.contains("Score 100   ★ 1")
}

test "deleting puts the rules away, and so does a q, which is typed" {
  (key, typed) = each((backspace, "c 2d "), (ctrl_h, "c 2d "), (ctrl_u, ""), ("q", "c 2d eq"))
  var play = Play.new(42, 600s)
  _ = play.press("\rc 2d e?")
  expect play.press(key).contains("need 14 eggs") and play.typed() == typed
  expect not play.session.has_quit()
}

test "rush hour's clock runs down over its rules, and the prices stay held" {
  var play = Play.rush(42)
  first = reader.shelves(play.screen()).prices()
  _ = play.wait(1s)
  rules = play.press("c 2d e?")
  expect body(rules) == opening_rules(is_rush: true) and not rules.contains("…")
  for seconds in reverse 82..=89 {
    expect top_row(play.screen()) == "{seconds}s on the clock"
    expect body(play.wait(1s)) == body(rules)
  }

  shelves = play.press(escape)
  expect reader.shelves(shelves).prices() == first and shelves.contains("you still pay")
  _ = play.wait(1s)
  receipt = play.press("\r")
  expect reader.receipts(receipt).0.total == 900 and receipt.contains("Score 100   ★ 0")
  expect receipt.contains("Clock 80s → 110s")
}

test "when time runs out, the receipt takes the rules' place" {
  var play = Play.new(42, 2s)
  _ = play.press("\rc 2d e?")
  expect top_row(play.wait(11900ms)) == "1s for this list"
  receipt = play.wait(100ms)
  expect reader.receipts(receipt).0.total == 900 and receipt.contains("Score 100   ★ 0")
  expect play.press("\r") == receipt
  _ = play.wait(2s)
  second = play.press("\r")
  expect second.contains("List 2 of 5") and reader.shelves(second).list.size == 2
}

test "typing and deleting do nothing while the rules hide new labels" {
  var play = Play.new(42), watching = Play.new(42)
  _ = play.press("\r?")
  _ = watching.press("\r")
  expect key_line(play.wait(7900ms)).contains("carry on typing")
  rules = play.wait(100ms)
  expect key_line(rules) == "?, Esc or Enter go back   New labels: you must go back before you type"
  for key in ["c", "2", " ", "q", backspace, ctrl_h, ctrl_u] { expect play.press(key) == rules }
  expect play.press(each("?", escape, "\r")) == watching.wait(8s) and not play.session.has_quit()
  expect play.press("2c 2f\r") == watching.press("2c 2f\r")
}

test "a basket that's typed over new labels isn't taken, and can be typed after going back" {
  var play = Play.new(42), watching = Play.new(42)
  _ = play.press("\r?")
  _ = watching.press("\r")
  rules = play.wait(9s)
  expect play.press("3a 2b f{backspace}") == rules

  shelves = play.press("\r")
  expect shelves == watching.wait(9s) and shelves.contains("Your first character holds the prices.")
  receipt = play.press("4a 3e\r")
  expect reader.receipts(receipt).0.total == 770 and receipt.contains("Score 100   ★ 1")
}

test "a basket that's under way takes its next character after a change" {
  var play = Play.new(42)
  _ = play.press("\rc 2?")
  expect key_line(play.wait(9s)).contains("carry on typing")
  receipt = play.press("d e\r")
  expect reader.receipts(receipt).0.total == 900 and receipt.contains("Score 100   ★ 0")
}

test "the rules fit over the shelves at the slowest pace" {
  var play = Play.new(42, 1h)
  rules = play.press(each("\r?", "r\r?"))
  expect rules.contains("every 3600s") and not rules.contains("…")
}

type Lag = Int where 0 <= it <= 450
type Action = nothing | mints | fill_list | erase | start_over | enter

// One player reads for `ms` while another looks at the screen, and then both take the action.
data Glance { ms: Lag, way_back: WayBack, action: Action }

fn Play.act(edit self, action: Action) -> Text {
  is_shopping = @state.phase is :shopping(_)
  @press(match action {
    :nothing => ""
    :mints => "g"
    :fill_list => if is_shopping { best_text(current_round(@state)) } else { "" }
    :erase => backspace
    :start_over => escape
    :enter => "\r"
  })
}

test "a player who keeps reading has the same time, labels, basket and score as one who doesn't" (
  seed: u32,
  is_rush: Bool,
  glances: [Glance; 10],
) {
  var reading = Play.new(seed, 200ms)
  _ = reading.press(if is_rush { "r\r" } else { "\r" })
  var watching = copy reading
  for glance in glances {
    _ = reading.press("?")
    _ = reading.wait(1ms * glance.ms)
    expected = watching.wait(1ms * glance.ms)
    if watching.state.phase is not :shopping(_) {
      expect reading.screen() == expected and reading.state.outcomes == watching.state.outcomes
      return
    }

    expect countdown_row(expected).ends_with(" {top_row(reading.screen())}")
    shelves = reading.press(glance.way_back.bytes)

    // Only the notes may differ, since the reader saw fewer changes.
    expect reader.shelves(shelves).prices() == reader.shelves(expected).prices()
    expect all_but_shelves(shelves) == all_but_shelves(expected)
    expect current_round(reading.state).elapsed == current_round(watching.state).elapsed

    // The key that brought back the shelves would be ignored for now, as pause.tests checks.
    if glance.action is :enter | :start_over { pass_pauses(edit reading.state, 500ms) }
    after = reading.act(glance.action)
    expected_after = watching.act(glance.action)
    if watching.state.phase is not :shopping(_) {
      expect after == expected_after
      return
    }
  }
}

// A player who presses nothing waits for the labels to change.
type HoldKey = Key where it is :question_mark | :a | :space | :backspace | :escape | :nothing

test "a first character holds the last labels on the screen, whenever the rules are read" (
  seed: u32,
  keys: [HoldKey; 30],
) {
  var play = Play.rush(seed, 100ms)
  var seen = reader.shelves(play.screen()).prices()
  for key in keys {
    screen = if key is :nothing { play.wait(100ms) } else { play.press(key.bytes) }
    current = current_round(play.state)
    expect not current.typed().contains("?")
    if current.draft is some(draft) { expect draft.board.prices == seen }
    if screen.contains("╭ Basket") {
      shown = reader.shelves(screen).prices()
      if shown != seen { expect current.shown().before == seen }
      seen = shown
    }
  }
}

// The player waits for `ms`, and then types a space or a letter.
data Stroke { ms: Lag, is_space: Bool }

test "what's typed over the rules is taken whole or not at all, whenever the labels change" (
  seed: u32,
  has_begun: Bool,
  strokes: [Stroke; 4],
) {
  var play = Play.rush(seed, 300ms), whole = if has_begun { "2" } else { "" }
  _ = play.press("{whole}?")
  for at, stroke in strokes {
    key = if stroke.is_space { " " } else { "abcd"[at..at + 1] }
    _ = play.wait(1ms * stroke.ms)
    screen = play.press(key)
    whole.add(key)
    expect if screen.contains("╭ Basket") {
      play.typed() == whole
    } else {
      play.typed() == "" and not has_begun
    }
  }
}
