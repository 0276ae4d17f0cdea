// ? brings the rules back once a game has begun.
import ./player { Play, backspace, escape }

// Returns the rows between the top row and the line of keys.
fn body(screen: Str) -> Text { screen.lines()[2..21].join("\n") }

fn key_line(screen: Str) -> Text { screen.lines()[21].trim() }

fn opening_rules(is_rush: Bool, interval: Duration = 8s) -> Text {
  var play = Play.new(42, interval)
  body(play.press(if is_rush { "r" } else { "" }))
}

test "? does nothing on the opening rules" {
  var play = Play.new(42)
  opening = play.press(each("", "r"))
  expect play.press("?") == opening
  expect play.press("\r").contains("need 14 eggs")
}

test "reading over a receipt costs no time, and other keys do nothing" {
  var play = Play.rush(42)
  _ = play.wait(5s)
  receipt = play.press("c 2d e\r")
  expect key_line(receipt) == "Enter go on   ? rules   q quit"
  rules = play.press("?")
  expect body(rules) == opening_rules(is_rush: true) and not rules.contains("Earned")
  expect key_line(rules) == "?, Esc or Enter go back   q quit"
  expect play.wait(20s) == rules
  for key in ["r", "a", backspace, "\x15"] { expect play.press(key) == rules }
  expect play.press(each(escape, "?", "\r")) == receipt
  _ = play.wait(2s)
  second = play.press("\r")
  expect second.contains("List 2   ") and second.contains("145s on the clock")
}

test "the ordinary results give way to the rules, which no longer ask for eggs" {
  var play = Play.new(42)
  results = play.go_to_list(5)
  expect key_line(results) == "Enter play again   ? rules   q quit"
  expect body(play.press("?")).lines().map(line => line.trim_end())
    == opening_rules(is_rush: false)
      .replace("You need", "List 1 is")
      .lines()
      .map(line => line.trim_end())
  expect play.press(each(escape, "?", "\r")) == results
}
