// q asks before it throws a run away.
import ./player { Play }

const question = "Quit? This run won't be saved. Press y to quit, or any other key to stay."

fn key_line(screen: Str) -> Text { screen.lines()[21].trim() }

test "q asks on a receipt in the middle of a run, and a second q only asks again" {
  var play = Play.rush(42)
  _ = play.press("c 2d e\r")
  receipt = play.wait(1s)
  expect play.press("y") == receipt and not play.session.has_quit()

  asking = play.press("q")
  expect not play.session.has_quit() and key_line(asking) == question
  expect asking.lines()[..21] == receipt.lines()[..21]
  expect play.press("q") == asking and play.wait(10s) == asking and not play.session.has_quit()

  second = play.press("\r")
  expect second.contains("List 2   ") and second.contains("150s on the clock")
  _ = play.press("9c 9f\r")
  _ = play.wait(1s)
  _ = play.press("qy")
  expect play.session.has_quit()
}

test "in the ordinary game, q on the first receipt quits without asking" {
  var play = Play.new(42)
  _ = play.press("\rc 2d e\r")
  _ = play.wait(1s)
  _ = play.press("q")
  expect play.session.has_quit()
}
