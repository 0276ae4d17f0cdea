// Enter and q do nothing for a moment after a receipt or the results appear.
import ./player { Play, best_text, current_round }
import ./reader

test "a doubled Enter and a stray q leave the receipt on the screen" {
  var play = Play.new(42)
  _ = play.press("\rc f\r")
  _ = play.wait(100ms)
  _ = play.press("\rq")
  screen = play.wait(2s)
  expect not play.session.has_quit() and screen.contains(": 68 points")
  expect reader.receipts(screen).0.total == 1040
  expect play.press("\r").contains("List 2 of 5")
}

test "a doubled Enter on the last receipt leaves the results on the screen" {
  var play = Play.new(42)
  _ = play.go_to_list(4)
  _ = play.press("{best_text(current_round(play.state))}\r")
  _ = play.wait(2s)
  _ = play.press("\r")
  _ = play.wait(100ms)
  _ = play.press("\r")
  expect play.wait(2s).contains("The shop has closed")
}

test "q does nothing one second after a time-out, and quits after two" {
  var play = Play.new(42)
  _ = play.press("\r")
  expect play.wait(49s).contains("Time's up!")
  _ = play.press("q")
  expect not play.session.has_quit()
  _ = play.wait(1s)
  _ = play.press("q")
  expect play.session.has_quit()
}
