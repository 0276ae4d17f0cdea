// q asks before it throws a run away.
import ./keys { Key, ctrl_u, pasted }
import ./player { Play, best_text, current_round }
import ./rows { above_key_line, key_line }

const question = "Quit? This run won't be saved. Press y to quit, or any other key to stay."

test "q asks on a receipt in the middle of a run, and a second q only asks again" {
  var play = Play.rush(42)
  _ = play.press("c 2d e\r")
  receipt = play.wait(1s)
  expect play.press("y") == receipt and not play.session.has_quit()

  asking = play.press("q")
  expect not play.session.has_quit() and key_line(asking) == question
  expect above_key_line(asking) == above_key_line(receipt)
  expect play.press("q") == asking and play.wait(10s) == asking and not play.session.has_quit()

  second = play.press("\r")
  expect second.contains("List 2   ") and second.contains("150s on the clock")
  _ = play.press("9c 9f\r")
  _ = play.wait(1s)
  _ = play.press("qy")
  expect play.session.has_quit()
}

test "in the ordinary game, q on the first receipt quits without asking" {
  var play = Play.new(42)
  _ = play.press("\rc 2d e\r")
  _ = play.wait(1s)
  _ = play.press("q")
  expect play.session.has_quit()
}

type RunKey = Key
  where it is :q | :y | :capital_y | :question_mark | :enter | :escape | :backspace | :a | :tab
    | :left_arrow | :ctrl_u

// Any list that's open is rung up first, cheaply or dearly, and then the keys follow at once or
// after a wait.
data Turn { is_dear: Bool, waits: Bool, starts_with_q: Bool, keys: [RunKey; 2] }

test "a run under way ends only by y at the question, which changes nothing else" (
  seed: u32,
  turns: [Turn; 8],
) {
  // The twin leaves out each q that should only ask.
  var play = Play.rush(seed), twin = Play.rush(seed), is_asked = false
  for turn in turns {
    if play.state.phase is :shopping(current) {
      basket = "{ctrl_u}{best_text(current)}{if turn.is_dear { " 99a" } else { "" }}\r"
      expect play.press(basket) == twin.press(basket)
    }

    if turn.waits { _ = (play.wait(500ms), twin.wait(500ms)) }
    for key in (if turn.starts_with_q { [Key.q] } else { List<Key>() }) + copy turn.keys[..] {
      is_run_at_stake = twin.state.phase is :receipt(_) and not twin.state.is_over()
      is_q_heard =
        key is :q and twin.state.phase is not :shopping(_) and not twin.state.is_paused(:enter)
      screen = play.press(key.bytes)
      expect play.session.has_quit()
        == ((is_asked and key is :y) or (is_q_heard and not is_run_at_stake))
      if play.session.has_quit() { return }

      is_asked = is_q_heard
      if is_asked {
        expect key_line(screen) == question
          and above_key_line(screen) == above_key_line(twin.screen())
      } else {
        expect screen == twin.press(key.bytes)
      }
    }
  }
}

test "a paste doesn't answer the question, and nor does a key in a window that's too small" {
  var play = Play.rush(42)
  _ = play.press("c 2d e\r")
  _ = play.wait(1s)
  asking = play.press(each("q", "?q"))
  expect key_line(asking) == question and play.press(pasted("y")) == asking
  play.session.resize((79, 22))
  _ = play.press("y")
  play.session.resize((80, 22))
  expect play.screen() == asking and not play.session.has_quit()
}
