// Helpers for tests that play the game.
import extra/term_ui as ui
import ./cheapest
import ./game { Game }
import ./pause { PausedKey }
import ./round { Round }
import ./shorthand
import ./view

pub fn current_round(playing: Game) -> Round {
  :shopping(current) = playing.phase else panic("no list is being shopped for")
  current
}

// Returns the shorthand for the cheapest basket at the prices on the screen.
pub fn best_text(current: Round) -> Text {
  items = cheapest.cheapest_basket(current.list, current.shown().prices)
  shorthand.format(items else panic("the list can't be filled"))
}

// Winds on whichever pauses are running, and no other clock.
pub fn pass_pauses(edit playing: Game, time: Duration) {
  for key in PausedKey.all { playing.pass_pause(key, time) }
}

// A game in the smallest window. A Session runs the view with no terminal.
pub data Play { state: Game, session: ui.Session }

pub fn Play.new(seed: u32, interval: Duration = 8s) -> Play {
  Play { state: Game.new(seed, interval), session: ui.Session.new((80, 22)) }
}

pub fn Play.screen(edit self) -> Text {
  @session.render((edit provider) => with ui.View = edit provider { view.show(edit @state) }).text()
}

pub fn Play.press(edit self, keys: Str) -> Text {
  _ = @screen()
  @session.send_keys(keys, uses_alt: false)
  @screen()
}

// Lets time pass, with every beat on time.
pub fn Play.wait(edit self, time: Duration) -> Text {
  var left = time
  while left > 0s {
    _ = @screen()
    step = min(left, @session.next_timeout() else left)
    @session.advance(step)
    left -= step
  }

  @screen()
}

// Presses Enter once a new receipt or the results will take it. The half second isn't drawn, which
// keeps long games quick.
pub fn Play.go_on(edit self) -> Text {
  pass_pauses(edit @state, 500ms)
  @press("\r")
}

// Starts the game, and buys the cheapest basket for each list before this one. The first is 0.
pub fn Play.go_to_list(edit self, number: Int) -> Text {
  for _ in 0..number {
    _ = @go_on()
    _ = @press("{best_text(current_round(@state))}\r")
  }

  @go_on()
}

// Chooses rush hour on the rules screen, and starts its first list.
pub fn Play.rush(seed: u32, interval: Duration = 8s) -> Play {
  var play = Play.new(seed, interval)
  _ = play.press("r\r")
  play
}
