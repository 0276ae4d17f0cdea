// Helpers for tests that play the game.
import ./cheapest
import ./game { Game }
import ./round { Round }
import ./shorthand

pub fn current_round(playing: Game) -> Round {
  :shopping(current) = playing.phase else panic("no list is being shopped for")
  current
}

// Returns the shorthand for the cheapest basket at the prices on the screen.
pub fn best_text(current: Round) -> Text {
  items = cheapest.cheapest_basket(current.list, current.shown().prices)
  shorthand.format(items else panic("the list can't be filled"))
}
