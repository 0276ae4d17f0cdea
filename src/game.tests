import ./player { best_text, current_round }

const interval = 8s

fn started(seed: u32) -> Game {
  var game = Game.new(seed, interval)
  game.confirm()
  game
}

fn Game.type_text(edit self, text: Str) {
  for char in text.chars { @edit_basket(:add(char)) }
}

fn Game.buy_cheapest(edit self) {
  @type_text(best_text(current_round(self)))
  @confirm()
}

fn Game.go_on(edit self) {
  @pass_time(500ms)
  @confirm()
}

test "a perfect game is five lists, 500 points and five stars" {
  var game = started(u32(each(0..3)))
  expect current_round(game).list == first_list
  for size in [2, 2, 2, 3, 3] {
    expect current_round(game).list.size == size
    game.buy_cheapest()
    expect game.phase is :receipt(_)
    game.go_on()
  }

  expect game.phase is :finished and game.score() == 500 and game.stars() == 5

  seed = game.seed
  game.go_on()
  expect game.phase is :shopping(_) and game.score() == 0 and game.seed == seed + 1
}

test "a refused basket can be mended" {
  var game = started(1)
  game.type_text("2c")
  game.confirm()
  expect game.refusal is some(:still_needs(_)) and game.outcomes.is_empty()
  game.type_text("2f")
  expect game.refusal is none
  game.confirm()
  expect game.outcomes.size == 1
}

test "an Enter that comes just too late doesn't dismiss the receipt" {
  var game = started(1)
  game.pass_time(6 * interval)
  game.pass_time(1s)
  game.confirm()
  expect game.phase is :receipt(outcome) and outcome.paid is none
  game.pass_time(1s)
  game.confirm()
  expect game.phase is :shopping(_) and game.outcomes.size == 1
}

test "a seed gives the same shop to a quick player and a slow one" {
  var quick = started(7), slow = started(7)
  slow.pass_time(3 * interval)
  quick.buy_cheapest()
  slow.buy_cheapest()
  quick.go_on()
  slow.go_on()
  expect current_round(quick).shown() == current_round(slow).shown()
  expect current_round(started(7)).shown() != current_round(started(8)).shown()
}
