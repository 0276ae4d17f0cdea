import ./player { best_text, current_round, pass_pauses }

const interval = 8s

fn started(seed: u32) -> Game {
  var game = Game.new(seed, interval)
  game.confirm()
  game
}

fn Game.type_text(edit self, text: Str) {
  for char in text.chars { @edit_basket(:add(char)) }
}

fn Game.buy_cheapest(edit self) {
  @type_text(best_text(current_round(self)))
  @confirm()
}

fn Game.go_on(edit self) {
  pass_pauses(edit self, 500ms)
  @confirm()
}

test "a perfect game is five lists, 500 points and five stars" {
  var game = started(u32(each(0..3)))
  expect current_round(game).list == first_list
  for size in [2, 2, 2, 3, 3] {
    expect current_round(game).list.size == size
    game.buy_cheapest()
    expect game.phase is :receipt(_)
    game.go_on()
  }

  expect game.phase is :finished and game.score() == 500 and game.stars() == 5

  seed = game.seed
  game.go_on()
  expect game.phase is :shopping(_) and game.score() == 0 and game.seed == seed + 1
}

test "a refused basket can be mended" {
  var game = started(1)
  game.type_text("2c")
  game.confirm()
  expect game.refusal is some(:still_needs(_)) and game.outcomes.is_empty()
  game.type_text("2f")
  expect game.refusal is none
  game.confirm()
  expect game.outcomes.size == 1
}

test "an Enter that comes just too late doesn't dismiss the receipt" {
  var game = started(1)
  game.pass_time(6 * interval)
  pass_pauses(edit game, 1s)
  game.confirm()
  expect game.phase is :receipt(outcome) and outcome.paid is none
  pass_pauses(edit game, 1s)
  game.confirm()
  expect game.phase is :shopping(_) and game.outcomes.size == 1
}

test "a seed gives the same shop to a quick player and a slow one" {
  var quick = started(7), slow = started(7)
  slow.pass_time(3 * interval)
  quick.buy_cheapest()
  slow.buy_cheapest()
  quick.go_on()
  slow.go_on()
  expect current_round(quick).shown() == current_round(slow).shown()
  expect current_round(started(7)).shown() != current_round(started(8)).shown()
}

fn started_rush(seed: u32, change_interval: Duration = interval) -> Game {
  var game = Game.new(seed, change_interval)
  game.switch_mode()
  game.confirm()
  game
}

test "rush hour's targets rise to 100, and its later lists have three products" {
  var game = started_rush(u32(each(0..3)))
  for size in [2, 2, 2] + List.filled(15, 3) {
    expect current_round(game).list.size == size
    game.buy_cheapest()
    game.go_on()
  }

  laps = game.race?.laps else panic("it isn't rush hour")
  expect laps.map(lap => Int(lap.target))[..6] == [70, 72, 74, 76, 78, 80]
  expect laps.map(lap => Int(lap.target))[14..] == [98, 100, 100, 100]
  expect laps.map(lap => lap.seconds)[14..] == [4, 0, 0, 0]
  expect current_round(game).time_left() == 570s and game.score() == 1800
}

test "rush hour's clock keeps its fractions, and a refused basket loses nothing" {
  var game = started_rush(42)
  game.pass_time(4300ms)
  game.type_text("c")
  game.confirm()
  game.type_text(" f")
  game.confirm()
  game.go_on()
  expect current_round(game).time_left() == 83700ms
}

test "a loss ends the run only if it leaves nothing on the clock" {
  spare = each(0s, 100ms)
  var game = started_rush(42)
  game.pass_time(60s - spare)
  game.type_text("9c 9f")
  game.confirm()
  game.go_on()
  expect if spare == 0s {
    game.phase is :finished
  } else {
    current_round(game).time_left() == spare
  }
}

test "a basket that the clock cuts off has no star, even if the labels never changed" {
  var game = started_rush(42, 600s)
  game.type_text("c 2d e")
  game.pass_time(90s)
  expect game.is_over() and game.score() == 100 and game.stars() == 0 and game.race?.left == 0s
}

test "a seed gives the same later lists and labels however rush hour is played" (seed: u32) {
  set_time_limit(120s)
  var quick = started_rush(seed), slow = started_rush(seed)
  for _ in 0..6 {
    expect current_round(quick).shown() == current_round(slow).shown()
    text = best_text(current_round(quick))
    slow.type_text("a")
    slow.edit_basket(:start_over)
    slow.type_text(text)
    slow.pass_time(interval)
    slow.confirm()
    quick.type_text(text)
    quick.confirm()
    quick.go_on()
    slow.go_on()
  }

  quick.pass_time(8 * interval)
  for _ in 0..8 { slow.pass_time(interval) }
  expect current_round(quick).shown().prices == current_round(slow).shown().prices
}

type Tenths = Int where 0 <= it <= 29

// Time passes before the first character and after it, and `mints` makes the basket dearer.
data Trip { before: Tenths, during: Tenths, mints: Tenths }

test "rush hour charges and scores the first five lists as the ordinary game does" (
  seed: u32,
  trips: [Trip; 5],
) {
  var ordinary = Game.new(seed, 1s), rushed = started_rush(seed, 1s)
  ordinary.confirm()
  for trip in trips {
    if rushed.is_over() or current_round(rushed).time_left() < 6s { return }
    expect make_trip(edit rushed, trip) == make_trip(edit ordinary, trip)
  }
}

// Returns the labels that were held, and the outcome.
fn make_trip(edit game: Game, trip: Trip) -> (Prices, Outcome?) {
  game.pass_time(100ms * trip.before)
  held = current_round(game).shown().prices
  game.type_text(
    "{best_text(current_round(game))} {trip.mints}{held.labels.last()?.letter else ' '}"
  )
  game.pass_time(100ms * trip.during)
  game.confirm()
  game.go_on()
  (held, game.outcomes.last())
}
