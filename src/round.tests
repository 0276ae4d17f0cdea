import ./model
import ./player { best_text }

const interval = 8s
const shopping = [Need { product: :eggs, amount: 14 }, Need { product: :rice, amount: 2000 }]

// This fills the list whatever the pack sizes are.
const plenty = "2c 2f"

fn new_round(seed: Int, time_limit: Duration = 6 * interval) -> Round {
  Round.new(copy shopping, interval, time_limit, random.new(seed))
}

fn Round.type_text(edit self, text: Str) {
  for char in text.chars { @type_char(char) }
}

fn Round.refusal(self) -> Refusal? {
  _ = @check_out() catch refusal { return refusal }
  none
}

test "the labels change on the beat, and stop when time is up" {
  var round = new_round(1)
  first = round.shown().prices
  round.pass_time(interval - 1ms)
  expect round.shown().prices == first and round.time_to_change() == 1ms
  round.pass_time(1ms)
  expect round.shown().prices != first and round.shown().before == first
  round.pass_time(5 * interval)
  expect round.shown().number == 5 and round.time_left() == 0s
}

test "with more time the same labels go on changing, but not at the moment that it's up" {
  (time_limit, last) = each((88s, 10), (88s + 100ms, 11), (90s, 11))
  var long = new_round(1, time_limit), usual = new_round(1)
  for _ in 0..6 {
    expect long.shown() == usual.shown()
    long.pass_time(interval)
    usual.pass_time(interval)
  }

  expect long.shown().number == 6 and long.shown().prices != usual.shown().prices
  long.pass_time(long.time_left())
  expect long.shown().number == last
}

test "the cheapest basket gets full marks, even if the labels change as it's typed" (seed: u32) {
  var round = new_round(seed)
  text = best_text(round)
  round.type_text(text[..1])
  round.pass_time(2 * interval)
  round.type_text(text[1..])
  outcome = round.check_out()
  expect outcome.paid == outcome.cheapest and outcome.points == 100 and not outcome.beat_the_change
}

test "covered labels go on changing, and are compared with the ones that were seen" {
  changes = each(0..=3)
  var covered = new_round(1), watched = new_round(1)
  first = covered.shown().prices
  covered.cover()
  for _ in 0..changes {
    covered.pass_time(interval)
    watched.pass_time(interval)
  }

  expect covered.seen().prices == first and covered.has_unseen_labels() == (changes > 0)
  covered.uncover()
  expect covered.shown() == Board { ..watched.shown(), before: first }
  expect covered.seen() == covered.shown() and not covered.has_unseen_labels()
}

test "covering held labels hides no change" {
  var round = new_round(1)
  round.type_text("2")
  held = round.shown()
  round.cover()
  round.pass_time(2 * interval)
  expect round.seen() == held and not round.has_unseen_labels()
}

test "a basket beats the change if it's rung up under the labels that it began with" {
  var round = new_round(1)
  round.pass_time(interval)
  round.type_text(plenty)
  round.pass_time(interval - 1ms)
  expect round.check_out().beat_the_change
  round.pass_time(1ms)
  expect not round.check_out().beat_the_change
}

test "a star takes both speed and 80 points" {
  var round = new_round(1)
  round.type_text(plenty)
  outcome = round.check_out()
  expect Outcome { ..outcome, points: 80 }.has_star()
  expect not Outcome { ..outcome, points: 79 }.has_star()
  expect not Outcome { ..outcome, points: 100, beat_the_change: false }.has_star()
}

test "a basket that's mistyped or too small is refused" {
  var round = new_round(1)
  expect round.refusal() == :still_needs(copy shopping)
  round.type_text("2c")
  expect round.refusal() == :still_needs([shopping[1]])
  round.type_text(" 2f 3")
  expect round.refusal() == :mistyped(:unfinished)
}

test "when time runs out, only a basket that fills the list scores, and without a star" {
  var round = new_round(1)
  round.pass_time(5 * interval)
  text = best_text(round)
  round.type_text(text[..1])
  round.pass_time(interval)
  expect round.time_out().paid is none and round.time_out().points == 0
  round.type_text(text[1..])
  expect round.time_out().points == 100 and not round.time_out().beat_the_change
}

type Seconds = Int where 0 <= it <= 10
type Step = space | backspace | escape | wait(Seconds)

test "a basket is charged at the prices of its first character" (seed: u32, steps: List<Step>) {
  // The twin is never typed into, so it shows what the shop's labels say at each moment.
  var round = new_round(seed), twin = new_round(seed), length = 0, held = twin.shown().prices
  for step in steps {
    match step {
      :space => {
        round.type_char(' ')
        length += 1
      }
      :backspace => {
        round.delete_char()
        length = max(length - 1, 0)
      }
      :escape => {
        round.start_over()
        length = 0
      }
      :wait(seconds) => {
        round.pass_time(1s * seconds)
        twin.pass_time(1s * seconds)
      }
    }

    if length == 0 { held = twin.shown().prices }
    expect round.shown().prices == held
  }

  round.type_text(plenty)
  items = [Item { label: held.labels[2], count: 2 }, Item { label: held.labels[5], count: 2 }]
  expect round.check_out().paid?.total() == model.lowest_total(items, held.coupon)
}
