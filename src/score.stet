// Scores a basket by how close it came to the cheapest.

pub const full_marks = 100

// A quick basket only earns a star if it scores this much.
pub const star_points = 80

pub type Points = Int where 0 <= it <= full_marks

// The rule, for claims. Each point that's lost covers half a percent of the cheapest total, and a
// basket loses the fewest that cover what it overpaid, or else all of them.
pub spec fn earns(score: Int, paid: Int, cheapest: Int) -> Bool {
  (score == 0 or covers(100 - score, paid, cheapest))
    and (score == 100 or not covers(99 - score, paid, cheapest))
}

spec fn covers(lost: Int, paid: Int, cheapest: Int) -> Bool {
  lost * cheapest >= 200 * (paid - cheapest)
}

// Each 1% over the cheapest costs two points. The loss is rounded up, so that even a cent counts.
pub fn points(paid: Int, cheapest: Int) -> Points {
  proved require 0 <= cheapest <= paid
  claim earns(result, paid, cheapest)
  claim (result == full_marks) == (paid == cheapest)

  over = paid - cheapest
  if over == 0 { return full_marks }
  if 2 * over >= cheapest { return 0 }
  full_marks - (2 * full_marks * over).ceil_div(cheapest)
}

pub proof fn paying_more_never_scores_more(less: Int, more: Int, cheapest: Int) {
  require 0 <= cheapest <= less <= more

  claim points(more, cheapest) <= points(less, cheapest)
}

expect points(1000, 1000) == 100 and points(1001, 1000) == 99 and points(1100, 1000) == 80
expect points(1495, 1000) == 1 and points(1500, 1000) == 0 and points(90_000, 1000) == 0
