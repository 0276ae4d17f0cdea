// Finds the cheapest basket that fills a list.
//
// The products can't be solved one at a time, because the coupon ties them together. So this is a
// branch-and-bound search over all of the labels, which runs once without the coupon and once more
// for a basket that reaches its minimum spend.
part proofs/cheapest

import ./basket { Item, fills, held, is_from, max_count }
import ./register {
  Line, accounts_for, amount_due, before_coupon, last_line, packs_in, ring_up, toward_coupon,
}
import ./shop { Cents, Coupon, Label, Need, Prices, Product }

// Returns an item for each label, in the same order, or none if no basket fills the list.
pub fn cheapest_basket(list: [Need], prices: Prices) -> List<Item>? {
  claim if result is some(items) { is_from(items, prices.labels) and fills(list, items) }

  // No basket that fills the list rings up for less, however its packs are given to offers.
  claim every other: List<Item> {
    every lines: List<Line> {
      if is_from(other, prices.labels) and fills(list, other) and accounts_for(lines, other) {
        result is some(items)
          and amount_due(ring_up(items, prices.coupon).lines, prices.coupon)
            <= amount_due(lines, prices.coupon)
      }
    }
  }

  prove every other: List<Item> {
    every lines: List<Line> {
      if is_from(other, prices.labels) and fills(list, other) and accounts_for(lines, other) {
        meets(lines, prices.labels, list, 0)
      }
    }
  }

  plain = try search(prices.labels, list, 0, none)
  coupon = prices.coupon
  best = search(prices.labels, list, coupon.minimum, plain.charge + coupon.discount) else plain

  // The second search covers every plan that earns the coupon, and the first covers the rest.
  prove every lines: List<Line> {
    if meets(lines, prices.labels, list, 0) {
      amount_due(best.lines, coupon) <= amount_due(lines, coupon)
    }
  }

  items = best.lines.map(line => line.item())

  // The search's lines fill the list, so the basket that they charge for does too.
  proof same_goods(best.lines, items, prices.labels, list)

  items
}

// Returns what the list would cost at best if there were no coupon.
pub fn cheapest_plain_total(list: [Need], labels: [Label]) -> Int? {
  search(labels, list, 0, none)?.charge
}

// `charge` is what the lines come to, before the coupon.
type Plan { lines: List<Line>, charge: Int }

// Returns the cheapest plan that fills the list and counts at least `spend` toward the coupon. If
// there's a `budget`, the plan has to cost less than that.
fn search(labels: [Label], list: [Need], spend: Cents, budget: Int?) -> Plan? {
  claim if result is some(plan) { is_answer(plan, labels, list, spend, budget) }
  claim every other: List<Line> {
    if meets(other, labels, list, spend) { rules_out(result, budget, before_coupon(other)) }
  }

  prove every other: List<Line> {
    if meets(other, labels, list, spend) {
      before_coupon(other) >= spend
        and every need in list { need.amount == 0 or is_stocked(need, labels) }
    }
  } by {
    needs_stock(other, labels, list, spend)
  }

  if budget is some(limit) and limit <= spend { return none }
  if not list.all(need => need.amount == 0 or is_stocked(need, labels)) { return none }

  label = labels.last() else return if spend == 0 { Plan { lines: [], charge: 0 } } else { none }
  earlier = labels[..labels.size - 1]
  var best: Plan? = none
  choices = useful_lines(label, list, spend)
  for at, line in choices {
    invariant if best is some(plan) { is_answer(plan, labels, list, spend, budget) }
    invariant every other: List<Line> {
      if meets(other, labels, list, spend) and choices[..at].has(other[earlier.size]) {
        rules_out(best, budget, before_coupon(other))
      }
    }

    list_left = list_after(list, line)
    spend_left = max(spend - line.coupon_spend(), 0)
    budget_left = (best?.charge else budget).map(limit => limit - line.charge())
    found = search(earlier, list_left, spend_left, budget_left)
    prove every other: List<Line> {
      if meets(other, labels, list, spend) and other[earlier.size] == line {
        rules_out(found, budget_left, before_coupon(other) - line.charge())
      }
    } by {
      last_line(other)
      meets_in_steps(other, labels, list, spend, list_left)
    }

    if found is some(rest) {
      proof last_line(rest.lines + [line])
      proof meets_in_steps(rest.lines + [line], labels, list, spend, list_left)
      best = Plan { lines: rest.lines + [line], charge: rest.charge + line.charge() }
    }
  }

  // A plan with a wasteful last line costs no less than the same plan with that line trimmed.
  prove every other: List<Line> {
    if meets(other, labels, list, spend) { rules_out(best, budget, before_coupon(other)) }
  } by {
    spec line = trimmed(other[earlier.size], packs_to_fill(label, list), spend)
    trimming_is_safe(other, labels, list, spend, packs_to_fill(label, list))
    prove choices.has(line)
    prove rules_out(best, budget, before_coupon(other[..earlier.size] + [line]))
  }

  best
}

fn is_stocked(need: Need, labels: [Label]) -> Bool {
  labels.any(label => label.product == need.product)
}

// Returns the ways to buy this pack that are worth trying. Any other way has packs that help with
// neither the list nor the coupon.
fn useful_lines(label: Label, list: [Need], spend: Cents) -> List<Line> {
  claim every line in result { line.label == label }
  claim every line: Line {
    if line.label == label and is_useful(line, packs_to_fill(label, list), spend) {
      result.has(line)
    }
  }

  enough = packs_to_fill(label, list)
  most_trios = if label.is_three_for_two { min(enough.ceil_div(3), max_count / 3) } else { 0 }
  most_singles = max(enough, spend.ceil_div(label.price))

  var lines = List<Line>()
  for trios in 0..most_trios + 1 {
    for singles in 0..min(most_singles, max_count - 3 * trios) + 1 {
      invariant every line: Line {
        if line.label == label
            and line.singles <= most_singles
            and (line.trios < trios or (line.trios == trios and line.singles < singles)) {
          lines.has(line)
        }
      }

      lines.push(Line { label, trios, singles })
    }
  }

  lines
}

// Returns how many of this pack would supply all that the list needs of its product.
fn packs_to_fill(label: Label, list: [Need]) -> Int {
  claim result >= 0 and is_enough(result, label, list)

  var packs = 0
  for need in list {
    if need.product == label.product { packs = max(packs, need.amount.ceil_div(label.size)) }
  }

  packs
}

fn list_after(list: [Need], line: Line) -> List<Need> {
  claim is_left_after(result, list, line)

  list.map(need => {
    bought = if need.product == line.label.product { line.count() * line.label.size } else { 0 }
    Need { ..need, amount: max(need.amount - bought, 0) }
  })
}
