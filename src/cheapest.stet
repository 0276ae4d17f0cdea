// Finds the cheapest basket that fills a list.
//
// The products can't be solved one at a time, because the coupon ties them together. So this is a
// branch-and-bound search over all of the labels, which runs once without the coupon and once more
// for a basket that reaches its minimum spend.
import ./basket { Count, Item, max_count }
import ./register { Line }
import ./shop { Cents, Label, Need, Prices }

// Returns an item for each label, in the same order, or none if no basket fills the list.
pub fn cheapest_basket(list: [Need], prices: Prices) -> List<Item>? {
  plain = try search(prices.labels, list, 0, none)
  coupon = prices.coupon
  best = search(prices.labels, list, coupon.minimum, plain.charge + coupon.discount) else plain
  best.lines.map(line => line.item())
}

// Returns what the list would cost at best if there were no coupon.
pub fn cheapest_plain_total(list: [Need], labels: [Label]) -> Int? {
  search(labels, list, 0, none)?.charge
}

// `charge` is what the lines come to, before the coupon.
type Plan { lines: List<Line>, charge: Int }

// Returns the cheapest plan that fills the list and counts at least `spend` toward the coupon. If
// there's a `budget`, the plan has to cost less than that.
fn search(labels: [Label], list: [Need], spend: Cents, budget: Int?) -> Plan? {
  if budget is some(limit) and limit <= spend { return none }
  if not list.all(need => need.amount == 0 or is_stocked(need, labels)) { return none }

  label = labels.last() else return if spend == 0 { Plan { lines: [], charge: 0 } } else { none }
  earlier = labels[..labels.size - 1]
  var best: Plan? = none
  for line in useful_lines(label, list, spend) {
    left = (best?.charge else budget).map(limit => limit - line.charge())
    rest = search(earlier, list_after(list, line), max(spend - line.coupon_spend(), 0), left)
      else continue
    best = Plan { lines: rest.lines + [line], charge: rest.charge + line.charge() }
  }

  best
}

fn is_stocked(need: Need, labels: [Label]) -> Bool {
  labels.any(label => label.product == need.product)
}

// Returns the ways to buy this pack that are worth trying. Any other way has packs that help with
// neither the list nor the coupon.
fn useful_lines(label: Label, list: [Need], spend: Cents) -> List<Line> {
  enough = packs_to_fill(label, list)
  most_trios = if label.is_three_for_two { min(enough.ceil_div(3), max_count / 3) } else { 0 }
  most_singles = max(enough, spend.ceil_div(label.price))

  var lines = List<Line>()
  for trios in 0..most_trios + 1 {
    for singles in 0..min(most_singles, max_count - 3 * trios) + 1 {
      lines.push(Line { label, trios, singles })
    }
  }

  lines
}

// Returns how many of this pack would supply all that the list needs of its product.
fn packs_to_fill(label: Label, list: [Need]) -> Int {
  var packs = 0
  for need in list {
    if need.product == label.product { packs = max(packs, need.amount.ceil_div(label.size)) }
  }

  packs
}

fn list_after(list: [Need], line: Line) -> List<Need> {
  list.map(need => {
    bought = if need.product == line.label.product { line.count() * line.label.size } else { 0 }
    Need { ..need, amount: max(need.amount - bought, 0) }
  })
}
