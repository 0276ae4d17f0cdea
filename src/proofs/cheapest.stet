part of cheapest

// Why the search can't miss a cheaper basket.

spec fn supplied_by(line: Line, product: Product) -> Int {
  if line.label.product == product { packs_in(line) * line.label.size } else { 0 }
}

spec fn supplied(lines: [Line], product: Product) -> Int {
  lines.sum(line => supplied_by(line, product))
}

// Whether the lines are from these labels, fill the list and count enough toward the coupon.
spec fn meets(lines: [Line], labels: [Label], list: [Need], spend: Int) -> Bool {
  lines.size == labels.size
    and (every at in 0..labels.size { lines[at].label == labels[at] })
    and (every need in list { supplied(lines, need.product) >= need.amount })
    and toward_coupon(lines) >= spend
}

spec fn is_answer(plan: Plan, labels: [Label], list: [Need], spend: Int, budget: Int?) -> Bool {
  meets(plan.lines, labels, list, spend)
    and plan.charge == before_coupon(plan.lines)
    and if budget is some(limit) { plan.charge < limit } else { true }
}

// Whether a plan that costs `charge` would be no improvement.
spec fn rules_out(best: Plan?, budget: Int?, charge: Int) -> Bool {
  if best is some(plan) { plan.charge <= charge } else { budget is some(limit) and limit <= charge }
}

spec fn is_left_after(left: [Need], list: [Need], line: Line) -> Bool {
  left.size == list.size and every at in 0..list.size {
    left[at].product == list[at].product
      and left[at].amount == max(list[at].amount - supplied_by(line, list[at].product), 0)
  }
}

spec fn is_enough(packs: Int, label: Label, list: [Need]) -> Bool {
  every need in list {
    if need.product == label.product { packs * label.size >= need.amount }
  }
}

spec fn is_useful(line: Line, enough: Int, spend: Int) -> Bool {
  line.trios <= enough.ceil_div(3) and line.singles <= max(enough, spend.ceil_div(line.label.price))
}

spec fn trimmed(line: Line, enough: Int, spend: Int) -> Line {
  require enough >= 0

  Line {
    ..line,
    trios: min(line.trios, enough.ceil_div(3)),
    singles: min(line.singles, max(enough, spend.ceil_div(line.label.price))),
  }
}

proof fn last_supply(lines: [Line]) {
  require lines.size > 0

  claim every product: Product {
    supplied(lines, product)
        == supplied(lines[..lines.size - 1], product) + supplied_by(lines[lines.size - 1], product)
      and supplied(lines[..lines.size - 1], product) >= 0
  }

  claim toward_coupon(lines[..lines.size - 1]) >= 0
}

// Meeting a goal is the same as meeting what's left of it after the last line.
proof fn meets_in_steps(lines: [Line], labels: [Label], list: [Need], spend: Int, left: [Need]) {
  require lines.size == labels.size and lines.size > 0

  spec last = lines.size - 1

  require lines[last].label == labels[last] and is_left_after(left, list, lines[last])

  claim meets(lines, labels, list, spend)
    == meets(lines[..last], labels[..last], left, max(spend - lines[last].coupon_spend(), 0))
}

proof fn trimming_is_safe(lines: [Line], labels: [Label], list: [Need], spend: Int, enough: Int) {
  require meets(lines, labels, list, spend) and lines.size > 0

  spec last = lines.size - 1

  require enough >= 0 and is_enough(enough, labels[last], list)

  spec line = trimmed(lines[last], enough, spend)
  spec lean = lines[..last] + [line]
  claim meets(lean, labels, list, spend) and before_coupon(lean) <= before_coupon(lines)

  last_line(lines)
  last_line(lean)
  last_supply(lines)
  last_supply(lean)
  prove lean[..last] == lines[..last]
  prove packs_in(line) == packs_in(lines[last]) or packs_in(line) >= enough
  prove line.singles == lines[last].singles or line.coupon_spend() >= spend
}

proof fn needs_stock(lines: [Line], labels: [Label], list: [Need], spend: Int) {
  require meets(lines, labels, list, spend)

  claim before_coupon(lines) >= spend
  claim every need in list {
    need.amount == 0 or any label in labels { label.product == need.product }
  }
}

// A basket fills a list just when the lines that charge for it do.
proof fn same_goods(lines: [Line], items: [Item], labels: [Label], list: [Need]) {
  require accounts_for(lines, items)

  claim meets(lines, labels, list, 0) == (is_from(items, labels) and fills(list, items))
}
