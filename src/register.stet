// The register, which charges for a basket.
//
// Each pack goes toward one offer at most: it's either one of the three in a three-for-two, or it's
// paid for singly and counts toward the coupon's minimum spend. The register tries every way to
// divide the packs between the two, and charges for the cheapest.
import ./basket { Count, Item, max_count }
import ./shop { Coupon, Label }

// An item as it's charged. Each of the `trios` is three packs for the price of two.
pub data Line { label: Label, trios: Count, singles: Count }
  where 3 * trios + singles <= max_count and (label.is_three_for_two or trios == 0)

pub fn Line.count(self) -> Count { 3 * @trios + @singles }

pub fn Line.item(self) -> Item { Item { label: @label, count: @count() } }

pub fn Line.charge(self) -> Int { (2 * @trios + @singles) * @label.price }

pub fn Line.coupon_spend(self) -> Int { @singles * @label.price }

// Whether these packs would have made another three-for-two.
pub fn Line.skips_offer(self) -> Bool { @label.is_three_for_two and @singles >= 3 }

pub data Receipt { lines: List<Line>, coupon: Coupon }

pub fn Receipt.items(self) -> List<Item> { @lines.map(line => line.item()) }

pub fn Receipt.coupon_spend(self) -> Int { @lines.sum(line => line.coupon_spend()) }

pub fn Receipt.discount(self) -> Int { @coupon.discount_at(@coupon_spend()) }

pub fn Receipt.total(self) -> Int {
  claim result == amount_due(@lines, @coupon)

  // The shop never pays anyone to take its goods.
  claim result >= 0

  @lines.sum(line => line.charge()) - @discount()
}

// The rules of the shop, for claims. Every pack costs its price, less one pack for each trio.
pub spec fn before_coupon(lines: [Line]) -> Int {
  lines.sum(line => packs_in(line) * line.label.price - line.trios * line.label.price)
}

pub spec fn packs_in(line: Line) -> Int { 3 * line.trios + line.singles }

// Only the packs that are outside every three-for-two count toward the coupon.
pub spec fn toward_coupon(lines: [Line]) -> Int {
  lines.sum(line => (packs_in(line) - 3 * line.trios) * line.label.price)
}

pub spec fn amount_due(lines: [Line], coupon: Coupon) -> Int { due_after(lines, coupon, 0) }

// `spent` is anything else that counts toward the coupon.
pub spec fn due_after(lines: [Line], coupon: Coupon, spent: Int) -> Int {
  earns_coupon = spent + toward_coupon(lines) >= coupon.minimum
  before_coupon(lines) - if earns_coupon { coupon.discount } else { 0 }
}

// Whether the lines charge for just these items, with each pack once.
pub spec fn accounts_for(lines: [Line], items: [Item]) -> Bool {
  lines.size == items.size and every at in 0..items.size {
    lines[at].label == items[at].label and packs_in(lines[at]) == items[at].count
  }
}

// Returns a receipt with a line for each item, in the same order.
pub fn ring_up(items: [Item], coupon: Coupon) -> Receipt {
  claim result.coupon == coupon and accounts_for(result.lines, items)

  // No other use of the offers would have cost less.
  claim every other: List<Line> {
    if accounts_for(other, items) {
      amount_due(result.lines, coupon) <= amount_due(other, coupon)
    }
  }

  Receipt { lines: best_split(items, coupon, 0).lines, coupon }
}

// `total` is what the lines come to, after the coupon.
type Split { lines: List<Line>, total: Int }

// `spent` is what the rest of the basket already counts toward the coupon.
fn best_split(items: [Item], coupon: Coupon, spent: Int) -> Split {
  claim accounts_for(result.lines, items)
  claim result.total == due_after(result.lines, coupon, spent)
  claim every other: List<Line> {
    if accounts_for(other, items) { result.total <= due_after(other, coupon, spent) }
  }

  item = items.last() else return Split { lines: [], total: -coupon.discount_at(spent) }
  earlier = items[..items.size - 1]
  most_trios = if item.label.is_three_for_two { item.count / 3 } else { 0 }

  // Going down from the most means that a three-for-two is only skipped if that saves something.
  var best: Split? = none
  for trios in reverse 0..most_trios + 1 {
    invariant (best is none) == (trios > most_trios)
    invariant if best is some(found) {
      accounts_for(found.lines, items) and found.total == due_after(found.lines, coupon, spent)
    }

    invariant every other: List<Line> {
      if accounts_for(other, items) and other[earlier.size].trios >= trios {
        best is some(found) and found.total <= due_after(other, coupon, spent)
      }
    }

    line = Line { label: item.label, trios, singles: item.count - 3 * trios }
    rest = best_split(earlier, coupon, spent + line.coupon_spend())
    total = rest.total + line.charge()
    prove every other: List<Line> {
      if accounts_for(other, items) and other[earlier.size].trios == trios {
        total <= due_after(other, coupon, spent)
      }
    } by {
      prove other[earlier.size] == line
      prove accounts_for(other[..earlier.size], earlier)
      last_line(other)
      prove rest.total <= due_after(other[..earlier.size], coupon, spent + line.coupon_spend())
    }

    proof last_line(rest.lines + [line])

    if best is some(found) and found.total <= total { continue }
    best = Split { lines: rest.lines + [line], total }
  }

  best else panic("an item can always be charged singly")
}

pub proof fn last_line(lines: [Line]) {
  require lines.size > 0

  spec line = lines[lines.size - 1]
  spec earlier = lines[..lines.size - 1]
  claim before_coupon(lines) == before_coupon(earlier) + line.charge()
  claim toward_coupon(lines) == toward_coupon(earlier) + line.coupon_spend()
}
