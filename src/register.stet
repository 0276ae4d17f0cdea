// The register, which charges for a basket.
//
// Each pack goes toward one offer at most: it's either one of the three in a three-for-two, or it's
// paid for singly and counts toward the coupon's minimum spend. The register tries every way to
// divide the packs between the two, and charges for the cheapest.
import ./basket { Count, Item, max_count }
import ./shop { Coupon, Label }

// An item as it's charged. Each of the `trios` is three packs for the price of two.
pub data Line { label: Label, trios: Count, singles: Count }
  where 3 * trios + singles <= max_count and (label.is_three_for_two or trios == 0)

pub fn Line.count(self) -> Count { 3 * @trios + @singles }

pub fn Line.item(self) -> Item { Item { label: @label, count: @count() } }

pub fn Line.charge(self) -> Int { (2 * @trios + @singles) * @label.price }

pub fn Line.coupon_spend(self) -> Int { @singles * @label.price }

// Whether these packs would have made another three-for-two.
pub fn Line.skips_offer(self) -> Bool { @label.is_three_for_two and @singles >= 3 }

pub data Receipt { lines: List<Line>, coupon: Coupon }

pub fn Receipt.items(self) -> List<Item> { @lines.map(line => line.item()) }

pub fn Receipt.coupon_spend(self) -> Int { @lines.sum(line => line.coupon_spend()) }

pub fn Receipt.discount(self) -> Int { @coupon.discount_at(@coupon_spend()) }

pub fn Receipt.total(self) -> Int { @lines.sum(line => line.charge()) - @discount() }

// Returns a receipt with a line for each item, in the same order.
pub fn ring_up(items: [Item], coupon: Coupon) -> Receipt {
  Receipt { lines: best_split(items, coupon, 0).lines, coupon }
}

// `total` is what the lines come to, after the coupon.
type Split { lines: List<Line>, total: Int }

// `spent` is what the rest of the basket already counts toward the coupon.
fn best_split(items: [Item], coupon: Coupon, spent: Int) -> Split {
  item = items.last() else return Split { lines: [], total: -coupon.discount_at(spent) }
  earlier = items[..items.size - 1]
  most_trios = if item.label.is_three_for_two { item.count / 3 } else { 0 }

  // Going down from the most means that a three-for-two is only skipped if that saves something.
  var best: Split? = none
  for trios in reverse 0..most_trios + 1 {
    line = Line { label: item.label, trios, singles: item.count - 3 * trios }
    rest = best_split(earlier, coupon, spent + line.coupon_spend())
    total = rest.total + line.charge()
    if best is some(found) and found.total <= total { continue }
    best = Split { lines: rest.lines + [line], total }
  }

  best else panic("an item can always be charged singly")
}
