import ./model { SmallCoupon, SmallPack }

const eggs = Label { letter: 'a', product: :eggs, size: 6, price: 200, is_three_for_two: true }
const rice = Label { letter: 'b', product: :rice, size: 500, price: 150 }
const out_of_reach = Coupon { minimum: 100_000, discount: 300 }

fn receipt_for(egg_boxes: Count, rice_bags: Count, coupon: Coupon) -> Receipt {
  ring_up([Item { label: eggs, count: egg_boxes }, Item { label: rice, count: rice_bags }], coupon)
}

test "every third pack is free, but only if it's on offer" {
  totals = [0, 1, 2, 3, 4, 5, 6, 7].map(count => receipt_for(count, 0, out_of_reach).total())
  expect totals == [0, 200, 400, 400, 600, 800, 800, 1000]
  expect receipt_for(0, 3, out_of_reach).total() == 450
}

test "the coupon needs its minimum spend, to the cent" {
  expect receipt_for(2, 4, Coupon { minimum: 1000, discount: 300 }).total() == 700
  expect receipt_for(2, 4, Coupon { minimum: 1001, discount: 300 }).total() == 1000
}

test "packs in a three-for-two don't count toward the coupon" {
  receipt = receipt_for(3, 4, Coupon { minimum: 1000, discount: 100 })
  expect receipt.coupon_spend() == 600 and receipt.discount() == 0 and receipt.total() == 1000
}

test "a three-for-two is skipped if the coupon saves more, but not in a tie" {
  skipped = receipt_for(3, 4, Coupon { minimum: 1000, discount: 201 })
  expect skipped.lines[0].skips_offer() and skipped.total() == 999

  tied = receipt_for(3, 4, Coupon { minimum: 1000, discount: 200 })
  expect tied.lines[0].trios == 1 and tied.total() == 1000
}

test "different packs can go toward different offers" {
  receipt = receipt_for(6, 3, Coupon { minimum: 1000, discount: 300 })
  expect receipt.lines[0] == Line { label: eggs, trios: 1, singles: 3 }
  expect receipt.total() == 400 + 600 + 450 - 300
}

type SmallCount = Int where 0 <= it <= 8

test "it agrees with the model" (packs: [(SmallPack, SmallCount); 4], terms: SmallCoupon) {
  var items = List<Item>()
  for at, (pack, count) in packs { items.push(Item { label: pack.label(at), count }) }

  receipt = ring_up(items, terms.coupon())
  expect receipt.total() == model.lowest_total(items, terms.coupon())
  expect receipt.lines.map(line => Item { label: line.label, count: line.count() }) == items
}
