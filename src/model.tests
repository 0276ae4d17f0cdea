// Small shops for generated tests, and a slow, plain statement of the rules to compare the game
// with. It's written from SPEC.md and NOTES.md, and calls none of the game's functions.
import ./basket { Item }
import ./shop { Coupon, Label, Need, Prices, Product }

type Small = Int where 1 <= it <= 6

pub data SmallPack { is_rice: Bool, size: Small, price: Small, is_three_for_two: Bool }

pub fn SmallPack.label(self, position: Int) -> Label {
  Label {
    letter: Char(u8('a' + position)),
    product: if @is_rice { Product.rice } else { Product.eggs },
    size: @size,
    price: @price,
    is_three_for_two: @is_three_for_two,
  }
}

type SmallSum = Int where 0 <= it <= 10

pub data SmallCoupon { discount: SmallSum, margin: SmallSum }

pub fn SmallCoupon.coupon(self) -> Coupon {
  Coupon { minimum: @discount + @margin + 1, discount: @discount }
}

// Returns the lowest total for a basket, by giving its packs to offers one at a time.
pub fn lowest_total(items: [Item], coupon: Coupon) -> Int {
  var packs = List<Label>()
  for item in items { packs.grow_by(item.count, item.label) }
  lowest_from(packs, coupon, 0)
}

fn lowest_from(packs: [Label], coupon: Coupon, spent: Int) -> Int {
  pack = packs.first() else return if spent >= coupon.minimum { -coupon.discount } else { 0 }
  singly = pack.price + lowest_from(packs[1..], coupon, spent + pack.price)
  if not pack.is_three_for_two or packs.get(2) != pack { return singly }
  min(singly, 2 * pack.price + lowest_from(packs[3..], coupon, spent))
}

pub fn fills(list: [Need], items: [Item]) -> Bool {
  list.all(need => {
    var left = Int(need.amount)
    for item in items {
      if item.label.product == need.product { left -= item.count * item.label.size }
    }

    left <= 0
  })
}

// Returns every basket that has no more than `most` of each pack.
pub fn all_baskets(prices: Prices, most: Int) -> List<List<Item>> {
  var baskets: List<List<Item>> = [[]]
  for label in prices.labels {
    baskets = baskets.flat_map(items => {
      List.filled_by(most + 1, count => items + [Item { label, count }])
    })
  }

  baskets
}

// Starts from 100, and takes off a point at a time until they cover what was overpaid, at half a
// percent each.
pub fn points(paid: Int, cheapest: Int) -> Int {
  var lost = 0
  while lost < 100 and lost * cheapest < 200 * (paid - cheapest) { lost += 1 }
  100 - lost
}
