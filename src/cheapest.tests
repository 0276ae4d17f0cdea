import ./model { SmallCoupon, SmallPack }
import ./shop { Coupon }

const shopping = [Need { product: :eggs, amount: 14 }, Need { product: :rice, amount: 2000 }]

const shelves: List<Label> = [
  Label { letter: 'a', product: :eggs, size: 6, price: 200, is_three_for_two: true },
  Label { letter: 'b', product: :eggs, size: 14, price: 410 },
  Label { letter: 'c', product: :rice, size: 500, price: 150 },
  Label { letter: 'd', product: :rice, size: 2000, price: 520 },
  Label { letter: 'e', product: :mints, size: 20, price: 45 },
]

fn counts_with(coupon: Coupon) -> List<basket.Count> {
  items = cheapest_basket(shopping, Prices { labels: shelves, coupon }) else panic("it's stocked")
  items.map(item => item.count)
}

test "eighteen eggs on offer beat exactly fourteen" {
  expect counts_with(Coupon { minimum: 5000, discount: 100 }) == [3, 0, 0, 1, 0]
}

test "the coupon can be worth giving up a three-for-two, and buying mints" {
  expect counts_with(Coupon { minimum: 930, discount: 100 }) == [0, 1, 0, 1, 0]
  expect counts_with(Coupon { minimum: 931, discount: 100 }) == [0, 1, 0, 1, 1]
}

test "a coupon that would only break even isn't chased" {
  expect counts_with(Coupon { minimum: 975, discount: 55 }) == [3, 0, 0, 1, 0]
  expect counts_with(Coupon { minimum: 975, discount: 56 }) == [0, 1, 0, 1, 1]
}

test "there's no basket if the shop lacks a product, or a basket can't hold enough" {
  prices = Prices { labels: shelves, coupon: Coupon { minimum: 500, discount: 100 } }
  expect cheapest_basket([Need { product: :milk, amount: 1 }], prices) is none
  expect cheapest_basket([Need { product: :mints, amount: 99 * 20 }], prices) is not none
  expect cheapest_basket([Need { product: :mints, amount: 99 * 20 + 1 }], prices) is none
}

type SmallAmount = Int where 0 <= it <= 7

test "no basket that the model can make is cheaper" (
  packs: [SmallPack; 3],
  terms: SmallCoupon,
  eggs: SmallAmount,
  rice: SmallAmount,
) {
  list = [Need { product: :eggs, amount: eggs }, Need { product: :rice, amount: rice }]
  prices = Prices { labels: List.filled_by(3, at => packs[at].label(at)), coupon: terms.coupon() }
  rivals = model.all_baskets(prices, 7).filter(items => model.fills(list, items))
  found = cheapest_basket(list, prices) else {
    expect rivals.is_empty()
    return
  }

  expect model.fills(list, found)
  total = register.ring_up(found, prices.coupon).total()
  expect rivals.all(items => model.lowest_total(items, prices.coupon) >= total)
}
