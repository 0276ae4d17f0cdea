import ./basket
import ./register

type ListSize = Int where 1 <= it <= 3

test "a shop stays playable however often it changes" (seed: u32, size: ListSize) {
  var rng = random.new(seed)
  list = new_list(edit rng, size)
  expect Set.of(list.map(need => need.product)).size == size

  var prices = new_prices(edit rng, list)
  for _ in 0..10 {
    before = prices
    change_prices(edit rng, list, edit prices)
    labels = prices.labels
    expect labels.map(label => label.letter) == "abcdefghij".char_list()[..3 * size + 1]
    expect labels.map(label => label.product) == before.labels.map(label => label.product)
    expect Set.of(labels.map(label => (label.product, label.size))).size == labels.size
    expect labels.count(label => label.is_three_for_two) == size
    expect labels.count(label => before.labels.any(was => is_repriced(was, label))) == 2
    expect labels.map(label => label.size) != before.labels.map(label => label.size)
    expect labels.last()?.product == Product.mints and labels.last() == before.labels.last()

    // One three-for-two moves or a coupon is drawn, but not both.
    moved = offered(prices).count(letter => not offered(before).has(letter))
    expect moved == 0 or (moved == 1 and prices.coupon == before.coupon)
  }
}

fn is_repriced(before: Label, after: Label) -> Bool {
  before.letter == after.letter and before.price != after.price
}

fn offered(prices: Prices) -> List<Char> {
  prices.labels.filter(label => label.is_three_for_two).map(label => label.letter)
}

test "any one label can fill any need for its product" {
  goods = stock(each(Product.all))
  expect goods.sizes.all(sizes => {
    sizes.all(size => goods.wanted.all(amount => size * basket.max_count >= amount))
  })
}

test "no one habit finds the cheapest basket" {
  var coupons = 0, offers = 0, skipped_offers = 0, spares = 0
  for seed in 0..100 {
    var rng = random.new(seed)
    list = new_list(edit rng, 2)
    prices = new_prices(edit rng, list)
    items = cheapest.cheapest_basket(list, prices) else panic("the list can't be filled")
    receipt = register.ring_up(items, prices.coupon)
    if receipt.discount() > 0 { coupons += 1 }
    if receipt.lines.any(line => line.trios > 0) { offers += 1 }
    if receipt.lines.any(line => line.skips_offer()) { skipped_offers += 1 }
    if list.any(need => basket.amount_of(need.product, items) > need.amount) { spares += 1 }
  }

  expect 30 <= coupons <= 70 and 30 <= offers <= 70
  expect skipped_offers >= 5 and 30 <= spares <= 90
}
