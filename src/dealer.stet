// Makes up shopping lists and the prices for them, and changes the prices.
import random { Rng }
import ./cheapest { cheapest_plain_total }
import ./shop { Amount, Cents, Coupon, Label, Need, Prices, Product, is_lettered }

const labels_per_shelf = 3
const max_offers = 3

// The smallest window has room for this many shelves, besides the mints.
pub const max_products = 3

// `price` is the usual price of the `typical` size, and `wanted` is what a list may ask for. Each
// label on a shelf takes its size from its own row of `sizes`, so no two show the same pack.
type Stock { typical: Amount, price: Cents, wanted: List<Amount>, sizes: List<List<Amount>> }

table stock(product: Product) -> Stock {
  :eggs   => stocked(6, 190, [14, 16, 20, 22, 26], [[4, 6], [8, 10], [12, 15, 18]])
  :rice   => stocked(500, 140, [2000, 2500, 3500], [[400, 500], [750, 1000], [1500, 2000]])
  :milk   => stocked(1000, 150, [3500, 4500, 5000], [[500, 750], [1000, 1500], [2000, 3000]])
  :apples => stocked(4, 180, [11, 13, 14, 17], [[2, 3], [4, 5, 6], [8, 10]])
  :pasta  => stocked(500, 160, [1500, 1750, 2250], [[250, 400], [500, 750], [1000, 1250]])
  :juice  => stocked(1000, 220, [2500, 3000, 3500], [[400, 500], [750, 1000], [1500, 2000]])
  :bagels => stocked(4, 210, [9, 11, 13, 15], [[2, 3], [4, 5], [6, 8]])
  :coffee => stocked(200, 280, [500, 650, 700], [[100, 150], [200, 250], [400, 500]])
  :mints  => stocked(20, 60, [], [[20]])
}

fn stocked(typical: Amount, price: Cents, wanted: [Amount], sizes: [List<Amount>]) -> Stock {
  Stock { typical, price, wanted, sizes }
}

// Returns a list of this many different products.
pub fn new_list(edit rng: Rng, size: Size) -> List<Need> {
  claim result.size <= size

  products = Product.all.filter(product => not stock(product).wanted.is_empty())
  rng.sample(products, size).map(product => {
    Need { product, amount: pick(edit rng, stock(product).wanted) }
  })
}

// Returns a shelf for each product on the list, and then one of mints, which are only good for
// reaching the coupon.
pub fn new_prices(edit rng: Rng, list: [Need]) -> Prices {
  proved require list.size <= max_products
  claim is_lettered(result.labels)

  var labels = List<Label>()
  for shelf, product in list.map(need => need.product) + [Product.mints] {
    invariant is_lettered(labels) and labels.size <= labels_per_shelf * shelf

    for sizes in stock(product).sizes {
      size = pick(edit rng, sizes)
      letter = Char(u8('a' + labels.size))
      labels.push(Label { letter, product, size, price: new_price(edit rng, product, size) })
    }
  }

  for _ in list { move_offer(edit rng, edit labels) }
  Prices { labels, coupon: new_coupon(edit rng, list, labels) }
}

// Changes a pack's size, another's price and one special offer. The rest stay, so that what the
// player has worked out isn't all lost.
pub fn change_prices(edit rng: Rng, list: [Need], edit prices: Prices) {
  claim if is_lettered(old prices.labels) { is_lettered(prices.labels) }

  [resized, repriced] = rng.sample(List.filled_by(prices.labels.size - 1, at => at), 2)
    else panic("a shelf has more than one label")
  resize(edit rng, edit prices.labels[resized], resized % labels_per_shelf)
  reprice(edit rng, edit prices.labels[repriced])

  if rng.below(3) == 0 {
    prices.coupon = new_coupon(edit rng, list, prices.labels)
  } else {
    move_offer(edit rng, edit prices.labels)
  }
}

fn resize(edit rng: Rng, edit label: Label, place_on_shelf: Int) {
  sizes = stock(label.product).sizes[place_on_shelf]
  label.size = pick(edit rng, sizes.filter(size => size != label.size))
  reprice(edit rng, edit label)
}

fn reprice(edit rng: Rng, edit label: Label) {
  before = label.price
  while label.price == before { label.price = new_price(edit rng, label.product, label.size) }
}

// A larger pack is usually better value, but not always.
fn new_price(edit rng: Rng, product: Product, size: Amount) -> Cents {
  usual = stock(product)
  fair = usual.price * (usual.typical + 5 * size) / (6 * usual.typical)
  (fair * rng.between(80, 125) / 100).round_up(5)
}

// Starts a three-for-two, and ends another if there are enough of them. A shelf's largest pack is
// never on offer, since three of those would be far too much.
fn move_offer(edit rng: Rng, edit labels: [Label]) {
  shelves = labels.size / labels_per_shelf
  places = List
    .filled_by(shelves * labels_per_shelf, at => at)
    .filter(at => at % labels_per_shelf < labels_per_shelf - 1)
  running = places.filter(at => labels[at].is_three_for_two)
  starting = pick(edit rng, places.filter(at => not labels[at].is_three_for_two))
  if running.size >= min(shelves, max_offers) {
    labels[pick(edit rng, running)].is_three_for_two = false
  }

  labels[starting].is_three_for_two = true
}

// The minimum spend is near what the list costs, so the coupon is only sometimes worth chasing.
fn new_coupon(edit rng: Rng, list: [Need], labels: [Label]) -> Coupon {
  total = cheapest_plain_total(list, labels) else panic("the shop stocks everything on the list")
  Coupon {
    minimum: (total * rng.between(85, 135) / 100).round_up(100),
    discount: (total * rng.between(15, 30) / 100).round_up(50),
  }
}

fn pick(edit rng: Rng, choices: [Int]) -> Int {
  rng.choice(choices) else panic("there's always something to choose")
}
