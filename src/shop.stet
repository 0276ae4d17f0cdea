// What the shop sells, what its labels say, and what a shopping list asks for.

pub type Cents = Int where 0 <= it <= 100_000

// How much of a product, in its `Unit`.
pub type Amount = Int where 0 <= it <= 100_000

pub type Unit = pieces | grams | millilitres

pub table Product | title: Str | unit: Unit {
  eggs            | "Eggs"     | :pieces
  rice            | "Rice"     | :grams
  milk            | "Milk"     | :millilitres
  apples          | "Apples"   | :pieces
  pasta           | "Pasta"    | :grams
  juice           | "Juice"    | :millilitres
  bagels          | "Bagels"   | :pieces
  coffee          | "Coffee"   | :grams
  mints           | "Mints"    | :pieces
}

// The electronic label of one pack on a shelf. `letter` is what the player types to take one.
pub data Label {
  letter: Char,
  product: Product,
  size: Amount,
  price: Cents,
  is_three_for_two: Bool = false,
} where size > 0 and price > 0

// Takes `discount` off a basket that spends at least `minimum` outside of any other offer.
pub data Coupon { minimum: Cents, discount: Cents } where discount < minimum

pub fn Coupon.discount_at(self, spend: Int) -> Cents {
  if spend >= @minimum { @discount } else { 0 }
}

// Everything that the shop shows between one change and the next.
pub data Prices { labels: List<Label>, coupon: Coupon }

// Whether the labels are lettered a, b, c and so on, so that no two can be mistaken for each other.
pub spec fn is_lettered(labels: [Label]) -> Bool {
  labels.size <= 26 and every at in 0..labels.size { Int(labels[at].letter) == Int('a') + at }
}

// One entry on a shopping list.
pub data Need { product: Product, amount: Amount }

type Dollars = Decimal(2)

pub fn money(cents: Int) -> Text { "${Dollars.units(cents)}" }

type Thousandths = Decimal(3)

// Returns an amount as a label prints it, such as "6 eggs", "750 g" or "1.5 kg".
pub fn Product.measure(self, amount: Int) -> Text {
  match @unit {
    :pieces => amount.with_noun(@name.trim_suffix("s"), @name)
    :grams => metric(amount, "g", "kg")
    :millilitres => metric(amount, "ml", "L")
  }
}

// Returns words such as "14 eggs" or "2 kg of rice".
pub fn Product.portion(self, amount: Int) -> Text {
  if @unit is :pieces { @measure(amount) } else { "{@measure(amount)} of {@name}" }
}

fn metric(amount: Int, small_unit: Str, large_unit: Str) -> Text {
  if amount < 1000 { return "{amount} {small_unit}" }
  "{Thousandths.units(amount).text().without_trailing_zeros()} {large_unit}"
}

expect money(5) == "$0.05" and money(1230) == "$12.30"
expect Product.eggs.measure(1) == "1 egg" and Product.eggs.measure(14) == "14 eggs"
expect Product.rice.measure(750) == "750 g" and Product.rice.measure(2000) == "2 kg"
expect Product.milk.measure(1250) == "1.25 L" and Product.milk.measure(10_000) == "10 L"
