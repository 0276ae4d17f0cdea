// Baskets, and whether one fills a shopping list. A basket is a list of items.
import ./shop { Label, Need, Product }

// The most of one pack that a basket can hold.
pub const max_count = 99

pub type Count = Int where 0 <= it <= max_count

pub data Item { label: Label, count: Count }

pub fn amount_of(product: Product, items: [Item]) -> Int {
  items.sum(item => if item.label.product == product { item.count * item.label.size } else { 0 })
}

// Whether this is a basket from these shelves, which has an item for each label.
pub spec fn is_from(items: [Item], labels: [Label]) -> Bool {
  items.size == labels.size and every at in 0..labels.size { items[at].label == labels[at] }
}

pub spec fn held(product: Product, items: [Item]) -> Int {
  items.sum(item => if item.label.product == product { item.count * item.label.size } else { 0 })
}

pub spec fn fills(list: [Need], items: [Item]) -> Bool {
  every need in list { held(need.product, items) >= need.amount }
}

// Returns what's still needed, which is nothing if the basket fills the list.
pub fn missing(list: [Need], items: [Item]) -> List<Need> {
  claim result.is_empty() == fills(list, items)

  var short = List<Need>()
  for need in list {
    have = amount_of(need.product, items)
    if have < need.amount { short.push(Need { ..need, amount: need.amount - have }) }
  }

  short
}

test "a list is filled by its exact amounts or more, from any mix of packs" {
  six = Label { letter: 'a', product: :eggs, size: 6, price: 200 }
  four = Label { letter: 'b', product: :eggs, size: 4, price: 150 }
  eggs = Need { product: :eggs, amount: 14 }
  rice = Need { product: :rice, amount: 1 }
  expect missing([eggs], [Item { label: six, count: 1 }, Item { label: four, count: 2 }]) == []
  expect missing([eggs], [Item { label: six, count: 2 }]) == [Need { ..eggs, amount: 2 }]
  expect missing([eggs, rice], [Item { label: six, count: 3 }]) == [rice]
}
