// Reads a screen's text as a player would. It calls none of the game's functions.
import ./rows { receipt_rows }
import ./shop { Coupon, Label, Need, Prices, Product }

// Returns what a row has in these columns.
pub fn columns(row: Str, from: Size, to: Size) -> Text {
  var text = ""
  for char in row.pad_end(to).char_list()[from..to] { text.push_char(char) }
  text
}

// Reads a word such as "$12.30" or "-$2.00".
pub fn cents(word: Str) -> Int? {
  if word.starts_with("-") { return -(try cents(word[1..])) }
  (dollars, some(rest)) = (try word.strip_prefix("$")).cut('.') else return none
  if rest.size != 2 { return none }
  100 * (try dollars.parse_digits(10)) + try rest.parse_digits(10)
}

// Reads the start of a text such as "1,200 eggs", "750 g of rice" or "1.25 L".
pub fn amount(text: Str) -> Int {
  [number, unit, ..] = text.words().list() else panic("no amount in {text}")
  (whole, fraction) = number.cut('.')
  digits = if unit == "kg" or unit == "L" {
    "{whole}{(fraction else "").pad_end(3, '0')}"
  } else {
    number.replace(",", "")
  }

  digits.to_int() else panic("no amount in {text}")
}

// One label, with the count and the note on its lower edge.
pub data Card { label: Label, count: Int, note: Text }

// `have` is how much of each product on the list the basket is said to hold.
pub data Shelves {
  list: List<Need>,
  have: List<Int>,
  cards: List<Card>,
  coupon: Coupon,
  is_coupon_new: Bool,
}

pub fn Shelves.prices(self) -> Prices {
  Prices { labels: @cards.map(card => card.label), coupon: @coupon }
}

// Reads the screen on which a basket is typed, in a window of 80 columns.
pub fn shelves(screen: Str) -> Shelves {
  rows = screen.lines()
  var list = List<Need>(), have = List<Int>(), cards = List<Card>()
  for top, row in rows {
    product = Product.from_name(columns(row, 0, 18).trim().lower_ascii()) else continue
    if rows[top + 1].strip_prefix(" need ") is some(needed) {
      list.push(Need { product, amount: amount(needed) })
      (_, so_far) = columns(rows[top + 2], 0, 18).trim().cut(' ')
      have.push(so_far.map(text => amount(text)) else 0)
    }

    for left in 18..78 by 20 {
      if columns(row, left, left + 20).contains("COUPON") { break }
      cards.push(card(product, rows[top..top + 3].map(each => columns(each, left, left + 20))))
    }
  }

  (before, some(after)) = screen.cut_text(" off if you spend ") else panic("no coupon: {screen}")
  coupon = Coupon { minimum: price(after.words().first()), discount: price(before.words().last()) }
  Shelves { list, have, cards, coupon, is_coupon_new: screen.contains("NEW COUPON") }
}

fn card(product: Product, rows: [Text]) -> Card {
  label = Label {
    letter: rows[0].char_list()[2],
    product,
    size: amount(columns(rows[1], 1, 12)),
    price: price(columns(rows[1], 12, 19).trim()),
    is_three_for_two: rows[0].contains(" 3 FOR 2 "),
  }

  edge = columns(rows[2], 1, 19).replace("─", " ")
  words = edge.words().list()
  count = words.first()?.strip_prefix("×")?.to_int()
  Card { label, count: count else 0, note: words[if count is none { 0 } else { 1 }..].join(" ") }
}

fn price(word: Str?) -> Int { cents(word else "") else panic("no price in {word else ""}") }

// `saved` is what the three-for-two row below it takes off.
pub data Purchase { letter: Char, count: Int, pack: Text, each: Int, amount: Int, saved: Int = 0 }

// `shorthand` is what the title gives, if there is one. `counted` is the spend toward the coupon.
pub data Slip {
  shorthand: Text = "",
  purchases: List<Purchase> = [],
  counted: Int = 0,
  minimum: Int = 0,
  discount: Int = 0,
  total: Int? = none,
  spare: Text = "",
}

// Reads the player's receipt and the cheapest one, in a window of 80 columns.
pub fn receipts(screen: Str) -> (Slip, Slip) {
  both = receipt_rows(screen)
  (slip(both.map(row => columns(row, 1, 40))), slip(both.map(row => columns(row, 40, 79))))
}

fn slip(rows: [Text]) -> Slip {
  var found = Slip {}
  for bordered in rows {
    row = columns(bordered, 2, 37).replace("─", " ").trim()
    last = row.words().last()
    if row.is_empty() or row == "No sale" { continue }
    if bordered.starts_with("╭") {
      found.shorthand = (row.cut(':').1 else "").trim()
    } else if found.total is not none {
      found.spare = "{found.spare} {row}".trim()
    } else if row.contains("TOTAL") {
      found.total = price(last)
    } else if row.starts_with("3 for 2") {
      edit purchase = found.purchases.last() else panic("an offer with no item")
      if not row.contains("skipped") { purchase.saved = -price(last) }
    } else if row.cut('@') is (start, some(rest)) {
      (term, some(pack)) = start.cut(' ') else panic("no pack in {row}")
      found.purchases.push(Purchase {
        letter: Char(term[term.size - 1]),
        count: term[..term.size - 1].to_int() else panic("no count in {row}"),
        pack: pack.trim(),
        each: price(rest.words().first()),
        amount: price(last),
      })
    } else {
      amounts = row.words().filter_map(word => cents(word))
      (found.counted, found.minimum) = (amounts[0], amounts[1])
      if row.starts_with("Coupon: ") { found.discount = -amounts[2] }
    }
  }

  found
}
