// Draws the shelves: a row of labels for each product, and the coupon at the end of the last row.
import extra/term_ui as ui
import extra/tui { Frame, Style }
import ./basket { Item, is_from }
import ./round { Board }
import ./shop { Coupon, Label, Need, Product, money }
import ./styles { accent, bad, badge, bold, good, muted, plain }

const heading_width = 17
const card_width = 20
const shelf_height = 3

// `items` is the basket so far. The labels before the change only decide the notes, so the
// functions that draw aren't given them.
pub fn show(list: [Need], board: Board, items: [Item]) {
  proved require is_from(items, board.prices.labels)

  var products = items.map(item => item.label.product)
  products.dedup()
  ui.canvas(height: :fixed(products.size * shelf_height), (edit frame) => {
    for shelf, product in products {
      top = shelf * shelf_height
      need = list.first_where(each => each.product == product)
      draw_heading(edit frame, top, product, need, basket.amount_of(product, items))

      var left = heading_width
      for at, item in items {
        if item.label.product != product { continue }
        draw_item(edit frame, left, top, item, change_note(board.before.labels[at], item.label))
        left += card_width
      }

      if shelf == products.size - 1 {
        coupon = board.prices.coupon
        draw_coupon(edit frame, left, top, coupon, is_new: coupon != board.before.coupon)
      }
    }
  })
}

fn draw_heading(edit frame: Frame, top: Int, product: Product, need: read Need?, have: Int) {
  frame.put(0, top, product.title, bold)
  wanted = need else return frame.put(0, top + 1, "not on the list", muted)
  frame.put(0, top + 1, "need {product.measure(wanted.amount)}", plain)
  if have >= wanted.amount {
    frame.put(0, top + 2, "✓ {product.measure(have)}", good)
  } else if have > 0 {
    frame.put(0, top + 2, "have {product.measure(have)}", muted)
  }
}

fn draw_item(edit frame: Frame, left: Int, top: Int, item: Item, change: (Text, Style)?) {
  label = item.label
  draw_box(edit frame, left, top, card_width, if item.count > 0 { accent } else { muted })
  frame.put(left + 1, top, " {label.letter} ", badge(accent))
  if label.is_three_for_two { frame.put(left + 9, top, " 3 FOR 2 ", badge(styles.offer)) }

  frame.put(left + 2, top + 1, label.product.measure(label.size), plain)
  frame.put(left + 12, top + 1, money(label.price).pad_start(6), bold)
  if item.count > 0 { frame.put(left + 1, top + 2, " ×{item.count} ", accent) }

  (note, style) = change else return
  frame.put(left + card_width - 4 - note.char_count(), top + 2, " {note} ", style)
}

// `before` is what the label said in the set that was on the screen before this one.
fn change_note(before: Label, label: Label) -> (Text, Style)? {
  if label.size != before.size { return ("new size", styles.offer) }
  if label.price > before.price { return ("▲ {money(label.price - before.price)}", bad) }
  if label.price < before.price { return ("▼ {money(before.price - label.price)}", good) }
  if before.is_three_for_two and not label.is_three_for_two { return ("offer over", bad) }
  none
}

fn draw_coupon(edit frame: Frame, left: Int, top: Int, coupon: Coupon, is_new: Bool) {
  border = Style { ..styles.coupon, bold: false }
  draw_box(edit frame, left, top, 2 * card_width, border)
  title = if is_new { " NEW COUPON " } else { " COUPON " }
  frame.put(left + 1, top, title, badge(styles.coupon))
  terms = "{money(coupon.discount)} off if you spend {money(coupon.minimum)}"
  frame.put(left + 2, top + 1, terms, bold)
  frame.put(left + 1, top + 2, " packs in a 3 for 2 don't count ", border)
}

fn draw_box(edit frame: Frame, left: Int, top: Int, width: Int, style: Style) {
  edge = "─".repeat(width - 2)
  frame.put(left, top, "╭{edge}╮", style)
  frame.put(left, top + 1, "│{" ".repeat(width - 2)}│", style)
  frame.put(left, top + 2, "╰{edge}╯", style)
}
