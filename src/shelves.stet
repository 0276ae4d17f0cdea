// Draws the shelves: a row of labels for each product, and the coupon at the end of the last row.
import extra/term_ui as ui
import extra/tui { Frame, Style }
import ./shop { Coupon, Label, Need, Prices, Product, money }

const heading_width = 16
const card_width = 20
const shelf_height = 3

const plain = Style {}
const bold = Style { bold: true }
const muted = Style { dim: true }
const letter_style = Style { color: :cyan, bold: true, reverse: true }
const offer_style = Style { color: :yellow, bold: true, reverse: true }
const coupon_style = Style { color: :magenta }

pub fn show(list: [Need], prices: Prices) {
  var products = prices.labels.map(label => label.product)
  products.dedup()
  ui.canvas(height: :fixed(products.size * shelf_height), (edit frame) => {
    for shelf, product in products {
      top = shelf * shelf_height
      draw_heading(edit frame, top, product, list.first_where(need => need.product == product))

      var left = heading_width
      for label in prices.labels.filter(label => label.product == product) {
        draw_label(edit frame, left, top, label)
        left += card_width
      }

      if shelf == products.size - 1 { draw_coupon(edit frame, left, top, prices.coupon) }
    }
  })
}

fn draw_heading(edit frame: Frame, top: Int, product: Product, need: read Need?) {
  frame.put(0, top, product.title, bold)
  if need is some(wanted) {
    frame.put(0, top + 1, "need {product.measure(wanted.amount)}", plain)
  } else {
    frame.put(0, top + 1, "not on the list", muted)
  }
}

fn draw_label(edit frame: Frame, left: Int, top: Int, label: Label) {
  draw_box(edit frame, left, top, card_width, muted)
  frame.put(left + 1, top, " {label.letter} ", letter_style)
  if label.is_three_for_two { frame.put(left + 9, top, " 3 FOR 2 ", offer_style) }

  frame.put(left + 2, top + 1, label.product.measure(label.size), plain)
  frame.put(left + 12, top + 1, money(label.price).pad_start(6), bold)
}

fn draw_coupon(edit frame: Frame, left: Int, top: Int, coupon: Coupon) {
  draw_box(edit frame, left, top, 2 * card_width, coupon_style)
  frame.put(left + 1, top, " COUPON ", Style { ..coupon_style, bold: true, reverse: true })
  terms = "{money(coupon.discount)} off if you spend {money(coupon.minimum)}"
  frame.put(left + 2, top + 1, terms, bold)
  frame.put(left + 2, top + 2, " packs in a 3 for 2 don't count ", coupon_style)
}

fn draw_box(edit frame: Frame, left: Int, top: Int, width: Int, style: Style) {
  edge = "─".repeat(width - 2)
  frame.put(left, top, "╭{edge}╮", style)
  frame.put(left, top + 1, "│{" ".repeat(width - 2)}│", style)
  frame.put(left, top + 2, "╰{edge}╯", style)
}
