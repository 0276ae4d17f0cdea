// What the screen shows, and what each key does.
import extra/term_ui as ui
import ./shelves
import ./shop { Coupon, Label, Need, Prices }

const list = [Need { product: :eggs, amount: 14 }, Need { product: :rice, amount: 2000 }]

const prices = Prices {
  labels: [
    Label { letter: 'a', product: :eggs, size: 6, price: 200, is_three_for_two: true },
    Label { letter: 'b', product: :eggs, size: 10, price: 310 },
    Label { letter: 'c', product: :rice, size: 500, price: 150, is_three_for_two: true },
    Label { letter: 'd', product: :rice, size: 2000, price: 520 },
    Label { letter: 'e', product: :mints, size: 20, price: 45 },
  ],
  coupon: Coupon { minimum: 1200, discount: 250 },
}

// This runs again after every key or timer, so the state may only change inside a handler.
pub fn show() {
  shelves.show(list, prices)
  if ui.is_pressed(:char('q'), help: "quit") { ui.quit() }
  ui.key_help()
}
