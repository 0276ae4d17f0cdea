// A Session runs the view with no terminal.

test "the shelves show the list, the labels and the coupon" {
  var session = ui.Session.new((80, 24))
  screen = session.render((edit provider) => with ui.View = edit provider { show() }).text()
  for text in ["need 14 eggs", "need 2 kg", "500 g      $1.50", "3 FOR 2", "$2.50 off"] {
    expect screen.contains(text)
  }
}
