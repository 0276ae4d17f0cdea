// The example in README.md has to run as it's shown.
import ./player { Play }
import ./rows { reason_row, receipt_rows, shelf_rows, verdict_row }

const readme: [u8] = embed "../README.md"

// Whether README.md has these rows, one after another.
fn is_in_readme(rows: Str) -> Bool {
  readme.contains(rows.lines().map(row => row.trim_end()).join("\n").trim_end())
}

test "README.md shows shop 42's first shelves, and the receipt for its basket" {
  var play = Play.new(42, 600s)
  expect is_in_readme(shelf_rows(play.press("\r")))
  receipt = play.press("c f\r")
  expect is_in_readme(
    " {verdict_row(receipt)}\n {reason_row(receipt)}\n{receipt_rows(receipt).join("\n")}"
  )
}
