// Names the rows of a screen, as they are in a window of 80 by 22. The title bar is row 0.

// Every screen has these rows, and its body is between them.
const top = 1
const keys = 21

// These are on the screen where a list of two products is shopped for.
const countdown = 2
const first_shelf = 4
const below_shelves = 13
const typed = 15
const notice = 17

// These are on a receipt.
const verdict = 2
const reason = 3

// This is on the ordinary game's results.
const headings = 3

pub fn top_row(screen: Str) -> Text { screen.lines()[top].trim() }

pub fn key_line(screen: Str) -> Text { screen.lines()[keys].trim() }

pub fn body(screen: Str) -> Text { screen.lines()[top + 1..keys].join("\n") }

pub fn below_top_row(screen: Str) -> Text { screen.lines()[top + 1..].join("\n") }

pub fn above_key_line(screen: Str) -> Text { screen.lines()[..keys].join("\n") }

pub fn countdown_row(screen: Str) -> Text { screen.lines()[countdown].trim() }

pub fn below_countdown(screen: Str) -> Text { screen.lines()[countdown + 1..].join("\n") }

pub fn shelf_rows(screen: Str) -> Text { screen.lines()[first_shelf..below_shelves].join("\n") }

pub fn all_but_shelves(screen: Str) -> Text {
  lines = screen.lines()
  "{lines[..first_shelf].join("\n")}\n{lines[below_shelves..].join("\n")}"
}

// The line of the basket, with its border and margins.
pub fn typed_row(screen: Str) -> Text { screen.lines()[typed] }

// The line under the basket, which names a mistake or says whether prices are held.
pub fn notice_row(screen: Str) -> Text { screen.lines()[notice].trim() }

// The line with a receipt's points.
pub fn verdict_row(screen: Str) -> Text { screen.lines()[verdict].trim() }

// The line under that, about the star or the time-out.
pub fn reason_row(screen: Str) -> Text { screen.lines()[reason].trim() }

// The rows that have the two receipts side by side.
pub fn receipt_rows(screen: Str) -> List<Str> { copy screen.lines()[reason + 1..keys] }

pub fn headings_row(screen: Str) -> Text { screen.lines()[headings] }

// The results' row for one list. The first is 0.
pub fn result_row(screen: Str, list: Size) -> Text { screen.lines()[headings + 1 + list] }
