// What a terminal sends for each key that doesn't print. Enter alone is written out, as "\r".

pub const backspace = "\x7f"
pub const escape = "\x1b"
pub const tab = "\t"
pub const left_arrow = "\x1b[D"
pub const ctrl_c = "\x03"
pub const ctrl_h = "\x08"
pub const ctrl_u = "\x15"

pub fn pasted(text: Str) -> Text { "\x1b[200~{text}\x1b[201~" }

// The keys that tests draw. Each test narrows this to its own mix, with a `where`. Draw those in an
// array, since a drawn List of a narrowed type is seldom long.
pub table Key   | bytes: Text {
  nothing       | ""
  enter         | "\r"
  escape        | escape
  backspace     | backspace
  ctrl_u        | ctrl_u
  tab           | tab
  left_arrow    | left_arrow
  paste         | pasted("3b\r")
  question_mark | "?"
  space         | " "
  zero          | "0"
  two           | "2"
  a             | "a"
  g             | "g"
  q             | "q"
  y             | "y"
  capital_d     | "D"
  capital_y     | "Y"
  accent        | "é"
}

// The keys that put the rules away and type nothing.
pub type WayBack = Key where it is :question_mark | :escape | :enter
